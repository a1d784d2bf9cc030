// These measure the page in Chromium, to check that no name or figure is cut short.
import test_tabs { BrowserTab, css }
import server/scenarios { TestClient }
import ./account { signed_in }
import ./departments
import ./main { play }
import ./mine { add_supply, need }
import ./sheet { rows_of }
import ./ship { move_ship }

with scenarios, test_tabs

// Upright A4 is narrower than Letter. This is its width in pixels, inside margins of half an inch.
const paper_width = 698

const department_names: List<Text> = [
  "Mill", "Camp", "Underground", "Power plant", "Maintenance", "Assay lab", "Port operations",
  "Airstrip", "Tailings", "Medical", "Exploration", "Surface haulage", "Geology", "Kitchen",
  "Security",
]

// The first twelve departments use diesel. Returns the planner, and the departments' ids.
fn large_mine(size: Size) -> (TestClient, List<Text>) {
  planner = signed_in("admin")
  move_ship(planner, "2027-05-10")
  ids = department_names[..size].map(
    name => planner.send(Server.departments.add(departments.Details { name }))
  )
  _ = add_supply(
    planner,
    "Diesel",
    "litres",
    3_461_520,
    ids[..12].map(id => need(id, 20_000, 28_846)),
  )
  (planner, ids)
}

fn print(tab: BrowserTab) {
  tab.resize(paper_width, 1_000)
  tab.set_printing(true)
}

// Returns a supply's figures on the printed sheet, each after the heading that it's under.
fn printed(tab: BrowserTab, row: Int) -> List<Text> {
  headings = tab.texts(css("th:not(:first-child)"))
  figures =
    tab.texts(css("tr[aria-rowindex='{row + 1}'] strong, tr[aria-rowindex='{row + 1}'] span.muted"))
  expect figures.size == headings.size
  List.filled_by(figures.size, i => "{headings[i]} {figures[i]}")
}

test "the printed sheet has every department's allowance and the totals, all on the paper" {
  (size, stock, total) = each((12, 24_000, "2,400"), (15, 30_000, "3,000"))
  play(() => {
    (planner, ids) = large_mine(size)
    _ = add_supply(planner, "Lime", "bags", stock, ids.map(id => need(id, 100, 200)))
    tab = planner.open_tab("/sheet")
    print(tab)
    expect tab.bounding_boxes(css("th, td")).all(box => box.x + box.width <= F64(paper_width))
    expect not tab.overflows_horizontally(css("th, td"))

    names = department_names[..size]
    expect printed(tab, 1)
      == names[..12].map(it => "{it} 28,846")
        + names[12..].map(it => "{it} –")
        + ["Whole mine 346,152"]
    expect printed(tab, 2) == names.map(it => "{it} 200") + ["Whole mine {total}"]

    // However the sheet is divided, each row begins with its supply.
    expect tab.texts(css("td:first-child"))
      .chunks(2)
      .all(it => it == ["Diesel litres", "Lime bags"])
  })
}

test "two oils can be told apart on the sheet and in a slip's preview, which has both its totals" {
  set_time_limit(2m)
  width = each(390, 820, 1_366)
  play(() => {
    (planner, ids) = large_mine(12)
    for (name, normal) in [("Hydraulic oil ISO 32", 20), ("Hydraulic oil ISO 46", 70)] {
      _ = add_supply(planner, name, "drums", 24_000, ids.map(id => need(id, 0, normal)))
    }

    tab = planner.open_tab("/sheet")
    tab.resize(width, 800)
    expect tab.texts(css("td a")) == ["Diesel", "Hydraulic oil ISO 32", "Hydraulic oil ISO 46"]
    expect not tab.overflows_horizontally(css("td"))

    tab.visit("/ship")
    tab.type("Expected date", "2027-06-14")
    expect rows_of(tab, ".preview", 4) == [
      "Diesel (litres) | Needs a flight | 346,152 → 230,760 | 0 → 138,480, needed by Sunday 6 Jun",
      "Hydraulic oil ISO 32 (drums) | Enough | Still 240 | None",
      "Hydraulic oil ISO 46 (drums) | Enough | Still 840 | None",
    ]
    expect not tab.overflows_horizontally(css("td"))
  })
}
