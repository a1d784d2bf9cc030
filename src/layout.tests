// These measure the page in Chromium, to check that no name or figure is cut short.
import calls { Edit }
import test_tabs { BrowserTab, css }
import server/scenarios { TestClient }
import ./account
import ./draws
import ./helpers/flight_calls { book }
import ./helpers/mine { add_department, add_supply, move_ship, need, small_mine, voyage_id }
import ./helpers/tabs { rows_of }
import ./helpers/users { invited, signed_in }
import ./main { play }
import ./requests

with scenarios, test_tabs

// Upright A4 is narrower than Letter. This is its width in pixels, inside margins of half an inch.
const paper_width = 698

const department_names: List<Text> = [
  "Mill", "Camp", "Underground", "Power plant", "Maintenance", "Assay lab", "Port operations",
  "Airstrip", "Tailings", "Medical", "Exploration", "Surface haulage", "Geology", "Kitchen",
  "Security",
]

// The first twelve departments use diesel. Returns the planner, and the departments' ids.
fn large_mine(size: Size) -> (TestClient, List<Text>) {
  planner = signed_in("admin")
  move_ship(planner, "2027-05-10")
  ids = department_names[..size].map(name => add_department(planner, name))
  _ = add_supply(
    planner,
    "Diesel",
    "litres",
    3_461_520,
    ids[..12].map(id => need(id, 20_000, 28_846)),
  )
  (planner, ids)
}

fn print(tab: BrowserTab) {
  tab.resize(paper_width, 1_000)
  tab.set_printing(true)
}

// Returns a supply's figures on the printed sheet, each after the heading that it's under.
fn printed(tab: BrowserTab, row: Int) -> List<Text> {
  headings = tab.texts(css("th:not(:first-child)"))
  figures =
    tab.texts(css("tr[aria-rowindex='{row + 1}'] strong, tr[aria-rowindex='{row + 1}'] span.muted"))
  expect figures.size == headings.size
  List.filled_by(figures.size, i => "{headings[i]} {figures[i]}")
}

test "the printed sheet has every department's allowance and the totals, all on the paper" {
  (size, stock, total) = each((12, 24_000, "2,400"), (15, 30_000, "3,000"))
  play(() => {
    (planner, ids) = large_mine(size)
    _ = add_supply(planner, "Lime", "bags", stock, ids.map(id => need(id, 100, 200)))
    tab = planner.open_tab("/sheet")
    print(tab)
    expect tab.bounding_boxes(css("th, td")).all(box => box.x + box.width <= F64(paper_width))
    expect not tab.overflows_horizontally(css("th, td"))

    names = department_names[..size]
    expect printed(tab, 1)
      == names[..12].map(it => "{it} 28,846")
        + names[12..].map(it => "{it} –")
        + ["Whole mine 346,152"]
    expect printed(tab, 2) == names.map(it => "{it} 200") + ["Whole mine {total}"]

    // However the sheet is divided, each row begins with its supply.
    expect tab.texts(css("td:first-child"))
      .chunks(2)
      .all(it => it == ["Diesel litres", "Lime bags"])
  })
}

test "a printed sheet has every supply, and not just those that were in view" {
  set_time_limit(2m)
  play(() => {
    (planner, ids) = large_mine(12)
    for n in 1..=120 {
      _ = add_supply(planner, "Part {n}", "boxes", 9_000, [need(ids[11], 0, n)])
    }

    tab = planner.open_tab("/sheet")
    print(tab)
    expect printed(tab, 121)[11..] == ["Surface haulage 120", "Whole mine 120"]
  })
}

test "the printed ledger has every column but the Undo buttons" {
  play(() => {
    mine = small_mine()
    mine.ann.send(mine.draw(mine.mill, 5))
    tab = mine.ann.open_tab("/ledger")
    expect tab.is_visible("Undo the draw of 5 drums of Diesel")
    print(tab)
    expect tab.texts(css("th")) == ["Supply", "Change", "What", "Department", "Recorded by", "Date"]
    expect rows_of(tab, ".ledger", 6)[0] == "Diesel | −5 drums | Draw | Mill | ann | 1 Mar 2027"
  })
}

test "two oils can be told apart on the sheet and in a slip's preview, which has both its totals" {
  set_time_limit(2m)
  width = each(390, 820, 1_366)
  play(() => {
    (planner, ids) = large_mine(12)
    for (name, normal) in [("Hydraulic oil ISO 32", 20), ("Hydraulic oil ISO 46", 70)] {
      _ = add_supply(planner, name, "drums", 24_000, ids.map(id => need(id, 0, normal)))
    }

    tab = planner.open_tab("/sheet")
    tab.resize(width, 800)
    expect tab.texts(css("td a")) == ["Diesel", "Hydraulic oil ISO 32", "Hydraulic oil ISO 46"]
    expect not tab.overflows_horizontally(css("td"))

    // A word isn't broken just to make its column narrower.
    heights = ["Mill", "Underground"].map(it => tab.bounding_box(css("th span", text: it)).height)
    expect heights[0] == heights[1]

    tab.visit("/ship")
    tab.type("Expected date", "2027-06-14")
    expect rows_of(tab, ".preview", 4) == [
      "Diesel (litres) | Needs a flight | 346,152 → 230,760 | 0 → 138,480, needed by Sunday 6 Jun",
      "Hydraulic oil ISO 32 (drums) | Enough | Still 240 | None",
      "Hydraulic oil ISO 46 (drums) | Enough | Still 840 | None",
    ]
    expect not tab.overflows_horizontally(css("td"))
  })
}

// ## Every screen

// A text of just this length, in wide letters and with nowhere to break it.
fn unbroken(start: Str, length: Size) -> Text { start.pad_end(length).replace(" ", "W") }

// Has the longest names and the largest figures that are allowed. Returns a planner who heads every
// department, and the ids of a supply and a flight.
fn widest_mine() -> (TestClient, Text, Text) {
  (planner, id) = invited("w".repeat(50), :planner)
  _ = planner.send(
    Server.account.rename(Edit.of<account.UserName>("w".repeat(50), unbroken("Pat", 100)))
  )
  move_ship(planner, "2027-05-10", unbroken("Ice", 300))
  ids = List.filled_by(9, i => add_department(planner, unbroken("{i}", 40), [id]))
  most = 1_000_000_000
  uses = ids.map(it => need(it, most, most))
  supply = add_supply(planner, unbroken("Salt", 40), unbroken("grams", 40), most, uses)
  _ = add_supply(planner, "Hydraulic oil ISO 32, in the large drums", "drums", most, uses)
  flight = book(planner, "2027-03-03", [(supply, most)], unbroken("AK", 300))
  planner.send(Server.draws.record(supply, ids[0], 1))
  asking = Server.requests.ask(supply, ids[0], most - 1, unbroken("Why", 300))
  planner.send(Server.requests.decline(planner.send(asking), unbroken("No", 300)))
  _ = planner.send(asking)
  (planner, supply, flight)
}

// Only a table's box may scroll sideways, and on paper not even that. The menu's badge and a sort
// button's padding are meant to overhang, so there it's the text inside that's measured.
fn expect_nothing_cut(tab: BrowserTab) {
  holders = css(
    "html, dialog, :is(h1, h2, h3, p, li, dd, th, td, a, button, label, small, span, output):not(.sr-only, nav a, th:has(button), th button)"
  )
  for width in [360, 390, 820, 1_366] {
    tab.resize(width, 800)
    expect not tab.overflows_horizontally(holders)
  }

  print(tab)
  expect not tab.overflows_horizontally(holders)
  expect not tab.overflows_horizontally(css("html, .data-table"))
  tab.set_printing(false)
}

test "no screen cuts the longest names or the largest figures, at any width or on paper" {
  set_time_limit(5m)
  play(() => {
    (planner, supply, flight) = widest_mine()
    tab = planner.open_tab("/")
    for screen in [
      "/",
      "/sheet",
      "/supplies/{supply}",
      "/supplies/{supply}/edit",
      "/new-supply",
      "/requests",
      "/ship/{voyage_id(planner)}/landing",
      "/flights",
      "/new-flight",
      "/flights/{flight}/edit",
      "/flights/{flight}/landing",
      "/ledger",
      "/ledger?filter=supply:{supply}",
      "/mine",
      "/people",
      "/account",
    ] {
      tab.visit(screen)
      expect_nothing_cut(tab)
    }

    tab.visit("/ship")
    tab.type("Expected date", "2029-02-26")
    expect_nothing_cut(tab)
  })
}

test "no dialog cuts the longest names or the largest figures" {
  set_time_limit(5m)
  play(() => {
    (planner, supply, _) = widest_mine()
    tab = planner.open_tab("/")
    for (screen, button) in [
      ("/supplies/{supply}", "Record a delivery"),
      ("/supplies/{supply}", "Count the stock"),
      ("/supplies/{supply}", "Remove from the sheet"),
      ("/requests", css("button", text: "Decline")),
      ("/flights", "Cancel the flight of 3 Mar"),
      ("/ledger", css("button", text: "Undo")),
      ("/mine", "Edit {unbroken("0", 40)}"),
    ] {
      tab.visit(screen)
      tab.click(button)
      expect_nothing_cut(tab)
    }
  })
}
