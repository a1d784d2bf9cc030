import test_tabs { css }
import server/scenarios { TestClient, becomes_true, day, move_clock, wait }
import ./helpers/dates { on }
import ./helpers/mine { move_ship, small_mine, voyage_id }
import ./helpers/tabs { insist, rows_of }
import ./helpers/users { invited, signed_in }
import ./main { play }

with scenarios

// A scene begins on Monday 1 March 2027.
test "a planner sets the date, and everyone sees how far it has slipped" with test_tabs {
  play(() => {
    office = signed_in("admin").open_tab("/ship")
    office.type("Expected date", "2027-05-10")
    office.click("Set the date")
    office.type("Expected date", "2027-05-19")
    office.type("Reason (optional)", "Ice in the strait")
    office.click("Set the date")

    tab = invited("ann").0.open_tab("/ship")
    expect tab.texts(css(".banner p")) == [
      "79 days until the ship",
      "Expected Wednesday 19 May 2027",
      "12 weeks to cover, counting this one",
      "9 days later than first expected",
    ]
    expect tab.count(css(".floe")) == 12 and tab.count(css(".floe.added")) == 2
    expect tab.texts(css(".history .badge")) == ["9 days later", "First date"]
    expect tab.is_visible("Admin, 1 Mar: Ice in the strait") and not tab.is_visible("Set the date")
  })
}

test "a ship that's brought forward is shown as earlier, and raises the allowances" with test_tabs {
  play(() => {
    mine = small_mine()
    move_ship(mine.planner, "2027-05-03")
    tab = mine.ann.open_tab("/ship")
    expect tab.texts(css(".banner p")) == [
      "63 days until the ship",
      "Expected Monday 3 May 2027",
      "9 weeks to cover, counting this one",
      "7 days earlier than first expected",
    ]
    expect tab.texts(css(".history .badge")) == ["7 days earlier", "First date"]
    expect mine.allowances() == [37, 74]
  })
}

test "a date that has passed, or is years away, is refused" {
  play(() => {
    planner = signed_in("admin")
    expect move_ship(planner, "2027-02-28") fails e and e.message == "That date has already passed."
    expect move_ship(planner, "2072-05-10") fails e and e.message.contains("Check the year")
    move_ship(planner, "2027-03-01")
  })
}

test "a ship that was never expected can't be unloaded" {
  play(() => {
    unloading = Server.ship.unload("", [], on("2028-03-01"))
    expect signed_in("admin").send(unloading) fails e and e.message.contains("No ship is expected")
  })
}

test "a planner whose screen is behind doesn't undo another's date" {
  play(() => {
    planner = signed_in("admin")
    move_ship(planner, "2027-05-10")
    move_ship(planner, "2027-06-01")
    late = Server.ship.set_date(Seen.of(some(on("2027-05-10"))), on("2027-05-12"), "")
    expect planner.send(late) fails e and e.code == "changed_elsewhere"
  })
}

test "a ship that hasn't come is shown as overdue" with test_tabs {
  play(() => {
    move_ship(signed_in("admin"), "2027-03-02")
    move_clock(day * 3)
    tab = signed_in("admin").open_tab("/")
    expect tab.is_visible("The ship is 2 days overdue")
    expect tab.has_text(css(".alert"), "held to essential use")
  })
}

test "a slip is previewed first, and reaches a head's open screen once it's set" with test_tabs {
  play(() => {
    mine = small_mine()
    (office, tab) = (mine.planner.open_tab("/ship"), mine.bo.open_tab("/"))
    office.type("Expected date", "2027-07-19")
    expect rows_of(office, ".preview", 4)
      == ["Diesel (drums) | Needs a flight | 100 → 50 | 0 → 400, needed by Sunday 6 Jun"]
    expect mine.allowances() == [30, 70]

    office.click("Set the date")
    expect becomes_true(5s, () => tab.texts(css(".left")) == ["43 drums left"])
    expect tab.texts(css(".fly-in .lack")) == ["Diesel: 400 drums, needed by Sunday 6 Jun"]
  })
}

test "the ship's cargo is added once, and a new season begins" with test_tabs {
  play(() => {
    mine = small_mine()
    voyage = voyage_id(mine.planner)
    office = cargo_form(mine.planner, "2028-02-28")
    expect office.has_text(css("main"), "the ship that was expected on Monday 10 May 2027")
    office.click("Add the cargo")
    expect office.texts(css(".facts p")) == ["52 weeks to cover, counting this one"]

    hold = [Cargo { supply_id: mine.diesel, quantity: 4_980 }]
    again = Server.ship.unload(voyage, hold, on("2028-03-01"))
    expect mine.planner.send(again) fails e and e.message == "That ship has already been unloaded."
    expect mine.outlook().stock == 5_980 and mine.allowances() == [40, 75]
  })
}

// Opens the form for the ship's cargo, and fills it in with 4,980 drums.
fn cargo_form(planner: TestClient, next_due: Str) -> test_tabs.BrowserTab {
  tab = planner.open_tab("/ship")
  tab.click("The ship is in")
  tab.type("Diesel landed (drums)", "4980")
  tab.type("The next ship's expected date", next_due)
  tab
}

test "a second planner who presses again doesn't add the same cargo" with test_tabs {
  play(() => {
    mine = small_mine()
    second = cargo_form(invited("cy", :planner).0, "2028-03-01")
    cargo_form(mine.planner, "2028-02-28").click("Add the cargo")
    for _ in 0..2 { insist(second) }
    expect mine.outlook().stock == 5_980
    expect second.has_text(css(".alert"), "This ship has been unloaded")
  })
}

type Retry = press | reload | leave_and_return | change_the_date | go_offline

test "a ship's cargo is added once, whatever is done with a form that was open as it came in"
    with test_tabs {
  set_time_limit(2m)
  (is_same_planner, has_slipped, retry) = (each(false, true), each(false, true), each(Retry.all))
  play(() => {
    mine = small_mine()
    other = if is_same_planner { copy mine.planner } else { invited("cy", :planner).0 }
    (first, second) = (cargo_form(mine.planner, "2028-02-28"), cargo_form(other, "2028-03-01"))
    if has_slipped { move_ship(mine.planner, "2027-05-12") }
    for _ in 0..2 { insist(first) }
    expect mine.outlook().stock == 5_980

    match retry {
      :press => {}
      :reload => second.reload()
      :leave_and_return => {
        second.visit("/requests")
        second.back()
      }
      :change_the_date => if second.is_visible("Add the cargo") {
        second.type("The next ship's expected date", "2028-03-06")
      }
      :go_offline => {
        second.set_network(:offline)
        insist(second)
        second.set_network(:ok)
        wait(1m)
      }
    }

    for _ in 0..2 { insist(second) }
    expect mine.outlook().stock == 5_980
  })
}

test "nothing has to be flown in on the Monday that the ship is due" with test_tabs {
  play(() => {
    mine = small_mine()
    move_ship(mine.planner, "2027-03-08")
    mine.recount(from: 1_000, to: 100)
    mine.ann.send(mine.draw(mine.mill, 30))
    mine.bo.send(mine.draw(mine.camp, 70))
    move_clock(day * 7)
    tab = signed_in("admin").open_tab("/")
    expect tab.is_visible("The ship is due today") and tab.texts(css(".fly-in .lack")) == []
    expect tab.texts(css(".supplies .badge")) == ["Awaiting the ship"]
      and not tab.has_text(css(".banner"), "to cover")
    tab.click("Diesel")
    expect tab.texts(css(".figure")) == ["0", "70", "0", "130"] and tab.count(css(".runway")) == 0

    // If it doesn't come, the week is the stock's to cover after all.
    move_clock(day)
    expect becomes_true(
      5s,
      () => tab.texts(css(".fly-in .lack")) == ["Diesel: 70 drums, needed now"],
    )
  })
}
