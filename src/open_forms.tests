// What happens to a form that's open while someone else changes what it's about.
import calls { Edit, Seen }
import test_tabs { BrowserTab, css }
import server/scenarios { wait }
import ./departments
import ./flights
import ./helpers/flight_calls { book, book_diesel, change, plan }
import ./helpers/mine { Mine, add_department, add_supply, move_ship, small_mine, voyage_id }
import ./main { play }
import ./rows { Quantity }
import ./sheet
import ./ship
import ./supplies
import ./time_zone

with scenarios, test_tabs

const flight_has_changed = "This flight has changed, so nothing was saved."

// Answers any question as someone does who doesn't want to lose their typing.
fn keep_mine(tab: BrowserTab) {
  if tab.is_visible("Keep mine") { tab.click("Keep mine") }
}

test "a landing says that rope has been added to its flight, and keeps what's typed" {
  play(() => {
    mine = small_mine()
    rope = add_supply(mine.planner, "Rope", "coils", 7, [])
    id = book_diesel(mine, "2027-03-03", 120)
    tab = mine.planner.open_tab("/flights/{id}/landing")
    tab.type("Diesel landed (drums)", "100")
    _ = mine.planner.send(change(mine, id, plan("2027-03-03", [(mine.diesel, 120), (rope, 5)])))
    wait(2s)
    tab.click("Add the cargo")
    expect tab.has_text(css("form"), flight_has_changed)
    expect mine.stocks() == [1_000, 7] and tab.value("Diesel landed (drums)") == "100"
    tab.click("Add the cargo")
    expect mine.stocks() == [1_100, 12]
  })
}

test "a landing drops what was typed for diesel that rope has replaced" {
  play(() => {
    mine = small_mine()
    rope = add_supply(mine.planner, "Rope", "coils", 7, [])
    id = book_diesel(mine, "2027-03-03", 120)
    tab = mine.planner.open_tab("/flights/{id}/landing")
    tab.type("Diesel landed (drums)", "100")
    _ = mine.planner.send(change(mine, id, plan("2027-03-03", [(rope, 5)])))
    wait(2s)
    tab.click("Add the cargo")
    was_told = tab.has_text(css("form"), flight_has_changed)
    expect mine.stocks() == [1_000, 7]
    keep_mine(tab)
    tab.click("Add the cargo")
    expect mine.stocks() == [1_000, 12] and was_told
  })
}

test "a landing's fields follow the booking until they're typed in, and outlast a reload" {
  play(() => {
    mine = small_mine()
    rope = add_supply(mine.planner, "Rope", "coils", 7, [])
    lime = add_supply(mine.planner, "Lime", "bags", 1, [])
    id = book(mine.planner, "2027-03-03", [(mine.diesel, 120), (rope, 5), (lime, 30)])
    tab = mine.planner.open_tab("/flights/{id}/landing")
    tab.type("Rope landed (coils)", "4")
    tab.reload()
    _ = mine.planner.send(change(mine, id, plan("2027-03-03", [(rope, 6), (lime, 40)])))
    wait(2s)
    tab.click("Add the cargo")
    expect tab.has_text(css("form"), flight_has_changed)
    expect tab.value("Rope landed (coils)") == "4" and tab.value("Lime landed (bags)") == "40"

    tab.type("Lime landed (bags)", "")
    tab.click("Add the cargo")
    expect tab.count(css("label + .field-error")) == 1 and mine.stocks() == [1_000, 7, 1]
    tab.type("Lime landed (bags)", "39")
    tab.click("Add the cargo")
    expect mine.stocks() == [1_000, 11, 40]
  })
}

test "a flight's change is saved after a supply whose amount was typed is removed" {
  play(() => {
    mine = small_mine()
    rope = add_supply(mine.planner, "Rope", "coils", 7, [])
    tab = mine.planner.open_tab("/flights/{book_diesel(mine, "2027-03-03", 120)}/edit")
    tab.type("Rope (coils)", "5")
    tab.type("Diesel (drums)", "100")
    mine.planner.send(Server.supplies.remove(rope, Seen.of(7)))
    wait(2s)
    tab.click("Save")
    keep_mine(tab)
    tab.click("Save")
    expect tab.texts(css(".load")) == ["Diesel: 100 drums"]
  })
}

test "a weekly use is saved after a department whose use was typed is removed" {
  play(() => {
    mine = small_mine()
    lab = add_department(mine.planner, "Lab")
    tab = mine.planner.open_tab("/supplies/{mine.diesel}/edit")
    tab.type("Lab, normal", "5")
    tab.type("Mill, normal", "55")
    mine.planner.send(Server.departments.remove(lab))
    wait(2s)
    tab.click("Save")
    keep_mine(tab)
    tab.click("Save")
    expect mine.outlook().shares.map(it => it.normal) == [55, 80]
  })
}

test "a form that nobody has typed in follows a removal, and then saves at the first press" {
  play(() => {
    mine = small_mine()
    lab = add_department(mine.planner, "Lab")
    tab = mine.planner.open_tab("/supplies/{mine.diesel}/edit")
    mine.planner.send(Server.departments.remove(lab))
    wait(2s)
    tab.type("Mill, normal", "55")
    tab.click("Save")
    expect mine.outlook().shares.map(it => it.normal) == [55, 80]
  })
}

// ## Every form

// The press that has just been made either saved, or says why not, and then one more is enough.
fn expect_saved_or_told(tab: BrowserTab, button: Str, is_saved: fn() -> Bool) {
  wait(5s)
  if is_saved() { return }
  expect tab.count(css("form :is(.form-error, .field-error)")) > 0
  keep_mine(tab)
  tab.click(button)
  expect is_saved()
}

// Each has a row for every supply or department. `label` follows its name in that row's field.
table RowForm    | label: Str     | button: Str {
  new_flight     | " (kg)"        | "Book the flight"
  changed_flight | " (kg)"        | "Save"
  flight_landing | " landed (kg)" | "Add the cargo"
  ship_landing   | " landed (kg)" | "Add the cargo"
  new_supply     | ", normal"     | "Add the supply"
  weekly_use     | ", normal"     | "Save"
}

// What happens to the row named Old, once it's been typed in. An `overtaken` press is already on
// its way.
type Upset = joined | removed | replaced | removed_with_a_typo | overtaken

test "a form with rows drops what's typed for one that goes, keeps the rest, and can be saved" {
  set_time_limit(5m)
  (form, upset) = (each(RowForm.all), each(Upset.all))
  play(() => {
    mine = small_mine()
    is_by_department = form is :new_supply | :weekly_use
    ids = ["Old", "Kept"].map(name => {
      if is_by_department {
        add_department(mine.planner, name)
      } else {
        add_supply(mine.planner, name, "kg", 0, [])
      }
    })

    var cargo: List<(Text, Quantity)> = [(mine.diesel, 1)]
    if form is :flight_landing { cargo = [(ids[0], 1), (ids[1], 1)] }
    flight = book(mine.planner, "2027-03-03", cargo)
    tab = mine.planner.open_tab(match form {
      :new_flight => "/new-flight"
      :changed_flight => "/flights/{flight}/edit"
      :flight_landing => "/flights/{flight}/landing"
      :ship_landing => "/ship/{voyage_id(mine.planner)}/landing"
      :new_supply => "/new-supply"
      :weekly_use => "/supplies/{mine.diesel}/edit"
    })

    if form is :new_flight { tab.type("Date", "2027-03-04") }
    if form is :ship_landing { tab.type("The next ship's expected date", "2028-02-28") }
    if form is :new_supply {
      for (label, text) in [("Name", "Lime"), ("Counted in", "bags"), ("In stock now", "9")] {
        tab.type(label, text)
      }
    }

    tab.type("Old{form.label}", if upset is :removed_with_a_typo { "5x" } else { "5" })
    tab.type("Kept{form.label}", "100")
    if upset is :overtaken {
      tab.set_network(:late_request(2s))
      tab.click(form.button)
    }

    if upset is :joined | :replaced | :overtaken {
      if is_by_department {
        _ = add_department(mine.planner, "New")
      } else {
        cargo.push((add_supply(mine.planner, "New", "kg", 0, []), 2))
      }
    }

    if form is :flight_landing {
      if upset is not :joined { cargo.remove(0) }
      _ = mine.planner.send(change(mine, flight, plan("2027-03-03", cargo)))
    } else if upset is not :joined {
      mine.planner.send(
        if is_by_department {
          Server.departments.remove(ids[0])
        } else {
          Server.supplies.remove(ids[0], Seen.of(0))
        }
      )
    }

    if upset is not :overtaken {
      wait(2s)
      tab.click(form.button)
    }

    expect_saved_or_told(tab, form.button, () => mine.amounts(form).has("Kept 100"))
    expect mine.amounts(form).filter(it => it.starts_with("Old"))
      == (if upset is :joined { ["Old 5"] } else { [] })
  })
}

// The amounts of the kind that this form saves, each after its supply's or department's name.
fn Mine.amounts(self, form: RowForm) -> List<Text> {
  outlooks = @planner.send(Server.sheet.all())
  match form {
    :new_flight | :changed_flight => @planner.send(Server.flights.booked(none))
      .flat_map(it => it.loads)
      .map(it => "{it.supply} {it.booked}")
    :flight_landing | :ship_landing =>
      outlooks.filter(it => it.stock > 0).map(it => "{it.name} {it.stock}")
    :new_supply | :weekly_use =>
      outlooks.flat_map(it => it.shares).map(it => "{it.department} {it.normal}")
  }
}

type PlainForm = count | ship_date | time_zone | cancellation | department

test "any other form whose record has changed says so, and can then be saved" {
  set_time_limit(2m)
  form = each(PlainForm.all)
  play(() => {
    mine = small_mine()
    flight = book_diesel(mine, "2027-03-03", 120)
    tab = mine.planner.open_tab("/supplies/{mine.diesel}")
    button = match form {
      :count => {
        tab.click("Count the stock")
        tab.type("Counted (drums)", "900")
        mine.ann.send(mine.draw(mine.mill, 1))
        "Save the count"
      }
      :ship_date => {
        tab.visit("/ship")
        tab.type("Expected date", "2027-06-14")
        move_ship(mine.planner, "2027-05-17")
        "Set the date"
      }
      :time_zone => {
        tab.visit("/mine")
        tab.type("Nearest city", "iqal")
        tab.click(css("[role=option]", text: "America/Iqaluit"))
        mine.planner.send(Server.time_zone.set(Seen.of(Text("UTC")), "America/Nuuk"))
        "Set the time zone"
      }
      :cancellation => {
        tab.click("Cancel the flight of 3 Mar")
        _ = mine.planner.send(change(mine, flight, plan("2027-03-03", [(mine.diesel, 90)])))
        "Cancel the flight"
      }
      :department => {
        tab.visit("/mine")
        tab.click("Edit Mill")
        tab.type("Name", "Plant")
        saved = copy mine.planner.send(Server.departments.list())[0].details
        _ = mine.planner.send(
          Server.departments.update(mine.mill, Edit.of(saved, departments.Details {
            name: "Works",
          }))
        )
        "Save"
      }
    }

    wait(2s)
    tab.click(button)
    expect_saved_or_told(tab, button, () => match form {
      :count => mine.outlook().stock == 900
      :ship_date => mine.planner.send(Server.ship.history()).size == 3
      :time_zone => mine.planner.send(Server.time_zone.current()) == "America/Iqaluit"
      :cancellation => mine.planner.send(Server.flights.booked(none)).is_empty()
      :department => mine.outlook().shares[0].department == "Plant"
    })
  })
}
