// What happens to a form that's open while someone else changes what it's about.
import calls { Edit, Seen }
import test_tabs { BrowserTab, css }
import server/scenarios { wait }
import ./departments
import ./flights
import ./helpers/flight_calls { book, book_diesel, change, plan }
import ./helpers/mine { Mine, add_department, add_supply, move_ship, need, small_mine, voyage_id }
import ./main { play }
import ./rows { Quantity }
import ./sheet
import ./ship
import ./supplies
import ./time_zone

with scenarios, test_tabs

// Answers any question as someone does who doesn't want to lose their typing.
fn keep_mine(tab: BrowserTab) {
  if tab.is_visible("Keep mine") { tab.click("Keep mine") }
}

// The press that has just been made either saved, or says why not, and then one more is enough.
fn expect_saved_or_told(tab: BrowserTab, button: Str, is_saved: fn() -> Bool) {
  wait(5s)
  if is_saved() { return }
  expect tab.count(css("form :is(.form-error, .field-error)")) > 0
  keep_mine(tab)
  tab.click(button)
  expect is_saved()
}

// ## Forms with a row for each supply or department

// `label` follows a row's name in its field. A form that `adds` has nothing saved to fall behind.
table RowForm    | label: Str     | button: Str       | adds: Bool {
  new_flight     | " (kg)"        | "Book the flight" | true
  changed_flight | " (kg)"        | "Save"            | false
  flight_landing | " landed (kg)" | "Add the cargo"   | false
  ship_unloading | " landed (kg)" | "Add the cargo"   | true
  new_supply     | ", normal"     | "Add the supply"  | true
  weekly_use     | ", normal"     | "Save"            | false
}

// What's typed in the row named Old, and whether that goes. Then whether one named New comes, and
// what's typed in that. An `overtaken` press is already on its way.
table Upset           | in_old: Str | old_goes: Bool | new_comes: Bool | in_new: Str {
  nothing             | "5"         | false          | false           | ""
  joined              | "5"         | false          | true            | ""
  joined_and_filled   | "5"         | false          | true            | "30"
  removed             | "5"         | true           | false           | ""
  removed_untouched   | ""          | true           | false           | ""
  removed_with_a_typo | "5x"        | true           | false           | ""
  replaced            | "5"         | true           | true            | ""
  replaced_and_filled | "5"         | true           | true            | "30"
  overtaken           | "5"         | true           | true            | ""
}

fn RowForm.is_by_department(self) -> Bool { self is :new_supply | :weekly_use }

const opening_stock = 7

// Adds a supply or a department, and returns its id.
fn Mine.add_row(self, form: RowForm, name: Str) -> Text {
  if form.is_by_department() { return add_department(@planner, name) }
  add_supply(@planner, name, "kg", opening_stock, [])
}

// If the form changes something that's saved, that has 1 for Kept.
fn Mine.open(self, form: RowForm, old_id: Str, kept_id: Str) -> BrowserTab {
  @planner.open_tab(match form {
    :new_flight => "/new-flight"
    :changed_flight => "/flights/{book(@planner, "2027-03-03", [(@diesel, 1), (kept_id, 1)])}/edit"
    :flight_landing =>
      "/flights/{book(@planner, "2027-03-03", [(old_id, 1), (kept_id, 1)])}/landing"
    :ship_unloading => "/ship/{voyage_id(@planner)}/landing"
    :new_supply => "/new-supply"
    :weekly_use => {
      uses = [need(@mill, 0, 1), need(kept_id, 0, 1)]
      "/supplies/{add_supply(@planner, "Lime", "bags", 9, uses)}/edit"
    }
  })
}

fn fill_all_but_rows(tab: BrowserTab, form: RowForm) {
  if form is :new_flight { tab.type("Date", "2027-03-04") }
  if form is :ship_unloading { tab.type("The next ship's expected date", "2028-02-28") }
  if form is :new_supply {
    for (label, text) in [("Name", "Lime"), ("Counted in", "bags"), ("In stock now", "9")] {
      tab.type(label, text)
    }
  }
}

// A landing's rows are its flight's cargo, so they come and go by a change to the booking.
fn Mine.upset(self, form: RowForm, upset: Upset, old_id: Str, kept_id: Str) {
  new_id: Text? = if upset.new_comes { @add_row(form, "New") } else { none }
  if form is :flight_landing {
    var cargo: List<(Text, Quantity)> = [(old_id, 1), (kept_id, 1)]
    if upset.old_goes { cargo.remove(0) }
    if new_id is some(id) { cargo.push((id, 2)) }
    flight = copy @planner.send(Server.flights.booked(none))[0].id
    _ = @planner.send(change(self, flight, plan("2027-03-03", cargo)))
  } else if upset.old_goes and form.is_by_department() {
    @planner.send(Server.departments.remove(old_id))
  } else if upset.old_goes {
    @planner.send(Server.supplies.remove(old_id, Seen.of(opening_stock)))
  }
}

// The amounts of the kind that this form saves, each after its supply's or department's name.
fn Mine.amounts(self, form: RowForm) -> List<Text> {
  outlooks = @planner.send(Server.sheet.all())
  match form {
    :new_flight | :changed_flight => @planner.send(Server.flights.booked(none))
      .flat_map(it => it.loads)
      .map(it => "{it.supply} {it.booked}")
    :flight_landing | :ship_unloading => outlooks
      .filter(it => it.stock != opening_stock)
      .map(it => "{it.name} {it.stock - opening_stock}")
    :new_supply | :weekly_use =>
      outlooks.flat_map(it => it.shares).map(it => "{it.department} {it.normal}")
  }
}

// The names of the rows that the form has a field for.
fn rows_in(tab: BrowserTab, form: RowForm) -> List<Text> {
  if form.is_by_department() { return tab.texts(css(".need:has(input) > span")) }
  tab.texts(css("label:has(input[inputmode])")).map(label => Text(label.cut(' ').0))
}

fn rows_after(form: RowForm, upset: Upset) -> List<Text> {
  var names: List<Text> = if form.is_by_department() { ["Mill", "Camp"] } else { ["Diesel"] }
  if form is :flight_landing { names.clear() }
  if not upset.old_goes { names.push("Old") }
  names.push("Kept")
  if upset.new_comes { names.push("New") }
  names
}

test "a form has just the rows that there are, keeps what's typed in them, and can be saved" {
  set_time_limit(5m)
  (form, upset) = (each(RowForm.all), each(Upset.all))
  play(() => {
    mine = small_mine()
    (old_id, kept_id) = (mine.add_row(form, "Old"), mine.add_row(form, "Kept"))
    tab = mine.open(form, old_id, kept_id)
    fill_all_but_rows(tab, form)
    var amounts = mine.amounts(form).filter(it => it != "Kept 1")
    if not upset.in_old.is_empty() { tab.type("Old{form.label}", upset.in_old) }
    tab.type("Kept{form.label}", "100")
    if upset is :overtaken {
      tab.set_network(:late_request(2s))
      tab.click(form.button)
    }

    mine.upset(form, upset, old_id, kept_id)
    if upset is not :overtaken {
      wait(2s)
      expect rows_in(tab, form) == rows_after(form, upset)
      if not upset.in_new.is_empty() {
        tab.click("New{form.label}")  // The field that had the focus may have gone.
        tab.type("New{form.label}", upset.in_new)
      }

      tab.click(form.button)
      if form.adds { expect mine.amounts(form).has("Kept 100") }
    }

    expect_saved_or_told(tab, form.button, () => mine.amounts(form).has("Kept 100"))
    if not upset.old_goes { amounts.push("Old 5") }
    amounts.push("Kept 100")
    if not upset.in_new.is_empty() {
      amounts.push("New 30")
    } else if upset.new_comes and form is :flight_landing {
      amounts.push("New 2")
    }

    expect mine.amounts(form) == amounts
  })
}

test "a form that nobody has typed in follows its rows, and then saves at the first press" {
  set_time_limit(2m)
  form = each(RowForm.all.filter(it => it is not :flight_landing))
  upset = each(Upset.removed, :replaced)
  play(() => {
    mine = small_mine()
    (old_id, kept_id) = (mine.add_row(form, "Old"), mine.add_row(form, "Kept"))
    tab = mine.open(form, old_id, kept_id)
    mine.upset(form, upset, old_id, kept_id)
    wait(2s)
    expect rows_in(tab, form) == rows_after(form, upset)

    fill_all_but_rows(tab, form)
    tab.type("Kept{form.label}", "100")
    tab.click(form.button)
    expect mine.amounts(form).has("Kept 100")
  })
}

// ## Landing a flight whose booking has changed

const flight_has_changed = "This flight has changed, so nothing was saved."

// Each case has what's booked, what's then typed for diesel, what the booking is changed to, and
// the stocks after landing. The amounts are of diesel, rope and lime.
test "a landing is stopped once and says why, and keeps what's typed for what's still booked" {
  (booked, typed, rebooked, landed) = each(
    ([120, 0, 0], "100", [120, 5, 0], [1_100, 12, 1]),
    ([120, 0, 0], "100", [0, 5, 0], [1_000, 12, 1]),
    ([120, 5, 0], "0", [120, 0, 30], [1_000, 7, 31]),
  )
  play(() => {
    mine = small_mine()
    ids = [
      copy mine.diesel,
      add_supply(mine.planner, "Rope", "coils", 7, []),
      add_supply(mine.planner, "Lime", "bags", 1, []),
    ]
    id = book(mine.planner, "2027-03-03", cargo_of(ids, booked))
    tab = mine.planner.open_tab("/flights/{id}/landing")
    tab.type("Diesel landed (drums)", typed)
    _ = mine.planner.send(change(mine, id, plan("2027-03-03", cargo_of(ids, rebooked))))
    wait(2s)
    tab.click("Add the cargo")
    expect tab.has_text(css("form"), flight_has_changed) and mine.stocks() == [1_000, 7, 1]
    if rebooked[0] > 0 { expect tab.value("Diesel landed (drums)") == typed }
    tab.click("Add the cargo")
    expect mine.stocks() == landed
  })
}

fn cargo_of(ids: [Text], amounts: [Int]) -> List<(Text, Quantity)> {
  var cargo = List<(Text, Quantity)>()
  for i, amount in amounts {
    if amount > 0 { cargo.push((ids[i], amount)) }
  }

  cargo
}

test "a landing's fields follow the booking until they're typed in, and outlast a reload" {
  play(() => {
    mine = small_mine()
    rope = add_supply(mine.planner, "Rope", "coils", 7, [])
    lime = add_supply(mine.planner, "Lime", "bags", 1, [])
    id = book(mine.planner, "2027-03-03", [(mine.diesel, 120), (rope, 5), (lime, 30)])
    tab = mine.planner.open_tab("/flights/{id}/landing")
    tab.type("Rope landed (coils)", "4")
    tab.reload()
    _ = mine.planner.send(change(mine, id, plan("2027-03-03", [(rope, 6), (lime, 40)])))
    wait(2s)
    tab.click("Add the cargo")
    expect tab.has_text(css("form"), flight_has_changed)
    expect tab.value("Rope landed (coils)") == "4" and tab.value("Lime landed (bags)") == "40"

    tab.type("Lime landed (bags)", "")
    tab.click("Add the cargo")
    expect tab.count(css("label + .field-error")) == 1 and mine.stocks() == [1_000, 7, 1]
    tab.type("Lime landed (bags)", "39")
    tab.click("Add the cargo")
    expect mine.stocks() == [1_000, 11, 40]
  })
}

test "what's typed for a landing comes back to its own supply, though an earlier row has gone" {
  play(() => {
    mine = small_mine()
    rope = add_supply(mine.planner, "Rope", "coils", 7, [])
    lime = add_supply(mine.planner, "Lime", "bags", 1, [])
    id = book(mine.planner, "2027-03-03", [(mine.diesel, 120), (rope, 5), (lime, 30)])
    tab = mine.planner.open_tab("/flights/{id}/landing")
    tab.type("Rope landed (coils)", "4")
    tab.visit("/requests")
    _ = mine.planner.send(change(mine, id, plan("2027-03-03", [(rope, 5), (lime, 30)])))
    tab.back()
    expect (tab.value("Rope landed (coils)"), tab.value("Lime landed (bags)")) == ("4", "30")
  })
}

// ## Other forms

type PlainForm = count | ship_date | time_zone | cancellation | department

test "any other form whose record has changed says so, and can then be saved" {
  set_time_limit(2m)
  form = each(PlainForm.all)
  play(() => {
    mine = small_mine()
    flight = book_diesel(mine, "2027-03-03", 120)
    tab = mine.planner.open_tab("/supplies/{mine.diesel}")
    button = match form {
      :count => {
        tab.click("Count the stock")
        tab.type("Counted (drums)", "900")
        mine.ann.send(mine.draw(mine.mill, 1))
        "Save the count"
      }
      :ship_date => {
        tab.visit("/ship")
        tab.type("Expected date", "2027-06-14")
        move_ship(mine.planner, "2027-05-17")
        "Set the date"
      }
      :time_zone => {
        tab.visit("/mine")
        tab.type("Nearest city", "iqal")
        tab.click(css("[role=option]", text: "America/Iqaluit"))
        mine.planner.send(Server.time_zone.set(Seen.of(Text("UTC")), "America/Nuuk"))
        "Set the time zone"
      }
      :cancellation => {
        tab.click("Cancel the flight of 3 Mar")
        _ = mine.planner.send(change(mine, flight, plan("2027-03-03", [(mine.diesel, 90)])))
        "Cancel the flight"
      }
      :department => {
        tab.visit("/mine")
        tab.click("Edit Mill")
        tab.type("Name", "Plant")
        saved = copy mine.planner.send(Server.departments.list())[0].details
        _ = mine.planner.send(
          Server.departments.update(mine.mill, Edit.of(saved, departments.Details {
            name: "Works",
          }))
        )
        "Save"
      }
    }

    wait(2s)
    tab.click(button)
    expect_saved_or_told(tab, button, () => match form {
      :count => mine.outlook().stock == 900
      :ship_date => mine.planner.send(Server.ship.history()).size == 3
      :time_zone => mine.planner.send(Server.time_zone.current()) == "America/Iqaluit"
      :cancellation => mine.planner.send(Server.flights.booked(none)).is_empty()
      :department => mine.outlook().shares[0].department == "Plant"
    })
  })
}
