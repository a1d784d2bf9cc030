// What happens to a form that's open while someone else changes what it's about.
import calls { Seen }
import test_tabs { BrowserTab, css }
import server/scenarios { wait }
import ./departments
import ./flights { book_diesel, change, plan }
import ./main { play }
import ./mine { Mine, add_supply, small_mine }
import ./sheet
import ./supplies

with scenarios, test_tabs

const flight_has_changed = "This flight has changed, so nothing was saved."

fn Mine.stocks(self) -> List<Int> { @planner.send(Server.sheet.all()).map(it => it.stock) }

fn Mine.add_department(self, name: Str) -> Text {
  @planner.send(Server.departments.add(departments.Details { name }))
}

// Answers any question as someone does who doesn't want to lose their typing.
fn keep_mine(tab: BrowserTab) {
  if tab.is_visible("Keep mine") { tab.click("Keep mine") }
}

test "a landing says that rope has been added to its flight, and keeps what's typed" {
  play(() => {
    mine = small_mine()
    rope = add_supply(mine.planner, "Rope", "coils", 7, [])
    id = book_diesel(mine, "2027-03-03", 120)
    tab = mine.planner.open_tab("/flights/{id}/landing")
    tab.type("Diesel landed (drums)", "100")
    _ = mine.planner.send(change(mine, id, plan("2027-03-03", [(mine.diesel, 120), (rope, 5)])))
    wait(2s)
    tab.click("Add the cargo")
    expect tab.has_text(css("form"), flight_has_changed)
    expect mine.stocks() == [1_000, 7] and tab.value("Diesel landed (drums)") == "100"
    tab.click("Add the cargo")
    expect mine.stocks() == [1_100, 12]
  })
}

test "a landing drops what was typed for diesel that rope has replaced" {
  play(() => {
    mine = small_mine()
    rope = add_supply(mine.planner, "Rope", "coils", 7, [])
    id = book_diesel(mine, "2027-03-03", 120)
    tab = mine.planner.open_tab("/flights/{id}/landing")
    tab.type("Diesel landed (drums)", "100")
    _ = mine.planner.send(change(mine, id, plan("2027-03-03", [(rope, 5)])))
    wait(2s)
    tab.click("Add the cargo")
    was_told = tab.has_text(css("form"), flight_has_changed)
    expect mine.stocks() == [1_000, 7]
    keep_mine(tab)
    tab.click("Add the cargo")
    expect mine.stocks() == [1_000, 12] and was_told
  })
}

test "a flight's change is saved after a supply whose amount was typed is removed" {
  play(() => {
    mine = small_mine()
    rope = add_supply(mine.planner, "Rope", "coils", 7, [])
    tab = mine.planner.open_tab("/flights/{book_diesel(mine, "2027-03-03", 120)}/edit")
    tab.type("Rope (coils)", "5")
    tab.type("Diesel (drums)", "100")
    mine.planner.send(Server.supplies.remove(rope, Seen.of(7)))
    wait(2s)
    tab.click("Save")
    keep_mine(tab)
    tab.click("Save")
    expect tab.texts(css(".load")) == ["Diesel: 100 drums"]
  })
}

test "a weekly use is saved after a department whose use was typed is removed" {
  play(() => {
    mine = small_mine()
    lab = mine.add_department("Lab")
    tab = mine.planner.open_tab("/supplies/{mine.diesel}/edit")
    tab.type("Lab, normal", "5")
    tab.type("Mill, normal", "55")
    mine.planner.send(Server.departments.remove(lab))
    wait(2s)
    tab.click("Save")
    keep_mine(tab)
    tab.click("Save")
    expect mine.outlook().shares.map(it => it.normal) == [55, 80]
  })
}
