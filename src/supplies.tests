import test_tabs { css }
import server/scenarios
import ./helpers/flight_calls { book_diesel }
import ./helpers/mine { add_supply, figures, move_ship, need, small_mine }
import ./helpers/users { invited, signed_in }
import ./main { play }
import ./requests
import ./sheet

with scenarios

test "allowances follow the ship's date, a delivery and a count" {
  play(() => {
    mine = small_mine()
    expect mine.allowances() == [30, 70] and mine.outlook().standing is :rationed

    // Twenty weeks of essentials take 1,400.
    move_ship(mine.planner, "2027-07-19")
    expect mine.allowances() == [7, 43] and mine.outlook().to_fly_in == 400
    expect mine.outlook().standing is :short

    mine.planner.send(Server.supplies.receive(mine.diesel, 400, "By air"))
    expect mine.allowances() == [10, 60] and mine.outlook().to_fly_in == 0
    expect mine.outlook().standing is :essentials_only

    mine.recount(from: 1_400, to: 5_000)
    expect mine.allowances() == [50, 80] and mine.outlook().standing is :plenty
    expect mine.outlook().stock == 5_000
  })
}

test "a department whose use is set to nothing leaves the supply to the others" {
  play(() => {
    mine = small_mine()
    saved = mine.planner.send(Server.supplies.details(mine.diesel))
    edited = Details { ..saved, needs: [need(mine.mill, 0, 0), need(mine.camp, 60, 200)] }
    _ = mine.planner.send(Server.supplies.update(mine.diesel, Edit.of(saved, edited)))
    expect mine.allowances() == [100] and mine.outlook().stock == 1_000
  })
}

test "a department that's sent twice gets one line, and one allowance" {
  play(() => {
    mine = small_mine()
    twice = [need(mine.mill, 5, 9), need(mine.mill, 1, 2)]
    lime = add_supply(mine.planner, "Lime", "bags", 200, twice)
    expect mine.ann.send(Server.sheet.one(lime)).shares.map(share => share.allowance) == [9]
  })
}

test "equal needs get equal allowances, even if that's nothing" {
  play(() => {
    mine = small_mine()
    uses = [need(mine.mill, 1, 1), need(mine.camp, 1, 1)]
    rope = add_supply(mine.planner, "Rope", "coils", 10, uses)
    expect figures(mine.ann.send(Server.sheet.one(rope))) == "0 and 0, 10 by 2027-04-04"
  })
}

test "a count from a screen that's behind doesn't wipe out a delivery" {
  play(() => {
    mine = small_mine()
    mine.planner.send(Server.supplies.receive(mine.diesel, 400, ""))
    expect mine.recount(from: 1_000, to: 990) fails e and e.code == "changed_elsewhere"
  })
}

test "a taken name, an unknown department and too much stock are refused" {
  play(() => {
    mine = small_mine()
    expect add_supply(mine.planner, "diesel", "litres", 1, []) fails e
      and e.message == "There's already a supply with that name."
    expect add_supply(mine.planner, "Lime", "bags", 1, [need("nowhere", 1, 2)]) fails e
      and e.message == "That department isn't on the sheet."
    expect mine.planner.send(Server.supplies.receive(mine.diesel, 1_000_000_000, "")) fails e
      and e.message.contains("can't be over a billion")
  })
}

// ## Through the page

test "a new server leads its planner through setting up" with test_tabs {
  play(() => {
    planner = signed_in("admin")
    move_ship(planner, "2027-05-10")
    expect planner.open_tab("/").texts(css(".steps .done a")) == ["Set the ship's expected date"]
    expect invited("ann").0.open_tab("/").is_visible("There are no supplies yet.")
  })
}

test "a planner adds a supply, is told of a mistake, and edits it later" with test_tabs {
  play(() => {
    tab = small_mine().planner.open_tab("/")
    tab.click("Add a supply")
    tab.type("Name", "Lime")
    tab.type("Counted in", "bags")
    tab.type("In stock now", "200")
    tab.type("Mill, essential", "12")
    tab.type("Camp, normal", "8")
    tab.click("Add the supply")
    expect tab.has_text(css("form"), "Essential use can't be more than normal use.")

    tab.type("Mill, normal", "36")
    expect tab.texts(css("output")) == ["12", "44"]
    tab.click("Add the supply")
    expect tab.texts(css("td.key-figure")) == ["18", "2"]

    tab.click("Edit weekly use")
    tab.type("Camp, essential", "8")
    tab.click("Save")
    expect tab.texts(css("td.key-figure")) == ["12", "8"]
  })
}

test "a new unit is shown everywhere, and converts no figure" with test_tabs {
  play(() => {
    mine = small_mine()
    _ = mine.ask(45)
    _ = book_diesel(mine, "2027-03-10", 120)
    tab = mine.planner.open_tab("/supplies/{mine.diesel}/edit")
    tab.type("Counted in", "barrels")
    tab.click("Save")

    tab.visit("/ledger")
    expect tab.texts(css(".ledger .amount")) == ["+1,000 barrels"]
    tab.visit("/requests")
    expect tab.texts(css(".request h2")) == ["45 barrels of Diesel for Mill"]
    tab.visit("/flights")
    expect tab.texts(css(".load")) == ["Diesel: 120 barrels"] and mine.allowances() == [30, 70]
  })
}

test "a supply is removed once no request waits for it, and stays in the ledger" with test_tabs {
  play(() => {
    mine = small_mine()
    request = mine.ask(40)
    expect mine.planner.send(Server.supplies.remove(mine.diesel, Seen.of(1_000))) fails e
      and e.message == "A request for Diesel is waiting. Answer that first."
    mine.ann.send(Server.requests.withdraw(request))

    tab = mine.planner.open_tab("/supplies/{mine.diesel}")
    tab.click("Remove from the sheet")
    tab.click("Remove it")
    expect tab.address() == "/" and tab.is_visible("There are no supplies yet.")
    tab.visit("/ledger")
    expect tab.is_visible("−1,000 drums")
    expect mine.ann.send(mine.draw(mine.mill, 1)) fails e and e.kind is :not_found
  })
}
