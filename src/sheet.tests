// These read the sheet's figures back from the page.
import test_tabs { css }
import server/scenarios { becomes_true, day, move_clock }
import ./helpers/mine { Mine, add_supply, move_ship, need, small_mine }
import ./helpers/tabs { rows_of }
import ./main { play }

with scenarios, test_tabs

test "the first screen lists the most urgent supply first, and what must be flown in" {
  play(() => {
    mine = small_mine()
    _ = add_supply(mine.planner, "Rope", "coils", 7, [])
    _ = add_supply(mine.planner, "Flour", "sacks", 45, [need(mine.camp, 6, 8)])
    tab = mine.ann.open_tab("/")
    expect tab.texts(css(".fly-in .lack")) == ["Flour: 15 sacks, needed by Sunday 18 Apr"]
    expect rows_of(tab, ".supplies", 5) == [
      "Flour | Needs a flight | 45 sacks | 5 weeks | 50%",
      "Diesel | Rationed | 1,000 drums | 7 weeks | 76%",
      "Rope | Not planned | 7 coils | – | –",
    ]
  })
}

test "a supply's screen follows a delivery and a count, which only a planner is offered" {
  play(() => {
    mine = small_mine()
    (office, tab) = (mine.planner.open_tab("/"), mine.ann.open_tab("/supplies/{mine.diesel}"))
    expect tab.texts(css(".figure")) == ["1,000", "70", "100", "130"]
    expect tab.has_text(css(".explanation"), "The other 30 a week")
    expect not tab.is_visible("Record a delivery")

    office.click("Diesel")
    office.click("Record a delivery")
    office.type("Delivered (drums)", "150")
    office.click("Add to stock")
    expect becomes_true(5s, () => tab.texts(css(".figure")) == ["1,150", "70", "115", "130"])
    expect rows_of(tab, ".shares", 6)
      == ["Mill | 10 | 50 | 40 | 0 | 40", "Camp | 60 | 80 | 75 | 0 | 75"]

    office.click("Count the stock")
    expect office.is_visible("Leave out goods that are drawn or approved but not yet collected.")
    office.type("Counted (drums)", "350")
    office.click("Save the count")
    expect office.texts(css(".fly-in .lack")) == ["Diesel: 350 drums, needed by Sunday 4 Apr"]
  })
}

test "the sheet has every department's allowance, and what's left of it or how far it's over" {
  play(() => {
    mine = small_mine()
    _ = add_supply(mine.planner, "Flour", "sacks", 45, [need(mine.camp, 6, 8)])
    mine.bo.send(mine.draw(mine.camp, 20))
    _ = mine.ask(310)
    mine.planner.send(mine.approval())
    tab = mine.bo.open_tab("/sheet")
    expect tab.texts(css("thead th")) == ["Supply", "Mill", "Camp", "Whole mine"]
    expect rows_of(tab, ".ration-sheet", 4) == [
      "Diesel drums | 10 300 over | 60 40 left | 70 40 left",
      "Flour sacks | – | 4 4 left | 4 4 left",
    ]
    expect tab.texts(css(".ration-sheet .danger")) == ["4"]

    // What the mill took beyond a week's use doesn't make the stock last any longer.
    expect mine.outlook().runway == Runway { at_normal: 5, at_allowance: 10, at_essential: 10 }
  })
}

test "the chart shows how long the stock lasts at each rate, against the ship" {
  play(() => {
    mine = small_mine()
    mine.bo.send(mine.draw(mine.camp, 70))
    tab = mine.bo.open_tab("/supplies/{mine.diesel}")
    expect tab.texts(css(".rate"))
      == ["At normal use: 7 weeks", "On the allowances: 10 weeks", "On essentials alone: 14 weeks"]
    expect tab.has_text(css(".leeway"), "if the ship slipped by 4 weeks")
    expect tab.attribute(css(".wait"), "style") == "width: 71%;"
    expect tab.attribute(css(".length.fill-danger"), "style") == "width: 50%;"
  })
}

test "each link in the menu leads to its screen, and is then marked as the current one" {
  play(() => {
    tab = small_mine().planner.open_tab("/")
    for name in ["Sheet", "Requests", "Ship", "Flights", "Ledger", "Mine", "This week"] {
      tab.click(css("nav a", text: name))
      expect tab.texts(css(".shell > header [aria-current=page]")) == [name]
    }

    expect tab.texts(css("h1")) == ["This week"]
  })
}

test "no supply is said to last until a ship that's overdue" {
  play(() => {
    mine = small_mine()
    lime = add_supply(mine.planner, "Lime", "bags", 10, [need(mine.mill, 10, 10)])
    move_ship(mine.planner, "2027-03-02")
    tab = mine.ann.open_tab("/supplies/{lime}")
    expect tab.texts(css("h1 .badge")) == ["Enough"]

    move_clock(day * 2)
    expect becomes_true(5s, () => tab.texts(css("h1 .badge")) == ["Essentials only"])
    expect tab.texts(css(".explanation"))
      == ["Each department gets its essential use, and no more."]
  })
}
