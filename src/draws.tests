import test_tabs { css }
import server/scenarios { anonymous, day, move_clock }
import ./helpers/mine { move_ship, small_mine }
import ./helpers/tabs { rows_of }
import ./main { play }

with scenarios

test "a head draws all of an allowance, which leaves the others alone, and no more" {
  play(() => {
    mine = small_mine()
    mine.ann.send(mine.draw(mine.mill, 25))
    expect mine.ann.send(mine.draw(mine.mill, 6)) fails e
      and e.message == "This week's allowance has 5 drums left. More takes the planner's approval."
    mine.ann.send(mine.draw(mine.mill, 5))
    expect mine.allowances() == [30, 70] and mine.outlook().stock == 970
  })
}

test "nobody but its head draws for a department, not even the planner" {
  play(() => {
    mine = small_mine()
    for other in [copy mine.bo, copy mine.planner] {
      expect other.send(mine.draw(mine.mill, 1)) fails e
        and e.message == "Only a head of Mill can draw for it."
    }

    expect anonymous().send(mine.draw(mine.mill, 1)) fails e and e.kind is :signed_out
  })
}

test "a new week begins on Monday, and shares out what wasn't drawn" {
  play(() => {
    mine = small_mine()
    mine.ann.send(mine.draw(mine.mill, 30))
    mine.bo.send(mine.draw(mine.camp, 16))
    move_clock(day * 6)
    expect mine.ann.send(mine.draw(mine.mill, 1)) fails e and e.message.contains("0 drums left")

    // 954 drums over 9 weeks is 106 a week, of which 36 go beyond essentials.
    move_clock(day)
    expect mine.outlook().shares.map(share => share.left) == [34, 72]
    mine.ann.send(mine.draw(mine.mill, 34))
  })
}

test "when the ship slips in midweek, what was drawn stays drawn" {
  play(() => {
    mine = small_mine()
    mine.ann.send(mine.draw(mine.mill, 30))
    move_ship(mine.planner, "2027-07-19")

    // The mill needs 19 more weeks of 10, and the camp 20 of 60. There are 970 in stock.
    expect mine.outlook().to_fly_in == 420
    expect mine.outlook().shares.map(share => (share.allowance, share.left)) == [(7, 0), (41, 41)]
  })
}

test "an overdue ship holds draws to essential use until it has a new date" {
  play(() => {
    mine = small_mine()
    move_ship(mine.planner, "2027-03-01")
    move_clock(day)
    expect mine.ann.send(mine.draw(mine.mill, 11)) fails e and e.message.contains("10 drums left")
    move_ship(mine.planner, "2027-03-10")
    mine.ann.send(mine.draw(mine.mill, 50))
  })
}

// ## Through the page

test "a head sees their own department's allowance go down as they draw" with test_tabs {
  play(() => {
    mine = small_mine()
    tab = mine.ann.open_tab("/")
    tab.type("How much Diesel for Mill", "12")
    tab.click("Draw Diesel for Mill")
    expect tab.texts(css(".left")) == ["18 drums left"]
    expect tab.texts(css(".terms dd")) == ["30", "12", "50"]
    expect tab.attribute(css(".allowance .bar span"), "style") == "width: 60%;"
    expect tab.value("How much Diesel for Mill") == ""

    tab.visit("/supplies/{mine.diesel}")
    expect rows_of(tab, ".shares", 6)
      == ["Mill | 10 | 50 | 30 | 12 | 18", "Camp | 60 | 80 | 70 | 0 | 70"]
  })
}

test "only a whole, positive number can be drawn" with test_tabs {
  play(() => {
    mine = small_mine()
    tab = mine.ann.open_tab("/")
    for typed in ["0", "-3", "2.5"] {
      tab.type("How much Diesel for Mill", typed)
      tab.click("Draw Diesel for Mill")
      expect tab.has_text(css(".allowance"), "whole number")
    }

    expect mine.outlook().stock == 1_000
  })
}
