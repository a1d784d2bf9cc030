// These read flights back from the page, and go through its forms.
import test_tabs { css }
import server/scenarios { becomes_true, day, move_clock }
import ./flights { book_diesel, cancellation, landing, plan, short_mine }
import ./main { play }
import ./mine { add_supply }

with scenarios, test_tabs

test "a head sees every flight, and a supply's page has just its own" {
  play(() => {
    mine = short_mine()
    tab = mine.ann.open_tab("/flights")
    expect tab.is_visible("No flight is booked.")

    rope = add_supply(mine.planner, "Rope", "coils", 7, [])
    _ = book_diesel(mine, "2027-06-06", 1_200, "AK 12")
    _ = mine.planner.send(Server.flights.book(plan("2027-04-01", [(rope, 5)])))
    mine.planner.send(cancellation(mine, book_diesel(mine, "2027-03-09", 60)))
    both =
      mine.planner.send(Server.flights.book(plan("2027-03-10", [(mine.diesel, 30), (rope, 5)])))
    mine.planner.send(landing(mine, both, [(mine.diesel, 30), (rope, 0)]))
    listed: List<Text> = [
      "Thursday 1 April 2027 Booked Rope: 5 coils",
      "Sunday 6 June 2027 Booked Diesel: 1,200 drums AK 12",
      "Wednesday 10 March 2027 Landed 1 Mar Diesel: 30 drums Rope: 0 coils came, of 5 booked",
      "Tuesday 9 March 2027 Cancelled Diesel: 60 drums",
    ]
    expect becomes_true(5s, () => tab.texts(css(".flights li")) == listed)

    tab.visit("/supplies/{mine.diesel}")
    expect tab.texts(css(".flights li")) == listed[1..]
    expect tab.texts(css("h1 .badge")) == ["Relies on a flight"] and tab.count(css(".fly-in")) == 0
  })
}

test "everyone is shown that a flight is overdue, from the day after its date" {
  play(() => {
    mine = short_mine()
    _ = book_diesel(mine, "2027-03-03", 120)
    move_clock(day * 2)
    tab = mine.bo.open_tab("/")
    expect tab.count(css(".overdue")) == 0 and tab.texts(css(".left")) == ["60 drums left"]

    move_clock(day)
    expect becomes_true(5s, () => tab.texts(css(".left")) == ["53 drums left"])
    for screen in ["/", "/sheet", "/supplies/{mine.diesel}", "/flights"] {
      tab.visit(screen)
      expect tab.has_text(css(".overdue"), "The flight of 3 Mar is overdue.")
    }

    expect tab.texts(css(".flights .badge")) == ["Overdue"]
  })
}

test "the form for a delivery points out each booked flight with that supply, even if it's overdue" {
  play(() => {
    mine = short_mine()
    rope = add_supply(mine.planner, "Rope", "coils", 7, [])
    _ = book_diesel(mine, "2027-03-01", 120)
    _ = mine.planner.send(Server.flights.book(plan("2027-03-10", [(mine.diesel, 30)])))
    mine.planner.send(cancellation(mine, book_diesel(mine, "2027-03-09", 60)))
    move_clock(day)
    office = mine.planner.open_tab("/supplies/{mine.diesel}")
    office.click("Record a delivery")
    expect office.texts(css("dialog .alert li"))
      == ["The flight of 1 Mar, with 120 drums", "The flight of 10 Mar, with 30 drums"]

    office.visit("/supplies/{rope}")
    office.click("Record a delivery")
    expect office.count(css("dialog .alert")) == 0
  })
}
