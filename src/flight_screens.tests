// These read flights back from the page, and go through its forms.
import test_tabs { css }
import server/scenarios { becomes_true, day, move_clock, wait }
import ./helpers/flight_calls { book, book_diesel, cancellation, landing }
import ./helpers/mine { add_supply, figures, need, short_mine }
import ./helpers/tabs { insist, rows_of }
import ./helpers/users { invited, signed_in }
import ./main { play }
import ./sheet

with scenarios, test_tabs

test "a head sees every flight, and a supply's page has just its own" {
  play(() => {
    mine = short_mine()
    tab = mine.ann.open_tab("/flights")
    expect tab.is_visible("No flight is booked.")

    rope = add_supply(mine.planner, "Rope", "coils", 7, [])
    _ = book_diesel(mine, "2027-06-06", 1_200, "AK 12")
    _ = book(mine.planner, "2027-04-01", [(rope, 5)])
    mine.planner.send(cancellation(mine, book_diesel(mine, "2027-03-09", 60)))
    both = book(mine.planner, "2027-03-10", [(mine.diesel, 30), (rope, 5)])
    mine.planner.send(landing(mine, both, [(mine.diesel, 30), (rope, 0)]))
    listed: List<Text> = [
      "Thursday 1 April 2027 Booked Rope: 5 coils",
      "Sunday 6 June 2027 Booked Diesel: 1,200 drums AK 12",
      "Wednesday 10 March 2027 Landed 1 Mar Diesel: 30 drums Rope: 0 coils came, of 5 booked",
      "Tuesday 9 March 2027 Cancelled Diesel: 60 drums",
    ]
    expect becomes_true(5s, () => tab.texts(css(".flights li")) == listed)

    tab.visit("/supplies/{mine.diesel}")
    expect tab.texts(css(".flights li")) == listed[1..]
    expect tab.texts(css("h1 .badge")) == ["Relies on a flight"] and tab.count(css(".fly-in")) == 0
  })
}

test "everyone is shown that a flight is overdue, from the day after its date" {
  play(() => {
    mine = short_mine()
    _ = book_diesel(mine, "2027-03-03", 120)
    move_clock(day * 2)
    tab = mine.bo.open_tab("/")
    expect tab.count(css(".overdue")) == 0 and tab.texts(css(".left")) == ["60 drums left"]

    move_clock(day)
    expect becomes_true(5s, () => tab.texts(css(".left")) == ["53 drums left"])
    for screen in ["/", "/sheet", "/supplies/{mine.diesel}", "/flights"] {
      tab.visit(screen)
      expect tab.has_text(css(".overdue"), "The flight of 3 Mar is overdue.")
    }

    expect tab.texts(css(".flights .badge")) == ["Overdue"]
  })
}

test "the form for a delivery points out each booked flight with that supply, even if it's overdue" {
  play(() => {
    mine = short_mine()
    rope = add_supply(mine.planner, "Rope", "coils", 7, [])
    _ = book_diesel(mine, "2027-03-01", 120)
    _ = book(mine.planner, "2027-03-10", [(mine.diesel, 30)])
    mine.planner.send(cancellation(mine, book_diesel(mine, "2027-03-09", 60)))
    move_clock(day)
    office = mine.planner.open_tab("/supplies/{mine.diesel}")
    office.click("Record a delivery")
    expect office.texts(css("dialog .alert li"))
      == ["The flight of 1 Mar, with 120 drums", "The flight of 10 Mar, with 30 drums"]

    office.visit("/supplies/{rope}")
    office.click("Record a delivery")
    expect office.count(css("dialog .alert")) == 0
  })
}

test "the chart marks each booked flight where it begins to count" {
  play(() => {
    mine = short_mine()
    for (date, quantity) in [
      ("2027-06-06", 120), ("2028-01-01", 9), ("2027-03-01", 5), ("2027-03-07", 1),
    ] {
      _ = book_diesel(mine, date, quantity)
    }

    mine.planner.send(cancellation(mine, book_diesel(mine, "2027-03-09", 60)))
    move_clock(day)
    tab = mine.bo.open_tab("/supplies/{mine.diesel}")
    expect tab.texts(css(".flight-mark")) == [
      "Flight of 1 Mar: 5 drums, overdue",
      "Flight of 7 Mar: 1 drums, counting from Monday 8 Mar",
      "Flight of 6 Jun: 120 drums, counting from Monday 7 Jun",
      "Flight of 1 Jan: 9 drums, counting from Monday 3 Jan",
    ]

    // The chart is 20 weeks wide, so the stock runs out just as the big flight begins to count.
    widths =
      ["5%", "70%", "100%"].map(width => tab.count(css(".approach[style='width: {width};']")))
    expect widths == [1, 1, 1] and tab.count(css(".approach")) == 3
    expect tab.attribute(css(".rate:nth-of-type(4) .length"), "style") == "width: 70%;"
    expect tab.texts(css(".leeway"))
      == ["This is the stock alone, without its flights. The essentials are 2 weeks short."]
  })
}

test "the chart gives the Monday after a flight's date, even if that date is a Monday" {
  play(() => {
    mine = short_mine()
    for date in ["2027-03-03", "2027-05-30"] { _ = book_diesel(mine, date, 60) }
    tab = mine.planner.open_tab("/supplies/{mine.diesel}")
    expect tab.texts(css(".flight-mark")) == [
      "Flight of 3 Mar: 60 drums, counting from Monday 8 Mar",
      "Flight of 30 May: 60 drums, counting from Monday 31 May",
    ]
    expect mine.allowances() == [10, 60]

    _ = book_diesel(mine, "2027-03-08", 5)
    tab.reload()
    expect tab.texts(css(".flight-mark"))[1]
      == "Flight of 8 Mar: 5 drums, counting from Monday 15 Mar"
  })
}

test "the previews of a slip and of an approval show what's then needed, and by when" {
  play(() => {
    mine = short_mine()
    _ = book_diesel(mine, "2027-06-06", 120)
    _ = mine.ask(80)
    office = mine.planner.open_tab("/ship")
    office.type("Expected date", "2027-06-28")
    expect rows_of(office, ".preview", 4)
      == ["Diesel (drums) | Needs a flight | 70 → 65 | 0 → 70, needed by Sunday 20 Jun"]
    office.visit("/requests")
    expect office.texts(css(".effect dd")) == ["70", "70 → 65", "0 → 70, needed by Sunday 30 May"]
  })
}

// ## Booking and changing

test "a planner starts a booking from what's needed, and sees what it would do first" {
  play(() => {
    mine = short_mine()
    _ = add_supply(mine.planner, "Rope", "coils", 7, [])
    (office, tab) = (mine.planner.open_tab("/"), mine.bo.open_tab("/"))
    expect tab.texts(css(".fly-in li")) == ["Diesel: 120 drums, needed by Sunday 6 Jun"]

    office.click("Book a flight of Diesel")
    expect office.value("Date") == "2027-06-06" and office.value("Diesel (drums)") == "120"
    expect rows_of(office, ".preview", 4)
      == ["Diesel (drums) | Relies on a flight | 62 → 70 | 120 → 0"]
    expect mine.allowances() == [9, 53]

    office.click("Book the flight")
    expect office.texts(css(".flight")) == ["Sunday 6 June 2027 Booked Diesel: 120 drums"]
    expect becomes_true(5s, () => tab.texts(css(".left")) == ["60 drums left"])
    tab.click("Flights")
    expect tab.count(css(".flight")) == 1 and tab.count(css("main :is(a, button)")) == 0
  })
}

test "a booking that's started from what's needed now is for today, and says what's still lacking" {
  play(() => {
    mine = short_mine()
    mine.recount(from: 1_000, to: 35)
    move_clock(day * 2)
    office = mine.planner.open_tab("/supplies/{mine.diesel}")
    expect office.texts(css(".fly-in .lack")) == ["Diesel: 1,085 drums, needed now"]
    office.click("Book a flight of Diesel")
    expect office.value("Date") == "2027-03-03" and office.value("Diesel (drums)") == "1085"
    expect rows_of(office, ".preview", 4)
      == ["Diesel (drums) | Needs a flight | 2 → 35 | 1,085 → 35, needed now"]
  })
}

test "a booking begins from what's needed, even on that Sunday, and after another was left half typed" {
  play(() => {
    mine = short_mine()
    mine.recount(from: 1_000, to: 70)
    move_clock(day * 6)
    office = signed_in("admin").open_tab("/new-flight")
    office.type("Date", "2027-04-01")
    office.type("Diesel (drums)", "7")
    office.click("This week")
    expect office.texts(css(".fly-in .lack")) == ["Diesel: 1,050 drums, needed by Sunday 7 Mar"]
    office.click("Book a flight of Diesel")
    office.click("Book the flight")
    expect office.texts(css(".flight")) == ["Sunday 7 March 2027 Booked Diesel: 1,050 drums"]
    expect mine.allowances() == [10, 60]
  })
}

test "an amount that's too much for one flight is refused, and not cut down" {
  play(() => {
    mine = short_mine()
    _ = add_supply(mine.planner, "Salt", "grams", 0, [need(mine.camp, 100_000_000, 100_000_000)])
    office = mine.planner.open_tab("/")
    office.click("Book a flight of Salt")
    office.click("Book the flight")
    expect office.value("Salt (grams)") == "1600000000"
    expect office.has_text(css("form"), "Enter a whole number from 1 to a billion.")
  })
}

test "the form for a booking refuses what doesn't fit, and can then be corrected" {
  set_time_limit(2m)
  play(() => {
    mine = short_mine()
    office = mine.planner.open_tab("/flights")
    office.click("Book a flight")
    office.type("Date", "2027-03-10")
    office.click("Book the flight")
    expect office.has_text(css("form"), "Enter an amount for at least one supply.")
    office.type("Diesel (drums)", each("0", "1.5", "1000000001"))
    office.click("Book the flight")
    expect office.has_text(css("form"), "whole number") and office.count(css(".preview")) == 0

    office.type("Diesel (drums)", "120")
    office.click("Book the flight")
    expect office.texts(css(".load")) == ["Diesel: 120 drums"]
  })
}

test "a change is previewed for each supply that's on the flight, before it or after" {
  play(() => {
    mine = short_mine()
    _ = add_supply(mine.planner, "Filters", "boxes", 31, [
      need(mine.mill, 1, 1),
      need(mine.camp, 1, 1),
    ])
    _ = book_diesel(mine, "2027-06-07", 120)
    office = mine.planner.open_tab("/flights")
    office.click("Change the flight of 7 Jun")
    office.type("Date", "2027-06-14")
    expect rows_of(office, ".preview", 4)
      == ["Diesel (drums) | Needs a flight | 66 → 62 | 50 → 120, needed by Sunday 6 Jun"]

    office.type("Date", "2027-02-28")
    office.click("Save")
    expect office.has_text(css("form"), "That date has already passed.")

    office.type("Date", "2027-06-13")
    office.type("Diesel (drums)", "")
    office.type("Filters (boxes)", "1")
    expect rows_of(office, ".preview", 4) == [
      "Diesel (drums) | Needs a flight | 66 → 62 | 50 → 120, needed by Sunday 6 Jun",
      "Filters (boxes) | Relies on a flight | 0 → 2 | 1 → 0",
    ]
    office.click("Save")
    expect office.texts(css(".flight")) == ["Sunday 13 June 2027 Booked Filters: 1 boxes"]
    expect mine.ann.send(Server.sheet.all()).map(figures)
      == ["9 and 53, 120 by 2027-06-06", "1 and 1, 0"]
  })
}

// ## Cancelling and landing

test "a planner sees what cancelling would cost, and the flight then stays listed" {
  play(() => {
    mine = short_mine()
    first = book_diesel(mine, "2027-03-10", 60)
    _ = book_diesel(mine, "2027-06-13", 60)
    office = mine.planner.open_tab("/supplies/{mine.diesel}")
    office.click("Cancel the flight of 10 Mar")
    expect rows_of(office, ".preview", 4)
      == ["Diesel (drums) | Needs a flight | 70 → 66 | 0 → 60, needed by Sunday 6 Jun"]
    office.click("Keep it")
    expect mine.allowances() == [10, 60]

    office.click("Cancel the flight of 10 Mar")
    office.click("Cancel the flight")
    expect office.texts(css(".flights .badge")) == ["Booked", "Cancelled"]
    expect office.count(css("dialog")) == 0 and not office.is_visible("Land the flight of 10 Mar")
    office.visit("/flights/{first}/{each("landing", "edit")}")
    expect office.is_visible("This flight has been cancelled.") and office.count(css("form")) == 0
  })
}

test "a flight is landed with what came, and a second planner's open form adds nothing" {
  set_time_limit(2m)
  is_cut_off = each(false, true)
  play(() => {
    mine = short_mine()
    id = book_diesel(mine, "2027-03-03", 120)
    move_clock(day * 3)
    second = invited("cy", :planner).0.open_tab("/flights/{id}/landing")
    if is_cut_off { second.set_network(:offline) }

    office = mine.planner.open_tab("/flights")
    office.click("Land the flight of 3 Mar")
    expect office.value("Diesel landed (drums)") == "120"
    office.type("Diesel landed (drums)", "100")
    office.click("Add the cargo")
    expect office.texts(css(".flight"))
      == ["Wednesday 3 March 2027 Landed 4 Mar Diesel: 100 drums came, of 120 booked"]

    insist(second)
    second.set_network(:ok)
    wait(1m)
    for _ in 0..3 { insist(second) }
    expect second.has_text(css("main .alert"), "This flight has been landed")

    office.click("Ledger")
    expect rows_of(office, ".ledger", 7) == [
      "Diesel | +100 drums | Delivery By the flight of 3 Mar 2027 |  | Admin | 4 Mar 2027 | ",
      "Diesel | +1,000 drums | Count Opening stock |  | Admin | 1 Mar 2027 | ",
    ]
  })
}
