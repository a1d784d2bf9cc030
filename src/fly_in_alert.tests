// What the alert tells a planner to book, when a supply is needed now.
import random
import test_tabs { css }
import server/scenarios { day, move_clock, wait }
import ./flights
import ./helpers/dates { date_of }
import ./helpers/flight_calls { book, book_diesel, cancellation, change, landing, plan }
import ./helpers/mine { Mine, add_supply, figures, move_ship, need, small_mine }
import ./helpers/users { signed_in }
import ./main { play }

with scenarios, test_tabs

// The essentials take 70 a week for 10 weeks, so 680 are needed now.
fn mine_with_20_drums() -> Mine {
  mine = small_mine()
  mine.recount(from: 1_000, to: 20)
  mine
}

test "a booking of all that's needed now is named, and no other is asked for" {
  play(() => {
    mine = mine_with_20_drums()
    expect figures(mine.outlook()) == "0 and 2, 680 now"
    id = book_diesel(mine, "2027-03-03", 680)
    expect figures(mine.outlook()) == "3 and 17, 50 now" and mine.outlook().standing is :short

    office = mine.planner.open_tab("/")
    for screen in ["/", "/sheet", "/supplies/{mine.diesel}"] {
      office.visit(screen)
      expect not office.has_text(css(".fly-in"), "yet to be arranged")
      expect office.count(css(".fly-in .button")) == 0
      expect office.texts(css(".fly-in li")) == [
        "Diesel: 50 drums, needed now The flight of 3 Mar, with 680 drums, helps this week only once it's landed.",
      ]
    }

    mine.planner.send(landing(mine, id, [(mine.diesel, 680)]))
    wait(2s)
    expect mine.allowances() == [10, 60] and office.count(css(".fly-in")) == 0
  })
}

test "only what a booking leaves lacking is offered, and a flight next week isn't named" {
  play(() => {
    mine = mine_with_20_drums()
    id = book_diesel(mine, "2027-03-03", 660)
    office = mine.planner.open_tab("/")
    expect office.texts(css(".fly-in li > span")) == [
      "Diesel: 50 drums, needed now",
      "The flight of 3 Mar, with 660 drums, helps this week only once it's landed.",
      "Another 20 drums have yet to be arranged.",
    ]
    office.click("Book a flight of Diesel")
    expect office.value("Date") == "2027-03-01" and office.value("Diesel (drums)") == "20"

    _ = mine.planner.send(change(mine, id, plan("2027-03-08", [(mine.diesel, 680)])))
    office.visit("/")
    expect office.texts(css(".fly-in")) == [
      "Even the essentials won't last until the ship. A flight has yet to be arranged for this much: Diesel: 120 drums, needed now Book a flight",
    ]
    office.click("Book a flight of Diesel")
    expect office.value("Date") == "2027-03-01" and office.value("Diesel (drums)") == "120"
  })
}

test "each supply is told of its own flights, and only one with none is said to need arranging" {
  play(() => {
    mine = mine_with_20_drums()
    _ = add_supply(mine.planner, "Flour", "sacks", 0, [need(mine.camp, 6, 8)])
    lime = add_supply(mine.planner, "Lime", "bags", 10, [need(mine.mill, 5, 5)])
    _ = book(mine.planner, "2027-03-07", [(mine.diesel, 80), (lime, 5)])
    _ = book_diesel(mine, "2027-03-01", 600)
    expect mine.bo.open_tab("/").texts(css(".fly-in :is(p, li > span)")) == [
      "Even the essentials won't last until the ship. A flight has yet to be arranged for this much:",
      "Flour: 60 sacks, needed now",
      "Lime: 35 bags, needed by Sunday 21 Mar",
      "The store is short of essentials this week, and flights are on their way:",
      "Diesel: 50 drums, needed now",
      "The flight of 1 Mar, with 600 drums, helps this week only once it's landed.",
      "The flight of 7 Mar, with 80 drums, helps this week only once it's landed.",
    ]
  })
}

// Books whatever the alert offers, and returns how much that was.
fn book_as_offered(office: test_tabs.BrowserTab) -> Int {
  office.visit("/")
  if not office.is_visible("Book a flight of Diesel") { return 0 }
  office.click("Book a flight of Diesel")
  amount = office.value("Diesel (drums)").to_int() else panic("the link fills that in")
  office.click("Book the flight")
  amount
}

// The flights may be overdue, this week's or later ones, and the ship may be near, far or overdue.
test "what's offered is just what lacks once this week's flights are landed, and is offered once" {
  set_time_limit(3m)
  seed = u64(each(0..24))
  play(() => {
    var mine = small_mine(), rng = random.new(seed)
    today = rng.below(7)
    move_ship(mine.planner, "{date_of([1, 7, 8, 40, 77][rng.below(5)])}")
    mine.ann.send(mine.draw(mine.mill, 1 + rng.below(15)))
    stock = mine.outlook().stock
    mine.recount(from: stock, to: rng.below(60))

    var this_week = List<(Text, Int)>()
    for days in [today + rng.below(7 - today), rng.below(9), rng.below(30)] {
      quantity = 1 + rng.below([20, 300][rng.below(2)])
      id = book_diesel(mine, "{date_of(days)}", quantity)
      if today <= days <= 6 { this_week.push((id, quantity)) }
    }

    move_clock(day * today)
    mine.planner = signed_in("admin")
    office = mine.planner.open_tab("/")
    named = office.texts(css(".fly-in li > span")).count(it => it.starts_with("The flight of"))
    before = mine.planner.send(Server.flights.booked(none))
    offered = book_as_offered(office)
    expect book_as_offered(office) == 0
    expect named == this_week.size

    for flight in mine.planner.send(Server.flights.booked(none)) {
      if not before.has(flight) { mine.planner.send(cancellation(mine, flight.id)) }
    }

    for (id, quantity) in this_week {
      mine.planner.send(landing(mine, id, [(mine.diesel, quantity)]))
    }

    expect mine.outlook().to_fly_in == offered
  })
}
