// What flights do to the figures, and what's refused. flight_screens.tests has the page's side.
import calls { Seen }
import extra/data_table { Query }
import server/scenarios { day, move_clock }
import ./helpers/dates { on }
import ./helpers/flight_calls { book, book_diesel, cancellation, change, landing, plan }
import ./helpers/mine {
  Mine, add_supply, figures, move_ship, need, short_mine, small_mine, voyage_id,
}
import ./ledger
import ./main { play }
import ./requests
import ./sheet
import ./ship
import ./supplies

with scenarios

test "booking the amount shown, for the Sunday shown, covers the essentials and adds no stock" {
  play(() => {
    mine = short_mine()
    expect figures(mine.outlook()) == "9 and 53, 120 by 2027-06-06"
    _ = book_diesel(mine, "2027-06-06", 120)
    expect figures(mine.outlook()) == "10 and 60, 0"
    expect mine.outlook().stock == 1_000 and mine.outlook().standing is :relies_on_flight

    mine.bo.send(mine.draw(mine.camp, 60))
    expect figures(mine.outlook()) == "10 and 60, 0"
  })
}

test "a flight counts from the Monday after its date" {
  (date, expected) = each(
    ("2027-06-07", "9 and 57, 50 by 2027-06-06"),
    ("2027-06-13", "9 and 57, 50 by 2027-06-06"),
    ("2027-06-14", "9 and 53, 120 by 2027-06-06"),
  )
  play(() => {
    mine = short_mine()
    _ = book_diesel(mine, date, 120)
    expect figures(mine.outlook()) == expected and mine.outlook().standing is :short
  })
}

test "a flight gives nobody more than essentials, and is ignored if the stock covers those" {
  play(() => {
    mine = short_mine()
    _ = book_diesel(mine, "2027-03-10", 2_000)
    expect mine.allowances() == [10, 60]
    move_ship(mine.planner, "2027-05-10")
    expect mine.allowances() == [30, 70] and mine.outlook().standing is :rationed
  })
}

test "a supply whose use is all essential isn't called enough on the strength of a flight" {
  play(() => {
    mine = short_mine()
    lime = add_supply(mine.planner, "Lime", "bags", 20, [need(mine.mill, 10, 10)])
    _ = book(mine.planner, "2027-03-10", [(lime, 500)])
    expect mine.ann.send(Server.sheet.one(lime)).standing is :relies_on_flight
    expect figures(mine.outlook()) == "9 and 53, 120 by 2027-06-06"
  })
}

test "a flight counts until the end of its day, and is then overdue" {
  play(() => {
    mine = short_mine()
    _ = book_diesel(mine, "2027-03-03", 120)
    move_clock(day * 2)
    expect mine.allowances() == [10, 60]
    expect mine.bo.send(Server.flights.booked(none))[0].stage is :booked
    move_clock(day)
    expect figures(mine.outlook()) == "9 and 53, 120 by 2027-06-06"
    expect mine.bo.send(Server.flights.booked(none))[0].stage is :overdue
  })
}

test "no flight helps on the Monday that the ship is due, or while it's overdue" {
  play(() => {
    mine = short_mine()
    move_ship(mine.planner, "2027-03-01")
    mine.recount(from: 1_000, to: 35)
    _ = book_diesel(mine, "2027-03-02", 500)
    expect figures(mine.outlook()) == "5 and 30, 0" and mine.outlook().standing is :awaiting_ship
    move_clock(day)
    expect figures(mine.outlook()) == "5 and 30, 35 now"
  })
}

test "the previews of a ship's date and of an approval count the flights" {
  play(() => {
    mine = short_mine()
    _ = book_diesel(mine, "2027-06-06", 120)
    slipped = copy mine.planner.send(Server.sheet.if_ship_due(on("2027-06-28")))[0]
    expect figures(slipped) == "9 and 56, 70 by 2027-06-20"

    _ = mine.ask(80)
    expect mine.planner.send(Server.requests.waiting())[0].effect == requests.Effect {
      over_by: 70,
      allowed_now: 70,
      allowed_after: 65,
      to_fly_in_now: 0,
      to_fly_in_after: 70,
      needed_by_after: :sunday(on("2027-05-30")),
    }

    mine.planner.send(mine.approval())
    expect figures(mine.outlook()) == "9 and 56, 70 by 2027-05-30"
  })
}

test "a flight needs a date within two years, and some of a supply that's on the sheet" {
  play(() => {
    mine = short_mine()
    for (refused, message) in [
      (plan("2027-02-28", [(mine.diesel, 1)]), "That date has already passed."),
      (plan("2029-03-03", [(mine.diesel, 1)]), "That's more than two years away. Check the year."),
      (plan("2027-03-10", []), "Enter an amount for at least one supply."),
      (plan("2027-03-10", [("gold", 1)]), "That supply isn't on the sheet."),
      (plan("2027-03-10", [(mine.diesel, 1), (mine.diesel, 2)]), "Diesel is on the flight twice."),
    ] {
      expect mine.planner.send(Server.flights.book(refused)) fails e and e.message == message
    }

    ids = ["2029-03-01", "2027-03-01"].map(date => book_diesel(mine, date, 1_000_000_000))
    expect mine.ann.send(Server.flights.booked(mine.diesel)).map(it => it.id) == ids.reversed()
  })
}

test "a supply on a booked flight can't be removed, even once that's overdue" {
  play(() => {
    mine = short_mine()
    _ = book_diesel(mine, "2027-03-01", 120)
    move_clock(day * each(0, 1))
    expect mine.planner.send(Server.supplies.remove(mine.diesel, Seen.of(1_000))) fails e
      and e.message.contains("Diesel is on a booked flight")
  })
}

test "unloading the ship leaves a flight booked, and it counts in the new season" {
  play(() => {
    mine = small_mine()
    id = book_diesel(mine, "2027-06-06", 120)
    mine.planner.send(Server.ship.unload(voyage_id(mine.planner), [], on("2027-06-21")))
    expect mine.ann.send(Server.flights.booked(none)).map(it => it.id) == [id]
    expect figures(mine.outlook()) == "10 and 60, 0"
  })
}

// ## Changing and cancelling

test "a flight can be moved, but not to a day that has passed" {
  play(() => {
    mine = short_mine()
    id = book_diesel(mine, "2027-06-07", 120)
    _ = mine.planner.send(change(mine, id, plan("2027-06-14", [(mine.diesel, 120)])))
    expect figures(mine.outlook()) == "9 and 53, 120 by 2027-06-06"
    expect mine.planner.send(change(mine, id, plan("2027-02-28", [(mine.diesel, 120)]))) fails e
      and e.message == "That date has already passed."
  })
}

test "an overdue flight counts again only once it has a new date" {
  play(() => {
    mine = short_mine()
    id = book_diesel(mine, "2027-03-01", 120)
    move_clock(day)
    _ = mine.planner.send(change(mine, id, plan("2027-03-01", [(mine.diesel, 120)], "Fog")))
    expect mine.allowances() == [9, 53]
    _ = mine.planner.send(change(mine, id, plan("2027-03-02", [(mine.diesel, 120)])))
    expect mine.allowances() == [10, 60]
  })
}

test "two flights add up, and one that's cancelled stays listed and can't be changed or landed" {
  play(() => {
    mine = short_mine()
    first = book_diesel(mine, "2027-03-10", 60)
    expect figures(mine.outlook()) == "9 and 57, 60 by 2027-06-13"
    second = book_diesel(mine, "2027-06-13", 60)
    expect figures(mine.outlook()) == "10 and 60, 0"
    mine.planner.send(cancellation(mine, first))
    expect figures(mine.outlook()) == "9 and 57, 60 by 2027-06-06"

    expect mine.ann.send(Server.flights.booked(none)).map(it => it.id) == [second]
    expect mine.ann.send(Server.flights.closed(none)).map(it => (it.id, it.stage))
      == [(first, :cancelled)]
    expect mine.planner.send(change(mine, first, plan("2027-03-11", [(mine.diesel, 60)]))) fails e
      and e.message == "That flight has been cancelled."
    expect mine.planner.send(landing(mine, first, [(mine.diesel, 60)])) fails e
      and e.message == "That flight has been cancelled."
  })
}

test "a planner whose screen is behind doesn't undo another's change, or cancel it unseen" {
  play(() => {
    mine = short_mine()
    id = book_diesel(mine, "2027-03-10", 60)
    (late_change, late_cancellation) =
      (change(mine, id, plan("2027-03-11", [(mine.diesel, 60)])), cancellation(mine, id))
    _ = mine.planner.send(change(mine, id, plan("2027-03-10", [(mine.diesel, 120)])))
    expect mine.planner.send(late_change) fails e and e.code == "changed_elsewhere"
    expect mine.planner.send(late_cancellation) fails e and e.code == "changed_elsewhere"
    expect mine.allowances() == [10, 60]
  })
}

test "a supply can be removed once it's off every booked flight, and a cancelled one still names it" {
  play(() => {
    mine = short_mine()
    rope = add_supply(mine.planner, "Rope", "coils", 7, [])
    ids = [1, 2].map(_ => book(mine.planner, "2027-03-10", [(rope, 5)]))
    removal = Server.supplies.remove(rope, Seen.of(7))
    mine.planner.send(cancellation(mine, ids[0]))
    expect mine.planner.send(removal) fails e and e.message.contains("on a booked flight")
    _ = mine.planner.send(change(mine, ids[1], plan("2027-03-10", [(mine.diesel, 5)])))
    mine.planner.send(removal)
    expect mine.ann.send(Server.flights.closed(none))[0].loads.map(it => it.supply) == ["Rope"]
    expect mine.ann.send(Server.flights.closed(mine.diesel)) == []
  })
}

// ## Landing

// The deliveries in the ledger, with the newest first.
fn deliveries(mine: Mine) -> List<Text> {
  lines = mine.ann.send(Server.ledger.page(Query {})).rows.filter(line => line.event == "Delivery")
  lines.map(line => "{line.change} {line.unit}. {line.note}")
}

test "an overdue flight is landed short, once, and nothing more is expected from it" {
  play(() => {
    mine = short_mine()
    id = book_diesel(mine, "2027-03-03", 120, "AK 12")
    move_clock(day * 3)
    land = landing(mine, id, [(mine.diesel, 100)])
    mine.planner.send(land)
    for again in [land, landing(mine, id, [(mine.diesel, 20)]), cancellation(mine, id)] {
      expect mine.planner.send(again) fails e
        and e.message == "That flight has already been landed."
    }

    expect mine.planner.send(change(mine, id, plan("2027-03-10", [(mine.diesel, 20)]))) fails e
      and e.message == "That flight has already been landed."
    expect mine.outlook().stock == 1_100
      and figures(mine.outlook()) == "10 and 58, 20 by 2027-06-13"
    expect deliveries(mine) == ["100 drums. By the flight of 3 Mar 2027: AK 12"]
  })
}

test "a flight that's booked for today helps this week only once it's landed" {
  play(() => {
    mine = short_mine()
    mine.recount(from: 1_000, to: 35)
    id = book_diesel(mine, "2027-03-01", 2_000)
    expect figures(mine.outlook()) == "5 and 30, 35 now"
    mine.planner.send(landing(mine, id, [(mine.diesel, 2_000)]))
    expect mine.outlook().stock == 2_035 and mine.allowances() == [48, 79]
  })
}

test "a flight of two supplies is landed early, with none of one of them" {
  play(() => {
    mine = short_mine()
    filters = add_supply(mine.planner, "Filters", "boxes", 31, [
      need(mine.mill, 1, 1),
      need(mine.camp, 1, 1),
    ])
    sheet_now = Server.sheet.all()
    expect mine.ann.send(sheet_now).map(figures)[1] == "0 and 0, 1 by 2027-06-13"
    id = book(mine.planner, "2027-03-10", [(mine.diesel, 120), (filters, 1)])
    expect mine.ann.send(sheet_now).map(figures) == ["10 and 60, 0", "1 and 1, 0"]

    mine.planner.send(landing(mine, id, [(filters, 0), (mine.diesel, 120)]))
    expect mine.ann.send(sheet_now).map(figures) == ["10 and 60, 0", "0 and 0, 1 by 2027-06-13"]
    expect mine.outlook().stock == 1_120 and mine.outlook().standing is :essentials_only
    expect deliveries(mine) == ["120 drums. By the flight of 10 Mar 2027"]

    shown = mine.ann.send(Server.flights.one(id))
    expect shown.stage == :landed(on("2027-03-01"))
    expect shown.loads.map(it => (Int(it.booked), it.came)) == [(120, 120), (1, 0)]
  })
}

test "a landing has a line for just the flight's supplies, and is saved whole or not at all" {
  play(() => {
    mine = short_mine()
    (diesel, rope) = (copy mine.diesel, add_supply(mine.planner, "Rope", "coils", 7, []))
    id = book(mine.planner, "2027-03-10", [(diesel, 120), (rope, 5)], "é".repeat(300))
    expect mine.planner.send(landing(mine, id, [(diesel, 1)])) fails e
      and e.message.contains("each supply")
    for other in [copy diesel, "gold"] {
      expect mine.planner.send(landing(mine, id, [(diesel, 1), (other, 1)])) fails e
        and e.message.contains("each supply")
      expect mine.planner.send(landing(mine, id, [(diesel, 1), (rope, 1), (other, 1)])) fails e
        and e.message.contains("each supply")
    }

    expect mine.planner.send(landing(mine, id, [(diesel, 120), (rope, 1_000_000_000)])) fails e
      and e.message.contains("over a billion")
    expect deliveries(mine) == [] and mine.outlook().standing is :relies_on_flight

    mine.planner.send(landing(mine, id, [(diesel, 150), (rope, 6)]))
    expect mine.stocks() == [1_150, 13]
    expect deliveries(mine).count(it => it.ends_with("é".repeat(300))) == 2
  })
}

test "a head can't book, change, cancel or land a flight" {
  play(() => {
    mine = short_mine()
    (id, wanted) = (book_diesel(mine, "2027-06-06", 120), plan("2027-03-10", [(mine.diesel, 5)]))
    for head in [copy mine.ann, copy mine.bo] {
      replies = [
        head.post_call(Server.flights.book(wanted)),
        head.post_call(change(mine, id, wanted)),
        head.post_call(cancellation(mine, id)),
        head.post_call(landing(mine, id, [(mine.diesel, 120)])),
      ]
      expect replies.all(reply => reply.status() == 403)
      expect head.send(Server.flights.booked(none)).map(it => it.id) == [id]
    }
  })
}
