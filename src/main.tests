// Scenes run the real main on a simulated network, disk and clock. These are about what happens
// between people, and when things fail. Each feature has its own beside its code.
import calls { Seen }
import tasks
import test_tabs { css }
import server/scenarios { becomes_true, day, move_clock, power_loss, start, wait }
import ./helpers/dates { on }
import ./helpers/flight_calls { book, book_diesel, cancellation, landing }
import ./helpers/mine { add_supply, move_ship, small_mine, voyage_id }
import ./requests
import ./ship { Cargo }
import ./supplies

// Starts the server with an admin and a mail relay, and runs a scene.
pub fn play(scene: fn()) {
  settings: [Str] = [
    "ADMIN_EMAIL=admin@example.com",
    "ADMIN_PASSWORD=a-password",
    "SMTP={scenarios.mail_relay_address("smtp")}",
    "MAIL_FROM=app@example.com",
    "SITE_URL=https://app.example",
  ]

  scenarios.run(main, settings: settings, scene)
}

test "of five draws at once, only those that fit the allowance go through" with scenarios {
  play(() => {
    mine = small_mine()
    simulate(only: [], () => {
      replies = tasks.map_index(5, _ => mine.ann.post_call(mine.draw(mine.mill, 9)))
      expect replies.count(reply => reply.status() == 200) == 3
    })

    expect mine.outlook().stock == 973
  })
}

test "of two approvals and a withdrawal at once, just one counts" with scenarios {
  play(() => {
    mine = small_mine()
    (withdrawal, approval) = (Server.requests.withdraw(mine.ask(40)), mine.approval())
    simulate(only: [], () => {
      replies = tasks.map_index(3, i => {
        if i == 0 { mine.ann.post_call(withdrawal) } else { mine.planner.post_call(approval) }
      })

      expect replies.count(reply => reply.status() == 200) == 1
      expect mine.outlook().stock == (if replies[0].status() == 200 { 1_000 } else { 960 })
    })
  })
}

test "of two undos and a count at once, just one counts" with scenarios {
  play(() => {
    mine = small_mine()
    undo = mine.mistaken_draw()
    count = Server.supplies.recount(mine.diesel, Seen.of(975), 990, "")
    simulate(only: [], () => {
      replies = tasks.map_index(3, i => {
        if i == 0 { mine.planner.post_call(count) } else { mine.ann.post_call(undo) }
      })

      expect replies.count(reply => reply.status() == 200) == 1
      expect mine.outlook().stock == (if replies[0].status() == 200 { 990 } else { 1_000 })
    })
  })
}

test "of three unloadings of a ship at once, just one counts" with scenarios {
  play(() => {
    mine = small_mine()
    voyage = voyage_id(mine.planner)
    hold = [Cargo { supply_id: mine.diesel, quantity: 500 }]
    simulate(only: [], () => {
      replies = tasks.map_index(3, i => {
        mine.planner.post_call(Server.ship.unload(voyage, hold, on("2028-07-1{i}")))
      })

      expect replies.count(reply => reply.status() == 200) == 1
    })

    expect mine.outlook().stock == 1_500
  })
}

test "of two landings of a flight and its cancellation at once, just one counts" with scenarios {
  play(() => {
    mine = small_mine()
    id = book_diesel(mine, "2027-03-10", 120)
    decisions = [
      cancellation(mine, id),
      landing(mine, id, [(mine.diesel, 100)]),
      landing(mine, id, [(mine.diesel, 100)]),
    ]
    simulate(only: [], () => {
      replies = tasks.map_index(3, i => mine.planner.post_call(decisions[i]))
      expect replies.count(reply => reply.status() == 200) == 1
      expect mine.outlook().stock == (if replies[0].status() == 200 { 1_000 } else { 1_100 })
    })
  })
}

test "a draw that a slip overtakes is refused, and the head is told why" with scenarios, test_tabs {
  play(() => {
    mine = small_mine()
    tab = mine.ann.open_tab("/")
    tab.type("How much Diesel for Mill", "30")
    tab.set_network(:late_request(2s))
    tab.click("Draw Diesel for Mill")
    move_ship(mine.planner, "2027-07-19")
    expect becomes_true(10s, () => tab.has_text(css("body"), "allowance has 7 drums left"))
    expect mine.outlook().stock == 1_000
  })
}

test "a draw is recorded once, whatever the network does" with scenarios, test_tabs {
  set_time_limit(2m)
  play(() => {
    mine = small_mine()
    tab = mine.ann.open_tab("/")
    tab.type("How much Diesel for Mill", "10")
    tab.set_network(each(:lost_request(1), :lost_reply(1), :repeat(5s)))
    tab.click("Draw Diesel for Mill")
    wait(45s)
    expect mine.outlook().stock == 990 and tab.texts(css(".left")) == ["20 drums left"]
  })
}

test "a draw is recorded once, even if the server crashes or its disk fails" with scenarios {
  set_time_limit(5m)
  play(() => {
    mine = small_mine()
    same_call = mine.ann.with_header("idempotency-key", "first-draw")
    _ = simulate(() => same_call.post_call(mine.draw(mine.mill, 10)))
    same_call.send(mine.draw(mine.mill, 10))
    expect mine.outlook().stock == 990 and mine.outlook().shares[0].left == 20
  })
}

test "a flight is landed whole and once, even if the server crashes or its disk fails"
    with scenarios {
  set_time_limit(5m)
  play(() => {
    mine = small_mine()
    rope = add_supply(mine.planner, "Rope", "coils", 7, [])
    id = book(mine.planner, "2027-03-10", [(mine.diesel, 120), (rope, 5)])
    land = landing(mine, id, [(mine.diesel, 100), (rope, 5)])
    _ = simulate(() => mine.planner.post_call(land))
    _ = mine.planner.post_call(land)
    expect mine.stocks() == [1_100, 12]
  })
}

test "the sheet and a waiting request outlast a power cut" with scenarios {
  play(() => {
    mine = small_mine()
    mine.bo.send(mine.draw(mine.camp, 12))
    _ = mine.ask(40)
    (before, approval) = (mine.outlook(), mine.approval())
    power_loss()
    start([])
    expect mine.outlook() == before
    mine.planner.send(approval)
  })
}

test "the diesel lasts a winter with a slip, a leak and a flight" with scenarios {
  play(() => {
    var mine = small_mine(), drawn_each_week = List<Int>()
    for week in 1..=12 {
      mine.sign_in_again()
      if week == 3 { move_ship(mine.planner, "2027-05-24") }
      if week == 8 { mine.recount(from: 400, to: 175) }

      if week == 10 {
        mine.planner.send(Server.supplies.receive(mine.diesel, mine.outlook().to_fly_in, ""))
      }

      allowances = mine.allowances()
      mine.ann.send(mine.draw(mine.mill, allowances[0]))
      mine.bo.send(mine.draw(mine.camp, allowances[1]))
      drawn_each_week.push(allowances.sum())
      move_clock(day * 7)
    }

    expect drawn_each_week == [100, 100, 80, 80, 80, 80, 80, 35, 35, 70, 70, 70]
    expect mine.outlook().stock == 0
  })
}
