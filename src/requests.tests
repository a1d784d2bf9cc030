import random
import test_tabs { css }
import server/scenarios { becomes_true, day, kill, move_clock, start }
import ./helpers/dates { on }
import ./helpers/mine { add_supply, move_ship, need, small_mine }
import ./helpers/tabs { rows_of }
import ./helpers/users { id_of, invited }
import ./main { play }

with scenarios

test "asking takes nothing, and approving does just what the planner was shown" {
  play(() => {
    mine = small_mine()
    _ = mine.ask(345)
    expect mine.outlook().stock == 1_000

    // The essentials then take 90 for the mill and 600 for the camp, and 655 are left.
    expect mine.planner.send(Server.requests.waiting())[0].effect == Effect {
      over_by: 315,
      allowed_now: 100,
      allowed_after: 66,
      to_fly_in_now: 0,
      to_fly_in_after: 35,
      needed_by_after: :sunday(on("2027-05-02")),
    }

    mine.planner.send(mine.approval())
    after = mine.outlook()
    expect (after.stock, after.allowed, after.to_fly_in, after.shares[0].drawn)
      == (655, 66, 35, 345)
  })
}

test "a request is answered once, and only by a planner" {
  play(() => {
    mine = small_mine()
    id = mine.ask(40)
    approval = mine.approval()
    expect mine.ann.send(approval) fails e and e.kind is :forbidden
    mine.planner.send(approval)
    for again in [approval, Server.requests.decline(id, ""), Server.requests.withdraw(id)] {
      expect mine.planner.send(again) fails _ and mine.ann.send(again) fails _
    }

    expect mine.outlook().stock == 960
  })
}

test "a request that its head has withdrawn can't be approved" {
  play(() => {
    mine = small_mine()
    id = mine.ask(40)
    approval = mine.approval()
    expect mine.bo.send(Server.requests.withdraw(id)) fails e and e.kind is :not_found
    mine.ann.send(Server.requests.withdraw(id))
    expect mine.planner.send(approval) fails e
      and e.message == "That request has already been withdrawn."
  })
}

test "an approval is refused if its cost has changed, or the stock has gone" {
  play(() => {
    mine = small_mine()
    _ = mine.ask(40)
    approval = mine.approval()
    move_ship(mine.planner, "2027-07-19")
    expect mine.planner.send(approval) fails e and e.code == "changed_elsewhere"

    mine.recount(from: 1_000, to: 39, note: "A leak")
    expect mine.planner.send(mine.approval()) fails e
      and e.message == "The store has only 39 drums."
  })
}

test "a request that's needless, impossible, a repeat or someone else's is refused" {
  play(() => {
    mine = small_mine()
    expect mine.ask(30) fails e and e.message.contains("you can just draw it")
    expect mine.ask(1_001) fails e and e.message == "The store has only 1,000 drums."
    expect mine.bo.send(Server.requests.ask(mine.diesel, mine.mill, 40, "Why not")) fails e
      and e.kind is :forbidden
    _ = mine.ask(31)
    expect mine.ask(32) fails e and e.message.contains("already waiting")
  })
}

test "a request waits into a new week, and is then drawn from that week's allowance"
    with test_tabs {
  play(() => {
    var mine = small_mine()
    mine.ann.send(mine.draw(mine.mill, 30))
    _ = mine.ask(20)
    move_clock(day * 7)
    mine.sign_in_again()
    expect mine.allowances() == [35, 72]

    office = mine.planner.open_tab("/requests")
    expect office.texts(css(".effect > div"))[0] == "Over the allowance by 0"
    office.click("Approve Diesel for Mill")
    expect mine.outlook().stock == 950 and mine.outlook().shares.map(it => it.left) == [15, 72]
  })
}

test "a planner who also heads the mill approves their own request, but can't draw for the camp"
    with test_tabs {
  play(() => {
    mine = small_mine()
    (pat, pat_id) = invited("pat", :planner)
    mine.set_mill_heads([id_of(pat, "ann"), pat_id])
    _ = pat.send(Server.requests.ask(mine.diesel, mine.mill, 45, "A leak"))
    tab = pat.open_tab("/requests")
    tab.click("Approve Diesel for Mill")
    expect mine.outlook().stock == 955 and mine.allowances() == [29, 69]

    tab.visit("/ledger")
    expect rows_of(tab, ".ledger", 7)[0]
      == "Diesel | −45 drums | Approved draw A leak | Mill | pat | 1 Mar 2027 | Undo"
    expect pat.send(mine.draw(mine.camp, 1)) fails e
      and e.message == "Only a head of Camp can draw for it."
  })
}

test "a request that's answered after 101 later ones is the first of the 100 that are listed"
    with test_tabs {
  set_time_limit(2m)
  play(() => {
    mine = small_mine()
    oil = add_supply(mine.planner, "Oil", "drums", 100, [need(mine.mill, 1, 2)])
    late = mine.ann.send(Server.requests.ask(oil, mine.mill, 5, "A gearbox has leaked"))
    for _ in 0..101 { mine.ann.send(Server.requests.withdraw(mine.ask(45))) }
    mine.planner.send(Server.requests.decline(late, "Use the old stock"))

    for is_restarted in [false, true] {
      if is_restarted {
        kill()
        start([])
      }

      for reader in [copy mine.ann, copy mine.planner] {
        shown = reader.open_tab("/requests").texts(css(".closed li"))
        expect shown.size == 100
        expect shown[0]
          == "5 drums of Oil for Mill ann, 1 Mar: A gearbox has leaked Admin: Use the old stock Declined"
      }

      expect mine.bo.send(Server.requests.closed()).is_empty()
    }
  })
}

// Most are the mill's, so Ann has more than 100, and Bo has some that are older than all of those.
test "however requests are closed, each reader gets the last 100 of their own, latest first" {
  set_time_limit(3m)
  seed = u64(each(0..12))
  play(() => {
    mine = small_mine()
    uses = [need(mine.mill, 1, 1), need(mine.camp, 1, 1)]
    stocked = [1, 2, 3].map(n => add_supply(mine.planner, "Oil {n}", "drums", 9_000, uses))
    var rng = random.new(seed), latest_first = List<(Text, Text)>()
    while latest_first.size < 150 {
      (head, department) = if rng.below(6) == 0 {
        (copy mine.bo, copy mine.camp)
      } else {
        (copy mine.ann, copy mine.mill)
      }

      supply = stocked[rng.below(3)]
      request = head.send(Server.requests.waiting())
          .first_where(it => it.supply_id == supply) else {
        _ = head.send(Server.requests.ask(supply, department, 2, "A leak"))
        continue
      }

      if rng.below(20) == 0 { move_clock(-1m) }
      match rng.below(3) {
        0 => head.send(Server.requests.withdraw(request.id))
        1 => mine.planner.send(Server.requests.decline(request.id, "No"))
        else => mine.planner.send(Server.requests.approve(Seen.of(Decision {
          id: request.id,
          effect: request.effect,
        })))
      }

      latest_first.insert(0, (request.id, department))
    }

    readers: [(scenarios.TestClient, Text?)] = [
      (mine.planner, none),
      (mine.ann, mine.mill),
      (mine.bo, mine.camp),
    ]
    for (reader, only) in readers {
      own = latest_first.filter(it => only is none or only == it.1).map(it => it.0)
      expect reader.send(Server.requests.closed()).map(it => it.id) == own[..min(100, own.size)]
    }
  })
}

// ## Through the page

test "typing more than is left turns a draw into a request, which the planner approves"
    with test_tabs {
  play(() => {
    mine = small_mine()
    tab = mine.ann.open_tab("/")
    tab.type("How much Diesel for Mill", "30")
    expect not tab.is_visible("Ask the planner")
    tab.type("How much Diesel for Mill", "345")
    expect tab.has_text(css(".allowance"), "That's 315 over the allowance")
    tab.type("Why is it needed?", "A pipe has frozen")
    tab.click("Ask the planner")
    expect tab.is_visible("Waiting for approval: 345 drums")

    office = mine.planner.open_tab("/requests")
    expect office.texts(css("nav .badge")) == ["1"] and office.is_visible("A pipe has frozen")
    expect office.texts(css(".effect dd")) == ["315", "100 → 66", "0 → 35, needed by Sunday 2 May"]
    office.click("Approve Diesel for Mill")
    expect office.texts(css(".closed .badge")) == ["Approved"]
    expect becomes_true(5s, () => tab.texts(css(".terms dd")) == ["9", "345", "50"])
    expect tab.texts(css(".left")) == ["0 drums left"]
  })
}

test "a head reads why a request was declined, and withdraws another" with test_tabs {
  play(() => {
    mine = small_mine()
    _ = mine.ask(40)
    office = mine.planner.open_tab("/requests")
    office.click("Decline Diesel for Mill")
    office.type("Reply (optional)", "Use the steamer")
    office.click("Decline the request")

    _ = mine.ask(35)
    tab = mine.ann.open_tab("/requests")
    expect tab.is_visible("Admin: Use the steamer") and not tab.is_visible("Approve")
    tab.click("Withdraw Diesel for Mill")
    expect tab.texts(css(".closed .badge")) == ["Withdrawn", "Declined"]
    expect mine.outlook().stock == 1_000
  })
}

test "a card counts earlier draws, and shows only its own request" with test_tabs {
  play(() => {
    mine = small_mine()
    _ = add_supply(mine.planner, "Lime", "bags", 200, [need(mine.mill, 5, 9)])
    mine.ann.send(mine.draw(mine.mill, 25))
    _ = mine.ask(6)
    tab = mine.ann.open_tab("/")
    expect tab.texts(css(".allowance .status")) == ["Waiting for approval: 6 drums"]
    tab.type("How much Diesel for Mill", "8")
    expect tab.has_text(css("main"), "That's 3 over the allowance")
  })
}
