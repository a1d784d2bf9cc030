import tasks
import test_tabs { css }
import server/scenarios { day, move_clock }
import ./helpers/mine { Mine, small_mine }
import ./helpers/users { signed_in }
import ./main { play }
import ./supplies

with scenarios

test "the week turns at the mine's own midnight" with test_tabs {
  play(() => {
    mine = small_mine()
    office = mine.planner.open_tab("/mine")
    office.type("Nearest city", "iqal")
    office.click(css("[role=option]", text: "America/Iqaluit"))
    office.click("Set the time zone")
    mine.ann.send(mine.draw(mine.mill, 30))

    // It's now 04:00 on Monday in UTC, and 23:00 on Sunday in Iqaluit.
    move_clock(day * 7 - 5h)
    expect mine.outlook().shares[0].left == 0
    move_clock(1h)
    expect mine.outlook().shares[0].left == 35
  })
}

test "an unknown time zone is refused" {
  play(() => {
    expect signed_in("admin").send(Server.time_zone.set(Seen.of(Text("UTC")), "North/Pole")) fails e
      and e.message == "Choose a time zone from the list."
  })
}

const refusal =
  "That would reopen last week, and this one has had a draw. Try again once it's Monday there."

fn Mine.zone(self) -> Text { @planner.send(Server.time_zone.current()) }

fn Mine.set_zone(self, name: Str) { @planner.send(Server.time_zone.set(Seen.of(@zone()), name)) }

test "after a draw, a zone where it's still Sunday is refused until it's Monday there"
    with test_tabs {
  play(() => {
    mine = small_mine()
    mine.ann.send(mine.draw(mine.mill, 30))
    office = mine.planner.open_tab("/mine")
    office.type("Nearest city", "pago")
    office.click(css("[role=option]", text: "Pacific/Pago Pago"))
    office.click("Set the time zone")
    expect mine.zone() == "UTC" and mine.outlook().shares[0].left == 0
    expect office.has_text(css("form"), refusal)

    mine.set_zone("America/Iqaluit")
    move_clock(2h)
    mine.set_zone("Pacific/Pago_Pago")
    expect mine.zone() == "Pacific/Pago_Pago" and mine.outlook().shares[0].left == 0
  })
}

test "with nothing drawn, a zone where it's still Sunday is accepted" {
  play(() => {
    mine = small_mine()
    mine.set_zone("Pacific/Pago_Pago")
    expect mine.zone() == "Pacific/Pago_Pago"
  })
}

table Deed                 | is_draw: Bool {
  draw                     | true
  approval                 | true
  undone_draw              | true
  draw_of_a_removed_supply | true
  request                  | false
  delivery                 | false
  draw_last_week           | false
}

test "a zone is refused just when it would leave a week with a draw for an earlier one" {
  deed = each(Deed.all)
  play(() => {
    var mine = small_mine()
    match deed {
      :draw => mine.bo.send(mine.draw(mine.camp, 1))
      :approval => mine.approved_draw(mine.mill, 40, "A leak")
      :undone_draw => mine.ann.send(mine.mistaken_draw())
      :draw_of_a_removed_supply => {
        mine.ann.send(mine.draw(mine.mill, 1))
        mine.planner.send(Server.supplies.remove(mine.diesel, Seen.of(999)))
      }
      :request => _ = mine.ask(40)
      :delivery => mine.planner.send(Server.supplies.receive(mine.diesel, 5, ""))
      :draw_last_week => {
        mine.ann.send(mine.draw(mine.mill, 1))
        move_clock(day * 7)
        mine.planner = signed_in("admin")
      }
    }

    // It's Monday in the first two, and still Sunday in the last.
    for name in ["Pacific/Kiritimati", "America/Anchorage"] { mine.set_zone(name) }
    if deed.is_draw {
      expect mine.set_zone("Pacific/Honolulu") fails e and e.message == refusal
    } else {
      mine.set_zone("Pacific/Honolulu")
    }

    expect mine.zone() == (if deed.is_draw { "America/Anchorage" } else { "Pacific/Honolulu" })
  })
}

test "a zone may go back a day or on a week, and a draw stays in the week that it was made in" {
  play(() => {
    mine = small_mine()
    move_clock(day)
    mine.ann.send(mine.draw(mine.mill, 1))
    for name in ["Pacific/Pago_Pago", "UTC"] { mine.set_zone(name) }

    // It's now 20:00 on Sunday in UTC, and 10:00 on Monday in Kiritimati.
    move_clock(day * 5 + 11h)
    mine.ann.send(mine.draw(mine.mill, 1))
    for name in ["Pacific/Kiritimati", "UTC", "Pacific/Kiritimati"] { mine.set_zone(name) }
    mine.ann.send(mine.draw(mine.mill, 1))
    expect mine.set_zone("UTC") fails e and e.message == refusal
  })
}

test "of a draw and an earlier zone at once, either the zone is refused or the draw is in its week" {
  play(() => {
    mine = small_mine()
    calls_made = [
      (copy mine.ann, mine.draw(mine.mill, 20)),
      (copy mine.planner, Server.time_zone.set(Seen.of(Text("UTC")), "Pacific/Pago_Pago")),
    ]
    simulate(only: [], () => {
      _ = tasks.map_index(2, i => calls_made[i].0.post_call(calls_made[i].1))
      expect mine.outlook().shares[0].drawn == 20
    })
  })
}
