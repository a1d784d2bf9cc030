import test_tabs { css }
import server/scenarios { day, move_clock }
import ./account { signed_in }
import ./main { play }
import ./mine { Mine, small_mine }

with scenarios

test "the week turns at the mine's own midnight" with test_tabs {
  play(() => {
    mine = small_mine()
    office = mine.planner.open_tab("/mine")
    office.type("Nearest city", "iqal")
    office.click(css("[role=option]", text: "America/Iqaluit"))
    office.click("Set the time zone")
    mine.ann.send(mine.draw(mine.mill, 30))

    // It's now 04:00 on Monday in UTC, and 23:00 on Sunday in Iqaluit.
    move_clock(day * 7 - 5h)
    expect mine.outlook().shares[0].left == 0
    move_clock(1h)
    expect mine.outlook().shares[0].left == 35
  })
}

test "an unknown time zone is refused" {
  play(() => {
    expect signed_in("admin").send(Server.time_zone.set(Seen.of(Text("UTC")), "North/Pole")) fails e
      and e.message == "Choose a time zone from the list."
  })
}

const refusal =
  "That would reopen last week, and this one has had a draw. Try again once it's Monday there."

fn Mine.zone(self) -> Text { @planner.send(Server.time_zone.current()) }

fn Mine.set_zone(self, name: Str) { @planner.send(Server.time_zone.set(Seen.of(@zone()), name)) }

test "after a draw, a zone where it's still Sunday is refused until it's Monday there"
    with test_tabs {
  play(() => {
    mine = small_mine()
    mine.ann.send(mine.draw(mine.mill, 30))
    office = mine.planner.open_tab("/mine")
    office.type("Nearest city", "pago")
    office.click(css("[role=option]", text: "Pacific/Pago Pago"))
    office.click("Set the time zone")
    expect mine.zone() == "UTC" and mine.outlook().shares[0].left == 0
    expect office.has_text(css("form"), refusal)

    mine.set_zone("America/Iqaluit")
    move_clock(2h)
    mine.set_zone("Pacific/Pago_Pago")
    expect mine.zone() == "Pacific/Pago_Pago" and mine.outlook().shares[0].left == 0
  })
}

test "with nothing drawn, a zone where it's still Sunday is accepted" {
  play(() => {
    mine = small_mine()
    mine.set_zone("Pacific/Pago_Pago")
    expect mine.zone() == "Pacific/Pago_Pago"
  })
}
