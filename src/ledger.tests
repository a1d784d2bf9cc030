import calls { Seen }
import test_tabs { css }
import server/scenarios { TestClient, day, move_clock, power_loss, start }
import ./departments
import ./helpers/mine { add_supply, small_mine }
import ./helpers/tabs { rows_of }
import ./helpers/users { invited }
import ./main { play }
import ./requests
import ./supplies

with scenarios

test "a head undoes their own draw, and the ledger keeps both entries" with test_tabs {
  play(() => {
    mine = small_mine()
    _ = mine.mistaken_draw()
    mine.bo.send(mine.draw(mine.camp, 7))
    tab = mine.ann.open_tab("/ledger")
    tab.click("Undo the draw of 25 drums of Diesel")
    tab.click("Undo it")
    expect rows_of(tab, ".ledger", 7) == [
      "Diesel | +25 drums | Draw undone | Mill | ann | 1 Mar 2027 | ",
      "Diesel | −7 drums | Draw | Camp | bo | 1 Mar 2027 | ",
      "Diesel | −25 drums | Draw | Mill | ann | 1 Mar 2027 | ",
      "Diesel | +1,000 drums | Count Opening stock |  | Admin | 1 Mar 2027 | ",
    ]
    expect mine.outlook().stock == 993 and mine.outlook().shares[0].left == 30

    tab.visit("/ledger?filter=department:{mine.camp},supply:{mine.diesel}")
    expect rows_of(tab, ".ledger", 7) == ["Diesel | −7 drums | Draw | Camp | bo | 1 Mar 2027 | "]
  })
}

test "a draw is undone once, and not by another department" {
  play(() => {
    mine = small_mine()
    undo = mine.mistaken_draw()
    expect mine.bo.send(undo) fails e and e.message.contains("Only its department's head")
    mine.planner.send(undo)
    expect mine.ann.send(undo) fails e and e.message == "That draw has already been undone."
  })
}

test "a draw can't be undone after a count, or after its week" {
  play(() => {
    mine = small_mine()
    before_count = mine.mistaken_draw()
    mine.recount(from: 975, to: 2_000)
    expect mine.ann.send(before_count) fails e and e.message.contains("counted since")

    last_week = mine.mistaken_draw()
    move_clock(day * 7)
    expect mine.ann.send(last_week) fails e and e.message.contains("That week is closed.")
  })
}

// That the count came later is told from its id.
test "a count stops an undo even if the clock was set back, and the server restarted, in between" {
  play(() => {
    mine = small_mine()
    move_clock(day)
    undo = mine.mistaken_draw()
    power_loss()
    move_clock(-3h)
    start([])
    mine.recount(from: 975, to: 1_000)
    expect mine.ann.send(undo) fails e and e.message.contains("counted since")
  })
}

test "a count of another supply doesn't stop an undo" {
  play(() => {
    mine = small_mine()
    undo = mine.mistaken_draw()
    _ = add_supply(mine.planner, "Rope", "coils", 7, [])
    mine.ann.send(undo)
    expect mine.outlook().stock == 1_000
  })
}

test "an approved draw shows its reason, even once it's undone, and the undo has none"
    with test_tabs {
  play(() => {
    mine = small_mine()
    mine.approved_draw(mine.mill, 45, "A pipe has frozen")
    approved = "Diesel | −45 drums | Approved draw A pipe has frozen | Mill | Admin | 1 Mar 2027 | "
    (office, tab) = (mine.planner.open_tab("/ledger"), mine.ann.open_tab("/ledger"))
    expect rows_of(office, ".ledger", 7)[0] == "{approved}Undo"
    expect rows_of(tab, ".ledger", 7)[0] == "{approved}Undo"

    tab.click("Undo the draw of 45 drums of Diesel")
    tab.click("Undo it")
    expect rows_of(tab, ".ledger", 7)[..2]
      == ["Diesel | +45 drums | Draw undone | Mill | ann | 1 Mar 2027 | ", approved]
  })
}

fn notes_for(reader: TestClient) -> List<Text> {
  reader.send(Server.ledger.page(Query {})).rows.map(line => line.note)
}

test "draws that look alike each have their own reason, for their own heads and the planners" {
  play(() => {
    mine = small_mine()
    mine.approved_draw(mine.mill, 90, "First")
    mine.planner.send(Server.requests.decline(mine.ask(90), "No"))
    mine.approved_draw(mine.camp, 90, "Second")
    mine.approved_draw(mine.mill, 90, " Third,  spaced out ")
    expect notes_for(invited("pat", :planner).0)
      == [" Third,  spaced out ", "Second", "First", "Opening stock"]
    expect notes_for(mine.ann) == [" Third,  spaced out ", "", "First", "Opening stock"]
    expect notes_for(mine.bo) == ["", "Second", "", "Opening stock"]
  })
}

test "a reason passes to a department's new head, and is the planners' once that's removed" {
  play(() => {
    mine = small_mine()
    mine.approved_draw(mine.mill, 45, "A pipe has frozen")
    (cy, cy_id) = invited("cy")
    mine.set_mill_heads([cy_id])
    expect notes_for(cy)[0] == "A pipe has frozen" and notes_for(mine.ann)[0] == ""

    mine.planner.send(Server.supplies.remove(mine.diesel, Seen.of(955)))
    mine.planner.send(Server.departments.remove(mine.mill))
    expect notes_for(mine.planner)[1] == "A pipe has frozen" and notes_for(cy)[1] == ""
  })
}

test "a draw keeps its reason after its request has dropped off the list of closed ones" {
  play(() => {
    mine = small_mine()
    mine.approved_draw(mine.mill, 45, "Long ago")
    for _ in 0..100 { mine.ann.send(Server.requests.withdraw(mine.ask(45))) }
    expect mine.ann.send(Server.requests.closed()).all(it => it.status is :withdrawn)
    expect notes_for(mine.ann) == ["Long ago", "Opening stock"]
  })
}

test "the second page starts where the first ends" {
  play(() => {
    mine = small_mine()
    for quantity in 1..=11 { mine.bo.send(mine.draw(mine.camp, quantity)) }
    second = mine.bo.send(Server.ledger.page(Query { page: 2, page_size: 10 }))
    expect second.total == 12 and second.rows.map(it => it.change) == [-1, 1_000]
  })
}

test "a supply's screen links to just its own entries" with test_tabs {
  play(() => {
    mine = small_mine()
    tab = mine.ann.open_tab("/supplies/{add_supply(mine.planner, "Rope", "coils", 7, [])}")
    tab.click("See its draws and deliveries in the ledger")
    expect tab.texts(css(".ledger .success")) == ["+7 coils"]
  })
}

test "a filter can name every supply and department, but not thousands more" {
  play(() => {
    mine = small_mine()
    rope = add_supply(mine.planner, "Rope", "coils", 7, [])
    mine.planner.send(Server.supplies.remove(rope, Seen.of(7)))
    mine.bo.send(mine.draw(mine.camp, 7))
    all: Text = "supply:{mine.diesel},supply:{rope},department:{mine.mill},department:{mine.camp}"
    expect mine.bo.send(Server.ledger.page(Query { filter: all })).total == 1

    filter = List.filled_by(5_000, i => "supply:{i}").join(",")
    expect mine.bo.send(Server.ledger.page(Query { filter })) fails e and e.kind is :invalid
  })
}

// A head can send any Query that fits in a request. If the work grew with the square of one of its
// parts, this would run past the test's time limit.
test "the ledger answers the largest queries quickly, whichever part of them is large" {
  (prefix, separator) = (each("supply:", "department:", "", "-"), each(",", " "))
  play(() => {
    head = small_mine().bo
    long = List.filled_by(50_000, i => "{prefix}{i}").join(separator)
    queries = [Query { search: long }, Query { sort: long }, Query { filter: long }]
    for query in queries {
      statuses = List.filled_by(5, _ => head.post_call(Server.ledger.page(query)).status())
      expect statuses.all(it => it == if query.filter.has(',') { 400 } else { 200 })
    }
  })
}
