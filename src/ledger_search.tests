// What a search of the ledger finds, and for whom.
import calls { Edit, Seen }
import test_tabs { BrowserTab, css }
import extra/data_table { Query }
import server/scenarios { TestClient, wait }
import ./account
import ./draws
import ./helpers/flight_calls { book_diesel, landing }
import ./helpers/mine { Mine, add_supply, small_mine }
import ./helpers/users { signed_in }
import ./ledger
import ./main { play }
import ./requests
import ./supplies

with scenarios

// The small mine, whose planner is called Pat.
fn pats_mine() -> Mine {
  mine = small_mine()
  _ = mine.planner.send(Server.account.rename(Edit.of("Admin", "Pat")))
  mine
}

// The lines that are found, each told by what it adds to the stock.
fn found(reader: TestClient, search: Str, filter: Str = "") -> List<Int> {
  page = reader.send(Server.ledger.page(Query { search, filter }))
  expect page.total == page.rows.size
  page.rows.map(line => line.change)
}

test "a search by a reason finds a draw that has been undone, but not the undo" {
  play(() => {
    mine = pats_mine()
    mine.approved_draw(mine.mill, 45, "A pipe has frozen")
    mine.ann.send(Server.draws.undo(mine.last_entry()))
    expect found(mine.ann, "frozen") == [-45]
  })
}

fn frozen_mine() -> Mine {
  mine = pats_mine()
  mine.approved_draw(mine.camp, 90, "Frozen water main")
  mine.approved_draw(mine.mill, 45, "A pipe has frozen")
  mine.planner.send(Server.supplies.receive(mine.diesel, 20, "Left frozen at the airstrip"))
  mine
}

test "a search is for one phrase, in any case, together with the filters" {
  play(() => {
    mine = frozen_mine()
    rope = add_supply(mine.planner, "Rope", "coils", 7, [])
    expect found(mine.planner, " FROZEN ") == [20, -45, -90]
    expect found(mine.planner, " FROZEN ", filter: "department:{mine.mill}") == [-45]
    expect found(mine.planner, "opening", filter: "supply:{rope}") == [7]
    expect found(mine.planner, "approved") == [-45, -90]
    expect found(mine.planner, "pipe frozen") == []
    for blank in ["", "  ", "\u{a0}\t"] {
      expect found(mine.planner, blank) == [7, 20, -45, -90, 1_000]
    }
  })
}

test "a head's search doesn't look in another department's reasons" {
  play(() => {
    mine = frozen_mine()
    expect found(mine.ann, "frozen") == [20, -45] and found(mine.bo, "frozen") == [20, -90]
    expect found(mine.bo, "pipe") == [] and found(mine.bo, "mill") == [-45]
  })
}

test "a request isn't found unless it has been approved" {
  play(() => {
    mine = pats_mine()
    declined = mine.ann.send(Server.requests.ask(mine.diesel, mine.mill, 45, "Kiln trial"))
    mine.planner.send(Server.requests.decline(declined, "No kiln"))
    withdrawn = mine.ann.send(Server.requests.ask(mine.diesel, mine.mill, 45, "Kiln repair"))
    mine.ann.send(Server.requests.withdraw(withdrawn))
    _ = mine.ann.send(Server.requests.ask(mine.diesel, mine.mill, 45, "Kiln relining"))
    expect found(mine.planner, "kiln") == []

    mine.planner.send(mine.approval())
    lines = mine.planner.send(Server.ledger.page(Query { search: "kiln" })).rows
    expect lines.map(line => line.note) == ["Kiln relining"]
  })
}

test "a phrase is found in any one of a line's words, but not across two, or in its figures" {
  play(() => {
    mine = pats_mine()
    flight = book_diesel(mine, "2027-03-03", 120, note: "AK 12")
    mine.planner.send(landing(mine, flight, [(mine.diesel, 120)]))
    mine.bo.send(mine.draw(mine.camp, 5))
    expect found(mine.bo, "ak 12") == [120] and found(mine.bo, "flight of 3 mar") == [120]
    expect found(mine.bo, "camp") == [-5]
    expect found(mine.bo, "pat") == [120, 1_000]
    expect found(mine.bo, "diesel") == [-5, 120, 1_000]
    for missing in ["diesel camp", "dieselcamp", "count opening", "drums", "120", "1 mar"] {
      expect found(mine.bo, missing) == []
    }
  })
}

test "no character is special, and accents count however they're typed" {
  play(() => {
    mine = pats_mine()
    mine.approved_draw(mine.mill, 45, "Pump at 50% <b>duty</b>, étage 2")
    for search in ["50%", "<b>", "ÉTAGE", "e\u{301}tage", ", é"] {
      expect found(mine.planner, search) == [-45]
    }

    for search in ["5*", "p.mp", "p_mp", "p%p", "\"pump\"", "-pump", "pump  at", "\\", "etage"] {
      expect found(mine.planner, search) == []
    }

    mine.planner.send(Server.supplies.receive(mine.diesel, 20, "Straße, ΟΔΟΣΤΡΩΜΑ"))
    expect found(mine.bo, "STRASSE") == [20] and found(mine.bo, "οδος") == [20]
  })
}

test "a search goes by the names that are shown now, including a removed supply's" {
  play(() => {
    mine = pats_mine()
    rope = add_supply(mine.planner, "Rope", "coils", 7, [])
    mine.planner.send(Server.supplies.remove(rope, Seen.of(7)))
    expect found(mine.bo, "rope") == [-7, 7]
    expect found(mine.bo, "admin") == []
  })
}

test "the whole of the longest reason is searched for" {
  play(() => {
    (mine, start) = (pats_mine(), "é ".repeat(149))
    mine.approved_draw(mine.mill, 45, "{start}ab")
    expect found(mine.ann, "{start}ab") == [-45] and found(mine.ann, "{start}ac") == []
  })
}

fn search_for(tab: BrowserTab, text: Str) {
  tab.type("Search", text)
  wait(2s)
}

fn notes(tab: BrowserTab) -> List<Text> { tab.texts(css(".ledger .note")) }

test "the box searches together with a filter, and says when nothing is found" with test_tabs {
  play(() => {
    mine = frozen_mine()
    tab = mine.planner.open_tab("/ledger")
    search_for(tab, " FROZEN ")
    expect notes(tab) == ["Left frozen at the airstrip", "A pipe has frozen", "Frozen water main"]
    tab.click("Filter by Department")
    tab.click("Mill")
    expect notes(tab) == ["A pipe has frozen"]
    tab.click("Mill")
    tab.press("escape")

    search_for(tab, "approved")
    tab.reload()
    expect tab.value("Search") == "approved"
    expect notes(tab) == ["A pipe has frozen", "Frozen water main"]
    search_for(tab, "pipe frozen")
    expect tab.has_text(css(".ledger"), "No results")
    expect not tab.screen().contains("Nothing has been recorded")

    // Nor does it say so while the whole ledger is on its way back.
    tab.set_network(:late_reply(5s), only: "ledger/page")
    search_for(tab, "")
    expect not tab.screen().contains("Nothing has been recorded")
    wait(10s)
    expect tab.texts(css(".ledger tbody tr")).size == 4 and tab.is_visible("1–4 of 4")
  })
}

test "an empty ledger says so, unless it's being searched" with test_tabs {
  play(() => {
    tab = signed_in("admin").open_tab("/ledger")
    expect tab.has_text(css(".ledger"), "Nothing has been recorded yet.")
    search_for(tab, "pipe")
    expect tab.has_text(css(".ledger"), "No results")
  })
}

test "a new search starts on the first page, and the pages are those of the lines found"
    with test_tabs {
  play(() => {
    mine = pats_mine()
    mine.approved_draw(mine.mill, 45, "A pipe has frozen")
    for _ in 0..30 { mine.bo.send(mine.draw(mine.camp, 1)) }
    (tab, lines) = (mine.planner.open_tab("/ledger"), css(".ledger tbody tr"))
    tab.click("Next page")
    expect tab.is_visible("26–32 of 32")
    search_for(tab, "camp")
    expect tab.is_visible("1–25 of 30") and tab.count(lines) == 25
    tab.click("Next page")
    expect tab.is_visible("26–30 of 30") and tab.count(lines) == 5
    search_for(tab, "pipe")
    expect tab.is_visible("1–1 of 1") and notes(tab) == ["A pipe has frozen"]
  })
}

test "a reason is shown as it was typed, and any of it can be typed in the box" with test_tabs {
  play(() => {
    (mine, reason) = (pats_mine(), "Pump at 50% <b>duty</b>, étage 2")
    mine.approved_draw(mine.mill, 45, reason)
    tab = mine.planner.open_tab("/ledger")
    expect notes(tab)[0] == reason and tab.count(css(".ledger b")) == 0
    for search in ["50%", "<b>", "ÉTAGE", reason] {
      search_for(tab, search)
      expect notes(tab) == [reason]
    }

    for search in ["5*", "p.mp", "pump&page=1", "pump+at", "pump#"] {
      search_for(tab, search)
      expect tab.has_text(css(".ledger"), "No results")
    }
  })
}

test "what's typed in the box while a search is on its way isn't lost" with test_tabs {
  play(() => {
    tab = frozen_mine().planner.open_tab("/ledger")
    tab.set_network(:late_reply(2s), only: "ledger/page")
    tab.focus("Search")
    for key in ["a", "space", "p", "i"] {
      tab.press(key)
      wait(700ms)
    }

    wait(10s)
    expect tab.value("Search") == "a pi" and notes(tab) == ["A pipe has frozen"]
  })
}
