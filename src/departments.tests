import calls { Edit, Seen }
import test_tabs { css }
import server/scenarios
import ./account
import ./helpers/mine { add_department, need, small_mine }
import ./helpers/users { invited, signed_in }
import ./main { play }
import ./sheet
import ./supplies

with scenarios

test "a planner adds a department, and then gives it a head" with test_tabs {
  play(() => {
    _ = invited("ann")
    tab = signed_in("admin").open_tab("/mine")
    tab.click("Add a department")
    tab.type("Name", "Mill")
    tab.click("Add")
    expect tab.texts(css(".departments small")) == ["No head yet, so nobody can draw for it"]

    tab.click("Edit Mill")
    tab.type("Heads", "an")
    tab.click(css("[role=option]", text: "ann@example.com · ann"))
    tab.click("Save")
    expect tab.texts(css(".departments small")) == ["ann"]
  })
}

test "two departments can't share a name, however it's spelled" {
  play(() => {
    planner = signed_in("admin")
    _ = add_department(planner, "Mill")
    expect add_department(planner, " MILL ") fails e
      and e.message == "There's already a department with that name."
  })
}

test "someone who no longer heads a department can't draw for it" {
  play(() => {
    mine = small_mine()
    mine.set_mill_heads([])
    expect mine.ann.send(mine.draw(mine.mill, 1)) fails e and e.kind is :forbidden
  })
}

test "a department is removed once it uses nothing, and stays in the ledger" with test_tabs {
  play(() => {
    mine = small_mine()
    mine.ann.send(mine.draw(mine.mill, 1))
    expect mine.planner.send(Server.departments.remove(mine.mill)) fails e
      and e.message == "Mill still uses Diesel. Set that use to 0 first."
    mine.planner.send(Server.supplies.remove(mine.diesel, Seen.of(999)))

    tab = mine.planner.open_tab("/mine")
    tab.click("Remove Mill")
    tab.click("Remove it")
    expect tab.texts(css(".departments strong")) == ["Camp"]
    tab.visit("/ledger")
    expect tab.is_visible(css("td", text: "Mill"))
  })
}

test "a department that uses nothing can't draw, but stays until its request is answered" {
  play(() => {
    mine = small_mine()
    _ = mine.ask(40)
    saved = mine.planner.send(Server.supplies.details(mine.diesel))
    edited = supplies.Details { ..saved, needs: [need(mine.mill, 0, 0), need(mine.camp, 60, 80)] }
    _ = mine.planner.send(Server.supplies.update(mine.diesel, Edit.of(saved, edited)))
    expect mine.ann.send(mine.draw(mine.mill, 1)) fails e and e.message.contains("no weekly use")

    removal = Server.departments.remove(mine.mill)
    expect mine.planner.send(removal) fails e
      and e.message == "A request from Mill is waiting. Answer that first."
    mine.planner.send(mine.approval())
    mine.planner.send(removal)
    expect mine.outlook().stock == 960
  })
}

test "a planner can tell apart two people who have the same name" with test_tabs {
  play(() => {
    mine = small_mine()
    _ = mine.bo.send(Server.account.rename(Edit.of<account.UserName>("bo", "ann")))
    tab = mine.planner.open_tab("/mine")
    tab.click("Add a department")
    tab.type("Heads", "ann")
    offered = tab.texts(css("[role=option]"))
    expect offered.size == 2 and offered[0] != offered[1]
  })
}

test "whatever others call themselves, the person with the address that's picked becomes the head"
    with test_tabs {
  // The third has a Cyrillic o.
  disguise: account.UserName =
    each("bo", "BO ", "b\u{43e}", "bo@example.com", "bo@example.com · bo", "bo (bo@example.com)")
  play(() => {
    mine = small_mine()
    _ = mine.ann.send(Server.account.rename(Edit.of<account.UserName>("ann", disguise)))
    tab = mine.planner.open_tab("/mine")
    tab.click("Add a department")
    tab.type("Name", "Lab")
    tab.type("Heads", "b")
    at_address = tab.texts(css("[role=option]")).filter(it => it.starts_with("bo@example.com"))
    expect at_address.size == 1
    tab.click(css("[role=option]", text: at_address[0]))
    tab.click("Add")
    heads_the_lab =
      [copy mine.ann, copy mine.bo].map(it => it.send(Server.sheet.departments())[2].is_mine)
    expect heads_the_lab == [false, true]
  })
}
