import test_tabs { css }
import server/scenarios
import ./account { signed_in }
import ./main { play }
import ./people { invited }

with scenarios

test "a planner adds a department, and then gives it a head" with test_tabs {
  play(() => {
    _ = invited("ann")
    tab = signed_in("admin").open_tab("/mine")
    tab.click("Add a department")
    tab.type("Name", "Mill")
    tab.click("Add")
    expect tab.texts(css(".departments small")) == ["No head yet, so nobody can draw for it"]

    tab.click("Edit Mill")
    tab.type("Heads", "an")
    tab.click(css("[role=option]", text: "ann"))
    tab.click("Save")
    expect tab.texts(css(".departments small")) == ["ann"]
  })
}

test "two departments can't share a name, however it's spelled" {
  play(() => {
    planner = signed_in("admin")
    _ = planner.send(Server.departments.add(Details { name: "Mill" }))
    expect planner.send(Server.departments.add(Details { name: " MILL " })) fails e
      and e.message == "There's already a department with that name."
  })
}
