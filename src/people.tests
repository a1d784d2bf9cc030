import test_tabs { css }
import server/scenarios { anonymous, checkpoint }
import ./helpers/mine { small_mine }
import ./helpers/users { id_of, invited, mailed_code, signed_in }
import ./main { play }
import ./people
import ./reset

test "an admin invites someone as a planner, demotes them, and disables them"
    with scenarios, test_tabs {
  play(() => {
    (office, since) = (signed_in("admin").open_tab("/mine"), checkpoint())
    office.click("People")
    office.type("Their name", "ann")
    office.type("Their email", "ann@example.com")
    office.type("Their role", "planner")
    office.click("Invite")
    anonymous().send(Server.reset.set_password(mailed_code("ann", since), "a-password"))

    ann = signed_in("ann")
    expect ann.send(Server.people.list()).size == 2
    office.click("Make ann@example.com head")
    expect ann.send(Server.people.list()) fails e and e.kind is :forbidden
    office.click("Disable ann@example.com")
    expect ann.send(Server.people.list()) fails e and e.kind is :signed_out
  })
}

test "an invitation that's deleted is no longer listed, and its link is refused"
    with scenarios, test_tabs {
  play(() => {
    (admin, since) = (signed_in("admin"), checkpoint())
    admin.send(Server.people.invite("Cy", "cy@example.com", :head))
    code = mailed_code("cy", since)
    office = admin.open_tab("/people")
    office.click("Delete cy@example.com")
    expect office.texts(css(".list li")) == ["admin@example.com · Admin admin"]
    expect anonymous().send(Server.reset.set_password(code, "a-password")) fails e
      and e.message == "This link has been used or has expired."
  })
}

test "a head who is disabled keeps their department, and can draw once they're enabled"
    with scenarios, test_tabs {
  play(() => {
    mine = small_mine()
    office = mine.planner.open_tab("/people")
    office.click("Disable bo@example.com")
    expect mine.bo.send(mine.draw(mine.camp, 5)) fails e and e.kind is :signed_out
    office.visit("/mine")
    expect office.texts(css(".departments li > div")) == ["Mill ann", "Camp bo (disabled)"]

    office.visit("/people")
    office.click("Enable bo@example.com")
    signed_in("bo").send(mine.draw(mine.camp, 5))
    expect mine.outlook().stock == 995
  })
}

test "a planner can't give a role, or change their equals or an admin" with scenarios {
  play(() => {
    ((ann, _), _) = (invited("ann", :planner), invited("bo", :planner))
    inviting = Server.people.invite("cy", "cy@example.com", :planner)
    expect ann.send(inviting) fails e and e.kind is :forbidden
    for person in ann.send(Server.people.list()) {
      expect ann.send(Server.people.set_disabled(person.id, true)) fails e and e.kind is :forbidden
    }
  })
}

test "an admin can disable another, even the first, but not themselves" with scenarios {
  play(() => {
    ((ann, ann_id), first) = (invited("ann", :admin), signed_in("admin"))
    ann.send(Server.people.set_disabled(id_of(ann, "admin"), true))
    expect first.send(Server.people.list()) fails e and e.kind is :signed_out
    expect ann.send(Server.people.set_disabled(ann_id, true)) fails e and e.kind is :forbidden
  })
}
