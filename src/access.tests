import calls { Seen }
import extra/data_table
import server/access_test { Customer }
import server/scenarios { Reply, anonymous }
import server/two_worlds
import ./draws
import ./flights
import ./helpers/dates { on }
import ./helpers/flight_calls { book_diesel, plan }
import ./helpers/mine { Mine, add_department, add_supply, move_ship, need, small_mine }
import ./helpers/users { invited, signed_in }
import ./ledger
import ./main { play }
import ./people
import ./requests
import ./rows { Note, Reason }
import ./sheet
import ./ship
import ./time_zone

// This fails if a user can see or change what's another's, or use what's only for staff. It finds
// each export by itself. What the whole mine is meant to see is listed here.
test "each route keeps users apart" with scenarios {
  set_time_limit(5m)
  access_test.run(play_with_ship, set_up_users, [
    :shared("/_calls/account/join"),
    :shared("/_calls/reset/*"),
    :shared("/_calls/flights/booked"),
    :shared("/_calls/flights/closed"),
    :shared("/_calls/flights/one"),
    :shared("/_calls/ledger/page"),
    :shared("/_calls/sheet/all"),
    :shared("/_calls/sheet/one"),
    :shared("/_calls/sheet/departments"),
    :shared("/_calls/ship/voyage"),
    :shared("/_calls/ship/history"),
  ])
}

fn play_with_ship(scene: fn()) {
  play(() => {
    move_ship(signed_in("admin"), "2027-05-10")
    scene()
  })
}

// The test above lets a `:shared` route send anything. These play a scene twice, changing only
// a secret, and fail if any route then sends an outsider something different.
test "only planners can tell what someone's email address is" with scenarios {
  set_time_limit(5m)
  two_worlds.run(play, worlds => {
    Mine { planner: admin, bo, .. } = small_mine()
    admin.send(Server.time_zone.set(Seen.of(Text("UTC")), "UTC"))  // so that outsiders try it too
    _ = worlds.secretly_either(
      owner: admin,
      outsiders: [bo, anonymous()],
      () => admin.post_call(Server.people.invite("Ann", "ann@example.com", :head)),
      () => admin.post_call(Server.people.invite("Ann", "amy@example.com", :head)),
    )
  })
}

test "another department's head can't tell why more was asked for, or what the reply was"
    with scenarios {
  set_time_limit(5m)
  two_worlds.run(play, worlds => {
    mine = small_mine()
    _ = worlds.secretly_either(
      owner: mine.ann,
      outsiders: [copy mine.bo, anonymous()],
      () => ask_four_times(mine, "A spill", "Clean it up"),
      () => ask_four_times(mine, "A theft", "Buy a padlock"),
    )

    // The test wouldn't think of searching the ledger for the secret itself.
    for search in ["spill", "theft", "padlock"] {
      expect mine.bo.send(Server.ledger.page(data_table.Query { search })).total == 0
    }

    // A flight's preview has too many inputs for the test to try them all.
    preview = Server.flights.preview(none, plan("2027-03-10", [(mine.diesel, 5)]))
    expect mine.bo.post_call(preview).status() == 403
  })
}

// This leaves one request declined, one withdrawn, one approved and one waiting.
fn ask_four_times(mine: Mine, reason: Reason, reply: Note) -> Reply {
  asking = Server.requests.ask(mine.diesel, mine.mill, 40, reason)
  mine.planner.send(Server.requests.decline(mine.ann.send(asking), reply))
  mine.ann.send(Server.requests.withdraw(mine.ann.send(asking)))
  _ = mine.ann.send(asking)
  mine.planner.send(mine.approval())
  mine.ann.post_call(asking)
}

test "what the whole mine shares is still closed to visitors, and the preview to heads"
    with scenarios {
  play(() => {
    (mine, visitor) = (small_mine(), anonymous())
    replies = [
      visitor.post_call(Server.sheet.all()),
      visitor.post_call(Server.sheet.one(mine.diesel)),
      visitor.post_call(Server.sheet.departments()),
      visitor.post_call(Server.ship.voyage()),
      visitor.post_call(Server.ship.history()),
      visitor.post_call(Server.flights.booked(none)),
      visitor.post_call(Server.flights.closed(none)),
      visitor.post_call(Server.flights.one(book_diesel(mine, "2027-03-10", 5))),
      visitor.post_call(Server.ledger.page(data_table.Query {})),
    ]
    expect replies.all(reply => reply.status() == 401)
    expect mine.ann.send(Server.sheet.if_ship_due(on("2027-06-01"))) fails e
      and e.kind is :forbidden
  })
}

// List what a lower role may use after `except`, so that a route that's added later is refused too.
const only_for_admins = """
  /_calls/people/* except /_calls/people/list /_calls/people/invite /_calls/people/withdraw
  /_calls/people/set_disabled
  """

// This is called for each of two users, on one server. If the test can't make an export work, it
// prints a line to add here, and a release waits for that.
fn set_up_users(name: Str) -> Customer {
  ((user, user_id), signed_out, admin) =
    (invited(name), invited("old-{name}").0, signed_in("admin"))
  expect signed_out.post("/_calls/sign_out", "").status() == 204
  ((clerk, _), (leaver, leaver_id)) =
    (invited("clerk-{name}", :planner), invited("left-{name}", :planner))
  department = add_department(admin, "Dept {name.size}", [user_id])
  supply = add_supply(admin, "Fuel {name.size}", "drums", 900_000, [need(department, 1, 9_000)])
  user.send(Server.draws.record(supply, department, 1))
  _ = user.send(Server.requests.ask(supply, department, 9_500, "A secret of {name}'s"))
  rope = add_supply(admin, "Rope {name.size}", "coils", 7, [])
  booking = plan("2027-03-10", [(copy supply, 5), (rope, 1)])
  _ = admin.send(Server.flights.preview(admin.send(Server.flights.book(booking)), booking))

  Customer {
    people: [user],
    staff: [copy admin, copy clerk],  // They may see every user's data.
    staff_only: [
      "/_calls/people/*", "/_calls/departments/*", "/_calls/sheet/if_ship_due",
      "/_calls/ship/empty_hold", "/_calls/ship/unload", "/_calls/ship/set_date",
      "/_calls/supplies/*", "/_calls/time_zone/*", "/_calls/requests/approve",
      "/_calls/requests/decline", "/_calls/flights/book", "/_calls/flights/details",
      "/_calls/flights/update", "/_calls/flights/cancel", "/_calls/flights/empty_plan",
      "/_calls/flights/preview", "/_calls/flights/land",
    ],
    refused: [(signed_out, "/_calls/account/my_name"), (clerk, only_for_admins)],
    leavers: [(leaver, admin.new_call(Server.people.set_disabled(leaver_id, true)))],
  }
}
