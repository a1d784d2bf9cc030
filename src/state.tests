import ./helpers/dates { on }
import ./helpers/mine { need }

// These tests break each rule on purpose. The mutations never do, so nothing else would notice if a
// rule were weakened or removed.

// Ann heads the mill. Its 300 drums of diesel have to last 10 weeks, so its allowance is 30. She
// has asked for 40.
fn sample_state() -> State {
  var sample = State {}
  sample.departments.insert("mill", Department { name: "Mill", head_ids: ["ann"] })
  sample.ship_due = Date.of(1970, 3, 9)
  sample.supplies.insert("diesel", Supply {
    name: "Diesel",
    unit: "drums",
    needs: [need("mill", 10, 50)],
  })

  force(edit sample, "opening", entry_by("pat", :count, 300))
  sample.requests.insert("asked", anns_request())
  sample.reasons.insert("asked", Private<Text>("mill", "A pipe has frozen"))
  sample
}

fn anns_request() -> Request {
  Request {
    supply_id: "diesel",
    department_id: "mill",
    quantity: 40,
    author_id: "ann",
    at: Moment.epoch(),
  }
}

fn entry_by(author_id: Str, cause: Cause, change: Int) -> Entry {
  at = Moment.epoch()
  department_id: Text? = if cause is :delivery | :count | :landing(_) { none } else { "mill" }
  Entry {
    supply_id: "diesel",
    cause,
    change,
    department_id,
    week: time.date(at).monday(),
    author_id,
    at,
  }
}

// Saves an entry and moves its totals, with none of a mutation's checks.
fn force(edit db: State, id: Str, entry: Entry) {
  db.ledger.insert(id, entry)
  _ = db.supplies.update("diesel", supply => { supply.stock += entry.change })
  if entry.department_id is not none {
    db.drawn.put(
      ("diesel", "mill", entry.week),
      db.drawn_in("diesel", "mill", entry.week) - entry.change,
    )
  }
}

// Returns the rule that this edit breaks, if any. Pat is the planner.
fn broken_by(user_id: Str, make_edit: fn(edit State)) -> Text? {
  broken_in(sample_state(), user_id, make_edit)
}

fn broken_in(
  before: State,
  user_id: Str,
  make_edit: fn(edit State),
  now: Moment = Moment.epoch(),
) -> Text? {
  role = if user_id == "pat" { Role.planner } else { Role.head }
  var after = copy before, tx = saved_state.fake_tx(user_id, now, role.rank())
  make_edit(edit after)
  saved_state.run_rules(before, after, edit tx)
  tx.broken_rule.map(rule => "{rule.text()}")
}

test "only a planner sets someone else's name" {
  expect broken_by(each("ann", "pat"), db => db.names.put("ann", "Ann")) is none
  expect broken_by("bo", db => db.names.put("ann", "Ann"))
    == "only a planner sets someone else's name"
}

test "a head can't make themselves the head of another department" {
  taken_over = Department { name: "Mill", head_ids: ["bo"] }
  expect broken_by("pat", db => db.departments.put("mill", taken_over)) is none
  expect broken_by("bo", db => db.departments.put("mill", taken_over))
    == "only a planner changes the plan"
}

test "only a planner moves the ship's date, or the mine's clock" {
  rule = "only a planner changes the plan"
  expect broken_by("ann", db => db.ship_due = Date.of(1970, 6, 1)) == rule
  expect broken_by("ann", db => db.time_zone = "America/Nuuk") == rule
}

test "not even a planner takes the mine back from a week that has had a draw" {
  monday = on("1969-12-29").start_of_day()
  var before = sample_state()
  expect broken_in(before, "pat", db => db.time_zone = "America/Nuuk", now: monday) is none

  force(edit before, "drawn", entry_by("ann", :draw, -1))
  expect broken_in(before, "pat", db => db.time_zone = "Europe/Oslo", now: monday) is none
  expect broken_in(before, "pat", db => db.time_zone = "America/Nuuk", now: monday)
    == "the mine never goes back from a week that has had a draw"
}

test "a head can't raise their own weekly use" {
  broken = broken_by("ann", db => {
    _ = db.supplies.update("diesel", supply => { supply.needs = [need("mill", 50, 50)] })
  })

  expect broken == "only a planner changes the plan"
}

test "not even a planner can give a department two lines under a supply" {
  broken = broken_by("pat", db => {
    _ = db.supplies.update("diesel", supply => { supply.needs.push(need("mill", 1, 2)) })
  })

  expect broken == "a department has one line under a supply"
}

test "what's removed from the sheet stays on record" {
  rule = "what's removed from the sheet stays on record"
  expect broken_by("pat", db => db.departments.remove("mill")) == rule
  expect broken_by("pat", db => db.supplies.remove("diesel")) == rule

  var before = sample_state()
  before.removed_departments.insert("lab", Department { name: "Lab" })
  before.removed_supplies.insert("lime", Supply { name: "Lime", unit: "bags", needs: [] })
  expect broken_in(before, "pat", db => db.removed_departments.remove("lab")) == rule
  expect broken_in(before, "pat", db => db.removed_supplies.remove("lime")) == rule
}

test "the ledger is only added to, in one's own name" {
  rule = "the ledger is only added to, in one's own name"
  expect broken_by("pat", db => force(edit db, "new", entry_by("pat", :delivery, 5))) is none
  expect broken_by("pat", db => force(edit db, "new", entry_by("ann", :delivery, 5))) == rule

  reworded = Entry { ..entry_by("pat", :count, 300), note: "Reworded" }
  expect broken_by("pat", db => db.ledger.put("opening", reworded)) == rule
}

test "the stock is what the ledger adds up to" {
  broken = broken_by("pat", db => {
    _ = db.supplies.update("diesel", supply => { supply.stock = 1 })
  })

  expect broken == "the stock is what the ledger adds up to"
}

test "heads draw for their own departments, and planners do the rest" {
  rule = "heads draw for their own departments, and planners do the rest"
  other = each("bo", "pat")
  expect broken_by(other, db => force(edit db, "new", entry_by(other, :draw, -1))) == rule
  expect broken_by("ann", db => force(edit db, "new", entry_by("ann", each(:count, :delivery), 1)))
    == rule
}

test "going over an allowance takes approval, even in two draws or under another week" {
  rule = "going over an allowance takes approval"
  expect broken_by("ann", db => force(edit db, "new", entry_by("ann", :draw, -30))) is none
  expect broken_by("ann", db => force(edit db, "new", entry_by("ann", :draw, -31))) == rule

  draw = entry_by("ann", :draw, -20)
  expect broken_by("ann", db => {
    for id in ["one", "two"] { force(edit db, id, draw) }
  }) == rule

  backdated = Entry { ..draw, week: on("1969-12-22") }
  expect broken_by("ann", db => force(edit db, "new", backdated)) == rule
}

test "a week's draws are what the ledger adds up to" {
  broken = broken_by("pat", db => db.drawn.put(("diesel", "mill", on("1969-12-29")), 4))
  expect broken == "a week's draws are what the ledger adds up to"
}

fn close_request(edit db: State, status: rows.Status, user_id: Str) {
  db.requests.put("asked", anns_request().closed(status, user_id, "closing"))
}

fn approve(edit db: State, user_id: Str, quantity: Int) {
  force(edit db, "new", entry_by(user_id, :approval("asked"), -quantity))
  close_request(edit db, :approved, user_id)
}

test "an approval is a planner's, closes its request, and draws just what was asked" {
  rule = "going over an allowance takes approval"
  expect broken_by("pat", db => approve(edit db, "pat", 40)) is none
  expect broken_by("ann", db => approve(edit db, "ann", 40)) is not none
  expect broken_by("pat", db => approve(edit db, "pat", 41)) == rule
  expect broken_by("pat", db => force(edit db, "new", entry_by("pat", :approval("asked"), -40)))
    == rule
}

test "a request can't be marked approved with nothing drawn, even beside another entry" {
  rule = "an approved request has been drawn in full, and no other has"
  expect broken_by("pat", db => close_request(edit db, :approved, "pat")) == rule
  expect broken_by("pat", db => {
    close_request(edit db, :approved, "pat")
    force(edit db, "new", entry_by("pat", :count, -40))
  }) == rule
}

test "a head asks, and a planner answers" {
  rule = "a head asks, and a planner answers once"
  expect broken_by("ann", db => close_request(edit db, :withdrawn, "ann")) is none
  expect broken_by("bo", db => close_request(edit db, :withdrawn, "bo")) == rule
  expect broken_by("ann", db => close_request(edit db, :approved, "ann")) == rule
  expect broken_by("pat", db => db.requests.remove("asked")) == rule

  raised = Request { ..anns_request(), quantity: 200 }
  expect broken_by("ann", db => db.requests.put("asked", raised)) == rule
}

test "requests that an older release closed come below the rest, with the last to be made first" {
  var db = sample_state()
  for (id, closing_id) in [("1", "6"), ("2", ""), ("3", "5"), ("4", "")] {
    db.requests.insert(id, anns_request().closed(:withdrawn, "ann", closing_id))
  }

  expect db.requests.all_by(it => it.closed).reversed().keys() == ["1", "3", "4", "2"]
}

test "an undo can't be used to take more" {
  broken = broken_by("ann", db => force(edit db, "new", entry_by("ann", :undo("opening"), -300)))
  expect broken == "going over an allowance takes approval"
}

test "a draw isn't undone after a count, whether that was earlier or in the same change" {
  rule = "a draw isn't undone after a count"
  (count, undo) = (entry_by("pat", :count, 20), entry_by("pat", :undo("step 1"), 20))
  var before = sample_state()
  force(edit before, "step 1", entry_by("ann", :draw, -20))
  force(edit before, "step 2", entry_by("pat", :delivery, 5))
  expect broken_in(before, "pat", db => force(edit db, "step 4", undo)) is none
  expect broken_in(before, "pat", db => {
    force(edit db, "step 3", count)
    force(edit db, "step 4", undo)
  }) == rule

  force(edit before, "step 3", count)
  expect broken_in(before, "pat", db => force(edit db, "step 4", undo)) == rule
}

// ## Reasons and replies

const misfiled = "a request has a reason, and both that and any reply belong to its department"

// Has Ann withdraw her request and make another.
fn ask_again(edit db: State, reason: Private<Text>?) {
  close_request(edit db, :withdrawn, "ann")
  db.requests.insert("again", anns_request())
  if reason is some(text) { db.reasons.insert("again", copy text) }
}

test "a new request has a reason, which is its own department's" {
  expect broken_by("ann", db => ask_again(edit db, Private<Text>("mill", "A leak"))) is none
  expect broken_by("ann", db => ask_again(edit db, Private<Text>("camp", "A leak"))) == misfiled
  expect broken_by("ann", db => ask_again(edit db, none)) == misfiled
}

test "nobody rewrites a reason, moves it to another department, removes it or adds a stray one" {
  (rule, user) = ("a reason is written once, with its request", each("ann", "pat"))
  for (id, owner, text) in [
    ("asked", "mill", "A party"),
    ("asked", "camp", "A pipe has frozen"),
    ("stray", "mill", "A party"),
  ] {
    expect broken_by(user, db => db.reasons.put(id, Private<Text>(owner, text))) == rule
  }

  expect broken_by(user, db => db.reasons.remove("asked")) == rule
}

fn reply(edit db: State, owner: Str, text: Str) {
  db.replies.put("asked", Private<Text>(owner, text))
}

fn decline(edit db: State, owner: Str) {
  close_request(edit db, :declined, "pat")
  reply(edit db, owner, "Use the steamer")
}

test "a reply comes only with a planner's refusal, and is for the department that asked" {
  rule = "a reply is written once, as its request is declined"
  expect broken_by("pat", db => decline(edit db, "mill")) is none
  expect broken_by("pat", db => decline(edit db, "camp")) == misfiled
  expect broken_by(each("ann", "pat"), db => reply(edit db, "mill", "Go ahead")) == rule
  expect broken_by("ann", db => {
    close_request(edit db, :withdrawn, "ann")
    reply(edit db, "mill", "Go ahead")
  }) == rule
}

test "not even a planner rewrites a reply, moves it or removes it" {
  rule = "a reply is written once, as its request is declined"
  var declined = sample_state()
  decline(edit declined, "mill")
  expect broken_in(declined, "pat", db => reply(edit db, "mill", "Go ahead")) == rule
  expect broken_in(declined, "pat", db => reply(edit db, "camp", "Use the steamer")) == rule
  expect broken_in(declined, "pat", db => db.replies.remove("asked")) == rule
}

// ## Flights

fn diesel_flight(status: rows.FlightStatus = :booked) -> Flight {
  Flight {
    date: on("1970-01-20"),
    note: "",
    cargo: Map.of(["diesel"], id => (Text(id), 120)),
    status,
  }
}

fn with_flight(status: rows.FlightStatus = :booked) -> State {
  var sample = sample_state()
  sample.flights.insert("flight", diesel_flight(status))
  sample
}

test "only a planner books a flight" {
  expect broken_by("pat", db => db.flights.put("flight", diesel_flight())) is none
  expect broken_by("ann", db => db.flights.put("flight", diesel_flight()))
    == "only a planner changes the plan"
}

test "a flight stays listed, and isn't changed once it's landed or cancelled" {
  rule = "a flight is booked, and then landed or cancelled for good"
  expect broken_in(with_flight(), "pat", db => db.flights.put("flight", diesel_flight(:cancelled)))
    is none
  expect broken_in(with_flight(), "pat", db => db.flights.remove("flight")) == rule

  status = each(rows.FlightStatus.cancelled, :landed(on("1970-01-01")))
  expect broken_by("pat", db => db.flights.put("flight", diesel_flight(status))) == rule
  expect broken_in(with_flight(status), "pat", db => db.flights.put("flight", diesel_flight()))
    == rule
}

// Puts the flight's diesel into stock, and leaves the flight with this status.
fn unload(edit db: State, quantity: Int, status: rows.FlightStatus) {
  force(edit db, "new", entry_by("pat", :landing("flight"), quantity))
  if db.flights.get("flight")?.status != status { db.flights.put("flight", diesel_flight(status)) }
}

test "a flight's cargo enters the stock only as it's landed, and not before or again" {
  rule = "a flight's cargo enters the stock only as it's landed"
  landed = rows.FlightStatus.landed(on("1970-01-01"))
  expect broken_in(with_flight(), "pat", db => unload(edit db, 100, landed)) is none
  expect broken_in(with_flight(), "pat", db => unload(edit db, -100, landed)) == rule
  expect broken_in(with_flight(), "pat", db => unload(edit db, 100, each(:booked, :cancelled)))
    == rule
  expect broken_in(with_flight(landed), "pat", db => unload(edit db, 100, landed)) == rule
}

fn remove_diesel(edit db: State) {
  force(edit db, "new", entry_by("pat", :count, -300))
  db.removed_supplies.put("diesel", db.supply_on_record("diesel"))
  db.supplies.remove("diesel")
}

test "a supply that's on a booked flight is on the sheet" {
  rule = "a supply that's on a booked flight is on the sheet"
  expect broken_in(with_flight(:cancelled), "pat", remove_diesel) is none
  expect broken_in(with_flight(), "pat", remove_diesel) == rule

  var without = sample_state()
  remove_diesel(edit without)
  expect broken_in(without, "pat", db => db.flights.put("flight", diesel_flight())) == rule
}
