// Flights that bring supplies before the ship does. Everyone sees them, and planners do the rest.
import calls { Edit, Seen }
import time { Date }
import server/backend { Now, Staff, Tx, User }
import ./access
import ./calendar
import ./rows { Flight, Note, Quantity }
import ./sheet { Outlook }
import ./ship { Cargo }
import ./state { State }

// A line of the form for a flight. `quantity` is none for a supply that isn't on it.
pub data Line { key supply_id: Text, quantity: Quantity? }
pub data Plan { date: Date, note: Note, cargo: List<Line> }

// `came` is 0 unless the flight has been landed.
pub data Load { key supply_id: Text, supply: Text, unit: Text, booked: Quantity, came: Int }

pub type Stage = booked | overdue | landed(day: Date) | cancelled

// `first_week` is the one that it counts from, where this is week 1. It's none if it doesn't count.
pub data Listed {
  key id: Text,
  date: Date,
  note: Text,
  stage: Stage,
  first_week: Int?,
  loads: List<Load>,
}

// The flights that are still expected, with the soonest first. A supply's id narrows them to its
// own.
export query booked(_: User, db: State, now: Now, supply_id: Text?) -> List<Listed> {
  today = db.date_at(now)
  found = if supply_id is some(id) {
    db.flights.all_with_key(it => it.booked_supply, id).to_list()
  } else {
    db.flights.all_by(it => it.booked_date).to_list()
  }

  found.map(((id, flight)) => listed(db, id, flight, today)).sorted_by(it => it.date)
}

// The flights that have been landed or cancelled, with the latest first.
export query closed(_: User, db: State, now: Now, supply_id: Text?) -> List<Listed> {
  today = db.date_at(now)
  var found = List<Listed>()
  for row in db.flights.all() {
    flight = row.value()
    if flight.status is :booked or (supply_id is some(id) and not flight.cargo.has(id)) { continue }
    found.push(listed(db, row.key(), flight, today))
  }

  found.sorted_by(it => it.date).reversed()
}

export query one(_: User, db: State, now: Now, id: Text) -> Listed {
  listed(db, id, access.flight(db, id), db.date_at(now))
}

fn listed(db: State, id: Str, flight: Flight, today: Date) -> Listed {
  stage: Stage = match flight.status {
    :booked => if flight.is_overdue(today) { :overdue } else { :booked }
    :landed(day) => :landed(day)
    :cancelled => :cancelled
  }

  Listed {
    id,
    date: flight.date,
    note: flight.note,
    stage,
    first_week: if stage is :booked { calendar.first_week_after(today, flight.date) } else { none },
    loads: flight.cargo.map((supply_id, quantity) => {
      supply = db.supply_on_record(supply_id)
      came =
        db.ledger.find(it => it.landed, (id, supply_id)).map(((_, entry)) => entry.change) else 0
      Load { supply_id, supply: supply.name, unit: supply.unit, booked: quantity, came }
    }),
  }
}

// What the forms for booking and for changing a flight begin with. Each has a line for every
// supply.
export query empty_plan(_: Staff, db: State, now: Now) -> Plan {
  Plan { date: db.date_at(now), note: "", cargo: for_every_supply(db, Map()) }
}

export query details(_: Staff, db: State, id: Text) -> Plan { plan_of(db, access.flight(db, id)) }

fn plan_of(db: State, flight: Flight) -> Plan {
  Plan { date: flight.date, note: flight.note, cargo: for_every_supply(db, flight.cargo) }
}

fn for_every_supply(db: State, cargo: Map<Text, Quantity>) -> List<Line> {
  db.supplies.all().keys().map(supply_id => Line { supply_id, quantity: cargo.get(supply_id) })
}

// The supplies that are on a flight, or would be, as they'd stand if it had this plan. With no `id`
// it's a new flight, and with no `plan` it's cancelled.
export query preview(_: Staff, db: State, now: Now, id: Text?, plan: Plan?) -> List<Outlook> {
  var proposed = copy db, affected = Set<Text>()
  if id is some(saved_id) {
    for supply_id, _ in access.flight(db, saved_id).cargo { affected.add(supply_id) }

    // allow(lost-edit): A preview saves nothing.
    proposed.flights.remove(saved_id)
  }

  if plan is some(entered) {
    flight = checked(db, entered)
    for supply_id, _ in flight.cargo { affected.add(supply_id) }
    proposed.flights.insert("proposed", flight)
  }

  today = db.date_at(now)
  supplies = db.supplies.all().to_list().filter(((supply_id, _)) => affected.has(supply_id))
  supplies.map(
    ((supply_id, supply)) => sheet.outlook(proposed, supply_id, supply, today, db.ship_due)
  )
}

export mutation book(_: Staff, edit db: State, edit tx: Tx, plan: Plan) -> Text {
  claim if succeeds {
    is_booked_as(db, result, plan) and changes_only(db, old db, result)
  }

  calendar.check_is_ahead(db.date_at(tx.now), plan.date, field: "date")
  id = tx.new_id()
  db.flights.insert(id, checked(db, plan))
  id
}

export mutation update(
  _: Staff,
  edit db: State,
  edit tx: Tx,
  id: Text,
  change: Edit<Plan>,
) -> Plan {
  claim if succeeds { changes_only(db, old db, id) }

  saved = access.flight(db, id)
  saved.check_is_booked()
  plan = change.over(plan_of(db, saved))

  // An overdue flight may keep its date, since one that was made up would have it count again.
  if plan.date != saved.date {
    calendar.check_is_ahead(db.date_at(tx.now), plan.date, field: "date")
  }

  edited = checked(db, plan)
  db.flights.put(id, edited)
  plan_of(db, edited)
}

export mutation cancel(_: Staff, edit db: State, edit tx: Tx, seen: Seen<Listed>) {
  claim if succeeds {
    db.flights.row(seen.value.id)?.status == :cancelled and changes_only(db, old db, seen.value.id)
  }

  flight = still_booked(db, seen, db.date_at(tx.now))
  db.flights.put(seen.value.id, Flight { ..flight, status: :cancelled })
}

// `hold` is what really came of each supply that was booked, which may be nothing.
export mutation land(_: Staff, edit db: State, edit tx: Tx, seen: Seen<Listed>, hold: List<Cargo>) {
  // Each supply on the flight gains just what was entered for it, and no other stock moves.
  claim if succeeds {
    (old db).flights.row(seen.value.id) is some(it)
      and it.status is :booked
      and db.flights.row(seen.value.id)?.status is some(:landed(_))
      and every supply_id: Text {
        if it.cargo.has(supply_id) {
          any cargo in hold {
            cargo.supply_id == supply_id
              and db.stock_of(supply_id) == (old db).stock_of(supply_id) + cargo.quantity
          }
        } else {
          db.stock_of(supply_id) == (old db).stock_of(supply_id)
        }
      }
  }

  (id, today) = (seen.value.id, db.date_at(tx.now))
  flight = still_booked(db, seen, today)
  came = Map.of(hold, cargo => (cargo.supply_id, cargo.quantity))
  if hold.size != flight.cargo.size or not flight.cargo.all((supply_id, _) => came.has(supply_id)) {
    fail calls.invalid("Enter what came of each supply on the flight, and of no other.")
  }

  for supply_id, _ in flight.cargo {
    invariant every other: Text {
      db.supplies.has(other) == (old db).supplies.has(other)
        and db.stock_of(other)
          == (old db).stock_of(other)
            + (if flight.cargo.has(other) and not _rest.has(other) {
              came.get(other) else 0
            } else {
              0
            })
    }

    if came[supply_id] == 0 { continue }
    db.restock(edit tx, supply_id, :landing(id), came[supply_id], "")
  }

  db.flights.put(id, Flight { ..flight, status: :landed(today) })
}

// Returns the flight that a planner is deciding on, if it's booked and is as they saw it.
fn still_booked(db: State, seen: Seen<Listed>, today: Date) -> Flight {
  flight = access.flight(db, seen.value.id)
  flight.check_is_booked()
  seen.check_unchanged(listed(db, seen.value.id, flight, today))
  flight
}

fn checked(db: State, plan: Plan) -> Flight {
  claim if succeeds {
    is_as_planned(result, plan) and every id, _ in result.cargo { db.supplies.has(id) }
  }

  var cargo = Map<Text, Quantity>()
  for i, line in plan.cargo {
    invariant is_cargo_of(cargo, plan.cargo[..i]) and every id, _ in cargo { db.supplies.has(id) }

    quantity = line.quantity else continue
    supply = access.supply(db, line.supply_id)
    if cargo.has(line.supply_id) { fail calls.invalid("{supply.name} is on the flight twice.") }
    cargo[line.supply_id] = quantity
  }

  if cargo.is_empty() {
    fail calls.invalid("Enter an amount for at least one supply.")
  }

  Flight { date: plan.date, note: plan.note, cargo }
}

spec fn is_booked_as(db: State, id: Str, plan: Plan) -> Bool {
  db.flights.row(id) is some(flight) and is_as_planned(flight, plan)
}

spec fn is_as_planned(flight: Flight, plan: Plan) -> Bool {
  flight.status is :booked
    and flight.date == plan.date
    and flight.note == plan.note
    and is_cargo_of(flight.cargo, plan.cargo)
}

spec fn is_cargo_of(cargo: Map<Text, Quantity>, lines: [Line]) -> Bool {
  every line in lines {
    line.quantity is none or cargo.get(line.supply_id) == line.quantity
  }
    and every id, _ in cargo {
      any line in lines { line.supply_id == id and line.quantity is not none }
    }
}

// Whether no other flight has changed since `was`, and nor has any stock.
spec fn changes_only(db: State, was: State, id: Str) -> Bool {
  db.flights.differs_only_at(was.flights, id) and identical(db.supplies, was.supplies)
}
