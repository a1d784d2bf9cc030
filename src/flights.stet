// Flights that bring supplies before the ship does. Everyone sees them, and planners do the rest.
import calls
import time { Date }
import server/backend { Now, Staff, Tx, User }
import ./access
import ./calendar
import ./rows { Flight, Note, Quantity }
import ./state { State }

// A line of the form for a flight. `quantity` is none for a supply that isn't on it.
pub data Line { key supply_id: Text, quantity: Quantity? }
pub data Plan { date: Date, note: Note, cargo: List<Line> }

pub data Load { key supply_id: Text, supply: Text, unit: Text, booked: Int }
pub type Stage = booked | overdue
pub data Listed { key id: Text, date: Date, note: Text, stage: Stage, loads: List<Load> }

// The flights that are still expected, with the soonest first. A supply's id narrows them to its
// own.
export query booked(_: User, db: State, now: Now, supply_id: Text?) -> List<Listed> {
  today = db.date_at(now)
  found = if supply_id is some(id) {
    db.flights.all_with_key(it => it.booked_supply, id).to_list()
  } else {
    db.flights.all_by(it => it.booked_date).to_list()
  }

  found.map(((id, flight)) => listed(db, id, flight, today)).sorted_by(it => it.date)
}

fn listed(db: State, id: Str, flight: Flight, today: Date) -> Listed {
  Listed {
    id,
    date: flight.date,
    note: flight.note,
    stage: if flight.is_overdue(today) { :overdue } else { :booked },
    loads: flight.cargo.map((supply_id, quantity) => {
      supply = db.supply_on_record(supply_id)
      Load { supply_id, supply: supply.name, unit: supply.unit, booked: quantity }
    }),
  }
}

export mutation book(_: Staff, edit db: State, edit tx: Tx, plan: Plan) -> Text {
  calendar.check_is_ahead(db.date_at(tx.now), plan.date, field: "date")
  id = tx.new_id()
  db.flights.insert(id, checked(db, plan))
  id
}

fn checked(db: State, plan: Plan) -> Flight {
  var cargo = Map<Text, Quantity>()
  for line in plan.cargo {
    quantity = line.quantity else continue
    supply = access.supply(db, line.supply_id)
    if cargo.has(line.supply_id) { fail calls.invalid("{supply.name} is on the flight twice.") }
    cargo[line.supply_id] = quantity
  }

  if cargo.is_empty() {
    fail calls.invalid("Enter an amount for at least one supply.")
  }

  Flight { date: plan.date, note: plan.note, cargo }
}
