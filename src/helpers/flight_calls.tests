// What a scene's planner does to flights.
import calls { Edit, ExportCall, Seen }
import server/scenarios { TestClient }
import ../flights { Line, Plan }
import ../rationing { Units }
import ../rows { Note, Quantity }
import ../ship { Cargo }
import ./dates { on }
import ./mine { Mine }

pub fn plan(date: Str, cargo: [(Text, Quantity)], note: Note = "") -> Plan {
  Plan {
    date: on(date),
    note,
    cargo: cargo.map(((supply_id, quantity)) => Line { supply_id, quantity }),
  }
}

// Returns the flight's id.
pub fn book(planner: TestClient, date: Str, cargo: [(Text, Quantity)], note: Note = "") -> Text {
  planner.send(Server.flights.book(plan(date, cargo, note)))
}

pub fn book_diesel(mine: Mine, date: Str, quantity: Quantity, note: Note = "") -> Text {
  book(mine.planner, date, [(mine.diesel, quantity)], note)
}

// The calls that change, cancel or land a flight, as the planner sees it now.
pub fn change(mine: Mine, id: Str, wanted: Plan) -> ExportCall<Plan> {
  Server.flights.update(id, Edit.of(mine.planner.send(Server.flights.details(id)), wanted))
}

pub fn cancellation(mine: Mine, id: Str) -> ExportCall<()> {
  Server.flights.cancel(Seen.of(mine.planner.send(Server.flights.one(id))))
}

pub fn landing(mine: Mine, id: Str, came: [(Text, Units)]) -> ExportCall<()> {
  hold = came.map(((supply_id, quantity)) => Cargo { supply_id, quantity })
  Server.flights.land(Seen.of(mine.planner.send(Server.flights.one(id))), hold)
}
