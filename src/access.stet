// Who may see and do what. An export that takes `Staff` is for planners alone. The others get their
// rows from these functions, and don't test the user themselves.
import calls
import time { Date }
import server/backend { User }
import server/private_rows { Private }
import ./roles
import ./rows { Department, Entry, Flight, Request, Supply }
import ./state { State }

pub fn department(db: State, id: Str) -> Department {
  db.departments.get(id) else fail calls.not_found("That department isn't on the sheet.")
}

pub fn supply(db: State, id: Str) -> Supply {
  db.supplies.get(id) else fail calls.not_found("That supply isn't on the sheet.")
}

pub fn flight(db: State, id: Str) -> Flight {
  db.flights.get(id) else fail calls.not_found("There's no such flight.")
}

pub spec fn may_draw(db: State, user_id: Str, supply_id: Str, department_id: Str) -> Bool {
  db.is_head(user_id, department_id)
    and db.ship_due is not none
    and db.supplies.row(supply_id) is some(saved)
    and any need in saved.needs { need.department_id == department_id }
}

// Returns the supply if this user may draw it, or ask for it, for this department.
pub fn supply_to_draw(db: State, user_id: Str, supply_id: Str, department_id: Str) -> Supply {
  claim succeeds == may_draw(db, user_id, supply_id, department_id)

  name = department(db, department_id).name
  if not db.is_head(user_id, department_id) {
    fail calls.forbidden("Only a head of {name} can draw for it.")
  }

  found = supply(db, supply_id)
  if found.position_of(department_id) is none {
    fail calls.forbidden("{name} has no weekly use of {found.name}. Ask the planner to enter one.")
  }

  if db.ship_due is none {
    fail calls.invalid("Nothing can be drawn until the ship has a date.")
  }

  found
}

pub fn request(db: State, id: Str) -> Request {
  db.requests.get(id) else fail calls.not_found("There's no such request.")
}

pub fn own_request(db: State, user_id: Str, id: Str) -> Request {
  found = request(db, id)
  if not db.is_head(user_id, found.department_id) {
    fail calls.not_found("There's no such request.")
  }

  found
}

// A request's reason and reply belong to its department. Only its heads and the planners get them.
pub fn private_text(db: State, user: User, stored: Private<Text>) -> Text? {
  claim (result is not none)
    == (user.role >= roles.Role.planner.rank() or db.is_head(user.id, stored.owner))

  if not roles.is_planner(user.role) and not db.is_head(user.id, stored.owner) { return none }
  copy try stored.read(private_rows.read_as(stored.owner))
}

// Returns why this user may not undo an entry during `week`, or none if they may. The ledger asks
// this too, so the page offers only what the server would allow.
pub fn undo_refusal(
  db: State,
  user_id: Str,
  rank: Int,
  week: Date,
  id: Str,
  entry: Entry,
) -> Text? {
  claim (result is none)
    == (entry.cause is :draw | :approval(_)
      and (rank >= roles.Role.planner.rank()
        or (entry.department_id is some(owner) and db.is_head(user_id, owner)))
      and entry.week == week
      and not db.is_undone(id)
      and not db.is_counted_since(entry.supply_id, id))

  if entry.cause is not :draw | :approval(_) { return "Only a draw can be undone." }
  if not roles.is_planner(rank) and not db.is_head(user_id, entry.department_id else "") {
    return "Only its department's head or a planner can undo a draw."
  }

  if db.is_undone(id) { return "That draw has already been undone." }
  if entry.week != week {
    return "That week is closed. Ask the planner to count the stock."
  }

  // The count has already found whatever wasn't taken, so putting it back would add it twice.
  if db.is_counted_since(entry.supply_id, id) {
    return "The stock has been counted since that draw."
  }

  none
}
