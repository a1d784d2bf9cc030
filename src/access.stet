// Who may see and do what. An export that takes `Staff` is for planners alone. The others get their
// rows from these functions, and don't test the user themselves.
import calls
import ./rows { Department, Supply }
import ./state { State }

pub fn department(db: State, id: Str) -> Department {
  db.departments.get(id) else fail calls.not_found("That department isn't on the sheet.")
}

pub fn supply(db: State, id: Str) -> Supply {
  db.supplies.get(id) else fail calls.not_found("That supply isn't on the sheet.")
}

pub fn check_is_head(db: State, user_id: Str, department_id: Str) {
  name = department(db, department_id).name
  if not db.is_head(user_id, department_id) {
    fail calls.forbidden("Only a head of {name} can draw for it.")
  }
}
