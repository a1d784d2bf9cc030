// The mine's departments, and who heads each. Only planners call these.
import calls { Edit }
import unicode
import server/backend { Staff, Tx }
import ./access
import ./rows { Department, Name }
import ./state { State }

pub data Details { name: Name, head_ids: List<Text> = [] }
pub data Listed { key id: Text, details: Details }

fn details_of(saved: Department) -> Details {
  Details { name: saved.name, head_ids: saved.head_ids }
}

export query list(_: Staff, db: State) -> List<Listed> {
  db.departments.all().map(row => Listed { id: row.key(), details: details_of(row.value()) })
}

export mutation add(_: Staff, edit db: State, edit tx: Tx, details: Details) -> Text {
  id = tx.new_id()
  db.departments.insert(id, checked(db, id, details))
  id
}

export mutation update(_: Staff, edit db: State, id: Text, change: Edit<Details>) -> Details {
  department = checked(db, id, change.over(details_of(access.department(db, id))))
  db.departments.put(id, department)
  details_of(department)
}

export mutation remove(_: Staff, edit db: State, id: Text) {
  department = access.department(db, id)
  if db.supplies.all().values().first_where(it => it.position_of(id) is not none) is some(supply) {
    fail calls.invalid("{department.name} still uses {supply.name}. Set that use to 0 first.")
  }

  if db.requests.all_by(it => it.waiting).values().any(request => request.department_id == id) {
    fail calls.invalid("A request from {department.name} is waiting. Answer that first.")
  }

  db.departments.remove(id)
  db.removed_departments.put(id, department)
}

fn checked(db: State, id: Str, details: Details) -> Department {
  for row in db.departments.all() {
    if row.key() != id and unicode.name_key(row.value().name) == unicode.name_key(details.name) {
      fail calls.invalid("There's already a department with that name.", field: "name")
    }
  }

  // Someone whose invitation has been withdrawn is no longer anybody, so they're dropped.
  Department { name: details.name, head_ids: details.head_ids.filter(head => db.names.has(head)) }
}
