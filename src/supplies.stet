// The supplies, each department's use of them, and their stock. Only planners call these.
import calls { Edit, Seen }
import unicode
import server/backend { Staff, Tx }
import ./access
import ./rationing { Units, WeeklyUse }
import ./rows { Name, Need, Note, Quantity, Supply }
import ./state { State }

// `needs` has a line for every department, with zeros for those that don't use the supply.
pub data Details { name: Name, unit: Name, needs: List<Need> }

fn details_of(db: State, supply: Supply) -> Details {
  Details { name: supply.name, unit: supply.unit, needs: for_every_department(db, supply.needs) }
}

fn for_every_department(db: State, needs: [Need]) -> List<Need> {
  db.departments.all().keys().map(id => Need {
    department_id: id,
    weekly: needs.first_where(need => need.department_id == id)?.weekly
      else WeeklyUse { essential: 0, normal: 0 },
  })
}

// What a new supply's form begins with.
export query no_needs(_: Staff, db: State) -> List<Need> { for_every_department(db, []) }

export query details(_: Staff, db: State, id: Text) -> Details {
  details_of(db, access.supply(db, id))
}

export mutation add(_: Staff, edit db: State, edit tx: Tx, entered: Details, stock: Units) -> Text {
  id = tx.new_id()
  db.supplies.insert(id, checked(db, id, entered))
  db.restock(edit tx, id, :count, stock, "Opening stock")
  id
}

export mutation update(_: Staff, edit db: State, id: Text, change: Edit<Details>) -> Details {
  saved = access.supply(db, id)
  edited = Supply { ..checked(db, id, change.over(details_of(db, saved))), stock: saved.stock }
  db.supplies.put(id, edited)
  details_of(db, edited)
}

fn checked(db: State, id: Str, entered: Details) -> Supply {
  for row in db.supplies.all() {
    if row.key() != id and unicode.name_key(row.value().name) == unicode.name_key(entered.name) {
      fail calls.invalid("There's already a supply with that name.", field: "name")
    }
  }

  for need in entered.needs { _ = access.department(db, need.department_id) }
  needs = for_every_department(db, entered.needs).filter(need => need.weekly.normal > 0)
  Supply { name: entered.name, unit: entered.unit, needs }
}

export mutation receive(
  _: Staff,
  edit db: State,
  edit tx: Tx,
  id: Text,
  quantity: Quantity,
  note: Note,
) {
  claim succeeds == (old db).can_move(id, quantity)
  claim if succeeds { db.has_moved(old db, id, quantity) }

  db.restock(edit tx, id, :delivery, quantity, note)
}

// A count is refused if the stock has moved since the planner saw it, since it would wipe that out.
export mutation recount(
  _: Staff,
  edit db: State,
  edit tx: Tx,
  id: Text,
  seen_stock: Seen<Int>,
  counted: Units,
  note: Note,
) {
  claim if succeeds { seen_stock.value == (old db).stock_of(id) }
  claim if succeeds { db.has_moved(old db, id, counted - (old db).stock_of(id)) }

  stock = access.supply(db, id).stock
  seen_stock.check_unchanged(stock)
  db.restock(edit tx, id, :count, counted - stock, note)
}

// Whatever is left in stock is written off.
export mutation remove(_: Staff, edit db: State, edit tx: Tx, id: Text, seen_stock: Seen<Int>) {
  supply = access.supply(db, id)
  seen_stock.check_unchanged(supply.stock)
  if db.requests.all_by(it => it.waiting).values().any(request => request.supply_id == id) {
    fail calls.invalid("A request for {supply.name} is waiting. Answer that first.")
  }

  if db.flights.count_by(it => it.booked_supply, id) > 0 {
    fail calls.invalid("{supply.name} is on a booked flight. Land, change or cancel that first.")
  }

  db.restock(edit tx, id, :count, -supply.stock, "Removed from the sheet")
  db.supplies.remove(id)
  db.removed_supplies.put(id, supply)
}
