// What heads take from the store.
import calls
import server/backend { Tx, User }
import ./access
import ./rows { Quantity }
import ./state { State }

export mutation record(
  _: User,
  edit db: State,
  edit tx: Tx,
  supply_id: Text,
  department_id: Text,
  quantity: Quantity,
) {
  // A head can draw all that the sheet says is left, and no more.
  spec today = (old db).date_at((old tx).now)
  claim succeeds
    == (access.may_draw(old db, (old tx).user_id, supply_id, department_id)
      and quantity <= (old db).left_to_draw(supply_id, department_id, today))
  claim if succeeds {
    db.has_issued(old db, supply_id, department_id, today.monday(), quantity)
  }

  supply = access.supply_to_draw(db, tx.user_id, supply_id, department_id)
  left = db.left_to_draw(supply_id, department_id, db.date_at(tx.now))
  if quantity > left {
    fail calls.invalid(
      "This week's allowance has {supply.amount(left)} left. More takes the planner's approval."
    )
  }

  db.issue(edit tx, supply_id, department_id, :draw, quantity)
}

// Puts back a draw that was recorded by mistake. The ledger keeps both entries.
export mutation undo(_: User, edit db: State, edit tx: Tx, id: Text) {
  spec week = (old db).week_at((old tx).now)
  spec mistake = (old db).ledger.row(id)
  claim succeeds
    == (mistake is some(it)
      and access.undo_refusal(old db, (old tx).user_id, (old tx).role, week, id, it) is none
      and (old db).can_move(it.supply_id, -it.change))
  claim if succeeds and mistake is some(it) {
    db.has_issued(old db, it.supply_id, it.department_id else "", week, it.change)
  }

  entry = db.ledger.get(id) else fail calls.not_found("That isn't in the ledger.")
  if access.undo_refusal(db, tx.user_id, tx.role, db.week_at(tx.now), id, entry) is some(reason) {
    fail calls.forbidden(reason)
  }

  department_id = entry.department_id else panic("a draw has a department")
  db.issue(edit tx, entry.supply_id, department_id, :undo(id), entry.change)
}
