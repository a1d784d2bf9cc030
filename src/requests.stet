// A head asks for a draw that would go over their allowance, and a planner answers.
import calls { Seen }
import time { Date }
import server/backend { Now, Staff, Tx, User }
import server/private_rows { Private }
import ./access
import ./account
import ./calendar { Deadline }
import ./rationing
import ./roles
import ./rows { Note, Quantity, Reason, Request, Status }
import ./state { State }

// What approving would do. The two `allowed` figures are the whole mine's, for a week.
pub data Effect {
  over_by: Int,
  allowed_now: Int,
  allowed_after: Int,
  to_fly_in_now: Int,
  to_fly_in_after: Int,
  needed_by_after: Deadline?,
}

// All that a planner's decision depends on. `effect` is none unless the request can be approved.
pub data Decision { id: Text, effect: Effect? }

pub data Listed {
  key id: Text,
  supply_id: Text,
  department_id: Text,
  department: Text,
  supply: Text,
  amount: Text,
  author: Text,
  day: Date,
  reason: Text,
  reply: Text,
  status: Status,
  closed_by: Text,
  effect: Effect?,
  is_mine: Bool,
}

const max_closed_listed = 100

// The oldest comes first, since it has waited longest.
export query waiting(user: User, db: State, now: Now) -> List<Listed> {
  claim if succeeds and db.is_valid() {
    every shown in result { may_read(db, user, shown.id) }
  }

  found = db.requests.all_by(it => it.waiting).keys().sorted()
  found.filter_map(id => listed(db, user, id, db.date_at(now)))
}

// The one that was closed last comes first, however long it had waited.
export query closed(user: User, db: State, now: Now) -> List<Listed> {
  claim if succeeds and db.is_valid() {
    every shown in result { may_read(db, user, shown.id) }
  }

  today = db.date_at(now)
  var newest = List<Listed>()
  for row in db.requests.all_by(it => it.closed).reversed() {
    if newest.size == max_closed_listed { break }
    if listed(db, user, row.key(), today) is some(request) { newest.push(request) }
  }

  newest
}

spec fn may_read(db: State, user: User, id: Str) -> Bool {
  db.requests.row(id) is some(request)
    and (user.role >= roles.Role.planner.rank() or db.is_head(user.id, request.department_id))
}

// Returns none if the request isn't for this user's eyes.
fn listed(db: State, user: User, id: Str, today: Date) -> Listed? {
  claim if db.is_valid() { (result is not none) == may_read(db, user, id) }
  claim if result is some(shown) { shown.id == id }

  request = try db.requests.get(id)
  reason = try access.private_text(db, user, try db.reasons.get(id))
  reply = if db.replies.get(id) is some(stored) {
    access.private_text(db, user, stored)
  } else {
    none
  }

  supply = db.supply_on_record(request.supply_id)
  Listed {
    id,
    supply_id: request.supply_id,
    department_id: request.department_id,
    department: db.department_name(request.department_id),
    supply: supply.name,
    amount: supply.amount(request.quantity),
    author: account.name_of(db, request.author_id),
    day: db.date_at(request.at),
    reason,
    reply: reply else "",
    status: request.status,
    closed_by: account.name_of(db, request.closer_id else ""),
    effect: effect_of(db, request, today),
    is_mine: db.is_head(user.id, request.department_id),
  }
}

fn effect_of(db: State, request: Request, today: Date) -> Effect? {
  Request { supply_id, department_id, quantity, status, .. } = request
  (supply, due) = (try db.supplies.get(supply_id), try db.ship_due)
  if status is not :waiting or quantity > supply.stock { return none }

  var situation = db.situation(supply_id, supply, today, due)
  before = rationing.divide(situation)
  situation.stock -= quantity
  if supply.position_of(department_id) is some(i) { situation.demands[i].drawn += quantity }
  after = rationing.divide(situation)
  Effect {
    over_by: max(0, quantity - db.left_to_draw(supply_id, department_id, today)),
    allowed_now: before.allowances.sum(),
    allowed_after: after.allowances.sum(),
    to_fly_in_now: before.to_fly_in,
    to_fly_in_after: after.to_fly_in,
    needed_by_after: after.first_short_week.map(week => calendar.deadline(today, week)),
  }
}

export mutation ask(
  _: User,
  edit db: State,
  edit tx: Tx,
  supply_id: Text,
  department_id: Text,
  quantity: Quantity,
  reason: Reason,
) -> Text {
  // A head can ask for anything between what's left of the allowance and what's in stock.
  spec was = old db
  spec left = was.left_to_draw(supply_id, department_id, was.date_at((old tx).now))
  claim succeeds
    == (access.may_draw(was, (old tx).user_id, supply_id, department_id)
      and left < quantity <= was.stock_of(supply_id)
      and was.requests.rows_with(it => it.waiting, (supply_id, department_id)).size() == 0)
  claim if succeeds {
    db.requests.row(result) is some(saved)
      and (saved.supply_id, saved.department_id, saved.quantity)
        == (supply_id, department_id, quantity)
      and db.reasons.row(result) == Private<Text>(department_id, reason)
  }

  access.supply_to_draw(db, tx.user_id, supply_id, department_id).check_has(quantity)
  if quantity <= db.left_to_draw(supply_id, department_id, db.date_at(tx.now)) {
    fail calls.invalid("That's within this week's allowance, so you can just draw it.")
  }

  if db.requests.count_by(it => it.waiting, (supply_id, department_id)) > 0 {
    fail calls.invalid("A request for this is already waiting. To change it, withdraw it first.")
  }

  id = tx.new_id()
  db.requests.insert(id, Request {
    supply_id,
    department_id,
    quantity,
    author_id: tx.user_id,
    at: tx.now,
  })

  db.reasons.insert(id, Private<Text>(department_id, reason))
  id
}

export mutation withdraw(_: User, edit db: State, edit tx: Tx, id: Text) {
  request = access.own_request(db, tx.user_id, id)
  request.check_is_waiting()
  close(edit db, edit tx, id, request, :withdrawn)
}

// Approving records the draw, so that stock which has been promised is never shared out again.
export mutation approve(_: Staff, edit db: State, edit tx: Tx, seen: Seen<Decision>) {
  // A request that's waiting can be approved if the store has it, and its cost is as it was shown.
  spec today = (old db).date_at((old tx).now)
  spec asked = (old db).requests.row(seen.value.id)
  claim succeeds
    == (asked is some(it)
      and it.status is :waiting
      and it.quantity <= (old db).stock_of(it.supply_id)
      and seen.value.effect == effect_of(old db, it, today))
  claim if succeeds and asked is some(it) {
    db.has_issued(old db, it.supply_id, it.department_id, today.monday(), it.quantity)
  }

  id = seen.value.id
  request = access.request(db, id)
  request.check_is_waiting()
  seen.check_unchanged(Decision { id, effect: effect_of(db, request, db.date_at(tx.now)) })

  Request { supply_id, department_id, quantity, .. } = request
  db.issue(edit tx, supply_id, department_id, :approval(id), quantity)
  close(edit db, edit tx, id, request, :approved)
}

export mutation decline(_: Staff, edit db: State, edit tx: Tx, id: Text, reply: Note) {
  request = access.request(db, id)
  request.check_is_waiting()
  close(edit db, edit tx, id, request, :declined)
  db.replies.insert(id, Private<Text>(request.department_id, reply))
}

fn close(edit db: State, edit tx: Tx, id: Str, request: Request, status: Status) {
  closing_id = tx.new_id()
  db.requests.put(id, request.closed(status, tx.user_id, closing_id))
}
