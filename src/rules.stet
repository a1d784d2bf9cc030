// The tests behind `State.rules` and `State.invariants`.
part of state

// Whether the person who is making the change may add this kind of entry to the ledger.
fn may_enter(before: State, tx: saved_state.Tx, entry: Entry) -> Bool {
  is_head = entry.department_id is some(id) and before.is_head(tx.user_id, id)
  match entry.cause {
    :draw => is_head
    :undo(_) => is_head or roles.is_planner(tx.role)
    :delivery | :count | :approval(_) | :landing(_) => roles.is_planner(tx.role)
  }
}

// Whether a department's entry is within its allowance, has just been approved, or exactly undoes a
// draw.
fn is_covered(before: State, after: State, today: Date, entry: Entry) -> Bool {
  Entry { supply_id, week, .. } = entry
  department_id = entry.department_id else return true
  if week != today.monday() { return false }

  match entry.cause {
    :approval(id) => before.requests.get(id) is some(request)
      and request.status is :waiting
      and after.requests.get(id)?.status == :approved
      and request.supply_id == supply_id
      and request.department_id == department_id
      and request.quantity == -entry.change
    :undo(id) => before.ledger.get(id) is some(draw)
      and draw.cause is :draw | :approval(_)
      and draw.supply_id == supply_id
      and draw.department_id == department_id
      and draw.week == week
      and draw.change == -entry.change
    else => entry.change < 0
      and after.drawn_in(supply_id, department_id, week)
        <= before.allowance(supply_id, department_id, today)
  }
}

fn may_change_request(before: State, tx: saved_state.Tx, was: Request?, now: Request?) -> Bool {
  request = now else return false
  is_head = before.is_head(tx.user_id, request.department_id)
  earlier =
    was else return is_head and request.author_id == tx.user_id and request.status is :waiting

  may_close = if request.status is :approved | :declined {
    roles.is_planner(tx.role)
  } else {
    is_head
  }

  may_close
    and earlier.status is :waiting
    and request == earlier.closed(request.status, tx.user_id, request.closing_id)
}

fn may_change_flight(was: Flight?, now: Flight?) -> Bool {
  flight = now else return false
  if was is some(earlier) { earlier.status is :booked } else { flight.status is :booked }
}

// Whether an entry that names a flight adds some of its cargo, in the change that lands it.
fn comes_with_landing(before: State, after: State, entry: Entry) -> Bool {
  :landing(id) = entry.cause else return true
  before.flights.get(id) is some(flight)
    and flight.status is :booked
    and flight.cargo.has(entry.supply_id)
    and after.flights.get(id)?.status is some(:landed(_))
    and entry.change > 0
}

// The ledger and old requests couldn't be listed if a supply or a department were lost.
fn stays_on_record(before: State, after: State) -> Bool {
  State { supplies, departments, removed_supplies, removed_departments, .. } = after
  supplies.all_changes(before.supplies, (id, _, _) => supplies.has(id) or removed_supplies.has(id))
    and departments.all_changes(before.departments, (id, _, _) => {
      departments.has(id) or removed_departments.has(id)
    })
    and removed_supplies.all_changes(before.removed_supplies, (_, _, now) => now is not none)
    and removed_departments.all_changes(before.removed_departments, (_, _, now) => now is not none)
}

// Otherwise the flight couldn't be landed.
fn cargo_is_on_sheet(before: State, after: State) -> Bool {
  State { flights, supplies, .. } = after
  flights.all_new_values(
    before.flights,
    it => it,
    flight => {
      flight.status is not :booked or flight.cargo.all((id, _) => supplies.has(id))
    },
  )
    and supplies.all_changes(before.supplies, (id, _, now) => {
      now is not none or flights.count_by(it => it.booked_supply, id) == 0
    })
}

fn stock_adds_up(before: State, after: State) -> Bool {
  after.ledger.totals_match(
    before.ledger,
    key: entry => entry.supply_id,
    amount: entry => entry.change,
    totals: after.supplies,
    totals_before: before.supplies,
    total: supply => supply.stock,
  )
}

fn draws_add_up(before: State, after: State) -> Bool {
  after.ledger.totals_match(
    before.ledger,
    key: entry => (entry.supply_id, entry.department_id else "", entry.week),
    amount: entry => if entry.department_id is none { 0 } else { entry.change },
    totals: after.drawn,
    totals_before: before.drawn,
    total: total => -total,
  )
}

fn approvals_add_up(before: State, after: State) -> Bool {
  after.ledger.totals_match(
    before.ledger,
    key: entry => if entry.cause is :approval(id) { id } else { "" },
    amount: entry => if entry.cause is :approval(_) { entry.change } else { 0 },
    totals: after.requests,
    totals_before: before.requests,
    total: request => if request.status is :approved { -request.quantity } else { 0 },
  )
}

// Whoever heads the department that owns one of these texts can read it.
fn State.is_reason_filed(self, id: Str) -> Bool {
  @reasons.get(id)?.owner == @requests.get(id)?.department_id
}

fn State.is_reply_filed(self, id: Str) -> Bool {
  @replies.get(id) is not some(reply) or @requests.get(id)?.department_id == reply.owner
}

fn texts_are_filed(before: State, after: State) -> Bool {
  after.reasons.all_changes(before.reasons, (id, _, _) => after.is_reason_filed(id))
    and after.replies.all_changes(before.replies, (id, _, _) => after.is_reply_filed(id))
    and after.requests.all_changes(before.requests, (id, was, now) => {
      if was is some(it) {
        now?.department_id == it.department_id
      } else {
        after.is_reason_filed(id)
      }
    })
}

// What the claims about queries take for granted. `State.invariants` proves that it always holds.
pub spec fn State.is_valid(self) -> Bool { @has_single_lines() and @has_filed_texts() }

spec fn State.has_single_lines(self) -> Bool {
  every id: Text {
    if @supplies.row(id) is some(supply) { rows.has_one_line_each(supply.needs) }
  }
}

spec fn State.has_filed_texts(self) -> Bool {
  every id: Text { @is_reason_filed(id) and @is_reply_filed(id) }
}

pub proof fn new_state_is_valid() { claim State {}.is_valid() }
