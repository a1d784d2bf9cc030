// The tests behind `State.invariants`.
part of state

// Otherwise the flight couldn't be landed.
fn cargo_is_on_sheet(before: State, after: State) -> Bool {
  State { flights, supplies, .. } = after
  flights.all_new_values(
    before.flights,
    it => it,
    flight => {
      flight.status is not :booked or flight.cargo.all((id, _) => supplies.has(id))
    },
  )
    and supplies.all_changes(before.supplies, (id, _, now) => {
      now is not none or flights.count_by(it => it.booked_supply, id) == 0
    })
}

fn stock_adds_up(before: State, after: State) -> Bool {
  after.ledger.totals_match(
    before.ledger,
    key: entry => entry.supply_id,
    amount: entry => entry.change,
    totals: after.supplies,
    totals_before: before.supplies,
    total: supply => supply.stock,
  )
}

fn draws_add_up(before: State, after: State) -> Bool {
  after.ledger.totals_match(
    before.ledger,
    key: entry => (entry.supply_id, entry.department_id else "", entry.week),
    amount: entry => if entry.department_id is none { 0 } else { entry.change },
    totals: after.drawn,
    totals_before: before.drawn,
    total: total => -total,
  )
}

fn approvals_add_up(before: State, after: State) -> Bool {
  after.ledger.totals_match(
    before.ledger,
    key: entry => if entry.cause is :approval(id) { id } else { "" },
    amount: entry => if entry.cause is :approval(_) { entry.change } else { 0 },
    totals: after.requests,
    totals_before: before.requests,
    total: request => if request.status is :approved { -request.quantity } else { 0 },
  )
}

// Whoever heads the department that owns one of these texts can read it.
fn State.is_reason_filed(self, id: Str) -> Bool {
  @reasons.get(id)?.owner == @requests.get(id)?.department_id
}

fn State.is_reply_filed(self, id: Str) -> Bool {
  @replies.get(id) is not some(reply) or @requests.get(id)?.department_id == reply.owner
}

fn texts_are_filed(before: State, after: State) -> Bool {
  after.reasons.all_changes(before.reasons, (id, _, _) => after.is_reason_filed(id))
    and after.replies.all_changes(before.replies, (id, _, _) => after.is_reply_filed(id))
    and after.requests.all_changes(before.requests, (id, was, now) => {
      if was is some(it) {
        now?.department_id == it.department_id
      } else {
        after.is_reason_filed(id)
      }
    })
}

// What the claims about queries take for granted. `State.invariants` proves that it always holds.
pub spec fn State.is_valid(self) -> Bool { @has_single_lines() and @has_filed_texts() }

spec fn State.has_single_lines(self) -> Bool {
  every id: Text {
    if @supplies.row(id) is some(supply) { rows.has_one_line_each(supply.needs) }
  }
}

spec fn State.has_filed_texts(self) -> Bool {
  every id: Text { @is_reason_filed(id) and @is_reply_filed(id) }
}

pub proof fn new_state_is_valid() { claim State {}.is_valid() }
