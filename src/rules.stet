// The test behind each of `State.rules`, in the same order.
part of state

// ## People and the plan

fn may_rename(tx: saved_state.Tx, member_id: Str) -> Bool {
  member_id == tx.user_id or roles.is_planner(tx.role)
}

fn may_change_plan(before: State, after: State, tx: saved_state.Tx) -> Bool {
  roles.is_planner(tx.role) or has_same_plan(before, after)
}

fn has_same_plan(before: State, after: State) -> Bool {
  after.departments.all_changes(before.departments, (_, _, _) => false)
    and after.forecasts.all_changes(before.forecasts, (_, _, _) => false)
    and after.flights.all_changes(before.flights, (_, _, _) => false)
    and after.supplies.all_changes(
      before.supplies,
      (_, was, now) => rows.same_but_for_stock(was, now),
    )
    and after.removed_departments.all_changes(before.removed_departments, (_, _, _) => false)
    and after.removed_supplies.all_changes(before.removed_supplies, (_, _, _) => false)
    and after.time_zone == before.time_zone
    and after.ship_due == before.ship_due
}

// The ledger and old requests couldn't be listed if a supply or a department were lost.
fn stays_on_record(before: State, after: State) -> Bool {
  State { supplies, departments, removed_supplies, removed_departments, .. } = after
  supplies.all_changes(before.supplies, (id, _, _) => supplies.has(id) or removed_supplies.has(id))
    and departments.all_changes(before.departments, (id, _, _) => {
      departments.has(id) or removed_departments.has(id)
    })
    and removed_supplies.all_changes(before.removed_supplies, (_, _, now) => now is not none)
    and removed_departments.all_changes(before.removed_departments, (_, _, now) => now is not none)
}

// ## The ledger

fn is_new_and_own(tx: saved_state.Tx, was: Entry?, now: Entry?) -> Bool {
  was is none and now?.author_id == tx.user_id
}

// Whether the person who is making the change may add this kind of entry to the ledger.
fn may_enter(before: State, tx: saved_state.Tx, entry: Entry) -> Bool {
  is_head = entry.department_id is some(id) and before.is_head(tx.user_id, id)
  match entry.cause {
    :draw => is_head
    :undo(_) => is_head or roles.is_planner(tx.role)
    :delivery | :count | :approval(_) | :landing(_) => roles.is_planner(tx.role)
  }
}

// Whether a department's entry is within its allowance, has just been approved, or exactly undoes a
// draw.
fn is_covered(before: State, after: State, today: Date, entry: Entry) -> Bool {
  Entry { supply_id, week, .. } = entry
  department_id = entry.department_id else return true
  if week != today.monday() { return false }

  match entry.cause {
    :approval(id) => before.requests.get(id) is some(request)
      and request.status is :waiting
      and after.requests.get(id)?.status == :approved
      and request.supply_id == supply_id
      and request.department_id == department_id
      and request.quantity == -entry.change
    :undo(id) => before.ledger.get(id) is some(draw)
      and draw.cause is :draw | :approval(_)
      and draw.supply_id == supply_id
      and draw.department_id == department_id
      and draw.week == week
      and draw.change == -entry.change
    else => entry.change < 0
      and after.drawn_in(supply_id, department_id, week)
        <= before.allowance(supply_id, department_id, today)
  }
}

// `today` is the date at `now` in the zone that the mine had before.
fn keeps_a_drawn_week(before: State, after: State, today: Date, now: Moment) -> Bool {
  after.time_zone == before.time_zone
    or after.week_at(now) >= today.monday()
    or not after.has_draw_in(today.monday())
}

fn undoes_nothing_counted(after: State, entry: Entry) -> Bool {
  entry.cause is not :undo(id) or not after.is_counted_since(entry.supply_id, id)
}

// ## Flights

fn may_change_flight(was: Flight?, now: Flight?) -> Bool {
  flight = now else return false
  if was is some(earlier) { earlier.status is :booked } else { flight.status is :booked }
}

// Whether an entry that names a flight adds some of its cargo, in the change that lands it.
fn comes_with_landing(before: State, after: State, entry: Entry) -> Bool {
  :landing(id) = entry.cause else return true
  before.flights.get(id) is some(flight)
    and flight.status is :booked
    and flight.cargo.has(entry.supply_id)
    and after.flights.get(id)?.status is some(:landed(_))
    and entry.change > 0
}

// ## Requests

fn may_change_request(before: State, tx: saved_state.Tx, was: Request?, now: Request?) -> Bool {
  request = now else return false
  is_head = before.is_head(tx.user_id, request.department_id)
  earlier =
    was else return is_head and request.author_id == tx.user_id and request.status is :waiting

  may_close = if request.status is :approved | :declined {
    roles.is_planner(tx.role)
  } else {
    is_head
  }

  may_close
    and earlier.status is :waiting
    and request == earlier.closed(request.status, tx.user_id, request.closing_id)
}

// `may_change_request` then says who wrote it: the head who asked.
fn comes_with_request(before: State, after: State, id: Str, was: Private<Text>?) -> Bool {
  was is none and not before.requests.has(id) and after.requests.has(id)
}

// `may_change_request` then says who wrote it: the planner who declined.
fn comes_with_refusal(before: State, after: State, id: Str, was: Private<Text>?) -> Bool {
  was is none
    and before.requests.get(id)?.status == :waiting
    and after.requests.get(id)?.status == :declined
}
