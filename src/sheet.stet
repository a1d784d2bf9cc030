// The rationing sheet: each supply, and how it's divided this week.
import fields
import time { Date }
import server/backend { Now, Staff, User }
import ./access
import ./calendar { Deadline }
import ./rationing { Ration }
import ./rows { Supply }
import ./state { State }

// One department's line under a supply.
pub data Share {
  key department_id: Text,
  department: Text,
  essential: Int,
  normal: Int,
  allowance: Int,
  drawn: Int,
  left: Int,
}

pub Share is fields.Fields

// These are in order of urgency. A supply is `unplanned` until it has a use, and the ship a date.
// It's `short` if some must be flown in, and `awaiting_ship` if today's ship will make up the lack.
// It `relies_on_flight` if some would have to be flown in, but for the flights that are booked.
pub type Standing =
  | short
  | relies_on_flight
  | awaiting_ship
  | essentials_only
  | rationed
  | plenty
  | unplanned

// How many whole weeks the stock covers, counting this one. It's none at a rate of nothing.
pub data Runway { at_normal: Int?, at_allowance: Int?, at_essential: Int? }

// `essential`, `normal` and `allowed` are the whole mine's, for a week. `to_arrange` is the part of
// `to_fly_in` that landing this week's flights wouldn't make up, so it's what a planner should
// book.
pub data Outlook {
  key id: Text,
  name: Text,
  unit: Text,
  stock: Int,
  essential: Int,
  normal: Int,
  allowed: Int,
  to_fly_in: Int,
  needed_by: Deadline?,
  to_arrange: Int,
  standing: Standing,
  runway: Runway,
  shares: List<Share>,
}

pub Outlook is fields.Fields

pub data DepartmentName { key id: Text, name: Text, is_mine: Bool }

export query departments(user: User, db: State) -> List<DepartmentName> {
  db.departments.all().keys().map(id => DepartmentName {
    id,
    name: db.department_name(id),
    is_mine: db.is_head(user.id, id),
  })
}

export query all(_: User, db: State, now: Now) -> List<Outlook> {
  claim succeeds
  claim if succeeds and db.is_valid() {
    every shown in result { is_true_to(db, db.date_at(now), shown) }
  }

  claim every id: Text {
    if succeeds and db.supplies.row(id) is not none {
      any shown in result { shown.id == id }
    }
  }

  outlooks(db, db.date_at(now), db.ship_due)
}

// The sheet as it would be if the ship's date were moved.
export query if_ship_due(_: Staff, db: State, now: Now, due: Date) -> List<Outlook> {
  outlooks(db, db.date_at(now), due)
}

export query one(_: User, db: State, now: Now, id: Text) -> Outlook {
  claim succeeds == (db.supplies.row(id) is not none)
  claim if succeeds and db.is_valid() {
    result.id == id and is_true_to(db, db.date_at(now), result)
  }

  outlook(db, id, access.supply(db, id), db.date_at(now), db.ship_due)
}

// Whether a supply's figures are the saved ones, it's called short, plentiful or reliant on a
// flight just when it is, and each department is shown just what the server would let it draw.
spec fn is_true_to(db: State, today: Date, shown: Outlook) -> Bool {
  supply = db.supplies.row(shown.id) else return false
  ration: Ration? = if db.ship_due is some(due) {
    db.ration(shown.id, supply, today, due)
  } else {
    none
  }

  to_fly_in = ration?.to_fly_in else 0
  needed_by: Deadline? = if ration?.first_short_week is some(week) {
    calendar.deadline(today, week)
  } else {
    none
  }

  shown.stock == supply.stock
    and shown.to_fly_in == to_fly_in
    and shown.needed_by == needed_by
    and (if needed_by is some(:now) and db.ship_due is some(due) {
      rationing.is_shortfall_once_landed(
        shown.to_arrange,
        supply.stock,
        db.demands(shown.id, supply, today),
        calendar.horizon(today, due).weeks,
        db.arrivals(shown.id, today),
      )
    } else {
      shown.to_arrange == to_fly_in
    })
    and (shown.standing is :short) == (to_fly_in > 0)
    and (shown.standing is :relies_on_flight) == (ration?.relies_on_flight == true)
    and (shown.standing is :plenty) == lasts_at_normal_use(db, shown.id, supply, today)
    and shown.shares.size == supply.needs.size
    and every i, share in shown.shares {
      share.department_id == supply.needs[i].department_id
        and share.essential == supply.needs[i].weekly.essential
        and share.normal == supply.needs[i].weekly.normal
        and share.allowance == db.allowance(shown.id, share.department_id, today)
        and share.drawn == db.drawn_in(shown.id, share.department_id, today.monday())
        and share.left == db.left_to_draw(shown.id, share.department_id, today)
    }
}

// Whether the supply is in use, and would last until a ship that's still expected with no
// rationing.
spec fn lasts_at_normal_use(db: State, id: Str, supply: Supply, today: Date) -> Bool {
  due = db.ship_due else return false
  weeks = calendar.horizon(today, due).weeks
  everything =
    db.demands(id, supply, today).sum(it => rationing.still_to_draw(it, it.weekly.normal, weeks))
  not supply.needs.is_empty()
    and today.day_number() <= due.day_number()
    and everything <= supply.stock
}

fn outlooks(db: State, today: Date, due: Date?) -> List<Outlook> {
  db.supplies.all().to_list().map(((id, supply)) => outlook(db, id, supply, today, due))
}

fn shares_of(db: State, id: Str, supply: Supply, today: Date, ration: Ration?) -> List<Share> {
  claim result.size == supply.needs.size
  claim every i, need in supply.needs {
    result[i].department_id == need.department_id
      and result[i].essential == need.weekly.essential
      and result[i].normal == need.weekly.normal
      and result[i].allowance == (if ration is some(it) { it.allowances[i] } else { 0 })
      and result[i].drawn == db.drawn_in(id, need.department_id, today.monday())
      and result[i].left == max(0, result[i].allowance - result[i].drawn)
  }

  var shares = List<Share>()
  for i, need in supply.needs {
    allowance = ration.map(it => it.allowances[i]) else 0
    drawn = db.drawn_in(id, need.department_id, today.monday())
    shares.push(Share {
      department_id: need.department_id,
      department: db.department_name(need.department_id),
      essential: need.weekly.essential,
      normal: need.weekly.normal,
      allowance,
      drawn,
      left: max(0, allowance - drawn),
    })
  }

  shares
}

pub fn outlook(db: State, id: Str, supply: Supply, today: Date, due: Date?) -> Outlook {
  claim result.id == id
  claim if db.is_valid() and identical(db.supplies.row(id), some(supply)) and due == db.ship_due {
    is_true_to(db, today, result)
  }

  situation = due.map(date => db.situation(id, supply, today, date))
  ration = situation.map(it => rationing.divide(it))
  shares = shares_of(db, id, supply, today, ration)
  is_overdue = situation?.horizon.is_overdue else false
  to_fly_in = ration?.to_fly_in else 0
  needed_by = ration?.first_short_week.map(week => calendar.deadline(today, week))
  to_arrange = if needed_by is some(:now) and situation is some(it) {
    rationing.to_arrange(it)
  } else {
    to_fly_in
  }

  Outlook {
    id,
    name: supply.name,
    unit: supply.unit,
    stock: supply.stock,
    essential: shares.sum(share => share.essential),
    normal: shares.sum(share => share.normal),
    allowed: shares.sum(share => share.allowance),
    to_fly_in,
    needed_by,
    to_arrange,
    standing: if ration is some(it) { standing_of(shares, it, is_overdue) } else { :unplanned },
    runway: Runway {
      at_normal: weeks_covered(supply.stock, shares, share => share.normal),
      at_allowance: weeks_covered(supply.stock, shares, share => share.allowance),
      at_essential: weeks_covered(supply.stock, shares, share => share.essential),
    },
    shares,
  }
}

fn standing_of(shares: [Share], ration: Ration, is_overdue: Bool) -> Standing {
  if shares.is_empty() { return :unplanned }
  if ration.to_fly_in > 0 { return :short }
  if ration.relies_on_flight { return :relies_on_flight }
  if shares.any(share => share.allowance < share.essential) { return :awaiting_ship }
  if not is_overdue and shares.all(share => share.allowance == share.normal) { return :plenty }
  if shares.all(share => share.allowance == share.essential) { :essentials_only } else { :rationed }
}

fn weeks_covered(stock: Int, shares: [Share], rate: fn(Share) -> Int) -> Int? {
  weekly = shares.sum(share => rate(share))
  if weekly == 0 { return none }

  // What's been drawn has already covered its part of this week.
  (stock + shares.sum(share => min(share.drawn, rate(share)))) / weekly
}
