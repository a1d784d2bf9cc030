// What the claims in rationing.stet mean, and the promises that compare one division with another.
// None of this is built into the server.
part of rationing

// ## Promises
// Nothing calls these. Each makes two divisions, so that its claim can compare them.

// Less stock, or more weeks to cover, never raises anyone's allowance.
pub fn after_bad_news(
  demands: [Demand],
  stock: Size,
  less_stock: Size,
  horizon: Horizon,
  later: Horizon,
  arrivals: [Arrival],
) -> (Ration, Ration) {
  require less_stock <= stock and later.weeks >= horizon.weeks
  require later.is_overdue or not horizon.is_overdue  // A new date lifts the hold to essentials.
  claim every i in 0..demands.size { result.1.allowances[i] <= result.0.allowances[i] }

  (before, after) =
    (divide(stock, demands, horizon, arrivals), divide(less_stock, demands, later, arrivals))
  proof fits_with_more(
    after.level, less_stock, stock, demands, later.weeks, horizon.weeks, arrivals,
  )
  proof fits_up_to(before.level, after.level, stock, demands, horizon, arrivals)
  proof shares_rise(demands, after.level, before.level)
  (before, after)
}

// A draw within an allowance changes nobody's allowance, so there's no reason to hurry to the
// store.
pub fn after_a_draw(
  demands: [Demand],
  stock: Size,
  horizon: Horizon,
  arrivals: [Arrival],
  drawer: Size,
  quantity: Size,
) -> (Ration, Ration) {
  require drawer < demands.size and quantity <= stock
  claim if demands[drawer].drawn + quantity <= result.0.allowances[drawer] {
    result.1.allowances == result.0.allowances
  }

  var changed: List<Demand> = demands
  changed[drawer].drawn += quantity
  (before, after) = (
    divide(stock, demands, horizon, arrivals),
    divide(stock - quantity, changed, horizon, arrivals),
  )
  proof draw_keeps_fit(demands, changed, drawer, before.level, stock, horizon.weeks, arrivals)
  proof draw_keeps_fit(demands, changed, drawer, after.level, stock, horizon.weeks, arrivals)
  proof fits_up_to(before.level, after.level, stock, demands, horizon, arrivals)
  proof fits_up_to(after.level, before.level, stock - quantity, changed, horizon, arrivals)
  (before, after)
}

// Booking the amount to fly in, for the first week that's short, gives everyone their essentials.
pub fn after_a_booking(
  demands: [Demand],
  stock: Size,
  horizon: Horizon,
  arrivals: [Arrival],
  booked: Arrival,
) -> (Ration, Ration) {
  claim if result.0.to_fly_in == booked.quantity and result.0.first_short_week == booked.week {
    result.1.to_fly_in == 0
      and every i, it in demands { result.1.allowances[i] == it.weekly.essential }
  }

  var more: List<Arrival> = arrivals
  more.push(booked)
  (before, after) =
    (divide(stock, demands, horizon, arrivals), divide(stock, demands, horizon, more))
  prove every week in 1..=horizon.weeks {
    lack(stock, demands, more, week)
      == lack(stock, demands, arrivals, week)
        - (if booked.week <= week { booked.quantity } else { 0 })
  }

  proof essentials_are_half_way(stock, demands, horizon.weeks, arrivals)
  proof fits_each_week(half, stock, demands, horizon.weeks, arrivals)
  (before, after)
}

// Flights never lower an allowance, and change none if the stock alone covers the essentials.
pub fn without_and_with_flights(
  demands: [Demand],
  stock: Size,
  horizon: Horizon,
  arrivals: [Arrival],
) -> (Ration, Ration) {
  claim every i in 0..demands.size { result.0.allowances[i] <= result.1.allowances[i] }
  claim if lack(stock, demands, [], horizon.weeks) <= 0 {
    result.0.allowances == result.1.allowances
  }

  (without, helped) =
    (divide(stock, demands, horizon, []), divide(stock, demands, horizon, arrivals))
  proof essentials_are_half_way(stock, demands, horizon.weeks, [])
  prove need(without.level, demands, horizon.weeks) <= stock
  proof fits_each_week(without.level, stock, demands, horizon.weeks, arrivals)
  proof fits_each_week(half, stock, demands, horizon.weeks, [])
  proof fits_up_to(without.level, half, stock, demands, horizon, [])
  proof fits_up_to(helped.level, without.level, stock, demands, horizon, arrivals)
  proof fits_up_to(without.level, helped.level, stock, demands, horizon, [])
  proof shares_rise(demands, without.level, helped.level)
  (without, helped)
}

// ## Definitions

// What a department takes from now on, if it uses all of this allowance every week.
pub spec fn still_to_draw(demand: Demand, allowance: Int, weeks: Int) -> Int {
  allowance * weeks - min(allowance, demand.drawn)
}

pub spec fn used_by(allowances: [Int], demands: [Demand], weeks: Int) -> Int {
  range_list(0, demands.size).sum(i => still_to_draw(demands[i], allowances[i], weeks))
}

// The stock, plus the cargo that counts by this week.
pub spec fn in_hand(stock: Int, arrivals: [Arrival], week: Int) -> Int {
  stock + arrivals.sum(it => if it.week <= week { it.quantity } else { 0 })
}

// What full essential use would lack by the end of this week. It's negative if some would be left.
pub spec fn lack(stock: Int, demands: [Demand], arrivals: [Arrival], week: Int) -> Int {
  demands.sum(it => still_to_draw(it, it.weekly.essential, week)) - in_hand(stock, arrivals, week)
}

// Whether `amount` is the most that any of the weeks would lack, and `first` the first to lack any.
pub spec fn is_shortfall(
  amount: Int,
  first: Int?,
  stock: Int,
  demands: [Demand],
  weeks: Int,
  arrivals: [Arrival],
) -> Bool {
  every week in 1..=weeks { lack(stock, demands, arrivals, week) <= amount }
    and if first is some(short) {
      1 <= short <= weeks
        and lack(stock, demands, arrivals, short) > 0
        and every week in 1..short { lack(stock, demands, arrivals, week) <= 0 }
        and any week in 1..=weeks { lack(stock, demands, arrivals, week) == amount }
    } else {
      amount == 0
    }
}

// Whether `amount` is the most that any of the weeks would lack, or 0, with this week's flights in
// store from the start.
pub spec fn is_shortfall_once_landed(
  amount: Int,
  stock: Int,
  demands: [Demand],
  weeks: Int,
  arrivals: [Arrival],
) -> Bool {
  amount >= 0
    and every week in 1..=weeks { lack_once_landed(stock, demands, arrivals, week) <= amount }
    and (amount == 0
      or any week in 1..=weeks { lack_once_landed(stock, demands, arrivals, week) == amount })
}

spec fn lack_once_landed(stock: Int, demands: [Demand], arrivals: [Arrival], week: Int) -> Int {
  demands.sum(it => still_to_draw(it, it.weekly.essential, week))
    - in_hand(stock, arrivals, max(2, week))
}

// Whether two allowances meet the same fraction of further need, give or take half a unit each.
pub spec fn in_proportion(allowance_a: Int, a: WeeklyUse, allowance_b: Int, b: WeeklyUse) -> Bool {
  (further_a, further_b) = (a.normal - a.essential, b.normal - b.essential)
  gap = (allowance_a - a.essential) * further_b - (allowance_b - b.essential) * further_a
  2 * max(gap, -gap) <= further_a + further_b
}

// Whether two allowances meet the same fraction of essential use, give or take half a unit each.
pub spec fn equally_short(allowance_a: Int, a: WeeklyUse, allowance_b: Int, b: WeeklyUse) -> Bool {
  gap = allowance_a * b.essential - allowance_b * a.essential
  2 * max(gap, -gap) <= a.essential + b.essential
}

// A department's allowance when the dial is at `level`.
spec fn share(weekly: WeeklyUse, level: Int) -> Int {
  if level <= half { return (weekly.essential * level + half / 2) / half }
  weekly.essential + ((weekly.normal - weekly.essential) * (level - half) + half / 2) / half
}

spec fn need(level: Int, demands: [Demand], weeks: Int) -> Int {
  demands.sum(demand => still_to_draw(demand, share(demand.weekly, level), weeks))
}

// Whether the stock lasts at this level. Up to essential use, it may do so with the flights' help.
spec fn fits(level: Int, stock: Int, demands: [Demand], weeks: Int, arrivals: [Arrival]) -> Bool {
  if level > half { return need(level, demands, weeks) <= stock }
  every week in 1..=weeks { need(level, demands, week) <= in_hand(stock, arrivals, week) }
}

// Whether the stock lasts at this level, and wouldn't at the next.
spec fn is_highest(
  level: Int,
  stock: Int,
  demands: [Demand],
  horizon: Horizon,
  arrivals: [Arrival],
) -> Bool {
  0 <= level <= horizon.ceiling()
    and fits(level, stock, demands, horizon.weeks, arrivals)
    and (level == horizon.ceiling() or not fits(level + 1, stock, demands, horizon.weeks, arrivals))
}

// `is_shortfall` for any level, of the first so many weeks of `on_hand`.
spec fn is_worst(
  amount: Int,
  first: Int?,
  level: Int,
  demands: [Demand],
  on_hand: [Int],
  weeks: Int,
) -> Bool {
  every week in 1..=weeks { need(level, demands, week) - on_hand[week - 1] <= amount }
    and if first is some(short) {
      1 <= short <= weeks
        and need(level, demands, short) > on_hand[short - 1]
        and every week in 1..short { need(level, demands, week) <= on_hand[week - 1] }
        and any week in 1..=weeks { need(level, demands, week) - on_hand[week - 1] == amount }
    } else {
      amount == 0
    }
}

// ## Lemmas

proof fn share_rises(weekly: WeeklyUse, low: Int, high: Int) {
  require 0 <= low <= high <= 2 * half
  claim 0 <= share(weekly, low) <= share(weekly, high) <= weekly.normal
}

proof fn need_rises(demands: [Demand], low: Int, high: Int, weeks: Int, more_weeks: Int) {
  require 0 <= low <= high <= 2 * half and 1 <= weeks <= more_weeks
  claim need(low, demands, weeks) <= need(high, demands, more_weeks)

  prove every it in demands {
    still_to_draw(it, share(it.weekly, low), weeks)
      <= still_to_draw(it, share(it.weekly, high), more_weeks)
  } by {
    share_rises(it.weekly, low, high)
  }

  sum_le(
    demands,
    it => still_to_draw(it, share(it.weekly, low), weeks),
    it => still_to_draw(it, share(it.weekly, high), more_weeks),
  )
}

proof fn need_covers_each(demands: [Demand], level: Int, weeks: Int) {
  require 0 <= level and 1 <= weeks
  claim need(level, demands, weeks) >= 0
  claim every it in demands {
    share(it.weekly, level) - it.drawn <= need(level, demands, weeks)
  }

  if demands.size > 0 { need_covers_each(demands[..demands.size - 1], level, weeks) }
}

proof fn a_notch_adds_little(demands: [Demand], level: Int, weeks: Int) {
  require 0 <= level and 1 <= weeks
  claim need(level + 1, demands, weeks) <= need(level, demands, weeks) + demands.size * weeks

  if demands.size > 0 {
    a_notch_adds_little(demands[..demands.size - 1], level, weeks)
    spec last = demands[demands.size - 1]
    a_notch_adds_a_unit(last.weekly, level)
    prove share(last.weekly, level + 1) * weeks <= (share(last.weekly, level) + 1) * weeks
  }
}

proof fn a_notch_adds_a_unit(weekly: WeeklyUse, level: Int) {
  require 0 <= level
  claim share(weekly, level) <= share(weekly, level + 1) <= share(weekly, level) + 1
}

proof fn fits_up_to(
  highest: Int,
  level: Int,
  stock: Int,
  demands: [Demand],
  horizon: Horizon,
  arrivals: [Arrival],
) {
  require is_highest(highest, stock, demands, horizon, arrivals) and 0 <= level <= horizon.ceiling()
  claim fits(level, stock, demands, horizon.weeks, arrivals) == (level <= highest)

  if level <= highest {
    lower_fits(level, highest, stock, demands, horizon.weeks, arrivals)
  } else {
    lower_fits(highest + 1, level, stock, demands, horizon.weeks, arrivals)
  }
}

proof fn lower_fits(
  low: Int,
  high: Int,
  stock: Int,
  demands: [Demand],
  weeks: Int,
  arrivals: [Arrival],
) {
  require 0 <= low <= high <= 2 * half and 1 <= weeks
  claim if fits(high, stock, demands, weeks, arrivals) {
    fits(low, stock, demands, weeks, arrivals)
  }

  fits_each_week(high, stock, demands, weeks, arrivals)
  prove every week in 1..=weeks { need(low, demands, week) <= need(high, demands, week) } by {
    need_rises(demands, low, high, week, week)
  }
}

// What the stock alone can bear fits, and what fits never runs the store out.
proof fn fits_each_week(
  level: Int,
  stock: Int,
  demands: [Demand],
  weeks: Int,
  arrivals: [Arrival],
) {
  require 0 <= level <= 2 * half and 1 <= weeks
  claim if need(level, demands, weeks) <= stock { fits(level, stock, demands, weeks, arrivals) }
  claim if fits(level, stock, demands, weeks, arrivals) {
    every week in 1..=weeks { need(level, demands, week) <= in_hand(stock, arrivals, week) }
  }

  prove every week in 1..=weeks { need(level, demands, week) <= need(level, demands, weeks) } by {
    need_rises(demands, level, level, week, weeks)
  }

  prove every week in 1..=weeks { stock <= in_hand(stock, arrivals, week) }
}

proof fn fits_with_more(
  level: Int,
  stock: Int,
  more_stock: Int,
  demands: [Demand],
  weeks: Int,
  fewer_weeks: Int,
  arrivals: [Arrival],
) {
  require 0 <= level <= 2 * half and stock <= more_stock and 1 <= fewer_weeks <= weeks
  claim if fits(level, stock, demands, weeks, arrivals) {
    fits(level, more_stock, demands, fewer_weeks, arrivals)
  }

  need_rises(demands, level, level, fewer_weeks, weeks)
}

proof fn none_counts_this_week(stock: Int, arrivals: [Arrival]) {
  claim in_hand(stock, arrivals, 1) == stock
}

proof fn a_week_adds(demands: [Demand], level: Int, weeks: Int) {
  claim need(level, demands, weeks + 1)
    == need(level, demands, weeks) + demands.sum(it => share(it.weekly, level))

  if demands.size > 0 { a_week_adds(demands[..demands.size - 1], level, weeks) }
}

proof fn used_is_need(allowances: [Int], demands: [Demand], level: Int, weeks: Int) {
  require allowances.size == demands.size
  require every i in 0..demands.size { allowances[i] == share(demands[i].weekly, level) }
  claim used_by(allowances, demands, weeks) == need(level, demands, weeks)
}

proof fn essentials_are_half_way(stock: Int, demands: [Demand], weeks: Int, arrivals: [Arrival]) {
  claim every week in 1..=weeks {
    lack(stock, demands, arrivals, week)
      == need(half, demands, week) - in_hand(stock, arrivals, week)
  }
}

// If everyone has their normal use, either the stock alone bears it, or it's all essential.
proof fn normal_use_fits(
  level: Int,
  stock: Int,
  demands: [Demand],
  weeks: Int,
  arrivals: [Arrival],
) {
  require 0 <= level <= 2 * half and 1 <= weeks and fits(level, stock, demands, weeks, arrivals)

  spec all_normal = every it in demands { share(it.weekly, level) == it.weekly.normal }
  claim if all_normal and level <= half {
    fits(half, stock, demands, weeks, arrivals)
      and need(half, demands, weeks) == need(2 * half, demands, weeks)
  }

  if all_normal and level <= half {
    shares_rise(demands, level, half)
    shares_rise(demands, half, 2 * half)
    prove every it in demands {
      share(it.weekly, half) == share(it.weekly, level)
        and share(it.weekly, 2 * half) == share(it.weekly, level)
    }

    prove every week in 1..=weeks { need(half, demands, week) == need(level, demands, week) }
  }
}

// If there's another unit a week for everyone, the dial has gone as far as that lets it.
proof fn no_room_for_a_notch(
  level: Int,
  stock: Int,
  demands: [Demand],
  horizon: Horizon,
  arrivals: [Arrival],
) {
  require is_highest(level, stock, demands, horizon, arrivals)
  claim if need(level, demands, horizon.weeks) + demands.size * horizon.weeks <= stock {
    level == horizon.ceiling()
  }

  claim if every week in 1..=horizon.weeks {
    need(level, demands, week) + demands.size * week <= in_hand(stock, arrivals, week)
  } {
    level >= half
  }

  prove every week in 1..=horizon.weeks {
    need(level + 1, demands, week) <= need(level, demands, week) + demands.size * week
  } by {
    a_notch_adds_little(demands, level, week)
  }

  if level < horizon.ceiling() {
    fits_each_week(level + 1, stock, demands, horizon.weeks, arrivals)
  }
}

proof fn shares_rise(demands: [Demand], low: Int, high: Int) {
  require 0 <= low <= high <= 2 * half
  claim every it in demands { share(it.weekly, low) <= share(it.weekly, high) }

  prove every it in demands { share(it.weekly, low) <= share(it.weekly, high) } by {
    share_rises(it.weekly, low, high)
  }
}

proof fn draw_lowers_need(before: [Demand], after: [Demand], drawer: Int, level: Int, weeks: Int) {
  require 0 <= drawer < before.size and after.size == before.size
  require every i in 0..before.size { i == drawer or identical(after[i], before[i]) }
  require after[drawer].weekly == before[drawer].weekly

  spec allowance = share(before[drawer].weekly, level)
  claim need(level, before, weeks) - need(level, after, weeks)
    == min(allowance, after[drawer].drawn) - min(allowance, before[drawer].drawn)

  prove after == before.with_item_at(drawer, after[drawer])
}

// A draw never makes a level fit, and one that's within that level's allowance leaves it fitting.
proof fn draw_keeps_fit(
  before: [Demand],
  after: [Demand],
  drawer: Int,
  level: Int,
  stock: Int,
  weeks: Int,
  arrivals: [Arrival],
) {
  require 0 <= drawer < before.size and after.size == before.size and 1 <= weeks
  require every i in 0..before.size { i == drawer or identical(after[i], before[i]) }
  require after[drawer].weekly == before[drawer].weekly
    and after[drawer].drawn >= before[drawer].drawn

  spec (allowance, left) =
    (share(before[drawer].weekly, level), stock - (after[drawer].drawn - before[drawer].drawn))
  claim if fits(level, left, after, weeks, arrivals) { fits(level, stock, before, weeks, arrivals) }
  claim if after[drawer].drawn <= allowance and fits(level, stock, before, weeks, arrivals) {
    fits(level, left, after, weeks, arrivals)
  }

  prove every week in 1..=weeks {
    need(level, before, week) - need(level, after, week)
      == min(allowance, after[drawer].drawn) - min(allowance, before[drawer].drawn)
  } by {
    draw_lowers_need(before, after, drawer, level, week)
  }
}

proof fn shares_are_in_proportion(a: WeeklyUse, b: WeeklyUse, level: Int) {
  require half <= level <= 2 * half
  claim in_proportion(share(a, level), a, share(b, level), b)

  (further_a, further_b) = (a.normal - a.essential, b.normal - b.essential)
  (extra_a, extra_b) = (share(a, level) - a.essential, share(b, level) - b.essential)
  rounding_is_fair(extra_a, further_a, extra_b, further_b, level - half)
  rounding_is_fair(extra_b, further_b, extra_a, further_a, level - half)
}

proof fn shares_are_equally_short(a: WeeklyUse, b: WeeklyUse, level: Int) {
  require 0 <= level <= half
  claim equally_short(share(a, level), a, share(b, level), b)

  rounding_is_fair(share(a, level), a.essential, share(b, level), b.essential, level)
  rounding_is_fair(share(b, level), b.essential, share(a, level), a.essential, level)
}

proof fn rounding_is_fair(
  extra_a: Int,
  further_a: Int,
  extra_b: Int,
  further_b: Int,
  notches: Int,
) {
  require further_a >= 0 and extra_a * half <= further_a * notches + half / 2
  require further_b >= 0 and extra_b * half >= further_b * notches - half / 2
  claim 2 * (extra_a * further_b - extra_b * further_a) <= further_a + further_b

  prove extra_a * half * further_b <= (further_a * notches + half / 2) * further_b
  prove extra_b * half * further_a >= (further_b * notches - half / 2) * further_a
}
