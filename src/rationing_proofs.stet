// The promises that compare one division with another, and the proofs of those and of `divide`'s
// claims. None of this is built into the server.
part of rationing

// ## Promises
// Nothing calls these. Each makes two divisions, so that its claim can compare them.

// Less stock, or more weeks to cover, never raises anyone's allowance.
pub fn after_bad_news(
  demands: [Demand],
  stock: Size,
  less_stock: Size,
  horizon: Horizon,
  later: Horizon,
  arrivals: [Arrival],
) -> (Ration, Ration) {
  require less_stock <= stock and later.weeks >= horizon.weeks
  require later.is_overdue or not horizon.is_overdue  // A new date lifts the hold to essentials.
  claim every i in 0..demands.size { result.1.allowances[i] <= result.0.allowances[i] }

  now = Situation { stock, demands, horizon, arrivals }
  (before, after) = (divide(now), divide(Situation { ..now, stock: less_stock, horizon: later }))
  proof fits_with_more(
    after.level, less_stock, stock, demands, later.weeks, horizon.weeks, arrivals,
  )
  proof fits_up_to(before.level, after.level, stock, demands, horizon, arrivals)
  proof shares_rise(demands, after.level, before.level)
  (before, after)
}

// A draw within an allowance changes nobody's allowance, so there's no reason to hurry to the
// store.
pub fn after_a_draw(
  demands: [Demand],
  stock: Size,
  horizon: Horizon,
  arrivals: [Arrival],
  drawer: Size,
  quantity: Size,
) -> (Ration, Ration) {
  require drawer < demands.size and quantity <= stock
  claim if demands[drawer].drawn + quantity <= result.0.allowances[drawer] {
    result.1.allowances == result.0.allowances
  }

  now = Situation { stock, demands, horizon, arrivals }
  var drawn = copy now
  drawn.stock -= quantity
  drawn.demands[drawer].drawn += quantity
  (before, after) = (divide(now), divide(drawn))
  spec changed = drawn.demands
  proof draw_keeps_fit(demands, changed, drawer, before.level, stock, horizon.weeks, arrivals)
  proof draw_keeps_fit(demands, changed, drawer, after.level, stock, horizon.weeks, arrivals)
  proof fits_up_to(before.level, after.level, stock, demands, horizon, arrivals)
  proof fits_up_to(after.level, before.level, stock - quantity, changed, horizon, arrivals)
  (before, after)
}

// Booking the amount to fly in, for the first week that's short, gives everyone their essentials.
pub fn after_a_booking(
  demands: [Demand],
  stock: Size,
  horizon: Horizon,
  arrivals: [Arrival],
  booked: Arrival,
) -> (Ration, Ration) {
  claim if result.0.to_fly_in == booked.quantity and result.0.first_short_week == booked.week {
    result.1.to_fly_in == 0
      and every i, it in demands { result.1.allowances[i] == it.weekly.essential }
  }

  now = Situation { stock, demands, horizon, arrivals }
  var helped = copy now
  helped.arrivals.push(booked)
  (before, after) = (divide(now), divide(helped))

  proof essentials_are_half_way(stock, demands, horizon.weeks, arrivals)
  proof fits_each_week(half, stock, demands, horizon.weeks, arrivals)
  (before, after)
}

// Flights never lower an allowance, and change none if the stock alone covers the essentials.
pub fn without_and_with_flights(
  demands: [Demand],
  stock: Size,
  horizon: Horizon,
  arrivals: [Arrival],
) -> (Ration, Ration) {
  claim every i in 0..demands.size { result.0.allowances[i] <= result.1.allowances[i] }
  claim if lack(stock, demands, [], horizon.weeks) <= 0 {
    result.0.allowances == result.1.allowances
  }

  now = Situation { stock, demands, horizon, arrivals }
  (without, helped) = (divide(Situation { ..now, arrivals: [] }), divide(now))
  proof essentials_are_half_way(stock, demands, horizon.weeks, [])
  proof fits_each_week(half, stock, demands, horizon.weeks, [])
  proof fits_up_to(without.level, half, stock, demands, horizon, [])
  proof fits_up_to(helped.level, without.level, stock, demands, horizon, arrivals)
  proof fits_up_to(without.level, helped.level, stock, demands, horizon, [])
  proof shares_rise(demands, without.level, helped.level)
  (without, helped)
}

// ## The dial

spec fn dial_goes_no_further(ration: Ration, situation: Situation) -> Bool {
  Situation { stock, demands, horizon, arrivals } = situation
  is_highest(ration.level, stock, demands, horizon, arrivals)
}

spec fn dial_sets_every_allowance(ration: Ration, situation: Situation) -> Bool {
  every i, it in situation.demands { ration.allowances[i] == share(it.weekly, ration.level) }
}

// A department's allowance when the dial is at `level`.
spec fn share(weekly: WeeklyUse, level: Int) -> Int {
  if level <= half { return (weekly.essential * level + half / 2) / half }
  weekly.essential + ((weekly.normal - weekly.essential) * (level - half) + half / 2) / half
}

spec fn need(level: Int, demands: [Demand], weeks: Int) -> Int {
  demands.sum(demand => still_to_draw(demand, share(demand.weekly, level), weeks))
}

// Whether the stock lasts at this level. Up to essential use, it may do so with the flights' help.
spec fn fits(level: Int, stock: Int, demands: [Demand], weeks: Int, arrivals: [Arrival]) -> Bool {
  if level > half { return need(level, demands, weeks) <= stock }
  every week in 1..=weeks { need(level, demands, week) <= in_hand(stock, arrivals, week) }
}

// Whether the stock lasts at this level, and wouldn't at the next.
spec fn is_highest(
  level: Int,
  stock: Int,
  demands: [Demand],
  horizon: Horizon,
  arrivals: [Arrival],
) -> Bool {
  0 <= level <= horizon.ceiling()
    and fits(level, stock, demands, horizon.weeks, arrivals)
    and (level == horizon.ceiling() or not fits(level + 1, stock, demands, horizon.weeks, arrivals))
}

// `is_shortfall` for any level, of the first so many weeks of `on_hand`.
spec fn is_worst(
  amount: Int,
  first: Int?,
  level: Int,
  demands: [Demand],
  on_hand: [Int],
  weeks: Int,
) -> Bool {
  every week in 1..=weeks { need(level, demands, week) - on_hand[week - 1] <= amount }
    and if first is some(short) {
      1 <= short <= weeks
        and need(level, demands, short) > on_hand[short - 1]
        and every week in 1..short { need(level, demands, week) <= on_hand[week - 1] }
        and any week in 1..=weeks { need(level, demands, week) - on_hand[week - 1] == amount }
    } else {
      amount == 0
    }
}

// ## Lemmas

// With the dial as high as it goes and the shortfall right, the rest of `divide`'s claims follow.
proof fn the_dial_keeps_the_rules(ration: Ration, situation: Situation) {
  require has_an_allowance_each(ration, situation)
  require dial_goes_no_further(ration, situation) and dial_sets_every_allowance(ration, situation)
  require flies_in_just_what_lacks(ration, situation)
  require says_if_it_relies_on_a_flight(ration, situation)
  claim never_runs_out(ration, situation)
  claim store_has_what_is_left(ration, situation)
  claim extra_comes_from_stock_alone(ration, situation)
  claim covered_essentials_are_given(ration, situation)
  claim shortage_gives_no_extra(ration, situation)
  claim overdue_ship_gives_no_extra(ration, situation)
  claim remainder_goes_by_further_need(ration, situation)
  claim shortage_is_shared_equally(ration, situation)
  claim only_rounding_holds_back_stock(ration, situation)
  claim only_rounding_holds_back_essentials(ration, situation)
  claim is_rationed_just_when_scarce(ration, situation)
  claim plenty_needs_no_flight(ration, situation)

  Situation { stock, demands, horizon, arrivals } = situation
  Ration { level, allowances, .. } = ration
  essentials_are_half_way(stock, demands, horizon.weeks, arrivals)
  prove stock_lacks_essentials(situation) == (need(half, demands, horizon.weeks) > stock)
  prove essentials_are_covered(situation) == fits(half, stock, demands, horizon.weeks, arrivals)
  fits_each_week(half, stock, demands, horizon.weeks, arrivals)
  fits_each_week(level, stock, demands, horizon.weeks, arrivals)
  need_rises(demands, min(level, half), level, horizon.weeks, horizon.weeks)
  prove if level > half { not stock_lacks_essentials(situation) }
  need_rises(demands, half, 2 * half, horizon.weeks, horizon.weeks)
  prove stock_has_plenty(situation) == (need(2 * half, demands, horizon.weeks) <= stock)
  fits_up_to(level, half, stock, demands, horizon, arrivals)
  fits_up_to(level, horizon.ceiling(), stock, demands, horizon, arrivals)
  prove every a in demands {
    every b in demands {
      level < half
        or in_proportion(share(a.weekly, level), a.weekly, share(b.weekly, level), b.weekly)
    }
  } by {
    if level >= half { shares_are_in_proportion(a.weekly, b.weekly, level) }
  }

  prove every a in demands {
    every b in demands {
      level > half
        or equally_short(share(a.weekly, level), a.weekly, share(b.weekly, level), b.weekly)
    }
  } by {
    if level <= half { shares_are_equally_short(a.weekly, b.weekly, level) }
  }

  prove every week in 1..=horizon.weeks {
    used_by(allowances, demands, week) == need(level, demands, week)
  } by {
    used_is_need(allowances, demands, level, week)
  }

  prove used_by(allowances, demands, horizon.weeks) == need(level, demands, horizon.weeks)
  prove if every it in demands { share(it.weekly, level) == it.weekly.normal } {
    need(level, demands, horizon.weeks) == need(2 * half, demands, horizon.weeks)
  }

  no_room_for_a_notch(level, stock, demands, horizon, arrivals)
  need_covers_each(demands, level, 1)
  none_counts_this_week(stock, arrivals)
  normal_use_fits(level, stock, demands, horizon.weeks, arrivals)
}

proof fn need_rises(demands: [Demand], low: Int, high: Int, weeks: Int, more_weeks: Int) {
  require 0 <= low <= high <= 2 * half and 1 <= weeks <= more_weeks
  claim need(low, demands, weeks) <= need(high, demands, more_weeks)

  prove every it in demands {
    still_to_draw(it, share(it.weekly, low), weeks)
      <= still_to_draw(it, share(it.weekly, high), more_weeks)
  }
}

proof fn need_covers_each(demands: [Demand], level: Int, weeks: Int) {
  require 0 <= level and 1 <= weeks
  claim need(level, demands, weeks) >= 0
  claim every it in demands {
    share(it.weekly, level) - it.drawn <= need(level, demands, weeks)
  }

  if demands.size > 0 { need_covers_each(demands[..demands.size - 1], level, weeks) }
}

proof fn a_notch_adds_little(demands: [Demand], level: Int, weeks: Int) {
  require 0 <= level and 1 <= weeks
  claim need(level + 1, demands, weeks) <= need(level, demands, weeks) + demands.size * weeks

  if demands.size > 0 {
    a_notch_adds_little(demands[..demands.size - 1], level, weeks)
    spec last = demands[demands.size - 1]
    a_notch_adds_a_unit(last.weekly, level)
  }
}

proof fn a_notch_adds_a_unit(weekly: WeeklyUse, level: Int) {
  require 0 <= level
  claim share(weekly, level) <= share(weekly, level + 1) <= share(weekly, level) + 1
}

proof fn fits_up_to(
  highest: Int,
  level: Int,
  stock: Int,
  demands: [Demand],
  horizon: Horizon,
  arrivals: [Arrival],
) {
  require is_highest(highest, stock, demands, horizon, arrivals) and 0 <= level <= horizon.ceiling()
  claim fits(level, stock, demands, horizon.weeks, arrivals) == (level <= highest)

  if level <= highest {
    lower_fits(level, highest, stock, demands, horizon.weeks, arrivals)
  } else {
    lower_fits(highest + 1, level, stock, demands, horizon.weeks, arrivals)
  }
}

proof fn lower_fits(
  low: Int,
  high: Int,
  stock: Int,
  demands: [Demand],
  weeks: Int,
  arrivals: [Arrival],
) {
  require 0 <= low <= high <= 2 * half and 1 <= weeks
  claim if fits(high, stock, demands, weeks, arrivals) {
    fits(low, stock, demands, weeks, arrivals)
  }

  prove every week in 1..=weeks { need(low, demands, week) <= need(high, demands, week) } by {
    need_rises(demands, low, high, week, week)
  }
}

// What the stock alone can bear fits, and what fits never runs the store out.
proof fn fits_each_week(
  level: Int,
  stock: Int,
  demands: [Demand],
  weeks: Int,
  arrivals: [Arrival],
) {
  require 0 <= level <= 2 * half and 1 <= weeks
  claim if need(level, demands, weeks) <= stock { fits(level, stock, demands, weeks, arrivals) }
  claim if fits(level, stock, demands, weeks, arrivals) {
    every week in 1..=weeks { need(level, demands, week) <= in_hand(stock, arrivals, week) }
  }

  prove every week in 1..=weeks { need(level, demands, week) <= need(level, demands, weeks) }
}

proof fn fits_with_more(
  level: Int,
  stock: Int,
  more_stock: Int,
  demands: [Demand],
  weeks: Int,
  fewer_weeks: Int,
  arrivals: [Arrival],
) {
  require 0 <= level <= 2 * half and stock <= more_stock and 1 <= fewer_weeks <= weeks
  claim if fits(level, stock, demands, weeks, arrivals) {
    fits(level, more_stock, demands, fewer_weeks, arrivals)
  }
}

proof fn none_counts_this_week(stock: Int, arrivals: [Arrival]) {
  claim in_hand(stock, arrivals, 1) == stock
}

proof fn used_is_need(allowances: [Int], demands: [Demand], level: Int, weeks: Int) {
  require allowances.size == demands.size
  require every i in 0..demands.size { allowances[i] == share(demands[i].weekly, level) }
  claim used_by(allowances, demands, weeks) == need(level, demands, weeks)
}

proof fn essentials_are_half_way(stock: Int, demands: [Demand], weeks: Int, arrivals: [Arrival]) {
  claim every week in 1..=weeks {
    lack(stock, demands, arrivals, week)
      == need(half, demands, week) - in_hand(stock, arrivals, week)
  }
}

// If everyone has their normal use, either the stock alone bears it, or it's all essential.
proof fn normal_use_fits(
  level: Int,
  stock: Int,
  demands: [Demand],
  weeks: Int,
  arrivals: [Arrival],
) {
  require 0 <= level <= 2 * half and 1 <= weeks and fits(level, stock, demands, weeks, arrivals)

  spec all_normal = every it in demands { share(it.weekly, level) == it.weekly.normal }
  claim if all_normal and level <= half {
    fits(half, stock, demands, weeks, arrivals)
      and need(half, demands, weeks) == need(2 * half, demands, weeks)
  }

  if all_normal and level <= half { shares_rise(demands, level, half) }
}

// If there's another unit a week for everyone, the dial has gone as far as that lets it.
proof fn no_room_for_a_notch(
  level: Int,
  stock: Int,
  demands: [Demand],
  horizon: Horizon,
  arrivals: [Arrival],
) {
  require is_highest(level, stock, demands, horizon, arrivals)
  claim if need(level, demands, horizon.weeks) + demands.size * horizon.weeks <= stock {
    level == horizon.ceiling()
  }

  claim if every week in 1..=horizon.weeks {
    need(level, demands, week) + demands.size * week <= in_hand(stock, arrivals, week)
  } {
    level >= half
  }

  prove every week in 1..=horizon.weeks {
    need(level + 1, demands, week) <= need(level, demands, week) + demands.size * week
  } by {
    a_notch_adds_little(demands, level, week)
  }
}

proof fn shares_rise(demands: [Demand], low: Int, high: Int) {
  require 0 <= low <= high <= 2 * half
  claim every it in demands { share(it.weekly, low) <= share(it.weekly, high) }
}

// A draw never makes a level fit, and one that's within that level's allowance leaves it fitting.
proof fn draw_keeps_fit(
  before: [Demand],
  after: [Demand],
  drawer: Int,
  level: Int,
  stock: Int,
  weeks: Int,
  arrivals: [Arrival],
) {
  require 0 <= drawer < before.size and after.size == before.size and 1 <= weeks
  require every i in 0..before.size { i == drawer or identical(after[i], before[i]) }
  require after[drawer].weekly == before[drawer].weekly
    and after[drawer].drawn >= before[drawer].drawn

  spec (allowance, left) =
    (share(before[drawer].weekly, level), stock - (after[drawer].drawn - before[drawer].drawn))
  claim if fits(level, left, after, weeks, arrivals) { fits(level, stock, before, weeks, arrivals) }
  claim if after[drawer].drawn <= allowance and fits(level, stock, before, weeks, arrivals) {
    fits(level, left, after, weeks, arrivals)
  }

  prove every week in 1..=weeks {
    need(level, before, week) - need(level, after, week)
      == min(allowance, after[drawer].drawn) - min(allowance, before[drawer].drawn)
  }
}

proof fn shares_are_in_proportion(a: WeeklyUse, b: WeeklyUse, level: Int) {
  require half <= level <= 2 * half
  claim in_proportion(share(a, level), a, share(b, level), b)

  (further_a, further_b) = (a.normal - a.essential, b.normal - b.essential)
  (extra_a, extra_b) = (share(a, level) - a.essential, share(b, level) - b.essential)
  rounding_is_fair(extra_a, further_a, extra_b, further_b, level - half)
  rounding_is_fair(extra_b, further_b, extra_a, further_a, level - half)
}

proof fn shares_are_equally_short(a: WeeklyUse, b: WeeklyUse, level: Int) {
  require 0 <= level <= half
  claim equally_short(share(a, level), a, share(b, level), b)

  rounding_is_fair(share(a, level), a.essential, share(b, level), b.essential, level)
  rounding_is_fair(share(b, level), b.essential, share(a, level), a.essential, level)
}

proof fn rounding_is_fair(
  extra_a: Int,
  further_a: Int,
  extra_b: Int,
  further_b: Int,
  notches: Int,
) {
  require further_a >= 0 and extra_a * half <= further_a * notches + half / 2
  require further_b >= 0 and extra_b * half >= further_b * notches - half / 2
  claim 2 * (extra_a * further_b - extra_b * further_a) <= further_a + further_b
}
