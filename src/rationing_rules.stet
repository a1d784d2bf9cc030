// What the claims in rationing.stet mean. These share no arithmetic with the code that they check,
// and none of them is built into the server.
part of rationing

// ## The allowances

spec fn has_an_allowance_each(ration: Ration, situation: Situation) -> Bool {
  ration.allowances.size == situation.demands.size
}

spec fn stays_within_normal_use(ration: Ration, situation: Situation) -> Bool {
  every i, it in situation.demands { 0 <= ration.allowances[i] <= it.weekly.normal }
}

// That's even if everyone takes all that they're allowed in every week.
spec fn never_runs_out(ration: Ration, situation: Situation) -> Bool {
  Situation { stock, demands, horizon, arrivals } = situation
  every week in 1..=horizon.weeks {
    used_by(ration.allowances, demands, week) <= in_hand(stock, arrivals, week)
  }
}

spec fn store_has_what_is_left(ration: Ration, situation: Situation) -> Bool {
  Situation { stock, demands, .. } = situation
  every i, it in demands { ration.allowances[i] - it.drawn <= stock }
}

// ## Essentials come first

// "Extra" is anything above essential use, and "the stock alone" leaves out booked flights.
spec fn extra_comes_from_stock_alone(ration: Ration, situation: Situation) -> Bool {
  Situation { stock, demands, horizon, .. } = situation
  gives_no_extra(ration, demands) or used_by(ration.allowances, demands, horizon.weeks) <= stock
}

spec fn covered_essentials_are_given(ration: Ration, situation: Situation) -> Bool {
  is_covered = essentials_are_covered(situation) or not stock_lacks_essentials(situation)
  not is_covered or gives_essentials(ration, situation.demands)
}

spec fn shortage_gives_no_extra(ration: Ration, situation: Situation) -> Bool {
  not stock_lacks_essentials(situation) or gives_no_extra(ration, situation.demands)
}

spec fn overdue_ship_gives_no_extra(ration: Ration, situation: Situation) -> Bool {
  Situation { demands, horizon, .. } = situation
  not horizon.is_overdue or gives_no_extra(ration, demands)
}

// ## Fair shares

spec fn remainder_goes_by_further_need(ration: Ration, situation: Situation) -> Bool {
  if stock_lacks_essentials(situation) { return true }
  every i, a in situation.demands {
    every j, b in situation.demands {
      in_proportion(ration.allowances[i], a.weekly, ration.allowances[j], b.weekly)
    }
  }
}

spec fn shortage_is_shared_equally(ration: Ration, situation: Situation) -> Bool {
  if not stock_lacks_essentials(situation) { return true }
  every i, a in situation.demands {
    every j, b in situation.demands {
      equally_short(ration.allowances[i], a.weekly, ration.allowances[j], b.weekly)
    }
  }
}

// Nobody goes without while the store has another unit a week for everyone.
spec fn only_rounding_holds_back_stock(ration: Ration, situation: Situation) -> Bool {
  Situation { stock, demands, horizon, .. } = situation
  has_room =
    used_by(ration.allowances, demands, horizon.weeks) + demands.size * horizon.weeks <= stock
  not has_room or every i, it in demands {
    ration.allowances[i] == if horizon.is_overdue { it.weekly.essential } else { it.weekly.normal }
  }
}

// Nor does anyone go short of essentials while the flights would bring that much in time.
spec fn only_rounding_holds_back_essentials(ration: Ration, situation: Situation) -> Bool {
  Situation { stock, demands, horizon, arrivals } = situation
  has_room = every week in 1..=horizon.weeks {
    used_by(ration.allowances, demands, week) + demands.size * week
      <= in_hand(stock, arrivals, week)
  }

  not has_room or gives_essentials(ration, demands)
}

// Somebody is rationed, or depends on a flight, just when there isn't enough for everyone.
spec fn is_rationed_just_when_scarce(ration: Ration, situation: Situation) -> Bool {
  Situation { demands, horizon, .. } = situation
  all_normal = every i, it in demands { ration.allowances[i] == it.weekly.normal }
  horizon.is_overdue or stock_has_plenty(situation) == (all_normal and not ration.relies_on_flight)
}

// ## Flying in

// What's flown in is the most that the essentials lack, and is needed as soon as they lack any.
spec fn flies_in_just_what_lacks(ration: Ration, situation: Situation) -> Bool {
  Situation { stock, demands, horizon, arrivals } = situation
  if horizon.is_covered_by_ship {
    return ration.to_fly_in == 0 and ration.first_short_week is none
  }

  is_shortfall(ration.to_fly_in, ration.first_short_week, stock, demands, horizon.weeks, arrivals)
}

spec fn plenty_needs_no_flight(ration: Ration, situation: Situation) -> Bool {
  not stock_has_plenty(situation) or ration.to_fly_in == 0
}

spec fn says_if_it_relies_on_a_flight(ration: Ration, situation: Situation) -> Bool {
  ration.relies_on_flight
    == (essentials_are_covered(situation) and stock_lacks_essentials(situation))
}

// ## Definitions

spec fn gives_essentials(ration: Ration, demands: [Demand]) -> Bool {
  every i, it in demands { ration.allowances[i] >= it.weekly.essential }
}

spec fn gives_no_extra(ration: Ration, demands: [Demand]) -> Bool {
  every i, it in demands { ration.allowances[i] <= it.weekly.essential }
}

spec fn stock_lacks_essentials(situation: Situation) -> Bool {
  Situation { stock, demands, horizon, .. } = situation
  demands.sum(it => still_to_draw(it, it.weekly.essential, horizon.weeks)) > stock
}

spec fn stock_has_plenty(situation: Situation) -> Bool {
  Situation { stock, demands, horizon, .. } = situation
  demands.sum(it => still_to_draw(it, it.weekly.normal, horizon.weeks)) <= stock
}

// This counts the flights too.
spec fn essentials_are_covered(situation: Situation) -> Bool {
  Situation { stock, demands, horizon, arrivals } = situation
  every week in 1..=horizon.weeks { lack(stock, demands, arrivals, week) <= 0 }
}

// What a department takes from now on, if it uses all of this allowance every week.
pub spec fn still_to_draw(demand: Demand, allowance: Int, weeks: Int) -> Int {
  allowance * weeks - min(allowance, demand.drawn)
}

pub spec fn used_by(allowances: [Int], demands: [Demand], weeks: Int) -> Int {
  range_list(0, demands.size).sum(i => still_to_draw(demands[i], allowances[i], weeks))
}

// The stock, plus the cargo that counts by this week.
pub spec fn in_hand(stock: Int, arrivals: [Arrival], week: Int) -> Int {
  stock + arrivals.sum(it => if it.week <= week { it.quantity } else { 0 })
}

// What full essential use would lack by the end of this week. It's negative if some would be left.
pub spec fn lack(stock: Int, demands: [Demand], arrivals: [Arrival], week: Int) -> Int {
  demands.sum(it => still_to_draw(it, it.weekly.essential, week)) - in_hand(stock, arrivals, week)
}

// Whether `amount` is the most that any of the weeks would lack, and `first` the first to lack any.
pub spec fn is_shortfall(
  amount: Int,
  first: Int?,
  stock: Int,
  demands: [Demand],
  weeks: Int,
  arrivals: [Arrival],
) -> Bool {
  every week in 1..=weeks { lack(stock, demands, arrivals, week) <= amount }
    and if first is some(short) {
      1 <= short <= weeks
        and lack(stock, demands, arrivals, short) > 0
        and every week in 1..short { lack(stock, demands, arrivals, week) <= 0 }
        and any week in 1..=weeks { lack(stock, demands, arrivals, week) == amount }
    } else {
      amount == 0
    }
}

// Whether `amount` is the most that any of the weeks would lack, or 0, with this week's flights in
// store from the start.
pub spec fn is_shortfall_once_landed(
  amount: Int,
  stock: Int,
  demands: [Demand],
  weeks: Int,
  arrivals: [Arrival],
) -> Bool {
  amount >= 0
    and every week in 1..=weeks { lack_once_landed(stock, demands, arrivals, week) <= amount }
    and (amount == 0
      or any week in 1..=weeks { lack_once_landed(stock, demands, arrivals, week) == amount })
}

// Landing them gives this week, week 1, what would have been in hand the week after.
spec fn lack_once_landed(stock: Int, demands: [Demand], arrivals: [Arrival], week: Int) -> Int {
  counted_to = if week == 1 { week + 1 } else { week }
  demands.sum(it => still_to_draw(it, it.weekly.essential, week))
    - in_hand(stock, arrivals, counted_to)
}

// Whether two allowances meet the same fraction of further need, give or take half a unit each.
pub spec fn in_proportion(allowance_a: Int, a: WeeklyUse, allowance_b: Int, b: WeeklyUse) -> Bool {
  (further_a, further_b) = (a.normal - a.essential, b.normal - b.essential)
  gap = (allowance_a - a.essential) * further_b - (allowance_b - b.essential) * further_a
  2 * max(gap, -gap) <= further_a + further_b
}

// Whether two allowances meet the same fraction of essential use, give or take half a unit each.
pub spec fn equally_short(allowance_a: Int, a: WeeklyUse, allowance_b: Int, b: WeeklyUse) -> Bool {
  gap = allowance_a * b.essential - allowance_b * a.essential
  2 * max(gap, -gap) <= a.essential + b.essential
}
