// How one supply is divided among the departments. Nothing here knows about the store or the clock.
//
// Picture one dial for the whole mine. Over its first half, every allowance rises from nothing to
// the department's essential use. Over its second half, every allowance rises from there to its
// normal use. The dial is turned as far as the stock allows. Booked flights can help it through
// the first half, and no further.
part rationing_proofs

pub type Units = Int where 0 <= it <= 1_000_000_000, "Enter a whole number from 0 to a billion."

pub data WeeklyUse { essential: Units, normal: Units }
  where essential <= normal, "Essential use can't be more than normal use."

// One department's call on a supply. `drawn` is what it has taken so far this week.
pub data Demand { weekly: WeeklyUse, drawn: Size = 0 }

pub type Weeks = Int where 1 <= it <= 2_000_000

// How long the stock has to last, counting this week. Once the ship is overdue, that isn't known,
// so nobody gets more than their essential use. A ship that's due as this week begins covers it, so
// nothing has to be flown in, though what's in store is still divided.
pub data Horizon { weeks: Weeks, is_overdue: Bool = false, is_covered_by_ship: Bool = false }

// Cargo on a booked flight, and the first week that it counts for. That's never this one, week 1.
pub data Arrival { week: Int, quantity: Units } where week >= 2

// The allowances are in the order of the demands. `first_short_week` is none unless some has to be
// flown in, and `relies_on_flight` says that only the arrivals keep that at 0.
pub type Ration {
  pub readonly allowances: List<Int>,
  pub readonly to_fly_in: Int,
  pub readonly first_short_week: Int?,
  pub readonly relies_on_flight: Bool,
  level: Level,
}

// Each half of the dial has so many notches that one never adds more than a unit to an allowance.
const half = 1_000_000_000

type Level = Int where 0 <= it <= 2 * half

pub fn divide(stock: Size, demands: [Demand], horizon: Horizon, arrivals: [Arrival]) -> Ration {
  claim result.allowances.size == demands.size
  claim every i in 0..demands.size { 0 <= result.allowances[i] <= demands[i].weekly.normal }

  // The store never runs out, even if everyone takes all that they're allowed in every week.
  claim every week in 1..=horizon.weeks {
    used_by(result.allowances, demands, week) <= in_hand(stock, arrivals, week)
  }

  // Nobody gets more than essentials unless the stock alone can bear it.
  claim if any i in 0..demands.size { result.allowances[i] > demands[i].weekly.essential } {
    used_by(result.allowances, demands, horizon.weeks) <= stock
  }

  // So the store has what's left of any one allowance.
  claim every i, it in demands { result.allowances[i] - it.drawn <= stock }

  // What's flown in is the most that the essentials lack, and is needed as soon as they lack any.
  claim if horizon.is_covered_by_ship {
    result.to_fly_in == 0 and result.first_short_week is none
  } else {
    is_shortfall(result.to_fly_in, result.first_short_week, stock, demands, horizon.weeks, arrivals)
  }

  // Essentials come first.
  spec essentials = demands.sum(it => still_to_draw(it, it.weekly.essential, horizon.weeks))
  spec are_covered = every week in 1..=horizon.weeks { lack(stock, demands, arrivals, week) <= 0 }
  claim result.relies_on_flight == (are_covered and essentials > stock)
  claim if are_covered or essentials <= stock {
    every i in 0..demands.size { result.allowances[i] >= demands[i].weekly.essential }
  }

  claim if essentials > stock {
    every i in 0..demands.size { result.allowances[i] <= demands[i].weekly.essential }
  }

  // The remainder is shared in proportion to further need.
  claim if essentials <= stock {
    every i in 0..demands.size {
      every j in 0..demands.size {
        in_proportion(
          result.allowances[i],
          demands[i].weekly,
          result.allowances[j],
          demands[j].weekly,
        )
      }
    }
  }

  // While the stock alone is short of essentials, everyone gets the same fraction of theirs.
  claim if essentials > stock {
    every i, a in demands {
      every j, b in demands {
        equally_short(result.allowances[i], a.weekly, result.allowances[j], b.weekly)
      }
    }
  }

  // Nobody goes without while the store has another unit a week for everyone.
  claim if used_by(result.allowances, demands, horizon.weeks) + demands.size * horizon.weeks
      <= stock {
    every i, it in demands {
      result.allowances[i]
        == if horizon.is_overdue { it.weekly.essential } else { it.weekly.normal }
    }
  }

  // Nor does anyone go short of essentials while the flights would bring that much in time.
  claim if every week in 1..=horizon.weeks {
    used_by(result.allowances, demands, week) + demands.size * week
      <= in_hand(stock, arrivals, week)
  } {
    every i, it in demands { result.allowances[i] >= it.weekly.essential }
  }

  // Nobody gets more than essentials while the ship is overdue.
  claim if horizon.is_overdue {
    every i in 0..demands.size { result.allowances[i] <= demands[i].weekly.essential }
  }

  // Somebody is rationed, or depends on a flight, just when there isn't enough for everyone.
  spec everything = demands.sum(it => still_to_draw(it, it.weekly.normal, horizon.weeks))
  spec all_normal = every i in 0..demands.size { result.allowances[i] == demands[i].weekly.normal }
  claim if not horizon.is_overdue {
    (everything <= stock) == (all_normal and not result.relies_on_flight)
  }

  claim if everything <= stock { result.to_fly_in == 0 }

  // The dial can't be turned any further, and it sets every allowance.
  claim is_highest(result.level, stock, demands, horizon, arrivals)
  claim every i in 0..demands.size {
    result.allowances[i] == share(demands[i].weekly, result.level)
  }

  level = highest_level(stock, demands, horizon, arrivals)
  proof essentials_are_half_way(stock, demands, horizon.weeks, arrivals)
  prove essentials == need(half, demands, horizon.weeks)
  prove are_covered == fits(half, stock, demands, horizon.weeks, arrivals)
  proof fits_each_week(half, stock, demands, horizon.weeks, arrivals)
  proof fits_each_week(level, stock, demands, horizon.weeks, arrivals)
  proof need_rises(demands, min(level, half), level, horizon.weeks, horizon.weeks)
  prove if level > half { essentials <= stock }
  proof need_rises(demands, half, 2 * half, horizon.weeks, horizon.weeks)
  prove everything == need(2 * half, demands, horizon.weeks)
  proof fits_up_to(level, half, stock, demands, horizon, arrivals)
  proof fits_up_to(level, horizon.ceiling(), stock, demands, horizon, arrivals)
  prove every a in demands {
    every b in demands {
      level < half
        or in_proportion(share(a.weekly, level), a.weekly, share(b.weekly, level), b.weekly)
    }
  } by {
    if level >= half { shares_are_in_proportion(a.weekly, b.weekly, level) }
  }

  prove every a in demands {
    every b in demands {
      level > half
        or equally_short(share(a.weekly, level), a.weekly, share(b.weekly, level), b.weekly)
    }
  } by {
    if level <= half { shares_are_equally_short(a.weekly, b.weekly, level) }
  }

  allowances = demands.map(demand => demand.weekly.at(level))
  prove every week in 1..=horizon.weeks {
    used_by(allowances, demands, week) == need(level, demands, week)
  } by {
    used_is_need(allowances, demands, level, week)
  }

  prove used_by(allowances, demands, horizon.weeks) == need(level, demands, horizon.weeks)
  prove if every it in demands { share(it.weekly, level) == it.weekly.normal } {
    need(level, demands, horizon.weeks) == everything
  }

  proof no_room_for_a_notch(level, stock, demands, horizon, arrivals)
  proof need_covers_each(demands, level, 1)
  proof none_counts_this_week(stock, arrivals)
  proof normal_use_fits(level, stock, demands, horizon.weeks, arrivals)
  on_hand = on_hand_by_week(stock, arrivals, horizon.weeks)
  (shortfall, first_short_week) = shortfall_at(half, demands, on_hand)
  Ration {
    allowances,
    to_fly_in: if horizon.is_covered_by_ship { 0 } else { shortfall },
    first_short_week: if horizon.is_covered_by_ship { none } else { first_short_week },
    relies_on_flight: shortfall == 0 and needed_at(half, demands, horizon.weeks) > stock,
    level,
  }
}

// What would still have to be flown in if this week's flights, which count from week 2, were
// landed.
pub fn to_arrange(stock: Size, demands: [Demand], weeks: Weeks, arrivals: [Arrival]) -> Int {
  claim is_shortfall_once_landed(result, stock, demands, weeks, arrivals)

  proof essentials_are_half_way(stock, demands, weeks, arrivals)
  var on_hand = on_hand_by_week(stock, arrivals, weeks)
  on_hand[0] = stock + arrivals.sum(it => if it.week <= 2 { it.quantity } else { 0 })
  shortfall_at(half, demands, on_hand).0
}

// The stock, plus the cargo that counts by then, for each week from this one on.
fn on_hand_by_week(stock: Size, arrivals: [Arrival], weeks: Weeks) -> List<Int> {
  claim result.size == weeks
  claim every week in 1..=weeks { result[week - 1] == in_hand(stock, arrivals, week) }

  List.filled_by(
    weeks,
    i => stock + arrivals.sum(it => if it.week <= i + 1 { it.quantity } else { 0 }),
  )
}

// Returns the most that would be lacking by the end of any week, and the first week with any lack.
fn shortfall_at(level: Level, demands: [Demand], on_hand: [Int]) -> (Int, Int?) {
  claim is_worst(result.0, result.1, level, demands, on_hand, on_hand.size)

  weekly = demands.sum(demand => demand.weekly.at(level))
  var needed = needed_at(level, demands, 1), most = 0, first_week: Int? = none
  for i, available in on_hand {
    invariant needed == need(level, demands, i + 1)
    invariant is_worst(most, first_week, level, demands, on_hand, i)

    proof a_week_adds(demands, level, i + 1)
    if needed > available and first_week is none { first_week = i + 1 }
    most = max(most, needed - available)
    needed += weekly
  }

  (most, first_week)
}

fn WeeklyUse.at(self, level: Level) -> Int {
  claim result == share(self, level)

  if level <= half { return portion(@essential, level) }
  @essential + portion(@normal - @essential, level - half)
}

// Returns so many notches' worth of `whole`, to the nearest unit.
fn portion(whole: Units, notches: Units) -> Int {
  claim 0 <= result <= whole

  (whole * notches + half / 2) / half
}

fn needed_at(level: Level, demands: [Demand], weeks: Weeks) -> Int {
  claim result == need(level, demands, weeks)

  demands.sum(demand => demand.need_at(level, weeks))
}

fn Demand.need_at(self, level: Level, weeks: Weeks) -> Int {
  allowance = @weekly.at(level)
  max(0, allowance - @drawn) + allowance * (weeks - 1)
}

fn Horizon.ceiling(self) -> Level {
  if @is_overdue { half } else { 2 * half }
}

fn highest_level(stock: Size, demands: [Demand], horizon: Horizon, arrivals: [Arrival]) -> Level {
  claim is_highest(result, stock, demands, horizon, arrivals)

  on_hand = on_hand_by_week(stock, arrivals, horizon.weeks)
  proof fits_each_week(0, stock, demands, horizon.weeks, arrivals)
  var low: Level = 0, high: Level = horizon.ceiling()
  while low < high {
    invariant low <= high <= horizon.ceiling()
      and fits(low, stock, demands, horizon.weeks, arrivals)
    invariant high == horizon.ceiling()
      or not fits(high + 1, stock, demands, horizon.weeks, arrivals)

    middle = (low + high + 1) / 2
    proof fits_each_week(middle, stock, demands, horizon.weeks, arrivals)
    flights_may_help = middle <= half and not arrivals.is_empty()
    if needed_at(middle, demands, horizon.weeks) <= stock
        or (flights_may_help and shortfall_at(middle, demands, on_hand).0 == 0) {
      low = middle
    } else {
      high = middle - 1
    }
  }

  low
}
