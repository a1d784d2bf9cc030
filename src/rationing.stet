// How one supply is divided among the departments. Nothing here knows about the store or the clock.
//
// Picture one dial for the whole mine. Over its first half, every allowance rises from nothing to
// the department's essential use. Over its second half, every allowance rises from there to its
// normal use. The dial is turned as far as the stock allows. Booked flights can help it through
// the first half, and no further.
//
// rationing_rules.stet spells out the claims, and rationing_proofs.stet has their proofs.
part rationing_proofs
part rationing_rules

import ../share/weeks { flies_this_week, next_week }

pub type Units = Int where 0 <= it <= 1_000_000_000, "Enter a whole number from 0 to a billion."

pub data WeeklyUse { essential: Units, normal: Units }
  where essential <= normal, "Essential use can't be more than normal use."

// One department's call on a supply. `drawn` is what it has taken so far this week.
pub data Demand { weekly: WeeklyUse, drawn: Size = 0 }

pub type Weeks = Int where 1 <= it <= 2_000_000

// How long the stock has to last, counting this week. Once the ship is overdue, that isn't known,
// so nobody gets more than their essential use. A ship that's due as this week begins covers it, so
// nothing has to be flown in, though what's in store is still divided.
pub data Horizon { weeks: Weeks, is_overdue: Bool = false, is_covered_by_ship: Bool = false }

// Cargo on a booked flight, and the first week that it counts for. That's never this one.
pub data Arrival { week: Int, quantity: Units } where week >= next_week

// All that the division of one supply depends on.
pub data Situation {
  stock: Size,
  demands: List<Demand>,
  horizon: Horizon,
  arrivals: List<Arrival> = [],
}

// The allowances are in the order of the demands. `first_short_week` is none unless some has to be
// flown in, and `relies_on_flight` says that only the arrivals keep that at 0.
pub type Ration {
  pub readonly allowances: List<Int>,
  pub readonly to_fly_in: Int,
  pub readonly first_short_week: Int?,
  pub readonly relies_on_flight: Bool,
  level: Level,
}

// Each half of the dial has so many notches that one never adds more than a unit to an allowance.
const half = 1_000_000_000

type Level = Int where 0 <= it <= 2 * half

pub fn divide(situation: Situation) -> Ration {
  claim has_an_allowance_each(result, situation)
  claim stays_within_normal_use(result, situation)
  claim never_runs_out(result, situation)
  claim store_has_what_is_left(result, situation)
  claim extra_comes_from_stock_alone(result, situation)
  claim covered_essentials_are_given(result, situation)
  claim shortage_gives_no_extra(result, situation)
  claim overdue_ship_gives_no_extra(result, situation)
  claim remainder_goes_by_further_need(result, situation)
  claim shortage_is_shared_equally(result, situation)
  claim only_rounding_holds_back_stock(result, situation)
  claim only_rounding_holds_back_essentials(result, situation)
  claim is_rationed_just_when_scarce(result, situation)
  claim flies_in_just_what_lacks(result, situation)
  claim plenty_needs_no_flight(result, situation)
  claim says_if_it_relies_on_a_flight(result, situation)
  claim dial_goes_no_further(result, situation)
  claim dial_sets_every_allowance(result, situation)

  Situation { stock, demands, horizon, arrivals } = situation
  level = highest_level(stock, demands, horizon, arrivals)
  on_hand = on_hand_by_week(stock, arrivals, horizon.weeks)
  (shortfall, first_short_week) = shortfall_at(half, demands, on_hand)
  ration = Ration {
    allowances: demands.map(demand => demand.weekly.at(level)),
    to_fly_in: if horizon.is_covered_by_ship { 0 } else { shortfall },
    first_short_week: if horizon.is_covered_by_ship { none } else { first_short_week },
    relies_on_flight: shortfall == 0 and needed_at(half, demands, horizon.weeks) > stock,
    level,
  }

  proof the_dial_keeps_the_rules(ration, situation)
  ration
}

// What would still have to be flown in if this week's flights were landed.
pub fn to_arrange(situation: Situation) -> Int {
  claim is_shortfall_once_landed(
    result, situation.stock, situation.demands, situation.horizon.weeks, situation.arrivals,
  )

  Situation { stock, demands, horizon, arrivals } = situation
  landed = arrivals.sum(it => if flies_this_week(it.week) { it.quantity } else { 0 })
  later = arrivals.filter(it => not flies_this_week(it.week))
  on_hand = on_hand_by_week(stock + landed, later, horizon.weeks)

  proof essentials_are_half_way(stock, demands, horizon.weeks, arrivals)
  prove every week in 1..=horizon.weeks {
    lack_once_landed(stock, demands, arrivals, week)
      == need(half, demands, week) - on_hand[week - 1]
  }

  shortfall_at(half, demands, on_hand).0
}

// The stock, plus the cargo that counts by then, for each week from this one on.
fn on_hand_by_week(stock: Size, arrivals: [Arrival], weeks: Weeks) -> List<Int> {
  claim result.size == weeks
  claim every week in 1..=weeks { result[week - 1] == in_hand(stock, arrivals, week) }

  List.filled_by(
    weeks,
    i => stock + arrivals.sum(it => if it.week <= i + 1 { it.quantity } else { 0 }),
  )
}

// Returns the most that would be lacking by the end of any week, and the first week with any lack.
fn shortfall_at(level: Level, demands: [Demand], on_hand: [Int]) -> (Int, Int?) {
  claim is_worst(result.0, result.1, level, demands, on_hand, on_hand.size)

  weekly = demands.sum(demand => demand.weekly.at(level))
  var needed = needed_at(level, demands, 1), most = 0, first_week: Int? = none
  for i, available in on_hand {
    invariant needed == need(level, demands, i + 1)
    invariant is_worst(most, first_week, level, demands, on_hand, i)

    if needed > available and first_week is none { first_week = i + 1 }
    most = max(most, needed - available)
    needed += weekly
  }

  (most, first_week)
}

fn WeeklyUse.at(self, level: Level) -> Int {
  claim result == share(self, level)

  if level <= half { return portion(@essential, level) }
  @essential + portion(@normal - @essential, level - half)
}

// Returns so many notches' worth of `whole`, to the nearest unit.
fn portion(whole: Units, notches: Units) -> Int {
  claim 0 <= result <= whole

  (whole * notches + half / 2) / half
}

fn needed_at(level: Level, demands: [Demand], weeks: Weeks) -> Int {
  claim result == need(level, demands, weeks)

  demands.sum(demand => demand.need_at(level, weeks))
}

fn Demand.need_at(self, level: Level, weeks: Weeks) -> Int {
  allowance = @weekly.at(level)
  max(0, allowance - @drawn) + allowance * (weeks - 1)
}

fn Horizon.ceiling(self) -> Level {
  if @is_overdue { half } else { 2 * half }
}

fn highest_level(stock: Size, demands: [Demand], horizon: Horizon, arrivals: [Arrival]) -> Level {
  claim is_highest(result, stock, demands, horizon, arrivals)

  on_hand = on_hand_by_week(stock, arrivals, horizon.weeks)
  var low: Level = 0, high: Level = horizon.ceiling()
  while low < high {
    // The stock lasts at `low`, and at nothing above `high`.
    invariant low <= high <= horizon.ceiling()
      and fits(low, stock, demands, horizon.weeks, arrivals)
    invariant high == horizon.ceiling()
      or not fits(high + 1, stock, demands, horizon.weeks, arrivals)

    middle = (low + high + 1) / 2
    proof fits_each_week(middle, stock, demands, horizon.weeks, arrivals)
    flights_may_help = middle <= half and not arrivals.is_empty()
    if needed_at(middle, demands, horizon.weeks) <= stock
        or (flights_may_help and shortfall_at(middle, demands, on_hand).0 == 0) {
      low = middle
    } else {
      high = middle - 1
    }
  }

  low
}
