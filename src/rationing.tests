// Answers that were worked out by hand, and a whole winter played through.

fn demand(essential: Units, normal: Units, drawn: Size = 0) -> Demand {
  Demand { weekly: WeeklyUse { essential, normal }, drawn }
}

fn divided(stock: Size, demands: [Demand], horizon: Horizon, arrivals: [Arrival] = []) -> Ration {
  divide(Situation { stock, demands, horizon, arrivals })
}

// Returns the allowances, and how much has to be flown in.
fn over_ten_weeks(stock: Size, demands: [Demand]) -> (List<Int>, Int) {
  ration = divided(stock, demands, Horizon { weeks: 10 })
  (ration.allowances, ration.to_fly_in)
}

test "essentials come first, and the rest goes by further need" {
  // Of 100 a week, 70 are essential. The other 30 cover half of the further needs of 40 and 20.
  expect over_ten_weeks(1_000, [demand(10, 50), demand(60, 80)]) == ([30, 70], 0)
}

test "plenty gives normal use and no more" {
  expect over_ten_weeks(99_000, [demand(10, 50), demand(60, 80)]) == ([50, 80], 0)
}

test "a shortage is shared by essential use, and the rest has to be flown in" {
  demands = [demand(10, 50), demand(60, 80)]
  expect over_ten_weeks(350, demands) == ([5, 30], 350)
  expect over_ten_weeks(699, demands) == ([10, 59], 1)
  expect over_ten_weeks(700, demands) == ([10, 60], 0)
}

test "equal needs get equal allowances, and an odd unit stays in stock" {
  expect over_ten_weeks(30, [demand(0, 5), demand(0, 5)]) == ([1, 1], 0)
}

test "a department that has gone over needs nothing more this week" {
  // The first needs 1 more week and the second needs 2, so 30 in stock gives them 10 each.
  ration = divided(30, [demand(0, 20, drawn: 50), demand(0, 20)], Horizon { weeks: 2 })
  expect ration.allowances == [10, 10]
}

test "an overdue ship holds everyone to essentials" {
  overdue = Horizon { weeks: 1, is_overdue: true }
  expect divided(1_000, [demand(10, 50), demand(60, 80)], overdue).allowances == [10, 60]
}

test "no departments, no stock, and the largest figures" {
  expect over_ten_weeks(5, []) == ([], 0)
  expect over_ten_weeks(0, [demand(0, 0), demand(1, 1)]) == ([0, 0], 10)

  billion = 1_000_000_000
  ration = divided(billion, [demand(0, billion), demand(1, 1)], Horizon { weeks: 2_000_000 })
  expect ration.allowances == [499, 1]
}

test "a winter of drawing every allowance never runs out, or cuts anyone's ration" (
  opening_stock: u16,
  uses: List<(u8, u8)>,
) {
  demands = uses.map(((essential, further)) => demand(essential, Int(essential) + further))
  var stock = Int(opening_stock), last_week = List.filled(demands.size, 0)
  for weeks in reverse 1..=20 {
    allowances = divided(stock, demands, Horizon { weeks }).allowances
    for i, allowance in allowances { expect allowance >= last_week[i] }
    stock -= allowances.sum()
    expect stock >= 0
    last_week = allowances
  }

  // Unless everyone had their normal use, less than a unit each is left over.
  expect last_week == demands.map(it => it.weekly.normal) or stock < demands.size
}

// ## Flights

// Divides diesel between the mill and the camp of `small_mine`. Each flight is a week and a
// quantity.
fn diesel(stock: Size, weeks: Weeks, flights: [(Int, Units)]) -> Ration {
  arrivals = flights.map(((week, quantity)) => Arrival { week, quantity })
  divided(stock, [demand(10, 50), demand(60, 80)], Horizon { weeks }, arrivals)
}

fn Ration.figures(self) -> (List<Int>, Int, Int?) { (@allowances, @to_fly_in, @first_short_week) }

test "a flight helps only the weeks from its own on" {
  expect diesel(1_000, 16, []).figures() == ([9, 53], 120, some(15))
  expect diesel(1_000, 16, [(15, 120)]).figures() == ([10, 60], 0, none)
  expect diesel(1_000, 16, [(16, 120)]).figures() == ([9, 57], 50, some(15))
  expect diesel(1_000, 16, [(17, 120)]).figures() == ([9, 53], 120, some(15))
  expect diesel(1_000, 16, [(16, 60), (3, 60)]).figures() == ([10, 60], 0, none)
  expect diesel(35, 16, [(2, 2_000)]).figures() == ([5, 30], 35, some(1))
}

test "the amount to fly in is the worst week's, and is needed by the first that's short" {
  // Week 2 lacks 40, weeks 3 to 8 lack nothing, and week 10 lacks 100.
  expect diesel(100, 10, [(3, 500)]).figures() == ([7, 43], 100, some(2))
}

test "flights count only toward essentials" {
  (short, ample) = (diesel(1_000, 16, [(3, 2_000)]), diesel(1_000, 10, [(3, 2_000)]))
  expect short.allowances == [10, 60] and short.relies_on_flight
  expect ample.allowances == [30, 70] and not ample.relies_on_flight
}

test "if flights land as booked, a winter of drawing every allowance never runs out" (
  opening_stock: u16,
  uses: List<(u8, u8)>,
  flights: List<(u8, u16)>,
) {
  demands = uses.map(((essential, further)) => demand(essential, Int(essential) + further))
  var arrivals = flights.map(((week, quantity)) => Arrival { week: 2 + week % 24, quantity })
  var stock = Int(opening_stock), last_week = List.filled(demands.size, 0)
  for weeks in reverse 1..=20 {
    allowances = divided(stock, demands, Horizon { weeks }, arrivals).allowances
    for i, allowance in allowances { expect allowance >= last_week[i] }
    stock -= allowances.sum()
    expect stock >= 0
    last_week = allowances

    stock += arrivals.sum(it => if it.week == 2 { it.quantity } else { 0 })
    arrivals = arrivals.filter(it => it.week > 2).map(it => Arrival { ..it, week: it.week - 1 })
  }
}
