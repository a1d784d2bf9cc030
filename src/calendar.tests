import ./helpers/dates { on }
import ./rationing { Demand, Situation, WeeklyUse }

// March 1 is a Monday.
test "the ship's own week counts, unless it comes on the Monday" {
  today = on(each("2027-03-01", "2027-03-07"))
  expect horizon(today, on("2027-03-08")) == Horizon { weeks: 1 }
  expect horizon(today, on("2027-03-09")) == Horizon { weeks: 2 }
  expect horizon(today, on("2027-05-10")) == Horizon { weeks: 10 }
}

test "a ship is overdue from the day after its date" {
  due = on("2027-03-03")
  expect horizon(due, due) == Horizon { weeks: 1 }
  expect horizon(on(each("2027-03-04", "2031-01-01")), due)
    == Horizon { weeks: 1, is_overdue: true }
}

test "cargo is needed by the Sunday before the week that would lack it, which may be today" {
  today = on(each("2027-03-01", "2027-03-07"))
  expect deadline(today, 1) == :now
  expect deadline(today, 2) == :sunday(on("2027-03-07"))
  expect deadline(today, 15) == :sunday(on("2027-06-06"))
}

test "once the essentials will last, keeping to the allowances never calls for a flight" (
  days_to_wait: u8,
  spare: u8,
  uses: List<(u8, u8)>,
) {
  first_day = on("2027-03-01")
  due = first_day.plus_days(days_to_wait) else panic("that's within a year")
  var demands = uses.map(((essential, further)) => Demand {
    weekly: WeeklyUse { essential, normal: Int(essential) + further },
  })

  var stock = Int(spare)
    + rationing.divide(Situation { stock: 0, demands, horizon: horizon(first_day, due) }).to_fly_in
  for days in 0..=Int(days_to_wait) {
    today = first_day.plus_days(days) else panic("that's within a year")
    if today == today.monday() {
      for edit demand in demands { demand.drawn = 0 }
    }

    ration = rationing.divide(Situation { stock, demands, horizon: horizon(today, due) })
    expect ration.to_fly_in == 0
    for i, allowance in ration.allowances {
      stock -= allowance - demands[i].drawn
      demands[i].drawn = allowance
    }
  }
}

test "it's still Sunday in Alaska when Monday begins in UTC" {
  expect date_in("America/Anchorage", on("2027-03-08").start_of_day()) == on("2027-03-07")
}
