// Each department's allowance. It's never saved, so it can't fall behind the stock, the calendar or
// the ship.
part of state

pub fn State.drawn_in(self, supply_id: Str, department_id: Str, week: Date) -> Size {
  claim result == (@drawn.row((supply_id, department_id, week)) else 0)

  @drawn.get((supply_id, department_id, week)) else 0
}

pub fn State.demands(self, supply_id: Str, supply: Supply, today: Date) -> List<Demand> {
  claim result.size == supply.needs.size
  claim every i, need in supply.needs {
    result[i].weekly == need.weekly
      and result[i].drawn == (@drawn.row((supply_id, need.department_id, today.monday())) else 0)
  }

  supply.needs.map(need => Demand {
    weekly: need.weekly,
    drawn: @drawn_in(supply_id, need.department_id, today.monday()),
  })
}

// Gathers all that a supply's division depends on, with the ship due on this date.
pub fn State.situation(self, supply_id: Str, supply: Supply, today: Date, due: Date) -> Situation {
  claim result.stock == supply.stock and result.horizon == calendar.horizon(today, due)
  claim identical(result.demands, @demands(supply_id, supply, today))
  claim identical(result.arrivals, @arrivals(supply_id, today))

  Situation {
    stock: supply.stock,
    demands: @demands(supply_id, supply, today),
    horizon: calendar.horizon(today, due),
    arrivals: @arrivals(supply_id, today),
  }
}

// These are `divide`'s promises, made of this supply's stock, uses and flights, this week's draws
// and this date. They'd notice if any of those were swapped for another on the way.
pub fn State.ration(self, supply_id: Str, supply: Supply, today: Date, due: Date) -> Ration {
  spec needs = supply.needs
  spec demands = @demands(supply_id, supply, today)
  spec arrivals = @arrivals(supply_id, today)
  spec weeks = calendar.horizon(today, due).weeks
  spec is_overdue = today.day_number() > due.day_number()
  claim result.allowances.size == needs.size
  claim every i, need in needs { 0 <= result.allowances[i] <= need.weekly.normal }
  claim every week in 1..=weeks {
    rationing.used_by(result.allowances, demands, week)
      <= rationing.in_hand(supply.stock, arrivals, week)
  }

  claim if any i, need in needs { result.allowances[i] > need.weekly.essential } {
    rationing.used_by(result.allowances, demands, weeks) <= supply.stock
  }

  // What's flown in is the most that the essentials lack in the weeks that begin before the ship,
  // or in this one if it's overdue. They're counted from the dates, so as not to share `horizon`'s
  // mistakes.
  spec weeks_to_cover = if is_overdue {
    1
  } else {
    (due.day_number() - today.monday().day_number() + 6) / 7
  }

  claim rationing.is_shortfall(
    result.to_fly_in, result.first_short_week, supply.stock, demands, weeks_to_cover, arrivals,
  )

  // Essentials come first.
  spec essentials = demands.sum(it => rationing.still_to_draw(it, it.weekly.essential, weeks))
  spec are_covered = every week in 1..=weeks {
    rationing.lack(supply.stock, demands, arrivals, week) <= 0
  }

  claim result.relies_on_flight == (are_covered and essentials > supply.stock)
  claim if are_covered or essentials <= supply.stock {
    every i, need in needs { result.allowances[i] >= need.weekly.essential }
  }

  claim if essentials > supply.stock or is_overdue {
    every i, need in needs { result.allowances[i] <= need.weekly.essential }
  }

  claim if essentials > supply.stock {
    every i, a in needs {
      every j, b in needs {
        rationing.equally_short(result.allowances[i], a.weekly, result.allowances[j], b.weekly)
      }
    }
  }

  // The remainder goes by further need, and somebody is rationed just when there isn't enough.
  claim if essentials <= supply.stock {
    every i, a in needs {
      every j, b in needs {
        rationing.in_proportion(result.allowances[i], a.weekly, result.allowances[j], b.weekly)
      }
    }
  }

  spec everything = demands.sum(it => rationing.still_to_draw(it, it.weekly.normal, weeks))
  spec all_normal = every i, need in needs { result.allowances[i] == need.weekly.normal }
  claim if not is_overdue {
    (everything <= supply.stock) == (all_normal and not result.relies_on_flight)
  }

  claim if everything <= supply.stock { result.to_fly_in == 0 }

  // Nobody goes without while the store has another unit a week for everyone.
  claim if rationing.used_by(result.allowances, demands, weeks) + needs.size * weeks
      <= supply.stock {
    every i, need in needs {
      result.allowances[i] == if is_overdue { need.weekly.essential } else { need.weekly.normal }
    }
  }

  // Nor does anyone go short of essentials while the flights would bring that much in time.
  claim if every week in 1..=weeks {
    rationing.used_by(result.allowances, demands, week) + needs.size * week
      <= rationing.in_hand(supply.stock, arrivals, week)
  } {
    every i, need in needs { result.allowances[i] >= need.weekly.essential }
  }

  rationing.divide(@situation(supply_id, supply, today, due))
}

// This is 0 until the ship has a date, and for a department that doesn't use the supply.
pub fn State.allowance(self, supply_id: Str, department_id: Str, today: Date) -> Int {
  claim result == 0
    or (@supplies.row(supply_id) is some(saved) and any need in saved.needs {
      need.department_id == department_id and 0 < result <= need.weekly.normal
    })

  // It's the department's own line of the division, for the saved supply and the ship's date.
  claim if @supplies.row(supply_id) is some(saved) and @ship_due is some(due) {
    every i, need in saved.needs {
      if need.department_id == department_id and rows.has_one_line_each(saved.needs) {
        result == @ration(supply_id, saved, today, due).allowances[i]
      }
    }
  } else {
    result == 0
  }

  supply = @supplies.get(supply_id) else return 0
  due = @ship_due else return 0
  position = supply.position_of(department_id) else return 0
  @ration(supply_id, supply, today, due).allowances[position]
}

pub fn State.left_to_draw(self, supply_id: Str, department_id: Str, today: Date) -> Int {
  spec taken = @drawn.row((supply_id, department_id, today.monday())) else 0
  claim result == max(0, @allowance(supply_id, department_id, today) - taken)

  // The store always has what a head is told is left.
  claim result <= @stock_of(supply_id)

  drawn = @drawn_in(supply_id, department_id, today.monday())
  max(0, @allowance(supply_id, department_id, today) - drawn)
}
