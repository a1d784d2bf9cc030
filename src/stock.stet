// Each department's allowance, and the one way that stock changes: by an entry in the ledger.
part of state

// ## Allowances
// They're never saved, so they can't fall behind the stock, the calendar or the ship.

pub fn State.drawn_in(self, supply_id: Str, department_id: Str, week: Date) -> Size {
  claim result == (@drawn.row((supply_id, department_id, week)) else 0)

  @drawn.get((supply_id, department_id, week)) else 0
}

pub fn State.demands(self, supply_id: Str, supply: Supply, today: Date) -> List<Demand> {
  claim result.size == supply.needs.size
  claim every i, need in supply.needs {
    result[i].weekly == need.weekly
      and result[i].drawn == (@drawn.row((supply_id, need.department_id, today.monday())) else 0)
  }

  supply.needs.map(need => Demand {
    weekly: need.weekly,
    drawn: @drawn_in(supply_id, need.department_id, today.monday()),
  })
}

// The flights that count for a supply: each one that's booked with it, unless its date has passed.
pub fn State.expected_flights(self, supply_id: Str, today: Date) -> List<(Text, Flight)> {
  claim every (id, flight) in result {
    identical(@flights.row(id), some(flight)) and is_expected(flight, supply_id, today)
  }

  claim every id: Text {
    if @flights.row(id) is some(flight) and is_expected(flight, supply_id, today) {
      any (found, _) in result { found == id }
    }
  }

  claim every i in 0..result.size {
    every j in 0..i { result[i].0 != result[j].0 }
  }

  var booked = @flights.all_with_key(it => it.booked_supply, supply_id).to_list()
  booked.retain(((_, flight)) => not flight.is_overdue(today))
  booked
}

spec fn is_expected(flight: Flight, supply_id: Str, today: Date) -> Bool {
  flight.status is :booked
    and flight.cargo.has(supply_id)
    and flight.date.day_number() >= today.day_number()
}

// What those flights will bring, each from the Monday after its date.
pub fn State.arrivals(self, supply_id: Str, today: Date) -> List<Arrival> {
  spec expected = @expected_flights(supply_id, today)
  claim result.size == expected.size
  claim every i, (_, flight) in expected {
    flight.cargo.get(supply_id) == result[i].quantity
      and result[i].week == calendar.first_week_after(today, flight.date)
  }

  @expected_flights(supply_id, today).map(((_, flight)) => Arrival {
    week: calendar.first_week_after(today, flight.date),
    quantity: flight.cargo[supply_id],
  })
}

// These are `divide`'s promises, made of this supply's stock, uses and flights, this week's draws
// and this date. They'd notice if any of those were swapped for another on the way.
pub fn State.ration(self, supply_id: Str, supply: Supply, today: Date, due: Date) -> Ration {
  spec needs = supply.needs
  spec demands = @demands(supply_id, supply, today)
  spec arrivals = @arrivals(supply_id, today)
  spec weeks = calendar.horizon(today, due).weeks
  spec is_overdue = today.day_number() > due.day_number()
  claim result.allowances.size == needs.size
  claim every i, need in needs { 0 <= result.allowances[i] <= need.weekly.normal }
  claim every week in 1..=weeks {
    rationing.used_by(result.allowances, demands, week)
      <= rationing.in_hand(supply.stock, arrivals, week)
  }

  claim if any i, need in needs { result.allowances[i] > need.weekly.essential } {
    rationing.used_by(result.allowances, demands, weeks) <= supply.stock
  }

  // What's flown in is the most that the essentials lack in the weeks that begin before the ship,
  // or in this one if it's overdue. They're counted from the dates, so as not to share `horizon`'s
  // mistakes.
  spec weeks_to_cover = if is_overdue {
    1
  } else {
    (due.day_number() - today.monday().day_number() + 6) / 7
  }

  claim rationing.is_shortfall(
    result.to_fly_in, result.first_short_week, supply.stock, demands, weeks_to_cover, arrivals,
  )

  // Essentials come first.
  spec essentials = demands.sum(it => rationing.still_to_draw(it, it.weekly.essential, weeks))
  spec are_covered = every week in 1..=weeks {
    rationing.lack(supply.stock, demands, arrivals, week) <= 0
  }

  claim result.relies_on_flight == (are_covered and essentials > supply.stock)
  claim if are_covered or essentials <= supply.stock {
    every i, need in needs { result.allowances[i] >= need.weekly.essential }
  }

  claim if essentials > supply.stock or is_overdue {
    every i, need in needs { result.allowances[i] <= need.weekly.essential }
  }

  claim if essentials > supply.stock {
    every i, a in needs {
      every j, b in needs {
        rationing.equally_short(result.allowances[i], a.weekly, result.allowances[j], b.weekly)
      }
    }
  }

  // The remainder goes by further need, and somebody is rationed just when there isn't enough.
  claim if essentials <= supply.stock {
    every i, a in needs {
      every j, b in needs {
        rationing.in_proportion(result.allowances[i], a.weekly, result.allowances[j], b.weekly)
      }
    }
  }

  spec everything = demands.sum(it => rationing.still_to_draw(it, it.weekly.normal, weeks))
  spec all_normal = every i, need in needs { result.allowances[i] == need.weekly.normal }
  claim if not is_overdue {
    (everything <= supply.stock) == (all_normal and not result.relies_on_flight)
  }

  claim if everything <= supply.stock { result.to_fly_in == 0 }

  // Nobody goes without while the store has another unit a week for everyone.
  claim if rationing.used_by(result.allowances, demands, weeks) + needs.size * weeks
      <= supply.stock {
    every i, need in needs {
      result.allowances[i] == if is_overdue { need.weekly.essential } else { need.weekly.normal }
    }
  }

  // Nor does anyone go short of essentials while the flights would bring that much in time.
  claim if every week in 1..=weeks {
    rationing.used_by(result.allowances, demands, week) + needs.size * week
      <= rationing.in_hand(supply.stock, arrivals, week)
  } {
    every i, need in needs { result.allowances[i] >= need.weekly.essential }
  }

  rationing.divide(
    supply.stock,
    @demands(supply_id, supply, today),
    calendar.horizon(today, due),
    @arrivals(supply_id, today),
  )
}

// This is 0 until the ship has a date, and for a department that doesn't use the supply.
pub fn State.allowance(self, supply_id: Str, department_id: Str, today: Date) -> Int {
  claim result == 0
    or (@supplies.row(supply_id) is some(saved) and any need in saved.needs {
      need.department_id == department_id and 0 < result <= need.weekly.normal
    })

  // It's the department's own line of the division, for the saved supply and the ship's date.
  claim if @supplies.row(supply_id) is some(saved) and @ship_due is some(due) {
    every i, need in saved.needs {
      if need.department_id == department_id and rows.has_one_line_each(saved.needs) {
        result == @ration(supply_id, saved, today, due).allowances[i]
      }
    }
  } else {
    result == 0
  }

  supply = @supplies.get(supply_id) else return 0
  due = @ship_due else return 0
  position = supply.position_of(department_id) else return 0
  @ration(supply_id, supply, today, due).allowances[position]
}

pub fn State.left_to_draw(self, supply_id: Str, department_id: Str, today: Date) -> Int {
  spec taken = @drawn.row((supply_id, department_id, today.monday())) else 0
  claim result == max(0, @allowance(supply_id, department_id, today) - taken)

  // The store always has what a head is told is left.
  claim result <= @stock_of(supply_id)

  drawn = @drawn_in(supply_id, department_id, today.monday())
  max(0, @allowance(supply_id, department_id, today) - drawn)
}

// ## The ledger

pub spec fn State.stock_of(self, supply_id: Str) -> Int { @supplies.row(supply_id)?.stock else 0 }

// Whether the supply is on the sheet, and its stock would still be from 0 to a billion.
pub spec fn State.can_move(self, supply_id: Str, change: Int) -> Bool {
  @supplies.row(supply_id) is some(supply) and 0 <= supply.stock + change <= 1_000_000_000
}

// Whether this supply's stock has moved by just this much since `was`, and no other has.
pub spec fn State.has_moved(self, was: State, supply_id: Str, change: Int) -> Bool {
  @stock_of(supply_id) == was.stock_of(supply_id) + change
    and @supplies.differs_only_at(was.supplies, supply_id)
}

// Whether just this much has left the stock since `was`, and counts against this department's week.
pub spec fn State.has_issued(
  self,
  was: State,
  supply_id: Str,
  department_id: Str,
  week: Date,
  quantity: Int,
) -> Bool {
  @has_moved(was, supply_id, -quantity)
    and @drawn_in(supply_id, department_id, week)
      == was.drawn_in(supply_id, department_id, week) + quantity
    and @drawn.differs_only_at(was.drawn, (supply_id, department_id, week))
}

// Records a delivery, a flight's cargo or a count, which is no department's.
pub fn State.restock(
  edit self,
  edit tx: saved_state.Tx,
  supply_id: Str,
  cause: Cause,
  change: Int,
  note: Note,
) {
  claim succeeds == (old self).can_move(supply_id, change)
  claim if succeeds { @has_moved(old self, supply_id, change) }

  week = @week_at(tx.now)
  @post(edit tx, Entry { supply_id, cause, change, week, note, author_id: tx.user_id, at: tx.now })
}

// Takes `quantity` out of the stock for a department. A negative one is put back.
pub fn State.issue(
  edit self,
  edit tx: saved_state.Tx,
  supply_id: Str,
  department_id: Str,
  cause: Cause,
  quantity: Int,
) {
  spec this_week = (old self).week_at((old tx).now)
  claim succeeds == (old self).can_move(supply_id, -quantity)
  claim if succeeds {
    @has_issued(old self, supply_id, department_id, this_week, quantity)
  }

  week = @week_at(tx.now)
  @post(edit tx, Entry {
    supply_id,
    cause,
    change: -quantity,
    department_id,
    week,
    author_id: tx.user_id,
    at: tx.now,
  })

  total = @drawn_in(supply_id, department_id, week) + quantity
  @drawn.put((supply_id, department_id, week), total)
}

fn State.post(edit self, edit tx: saved_state.Tx, entry: Entry) {
  var supply = access.supply(self, entry.supply_id)
  supply.check_has(-entry.change)
  supply.stock = Units.of(supply.stock + entry.change)
    else fail calls.invalid("The stock can't be over a billion. Count it in a larger unit.")
  @supplies.put(entry.supply_id, supply)
  @ledger.insert(tx.new_id(), entry)
}

// An undo doesn't change the answer, and nor does removing the supply or the department.
pub fn State.has_draw_in(self, week: Date) -> Bool {
  // The rule and the mutation both call this, so only this claim would notice a mistake in it.
  claim result == any id: Text {
    @ledger.row(id) is some(entry) and entry.week == week and entry.cause is :draw | :approval(_)
  }

  @ledger.all().values().any(entry => entry.week == week and entry.cause is :draw | :approval(_))
}

pub fn State.is_undone(self, entry_id: Str) -> Bool {
  claim result == any id: Text {
    @ledger.row(id)?.cause is some(:undo(source) | :approval(source)) and source == entry_id
  }

  @ledger.count_by(it => it.source, entry_id) > 0
}

// A later entry's id sorts after an earlier one's.
pub fn State.is_counted_since(self, supply_id: Str, entry_id: Str) -> Bool {
  // The rule and the mutation both call this, so only this claim would notice a mistake in it.
  claim result == any id: Text {
    id > entry_id
      and @ledger.row(id) is some(entry)
      and entry.cause is :count
      and entry.supply_id == supply_id
  }

  newest = @ledger.all_with_key(it => it.counted_supply, supply_id).reversed().limit(1).keys()
  newest.any(id => id > entry_id)
}
