// What booked flights will bring. It isn't stock, and reaches the allowances only from here.
part of state

// The flights that count for a supply: each one that's booked with it, unless its date has passed.
pub fn State.expected_flights(self, supply_id: Str, today: Date) -> List<(Text, Flight)> {
  claim every (id, flight) in result {
    identical(@flights.row(id), some(flight)) and is_expected(flight, supply_id, today)
  }

  claim every id: Text {
    if @flights.row(id) is some(flight) and is_expected(flight, supply_id, today) {
      any (found, _) in result { found == id }
    }
  }

  claim every i in 0..result.size {
    every j in 0..i { result[i].0 != result[j].0 }
  }

  var booked = @flights.all_with_key(it => it.booked_supply, supply_id).to_list()
  booked.retain(((_, flight)) => not flight.is_overdue(today))
  booked
}

spec fn is_expected(flight: Flight, supply_id: Str, today: Date) -> Bool {
  flight.status is :booked
    and flight.cargo.has(supply_id)
    and flight.date.day_number() >= today.day_number()
}

// What those flights will bring, each from the Monday after its date.
pub fn State.arrivals(self, supply_id: Str, today: Date) -> List<Arrival> {
  spec expected = @expected_flights(supply_id, today)
  claim result.size == expected.size
  claim every i, (_, flight) in expected {
    flight.cargo.get(supply_id) == result[i].quantity
      and result[i].week == calendar.first_week_after(today, flight.date)
  }

  @expected_flights(supply_id, today).map(((_, flight)) => Arrival {
    week: calendar.first_week_after(today, flight.date),
    quantity: flight.cargo[supply_id],
  })
}
