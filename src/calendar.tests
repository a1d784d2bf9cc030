pub fn on(date: Str) -> Date { Date.parse(date) else panic("that isn't a date") }

// March 1 is a Monday.
test "the ship's own week counts, unless it comes on the Monday" {
  today = on(each("2027-03-01", "2027-03-07"))
  expect horizon(today, on("2027-03-08")) == Horizon { weeks: 1 }
  expect horizon(today, on("2027-03-09")) == Horizon { weeks: 2 }
  expect horizon(today, on("2027-05-10")) == Horizon { weeks: 10 }
}

test "a ship is overdue from the day after its date" {
  due = on("2027-03-03")
  expect horizon(due, due) == Horizon { weeks: 1 }
  expect horizon(on(each("2027-03-04", "2031-01-01")), due)
    == Horizon { weeks: 1, is_overdue: true }
}

test "it's still Sunday in Alaska when Monday begins in UTC" {
  expect date_in("America/Anchorage", on("2027-03-08").start_of_day()) == on("2027-03-07")
}
