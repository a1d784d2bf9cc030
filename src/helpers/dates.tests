// Dates for tests.
import time { Date }

pub fn on(date: Str) -> Date { Date.parse(date) else panic("that isn't a date") }

// Days are counted from Monday 1 March 2027, when a scene begins.
pub fn date_of(days: Int) -> Date {
  on("2027-03-01").plus_days(days) else panic("that's within a few years")
}
