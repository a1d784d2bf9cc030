// How dates and amounts are written, so that every screen agrees.
import time { Date }
import zone
import ../../../src/calendar { Deadline }

pub fn long_date(date: Date) -> Text { zone.format("%A %-d %B %Y", date.start_of_day()) }
pub fn short_date(date: Date) -> Text { zone.format("%-d %b", date.start_of_day()) }

pub fn days(count: Int) -> Text { count.with_noun("day", "days") }
pub fn weeks(count: Int) -> Text { count.with_noun("week", "weeks") }

pub fn moved_by(day_count: Int) -> Text {
  "{days(day_count.abs())} {if day_count < 0 { "earlier" } else { "later" }}"
}

expect moved_by(-1) == "1 day earlier" and moved_by(9) == "9 days later"

pub fn amount(count: Int, unit: Str) -> Text { "{count.with_commas()} {unit}" }

pub fn week_of(day: Date) -> Text {
  sunday = day.monday().plus_days(6) else panic("the year 9999 is far off")
  "Monday {short_date(day.monday())} to Sunday {short_date(sunday)}"
}

pub fn monday_after(day: Date) -> Text {
  "Monday {short_date(day.monday().plus_days(7) else panic("the year 9999 is far off"))}"
}

pub fn from_to(before: Int, after: Int) -> Text {
  if before != after { return "{before.with_commas()} → {after.with_commas()}" }
  if after == 0 { "None" } else { "Still {after.with_commas()}" }
}

// This follows an amount to fly in, and is empty if there's none.
pub fn needed(deadline: Deadline?) -> Text {
  match deadline {
    none => ""
    some(:now) => ", needed now"
    some(:sunday(day)) => ", needed by Sunday {short_date(day)}"
  }
}
