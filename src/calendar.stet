// The mine's days and weeks. A week runs from Monday to Sunday.
import calls
import time { Date }
import tzdata
import ../share/weeks { flies_this_week }
import ./rationing { Horizon }

pub fn date_in(zone_name: Str, moment: Moment) -> Date {
  zone = tzdata.load(zone_name) else panic("only a known time zone is saved")
  zone.to_local(moment).date
}

// The ship comes every summer, so a date beyond this is a slip of the finger.
const max_days_ahead = 2 * 366

// Refuses a date for the ship or a flight unless it's from today to two years ahead.
pub fn check_is_ahead(today: Date, date: Date, field: Str) {
  days_ahead = time.days_between(today, date)
  if days_ahead < 0 {
    fail calls.invalid("That date has already passed.", field: field)
  }

  if days_ahead > max_days_ahead {
    fail calls.invalid("That's more than two years away. Check the year.", field: field)
  }
}

// The stock is divided over this week, and each later one that begins before the ship is due.
pub fn horizon(today: Date, due: Date) -> Horizon {
  spec days_to_cover = due.day_number() - today.monday().day_number()
  claim 7 * result.weeks >= days_to_cover
  claim result.weeks == 1 or 7 * (result.weeks - 1) < days_to_cover
  claim result.is_overdue == (today.day_number() > due.day_number())
  claim result.is_covered_by_ship == (days_to_cover <= 0 and not result.is_overdue)

  days = time.days_between(today.monday(), due)
  Horizon {
    weeks: max(1, days.ceil_div(7)),
    is_overdue: time.days_between(today, due) < 0,
    is_covered_by_ship: today == due and days == 0,
  }
}

// A flight counts from the Monday after its date. This returns that week's number, where this is 1.
pub fn first_week_after(today: Date, date: Date) -> Int {
  spec begins = today.monday().day_number() + 7 * (result - 1)
  claim date.day_number() < begins <= date.day_number() + 7

  time.days_between(today.monday(), date).floor_div(7) + 2
}

// The alert and the amount to arrange both call `flies_this_week`, so this ties it to the dates.
pub proof fn this_weeks_flights_are_known(today: Date, date: Date) {
  spec days_from_monday = date.day_number() - today.monday().day_number()
  claim flies_this_week(first_week_after(today, date)) == (0 <= days_from_monday < 7)
}

// When cargo has to be here.
pub type Deadline = now | sunday(Date)

// Cargo is needed by the Sunday before the first week that would lack it. This week is week 1.
pub fn deadline(today: Date, week: Int) -> Deadline {
  require week >= 1
  claim (result is :now) == (week == 1)
  claim if result is :sunday(day) {
    day.day_number() == today.monday().day_number() + 7 * week - 8
  }

  if week == 1 { return :now }
  :sunday(today.monday().plus_days(7 * (week - 1) - 1) else panic("that's before the ship's date"))
}

// A flight can still be booked for the Sunday that's shown, and counts for the week that needs it.
pub proof fn sunday_is_in_time(today: Date, week: Int) {
  require week >= 2
  claim if deadline(today, week) returns :sunday(day) {
    day.day_number() >= today.day_number() and first_week_after(today, day) == week
  }
}
