// The mine's days and weeks. A week runs from Monday to Sunday.
import time { Date }
import tzdata
import ./rationing { Horizon }

pub fn date_in(zone_name: Str, moment: Moment) -> Date {
  zone = tzdata.load(zone_name) else panic("only a known time zone is saved")
  zone.to_local(moment).date
}

// The stock is divided over this week, and each later one that begins before the ship is due.
pub fn horizon(today: Date, due: Date) -> Horizon {
  spec days_to_cover = due.day_number() - today.monday().day_number()
  claim 7 * result.weeks >= days_to_cover
  claim result.weeks == 1 or 7 * (result.weeks - 1) < days_to_cover
  claim result.is_overdue == (today.day_number() > due.day_number())
  claim result.is_covered_by_ship == (days_to_cover <= 0 and not result.is_overdue)

  days = time.days_between(today.monday(), due)
  Horizon {
    weeks: max(1, days.ceil_div(7)),
    is_overdue: time.days_between(today, due) < 0,
    is_covered_by_ship: today == due and days == 0,
  }
}
