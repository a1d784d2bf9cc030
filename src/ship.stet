// When the ship is due, and how that has changed.
import calls { Seen }
import time { Date }
import server/backend { Now, Staff, Tx, User }
import ./account
import ./calendar
import ./rationing { Units }
import ./rows { Forecast, Note }
import ./state { State }

// `id` stays the same until this ship is unloaded. `first_due` is its date before any slips.
pub data Voyage { id: Text, today: Date, due: Date, first_due: Date, weeks: Int, is_overdue: Bool }

// `days_moved` is none for a ship's first date, and negative for one that was brought forward.
pub data DateChange {
  key id: Text,
  due: Date,
  days_moved: Int?,
  note: Text,
  author: Text,
  day: Date,
}

// This is none until a planner has set a date.
export query voyage(_: User, db: State, now: Now) -> Voyage? {
  (today, due) = (db.date_at(now), try db.ship_due)
  horizon = calendar.horizon(today, due)
  (id, first) = first_forecast(db) else panic("every date has its forecast")
  Voyage {
    id,
    today,
    due,
    first_due: first.due,
    weeks: if horizon.is_covered_by_ship { 0 } else { horizon.weeks },
    is_overdue: horizon.is_overdue,
  }
}

// The forecast that began the wait for the ship that's now expected. Its key is the voyage's id.
fn first_forecast(db: State) -> (Text, Forecast)? {
  db.forecasts.all().to_list().last_where(((_, forecast)) => forecast.previous is none)
}

export query history(_: User, db: State) -> List<DateChange> {
  db.forecasts.all().reversed().map(row => {
    forecast = row.value()
    DateChange {
      id: row.key(),
      due: forecast.due,
      days_moved: forecast.previous.map(previous => time.days_between(previous, forecast.due)),
      note: forecast.note,
      author: account.name_of(db, forecast.author_id),
      day: db.date_at(forecast.at),
    }
  })
}

export mutation set_date(
  _: Staff,
  edit db: State,
  edit tx: Tx,
  seen: Seen<Date?>,
  due: Date,
  note: Note,
) {
  seen.check_unchanged(db.ship_due)
  if db.ship_due == due {
    fail calls.invalid("That's already the ship's date.", field: "due")
  }

  announce(edit db, edit tx, due, note, previous: copy db.ship_due)
}

pub data Cargo { key supply_id: Text, quantity: Units }

// What the form for the cargo begins with.
export query empty_hold(_: Staff, db: State) -> List<Cargo> {
  db.supplies.all().keys().map(supply_id => Cargo { supply_id, quantity: 0 })
}

// The cargo and the next date are saved together, or a year's stock could go to one week. That
// begins a new voyage, so a second form for the same ship is refused however often it's sent.
export mutation unload(
  _: Staff,
  edit db: State,
  edit tx: Tx,
  voyage_id: Text,
  hold: List<Cargo>,
  due: Date,
) {
  (expected_id, _) =
    first_forecast(db) else fail calls.invalid("No ship is expected yet. Set its date first.")
  if voyage_id != expected_id { fail calls.invalid("That ship has already been unloaded.") }

  if db.ship_due == due {
    fail calls.invalid("That's the date of the ship that has come in.", field: "due")
  }

  announce(edit db, edit tx, due, "Set when the last ship came in")
  for cargo in hold {
    invariant every id: Text { db.supplies.has(id) == (old db).supplies.has(id) }

    if cargo.quantity == 0 { continue }
    db.restock(edit tx, cargo.supply_id, :delivery, cargo.quantity, "By ship")
  }
}

fn announce(edit db: State, edit tx: Tx, due: Date, note: Note, previous: Date? = none) {
  calendar.check_is_ahead(db.date_at(tx.now), due, field: "due")
  db.ship_due = due
  db.forecasts.insert(tx.new_id(), Forecast {
    due,
    previous,
    note,
    author_id: tx.user_id,
    at: tx.now,
  })
}
