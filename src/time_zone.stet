// The mine's time zone, which decides when a week begins. Only planners call these.
import calls { Seen }
import tzdata
import server/backend { Staff, Tx }
import ./calendar
import ./state { State }

export query current(_: Staff, db: State) -> Text { db.time_zone }

export query names(_: Staff, _db: State) -> List<Text> { tzdata.names() }

export mutation set(_: Staff, edit db: State, edit tx: Tx, seen: Seen<Text>, name: Text) {
  seen.check_unchanged(db.time_zone)
  if tzdata.load(name) is none {
    fail calls.invalid("Choose a time zone from the list.", field: "name")
  }

  // Last week's leftovers could otherwise be drawn on top of this week's allowances.
  week = db.week_at(tx.now)
  if calendar.date_in(name, tx.now).monday() < week and db.has_draw_in(week) {
    fail calls.invalid(
      "That would reopen last week, and this one has had a draw. Try again once it's Monday there.",
      field: "name",
    )
  }

  db.time_zone = name
}
