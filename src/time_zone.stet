// The mine's time zone, which decides when a week begins. Only planners call these.
import calls { Seen }
import tzdata
import server/backend { Staff }
import ./state { State }

export query current(_: Staff, db: State) -> Text { db.time_zone }

export query names(_: Staff, _db: State) -> List<Text> { tzdata.names() }

export mutation set(_: Staff, edit db: State, seen: Seen<Text>, name: Text) {
  seen.check_unchanged(db.time_zone)
  if tzdata.load(name) is none {
    fail calls.invalid("Choose a time zone from the list.", field: "name")
  }

  db.time_zone = name
}
