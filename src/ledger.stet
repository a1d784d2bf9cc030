// The record of everything that has gone into the store or out of it.
import calls
import fields
import time { Date }
import unicode
import zone
import extra/data_table { Query, ServerPage }
import server/backend { Now, User }
import server/private_rows { Private }
import ./access
import ./account
import ./roles { Role }
import ./rows { Cause, Entry }
import ./state { State }

// An approved draw's `note` is its reason, for those who may read that.
pub data Line {
  id: Text,
  day: Date,
  event: Text,
  supply: Text,
  department: Text,
  change: Int,
  unit: Text,
  author: Text,
  note: Text,
  is_undone: Bool,
  may_undo: Bool,
}

pub Line is fields.Fields

// The newest come first. The filters' values are ids.
export query page(user: User, db: State, now: Now, query: Query) -> ServerPage<Line> {
  claim if succeeds and db.is_valid() {
    every shown in result.rows {
      db.ledger.row(shown.id) is some(entry) and is_note_of(shown.note, db, user, entry)
    }
  }

  check_filter(db, query.filter)
  (supplies, departments) = (query.filter_values("supply"), query.filter_values("department"))
  ids = found_ids(db, user, supplies, departments, query.search)
  (shown, week) = (query.page_of(ids), db.week_at(now))
  lines = db.ledger.get_all(shown.rows).map(((id, entry)) => line(db, user, week, id, entry))
  ServerPage { rows: lines, total: shown.total, query: shown.query }
}

// Reading a filter takes time that grows with the square of its values, so they're counted first.
fn check_filter(db: State, filter: Str) {
  on_record = db.supplies.size()
    + db.removed_supplies.size()
    + db.departments.size()
    + db.removed_departments.size()
  if filter.bytes.count(byte => byte == ',') > on_record {
    fail calls.invalid("That filter names more supplies and departments than there are.")
  }
}

fn found_ids(
  db: State,
  user: User,
  supplies: [Text],
  departments: [Text],
  search: Str,
) -> List<Text> {
  // Just the lines that pass the filters and show the phrase are found, with the newest first.
  claim every id: Text {
    result.has(id) == is_wanted(db, user, supplies, departments, unicode.name_key(search), id)
  }

  claim every i in 1..result.size { result[i - 1] > result[i] }

  phrase = unicode.name_key(search)
  var ids = List<Text>()
  for row in db.ledger.all().reversed() {
    invariant every id: Text {
      ids.has(id)
        == (is_wanted(db, user, supplies, departments, phrase, id)
          and not _rest.rows_left().has(id))
    }

    invariant every i in 1..ids.size { ids[i - 1] > ids[i] }
    invariant every id: Text {
      if _rest.rows_left().has(id) and ids.size > 0 { ids[ids.size - 1] > id }
    }

    entry = row.value()
    if passes(supplies, entry.supply_id)
        and passes(departments, entry.department_id else "")
        and (phrase.is_empty() or mentions(db, user, entry, phrase)) {
      ids.push(row.key())
    }
  }

  ids
}

spec fn is_wanted(
  db: State,
  user: User,
  supplies: [Text],
  departments: [Text],
  phrase: Str,
  id: Str,
) -> Bool {
  db.ledger.row(id) is some(entry)
    and (supplies.is_empty() or supplies.has(entry.supply_id))
    and (departments.is_empty() or departments.has(entry.department_id else ""))
    and (phrase.is_empty() or mentions(db, user, entry, phrase))
}

// This looks only at what the user is shown, or a search would let them guess at a private reason.
fn mentions(db: State, user: User, entry: Entry, phrase: Str) -> Bool {
  has_phrase(describe(entry.cause), phrase)
    or has_phrase(db.supply_on_record(entry.supply_id).name, phrase)
    or has_phrase(department_on(db, entry), phrase)
    or has_phrase(account.name_of(db, entry.author_id), phrase)
    or has_phrase(note_on(db, user, entry), phrase)
}

// A search goes by the very words that are sent for a line, and by nothing else.
pub proof fn search_matches_what_is_shown(
  db: State,
  user: User,
  week: Date,
  id: Str,
  entry: Entry,
  phrase: Str,
) {
  claim if line(db, user, week, id, entry) returns shown
      and mentions(db, user, entry, phrase) returns is_found {
    is_found
      == any text in [shown.supply, shown.department, shown.event, shown.author, shown.note] {
        unicode.name_key(text).contains(phrase)
      }
  }
}

// A name's key leaves out its case and the spaces at its ends, but keeps its accents.
fn has_phrase(text: Str, phrase: Str) -> Bool { unicode.name_key(text).contains(phrase) }

fn passes(chosen: [Text], id: Str) -> Bool { chosen.is_empty() or chosen.has(id) }

fn line(db: State, user: User, week: Date, id: Str, entry: Entry) -> Line {
  claim result.id == id
  claim if db.is_valid() { is_note_of(result.note, db, user, entry) }

  supply = db.supply_on_record(entry.supply_id)
  Line {
    id,
    day: db.date_at(entry.at),
    event: describe(entry.cause),
    supply: supply.name,
    department: department_on(db, entry),
    change: entry.change,
    unit: supply.unit,
    author: account.name_of(db, entry.author_id),
    note: note_on(db, user, entry),
    is_undone: db.is_undone(id),
    may_undo: access.undo_refusal(db, user.id, user.role, week, id, entry) is none,
  }
}

fn department_on(db: State, entry: Entry) -> Text {
  entry.department_id.map(it => db.department_name(it)) else ""
}

// A reason is read from its request, and never copied into the ledger, which everyone can read.
fn note_on(db: State, user: User, entry: Entry) -> Text {
  match entry.cause {
    :approval(request_id) => {
      reason = db.reasons.get(request_id) else panic("a request has a reason")
      access.private_text(db, user, reason) else ""
    }
    :landing(flight_id) => flight_note(db, flight_id)
    :delivery | :count | :draw | :undo(_) => entry.note
  }
}

// An approved draw has the reason that's saved with its own request, for that department's heads
// and the planners, and none for anyone else. A plain draw or an undo has only its entry's note.
spec fn is_note_of(note: Text, db: State, user: User, entry: Entry) -> Bool {
  match entry.cause {
    :approval(id) => db.requests.row(id) is some(request)
      and if user.role >= Role.planner.rank() or db.is_head(user.id, request.department_id) {
        db.reasons.row(id) == Private<Text>(request.department_id, note)
      } else {
        note.is_empty()
      }
    :landing(_) => true
    else => note == entry.note
  }
}

// A flight is known by its date, and its note if it has one.
fn flight_note(db: State, id: Str) -> Text {
  flight = db.flights.get(id) else panic("a flight stays listed")
  name = "By the flight of {zone.format("%-d %b %Y", flight.date.start_of_day())}"
  if flight.note.is_blank() { name } else { "{name}: {flight.note}" }
}

table describe(cause: Cause) -> Str {
  :delivery    => "Delivery"
  :landing(_)  => "Delivery"
  :count       => "Count"
  :draw        => "Draw"
  :approval(_) => "Approved draw"
  :undo(_)     => "Draw undone"
}
