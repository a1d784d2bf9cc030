// The rows that the server saves. A form shows the message that follows each `where`.
import calls
import time { Date }
import server/store
import ./rationing { Units, WeeklyUse }

pub type Name = Text
  where not it.is_blank() and it.char_count() <= 40, "Enter a name of up to 40 characters."

pub type Reason = Text
  where not it.is_blank() and it.char_count() <= 300, "Say why, in up to 300 characters."

pub type Note = Text where it.char_count() <= 300, "Keep it to 300 characters."
pub type Quantity = Int where 1 <= it <= 1_000_000_000, "Enter a whole number from 1 to a billion."

// A date that the ship was given. `previous` is none if it was that ship's first.
pub data Forecast { due: Date, previous: Date?, note: Note, author_id: Text, at: Moment }

pub data Department { name: Name, head_ids: List<Text> = [] }

pub data Need { key department_id: Text, weekly: WeeklyUse }
pub data Supply { name: Name, unit: Name, needs: List<Need>, stock: Units = 0 }

// A department with two lines would be shown two allowances, and could draw only the first.
pub fn has_one_line_each(needs: [Need]) -> Bool {
  every i in 0..needs.size {
    every j in 0..i { needs[i].department_id != needs[j].department_id }
  }
}

pub fn Supply.amount(self, count: Int) -> Text { "{count.with_commas()} {@unit}" }

pub fn Supply.position_of(self, department_id: Str) -> Size? {
  @needs.find_where(need => need.department_id == department_id)
}

pub fn Supply.check_has(self, count: Int) {
  if count > @stock { fail calls.invalid("The store has only {@amount(@stock)}.") }
}

pub fn same_but_for_stock(before: Supply?, after: Supply?) -> Bool {
  before is some(a)
    and after is some(b)
    and a.name == b.name
    and a.unit == b.unit
    and a.needs == b.needs
}

pub type StockChange = Int where -1_000_000_000 <= it <= 1_000_000_000

pub type Cause =
  | delivery
  | count
  | draw
  | approval(request_id: Text)
  | undo(entry_id: Text)
  | landing(flight_id: Text)

// A line of the ledger. `change` is what it adds to the stock, and `week` is that week's Monday.
pub data Entry {
  supply_id: Text,
  cause: Cause,
  change: StockChange,
  department_id: Text? = none,  // whose allowance it counts against
  week: Date,
  note: Note = "",
  author_id: Text,
  at: Moment,
} where (department_id is none) == (cause is :delivery | :count | :landing(_))

// `source` is unique, so a request is drawn only once, and a draw is undone only once. So is
// `landed`, so each supply comes off a flight only once.
pub data EntryIndexes {
  source: store.Index<Text>,
  counted_supply: store.Index<Text>,
  landed: store.Index<(Text, Text)>,
}

pub EntryIndexes is store.Indexes<Text, Entry> {
  fn add_keys(edit self, _id: Text, entry: Entry) {
    if entry.cause is :approval(id) | :undo(id) { @source.add_unique(id) }
    if entry.cause is :count { @counted_supply.add(entry.supply_id) }
    if entry.cause is :landing(id) { @landed.add_unique((id, entry.supply_id)) }
  }
}

pub type Status = waiting | approved | declined | withdrawn

// A draw that would go over an allowance. `quantity` is all of it, and not just the part that's
// over.
pub data Request {
  supply_id: Text,
  department_id: Text,
  quantity: Quantity,
  author_id: Text,
  at: Moment,
  status: Status = :waiting,
  closer_id: Text? = none,

  // A new id, made as it's closed, so a later one sorts after an earlier one. It's empty if an
  // older release closed the request.
  closing_id: Text = "",
}

pub fn Request.closed(self, status: Status, closer_id: Str, closing_id: Str) -> Request {
  Request { ..self, status, closer_id, closing_id }
}

pub fn Request.check_is_waiting(self) {
  if @status is not :waiting {
    fail calls.invalid("That request has already been {@status.name}.")
  }
}

// A department has at most one request waiting for each supply.
pub data RequestIndexes { waiting: store.Index<(Text, Text)>, closed: store.Index<Text> }

pub RequestIndexes is store.Indexes<Text, Request> {
  fn add_keys(edit self, _id: Text, request: Request) {
    if request.status is :waiting {
      @waiting.add_unique((request.supply_id, request.department_id))
    } else {
      @closed.add(request.closing_id)
    }
  }
}

pub type FlightStatus = booked | landed(day: Date) | cancelled

// `cargo` is what was booked, by supply id. What really came is in the ledger.
pub data Flight {
  date: Date,
  note: Note,
  cargo: Map<Text, Quantity>,
  status: FlightStatus = :booked,
} where not cargo.is_empty()

pub fn Flight.is_overdue(self, today: Date) -> Bool {
  @status is :booked and time.days_between(today, @date) < 0
}

pub fn Flight.check_is_booked(self) {
  match @status {
    :booked => {}
    :landed(_) => fail calls.invalid("That flight has already been landed.")
    :cancelled => fail calls.invalid("That flight has been cancelled.")
  }
}

// These have just the flights that are still booked.
pub data FlightIndexes { booked_date: store.Index<Date>, booked_supply: store.Index<Text> }

pub FlightIndexes is store.Indexes<Text, Flight> {
  fn add_keys(edit self, _id: Text, flight: Flight) {
    claim every id: Text {
      @booked_supply.has(id)
        == ((old @booked_supply).has(id) or (flight.status is :booked and flight.cargo.has(id)))
    }

    if flight.status is not :booked { return }
    @booked_date.add(flight.date)
    for supply_id, _ in flight.cargo { @booked_supply.add(supply_id) }
  }
}
