// The rows that the server saves. A form shows the message that follows each `where`.
import calls
import time { Date }
import ./rationing { Units, WeeklyUse }

pub type Name = Text
  where not it.is_blank() and it.char_count() <= 40, "Enter a name of up to 40 characters."

pub type Note = Text where it.char_count() <= 300, "Keep it to 300 characters."
pub type Quantity = Int where 1 <= it <= 1_000_000_000, "Enter a whole number from 1 to a billion."

// A date that the ship was given. `previous` is none if it was that ship's first.
pub data Forecast { due: Date, previous: Date?, note: Note, author_id: Text, at: Moment }

pub data Department { name: Name, head_ids: List<Text> = [] }

pub data Need { key department_id: Text, weekly: WeeklyUse }
pub data Supply { name: Name, unit: Name, needs: List<Need>, stock: Units = 0 }

pub fn Supply.amount(self, count: Int) -> Text { "{count.with_commas()} {@unit}" }

pub fn Supply.check_has(self, count: Int) {
  if count > @stock { fail calls.invalid("The store has only {@amount(@stock)}.") }
}

pub fn same_but_for_stock(before: Supply?, after: Supply?) -> Bool {
  before is some(a)
    and after is some(b)
    and a.name == b.name
    and a.unit == b.unit
    and a.needs == b.needs
}

pub type Cause = delivery | count | draw

// A line of the ledger. `change` is what it adds to the stock, and `week` is that week's Monday.
pub data Entry {
  supply_id: Text,
  cause: Cause,
  change: Int,
  department_id: Text? = none,  // whose allowance it counts against
  week: Date,
  note: Note = "",
  author_id: Text,
  at: Moment,
} where (department_id is none) == (cause is :delivery | :count)
