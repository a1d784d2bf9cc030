// The one way that stock changes: by an entry in the ledger.
part of state

pub spec fn State.stock_of(self, supply_id: Str) -> Int { @supplies.row(supply_id)?.stock else 0 }

// Whether the supply is on the sheet, and its stock would still be from 0 to a billion.
pub spec fn State.can_move(self, supply_id: Str, change: Int) -> Bool {
  @supplies.row(supply_id) is some(supply) and 0 <= supply.stock + change <= 1_000_000_000
}

// Whether this supply's stock has moved by just this much since `was`, and no other has.
pub spec fn State.has_moved(self, was: State, supply_id: Str, change: Int) -> Bool {
  @stock_of(supply_id) == was.stock_of(supply_id) + change
    and @supplies.differs_only_at(was.supplies, supply_id)
}

// Whether just this much has left the stock since `was`, and counts against this department's week.
pub spec fn State.has_issued(
  self,
  was: State,
  supply_id: Str,
  department_id: Str,
  week: Date,
  quantity: Int,
) -> Bool {
  @has_moved(was, supply_id, -quantity)
    and @drawn_in(supply_id, department_id, week)
      == was.drawn_in(supply_id, department_id, week) + quantity
    and @drawn.differs_only_at(was.drawn, (supply_id, department_id, week))
}

// Records a delivery, a flight's cargo or a count, which is no department's.
pub fn State.restock(
  edit self,
  edit tx: saved_state.Tx,
  supply_id: Str,
  cause: Cause,
  change: Int,
  note: Note,
) {
  claim succeeds == (old self).can_move(supply_id, change)
  claim if succeeds { @has_moved(old self, supply_id, change) }

  week = @week_at(tx.now)
  @post(edit tx, Entry { supply_id, cause, change, week, note, author_id: tx.user_id, at: tx.now })
}

// Takes `quantity` out of the stock for a department. A negative one is put back.
pub fn State.issue(
  edit self,
  edit tx: saved_state.Tx,
  supply_id: Str,
  department_id: Str,
  cause: Cause,
  quantity: Int,
) {
  spec this_week = (old self).week_at((old tx).now)
  claim succeeds == (old self).can_move(supply_id, -quantity)
  claim if succeeds {
    @has_issued(old self, supply_id, department_id, this_week, quantity)
  }

  week = @week_at(tx.now)
  @post(edit tx, Entry {
    supply_id,
    cause,
    change: -quantity,
    department_id,
    week,
    author_id: tx.user_id,
    at: tx.now,
  })

  total = @drawn_in(supply_id, department_id, week) + quantity
  @drawn.put((supply_id, department_id, week), total)
}

fn State.post(edit self, edit tx: saved_state.Tx, entry: Entry) {
  var supply = access.supply(self, entry.supply_id)
  supply.check_has(-entry.change)
  supply.stock = Units.of(supply.stock + entry.change)
    else fail calls.invalid("The stock can't be over a billion. Count it in a larger unit.")
  @supplies.put(entry.supply_id, supply)
  @ledger.insert(tx.new_id(), entry)
}

// An undo doesn't change the answer, and nor does removing the supply or the department.
pub fn State.has_draw_in(self, week: Date) -> Bool {
  // The rule and the mutation both call this, so only this claim would notice a mistake in it.
  claim result == any id: Text {
    @ledger.row(id) is some(entry) and entry.week == week and entry.cause is :draw | :approval(_)
  }

  @ledger.all().values().any(entry => entry.week == week and entry.cause is :draw | :approval(_))
}

pub fn State.is_undone(self, entry_id: Str) -> Bool {
  claim result == any id: Text {
    @ledger.row(id)?.cause is some(:undo(source) | :approval(source)) and source == entry_id
  }

  @ledger.count_by(it => it.source, entry_id) > 0
}

// A later entry's id sorts after an earlier one's.
pub fn State.is_counted_since(self, supply_id: Str, entry_id: Str) -> Bool {
  // The rule and the mutation both call this, so only this claim would notice a mistake in it.
  claim result == any id: Text {
    id > entry_id
      and @ledger.row(id) is some(entry)
      and entry.cause is :count
      and entry.supply_id == supply_id
  }

  newest = @ledger.all_with_key(it => it.counted_supply, supply_id).reversed().limit(1).keys()
  newest.any(id => id > entry_id)
}
