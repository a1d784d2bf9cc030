// The one way that stock changes, which is by an entry in the ledger.
part of state

import ./rationing

pub fn State.new_entry(
  self,
  tx: saved_state.Tx,
  supply_id: Str,
  cause: Cause,
  change: Int,
  note: Note = "",
) -> Entry {
  Entry {
    supply_id,
    cause,
    change,
    week: @week_at(tx.now),
    note,
    author_id: tx.user_id,
    at: tx.now,
  }
}

pub fn State.post(edit self, edit tx: saved_state.Tx, entry: Entry) {
  var supply = access.supply(self, entry.supply_id)
  supply.stock = rationing.Units.of(supply.stock + entry.change)
    else fail calls.invalid("The stock can't be over a billion. Count it in a larger unit.")
  @supplies.put(entry.supply_id, supply)
  @ledger.insert(tx.new_id(), entry)
}
