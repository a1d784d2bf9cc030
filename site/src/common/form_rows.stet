// Keeps a form in step with the supplies or departments that it has a row for, which someone else
// may add or remove while it's open.
//
// Stet can't pass on a draft of just any type. So a helper is given the ids that there are now, in
// `current`, and those in the draft, and it tells the form which position to remove or add.

// For a form that adds something. Its preset is ignored once typing has begun, so this removes the
// rows that have gone, and adds those that have come.
pub helper follow(current: List<Text>, drafted: fn() -> List<Text>, on.remove: Size, on.add: Size) {
  task remove_and_add {
    restart on current

    ids = drafted()
    for i in positions_lacking(ids, current).reversed() { on.remove(i) }
    for i in positions_lacking(current, ids) { on.add(i) }
  }
}

// For a form that changes something saved. Its draft follows that by itself, but keeps a row that
// has gone if it was typed in. The server would refuse that row, so this removes it.
pub helper drop_gone(current: List<Text>, drafted: fn() -> List<Text>, on.remove: Size) {
  task remove {
    restart on current, drafted()

    // The form removes an untouched row itself. If this came first, that would count as an edit.
    await next_draw()
    for i in positions_lacking(drafted(), current).reversed() { on.remove(i) }
  }
}

// The positions of those `ids` that aren't among the `others`.
fn positions_lacking(ids: [Text], others: [Text]) -> List<Size> {
  var positions = List<Size>()
  for i, id in ids {
    if not others.has(id) { positions.push(i) }
  }

  positions
}

expect positions_lacking(["a", "b", "c"], ["b", "d"]) == [0, 2]

// For a form with named fields, such as `hold[3].quantity`, which has no draft. After Back or a
// reload, the page puts typing back by its field's name. So a position wouldn't do as the number:
// if an earlier row had gone meanwhile, what was typed wouldn't come back. An id ends in random hex
// digits, and twelve of those are enough to tell the rows apart.
pub fn row_number(id: Str) -> Int {
  id[id.size - 12..].parse_digits(16) else panic("an id is in hex")
}
