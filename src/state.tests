// These tests break each rule on purpose. The mutations never do, so nothing else would notice if a
// rule were weakened or removed.

// Ann heads the mill.
fn sample_state() -> State {
  var sample = State {}
  sample.departments.insert("mill", Department { name: "Mill", head_ids: ["ann"] })
  sample
}

// Returns the rule that this edit breaks, if any. Pat is the planner.
fn broken_by(user_id: Str, make_edit: fn(edit State)) -> Text? {
  before = sample_state()
  role = if user_id == "pat" { Role.planner } else { Role.head }
  var after = copy before, tx = saved_state.fake_tx(user_id, Moment.epoch(), role.rank())
  make_edit(edit after)
  saved_state.run_rules(before, after, edit tx)
  tx.broken_rule.map(rule => "{rule.text()}")
}

test "only a planner sets someone else's name" {
  expect broken_by(each("ann", "pat"), db => db.names.put("ann", "Ann")) is none
  expect broken_by("bo", db => db.names.put("ann", "Ann"))
    == "only a planner sets someone else's name"
}

test "a head can't make themselves the head of another department" {
  taken_over = Department { name: "Mill", head_ids: ["bo"] }
  expect broken_by("pat", db => db.departments.put("mill", taken_over)) is none
  expect broken_by("bo", db => db.departments.put("mill", taken_over))
    == "only a planner changes the plan"
}

test "only a planner moves the ship's date, or the mine's clock" {
  rule = "only a planner changes the plan"
  expect broken_by("ann", db => db.ship_due = Date.of(1970, 6, 1)) == rule
  expect broken_by("ann", db => db.time_zone = "America/Nuuk") == rule
}
