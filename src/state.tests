// These tests break each rule in `State.rules` on purpose. The routes never do, so nothing else
// would notice if a rule were weakened or removed.

fn put_circle(edit state: State, id: Str, host: Str) {
  state.circles.put(id, Private(id, Circle { name: "Âşıklar", host }))
}

// Ann hosts the circle "c".
fn sample() -> State {
  var state = State {}
  put_circle(edit state, "c", "ann")
  state
}

// Returns whether the rules let `user_id` make this edit to the sample.
fn is_allowed(user_id: Str, make_edit: fn(edit State)) -> Bool {
  before = sample()
  var after = copy before, tx = saved_state.fake_tx(user_id, Moment.epoch())
  make_edit(edit after)
  saved_state.run_rules(before, after, edit tx)
  tx.broken_rule is none
}

test "a circle's founder is its host for good" {
  expect is_allowed("bo", state => put_circle(edit state, "d", "bo"))
  expect not is_allowed("bo", state => put_circle(edit state, "d", "ann"))
  expect not is_allowed("bo", state => put_circle(edit state, "c", "bo"))
  expect not is_allowed("ann", state => state.circles.remove("c"))
}
