// These tests break each rule in `State.rules` on purpose. The routes never do, so nothing else
// would notice if a rule were weakened or removed.

fn put_circle(edit state: State, id: Str, host: Str) {
  state.circles.put(id, Private(id, Circle { name: "Âşıklar", host }))
}

fn put_seat(edit state: State, member: Str) {
  state.seats.put(("c", member), Private("c", Seat { name: member }))
}

fn put_poem(edit state: State, id: Str, strength: Strength = :full) {
  state.poems.put(("c", id), Private("c", Poem { title: "Mani", meter: [4, 3], strength }))
}

fn put_stanza(edit state: State, number: Int, pattern: Pattern = "aaxa") {
  state.stanzas.put(("c", "p", number), Private("c", Stanza { pattern }))
}

fn put_variant(edit state: State, key: VariantKey, poet: Str, text: LineText = "gül") {
  variant = Variant { text, poet, poet_name: poet, rewrites: none, written_at: Moment.epoch() }
  state.variants.put(key, Private("c", variant))
}

fn put_reading(edit state: State, variants: Reading) {
  state.readings.put(("c", "p", 1), Private("c", KeptReading { variants }))
}

// Ann hosts the circle "c", and Bo and Can are in it. Its poem "p" has one stanza, where Bo
// has written each line once, and the last one twice. Ann has kept his first versions.
fn sample() -> State {
  var state = State {}
  put_circle(edit state, "c", "ann")
  for member in ["ann", "bo", "can"] { put_seat(edit state, member) }
  put_poem(edit state, "p")
  put_stanza(edit state, 1)
  for line in 1..=4 { put_variant(edit state, ("c", "p", 1, line, 1), "bo") }
  put_variant(edit state, ("c", "p", 1, 4, 2), "bo")
  put_reading(edit state, [1, 1, 1, 1])
  state
}

// Returns whether the rules let `user_id` make this edit to the sample.
fn is_allowed(user_id: Str, make_edit: fn(edit State)) -> Bool {
  before = sample()
  var after = copy before, tx = saved_state.fake_tx(user_id, Moment.epoch())
  make_edit(edit after)
  saved_state.run_rules(before, after, edit tx)
  tx.broken_rule is none
}

test "a circle's founder is its host for good" {
  expect is_allowed("bo", state => put_circle(edit state, "d", "bo"))
  expect not is_allowed("bo", state => put_circle(edit state, "d", "ann"))
  expect not is_allowed("bo", state => put_circle(edit state, "c", "bo"))
  expect not is_allowed("ann", state => state.circles.remove("c"))
}

test "only the host admits or dismisses a member, and the host stays" {
  expect is_allowed("ann", state => put_seat(edit state, "dan"))
  expect not is_allowed(each("bo", "dan", ""), state => put_seat(edit state, "dan"))
  expect is_allowed(each("ann", "bo"), state => state.seats.remove(("c", "bo")))
  expect not is_allowed("can", state => state.seats.remove(("c", "bo")))
  expect not is_allowed("ann", state => state.seats.remove(("c", "ann")))
}

test "the host sets a poem's form, and it never changes" {
  expect is_allowed("ann", state => {
    put_poem(edit state, "q")
    put_stanza(edit state, 2)
  })

  expect not is_allowed("bo", state => put_poem(edit state, "q"))
  expect not is_allowed("bo", state => put_stanza(edit state, 2))
  expect not is_allowed("ann", state => put_poem(edit state, "p", :half))
  expect not is_allowed("ann", state => put_stanza(edit state, 1, "xxxx"))
  expect not is_allowed("ann", state => state.poems.remove(("c", "p")))
  expect not is_allowed("ann", state => state.stanzas.remove(("c", "p", 1)))
}

test "a variant is never changed or removed, even by its poet or the host" {
  who = each("ann", "bo")
  expect not is_allowed(who, state => put_variant(edit state, ("c", "p", 1, 1, 1), who, "kül"))
  expect not is_allowed(who, state => state.variants.remove(("c", "p", 1, 1, 1)))
}

test "a variant is signed by the member who wrote it" {
  expect is_allowed("can", state => put_variant(edit state, ("c", "p", 1, 1, 2), "can"))
  expect not is_allowed("can", state => put_variant(edit state, ("c", "p", 1, 1, 2), "bo"))
  expect not is_allowed("dan", state => put_variant(edit state, ("c", "p", 1, 1, 2), "dan"))
}

test "only the host chooses a reading, and it's never dropped" {
  expect is_allowed("ann", state => put_reading(edit state, [1, 1, 1, 2]))
  expect not is_allowed(each("bo", "dan", ""), state => put_reading(edit state, [1, 1, 1, 2]))
  expect not is_allowed("ann", state => state.readings.remove(("c", "p", 1)))
}

test "a reading is made of its own stanza's variants" {
  var reading: Reading = [1, 1, 1, 1]
  reading[each(0..4)] = 3
  expect not is_allowed("ann", state => put_reading(edit state, reading))
}

// Says whether `user_id` may call `add` with 1 to `room`, and not once more.
fn has_room_for(room: Int, user_id: Str, add: fn(edit State, Int)) -> Bool {
  is_allowed(user_id, state => for i in 1..=room { add(edit state, i) })
    and not is_allowed(user_id, state => for i in 1..=room + 1 { add(edit state, i) })
}

test "a host has at most 100 circles, of 500 members each" {
  expect has_room_for(100, "bo", (state, i) => put_circle(edit state, "{i}", "bo"))
  expect has_room_for(497, "ann", (state, i) => put_seat(edit state, "{i}"))
}

test "a circle has at most 1,000 poems, of 100 stanzas each" {
  expect has_room_for(999, "ann", (state, i) => put_poem(edit state, "{i}"))
  expect has_room_for(99, "ann", (state, i) => put_stanza(edit state, i + 1))
}

test "a line has at most 200 variants, and 50 by one poet" {
  expect is_allowed("can", state => put_variant(edit state, ("c", "p", 1, 1, 200), "can"))
  expect not is_allowed("can", state => put_variant(edit state, ("c", "p", 1, 1, 201), "can"))
  expect has_room_for(
    50,
    "can",
    (state, i) => put_variant(edit state, ("c", "p", 1, 1, i + 1), "can"),
  )
}

test "a poet has at most 100,000 variants" {
  set_time_limit(120s)
  expect has_room_for(
    100_000,
    "can",
    (state, i) => put_variant(edit state, ("c", "p", i, 1, 2), "can"),
  )
}
