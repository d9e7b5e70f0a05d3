// These tests break each rule in `State.rules` on purpose. The routes never do, so nothing else
// would notice if a rule were weakened or removed.

fn put_circle(edit state: State, id: Str, host: Str) {
  state.circles.put(id, Private(id, Circle { name: "Âşıklar", host }))
}

fn put_seat(edit state: State, member: Str) {
  state.seats.put(("c", member), Private("c", Seat { name: member }))
}

fn put_poem(edit state: State, id: Str, strength: Strength = :full) {
  state.poems.put(("c", id), Private("c", Poem { title: "Mani", meter: [4, 3], strength }))
}

fn put_stanza(edit state: State, number: Int, pattern: Pattern = "aaxa", poem: Str = "p") {
  state.stanzas.put(("c", poem, number), Private("c", Stanza { pattern }))
}

fn put_variant(
  edit state: State,
  key: VariantKey,
  poet: Str,
  text: LineText = "gül",
  rewrites: VariantNumber? = none,
) {
  variant = Variant { text, poet, poet_name: poet, rewrites, written_at: Moment.epoch() }
  state.variants.put(key, Private("c", variant))
}

fn mark(edit state: State, key: VariantKey, is_withdrawn: Bool) {
  variant = state.variants.get(key)?.read(private_rows.read_as("c")) else panic("it was written")
  state.variants.put(key, Private("c", Variant { ..variant, is_withdrawn }))
}

fn put_reading(edit state: State, variants: Reading) {
  state.readings.put(("c", "p", 1), Private("c", KeptReading { variants }))
}

// Ann hosts the circle "c", and Bo and Can are in it. Its poem "p" has one stanza, where Bo
// has written each line once, and the last one twice. Ann has kept his first versions.
fn sample() -> State {
  var state = State {}
  put_circle(edit state, "c", "ann")
  for member in ["ann", "bo", "can"] { put_seat(edit state, member) }
  put_poem(edit state, "p")
  put_stanza(edit state, 1)
  for line in 1..=4 { put_variant(edit state, ("c", "p", 1, line, 1), "bo") }
  put_variant(edit state, ("c", "p", 1, 4, 2), "bo")
  put_reading(edit state, [1, 1, 1, 1])
  state
}

// Returns the name of the first rule that stops `user_id` from making this edit, or a quota's
// message. The tests check which it is, since one rule could otherwise hide the loss of another.
fn refusal_from(before: State, user_id: Str, make_edit: fn(edit State)) -> Text? {
  var after = copy before, tx = saved_state.fake_tx(user_id, Moment.epoch())
  make_edit(edit after)
  saved_state.run_rules(before, after, edit tx)
  tx.broken_rule.map(broken => "{broken.text()}")
}

fn refusal(user_id: Str, make_edit: fn(edit State)) -> Text? {
  refusal_from(sample(), user_id, make_edit)
}

fn is_allowed(user_id: Str, make_edit: fn(edit State)) -> Bool {
  refusal(user_id, make_edit) is none
}

test "a circle's founder is its host for good" {
  rule = "a circle's founder is its host for good"
  expect is_allowed("bo", state => put_circle(edit state, "d", "bo"))
  expect refusal("bo", state => put_circle(edit state, "d", "ann")) == rule
  expect refusal("bo", state => put_circle(edit state, "c", "bo")) == rule
  expect refusal("ann", state => state.circles.remove("c")) == rule
}

test "only the host admits or dismisses a member, and the host stays" {
  rule = "only the host admits or dismisses a member, and the host stays"
  expect is_allowed("ann", state => put_seat(edit state, "dan"))
  expect refusal(each("bo", "dan", ""), state => put_seat(edit state, "dan")) == rule
  expect is_allowed(each("ann", "bo"), state => state.seats.remove(("c", "bo")))
  expect refusal("can", state => state.seats.remove(("c", "bo"))) == rule
  expect refusal("ann", state => state.seats.remove(("c", "ann"))) == rule
}

test "the host sets a poem's form, and it never changes" {
  rule = "the host sets a poem's form, and it never changes"
  expect is_allowed("ann", state => {
    put_poem(edit state, "q")
    put_stanza(edit state, 2)
  })

  expect refusal("bo", state => put_poem(edit state, "q")) == rule
  expect refusal("bo", state => put_stanza(edit state, 2)) == rule
  expect refusal("ann", state => put_poem(edit state, "p", :half)) == rule
  expect refusal("ann", state => put_stanza(edit state, 1, "xxxx")) == rule
  expect refusal("ann", state => state.poems.remove(("c", "p"))) == rule
  expect refusal("ann", state => state.stanzas.remove(("c", "p", 1))) == rule
}

test "a variant is never edited or removed, even by its poet or the host" {
  rule = "a variant is never removed, and only changes by withdrawal"
  who = each("ann", "bo")
  expect refusal(who, state => put_variant(edit state, ("c", "p", 1, 1, 1), who, "kül")) == rule
  expect refusal(who, state => state.variants.remove(("c", "p", 1, 1, 1))) == rule
}

// The one variant of the sample's that isn't kept.
const spare: VariantKey = ("c", "p", 1, 4, 2)

fn sample_with_withdrawal() -> State {
  var state = sample()
  mark(edit state, spare, true)
  state
}

test "a withdrawal changes no words, and can't be undone" {
  rule = "a variant is never removed, and only changes by withdrawal"
  expect refusal("bo", state => {
    put_variant(edit state, spare, "bo", "kül")
    mark(edit state, spare, true)
  }) == rule

  before = sample_with_withdrawal()
  expect refusal_from(before, "bo", state => mark(edit state, spare, false)) == rule
  expect refusal_from(before, "bo", state => state.variants.remove(spare)) == rule
}

test "only its poet withdraws a variant" {
  expect is_allowed("bo", state => mark(edit state, spare, true))
  expect refusal(each("ann", "can", "dan", ""), state => mark(edit state, spare, true))
    == "only its poet withdraws a variant"
}

test "a kept reading has no withdrawn variant, whichever comes first" {
  rule = "a kept reading has no withdrawn variant"
  line = each(1..=4)
  expect refusal("bo", state => mark(edit state, ("c", "p", 1, line, 1), true)) == rule

  var before = sample(), reading: Reading = [1, 1, 1, 1]
  put_variant(edit before, ("c", "p", 1, line, 2), "bo")
  mark(edit before, ("c", "p", 1, line, 2), true)
  reading[line - 1] = 2
  expect refusal_from(before, "ann", state => put_reading(edit state, reading)) == rule
}

test "whoever writes or withdraws a variant is its poet, and a member" {
  rule = "whoever writes or withdraws a variant is its poet, and a member"
  expect is_allowed("can", state => put_variant(edit state, ("c", "p", 1, 1, 2), "can"))
  expect refusal("can", state => put_variant(edit state, ("c", "p", 1, 1, 2), "bo")) == rule
  expect refusal("dan", state => put_variant(edit state, ("c", "p", 1, 1, 2), "dan")) == rule

  var without_bo = sample()
  without_bo.seats.remove(("c", "bo"))
  expect refusal_from(without_bo, "bo", state => mark(edit state, spare, true)) == rule
}

test "a stanza is in a poem, and is numbered with no hole" {
  rule = "a stanza is in a poem, and is numbered with no hole"
  expect is_allowed("ann", state => for number in [3, 2] { put_stanza(edit state, number) })
  expect refusal("ann", state => put_stanza(edit state, each(-1, 0, 3))) == rule
  expect refusal("ann", state => put_stanza(edit state, 1, poem: "q")) == rule
}

test "a variant is in one of a stanza's four lines" {
  key: VariantKey =
    each(("c", "p", 1, 0, 1), ("c", "p", 1, 5, 1), ("c", "p", 2, 1, 1), ("c", "q", 1, 1, 1))
  expect refusal("bo", state => put_variant(edit state, key, "bo"))
    == "a variant is in one of a stanza's four lines"
}

test "a line's variants are numbered with no hole" {
  add: List<Int> = each([-1], [0], [3], [2, 4], [0, 3])
  expect refusal(
    "bo",
    state => for number in add { put_variant(edit state, ("c", "p", 1, 1, number), "bo") },
  ) == "a line's variants are numbered with no hole"
  expect is_allowed(
    "bo",
    state => for number in [3, 2] { put_variant(edit state, ("c", "p", 1, 1, number), "bo") },
  )
}

test "a rewrite comes from an earlier variant of its line" {
  expect is_allowed(
    "can",
    state => put_variant(edit state, ("c", "p", 1, 4, 3), "can", rewrites: each(1, 2)),
  )

  // The first is the rewrite itself, though another line has a variant with that number.
  expect refusal(
    "can",
    state => put_variant(edit state, ("c", "p", 1, 1, 2), "can", rewrites: each(2, 3)),
  ) == "a rewrite comes from an earlier variant of its line"
}

test "only the host chooses a reading, and it's never dropped" {
  rule = "only the host chooses a reading, and it's never dropped"
  expect is_allowed("ann", state => put_reading(edit state, [1, 1, 1, 2]))
  expect refusal(each("bo", "dan", ""), state => put_reading(edit state, [1, 1, 1, 2])) == rule
  expect refusal("ann", state => state.readings.remove(("c", "p", 1))) == rule
}

test "a reading is made of its own stanza's variants" {
  rule = "a reading is made of its own stanza's variants"
  var reading: Reading = [1, 1, 1, 1]
  reading[each(0..4)] = 3
  expect refusal("ann", state => put_reading(edit state, reading)) == rule
}

test "a row belongs to the circle in its key" {
  rule = "a row belongs to the circle in its key"
  poem = Poem { title: "Mani", meter: [4, 3], strength: :full }
  expect refusal("ann", state => state.seats.put(("c", "dan"), Private("d", Seat { name: "dan" })))
    == rule
  expect refusal("ann", state => state.poems.put(("c", "q"), Private("d", poem))) == rule
  expect refusal("ann", state => state.stanzas.put(("c", "p", 2), Private("d", Stanza {
    pattern: "abab",
  }))) == rule
}

// Expects that `user_id` may call `add` with 1 to `room`, and returns why they can't once more.
fn refusal_past(
  room: Int,
  user_id: Str,
  add: fn(edit State, Int),
  before: State = sample(),
) -> Text? {
  expect refusal_from(before, user_id, state => for i in 1..=room { add(edit state, i) }) is none
  refusal_from(before, user_id, state => for i in 1..=room + 1 { add(edit state, i) })
}

test "a host has at most 100 circles, of 500 members each" {
  expect refusal_past(100, "bo", (state, i) => put_circle(edit state, "{i}", "bo"))
    == "You can host 100 circles at most."
  expect refusal_past(497, "ann", (state, i) => put_seat(edit state, "{i}"))
    == "A circle has 500 members at most."
}

test "a circle has at most 1,000 poems, of 100 stanzas each" {
  expect refusal_past(999, "ann", (state, i) => put_poem(edit state, "{i}"))
    == "A circle has 1,000 poems at most."
  expect refusal_past(99, "ann", (state, i) => put_stanza(edit state, i + 1))
    == "A poem has 100 stanzas at most."
}

test "a line has at most 200 variants, and 50 by one poet" {
  expect refusal_past(
    50,
    "can",
    (state, i) => put_variant(edit state, ("c", "p", 1, 1, i + 1), "can"),
  ) == "You can write 50 variants of a line at most."

  var crowded = sample()
  for number in 2..200 {
    put_variant(edit crowded, ("c", "p", 1, 1, number), "{number}")
  }

  expect refusal_past(
    1,
    "can",
    (state, i) => put_variant(edit state, ("c", "p", 1, 1, 199 + i), "can"),
    crowded,
  ) == "A line has 200 variants at most."
}

test "a poet has at most 100,000 variants" {
  set_time_limit(120s)

  // There's a stanza for each 50 of them.
  var roomy = sample()
  for poem in 0..=20 {
    put_poem(edit roomy, "{poem}")
    for number in 1..=100 { put_stanza(edit roomy, number, poem: "{poem}") }
  }

  expect refusal_past(100_000, "can", (state, i) => {
    stanza = (i - 1) / 50
    put_variant(edit state, ("c", "{stanza / 100}", stanza % 100 + 1, 1, (i - 1) % 50 + 1), "can")
  }, roomy) == "You can write 100,000 variants at most."
}
