// The stored data, and the rules that it follows. Rows are kept in memory, and each change is
// synced to a log on disk before its response is sent.
import unicode
import server/private_rows { Private }
import server/saved_state { Tx }
import server/store
import ./meter { Meter }
import ./rhyme { Strength }
import ./stanza { Form, Pattern, Place, Reading, VariantNumber }
import ./ties { TiedLine, TiedLines }

pub const max_stanzas = 100

// Says whether `text` shows something, on a single line of at most `max_chars` characters.
fn is_one_line(text: Str, max_chars: Int) -> Bool {
  text.char_count() <= max_chars
    and not unicode.trim(text).is_empty()
    and not text.chars.any(c => Int(c) < 0x20 or Int(c) is 0x7f..=0x9f | 0x2028 | 0x2029)
}

pub type Title = Text where is_one_line(it, 200), "must be one line of 1 to 200 characters"
pub type LineText = Text where is_one_line(it, 200), "must be one line of 1 to 200 characters"

pub data Circle { name: Title, host: Text }

// A member's place in a circle. The host has one too.
pub data Seat { name: Text }

pub data Poem { title: Title, meter: Meter, strength: Strength }
pub data Stanza { pattern: Pattern }

// Stanzas, lines and a line's variants are each numbered from 1.
pub type LineNumber = Int where 1 <= it <= 4

// One wording of a line, exactly as it was sent. `rewrites` is the variant that its poet worked
// from. A withdrawn variant keeps its row, so its number stays taken and the quotas count it.
pub data Variant {
  text: LineText,
  poet: Text,
  poet_name: Text,
  rewrites: VariantNumber?,
  written_at: Moment,
  is_withdrawn: Bool = false,
}

pub data KeptReading { variants: Reading }

pub type StanzaKey = (Text, Text, Int)  // a circle, a poem and a stanza
pub type LineKey = (Text, Text, Int, Int)
pub type VariantKey = (Text, Text, Int, Int, Int)

pub data CircleIndexes { host: store.Index<Text> }

pub CircleIndexes is store.Indexes<Text, Private<Circle>> {
  fn add_keys(edit self, _id: Text, stored: Private<Circle>) {
    @host.add(stored.read_for_index(@host).host)
  }
}

pub data SeatIndexes { member: store.Index<Text> }

pub SeatIndexes is store.Indexes<(Text, Text), Private<Seat>> {
  fn add_keys(edit self, key: (Text, Text), _stored: Private<Seat>) { @member.add(key.1) }
}

pub data VariantIndexes { poet: store.Index<Text>, poet_and_line: store.Index<(Text, LineKey)> }

pub VariantIndexes is store.Indexes<VariantKey, Private<Variant>> {
  fn add_keys(edit self, key: VariantKey, stored: Private<Variant>) {
    (circle, poem, stanza, line, _) = key
    poet = stored.read_for_index(@poet).poet
    @poet.add(poet)
    @poet_and_line.add((poet, (circle, poem, stanza, line)))
  }
}

// Every row belongs to a circle, whose id is the row's owner and the first part of its key. Only
// access.stet and the rules below can look inside a row.
pub type State {
  pub circles: store.Table<Text, Private<Circle>, store.InMemory, CircleIndexes> = store.Table(),

  // By circle and member.
  pub seats: store.Table<(Text, Text), Private<Seat>, store.InMemory, SeatIndexes> = store.Table(),

  // By circle and poem.
  pub poems: store.Table<(Text, Text), Private<Poem>> = store.Table(),
  pub stanzas: store.Table<StanzaKey, Private<Stanza>> = store.Table(),
  pub variants: store.Table<VariantKey, Private<Variant>, store.InMemory, VariantIndexes> =
    store.Table(),
  pub readings: store.Table<StanzaKey, Private<KeptReading>> = store.Table(),
}

pub State is store.Tables

pub const database = saved_state.Database<State>.new()

pub fn State.is_host(self, circle: Str, member: Str) -> Bool {
  @circles.get(circle) is some(stored) and stored.read(private_rows.read_as(circle))?.host == member
}

fn State.is_kept_and_withdrawn(self, key: VariantKey) -> Bool {
  (circle, poem, stanza, line, number) = key
  reader = private_rows.read_as(circle)
  @variants.get(key)?.read(reader)?.is_withdrawn == true
    and @readings.get((circle, poem, stanza))?.read(reader)?.variants.get(line - 1) == number
}

// What's stored under a key, for the claims on the routes.
pub spec fn State.variant_at(self, key: VariantKey) -> Variant? {
  @variants.row(key)?.read(private_rows.read_as(key.0))
}

pub spec fn State.reading_at(self, key: StanzaKey) -> Reading? {
  @readings.row(key)?.read(private_rows.read_as(key.0))?.variants
}

pub spec fn State.poem_at(self, key: (Text, Text)) -> Poem? {
  @poems.row(key)?.read(private_rows.read_as(key.0))
}

pub spec fn State.form_at(self, key: StanzaKey) -> Form? {
  reader = private_rows.read_as(key.0)
  poem = try @poems.row((key.0, key.1))?.read(reader)
  stored = try @stanzas.row(key)?.read(reader)
  Form { meter: poem.meter, pattern: stored.pattern, strength: poem.strength }
}

pub spec fn State.pattern_at(self, key: StanzaKey) -> Pattern? {
  @stanzas.row(key)?.read(private_rows.read_as(key.0))?.pattern
}

// The variant of this line that's in its stanza's kept reading.
pub spec fn State.kept_at(self, key: LineKey) -> Variant? {
  (circle, poem, stanza, line) = key
  reading = try @reading_at((circle, poem, stanza))
  @variant_at((circle, poem, stanza, line, try reading.get(line - 1)))
}

pub spec fn State.tied_line_at(self, key: StanzaKey, place: Place) -> TiedLine? {
  mark = (try @pattern_at(key))[place]
  kept = try @kept_at((key.0, key.1, key.2, place + 1))
  if mark is 'a'..='z' { none } else { TiedLine { mark, line: meter.scan(kept.text) } }
}

// All that a stanza's lines may answer to outside it.
pub spec fn State.tied_before(self, key: StanzaKey) -> [TiedLines] {
  if @pattern_at(key) is some(pattern) and pattern.bytes.all(mark => mark is 'a'..='z') {
    return []
  }

  range_list(1, key.2).map(number => {
    earlier = (key.0, key.1, number)
    [
      @tied_line_at(earlier, 0),
      @tied_line_at(earlier, 1),
      @tied_line_at(earlier, 2),
      @tied_line_at(earlier, 3),
    ]
  })
}

// `listed` has as many variants as the line does, each in the place of its number.
pub spec fn State.are_variants_of(self, key: LineKey, listed: [Variant]) -> Bool {
  (circle, poem, stanza, line) = key
  listed.size == @variants.count_in(:under((circle, poem, stanza, line)))
    and every i, variant in listed { @variant_at((circle, poem, stanza, line, i + 1)) == variant }
}

// A list of this line's variants 1 to `count` leaves none out, in any state that the routes can
// save.
pub spec fn State.has_only_variants_up_to(self, key: LineKey, count: Int) -> Bool {
  (circle, poem, stanza, line) = key
  not @has_no_holes() or every number: Int {
    if @variant_at((circle, poem, stanza, line, number)) is not none { 1 <= number <= count }
  }
}

// Each line's variants are numbered from 1 up to their count.
pub spec fn State.has_no_holes(self) -> Bool {
  every key: VariantKey {
    (circle, poem, stanza, line, number) = key
    (@variants.row(key) is not none)
      == (1 <= number <= @variants.count_in(:under((circle, poem, stanza, line))))
  }
}

pub proof fn new_state_has_no_holes() { claim State {}.has_no_holes() }

pub proof fn next_number_leaves_no_hole(before: State, after: State, added: VariantKey) {
  require after.variants.differs_only_at(before.variants, added)
  require before.variants.row(added) is none and after.variants.row(added) is not none
  require added.4 == before.variants.count_in(:under((added.0, added.1, added.2, added.3))) + 1
  claim if before.has_no_holes() { after.has_no_holes() }

  // The new variant raises its own line's count by one, and no other line's.
  prove every key: LineKey {
    is_its_line = key == (added.0, added.1, added.2, added.3)
    after.variants.count_in(:under(key))
      == before.variants.count_in(:under(key)) + if is_its_line { 1 } else { 0 }
  }
}

pub State is saved_state.Stored {
  keeps_members = true

  // This runs after every change, whichever route made it. If a rule is broken, nothing is saved.
  fn rules(before: State, after: State, edit tx: Tx) {
    // A new table won't compile until it's listed here.
    State { circles, seats, poems, stanzas, variants, readings } = after

    hosted_by_founder = circles.all_changes(before.circles, (id, was, _) => {
      was is none and after.is_host(id, tx.user_id)
    })

    kept_hosted_by_founder =
      tx.keeps_rule("a circle's founder is its host for good", hosted_by_founder)
    proved require kept_hosted_by_founder

    seated_by_host = seats.all_changes(before.seats, ((circle, member), _, now) => {
      if now is not none { return after.is_host(circle, tx.user_id) }
      not after.is_host(circle, member)
        and (member == tx.user_id or after.is_host(circle, tx.user_id))
    })

    kept_seated_by_host = tx.keeps_rule(
      "only the host admits or dismisses a member, and the host stays",
      seated_by_host,
    )
    proved require kept_seated_by_host

    form_is_fixed = poems.all_changes(before.poems, ((circle, _), was, _) => {
      was is none and before.is_host(circle, tx.user_id)
    })
      and stanzas.all_changes(before.stanzas, ((circle, _, _), was, _) => {
        was is none and before.is_host(circle, tx.user_id)
      })

    kept_form_is_fixed =
      tx.keeps_rule("the host sets a poem's form, and it never changes", form_is_fixed)
    proved require kept_form_is_fixed

    // Rows are never removed, so numbers that stay within their count can't leave a hole.
    stanzas_in_order = stanzas.all_changes(before.stanzas, ((circle, poem, number), _, _) => {
      poems.has((circle, poem)) and 1 <= number <= stanzas.count_under((circle, poem))
    })

    kept_stanzas_in_order =
      tx.keeps_rule("a stanza is in a poem, and is numbered with no hole", stanzas_in_order)
    proved require kept_stanzas_in_order

    lines_are_kept = variants.all_changes(before.variants, ((circle, _, _, _, _), was, now) => {
      if was is none { return true }
      written = was?.read(private_rows.read_as(circle)) else return false
      now?.read(private_rows.read_as(circle)) == Variant { ..written, is_withdrawn: true }
    })

    kept_lines_are_kept =
      tx.keeps_rule("a variant is never removed, and only changes by withdrawal", lines_are_kept)
    proved require kept_lines_are_kept

    withdrawn_by_poet = variants.all_changes(before.variants, ((circle, _, _, _, _), was, _) => {
      was is none or was?.read(private_rows.read_as(circle))?.poet == tx.user_id
    })

    kept_withdrawn_by_poet = tx.keeps_rule("only its poet withdraws a variant", withdrawn_by_poet)
    proved require kept_withdrawn_by_poet

    signed_by_member = variants.all_changes(before.variants, ((circle, _, _, _, _), _, now) => {
      seats.has((circle, tx.user_id))
        and now?.read(private_rows.read_as(circle))?.poet == tx.user_id
    })

    kept_signed_by_member =
      tx.keeps_rule("a variant is signed by the member who wrote it", signed_by_member)
    proved require kept_signed_by_member

    // A withdrawal leaves a variant's key and `rewrites` alone, so these three are about new rows.
    in_a_stanza = variants.all_changes(
      before.variants,
      ((circle, poem, stanza, line, _), was, _) => {
        was is not none or (stanzas.has((circle, poem, stanza)) and 1 <= line <= 4)
      },
    )

    kept_in_a_stanza = tx.keeps_rule("a variant is in one of a stanza's four lines", in_a_stanza)
    proved require kept_in_a_stanza

    variants_in_order = variants.all_changes(
      before.variants,
      ((circle, poem, stanza, line, number), was, _) => {
        was is not none or 1 <= number <= variants.count_under((circle, poem, stanza, line))
      },
    )

    kept_variants_in_order =
      tx.keeps_rule("a line's variants are numbered with no hole", variants_in_order)
    proved require kept_variants_in_order

    rewrites_earlier = variants.all_changes(
      before.variants,
      ((circle, poem, stanza, line, _), was, now) => {
        if was is not none { return true }
        original = now?.read(private_rows.read_as(circle))?.rewrites else return true
        before.variants.has((circle, poem, stanza, line, original))
      },
    )

    kept_rewrites_earlier =
      tx.keeps_rule("a rewrite comes from an earlier variant of its line", rewrites_earlier)
    proved require kept_rewrites_earlier

    chosen_by_host = readings.all_changes(before.readings, ((circle, _, _), _, now) => {
      now is not none and before.is_host(circle, tx.user_id)
    })

    kept_chosen_by_host =
      tx.keeps_rule("only the host chooses a reading, and it's never dropped", chosen_by_host)
    proved require kept_chosen_by_host

    made_of_variants = readings.all_changes(before.readings, ((circle, poem, stanza), _, now) => {
      kept = now?.read(private_rows.read_as(circle)) else return false
      [1, 2, 3, 4].all(line => variants.has((circle, poem, stanza, line, kept.variants[line - 1])))
    })

    kept_made_of_variants =
      tx.keeps_rule("a reading is made of its own stanza's variants", made_of_variants)
    proved require kept_made_of_variants

    // This could be broken by keeping a reading, or by withdrawing a variant.
    none_withdrawn = readings.all_changes(before.readings, ((circle, poem, stanza), _, now) => {
      kept = now?.read(private_rows.read_as(circle)) else return false
      [1, 2, 3, 4].all(line => {
        not after.is_kept_and_withdrawn((circle, poem, stanza, line, kept.variants[line - 1]))
      })
    })
      and variants.all_changes(before.variants, (key, _, _) => not after.is_kept_and_withdrawn(key))

    kept_none_withdrawn = tx.keeps_rule("a kept reading has no withdrawn variant", none_withdrawn)
    proved require kept_none_withdrawn

    // The rules above already say this of circles, variants and readings, by reading them.
    owned_by_circle = seats.all_changes(
      before.seats,
      ((circle, _), _, now) => now is none or now?.owner == circle,
    )
      and poems.all_changes(before.poems, ((circle, _), _, now) => now?.owner == circle)
      and stanzas.all_changes(before.stanzas, ((circle, _, _), _, now) => now?.owner == circle)

    kept_owned_by_circle = tx.keeps_rule("a row belongs to the circle in its key", owned_by_circle)
    proved require kept_owned_by_circle

    // The routes that list a line's variants rely on this.
    if not tx.skips_proof {
      proved require if before.has_no_holes() { after.has_no_holes() }
    }

    guard_quotas(before, after, edit tx)
  }
}

// A request may go over a quota, so these have a message, which is sent with a 409.
fn guard_quotas(before: State, after: State, edit tx: Tx) {
  State { circles, seats, poems, stanzas, variants, readings: _ } = after

  few_circles = circles.count_by(it => it.host, tx.user_id) <= 100
  tx.guard_rule("circles per host", few_circles, message: "You can host 100 circles at most.")

  few_seats =
    seats.all_changes(before.seats, ((circle, _), _, _) => seats.count_under(circle) <= 500)
  tx.guard_rule("members per circle", few_seats, message: "A circle has 500 members at most.")

  few_poems =
    poems.all_changes(before.poems, ((circle, _), _, _) => poems.count_under(circle) <= 1_000)
  tx.guard_rule("poems per circle", few_poems, message: "A circle has 1,000 poems at most.")

  few_stanzas = stanzas.all_changes(before.stanzas, ((_, _, number), _, _) => number <= max_stanzas)
  tx.guard_rule("stanzas per poem", few_stanzas, message: "A poem has 100 stanzas at most.")

  // This bounds the search for fits.
  few_rivals = variants.all_changes(before.variants, ((_, _, _, _, number), _, _) => number <= 200)
  tx.guard_rule("variants per line", few_rivals, message: "A line has 200 variants at most.")

  // So that one poet can't leave the others without room.
  fair_share = variants.all_changes(before.variants, ((circle, poem, stanza, line, _), _, _) => {
    variants.count_by(it => it.poet_and_line, (tx.user_id, (circle, poem, stanza, line))) <= 50
  })

  tx.guard_rule(
    "a poet's share of a line",
    fair_share,
    message: "You can write 50 variants of a line at most.",
  )

  few_variants = variants.count_by(it => it.poet, tx.user_id) <= 100_000
  tx.guard_rule(
    "variants per poet",
    few_variants,
    message: "You can write 100,000 variants at most.",
  )
}
