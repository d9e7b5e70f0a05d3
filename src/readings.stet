// The routes for trying a reading and keeping one. A reading is one variant of each of a stanza's
// lines.
import error
import json { Json }
import server/http { Request, Response, SignedIn }
import server/private_rows { Private }
import server/saved_state { Tx }
import server/verbs { Verbs }
import ./access { Viewer }
import ./meter { Line }
import ./rhyme { Strength }
import ./stanza { by_place, Form, judge, Reading, RepeatPair, RhymePair, VariantNumber }
import ./state { database, KeptReading, StanzaKey, State, Variant }
import ./ties { TiedLines }
import ./variants { VariantView }

pub fn add_routes(edit router: http.Router<Text>) {
  router.read("GET /circles/:circle/poems/:poem/stanzas/:stanza/trial", try_out)
  router.write("PUT /circles/:circle/poems/:poem/stanzas/:stanza/reading", keep)
}

// Reads four variant numbers, as in "2,1,1,3".
pub fn parse(text: Str) -> Reading? {
  [a, b, c, d] = text.split(',').list() else return none
  [try parse_number(a), try parse_number(b), try parse_number(c), try parse_number(d)]
}

fn parse_number(text: Str) -> VariantNumber? { VariantNumber.of(try text.to_int()) }

pub const parse_message: Literal = "must be four variant numbers, as in 2,1,1,3"

// The variants that are stored under these four numbers make a sound stanza, and none is withdrawn.
pub spec fn is_fit(state: State, key: StanzaKey, reading: Reading) -> Bool {
  (circle, poem, number) = key
  state.form_at(key) is some(form)
    and state.variant_at((circle, poem, number, 1, reading[0])) is some(a)
    and state.variant_at((circle, poem, number, 2, reading[1])) is some(b)
    and state.variant_at((circle, poem, number, 3, reading[2])) is some(c)
    and state.variant_at((circle, poem, number, 4, reading[3])) is some(d)
    and not (a.is_withdrawn or b.is_withdrawn or c.is_withdrawn or d.is_withdrawn)
    and ties.is_sound(
      form,
      state.tied_before(key),
      meter.scan(a.text),
      meter.scan(b.text),
      meter.scan(c.text),
      meter.scan(d.text),
    )
}

pub data RhymeView { lines: [Int; 2], refrain: Text, ending: Text, rhymes: Bool }
pub data RepeatView { lines: [Int; 2], same: Bool }

pub data ReadingView {
  sound: Bool,
  lines: [VariantView; 4],
  rhymes: List<RhymeView>,
  repeats: List<RepeatView>,
}

pub ReadingView is Json

// This is the only place that marks a stanza as sound. The mark isn't stored, so it can't go stale.
fn judged(form: Form, earlier: [TiedLines], reading: Reading, chosen: [Variant; 4]) -> ReadingView {
  claim is_judged(result, form, earlier, reading, chosen)
  claim result.sound == ties.is_sound(
    form,
    earlier,
    meter.scan(result.lines[0].text),
    meter.scan(result.lines[1].text),
    meter.scan(result.lines[2].text),
    meter.scan(result.lines[3].text),
  )

  // The mark never disagrees with the reasons that are shown beside it.
  claim result.sound
    == (result.lines.all(line => line.meets_meter and line.tie?.holds != false)
      and result.rhymes.all(pair => pair.rhymes)
      and result.repeats.all(pair => pair.same))

  lines = by_place(i => variants.view(form, earlier, i, reading[i], chosen[i]))
  [a, b, c, d] = lines
  heard = [meter.scan(a.text), meter.scan(b.text), meter.scan(c.text), meter.scan(d.text)]
  verdict = judge(form, heard)
  ReadingView {
    sound: verdict.is_sound and lines.all(line => line.tie?.holds != false),
    lines,
    rhymes: verdict.rhymes.map(pair => rhyme_view(pair)),
    repeats: verdict.repeats.map(pair => repeat_view(pair)),
  }
}

fn rhyme_view(pair: RhymePair) -> RhymeView {
  claim result.lines == [pair.first + 1, pair.second + 1] and result.rhymes == pair.rhymes
  claim result.refrain == pair.comparison.refrain.map(word => meter.spell(word)).join(" ")
  claim result.ending.char_list() == pair.comparison.ending

  RhymeView {
    lines: [pair.first + 1, pair.second + 1],
    refrain: pair.comparison.spelled_refrain(),
    ending: meter.spell(pair.comparison.ending),
    rhymes: pair.rhymes,
  }
}

fn repeat_view(pair: RepeatPair) -> RepeatView {
  RepeatView { lines: [pair.first + 1, pair.second + 1], same: pair.is_same }
}

// `shown` has these four variants, under these numbers, and all that it says of them is true.
spec fn is_judged(
  shown: ReadingView,
  form: Form,
  earlier: [TiedLines],
  reading: Reading,
  chosen: [Variant; 4],
) -> Bool {
  lines = [
    meter.scan(chosen[0].text),
    meter.scan(chosen[1].text),
    meter.scan(chosen[2].text),
    meter.scan(chosen[3].text),
  ]
  shown.sound == ties.is_sound(form, earlier, lines[0], lines[1], lines[2], lines[3])
    and (every i in 0..4 {
      variants.shows(shown.lines[i], form, earlier, i, reading[i], chosen[i])
    })
    and are_rhymes_of(shown.rhymes, form, lines)
    and are_repeats_of(shown.repeats, form, lines)
}

spec fn are_rhymes_of(shown: [RhymeView], form: Form, lines: [Line; 4]) -> Bool {
  places = stanza.rhyming_places(form)
  shown.size == places.size and every i, (first, second) in places {
    shown[i].lines == [first + 1, second + 1]
      and tells(shown[i], form.strength, lines[first], lines[second])
  }
}

spec fn are_repeats_of(shown: [RepeatView], form: Form, lines: [Line; 4]) -> Bool {
  places = stanza.repeating_places(form)
  shown.size == places.size and every i, (first, second) in places {
    shown[i].lines == [first + 1, second + 1]
      and shown[i].same == rhyme.is_repeat(lines[first], lines[second])
  }
}

spec fn tells(shown: RhymeView, strength: Strength, a: Line, b: Line) -> Bool {
  shown.rhymes == rhyme.is_rhyme(strength, a, b)
    and rhyme.is_spelled(shown.refrain, shown.ending, a, b)
}

// The stanza exists, and has a variant under each of these four numbers that isn't withdrawn.
pub spec fn has_reading(state: State, key: StanzaKey, reading: Reading) -> Bool {
  (circle, poem, number) = key
  state.form_at(key) is not none and every line in 1..=4 {
    state.variant_at((circle, poem, number, line, reading[line - 1]))?.is_withdrawn == false
  }
}

// `shown` is the judgment of the variants that are stored under these four numbers.
pub spec fn shows(shown: ReadingView, state: State, key: StanzaKey, reading: Reading) -> Bool {
  (circle, poem, number) = key
  state.form_at(key) is some(form)
    and state.variant_at((circle, poem, number, 1, reading[0])) is some(a)
    and state.variant_at((circle, poem, number, 2, reading[1])) is some(b)
    and state.variant_at((circle, poem, number, 3, reading[2])) is some(c)
    and state.variant_at((circle, poem, number, 4, reading[3])) is some(d)
    and not (a.is_withdrawn or b.is_withdrawn or c.is_withdrawn or d.is_withdrawn)
    and is_judged(shown, form, state.tied_before(key), reading, [a, b, c, d])
}

pub fn view(state: State, viewer: Viewer, poem: Str, stanza: Int, reading: Reading) -> ReadingView {
  spec key = (viewer.circle_id(), poem, stanza)
  claim succeeds == has_reading(state, key, reading)
  claim if succeeds { shows(result, state, key, reading) }

  // The mark and the list of fits never disagree.
  claim if succeeds { result.sound == is_fit(state, key, reading) }

  form = viewer.form(state, poem, stanza)
  chosen = [
    viewer.variant(state, poem, stanza, 1, reading[0]),
    viewer.variant(state, poem, stanza, 2, reading[1]),
    viewer.variant(state, poem, stanza, 3, reading[2]),
    viewer.variant(state, poem, stanza, 4, reading[3]),
  ]

  // This comes after all four are found, so that a variant that was never written is named first.
  if chosen.find_where(variant => variant.is_withdrawn) is some(place) {
    fail error.new(
      422,
      "Variant {reading[place]} of line {place + 1} has been withdrawn.",
      code: "withdrawn_variant",
    )
  }

  judged(form, viewer.tied_before(state, poem, stanza), reading, chosen)
}

data Trial is http.Query { variants: Text }

fn try_out(
  caller: SignedIn<Text>,
  request: Request,
  circle: Str,
  poem: Str,
  stanza: Int,
  trial: Trial,
) -> ReadingView {
  reading = error.check_field("variants", parse(trial.variants), parse_message)
  database.read(request, state => trial_view(state, caller, circle, poem, stanza, reading))
}

pub fn trial_view(
  state: State,
  caller: SignedIn<Text>,
  circle: Str,
  poem: Str,
  stanza: Int,
  reading: Reading,
) -> ReadingView {
  spec key = (circle, poem, stanza)
  claim succeeds == (state.seats.has((circle, caller.id)) and has_reading(state, key, reading))
  claim if succeeds { shows(result, state, key, reading) }

  view(state, access.viewer_for(state, caller, circle), poem, stanza, reading)
}

data Chosen is Json { variants: Reading }

// The host may keep a reading that isn't sound, and the reply says whether it is.
fn keep(
  caller: SignedIn<Text>,
  request: Request,
  circle: Str,
  poem: Str,
  stanza: Int,
  chosen: Chosen,
) -> Response {
  database.write(request, caller, (state, tx) => {
    http.json_of(200, keep_reading(edit state, tx, circle, poem, stanza, chosen.variants))
  })
}

fn keep_reading(
  edit state: State,
  tx: Tx,
  circle: Str,
  poem: Str,
  stanza: Int,
  reading: Reading,
) -> ReadingView {
  spec key = (circle, poem, stanza)
  claim succeeds
    == ((old state).seats.has((circle, tx.user_id))
      and (old state).is_host(circle, tx.user_id)
      and has_reading(old state, key, reading))
  claim if succeeds { state.reading_at(key) == reading }
  claim if succeeds { shows(result, old state, key, reading) }

  // Nothing else changes, so every other stanza keeps the variants that it had.
  claim identical(state, State { ..old state, readings: state.readings })
  claim if succeeds { state.readings.differs_only_at((old state).readings, key) }

  viewer = access.writer_for(state, tx, circle)
  viewer.must_be_host(state)
  kept = view(state, viewer, poem, stanza, reading)  // This fails unless all four are on offer.
  state.readings.put((circle, poem, stanza), Private(circle, KeptReading { variants: reading }))
  kept
}
