// The routes for writing and withdrawing lines, and for seeing a stanza's rival lines side by side.
import error
import format
import json { Json }
import server/http { Created, Reply, Request, Response, SignedIn }
import server/private_rows { Private }
import server/saved_state { Tx }
import server/verbs { Verbs }
import ./access
import ./meter
import ./stanza { Form, Place, VariantNumber }
import ./state { database, LineNumber, next_number_leaves_no_hole, StanzaKey, State, Variant }
import ./texts { NewLineText }
import ./ties { Tie, TiedLines }

pub fn add_routes(edit router: http.Router<Text>) {
  router.write("POST /circles/:circle/poems/:poem/stanzas/:stanza/lines/:line/variants", write)
  router.write(
    "DELETE /circles/:circle/poems/:poem/stanzas/:stanza/lines/:line/variants/:number",
    withdraw,
  )

  router.read("GET /circles/:circle/poems/:poem/stanzas/:stanza/lines", list)
}

pub data VariantView {
  number: Int,
  text: Text,
  poet: Text,
  rewrites: Int?,
  written_at: Moment,
  syllables: Int,
  missed_pauses: List<Int>,
  unknown_characters: Text,
  meets_meter: Bool,
  tie: Tie?,
}

pub VariantView is Json { writes_null = true }

// `shown` is this variant as it was written, and all that it says of the meter and the tie is true
// of its text.
pub spec fn shows(
  shown: VariantView,
  form: Form,
  earlier: [TiedLines],
  place: Place,
  number: Int,
  variant: Variant,
) -> Bool {
  line = meter.scan(variant.text)
  shown.number == number
    and shown.text == variant.text
    and shown.poet == variant.poet_name
    and shown.rewrites == variant.rewrites
    and shown.written_at == variant.written_at
    and shown.syllables == meter.vowels_in(line.words)
    and shown.missed_pauses == meter.pauses_inside_words(form.meter, line)
    and shown.unknown_characters.char_list() == line.unknown
    and shown.meets_meter == meter.is_in_meter(form.meter, line)
    and ties.is_tie(shown.tie, earlier, form.pattern[place], form.strength, line)
}

pub fn view(
  form: Form,
  earlier: [TiedLines],
  place: Place,
  number: Int,
  variant: Variant,
) -> VariantView {
  claim shows(result, form, earlier, place, number, variant)

  // A poet whose line misses the meter is always told why, and no other is told of a fault.
  claim result.meets_meter
    == (result.syllables == form.meter.sum()
      and result.missed_pauses.is_empty()
      and result.unknown_characters.is_empty())

  line = meter.scan(variant.text)
  VariantView {
    number,
    text: variant.text,
    poet: variant.poet_name,
    rewrites: variant.rewrites,
    written_at: variant.written_at,
    syllables: meter.syllables(line.words),
    missed_pauses: meter.missed_pauses(form.meter, line),
    unknown_characters: meter.spell(line.unknown),
    meets_meter: meter.meets(form.meter, line),
    tie: ties.find(earlier, form.pattern[place], form.strength, line),
  }
}

data NewVariant is Json { text: NewLineText, rewrites: VariantNumber? = none }

// A line only ever gains variants, so two poets who rewrite it at once can't conflict. One that
// misses the meter is kept too, since someone may mend it.
fn write(
  caller: SignedIn<Text>,
  request: Request,
  circle: Str,
  poem: Str,
  stanza: Int,
  line: LineNumber,
  new: NewVariant,
) -> Response {
  database.write(request, caller, (state, tx) => {
    Created(add_variant(edit state, tx, circle, poem, stanza, line, new)).respond()
  })
}

fn add_variant(
  edit state: State,
  tx: Tx,
  circle: Str,
  poem: Str,
  stanza: Int,
  line: LineNumber,
  new: NewVariant,
) -> VariantView {
  // No member's line is turned away for what it says, or because others came first.
  claim succeeds
    == ((old state).seats.has((circle, tx.user_id))
      and (old state).form_at((circle, poem, stanza)) is not none
      and if new.rewrites is some(original) {
        (old state).variant_at((circle, poem, stanza, line, original)) is not none
      })

  // It's stored as it was sent, under the number that its poet is told.
  claim if succeeds {
    key = (circle, poem, stanza, line, result.number)
    (old state).variant_at(key) is none
      and state.variant_at(key) is some(stored)
      and stored.text == new.text
      and stored.rewrites == new.rewrites
      and stored.poet == tx.user_id
      and not stored.is_withdrawn
      and state.form_at((circle, poem, stanza)) is some(held_to)
      and shows(
        result,
        held_to,
        state.tied_before((circle, poem, stanza)),
        line - 1,
        result.number,
        stored,
      )
  }

  // Nothing else changes, so not even the host's own line can alter a kept reading.
  claim identical(state, State { ..old state, variants: state.variants })
  claim if succeeds {
    state.variants.differs_only_at(
      (old state).variants,
      (circle, poem, stanza, line, result.number),
    )
  }

  claim if succeeds and (old state).has_no_holes() { state.has_no_holes() }

  viewer = access.writer_for(state, tx, circle)
  form = viewer.form(state, poem, stanza)
  if new.rewrites is some(original) { _ = viewer.variant(state, poem, stanza, line, original) }

  variant = Variant {
    text: new.text,
    poet: tx.user_id,
    poet_name: viewer.name(state),
    rewrites: new.rewrites,
    written_at: tx.now,
  }

  number = state.variants.count_under((circle, poem, stanza, line)) + 1
  state.variants.insert((circle, poem, stanza, line, number), Private(circle, variant))
  proof next_number_leaves_no_hole(old state, state, (circle, poem, stanza, line, number))
  view(form, viewer.tied_before(state, poem, stanza), line - 1, number, variant)
}

fn withdraw(
  caller: SignedIn<Text>,
  request: Request,
  circle: Str,
  poem: Str,
  stanza: Int,
  line: LineNumber,
  number: VariantNumber,
) -> Response {
  database.write(request, caller, (state, tx) => {
    withdraw_variant(edit state, tx, circle, poem, stanza, line, number)
    http.empty(204)
  })
}

fn withdraw_variant(
  edit state: State,
  tx: Tx,
  circle: Str,
  poem: Str,
  stanza: Int,
  line: LineNumber,
  number: VariantNumber,
) {
  spec key = (circle, poem, stanza, line, number)

  // A member may withdraw their own variant, even again, unless the host has kept it.
  claim succeeds
    == ((old state).seats.has((circle, tx.user_id))
      and (old state).variant_at(key)?.poet == tx.user_id
      and (old state).reading_at((circle, poem, stanza))?.get(line - 1) != number)

  claim if succeeds {
    (old state).variant_at(key) is some(written)
      and state.variant_at(key) == Variant { ..written, is_withdrawn: true }
  }

  // Every other variant keeps its words and its number, and every stanza its reading.
  claim state.variants.differs_only_at((old state).variants, key)
  claim identical(state, State { ..old state, variants: state.variants })
  claim if fails { identical(state, old state) }

  viewer = access.writer_for(state, tx, circle)
  variant = viewer.own_variant(state, poem, stanza, line, number)

  // Taking it out of the kept reading would change that, which is for the host alone.
  if viewer.kept_reading(state, poem, stanza) is some(kept) and kept[line - 1] == number {
    fail error.conflict(
      "That variant is in the kept reading. The host has to keep another first.",
      code: "in_reading",
    )
  }

  withdrawn = Variant { ..variant, is_withdrawn: true }
  state.variants.put((circle, poem, stanza, line, number), Private(circle, withdrawn))
}

// A withdrawn variant keeps its place in the list, but nothing else of it is shown.
pub data WithdrawnView is Json { number: Int, withdrawn: Bool = true }
pub type Listed = offered(VariantView) | withdrawn(WithdrawnView)

// Each case is written as what it holds. `tag = :untagged` doesn't allow two that are objects.
pub Listed is Json {
  fn put_to(self, edit out: json.Out, levels: format.Levels) {
    match self {
      :offered(shown) => shown.put_to(edit out, levels)
      :withdrawn(shown) => shown.put_to(edit out, levels)
    }
  }

  fn get_from<I: format.Reader of json.In>(edit input: I, _: format.Levels) -> Listed? {
    input.read_or_unfit<Listed>(none, "is only for replies")
  }
}

fn listed(form: Form, earlier: [TiedLines], place: Place, number: Int, variant: Variant) -> Listed {
  claim lists(result, form, earlier, place, number, variant)

  if variant.is_withdrawn { return :withdrawn(WithdrawnView { number }) }
  :offered(view(form, earlier, place, number, variant))
}

spec fn lists(
  item: Listed,
  form: Form,
  earlier: [TiedLines],
  place: Place,
  number: Int,
  variant: Variant,
) -> Bool {
  match item {
    :offered(shown) =>
      not variant.is_withdrawn and shows(shown, form, earlier, place, number, variant)
    :withdrawn(shown) => variant.is_withdrawn and shown.number == number and shown.withdrawn
  }
}

pub data LineView is Json { number: Int, variants: List<Listed> }
pub data LinesView is Json { lines: List<LineView> }

fn list(
  caller: SignedIn<Text>,
  request: Request,
  circle: Str,
  poem: Str,
  stanza: Int,
) -> LinesView {
  database.read(request, state => lines_view(state, caller, circle, poem, stanza))
}

pub fn lines_view(
  state: State,
  caller: SignedIn<Text>,
  circle: Str,
  poem: Str,
  stanza: Int,
) -> LinesView {
  spec stored_form = state.form_at((circle, poem, stanza))
  claim succeeds == (state.seats.has((circle, caller.id)) and stored_form is not none)
  claim if succeeds {
    result.lines.size == 4 and every place, shown in result.lines {
      stored_form is some(form) and shows_line(shown, state, form, (circle, poem, stanza), place)
    }
  }

  viewer = access.viewer_for(state, caller, circle)
  form = viewer.form(state, poem, stanza)
  earlier = viewer.tied_before(state, poem, stanza)
  LinesView { lines: line_views(form, earlier, viewer.variants(state, poem, stanza)) }
}

fn line_views(form: Form, earlier: [TiedLines], rivals: [List<Variant>; 4]) -> List<LineView> {
  claim result.size == 4 and every place, shown in result {
    shown.number == place + 1
      and shown.variants.size == rivals[place].size
      and every i, item in shown.variants {
        lists(item, form, earlier, place, i + 1, rivals[place][i])
      }
  }

  List.filled_by(4, place => LineView {
    number: place + 1,
    variants: List.filled_by(
      rivals[place].size,
      i => listed(form, earlier, place, i + 1, rivals[place][i]),
    ),
  })
}

// Each variant is shown under the number that it's stored by, and none is left out.
spec fn shows_line(
  shown: LineView,
  state: State,
  form: Form,
  key: StanzaKey,
  place: Place,
) -> Bool {
  (circle, poem, stanza) = key
  shown.number == place + 1
    and state.has_only_variants_up_to((circle, poem, stanza, place + 1), shown.variants.size)
    and every i, item in shown.variants {
      state.variant_at((circle, poem, stanza, place + 1, i + 1)) is some(variant)
        and lists(item, form, state.tied_before(key), place, i + 1, variant)
    }
}
