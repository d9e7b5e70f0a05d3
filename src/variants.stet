// The routes for writing lines, and for seeing a stanza's rival lines side by side.
import json { Json }
import server/http { Created, Reply, Request, Response, SignedIn }
import server/private_rows { Private }
import server/verbs { Verbs }
import ./access
import ./meter { Meter }
import ./state { database, LineNumber, LineText, Variant, VariantNumber }

pub fn add_routes(edit router: http.Router<Text>) {
  router.write("POST /circles/:circle/poems/:poem/stanzas/:stanza/lines/:line/variants", write)
  router.read("GET /circles/:circle/poems/:poem/stanzas/:stanza/lines", list)
}

pub data VariantView {
  number: Int,
  text: Text,
  poet: Text,
  rewrites: Int?,
  written_at: Moment,
  syllables: Int,
  missed_pauses: List<Int>,
  unknown_characters: Text,
  meets_meter: Bool,
}

pub VariantView is Json { writes_null = true }

// `shown` is this variant as it was written, and all that it says of the meter is true of its text.
pub spec fn shows(shown: VariantView, poem_meter: Meter, number: Int, variant: Variant) -> Bool {
  line = meter.scan(variant.text)
  shown.number == number
    and shown.text == variant.text
    and shown.poet == variant.poet_name
    and shown.rewrites == variant.rewrites
    and shown.written_at == variant.written_at
    and shown.syllables == meter.vowels_in(line.words)
    and shown.missed_pauses == meter.pauses_inside_words(poem_meter, line)
    and shown.unknown_characters.char_list() == line.unknown
    and shown.meets_meter == meter.is_in_meter(poem_meter, line)
}

pub fn view(poem_meter: Meter, number: Int, variant: Variant) -> VariantView {
  claim shows(result, poem_meter, number, variant)

  // A poet whose line misses the meter is always told why, and no other is told of a fault.
  claim result.meets_meter
    == (result.syllables == poem_meter.sum()
      and result.missed_pauses.is_empty()
      and result.unknown_characters.is_empty())

  line = meter.scan(variant.text)
  VariantView {
    number,
    text: variant.text,
    poet: variant.poet_name,
    rewrites: variant.rewrites,
    written_at: variant.written_at,
    syllables: meter.syllables(line.words),
    missed_pauses: meter.missed_pauses(poem_meter, line),
    unknown_characters: meter.spell(line.unknown),
    meets_meter: meter.meets(poem_meter, line),
  }
}

data NewVariant is Json { text: LineText, rewrites: VariantNumber? = none }

// A line only ever gains variants, so two poets who rewrite it at once can't conflict. One that
// misses the meter is kept too, since someone may mend it.
fn write(
  caller: SignedIn<Text>,
  request: Request,
  circle: Str,
  poem: Str,
  stanza: Int,
  line: LineNumber,
  new: NewVariant,
) -> Response {
  database.write(request, caller, (state, tx) => {
    viewer = access.writer_for(state, tx, circle)
    form = viewer.form(state, poem, stanza)
    if new.rewrites is some(original) { _ = viewer.variant(state, poem, stanza, line, original) }

    variant = Variant {
      text: new.text,
      poet: tx.user_id,
      poet_name: viewer.name(state),
      rewrites: new.rewrites,
      written_at: tx.now,
    }

    number = state.variants.count_under((circle, poem, stanza, line)) + 1
    state.variants.insert((circle, poem, stanza, line, number), Private(circle, variant))
    Created(view(form.meter, number, variant)).respond()
  })
}

data LineView is Json { number: Int, variants: List<VariantView> }
data LinesView is Json { lines: List<LineView> }

fn list(
  caller: SignedIn<Text>,
  request: Request,
  circle: Str,
  poem: Str,
  stanza: Int,
) -> LinesView {
  database.read(request, state => {
    viewer = access.viewer_for(state, caller, circle)
    form = viewer.form(state, poem, stanza)
    var lines = List<LineView>()
    for place, rivals in viewer.variants(state, poem, stanza) {
      variants = List.filled_by(rivals.size, i => view(form.meter, i + 1, rivals[i]))
      lines.push(LineView { number: place + 1, variants })
    }

    LinesView { lines }
  })
}
