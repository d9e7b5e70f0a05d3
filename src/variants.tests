// Data from before such lines were refused may have one, so the stored type has to allow it.
test "a saved line that shows nothing has no syllables and no unknown characters" {
  text = texts.LineText.of("\u{200b}") else panic("its data wouldn't open")
  saved = Variant { text, poet: "bo", poet_name: "bo", rewrites: none, written_at: Moment.epoch() }
  shown = view(Form { meter: [4, 3], pattern: "aaxx", strength: :full }, [], 0, 1, saved)
  expect shown.text == text and shown.syllables == 0 and shown.unknown_characters == ""
}

const unseen =
  "\u{200b}\u{200c}\u{200d}\u{200e}\u{200f}\u{2060}\u{feff}\u{ad} \u{a0}\u{3000}".char_list()

type Unseen = Int where 0 <= it < unseen.size
type Padding = List<Unseen> where it.size < 100

fn is_accepted(text: Str) -> Bool {
  json.try_decode<NewVariant>(json.object().put("text", text).finish())?.text == text
}

test "a new line is accepted just if something in it shows" (start: Padding, end: Padding) {
  (before, after) = (meter.spell(start.map(i => unseen[i])), meter.spell(end.map(i => unseen[i])))
  expect not is_accepted("{before}{after}")
  for shown in ["a", "-", "'", "…", "7"] { expect is_accepted("{before}{shown}{after}") }
}
