// Data from before such lines were refused may have one, so the stored type has to allow it.
test "a saved line that shows nothing has no syllables and no unknown characters" {
  text = LineText.of("\u{200b}") else panic("its data wouldn't open")
  saved = Variant { text, poet: "bo", poet_name: "bo", rewrites: none, written_at: Moment.epoch() }
  shown = view(Form { meter: [4, 3], pattern: "aaxx", strength: :full }, [], 0, 1, saved)
  expect shown.text == text and shown.syllables == 0 and shown.unknown_characters == ""
}
