// Why setting a refrain aside can only shorten the ending that two lines share: it takes the same
// letters off both.
part of rhyme

proof fn rhyming_lines_end_alike(strength: Strength, a: [[[Char]]], b: [[[Char]]]) {
  claim if rhyme_in(strength, a, b) { end_alike(letters_of(a), letters_of(b), strength.letters) }

  no_letter_is_lost(a, b)
}

proof fn same_letters_leave_nothing(a: [[[Char]]], b: [[[Char]]]) {
  claim repeat_in(a, b) == (letters_of(a) == letters_of(b))

  no_letter_is_lost(a, b)
}

proof fn no_letter_is_lost(a: [[[Char]]], b: [[[Char]]]) {
  decreases a.sum(word => word.size + 1)

  spec lines = divided(a, b)
  claim letters_of(a) == lines.1 + joined(lines.0) and letters_of(b) == lines.2 + joined(lines.0)
  claim if lines.1 == lines.2 { lines.1.size == 0 }

  if a.size > 0 and b.size > 0 {
    no_letter_is_lost(a[..a.size - 1], b[..b.size - 1])
    no_letter_is_lost(without_last_part(a), without_last_part(b))
  }
}

proof fn parts_have_the_letters(words: [Word]) {
  claim letters_of(in_parts(words)) == words.flat_map(word => word.letters)

  if words.size > 0 { parts_have_the_letters(words[..words.size - 1]) }
}
