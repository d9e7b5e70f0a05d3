// What follows from the specification in specs/rhyme.stet. The pub lemmas are what a poet relies
// on, and the rest are steps toward them.
part of rhyme

// Tacking the same word onto two lines neither makes a rhyme nor spoils one, wherever each has its
// hyphens.
pub proof fn repeating_changes_nothing(
  strength: Strength,
  a: [Word],
  b: [Word],
  ours: Word,
  theirs: Word,
) {
  require ours.letters == theirs.letters
  claim words_rhyme(strength, a + [ours], b + [theirs]) == words_rhyme(strength, a, b)
}

// Nor does tacking on the same part, whether each line has it after a hyphen or after a space.
pub proof fn repeating_a_part_changes_nothing(
  strength: Strength,
  a: [Word],
  b: [Word],
  run: [Char],
  longer_a: [Word],
  longer_b: [Word],
) {
  require is_tacked_on(run, in_parts(a), in_parts(longer_a))
  require is_tacked_on(run, in_parts(b), in_parts(longer_b))
  claim words_rhyme(strength, longer_a, longer_b) == words_rhyme(strength, a, b)
}

spec fn is_tacked_on(run: [Char], line: [[[Char]]], longer: [[[Char]]]) -> Bool {
  longer == line + [[run]]
    or (line.last() is some(last) and longer == line[..line.size - 1] + [last + [run]])
}

// Lines that rhyme would also do so if only whole words were set aside.
pub proof fn parts_never_make_a_rhyme(strength: Strength, a: [Word], b: [Word]) {
  claim if words_rhyme(strength, a, b) { is_rhyme_by_whole_words(strength, a, b) }

  if a.size > 0 and b.size > 0 {
    parts_never_make_a_rhyme(strength, a[..a.size - 1], b[..b.size - 1])
  }

  // If the last words differ, whole words leave every letter to be compared, in both lines.
  parts_have_the_letters(a)
  parts_have_the_letters(b)
  rhyming_lines_end_alike(strength, in_parts(a), in_parts(b))
}

spec fn is_rhyme_by_whole_words(strength: Strength, a: [Word], b: [Word]) -> Bool {
  if a.size > 0 and b.size > 0 and a[a.size - 1].letters == b[b.size - 1].letters {
    return is_rhyme_by_whole_words(strength, a[..a.size - 1], b[..b.size - 1])
  }

  end_alike(a.flat_map(word => word.letters), b.flat_map(word => word.letters), strength.letters)
}

// Lines that end in ı and in i never rhyme, however much else they share.
pub proof fn dotless_never_rhymes_with_dotted(strength: Strength, a: Line, b: Line) {
  require a.words.last()?.letters.last() == 'ı' and b.words.last()?.letters.last() == 'i'
  claim not rhymes(strength, a, b) and not rhymes(strength, b, a)

  rhyming_lines_end_alike(strength, in_parts(a.words), in_parts(b.words))
  rhyming_lines_end_alike(strength, in_parts(b.words), in_parts(a.words))
}

// A line is the same as its own copy and doesn't rhyme with it, wherever each has its spaces and
// hyphens.
pub proof fn a_respelling_repeats_and_never_rhymes(strength: Strength, a: Line, b: Line) {
  require a.words.flat_map(word => word.letters) == b.words.flat_map(word => word.letters)
  claim not is_rhyme(strength, a, b)
  claim if a.unknown.is_empty() and b.unknown.is_empty() { is_repeat(a, b) }

  parts_have_the_letters(a.words)
  same_letters_leave_nothing(in_parts(a.words), in_parts(b.words))
}

// A line with a letter more, less or different, such as ı for i, never passes for a repeat.
pub proof fn a_repeat_has_the_same_letters(a: Line, b: Line) {
  claim if is_repeat(a, b) {
    a.words.flat_map(word => word.letters) == b.words.flat_map(word => word.letters)
  }

  parts_have_the_letters(a.words)
  no_letter_is_lost(in_parts(a.words), in_parts(b.words))
}

// Nothing is said to match in a line that can't be sounded out, even against its own copy.
pub proof fn an_unknown_character_matches_nothing(strength: Strength, a: Line, b: Line) {
  require a.unknown.size > 0 or b.unknown.size > 0
  claim not is_rhyme(strength, a, b) and not is_repeat(a, b)
  claim every found: Comparison {
    if is_comparison(found, a, b) { found.refrain.is_empty() and found.ending.is_empty() }
  }
}

// Setting a refrain aside can only shorten the ending that two lines share, since it takes the same
// letters off both.
proof fn rhyming_lines_end_alike(strength: Strength, a: [[[Char]]], b: [[[Char]]]) {
  claim if rhyme_in(strength, a, b) { end_alike(letters_of(a), letters_of(b), strength.letters) }

  no_letter_is_lost(a, b)
}

proof fn same_letters_leave_nothing(a: [[[Char]]], b: [[[Char]]]) {
  claim repeat_in(a, b) == (letters_of(a) == letters_of(b))

  no_letter_is_lost(a, b)
}

proof fn no_letter_is_lost(a: [[[Char]]], b: [[[Char]]]) {
  decreases a.sum(word => word.size + 1)

  spec lines = divided(a, b)
  claim letters_of(a) == lines.1 + joined(lines.0) and letters_of(b) == lines.2 + joined(lines.0)
  claim if lines.1 == lines.2 { lines.1.size == 0 }

  if a.size > 0 and b.size > 0 {
    no_letter_is_lost(a[..a.size - 1], b[..b.size - 1])
    no_letter_is_lost(without_last_part(a), without_last_part(b))
  }
}

proof fn parts_have_the_letters(words: [Word]) {
  claim letters_of(in_parts(words)) == words.flat_map(word => word.letters)

  if words.size > 0 { parts_have_the_letters(words[..words.size - 1]) }
}
