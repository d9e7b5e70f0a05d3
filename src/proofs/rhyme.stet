// What follows from the specification in specs/rhyme.stet. The pub lemmas are what a poet relies
// on, and the rest are steps toward them.
part of rhyme

// Tacking the same word onto two lines neither makes a rhyme nor spoils one, wherever each has its
// hyphens.
pub proof fn repeating_changes_nothing(
  strength: Strength,
  a: [Word],
  b: [Word],
  ours: Word,
  theirs: Word,
) {
  require ours.letters == theirs.letters
  claim end_alike_before_refrain(strength, in_parts(a + [ours]), in_parts(b + [theirs]))
    == end_alike_before_refrain(strength, in_parts(a), in_parts(b))
}

// Nor does tacking on the same part, whether each line has it after a hyphen or after a space.
pub proof fn repeating_a_part_changes_nothing(
  strength: Strength,
  a: [Word],
  b: [Word],
  run: Run,
  longer_a: [Word],
  longer_b: [Word],
) {
  require is_tacked_on(run, in_parts(a), in_parts(longer_a))
  require is_tacked_on(run, in_parts(b), in_parts(longer_b))
  claim end_alike_before_refrain(strength, in_parts(longer_a), in_parts(longer_b))
    == end_alike_before_refrain(strength, in_parts(a), in_parts(b))
}

spec fn is_tacked_on(run: Run, line: LineInParts, longer: LineInParts) -> Bool {
  longer == line + [[run]]
    or (line.last() is some(last) and longer == line[..line.size - 1] + [last + [run]])
}

// Lines that rhyme would also do so if only whole words were set aside.
pub proof fn parts_never_make_a_rhyme(strength: Strength, a: [Word], b: [Word]) {
  claim if end_alike_before_refrain(strength, in_parts(a), in_parts(b)) {
    is_rhyme_by_whole_words(strength, a, b)
  }

  if a.size > 0 and b.size > 0 {
    parts_never_make_a_rhyme(strength, a[..a.size - 1], b[..b.size - 1])
  }

  // If the last words differ, whole words leave every letter to be compared, in both lines.
  parts_have_the_letters(a)
  parts_have_the_letters(b)
  rhyming_lines_end_alike(strength, in_parts(a), in_parts(b))
}

spec fn is_rhyme_by_whole_words(strength: Strength, a: [Word], b: [Word]) -> Bool {
  if a.size > 0 and b.size > 0 and a[a.size - 1].letters == b[b.size - 1].letters {
    return is_rhyme_by_whole_words(strength, a[..a.size - 1], b[..b.size - 1])
  }

  end_alike(a.flat_map(word => word.letters), b.flat_map(word => word.letters), strength.letters)
}

// Lines that end in ı and in i never rhyme, however much else they share.
pub proof fn dotless_never_rhymes_with_dotted(strength: Strength, a: Line, b: Line) {
  require a.words.last()?.letters.last() == 'ı' and b.words.last()?.letters.last() == 'i'
  claim not rhymes(strength, a, b) and not rhymes(strength, b, a)

  rhyming_lines_end_alike(strength, in_parts(a.words), in_parts(b.words))
  rhyming_lines_end_alike(strength, in_parts(b.words), in_parts(a.words))
}

// Two lines that can be sounded out are the same just if they have the same letters, wherever each
// has its spaces and hyphens. One with a letter more, less or different, such as ı for i, isn't.
pub proof fn a_repeat_is_the_same_letters(a: Line, b: Line) {
  claim is_repeat(a, b)
    == (a.unknown.is_empty()
      and b.unknown.is_empty()
      and a.words.flat_map(word => word.letters) == b.words.flat_map(word => word.letters))

  parts_have_the_letters(a.words)
  same_letters_leave_nothing(in_parts(a.words), in_parts(b.words))
}

// A line doesn't rhyme with its own copy, wherever each has its spaces and hyphens.
pub proof fn a_respelling_never_rhymes(strength: Strength, a: Line, b: Line) {
  require a.words.flat_map(word => word.letters) == b.words.flat_map(word => word.letters)
  claim not is_rhyme(strength, a, b)

  parts_have_the_letters(a.words)
  same_letters_leave_nothing(in_parts(a.words), in_parts(b.words))
}

// Nothing is said to match in a line that can't be sounded out, even against its own copy.
pub proof fn an_unknown_character_matches_nothing(strength: Strength, a: Line, b: Line) {
  require a.unknown.size > 0 or b.unknown.size > 0
  claim not is_rhyme(strength, a, b) and not is_repeat(a, b)
  claim every found: Comparison {
    if is_comparison(found, a, b) { found.refrain.is_empty() and found.ending.is_empty() }
  }
}

// Setting a refrain aside can only shorten the ending that two lines share, since it takes the same
// letters off both.
proof fn rhyming_lines_end_alike(strength: Strength, a: LineInParts, b: LineInParts) {
  claim if end_alike_before_refrain(strength, a, b) {
    end_alike(letters_of(a), letters_of(b), strength.letters)
  }

  no_letter_is_lost(a, b)
}

proof fn same_letters_leave_nothing(a: LineInParts, b: LineInParts) {
  claim are_all_refrain(a, b) == (letters_of(a) == letters_of(b))

  no_letter_is_lost(a, b)
}

proof fn no_letter_is_lost(a: LineInParts, b: LineInParts) {
  decreases a.sum(word => word.size + 1)

  spec lines = divided(a, b)
  claim letters_of(a) == lines.left + joined(lines.refrain)
    and letters_of(b) == lines.right + joined(lines.refrain)
  claim if lines.left == lines.right { lines.left.size == 0 }

  if a.size > 0 and b.size > 0 {
    no_letter_is_lost(a[..a.size - 1], b[..b.size - 1])
    no_letter_is_lost(without_last_part(a), without_last_part(b))
  }
}

proof fn parts_have_the_letters(words: [Word]) {
  claim letters_of(in_parts(words)) == words.flat_map(word => word.letters)

  if words.size > 0 { parts_have_the_letters(words[..words.size - 1]) }
}
