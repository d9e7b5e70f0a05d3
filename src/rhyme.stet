// Compares the endings of two lines, after setting aside the refrain (redif) that they share.
part proofs/rhyme

import ./meter { joined, Line, Word, WordPart }

// How many letters have to match: yarım, tam and zengin kafiye.
pub table Strength | letters: Int {
  half             | 1
  full             | 2
  rich             | 3
}

// The code and its claims both read that column, so a slip in it would get past them.
claim Strength.half.letters == 1 and Strength.full.letters == 2 and Strength.rich.letters == 3

// `refrain` is the words and parts of words that end both lines, and `ending` is the letters that
// both have just before it. An ending may span words, as in "güle naz" and "gülen az". But if it
// would be all that's left of both lines, it's the first run of their refrain.
pub data Comparison { refrain: List<List<Char>>, ending: List<Char> }

pub fn Comparison.spelled_refrain(self) -> Text {
  @refrain.map(word => meter.spell(word)).join(" ")
}

// A character that can't be sounded out may stand for any letters, or for a gap between words.
fn are_comparable(a: Line, b: Line) -> Bool { a.unknown.is_empty() and b.unknown.is_empty() }

pub fn compare(a: Line, b: Line) -> Comparison {
  claim is_comparison(result, a, b)
  claim every strength: Strength {
    (result.ending.size >= strength.letters) == is_rhyme(strength, a, b)
  }

  Division { refrain, left, right } = divide(a, b, keeps_refrain: true)
  Comparison { refrain, ending: left[left.size - common_ending(left, right)..] }
}

// The search for fits calls this for every two variants, so it doesn't collect their refrain.
pub fn rhymes(strength: Strength, a: Line, b: Line) -> Bool {
  claim result == is_rhyme(strength, a, b)

  Division { left, right, .. } = divide(a, b, keeps_refrain: false)
  common_ending(left, right) >= strength.letters
}

// Two lines are the same if setting their refrain aside leaves nothing of either, which is when
// they have the same letters.
pub fn repeats(a: Line, b: Line) -> Bool {
  claim result == is_repeat(a, b)

  proof same_letters_leave_nothing(in_parts(a.words), in_parts(b.words))
  are_comparable(a, b) and Rest(a.words).letters() == Rest(b.words).letters()
}

// The refrain of two lines, and the letters that each has before it.
data Division { refrain: List<List<Char>>, left: List<Char>, right: List<Char> }

// Sets aside the refrain of two lines, which is left empty unless `keeps_refrain`. Lines that can't
// be compared have no refrain, and no letters to rhyme on.
inline fn divide(a: Line, b: Line, keeps_refrain: Bool) -> Division {
  spec whole = if has_unknown(a) or has_unknown(b) {
    divided([], [])
  } else {
    divided(in_parts(a.words), in_parts(b.words))
  }

  claim result.left == whole.1 and result.right == whole.2
  claim if keeps_refrain { result.refrain == whole.0 }

  if not are_comparable(a, b) { return Division { refrain: [], left: [], right: [] } }
  var ours = Rest(a.words), theirs = Rest(b.words), refrain = List<List<Char>>()
  while set_aside(edit ours, edit theirs) is some(repeated) {
    invariant whole.1 == divided(ours.words(), theirs.words()).1
    invariant whole.2 == divided(ours.words(), theirs.words()).2
    invariant if keeps_refrain { whole.0 == divided(ours.words(), theirs.words()).0 + refrain }

    if keeps_refrain { refrain.insert(0, repeated) }
  }

  // If the rest has the same letters in both lines, it's set aside too, as one run.
  (left, right) = (ours.letters(), theirs.letters())
  if left != right or left.is_empty() { return Division { refrain, left, right } }
  if keeps_refrain { refrain.insert(0, left) }
  Division { refrain, left: [], right: [] }
}

// If both lines end in the same word, or failing that the same part, takes it off and returns it.
fn set_aside(edit left: Rest, edit right: Rest) -> [Char]? {
  spec whole = divided((old left).words(), (old right).words())
  claim match result {
    some(run) => whole == followed_by(divided(left.words(), right.words()), [run])
    none => whole == divided_as_runs(letters_of(left.words()), letters_of(right.words()))
  }

  (ours, theirs) = (try left.parts.last(), try right.parts.last())
  word = left.word
  if word == right.word {
    (left, right) = (Rest(left.earlier), Rest(right.earlier))
    return word
  }

  if ours != theirs { return none }
  (left, right) = (left.without_part(), right.without_part())
  ours
}

// What's left of a line as its refrain is set aside. Its last word may have lost some parts, and
// `word` is the letters of those that it still has.
type Rest { earlier: [Word], parts: [WordPart], word: [Char] }
  claim @word == joined(@parts) and (@parts.size > 0 or @earlier.size == 0)

spec fn Rest.words(self) -> [[[Char]]] {
  in_parts(@earlier) + if @parts.size > 0 { [@parts] } else { [] }
}

fn Rest.new(words: [Word]) -> Rest {
  claim result.words() == in_parts(words)

  last = words.last() else return Rest { earlier: words, parts: [], word: [] }
  Rest { earlier: words[..words.size - 1], parts: last.parts, word: last.letters }
}

fn Rest.without_part(self) -> Rest {
  require @parts.size > 0
  claim result.words() == without_last_part(@words())

  last = @parts.size - 1
  if last == 0 { return Rest(@earlier) }
  Rest { earlier: @earlier, parts: @parts[..last], word: @word[..@word.size - @parts[last].size] }
}

fn Rest.letters(self) -> List<Char> {
  claim result == letters_of(@words())

  var letters = List<Char>()
  for at, word in @earlier {
    invariant letters == letters_of(in_parts(@earlier[..at]))

    letters.extend(word.letters)
  }

  letters.extend(@word)
  letters
}

// Returns how many letters at the end of `a` and `b` are the same.
fn common_ending(a: [Char], b: [Char]) -> Size {
  claim result <= a.size and is_longest_ending(a[a.size - result..], a, b)
  claim every wanted: Size { (result >= wanted) == end_alike(a, b, wanted) }

  var count = 0
  while count < min(a.size, b.size) and a[a.size - 1 - count] == b[b.size - 1 - count] {
    count += 1
  }

  count
}

// Returns the refrain of two lines, and the letters that each has before it. Each word is given as
// its parts.
spec fn divided(a: [[[Char]]], b: [[[Char]]]) -> ([[Char]], [Char], [Char]) {
  decreases a.sum(word => word.size + 1)

  if a.last() is some(ours) and b.last() is some(theirs) {
    if joined(ours) == joined(theirs) {
      return followed_by(divided(a[..a.size - 1], b[..b.size - 1]), [joined(ours)])
    }

    if ours.last() is some(run) and theirs.last() == run {
      return followed_by(divided(without_last_part(a), without_last_part(b)), [run])
    }
  }

  divided_as_runs(letters_of(a), letters_of(b))
}

// Once no word or part can be set aside, the rest can be if it has the same letters in both lines.
spec fn divided_as_runs(a: [Char], b: [Char]) -> ([[Char]], [Char], [Char]) {
  if a == b and a.size > 0 { ([a], [], []) } else { ([], a, b) }
}

// The same lines, with more of a refrain after theirs.
spec fn followed_by(
  lines: ([[Char]], [Char], [Char]),
  more: [[Char]],
) -> ([[Char]], [Char], [Char]) {
  (lines.0 + more, lines.1, lines.2)
}

spec fn without_last_part(words: [[[Char]]]) -> [[[Char]]] {
  last = words.last() else return []
  words[..words.size - 1] + if last.size > 1 { [last[..last.size - 1]] } else { [] }
}

spec fn letters_of(words: [[[Char]]]) -> [Char] { words.flat_map(word => joined(word)) }
spec fn in_parts(words: [Word]) -> [[[Char]]] { words.map(word => word.parts) }
spec fn has_unknown(line: Line) -> Bool { line.unknown.size > 0 }

// The ending is all the letters that both lines end with before their refrain.
pub spec fn is_comparison(found: Comparison, a: Line, b: Line) -> Bool {
  if has_unknown(a) or has_unknown(b) {
    return found.refrain.is_empty() and found.ending.is_empty()
  }

  (refrain, left, right) = divided(in_parts(a.words), in_parts(b.words))
  found.refrain == refrain and is_longest_ending(found.ending, left, right)
}

// These are the refrain and the ending of the two lines, as a poet is shown them.
pub spec fn is_spelled(refrain: Str, ending: Str, a: Line, b: Line) -> Bool {
  any found: Comparison {
    is_comparison(found, a, b)
      and refrain == found.refrain.map(word => meter.spell(word)).join(" ")
      and ending.char_list() == found.ending
  }
}

spec fn is_longest_ending<T: Exact>(end: [T], a: [T], b: [T]) -> Bool {
  (rest_a, rest_b) = (a.size - end.size, b.size - end.size)
  rest_a >= 0
    and rest_b >= 0
    and a[rest_a..] == end
    and b[rest_b..] == end
    and (rest_a == 0 or rest_b == 0 or a[rest_a - 1] != b[rest_b - 1])
}

pub spec fn is_rhyme(strength: Strength, a: Line, b: Line) -> Bool {
  not (has_unknown(a) or has_unknown(b)) and words_rhyme(strength, a.words, b.words)
}

spec fn words_rhyme(strength: Strength, a: [Word], b: [Word]) -> Bool {
  rhyme_in(strength, in_parts(a), in_parts(b))
}

spec fn rhyme_in(strength: Strength, a: [[[Char]]], b: [[[Char]]]) -> Bool {
  (_, left, right) = divided(a, b)
  end_alike(left, right, strength.letters)
}

spec fn end_alike(a: [Char], b: [Char], count: Int) -> Bool {
  a.size >= count
    and b.size >= count
    and every i in 0..count { a[a.size - 1 - i] == b[b.size - 1 - i] }
}

pub spec fn is_repeat(a: Line, b: Line) -> Bool {
  not (has_unknown(a) or has_unknown(b)) and repeat_in(in_parts(a.words), in_parts(b.words))
}

spec fn repeat_in(a: [[[Char]]], b: [[[Char]]]) -> Bool {
  (_, left, right) = divided(a, b)
  left.size == 0 and right.size == 0
}

// Tacking the same word onto two lines neither makes a rhyme nor spoils one, wherever each has its
// hyphens.
pub proof fn repeating_changes_nothing(
  strength: Strength,
  a: [Word],
  b: [Word],
  ours: Word,
  theirs: Word,
) {
  require ours.letters == theirs.letters
  claim words_rhyme(strength, a + [ours], b + [theirs]) == words_rhyme(strength, a, b)
}

// Nor does tacking on the same part, whether each line has it after a hyphen or after a space.
pub proof fn repeating_a_part_changes_nothing(
  strength: Strength,
  a: [Word],
  b: [Word],
  run: [Char],
  longer_a: [Word],
  longer_b: [Word],
) {
  require is_tacked_on(run, in_parts(a), in_parts(longer_a))
  require is_tacked_on(run, in_parts(b), in_parts(longer_b))
  claim words_rhyme(strength, longer_a, longer_b) == words_rhyme(strength, a, b)
}

spec fn is_tacked_on(run: [Char], line: [[[Char]]], longer: [[[Char]]]) -> Bool {
  longer == line + [[run]]
    or (line.last() is some(last) and longer == line[..line.size - 1] + [last + [run]])
}

// Lines that rhyme would also do so if only whole words were set aside.
pub proof fn parts_never_make_a_rhyme(strength: Strength, a: [Word], b: [Word]) {
  claim if words_rhyme(strength, a, b) { is_rhyme_by_whole_words(strength, a, b) }

  if a.size > 0 and b.size > 0 {
    parts_never_make_a_rhyme(strength, a[..a.size - 1], b[..b.size - 1])
  }

  // If the last words differ, whole words leave every letter to be compared, in both lines.
  parts_have_the_letters(a)
  parts_have_the_letters(b)
  rhyming_lines_end_alike(strength, in_parts(a), in_parts(b))
}

spec fn is_rhyme_by_whole_words(strength: Strength, a: [Word], b: [Word]) -> Bool {
  if a.size > 0 and b.size > 0 and a[a.size - 1].letters == b[b.size - 1].letters {
    return is_rhyme_by_whole_words(strength, a[..a.size - 1], b[..b.size - 1])
  }

  end_alike(a.flat_map(word => word.letters), b.flat_map(word => word.letters), strength.letters)
}

// Lines that end in ı and in i never rhyme, however much else they share.
pub proof fn dotless_never_rhymes_with_dotted(strength: Strength, a: Line, b: Line) {
  require a.words.last()?.letters.last() == 'ı' and b.words.last()?.letters.last() == 'i'
  claim not rhymes(strength, a, b) and not rhymes(strength, b, a)

  rhyming_lines_end_alike(strength, in_parts(a.words), in_parts(b.words))
  rhyming_lines_end_alike(strength, in_parts(b.words), in_parts(a.words))
}

// A line is the same as its own copy and doesn't rhyme with it, wherever each has its spaces and
// hyphens.
pub proof fn a_respelling_repeats_and_never_rhymes(strength: Strength, a: Line, b: Line) {
  require a.words.flat_map(word => word.letters) == b.words.flat_map(word => word.letters)
  claim not is_rhyme(strength, a, b)
  claim if a.unknown.is_empty() and b.unknown.is_empty() { is_repeat(a, b) }

  parts_have_the_letters(a.words)
  same_letters_leave_nothing(in_parts(a.words), in_parts(b.words))
}

// A line with a letter more, less or different, such as ı for i, never passes for a repeat.
pub proof fn a_repeat_has_the_same_letters(a: Line, b: Line) {
  claim if is_repeat(a, b) {
    a.words.flat_map(word => word.letters) == b.words.flat_map(word => word.letters)
  }

  parts_have_the_letters(a.words)
  no_letter_is_lost(in_parts(a.words), in_parts(b.words))
}

// Nothing is said to match in a line that can't be sounded out, even against its own copy.
pub proof fn an_unknown_character_matches_nothing(strength: Strength, a: Line, b: Line) {
  require a.unknown.size > 0 or b.unknown.size > 0
  claim not is_rhyme(strength, a, b) and not is_repeat(a, b)
  claim every found: Comparison {
    if is_comparison(found, a, b) { found.refrain.is_empty() and found.ending.is_empty() }
  }
}
