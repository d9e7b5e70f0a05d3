// Compares the endings of two lines, after setting aside the refrain (redif) that they share.
import ./meter { Word }

// How many letters have to match: yarım, tam and zengin kafiye.
pub table Strength | letters: Int {
  half             | 1
  full             | 2
  rich             | 3
}

// The code and its claims both read that column, so a slip in it would get past them.
claim Strength.half.letters == 1 and Strength.full.letters == 2 and Strength.rich.letters == 3

// `refrain` is the whole words that end both lines, and `ending` is the letters that both have just
// before it. An ending may span words, as in "güle naz" and "gülen az".
pub data Comparison { refrain: List<Word>, ending: List<Char> }

pub fn compare(a: [Word], b: [Word]) -> Comparison {
  claim is_comparison(result, a, b)
  claim every strength: Strength {
    (result.ending.size >= strength.letters) == is_rhyme(strength, a, b)
  }

  repeated = common_ending(a, b)
  proof refrain_is_set_aside(a, b, repeated)
  (rest_a, rest_b) = (letters(a[..a.size - repeated]), letters(b[..b.size - repeated]))
  shared = common_ending(rest_a, rest_b)
  Comparison { refrain: a[a.size - repeated..], ending: rest_a[rest_a.size - shared..] }
}

pub fn rhymes(strength: Strength, a: [Word], b: [Word]) -> Bool {
  claim result == is_rhyme(strength, a, b)

  compare(a, b).ending.size >= strength.letters
}

fn letters(words: [Word]) -> List<Char> { words.flat_map(word => word) }

// Returns how many items at the end of `a` and `b` are the same.
fn common_ending<T: Equal>(a: [T], b: [T]) -> Size {
  var count = 0
  while count < min(a.size, b.size) and a[a.size - 1 - count] == b[b.size - 1 - count] {
    count += 1
  }

  count
}

// The refrain is all the words that both lines end with, and the ending is all the letters that
// both end with before those.
pub spec fn is_comparison(found: Comparison, a: [Word], b: [Word]) -> Bool {
  repeated = found.refrain.size
  is_longest_ending(found.refrain, a, b)
    and is_longest_ending(
      found.ending,
      a[..a.size - repeated].flat_map(word => word),
      b[..b.size - repeated].flat_map(word => word),
    )
}

spec fn is_longest_ending<T: Exact>(end: [T], a: [T], b: [T]) -> Bool {
  (rest_a, rest_b) = (a.size - end.size, b.size - end.size)
  rest_a >= 0
    and rest_b >= 0
    and a[rest_a..] == end
    and b[rest_b..] == end
    and (rest_a == 0 or rest_b == 0 or a[rest_a - 1] != b[rest_b - 1])
}

// Drops a last word for as long as both lines have it, and then compares their last letters.
pub spec fn is_rhyme(strength: Strength, a: [Word], b: [Word]) -> Bool {
  if a.size > 0 and b.size > 0 and a[a.size - 1] == b[b.size - 1] {
    return is_rhyme(strength, a[..a.size - 1], b[..b.size - 1])
  }

  end_alike(a.flat_map(word => word), b.flat_map(word => word), strength.letters)
}

spec fn end_alike(a: [Char], b: [Char], count: Int) -> Bool {
  a.size >= count
    and b.size >= count
    and every i in 0..count { a[a.size - 1 - i] == b[b.size - 1 - i] }
}

proof fn refrain_is_set_aside(a: [Word], b: [Word], count: Int) {
  require 0 <= count <= min(a.size, b.size)
  require every i in 0..count { a[a.size - 1 - i] == b[b.size - 1 - i] }
  claim every strength: Strength {
    is_rhyme(strength, a, b) == is_rhyme(strength, a[..a.size - count], b[..b.size - count])
  }

  if count > 0 { refrain_is_set_aside(a, b, count - 1) }
}

// Tacking the same word onto two lines neither makes a rhyme nor spoils one.
pub proof fn repeating_changes_nothing(strength: Strength, a: [Word], b: [Word], word: Word) {
  claim is_rhyme(strength, a + [word], b + [word]) == is_rhyme(strength, a, b)
}

// Lines that end in ı and in i never rhyme, however much else they share.
pub proof fn dotless_never_rhymes_with_dotted(strength: Strength, a: [Word], b: [Word]) {
  require a.last()?.last() == 'ı' and b.last()?.last() == 'i'
  claim not rhymes(strength, a, b) and not rhymes(strength, b, a)
}

pub proof fn no_line_rhymes_with_itself(strength: Strength, line: [Word]) {
  claim not rhymes(strength, line, line)
}
