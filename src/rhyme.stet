// Compares the endings of two lines, after setting aside the refrain (redif) that they share.
part specs/rhyme, proofs/rhyme

import ./meter { joined, Line, Word, WordPart }

// How many letters have to match: yarım, tam and zengin kafiye.
pub table Strength | letters: Int {
  half             | 1
  full             | 2
  rich             | 3
}

// The code and its claims both read that column, so a slip in it would get past them.
claim Strength.half.letters == 1 and Strength.full.letters == 2 and Strength.rich.letters == 3

// `refrain` is the words and parts of words that end both lines, and `ending` is the letters that
// both have just before it. An ending may span words, as in "güle naz" and "gülen az". But if it
// would be all that's left of both lines, it's the first run of their refrain.
pub data Comparison { refrain: List<List<Char>>, ending: List<Char> }

pub fn Comparison.spelled_refrain(self) -> Text {
  @refrain.map(word => meter.spell(word)).join(" ")
}

// A character that can't be sounded out may stand for any letters, or for a gap between words.
fn are_comparable(a: Line, b: Line) -> Bool { a.unknown.is_empty() and b.unknown.is_empty() }

pub fn compare(a: Line, b: Line) -> Comparison {
  claim is_comparison(result, a, b)
  claim every strength: Strength {
    (result.ending.size >= strength.letters) == is_rhyme(strength, a, b)
  }

  Division { refrain, left, right } = divide(a, b, keeps_refrain: true)
  Comparison { refrain, ending: left[left.size - common_ending(left, right)..] }
}

// The search for fits calls this for every two variants, so it doesn't collect their refrain.
pub fn rhymes(strength: Strength, a: Line, b: Line) -> Bool {
  claim result == is_rhyme(strength, a, b)

  Division { left, right, .. } = divide(a, b, keeps_refrain: false)
  common_ending(left, right) >= strength.letters
}

// Two lines are the same if setting their refrain aside leaves nothing of either, which is when
// they have the same letters.
pub fn repeats(a: Line, b: Line) -> Bool {
  claim result == is_repeat(a, b)

  proof same_letters_leave_nothing(in_parts(a.words), in_parts(b.words))
  are_comparable(a, b) and Rest(a.words).letters() == Rest(b.words).letters()
}

// The refrain of two lines, and the letters that each has before it.
data Division { refrain: List<List<Char>>, left: List<Char>, right: List<Char> }

// Sets aside the refrain of two lines, which is left empty unless `keeps_refrain`. Lines that can't
// be compared have no refrain, and no letters to rhyme on.
inline fn divide(a: Line, b: Line, keeps_refrain: Bool) -> Division {
  spec whole = if has_unknown(a) or has_unknown(b) {
    divided([], [])
  } else {
    divided(in_parts(a.words), in_parts(b.words))
  }

  claim result.left == whole.left and result.right == whole.right
  claim if keeps_refrain { result.refrain == whole.refrain }

  if not are_comparable(a, b) { return Division { refrain: [], left: [], right: [] } }
  var ours = Rest(a.words), theirs = Rest(b.words), refrain = List<List<Char>>()
  while set_aside(edit ours, edit theirs) is some(repeated) {
    invariant whole.left == divided(ours.words(), theirs.words()).left
    invariant whole.right == divided(ours.words(), theirs.words()).right
    invariant if keeps_refrain {
      whole.refrain == divided(ours.words(), theirs.words()).refrain + refrain
    }

    if keeps_refrain { refrain.insert(0, repeated) }
  }

  // If the rest has the same letters in both lines, it's set aside too, as one run.
  (left, right) = (ours.letters(), theirs.letters())
  if left != right or left.is_empty() { return Division { refrain, left, right } }
  if keeps_refrain { refrain.insert(0, left) }
  Division { refrain, left: [], right: [] }
}

// If both lines end in the same word, or failing that the same part, takes it off and returns it.
// The search for fits spends most of its time here, so it's inlined.
inline fn set_aside(edit left: Rest, edit right: Rest) -> [Char]? {
  spec whole = divided((old left).words(), (old right).words())
  claim match result {
    some(run) => whole == followed_by(divided(left.words(), right.words()), [run])
    none => whole == divided_as_runs(letters_of(left.words()), letters_of(right.words()))
  }

  (ours, theirs) = (try left.parts.last(), try right.parts.last())
  word = left.word
  if word == right.word {
    (left, right) = (Rest(left.earlier), Rest(right.earlier))
    return word
  }

  if ours != theirs { return none }
  (left, right) = (left.without_part(), right.without_part())
  ours
}

// What's left of a line as its refrain is set aside. Its last word may have lost some parts, and
// `word` is the letters of those that it still has.
type Rest { earlier: [Word], parts: [WordPart], word: [Char] }
  claim @word == joined(@parts) and (@parts.size > 0 or @earlier.size == 0)

spec fn Rest.words(self) -> LineInParts {
  in_parts(@earlier) + if @parts.size > 0 { [@parts] } else { [] }
}

fn Rest.new(words: [Word]) -> Rest {
  claim result.words() == in_parts(words)

  last = words.last() else return Rest { earlier: words, parts: [], word: [] }
  Rest { earlier: words[..words.size - 1], parts: last.parts, word: last.letters }
}

fn Rest.without_part(self) -> Rest {
  require @parts.size > 0
  claim result.words() == without_last_part(@words())

  last = @parts.size - 1
  if last == 0 { return Rest(@earlier) }
  Rest { earlier: @earlier, parts: @parts[..last], word: @word[..@word.size - @parts[last].size] }
}

fn Rest.letters(self) -> List<Char> {
  claim result == letters_of(@words())

  var letters = List<Char>()
  for at, word in @earlier {
    invariant letters == letters_of(in_parts(@earlier[..at]))

    letters.extend(word.letters)
  }

  letters.extend(@word)
  letters
}

// Returns how many letters at the end of `a` and `b` are the same.
fn common_ending(a: [Char], b: [Char]) -> Size {
  claim result <= a.size and is_longest_ending(a[a.size - result..], a, b)
  claim every wanted: Size { (result >= wanted) == end_alike(a, b, wanted) }

  var count = 0
  while count < min(a.size, b.size) and a[a.size - 1 - count] == b[b.size - 1 - count] {
    count += 1
  }

  count
}
