// Judges four lines by themselves, against a meter and a rhyme pattern. What they owe to earlier
// stanzas is in ties.stet.
import ./marks { Demand }
import ./meter { Line, Meter }
import ./rhyme { Comparison, Strength }

// A mark for each line, as in "abab" or "a1aB". Lines with the same letter have to rhyme, but x is
// free. Lines with the same digit have to be the same line.
pub type Pattern = Text
  where it.size == 4 and it.bytes.all(b => b is 'a'..='z' | 'A'..='W' | 'Y' | 'Z' | '1'..='9'),
    "must be four of a to z, A to Z other than X, and 1 to 9"

pub data Form { meter: Meter, pattern: Pattern, strength: Strength }

// A line's place in its stanza, counted from 0.
pub type Place = Int where 0 <= it < 4

pub fn by_place<T: Owned>(f: fn(Place) -> T) -> [T; 4] { [f(0), f(1), f(2), f(3)] }

pub type VariantNumber = Int where it >= 1

// The number of one variant of each line.
pub type Reading = [VariantNumber; 4]

// What the pattern asks of the lines in these two places.
pub fn Form.demand(self, first: Place, second: Place) -> Demand {
  if @pattern[first] != @pattern[second] { return :nothing }
  marks.kind_of(@pattern[first]).demand
}

// Says whether two lines that both have this mark are as it asks.
pub fn agree(mark: u8, strength: Strength, a: Line, b: Line) -> Bool {
  claim result == are_agreed(mark, strength, a, b)

  if marks.kind_of(mark).demand is :repeat { return rhyme.repeats(a, b) }
  rhyme.rhymes(strength, a, b)
}

// How two lines compare that have to rhyme.
pub data RhymePair { first: Place, second: Place, comparison: Comparison, rhymes: Bool }

// Whether two lines are the same that have to be.
pub data RepeatPair { first: Place, second: Place, is_same: Bool }

pub data Verdict { is_sound: Bool, rhymes: List<RhymePair>, repeats: List<RepeatPair> }

// Each two lines are compared by themselves. If a whole group shared one refrain, then a third line
// that lacks it could let two others pass on nothing but a repeated word.
pub fn judge(form: Form, lines: [Line; 4]) -> Verdict {
  claim result.is_sound == is_sound(form, lines[0], lines[1], lines[2], lines[3])

  claim result.is_sound
    == (lines.all(line => meter.is_in_meter(form.meter, line))
      and result.rhymes.all(pair => pair.rhymes)
      and result.repeats.all(pair => pair.is_same))

  // Every two lines that have to rhyme are compared, and no others.
  claim result.rhymes.size == rhyming_places(form).size
  claim every i, pair in result.rhymes {
    (first, second) = rhyming_places(form)[i]
    pair.first == first
      and pair.second == second
      and is_true_of(pair, form.strength, lines[first], lines[second])
  }

  // So are every two that have to be the same.
  claim result.repeats.size == repeating_places(form).size
  claim every i, pair in result.repeats {
    (first, second) = repeating_places(form)[i]
    pair.first == first
      and pair.second == second
      and pair.is_same == rhyme.is_repeat(lines[first], lines[second])
  }

  rhymes = form.pairs(:rhyme).map(((first, second)) => {
    comparison = rhyme.compare(lines[first], lines[second])
    RhymePair { first, second, comparison, rhymes: comparison.ending.size >= form.strength.letters }
  })

  repeats = form.pairs(:repeat).map(((first, second)) => {
    RepeatPair { first, second, is_same: rhyme.repeats(lines[first], lines[second]) }
  })

  proof soundness_goes_by_pairs(form, lines)
  are_in_meter = lines.all(line => meter.meets(form.meter, line))
  do_pairs_agree = rhymes.all(pair => pair.rhymes) and repeats.all(pair => pair.is_same)
  Verdict { is_sound: are_in_meter and do_pairs_agree, rhymes, repeats }
}

const all_pairs: [(Place, Place); 6] = [(0, 1), (0, 2), (0, 3), (1, 2), (1, 3), (2, 3)]

fn Form.pairs(self, asked: Demand) -> List<(Place, Place)> {
  claim if asked is :rhyme { result == rhyming_places(self) }
  claim if asked is :repeat { result == repeating_places(self) }
  claim every first in 0..4 {
    every second in 0..4 {
      result.has((first, second)) == (first < second and @demand(first, second) == asked)
    }
  }

  all_pairs.filter(((first, second)) => @demand(first, second) == asked)
}

pub spec fn rhyming_places(form: Form) -> [(Int, Int)] {
  all = [(0, 1), (0, 2), (0, 3), (1, 2), (1, 3), (2, 3)]
  all.filter(
    ((a, b)) => form.pattern[a] == form.pattern[b] and form.pattern[a] is not ('x' | '1'..='9')
  )
}

pub spec fn repeating_places(form: Form) -> [(Int, Int)] {
  all = [(0, 1), (0, 2), (0, 3), (1, 2), (1, 3), (2, 3)]
  all.filter(((a, b)) => form.pattern[a] == form.pattern[b] and form.pattern[a] is '1'..='9')
}

pub spec fn is_true_of(pair: RhymePair, strength: Strength, a: Line, b: Line) -> Bool {
  rhyme.is_comparison(pair.comparison, a, b) and pair.rhymes == rhyme.is_rhyme(strength, a, b)
}

pub spec fn is_sound(form: Form, a: Line, b: Line, c: Line, d: Line) -> Bool {
  go_together(form, 0, a, 1, b)
    and go_together(form, 0, a, 2, c)
    and go_together(form, 0, a, 3, d)
    and go_together(form, 1, b, 2, c)
    and go_together(form, 1, b, 3, d)
    and go_together(form, 2, c, 3, d)
}

proof fn soundness_goes_by_pairs(form: Form, lines: [Line; 4]) {
  claim is_sound(form, lines[0], lines[1], lines[2], lines[3])
    == (lines.all(line => meter.is_in_meter(form.meter, line))
      and rhyming_places(form).all(((a, b)) => rhyme.is_rhyme(form.strength, lines[a], lines[b]))
      and repeating_places(form).all(((a, b)) => rhyme.is_repeat(lines[a], lines[b])))
}

spec fn go_together(form: Form, first: Place, a: Line, second: Place, b: Line) -> Bool {
  meter.is_in_meter(form.meter, a)
    and meter.is_in_meter(form.meter, b)
    and are_paired(form, first, a, second, b)
}

// The lines rhyme or repeat, if the pattern asks that of their places.
pub spec fn are_paired(form: Form, first: Place, a: Line, second: Place, b: Line) -> Bool {
  is_free = form.pattern[first] == 'x' or form.pattern[first] != form.pattern[second]
  is_free or are_agreed(form.pattern[first], form.strength, a, b)
}

pub spec fn are_agreed(mark: u8, strength: Strength, a: Line, b: Line) -> Bool {
  if mark is '1'..='9' { rhyme.is_repeat(a, b) } else { rhyme.is_rhyme(strength, a, b) }
}
