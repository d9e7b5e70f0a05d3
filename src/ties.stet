// Holds a line to the lines of earlier stanzas that have its capital or its digit.
import json { Json }
import ./marks
import ./meter { Line }
import ./rhyme { Strength }
import ./stanza { Form }

// A line of a kept reading, whose mark is carried.
pub data TiedLine { mark: u8, line: Line }

// Those lines of one stanza, each in its place. A stanza with no kept reading has none.
pub type TiedLines = [TiedLine?; 4]

// How a line compares with one in an earlier stanza. Only a capital's has a refrain and an ending.
pub data Tie is Json { stanza: Int, line: Int, holds: Bool, refrain: Text?, ending: Text? }

// Returns the tie with the first line that this one fails against, or else with the first that it
// answers to. `earlier` has every stanza before its own, in order. Two lines that agree with a
// third may not agree with each other, so no one line can stand for the rest.
pub fn find(earlier: [TiedLines], mark: u8, strength: Strength, line: Line) -> Tie? {
  claim is_tie(result, earlier, mark, strength, line)
  claim (result?.holds != false) == holds(earlier, mark, strength, line)

  if not marks.kind_of(mark).is_carried { return none }
  var first: Tie? = none
  for at, lines in earlier {
    for place in 0..4 {
      invariant holds_so_far(first, earlier, mark, strength, line, (at + 1, place + 1))

      other = lines[place] else continue
      if other.mark != mark { continue }
      if not stanza.agree(mark, strength, other.line, line) {
        return compare((at + 1, place + 1), other, line, false)
      }

      if first is none { first = compare((at + 1, place + 1), other, line, true) }
    }
  }

  first
}

fn compare(at: Position, other: TiedLine, line: Line, is_agreed: Bool) -> Tie {
  claim (result.stanza, result.line) == at and result.holds == is_agreed
  claim is_spelled(result, other.mark, other.line, line)

  tie = Tie { stanza: at.0, line: at.1, holds: is_agreed, refrain: none, ending: none }
  if marks.kind_of(other.mark).demand is :repeat { return tie }
  found = rhyme.compare(other.line, line)
  Tie { ..tie, refrain: found.spelled_refrain(), ending: meter.spell(found.ending) }
}

// A stanza and a line, each numbered from 1.
type Position = (Int, Int)

// The line at this position, if one that has `mark` answers to it.
pub spec fn answered(earlier: [TiedLines], mark: u8, at: Position) -> Line? {
  other = try (try (try earlier.get(at.0 - 1)).get(at.1 - 1))
  if mark is 'A'..='Z' | '1'..='9' and other.mark == mark { other.line } else { none }
}

spec fn is_free_before(earlier: [TiedLines], mark: u8, end: Position) -> Bool {
  every at: Position {
    if at < end { answered(earlier, mark, at) is none }
  }
}

spec fn holds_before(
  earlier: [TiedLines],
  mark: u8,
  strength: Strength,
  line: Line,
  end: Position,
) -> Bool {
  every at: Position {
    if at < end and answered(earlier, mark, at) is some(other) {
      stanza.are_agreed(mark, strength, other, line)
    }
  }
}

// The line agrees with every earlier one that it answers to.
pub spec fn holds(earlier: [TiedLines], mark: u8, strength: Strength, line: Line) -> Bool {
  every at: Position {
    if answered(earlier, mark, at) is some(other) { stanza.are_agreed(mark, strength, other, line) }
  }
}

// The four lines are sound by themselves, and none has a tie that fails.
pub spec fn is_sound(form: Form, earlier: [TiedLines], a: Line, b: Line, c: Line, d: Line) -> Bool {
  stanza.is_sound(form, a, b, c, d)
    and holds(earlier, form.pattern[0], form.strength, a)
    and holds(earlier, form.pattern[1], form.strength, b)
    and holds(earlier, form.pattern[2], form.strength, c)
    and holds(earlier, form.pattern[3], form.strength, d)
}

// `found` names the right line, and all that it says of the two is true.
pub spec fn is_tie(
  found: Tie?,
  earlier: [TiedLines],
  mark: u8,
  strength: Strength,
  line: Line,
) -> Bool {
  tie = found else return every at: Position { answered(earlier, mark, at) is none }
  answered(earlier, mark, (tie.stanza, tie.line)) is some(other)
    and is_true_of(tie, mark, strength, other, line)
    and if tie.holds {
      holds(earlier, mark, strength, line) and is_free_before(earlier, mark, (tie.stanza, tie.line))
    } else {
      holds_before(earlier, mark, strength, line, (tie.stanza, tie.line))
    }
}

spec fn is_true_of(tie: Tie, mark: u8, strength: Strength, a: Line, b: Line) -> Bool {
  tie.holds == stanza.are_agreed(mark, strength, a, b) and is_spelled(tie, mark, a, b)
}

spec fn is_spelled(tie: Tie, mark: u8, a: Line, b: Line) -> Bool {
  if mark is '1'..='9' { return tie.refrain is none and tie.ending is none }
  tie.refrain is some(refrain)
    and tie.ending is some(ending)
    and rhyme.is_spelled(refrain, ending, a, b)
}

// No line before `end` fails, and `first` is the tie with the first of them, if there is one.
spec fn holds_so_far(
  first: Tie?,
  earlier: [TiedLines],
  mark: u8,
  strength: Strength,
  line: Line,
  end: Position,
) -> Bool {
  tie = first else return is_free_before(earlier, mark, end)
  tie.holds
    and answered(earlier, mark, (tie.stanza, tie.line)) is some(other)
    and is_true_of(tie, mark, strength, other, line)
    and is_free_before(earlier, mark, (tie.stanza, tie.line))
    and holds_before(earlier, mark, strength, line, end)
}
