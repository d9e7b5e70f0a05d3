// What it means for two lines to rhyme or repeat. The claims in rhyme.stet hold the code to this,
// so it calls none of that code.
part of rhyme

// A word or a part of one, as its letters.
type Run = [Char]

// A word as its parts, and a line as those words. "bâd-ı yâr" is [[bad, ı], [yar]].
type WordInParts = [Run]
type LineInParts = [WordInParts]

// The refrain of two lines, and the letters that each has before it.
spec data Divided { refrain: [Run], left: [Char], right: [Char] }

spec fn divided(a: LineInParts, b: LineInParts) -> Divided {
  decreases a.sum(word => word.size + 1)

  if a.last() is some(ours) and b.last() is some(theirs) {
    if joined(ours) == joined(theirs) {
      return followed_by(divided(a[..a.size - 1], b[..b.size - 1]), [joined(ours)])
    }

    if ours.last() is some(run) and theirs.last() == run {
      return followed_by(divided(without_last_part(a), without_last_part(b)), [run])
    }
  }

  divided_as_runs(letters_of(a), letters_of(b))
}

// Once no word or part can be set aside, the rest can be if it has the same letters in both lines.
spec fn divided_as_runs(a: [Char], b: [Char]) -> Divided {
  if a == b and a.size > 0 { return Divided { refrain: [a], left: [], right: [] } }
  Divided { refrain: [], left: a, right: b }
}

// The same lines, with more of a refrain after theirs.
spec fn followed_by(lines: Divided, more: [Run]) -> Divided {
  Divided { ..lines, refrain: lines.refrain + more }
}

spec fn without_last_part(words: LineInParts) -> LineInParts {
  last = words.last() else return []
  words[..words.size - 1] + if last.size > 1 { [last[..last.size - 1]] } else { [] }
}

spec fn letters_of(words: LineInParts) -> [Char] { words.flat_map(word => joined(word)) }
spec fn in_parts(words: [Word]) -> LineInParts { words.map(word => word.parts) }
spec fn has_unknown(line: Line) -> Bool { line.unknown.size > 0 }

// The ending is all the letters that both lines end with before their refrain.
pub spec fn is_comparison(found: Comparison, a: Line, b: Line) -> Bool {
  if has_unknown(a) or has_unknown(b) {
    return found.refrain.is_empty() and found.ending.is_empty()
  }

  Divided { refrain, left, right } = divided(in_parts(a.words), in_parts(b.words))
  found.refrain == refrain and is_longest_ending(found.ending, left, right)
}

// These are the refrain and the ending of the two lines, as a poet is shown them.
pub spec fn is_spelled(refrain: Str, ending: Str, a: Line, b: Line) -> Bool {
  any found: Comparison {
    is_comparison(found, a, b)
      and refrain == found.refrain.map(word => meter.spell(word)).join(" ")
      and ending.char_list() == found.ending
  }
}

spec fn is_longest_ending(end: [Char], a: [Char], b: [Char]) -> Bool {
  (rest_a, rest_b) = (a.size - end.size, b.size - end.size)
  rest_a >= 0
    and rest_b >= 0
    and a[rest_a..] == end
    and b[rest_b..] == end
    and (rest_a == 0 or rest_b == 0 or a[rest_a - 1] != b[rest_b - 1])
}

// Both lines can be sounded out, and they end alike before their refrain.
pub spec fn is_rhyme(strength: Strength, a: Line, b: Line) -> Bool {
  not (has_unknown(a) or has_unknown(b))
    and end_alike_before_refrain(strength, in_parts(a.words), in_parts(b.words))
}

spec fn end_alike_before_refrain(strength: Strength, a: LineInParts, b: LineInParts) -> Bool {
  Divided { left, right, .. } = divided(a, b)
  end_alike(left, right, strength.letters)
}

spec fn end_alike(a: [Char], b: [Char], count: Int) -> Bool {
  a.size >= count
    and b.size >= count
    and every i in 0..count { a[a.size - 1 - i] == b[b.size - 1 - i] }
}

// Both lines can be sounded out, and their refrain is all of both.
pub spec fn is_repeat(a: Line, b: Line) -> Bool {
  not (has_unknown(a) or has_unknown(b)) and are_all_refrain(in_parts(a.words), in_parts(b.words))
}

spec fn are_all_refrain(a: LineInParts, b: LineInParts) -> Bool {
  Divided { left, right, .. } = divided(a, b)
  left.size == 0 and right.size == 0
}
