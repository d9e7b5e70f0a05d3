// What it means for two lines to rhyme or repeat. The claims in rhyme.stet hold the code to this,
// so it calls none of that code.
part of rhyme

// Returns the refrain of two lines, and the letters that each has before it. Each word is given as
// its parts.
spec fn divided(a: [[[Char]]], b: [[[Char]]]) -> ([[Char]], [Char], [Char]) {
  decreases a.sum(word => word.size + 1)

  if a.last() is some(ours) and b.last() is some(theirs) {
    if joined(ours) == joined(theirs) {
      return followed_by(divided(a[..a.size - 1], b[..b.size - 1]), [joined(ours)])
    }

    if ours.last() is some(run) and theirs.last() == run {
      return followed_by(divided(without_last_part(a), without_last_part(b)), [run])
    }
  }

  divided_as_runs(letters_of(a), letters_of(b))
}

// Once no word or part can be set aside, the rest can be if it has the same letters in both lines.
spec fn divided_as_runs(a: [Char], b: [Char]) -> ([[Char]], [Char], [Char]) {
  if a == b and a.size > 0 { ([a], [], []) } else { ([], a, b) }
}

// The same lines, with more of a refrain after theirs.
spec fn followed_by(
  lines: ([[Char]], [Char], [Char]),
  more: [[Char]],
) -> ([[Char]], [Char], [Char]) {
  (lines.0 + more, lines.1, lines.2)
}

spec fn without_last_part(words: [[[Char]]]) -> [[[Char]]] {
  last = words.last() else return []
  words[..words.size - 1] + if last.size > 1 { [last[..last.size - 1]] } else { [] }
}

spec fn letters_of(words: [[[Char]]]) -> [Char] { words.flat_map(word => joined(word)) }
spec fn in_parts(words: [Word]) -> [[[Char]]] { words.map(word => word.parts) }
spec fn has_unknown(line: Line) -> Bool { line.unknown.size > 0 }

// The ending is all the letters that both lines end with before their refrain.
pub spec fn is_comparison(found: Comparison, a: Line, b: Line) -> Bool {
  if has_unknown(a) or has_unknown(b) {
    return found.refrain.is_empty() and found.ending.is_empty()
  }

  (refrain, left, right) = divided(in_parts(a.words), in_parts(b.words))
  found.refrain == refrain and is_longest_ending(found.ending, left, right)
}

// These are the refrain and the ending of the two lines, as a poet is shown them.
pub spec fn is_spelled(refrain: Str, ending: Str, a: Line, b: Line) -> Bool {
  any found: Comparison {
    is_comparison(found, a, b)
      and refrain == found.refrain.map(word => meter.spell(word)).join(" ")
      and ending.char_list() == found.ending
  }
}

spec fn is_longest_ending<T: Exact>(end: [T], a: [T], b: [T]) -> Bool {
  (rest_a, rest_b) = (a.size - end.size, b.size - end.size)
  rest_a >= 0
    and rest_b >= 0
    and a[rest_a..] == end
    and b[rest_b..] == end
    and (rest_a == 0 or rest_b == 0 or a[rest_a - 1] != b[rest_b - 1])
}

pub spec fn is_rhyme(strength: Strength, a: Line, b: Line) -> Bool {
  not (has_unknown(a) or has_unknown(b)) and words_rhyme(strength, a.words, b.words)
}

spec fn words_rhyme(strength: Strength, a: [Word], b: [Word]) -> Bool {
  rhyme_in(strength, in_parts(a), in_parts(b))
}

spec fn rhyme_in(strength: Strength, a: [[[Char]]], b: [[[Char]]]) -> Bool {
  (_, left, right) = divided(a, b)
  end_alike(left, right, strength.letters)
}

spec fn end_alike(a: [Char], b: [Char], count: Int) -> Bool {
  a.size >= count
    and b.size >= count
    and every i in 0..count { a[a.size - 1 - i] == b[b.size - 1 - i] }
}

pub spec fn is_repeat(a: Line, b: Line) -> Bool {
  not (has_unknown(a) or has_unknown(b)) and repeat_in(in_parts(a.words), in_parts(b.words))
}

spec fn repeat_in(a: [[[Char]]], b: [[[Char]]]) -> Bool {
  (_, left, right) = divided(a, b)
  left.size == 0 and right.size == 0
}
