// Why `scan_chars`, which reads a character at a time, finds the words between the separators, and
// their parts between the hyphens.
part of meter

// `run` is the part that `chars` ends in, which may go on. `parts` are those before it in its word,
// and `words` has the parts of each word before that.
spec fn is_read_so_far(chars: [Char], words: [[[Char]]], parts: [[Char]], run: [Char]) -> Bool {
  opaque
  texts = pieces(chars, :separator)
  words == parts_of(texts[..texts.size - 1])
    and are_runs_so_far(texts[texts.size - 1], :hyphen, parts, run)
    and are_runs_so_far(chars, :separator, words.map(word => joined(word)), joined(parts) + run)
}

spec fn are_runs_so_far(
  chars: [Char],
  divider: alphabet.Role,
  done: [[Char]],
  run: [Char],
) -> Bool {
  opaque
  texts = pieces(chars, divider)
  done == runs_of(texts[..texts.size - 1]) and run == letters_in(texts[texts.size - 1])
}

spec fn with_last<T: Exact>(done: [[T]], last: [T]) -> [[T]] {
  if last.size > 0 { done + [last] } else { done }
}

proof fn reading_goes_on(chars: [Char], c: Char, words: [[[Char]]], parts: [[Char]], run: [Char]) {
  require is_read_so_far(chars, words, parts, run)
  claim match alphabet.role_of(c) {
    :letter(letter) => is_read_so_far(chars + [c], words, parts, run + [letter])
    :hyphen => is_read_so_far(chars + [c], words, with_last(parts, run), [])
    :separator => is_read_so_far(chars + [c], with_last(words, with_last(parts, run)), [], [])
    :joiner | :unknown => is_read_so_far(chars + [c], words, parts, run)
  }

  texts = pieces(chars, :separator)
  last_piece_grows_or_ends(chars, :separator, c)
  reading_ends(chars, words, parts, run)
  runs_go_on(texts[texts.size - 1], :hyphen, c, parts, run)
  runs_go_on(chars, :separator, c, words.map(word => joined(word)), joined(parts) + run)
  runs_end(chars, :separator, words.map(word => joined(word)), joined(parts) + run)
  prove are_runs_so_far([], :hyphen, [], [])
}

proof fn reading_ends(chars: [Char], words: [[[Char]]], parts: [[Char]], run: [Char]) {
  require is_read_so_far(chars, words, parts, run)

  spec all = with_last(words, with_last(parts, run))
  claim parts_of(pieces(chars, :separator)) == all
  claim runs_of(pieces(chars, :separator)) == all.map(word => joined(word))

  texts = pieces(chars, :separator)
  prove texts == texts[..texts.size - 1] + [texts[texts.size - 1]]
  runs_end(texts[texts.size - 1], :hyphen, parts, run)
  runs_end(chars, :separator, words.map(word => joined(word)), joined(parts) + run)
  prove joined(with_last(parts, run)) == joined(parts) + run
  prove if parts.size > 0 { parts[0].size > 0 and joined(parts).size > 0 }
}

proof fn runs_go_on(chars: [Char], divider: alphabet.Role, c: Char, done: [[Char]], run: [Char]) {
  require are_runs_so_far(chars, divider, done, run)
  claim if alphabet.role_of(c) == divider {
    are_runs_so_far(chars + [c], divider, with_last(done, run), [])
  } else {
    are_runs_so_far(chars + [c], divider, done, run + letters_in([c]))
  }

  last_piece_grows_or_ends(chars, divider, c)
  runs_end(chars, divider, done, run)
}

proof fn runs_end(chars: [Char], divider: alphabet.Role, done: [[Char]], run: [Char]) {
  require are_runs_so_far(chars, divider, done, run)
  claim runs_of(pieces(chars, divider)) == with_last(done, run)

  texts = pieces(chars, divider)
  prove texts == texts[..texts.size - 1] + [texts[texts.size - 1]]
}

proof fn last_piece_grows_or_ends(chars: [Char], divider: alphabet.Role, c: Char) {
  spec texts = pieces(chars, divider)
  claim pieces(chars + [c], divider)
    == if alphabet.role_of(c) == divider {
      texts + [[]]
    } else {
      texts[..texts.size - 1] + [texts[texts.size - 1] + [c]]
    }

  if chars.find_where(each => alphabet.role_of(each) == divider) is some(end) {
    last_piece_grows_or_ends(chars[end + 1..], divider, c)
    prove (chars + [c])[end + 1..] == chars[end + 1..] + [c]
  }
}
