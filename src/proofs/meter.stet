// Why `scan_chars`, which reads a character at a time, finds the words between the separators.
part of meter

// `word` is the one that `chars` ends in, which may go on, and `words` are those before it.
spec fn is_read_so_far(chars: [Char], words: [[Char]], word: [Char]) -> Bool {
  opaque
  parts = pieces(chars)
  words == words_of(parts[..parts.size - 1]) and word == letters_in(parts[parts.size - 1])
}

proof fn reading_goes_on(chars: [Char], c: Char, words: [[Char]], word: [Char]) {
  require is_read_so_far(chars, words, word)
  claim match alphabet.role_of(c) {
    :letter(letter) => is_read_so_far(chars + [c], words, word + [letter])
    :separator =>
      is_read_so_far(chars + [c], if word.size > 0 { words + [word] } else { words }, [])
    :joiner | :unknown => is_read_so_far(chars + [c], words, word)
  }

  last_piece_grows_or_ends(chars, c)
  reading_ends(chars, words, word)
}

proof fn reading_ends(chars: [Char], words: [[Char]], word: [Char]) {
  require is_read_so_far(chars, words, word)
  claim words_of(pieces(chars)) == if word.size > 0 { words + [word] } else { words }

  parts = pieces(chars)
  prove parts == parts[..parts.size - 1] + [parts[parts.size - 1]]
}

proof fn last_piece_grows_or_ends(chars: [Char], c: Char) {
  spec parts = pieces(chars)
  claim pieces(chars + [c])
    == if alphabet.role_of(c) is :separator {
      parts + [[]]
    } else {
      parts[..parts.size - 1] + [parts[parts.size - 1] + [c]]
    }

  if chars.find_where(each => alphabet.role_of(each) is :separator) is some(end) {
    last_piece_grows_or_ends(chars[end + 1..], c)
    prove (chars + [c])[end + 1..] == chars[end + 1..] + [c]
  }
}
