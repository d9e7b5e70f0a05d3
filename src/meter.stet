// Reads a line as words, counts its syllables, and checks it against a meter.
part proofs/meter

import ./alphabet

// A run of letters between a word's hyphens. A word with no hyphen has one part.
pub type WordPart = List<Char>

pub type Word { pub readonly letters: List<Char>, pub readonly parts: List<WordPart> }
  claim @letters == joined(@parts)
  claim @parts.size > 0 and @parts.all(run => run.size > 0)

fn Word.new(take parts: List<WordPart>) -> Word {
  require parts.size > 0 and parts.all(run => run.size > 0)

  Word { letters: parts.flat_map(run => run), parts }
}

pub spec fn joined(parts: [[Char]]) -> [Char] { parts.flat_map(run => run) }

pub fn spell(letters: [Char]) -> Text {
  claim result.char_list() == letters
  claim result.is_empty() == letters.is_empty()

  var text = ""
  for letter in letters { text.push_char(letter) }

  text
}

// A line as it's heard, without its case or punctuation. `unknown` has the characters that can't be
// sounded out, and so may hide syllables.
pub data Line { words: List<Word>, unknown: List<Char> }

pub fn scan(text: Str) -> Line {
  claim is_heard_as(alphabet.characters(text), result)

  scan_chars(alphabet.characters(text))
}

// The meter, rhymes, repeats and ties all go by a line's scan, so none of them can change either.
pub proof fn invisible_characters_change_nothing(a: Str, b: Str) {
  require alphabet.visible_in(a) == alphabet.visible_in(b)
  claim scan(a) == scan(b)

  alphabet.only_visible_characters_count(a, b)
}

fn scan_chars(chars: [Char]) -> Line {
  claim is_heard_as(chars, result)

  // No vowel is lost or invented, and neither I is ever heard as the other.
  claim vowels_in(result.words) == chars.count(c => is_vowel_char(c))
  claim times_heard(result.words, 'ı') == chars.count(c => c is 'ı' | 'I')
  claim times_heard(result.words, 'i') == chars.count(c => c is 'i' | 'İ' | 'î' | 'Î')

  var words = List<Word>(), parts = List<WordPart>(), run = List<Char>(), unknown = List<Char>()
  for at, c in chars {
    invariant is_read_so_far(chars[..at], words.map(word => word.parts), parts, run)
    invariant unknown == chars[..at].filter(each => alphabet.role_of(each) is :unknown)
    invariant vowels_in(words) + vowels_of(joined(parts) + run)
      == chars[..at].count(each => is_vowel_char(each))
    invariant times_heard(words, 'ı') + (joined(parts) + run).count_of('ı')
      == chars[..at].count(each => each is 'ı' | 'I')
    invariant times_heard(words, 'i') + (joined(parts) + run).count_of('i')
      == chars[..at].count(each => each is 'i' | 'İ' | 'î' | 'Î')

    proof reading_goes_on(chars[..at], c, words.map(word => word.parts), parts, run)
    prove chars[..at + 1] == chars[..at] + [c]
    match alphabet.role_of(c) {
      :letter(letter) => run.push(letter)
      :hyphen => end_part(edit parts, edit run)
      :separator => end_word(edit words, edit parts, edit run)
      :joiner => {}
      :unknown => unknown.push(c)
    }
  }

  proof reading_ends(chars, words.map(word => word.parts), parts, run)
  end_word(edit words, edit parts, edit run)
  Line { words, unknown }
}

fn end_part(edit parts: List<WordPart>, edit run: List<Char>) {
  if not run.is_empty() { parts.push(replace(edit run, [])) }
}

fn end_word(edit words: List<Word>, edit parts: List<WordPart>, edit run: List<Char>) {
  end_part(edit parts, edit run)
  if not parts.is_empty() { words.push(Word(replace(edit parts, []))) }
}

// A word is the letters between two separators, if there are any, and its parts are likewise those
// between its hyphens. Nothing unknown is passed over.
spec fn is_heard_as(chars: [Char], line: Line) -> Bool {
  line.words.map(word => word.letters) == runs_of(pieces(chars, :separator))
    and line.words.map(word => word.parts) == parts_of(pieces(chars, :separator))
    and line.unknown == chars.filter(c => alphabet.role_of(c) is :unknown)
}

spec fn pieces(chars: [Char], divider: alphabet.Role) -> [[Char]] {
  chars.split_where(c => alphabet.role_of(c) == divider)
}

spec fn runs_of(texts: [[Char]]) -> [[Char]] {
  texts.map(text => letters_in(text)).filter(run => run.size > 0)
}

spec fn parts_of(texts: [[Char]]) -> [[[Char]]] {
  texts.map(text => runs_of(pieces(text, :hyphen))).filter(parts => parts.size > 0)
}

spec fn letters_in(chars: [Char]) -> [Char] {
  chars.flat_map(c => if alphabet.role_of(c) is :letter(letter) { [letter] } else { [] })
}

spec fn times_heard(words: [Word], letter: Char) -> Int {
  words.sum(word => word.letters.count_of(letter))
}

spec fn is_vowel_char(c: Char) -> Bool {
  c is 'a' | 'e' | 'ı' | 'i' | 'o' | 'ö' | 'u' | 'ü' | 'â' | 'î' | 'ô' | 'û'
    or c is 'A' | 'E' | 'I' | 'İ' | 'O' | 'Ö' | 'U' | 'Ü' | 'Â' | 'Î' | 'Ô' | 'Û'
}

spec fn vowels_of(word: [Char]) -> Int { word.count(letter => alphabet.is_vowel(letter)) }
pub spec fn vowels_in(words: [Word]) -> Int { words.sum(word => vowels_of(word.letters)) }

pub fn syllables(words: [Word]) -> Int {
  claim result == vowels_in(words)

  words.sum(word => word.letters.count(letter => alphabet.is_vowel(letter)))
}

// The syllables in each part of a line, with a pause between parts, as in [6, 5] or [4, 4, 3].
pub type Meter = List<Part> where 1 <= it.size <= 16, "must have 1 to 16 parts"
pub type Part = Int where 1 <= it <= 32

// The first few words have exactly `count` syllables.
spec fn has_break(words: [Word], count: Int) -> Bool {
  any n in 0..=words.size { vowels_in(words[..n]) == count }
}

pub spec fn is_in_meter(meter: Meter, line: Line) -> Bool {
  line.unknown.is_empty()
    and vowels_in(line.words) == meter.sum()
    and every parts in 1..meter.size { has_break(line.words, meter[..parts].sum()) }
}

// Each pause is the syllables of the parts before it.
pub spec fn pauses_inside_words(meter: Meter, line: Line) -> [Int] {
  pauses = range_list(1, meter.size).map(parts => meter[..parts].sum())
  pauses.filter(pause => not has_break(line.words, pause))
}

fn breaks_after(words: [Word], count: Int) -> Bool {
  claim result == has_break(words, count)

  var heard = 0
  for at, word in words {
    invariant heard == vowels_in(words[..at])

    if heard == count { return true }
    heard += word.letters.count(letter => alphabet.is_vowel(letter))
  }

  heard == count
}

// Returns the pauses that don't fall between the line's words, each as the syllables before it.
pub fn missed_pauses(meter: Meter, line: Line) -> List<Int> {
  claim result == pauses_inside_words(meter, line)
  claim result.is_empty()
    == every parts in 1..meter.size { has_break(line.words, meter[..parts].sum()) }

  var missed = List<Int>()
  for parts in 1..meter.size {
    pause = meter[..parts].sum()
    if not breaks_after(line.words, pause) { missed.push(pause) }
  }

  missed
}

pub fn meets(meter: Meter, line: Line) -> Bool {
  claim result == is_in_meter(meter, line)

  line.unknown.is_empty()
    and syllables(line.words) == meter.sum()
    and missed_pauses(meter, line).is_empty()
}
