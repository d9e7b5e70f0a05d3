// The Turkish alphabet. Unicode's usual case rules pair I with i, so they can't be used alone here:
// in Turkish the capital of i is İ, and the capital of ı is I.
import unicode

// What a character of a line is to the meter and the rhyme.
pub type Role =
  | letter(Char)  // in lower case, and without a circumflex
  | joiner        // divides nothing, as in "Ankara'ya"
  | hyphen        // divides a word into parts, as in "bâd-ı"
  | separator     // ends a word
  | unknown       // can't be sounded out, as with a digit or a letter of another alphabet

pub fn role_of(c: Char) -> Role {
  claim every letter: Char { (result == :letter(letter)) == is_written(letter, c) }
  claim (result is :joiner) == (apostrophes.has(c) or c == soft_hyphen)
  claim (result is :hyphen) == hyphens.has(c)
  claim (result is :separator) == (is_space(c) or punctuation.has(c))

  // Dotted and dotless I are never taken for each other.
  claim (result == :letter('ı')) == (c is 'ı' | 'I')
  claim (result == :letter('i')) == (c is 'i' | 'İ' | 'î' | 'Î')

  match c {
    'I' | 'ı' => :letter('ı')
    'İ' | 'î' | 'Î' => :letter('i')
    'a'..='z' | 'A'..='Z' => :letter(c.lower_ascii())
    'â' | 'Â' => :letter('a')
    'ô' | 'Ô' => :letter('o')
    'û' | 'Û' => :letter('u')
    'ç' | 'Ç' => :letter('ç')
    'ğ' | 'Ğ' => :letter('ğ')
    'ö' | 'Ö' => :letter('ö')
    'ş' | 'Ş' => :letter('ş')
    'ü' | 'Ü' => :letter('ü')
    '\'' | '’' | '‘' | 'ʼ' | '`' | '´' | '\u{ad}' => :joiner
    '-' | '‐' | '‑' => :hyphen
    ' ' | '\u{a0}' | '\u{1680}' | '\u{2000}'..='\u{200a}' => :separator
    '\u{202f}' | '\u{205f}' | '\u{3000}' => :separator
    '.' | ',' | ';' | ':' | '!' | '?' | '…' | '‒' | '–' | '—' | '―' | '/' => :separator
    '"' | '“' | '”' | '„' | '\u{201f}' | '‚' | '«' | '»' | '‹' | '›' => :separator
    '(' | ')' | '[' | ']' => :separator
    else => :unknown
  }
}

// The claims above are checked against these lists, which the code doesn't use. The last three
// letters come with loan words.
const lower_case = "abcçdefgğhıijklmnoöprsştuüvyzqwx".char_list()
const upper_case = "ABCÇDEFGĞHIİJKLMNOÖPRSŞTUÜVYZQWX".char_list()
const apostrophes = "'’‘ʼ`´".char_list()
const hyphens = "-‐‑".char_list()
const soft_hyphen: Char = '\u{ad}'
const punctuation = ".,;:!?…‒–—―/\"“”„\u{201f}‚«»‹›()[]".char_list()

// `c` is a way of writing `letter`.
spec fn is_written(letter: Char, c: Char) -> Bool {
  (any i in 0..lower_case.size {
    letter == lower_case[i] and (c == letter or c == upper_case[i])
  }) or (letter, c) is ('a', 'â' | 'Â') | ('i', 'î' | 'Î') | ('o', 'ô' | 'Ô') | ('u', 'û' | 'Û')
}

// A space of any width that can be seen.
spec fn is_space(c: Char) -> Bool {
  Int(c) is 0x20 | 0xa0 | 0x1680 | 0x2000..=0x200a | 0x202f | 0x205f | 0x3000
}

// The line's characters, but for zero-width ones and marks of direction.
pub spec fn visible_in(line: Str) -> [Char] {
  line.char_list().filter(c => Int(c) is not (0x200b..=0x200f | 0x2060 | 0xfeff))
}

pub fn is_vowel(letter: Char) -> Bool { letter is 'a' | 'e' | 'ı' | 'i' | 'o' | 'ö' | 'u' | 'ü' }

// Returns the text with each letter as one character, however it was typed. Software that doesn't
// know Turkish turns İ into an i with a second dot, which Unicode's composition leaves alone.
fn composed(text: Str) -> Text { unicode.nfc(text).replace("i\u{307}", "i") }

// These come along unseen when a line is pasted.
pub fn is_invisible(c: Char) -> Bool { c is '\u{200b}'..='\u{200f}' | '\u{2060}' | '\u{feff}' }

fn without_invisible(line: Str) -> Text {
  claim result.char_list() == visible_in(line)

  var visible = ""
  for c in line.chars {
    if not is_invisible(c) { visible.push_char(c) }
  }

  visible
}

// Returns the characters of a line, with a dash that was typed as two hyphens as one of them. The
// invisible ones go first, since they may come between those two, or a letter and its accent.
pub fn characters(line: Str) -> List<Char> {
  with_plain_hyphens =
    composed(without_invisible(line)).replace("\u{2010}", "-").replace("\u{2011}", "-")
  with_plain_hyphens.replace("--", "—").char_list()
}

pub proof fn only_visible_characters_count(a: Str, b: Str) {
  require visible_in(a) == visible_in(b)
  claim characters(a) == characters(b)

  utf8_back(without_invisible(a), without_invisible(b))
}

pub fn lower(text: Str) -> Text {
  unicode.lower(composed(text).replace("I", "ı").replace("İ", "i"))
}
