// The Turkish alphabet. Unicode's usual case rules pair I with i, so they can't be used alone here:
// in Turkish the capital of i is İ, and the capital of ı is I.
import unicode

// What a character of a line is to the meter and the rhyme.
pub type Role =
  | letter(Char)  // in lower case, and without a circumflex
  | joiner        // stays inside a word, as in "Ankara'ya" or "bâd-ı"
  | separator     // ends a word
  | unknown       // can't be sounded out, as with a digit or a letter of another alphabet

pub fn role_of(c: Char) -> Role {
  // Dotted and dotless I are never taken for each other.
  claim (result == :letter('ı')) == (c is 'ı' | 'I')
  claim (result == :letter('i')) == (c is 'i' | 'İ' | 'î' | 'Î')

  match c {
    'I' | 'ı' => :letter('ı')
    'İ' | 'î' | 'Î' => :letter('i')
    'a'..='z' | 'A'..='Z' => :letter(c.lower_ascii())
    'â' | 'Â' => :letter('a')
    'û' | 'Û' => :letter('u')
    'ç' | 'Ç' => :letter('ç')
    'ğ' | 'Ğ' => :letter('ğ')
    'ö' | 'Ö' => :letter('ö')
    'ş' | 'Ş' => :letter('ş')
    'ü' | 'Ü' => :letter('ü')
    '\'' | '’' | '‘' | 'ʼ' | '`' | '´' | '-' | '‐' | '‑' | '\u{ad}' => :joiner
    ' ' | '\u{a0}' | '\u{2000}'..='\u{200a}' | '\u{202f}' => :separator
    '.' | ',' | ';' | ':' | '!' | '?' | '…' | '–' | '—' | '/' => :separator
    '"' | '“' | '”' | '«' | '»' | '(' | ')' | '[' | ']' => :separator
    else => :unknown
  }
}

pub fn is_vowel(letter: Char) -> Bool { letter is 'a' | 'e' | 'ı' | 'i' | 'o' | 'ö' | 'u' | 'ü' }

// Returns the text with each letter as one character, however it was typed. Software that doesn't
// know Turkish turns İ into an i with a second dot, which Unicode's composition leaves alone.
pub fn composed(text: Str) -> Text { unicode.nfc(text).replace("i\u{307}", "i") }

pub fn lower(text: Str) -> Text {
  unicode.lower(composed(text).replace("I", "ı").replace("İ", "i"))
}
