// A model of the verse, which works on plain text and calls nothing of the code's. Its few words
// make rhymes, refrains and near misses common. A _ stands for whatever can't be sounded out.

const words = ["kır", "sır", "bir", "ır", "ara", "yara", "k-ır", "s-ır", "kı-r", "s_ır"]
pub type WordIndex = Int where 0 <= it < 10
pub type Draft = (WordIndex, WordIndex)
pub type Drafts = List<Draft> where 1 <= it.size <= 4

pub table Scheme | pattern: Str {
  aaaa           | "aaaa"
  aaxa           | "aaxa"
  abab           | "abab"
  abba           | "abba"
  xaxa           | "xaxa"
  xxxx           | "xxxx"
  opening        | "xBxB"
  closing        | "xxxB"
  both_cases     | "bBbC"
  chorus         | "x1x1"
  last_chorus    | "xxx1"
  mixed          | "21B1"
}

pub fn line(draft: Draft) -> Text { "{words[draft.0]} {words[draft.1]}" }

fn syllables(text: Str) -> Int { text.char_list().count(c => "aıi".char_list().has(c)) }

fn is_odd(text: Str) -> Bool { text.has('_') }
fn last_word(text: Str) -> Str { text.split(' ').last() else "" }
fn last_part(text: Str) -> Str { last_word(text).split('-').last() else "" }
fn joined(text: Str) -> Text { text.replace("-", "").replace(" ", "") }

// Returns the refrain and the ending of two lines, which have only small letters or _, with a
// single space or hyphen between some of them.
pub fn compare(a: Str, b: Str) -> (Text, Text) {
  if is_odd(a) or is_odd(b) { return ("", "") }
  var left = copy a, right = copy b, refrain = ""
  while not left.is_empty() and not right.is_empty() {
    (ours, theirs) = if joined(last_word(left)) == joined(last_word(right)) {
      (copy last_word(left), copy last_word(right))
    } else if last_part(left) == last_part(right) {
      (copy last_part(left), copy last_part(right))
    } else {
      break
    }

    refrain = "{joined(ours)} {refrain}"
    left = copy left.trim_suffix(ours).trim_suffix(" ").trim_suffix("-")
    right = copy right.trim_suffix(theirs).trim_suffix(" ").trim_suffix("-")
  }

  var x = joined(left), y = joined(right), ending = ""
  if x == y { return (copy "{x} {refrain}".trim(), "") }
  while x.pop() is some(letter) and y.pop() == letter { ending = "{letter}{ending}" }

  (copy refrain.trim(), ending)
}

fn rhymes(a: Str, b: Str, letters: Int) -> Bool { compare(a, b).1.char_count() >= letters }

// The refrain has all the letters of both lines.
pub fn is_same(a: Str, b: Str) -> Bool {
  refrain = joined(compare(a, b).0)
  refrain == joined(a) and refrain == joined(b)
}

fn agree(mark: u8, a: Str, b: Str, letters: Int) -> Bool {
  if mark.is_digit() { is_same(a, b) } else { rhymes(a, b, letters) }
}

// The meter is 1+1.
pub fn is_sound(lines: [Str; 4], pattern: Str, letters: Int) -> Bool {
  for i, text in lines {
    if is_odd(text) or not text.words().all(word => syllables(word) == 1) { return false }
    for j in 0..i {
      must_agree = pattern[i] == pattern[j] and pattern[i] != 'x'
      if must_agree and not agree(pattern[i], text, lines[j], letters) { return false }
    }
  }

  true
}

// Returns the numbers of every four variants that are sound together.
pub fn fits(texts: [List<Text>; 4], scheme: Scheme, letters: Int) -> List<[Int; 4]> {
  var found = List<[Int; 4]>()
  for a, first in texts[0] {
    for b, second in texts[1] {
      for c, third in texts[2] {
        for d, fourth in texts[3] {
          if is_sound([first, second, third, fourth], scheme.pattern, letters) {
            found.push([a + 1, b + 1, c + 1, d + 1])
          }
        }
      }
    }
  }

  found
}

// The pattern of an earlier stanza, and the lines that were kept, if any were.
pub data Kept { pattern: Text, lines: List<Text> }

// Returns the JSON of a line's tie.
pub fn tie(earlier: [Kept], mark: u8, text: Str, letters: Int) -> Text {
  var ties = List<Text>()
  for at, kept in earlier {
    for place, other in kept.lines {
      if kept.pattern[place] != mark or mark is 'a'..='z' { continue }
      (refrain, ending) = compare(other, text)
      more = if mark.is_digit() { "" } else { ",\"refrain\":\"{refrain}\",\"ending\":\"{ending}\"" }
      holds = agree(mark, other, text, letters)
      ties.push("\{\"stanza\":{at + 1},\"line\":{place + 1},\"holds\":{holds}{more}}")
    }
  }

  ties.first_where(shown => has_failed(shown)) else ties.first() else "null"
}

// Those of a stanza's fits that have no tie that fails.
pub fn tied_fits(
  earlier: [Kept],
  texts: [List<Text>; 4],
  scheme: Scheme,
  letters: Int,
) -> List<[Int; 4]> {
  fits(texts, scheme, letters).filter(numbers => [0, 1, 2, 3].all(place => {
    not has_failed(tie(earlier, scheme.pattern[place], texts[place][numbers[place] - 1], letters))
  }))
}

fn has_failed(shown: Str) -> Bool { shown.contains("\"holds\":false") }
