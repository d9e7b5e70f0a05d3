// A model of the verse, which works on plain text and calls nothing of the code's. Its few words
// make rhymes, refrains and near misses common.

const words = ["kır", "sır", "bir", "ır", "ara", "yara"]
pub type WordIndex = Int where 0 <= it < 6
pub type Draft = (WordIndex, WordIndex)
pub type Drafts = List<Draft> where 1 <= it.size <= 4
pub type Scheme = aaaa | aaxa | abab | abba | xaxa | xxxx

pub fn line(draft: Draft) -> Text { "{words[draft.0]} {words[draft.1]}" }

fn syllables(text: Str) -> Int { text.char_list().count(c => "aıi".char_list().has(c)) }

fn rhymes(a: Str, b: Str, letters: Int) -> Bool {
  var left = a.words().list(), right = b.words().list()
  while not left.is_empty() and left.last() == right.last() {
    _ = left.pop()
    _ = right.pop()
  }

  (x, y) = (left.join("").char_list(), right.join("").char_list())
  min(x.size, y.size) >= letters and x.last_items(letters) == y.last_items(letters)
}

// The meter is 1+1.
pub fn is_sound(lines: [Str; 4], pattern: Str, letters: Int) -> Bool {
  for i, text in lines {
    if not text.words().all(word => syllables(word) == 1) { return false }
    for j in 0..i {
      must_rhyme = pattern[i] == pattern[j] and pattern[i] != 'x'
      if must_rhyme and not rhymes(text, lines[j], letters) { return false }
    }
  }

  true
}

// Returns the numbers of every four variants that are sound together.
pub fn fits(texts: [List<Text>; 4], scheme: Scheme, letters: Int) -> List<[Int; 4]> {
  var found = List<[Int; 4]>()
  for a, first in texts[0] {
    for b, second in texts[1] {
      for c, third in texts[2] {
        for d, fourth in texts[3] {
          if is_sound([first, second, third, fourth], scheme.name, letters) {
            found.push([a + 1, b + 1, c + 1, d + 1])
          }
        }
      }
    }
  }

  found
}
