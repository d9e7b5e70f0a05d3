import ./rhyme { Strength }

fn scanned(texts: [List<Text>; 4]) -> Variants {
  stanza.by_place(i => texts[i].map(text => meter.scan(text)))
}

const form = Form { meter: [2, 2], pattern: "abab", strength: :full }

fn sample() -> Variants {
  scanned([
    ["yüce bir dağ", "derin bir su", "açan bir gül"],
    ["akan dere"],
    ["yanan bir kül", "yeşil bir bağ", "yemyeşil bağ"],
    ["gelir bize", "nice kere"],
  ])
}

test "variants fit only with their own partners" {
  expect find(form, sample(), (0, 0, 0, 0), 9) == [(0, 0, 1, 1), (2, 0, 0, 1)]
}

test "a page begins at its cursor, which needn't be a fit" {
  expect find(form, sample(), (0, 0, 1, 1), 1) == [(0, 0, 1, 1)]
  expect find(form, sample(), (0, 0, 1, 2), 1) == [(2, 0, 0, 1)]
  expect find(form, sample(), (9, 9, 9, 9), 1).is_empty()
}

test "nothing fits while a line is unwritten" {
  var variants = sample()
  variants[each(0..4)] = []
  expect find(form, variants, (0, 0, 0, 0), 9).is_empty()
}

// The model below works on plain text, and calls nothing of the code's. Its few words make rhymes,
// refrains and near misses common.
const model_words = ["kır", "sır", "bir", "ır", "ara", "yara"]
type WordIndex = Int where 0 <= it < 6
type Draft = (WordIndex, WordIndex)
type Drafts = List<Draft> where 1 <= it.size <= 4
type Scheme = aaaa | aaxa | abab | abba | xaxa | xxxx

fn model_syllables(text: Str) -> Int { text.char_list().count(c => "aıi".char_list().has(c)) }

fn model_rhymes(a: Str, b: Str, letters: Int) -> Bool {
  var left = a.words().list(), right = b.words().list()
  while not left.is_empty() and left.last() == right.last() {
    _ = left.pop()
    _ = right.pop()
  }

  (x, y) = (left.join("").char_list(), right.join("").char_list())
  min(x.size, y.size) >= letters and x.last_items(letters) == y.last_items(letters)
}

// The meter is 1+1.
fn model_is_sound(lines: [Str; 4], pattern: Str, letters: Int) -> Bool {
  for i, line in lines {
    if not line.words().all(word => model_syllables(word) == 1) { return false }
    for j in 0..i {
      must_rhyme = pattern[i] == pattern[j] and pattern[i] != 'x'
      if must_rhyme and not model_rhymes(line, lines[j], letters) { return false }
    }
  }

  true
}

test "the fits are those that a plain model finds" (
  drafts: [Drafts; 4],
  scheme: Scheme,
  strength: Strength,
) {
  texts = stanza.by_place(i => drafts[i].map(((x, y)) => "{model_words[x]} {model_words[y]}"))
  var expected = List<Choice>()
  for a, first in texts[0] {
    for b, second in texts[1] {
      for c, third in texts[2] {
        for d, fourth in texts[3] {
          if model_is_sound([first, second, third, fourth], scheme.name, Int(strength) + 1) {
            expected.push((a, b, c, d))
          }
        }
      }
    }
  }

  drawn = Form { meter: [1, 1], pattern: scheme.name, strength }
  expect find(drawn, scanned(texts), (0, 0, 0, 0), 256) == expected
}
