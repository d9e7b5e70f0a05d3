import ./model

// Returns the refrain and the ending that two lines share.
fn shared(a: Str, b: Str) -> (Text, Text) {
  found = compare(meter.scan(a), meter.scan(b))
  (found.refrain.map(word => meter.spell(word)).join(" "), meter.spell(found.ending))
}

fn strengths(a: Str, b: Str) -> List<Strength> {
  Strength.all.filter(strength => rhymes(strength, meter.scan(a), meter.scan(b)))
}

test "a rhyme is as strong as the letters that match" {
  expect strengths("yüce dağ", "derin su").is_empty()
  expect strengths("açan gül", "uzun yol") == [:half]
  expect strengths("yüce dağ", "yeşil bağ") == [:half, :full]
  expect strengths("kara", "yara") == [:half, :full, :rich]
}

test "the refrain is set aside, whatever its case and punctuation" {
  expect shared("Yüce dağ bizim olsun", "yeşil bağ, BİZİM olsun!") == ("bizim olsun", "ağ")
  expect shared("yüce dağ bizim", "derin su bizim") == ("bizim", "")
  expect shared("gülen yâr", "gelen yar") == ("yar", "len")
}

test "only a whole word or part is a refrain" {
  expect shared("bir ara", "bir yara") == ("", "ara")
  expect shared("niçin güle naz", "ağlayan çok gülen az") == ("", "gülenaz")
}

test "what's left of a word is a word, once a part is set aside" {
  expect shared("açan gül-ler-i", "solan güller i") == ("güller i", "an")
}

// This follows the owner's rule, and README.md gives it as a limit.
test "a word with a hyphen isn't compared with the other line's part" {
  expect shared("su-olsun", "tül ol-sun") == ("", "olsun")
}

test "a suffix isn't a refrain, and a circumflex doesn't make another word" {
  expect shared("geliyor", "yazıyor") == ("", "yor")
  expect shared("kâr", "kar") == ("kar", "")
}

test "a line that's all refrain has no rhyme" {
  expect strengths("gündüz gece", each("gündüz gece", "giderim gündüz gece", "…")).is_empty()
}

test "dotted and dotless I differ in a rhyme and in a refrain" {
  expect shared("KIR", "bir") == ("", "r")
  expect shared("KIR", "sır") == ("", "ır")
  expect shared("KİR", "bir") == ("", "ir")
  expect shared("dağ SIR", "bağ sir") == ("", "r")
  expect shared("dağ SIR", "bağ sır") == ("sır", "ağ")
}

fn is_same(a: Str, b: Str) -> Bool { repeats(meter.scan(a), meter.scan(b)) }

test "two lines are the same if their refrain is all of both" {
  line = "Gidiyorum gündüz gece"
  expect is_same(
    line,
    each(line, "GİDİYORUM, gündüz-gece!", "gidi-yorum gündüz gece", "Gidiyorum gündüzgece"),
  )
  other = each("GIDIYORUM gündüz gece", "Gündüz gece", "Ah gidiyorum gündüz gece", "…")
  expect not is_same(line, other) and not is_same(other, line)
}

// Ways to go from one letter to the next, each as it's typed and as the model is given it.
const gaps = [
  ("", ""),
  ("-", "-"),
  (" ", " "),
  ("\u{2010}", "-"),
  ("\u{2011}", "-"),
  ("'-", "-"),
  ("-\u{ad}-", "-"),
  ("\u{ad}", ""),
  ("’", ""),
  ("--", " "),
  ("---", " "),
  ("- ", " "),
  (" -", " "),
]

type Gap = Int where 0 <= it < gaps.size
type Letter = a | l

// Returns a line as it's typed, and as the model is given it.
fn written(letters: [(Letter, Gap)]) -> (Text, Text) {
  typed = letters.map(((letter, gap)) => "{letter}{gaps[gap].0}").join("")
  plain = letters.map(((letter, gap)) => "{letter}{gaps[gap].1}").join("")
  (typed, copy plain.trim_suffix(" ").trim_suffix("-"))
}

// The lines end in the same letters, and each divides them in its own way.
test "the refrain and the ending are those that a plain model finds" (
  start_a: List<(Letter, Gap)>,
  start_b: List<(Letter, Gap)>,
  end: [(Letter, Gap, Gap)],
) {
  a = written(start_a + end.map(((letter, gap, _)) => (letter, gap)))
  b = written(start_b + end.map(((letter, _, gap)) => (letter, gap)))
  expect shared(a.0, b.0) == model.compare(a.1, b.1)
  expect is_same(a.0, b.0) == model.is_same(a.1, b.1)
}

test "two lines agree with the model, however their last four letters are divided" {
  var ends: List<Text> = [""]
  for letter in ["a", "l", "a", "l"] {
    ends = ends.flat_map(end => ["", "-", " "].map(gap => "{end}{gap}{letter}"))
  }

  start = each("k", "s")
  for a in ends {
    for b in ends {
      expect shared("k{a}", "{start}{b}") == model.compare("k{a}", "{start}{b}")
      expect is_same("k{a}", "{start}{b}") == model.is_same("k{a}", "{start}{b}")
    }
  }
}
