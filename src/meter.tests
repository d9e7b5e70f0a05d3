import unicode

fn spelled(text: Str) -> List<Text> { scan(text).words.map(word => spell(word.letters)) }

expect spelled("  Gel, gör—beni “AŞK” n'eyledi!") == ["gel", "gör", "beni", "aşk", "neyledi"]
expect spelled("Bâd-ı sabâ İzmir’e") == ["badı", "saba", "izmire"]
expect spelled("ILIK ilik I\u{307}LI\u{307}K") == ["ılık", "ilik", "ilik"]
expect spelled(each("", "…", " - ")).is_empty()

expect syllables(scan("Uzun ince bir yoldayım").words) == 8
expect syllables(scan("saat şiir dağ tren").words) == 6

test "a line needs the exact count of syllables" {
  expect meets([6, 5], scan("Benim sadık yârim kara topraktır"))
  expect not meets([6, 5], scan("Benim sadık yârim kara toprak"))
  expect not meets([6, 5], scan("Benim sadık yârim kara topraklardır"))
  expect not meets([1], scan("…"))
}

test "every pause has to fall between words" {
  line = scan("Benim sadık yârim kara topraktır")
  expect meets([4, 4, 3], line) and meets([11], line)
  expect missed_pauses([3, 3, 3, 2], line) == [3, 9]
  expect not meets([5, 6], line)
}

test "an apostrophe or a hyphen makes no pause" {
  expect not meets(
    [3, 4],
    scan(each("Ankara'ya gidelim", "Ankara’ya gidelim", "Ankara-ya gidelim")),
  )
  expect meets([4, 3], scan("Ankara'ya gidelim"))
}

test "a pause may fall at a dash, however it's written" {
  dash = each("—", "--", "\u{2010}\u{2010}", "―", "‒")
  expect meets([4, 3], scan("Bahçelerde{dash}gül olsun"))
}

test "a line that can't be sounded out meets no meter" {
  line = scan("Uzun ince 40 bir yoldayım")
  expect line.unknown == ['4', '0'] and not meets([4, 4], line)
}

// Ways to type a part of a word, each with the letters that it stands for. The proof starts once
// these have been composed.
const keystrokes = [
  ("ı", "ı"),
  ("I", "ı"),
  ("i", "i"),
  ("İ", "i"),
  ("I\u{307}", "i"),
  ("i\u{307}", "i"),
  ("I\u{302}", "i"),
  ("i\u{302}", "i"),
  ("A\u{302}", "a"),
  ("o\u{302}", "o"),
  ("Ô", "o"),
  ("u\u{302}", "u"),
  ("U\u{308}", "ü"),
  ("o\u{308}", "ö"),
  ("C\u{327}", "ç"),
  ("s\u{327}", "ş"),
  ("G\u{306}", "ğ"),
  ("’K", "k"),
]

const gaps = [" ", ", ", "\u{a0}", " - ", "…", "\u{2003}", "„", "\u{201f}", "‚", "‹", "›"]
type Keystroke = Int where 0 <= it < keystrokes.size
type Gap = Int where 0 <= it < gaps.size

test "a line's words are the same however they were typed" (
  words: [(Keystroke, List<Keystroke>, Gap)],
) {
  var text = "", expected = List<Text>()
  for (first, rest, gap) in words {
    var word = ""
    for key in [first] + rest {
      text += keystrokes[key].0
      word += keystrokes[key].1
    }

    text += gaps[gap]
    expected.push(word)
  }

  expect spelled(text) == expected and scan(text).unknown.is_empty()
}

test "an invisible character changes nothing, even inside an accented letter or a dash" {
  hidden = each("\u{200b}\u{200c}\u{200d}\u{200e}\u{200f}\u{2060}\u{feff}".char_list())
  for text in keystrokes.map(key => "k{key.0}r") + ["su--olsun", "bâd-ı sabâ", "kı\u{307}r 7", ""] {
    chars = text.char_list()
    for at in 0..=chars.size {
      expect scan("{spell(chars[..at])}{hidden}{spell(chars[at..])}") == scan(text)
    }
  }
}

// Returns the characters that Unicode puts in a category, so that none depends on a list of ours.
fn in_category(category: unicode.Category, first: u32, last: u32) -> List<Text> {
  var found = List<Text>()
  for code in first..=last {
    if Char.of(code) is some(c) and unicode.category(c) == category { found.push("{c}") }
  }

  found
}

test "every space and every dash ends a word, and a single hyphen doesn't" {
  hyphens = ["-", "\u{2010}", "\u{2011}"]
  spaces = in_category(:space_separator, 0, 0xffff)

  // Those in the block for general punctuation. The rest belong to other scripts, or are rare.
  dashes = in_category(:dash_punctuation, 0x2000, 0x206f).filter(dash => not hyphens.has(dash))
  expect spaces.has(" ") and dashes.has("—")

  pairs = hyphens.flat_map(first => hyphens.map(second => "{first}{second}"))
  runs = hyphens.flat_map(hyphen => [3, 4, 5].map(count => hyphen.repeat(count)))
  for gap in spaces + dashes + pairs + runs {
    expect scan("{gap}su{gap}olsun{gap}") == scan("su olsun")
  }

  // An apostrophe beside it doesn't make it a dash, as in "şem'-i".
  for hyphen in hyphens {
    expect spelled("bâd{hyphen}ı şem'{hyphen}i") == ["badı", "şemi"]
  }
}

test "an I with a mark that it doesn't take is never guessed at" {
  line = scan(each("kı\u{307}r", "kı\u{302}r", "kİ\u{307}r", "kI\u{301}r", "k\u{456}r", "kＩr"))
  expect not line.unknown.is_empty() and not meets([1], line)
}
