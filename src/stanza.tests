const mani = [
  "Bahçelerde gül olsun",
  "Dallarında tül olsun",
  "Sen gelince sevdiğim",
  "Dertlerimiz kül olsun",
]

fn is_sound_as(pattern: Pattern, texts: [Str; 4], strength: Strength = :full) -> Bool {
  lines = by_place(i => meter.scan(texts[i]))
  judge(Form { meter: [4, 3], pattern, strength }, lines).is_sound
}

test "a stanza is held to its own pattern and strength" {
  expect is_sound_as(each("aaxa", "aaba", "xaxa", "xxxx", "abcd"), mani)
  expect not is_sound_as(each("aaaa", "abab", "aabb", "abba"), mani)
  expect not is_sound_as("aaxa", mani, :rich)
}

test "one line out of meter spoils the stanza, even if it needn't rhyme" {
  var lines = mani
  lines[each(0..4)] =
    each("Yâr bahçede bir gül olsun", "Bahçe bülbül tül olsun ya", "Sen bahçelerde olsun")
  expect not is_sound_as("xxxx", lines)
}

test "a third line can't turn a repeated word into a rhyme" {
  lines = ["Yüce dağdan kar gelir", "Derelerden su gelir", mani[2], "Bunu ancak yâr bilir"]
  expect is_sound_as(each("axxa", "xaxa"), lines)
  expect not is_sound_as("aaxa", lines)
}

test "a dash that's typed as two hyphens can't turn a repeated word into a rhyme" {
  expect not is_sound_as("aaxa", ["Bahçelerde su--olsun", mani[1], mani[2], mani[3]])
}

test "a verdict says which lines were compared, and which of them clash" {
  lines = by_place(i => meter.scan(mani[i]))
  verdict = judge(Form { meter: [4, 3], pattern: "abab", strength: :full }, lines)
  expect verdict.rhymes.map(pair => (pair.first, pair.second, pair.rhymes))
    == [(0, 2, false), (1, 3, true)]
}

test "a capital asks for a rhyme, and has nothing to do with its small letter" {
  expect is_sound_as(each("AAxA", "AAaA", "bbBb"), mani)
  expect not is_sound_as(each("AAAA", "BxBx"), mani)
}

test "a digit asks for the same line, which needn't rhyme but has to meet the meter" {
  expect is_sound_as(each("1a1a", "1213"), [mani[2], mani[1], mani[2], mani[3]])
  expect not is_sound_as("1111", [mani[2], mani[2], mani[2], mani[3]])
  expect not is_sound_as("11xx", mani)
  expect not is_sound_as("11xx", ["gül olsun", "gül olsun", mani[2], mani[3]])
}

expect Pattern.of(each("", "aba", "ababa", "ABAX", "ab b", "ıab", "aba0", "abİ")) is none

test "a pattern has only the marks that are listed" {
  marks = "abcdefghijklmnopqrstuvwxyzABCDEFGHIJKLMNOPQRSTUVWYZ123456789"
  for byte in u8(0)..128 {
    expect (Pattern.of("ab{Char(byte)}a") is not none) == marks.has(byte)
  }
}
