// Returns the refrain and the ending that two lines share.
fn shared(a: Str, b: Str) -> (Text, Text) {
  found = compare(meter.scan(a).words, meter.scan(b).words)
  (found.refrain.map(word => meter.spell(word)).join(" "), meter.spell(found.ending))
}

fn strengths(a: Str, b: Str) -> List<Strength> {
  Strength.all.filter(strength => rhymes(strength, meter.scan(a).words, meter.scan(b).words))
}

test "a rhyme is as strong as the letters that match" {
  expect strengths("yüce dağ", "derin su").is_empty()
  expect strengths("açan gül", "uzun yol") == [:half]
  expect strengths("yüce dağ", "yeşil bağ") == [:half, :full]
  expect strengths("kara", "yara") == [:half, :full, :rich]
}

test "the refrain is set aside, whatever its case and punctuation" {
  expect shared("Yüce dağ bizim olsun", "yeşil bağ, BİZİM olsun!") == ("bizim olsun", "ağ")
  expect shared("yüce dağ bizim", "derin su bizim") == ("bizim", "")
  expect shared("gülen yâr", "gelen yar") == ("yar", "len")
}

test "only a whole word is a refrain" {
  expect shared("bir ara", "bir yara") == ("", "ara")
  expect shared("niçin güle naz", "ağlayan çok gülen az") == ("", "gülenaz")
}

test "a suffix isn't a refrain, and a circumflex doesn't make another word" {
  expect shared("geliyor", "yazıyor") == ("", "yor")
  expect shared("kâr", "kar") == ("kar", "")
}

test "a line that's all refrain has no rhyme" {
  expect strengths("gündüz gece", each("gündüz gece", "giderim gündüz gece", "…")).is_empty()
}

test "dotted and dotless I differ in a rhyme and in a refrain" {
  expect shared("KIR", "bir") == ("", "r")
  expect shared("KIR", "sır") == ("", "ır")
  expect shared("KİR", "bir") == ("", "ir")
  expect shared("dağ SIR", "bağ sir") == ("", "r")
  expect shared("dağ SIR", "bağ sır") == ("sır", "ağ")
}
