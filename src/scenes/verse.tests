// How two lines of one stanza are judged: their refrains, rhymes, repeats and odd characters.
// Starts a stanza in a new circle, with these variants of line 1, and `second` for each other line.
// Returns its path.
import json
import server/scenarios { TestClient }
import ../main { with_server }
import ./helpers { fits_of, found_circle, sign_up, start_poem, write_line }

fn write_couplet(
  host: TestClient,
  parts: [Int],
  firsts: [Str],
  second: Str,
  strength: Str = "full",
  pattern: Str = "aaxx",
) -> Text {
  stanza = "{start_poem(host, found_circle(host), parts, [pattern], strength)}/stanzas/1"
  for text in firsts { _ = write_line(host, stanza, 1, text) }
  for line in 2..=4 { _ = write_line(host, stanza, line, second) }
  stanza
}

// Returns the refrain and the ending with this variant of line 1, and whether that's sound.
fn try_couplet(poet: TestClient, stanza: Str, variant: Int = 1) -> (Text, Text, Bool) {
  trial = poet.get("{stanza}/trial?variants={variant},1,1,1")
  is_sound = trial.json_at("sound") == "true"
  (trial.text_at("rhymes.0.refrain"), trial.text_at("rhymes.0.ending"), is_sound)
}

// Says whether this variant of line 1 is the same as line 2, in a stanza in 11xx.
fn is_repeated(poet: TestClient, stanza: Str, variant: Int = 1) -> Bool {
  json.decode<Bool>(poet.get("{stanza}/trial?variants={variant},1,1,1").json_at("repeats.0.same"))
}

test "a word that's repeated after a hyphen is a refrain, and not a rhyme" with scenarios {
  with_server(() => {
    ann = sign_up("ann")
    slowly = write_couplet(ann, [4, 4], ["Bahar geldi yavaş-yavaş"], "Kuşlar uçar yavaş yavaş")
    expect try_couplet(ann, slowly) == ("yavaş yavaş", "", false)
    expect fits_of(ann, slowly) == "[]"

    firsts = ["Bahçelerde su-olsun", "Bahçelerde gül-olsun", "Bahçelerde-gül olsun"]
    garden = write_couplet(ann, [4, 3], firsts, "Dallarında tül olsun")
    expect [1, 2, 3].map(variant => try_couplet(ann, garden, variant))
      == [("olsun", "", false), ("olsun", "ül", true), ("olsun", "ül", false)]
    expect ann.get("{garden}/lines").json_at("lines.0.variants.2.missed_pauses") == "[4]"
    expect fits_of(ann, garden) == "[[2,1,1,1]]"
  })
}

test "a whole word is set aside before a part, and a soft hyphen makes no part" with scenarios {
  with_server(() => {
    ann = sign_up("ann")
    for (first, second, strength, expected) in [
      ("Eser gelir bâd-ı yâr", "Gönüllerde yâd-ı yâr", "full", ("ı yar", "ad", true)),
      ("Eser gelir bâd-ı yâr", "Gönüllerde yâd-ı yâr", "rich", ("ı yar", "ad", false)),
      ("Duyulmuyor feryâd-ı", "Göğe çıkar feryadı", "full", ("feryadı", "r", false)),
      ("Bahçelerde gül ol\u{ad}sun", "Dallarında kuş bul\u{ad}sun", "full", ("", "lsun", true)),
    ] {
      (refrain, ending, is_sound) = expected
      stanza = write_couplet(ann, [4, 3], [first], second, strength)
      expect try_couplet(ann, stanza) == (refrain, ending, is_sound)
    }
  })
}

test "a line repeats its own respelling, and doesn't rhyme with it" with scenarios {
  with_server(() => {
    ann = sign_up("ann")
    (spaced, slip) = ("Bahçelerde her şey var", "Bahçelerde herşey var")
    couplet = write_couplet(ann, [4, 3], [spaced], slip)
    expect ann.get("{couplet}/trial?variants=1,1,1,1").json_at("rhymes")
      == `[{"lines":[1,2],"refrain":"bahçelerdeherşey var","ending":"","rhymes":false}]`
    expect fits_of(ann, couplet) == "[]"

    chorus = write_couplet(ann, [4, 3], [spaced], slip, pattern: "11xx")
    expect is_repeated(ann, chorus) and fits_of(ann, chorus) == "[[1,1,1,1]]"

    dotless = "Bahçelerde her sır var"
    dotted = write_couplet(ann, [4, 3], [dotless], "Bahçelerde hersir var", pattern: "11xx")
    expect not is_repeated(ann, dotted)
  })
}

test "a pun still rhymes, since the rest of its lines differ" with scenarios {
  with_server(() => {
    ann = sign_up("ann")
    pun = write_couplet(ann, [4, 3], ["Bülbül eder güle naz"], "Ağlayan çok gülen az")
    expect try_couplet(ann, pun) == ("", "gülenaz", true)
  })
}

test "a line that can't be sounded out has no rhyme, and isn't even its own repeat" with scenarios {
  with_server(() => {
    ann = sign_up("ann")
    odd = "Bahçelerde gül o kafé"
    for second in ["Bahçelerde gül o kaf", odd] {
      expect not is_repeated(ann, write_couplet(ann, [4, 3], [odd], second, pattern: "11xx"))
    }

    couplet = write_couplet(ann, [4, 3], ["Bahçelerde gül dalı\u{307}"], "Dallarında bal malı")
    expect ann.get("{couplet}/trial?variants=1,1,1,1").json_at("rhymes")
      == `[{"lines":[1,2],"refrain":"","ending":"","rhymes":false}]`
  })
}

test "a pasted line is shown as it was sent, and judged as it looks" with scenarios {
  with_server(() => {
    ann = sign_up("ann")
    pasted = [
      "Bahçelerde gül olsun\u{200b}",
      "\u{feff}Bahçelerde gül olsun",
      "Bahçelerde gül ol\u{200b}sun",
      "„Bahçelerde gül olsun“",
    ]

    stanza = write_couplet(ann, [4, 3], pasted, "Dallarında tül olsun")
    lines = ann.get("{stanza}/lines")
    for i, text in pasted {
      expect lines.text_at("lines.0.variants.{i}.text") == text
      expect lines.text_at("lines.0.variants.{i}.unknown_characters") == ""
      expect try_couplet(ann, stanza, i + 1) == ("olsun", "ül", true)
    }

    run_together = write_line(ann, stanza, 1, "Bahçelerde\u{200b}gül olsun")
    expect run_together.json_at("missed_pauses") == "[4]"
    expect fits_of(ann, stanza) == "[[1,1,1,1],[2,1,1,1],[3,1,1,1],[4,1,1,1]]"
  })
}

test "ô counts and rhymes as o" with scenarios {
  with_server(() => {
    ann = sign_up("ann")
    stanza = write_couplet(ann, [4, 3], ["Bahçelerde gezer dôst"], "Dallarında kuru post")
    expect ann.get("{stanza}/lines").int_at("lines.0.variants.0.syllables") == 7
    expect try_couplet(ann, stanza) == ("", "ost", true)
  })
}

test "x and w are sounded out, though Turkish has neither" with scenarios {
  with_server(() => {
    ann = sign_up("ann")
    stanza = write_couplet(ann, [4, 3], ["Bahçelerde gezer fax"], "Dallarında kuru wax")
    lines = ann.get("{stanza}/lines")
    for i in 0..4 {
      expect lines.text_at("lines.{i}.variants.0.unknown_characters") == ""
    }

    expect try_couplet(ann, stanza) == ("", "ax", true) and fits_of(ann, stanza) == "[[1,1,1,1]]"
  })
}
