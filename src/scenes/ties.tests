// Capitals and digits, which carry a rhyme or a repeated line through a poem.
import server/scenarios { kill, start, TestClient }
import ../main { with_server }
import ./helpers {
  fits_of, found_circle, is_sound, keep, sign_up, start_poem, write_line, write_lines,
}

const free_line = "Sen gelince sevdiğim"

// Starts a poem in 4+3 in a new circle, and returns its path. Stanza 1 rhymes on "ül", and only the
// first of stanza 2's three last lines rhymes with both of those.
fn write_kosma(host: TestClient, patterns: List<Text>) -> Text {
  poem = start_poem(host, found_circle(host), [4, 3], patterns)
  first = [free_line, "Bahçelerde gül olsun", free_line, "Dallarında tül olsun"]
  write_lines(host, "{poem}/stanzas/1", first)
  write_lines(host, "{poem}/stanzas/2", [free_line, free_line, free_line])
  for text in ["Dertlerimiz kül olsun", "Yollarımız düz olsun", "Pencerede tül olsun"] {
    _ = write_line(host, "{poem}/stanzas/2", 4, text)
  }

  poem
}

// Returns the JSON of the tie of each of a line's variants.
fn ties_of(poet: TestClient, stanza: Str, line: Int) -> List<Text> {
  (shown, variants) = (poet.get("{stanza}/lines"), "lines.{line - 1}.variants")
  List.filled_by(shown.int_at("{variants}.size"), i => shown.json_at("{variants}.{i}.tie"))
}

test "a variant is shown with its tie, once an earlier stanza has a reading" with scenarios {
  with_server(() => {
    ann = sign_up("ann")
    poem = write_kosma(ann, ["xBxB", "xxxB", "xxxB"])
    (first, second) = ("{poem}/stanzas/1", "{poem}/stanzas/2")
    expect ties_of(ann, second, 4) == ["null", "null", "null"]

    _ = keep(ann, first, "1,1,1,1")
    expected = [
      `{"stanza":1,"line":2,"holds":true,"refrain":"olsun","ending":"ül"}`,
      `{"stanza":1,"line":2,"holds":false,"refrain":"olsun","ending":""}`,
      `{"stanza":1,"line":4,"holds":false,"refrain":"tül olsun","ending":""}`,
    ]

    for i, tie in expected {
      expect ties_of(ann, second, 4)[i] == tie
      expect ann.get("{second}/trial?variants=1,1,1,{i + 1}").json_at("lines.3.tie") == tie
      expect keep(ann, second, "1,1,1,{i + 1}").json_at("lines.3.tie") == tie
      expect ann.get(poem).json_at("stanzas.1.reading.lines.3.tie") == tie
    }

    clash = write_line(ann, second, 4, "Yollarımız düz olsun")
    expect clash.status() == 201 and clash.json_at("tie") == expected[1]
    for line in 1..=3 { expect ties_of(ann, second, line) == ["null"] }
    for line in 1..=4 { expect ties_of(ann, first, line) == ["null"] }
  })
}

test "a stanza answers only to the earlier ones that have a kept reading" with scenarios {
  with_server(() => {
    ann = sign_up("ann")
    poem = write_kosma(ann, ["xBxB", "xxxB", "xxxB"])
    (first, second, third) = ("{poem}/stanzas/1", "{poem}/stanzas/2", "{poem}/stanzas/3")
    expect fits_of(ann, second) == "[[1,1,1,1],[1,1,1,2],[1,1,1,3]]" and not is_sound(ann, poem)

    kept = keep(ann, first, "1,1,1,1")
    expect kept.json_at("sound") == "true" and kept.json_at("repeats") == "[]"
    expect kept.json_at("rhymes")
      == `[{"lines":[2,4],"refrain":"olsun","ending":"ül","rhymes":true}]`
    expect fits_of(ann, second) == "[[1,1,1,1]]"

    write_lines(ann, third, [free_line, free_line, free_line])
    for (text, ending) in [("Ocağımız kül olsun", "ül"), ("Sevdiğini tez bulsun", "lsun")] {
      written = write_line(ann, third, 4, text)
      expect written.json_at("tie.holds") == "true" and written.text_at("tie.ending") == ending
    }

    expect fits_of(ann, third) == "[[1,1,1,1],[1,1,1,2]]"
  })
}

test "a small letter ties nothing, and nor does another capital" with scenarios {
  with_server(() => {
    ann = sign_up("ann")
    for (opening, closing) in [
      ("xbxb", "xxxb"),
      ("xbxb", "xxxB"),
      ("xBxB", "xxxC"),
      ("xBxB", "xxxb"),
    ] {
      poem = write_kosma(ann, [opening, closing])
      for (stanza, variants) in [(1, "1,1,1,1"), (2, "1,1,1,2")] {
        path = "{poem}/stanzas/{stanza}"
        expect keep(ann, path, variants).json_at("sound") == "true"
        for line in 1..=4 { expect ties_of(ann, path, line).all(tie => tie == "null") }
      }

      expect is_sound(ann, poem)
    }
  })
}

test "a line doesn't answer to another poem" with scenarios {
  with_server(() => {
    ann = sign_up("ann")
    circle = found_circle(ann)
    [ours, theirs] =
      [0, 1].map(_ => start_poem(ann, circle, [1, 1], ["xBxB", "xxxB"])) else panic("there are two")
    for poem in [ours, theirs] {
      write_lines(ann, "{poem}/stanzas/1", ["bir su", "bir kır", "bir su", "bir sır"])
    }

    _ = keep(ann, "{theirs}/stanzas/1", "1,1,1,1")
    expect write_line(ann, "{ours}/stanzas/2", 4, "bir su").json_at("tie") == "null"
    expect write_line(ann, "{theirs}/stanzas/2", 4, "bir su").json_at("tie.holds") == "false"
  })
}

test "no tie holds with a kept line that can't be sounded out" with scenarios {
  with_server(() => {
    ann = sign_up("ann")
    poem = start_poem(ann, found_circle(ann), [4, 3], ["xxxB", "xxxB"])
    (first, second) = ("{poem}/stanzas/1", "{poem}/stanzas/2")
    write_lines(ann, first, [free_line, free_line, free_line, "Bahçelerde su_olsun"])
    write_lines(ann, second, [free_line, free_line, free_line, "Dallarında tül olsun"])
    expect keep(ann, first, "1,1,1,1").status() == 200
    expect ties_of(ann, second, 4)
      == [`{"stanza":1,"line":4,"holds":false,"refrain":"","ending":""}`]
    expect fits_of(ann, second) == "[]"
    expect keep(ann, second, "1,1,1,1").json_at("sound") == "false"

    _ = write_line(ann, first, 4, "Bahçelerde gül olsun")
    _ = keep(ann, first, "1,1,1,2")
    expect ties_of(ann, second, 4)
      == [`{"stanza":1,"line":4,"holds":true,"refrain":"olsun","ending":"ül"}`]
    expect is_sound(ann, poem)
  })
}

test "a repeated write gets its first reply, though the tie has changed since" with scenarios {
  with_server(() => {
    ann = sign_up("ann")
    poem = write_kosma(ann, ["xBxB", "xxxB"])
    keyed = ann.with_header("idempotency-key", "k")
    first = write_line(keyed, "{poem}/stanzas/2", 4, free_line)
    _ = keep(ann, "{poem}/stanzas/1", "1,1,1,1")
    expect write_line(keyed, "{poem}/stanzas/2", 4, free_line).body == first.body
    expect first.json_at("tie") == "null" and ties_of(ann, "{poem}/stanzas/2", 4)[3] != "null"
  })
}

test "a poem isn't sound until every stanza is kept, in any order" with scenarios {
  with_server(() => {
    ann = sign_up("ann")
    circle = found_circle(ann)
    made = ann.post("{circle}/poems", `{"title":"a","meter":[1],"patterns":["xxxx"]}`)
    expect made.json_at("sound") == "false"

    poem = write_kosma(ann, ["xBxB", "xxxB"])
    expect keep(ann, "{poem}/stanzas/2", "1,1,1,2").json_at("sound") == "true"
    expect not is_sound(ann, poem)
    expect keep(ann, "{poem}/stanzas/1", "1,1,1,1").json_at("sound") == "true"
    expect not is_sound(ann, poem)
    _ = keep(ann, "{poem}/stanzas/2", "1,1,1,1")
    expect is_sound(ann, poem)
  })
}

// Keeps a reading in the first two stanzas of a koşma of three, and writes two last lines for the
// third. Returns the poem's path.
fn write_three_stanzas(host: TestClient) -> Text {
  poem = write_kosma(host, ["xBxB", "xxxB", "xxxB"])
  write_lines(host, "{poem}/stanzas/3", [free_line, free_line, free_line, "Ocağımız kül olsun"])
  _ = write_line(host, "{poem}/stanzas/3", 4, "Sevdiğini tez bulsun")
  for stanza in 1..=2 { _ = keep(host, "{poem}/stanzas/{stanza}", "1,1,1,1") }
  poem
}

test "a fit has to rhyme with the kept lines of every earlier stanza" with scenarios {
  with_server(() => {
    ann = sign_up("ann")
    poem = write_three_stanzas(ann)
    third = "{poem}/stanzas/3"
    expect ties_of(ann, third, 4)[0]
      == `{"stanza":2,"line":4,"holds":false,"refrain":"kül olsun","ending":"z"}`
    expect fits_of(ann, third) == "[[1,1,1,2]]"
    expect not is_sound(ann, poem)
    expect keep(ann, third, "1,1,1,1").json_at("sound") == "false" and not is_sound(ann, poem)
    expect keep(ann, third, "1,1,1,2").json_at("sound") == "true" and is_sound(ann, poem)
  })
}

test "later stanzas keep their variants when the host changes her mind, and are judged again"
    with scenarios {
  with_server(() => {
    ann = sign_up("ann")
    poem = write_three_stanzas(ann)
    (first, second) = ("{poem}/stanzas/1", "{poem}/stanzas/2")
    _ = keep(ann, "{poem}/stanzas/3", "1,1,1,2")
    before = ann.get(poem).body
    _ = write_line(ann, first, 4, "Sofranızda bal olsun")
    expect ann.get(poem).body == before and is_sound(ann, poem)

    kept = keep(ann, first, "1,1,1,2")
    expect kept.status() == 200 and kept.json_at("sound") == "false"
    for is_restarted in [false, true] {
      if is_restarted {
        kill()
        start([])
      }

      shown = ann.get(poem)
      expect [0, 1, 2].map(i => shown.json_at("stanzas.{i}.reading.sound"))
        == ["false", "false", "true"]
      expect [0, 1, 2, 3].all(i => shown.int_at("stanzas.1.reading.lines.{i}.number") == 1)
      expect shown.json_at("stanzas.1.reading.lines.3.tie")
        == `{"stanza":1,"line":4,"holds":false,"refrain":"olsun","ending":"l"}`
      expect fits_of(ann, second) == "[]" and not is_sound(ann, poem)
    }

    _ = keep(ann, first, "1,1,1,1")
    expect ann.get(poem).body == before and is_sound(ann, poem)
  })
}

// Returns the path of a poem of one stanza, in a new circle. Only the first variant of line 4
// repeats line 2.
fn write_veysel(host: TestClient) -> Text {
  poem = start_poem(host, found_circle(host), [8], ["a1a1"], "half")
  write_lines(host, "{poem}/stanzas/1", [
    "Uzun ince bir yoldayım",
    "Gidiyorum gündüz gece",
    "Bilmiyorum ne haldeyim",
    "GİDİYORUM, gündüz-gece!",
  ])

  _ = write_line(host, "{poem}/stanzas/1", 4, "GIDIYORUM gündüz gece")
  poem
}

test "two lines with the same digit have to be the same line" with scenarios {
  with_server(() => {
    ann = sign_up("ann")
    poem = write_veysel(ann)
    stanza = "{poem}/stanzas/1"
    for (variant, is_same) in [(1, true), (2, false)] {
      trial = ann.get("{stanza}/trial?variants=1,1,1,{variant}")
      expect trial.json_at("repeats") == "[\{\"lines\":[2,4],\"same\":{is_same}}]"
      expect trial.int_at("rhymes.size") == 1 and trial.json_at("rhymes.0.lines") == "[1,3]"
      expect trial.json_at("sound") == "{is_same}"
    }

    expect fits_of(ann, stanza) == "[[1,1,1,1]]"
    expect keep(ann, stanza, "1,1,1,1").json_at("sound") == "true"
  })
}

test "a line with a digit has to repeat that of an earlier stanza" with scenarios {
  with_server(() => {
    ann = sign_up("ann")
    poem = write_veysel(ann)
    _ = keep(ann, "{poem}/stanzas/1", "1,1,1,1")
    expect is_sound(ann, poem)
    _ = ann.post("{poem}/stanzas", `{"pattern":"bbb1"}`)
    expect not is_sound(ann, poem)
    second = "{poem}/stanzas/2"
    write_lines(ann, second, [
      "Dünyaya geldiğim anda",
      "Yürüdüm aynı zamanda",
      "İki kapılı bir handa",
    ])
    for i, text in ["Yürüyorum gündüz gece", "Gidiyorum gündüz gece", "Gündüz gece"] {
      written = write_line(ann, second, 4, text)
      expect written.status() == 201
      expect written.json_at("tie") == "\{\"stanza\":1,\"line\":2,\"holds\":{i == 1}}"
    }

    expect fits_of(ann, second) == "[[1,1,1,2]]"
    expect keep(ann, second, "1,1,1,2").json_at("sound") == "true" and is_sound(ann, poem)
  })
}
