// A scene is a test that runs the real server on a simulated network, disk and clock. This file
// starts the server for them, and the files in scenes/ have them by subject.
import server/access_test { Customer }
import server/request_search
import server/scenarios { kill, start, stored_rows, TestClient }
import server/two_worlds
import ./scenes/helpers {
  admit, fits_of, found_circle, gather, Gathering, is_sound, keep, log_in, named, page_through,
  refusal_of, sign_up, start_poem, withdraw, write_line, write_lines, write_rivals,
}

pub fn with_server(scene: fn()) { scenarios.run(main, scene) }

pub fn with_settings(settings: [Str], scene: fn()) {
  scenarios.run(main, settings: settings, scene)
}

// The scene starts the server itself.
pub fn with_stopped_server(scene: fn()) { scenarios.run(main, autostart: false, scene) }

// Returns the path of a poem of one stanza, in a new circle. Only the first variant of line 4
// repeats line 2.
fn write_veysel(host: TestClient) -> Text {
  poem = start_poem(host, found_circle(host), [8], ["a1a1"], "half")
  write_lines(host, "{poem}/stanzas/1", [
    "Uzun ince bir yoldayım",
    "Gidiyorum gündüz gece",
    "Bilmiyorum ne haldeyim",
    "GİDİYORUM, gündüz-gece!",
  ])

  _ = write_line(host, "{poem}/stanzas/1", 4, "GIDIYORUM gündüz gece")
  poem
}

test "two lines with the same digit have to be the same line" with scenarios {
  with_server(() => {
    ann = sign_up("ann")
    poem = write_veysel(ann)
    stanza = "{poem}/stanzas/1"
    for (variant, is_same) in [(1, true), (2, false)] {
      trial = ann.get("{stanza}/trial?variants=1,1,1,{variant}")
      expect trial.json_at("repeats") == "[\{\"lines\":[2,4],\"same\":{is_same}}]"
      expect trial.int_at("rhymes.size") == 1 and trial.json_at("rhymes.0.lines") == "[1,3]"
      expect trial.json_at("sound") == "{is_same}"
    }

    expect fits_of(ann, stanza) == "[[1,1,1,1]]"
    expect keep(ann, stanza, "1,1,1,1").json_at("sound") == "true"
  })
}

const free_line = "Sen gelince sevdiğim"

// Starts a poem in 4+3 in a new circle, and returns its path. Stanza 1 rhymes on "ül", and only the
// first of stanza 2's three last lines rhymes with both of those.
fn write_kosma(host: TestClient, patterns: List<Text>) -> Text {
  poem = start_poem(host, found_circle(host), [4, 3], patterns)
  first = [free_line, "Bahçelerde gül olsun", free_line, "Dallarında tül olsun"]
  write_lines(host, "{poem}/stanzas/1", first)
  write_lines(host, "{poem}/stanzas/2", [free_line, free_line, free_line])
  for text in ["Dertlerimiz kül olsun", "Yollarımız düz olsun", "Pencerede tül olsun"] {
    _ = write_line(host, "{poem}/stanzas/2", 4, text)
  }

  poem
}

// Returns the JSON of the tie of each of a line's variants.
fn ties_of(poet: TestClient, stanza: Str, line: Int) -> List<Text> {
  (shown, variants) = (poet.get("{stanza}/lines"), "lines.{line - 1}.variants")
  List.filled_by(shown.int_at("{variants}.size"), i => shown.json_at("{variants}.{i}.tie"))
}

test "a variant is shown with its tie, once an earlier stanza has a reading" with scenarios {
  with_server(() => {
    ann = sign_up("ann")
    poem = write_kosma(ann, ["xBxB", "xxxB", "xxxB"])
    (first, second) = ("{poem}/stanzas/1", "{poem}/stanzas/2")
    expect ties_of(ann, second, 4) == ["null", "null", "null"]

    _ = keep(ann, first, "1,1,1,1")
    expected = [
      `{"stanza":1,"line":2,"holds":true,"refrain":"olsun","ending":"ül"}`,
      `{"stanza":1,"line":2,"holds":false,"refrain":"olsun","ending":""}`,
      `{"stanza":1,"line":4,"holds":false,"refrain":"tül olsun","ending":""}`,
    ]

    for i, tie in expected {
      expect ties_of(ann, second, 4)[i] == tie
      expect ann.get("{second}/trial?variants=1,1,1,{i + 1}").json_at("lines.3.tie") == tie
      expect keep(ann, second, "1,1,1,{i + 1}").json_at("lines.3.tie") == tie
      expect ann.get(poem).json_at("stanzas.1.reading.lines.3.tie") == tie
    }

    clash = write_line(ann, second, 4, "Yollarımız düz olsun")
    expect clash.status() == 201 and clash.json_at("tie") == expected[1]
    for line in 1..=3 { expect ties_of(ann, second, line) == ["null"] }
    for line in 1..=4 { expect ties_of(ann, first, line) == ["null"] }
  })
}

test "a stanza answers only to the earlier ones that have a kept reading" with scenarios {
  with_server(() => {
    ann = sign_up("ann")
    poem = write_kosma(ann, ["xBxB", "xxxB", "xxxB"])
    (first, second, third) = ("{poem}/stanzas/1", "{poem}/stanzas/2", "{poem}/stanzas/3")
    expect fits_of(ann, second) == "[[1,1,1,1],[1,1,1,2],[1,1,1,3]]" and not is_sound(ann, poem)

    kept = keep(ann, first, "1,1,1,1")
    expect kept.json_at("sound") == "true" and kept.json_at("repeats") == "[]"
    expect kept.json_at("rhymes")
      == `[{"lines":[2,4],"refrain":"olsun","ending":"ül","rhymes":true}]`
    expect fits_of(ann, second) == "[[1,1,1,1]]"

    write_lines(ann, third, [free_line, free_line, free_line])
    for (text, ending) in [("Ocağımız kül olsun", "ül"), ("Sevdiğini tez bulsun", "lsun")] {
      written = write_line(ann, third, 4, text)
      expect written.json_at("tie.holds") == "true" and written.text_at("tie.ending") == ending
    }

    expect fits_of(ann, third) == "[[1,1,1,1],[1,1,1,2]]"
  })
}

// Keeps a reading in the first two stanzas of a koşma of three, and writes two last lines for the
// third. Returns the poem's path.
fn write_three_stanzas(host: TestClient) -> Text {
  poem = write_kosma(host, ["xBxB", "xxxB", "xxxB"])
  write_lines(host, "{poem}/stanzas/3", [free_line, free_line, free_line, "Ocağımız kül olsun"])
  _ = write_line(host, "{poem}/stanzas/3", 4, "Sevdiğini tez bulsun")
  for stanza in 1..=2 { _ = keep(host, "{poem}/stanzas/{stanza}", "1,1,1,1") }
  poem
}

test "a fit has to rhyme with the kept lines of every earlier stanza" with scenarios {
  with_server(() => {
    ann = sign_up("ann")
    poem = write_three_stanzas(ann)
    third = "{poem}/stanzas/3"
    expect ties_of(ann, third, 4)[0]
      == `{"stanza":2,"line":4,"holds":false,"refrain":"kül olsun","ending":"z"}`
    expect fits_of(ann, third) == "[[1,1,1,2]]"
    expect not is_sound(ann, poem)
    expect keep(ann, third, "1,1,1,1").json_at("sound") == "false" and not is_sound(ann, poem)
    expect keep(ann, third, "1,1,1,2").json_at("sound") == "true" and is_sound(ann, poem)
  })
}

test "later stanzas keep their variants when the host changes her mind, and are judged again"
    with scenarios {
  with_server(() => {
    ann = sign_up("ann")
    poem = write_three_stanzas(ann)
    (first, second) = ("{poem}/stanzas/1", "{poem}/stanzas/2")
    _ = keep(ann, "{poem}/stanzas/3", "1,1,1,2")
    before = ann.get(poem).body
    _ = write_line(ann, first, 4, "Sofranızda bal olsun")
    expect ann.get(poem).body == before and is_sound(ann, poem)

    kept = keep(ann, first, "1,1,1,2")
    expect kept.status() == 200 and kept.json_at("sound") == "false"
    for is_restarted in [false, true] {
      if is_restarted {
        kill()
        start([])
      }

      shown = ann.get(poem)
      expect [0, 1, 2].map(i => shown.json_at("stanzas.{i}.reading.sound"))
        == ["false", "false", "true"]
      expect [0, 1, 2, 3].all(i => shown.int_at("stanzas.1.reading.lines.{i}.number") == 1)
      expect shown.json_at("stanzas.1.reading.lines.3.tie")
        == `{"stanza":1,"line":4,"holds":false,"refrain":"olsun","ending":"l"}`
      expect fits_of(ann, second) == "[]" and not is_sound(ann, poem)
    }

    _ = keep(ann, first, "1,1,1,1")
    expect ann.get(poem).body == before and is_sound(ann, poem)
  })
}

test "no tie holds with a kept line that can't be sounded out" with scenarios {
  with_server(() => {
    ann = sign_up("ann")
    poem = start_poem(ann, found_circle(ann), [4, 3], ["xxxB", "xxxB"])
    (first, second) = ("{poem}/stanzas/1", "{poem}/stanzas/2")
    write_lines(ann, first, [free_line, free_line, free_line, "Bahçelerde su_olsun"])
    write_lines(ann, second, [free_line, free_line, free_line, "Dallarında tül olsun"])
    expect keep(ann, first, "1,1,1,1").status() == 200
    expect ties_of(ann, second, 4)
      == [`{"stanza":1,"line":4,"holds":false,"refrain":"","ending":""}`]
    expect fits_of(ann, second) == "[]"
    expect keep(ann, second, "1,1,1,1").json_at("sound") == "false"

    _ = write_line(ann, first, 4, "Bahçelerde gül olsun")
    _ = keep(ann, first, "1,1,1,2")
    expect ties_of(ann, second, 4)
      == [`{"stanza":1,"line":4,"holds":true,"refrain":"olsun","ending":"ül"}`]
    expect is_sound(ann, poem)
  })
}

test "a line with a digit has to repeat that of an earlier stanza" with scenarios {
  with_server(() => {
    ann = sign_up("ann")
    poem = write_veysel(ann)
    _ = keep(ann, "{poem}/stanzas/1", "1,1,1,1")
    expect is_sound(ann, poem)
    _ = ann.post("{poem}/stanzas", `{"pattern":"bbb1"}`)
    expect not is_sound(ann, poem)
    second = "{poem}/stanzas/2"
    write_lines(ann, second, [
      "Dünyaya geldiğim anda",
      "Yürüdüm aynı zamanda",
      "İki kapılı bir handa",
    ])
    for i, text in ["Yürüyorum gündüz gece", "Gidiyorum gündüz gece", "Gündüz gece"] {
      written = write_line(ann, second, 4, text)
      expect written.status() == 201
      expect written.json_at("tie") == "\{\"stanza\":1,\"line\":2,\"holds\":{i == 1}}"
    }

    expect fits_of(ann, second) == "[[1,1,1,2]]"
    expect keep(ann, second, "1,1,1,2").json_at("sound") == "true" and is_sound(ann, poem)
  })
}

test "a poem isn't sound until every stanza is kept, in any order" with scenarios {
  with_server(() => {
    ann = sign_up("ann")
    circle = found_circle(ann)
    made = ann.post("{circle}/poems", `{"title":"a","meter":[1],"patterns":["xxxx"]}`)
    expect made.json_at("sound") == "false"

    poem = write_kosma(ann, ["xBxB", "xxxB"])
    expect keep(ann, "{poem}/stanzas/2", "1,1,1,2").json_at("sound") == "true"
    expect not is_sound(ann, poem)
    expect keep(ann, "{poem}/stanzas/1", "1,1,1,1").json_at("sound") == "true"
    expect not is_sound(ann, poem)
    _ = keep(ann, "{poem}/stanzas/2", "1,1,1,1")
    expect is_sound(ann, poem)
  })
}

test "a small letter ties nothing, and nor does another capital" with scenarios {
  with_server(() => {
    ann = sign_up("ann")
    for (opening, closing) in [
      ("xbxb", "xxxb"),
      ("xbxb", "xxxB"),
      ("xBxB", "xxxC"),
      ("xBxB", "xxxb"),
    ] {
      poem = write_kosma(ann, [opening, closing])
      for (stanza, variants) in [(1, "1,1,1,1"), (2, "1,1,1,2")] {
        path = "{poem}/stanzas/{stanza}"
        expect keep(ann, path, variants).json_at("sound") == "true"
        for line in 1..=4 { expect ties_of(ann, path, line).all(tie => tie == "null") }
      }

      expect is_sound(ann, poem)
    }
  })
}

test "a line doesn't answer to another poem" with scenarios {
  with_server(() => {
    ann = sign_up("ann")
    circle = found_circle(ann)
    [ours, theirs] =
      [0, 1].map(_ => start_poem(ann, circle, [1, 1], ["xBxB", "xxxB"])) else panic("there are two")
    for poem in [ours, theirs] {
      write_lines(ann, "{poem}/stanzas/1", ["bir su", "bir kır", "bir su", "bir sır"])
    }

    _ = keep(ann, "{theirs}/stanzas/1", "1,1,1,1")
    expect write_line(ann, "{ours}/stanzas/2", 4, "bir su").json_at("tie") == "null"
    expect write_line(ann, "{theirs}/stanzas/2", 4, "bir su").json_at("tie.holds") == "false"
  })
}

test "a repeated write gets its first reply, though the tie has changed since" with scenarios {
  with_server(() => {
    ann = sign_up("ann")
    poem = write_kosma(ann, ["xBxB", "xxxB"])
    keyed = ann.with_header("idempotency-key", "k")
    first = write_line(keyed, "{poem}/stanzas/2", 4, free_line)
    _ = keep(ann, "{poem}/stanzas/1", "1,1,1,1")
    expect write_line(keyed, "{poem}/stanzas/2", 4, free_line).body == first.body
    expect first.json_at("tie") == "null" and ties_of(ann, "{poem}/stanzas/2", 4)[3] != "null"
  })
}

// Bo has written a mani. Line 3's first variant is a slip, which its second rewrites.
fn gather_with_slip() -> Gathering {
  gathering = gather()
  write_lines(gathering.bo, gathering.stanza, [
    "Bahçelerde gül olsun",
    "Dallarında tül olsun",
    "Sen gelince sevdiğin",
    "Dertlerimiz kül olsun",
  ])

  _ = write_line(gathering.bo, gathering.stanza, 3, "Sen gelince sevdiğim", rewrites: 1)
  gathering
}

test "only its poet withdraws a variant, and a refusal changes nothing" with scenarios {
  with_server(() => {
    Gathering { ann, bo, circle, poem, stanza, .. } = gather_with_slip()
    (cem, outsider) = (admit(ann, circle, "cem").0, sign_up("duru"))
    expect fits_of(bo, stanza) == "[[1,1,1,1],[1,1,2,1]]"
    saved = stored_rows()
    for member in [ann, cem] {
      expect refusal_of(withdraw(member, stanza, 3, 1)) == (403, "not_poet")
      expect withdraw(member, stanza, 3, 9).status() == 404
    }

    for (line, number) in [(3, 9), (3, 0), (3, -1), (1, 2), (0, 1), (5, 1)] {
      expect withdraw(bo, stanza, line, number).status() == 404
    }

    expect withdraw(bo, "{poem}/stanzas/2", 3, 1).status() == 404
    expect withdraw(outsider, stanza, 3, 1).status() == 404
    expect withdraw(outsider, stanza, 3, 1).body == withdraw(outsider, stanza, 3, 9).body
    expect stored_rows() == saved and fits_of(bo, stanza) == "[[1,1,1,1],[1,1,2,1]]"

    expect withdraw(bo, stanza, 3, 1).status() == 204
    withdrawn = stored_rows()
    expect withdraw(bo, stanza, 3, 1).status() == 204
    expect refusal_of(withdraw(ann, stanza, 3, 1)) == (403, "not_poet")
    expect withdrawn != saved and stored_rows() == withdrawn
  })
}

test "a withdrawn variant keeps its place, and its words are no longer shown" with scenarios {
  with_server(() => {
    Gathering { ann, bo, stanza, .. } = gather_with_slip()
    before = ann.get("{stanza}/lines")
    slip = before.json_at("lines.2.variants.0")
    for _ in 0..2 {
      expect withdraw(bo, stanza, 3, 1).status() == 204
      after = ann.get("{stanza}/lines")
      expect after.body == before.body.replace(slip, `{"number":1,"withdrawn":true}`)
      expect after.int_at("lines.2.variants.1.rewrites") == 1 and not after.contains("sevdiğin")
    }
  })
}

test "the fits leave out a withdrawn variant, whose number is never used again" with scenarios {
  with_server(() => {
    Gathering { ann, bo, circle, poem, stanza, .. } = gather_with_slip()
    cursor = bo.get("{stanza}/fits?limit=1").text_at("next")
    _ = withdraw(bo, stanza, 3, 1)
    for query in ["", "?from=1,1,1,1", "?limit=1"] {
      expect bo.get("{stanza}/fits{query}").body == `{"fits":[[1,1,2,1]],"next":null}`
    }

    (cem, _) = admit(ann, circle, "cem")
    rewrite = write_line(cem, stanza, 3, "Sen gelince a canım", rewrites: 1)
    expect rewrite.status() == 201 and rewrite.int_at("number") == 3
    expect fits_of(bo, stanza) == "[[1,1,2,1],[1,1,3,1]]"

    expect withdraw(bo, stanza, 4, 1).status() == 204 and fits_of(bo, stanza) == "[]"
    expect write_line(bo, stanza, 4, "Dertlerimiz kül olsun").int_at("number") == 2
    expect fits_of(bo, stanza) == "[[1,1,2,2],[1,1,3,2]]"
    expect page_through(bo, stanza, 1, cursor) == [[1, 1, 2, 2], [1, 1, 3, 2]]

    lines = bo.get("{stanza}/lines").body
    kill()
    start([])
    expect bo.get("{stanza}/lines").body == lines and fits_of(bo, stanza) == "[[1,1,2,2],[1,1,3,2]]"
    expect keep(ann, stanza, "1,1,2,2").status() == 200 and is_sound(ann, poem)
  })
}

test "a repeated write gets its first reply, and doesn't bring back what was withdrawn"
    with scenarios {
  with_server(() => {
    Gathering { bo, stanza, .. } = gather()
    keyed = bo.with_header("idempotency-key", "k")
    first = write_line(keyed, stanza, 1, "gül")
    _ = withdraw(bo, stanza, 1, 1)
    again = write_line(keyed, stanza, 1, "gül")
    expect again.status() == 201 and again.body == first.body
    expect bo.get("{stanza}/lines").json_at("lines.0.variants") == `[{"number":1,"withdrawn":true}]`
  })
}

test "a poet at their quota may withdraw a variant, which still counts" with scenarios {
  with_server(() => {
    Gathering { ann, bo, stanza, .. } = gather()
    for _ in 0..50 { _ = write_line(bo, stanza, 1, "gül") }
    expect withdraw(bo, stanza, 1, 50).status() == 204
    expect write_line(bo, stanza, 1, "kül").status() == 409
    expect write_line(ann, stanza, 1, "kül").int_at("number") == 51
  })
}

test "a poet who has left can't withdraw a variant until they're back" with scenarios {
  with_server(() => {
    Gathering { ann, bo, circle, bo_seat, stanza, .. } = gather_with_slip()
    _ = bo.delete(bo_seat)
    expect withdraw(bo, stanza, 3, 1).status() == 404
    _ = ann.post("{circle}/members", named("bo"))
    expect withdraw(bo, stanza, 3, 1).status() == 204
  })
}

test "a withdrawn variant can't be tried or kept" with scenarios {
  with_server(() => {
    Gathering { ann, bo, poem, stanza, .. } = gather_with_slip()
    _ = withdraw(bo, stanza, 3, 1)
    for (variants, code) in [
      ("1,1,1,1", "withdrawn_variant"),
      ("1,1,1,9", "unknown_variant"),
      ("9,1,1,1", "unknown_variant"),
    ] {
      expect refusal_of(bo.get("{stanza}/trial?variants={variants}")) == (422, code)
      expect refusal_of(keep(ann, stanza, variants)) == (422, code)
    }

    expect bo.get(poem).json_at("stanzas.0.reading") == "null"
    expect bo.get("{stanza}/trial?variants=1,1,2,1").json_at("sound") == "true"
  })
}

test "a kept variant can't be withdrawn until the host keeps another" with scenarios {
  with_server(() => {
    Gathering { ann, bo, poem, stanza, .. } = gather_with_slip()
    _ = keep(ann, stanza, "1,1,1,1")
    saved = stored_rows()
    for line in 1..=4 {
      expect refusal_of(withdraw(bo, stanza, line, 1)) == (409, "in_reading")
      expect refusal_of(withdraw(ann, stanza, line, 1)) == (403, "not_poet")
    }

    expect stored_rows() == saved

    // The other lines still keep a variant with that number.
    kept = keep(ann, stanza, "1,1,2,1")
    expect withdraw(bo, stanza, 3, 1).status() == 204
    expect refusal_of(keep(ann, stanza, "1,1,1,1")) == (422, "withdrawn_variant")
    expect bo.get(poem).json_at("stanzas.0.reading") == kept.body
  })
}

// Creates one circle. The tests below find each route by themselves.
fn set_up_customer(name: Str) -> Customer {
  host = sign_up(name)
  circle = found_circle(host, "{name} circle")
  (poet, _) = admit(host, circle, "{name}-poet")
  (spare, spare_seat) = admit(host, circle, "{name}-spare")
  poem = start_poem(host, circle, title: "{name} poem")
  (stanza, drafts) = ("{poem}/stanzas/1", "{poem}/stanzas/2")
  _ = host.post("{poem}/stanzas", `{"pattern":"abab"}`)

  // Every line numbers its variants from 1, and the access test would take a number that both
  // circles have for a leak. So it's given a rewrite to copy on a line that has more variants than
  // any in the stanza that's kept.
  for _ in 0..4 { _ = write_line(poet, drafts, 1, "{name} draft") }
  _ = write_line(host, drafts, 1, "{name} rewrite", rewrites: 1)
  for line in 1..=4 { _ = write_line(poet, stanza, line, "{name} line") }
  write_rivals(poet, stanza)
  _ = poet.get("{stanza}/fits?from=1,1,1,1")
  _ = poet.get("{stanza}/trial?variants=1,1,1,1")
  _ = keep(host, stanza, "1,1,1,1")
  _ = withdraw(poet, stanza, 1, 2)
  Customer {
    people: [host, poet, log_in(name)],
    leavers: [(spare, host.new_request("DELETE", spare_seat, ""))],
    refused: [
      (poet, "POST /circles/:circle/members"),
      (poet, "POST /circles/:circle/poems"),
      (poet, "POST /circles/:circle/poems/:poem/stanzas"),
      (poet, "PUT /circles/:circle/poems/:poem/stanzas/:stanza/reading"),
    ],
  }
}

test "each route keeps circles apart" with scenarios {
  set_time_limit(5m)

  access_test.run(with_server, set_up_customer, [
    // A poet may be in several circles, so a host may name any account.
    :shared_input("POST /circles/:circle/members", "name"),
  ])
}

// This fails if a generated request breaks a rule in state.stet, causes a panic or gets a 500.
test "no sequence of requests breaks a rule" (seed: request_search.Seed) with scenarios {
  request_search.run(with_server, seed, set_up_customer)
}

// `two_worlds` repeats its thousands of reads for each write that it makes up, which takes minutes.
// So the scene below sends the writes of a circle itself, and leaves out those of accounts.
const write_routes = [
  "POST /join",
  "POST /login",
  "POST /logout",
  "POST /circles",
  "POST /circles/:circle/members",
  "DELETE /circles/:circle/members/:member",
  "POST /circles/:circle/poems",
  "POST /circles/:circle/poems/:poem/stanzas",
  "POST /circles/:circle/poems/:poem/stanzas/:stanza/lines/:line/variants",
  "DELETE /circles/:circle/poems/:poem/stanzas/:stanza/lines/:line/variants/:number",
  "PUT /circles/:circle/poems/:poem/stanzas/:stanza/reading",
]

// Every reply to Bo has to be the same whether or not Ann goes on writing. The scene has few words,
// since each is tried in every input.
test "a poet who has left can't tell what we wrote afterward" with scenarios {
  set_time_limit(5m)
  two_worlds.run(with_server, worlds => {
    ann = sign_up("ann")
    circle = found_circle(ann, "gül")
    (bo, bo_seat) = admit(ann, circle, "bo")
    poem = start_poem(ann, circle, title: "gül")
    _ = ann.delete(bo_seat)
    secret = worlds.secretly(owner: ann, outsiders: [bo], () => {
      for line in 1..=4 { _ = write_line(ann, "{poem}/stanzas/1", line, "gül") }
      _ = write_line(ann, "{poem}/stanzas/1", 1, "gül")
      _ = withdraw(ann, "{poem}/stanzas/1", 1, 2)
      _ = ann.post("{poem}/stanzas", `{"pattern":"aaxa"}`)
      _ = start_poem(ann, circle, title: "gül")
      keep(ann, "{poem}/stanzas/1", "1,1,1,1")
    })

    // He tries her poem, her poem in a circle of his, and then a poem of his own.
    his_circle = found_circle(bo, "gül")
    his_poem = start_poem(bo, his_circle, title: "gül")
    for path in [poem, poem.replace(circle, his_circle), his_poem] {
      for stanza in ["{path}/stanzas/1", "{path}/stanzas/2"] {
        _ = write_line(bo, stanza, 1, "gül", rewrites: 1)
        for line in 1..=4 { _ = write_line(bo, stanza, line, "gül") }
        _ = bo.get("{stanza}/trial?variants=1,1,1,1")
        _ = keep(bo, stanza, "1,1,1,1")
        for number in 1..=2 { _ = withdraw(bo, stanza, 1, number) }
      }

      _ = bo.post("{path}/stanzas", `{"pattern":"aaxa"}`)
    }

    expect secret.status() == 200 and bo.get(his_poem).json_at("stanzas.0.reading.sound") == "false"
    expect bo.post("{circle}/poems", `{"title":"gül","meter":[4,3],"patterns":["aaxa"]}`).status()
      == 404
    expect bo.post("{circle}/members", named("bo")).status() == 404
    expect bo.delete(bo_seat).status() == 404
  }, except: write_routes)
}
