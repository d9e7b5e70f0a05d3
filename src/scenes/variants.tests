// Writing variants of a line.
import server/scenarios { wait }
import ../main { with_server }
import ./helpers { gather, Gathering, refusal_of, write_line }

test "a line is kept as it was sent, and its poet is told how it scans" with scenarios {
  with_server(() => {
    Gathering { bo, stanza, .. } = gather()
    good = write_line(bo, stanza, 2, " Bahc\u{327}elerde GÜL olsun!")
    expect good.status() == 201 and good.json_at("meets_meter") == "true"
    expect good.text_at("text") == " Bahc\u{327}elerde GÜL olsun!" and good.text_at("poet") == "bo"

    bad = write_line(bo, stanza, 2, "Bahçelerinde 40 gül olsun", rewrites: 1)
    expect bad.int_at("number") == 2 and bad.int_at("rewrites") == 1
    expect bad.int_at("syllables") == 8 and bad.json_at("missed_pauses") == "[4]"
    expect bad.text_at("unknown_characters") == "40" and bad.json_at("meets_meter") == "false"

    lines = bo.get("{stanza}/lines")
    expect lines.json_at("lines.1.variants") == "[{good.body},{bad.body}]"
    expect lines.int_at("lines.size") == 4 and lines.int_at("lines.0.variants.size") == 0
  })
}

test "a variant needs a line to go in, and one line of text" with scenarios {
  with_server(() => {
    Gathering { bo, poem, stanza, .. } = gather()
    for line in [0, 5] { expect write_line(bo, stanza, line, "gül").status() == 404 }
    expect write_line(bo, "{poem}/stanzas/2", 1, "gül").status() == 404
    expect write_line(bo, stanza, 1, "gül", rewrites: 1).status() == 422
    for text in ["", "gül\nkül", "ü".repeat(201)] {
      expect write_line(bo, stanza, 1, text).status() == 400
    }
  })
}

test "a new line that shows nothing is refused as a blank one is, and takes no number"
    with scenarios {
  with_server(() => {
    Gathering { bo, stanza, .. } = gather()
    blank = write_line(bo, stanza, 1, " ")
    for text in ["\u{200b}", "\u{feff} \u{ad}"] {
      refusal = write_line(bo, stanza, 1, text)
      expect refusal.status() == 400 and refusal.body == blank.body
    }

    expect write_line(bo, stanza, 1, "gül").int_at("number") == 1
  })
}

test "invisible characters count toward a line's 200" with scenarios {
  with_server(() => {
    Gathering { bo, stanza, .. } = gather()
    longest = "Bahçelerde gül olsun{"\u{200b}".repeat(180)}"
    written = write_line(bo, stanza, 1, longest)
    expect written.status() == 201 and written.json_at("meets_meter") == "true"
    expect write_line(bo, stanza, 1, "{longest}\u{200b}").status() == 400
  })
}

test "an idempotency key stands for one request, and lasts a day" with scenarios {
  with_server(() => {
    Gathering { bo, stanza, .. } = gather()
    keyed = bo.with_header("idempotency-key", "k")
    expect write_line(keyed, stanza, 1, "gül").int_at("number") == 1
    expect refusal_of(write_line(keyed, stanza, 1, "kül")) == (409, "key_reused")
    expect write_line(bo, stanza, 1, "gül").int_at("number") == 2

    wait(23h + 59m)
    expect write_line(keyed, stanza, 1, "gül").int_at("number") == 1
    wait(2m)
    expect write_line(keyed, stanza, 1, "gül").int_at("number") == 3
  })
}

test "a poet's lines stay when they leave, and are closed to them" with scenarios {
  with_server(() => {
    Gathering { ann, bo, bo_seat, stanza, .. } = gather()
    keyed = bo.with_header("idempotency-key", "k")
    _ = write_line(keyed, stanza, 1, "gül")
    _ = ann.delete(bo_seat)
    expect ann.get("{stanza}/lines").text_at("lines.0.variants.0.poet") == "bo"
    expect bo.get("{stanza}/lines").status() == 404
    expect write_line(bo, stanza, 1, "kül").status() == 404
    expect write_line(keyed, stanza, 1, "gül").status() == 409
  })
}
