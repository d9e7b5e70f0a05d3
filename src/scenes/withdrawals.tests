// Withdrawing a variant.
// Bo has written a mani. Line 3's first variant is a slip, which its second rewrites.
import server/scenarios { kill, start, stored_rows }
import ../main { with_server }
import ./helpers {
  admit, fits_of, gather, Gathering, is_sound, keep, named, page_through, refusal_of, sign_up,
  withdraw, write_line, write_lines,
}

fn gather_with_slip() -> Gathering {
  gathering = gather()
  write_lines(gathering.bo, gathering.stanza, [
    "Bahçelerde gül olsun",
    "Dallarında tül olsun",
    "Sen gelince sevdiğin",
    "Dertlerimiz kül olsun",
  ])

  _ = write_line(gathering.bo, gathering.stanza, 3, "Sen gelince sevdiğim", rewrites: 1)
  gathering
}

test "only its poet withdraws a variant, and a refusal changes nothing" with scenarios {
  with_server(() => {
    Gathering { ann, bo, circle, poem, stanza, .. } = gather_with_slip()
    (cem, outsider) = (admit(ann, circle, "cem").0, sign_up("duru"))
    expect fits_of(bo, stanza) == "[[1,1,1,1],[1,1,2,1]]"
    saved = stored_rows()
    for member in [ann, cem] {
      expect refusal_of(withdraw(member, stanza, 3, 1)) == (403, "not_poet")
      expect withdraw(member, stanza, 3, 9).status() == 404
    }

    for (line, number) in [(3, 9), (3, 0), (3, -1), (1, 2), (0, 1), (5, 1)] {
      expect withdraw(bo, stanza, line, number).status() == 404
    }

    expect withdraw(bo, "{poem}/stanzas/2", 3, 1).status() == 404
    expect withdraw(outsider, stanza, 3, 1).status() == 404
    expect withdraw(outsider, stanza, 3, 1).body == withdraw(outsider, stanza, 3, 9).body
    expect stored_rows() == saved and fits_of(bo, stanza) == "[[1,1,1,1],[1,1,2,1]]"

    expect withdraw(bo, stanza, 3, 1).status() == 204
    withdrawn = stored_rows()
    expect withdraw(bo, stanza, 3, 1).status() == 204
    expect refusal_of(withdraw(ann, stanza, 3, 1)) == (403, "not_poet")
    expect withdrawn != saved and stored_rows() == withdrawn
  })
}

test "a poet who has left can't withdraw a variant until they're back" with scenarios {
  with_server(() => {
    Gathering { ann, bo, circle, bo_seat, stanza, .. } = gather_with_slip()
    _ = bo.delete(bo_seat)
    expect withdraw(bo, stanza, 3, 1).status() == 404
    _ = ann.post("{circle}/members", named("bo"))
    expect withdraw(bo, stanza, 3, 1).status() == 204
  })
}

test "a poet at their quota may withdraw a variant, which still counts" with scenarios {
  with_server(() => {
    Gathering { ann, bo, stanza, .. } = gather()
    for _ in 0..50 { _ = write_line(bo, stanza, 1, "gül") }
    expect withdraw(bo, stanza, 1, 50).status() == 204
    expect write_line(bo, stanza, 1, "kül").status() == 409
    expect write_line(ann, stanza, 1, "kül").int_at("number") == 51
  })
}

test "a withdrawn variant keeps its place, and its words are no longer shown" with scenarios {
  with_server(() => {
    Gathering { ann, bo, stanza, .. } = gather_with_slip()
    before = ann.get("{stanza}/lines")
    slip = before.json_at("lines.2.variants.0")
    for _ in 0..2 {
      expect withdraw(bo, stanza, 3, 1).status() == 204
      after = ann.get("{stanza}/lines")
      expect after.body == before.body.replace(slip, `{"number":1,"withdrawn":true}`)
      expect after.int_at("lines.2.variants.1.rewrites") == 1 and not after.contains("sevdiğin")
    }
  })
}

test "a repeated write gets its first reply, and doesn't bring back what was withdrawn"
    with scenarios {
  with_server(() => {
    Gathering { bo, stanza, .. } = gather()
    keyed = bo.with_header("idempotency-key", "k")
    first = write_line(keyed, stanza, 1, "gül")
    _ = withdraw(bo, stanza, 1, 1)
    again = write_line(keyed, stanza, 1, "gül")
    expect again.status() == 201 and again.body == first.body
    expect bo.get("{stanza}/lines").json_at("lines.0.variants") == `[{"number":1,"withdrawn":true}]`
  })
}

test "the fits leave out a withdrawn variant, whose number is never used again" with scenarios {
  with_server(() => {
    Gathering { ann, bo, circle, poem, stanza, .. } = gather_with_slip()
    cursor = bo.get("{stanza}/fits?limit=1").text_at("next")
    _ = withdraw(bo, stanza, 3, 1)
    for query in ["", "?from=1,1,1,1", "?limit=1"] {
      expect bo.get("{stanza}/fits{query}").body == `{"fits":[[1,1,2,1]],"next":null}`
    }

    (cem, _) = admit(ann, circle, "cem")
    rewrite = write_line(cem, stanza, 3, "Sen gelince a canım", rewrites: 1)
    expect rewrite.status() == 201 and rewrite.int_at("number") == 3
    expect fits_of(bo, stanza) == "[[1,1,2,1],[1,1,3,1]]"

    expect withdraw(bo, stanza, 4, 1).status() == 204 and fits_of(bo, stanza) == "[]"
    expect write_line(bo, stanza, 4, "Dertlerimiz kül olsun").int_at("number") == 2
    expect fits_of(bo, stanza) == "[[1,1,2,2],[1,1,3,2]]"
    expect page_through(bo, stanza, 1, cursor) == [[1, 1, 2, 2], [1, 1, 3, 2]]

    lines = bo.get("{stanza}/lines").body
    kill()
    start([])
    expect bo.get("{stanza}/lines").body == lines and fits_of(bo, stanza) == "[[1,1,2,2],[1,1,3,2]]"
    expect keep(ann, stanza, "1,1,2,2").status() == 200 and is_sound(ann, poem)
  })
}

test "a withdrawn variant can't be tried or kept" with scenarios {
  with_server(() => {
    Gathering { ann, bo, poem, stanza, .. } = gather_with_slip()
    _ = withdraw(bo, stanza, 3, 1)
    for (variants, code) in [
      ("1,1,1,1", "withdrawn_variant"),
      ("1,1,1,9", "unknown_variant"),
      ("9,1,1,1", "unknown_variant"),
    ] {
      expect refusal_of(bo.get("{stanza}/trial?variants={variants}")) == (422, code)
      expect refusal_of(keep(ann, stanza, variants)) == (422, code)
    }

    expect bo.get(poem).json_at("stanzas.0.reading") == "null"
    expect bo.get("{stanza}/trial?variants=1,1,2,1").json_at("sound") == "true"
  })
}

test "a kept variant can't be withdrawn until the host keeps another" with scenarios {
  with_server(() => {
    Gathering { ann, bo, poem, stanza, .. } = gather_with_slip()
    _ = keep(ann, stanza, "1,1,1,1")
    saved = stored_rows()
    for line in 1..=4 {
      expect refusal_of(withdraw(bo, stanza, line, 1)) == (409, "in_reading")
      expect refusal_of(withdraw(ann, stanza, line, 1)) == (403, "not_poet")
    }

    expect stored_rows() == saved

    // The other lines still keep a variant with that number.
    kept = keep(ann, stanza, "1,1,2,1")
    expect withdraw(bo, stanza, 3, 1).status() == 204
    expect refusal_of(keep(ann, stanza, "1,1,1,1")) == (422, "withdrawn_variant")
    expect bo.get(poem).json_at("stanzas.0.reading") == kept.body
  })
}
