// A scene is a test that runs the real server on a simulated network, disk and clock. This file
// starts the server for them, and the files in scenes/ have them by subject.
import server/access_test { Customer }
import server/request_search
import server/scenarios { kill, start, stored_rows }
import server/two_worlds
import ./scenes/helpers {
  admit, fits_of, found_circle, gather, Gathering, is_sound, keep, log_in, named, page_through,
  refusal_of, sign_up, start_poem, withdraw, write_line, write_lines, write_rivals,
}

pub fn with_server(scene: fn()) { scenarios.run(main, scene) }

pub fn with_settings(settings: [Str], scene: fn()) {
  scenarios.run(main, settings: settings, scene)
}

// The scene starts the server itself.
pub fn with_stopped_server(scene: fn()) { scenarios.run(main, autostart: false, scene) }

// Bo has written a mani. Line 3's first variant is a slip, which its second rewrites.
fn gather_with_slip() -> Gathering {
  gathering = gather()
  write_lines(gathering.bo, gathering.stanza, [
    "Bahçelerde gül olsun",
    "Dallarında tül olsun",
    "Sen gelince sevdiğin",
    "Dertlerimiz kül olsun",
  ])

  _ = write_line(gathering.bo, gathering.stanza, 3, "Sen gelince sevdiğim", rewrites: 1)
  gathering
}

test "only its poet withdraws a variant, and a refusal changes nothing" with scenarios {
  with_server(() => {
    Gathering { ann, bo, circle, poem, stanza, .. } = gather_with_slip()
    (cem, outsider) = (admit(ann, circle, "cem").0, sign_up("duru"))
    expect fits_of(bo, stanza) == "[[1,1,1,1],[1,1,2,1]]"
    saved = stored_rows()
    for member in [ann, cem] {
      expect refusal_of(withdraw(member, stanza, 3, 1)) == (403, "not_poet")
      expect withdraw(member, stanza, 3, 9).status() == 404
    }

    for (line, number) in [(3, 9), (3, 0), (3, -1), (1, 2), (0, 1), (5, 1)] {
      expect withdraw(bo, stanza, line, number).status() == 404
    }

    expect withdraw(bo, "{poem}/stanzas/2", 3, 1).status() == 404
    expect withdraw(outsider, stanza, 3, 1).status() == 404
    expect withdraw(outsider, stanza, 3, 1).body == withdraw(outsider, stanza, 3, 9).body
    expect stored_rows() == saved and fits_of(bo, stanza) == "[[1,1,1,1],[1,1,2,1]]"

    expect withdraw(bo, stanza, 3, 1).status() == 204
    withdrawn = stored_rows()
    expect withdraw(bo, stanza, 3, 1).status() == 204
    expect refusal_of(withdraw(ann, stanza, 3, 1)) == (403, "not_poet")
    expect withdrawn != saved and stored_rows() == withdrawn
  })
}

test "a withdrawn variant keeps its place, and its words are no longer shown" with scenarios {
  with_server(() => {
    Gathering { ann, bo, stanza, .. } = gather_with_slip()
    before = ann.get("{stanza}/lines")
    slip = before.json_at("lines.2.variants.0")
    for _ in 0..2 {
      expect withdraw(bo, stanza, 3, 1).status() == 204
      after = ann.get("{stanza}/lines")
      expect after.body == before.body.replace(slip, `{"number":1,"withdrawn":true}`)
      expect after.int_at("lines.2.variants.1.rewrites") == 1 and not after.contains("sevdiğin")
    }
  })
}

test "the fits leave out a withdrawn variant, whose number is never used again" with scenarios {
  with_server(() => {
    Gathering { ann, bo, circle, poem, stanza, .. } = gather_with_slip()
    cursor = bo.get("{stanza}/fits?limit=1").text_at("next")
    _ = withdraw(bo, stanza, 3, 1)
    for query in ["", "?from=1,1,1,1", "?limit=1"] {
      expect bo.get("{stanza}/fits{query}").body == `{"fits":[[1,1,2,1]],"next":null}`
    }

    (cem, _) = admit(ann, circle, "cem")
    rewrite = write_line(cem, stanza, 3, "Sen gelince a canım", rewrites: 1)
    expect rewrite.status() == 201 and rewrite.int_at("number") == 3
    expect fits_of(bo, stanza) == "[[1,1,2,1],[1,1,3,1]]"

    expect withdraw(bo, stanza, 4, 1).status() == 204 and fits_of(bo, stanza) == "[]"
    expect write_line(bo, stanza, 4, "Dertlerimiz kül olsun").int_at("number") == 2
    expect fits_of(bo, stanza) == "[[1,1,2,2],[1,1,3,2]]"
    expect page_through(bo, stanza, 1, cursor) == [[1, 1, 2, 2], [1, 1, 3, 2]]

    lines = bo.get("{stanza}/lines").body
    kill()
    start([])
    expect bo.get("{stanza}/lines").body == lines and fits_of(bo, stanza) == "[[1,1,2,2],[1,1,3,2]]"
    expect keep(ann, stanza, "1,1,2,2").status() == 200 and is_sound(ann, poem)
  })
}

test "a repeated write gets its first reply, and doesn't bring back what was withdrawn"
    with scenarios {
  with_server(() => {
    Gathering { bo, stanza, .. } = gather()
    keyed = bo.with_header("idempotency-key", "k")
    first = write_line(keyed, stanza, 1, "gül")
    _ = withdraw(bo, stanza, 1, 1)
    again = write_line(keyed, stanza, 1, "gül")
    expect again.status() == 201 and again.body == first.body
    expect bo.get("{stanza}/lines").json_at("lines.0.variants") == `[{"number":1,"withdrawn":true}]`
  })
}

test "a poet at their quota may withdraw a variant, which still counts" with scenarios {
  with_server(() => {
    Gathering { ann, bo, stanza, .. } = gather()
    for _ in 0..50 { _ = write_line(bo, stanza, 1, "gül") }
    expect withdraw(bo, stanza, 1, 50).status() == 204
    expect write_line(bo, stanza, 1, "kül").status() == 409
    expect write_line(ann, stanza, 1, "kül").int_at("number") == 51
  })
}

test "a poet who has left can't withdraw a variant until they're back" with scenarios {
  with_server(() => {
    Gathering { ann, bo, circle, bo_seat, stanza, .. } = gather_with_slip()
    _ = bo.delete(bo_seat)
    expect withdraw(bo, stanza, 3, 1).status() == 404
    _ = ann.post("{circle}/members", named("bo"))
    expect withdraw(bo, stanza, 3, 1).status() == 204
  })
}

test "a withdrawn variant can't be tried or kept" with scenarios {
  with_server(() => {
    Gathering { ann, bo, poem, stanza, .. } = gather_with_slip()
    _ = withdraw(bo, stanza, 3, 1)
    for (variants, code) in [
      ("1,1,1,1", "withdrawn_variant"),
      ("1,1,1,9", "unknown_variant"),
      ("9,1,1,1", "unknown_variant"),
    ] {
      expect refusal_of(bo.get("{stanza}/trial?variants={variants}")) == (422, code)
      expect refusal_of(keep(ann, stanza, variants)) == (422, code)
    }

    expect bo.get(poem).json_at("stanzas.0.reading") == "null"
    expect bo.get("{stanza}/trial?variants=1,1,2,1").json_at("sound") == "true"
  })
}

test "a kept variant can't be withdrawn until the host keeps another" with scenarios {
  with_server(() => {
    Gathering { ann, bo, poem, stanza, .. } = gather_with_slip()
    _ = keep(ann, stanza, "1,1,1,1")
    saved = stored_rows()
    for line in 1..=4 {
      expect refusal_of(withdraw(bo, stanza, line, 1)) == (409, "in_reading")
      expect refusal_of(withdraw(ann, stanza, line, 1)) == (403, "not_poet")
    }

    expect stored_rows() == saved

    // The other lines still keep a variant with that number.
    kept = keep(ann, stanza, "1,1,2,1")
    expect withdraw(bo, stanza, 3, 1).status() == 204
    expect refusal_of(keep(ann, stanza, "1,1,1,1")) == (422, "withdrawn_variant")
    expect bo.get(poem).json_at("stanzas.0.reading") == kept.body
  })
}

// Creates one circle. The tests below find each route by themselves.
fn set_up_customer(name: Str) -> Customer {
  host = sign_up(name)
  circle = found_circle(host, "{name} circle")
  (poet, _) = admit(host, circle, "{name}-poet")
  (spare, spare_seat) = admit(host, circle, "{name}-spare")
  poem = start_poem(host, circle, title: "{name} poem")
  (stanza, drafts) = ("{poem}/stanzas/1", "{poem}/stanzas/2")
  _ = host.post("{poem}/stanzas", `{"pattern":"abab"}`)

  // Every line numbers its variants from 1, and the access test would take a number that both
  // circles have for a leak. So it's given a rewrite to copy on a line that has more variants than
  // any in the stanza that's kept.
  for _ in 0..4 { _ = write_line(poet, drafts, 1, "{name} draft") }
  _ = write_line(host, drafts, 1, "{name} rewrite", rewrites: 1)
  for line in 1..=4 { _ = write_line(poet, stanza, line, "{name} line") }
  write_rivals(poet, stanza)
  _ = poet.get("{stanza}/fits?from=1,1,1,1")
  _ = poet.get("{stanza}/trial?variants=1,1,1,1")
  _ = keep(host, stanza, "1,1,1,1")
  _ = withdraw(poet, stanza, 1, 2)
  Customer {
    people: [host, poet, log_in(name)],
    leavers: [(spare, host.new_request("DELETE", spare_seat, ""))],
    refused: [
      (poet, "POST /circles/:circle/members"),
      (poet, "POST /circles/:circle/poems"),
      (poet, "POST /circles/:circle/poems/:poem/stanzas"),
      (poet, "PUT /circles/:circle/poems/:poem/stanzas/:stanza/reading"),
    ],
  }
}

test "each route keeps circles apart" with scenarios {
  set_time_limit(5m)

  access_test.run(with_server, set_up_customer, [
    // A poet may be in several circles, so a host may name any account.
    :shared_input("POST /circles/:circle/members", "name"),
  ])
}

// This fails if a generated request breaks a rule in state.stet, causes a panic or gets a 500.
test "no sequence of requests breaks a rule" (seed: request_search.Seed) with scenarios {
  request_search.run(with_server, seed, set_up_customer)
}

// `two_worlds` repeats its thousands of reads for each write that it makes up, which takes minutes.
// So the scene below sends the writes of a circle itself, and leaves out those of accounts.
const write_routes = [
  "POST /join",
  "POST /login",
  "POST /logout",
  "POST /circles",
  "POST /circles/:circle/members",
  "DELETE /circles/:circle/members/:member",
  "POST /circles/:circle/poems",
  "POST /circles/:circle/poems/:poem/stanzas",
  "POST /circles/:circle/poems/:poem/stanzas/:stanza/lines/:line/variants",
  "DELETE /circles/:circle/poems/:poem/stanzas/:stanza/lines/:line/variants/:number",
  "PUT /circles/:circle/poems/:poem/stanzas/:stanza/reading",
]

// Every reply to Bo has to be the same whether or not Ann goes on writing. The scene has few words,
// since each is tried in every input.
test "a poet who has left can't tell what we wrote afterward" with scenarios {
  set_time_limit(5m)
  two_worlds.run(with_server, worlds => {
    ann = sign_up("ann")
    circle = found_circle(ann, "gül")
    (bo, bo_seat) = admit(ann, circle, "bo")
    poem = start_poem(ann, circle, title: "gül")
    _ = ann.delete(bo_seat)
    secret = worlds.secretly(owner: ann, outsiders: [bo], () => {
      for line in 1..=4 { _ = write_line(ann, "{poem}/stanzas/1", line, "gül") }
      _ = write_line(ann, "{poem}/stanzas/1", 1, "gül")
      _ = withdraw(ann, "{poem}/stanzas/1", 1, 2)
      _ = ann.post("{poem}/stanzas", `{"pattern":"aaxa"}`)
      _ = start_poem(ann, circle, title: "gül")
      keep(ann, "{poem}/stanzas/1", "1,1,1,1")
    })

    // He tries her poem, her poem in a circle of his, and then a poem of his own.
    his_circle = found_circle(bo, "gül")
    his_poem = start_poem(bo, his_circle, title: "gül")
    for path in [poem, poem.replace(circle, his_circle), his_poem] {
      for stanza in ["{path}/stanzas/1", "{path}/stanzas/2"] {
        _ = write_line(bo, stanza, 1, "gül", rewrites: 1)
        for line in 1..=4 { _ = write_line(bo, stanza, line, "gül") }
        _ = bo.get("{stanza}/trial?variants=1,1,1,1")
        _ = keep(bo, stanza, "1,1,1,1")
        for number in 1..=2 { _ = withdraw(bo, stanza, 1, number) }
      }

      _ = bo.post("{path}/stanzas", `{"pattern":"aaxa"}`)
    }

    expect secret.status() == 200 and bo.get(his_poem).json_at("stanzas.0.reading.sound") == "false"
    expect bo.post("{circle}/poems", `{"title":"gül","meter":[4,3],"patterns":["aaxa"]}`).status()
      == 404
    expect bo.post("{circle}/members", named("bo")).status() == 404
    expect bo.delete(bo_seat).status() == 404
  }, except: write_routes)
}
