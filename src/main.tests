// A scene is a test that runs the real server on a simulated network, disk and clock. This file
// starts the server for them, and has those that try every route. The rest are in scenes/, by
// subject.
import server/access_test { Customer }
import server/request_search
import server/scenarios
import server/two_worlds
import ./scenes/helpers {
  admit, found_circle, keep, log_in, named, sign_up, start_poem, withdraw, write_line, write_rivals,
}

pub fn with_server(scene: fn()) { scenarios.run(main, scene) }

pub fn with_settings(settings: [Str], scene: fn()) {
  scenarios.run(main, settings: settings, scene)
}

// The scene starts the server itself.
pub fn with_stopped_server(scene: fn()) { scenarios.run(main, autostart: false, scene) }

// Creates one circle. The tests below find each route by themselves.
fn set_up_customer(name: Str) -> Customer {
  host = sign_up(name)
  circle = found_circle(host, "{name} circle")
  (poet, _) = admit(host, circle, "{name}-poet")
  (spare, spare_seat) = admit(host, circle, "{name}-spare")
  poem = start_poem(host, circle, title: "{name} poem")
  (stanza, drafts) = ("{poem}/stanzas/1", "{poem}/stanzas/2")
  _ = host.post("{poem}/stanzas", `{"pattern":"abab"}`)

  // Every line numbers its variants from 1, and the access test would take a number that both
  // circles have for a leak. So it's given a rewrite to copy on a line that has more variants than
  // any in the stanza that's kept.
  for _ in 0..4 { _ = write_line(poet, drafts, 1, "{name} draft") }
  _ = write_line(host, drafts, 1, "{name} rewrite", rewrites: 1)
  for line in 1..=4 { _ = write_line(poet, stanza, line, "{name} line") }
  write_rivals(poet, stanza)
  _ = poet.get("{stanza}/fits?from=1,1,1,1")
  _ = poet.get("{stanza}/trial?variants=1,1,1,1")
  _ = keep(host, stanza, "1,1,1,1")
  _ = withdraw(poet, stanza, 1, 2)
  Customer {
    people: [host, poet, log_in(name)],
    leavers: [(spare, host.new_request("DELETE", spare_seat, ""))],
    refused: [
      (poet, "POST /circles/:circle/members"),
      (poet, "POST /circles/:circle/poems"),
      (poet, "POST /circles/:circle/poems/:poem/stanzas"),
      (poet, "PUT /circles/:circle/poems/:poem/stanzas/:stanza/reading"),
    ],
  }
}

test "each route keeps circles apart" with scenarios {
  set_time_limit(5m)

  access_test.run(with_server, set_up_customer, [
    // A poet may be in several circles, so a host may name any account.
    :shared_input("POST /circles/:circle/members", "name"),
  ])
}

// This fails if a generated request breaks a rule on the data, causes a panic or gets a 500.
test "no sequence of requests breaks a rule" (seed: request_search.Seed) with scenarios {
  request_search.run(with_server, seed, set_up_customer)
}

// `two_worlds` repeats its thousands of reads for each write that it makes up, which takes minutes.
// So the scene below sends the writes of a circle itself, and leaves out those of accounts.
const write_routes = [
  "POST /join",
  "POST /login",
  "POST /logout",
  "POST /circles",
  "POST /circles/:circle/members",
  "DELETE /circles/:circle/members/:member",
  "POST /circles/:circle/poems",
  "POST /circles/:circle/poems/:poem/stanzas",
  "POST /circles/:circle/poems/:poem/stanzas/:stanza/lines/:line/variants",
  "DELETE /circles/:circle/poems/:poem/stanzas/:stanza/lines/:line/variants/:number",
  "PUT /circles/:circle/poems/:poem/stanzas/:stanza/reading",
]

// Every reply to Bo has to be the same whether or not Ann goes on writing. The scene has few words,
// since each is tried in every input.
test "a poet who has left can't tell what we wrote afterward" with scenarios {
  set_time_limit(5m)
  two_worlds.run(with_server, worlds => {
    ann = sign_up("ann")
    circle = found_circle(ann, "gül")
    (bo, bo_seat) = admit(ann, circle, "bo")
    poem = start_poem(ann, circle, title: "gül")
    _ = ann.delete(bo_seat)
    secret = worlds.secretly(owner: ann, outsiders: [bo], () => {
      for line in 1..=4 { _ = write_line(ann, "{poem}/stanzas/1", line, "gül") }
      _ = write_line(ann, "{poem}/stanzas/1", 1, "gül")
      _ = withdraw(ann, "{poem}/stanzas/1", 1, 2)
      _ = ann.post("{poem}/stanzas", `{"pattern":"aaxa"}`)
      _ = start_poem(ann, circle, title: "gül")
      keep(ann, "{poem}/stanzas/1", "1,1,1,1")
    })

    // He tries her poem, her poem in a circle of his, and then a poem of his own.
    his_circle = found_circle(bo, "gül")
    his_poem = start_poem(bo, his_circle, title: "gül")
    for path in [poem, poem.replace(circle, his_circle), his_poem] {
      for stanza in ["{path}/stanzas/1", "{path}/stanzas/2"] {
        _ = write_line(bo, stanza, 1, "gül", rewrites: 1)
        for line in 1..=4 { _ = write_line(bo, stanza, line, "gül") }
        _ = bo.get("{stanza}/trial?variants=1,1,1,1")
        _ = keep(bo, stanza, "1,1,1,1")
        for number in 1..=2 { _ = withdraw(bo, stanza, 1, number) }
      }

      _ = bo.post("{path}/stanzas", `{"pattern":"aaxa"}`)
    }

    expect secret.status() == 200 and bo.get(his_poem).json_at("stanzas.0.reading.sound") == "false"
    expect bo.post("{circle}/poems", `{"title":"gül","meter":[4,3],"patterns":["aaxa"]}`).status()
      == 404
    expect bo.post("{circle}/members", named("bo")).status() == 404
    expect bo.delete(bo_seat).status() == 404
  }, except: write_routes)
}
