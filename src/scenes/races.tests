// Requests that come at the same time, and some that meet a crash or a bad disk too. Those for the
// join code are in joining.tests.
import json
import tasks
import server/scenarios { power_loss, start }
import ../main { with_server }
import ./helpers {
  found_circle, gather, Gathering, keep, refusal_of, sign_up, start_poem, withdraw, write_line,
  write_lines, write_rivals,
}

test "stanzas that are added at the same time are numbered with no hole" with scenarios {
  with_server(() => {
    ann = sign_up("ann")
    poem = start_poem(ann, found_circle(ann))
    patterns = ["abab", "abba", "aabb"]
    replies = simulate(only: [], () => tasks.map_index(3, i => {
      ann.post("{poem}/stanzas", json.object().put("pattern", patterns[i]).finish())
    }))

    expect replies.map(reply => reply.int_at("number")).sorted() == [2, 3, 4]
    shown = ann.get(poem)
    for i, reply in replies {
      expect shown.text_at("stanzas.{reply.int_at("number") - 1}.pattern") == patterns[i]
    }
  })
}

test "rewrites made at the same time all become variants, beside the original" with scenarios {
  with_server(() => {
    Gathering { ann, bo, stanza, .. } = gather()
    _ = write_line(ann, stanza, 1, "gül")
    replies = simulate(only: [], () => tasks.map_index(3, i => {
      write_line([ann, bo, bo][i], stanza, 1, ["kül", "tül", "bülbül"][i], rewrites: 1)
    }))

    lines = ann.get("{stanza}/lines")
    expect replies.map(reply => reply.int_at("number")).sorted() == [2, 3, 4]
    expect lines.text_at("lines.0.variants.0.text") == "gül"
    for reply in replies {
      expect lines.json_at("lines.0.variants.{reply.int_at("number") - 1}") == reply.body
    }
  })
}

test "a line that races its poet's dismissal is kept just if it was acknowledged" with scenarios {
  with_server(() => {
    Gathering { ann, bo, bo_seat, stanza, .. } = gather()
    (written, dismissed) = simulate(
      only: [],
      () => tasks.all(() => write_line(bo, stanza, 1, "gül"), () => ann.delete(bo_seat)),
    )

    saved = ann.get("{stanza}/lines").json_at("lines.0.variants")
    expect dismissed.status() == 204
    if written.status() == 201 {
      expect saved == "[{written.body}]"
    } else {
      expect written.status() == 404 and saved == "[]"
    }
  })
}

// Each run has a different fault inside `simulate`, such as a crash, a power loss or a full disk.
test "whatever fails, an acknowledged line is kept and a retry doesn't save it twice"
    with scenarios {
  set_time_limit(120s)
  with_server(() => {
    Gathering { bo, stanza, .. } = gather()
    keyed = [0, 1, 2].map(i => bo.with_header("idempotency-key", "key-{i}"))
    replies = simulate(() => tasks.map_index(3, i => write_line(keyed[i], stanza, 1, "gül {i}")))

    saved = bo.get("{stanza}/lines")
    for reply in replies {
      if reply.end is :status(201) { expect saved.contains(reply.body) }
    }

    for i in 0..3 {
      expect write_line(keyed[i], stanza, 1, "gül {i}").status() == 201
    }

    expect bo.get("{stanza}/lines").int_at("lines.0.variants.size") == 3
  })
}

test "a kept reading outlasts a rewrite made at the same time, and a power loss" with scenarios {
  with_server(() => {
    Gathering { ann, bo, poem, stanza, .. } = gather()
    write_rivals(bo, stanza)
    (kept, rewrite) = simulate(
      only: [],
      () => tasks.all(
        () => keep(ann, stanza, "1,1,2,1"),
        () => write_line(bo, stanza, 1, "Bahçelerde su olsun", rewrites: 1),
      ),
    )

    power_loss()
    start([])
    expect kept.text_at("lines.0.text") == "Bahçelerde gül olsun"
    expect bo.get(poem).json_at("stanzas.0.reading") == kept.body
    expect bo.get("{stanza}/lines").json_at("lines.0.variants.2") == rewrite.body
  })
}

// The set-up is short, so that many orders of the three writes are tried.
test "a kept reading is as the host chose it, whenever her own rewrites land" with scenarios {
  with_server(() => {
    ann = sign_up("ann")
    poem = start_poem(ann, found_circle(ann))
    stanza = "{poem}/stanzas/1"
    originals = [1, 2, 3, 4].map(line => write_line(ann, stanza, line, "gül").body)
    replies = simulate(only: [], () => tasks.map_index(3, line => {
      if line == 0 { keep(ann, stanza, "1,1,1,1") } else { write_line(ann, stanza, line, "kül", 1) }
    }))

    expect replies.map(reply => reply.status()) == [200, 201, 201]
    expect replies[0].json_at("lines") == "[{originals.join(",")}]"
    expect ann.get(poem).json_at("stanzas.0.reading") == replies[0].body
  })
}

test "a choice that races the variant it names is kept whole or refused" with scenarios {
  with_server(() => {
    ann = sign_up("ann")
    poem = start_poem(ann, found_circle(ann))
    stanza = "{poem}/stanzas/1"
    for line in 1..=3 { _ = write_line(ann, stanza, line, "gül") }
    (kept, written) = simulate(
      only: [],
      () => tasks.all(() => keep(ann, stanza, "1,1,1,1"), () => write_line(ann, stanza, 4, "kül")),
    )

    shown = ann.get(poem).json_at("stanzas.0.reading")
    expect written.status() == 201
    if kept.status() == 200 {
      expect shown == kept.body and kept.json_at("lines.3") == written.body
    } else {
      expect kept.status() == 422 and shown == "null"
    }
  })
}

test "two readings that clash never make a sound poem, though they're kept at once" with scenarios {
  with_server(() => {
    ann = sign_up("ann")
    poem = start_poem(ann, found_circle(ann), [1], ["xxxB", "xxxB"])
    write_lines(ann, "{poem}/stanzas/1", ["su", "su", "su", "gül"])
    write_lines(ann, "{poem}/stanzas/2", ["su", "su", "su", "dağ"])
    replies = simulate(only: [], () => tasks.map_index(3, i => {
      if i == 0 { ann.get(poem) } else { keep(ann, "{poem}/stanzas/{i}", "1,1,1,1") }
    }))

    expect replies.map(reply => reply.status()) == [200, 200, 200]
    expect replies[0].json_at("sound") == "false" and replies[1].json_at("sound") == "true"
    expect replies[2].json_at("sound") == "{replies[2].json_at("lines.3.tie") == "null"}"
    shown = ann.get(poem)
    expect shown.json_at("stanzas.0.reading") == replies[1].body
    expect shown.json_at("stanzas.1.reading.sound") == "false" and shown.json_at("sound") == "false"
  })
}

test "a variant that's kept and withdrawn at once ends up as just one of those" with scenarios {
  with_server(() => {
    ann = sign_up("ann")
    poem = start_poem(ann, found_circle(ann))
    stanza = "{poem}/stanzas/1"
    write_lines(ann, stanza, ["su", "su", "su", "gül"])
    (kept, withdrawn) = simulate(
      only: [],
      () => tasks.all(() => keep(ann, stanza, "1,1,1,1"), () => withdraw(ann, stanza, 4, 1)),
    )

    (reading, lines) = (ann.get(poem).json_at("stanzas.0.reading"), ann.get("{stanza}/lines"))
    if kept.status() == 200 {
      expect refusal_of(withdrawn) == (409, "in_reading")
      expect reading == kept.body and lines.contains("gül")
    } else {
      expect refusal_of(kept) == (422, "withdrawn_variant") and withdrawn.status() == 204
      expect reading == "null" and not lines.contains("gül")
    }
  })
}

test "whatever fails, an acknowledged withdrawal stays, and spares a rewrite that races it"
    with scenarios {
  set_time_limit(120s)
  with_server(() => {
    ann = sign_up("ann")
    stanza = "{start_poem(ann, found_circle(ann))}/stanzas/1"
    slip = write_line(ann, stanza, 1, "gül").body
    keyed = ann.with_header("idempotency-key", "k")
    (withdrawn, written) = simulate(
      () => tasks.all(
        () => withdraw(ann, stanza, 1, 1),
        () => write_line(keyed, stanza, 1, "kül", rewrites: 1),
      )
    )

    gone = `{"number":1,"withdrawn":true}`
    first = ann.get("{stanza}/lines").json_at("lines.0.variants.0")
    expect first == gone or (first == slip and withdrawn.end is not :status(204))

    expect withdraw(ann, stanza, 1, 1).status() == 204
    rewrite = write_line(keyed, stanza, 1, "kül", rewrites: 1)
    if written.end is :status(201) { expect rewrite.body == written.body }
    expect ann.get("{stanza}/lines").json_at("lines.0.variants") == "[{gone},{rewrite.body}]"
  })
}
