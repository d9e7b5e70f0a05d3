// Starting poems, adding stanzas to them, and listing them.
import json
import server/scenarios
import ../main { with_server }
import ./helpers { admit, found_circle, gather, Gathering, sign_up, start_poem }

test "the host starts a poem and adds stanzas, each with its own pattern" with scenarios {
  with_server(() => {
    ann = sign_up("ann")
    circle = found_circle(ann)
    (bo, _) = admit(ann, circle, "bo")
    body = `{"title":"Koşma","meter":[6,5],"patterns":["abab","cccb"],"strength":"half"}`
    expect bo.post("{circle}/poems", body).status() == 403
    poem = "{circle}/poems/{ann.post("{circle}/poems", body).text_at("id")}"
    expect bo.post("{poem}/stanzas", `{"pattern":"dddb"}`).status() == 403
    expect ann.post("{poem}/stanzas", `{"pattern":"dddb"}`).int_at("number") == 3
    expect ann.post("{circle}/poems/other/stanzas", `{"pattern":"dddb"}`).status() == 404

    shown = bo.get(poem)
    expect shown.json_at("meter") == "[6,5]" and shown.text_at("strength") == "half"
    expect [0, 1, 2].map(i => shown.text_at("stanzas.{i}.pattern")) == ["abab", "cccb", "dddb"]
    expect bo.get("{circle}/poems").text_at("poems.0.title") == "Koşma"
  })
}

test "a poem needs a form that makes sense" with scenarios {
  with_server(() => {
    ann = sign_up("ann")
    circle = found_circle(ann)
    for (body, field) in [
      (`{"title":"a","meter":[],"patterns":["abab"]}`, "meter"),
      (`{"title":"a","meter":[4,0],"patterns":["abab"]}`, "meter[1]"),
      (`{"title":"a","meter":[7],"patterns":[]}`, "patterns"),
      (`{"title":"a","meter":[7],"patterns":["aba"]}`, "patterns[0]"),
      (`{"title":"a","meter":[7],"patterns":["abab"],"strength":"any"}`, "strength"),
    ] {
      refusal = ann.post("{circle}/poems", body)
      expect refusal.status() == 400 and refusal.text_at("field") == field
    }
  })
}

test "a pattern with any other mark is refused, in a poem or an added stanza" with scenarios {
  with_server(() => {
    ann = sign_up("ann")
    circle = found_circle(ann)
    poem = start_poem(ann, circle)
    for (pattern, status) in [
      ("abaX", 400),
      ("aba0", 400),
      ("abaİ", 400),
      ("aB1", 400),
      ("aZ19", 201),
    ] {
      new = json.object().put("title", "a").put("meter", [7]).put("patterns", [pattern]).finish()
      expect ann.post("{circle}/poems", new).status() == status
      added = json.object().put("pattern", pattern).finish()
      expect ann.post("{poem}/stanzas", added).status() == status
    }
  })
}

test "a poem has at most 100 patterns, and its meter 16 parts of 32" with scenarios {
  with_server(() => {
    Gathering { ann, circle, .. } = gather()
    cases: List<(List<Int>, Size, Text?)> = [
      (List.filled(16, 32), 100, none),
      (List.filled(17, 1), 1, "meter"),
      ([33], 1, "meter[0]"),
      ([4, 3], 101, "patterns"),
    ]

    for (parts, stanzas, bad_field) in cases {
      patterns = List.filled<Text>(stanzas, "aaxx")
      body = json.object().put("title", "a").put("meter", parts).put("patterns", patterns)
      reply = ann.post("{circle}/poems", body.finish())
      match bad_field {
        some(field) => expect reply.status() == 400 and reply.text_at("field") == field
        none => expect reply.status() == 201
      }
    }
  })
}

test "a title or a circle's name may be just a zero-width space" with scenarios {
  with_server(() => {
    ann = sign_up("ann")
    circle = found_circle(ann, "\u{200b}")
    poem = start_poem(ann, circle, title: "\u{200b}")
    expect ann.get(circle).text_at("name") == "\u{200b}"
    expect ann.get(poem).text_at("title") == "\u{200b}"
  })
}

test "poems are listed a page at a time" with scenarios {
  with_server(() => {
    ann = sign_up("ann")
    circle = found_circle(ann)
    for title in ["a", "b", "c"] { _ = start_poem(ann, circle, title: title) }
    first = ann.get("{circle}/poems?limit=2")
    second = ann.get("{circle}/poems?limit=2&from={first.text_at("next")}")
    expect first.int_at("poems.size") == 2 and second.int_at("poems.size") == 1
    titles = [0, 1].map(i => first.text_at("poems.{i}.title")) + [second.text_at("poems.0.title")]
    expect titles.sorted() == ["a", "b", "c"] and second.json_at("next") == "null"
  })
}

test "an unreadable cursor gives the first page of circles or poems" with scenarios {
  with_server(() => {
    ann = sign_up("ann")
    circle = found_circle(ann)
    _ = found_circle(ann)
    for title in ["a", "b"] { _ = start_poem(ann, circle, title: title) }
    for list in ["/circles", "{circle}/poems"] {
      expect ann.get("{list}?limit=1&from=zzz!").body == ann.get("{list}?limit=1").body
      expect ann.get("{list}?from=&from=").status() == 400
    }
  })
}
