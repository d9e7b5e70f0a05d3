// Starting poems, adding stanzas to them, and listing them.
import json
import server/scenarios
import ../main { with_server }
import ./helpers { admit, found_circle, sign_up, start_poem }

test "the host starts a poem and adds stanzas, each with its own pattern" with scenarios {
  with_server(() => {
    ann = sign_up("ann")
    circle = found_circle(ann)
    (bo, _) = admit(ann, circle, "bo")
    body = `{"title":"Koşma","meter":[6,5],"patterns":["abab","cccb"],"strength":"half"}`
    expect bo.post("{circle}/poems", body).status() == 403
    poem = "{circle}/poems/{ann.post("{circle}/poems", body).text_at("id")}"
    expect bo.post("{poem}/stanzas", `{"pattern":"dddb"}`).status() == 403
    expect ann.post("{poem}/stanzas", `{"pattern":"dddb"}`).int_at("number") == 3
    expect ann.post("{circle}/poems/other/stanzas", `{"pattern":"dddb"}`).status() == 404

    shown = bo.get(poem)
    expect shown.json_at("meter") == "[6,5]" and shown.text_at("strength") == "half"
    expect [0, 1, 2].map(i => shown.text_at("stanzas.{i}.pattern")) == ["abab", "cccb", "dddb"]
    expect bo.get("{circle}/poems").text_at("poems.0.title") == "Koşma"
  })
}

test "a poem needs a form that makes sense" with scenarios {
  with_server(() => {
    ann = sign_up("ann")
    circle = found_circle(ann)
    for (body, field) in [
      (`{"title":"a","meter":[],"patterns":["abab"]}`, "meter"),
      (`{"title":"a","meter":[4,0],"patterns":["abab"]}`, "meter[1]"),
      (`{"title":"a","meter":[7],"patterns":[]}`, "patterns"),
      (`{"title":"a","meter":[7],"patterns":["aba"]}`, "patterns[0]"),
      (`{"title":"a","meter":[7],"patterns":["abab"],"strength":"any"}`, "strength"),
    ] {
      refusal = ann.post("{circle}/poems", body)
      expect refusal.status() == 400 and refusal.text_at("field") == field
    }
  })
}

test "a pattern with any other mark is refused, in a poem or an added stanza" with scenarios {
  with_server(() => {
    ann = sign_up("ann")
    circle = found_circle(ann)
    poem = start_poem(ann, circle)
    for (pattern, status) in [
      ("abaX", 400),
      ("aba0", 400),
      ("abaİ", 400),
      ("aB1", 400),
      ("aZ19", 201),
    ] {
      new = json.object().put("title", "a").put("meter", [7]).put("patterns", [pattern]).finish()
      expect ann.post("{circle}/poems", new).status() == status
      added = json.object().put("pattern", pattern).finish()
      expect ann.post("{poem}/stanzas", added).status() == status
    }
  })
}

test "an unreadable cursor gives the first page of circles or poems" with scenarios {
  with_server(() => {
    ann = sign_up("ann")
    circle = found_circle(ann)
    _ = found_circle(ann)
    for title in ["a", "b"] { _ = start_poem(ann, circle, title: title) }
    for list in ["/circles", "{circle}/poems"] {
      expect ann.get("{list}?limit=1&from=zzz!").body == ann.get("{list}?limit=1").body
    }
  })
}
