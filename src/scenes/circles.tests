// Founding circles, listing them, and admitting and dismissing their members.
import server/scenarios { anonymous, kill, Reply, start, TestClient }
import ../main { with_server }
import ./helpers { admit, found_circle, gather, Gathering, named, refusal_of, sign_up, write_line }

test "a circle is founded once for each idempotency key, even across a crash" with scenarios {
  with_server(() => {
    ann = sign_up("ann").with_header("idempotency-key", "k")
    first = ann.post("/circles", named("Âşıklar"))
    expect first.status() == 201 and first.text_at("name") == "Âşıklar"

    kill()
    start([])
    expect ann.post("/circles", named("Âşıklar")).text_at("id") == first.text_at("id")
  })
}

test "a circle needs a signed-in founder, and a name of one line" with scenarios {
  with_server(() => {
    expect anonymous().post("/circles", named("Âşıklar")).status() == 401
    ann = sign_up("ann")
    for name in ["", " \u{a0}", "a\nb", "a\u{2028}b", "ş".repeat(201)] {
      expect ann.post("/circles", named(name)).status() == 400
    }

    expect ann.post("/circles", named("ş".repeat(200))).status() == 201
  })
}

test "circles are listed a page at a time" with scenarios {
  with_server(() => {
    ann = sign_up("ann")
    for name in ["a", "b", "c"] { _ = found_circle(ann, name) }
    first = ann.get("/circles?limit=2")
    second = ann.get("/circles?limit=2&from={first.text_at("next")}")
    expect first.int_at("circles.size") == 2 and second.int_at("circles.size") == 1
    expect second.json_at("next") == "null"
  })
}

test "the host admits members by name, and they can then see the circle" with scenarios {
  with_server(() => {
    (ann, dotless, dotted) = (sign_up("ann"), sign_up("ılgın"), sign_up("ilgın"))
    circle = found_circle(ann)
    expect ann.post("{circle}/members", named("Ilgın")).text_at("name") == "ılgın"
    expect ann.post("{circle}/members", named("ılgın")).status() == 409
    expect ann.post("{circle}/members", named("nobody")).status() == 422
    expect dotless.post("{circle}/members", named("ilgın")).status() == 403

    expect dotless.get(circle).int_at("members.size") == 2
    expect dotless.get("/circles").text_at("circles.0.name") == "Âşıklar"
    expect dotted.get(circle).status() == 404
    expect dotted.get("/circles").int_at("circles.size") == 0
  })
}

test "a member may leave or be dismissed, but the host stays" with scenarios {
  with_server(() => {
    ann = sign_up("ann")
    circle = found_circle(ann)
    (bo, bo_seat) = admit(ann, circle, "bo")
    (can, can_seat) = admit(ann, circle, "can")
    expect bo.delete(can_seat).status() == 403
    expect bo.delete(bo_seat).status() == 204 and bo.get(circle).status() == 404
    expect ann.delete(can_seat).status() == 204 and can.get(circle).status() == 404
    expect ann.delete(can_seat).status() == 404
    expect ann.delete("{circle}/members/{ann.get(circle).text_at("host")}").status() == 409
  })
}

test "each refusal of a change to a circle has its own code" with scenarios {
  with_server(() => {
    Gathering { ann, bo, circle, .. } = gather()
    new_poem = `{"title":"a","meter":[4,3],"patterns":["aaxx"]}`
    expect refusal_of(bo.post("{circle}/poems", new_poem)) == (403, "not_host")
    expect refusal_of(ann.post("{circle}/members", named("bo"))) == (409, "already_member")
    expect refusal_of(ann.post("{circle}/members", named("yok"))) == (422, "unknown_name")
    own_seat = "{circle}/members/{ann.get(circle).text_at("host")}"
    expect refusal_of(ann.delete(own_seat)) == (409, "is_host")
  })
}

test "a member is looked up by any name of one line" with scenarios {
  with_server(() => {
    Gathering { ann, circle, .. } = gather()
    for (name, status) in [
      (" ", 400),
      ("a\nb", 400),
      ("ş".repeat(201), 400),
      ("ş".repeat(200), 422),
    ] {
      expect ann.post("{circle}/members", named(name)).status() == status
    }
  })
}

fn read_and_write(poet: TestClient, stanza: Str) -> List<Reply> {
  [
    poet.get("{stanza}/fits"),
    poet.get("{stanza}/fits?from=x"),
    poet.get("{stanza}/trial?variants=1"),
    write_line(poet, stanza, 1, ""),
  ]
}

test "an outsider gets the same replies as for a circle that doesn't exist" with scenarios {
  with_server(() => {
    Gathering { circle, stanza, .. } = gather()
    duru = sign_up("duru")
    replies = read_and_write(duru, stanza)
    expect replies.map(reply => reply.status()) == [404, 400, 400, 400]
    for i, reply in read_and_write(duru, stanza.replace(circle, "/circles/yok")) {
      expect reply.status() == replies[i].status() and reply.body == replies[i].body
    }
  })
}
