// Signing up, logging in and the names of accounts.
import json
import server/scenarios { anonymous }
import ../main { with_server }
import ./helpers { found_circle, log_in, login, named, refusal_of, sign_up }

test "dotted and dotless I tell two accounts apart, and case doesn't" with scenarios {
  with_server(() => {
    dotless = anonymous().post("/join", login("Ilgın"))
    dotted = anonymous().post("/join", login("ilgın"))
    expect dotless.status() == 201 and dotted.status() == 201
    expect anonymous().post("/login", login("ILGIN")).text_at("id") == dotless.text_at("id")
    expect anonymous().post("/login", login("İLGIN")).text_at("id") == dotted.text_at("id")
    expect anonymous().post("/login", login("ilgin")).status() == 401
    expect anonymous().post("/join", login("ılgın")).status() == 409
  })
}

test "an email address isn't a name, since no host could add it" with scenarios {
  with_server(() => {
    refusal = anonymous().post("/join", login("ann@example.com"))
    expect refusal_of(refusal) == (400, "bad_name")
  })
}

test "nobody can sign up with a name that would admit someone else" with scenarios {
  with_server(() => {
    _ = sign_up("ilker")

    // Its lower case has a second dot, which is dropped when a host types that.
    refusal = anonymous().post("/join", login("İ\u{307}lker"))
    expect refusal_of(refusal) == (400, "bad_name")
  })
}

test "the name that a poet is shown by leads back to their own account" with scenarios {
  with_server(() => {
    ann = sign_up("ann")
    circle = found_circle(ann)
    letter = each("I", "İ", "ı", "i", "Î", "S")
    marks = ["", "\u{307}", "\u{302}", "\u{323}", "\u{327}"]
    for i, first in marks {
      for j, second in marks {
        joined = anonymous().post("/join", login("{letter}{first}{second}z{i}{j}"))

        // Only a name with two dots on a letter may be refused.
        dots = [letter == "İ", first == "\u{307}", second == "\u{307}"].count(has_dot => has_dot)
        if dots >= 2 and joined.status() == 400 { continue }

        (id, shown) = (joined.text_at("id"), joined.text_at("name"))
        expect anonymous().post("/login", login(shown)).text_at("id") == id
        expect ann.post("{circle}/members", named(shown)).text_at("id") == id
      }
    }
  })
}

test "a password needs 8 characters" with scenarios {
  with_server(() => {
    for (password, status) in [("şğüçöıâ", 400), ("şğüçöıâî", 201)] {
      body = json.object().put("name", "bo").put("password", password).finish()
      expect anonymous().post("/join", body).status() == status
    }
  })
}

test "logging out ends just that session, and the health check needs none" with scenarios {
  with_server(() => {
    (first, second) = (sign_up("bo"), log_in("bo"))
    expect second.post("/logout", "").status() == 204
    expect second.get("/circles").status() == 401 and first.get("/circles").status() == 200
    expect anonymous().get("/healthz").status() == 200
  })
}
