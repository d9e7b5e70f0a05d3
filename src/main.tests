// These tests run the real server on a simulated network, disk and clock.
import json
import server/access_test { Customer }
import server/request_search
import server/scenarios { Reply, TestClient, anonymous, as_user, kill, start }

fn with_server(scenario: fn()) { scenarios.run(main, scenario) }

fn login(name: Str) -> Text {
  json.object().put("name", name).put("password", "a long password").finish()
}

fn sign_up(name: Str) -> TestClient {
  as_user(name).with_login(anonymous().post("/join", login(name)))
}

fn log_in(name: Str) -> TestClient {
  as_user(name).with_login(anonymous().post("/login", login(name)))
}

fn named(name: Str) -> Text { json.object().put("name", name).finish() }

test "dotted and dotless I tell two accounts apart, and case doesn't" with scenarios {
  with_server(() => {
    dotless = anonymous().post("/join", login("Ilgın"))
    dotted = anonymous().post("/join", login("ilgın"))
    expect dotless.status() == 201 and dotted.status() == 201
    expect anonymous().post("/login", login("ILGIN")).text_at("id") == dotless.text_at("id")
    expect anonymous().post("/login", login("İLGIN")).text_at("id") == dotted.text_at("id")
    expect anonymous().post("/login", login("ilgin")).status() == 401
    expect anonymous().post("/join", login("ılgın")).status() == 409
  })
}

test "a circle is founded once for each idempotency key, even across a crash" with scenarios {
  with_server(() => {
    ann = sign_up("ann").with_header("idempotency-key", "k")
    first = ann.post("/circles", named("Âşıklar"))
    expect first.status() == 201 and first.text_at("name") == "Âşıklar"

    kill()
    start([])
    expect ann.post("/circles", named("Âşıklar")).text_at("id") == first.text_at("id")
  })
}

test "a circle needs a signed-in founder, and a name of one line" with scenarios {
  with_server(() => {
    expect anonymous().post("/circles", named("Âşıklar")).status() == 401
    ann = sign_up("ann")
    for name in ["", " \u{a0}", "a\nb", "a\u{2028}b", "ş".repeat(201)] {
      expect ann.post("/circles", named(name)).status() == 400
    }

    expect ann.post("/circles", named("ş".repeat(200))).status() == 201
  })
}

// Creates one circle. The tests below find each route by themselves.
fn set_up_customer(name: Str) -> Customer {
  (host, spare) = (sign_up(name), log_in(name))
  Customer { people: [host], leavers: [(spare, spare.new_request("POST", "/logout", ""))] }
}

test "each route keeps circles apart" with scenarios {
  set_time_limit(5m)
  access_test.run(with_server, set_up_customer)
}

// This fails if a generated request breaks a rule in state.stet, causes a panic or gets a 500.
test "no sequence of requests breaks a rule" (seed: request_search.Seed) with scenarios {
  request_search.run(with_server, seed, set_up_customer)
}
