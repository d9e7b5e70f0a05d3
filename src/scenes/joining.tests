// The join code, and an address's tries at it. The races at the end are here with the helpers that
// they need.
import json
import tasks
import unicode
import server/scenarios {
  anonymous, as_user, becomes_true, checkpoint, count_files_containing, count_writes_containing,
  fill_in_path, Reply, run_command, send_sigterm, served_routes, start, start_command, stored_rows,
  wait,
}
import ../main { with_server, with_settings, with_stopped_server }
import ../meter
import ./helpers { log_in, login, refusal_of }

const join_code = "sazlı-sözlü-meclis-1"

const bad_code: (Int, Text) = (403, "bad_code")

fn with_join_code(scene: fn()) { with_settings(["JOIN_CODE={join_code}"], scene) }

// Adds `code`, which is any JSON value, to a login.
fn with_code(body: Str, code: Str) -> Text { "{body.trim_suffix("}")},\"code\":{code}}" }

fn join_with(name: Str, code: Str) -> Reply {
  anonymous().post("/join", with_code(login(name), json.quote(code)))
}

test "while a code is set, only a poet who has it can join" with scenarios {
  with_join_code(() => {
    expect join_with("ayşe", join_code).status() == 201

    refusal = anonymous().post("/join", login("bora"))
    expect refusal_of(refusal) == bad_code
    for name in ["bora", "ayşe"] {
      for code in ["", "sazli-sözlü-meclis-1"] {
        reply = join_with(name, code)
        expect reply.status() == 403 and reply.body == refusal.body
      }
    }

    expect anonymous().post("/login", login("bora")).status() == 401
    taken = join_with("ayşe", join_code)
    expect refusal_of(taken) == (409, "taken")
  })
}

// Returns a JSON value for each text that's one slip away from the code, and for others that a
// careless comparison might let in.
fn near_misses() -> List<Text> {
  chars = join_code.char_list()
  var texts: List<Text> = [unicode.nfd(join_code), "SAZLI-SÖZLÜ-MECLİS-1", join_code.repeat(2)]
  for at in 0..chars.size {
    (before, after) = (meter.spell(chars[..at]), meter.spell(chars[at + 1..]))
    texts.extend([before, after, "{before}x{after}"])
  }

  for extra in [" ", "\n", "\u{0}", "x"] {
    texts.extend(["{extra}{join_code}", "{join_code}{extra}"])
  }

  texts.map(text => json.quote(text)) + ["null", "true", "0", "\{}", "[{json.quote(join_code)}]"]
}

// Each route is tried, so that one that's added later can't be another way in.
test "no request without the exact code makes an account" with scenarios {
  with_join_code(() => {
    expect join_with("ayşe", join_code).status() == 201
    saved = stored_rows()
    bodies = near_misses().map(code => with_code(login("bora"), code))
    for body in bodies + [login("bora"), login("ayşe"), login("a@b"), "", "\{"] {
      expect refusal_of(anonymous().post("/join", body)) == bad_code
      wait(30s)  // for the try to come back
    }

    for (method, pattern) in served_routes() {
      for path in fill_in_path(pattern, ["1"]) { _ = anonymous().call(method, path, login("bora")) }
    }

    form = "name=bora&password=a+long+password"
    for body in [form, "{form}&code=x"] {
      expect refusal_of(anonymous().post("/join", body, :form)) == bad_code
    }

    expect stored_rows() == saved
    expect anonymous().post("/join", "{form}&code={join_code.percent_encode()}", :form).status()
      == 201
  })
}

// `start` can't unset a variable, so a server that has a code is run as a command here.
fn while_code_is(code: Str, steps: fn()) {
  server = start_command("PORT=8090 DATA=data JOIN_CODE={code}")
  expect becomes_true(10s, () => server.stdout().contains("ready"))
  steps()
  server.signal(:term)
  expect server.wait_for_exit(60s) == 0
}

test "changing or dropping the code leaves accounts and sessions alone" with scenarios {
  with_stopped_server(() => {
    var ayse = as_user("ayşe")
    while_code_is(join_code, () => { ayse = ayse.with_login(join_with("ayşe", join_code)) })
    while_code_is("başka-bir-meclis-22", () => {
      expect ayse.get("/circles").status() == 200
      expect log_in("ayşe").get("/circles").status() == 200
      expect refusal_of(join_with("bora", join_code)) == bad_code
      expect join_with("bora", "başka-bir-meclis-22").status() == 201
    })

    start([])
    expect ayse.get("/circles").status() == 200
    expect join_with("can", "x").status() == 201
    expect anonymous().post("/join", login("duru")).status() == 201
  })
}

test "without the setting, even a code that can't be read is ignored" with scenarios {
  with_server(() => {
    for i, code in [`5`, `null`, `{}`, `"\u0000"`] {
      expect anonymous().post("/join", with_code(login("ece{i}"), code)).status() == 201
    }
  })
}

test "without the setting, no count of codes holds anyone off" with scenarios {
  with_server(() => {
    for i in 0..25 { expect join_with("ozan{i}", "guess {i}").status() == 201 }
  })
}

test "a code of under 16 characters stops the server before it opens its data" with scenarios {
  with_stopped_server(() => {
    for code in ["", "x".repeat(15), "ş".repeat(15)] {
      stopped = run_command("PORT=8090 JOIN_CODE={code}")
      expect stopped.exit_code == 2
      expect stopped.stderr.trim() == "error: JOIN_CODE: must have at least 16 characters"
    }

    expect count_files_containing("") == 0
    start(["JOIN_CODE={"ş".repeat(16)}"])
    expect join_with("ayşe", "ş".repeat(16)).status() == 201
  })
}

test "the code is never in a reply, the log or the saved data" with scenarios {
  with_stopped_server(() => {
    since = checkpoint()
    start(["JOIN_CODE={join_code}"])
    keyed = anonymous().with_header("idempotency-key", "k")
    replies = [
      keyed.post("/join", with_code(login("ayşe"), json.quote(join_code))),
      join_with("ayşe", join_code),
      join_with("a@b", join_code),
      join_with("bora", "{join_code}x"),
      anonymous().post("/join", with_code(login("bora"), "[{json.quote(join_code)}]")),
    ]

    expect replies.map(reply => reply.status()) == [201, 409, 400, 403, 403]
    send_sigterm()

    // This piece of the code reads the same however the rest might be escaped.
    piece = "meclis"
    expect not replies.any(reply => reply.contains(piece))
    expect since.places_reached(piece).is_empty() and not since.output().contains(piece)
    expect count_writes_containing(piece) == 0 and count_writes_containing("ayşe") > 0
  })
}

test "an address is held off after 20 wrong codes, and right ones don't count" with scenarios {
  with_join_code(() => {
    for i in 0..25 { expect join_with("ozan{i}", join_code).status() == 201 }
    for i in 0..20 {
      expect refusal_of(join_with("bora", "guess {i}")) == bad_code
    }

    expect join_with("bora", "guess 20").status() == 429

    expect join_with("bora", join_code).status() == 429
    expect anonymous().post("/login", login("bora")).status() == 401
    expect anonymous().post("/login", login("ozan0")).status() == 200

    wait(30s)
    expect join_with("bora", join_code).status() == 201
  })
}

type SignUp = right | wrong | no_code | unreadable | bad_name
type Address = home | away
type Burst = Int where 1 <= it <= 25
type Pause = Int where 0 <= it <= 25  // in half minutes
type Bursts = List<(Pause, Address, SignUp, Burst)> where it.size <= 6

fn SignUp.body(self, name: Str) -> Text {
  match self {
    :right => with_code(login(name), json.quote(join_code))
    :wrong => with_code(login(name), json.quote(name))
    :no_code => login(name)
    :unreadable => "\{"
    :bad_name => with_code(login("a@b"), json.quote(join_code))
  }
}

// The requests take too little time to earn a try between them.
test "each address has the tries that a plain count gives it" (bursts: Bursts) with scenarios {
  set_time_limit(120s)
  settings = ["JOIN_CODE={join_code}", "STET_BEHIND_PROXY=http", "HOSTS=127.0.0.1"]
  with_settings(settings, () => {
    var tries = [20, 20]
    for at, (pause, address, attempt, count) in bursts {
      wait(30s * pause)
      for edit left in tries { left = min(left + pause, 20) }

      caller = anonymous().with_header("x-forwarded-for", "192.0.2.{Int(address) + 1}")
      for i in 0..count {
        reply = caller.post("/join", attempt.body("ozan{at}-{i}"))
        if tries[Int(address)] == 0 {
          expect reply.status() == 429
        } else if attempt is :right | :bad_name {
          expect reply.status() == if attempt is :right { 201 } else { 400 }
        } else {
          expect refusal_of(reply) == bad_code
          tries[Int(address)] -= 1
        }
      }
    }
  })
}

test "a stranger who races a poet for a name never gets it" with scenarios {
  with_join_code(() => {
    (stranger, poet) = simulate(
      only: [],
      () => tasks.all(() => join_with("ayşe", "x"), () => join_with("ayşe", join_code)),
    )

    expect refusal_of(stranger) == bad_code and poet.status() == 201
  })
}

test "guesses that come at once get no more tries, whatever address they claim" with scenarios {
  with_join_code(() => {
    for i in 0..18 { _ = join_with("bora", "guess {i}") }
    replies = simulate(only: [], () => tasks.map_index(4, i => {
      anonymous().with_header("x-forwarded-for", "192.0.2.{i}").post("/join", login("bora"))
    }))

    expect replies.map(reply => reply.status()).sorted() == [403, 403, 429, 429]
  })
}

test "poets who come at once with the right code all get in on the last try" with scenarios {
  with_join_code(() => {
    for i in 0..19 { _ = join_with("bora", "guess {i}") }
    replies = simulate(only: [], () => tasks.map_index(3, i => join_with("ozan{i}", join_code)))
    expect replies.map(reply => reply.status()) == [201, 201, 201]
  })
}
