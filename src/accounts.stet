// Signing up, logging in and logging out.
import error
import settings
import unicode
import server/account
import server/http { Anyone, NoLimit, Request, Response, SignedIn }
import server/members
import server/rate
import server/verbs { Verbs }
import ./alphabet
import ./joining { JoinCode }
import ./state { database }

pub fn add_routes(edit router: http.Router<Text>) {
  router.write("POST /logout", log_out)

  // These hash a password, so they get a longer time limit.
  router.with(members.slow, group => {
    group.write("POST /join", join)
    group.write("POST /login", log_in)
  })
}

// The library compares names by Unicode's usual case rules, which would take "Ilgın" for "ilgın".
// So it's only ever given names that are already in Turkish lower case.
fn login_in(request: Request) -> members.Login {
  typed = members.login_in(request, "name")
  members.Login(alphabet.lower(typed.name), typed.password)
}

// server/members limits the rate of these two itself, and joining.stet that of wrong codes.
fn join(_: Anyone<NoLimit>, request: Request) -> Response {
  claim before members.sign_up_and_log_in(_, _, _, _) { JoinCode.check returned _ }

  // Nobody learns whether a code is right without a try to pay for it.
  claim before JoinCode.check(held, _) { not held.is_set() or rate.try_charge returned some(_) }

  // This comes first, so that a stranger can't learn which names are taken. A code that can't be
  // read as text is no code.
  code = account.text_if_sent(request, "code") catch error.Error { status: 400, .. } { none }
  settings.Given<JoinCode>.get().check_with_try("{request.source()}", code)

  login = login_in(request)

  // The library takes such a name for an unconfirmed address, and no host could then find it.
  error.check(not login.name.contains("@"), "A name can't have an @.", code: "bad_name")

  // The name that's shown is put in lower case again whenever it's typed, and has to stay the same
  // name. An i that still has a second dot would lose it, and so lead to another account.
  retyped = alphabet.lower(login.name)
  error.check(
    unicode.name_key(retyped) == unicode.name_key(login.name),
    "A name can't have an extra dot on an i.",
    code: "bad_name",
  )

  members.sign_up_and_log_in(request, login, database, (_, member) => {
    member.to_member().to_response(201)
  })
}

fn log_in(_: Anyone<NoLimit>, request: Request) -> Response {
  members.log_in(request, login_in(request), database, (_, member) => member.to_response())
}

fn log_out(caller: SignedIn<Text>, request: Request) -> Response {
  members.log_out(request, caller, database)
}
