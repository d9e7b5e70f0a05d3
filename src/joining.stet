// The code that a poet needs to sign up, if the server was started with one.
import error
import settings
import sha256

pub type JoinCode { secret: settings.Secret? }

pub fn read_code() -> JoinCode {
  // `settings.secret` would take an empty code for none, and so let everyone in.
  code = Env.get("JOIN_CODE") else return JoinCode { secret: none }
  if code.char_count() < 16 {
    fail settings.invalid("JOIN_CODE", "must have at least 16 characters")
  }

  JoinCode { secret: settings.Secret.of(code) }
}

pub spec fn JoinCode.is_set(self) -> Bool { @secret is not none }

pub fn JoinCode.check(self, sent: Text?) {
  claim succeeds
    == if @secret is some(code) { sent is some(text) and text.bytes == code.expose().bytes }

  secret = @secret else return
  if sent is some(text) and sha256.constant_time_eq(secret.expose(), text) { return }
  fail error.forbidden("You need the right code to join.", code: "bad_code")
}
