// The code that a poet needs to sign up, if the server was started with one.
import error
import semaphore
import settings
import sha256
import tasks
import server/rate

pub type JoinCode { secret: settings.Secret? }

pub fn read_code() -> JoinCode {
  // `settings.secret` would take an empty code for none, and so let everyone in.
  code = Env.get("JOIN_CODE") else return JoinCode { secret: none }
  if code.char_count() < 16 {
    fail settings.invalid("JOIN_CODE", "must have at least 16 characters")
  }

  JoinCode { secret: settings.Secret.of(code) }
}

pub spec fn JoinCode.is_set(self) -> Bool { @secret is not none }

// An address has 20 tries, and gets one back every 30 seconds.
const tries = rate.Rate { name: "join_code_tries", n: 1, per: 30s, burst: 20 }

// Codes are checked one at a time, or a right one could hold the last try while another needs it.
pub locked port Turns = semaphore.Semaphore

// The try is taken first, so that an address with none left learns nothing of its guess.
pub fn JoinCode.check_with_try(self, address: Str, sent: Text?) {
  claim before rate.refund(_, _) { JoinCode.check returned _ }

  if @secret is none { return @check(sent) }
  semaphore.with_permit(Turns, () => {
    receipt = rate.try_charge(tries, address, 1) else fail rate.over_limit_error(tries, address)
    @check(sent) catch e {
      rate.commit(take receipt)
      fail e
    }

    rate.refund(tries, take receipt)
  }) catch tasks.CancelReason(_) {
    fail error.unavailable()
  }
}

pub fn JoinCode.check(self, sent: Text?) {
  claim succeeds
    == if @secret is some(code) { sent is some(text) and text.bytes == code.expose().bytes }

  secret = @secret else return
  if sent is some(text) and sha256.constant_time_eq(secret.expose(), text) { return }
  fail error.forbidden("You need the right code to join.", code: "bad_code")
}
