// A server where a circle of poets writes Turkish syllabic verse together. NOTES.md lists the rules
// that must always hold, and README.md says what checks each of them.

import cores
import semaphore
import settings
import system
import server/auth
import server/config
import server/http
import server/members
import server/private_rows
import server/saved_state
import ./access
import ./accounts
import ./circles
import ./fit_pages
import ./joining
import ./poems
import ./privacy
import ./readings
import ./state { database }
import ./variants

// A circle's rows can only be read for one of its members. That takes this claim and the two in
// access.stet. The rules may read any row, but all that they give out is whether they hold.
claim never uses private_rows.read_as except [
  access.viewer_for,
  access.writer_for,
  state.State.rules,
]

// Only `join` makes an account, and it checks the code. package.stet rules out the other ways.
claim never uses members.sign_up_and_log_in except [accounts.join]

fn add_routes(edit router: http.Router<Text>) {
  accounts.add_routes(edit router)
  circles.add_routes(edit router)
  poems.add_routes(edit router)
  variants.add_routes(edit router)
  fit_pages.add_routes(edit router)
  readings.add_routes(edit router)
  router.health("/healthz", () => true)
}

fn sign_in(request: http.SignInRequest) -> auth.SignIn<Text> {
  members.identify_caller(request, database.members())
}

// HOSTS lists the names that the server answers to, DATA is the folder for its data, and JOIN_CODE
// is what a poet needs to sign up.
fn main() {
  system.private_file_modes()  // so that this machine's other users can't read what it saves
  host = settings.host("HOST") else "127.0.0.1"
  port = settings.port("PORT") else 8080
  http_config = http.Config {
    max_body: 65_536,
    logged_params: ["circle", "member", "poem", "stanza", "line", "number"],
  }

  // Check the settings first, since opening the data may upgrade it, and that can't be undone.
  http_config.validate(host)
  code = joining.read_code()
  with saved_state.Store = database.open(),
      settings.Given = settings.give(code),
      joining.Turns = semaphore.Semaphore.new(1) {
    cores.each(config.core_count(port), _ => {
      http.serve(
        host,
        port,
        http_config,
        sign_in,
        http.coded_errors,
        add_routes,
        store: database.upkeep(),
      )
    })
  }
}
