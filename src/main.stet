// A service that replans how a webcomic's episodes are sliced. NOTES.md lists the rules that must
// always hold.

import cores
import settings
import system
import server/auth
import server/config
import server/http
import server/members
import server/private_rows
import server/saved_state
import ./access
import ./accounts
import ./batches
import ./episode_routes
import ./join_code
import ./state { database }

// A saved episode can only be read by the rules, and through `open`, whose claim says who by.
claim never uses private_rows.read_as except [access.Viewer.open, state.State.rules]

// Nobody becomes a member until their request has passed the check of its join code. The limits in
// package.stet rule out the library's other ways to add one.
claim before members.sign_up_by_name(request, _) inside accounts.join {
  access.check_may_join(request) returned _
}

fn add_routes(edit router: http.Router<Text>) {
  accounts.add_routes(edit router)
  batches.add_routes(edit router)
  episode_routes.add_routes(edit router)
  router.health("/healthz", () => true)
}

fn sign_in(request: http.SignInRequest) -> auth.SignIn<Text> {
  members.identify_caller(request, database.members())
}

// HOSTS lists the names that the server answers to, DATA is the folder for its data, and JOIN_CODE
// is what a new member has to send.
fn main() {
  system.private_file_modes()  // so that this machine's other users can't read what it saves
  host = settings.host("HOST") else "127.0.0.1"
  port = settings.port("PORT") else 8080
  code = join_code.from_settings()

  http_config = http.Config {
    max_body: 65_536,
    logged_params: ["id"],  // The log shows each write's :id, so it mustn't be a secret.
  }

  // Check the settings first, since opening the data may upgrade it, and that can't be undone.
  http_config.validate(host)
  with settings.Given = settings.give(code), saved_state.Store = database.open() {
    // Up to four cores serve requests. They share what's provided above, and each has its own
    // copy of anything that's created inside this call.
    cores.each(config.core_count(port), _ => {
      http.serve(
        host,
        port,
        http_config,
        sign_in,
        http.coded_errors,
        add_routes,
        store: database.upkeep(),
      )
    })
  }
}
