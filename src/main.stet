// A server that maps each tenant's sensor labels onto canonical identifiers. NOTES.md lists what
// must always hold, and README.md says how each of those is checked.

import cores
import settings
import system
import server/api_keys
import server/auth
import server/config
import server/http
import server/members
import server/private_rows
import server/saved_state
import ./access
import ./accounts
import ./batch_routes
import ./download
import ./key_routes
import ./label_routes
import ./open_requests
import ./rule_routes
import ./settings_routes
import ./state { database }
import ./vocabulary_routes

// A stored row can only be read for its owner, once they've signed in or in a change that's made
// for them, and by the store's rules. That takes this claim and those in src/access.stet. It
// doesn't hide the tables' keys, so package.stet keeps handlers from using the tables themselves.
claim never uses private_rows.read_as except [
  access.viewer_for,
  access.writer_for,
  state.State.rules,
]

// The library skips a password's check during its grace, so one that's sent never gets any.
claim before members.delete_account<saved_state.Database<state.State>>(_, _, password, _, grace) {
  password is none or grace == 0s
}

claim before api_keys.create<state.State>(_, _, password, _, _, grace, _, _, _, _, _, _) {
  password is none or grace == 0s
}

fn add_routes(edit router: http.Router<Text>) {
  accounts.add_routes(edit router)
  key_routes.add_routes(edit router)
  settings_routes.add_routes(edit router)
  rule_routes.add_routes(edit router)
  vocabulary_routes.add_routes(edit router)
  batch_routes.add_routes(edit router)
  label_routes.add_routes(edit router)
  download.add_routes(edit router)
  router.health("/healthz", () => true)
}

fn sign_in(request: http.SignInRequest) -> auth.SignIn<Text> {
  open_requests.counted(request, members.identify_caller(request, database.members()))
}

// HOSTS lists the names that the server answers to, and DATA is the folder for its data.
fn main() {
  system.private_file_modes()  // so that this machine's other users can't read what it saves
  host = settings.host("HOST") else "127.0.0.1"
  port = settings.port("PORT") else 8080

  // There are no `logged_params`, since a caller can put anything in a path, even a secret.
  http_config = open_requests.with_limits(http.Config { max_body: 65_536 })

  // Check the settings first, since opening the data may upgrade it, and that can't be undone.
  http_config.validate(host)
  with saved_state.Store = database.open() {
    // Up to four cores serve requests. They share what's provided above, and each has its own
    // copy of anything that's created inside this call.
    cores.each(config.core_count(port), _ => {
      http.serve(
        host,
        port,
        http_config,
        sign_in,
        http.coded_errors,
        add_routes,
        store: database.upkeep(),
      )
    })
  }
}
