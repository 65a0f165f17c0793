// A service that deals a suite's tests to parallel runners, and reports what became of each.
// NOTES.md lists the rules that must always hold.

import cores
import settings
import system
import server/auth
import server/config
import server/http
import server/members
import server/saved_state
import server/saved_state_disk
import ./accounts
import ./dispatch
import ./expiry
import ./keys
import ./memory
import ./projects
import ./run_routes
import ./runner_routes
import ./test_routes
import ./state { database }

// No route gets round the rule about memory in messages.stet. A claim about the whole program has
// to be in this file.
claim before dispatch.record(_, _, _, attempt) inside runner_routes.record {
  attempt.message is none or memory.has_room_for_new_run() returned true
}

fn add_routes(edit router: http.Router<Text>) {
  accounts.add_routes(edit router)
  projects.add_routes(edit router)
  keys.add_routes(edit router)
  run_routes.add_routes(edit router)
  runner_routes.add_routes(edit router)
  test_routes.add_routes(edit router)
  expiry.add_job(edit router)
  router.health("/healthz", () => true)
}

fn sign_in(request: http.SignInRequest) -> auth.SignIn<Text> {
  members.identify_caller(request, database.members())
}

// Thousands of runners may poll as one caller, each time with a new idempotency key. Those are kept
// on disk, for a day.
const store_options = saved_state.Options { max_idempotency_keys_per_caller: system.no_limit }

// HOSTS lists the names that the server answers to, and DATA is the folder for its data.
fn main() {
  system.private_file_modes()  // so that this machine's other users can't read what it saves
  host = settings.host("HOST") else "127.0.0.1"
  port = settings.port("PORT") else 8080
  http_config = http.Config { max_body: 65_536 }

  // Check the settings first, since opening the data may upgrade it, and that can't be undone.
  http_config.validate(host)
  with saved_state.Store = saved_state_disk.open(database, store_options) {
    cores.each(config.core_count(port), _ => {
      http.serve(
        host,
        port,
        http_config,
        sign_in,
        http.coded_errors,
        add_routes,
        store: database.upkeep(),
      )
    })
  }
}
