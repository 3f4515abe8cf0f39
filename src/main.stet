// A broker for blind playtests. Designers earn credits by testing other people's games, and spend
// them on seats at their own sessions. NOTES.md lists what must always hold.

import cores
import settings
import system
import server/auth
import server/config
import server/http
import server/members
import server/private_rows
import server/saved_state
import server/saved_state_disk
import ./access
import ./accounts
import ./prototypes
import ./seats
import ./sessions
import ./state { database }
import ./waiting

// A stored rulebook can only be read through this one function, which checks who's asking.
claim never uses private_rows.read_as except [access.read_rulebook]
claim never uses private_rows.Private.read_for_index

fn add_routes(edit router: http.Router<Text>) {
  accounts.add_routes(edit router)
  prototypes.add_routes(edit router)
  sessions.add_routes(edit router)
  seats.add_routes(edit router)
  waiting.add_routes(edit router)
  router.health("/healthz", () => true)
}

fn sign_in(request: http.SignInRequest) -> auth.SignIn<Text> {
  members.identify_caller(request, database.members())
}

pub fn main() {
  system.private_file_modes()  // so that this machine's other users can't read what it saves
  host = settings.host("HOST") else "127.0.0.1"
  port = settings.port("PORT") else 8080

  http_config = http.Config {
    max_body: 65_536,
    staff_role: access.moderator_role,
    logged_params: ["id"],  // The log shows each write's :id, so it mustn't be a secret.
  }

  // Check the settings first, since opening the data may upgrade it, and that can't be undone.
  http_config.validate(host)
  with saved_state.Store = saved_state_disk.open(database) {
    accounts.add_admin()
    sessions.decide_overdue()
    cores.each(config.core_count(port), _ => {
      http.serve(
        host,
        port,
        http_config,
        sign_in,
        http.coded_errors,
        add_routes,
        store: database.upkeep(),
      )
    })
  }
}
