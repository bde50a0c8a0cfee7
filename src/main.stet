// Exactly Far Enough, a weekly game of course design. NOTES.md lists what must always hold.

import cores
import settings
import system
import server/auth
import server/config
import server/http
import server/members
import server/private_rows
import server/saved_state
import ./access
import ./accounts
import ./entries
import ./nightly
import ./standings
import ./state { database, measurer_role }
import ./towns

// A private row can only be read for its owner, or to measure it. That takes this claim and those
// in access.stet.
claim never uses private_rows.read_as except [access.viewer_for, access.entry_to_measure]

fn add_routes(edit router: http.Router<Text>) {
  accounts.add_routes(edit router)
  towns.add_routes(edit router)
  entries.add_routes(edit router)
  standings.add_routes(edit router)
  nightly.add_jobs(edit router)
  router.health("/healthz", () => true)
}

fn sign_in(request: http.SignInRequest) -> auth.SignIn<Text> {
  members.identify_caller(request, database.members())
}

// HOSTS lists the names that the server answers to, and DATA is the folder for its data.
fn main() {
  system.private_file_modes()  // so that this machine's other users can't read what it saves
  host = settings.host("HOST") else "127.0.0.1"
  port = settings.port("PORT") else 8080

  http_config = http.Config { max_body: 131_072, staff_role: measurer_role }

  // Check the settings first, since opening the data may upgrade it, and that can't be undone.
  http_config.validate(host)
  with saved_state.Store = database.open() {
    members.add_admin_from_env("MEASURER_NAME", "MEASURER_PASSWORD", database, measurer_role)
    cores.each(config.core_count(port), _ => {
      http.serve(
        host,
        port,
        http_config,
        sign_in,
        http.coded_errors,
        add_routes,
        store: database.upkeep(),
      )
    })
  }
}
