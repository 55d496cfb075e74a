// A drinking water laboratory's tests, readings and reports. NOTES.md lists the rules that must
// always hold, and README.md says what checks each of them.

import cores
import settings
import system
import server/auth
import server/config
import server/http
import server/members
import server/private_rows
import server/saved_state
import ./access
import ./accounts
import ./catalog
import ./clients
import ./corrections
import ./issuing
import ./people
import ./readings
import ./reports
import ./roles
import ./samples
import ./state { database }

// A saved report can only be read for staff, or for one of its client's people. That takes this
// claim and the two in access.stet.
claim never uses private_rows.read_as except [access.viewer_for]

// Roles are kept by the library, where `State.rules` doesn't look. No other route gives one out.
claim never uses members.set_role except [people.invite, members.add_admin_from_env]

fn add_routes(edit router: http.Router<Text>) {
  accounts.add_routes(edit router)
  people.add_routes(edit router)
  clients.add_routes(edit router)
  catalog.add_routes(edit router)
  samples.add_routes(edit router)
  corrections.add_routes(edit router)
  readings.add_routes(edit router)
  issuing.add_routes(edit router)
  reports.add_routes(edit router)
  router.health("/healthz", () => true)
}

fn sign_in(request: http.SignInRequest) -> auth.SignIn<Text> {
  members.identify_caller(request, database.members())
}

fn main() {
  system.private_file_modes()  // so that this machine's other users can't read what it saves
  host = settings.host("HOST") else "127.0.0.1"
  port = settings.port("PORT") else 8080
  http_config = http.Config { max_body: 65_536, logged_params: ["id", "code", "client", "reading"] }

  // Check the settings first, since opening the data may upgrade it, and that can't be undone.
  http_config.validate(host)
  with saved_state.Store = database.open() {
    members.add_admin_from_env("MANAGER_NAME", "MANAGER_PASSWORD", database, role: roles.manager)
    cores.each(config.core_count(port), _ => {
      http.serve(
        host,
        port,
        http_config,
        sign_in,
        http.coded_errors,
        add_routes,
        store: database.upkeep(),
      )
    })
  }
}
