// A service that screens cattle for an inherited trait by testing their samples in pools.
// NOTES.md has the rules that must always hold.

import cores
import settings
import system
import server/auth
import server/config
import server/http
import server/members
import server/private_rows
import server/saved_state
import ./access { Role }
import ./accounts
import ./herd
import ./jobs
import ./oversight
import ./people
import ./registration
import ./setup
import ./state { database }
import ./tubes
import ./vets

// An animal's row can only be read through these, whose claims say for whom.
claim never uses private_rows.read_as except [
  access.rancher_for,
  access.rancher_of_change,
  access.read_as_vet,
]

fn add_routes(edit router: http.Router<Text>) {
  accounts.add_routes(edit router)
  herd.add_routes(edit router)
  jobs.add_routes(edit router)
  oversight.add_routes(edit router)
  people.add_routes(edit router)
  registration.add_routes(edit router)
  setup.add_routes(edit router)
  tubes.add_routes(edit router)
  router.health("/healthz", () => true)
}

fn sign_in(request: http.SignInRequest) -> auth.SignIn<Text> {
  members.identify_caller(request, database.members())
}

// HOSTS lists the names that the server answers to, and DATA is the folder for its data.
fn main() {
  system.private_file_modes()  // so that this machine's other users can't read what it saves
  host = settings.host("HOST") else "127.0.0.1"
  port = settings.port("PORT") else 8080

  http_config = http.Config {
    max_body: 65_536,
    staff_role: Role.veterinarian.rank,
    logged_params: ["id"],  // The log shows each write's :id, so it mustn't be a secret.
  }

  // Check the settings first, since opening the data may upgrade it, and that can't be undone.
  http_config.validate(host)
  with saved_state.Store = database.open() {
    members.add_admin_from_env("VET_NAME", "VET_PASSWORD", database, Role.veterinarian.rank)
    vets.remove_from_env()
    cores.each(config.core_count(port), _ => {
      http.serve(
        host,
        port,
        http_config,
        sign_in,
        http.coded_errors,
        add_routes,
        store: database.upkeep(),
      )
    })
  }
}
