// Books visits to industrial lasers while every emergency response promise can still be kept.
// NOTES.md lists what must always hold, and README.md says what checks each of those rules.

import cores
import settings
import system
import server/auth
import server/config
import server/http
import server/members
import server/saved_state
import ./routes/accounts
import ./routes/factories
import ./routes/travel_times
import ./routes/engineers
import ./routes/coverage
import ./routes/visits
import ./routes/offers
import ./routes/emergencies
import ./routes/suggestions
import ./state { database }

fn add_routes(edit router: http.Router<Text>) {
  accounts.add_routes(edit router)

  // These look at every promise or every open callout. The usual limit on a change would refuse an
  // emergency or a closed road in a very large company, and it's better to record that slowly.
  router.with(http.Options { cpu: 30s }, group => {
    factories.add_routes(edit group)
    travel_times.add_routes(edit group)
    engineers.add_routes(edit group)
    coverage.add_routes(edit group)
    visits.add_routes(edit group)
    offers.add_routes(edit group)
    emergencies.add_routes(edit group)
    suggestions.add_routes(edit group)
  })

  router.health("/healthz", () => true)
}

fn sign_in(request: http.SignInRequest) -> auth.SignIn<Text> {
  members.identify_caller(request, database.members())
}

fn main() {
  system.private_file_modes()  // so that this machine's other users can't read what it saves
  host = settings.host("HOST") else "127.0.0.1"
  port = settings.port("PORT") else 8080
  http_config = http.Config { max_body: 65_536, staff_role: 1, logged_params: ["id"] }

  // Check the settings first, since opening the data may upgrade it, and that can't be undone.
  http_config.validate(host)
  with saved_state.Store = database.open() {
    members.add_admin_from_env("ADMIN_NAME", "ADMIN_PASSWORD", database)
    cores.each(config.core_count(port), _ => {
      http.serve(
        host,
        port,
        http_config,
        sign_in,
        http.coded_errors,
        add_routes,
        store: database.upkeep(),
      )
    })
  }
}
