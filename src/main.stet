// A service that books antenna time for distant spacecraft. NOTES.md lists the rules that must
// always hold, and README.md says what checks each of them.

import cores
import settings
import system
import server/auth
import server/config
import server/http
import server/members
import server/saved_state
import ./accounts
import ./contacts
import ./forecasts
import ./schedules
import ./shutting_out
import ./spacecraft
import ./state { database, scheduler_role }
import ./stations

fn add_routes(edit router: http.Router<Text>) {
  claim members.disable never called  // No route shuts an account out.

  accounts.add_routes(edit router)
  schedules.add_routes(edit router)
  spacecraft.add_routes(edit router)

  // The largest contact has a handover every second for a day, and takes about a second to save.
  // A search, or a check on new figures, copies every mission's bookings in its time. Nothing but
  // the size of the store bounds those, so only the server's own memory limit applies.
  router.with(http.Options { cpu: 10s, memory: system.no_limit }, group => {
    contacts.add_routes(edit group)
    forecasts.add_routes(edit group)
    stations.add_routes(edit group)
  })

  router.health("/healthz", () => true)
}

fn sign_in(request: http.SignInRequest) -> auth.SignIn<Text> {
  members.identify_caller(request, database.members())
}

pub fn main() {
  system.private_file_modes()
  host = settings.host("HOST") else "127.0.0.1"
  port = settings.port("PORT") else 8080
  http_config = http.Config { max_body: 256 << 10, staff_role: scheduler_role }

  // Check the settings first, since opening the data may upgrade it, and that can't be undone.
  http_config.validate(host)
  with saved_state.Store = database.open() {
    // This comes first, so that a start which it refuses doesn't add a scheduler either.
    shutting_out.apply_setting()
    members.add_admin_from_env("SCHEDULER_NAME", "SCHEDULER_PASSWORD", database, scheduler_role)
    cores.each(config.core_count(port), _ => {
      http.serve(
        host,
        port,
        http_config,
        sign_in,
        http.coded_errors,
        add_routes,
        store: database.upkeep(),
      )
    })
  }
}
