// A service that learns what each loyalty member values in a boxed lunch, from her choices between
// pairs of imaginary ones. NOTES.md lists the rules that must always hold.

import cores
import net
import settings
import system
import server/auth
import server/config
import server/http
import server/members
import server/saved_state
import ./accounts
import ./analysis_routes
import ./old_exclusions
import ./roles
import ./state { database }
import ./study_routes
import ./survey_routes

pub fn add_routes(edit router: http.Router<Text>) {
  accounts.add_routes(edit router)
  study_routes.add_routes(edit router)
  survey_routes.add_routes(edit router)
  analysis_routes.add_routes(edit router)
  router.health("/healthz", () => true)
}

fn sign_in(request: http.SignInRequest) -> auth.SignIn<Text> {
  members.identify_caller(request, database.members())
}

const http_config = http.Config {
  max_body: 65_536,
  staff_role: roles.admin,
  logged_params: ["id"],  // The log shows each write's :id, so it mustn't be a secret.
}

pub fn add_admin() {
  members.add_admin_from_env("ADMIN_NAME", "ADMIN_PASSWORD", database, role: roles.admin)
}

// Serves on one core. Some tests pass other routes.
pub fn serve(host: Host, port: net.Port, routes: fn(edit http.Router<Text>)) {
  http.serve(host, port, http_config, sign_in, http.coded_errors, routes, store: database.upkeep())
}

fn main() {
  system.private_file_modes()  // so that this machine's other users can't read what it saves
  host = settings.host("HOST") else "127.0.0.1"
  port = settings.port("PORT") else 8080

  // Check the settings first, since opening the data may upgrade it, and that can't be undone.
  http_config.validate(host)
  opened = database.open()
  operator = opened.operator()
  with saved_state.Store = take opened {
    old_exclusions.update(operator)
    add_admin()

    // Up to four cores serve requests. They share what's provided above, and each has its own
    // copy of anything that's created inside this call.
    cores.each(config.core_count(port), _ => serve(host, port, add_routes))
  }
}
