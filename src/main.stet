// A server that plans hitless retunes for optical rings. NOTES.md lists what must never happen.

import cores
import settings
import system
import server/account
import server/auth
import server/config
import server/http
import server/members
import server/private_rows
import server/saved_state
import ./access
import ./accounts
import ./field_staff
import ./job_routes
import ./planner
import ./privacy
import ./quota
import ./state { database }

// A saved row can only be read through access.stet, whose claims say for whom.
claim never uses private_rows.read_as except [access.viewer_for, access.writer_for]

// Only one route signs anyone up with a password, and its claim says when it may.
claim never uses account.sign_up_with_rules except [accounts.join]

fn add_routes(edit router: http.Router<Text>, work: planner.Work) {
  from work

  accounts.add_routes(edit router)
  field_staff.add_routes(edit router)
  job_routes.add_routes(edit router)
  planner.add_to(edit router, work)
  router.health("/healthz", () => true)
}

fn sign_in(request: http.SignInRequest) -> auth.SignIn<Text> {
  members.identify_caller(request, database.members())
}

fn main() { serve(planner.take_turn) }

// HOSTS lists the names that the server answers to, and DATA is the folder for its data.
pub fn serve(work: planner.Work) {
  system.private_file_modes()  // so that this machine's other users can't read what it saves
  host = settings.host("HOST") else "127.0.0.1"
  port = settings.port("PORT") else 8080
  allowed = quota.from_settings()
  sign_up = accounts.sign_up_from_settings()

  http_config = http.Config {
    max_body: 65_536,
    logged_params: ["id"],  // The log shows each write's :id, so it mustn't be a secret.
  }

  // Check the settings first, since opening the data may upgrade it, and that can't be undone.
  http_config.validate(host)
  with settings.Given = settings.give(allowed),
      settings.Given = settings.give(sign_up),
      saved_state.Store = database.open() {
    // Up to four cores serve requests. They share what's provided above, and each has its own
    // copy of anything that's created inside this call.
    cores.each(config.core_count(port), _ => {
      http.serve(
        host,
        port,
        http_config,
        sign_in,
        http.coded_errors,
        router => add_routes(edit router, work),
        store: database.upkeep(),
      )
    })
  }
}
