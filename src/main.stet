// An HTTP service where supporters paint a stadium card mosaic together. NOTES.md lists its rules.

import cores
import settings
import system
import server/auth
import server/config
import server/http
import server/members
import server/private_rows
import server/saved_state
import server/saved_state_disk
import ./access
import ./accounts
import ./contest_routes
import ./crew_routes
import ./door { Door }
import ./layer_routes
import ./mosaic_routes
import ./packing_routes
import ./section_routes
import ./state { database }
import ./stroke_routes
import ./version_routes
import ./work_routes

// A mosaic's rows can only be read for a member of its crew. That takes this claim, and those on
// the two functions of `access` that it names. The rules read rows too, but can't show them.
claim never uses private_rows.read_as except [
  access.viewer_for,
  access.writer_for,
  state.State.rules,
]

// Nobody gets an account unless the door admits them. That takes this claim, the one on `join`, and
// the lines in package.stet that rule out the library's other ways to add a member.
claim never uses members.sign_up_by_name except [accounts.join]

fn add_routes(edit router: http.Router<Text>) {
  // A signed-in request may go on past its limit on processor time. On a route that's marked slow,
  // it gets 500 instead if it reaches the limit just after `database.read` has returned.
  claim before http.Router<Text>.with(_, options, _) { options.slow is none }

  accounts.add_routes(edit router)
  mosaic_routes.add_routes(edit router)
  crew_routes.add_routes(edit router)
  layer_routes.add_routes(edit router)
  stroke_routes.add_routes(edit router)
  contest_routes.add_routes(edit router)
  version_routes.add_routes(edit router)
  section_routes.add_routes(edit router)
  packing_routes.add_routes(edit router)
  work_routes.add_routes(edit router)
  router.health("/healthz", () => true)
}

fn sign_in(request: http.SignInRequest) -> auth.SignIn<Text> {
  members.identify_caller(request, database.members())
}

// HOSTS lists the names that the server answers to, DATA is the folder for its data, and JOIN_CODE
// is what a new member has to know.
fn main() {
  system.private_file_modes()  // so that this machine's other users can't read what it saves
  host = settings.host("HOST") else "127.0.0.1"
  port = settings.port("PORT") else 8080

  http_config = http.Config { max_body: 65_536, logged_params: ["id"] }

  // Check the settings first, since opening the data may upgrade it, and that can't be undone.
  http_config.validate(host)
  door = Door.from_settings()

  options = saved_state.Options {
    // An artist who lost a reply may be offline for weeks before they retry.
    idempotency_key_ttl: 30 * 24h,
    members: members.Options { max_sessions_per_member: 100 },
  }

  with saved_state.Store = saved_state_disk.open(database, options),
      settings.Given = settings.give(door) {
    // Up to four cores serve requests. They share what's provided above, and each has its own
    // copy of anything that's created inside this call.
    cores.each(config.core_count(port), _ => {
      http.serve(
        host,
        port,
        http_config,
        sign_in,
        http.coded_errors,
        add_routes,
        store: database.upkeep(),
      )
    })
  }
}
