// A register of one council's or board's minutes. NOTES.md lists the rules that must always hold,
// and rules.stet holds every change to them.

import cores
import settings
import system
import server/config
import server/http
import server/saved_state
import ./access
import ./meeting_routes
import ./member_routes
import ./minutes_routes
import ./proposal_routes
import ./rectification_routes
import ./refusals
import ./state { clerk_role, database }
import ./vote_routes

// This has room for a rectification that voids 1,000 of the largest votes.
const max_change_bytes = 512 << 20

fn add_routes(edit router: http.Router<Text>) {
  member_routes.add_routes(edit router)
  meeting_routes.add_routes(edit router)
  minutes_routes.add_routes(edit router)
  proposal_routes.add_routes(edit router)
  vote_routes.add_routes(edit router)
  rectification_routes.add_routes(edit router)
  router.health("/healthz", () => true)
}

fn main() {
  system.private_file_modes()  // so that this machine's other users can't read what it saves
  host = settings.host("HOST") else "127.0.0.1"
  port = settings.port("PORT") else 8080
  clerks = config.tokens_from_env("CLERK_TOKENS")
  http_config = http.Config { max_body: 262_144, staff_role: clerk_role }

  // Check the settings first, since opening the data may upgrade it, and that can't be undone.
  http_config.validate(host)
  with saved_state.Store = database.open(saved_state.Options { max_change_bytes }) {
    cores.each(config.core_count(port), _ => {
      http.serve(
        host,
        port,
        http_config,
        request => access.sign_in(clerks, request),
        refusals.respond,
        add_routes,
        store: database.upkeep(),
      )
    })
  }
}
