// A service that moves patches through rings of hosts. NOTES.md lists what must always hold.
//
// Settings: ADMIN_TOKENS (name:token pairs, one for each administrator), HOST, PORT, HOSTS (the
// names that the server answers to) and DATA (the folder for its data).

import cores
import settings
import system
import server/config
import server/http
import server/jobs
import server/saved_state
import server/saved_state_disk
import ./access
import ./agents
import ./hosts
import ./patches
import ./people
import ./promotion
import ./rings
import ./rollouts
import ./schedule
import ./state { database }

fn add_routes(edit router: http.Router<Text>) {
  people.add_routes(edit router)
  rings.add_routes(edit router)
  hosts.add_routes(edit router)
  patches.add_routes(edit router)
  rollouts.add_routes(edit router)
  agents.add_routes(edit router)
  router.background(() => {
    jobs.when_due(database, state => state.rollouts.times(it => it.review_at), promotion.review)
  })

  router.background(() => {
    jobs.when_due(database, state => state.checkups.times(it => it.at), promotion.check_up)
  })

  router.background(() => schedule.watch_clock())
  router.health("/healthz", () => true)
}

fn main() {
  system.private_file_modes()
  host = settings.host("HOST") else "127.0.0.1"
  port = settings.port("PORT") else 8080
  admins = config.tokens_from_env("ADMIN_TOKENS")
  http_config = http.Config { max_body: 65_536, logged_params: ["id", "name"] }

  // Check the settings first, since opening the data may upgrade it, and that can't be undone.
  http_config.validate(host)
  with saved_state.Store = saved_state_disk.open(database) {
    cores.each(config.core_count(port), _ => {
      http.serve(
        host,
        port,
        http_config,
        request => access.sign_in(admins, request),
        http.coded_errors,
        add_routes,
        store: database.upkeep(),
      )
    })
  }
}
