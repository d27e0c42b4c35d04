// A service that gives refrigerated containers their temperature programs, and tracks whether each
// cold treatment can finish in time. NOTES.md lists the rules that must always hold.

import cores
import settings
import system
import server/config
import server/http
import server/saved_state
import server/saved_state_disk
import ./access
import ./acknowledgements
import ./container_keys
import ./instruction
import ./orders
import ./readings
import ./reports
import ./search
import ./state { database }
import ./voyages

fn add_routes(edit router: http.Router<Text>) {
  voyages.add_routes(edit router)
  orders.add_routes(edit router)
  container_keys.add_routes(edit router)
  readings.add_routes(edit router)
  reports.add_routes(edit router)
  search.add_routes(edit router)
  acknowledgements.add_routes(edit router)
  instruction.add_routes(edit router)
  router.health("/healthz", () => true)
}

fn main() {
  system.private_file_modes()  // so that this machine's other users can't read what it saves
  host = settings.host("HOST") else "127.0.0.1"
  port = settings.port("PORT") else 8080
  planners = config.tokens_from_env("PLANNER_TOKENS")
  http_config = http.Config {
    max_body: 65_536,
    staff_role: access.planner_role,
    logged_params: ["id", "number"],
  }

  // Check the settings first, since opening the data may upgrade it, and that can't be undone.
  http_config.validate(host)
  with saved_state.Store = saved_state_disk.open(database) {
    cores.each(config.core_count(port), _ => {
      http.serve(
        host,
        port,
        http_config,
        request => access.sign_in(planners, request),
        http.coded_errors,
        add_routes,
        store: database.upkeep(),
      )
    })
  }
}
