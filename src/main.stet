// Preservation Copy Audit: schedules integrity checks across a library's storage sites, weighs
// their disagreements and directs repairs. NOTES.md lists what must never happen.

import cores
import settings
import system
import server/config
import server/http
import server/saved_state
import server/saved_state_disk
import ./access
import ./curation_routes
import ./file_routes
import ./history_routes
import ./policy_routes
import ./site_routes
import ./state { database }
import ./work_routes

fn add_routes(edit router: http.Router<Text>) {
  // Every route is for curators, except an agent's four and the health check.
  claim before http.Router.adds(_, route, _) {
    route.entry is :staff
      or (route.entry is :credential and is_for_agents(route.text))
      or route.text == "GET /healthz"
  }

  site_routes.add_routes(edit router)
  policy_routes.add_routes(edit router)
  file_routes.add_routes(edit router)
  work_routes.add_routes(edit router)
  history_routes.add_routes(edit router)
  curation_routes.add_routes(edit router)
  router.health("/healthz", () => true)
}

spec fn is_for_agents(route: Str) -> Bool {
  route == "GET /site"
    or route == "GET /orders"
    or route == "POST /orders"
    or route == "POST /orders/:id/report"
}

fn main() {
  system.private_file_modes()  // so that this machine's other users can't read what it saves
  host = settings.host("HOST") else "127.0.0.1"
  port = settings.port("PORT") else 8080
  curators = config.tokens_from_env("CURATOR_TOKENS")
  http_config = http.Config { max_body: 65_536, staff_role: access.curator_role }

  // Check the settings first, since opening the data may upgrade it, and that can't be undone.
  http_config.validate(host)
  with saved_state.Store = saved_state_disk.open(database) {
    cores.each(config.core_count(port), _ => {
      http.serve(
        host,
        port,
        http_config,
        request => access.sign_in(curators, request),
        http.coded_errors,
        add_routes,
        store: database.upkeep(),
      )
    })
  }
}
