// Books wind turbine repairs into calm forecast periods. NOTES.md lists the rules that must always
// hold, and README.md says what checks each of them.
import cores
import settings
import system
import server/config
import server/http
import server/saved_state
import ./access
import ./routes/bookings
import ./routes/breakdowns
import ./routes/forecasts
import ./routes/handovers
import ./routes/jobs
import ./routes/losses
import ./routes/plans
import ./routes/turbines
import ./routes/work
import ./state { database }

fn add_routes(edit router: http.Router<Text>) {
  turbines.add_routes(edit router)
  breakdowns.add_routes(edit router)
  forecasts.add_routes(edit router)
  jobs.add_routes(edit router)
  handovers.add_routes(edit router)
  bookings.add_routes(edit router)
  work.add_routes(edit router)
  losses.add_routes(edit router)
  plans.add_routes(edit router)
  router.health("/healthz", () => true)
}

fn main() {
  system.private_file_modes()  // so that this machine's other users can't read what it saves
  host = settings.host("HOST") else "127.0.0.1"
  port = settings.port("PORT") else 8080
  tokens = access.tokens_from_env()
  http_config = http.Config { max_body: 262_144, logged_params: ["id"] }

  // Check the settings first, since opening the data may upgrade it, and that can't be undone.
  http_config.validate(host)
  with saved_state.Store = database.open(), settings.Given = settings.give(tokens) {
    cores.each(config.core_count(port), _ => {
      http.serve(
        host,
        port,
        http_config,
        request => access.sign_in(tokens, request),
        http.coded_errors,
        add_routes,
        store: database.upkeep(),
      )
    })
  }
}
