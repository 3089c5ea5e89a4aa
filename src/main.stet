// Tells unattended water samplers when to spend their filters. NOTES.md lists the rules that must
// always hold, and README.md says what enforces each.
import cores
import settings
import system
import server/config
import server/http
import server/saved_state
import ./access { StaffTokens }
import ./check_ins
import ./order_log
import ./reloads
import ./results
import ./sampler_routes
import ./state { database }
import ./studies

fn add_routes(edit router: http.Router<Text>) {
  studies.add_routes(edit router)
  sampler_routes.add_routes(edit router)
  check_ins.add_routes(edit router)
  results.add_routes(edit router)
  order_log.add_routes(edit router)
  reloads.add_routes(edit router)
  router.health("/healthz", () => true)
}

fn main() {
  system.private_file_modes()  // so that this machine's other users can't read what it saves
  host = settings.host("HOST") else "127.0.0.1"
  port = settings.port("PORT") else 8080
  staff = StaffTokens.from_env()
  http_config = http.Config { max_body: 262_144, staff_role: access.technician_role }

  // Check the settings first, since opening the data may upgrade it, and that can't be undone.
  http_config.validate(host)
  with saved_state.Store = database.open() {
    cores.each(config.core_count(port), _ => {
      http.serve(
        host,
        port,
        http_config,
        request => access.sign_in(staff, request),
        http.coded_errors,
        add_routes,
        store: database.upkeep(),
      )
    })
  }
}
