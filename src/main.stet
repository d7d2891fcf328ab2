// The room draw's server. state.stet has the stored data, rules.stet what every change to it has to
// obey, and access.stet says who is calling. `add_routes` lists the parts of the draw.
// fairness.stet and privacy.stet never run, and are imported so that their claims are proved.
import cores
import settings
import system
import server/config
import server/http
import server/saved_state
import ./access
import ./approvals
import ./fairness
import ./groups
import ./invitations
import ./lottery
import ./picks
import ./privacy
import ./scheduling
import ./state { database }
import ./students
import ./suites
import ./swaps
import ./wishes

fn add_routes(edit router: http.Router<Text>) {
  suites.add_routes(edit router)
  students.add_routes(edit router)
  scheduling.add_routes(edit router)
  groups.add_routes(edit router)
  invitations.add_routes(edit router)
  lottery.add_routes(edit router)
  approvals.add_routes(edit router)
  picks.add_routes(edit router)
  wishes.add_routes(edit router)
  swaps.add_routes(edit router)
  router.health("/healthz", () => true)
}

pub fn main() {
  system.private_file_modes()  // so that this machine's other users can't read what it saves
  host = settings.host("HOST") else "127.0.0.1"
  port = settings.port("PORT") else 8080
  officials = access.Officials.from_settings()

  // Replies are kept for a day for retries, so these limit how much one caller can store.
  store_options = saved_state.Options { max_idempotency_keys_per_caller: 10_000 }
  http_config = http.Config { max_body: 65_536, max_kept_response: 2_000 }

  // Check the settings first, since opening the data may upgrade it, and that can't be undone.
  http_config.validate(host)
  with saved_state.Store = database.open(store_options) {
    cores.each(config.core_count(port), _ => {
      http.serve(
        host,
        port,
        http_config,
        request => access.sign_in(officials, request),
        http.coded_errors,
        add_routes,
        store: database.upkeep(),
      )
    })
  }
}
