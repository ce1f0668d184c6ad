// Follows untagged linen between hotels and their shared laundry, and divides the cost of replacing
// it. Any number of copies can share the database. NOTES.md lists the rules that must always hold.

import cores
import keys
import settings
import system
import server/config
import server/db { Db }
import server/http
import ./access { Holder, Role }
import ./accounts
import ./buying
import ./carts
import ./counts
import ./database
import ./holdings
import ./hotels
import ./items
import ./laundry
import ./purchases
import ./settlements
import ./sorts
import ./standing

fn add_routes(edit router: http.Router<Holder>) {
  items.add_routes(edit router)
  hotels.add_routes(edit router)
  accounts.add_routes(edit router)
  holdings.add_routes(edit router)
  laundry.add_routes(edit router)
  carts.add_routes(edit router)
  sorts.add_routes(edit router)
  counts.add_routes(edit router)
  purchases.add_routes(edit router)
  settlements.add_routes(edit router)
  buying.add_routes(edit router)
  standing.add_routes(edit router)
  router.health("/healthz", () => true)
}

// HOSTS lists the names that the server answers to, and DATABASE_URL names the database.
pub fn main() {
  system.private_file_modes()  // so that this machine's other users can't read what it saves
  host = settings.host("HOST") else "127.0.0.1"
  port = settings.port("PORT") else 8080
  admin_token = Keys.get("ADMIN_TOKEN") else fail config.invalid("ADMIN_TOKEN", "it isn't set")
  if not keys.has_min_size(admin_token, 16) {
    fail config.invalid("ADMIN_TOKEN", "it's under 16 bytes, so it could be guessed")
  }

  http_config = http.Config { max_body: 65_536, staff_role: Int(Role.controller) }

  // Check the settings first, since a migration can't be undone.
  http_config.validate(host)

  // Transactions behave as if they ran one at a time, across all copies of the server. So what a
  // handler has checked is still true when it commits.
  var opened = db.open_from_settings(db.all_serializable())
  opened.migrate<database.Migrations>()

  // A count starts again if anything is saved while it waits its turn, which can happen more often
  // than the library's usual 16 times. With this many tries, it's a request's time limit that ends
  // its wait.
  opened.max_attempts = 1_000

  // Up to four cores serve requests. They share what's created above, and the database's
  // connections. Each has its own copy of anything that's created inside this call
  // (`stet doc SERVICE.cores`).
  cores.each(config.core_count(port), _ => {
    with Db = opened {
      http.serve(
        host,
        port,
        http_config,
        request => access.sign_in(request, admin_token),
        http.json_errors,
        add_routes,
      )
    }
  })
}
