// A costume service for an opera house. It copies a production for a new cast, decides which
// garments are kept, altered or remade, and tells the buyer what fabric that takes. NOTES.md has
// the rules that must always hold, and README.md says what checks each.

import cores
import keys
import settings
import system
import server/config
import server/db { Db }
import server/http
import ./access { Job }
import ./accounts
import ./casts
import ./catalog
import ./database
import ./garments
import ./outfits
import ./productions
import ./purchases
import ./revivals
import ./roles
import ./singers

fn add_routes(edit router: http.Router<Text>) {
  accounts.add_routes(edit router)
  catalog.add_routes(edit router)
  singers.add_routes(edit router)
  productions.add_routes(edit router)
  roles.add_routes(edit router)
  garments.add_routes(edit router)
  outfits.add_routes(edit router)
  casts.add_routes(edit router)
  revivals.add_routes(edit router)
  purchases.add_routes(edit router)
  router.health("/healthz", () => true)
}

// HOSTS lists the names that the server answers to, and DATABASE_URL names the database.
fn main() {
  system.private_file_modes()  // so that this machine's other users can't read what it saves
  host = settings.host("HOST") else "127.0.0.1"
  port = settings.port("PORT") else 8080
  admin_token = Keys.get("ADMIN_TOKEN") else fail config.invalid("ADMIN_TOKEN", "it isn't set")
  if not keys.has_min_size(admin_token, 16) {
    fail config.invalid("ADMIN_TOKEN", "it's under 16 bytes, so it could be guessed")
  }

  // Most routes of a production can read or plan a batch of garments. At the quotas, that comes
  // close to the default limit on CPU time.
  http_config = http.Config { max_body: 1 << 20, cpu: 2s, staff_role: Int(Job.admin) }

  // Check the settings first, since a migration can't be undone.
  http_config.validate(host)

  // Transactions behave as if they ran one at a time, across all copies of the server. So what a
  // handler has checked is still true when it commits.
  var opened = db.open_from_settings(db.all_serializable())
  opened.migrate<database.Migrations>()

  // Up to four cores serve requests. They share what's created above, and the database's
  // connections. Each has its own copy of anything that's created inside this call.
  cores.each(config.core_count(port), _ => {
    with Db = opened {
      http.serve(
        host,
        port,
        http_config,
        request => access.sign_in(request, admin_token),
        http.json_errors,
        add_routes,
      )
    }
  })
}
