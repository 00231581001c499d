// A costume service for an opera house. It copies a production for a new cast, decides which
// garments are kept, altered or remade, and tells the buyer what fabric that takes. NOTES.md has
// the rules that must always hold, and README.md says what checks each.

import cores
import keys
import settings
import system
import server/config
import server/db { Db }
import server/http
import server/tables
import ./access { Editing, Job, Recording }
import ./accounts
import ./casts
import ./catalog
import ./database
import ./garments
import ./orders
import ./outfits
import ./pieces
import ./productions
import ./purchases
import ./revivals
import ./roles
import ./sewing
import ./singers

// ## The buyer sees no measurements

// These four tables have measurements or sizes. A request gets one only after its caller has been
// found to be wardrobe staff or an admin.
claim before access.singers inside http.run_route { access.as_wardrobe returned _ }
claim before access.castings_of inside http.run_route { access.as_wardrobe returned _ }
claim before access.garments_of inside http.run_route { access.as_wardrobe returned _ }
claim before access.pieces_of inside http.run_route { access.as_wardrobe returned _ }

// There's no other way to a table. If you add one that has sizes, give it a claim above. The last
// three give the buyer two counts and a yes or no, and what their SQL selects is only tested.
claim never uses tables.Shared.whole

claim never uses tables.Shared.rows except [
  access.singers,
  access.castings_of,
  access.garments_of,
  access.pieces_of,
  access.suppliers,
  access.fabrics,
  access.all_productions,
  access.roles_of,
  access.outfits_of,
  access.links_of,
  access.lengths_of,
  access.used_by,
  access.orders_of,
  access.Buying.remakes,
  access.Buying.uncast,
  access.Buying.staleness,
]

// ## The saved pieces follow the plan

// Only these can change what a plan depends on. Each claims that it plans again whatever it has
// changed, so one that's added here needs such a claim too. The exceptions are adding or renaming a
// role, which changes nobody's outfits, and deleting a garment, which takes its pieces with it.
// Renaming a scene claims that it plans only where a piece would be on stage twice.
claim never uses Editing.castings except [casts.set_cast]
claim never uses Editing.links except [outfits.link, outfits.unlink]
claim never uses outfits.link except [outfits.add_outfit, outfits.replace_outfit, revivals.revive]
claim never uses outfits.unlink except [outfits.replace_outfit, outfits.delete_outfit]

claim never uses Editing.outfits except [
  outfits.add_outfit,
  outfits.replace_outfit,
  outfits.delete_outfit,
  outfits.rename_scene,
  revivals.revive,
]

claim never uses Editing.roles except [
  roles.add_role,
  roles.rename_role,
  roles.delete_role,
  revivals.revive,
]

claim never uses Editing.garments except [
  garments.add_garment,
  garments.replace_garment,
  garments.delete_garment,
  revivals.copy_garment,
]

claim never uses revivals.copy_garment except [revivals.copy_garments]
claim never uses revivals.copy_garments except [revivals.revive]

// A piece is only saved as part of a plan, as stock that's about to be planned, or to record
// sewing.
claim never uses Editing.pieces except [
  pieces.replace_pieces,
  pieces.save_fingerprint,
  revivals.copy_parts,
]

claim never uses pieces.replace_pieces except [pieces.replan_garment, pieces.save_stock]
claim never uses pieces.save_fingerprint except [pieces.replan_garment]
claim never uses pieces.replan_garment except [pieces.replan]
claim never uses pieces.save_stock except [pieces.restock]
claim never uses revivals.copy_parts except [revivals.copy_garments]
claim never uses Recording.pieces except [sewing.save_pieces]
claim never uses sewing.save_pieces except [sewing.record_sewn]

// Only recording sewing adds to the fabric that's been used.
claim never uses Recording.used except [sewing.use_fabric]
claim never uses sewing.use_fabric except [sewing.record_sewn]

// ## The server

fn add_routes(edit router: http.Router<Text>) {
  accounts.add_routes(edit router)
  catalog.add_routes(edit router)
  singers.add_routes(edit router)
  productions.add_routes(edit router)
  roles.add_routes(edit router)
  garments.add_routes(edit router)
  outfits.add_routes(edit router)
  casts.add_routes(edit router)
  revivals.add_routes(edit router)
  sewing.add_routes(edit router)
  purchases.add_routes(edit router)
  orders.add_routes(edit router)
  router.health("/healthz", () => true)
}

// HOSTS lists the names that the server answers to, and DATABASE_URL names the database.
fn main() {
  system.private_file_modes()  // so that this machine's other users can't read what it saves
  host = settings.host("HOST") else "127.0.0.1"
  port = settings.port("PORT") else 8080
  admin_token = Keys.get("ADMIN_TOKEN") else fail config.invalid("ADMIN_TOKEN", "it isn't set")
  if not keys.has_min_size(admin_token, 16) {
    fail config.invalid("ADMIN_TOKEN", "it's under 16 bytes, so it could be guessed")
  }

  // Most routes of a production can read or plan a batch of garments. At the quotas, that comes
  // close to the default limit on CPU time.
  http_config = http.Config { max_body: 1 << 20, cpu: 2s, staff_role: Int(Job.admin) }

  // Check the settings first, since a migration can't be undone.
  http_config.validate(host)

  // A production's writers take turns, by a lock on its row. Serializable transactions would
  // conflict across productions too, and a long revival would lose every time.
  var opened = db.open_from_settings(db.all_read_committed())
  opened.migrate<database.Migrations>()

  // Up to four cores serve requests. They share what's created above, and the database's
  // connections. Each has its own copy of anything that's created inside this call.
  cores.each(config.core_count(port), _ => {
    with Db = opened {
      http.serve(
        host,
        port,
        http_config,
        request => access.sign_in(request, admin_token),
        http.json_errors,
        add_routes,
      )
    }
  })
}
