// What the buyer is told: which garments have to be sewn, and what fabric that takes.
import json { Json }
import sql { Row }
import server/db { Tx }
import server/http
import server/verbs { Verbs }
import ./access { Buying, Remake }
import ./catalog { Supplier }

pub fn add_routes(edit router: http.Router<Text>) {
  router.query("GET /productions/:production_id/purchases", list_purchases)
}

data Purchases is Json {
  to_sew: List<Remake>,
  fabrics: List<FabricToBuy>,
  uncast_roles: Int,  // If there are any, the lists may yet grow.
}

data FabricToBuy { fabric_id: Int, fabric: Text, length_cm: Int, supplier: Supplier }

data Length is Row { garment_id: Int, fabric_id: Int, length_cm: Int }
data Fabric is Row { fabric_id: Int, fabric: Text, supplier: Supplier }

fn list_purchases(production: Buying, edit tx: Tx) -> Purchases {
  to_sew = production.remakes(edit tx)
  totals = total_lengths(production, edit tx, to_sew)
  found = tx.all<Fabric>("""
    select fabric.id as fabric_id, fabric.name as fabric, supplier.*
    from {access.fabrics(production.by)}
    join {access.suppliers(production.by)} on supplier.id = supplier_id
    where fabric.id = any({totals.keys()}) order by supplier.id, fabric.id
    """)
  fabrics = found.map(row => FabricToBuy {
    fabric_id: row.fabric_id,
    fabric: row.fabric,
    length_cm: totals.get(row.fabric_id) else panic("it was looked up by its total"),
    supplier: row.supplier,
  })

  Purchases { to_sew, fabrics, uncast_roles: production.count_uncast_roles(edit tx) }
}

// Returns the centimetres that are needed, by the fabric's id.
fn total_lengths(production: Buying, edit tx: Tx, to_sew: [Remake]) -> Map<Int, Int> {
  pieces = Map.of(to_sew, remake => (remake.garment_id, remake.pieces))
  var totals = Map<Int, Int>()
  for length in tx.all<Length>("select * from {production.lengths()}") {
    count = pieces.get(length.garment_id) else continue
    totals.get_or_insert(length.fabric_id, 0) += count * length.length_cm
  }

  totals
}
