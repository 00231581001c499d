// What the buyer is told: which garments have to be sewn, and what fabric that takes.
import json { Json }
import sql { Row }
import server/db { Tx }
import server/http
import server/verbs { Verbs }
import ./access { Buying, Remake }

pub fn add_routes(edit router: http.Router<Text>) {
  router.query("GET /productions/:production_id/purchases", list_purchases)
}

data Purchases is Json {
  to_sew: List<Remake>,
  fabrics: List<FabricToBuy>,
  uncast_roles: Int,  // If there are any, the lists may yet grow.
}

data FabricToBuy is Json, Row {
  fabric_id: Int,
  fabric: Text,
  length_cm: Int,
  supplier_id: Int,
  supplier: Text,
  contact: Text,
}

fn list_purchases(production: Buying, edit tx: Tx) -> Purchases {
  to_sew = tx.all<Remake>("select * from {production.remakes()} remake order by garment_id")
  fabrics = tx.all<FabricToBuy>("""
    select fabric.id as fabric_id, fabric.name as fabric,
      sum(remake.pieces * length_cm)::bigint as length_cm,
      supplier.id as supplier_id, supplier.name as supplier, supplier.contact
    from {production.remakes()} remake
    join {production.lengths()} using (garment_id)
    join {access.fabrics(production.by)} on fabric.id = fabric_id
    join {access.suppliers(production.by)} on supplier.id = supplier_id
    group by fabric.id, fabric.name, supplier.id, supplier.name, supplier.contact
    order by supplier.id, fabric.id
    """)
  Purchases { to_sew, fabrics, uncast_roles: production.count_uncast_roles(edit tx) }
}
