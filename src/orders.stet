// The fabric that's been ordered for a production, or set aside for it from the house's own store.
import json { Json }
import sql { Row }
import server/db { Page, Tx }
import server/http { Created }
import server/verbs { Verbs }
import ./access { Buying, Ordering }
import ./api { Added, Paging }

pub fn add_routes(edit router: http.Router<Text>) {
  router.query("GET /productions/:production_id/orders", list_orders)
  router.change("POST /productions/:production_id/orders", add_order)
  router.change("DELETE /productions/:production_id/orders/:id", delete_order)
}

type Centimetres = Int where 1 <= it <= 1_000_000_000

data Order is Json, Row { id: Int, fabric_id: Int, length_cm: Int }
data NewOrder is Json { fabric_id: Int, length_cm: Centimetres }

fn list_orders(production: Buying, edit tx: Tx, paging: Paging) -> Page<Order> {
  tx.page<Order>(production.orders(), "id", paging.page())
}

fn add_order(production: Ordering, edit tx: Tx, new: NewOrder) -> Created<Added> {
  found = tx.all<Int>("select id from {access.fabrics(production.by)} where id = {new.fabric_id}")
  api.check_found("fabric", [new.fabric_id], found)
  api.created(tx.execute_one<Added>("""
    insert into {production.orders()} (production_id, fabric_id, length_cm)
    values ({production.id}, {new.fabric_id}, {new.length_cm}) returning id
    """))
}

fn delete_order(production: Ordering, edit tx: Tx, id: Int) {
  tx.must_change("delete from {production.orders()} where id = {id}")
}
