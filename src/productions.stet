// Productions. Every employee may list them, but only wardrobe staff see what's in one.
import error
import json { Json }
import sql { Row }
import server/db { Page, Tx }
import server/http { Created }
import server/verbs { Verbs }
import ./access { Editing, Employee, Wardrobe }
import ./api { Added, Name, Paging }

pub fn add_routes(edit router: http.Router<Text>) {
  router.read("GET /productions", list_productions)
  router.change("POST /productions", add_production)
  router.change("PUT /productions/:production_id", rename_production)
  router.change("DELETE /productions/:production_id", delete_production)
}

data Production is Json, Row { id: Int, name: Text, source_id: Int? }
data NewProduction is Json { name: Name }

fn list_productions(employee: Employee, paging: Paging) -> Page<Production> {
  db.page<Production>(access.productions(employee), "id", paging.page())
}

fn add_production(staff: Wardrobe, edit tx: Tx, new: NewProduction) -> Created<Added> {
  Created(Added { id: access.add_production(staff, edit tx, new.name).id })
}

fn rename_production(production: Editing, edit tx: Tx, new: NewProduction) {
  tx.must_change("update {production.row()} set name = {new.name}")
}

// All that's in it goes too. If it's a revival, its source can then be changed or revived again.
fn delete_production(production: Editing, edit tx: Tx) {
  sewn = production.viewing().pieces().where("was_sewn")
  if tx.one<Int>("select number from {sewn} limit 1") is not none {
    fail error.conflict("this production has sewn pieces", code: "has_sewing")
  }

  if tx.one<Int>("select id from {production.viewing().orders()} limit 1") is not none {
    fail error.conflict("this production has orders", code: "has_orders")
  }

  tx.must_change("delete from {production.row()}")
}
