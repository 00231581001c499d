// The roles of a production.
import json { Json }
import sql { Row }
import server/db { Page, Tx }
import server/http { Created }
import server/verbs { Verbs }
import ./access { Editing, Viewing }
import ./api { Added, Name, Paging }
import ./pieces { is_replanned }
import ./quotas { Quota }

pub fn add_routes(edit router: http.Router<Text>) {
  router.query("GET /productions/:production_id/roles", list_roles)
  router.change("POST /productions/:production_id/roles", add_role)
  router.change("PUT /productions/:production_id/roles/:id", rename_role)
  router.change("DELETE /productions/:production_id/roles/:id", delete_role)
}

data Role is Json, Row { id: Int, name: Text }
data NewRole is Json { name: Name }

fn list_roles(production: Viewing, edit tx: Tx, paging: Paging) -> Page<Role> {
  tx.page<Role>(production.roles(), "id", paging.page())
}

// A unique key refuses a name that's taken, with a 409.
fn add_role(production: Editing, edit tx: Tx, new: NewRole) -> Created<Added> {
  added = tx.execute_one<Added>("""
    insert into {production.roles()} (production_id, name) values ({production.id}, {new.name})
    returning id
    """)
  Quota.roles_per_production.check_rows(edit tx, production.viewing().roles())
  api.created(added)
}

fn rename_role(production: Editing, edit tx: Tx, id: Int, new: NewRole) {
  tx.must_change("update {production.roles()} set name = {new.name} where id = {id}")
}

// Its outfits and its place in the cast go too, but its garments stay.
fn delete_role(production: Editing, edit tx: Tx, id: Int) {
  // It finds the role's garments while it still has them, and plans them again once it's gone.
  claim before Editing.roles(_) { worn_by(role_id: id) returned _ }
  claim if succeeds {
    after worn_by returned worn { is_replanned(production.id, worn) }
  }

  claim if succeeds {
    after Editing.roles returned _ { pieces.replan returned _ }
  }

  worn = worn_by(production.viewing(), edit tx, id)
  tx.must_change("delete from {production.roles()} where id = {id}")
  pieces.replan(production, edit tx, worn)
}

fn worn_by(production: Viewing, edit tx: Tx, role_id: Int) -> List<Int> {
  tx.all<Int>("""
    select distinct garment_id from {production.links()}
    where outfit_id = any(array(select id from {production.outfits()} where role_id = {role_id}))
    """)
}
