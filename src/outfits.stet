// What each role wears in each scene. A garment may be in any number of outfits.
//
// A change here can change who wears a garment, so it plans again each one that it touches.
// Renaming a scene can't, and plans only what it has to.
import error
import json { Json }
import sql { Row }
import server/db { Page, Tx }
import server/http { Created }
import server/row
import server/verbs { Verbs }
import ./access { Editing, Viewing }
import ./api { Added, Name, Paging }
import ./pieces { is_replanned }
import ./quotas { Quota }

pub fn add_routes(edit router: http.Router<Text>) {
  router.query("GET /productions/:production_id/outfits", list_outfits)
  router.change("POST /productions/:production_id/outfits", add_outfit)
  router.change("PUT /productions/:production_id/outfits/:id", replace_outfit)
  router.change("DELETE /productions/:production_id/outfits/:id", delete_outfit)
  router.change("POST /productions/:production_id/scenes/rename", rename_scene)
}

pub data Outfit is Json, Row { id: Int, role_id: Int, scene: Text, garment_ids: List<Int> }

fn list_outfits(production: Viewing, edit tx: Tx, paging: Paging) -> Page<Outfit> {
  tx.page<Outfit>(with_garments(production), "id", paging.page())
}

pub fn with_garments(production: Viewing) -> sql.Rows<Outfit> {
  """
    select id, role_id, scene, array(
      select garment_id from {production.links()} where outfit_id = outfit.id order by garment_id
    ) as garment_ids
    from {production.outfits()}
    """
}

type GarmentIds = Set<Int> where it.size <= 50, "can list up to 50 garments"
data NewOutfit is Json { role_id: Int, scene: Name, garment_ids: GarmentIds }

// Each garment that was put in an outfit has since been planned again.
spec fn linked_are_replanned(production_id: Int) -> Bool {
  after link(_, _, _, linked) returned _ { is_replanned(production_id, linked) }
}

spec fn unlinked_are_replanned(production_id: Int) -> Bool {
  after unlink returned unlinked { is_replanned(production_id, unlinked) }
}

fn add_outfit(production: Editing, edit tx: Tx, new: NewOutfit) -> Created<Added> {
  claim before Editing.outfits(_) { pieces.replan never called }
  claim if succeeds { linked_are_replanned(production.id) }

  check_ids(production.viewing(), edit tx, new)
  id = row.required(tx.execute_one<Int>("""
    insert into {production.outfits()} (production_id, role_id, scene)
    values ({production.id}, {new.role_id}, {new.scene}) returning id
    """))
  Quota.outfits_per_production.check_rows(edit tx, production.viewing().outfits())
  link(production, edit tx, id, new.garment_ids.keys())
  pieces.replan(production, edit tx, new.garment_ids.keys())
  Created(Added { id })
}

fn replace_outfit(production: Editing, edit tx: Tx, id: Int, new: NewOutfit) {
  claim before Editing.outfits(_) { pieces.replan never called }
  claim if succeeds { linked_are_replanned(production.id) }

  // A new role changes who wears all of its garments, so those that stay are taken out too.
  claim if succeeds {
    unlink(outfit_id: id) returned _ and unlinked_are_replanned(production.id)
  }

  check_ids(production.viewing(), edit tx, new)
  _ = error.found(tx.execute_one<Int>("""
    update {production.outfits()} set role_id = {new.role_id}, scene = {new.scene}
    where id = {id} returning id
    """))
  unlinked = unlink(production, edit tx, id)
  link(production, edit tx, id, new.garment_ids.keys())
  pieces.replan(production, edit tx, Set.of(unlinked).union(new.garment_ids).keys())
}

fn delete_outfit(production: Editing, edit tx: Tx, id: Int) {
  // Deleting it first would take its garments with it, and none would be left to plan.
  claim before Editing.outfits(_) {
    unlink(outfit_id: id) returned _ and pieces.replan never called
  }

  claim if succeeds { unlinked_are_replanned(production.id) }

  unlinked = unlink(production, edit tx, id)
  tx.must_change("delete from {production.outfits()} where id = {id}")
  pieces.replan(production, edit tx, unlinked)
}

data Renaming is Json { from: Name, to: Name }

// The workroom may have begun on the pieces, so they're left alone, unless joining two scenes would
// put one piece on stage twice. That can only happen to a garment that's worn in both.
fn rename_scene(production: Editing, edit tx: Tx, names: Renaming) {
  // The garments that are in both scenes are found before the outfits change, and checked after.
  claim before Editing.outfits(_) { worn_in_both returned _ and pieces.clashing never called }
  claim before pieces.clashing(checked_in, _, ids) {
    checked_in.id == production.id and any worn_in_both(from, _, asked) returned in_both {
      from.id == production.id and asked == names and in_both == ids
    }
  }

  // Those that clash are planned again, and no others are.
  claim if succeeds and names.from != names.to {
    any pieces.clashing returned found { is_replanned(production.id, found) }
  }

  claim before pieces.replan(planned_in, _, ids) {
    planned_in.id == production.id and any pieces.clashing returned found { found == ids }
  }

  claim if names.from == names.to { pieces.replan never called }

  in_both = worn_in_both(production.viewing(), edit tx, names)
  renamed = tx.execute_all<Int>(
    "update {production.outfits()} set scene = {names.to} where scene = {names.from} returning id"
  )
  if renamed.is_empty() {
    fail error.new(422, "no outfit has that scene", code: "unknown_scene")
  }

  if names.from == names.to { return }

  pieces.replan(production, edit tx, pieces.clashing(production.viewing(), edit tx, in_both))
}

fn worn_in_both(production: Viewing, edit tx: Tx, names: Renaming) -> List<Int> {
  in_from = worn_in(production, edit tx, names.from)
  in_from.intersection(worn_in(production, edit tx, names.to)).keys()
}

fn worn_in(production: Viewing, edit tx: Tx, scene: Str) -> Set<Int> {
  Set.of(tx.all<Int>("""
    select distinct garment_id from {production.links()}
    where outfit_id = any(array(select id from {production.outfits()} where scene = {scene}))
    """))
}

fn check_ids(production: Viewing, edit tx: Tx, new: NewOutfit) {
  roles = tx.all<Int>("select id from {production.roles()} where id = {new.role_id}")
  api.check_found("role", [new.role_id], roles)

  wanted = new.garment_ids.keys()
  garments = tx.all<Int>("select id from {production.garments()} where id = any({wanted})")
  api.check_found("garment", wanted, garments)
}

data Link is Row { production_id: Int, outfit_id: Int, garment_id: Int }

pub fn link(production: Editing, edit tx: Tx, outfit_id: Int, garment_ids: [Int]) {
  links =
    garment_ids.map(garment_id => Link { production_id: production.id, outfit_id, garment_id })
  _ = tx.insert_all(production.links(), links)
}

// Returns the garments that were in the outfit.
fn unlink(production: Editing, edit tx: Tx, outfit_id: Int) -> List<Int> {
  tx.execute_all<Int>(
    "delete from {production.links()} where outfit_id = {outfit_id} returning garment_id"
  )
}
