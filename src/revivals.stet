// Copies a production for a new cast.
import json { Json }
import sql { Row }
import server/db { Tx }
import server/http { Created }
import server/row
import server/verbs { Verbs }
import ./access { Editing, Viewing }
import ./api { Added, Name }
import ./casts { Cast }
import ./outfits { Outfit }
import ./pieces

pub fn add_routes(edit router: http.Router<Text>) {
  // A production at its quotas takes up to 15 s, and a busy database can take several times that.
  router.with(http.Options { time_limit: 2m }, group => {
    group.change("POST /productions/:production_id/revival", revive)
  })
}

data NewRevival is Json { name: Name, cast: Cast }

spec fn all_are_copied(production_id: Int) -> Bool {
  any pieces.all_garments(source, _) returned ids {
    source.id == production_id and every id in ids { copy_garment(source_id: id) returned _ }
  }
}

// The source is a Viewing, so nothing here can change it.
fn revive(source: Viewing, edit tx: Tx, new: NewRevival) -> Created<Added> {
  // Nothing is read from the source until it's locked, or the copy could miss a late change.
  claim before Viewing.roles(_) { Viewing.add_revival returned _ }
  claim before Viewing.garments(_) { Viewing.add_revival returned _ }
  claim before Viewing.lengths(_) { Viewing.add_revival returned _ }
  claim before Viewing.pieces(_) { Viewing.add_revival returned _ }
  claim before Viewing.outfits(_) { Viewing.add_revival returned _ }
  claim before Viewing.links(_) { Viewing.add_revival returned _ }

  // Each of the source's garments is copied, and none of them twice.
  claim before copy_garment(_, _, _, id) { copy_garment(source_id: id) never called }
  claim if succeeds { all_are_copied(source.id) }

  // A revival adds no garment in any other way.
  claim never uses Editing.garments except [copy_garment]

  // Every scene's outfit is given those same copies.
  claim before copy_outfit(_, _, _, _, given) {
    any copy_garments returned made { identical(made, given) }
  }

  // Everything is copied before anything is planned.
  claim before Editing.garments(_) { pieces.replan never called }
  claim before copy_parts { pieces.replan never called }
  claim before Editing.outfits(_) { pieces.replan never called }
  claim before Editing.links(_) { pieces.replan never called }
  claim if succeeds { pieces.is_all_replanned(result.value.id) }

  revival = source.add_revival(edit tx, new.name)
  garments = copy_garments(source, revival, edit tx)
  roles = copy_roles(source, revival, edit tx)
  for outfit in tx.all<Outfit>("select * from {outfits.with_garments(source)} outfit order by id") {
    copy_outfit(revival, edit tx, outfit, roles, garments)
  }

  casts.set_cast(revival, edit tx, new.cast)
  Created(Added { id: revival.id })
}

// The id of each row's one copy.
type Copies { by_source: Map<Int, Int> }
data Copied is Row { source_id: Int?, id: Int }

fn Copies.new(rows: [Copied]) -> Copies {
  Copies {
    by_source: Map.of(rows, made => (made.source_id else panic("a copy has a source"), made.id)),
  }
}

fn Copies.copy_of(self, source_id: Int) -> Int {
  @by_source.get(source_id) else panic("a production's rows only refer to its own")
}

// This goes by the production's own list of garments, and not through the outfits, so that each is
// copied once however many scenes it's in.
fn copy_garments(source: Viewing, revival: Editing, edit tx: Tx) -> Copies {
  claim if succeeds { all_are_copied(source.id) }

  // Each copy gets its own source's fabrics and pieces, once.
  claim before copy_parts(source_id: from) { copy_parts(source_id: from) never called }
  claim if succeeds {
    every source_id, id in result.by_source { copy_parts(source_id: source_id, id: id) returned _ }
  }

  source_ids = Set.of(pieces.all_garments(source, edit tx))
  for source_id in source_ids {
    invariant every id in source_ids { _rest.has(id) or copy_garment(source_id: id) returned _ }

    copy_garment(source, revival, edit tx, source_id)
  }

  // Reading the ids afterward saves waiting for each insert.
  copies = Copies(tx.all<Copied>("select * from {revival.viewing().garments()} order by id"))
  for source_id, id in copies.by_source { copy_parts(source, revival, edit tx, source_id, id) }
  copies
}

fn copy_garment(source: Viewing, revival: Editing, edit tx: Tx, source_id: Int) {
  tx.execute("""
    insert into {revival.garments()} (production_id, source_id, name, pattern)
    select {revival.id}, id, name, pattern from {source.garments()} where id = {source_id}
    """)
}

fn copy_parts(source: Viewing, revival: Editing, edit tx: Tx, source_id: Int, id: Int) {
  tx.execute("""
    insert into {revival.lengths()} (production_id, garment_id, fabric_id, length_cm)
    select {revival.id}, {id}, fabric_id, length_cm
    from {source.lengths()} where garment_id = {source_id}
    """)

  // The revival's stock is every piece of the source, as it is once the source's sewing is done.
  // Their singers are keeping them, which is the plan to beat if the cast is the same.
  tx.execute("""
    insert into {revival.pieces()}
      (production_id, garment_id, number, work, stock_fit, fit, singer_ids)
    select {revival.id}, {id}, number, case work when 'spare' then 'spare' else 'keep' end,
      fit, fit, singer_ids
    from {source.pieces()} where garment_id = {source_id}
    """)
}

fn copy_roles(source: Viewing, revival: Editing, edit tx: Tx) -> Copies {
  Copies(tx.execute_all<Copied>("""
    insert into {revival.roles()} (production_id, source_id, name)
    select {revival.id}, id, name from {source.roles()} order by id
    returning source_id, id
    """))
}

fn copy_outfit(revival: Editing, edit tx: Tx, outfit: Outfit, roles: Copies, garments: Copies) {
  // It has the copy of each garment that the source's outfit has, and no others.
  claim if succeeds { outfits.link returned _ }
  claim before outfits.link(_, _, _, linked) {
    linked.size == outfit.garment_ids.size and every at, source_id in outfit.garment_ids {
      garments.by_source.get(source_id) == linked[at]
    }
  }

  id = row.required(tx.execute_one<Int>("""
    insert into {revival.outfits()} (production_id, source_id, role_id, scene)
    values ({revival.id}, {outfit.id}, {roles.copy_of(outfit.role_id)}, {outfit.scene})
    returning id
    """))
  outfits.link(
    revival,
    edit tx,
    id,
    outfit.garment_ids.map(source_id => garments.copy_of(source_id)),
  )
}
