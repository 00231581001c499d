// The physical pieces of each garment, as they're stored: what has to be done to each, and who
// wears it. Planning a garment takes four steps, each of which calls the next:
//
// - `replan`, here, loads its rows and its singers, and saves the answer.
// - `replans.keep_or_replace` chooses between the stored plan and a new one.
// - `new_plans.from_stock` makes the new one, as rows.
// - `plans.share_out` decides who has which piece.
import server/db { Tx }
import ./access { Editing, Viewing }
import ./demands { Demand }
import ./piece_rows { Garment, StoredPiece }
import ./plan_rules
import ./quotas { Quota }
import ./replans
import ./stored_plans
import ./wearers { Link, Wearers }

// Returns each garment's pieces, in order. A garment that has none is left out.
pub fn of_garments(production: Viewing, edit tx: Tx, ids: [Int]) -> Map<Int, List<StoredPiece>> {
  tx.all<StoredPiece>("""
    select * from {production.pieces()} where garment_id = any({ids}) order by garment_id, number
    """)
    .group_by(piece => piece.garment_id)
}

pub fn of_garment(production: Viewing, edit tx: Tx, id: Int) -> List<StoredPiece> {
  tx.all<StoredPiece>("select * from {production.pieces()} where garment_id = {id} order by number")
}

// Replaces a garment's rows with these, which hold its stock, and plans it again. Saving them only
// to load them again costs a few statements. But it leaves `replan` as the one way to plan a
// garment, with its claims and its quotas, and that starts from the stored rows.
pub fn restock(production: Editing, edit tx: Tx, garment_id: Int, rows: [StoredPiece]) {
  claim before save_stock(saved_in, _, id, saved) {
    saved_in.id == production.id and id == garment_id and saved == rows
  }

  claim if succeeds {
    save_stock returned _
      and after save_stock returned _ { is_replanned(production.id, [garment_id]) }
  }

  save_stock(production, edit tx, garment_id, rows)
  replan(production, edit tx, [garment_id])
}

fn save_stock(production: Editing, edit tx: Tx, garment_id: Int, rows: [StoredPiece]) {
  claim before replace_pieces(saved_in, _, id, saved) {
    saved_in.id == production.id and id == garment_id and saved == rows
  }

  claim if succeeds { replace_pieces returned _ }

  Quota.pieces_per_garment.check(rows.count(row => row.stock_fit is not none))
  replace_pieces(production, edit tx, garment_id, rows)
}

// ## Planning

// A large production is planned a part at a time, to bound the memory and let other requests run.
const garments_per_batch = 10

// What's stored of a few garments.
data Batch { garments: Map<Int, Garment>, pieces: Map<Int, List<StoredPiece>>, links: List<Link> }

fn load_batch(production: Viewing, edit tx: Tx, ids: [Int]) -> Batch {
  garments = tx.all<Garment>("select * from {production.garments()} where id = any({ids})")
  Batch {
    garments: Map.of(garments, garment => (garment.id, garment)),
    pieces: of_garments(production, edit tx, ids),
    links: wearers.load_links(production, edit tx, ids),
  }
}

// There's been a call that planned all of these garments again.
pub spec fn is_replanned(production_id: Int, garment_ids: [Int]) -> Bool {
  any replan(production, _, planned) returned _ {
    production.id == production_id and every id in garment_ids { planned.has(id) }
  }
}

pub spec fn is_all_replanned(production_id: Int) -> Bool {
  any replan_all(production, _) returned _ { production.id == production_id }
}

pub fn replan_all(production: Editing, edit tx: Tx) {
  claim if succeeds {
    any all_garments(of, _) returned ids { of.id == production.id and is_replanned(of.id, ids) }
  }

  replan(production, edit tx, all_garments(production.viewing(), edit tx))
}

pub fn all_garments(production: Viewing, edit tx: Tx) -> List<Int> {
  tx.all<Int>("select id from {production.garments()} order by id")
}

// Plans these garments again, from their stock, which has the sewing that's been recorded.
pub fn replan(production: Editing, edit tx: Tx, garment_ids: [Int]) {
  // None of them is left out, and no other is planned.
  claim if succeeds {
    every id in garment_ids { replan_garment(id: id) returned _ }
  }

  claim before replan_garment(_, _, _, _, id) { garment_ids.has(id) }

  // Each is planned from this production's cast, and from rows that were loaded for that garment.
  claim before replan_garment(planned_in, _, cast, _, _) {
    planned_in.id == production.id and any wearers.load(from, _) returned loaded {
      from.id == production.id and identical(loaded, cast)
    }
  }

  claim before replan_garment(_, _, _, batch, id) {
    any load_batch(from, _, ids) returned loaded {
      from.id == production.id and ids.has(id) and identical(loaded, batch)
    }
  }

  if garment_ids.is_empty() { return }

  cast = wearers.load(production.viewing(), edit tx)
  var planned = 0
  for ids in garment_ids.chunks(garments_per_batch) {
    invariant every id in garment_ids {
      replan_garment(id: id) returned _ or any later in _rest.remaining() { later.has(id) }
    }

    batch = load_batch(production.viewing(), edit tx, ids)
    for at, id in ids {
      invariant every done in ids[..at] { replan_garment(id: done) returned _ }

      // This stops early where the count at the end is sure to fail.
      planned += replan_garment(production, edit tx, cast, batch, id)
      Quota.pieces_per_production.check(planned)
    }
  }

  Quota.pieces_per_production.check_rows(edit tx, production.viewing().pieces())
}

// The rows are a plan for the garment, from the stock that it had, for just those who wear it.
spec fn is_plan_for(rows: [StoredPiece], cast: Wearers, batch: Batch, id: Int) -> Bool {
  batch.garments.get(id) is some(garment)
    and replans.is_replan(rows, batch.pieces.get(id) else [], Demand {
      garment,
      singer_ids: cast.of_garment(batch.links, id),
      singers: cast.measurements,
      together: cast.together_in(batch.links, id),
    })
}

// Returns how many pieces the garment now has.
fn replan_garment(production: Editing, edit tx: Tx, cast: Wearers, batch: Batch, id: Int) -> Size {
  // Only its plan is saved, and that's skipped only if the stored rows are its plan already.
  claim before replace_pieces(saved_in, _, garment_id, rows) {
    saved_in.id == production.id and garment_id == id and is_plan_for(rows, cast, batch, id)
  }

  claim before save_fingerprint(saved_in, _, garment_id, fingerprint) {
    saved_in.id == production.id
      and garment_id == id
      and is_plan_for(
        replans.with_fingerprint(batch.pieces.get(id) else [], fingerprint),
        cast,
        batch,
        id,
      )
  }

  claim if succeeds {
    replace_pieces returned _
      or save_fingerprint returned _
      or is_plan_for(batch.pieces.get(id) else [], cast, batch, id)
  }

  garment = batch.garments.get(id) else panic("a route only plans its production's garments")
  stored = batch.pieces.get(id) else []
  singer_ids = cast.of_garment(batch.links, id)
  Quota.singers_per_garment.check(singer_ids.size)
  together = cast.together_in(batch.links, id)
  rows = replans.keep_or_replace(stored, Demand {
    garment,
    singer_ids,
    singers: cast.measurements,
    together,
  })

  Quota.pieces_per_garment.check(rows.size)
  if rows == stored { return rows.size }

  if rows.first()?.fingerprint is some(fingerprint)
      and rows == replans.with_fingerprint(stored, fingerprint) {
    save_fingerprint(production, edit tx, id, fingerprint)
  } else {
    replace_pieces(production, edit tx, id, rows)
  }

  rows.size
}

// This is several times quicker than writing their fits again.
fn save_fingerprint(production: Editing, edit tx: Tx, garment_id: Int, fingerprint: Int) {
  tx.execute(
    "update {production.pieces()} set planned_for = {fingerprint} where garment_id = {garment_id}"
  )
}

fn replace_pieces(production: Editing, edit tx: Tx, garment_id: Int, rows: [StoredPiece]) {
  tx.execute("delete from {production.pieces()} where garment_id = {garment_id}")
  _ = tx.insert_all(production.pieces(), rows)
}

// ## Plans that no longer keep singers apart

// Returns those of these garments in which singers who share a piece are now together.
pub fn clashing(production: Viewing, edit tx: Tx, garment_ids: [Int]) -> List<Int> {
  // None with a clash is left out, and no other is returned.
  claim if succeeds {
    every id in garment_ids { result.has(id) or has_clash(id: id) returned false }
  }

  claim if succeeds {
    every id in result { garment_ids.has(id) and has_clash(id: id) returned true }
  }

  // Each is judged by this production's cast, and by rows that were loaded for that garment.
  claim before has_clash(cast, _, _) {
    any wearers.load(from, _) returned loaded {
      from.id == production.id and identical(loaded, cast)
    }
  }

  claim before has_clash(_, batch, id) {
    any load_batch(from, _, ids) returned loaded {
      from.id == production.id and ids.has(id) and identical(loaded, batch)
    }
  }

  if garment_ids.is_empty() { return [] }

  cast = wearers.load(production, edit tx)
  var found = List<Int>()
  for ids in garment_ids.chunks(garments_per_batch) {
    invariant every id in garment_ids {
      found.has(id)
        or has_clash(id: id) returned false
        or any later in _rest.remaining() { later.has(id) }
    }

    batch = load_batch(production, edit tx, ids)
    spec earlier = found
    for at, id in ids {
      invariant every done in earlier { found.has(done) }
      invariant every done in ids[..at] { found.has(done) or has_clash(id: done) returned false }

      if has_clash(cast, batch, id) { found.push(id) }
    }
  }

  found
}

fn has_clash(cast: Wearers, batch: Batch, id: Int) -> Bool {
  claim result
    != plan_rules.keeps_apart(batch.pieces.get(id) else [], cast.together_in(batch.links, id))

  stored = batch.pieces.get(id) else []
  stored_plans.has_clash(stored, cast.together_in(batch.links, id))
}
