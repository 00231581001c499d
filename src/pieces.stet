// The physical pieces of each garment, as they're stored: what has to be done to each, and who
// wears it. piece_rows.stet decides that, and this module feeds it and saves its answers.
import server/db { Tx }
import ./access { Editing, Viewing }
import ./fits { Fit }
import ./piece_rows { Garment, StoredPiece, stock_among }
import ./quotas { Quota }
import ./wearers

// Returns each garment's pieces, in order. A garment that has none is left out.
pub fn of_garments(production: Viewing, edit tx: Tx, ids: [Int]) -> Map<Int, List<StoredPiece>> {
  tx.all<StoredPiece>("""
    select * from {production.pieces()} where garment_id = any({ids}) order by garment_id, number
    """)
    .group_by(piece => piece.garment_id)
}

// Replaces a garment's pieces with those that the house has, and plans it again.
pub fn restock(production: Editing, edit tx: Tx, garment: Garment, stock: [Fit]) {
  Quota.pieces_per_garment.check(stock.size)
  replace_pieces(production, edit tx, garment.id, piece_rows.plan(garment, stock, [], Map()))
  replan(production, edit tx, [garment.id])
}

// ## Planning

// A large production is planned a part at a time, to bound the memory and let other requests run.
const garments_per_batch = 10

pub fn replan_all(production: Editing, edit tx: Tx) {
  replan(production, edit tx, tx.all<Int>("select id from {production.garments()} order by id"))
}

// Plans these garments afresh, from their stock, as if nothing had been sewn for this production.
pub fn replan(production: Editing, edit tx: Tx, garment_ids: [Int]) {
  if garment_ids.is_empty() { return }

  cast = wearers.load(production.viewing(), edit tx)
  var planned = 0
  for batch in garment_ids.chunks(garments_per_batch) {
    stored = of_garments(production.viewing(), edit tx, batch)
    links = wearers.load_links(production.viewing(), edit tx, batch)
    garments = tx.all<Garment>("select * from {production.garments()} where id = any({batch})")
    for garment in garments {
      before = stored.get(garment.id) else []
      ids = cast.of_garment(links, garment.id)
      Quota.singers_per_garment.check(ids.size)
      rows = piece_rows.plan(garment, stock_among(before), ids, cast.measurements)
      Quota.pieces_per_garment.check(rows.size)

      // This stops early where the count at the end is sure to fail.
      planned += rows.size
      Quota.pieces_per_production.check(planned)
      if rows != before { replace_pieces(production, edit tx, garment.id, rows) }
    }
  }

  Quota.pieces_per_production.check_rows(edit tx, production.pieces())
}

fn replace_pieces(production: Editing, edit tx: Tx, garment_id: Int, rows: [StoredPiece]) {
  tx.execute("delete from {production.pieces()} where garment_id = {garment_id}")
  _ = tx.insert_all(production.pieces(), rows)
}
