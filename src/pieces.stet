// The physical pieces of each garment, as they're stored: what has to be done to each, and who
// wears it. plans.stet decides that, and this module feeds it and saves its answers.
import error
import json { AsText }
import sql { Row }
import server/db { Tx }
import ./access { Editing, Viewing }
import ./fits { Fit }
import ./plans { Plan, Work }
import ./quotas { Quota }
import ./wearers { Wearers }

pub data StoredPiece is Row {
  production_id: Int,
  garment_id: Int,
  number: Int,
  work: Work,
  stock_fit: AsText<Fit>?,  // as it came to this production, or none if it's made for it
  fit: AsText<Fit>,         // once the sewing is done
  singer_ids: List<Int>,
}

// Returns each garment's pieces, in order. A garment that has none is left out.
pub fn of_garments(production: Viewing, edit tx: Tx, ids: [Int]) -> Map<Int, List<StoredPiece>> {
  tx.all<StoredPiece>("""
    select * from {production.pieces()} where garment_id = any({ids}) order by garment_id, number
    """)
    .group_by(piece => piece.garment_id)
}

pub fn stock_among(pieces: [StoredPiece]) -> List<Fit> {
  pieces.filter_map(piece => piece.stock_fit?.value)
}

// Replaces a garment's pieces with those that the house has, and plans it again.
pub fn restock(production: Editing, edit tx: Tx, garment_id: Int, stock: [Fit]) {
  Quota.pieces_per_garment.check(stock.size)
  spares = stock.map(fit => plans.Piece { is_new: false, before: fit, after: none })
  rows = to_rows(production.id, garment_id, Plan { pieces: spares, worn: [] }, [])
  replace_pieces(production, edit tx, garment_id, rows)
  replan(production, edit tx, [garment_id])
}

// ## Planning

// A large production is planned a part at a time, to bound the memory and let other requests run.
const garments_per_batch = 10

data Pattern is Row { id: Int, pattern: AsText<Fit> }

pub fn replan_all(production: Editing, edit tx: Tx) {
  replan(production, edit tx, tx.all<Int>("select id from {production.garments()} order by id"))
}

// Plans these garments afresh, from their stock, as if nothing had been sewn for this production.
pub fn replan(production: Editing, edit tx: Tx, garment_ids: [Int]) {
  if garment_ids.is_empty() { return }

  cast = wearers.load(production.viewing(), edit tx)
  var planned = 0
  for batch in garment_ids.chunks(garments_per_batch) {
    stored = of_garments(production.viewing(), edit tx, batch)
    links = wearers.load_links(production.viewing(), edit tx, batch)
    garments = tx.all<Pattern>("select * from {production.garments()} where id = any({batch})")
    for garment in garments {
      before = stored.get(garment.id) else []
      ids = cast.of_garment(links, garment.id)
      plan = plan_garment(garment, stock_among(before), ids, cast)
      rows = to_rows(production.id, garment.id, plan, ids)

      // This stops early where the count at the end is sure to fail.
      planned += rows.size
      Quota.pieces_per_production.check(planned)
      if rows != before { replace_pieces(production, edit tx, garment.id, rows) }
    }
  }

  Quota.pieces_per_production.check_rows(edit tx, production.pieces())
}

fn plan_garment(garment: Pattern, stock: [Fit], singer_ids: [Int], cast: Wearers) -> Plan {
  Quota.singers_per_garment.check(singer_ids.size)
  singers = singer_ids.map(id => cast.measurements_of(id))
  plan = plans.plan(garment.pattern.value, stock, singers) catch e {
    id = singer_ids[e.singer]
    fail error.new(422, "singer {id} was cast with no {e.measure} measurement", code: "unmeasured")
  }

  Quota.pieces_per_garment.check(plan.pieces.size)
  plan
}

fn to_rows(
  production_id: Int,
  garment_id: Int,
  plan: Plan,
  singer_ids: [Int],
) -> List<StoredPiece> {
  var rows = List<StoredPiece>()
  for at, piece in plan.pieces {
    var worn_by = List<Int>()
    for who, id in singer_ids {
      if plan.worn[who] == at { worn_by.push(id) }
    }

    rows.push(StoredPiece {
      production_id,
      garment_id,
      number: at + 1,
      work: piece.work(),
      stock_fit: if piece.is_new { none } else { AsText(piece.before) },
      fit: AsText(piece.after else piece.before),
      singer_ids: worn_by,
    })
  }

  rows
}

fn replace_pieces(production: Editing, edit tx: Tx, garment_id: Int, rows: [StoredPiece]) {
  tx.execute("delete from {production.pieces()} where garment_id = {garment_id}")
  _ = tx.insert_all(production.pieces(), rows)
}
