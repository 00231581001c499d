// The physical pieces of each garment, as they're stored.
import json { AsText }
import sql { Row }
import server/db { Tx }
import ./access { Editing, Viewing }
import ./fits { Fit }
import ./plans { Work }

pub data StoredPiece is Row {
  production_id: Int,
  garment_id: Int,
  number: Int,
  work: Work,
  stock_fit: AsText<Fit>?,  // as it came to this production, or none if it's made for it
  fit: AsText<Fit>,         // once the sewing is done
}

// Returns each garment's pieces, in order. A garment that has none is left out.
pub fn of_garments(production: Viewing, edit tx: Tx, ids: [Int]) -> Map<Int, List<StoredPiece>> {
  tx.all<StoredPiece>("""
    select * from {production.pieces()} where garment_id = any({ids}) order by garment_id, number
    """)
    .group_by(piece => piece.garment_id)
}

// Replaces a garment's pieces with those that the house has.
pub fn restock(production: Editing, edit tx: Tx, garment_id: Int, stock: [Fit]) {
  var rows = List<StoredPiece>()
  for at, fit in stock {
    rows.push(StoredPiece {
      production_id: production.id,
      garment_id,
      number: at + 1,
      work: :spare,
      stock_fit: AsText(fit),
      fit: AsText(fit),
    })
  }

  tx.execute("delete from {production.pieces()} where garment_id = {garment_id}")
  _ = tx.insert_all(production.pieces(), rows)
}
