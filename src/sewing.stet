// The workroom's list of what's still to be sewn, and its record of what's done.
import error
import json { Json }
import sql { Row }
import server/db { Page, Tx }
import server/http
import server/verbs { Verbs }
import ./access { Recording, Viewing }
import ./fits { Fit }
import ./garments { GarmentPaging, Piece }
import ./piece_rows { StoredPiece }
import ./pieces

pub fn add_routes(edit router: http.Router<Text>) {
  router.query("GET /productions/:production_id/work", list_work)
  router.change("POST /productions/:production_id/garments/:id/sewn", record_sewn)
}

// ## What's still to be sewn

data Named is Row { id: Int, name: Text }
data GarmentToSew is Json { id: Int, name: Text, pieces: List<Piece> }

fn list_work(production: Viewing, edit tx: Tx, paging: GarmentPaging) -> Page<GarmentToSew> {
  // Postgres would turn an `exists` into a join, which database.stet says to avoid.
  unfinished = production.garments().where("""
    (select count(*) from {production.pieces()}
      where piece.garment_id = garment.id and piece.work in ('alter', 'remake')) > 0
    """)
  page = tx.page<Named>(unfinished, "id", paging.page())
  stored = pieces.of_garments(production, edit tx, page.items.map(garment => garment.id))
  items = page.items.map(garment => {
    own_pieces = stored.get(garment.id) else panic("a query sees the database at one moment")
    to_sew = own_pieces.filter(piece => piece.work is :alter | :remake)
    GarmentToSew {
      id: garment.id,
      name: garment.name,
      pieces: to_sew.map(piece => garments.describe(piece)),
    }
  })

  Page { items, next: page.next }
}

// ## Recording a piece

// The fit is there to show that the plan is still the one that the workroom followed.
data Sewn is Json { singer_id: Int, fit: Fit }

// This doesn't plan the garment again, since the workroom may have begun on its other pieces.
fn record_sewn(production: Recording, edit tx: Tx, id: Int, sewn: Sewn) {
  _ = error.found(tx.one<Int>("select id from {production.viewing().garments()} where id = {id}"))
  stored = pieces.of_garment(production.viewing(), edit tx, id)
  at = sewn.find_in(stored) else fail error.conflict(
    "singer {sewn.singer_id} has no piece with that fit",
    code: "plan_changed",
  )

  if stored[at].work == :keep { return }
  if stored[at].work == :remake { use_fabric(production, edit tx, id) }
  save_pieces(production, edit tx, stored, after_sewing(stored, at))
}

fn Sewn.find_in(self, rows: [StoredPiece]) -> Size? {
  try rows.find_where(row => row.singer_ids.has(@singer_id) and fits.is_same(row.fit.value, @fit))
}

// Returns a garment's pieces once the one at this position has been altered or made.
fn after_sewing(stored: [StoredPiece], at: Size) -> List<StoredPiece> {
  // The stock comes first, so a new piece joins its end by going ahead of the other remakes.
  place = stored[..at].find_where(row => row.work == :remake) else at
  var rows = copy stored
  piece = rows.remove(at)
  rows.insert(place, StoredPiece { ..piece, work: :keep, stock_fit: piece.fit, was_sewn: true })
  List.filled_by(rows.size, position => StoredPiece { ..rows[position], number: position + 1 })
}

// The rows are changed where they are, since a revived production may neither gain nor lose one.
fn save_pieces(production: Recording, edit tx: Tx, before: [StoredPiece], after: [StoredPiece]) {
  for at, row in after {
    if row == before[at] { continue }
    tx.must_change("""
      update {production.pieces()}
      set work = {row.work}, stock_fit = {row.stock_fit}, fit = {row.fit},
        singer_ids = {row.singer_ids}::int8[], was_sewn = {row.was_sewn}
      where garment_id = {row.garment_id} and number = {row.number}
      """)
  }
}

// Counts the lengths that one piece of the garment now takes as used.
fn use_fabric(production: Recording, edit tx: Tx, garment_id: Int) {
  tx.execute("""
    insert into {production.used()} (production_id, fabric_id, length_cm)
    select production_id, fabric_id, length_cm
    from {production.viewing().lengths()} where garment_id = {garment_id}
    on conflict (production_id, fabric_id)
      do update set length_cm = used_fabric.length_cm + excluded.length_cm
    """)
}
