// The workroom's list of what's still to be sewn, and its record of what's done.
import error
import json { Json }
import sql { Row }
import server/db { Page, Tx }
import server/http
import server/verbs { Verbs }
import ./access { Recording, Viewing }
import ./demands { Demand }
import ./fits { Fit }
import ./garments { GarmentPaging, Piece }
import ./piece_rows { StoredPiece, stock_among }
import ./pieces
import ./plan_rules { remakes }
import ./replans

pub fn add_routes(edit router: http.Router<Text>) {
  router.query("GET /productions/:production_id/work", list_work)
  router.change("POST /productions/:production_id/garments/:id/sewn", record_sewn)
}

// ## What's still to be sewn

data Named is Row { id: Int, name: Text }
data GarmentToSew is Json { id: Int, name: Text, pieces: List<Piece> }

fn list_work(production: Viewing, edit tx: Tx, paging: GarmentPaging) -> Page<GarmentToSew> {
  // Postgres would turn an `exists` into a join, which database.stet says to avoid.
  unfinished = production.garments().where("""
    (select count(*) from {production.pieces()}
      where piece.garment_id = garment.id and piece.work in ('alter', 'remake')) > 0
    """)
  page = tx.page<Named>(unfinished, "id", paging.page())
  stored = pieces.of_garments(production, edit tx, page.items.map(garment => garment.id))
  items = page.items.map(garment => {
    own_pieces = stored.get(garment.id) else panic("a query sees the database at one moment")
    to_sew = own_pieces.filter(piece => piece.work is :alter | :remake)
    GarmentToSew {
      id: garment.id,
      name: garment.name,
      pieces: to_sew.map(piece => garments.describe(piece)),
    }
  })

  Page { items, next: page.next }
}

// ## Recording a piece

type PieceNumber = Int where it >= 1

// The fit is there to show that the plan is still the one that the workroom followed. Pieces with
// the same limits have the same fit once they're altered, so only a number tells those apart.
data Sewn is Json { singer_id: Int, fit: Fit, altered_number: PieceNumber? = none }

spec fn Sewn.is_about(self, row: StoredPiece) -> Bool {
  row.singer_ids.has(@singer_id)
    and fits.is_same(row.fit.value, @fit)
    and if @altered_number is some(number) { row.number == number and row.work != :remake }
}

// Only its number may differ.
spec fn is_same_piece(a: StoredPiece, b: StoredPiece) -> Bool {
  a == StoredPiece { ..b, number: a.number }
}

// The piece at `from` is now at `to`, and is in stock at its fit, sewn and kept for its singers. It
// has passed just the remakes that were ahead of it. The others are as they were, in their order.
spec fn is_recorded(before: [StoredPiece], after: [StoredPiece], from: Int, to: Int) -> Bool {
  after.size == before.size
    and 0 <= to <= from < before.size
    and (every at in 0..to { before[at].work != :remake })
    and (to == from or before[to].work == :remake)
    and (every at, row in after { row.number == at + 1 })
    and is_same_piece(after[to], StoredPiece {
      ..before[from],
      work: :keep,
      stock_fit: before[from].fit,
      was_sewn: true,
      fingerprint: none,
    })
    and every at, row in after {
      at == to or is_same_piece(row, before[if to < at <= from { at - 1 } else { at }])
    }
}

// This doesn't plan the garment again, since the workroom may have begun on its other pieces.
fn record_sewn(production: Recording, edit tx: Tx, id: Int, sewn: Sewn) {
  claim pieces.of_garment.calls.size <= 1 and save_pieces.calls.size <= 1
  claim before pieces.of_garment(from, _, garment_id) {
    from.id == production.id and garment_id == id
  }

  // All that's saved is that the piece which was named is done, and only if it wasn't.
  claim before save_pieces(saved_in, _, before, after) {
    saved_in.id == production.id
      and (any pieces.of_garment returned stored { stored == before })
      and any from, row in before {
        sewn.is_about(row)
          and row.work != :keep
          and any to in 0..=from { is_recorded(before, after, from, to) }
      }
  }

  // It only succeeds without saving if their piece is kept already.
  claim if succeeds {
    save_pieces returned _ or any pieces.of_garment returned stored {
      any row in stored { sewn.is_about(row) and row.work == :keep }
    }
  }

  // The garment's fabric is counted as used once for each remake that leaves the buyer's list.
  claim before use_fabric(used_in, _, garment_id) {
    used_in.id == production.id and garment_id == id
  }

  claim if succeeds { use_fabric never called or save_pieces returned _ }

  claim before save_pieces(_, _, before, after) {
    remakes(before) == remakes(after) + use_fabric.calls.size
  }

  claim before use_fabric { save_pieces never called }

  // An alteration that's recorded with its number never costs the buyer anything.
  claim if sewn.altered_number is not none { use_fabric never called }

  _ = error.found(tx.one<Int>("select id from {production.viewing().garments()} where id = {id}"))
  stored = pieces.of_garment(production.viewing(), edit tx, id)
  at = sewn.find_in(stored) else fail error.conflict(
    "singer {sewn.singer_id} has no piece with that fit",
    code: "plan_changed",
  )

  if sewn.altered_number is some(number)
      and (stored[at].number != number or stored[at].work == :remake) {
    fail error.conflict(
      "singer {sewn.singer_id} doesn't have piece {number} from stock",
      code: "plan_changed",
    )
  }

  if stored[at].work == :keep { return }
  if stored[at].work == :remake { use_fabric(production, edit tx, id) }
  save_pieces(production, edit tx, stored, after_sewing(stored, at))
}

fn Sewn.find_in(self, rows: [StoredPiece]) -> Size? {
  try rows.find_where(row => row.singer_ids.has(@singer_id) and fits.is_same(row.fit.value, @fit))
}

// Returns a garment's pieces once the one at this position has been altered or made.
fn after_sewing(stored: [StoredPiece], at: Size) -> List<StoredPiece> {
  proved require at < stored.size
  claim any to in 0..=at { is_recorded(stored, result, at, to) }
  claim remakes(result) == remakes(stored) - if stored[at].work == :remake { 1 } else { 0 }

  // The stock comes first, so a new piece joins its end by going ahead of the other remakes.
  place = stored[..at].find_where(row => row.work == :remake) else at
  var rows = copy stored
  piece = rows.remove(at)
  rows.insert(place, StoredPiece {
    ..piece,
    work: :keep,
    stock_fit: piece.fit,
    was_sewn: true,
    fingerprint: none,
  })

  List.filled_by(rows.size, position => StoredPiece { ..rows[position], number: position + 1 })
}

// A garment whose plan was unchanged still is once a piece is recorded, so its next plan can't add
// a remake.
pub proof fn recording_is_no_change(
  before: [StoredPiece],
  after: [StoredPiece],
  from: Int,
  to: Int,
  demand: Demand,
) {
  require is_recorded(before, after, from, to), not before[from].singer_ids.is_empty()
  require replans.is_unchanged(before, demand)
  claim replans.is_unchanged(after, demand)

  // The stock still comes first.
  spec had = stock_among(before).size
  spec has = if from < had { had } else { had + 1 }
  prove every at, row in before { (row.work == :remake) == (at >= had) }
  prove to == min(from, had)
  prove every at, row in after { (row.stock_fit is not none) == (at < has) }
  piece_rows.stock_comes_first(after, has)
  prove piece_rows.carries_over(after, demand.garment, stock_among(after))

  // The rows have the same singers, in another order.
  prove every at, row in after {
    row.singer_ids
      == before[if at == to { from } else if to < at <= from { at - 1 } else { at }].singer_ids
  }

  prove every at, row in before {
    row.singer_ids
      == after[if at == from { to } else if to <= at < from { at + 1 } else { at }].singer_ids
  }

  prove plan_rules.gives_one_piece_each(after, demand.singer_ids)
  prove plan_rules.fits_its_singers(after[to], demand.singers)
  prove every row in after { plan_rules.fits_its_singers(row, demand.singers) }
}

// The rows are changed where they are, since a revived production may neither gain nor lose one.
fn save_pieces(production: Recording, edit tx: Tx, before: [StoredPiece], after: [StoredPiece]) {
  for at, row in after {
    if row == before[at] { continue }
    tx.must_change("""
      update {production.pieces()}
      set work = {row.work}, stock_fit = {row.stock_fit}, fit = {row.fit},
        singer_ids = {row.singer_ids}::int8[], was_sewn = {row.was_sewn},
        planned_for = {row.fingerprint}
      where garment_id = {row.garment_id} and number = {row.number}
      """)
  }
}

// Counts the lengths that one piece of the garment now takes as used.
fn use_fabric(production: Recording, edit tx: Tx, garment_id: Int) {
  tx.execute("""
    insert into {production.used()} (production_id, fabric_id, length_cm)
    select production_id, fabric_id, length_cm
    from {production.viewing().lengths()} where garment_id = {garment_id}
    on conflict (production_id, fabric_id)
      do update set length_cm = used_fabric.length_cm + excluded.length_cm
    """)
}
