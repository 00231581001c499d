// A production's garments, with their fabrics and alteration limits.
import error
import json { AsText, Json }
import sql { Row }
import server/db { Page, Tx }
import server/http { Created }
import server/owned
import server/row
import server/verbs { Verbs }
import ./access { Editing, Viewing }
import ./api { Added, Name }
import ./fits { Fit, Measure }
import ./piece_rows { StoredPiece, stock_among }
import ./pieces
import ./plans { Work }
import ./quotas { Quota }
import ./stocks { Stocked }

pub fn add_routes(edit router: http.Router<Text>) {
  router.query("GET /productions/:production_id/garments", list_garments)
  router.query("GET /productions/:production_id/garments/:id", show_garment)
  router.change("POST /productions/:production_id/garments", add_garment)
  router.change("PUT /productions/:production_id/garments/:id", replace_garment)
  router.change("DELETE /productions/:production_id/garments/:id", delete_garment)
}

type Centimetres = Int where 1 <= it <= 100_000

// How much of a fabric it takes to make one piece.
data Length is Json, Row { fabric_id: Int, length_cm: Centimetres }
data StoredLength is Row { production_id: Int, garment_id: Int, length: Length }

// ## Writing

type Lengths = List<Length> where it.size <= 50, "can list up to 50 fabrics"

data NewGarment is Json {
  name: Name,
  pattern: Fit,  // A replacement has these allowances, around its singer's measurements.
  fabrics: Lengths,
  stock: List<Fit>? = none,  // the pieces that the house has
}

// Since the garment was saved, it's been restocked and planned again. Its stock is as it was,
// unless it was given another.
spec fn is_restocked(
  production_id: Int,
  garment_id: Int,
  before: [Stocked],
  given: List<Fit>?,
) -> Bool {
  after Editing.garments returned _ {
    any pieces.restock(production, _, id, rows) returned _ {
      production.id == production_id
        and id == garment_id
        and if given is some(fits) {
          stocks.is_replaced(before, fits, stock_among(rows))
        } else {
          stock_among(rows) == before
        }
    }
  }
}

// Unless it says otherwise, a new garment has one piece, which was cut to its pattern.
fn add_garment(production: Editing, edit tx: Tx, new: NewGarment) -> Created<Added> {
  claim if succeeds {
    is_restocked(production.id, result.value.id, [], new.stock else [new.pattern])
  }

  // The rows that are saved are this garment's.
  claim before pieces.restock(_, _, garment_id, rows) {
    every row in rows { row.garment_id == garment_id }
  }

  id = row.required(tx.execute_one<Int>("""
    insert into {production.garments()} (production_id, name, pattern)
    values ({production.id}, {new.name}, {AsText(new.pattern)}) returning id
    """))
  Quota.garments_per_production.check_rows(edit tx, production.viewing().garments())
  stock = new.stock else [new.pattern]
  check_measures(new.pattern, stock)
  save_lengths(production, edit tx, id, new.fabrics)
  rows = piece_rows.first_stocked(new.saved_as(production, id), stock)
  pieces.restock(production, edit tx, id, rows)
  Created(Added { id })
}

// Unless it says otherwise, the garment keeps the stock that it has.
fn replace_garment(production: Editing, edit tx: Tx, id: Int, new: NewGarment) {
  claim if succeeds {
    any pieces.of_garment(from, _, garment_id) returned stored {
      from.id == production.id
        and garment_id == id
        and is_restocked(production.id, id, stock_among(stored), new.stock)
    }
  }

  // The rows that are saved were made for this garment.
  claim before pieces.restock(_, _, _, rows) {
    any piece_rows.restocked(_, garment, _) returned made { garment.id == id and made == rows }
  }

  // Pieces are never left as they are under another pattern, which may be a correction to them too.
  claim before pattern_of(from, _, garment_id) {
    from.id == production.id and garment_id == id and Editing.garments never called
  }

  claim if succeeds and new.stock is none {
    (any pieces.of_garment returned stored { stock_among(stored).is_empty() })
      or any pattern_of returned was { fits.is_same(was, new.pattern) }
  }

  stored = pieces.of_garment(production.viewing(), edit tx, id)
  stock = new.stock else stocks.fits_of(stock_among(stored))
  if new.stock is none and not stock.is_empty() {
    error.check(
      fits.is_same(pattern_of(production.viewing(), edit tx, id), new.pattern),
      "the pattern has changed, so send `stock` to say what its pieces measure",
    )
  }

  _ = error.found(tx.execute_one<Int>("""
    update {production.garments()} set name = {new.name}, pattern = {AsText(new.pattern)}
    where id = {id} returning id
    """))
  check_measures(new.pattern, stock)
  save_lengths(production, edit tx, id, new.fabrics)
  rows = piece_rows.restocked(stored, new.saved_as(production, id), stock)
  pieces.restock(production, edit tx, id, rows)
}

fn pattern_of(production: Viewing, edit tx: Tx, id: Int) -> Fit {
  error.found(tx.find<StoredGarment>(production.garments(), id)).pattern.value
}

fn delete_garment(production: Editing, edit tx: Tx, id: Int) {
  tx.must_change("delete from {production.garments()} where id = {id}")
}

fn NewGarment.saved_as(self, production: Editing, id: Int) -> piece_rows.Garment {
  piece_rows.Garment { production_id: production.id, id, pattern: AsText(@pattern) }
}

fn save_lengths(production: Editing, edit tx: Tx, id: Int, lengths: [Length]) {
  fabric_ids = lengths.map(length => length.fabric_id)
  error.check(Set.of(fabric_ids).size == fabric_ids.size, "a fabric is listed twice")
  fabrics = access.fabrics(production.staff.by)
  api.check_found(
    "fabric",
    fabric_ids,
    tx.all<Int>("select id from {fabrics} where id = any({fabric_ids})"),
  )

  rows =
    lengths.map(length => StoredLength { production_id: production.id, garment_id: id, length })
  tx.execute("delete from {production.lengths()} where garment_id = {id}")
  _ = tx.insert_all(production.lengths(), rows)
}

// A piece that left out one of the pattern's measures would be reused without a look at that.
fn check_measures(pattern: Fit, stock: [Fit]) {
  measures = sorted_measures(pattern)
  error.check(Set.of(measures).size == measures.size, "the pattern lists a measure twice")
  error.check(
    stock.all(fit => sorted_measures(fit) == measures),
    "each piece in stock needs the same measures as the pattern",
  )
}

fn sorted_measures(fit: Fit) -> List<Measure> {
  fit.map(sizing => sizing.measure).sorted_by(measure => Int(measure))
}

// ## Reading

data StoredGarment is Row { id: Int, source_id: Int?, name: Text, pattern: AsText<Fit> }

data Garment is Json {
  id: Int,
  source_id: Int?,
  name: Text,
  pattern: Fit,
  fabrics: List<Length>,
  stock: List<Fit>,
  pieces: List<Piece>,
}

// `fit` is what the piece measures once the sewing is done.
pub data Piece {
  number: Int,
  work: Work,
  was_sewn: Bool,
  singer_ids: List<Int>,
  alterations: List<Alteration>,
  fit: Fit,
}

pub data Alteration { measure: Measure, from: Int, to: Int }

// A garment can come to a third of a megabyte, so its pages are shorter than the others.
pub type GarmentPaging = owned.Wanted<20>

fn list_garments(production: Viewing, edit tx: Tx, paging: GarmentPaging) -> Page<Garment> {
  page = tx.page<StoredGarment>(production.garments(), "id", paging.page())
  Page { items: with_parts(production, edit tx, page.items), next: page.next }
}

fn show_garment(production: Viewing, edit tx: Tx, id: Int) -> Garment {
  stored = error.found(tx.find<StoredGarment>(production.garments(), id))
  with_parts(production, edit tx, [stored])[0]
}

fn with_parts(production: Viewing, edit tx: Tx, garments: [StoredGarment]) -> List<Garment> {
  ids = garments.map(garment => garment.id)
  pieces_by_garment = pieces.of_garments(production, edit tx, ids)
  lengths = tx.all<StoredLength>("""
    select * from {production.lengths()} where garment_id = any({ids}) order by fabric_id
    """)
    .group_by(stored => stored.garment_id)

  garments.map(garment => {
    own_pieces = pieces_by_garment.get(garment.id) else []
    Garment {
      id: garment.id,
      source_id: garment.source_id,
      name: garment.name,
      pattern: garment.pattern.value,
      fabrics: (lengths.get(garment.id) else []).map(stored => stored.length),
      stock: stocks.fits_of(stock_among(own_pieces)),
      pieces: own_pieces.map(piece => describe(piece)),
    }
  })
}

pub fn describe(piece: StoredPiece) -> Piece {
  fit = piece.fit.value
  var alterations = List<Alteration>()
  if piece.stock_fit is some(stock_fit) {
    for at, before in stock_fit.value {
      if before.size == fit[at].size { continue }
      alterations.push(Alteration { measure: before.measure, from: before.size, to: fit[at].size })
    }
  }

  Piece {
    number: piece.number,
    work: piece.work,
    was_sewn: piece.was_sewn,
    singer_ids: piece.singer_ids,
    alterations,
    fit,
  }
}
