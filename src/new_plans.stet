// Makes a new plan for a garment, as rows to store. plans.stet decides who has which piece, and
// knows singers by their positions, so this module turns ids into positions and back.
import error
import json { AsText }
import ./demands { Demand }
import ./piece_rows { Garment, StoredPiece, carries_over }
import ./plan_rules {
  fits_its_singers, gives_one_piece_each, holds, honours_holds, is_cut_if_new, is_plan,
  is_spare_if_unworn, keeps_apart, makes_only_what_is_needed, overlooks_no_spare,
}
import ./plans { Plan }
import ./stocks { Stocked }

pub fn from_stock(stock: [Stocked], demand: Demand) -> List<StoredPiece> {
  proved require demand.is_in_id_order()
  claim if succeeds { is_plan(result, stock, demand) }
  claim succeeds or demand.lacks_a_measurement()

  Demand { garment, singer_ids, singers, together } = demand
  wearing = singer_ids.map(id => copy demand.singer(id))
  positions = together.by_position(singer_ids)
  keeping = singer_ids.map(id => held_by(stock, id))
  planned = plans.share_out(
    garment.pattern.value,
    stocks.fits_of(stock),
    wearing,
    positions,
    keeping,
  ) catch e {
    id = singer_ids[e.singer]
    fail error.new(422, "singer {id} was cast with no {e.measure} measurement", code: "unmeasured")
  }

  rows = to_rows(garment, stock, planned, singer_ids)
  prove carries_over(rows, garment, stock)
  prove gives_one_piece_each(rows, singer_ids)
  prove every row in rows { fits_its_singers(row, singers) }
  prove every row in rows { is_spare_if_unworn(row) }
  prove every row in rows { is_cut_if_new(row, demand) }
  prove every who, id in singer_ids, at, row in rows {
    if plans.is_taken(planned.worn, positions, who, at) {
      any wearer in row.singer_ids { together.has(id, wearer) }
    }
  }

  prove makes_only_what_is_needed(rows, demand)
  prove honours_holds(rows, stock, demand)

  // Without these two steps, the proof takes a long search.
  prove overlooks_no_spare(rows, singers)
  prove keeps_apart(rows, together)
  rows
}

fn held_by(stock: [Stocked], id: Int) -> Size? {
  claim every at in 0..stock.size { (result == some(at)) == holds(stock, id, at) }

  try stock.find_where(piece => piece.holder_ids.has(id))
}

fn to_rows(
  garment: Garment,
  stock: [Stocked],
  planned: Plan,
  singer_ids: [Int],
) -> List<StoredPiece> {
  proved require planned.worn.size == singer_ids.size

  List.filled_by(planned.pieces.size, at => {
    piece = planned.pieces[at]
    StoredPiece {
      production_id: garment.production_id,
      garment_id: garment.id,
      number: at + 1,
      work: piece.work(),
      stock_fit: if piece.is_new { none } else { AsText(piece.before) },
      fit: AsText(piece.after else piece.before),
      singer_ids: worn_by(planned, singer_ids, at),
      was_sewn: at < stock.size and stock[at].was_sewn,
      fingerprint: none,
    }
  })
}

fn worn_by(planned: Plan, singer_ids: [Int], at: Size) -> List<Int> {
  proved require planned.worn.size == singer_ids.size
  claim every who, id in singer_ids {
    if planned.worn[who] == some(at) { result.has(id) }
  }

  claim every id in result {
    any who in 0..singer_ids.size { singer_ids[who] == id and planned.worn[who] == some(at) }
  }

  var ids = List<Int>()
  for who, id in singer_ids {
    if planned.worn[who] == at { ids.push(id) }
  }

  ids
}
