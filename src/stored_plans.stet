// Checks whether a plan that was stored earlier still follows the rules in plan_rules.stet.
import ./demands { Demand, Singers }
import ./fits { Fit, Measurements, is_cut_for }
import ./pairs { Pairs }
import ./piece_rows { Garment, StoredPiece, carries_over, stock_among }
import ./plan_rules {
  fits_its_singers, gives_one_piece_each, is_cut_if_new, is_sound, is_spare_if_unworn, keeps_apart,
  overlooks_no_spare,
}
import ./plans { Work }
import ./stocks { Stocked }

pub fn still_serves(rows: [StoredPiece], demand: Demand) -> Bool {
  claim result == is_sound(rows, stock_among(rows), demand)

  // A plan that's just been made always passes.
  claim every stock: List<Stocked> {
    if is_sound(rows, stock, demand) { result }
  }

  is_in_order(rows, demand.garment)
    and lists_each_once(rows, demand.singer_ids)
    and not has_clash(rows, demand.together)
    and rows.all(row => suits(row, demand))
    and not wastes_a_spare(rows, demand.singers)
}

// They're the garment's own, and are numbered from 1, with the stock first.
fn is_in_order(rows: [StoredPiece], garment: Garment) -> Bool {
  claim result == carries_over(rows, garment, stock_among(rows))
  claim every stock: List<Stocked> {
    if carries_over(rows, garment, stock) { result }
  }

  claim if result {
    every at, piece in stock_among(rows), id in piece.holder_ids { rows[at].singer_ids.has(id) }
  }

  in_stock = rows.find_where(row => row.stock_fit is none) else rows.size
  proof piece_rows.stock_comes_first(rows, in_stock)
  rows[in_stock..].all(row => row.stock_fit is none and not row.was_sewn)
    and every at, row in rows {
      row.production_id == garment.production_id
        and row.garment_id == garment.id
        and row.number == at + 1
    }
}

fn lists_each_once(rows: [StoredPiece], singer_ids: [Int]) -> Bool {
  claim result == gives_one_piece_each(rows, singer_ids)

  singer_ids.all(id => rows.count(row => row.singer_ids.has(id)) == 1)
    and rows.all(row => row.singer_ids.all(id => singer_ids.has(id)))
}

// Two singers who are together share a piece.
pub fn has_clash(rows: [StoredPiece], together: Pairs) -> Bool {
  claim result != keeps_apart(rows, together)

  rows.any(row => row.singer_ids.any(a => row.singer_ids.any(b => a != b and together.has(a, b))))
}

fn suits(row: StoredPiece, demand: Demand) -> Bool {
  claim result
    == (fits_its_singers(row, demand.singers)
      and is_spare_if_unworn(row)
      and is_cut_if_new(row, demand))

  if row.singer_ids.is_empty() {
    return row.work == :spare and row.stock_fit is some(before) and before.value == row.fit.value
  }

  before = row.stock_fit else row.fit
  work: Work = if row.stock_fit is none {
    :remake
  } else if before.value == row.fit.value {
    :keep
  } else {
    :alter
  }

  row.work == work
    and row.singer_ids.all(
      id => demand.singers.get(id) is some(singer)
        and fits.altered_for(before.value, singer) == row.fit.value
    )
    and (row.stock_fit is not none
      or row.singer_ids.any(
        id => demand.singers.get(id) is some(singer)
          and is_cut(row, demand.garment.pattern.value, singer)
      ))
}

fn is_cut(row: StoredPiece, pattern: Fit, singer: Measurements) -> Bool {
  claim result == is_cut_for(pattern, row.fit.value, singer)

  cut = fits.cut_for(pattern, singer) catch _ { return false }
  cut == row.fit.value
}

fn wastes_a_spare(rows: [StoredPiece], singers: Singers) -> Bool {
  claim result != overlooks_no_spare(rows, singers)

  rows.any(
    row => row.stock_fit is none and row.singer_ids.any(id => rows.any(spare => {
      spare.work == :spare
        and not (singers.get(id) is some(singer)
          and fits.altered_for(spare.fit.value, singer) is none)
    }))
  )
}
