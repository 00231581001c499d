// The rules of a garment's plan, stated of its stored rows, since those are what staff and the
// buyer see. They're only for claims: new_plans.stet is proved to meet them, and stored_plans.stet
// to test them.
import ./demands { Demand, Singers }
import ./fits { Measurements, fits_as_it_is, is_alteration, is_cut_for, within_limits }
import ./pairs { Pairs }
import ./piece_rows { StoredPiece, carries_over }
import ./stocks { Stocked }

pub spec fn remakes(rows: [StoredPiece]) -> Int { rows.count(row => row.work == :remake) }

// Each of these singers is on one row, and nobody else is on any.
pub spec fn gives_one_piece_each(rows: [StoredPiece], singer_ids: [Int]) -> Bool {
  (every id in singer_ids {
    any row in rows { row.singer_ids.has(id) }
  })
    and (every row in rows, id in row.singer_ids { singer_ids.has(id) })
    and every b in 0..rows.size, a in 0..b, id in rows[a].singer_ids {
      not rows[b].singer_ids.has(id)
    }
}

// No two singers who are together are on the same row.
pub spec fn keeps_apart(rows: [StoredPiece], together: Pairs) -> Bool {
  every row in rows, a in row.singer_ids, b in row.singer_ids { a == b or not together.has(a, b) }
}

// The piece fits the singer once it's sewn. One from stock is within its limits, and is altered
// just as this singer needs, so any others who share it need the same.
spec fn is_right_for(row: StoredPiece, singer: Measurements) -> Bool {
  fits_as_it_is(row.fit.value, singer)
    and if row.stock_fit is some(before) {
      within_limits(before.value, singer)
        and is_alteration(before.value, row.fit.value, singer)
        and row.work == if fits_as_it_is(before.value, singer) { :keep } else { :alter }
    } else {
      row.work == :remake
    }
}

pub spec fn fits_its_singers(row: StoredPiece, singers: Singers) -> Bool {
  every id in row.singer_ids {
    singers.get(id) is some(singer) and is_right_for(row, singer)
  }
}

// A piece that nobody wears is from stock, and is left as it is.
pub spec fn is_spare_if_unworn(row: StoredPiece) -> Bool {
  not row.singer_ids.is_empty()
    or (row.work == :spare and row.stock_fit is some(before) and before.value == row.fit.value)
}

// A new piece is cut to the pattern for one of its singers.
pub spec fn is_cut_if_new(row: StoredPiece, demand: Demand) -> Bool {
  row.stock_fit is not none or any id in row.singer_ids {
    demand.singers.get(id) is some(singer)
      and is_cut_for(demand.garment.pattern.value, row.fit.value, singer)
  }
}

// Nothing is made for a singer who could have had a spare piece.
pub spec fn overlooks_no_spare(rows: [StoredPiece], singers: Singers) -> Bool {
  every row in rows, id in row.singer_ids, spare in rows {
    if row.stock_fit is none and spare.work == :spare {
      singers.get(id) is some(singer) and not within_limits(spare.fit.value, singer)
    }
  }
}

// The singer couldn't have had a spare piece, or shared one that comes before theirs, unless
// someone they're together with wears that.
spec fn has_no_other_piece(
  rows: [StoredPiece],
  at: Int,
  id: Int,
  singer: Measurements,
  together: Pairs,
) -> Bool {
  every other, row in rows {
    if row.work == :spare {
      not within_limits(row.fit.value, singer)
    } else {
      other >= at
        or not is_right_for(row, singer)
        or any wearer in row.singer_ids { together.has(id, wearer) }
    }
  }
}

pub spec fn makes_only_what_is_needed(rows: [StoredPiece], demand: Demand) -> Bool {
  every at, row in rows {
    row.stock_fit is not none or every id in row.singer_ids {
      demand.singers.get(id) is some(singer)
        and has_no_other_piece(rows, at, id, singer, demand.together)
    }
  }
}

// A singer is only ever saved on one piece. Were they on several, the first would count.
pub spec fn holds(stock: [Stocked], id: Int, at: Int) -> Bool {
  stock[at].holder_ids.has(id) and every earlier in 0..at { not stock[earlier].holder_ids.has(id) }
}

// A singer who holds a piece, and still fits it as it is, keeps it. They only lose it to another of
// its holders, who has a lower id and is together with them.
pub spec fn honours_holds(rows: [StoredPiece], stock: [Stocked], demand: Demand) -> Bool {
  every id in demand.singer_ids, at, piece in stock {
    if holds(stock, id, at)
        and demand.singers.get(id) is some(singer)
        and fits_as_it_is(piece.fit, singer) {
      rows[at].singer_ids.has(id) or any other in rows[at].singer_ids {
        other < id and piece.holder_ids.has(other) and demand.together.has(id, other)
      }
    }
  }
}

// These hold of a plan for as long as it's kept.
pub spec fn is_sound(rows: [StoredPiece], stock: [Stocked], demand: Demand) -> Bool {
  carries_over(rows, demand.garment, stock)
    and gives_one_piece_each(rows, demand.singer_ids)
    and keeps_apart(rows, demand.together)
    and (every row in rows {
      fits_its_singers(row, demand.singers) and is_spare_if_unworn(row)
    })
    and (every row in rows { is_cut_if_new(row, demand) })
    and overlooks_no_spare(rows, demand.singers)
    and honours_holds(rows, stock, demand)
}

// A new plan misses no sharing either, though recording its sewing may open some.
pub spec fn is_plan(rows: [StoredPiece], stock: [Stocked], demand: Demand) -> Bool {
  is_sound(rows, stock, demand) and makes_only_what_is_needed(rows, demand)
}
