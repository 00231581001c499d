// A garment's plan as it's stored: a row for each piece, which names its singers by their ids. The
// claims here state the plan's rules again of those rows, since they're what staff and the buyer
// see.
import error
import json { AsText }
import sql { Row }
import ./demands { Demand, Singers }
import ./fits { Fit, Measurements, Sizing, fits_as_it_is, is_alteration, is_cut_for, within_limits }
import ./pairs { Pairs }
import ./plans { Plan, Work }
import ./stocks { Stocked }

pub data StoredPiece is Row {
  production_id: Int,
  garment_id: Int,
  number: Int,
  work: Work,
  stock_fit: AsText<Fit>?,  // as it is now, or none if it's still to be made
  fit: AsText<Fit>,         // once the sewing is done
  singer_ids: List<Int>,
  was_sewn: Bool,     // Some sewing on it has been recorded in this production.
  planned_for: Int?,  // a fingerprint of what it was planned for, which replans.stet explains
}

pub data Garment is Row { production_id: Int, id: Int, pattern: AsText<Fit> }

pub fn stock_among(pieces: [StoredPiece]) -> List<Stocked> {
  claim result.size == pieces.count(piece => piece.stock_fit is not none)
  claim every piece in pieces {
    if piece.stock_fit is some(fit) {
      any found in result {
        found.fit == fit.value
          and found.was_sewn == piece.was_sewn
          and if piece.was_sewn and piece.work == :keep {
            found.holder_ids == piece.singer_ids
          } else {
            found.holder_ids.is_empty()
          }
      }
    }
  }

  // The stock comes first in a plan, so each piece has the same place in both.
  claim every at, piece in pieces {
    if every earlier in 0..=at { pieces[earlier].stock_fit is not none } {
      at < result.size and result[at] == piece.stocked()
    }
  }

  pieces.filter_map(piece => piece.stocked())
}

fn StoredPiece.stocked(self) -> Stocked? {
  is_held = @was_sewn and @work == :keep
  Stocked {
    fit: (try @stock_fit).value,
    was_sewn: @was_sewn,
    holder_ids: if is_held { @singer_ids } else { [] },
  }
}

// Returns rows for a stock that's about to be planned. If that's the stock that the garment had,
// they keep their plan, and only the order of their measures follows the new lists.
pub fn restocked(stored: [StoredPiece], garment: Garment, stock: [Stocked]) -> List<StoredPiece> {
  claim stock_among(result) == stock or result == unplanned(garment, stock)

  relisted = List.filled_by(stored.size, at => {
    order = if at < stock.size { stock[at].fit } else { garment.pattern.value }
    StoredPiece {
      ..stored[at],
      stock_fit: stored[at].stock_fit.map(fit => in_order_of(order, fit.value)),
      fit: in_order_of(order, stored[at].fit.value),
    }
  })

  if stock_among(relisted) == stock { relisted } else { unplanned(garment, stock) }
}

// Any measures that `order` doesn't have come last.
fn in_order_of(order: [Sizing], fit: [Sizing]) -> AsText<Fit> {
  measures = order.map(sizing => sizing.measure)
  AsText(fit.sorted_by(sizing => measures.find(sizing.measure) else measures.size))
}

// Only the stock's holders wear anything.
pub fn unplanned(garment: Garment, stock: [Stocked]) -> List<StoredPiece> {
  claim result.size == stock.size and carries_over(result, garment, stock)
  claim every at, row in result {
    row.singer_ids == stock[at].holder_ids and (row.work == :keep or row.singer_ids.is_empty())
  }

  List.filled_by(stock.size, at => StoredPiece {
    production_id: garment.production_id,
    garment_id: garment.id,
    number: at + 1,
    work: if stock[at].holder_ids.is_empty() { :spare } else { :keep },
    stock_fit: AsText(stock[at].fit),
    fit: AsText(stock[at].fit),
    singer_ids: stock[at].holder_ids,
    was_sewn: stock[at].was_sewn,
    planned_for: none,
  })
}

// ## What the claims mean

pub spec fn remakes(rows: [StoredPiece]) -> Int { rows.count(row => row.work == :remake) }

// The rows are the garment's. They start with each piece of its stock, once, and the rest are new.
pub spec fn carries_over(rows: [StoredPiece], garment: Garment, stock: [Stocked]) -> Bool {
  rows.size >= stock.size and every at, row in rows {
    row.production_id == garment.production_id
      and row.garment_id == garment.id
      and row.number == at + 1
      and if at < stock.size {
        row.stock_fit is some(before)
          and before.value == stock[at].fit
          and row.was_sewn == stock[at].was_sewn
      } else {
        row.stock_fit is none and not row.was_sewn
      }
  }
}

// Each of these singers is on one row, and nobody else is on any.
pub spec fn gives_one_piece_each(rows: [StoredPiece], singer_ids: [Int]) -> Bool {
  (every id in singer_ids {
    any row in rows { row.singer_ids.has(id) }
  })
    and (every row in rows, id in row.singer_ids { singer_ids.has(id) })
    and every b in 0..rows.size, a in 0..b, id in rows[a].singer_ids {
      not rows[b].singer_ids.has(id)
    }
}

// No two singers who are together are on the same row.
pub spec fn keeps_apart(rows: [StoredPiece], together: Pairs) -> Bool {
  every row in rows, a in row.singer_ids, b in row.singer_ids { a == b or not together.has(a, b) }
}

// The piece fits the singer once it's sewn. One from stock is within its limits, and is altered
// just as this singer needs, so any others who share it need the same.
spec fn is_right_for(row: StoredPiece, singer: Measurements) -> Bool {
  fits_as_it_is(row.fit.value, singer)
    and if row.stock_fit is some(before) {
      within_limits(before.value, singer)
        and is_alteration(before.value, row.fit.value, singer)
        and row.work == if fits_as_it_is(before.value, singer) { :keep } else { :alter }
    } else {
      row.work == :remake
    }
}

pub spec fn fits_its_singers(row: StoredPiece, singers: Singers) -> Bool {
  every id in row.singer_ids {
    singers.get(id) is some(singer) and is_right_for(row, singer)
  }
}

// A piece that nobody wears is from stock, and is left as it is.
spec fn is_spare_if_unworn(row: StoredPiece) -> Bool {
  not row.singer_ids.is_empty()
    or (row.work == :spare and row.stock_fit is some(before) and before.value == row.fit.value)
}

// A new piece is cut to the pattern for one of its singers.
spec fn is_cut_if_new(row: StoredPiece, demand: Demand) -> Bool {
  row.stock_fit is not none or any id in row.singer_ids {
    demand.singers.get(id) is some(singer)
      and is_cut_for(demand.garment.pattern.value, row.fit.value, singer)
  }
}

// Nothing is made for a singer who could have had a spare piece.
spec fn overlooks_no_spare(rows: [StoredPiece], singers: Singers) -> Bool {
  every row in rows, id in row.singer_ids, spare in rows {
    if row.stock_fit is none and spare.work == :spare {
      singers.get(id) is some(singer) and not within_limits(spare.fit.value, singer)
    }
  }
}

// The singer couldn't have had a spare piece, or shared one that comes before theirs, unless
// someone they're together with wears that.
spec fn has_no_other_piece(
  rows: [StoredPiece],
  at: Int,
  id: Int,
  singer: Measurements,
  together: Pairs,
) -> Bool {
  every other, row in rows {
    if row.work == :spare {
      not within_limits(row.fit.value, singer)
    } else {
      other >= at
        or not is_right_for(row, singer)
        or any wearer in row.singer_ids { together.has(id, wearer) }
    }
  }
}

spec fn makes_only_what_is_needed(rows: [StoredPiece], demand: Demand) -> Bool {
  every at, row in rows {
    row.stock_fit is not none or every id in row.singer_ids {
      demand.singers.get(id) is some(singer)
        and has_no_other_piece(rows, at, id, singer, demand.together)
    }
  }
}

// A singer is only ever saved on one piece. Were they on several, the first would count.
spec fn holds(stock: [Stocked], id: Int, at: Int) -> Bool {
  stock[at].holder_ids.has(id) and every earlier in 0..at { not stock[earlier].holder_ids.has(id) }
}

// A singer who holds a piece, and still fits it as it is, keeps it. They only lose it to another of
// its holders, who has a lower id and is together with them.
spec fn honours_holds(rows: [StoredPiece], stock: [Stocked], demand: Demand) -> Bool {
  every id in demand.singer_ids, at, piece in stock {
    if holds(stock, id, at)
        and demand.singers.get(id) is some(singer)
        and fits_as_it_is(piece.fit, singer) {
      rows[at].singer_ids.has(id) or any other in rows[at].singer_ids {
        other < id and piece.holder_ids.has(other) and demand.together.has(id, other)
      }
    }
  }
}

// These hold of a plan for as long as it's kept.
pub spec fn is_sound(rows: [StoredPiece], stock: [Stocked], demand: Demand) -> Bool {
  carries_over(rows, demand.garment, stock)
    and gives_one_piece_each(rows, demand.singer_ids)
    and keeps_apart(rows, demand.together)
    and (every row in rows {
      fits_its_singers(row, demand.singers) and is_spare_if_unworn(row)
    })
    and (every row in rows { is_cut_if_new(row, demand) })
    and overlooks_no_spare(rows, demand.singers)
    and honours_holds(rows, stock, demand)
}

// A new plan misses no sharing either, though recording its sewing may open some.
pub spec fn is_plan(rows: [StoredPiece], stock: [Stocked], demand: Demand) -> Bool {
  is_sound(rows, stock, demand) and makes_only_what_is_needed(rows, demand)
}

// ## Checking a stored plan

pub fn still_serves(rows: [StoredPiece], demand: Demand) -> Bool {
  claim result == is_sound(rows, stock_among(rows), demand)

  // A plan that's just been made always passes.
  claim every stock: List<Stocked> {
    if is_sound(rows, stock, demand) { result }
  }

  is_in_order(rows, demand.garment)
    and lists_each_once(rows, demand.singer_ids)
    and not rows.any(
      row => row.singer_ids.any(a => row.singer_ids.any(b => a != b and demand.together.has(a, b)))
    )
    and rows.all(row => row.suits(demand))
    and not wastes_a_spare(rows, demand.singers)
}

// They're the garment's own, and are numbered from 1, with the stock first.
fn is_in_order(rows: [StoredPiece], garment: Garment) -> Bool {
  claim result == carries_over(rows, garment, stock_among(rows))
  claim every stock: List<Stocked> {
    if carries_over(rows, garment, stock) { result }
  }

  claim if result {
    every at, piece in stock_among(rows), id in piece.holder_ids { rows[at].singer_ids.has(id) }
  }

  in_stock = rows.find_where(row => row.stock_fit is none) else rows.size
  proof stock_comes_first(rows, in_stock)
  rows[in_stock..].all(row => row.stock_fit is none and not row.was_sewn)
    and every at, row in rows {
      row.production_id == garment.production_id
        and row.garment_id == garment.id
        and row.number == at + 1
    }
}

pub proof fn stock_comes_first(rows: [StoredPiece], count: Int) {
  require 0 <= count <= rows.size, every at in 0..count { rows[at].stock_fit is not none }
  claim if every at in count..rows.size { rows[at].stock_fit is none } {
    rows.count(row => row.stock_fit is not none) == count
  }
}

fn lists_each_once(rows: [StoredPiece], singer_ids: [Int]) -> Bool {
  claim result == gives_one_piece_each(rows, singer_ids)

  singer_ids.all(id => rows.count(row => row.singer_ids.has(id)) == 1)
    and rows.all(row => row.singer_ids.all(id => singer_ids.has(id)))
}

fn StoredPiece.suits(self, demand: Demand) -> Bool {
  claim result
    == (fits_its_singers(self, demand.singers)
      and is_spare_if_unworn(self)
      and is_cut_if_new(self, demand))

  if @singer_ids.is_empty() {
    return @work == :spare and @stock_fit is some(before) and before.value == @fit.value
  }

  before = @stock_fit else @fit
  work: Work = if @stock_fit is none {
    :remake
  } else if before.value == @fit.value {
    :keep
  } else {
    :alter
  }

  @work == work
    and @singer_ids.all(
      id => demand.singers.get(id) is some(singer)
        and fits.altered_for(before.value, singer) == @fit.value
    )
    and (@stock_fit is not none
      or @singer_ids.any(
        id => demand.singers.get(id) is some(singer)
          and @is_cut(demand.garment.pattern.value, singer)
      ))
}

fn StoredPiece.is_cut(self, pattern: Fit, singer: Measurements) -> Bool {
  claim result == is_cut_for(pattern, @fit.value, singer)

  cut = fits.cut_for(pattern, singer) catch _ { return false }
  cut == @fit.value
}

fn wastes_a_spare(rows: [StoredPiece], singers: Singers) -> Bool {
  claim result != overlooks_no_spare(rows, singers)

  rows.any(
    row => row.stock_fit is none and row.singer_ids.any(id => rows.any(spare => {
      spare.work == :spare
        and not (singers.get(id) is some(singer)
          and fits.altered_for(spare.fit.value, singer) is none)
    }))
  )
}

// ## Planning

pub fn plan(stock: [Stocked], demand: Demand) -> List<StoredPiece> {
  proved require demand.is_in_id_order()
  claim if succeeds { is_plan(result, stock, demand) }

  claim succeeds or demand.lacks_a_measurement()

  Demand { garment, singer_ids, singers, together } = demand
  wearing = singer_ids.map(id => copy demand.singer(id))
  positions = together.by_position(singer_ids)
  keeping = singer_ids.map(id => held_by(stock, id))
  planned = plans.plan(
    garment.pattern.value,
    stocks.fits_of(stock),
    wearing,
    positions,
    keeping,
  ) catch e {
    id = singer_ids[e.singer]
    fail error.new(422, "singer {id} was cast with no {e.measure} measurement", code: "unmeasured")
  }

  rows = to_rows(garment, stock, planned, singer_ids)
  prove carries_over(rows, garment, stock)
  prove gives_one_piece_each(rows, singer_ids)
  prove every row in rows { fits_its_singers(row, singers) }
  prove every row in rows { is_spare_if_unworn(row) }
  prove every row in rows { is_cut_if_new(row, demand) }
  prove every who, id in singer_ids, at, row in rows {
    if plans.is_taken(planned.worn, positions, who, at) {
      any wearer in row.singer_ids { together.has(id, wearer) }
    }
  }

  prove makes_only_what_is_needed(rows, demand)
  prove honours_holds(rows, stock, demand)

  // Without these two steps, the proof takes a long search.
  prove overlooks_no_spare(rows, singers)
  prove keeps_apart(rows, together)
  rows
}

fn held_by(stock: [Stocked], id: Int) -> Size? {
  claim every at in 0..stock.size { (result == some(at)) == holds(stock, id, at) }

  try stock.find_where(piece => piece.holder_ids.has(id))
}

fn to_rows(
  garment: Garment,
  stock: [Stocked],
  planned: Plan,
  singer_ids: [Int],
) -> List<StoredPiece> {
  proved require planned.worn.size == singer_ids.size

  var rows = List<StoredPiece>()
  for at, piece in planned.pieces {
    rows.push(StoredPiece {
      production_id: garment.production_id,
      garment_id: garment.id,
      number: at + 1,
      work: piece.work(),
      stock_fit: if piece.is_new { none } else { AsText(piece.before) },
      fit: AsText(piece.after else piece.before),
      singer_ids: worn_by(planned, singer_ids, at),
      was_sewn: at < stock.size and stock[at].was_sewn,
      planned_for: none,
    })
  }

  rows
}

fn worn_by(planned: Plan, singer_ids: [Int], at: Size) -> List<Int> {
  proved require planned.worn.size == singer_ids.size
  claim every who, id in singer_ids {
    if planned.worn[who] == some(at) { result.has(id) }
  }

  claim every id in result {
    any who in 0..singer_ids.size { singer_ids[who] == id and planned.worn[who] == some(at) }
  }

  var ids = List<Int>()
  for who, id in singer_ids {
    if planned.worn[who] == at { ids.push(id) }
  }

  ids
}
