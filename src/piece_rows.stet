// A garment's pieces as they're stored, a row for each. The rows are both the garment's plan and
// the only record of its stock, so this module turns them into stock and back.
import json { AsText }
import sql { Row }
import ./fits { Fit, Sizing }
import ./plans { Work }
import ./stocks { Stocked }

pub data StoredPiece {
  production_id: Int,
  garment_id: Int,
  number: Int,
  work: Work,
  stock_fit: AsText<Fit>?,  // as it is now, or none if it's still to be made
  fit: AsText<Fit>,         // once the sewing is done
  singer_ids: List<Int>,
  was_sewn: Bool,     // Some sewing on it has been recorded in this production.
  fingerprint: Int?,  // of what it was planned for, as replans.stet explains
}

pub StoredPiece is Row { fingerprint as "planned_for" }

pub data Garment is Row { production_id: Int, id: Int, pattern: AsText<Fit> }

// ## From rows to stock

pub fn stock_among(pieces: [StoredPiece]) -> List<Stocked> {
  claim result.size == pieces.count(piece => piece.stock_fit is not none)
  claim every piece in pieces {
    if piece.stock_fit is some(fit) {
      any found in result {
        found.fit == fit.value
          and found.was_sewn == piece.was_sewn
          and if piece.was_sewn and piece.work == :keep {
            found.holder_ids == piece.singer_ids
          } else {
            found.holder_ids.is_empty()
          }
      }
    }
  }

  // The stock comes first in a plan, so each piece has the same place in both.
  claim every at, piece in pieces {
    if every earlier in 0..=at { pieces[earlier].stock_fit is not none } {
      at < result.size and result[at] == piece.stocked()
    }
  }

  pieces.filter_map(piece => piece.stocked())
}

fn StoredPiece.stocked(self) -> Stocked? {
  is_held = @was_sewn and @work == :keep
  Stocked {
    fit: (try @stock_fit).value,
    was_sewn: @was_sewn,
    holder_ids: if is_held { @singer_ids } else { [] },
  }
}

// ## From stock to rows

// Returns the rows of a garment that's just been added, which has these pieces.
pub fn first_stocked(garment: Garment, given: [Fit]) -> List<StoredPiece> {
  claim stocks.is_replaced([], given, stock_among(result))

  unplanned(garment, given.map(fit => Stocked { fit }))
}

// Returns a garment's rows once its stock has been replaced with these pieces. If they're the ones
// that it had, the rows keep their plan, since sending the same stock again isn't a change.
pub fn restocked(stored: [StoredPiece], garment: Garment, given: [Fit]) -> List<StoredPiece> {
  claim stocks.is_replaced(stock_among(stored), given, stock_among(result))

  if has_stock(stored, given) { return relisted(stored, garment, given) }
  unplanned(garment, stocks.replaced(stock_among(stored), given))
}

// The rows' stock is just these pieces, in this order, though each may list its measures otherwise.
fn has_stock(rows: [StoredPiece], given: [Fit]) -> Bool {
  given.size <= rows.size and every at, row in rows {
    if at < given.size {
      row.stock_fit is some(fit) and fits.is_same(fit.value, given[at])
    } else {
      row.stock_fit is none
    }
  }
}

// Lists each row's measures in the order in which they've just been given.
fn relisted(stored: [StoredPiece], garment: Garment, given: [Fit]) -> List<StoredPiece> {
  proved require has_stock(stored, given)
  claim stocks.is_replaced(stock_among(stored), given, stock_among(result))

  proof stock_comes_first(stored, given.size)
  List.filled_by(stored.size, at => StoredPiece {
    ..stored[at],
    stock_fit: given.get(at).map(fit => AsText(copy fit)),
    fit: in_order_of(given.get(at) else garment.pattern.value, stored[at].fit.value),
  })
}

// Any measures that `order` doesn't have come last.
fn in_order_of(order: [Sizing], fit: [Sizing]) -> AsText<Fit> {
  measures = order.map(sizing => sizing.measure)
  AsText(fit.sorted_by(sizing => measures.find(sizing.measure) else measures.size))
}

// Returns a row for each piece in stock, which only its holders wear.
fn unplanned(garment: Garment, stock: [Stocked]) -> List<StoredPiece> {
  claim result.size == stock.size and carries_over(result, garment, stock)
  claim every at, row in result {
    row.singer_ids == stock[at].holder_ids and (row.work == :keep or row.singer_ids.is_empty())
  }

  List.filled_by(stock.size, at => StoredPiece {
    production_id: garment.production_id,
    garment_id: garment.id,
    number: at + 1,
    work: if stock[at].holder_ids.is_empty() { :spare } else { :keep },
    stock_fit: AsText(stock[at].fit),
    fit: AsText(stock[at].fit),
    singer_ids: stock[at].holder_ids,
    was_sewn: stock[at].was_sewn,
    fingerprint: none,
  })
}

// ## What the claims mean

// The rows are the garment's. They start with each piece of its stock, once, and the rest are new.
pub spec fn carries_over(rows: [StoredPiece], garment: Garment, stock: [Stocked]) -> Bool {
  rows.size >= stock.size and every at, row in rows {
    row.production_id == garment.production_id
      and row.garment_id == garment.id
      and row.number == at + 1
      and if at < stock.size {
        row.stock_fit is some(before)
          and before.value == stock[at].fit
          and row.was_sewn == stock[at].was_sewn
      } else {
        row.stock_fit is none and not row.was_sewn
      }
  }
}

pub proof fn stock_comes_first(rows: [StoredPiece], count: Int) {
  require 0 <= count <= rows.size, every at in 0..count { rows[at].stock_fit is not none }
  claim if every at in count..rows.size { rows[at].stock_fit is none } {
    rows.count(row => row.stock_fit is not none) == count
  }
}
