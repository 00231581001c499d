// The pieces of a garment that the house has, which every plan starts from.
import ./fits { Fit }

pub data Stocked {
  fit: Fit,
  was_sewn: Bool = false,      // in this production
  holder_ids: List<Int> = [],  // the singers who are keeping it, if it was sewn
}

pub fn fits_of(stock: [Stocked]) -> List<Fit> { stock.map(piece => piece.fit) }

// The stock has just these fits. A piece is still sewn, and still held, just when its place and its
// fit are the same.
pub spec fn is_replaced(before: [Stocked], given: [Fit], after: [Stocked]) -> Bool {
  after.size == given.size and every at, piece in after {
    piece.fit == given[at]
      and if at < before.size and fits.is_same(before[at].fit, given[at]) {
        piece.was_sewn == before[at].was_sewn and piece.holder_ids == before[at].holder_ids
      } else {
        not piece.was_sewn and piece.holder_ids.is_empty()
      }
  }
}

pub fn replaced(before: [Stocked], given: [Fit]) -> List<Stocked> {
  claim is_replaced(before, given, result)

  List.filled_by(given.size, at => {
    if before.get(at) is some(piece) and fits.is_same(piece.fit, given[at]) {
      Stocked { ..piece, fit: given[at] }
    } else {
      Stocked { fit: given[at] }
    }
  })
}
