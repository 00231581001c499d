// Shares out one garment among the singers who wear it. A garment is a design, and a piece is one
// physical instance of it, so two singers who can't share need two pieces.
import json { Json }
import sql { Row }
import ./fits {
  Fit, Measure, Measurements, Sizing, fits_as_it_is, is_alteration, is_cut_for, size_needed,
  within_limits,
}
import ./holds
import ./pairs { Pairs }
import ./proposals

pub data Piece {
  is_new: Bool,
  before: Fit,  // as it was in stock, or as it's cut if it's new
  after: Fit?,  // as it's to be worn, or none if nobody wears it
}

pub type Work = keep | alter | remake | spare
pub Work is Json
pub Work is Row

pub fn Piece.work(self) -> Work {
  claim (result == :spare) == (@after is none)
  claim (result == :remake) == (@is_new and @after is not none)

  // A piece from stock is kept if its singer fits it as it is, and otherwise it's altered.
  claim every singer: Measurements {
    if not @is_new and suits(self, singer) {
      result == if fits_as_it_is(@before, singer) { :keep } else { :alter }
    }
  }

  after = @after else return :spare
  if @is_new { :remake } else if after == @before { :keep } else { :alter }
}

pub data Plan {
  pieces: List<Piece>,  // those in stock, in order, and then the new ones
  worn: List<Size?>,    // the position of each singer's piece
}

// `singer` is a position in the list of singers.
pub data Unmeasured { singer: Size, measure: Measure }

// The singer can wear the piece as it's planned, and it's altered just as they need.
spec fn suits(piece: Piece, singer: Measurements) -> Bool {
  within_limits(piece.before, singer)
    and piece.after is some(after)
    and is_alteration(piece.before, after, singer)
    and fits_as_it_is(after, singer)
}

spec fn no_spare_for(pieces: [Piece], singer: Measurements) -> Bool {
  every piece in pieces {
    piece.after is not none or not within_limits(piece.before, singer)
  }
}

// Someone who's together with this singer wears the piece.
pub spec fn is_taken(worn: [Size?], together: Pairs, who: Int, at: Int) -> Bool {
  any other in 0..worn.size { worn[other] == some(at) and together.has(who, other) }
}

// Each piece before this one is either wrong for the singer, or taken.
spec fn none_to_share(
  planned: Plan,
  together: Pairs,
  who: Int,
  singer: Measurements,
  end: Int,
) -> Bool {
  every at, piece in planned.pieces {
    if at < end and suits(piece, singer) { is_taken(planned.worn, together, who, at) }
  }
}

spec fn keeps_apart(worn: [Size?], together: Pairs) -> Bool {
  every a in 0..worn.size, b in 0..worn.size {
    if a != b and together.has(a, b) { worn[a] is none or worn[a] != worn[b] }
  }
}

spec fn leaves_holders(worn: [Size?], held: [Size?]) -> Bool {
  worn.size == held.size and every who, hold in held { hold is none or worn[who] == hold }
}

spec fn new_pieces_are_cut(planned: Plan, pattern: [Sizing], singers: [Measurements]) -> Bool {
  every at, piece in planned.pieces {
    if piece.is_new {
      piece.after == piece.before and any who, singer in singers {
        planned.worn[who] == some(at) and is_cut_for(pattern, piece.before, singer)
      }
    }
  }
}

spec fn sewn_pieces_are_worn(planned: Plan) -> Bool {
  every at, piece in planned.pieces {
    if piece.is_new or piece.after is not none { planned.worn.has(some(at)) }
  }
}

// A singer can have a piece unless it's beyond its limits, or someone needs it another way.
fn Piece.is_open_to(self, singer: Measurements) -> Bool {
  claim if suits(self, singer) { result }

  needed = fits.altered_for(@before, singer) else return false
  @after is none or @after == needed
}

// Returns the pieces that are worn by those who are together with this singer.
fn taken_from(worn: [Size?], together: Pairs, who: Size) -> List<Size> {
  claim every at: Size { result.has(at) == is_taken(worn, together, who, at) }

  var taken = List<Size>()
  for other, theirs in worn {
    if theirs is some(at) and together.has(who, other) { taken.push(at) }
  }

  taken
}

// `together` has the positions of singers who wear the garment at the same time. `keeping` has the
// position of the sewn piece that each was keeping, if any.
pub fn share_out(
  pattern: [Sizing],
  stock: [Fit],
  singers: [Measurements],
  together: Pairs,
  keeping: [Size?],
) -> Plan {
  proved require keeping.size == singers.size
  proved require every hold in keeping {
    if hold is some(at) { at < stock.size }
  }

  // Each piece in stock is carried over once, and all the others are new.
  claim if succeeds {
    result.pieces.size >= stock.size and every at, piece in result.pieces {
      if at < stock.size { not piece.is_new and piece.before == stock[at] } else { piece.is_new }
    }
  }

  // Each singer has one piece. It's within its limits, and fits them once it's altered.
  claim if succeeds {
    result.worn.size == singers.size and every who, singer in singers {
      result.worn[who] is some(at) and at < result.pieces.size and suits(result.pieces[at], singer)
    }
  }

  // A new piece is cut to the pattern for one of the singers who wear it, and nobody alters it.
  claim if succeeds { new_pieces_are_cut(result, pattern, singers) }

  // Two singers who share a piece need every measure of it at the same size.
  claim if succeeds {
    every a in 0..singers.size, b in 0..singers.size {
      if result.worn[a] is some(at) and result.worn[b] == some(at) {
        every sizing in result.pieces[at].before {
          size_needed(sizing, singers[a]) == size_needed(sizing, singers[b])
        }
      }
    }
  }

  // Two singers who are together never share one.
  claim if succeeds { keeps_apart(result.worn, together) }

  // A singer goes on keeping a sewn piece, ahead of anyone else.
  claim if succeeds {
    holds.are_honoured(keeping, result.worn, stock, singers, together)
  }

  // No piece is altered or made for nobody.
  claim if succeeds { sewn_pieces_are_worn(result) }

  // Nothing is made for a singer who could have had a piece that's left spare.
  claim if succeeds {
    every who, singer in singers {
      if result.worn[who] is some(at) and at >= stock.size { no_spare_for(result.pieces, singer) }
    }
  }

  // Nor is a garment made again for a singer who could have shared a piece that comes before it.
  claim if succeeds {
    every who, singer in singers {
      if result.worn[who] is some(at) and at >= stock.size {
        none_to_share(result, together, who, singer, at)
      }
    }
  }

  // It only fails for a measurement that hasn't been taken.
  claim if singers.all(singer => pattern.all(sizing => singer.has(sizing.measure))) { succeeds }

  held = holds.standing(keeping, stock, singers, together)
  options = holds.options(held, stock, singers, together)
  proposed = proposals.propose(stock, options, together)
  complete(pattern, stock, singers, together, held, proposed)
}

// Follows the proposals, and then finds or makes a piece for each singer who still has none.
fn complete(
  pattern: [Sizing],
  stock: [Fit],
  singers: [Measurements],
  together: Pairs,
  held: [Size?],
  proposed: [Size?],
) -> Plan {
  proved require holds.can_all_keep(held, stock, singers, together)
  claim if succeeds { new_pieces_are_cut(result, pattern, singers) }
  claim if succeeds { sewn_pieces_are_worn(result) }
  claim if succeeds { leaves_holders(result.worn, held) }

  var planned = follow_proposals(stock, singers, together, held, proposed)
  for who, singer in singers {
    invariant planned.worn.size == singers.size and planned.pieces.size >= stock.size
    invariant every at in stock.size..planned.pieces.size { planned.pieces[at].after is not none }
    invariant keeps_apart(planned.worn, together) and leaves_holders(planned.worn, held)
    invariant every other in 0..who { planned.worn[other] is not none }
    invariant every other in 0..singers.size {
      if planned.worn[other] is some(at) {
        at < planned.pieces.size
          and suits(planned.pieces[at], singers[other])
          and (at < stock.size or no_spare_for(planned.pieces, singers[other]))
          and (at < stock.size or none_to_share(planned, together, other, singers[other], at))
      }
    }

    if planned.worn[who] is not none { continue }
    taken = taken_from(planned.worn, together, who)
    planned.worn[who] = dress(edit planned.pieces, pattern, singer, taken) catch e {
      fail Unmeasured { singer: who, measure: e.measure }
    }
  }

  planned
}

// Gives holders their pieces, and then each other singer the piece from stock that's proposed for
// them, if they can have it.
fn follow_proposals(
  stock: [Fit],
  singers: [Measurements],
  together: Pairs,
  held: [Size?],
  proposed: [Size?],
) -> Plan {
  proved require holds.can_all_keep(held, stock, singers, together)
  claim result.pieces.size == stock.size and result.worn.size == singers.size
  claim every at, piece in result.pieces { not piece.is_new and piece.before == stock[at] }
  claim every at, piece in result.pieces { piece.after is none or result.worn.has(some(at)) }
  claim keeps_apart(result.worn, together) and leaves_holders(result.worn, held)
  claim every who, singer in singers {
    if result.worn[who] is some(at) { at < stock.size and suits(result.pieces[at], singer) }
  }

  var pieces = List.filled_by(stock.size, at => Piece {
    is_new: false,
    before: stock[at],
    after: if held.has(at) { stock[at] } else { none },
  })

  var worn = copy held
  for who, singer in singers {
    if worn[who] is not none { continue }
    at = proposed[who] else continue
    if not pieces[at].is_open_to(singer) or taken_from(worn, together, who).has(at) { continue }
    pieces[at].after = fits.altered_for(pieces[at].before, singer)
    worn[who] = at
  }

  Plan { pieces, worn }
}

// Returns the position of the first piece that the singer can have, which is a new one if need be.
fn dress(edit pieces: List<Piece>, pattern: [Sizing], singer: Measurements, taken: [Size]) -> Size {
  proved require every at in taken { at < pieces.size and pieces[at].after is not none }
  claim if succeeds {
    result < pieces.size
      and no_spare_for(pieces[..result], singer)
      and every at in 0..result { taken.has(at) or not suits(pieces[at], singer) }
  }

  claim every other: Measurements {
    if no_spare_for(old pieces, other) { no_spare_for(pieces, other) }
  }

  for at in 0..pieces.size {
    if taken.has(at) or not pieces[at].is_open_to(singer) { continue }
    pieces[at].after = fits.altered_for(pieces[at].before, singer)
    return at
  }

  cut = fits.cut_for(pattern, singer)
  pieces.push(Piece { is_new: true, before: cut, after: cut })
  pieces.size - 1
}
