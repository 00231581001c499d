// The second of the two searches that proposals.stet describes, for singers who are together or who
// compete for the stock. Those who fit a piece as it is take a turn at keeping one, and then all
// who are left take a turn at having one altered. On a turn, earlier singers may be moved to other
// pieces, but none loses what their own turn won.
import ./fits { Fit }
import ./needs { Needs, Worn, unaltered }
import ./pairs { Pairs }

// A full search can take exponential time. Once a garment's search has had to undo this many moves,
// it stops trying a piece again in the turn where it failed. That's still enough to find the best
// sharing for singers who are all together.
const undos_per_garment = 300

type Search {
  together: read Pairs,
  matched: [Size?],
  needs: List<Needs>,
  worn: Worn,
  is_settled: List<Bool>,        // for each singer, whether this turn has placed them
  is_dead_end: List<Bool> = [],  // for each piece
  undos_left: Size = undos_per_garment,
}

// `matched` has matching.stet's proposals, which are followed where nothing is in the way.
pub fn propose(stock: [Fit], take options: List<Needs>, together: Pairs, matched: [Size?]) -> Worn {
  var search = Search {
    together,
    matched,
    needs: options.map(needs => unaltered(stock, needs)),
    worn: List.filled(options.size, none),
    is_settled: List.filled(options.size, false),
  }

  for who in 0..options.size { search.take_turn(who) }
  for who, needs in take options {
    if search.worn[who] is not none { continue }
    search.needs[who] = needs
    search.take_turn(who)
  }

  search.worn
}

fn Search.take_turn(edit self, who: Size) {
  @is_dead_end = List.filled(@needs[who].size, false)
  _ = @place([who])
}

// Gives a piece to each singer who's waiting, and to any that they displace. If it can't, it
// changes nobody's piece, and returns false.
// allow(may-not-terminate): each level settles another singer.
fn Search.place(edit self, waiting: [Size]) -> Bool {
  who = waiting.first() else return true
  for Move { piece, displaced, .. } in @moves(who) {
    if @is_dead_end[piece] or displaced.any(other => @is_settled[other]) { continue }
    for other in displaced { @worn[other] = none }
    @worn[who] = piece
    @is_settled[who] = true
    has_room = @place(displaced + waiting[1..])
    @is_settled[who] = false
    if has_room { return true }

    @worn[who] = none
    for other in displaced { @worn[other] = piece }
    if @undos_left > 0 { @undos_left -= 1 } else { @is_dead_end[piece] = true }
  }

  false
}

// A piece that a singer could have, if those who can't share it with them gave it up.
data Move { piece: Size, is_spare: Bool = true, displaced: List<Size> = [] }

// The best moves come first, which disturb the fewest singers, and share a piece if they can.
fn Search.moves(self, who: Size) -> List<Move> {
  var moves = List.filled_by(@needs[who].size, piece => Move { piece })
  for other, theirs in @worn {
    piece = theirs else continue
    moves[piece].is_spare = false
    if @together.has(who, other) or @needs[who][piece] != @needs[other][piece] {
      moves[piece].displaced.push(other)
    }
  }

  moves.retain(move => @needs[who][move.piece] is not none)
  moves.sort_by(move => (move.displaced.size, move.is_spare, @matched[who] != move.piece))
  moves
}
