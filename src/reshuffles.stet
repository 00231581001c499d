// Saves new pieces by finding room in the stock for their singers. That may part singers who share
// a piece, which matching.stet never does. Like its proposals, these are checked by plans.stet.
import ./fits { Fit }
import ./matching { Needs, Worn }

// A full search can take exponential time. With four pieces in stock it takes up to 64 tries, so
// this is enough for 15 new ones. It adds up to 3 s to the revival of a production at its quotas.
const tries_per_garment = 1000

// A piece is settled once the search has given it to someone, and they aren't moved again.
type Search { is_settled: List<Bool>, tries_left: Size = tries_per_garment }

// `planned` has the position of each singer's piece, where the new ones come after the stock.
// Returns positions in the stock alone, or none if no new piece can be saved.
pub fn propose(stock: [Fit], options: [Needs], planned: [Size?]) -> Worn? {
  new_pieces = Set.of(planned.filter_map(at => at).filter(at => at >= stock.size))
  if new_pieces.is_empty() { return none }

  needs = options.map(open => matching.needs_of(stock, open))
  before = planned.map(at => if at is some(piece) and piece < stock.size { at } else { none })
  var worn = before, search = Search { is_settled: List.filled(stock.size, false) }
  for piece in new_pieces {
    if search.place(needs, copy worn, wearers_of(planned, piece)) is some(found) { worn = found }
  }

  if worn == before { none } else { worn }
}

fn wearers_of(worn: [Size?], piece: Size) -> List<Size> {
  var wearers = List<Size>()
  for who, theirs in worn {
    if theirs == piece { wearers.push(who) }
  }

  wearers
}

// Gives a piece to each singer who's waiting, and to any that they displace.
// allow(may-not-terminate): each level has fewer singers waiting, or uses up a try.
fn Search.place(edit self, needs: [Needs], take worn: Worn, waiting: [Size]) -> Worn? {
  who = waiting.first() else return worn
  if piece_to_share(needs, worn, who) is some(piece) {
    worn[who] = piece
    return @place(needs, worn, waiting[1..])
  }

  // Spare pieces come first, so that nobody is moved without need.
  for is_worn in [false, true] {
    for piece, needed in needs[who] {
      if needed is none or @is_settled[piece] or worn.has(piece) != is_worn { continue }
      if @tries_left == 0 { return none }
      @tries_left -= 1

      var moved = worn.map(theirs => if theirs == piece { none } else { theirs })
      moved[who] = piece
      @is_settled[piece] = true
      found = @place(needs, moved, wearers_of(worn, piece) + waiting[1..])
      @is_settled[piece] = false
      if found is not none { return found }
    }
  }

  none
}

// Returns a piece that someone wears just as this singer needs it.
fn piece_to_share(needs: [Needs], worn: Worn, who: Size) -> Size? {
  for other, theirs in worn {
    if theirs is some(piece) and needs[other][piece] == needs[who][piece] { return piece }
  }

  none
}
