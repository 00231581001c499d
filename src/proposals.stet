// Proposes which singer should have which piece from stock. Taking the first that will do can use
// up the only piece that a later singer could wear, and cost the house a new one. So there are two
// searches, and each does what the other can't:
//
// - matching.stet is quick, and always finishes. But it doesn't know who's together, and when the
//   stock is short, it may leave out the wrong singer.
// - turns.stet keeps singers apart, and settles who goes without. But it may have to cut its search
//   short, so it lets matching's answer guide it to a good sharing.
//
// plans.stet checks each proposal, so a slip here can't put anyone in the wrong garment.
import ./fits { Fit }
import ./matching
import ./needs { Needs, Worn }
import ./pairs { Pairs }
import ./turns

// `options` has every piece that each singer could have.
pub fn propose(stock: [Fit], take options: List<Needs>, together: Pairs) -> Worn {
  matched = matching.propose(stock, options)

  // If nobody is together and the stock dresses everyone, turns would have nothing to settle.
  if together.is_empty() and dress_the_rest(stock, options, matched) is some(worn) { return worn }
  turns.propose(stock, options, together, matched)
}

// Matching only looks for pieces that suit a whole group, so one of a group that got none may still
// find a piece alone. Gives each such singer the first, or returns none if anyone has to go
// without.
fn dress_the_rest(stock: [Fit], options: [Needs], matched: [Size?]) -> Worn? {
  var sewn = Needs.filled(stock.size, none)
  for who, piece in matched {
    if piece is some(at) { sewn[at] = options[who][at] }
  }

  var worn = copy matched
  for who, needs in options {
    if worn[who] is not none { continue }
    at = try first_open(sewn, needs)
    sewn[at] = needs[at]
    worn[who] = at
  }

  worn
}

// Finds a piece that the singer can have, and that nobody needs another way.
fn first_open(sewn: Needs, needs: Needs) -> Size? {
  for at, needed in needs {
    if needed is not none and (sewn[at] is none or sewn[at] == needed) { return at }
  }

  none
}
