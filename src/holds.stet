// A singer who's keeping a piece that was sewn for this production has a hold on it, so that a
// later plan doesn't hand it to someone else, or have it altered.
import ./fits { Fit, Measurements, fits_as_it_is }
import ./needs { Needs, Worn }
import ./pairs { Pairs }

// Each singer who still fits the piece that they hold wears it, unless an earlier holder does, and
// they're together.
pub spec fn are_honoured(
  holds: [Size?],
  worn: [Size?],
  stock: [Fit],
  singers: [Measurements],
  together: Pairs,
) -> Bool {
  every who, singer in singers {
    if holds[who] is some(at) and fits_as_it_is(stock[at], singer) {
      worn[who] == some(at) or any earlier in 0..who {
        holds[earlier] == some(at) and worn[earlier] == some(at) and together.has(who, earlier)
      }
    }
  }
}

// Each of these singers fits their piece as it is, and isn't together with another who has it.
pub spec fn can_all_keep(
  held: [Size?],
  stock: [Fit],
  singers: [Measurements],
  together: Pairs,
) -> Bool {
  held.size == singers.size and every who, hold in held {
    if hold is some(at) {
      at < stock.size
        and fits_as_it_is(stock[at], singers[who])
        and every earlier in 0..who { held[earlier] != hold or not together.has(who, earlier) }
    }
  }
}

// `holds` has the position of the piece that each singer held. Returns the holds that still stand.
pub fn standing(holds: [Size?], stock: [Fit], singers: [Measurements], together: Pairs) -> Worn {
  proved require holds.size == singers.size
  proved require every hold in holds {
    if hold is some(at) { at < stock.size }
  }

  claim can_all_keep(result, stock, singers, together)
  claim are_honoured(holds, result, stock, singers, together)

  var held = Worn()
  for who, singer in singers {
    invariant can_all_keep(held, stock, singers[..who], together)
    invariant every other in 0..who { held[other] is none or held[other] == holds[other] }
    invariant are_honoured(holds, held, stock, singers[..who], together)

    is_kept = holds[who] is some(at)
      and fits.altered_for(stock[at], singer) == stock[at]
      and not any earlier, theirs in held { theirs == at and together.has(who, earlier) }
    held.push(if is_kept { holds[who] } else { none })
  }

  held
}

// Returns how each singer needs each piece that they could have. A holder can only have their own,
// and others can only share it, so no search has a reason to move them.
pub fn options(
  held: [Size?],
  stock: [Fit],
  singers: [Measurements],
  together: Pairs,
) -> List<Needs> {
  List.filled_by(singers.size, who => {
    if held[who] is some(own) {
      return Needs.filled_by(stock.size, at => if at == own { stock[at] } else { none })
    }

    var needs = stock.map(fit => fits.altered_for(fit, singers[who]))
    for holder, theirs in held {
      at = theirs else continue
      if needs[at] != stock[at] or together.has(who, holder) { needs[at] = none }
    }

    needs
  })
}
