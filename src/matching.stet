// The first of the two searches that proposals.stet describes. It puts singers who could share a
// piece into groups, and matches as many groups to pieces as it can.
import ./fits { Fit }
import ./needs { Needs, Worn, unaltered }

// Singers who will share a piece. They can only have one that they all need the same way.
data Group { singers: List<Size>, needs: Needs, needs_no_alteration: Bool }

// `options` has every piece that each singer could have. Returns the position in `stock` of a piece
// for each, or none for those who get none.
pub fn propose(stock: [Fit], options: [Needs]) -> Worn {
  groups = group_singers(stock, options)
  var holders = List<Size?>.filled(stock.size, none)

  // A group that has a piece is never left without one, so those who fit as they are go first.
  for goes_first in [true, false] {
    for at, group in groups {
      if group.needs_no_alteration != goes_first { continue }
      var tried = List.filled(stock.size, false)
      _ = find_piece(groups, at, edit holders, edit tried)
    }
  }

  var proposed = List<Size?>.filled(options.size, none)
  for piece, holder in holders {
    group = holder else continue
    for who in groups[group].singers { proposed[who] = piece }
  }

  proposed
}

// Puts each singer in the first group that they could share a piece with.
fn group_singers(stock: [Fit], options: [Needs]) -> List<Group> {
  var groups = List<Group>()
  for who, open in options {
    alone = group_of_one(stock, who, open)
    if groups.find_where(group => group.can_share_with(alone)) is some(at) {
      groups[at].merge(alone)
    } else {
      groups.push(alone)
    }
  }

  groups
}

fn group_of_one(stock: [Fit], who: Size, open: Needs) -> Group {
  needs = needs_of(stock, open)
  needs_no_alteration = any at, fit in stock { needs[at] == fit }
  Group { singers: [who], needs, needs_no_alteration }
}

// A singer who fits a piece as it is won't have another altered.
fn needs_of(stock: [Fit], open: Needs) -> Needs {
  kept = unaltered(stock, open)
  if kept.any(fit => fit is not none) { kept } else { open }
}

fn Group.can_share_with(self, other: Group) -> Bool {
  for at, needed in @needs {
    if needed is not none and needed == other.needs[at] { return true }
  }

  false
}

fn Group.merge(edit self, other: Group) {
  @singers.extend(other.singers)
  for at, needed in other.needs {
    if @needs[at] != needed { @needs[at] = none }
  }
}

// Finds the group a piece, moving others to different ones if that frees it. This is the search for
// an augmenting path in Kuhn's algorithm, so in the end as many groups have a piece as can.
// allow(may-not-terminate): each level marks another piece as tried.
fn find_piece(
  groups: [Group],
  group: Size,
  edit holders: List<Size?>,
  edit tried: List<Bool>,
) -> Bool {
  for piece, needed in groups[group].needs {
    if needed is none or tried[piece] { continue }
    tried[piece] = true
    if holders[piece] is some(holder) and not find_piece(groups, holder, edit holders, edit tried) {
      continue
    }

    holders[piece] = group
    return true
  }

  false
}
