// A set of pairs of singers, in which it doesn't matter who is named first.

pub type Pairs { sorted: Set<(Int, Int)> = Set() }

pub fn Pairs.new() -> Pairs { Pairs {} }
pub fn Pairs.is_empty(self) -> Bool { @sorted.is_empty() }
pub fn Pairs.has(self, a: Int, b: Int) -> Bool { @sorted.has((min(a, b), max(a, b))) }
pub fn Pairs.add(edit self, a: Int, b: Int) { @sorted.add((min(a, b), max(a, b))) }

// Returns the same pairs, with each singer's id replaced by their position in `ids`.
pub fn Pairs.by_position(self, ids: [Int]) -> Pairs {
  claim every a: Int, b: Int {
    result.has(a, b) == (0 <= a < ids.size and 0 <= b < ids.size and @has(ids[a], ids[b]))
  }

  var positions = Pairs()
  for a in 0..ids.size {
    for b in a..ids.size {
      invariant every x: Int, y: Int {
        positions.has(x, y)
          == (0 <= min(x, y)
            and max(x, y) < ids.size
            and (min(x, y) < a or (min(x, y) == a and max(x, y) < b))
            and @has(ids[x], ids[y]))
      }

      if @has(ids[a], ids[b]) { positions.add(a, b) }
    }
  }

  positions
}
