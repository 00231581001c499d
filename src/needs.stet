// The terms in which holds.stet and the two searches speak of a garment's stock. Pieces and singers
// are known by their positions.
import ./fits { Fit }

// How one singer needs each piece in stock, or none for one that they can't have.
pub type Needs = List<Fit?>

// The position of each singer's piece, or none if they have none.
pub type Worn = List<Size?>

// Leaves only the pieces that are needed just as they are.
pub fn unaltered(stock: [Fit], needs: Needs) -> Needs {
  Needs.filled_by(stock.size, at => if needs[at] == stock[at] { needs[at] } else { none })
}
