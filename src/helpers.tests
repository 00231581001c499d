// Garments and singers for the tests of the rules.
import ./fits { Ease, Fit, Measure, Measurements, Millimetres, Sizing }

pub fn skirt(size: Millimetres, min: Millimetres, max: Millimetres, ease: Ease = 0) -> Fit {
  [Sizing { measure: :waist, size, min, max, ease }]
}

pub fn waist(size: Millimetres) -> Measurements { Map.of_pairs([(:waist, size)]) }

pub fn waist_and_chest(waist: Millimetres, chest: Millimetres) -> Measurements {
  Map.of_pairs([(:waist, waist), (:chest, chest)])
}

// ## Drawn singers and pieces
// With so few sizes, singers often tie and pieces often overlap. Each piece lists its measures in
// an order of its own.

pub type Small = Int where 1 <= it <= 6
pub type Tiny = Int where 1 <= it <= 2
pub type Slack = Int where 0 <= it <= 2
pub type Order = Int where 0 <= it < 6

// The second and third measures vary less, or hardly anyone could wear a piece from stock.
pub data SmallBody { waist: Small, chest: Tiny, hips: Tiny }
pub data Allowance { take_in: Slack, let_out: Slack, ease: Slack }
pub data SmallPiece { cut_for: SmallBody, allowances: [Allowance; 3], order: Order }

const measures: [Measure; 3] = [:waist, :chest, :hips]
const orders = [[0, 1, 2], [0, 2, 1], [1, 0, 2], [1, 2, 0], [2, 0, 1], [2, 1, 0]]

// Returns the first `count` measurements. They're far apart, so that no piece fits if two of them
// are mixed up.
pub fn SmallBody.sizes(self, count: Size) -> List<Int> {
  copy [700 + @waist, 900 + @chest, 1100 + @hips][..count]
}

pub fn SmallBody.measurements(self) -> Measurements {
  Map.of_pairs(List.filled_by(3, at => (measures[at], Millimetres(@sizes(3)[at]))))
}

pub fn SmallPiece.fit(self, count: Size) -> Fit {
  orders[@order].filter(at => at < count).map(at => {
    (size, Allowance { take_in, let_out, ease }) = (@cut_for.sizes(3)[at], @allowances[at])
    Sizing { measure: measures[at], size, min: size - take_in, max: size + let_out, ease }
  })
}
