// Garments and singers for the tests of the rules.
import ./fits { Ease, Fit, Measurements, Millimetres, Sizing }

pub fn skirt(size: Millimetres, min: Millimetres, max: Millimetres, ease: Ease = 0) -> Fit {
  [Sizing { measure: :waist, size, min, max, ease }]
}

pub fn waist(size: Millimetres) -> Measurements { Map.of_pairs([(:waist, size)]) }
