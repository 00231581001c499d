// How one garment compares with one singer: whether it fits, how it would be altered, and what a
// replacement would measure.
import json { Json }

pub type Measure =
  | height
  | head
  | neck
  | shoulders
  | chest
  | underbust
  | waist
  | hips
  | nape_to_waist
  | sleeve
  | upper_arm
  | wrist
  | hand
  | waist_to_floor
  | inseam
  | outseam
  | thigh
  | calf
  | ankle
  | foot

// This makes a singer's measurements a JSON object, with a key for each measure.
pub Measure is FromText {
  misfit = "must be a measure, such as waist"
  fn read(text: Str) -> Measure? { Measure.from_name(text) }
}

pub Measure is Shown {
  fn text(self) -> Text { @name }
}

const shortest = 1
const longest = 5000

pub type Millimetres = Int where shortest <= it <= longest
pub type Ease = Int where 0 <= it <= longest

pub type Measurements = Map<Measure, Millimetres>

// One measure of a garment. It's now sewn for a body of `size`, and can be altered for any from
// `min` to `max`. Within `ease` of its size, it needs no alteration.
pub data Sizing {
  measure: Measure,
  size: Millimetres,
  min: Millimetres,
  max: Millimetres,
  ease: Ease = 0,
} where min <= size <= max

pub Sizing is Json

// The measures that matter for a garment. One that has none, such as a shawl, fits anyone.
pub type Fit = List<Sizing>

// The order of the measures makes no difference.
pub fn is_same(a: [Sizing], b: [Sizing]) -> Bool {
  claim result == (a.size == b.size and every sizing: Sizing { a.has(sizing) == b.has(sizing) })

  a.size == b.size and a.all(sizing => b.has(sizing)) and b.all(sizing => a.has(sizing))
}

// ## What the claims mean

pub spec fn within_limits(fit: [Sizing], singer: Measurements) -> Bool {
  every sizing in fit {
    singer.get(sizing.measure) is some(body) and sizing.min <= body <= sizing.max
  }
}

pub spec fn fits_as_it_is(fit: [Sizing], singer: Measurements) -> Bool {
  within_limits(fit, singer) and every sizing in fit { size_needed(sizing, singer) == sizing.size }
}

pub spec fn size_needed(sizing: Sizing, singer: Measurements) -> Int {
  body = singer.get(sizing.measure) else return sizing.size
  if sizing.size - sizing.ease <= body <= sizing.size + sizing.ease { sizing.size } else { body }
}

// Only the sizes change. The limits stay where they were, since an alteration adds no cloth.
pub spec fn is_alteration(before: [Sizing], after: [Sizing], singer: Measurements) -> Bool {
  after.size == before.size and every at in 0..before.size {
    after[at].size == size_needed(before[at], singer)
      and after[at].measure == before[at].measure
      and after[at].min == before[at].min
      and after[at].max == before[at].max
      and after[at].ease == before[at].ease
  }
}

// It has the pattern's measures, at the singer's sizes. There's as much to take in and let out as
// the pattern has, short of where measurements end.
pub spec fn is_cut_for(pattern: [Sizing], cut: [Sizing], singer: Measurements) -> Bool {
  cut.size == pattern.size and every at, sizing in pattern {
    singer.get(sizing.measure) is some(body)
      and cut[at].measure == sizing.measure
      and cut[at].size == body
      and cut[at].ease == sizing.ease
      and body - cut[at].min == min(sizing.size - sizing.min, body - 1)
      and cut[at].max - body == min(sizing.max - sizing.size, 5000 - body)
  }
}

// ## Reusing a garment

// Returns the garment as the singer needs it, which is unchanged if it fits already. Returns none
// if a measurement is outside its limits, or hasn't been taken.
pub fn altered_for(fit: [Sizing], singer: Measurements) -> Fit? {
  claim (result is not none) == within_limits(fit, singer)
  claim if result is some(altered) { is_alteration(fit, altered, singer) }
  claim if result is some(altered) { fits_as_it_is(altered, singer) }

  var altered = Fit()
  for sizing in fit {
    body = try singer.get(sizing.measure)
    if body < sizing.min or body > sizing.max { return none }
    is_close = (body - sizing.size).abs() <= sizing.ease
    altered.push(if is_close { sizing } else { Sizing { ..sizing, size: body } })
  }

  altered
}

// ## Making a new one

pub data Unmeasured { measure: Measure }

// Returns the pattern cut to the singer, with as much to take in and let out as the pattern has.
pub fn cut_for(pattern: [Sizing], singer: Measurements) -> Fit {
  claim succeeds == pattern.all(sizing => singer.has(sizing.measure))
  claim if succeeds {
    is_cut_for(pattern, result, singer) and fits_as_it_is(result, singer)
  }

  var cut = Fit()
  for sizing in pattern {
    body = singer.get(sizing.measure) else fail Unmeasured { measure: sizing.measure }
    change = body - sizing.size

    // Nobody's measurement is outside this range, so ending the limits there turns nobody away.
    lowest = max(sizing.min + change, shortest)
    highest = min(sizing.max + change, longest)
    cut.push(Sizing { ..sizing, size: body, min: lowest, max: highest })
  }

  cut
}

// However it's altered in between, a replacement is never reused for someone who differs from its
// first singer by more than the pattern can be taken in or let out.
pub proof fn a_replacement_is_not_for_everyone(
  pattern: [Sizing],
  cut: [Sizing],
  altered: [Sizing],
  first: Measurements,
  second: Measurements,
  third: Measurements,
) {
  require is_cut_for(pattern, cut, first), is_alteration(cut, altered, second)
  require within_limits(altered, third)

  claim every sizing in pattern {
    first.get(sizing.measure) is some(was)
      and third.get(sizing.measure) is some(now)
      and sizing.min - sizing.size <= now - was <= sizing.max - sizing.size
  }
}
