import ./helpers { skirt, waist }

const usual: Fit = skirt(700, 660, 760)

fn plan_for(stock: [Fit], waists: [fits.Millimetres]) -> Plan {
  plan(usual, stock, waists.map(size => waist(size)))
}

fn Plan.works(self) -> List<Work> { @pieces.map(piece => piece.work()) }

test "a garment is kept, altered or remade" {
  expect plan_for([usual], [700]).works() == [:keep]
  expect plan_for([usual], [760]).works() == [:alter]
  expect plan_for([usual], [761]).works() == [:spare, :remake]
}

test "singers share a piece only if they need the same of it" {
  expect plan_for([usual], [720, 720]).worn == [0, 0]
  expect plan_for([usual], [720, 721]).worn == [0, 1]
  expect plan_for([usual], [700, 720]).works() == [:keep, :remake]
  expect plan_for([usual], [900, 900]).works() == [:spare, :remake]
}

test "singers share a piece that's loose enough for both" {
  expect plan_for([skirt(700, 660, 760, ease: 20)], [685, 715]).works() == [:keep]
}

test "measurements that the garment doesn't depend on don't stop singers from sharing" {
  var tall = waist(720)
  tall[:height] = 1900
  expect plan(usual, [usual], [waist(720), tall]).works() == [:alter]
}

test "with no singers nothing is sewn, and with no stock everything is" {
  expect plan_for([usual], []).works() == [:spare]
  expect plan_for([], [700]).works() == [:remake]
}

test "a missing measurement is reported" {
  expect plan(usual, [usual], [waist(700), Map()]) fails Unmeasured { singer: 1, measure: :waist }
}

test "a piece that fits is kept, whoever is listed first" {
  expect plan_for([usual], [720, 700]).worn == [1, 0]
  expect plan_for([usual, skirt(720, 680, 780)], [720]).works() == [:spare, :keep]
}

test "a singer leaves a piece to one who can wear no other" {
  expect plan_for([usual, skirt(700, 680, 720)], [710, 750]).worn == [1, 0]
}

test "singers who can share a piece leave the other to a third" {
  stock = [skirt(700, 660, 760, ease: 10), skirt(715, 675, 775, ease: 10)]
  expect plan_for(stock, [708, 700, 770]).worn == [0, 0, 1]
}

// ## Small worlds
// With so few sizes, singers often tie and pieces often overlap.

type Small = Int where 1 <= it <= 6
type Slack = Int where 0 <= it <= 2
data SmallSkirt { size: Small, take_in: Slack, let_out: Slack, ease: Slack }
type SmallStock = List<SmallSkirt> where it.size <= 4
type SmallCast = List<Small> where it.size <= 5

fn SmallSkirt.reaches(self, body: Int) -> Bool { @size - @take_in <= body <= @size + @let_out }
fn SmallSkirt.fits(self, body: Int) -> Bool { @reaches(body) and (body - @size).abs() <= @ease }

fn small_plan(stock: [SmallSkirt], cast: [Small]) -> Plan {
  plan(
    skirt(700, 660, 760),
    stock.map(s => skirt(700 + s.size, 700 + s.size - s.take_in, 700 + s.size + s.let_out, s.ease)),
    cast.map(body => waist(700 + body)),
  )
}

test "whoever fits a piece as it is wears one unaltered" (stock: SmallStock, cast: SmallCast) {
  planned = small_plan(stock, cast)
  for who, body in cast {
    if stock.any(piece => piece.fits(body)) {
      expect planned.worn[who] is some(at) and planned.pieces[at].work() == :keep
    }
  }
}

// Tries every way of giving the free pieces to singers who all differ. One who fits a piece as it
// is has to keep one, so it returns none if they can't.
fn fewest_remakes(stock: [SmallSkirt], free: [Bool], bodies: [Small]) -> Int? {
  body = bodies.first() else return 0
  must_keep = stock.any(piece => piece.fits(body))
  var counts = List<Int>()
  if not must_keep and fewest_remakes(stock, free, bodies[1..]) is some(n) { counts.push(n + 1) }
  for at, piece in stock {
    if not free[at] or not piece.reaches(body) or (must_keep and not piece.fits(body)) { continue }
    var left = copy free
    left[at] = false
    if fewest_remakes(stock, left, bodies[1..]) is some(n) { counts.push(n) }
  }

  counts.min()
}

test "without ease, no plan remakes fewer pieces" (loose: SmallStock, cast: SmallCast) {
  stock = loose.map(piece => SmallSkirt { ..piece, ease: 0 })
  fewest = fewest_remakes(stock, List.filled(stock.size, true), Set.of(cast).keys())
  expect fewest == small_plan(stock, cast).works().count(work => work == :remake)
}
