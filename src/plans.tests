import random
import ./helpers { Allowance, SmallBody, SmallPiece, skirt, waist, waist_and_chest }

const usual: Fit = skirt(700, 660, 760)

// Nothing has been sewn yet, so nobody holds a piece.
fn first_plan(pattern: [Sizing], stock: [Fit], singers: [Measurements], together: Pairs) -> Plan {
  share_out(pattern, stock, singers, together, List.filled(singers.size, none))
}

fn plan_for(stock: [Fit], waists: [fits.Millimetres]) -> Plan {
  first_plan(usual, stock, waists.map(size => waist(size)), Pairs())
}

fn Plan.works(self) -> List<Work> { @pieces.map(piece => piece.work()) }

test "a garment is kept, altered or remade" {
  expect plan_for([usual], [700]).works() == [:keep]
  expect plan_for([usual], [760]).works() == [:alter]
  expect plan_for([usual], [761]).works() == [:spare, :remake]
}

test "singers share a piece only if they need the same of it" {
  expect plan_for([usual], [720, 720]).worn == [0, 0]
  expect plan_for([usual], [720, 721]).worn == [0, 1]
  expect plan_for([usual], [700, 720]).works() == [:keep, :remake]
  expect plan_for([usual], [900, 900]).works() == [:spare, :remake]
}

test "singers share a piece that's loose enough for both" {
  expect plan_for([skirt(700, 660, 760, ease: 20)], [685, 715]).works() == [:keep]
}

test "measurements that the garment doesn't depend on don't stop singers from sharing" {
  var tall = waist(720)
  tall[:height] = 1900
  expect first_plan(usual, [usual], [waist(720), tall], Pairs()).works() == [:alter]
}

test "with no singers nothing is sewn, and with no stock everything is" {
  expect plan_for([usual], []).works() == [:spare]
  expect plan_for([], [700]).works() == [:remake]
}

test "a missing measurement is reported" {
  expect first_plan(usual, [usual], [waist(700), Map()], Pairs()) fails Unmeasured {
    singer: 1,
    measure: :waist,
  }
}

test "a piece that fits is kept, whoever is listed first" {
  expect plan_for([usual], [720, 700]).worn == [1, 0]
  expect plan_for([usual, skirt(720, 680, 780)], [720]).works() == [:spare, :keep]
}

test "a singer leaves a piece to one who can wear no other" {
  expect plan_for([usual, skirt(700, 680, 720)], [710, 750]).worn == [1, 0]
}

test "singers who can share a piece leave the other to a third" {
  stock = [skirt(700, 660, 760, ease: 10), skirt(715, 675, 775, ease: 10)]
  expect plan_for(stock, [708, 700, 770]).worn == [0, 0, 1]
}

test "singers who could share a piece take spare ones, if a third can wear no other" {
  stock = [
    skirt(700, 660, 760, ease: 10),
    skirt(685, 665, 705, ease: 10),
    skirt(715, 695, 735, ease: 10),
  ]
  expect plan_for(stock, [692, 708, 750]).works() == [:alter, :keep, :keep]
}

// Taking turns would dress everyone too, but in other pieces.
test "singers whom matching leaves out take the first pieces that are open to them" {
  stock = [
    (skirt(701, 701, 703), skirt(700, 697, 701, ease: 1)),
    (skirt(702, 702, 703), skirt(700, 699, 701)),
    (skirt(702, 701, 703), skirt(703, 701, 703)),
    (skirt(702, 701, 703), skirt(701, 701, 704)),
  ].map(((lower, upper)) => lower + [Sizing { ..upper[0], measure: :chest }])
  sizes = [(703, 700), (703, 701), (701, 703), (701, 701)]
  singers = sizes.map(((waist, chest)) => waist_and_chest(waist, chest))
  expect first_plan(stock[0], stock, singers, Pairs()).worn == [1, 3, 2, 0]
}

test "the search for a better sharing ends, however many there are to try" {
  planned = plan_for(List.filled(40, usual), List.filled_by(50, who => fits.Millimetres(701 + who)))
  expect planned.works().count(work => work == :remake) == 10
}

// ## Singers who are together

fn pairs_of(together: [(Int, Int)]) -> Pairs {
  var pairs = Pairs()
  for (a, b) in together { pairs.add(a, b) }
  pairs
}

fn plan_with(stock: [Fit], waists: [fits.Millimetres], together: [(Int, Int)]) -> Plan {
  first_plan(usual, stock, waists.map(size => waist(size)), pairs_of(together))
}

fn all_pairs(count: Size) -> List<(Int, Int)> {
  List.filled_by(count, b => List.filled_by(b, a => (a, b))).flat_map(pairs => pairs)
}

test "of two who are together, one who fits comes first, and then the one who's listed first" {
  expect plan_with([usual], [720, 700], [(0, 1)]).worn == [1, 0]
  expect plan_with([usual], [each(700, 720); 2], [(0, 1)]).worn == [0, 1]
}

test "one who loses a piece has another altered, ahead of a later singer" {
  stock = [usual, skirt(740, 700, 800)]
  expect plan_with(stock, [700, 700, 780], [(0, 1)]).worn == [0, 1, 2]
  expect plan_with(stock, [780, 700, 700], [(1, 2)]).worn == [1, 0, 2]
}

test "a pair who are together doesn't change how the others share" {
  stock = [skirt(715, 675, 775, ease: 10), skirt(700, 660, 760, ease: 10)]
  expect plan_for(stock, [708, 700]).worn == [1, 1]
  expect plan_with(stock, [708, 700, 900, 900], [(2, 3)]).worn == [1, 1, 2, 3]
}

test "the largest chorus keeps every piece that it can, after the search has been cut short" {
  // The first 13 compete for 12 pieces. The last fits only the piece that starts a chain, in which
  // each of the others has to move up by one.
  chain = List.filled_by(37, at => fits.Millimetres(1000 + 10 * at))
  stock = List.filled(12, usual) + chain.map(size => skirt(size, size - 5, size + 5, ease: 5))
  waists = List.filled(13, fits.Millimetres(700))
    + chain[..36].map(size => fits.Millimetres(size + 5))
    + [995]
  expect plan_with(stock, waists, all_pairs(50)).works() == List.filled(49, Work.keep) + [:remake]
}

// ## Small worlds
// Each is tried with a garment of one, two and three measures.

type SmallStock = List<SmallPiece> where it.size <= 4
type SmallCast = List<SmallBody> where it.size <= 5

fn SmallPiece.reaches(self, body: [Int]) -> Bool {
  every at, size in @cut_for.sizes(body.size) {
    size - @allowances[at].take_in <= body[at] <= size + @allowances[at].let_out
  }
}

fn SmallPiece.fits(self, body: [Int]) -> Bool {
  @reaches(body) and every at, size in @cut_for.sizes(body.size) {
    (body[at] - size).abs() <= @allowances[at].ease
  }
}

const small_pattern = SmallPiece {
  cut_for: SmallBody { waist: 1, chest: 1, hips: 1 },
  allowances: [Allowance { take_in: 1, let_out: 2, ease: 0 }; 3],
  order: 0,
}

fn small_plan(
  count: Size,
  stock: [SmallPiece],
  cast: [SmallBody],
  pattern: SmallPiece = small_pattern,
  together: Pairs = Pairs(),
) -> Plan {
  first_plan(
    pattern.fit(count),
    stock.map(piece => piece.fit(count)),
    cast.map(b => b.measurements()),
    together,
  )
}

test "whoever fits a piece as it is wears one unaltered" (stock: SmallStock, cast: SmallCast) {
  for count in 1..=3 {
    planned = small_plan(count, stock, cast)
    for who, body in cast {
      if stock.any(piece => piece.fits(body.sizes(count))) {
        expect planned.worn[who] is some(at) and planned.pieces[at].work() == :keep
      }
    }
  }
}

// Tries every way of giving the free pieces to singers who all differ. One who fits a piece as it
// is has to keep one, so it returns none if they can't.
fn fewest_remakes(stock: [SmallPiece], free: [Bool], bodies: [List<Int>]) -> Int? {
  body = bodies.first() else return 0
  must_keep = stock.any(piece => piece.fits(body))
  var counts = List<Int>()
  if not must_keep and fewest_remakes(stock, free, bodies[1..]) is some(n) { counts.push(n + 1) }
  for at, piece in stock {
    if not free[at] or not piece.reaches(body) or (must_keep and not piece.fits(body)) { continue }
    var left = copy free
    left[at] = false
    if fewest_remakes(stock, left, bodies[1..]) is some(n) { counts.push(n) }
  }

  counts.min()
}

test "without ease, no plan remakes fewer pieces" (loose: SmallStock, cast: SmallCast) {
  var stock = copy loose
  for edit piece in stock {
    for edit allowance in piece.allowances { allowance.ease = 0 }
  }

  for count in 1..=3 {
    bodies = Set.of(cast.map(body => body.sizes(count))).keys()
    expect fewest_remakes(stock, List.filled(stock.size, true), bodies)
      == small_plan(count, stock, cast).works().count(work => work == :remake)
  }
}

// Returns the sizes that the piece has to be sewn at for this body.
fn SmallPiece.sewn_for(self, body: [Int]) -> List<Int> {
  var sizes = @cut_for.sizes(body.size)
  for at, size in body {
    if (size - sizes[at]).abs() > @allowances[at].ease { sizes[at] = size }
  }

  sizes
}

// Tries every way of giving each body a piece from stock. `sewn` has the sizes of those that are
// taken, by position.
fn can_all_wear(stock: [SmallPiece], sewn: Map<Int, List<Int>>, bodies: [List<Int>]) -> Bool {
  body = bodies.first() else return true
  must_keep = stock.any(piece => piece.fits(body))
  for at, piece in stock {
    if not piece.reaches(body) or (must_keep and not piece.fits(body)) { continue }
    var with_this = copy sewn
    if with_this.get_or_insert(at, piece.sewn_for(body)) != piece.sewn_for(body) { continue }
    if can_all_wear(stock, with_this, bodies[1..]) { return true }
  }

  false
}

// However the others were moved about, the stock couldn't dress a new piece's singers as well.
// `held` has the sizes of the pieces that can't be altered, by position.
fn expect_no_needless_remake(
  count: Size,
  stock: [SmallPiece],
  cast: [SmallBody],
  planned: Plan,
  held: Map<Int, List<Int>> = Map(),
) {
  var bodies = List.filled(planned.pieces.size, List<List<Int>>())
  for who, body in cast {
    bodies[planned.worn[who] else panic("everyone has a piece")].push(body.sizes(count))
  }

  in_stock = bodies[..stock.size].flat_map(wearers => wearers)
  for remade in bodies[stock.size..] { expect not can_all_wear(stock, held, in_stock + remade) }
}

test "nothing is remade that another sharing of the stock would save" (
  stock: SmallStock,
  cast: SmallCast,
) {
  for count in 1..=3 {
    expect_no_needless_remake(count, stock, cast, small_plan(count, stock, cast))
  }
}

test "the order of the measures makes no difference" (
  pattern: SmallPiece,
  stock: SmallStock,
  cast: SmallCast,
) {
  shuffled = small_plan(3, stock, cast, pattern)
  in_order = stock.map(piece => SmallPiece { ..piece, order: 0 })
  planned = small_plan(3, in_order, cast, SmallPiece { ..pattern, order: 0 })
  expect shuffled.worn == planned.worn and shuffled.works() == planned.works()
}

test "a revival with the same singers has nothing to sew" (
  pattern: SmallPiece,
  stock: SmallStock,
  cast: SmallCast,
) {
  for count in 1..=3 {
    sewn =
      small_plan(count, stock, cast, pattern).pieces.map(piece => piece.after else piece.before)
    again = first_plan(
      pattern.fit(count),
      sewn,
      cast.reversed().map(body => body.measurements()),
      Pairs(),
    )
    expect again.works().all(work => work is :keep | :spare)
  }
}

// ## Small worlds with singers together

// For each pair of up to five singers, whether they're together. The first two always are.
type Meetings = [Bool; 9]

fn together_among(count: Size, meetings: Meetings) -> Pairs {
  var together = Pairs()
  for at, (a, b) in all_pairs(count) {
    if at == 0 or meetings[at - 1] { together.add(a, b) }
  }

  together
}

data Turn { who: Size, body: List<Int>, must_keep: Bool }

// Tries every way of giving a piece from stock to each turn. `given` has those of the first few.
fn can_all_win(stock: [SmallPiece], together: Pairs, taken: [Turn], given: List<Int>) -> Bool {
  turn = taken.get(given.size) else return true
  for at, piece in stock {
    if not piece.reaches(turn.body) or (turn.must_keep and not piece.fits(turn.body)) { continue }
    can_share = every earlier, theirs in given {
      theirs != at
        or (not together.has(turn.who, taken[earlier].who)
          and piece.sewn_for(turn.body) == piece.sewn_for(taken[earlier].body))
    }

    if can_share and can_all_win(stock, together, taken, given + [at]) { return true }
  }

  false
}

// Returns each singer's work, once they've all taken their turns. The holders have won theirs
// already, and `held` has their pieces.
fn work_by_turns(
  count: Size,
  stock: [SmallPiece],
  cast: [SmallBody],
  together: Pairs,
  holders: [Turn] = [],
  held: List<Int> = [],
) -> List<Work> {
  var won = copy holders, works = List.filled(cast.size, Work.remake)
  for holder in holders { works[holder.who] = :keep }
  for must_keep in [true, false] {
    for who, body in cast {
      turn = Turn { who, body: body.sizes(count), must_keep }
      if works[who] != :remake or not can_all_win(stock, together, won + [turn], held) { continue }
      won.push(turn)
      works[who] = if must_keep { :keep } else { :alter }
    }
  }

  works
}

fn Plan.work_by_singer(self) -> List<Work> {
  @worn.filter_map(at => at).map(at => @pieces[at].work())
}

fn expect_turns(stock: [SmallPiece], cast: [SmallBody], together: Pairs) {
  for count in 1..=3 {
    planned = small_plan(count, stock, cast, together: together)
    expect planned.work_by_singer() == work_by_turns(count, stock, cast, together)
  }
}

test "a singer goes without only for one who fits better, or who's listed first" (
  stock: SmallStock,
  cast: [SmallBody; 5],
  meetings: Meetings,
) {
  expect_turns(stock, cast, together_among(cast.size, meetings))
}

// Ties that matter are rare here, so each run draws many worlds, with pieces that reach far.
test "ties go the same way when nobody is together" (seed: u32) {
  var rng = random.new(seed)
  for _ in 0..20 {
    stock = List.filled_by(1 + rng.below(4), _ => SmallPiece {
      cut_for: draw_body(edit rng),
      allowances: [draw_allowance(edit rng), draw_allowance(edit rng), draw_allowance(edit rng)],
      order: 0,
    })

    expect_turns(stock, List.filled_by(6, _ => draw_body(edit rng)), Pairs())
  }
}

fn draw_allowance(edit rng: random.Rng) -> Allowance {
  Allowance { take_in: 2, let_out: 2, ease: rng.below(2) }
}

fn draw_body(edit rng: random.Rng) -> SmallBody {
  SmallBody { waist: 1 + rng.below(6), chest: 1 + rng.below(2), hips: 1 + rng.below(2) }
}

test "a revival with the same singers has nothing to sew, whoever is together" (
  pattern: SmallPiece,
  stock: SmallStock,
  cast: [SmallBody; 5],
  meetings: Meetings,
) {
  together = together_among(cast.size, meetings)
  for count in 1..=3 {
    first = small_plan(count, stock, cast, pattern, together)
    sewn = first.pieces.map(piece => piece.after else piece.before)
    again = first_plan(pattern.fit(count), sewn, cast.map(body => body.measurements()), together)
    expect again.works().all(work => work is :keep | :spare)
  }
}

// ## Holds on sewn pieces

const tunic: Fit = skirt(700, 660, 760, ease: 10)

// Each singer has a waist, and may be keeping a piece.
fn plan_with_holds(
  stock: [Fit],
  singers: [(fits.Millimetres, Size?)],
  together: [(Int, Int)] = [],
) -> Plan {
  bodies = singers.map(singer => waist(singer.0))
  share_out(usual, stock, bodies, pairs_of(together), singers.map(singer => singer.1))
}

test "a holder keeps a piece ahead of an earlier singer, who has another altered" {
  expect plan_with_holds([tunic], [(700, none), (705, 0)], [(0, 1)]).worn == [1, 0]
  expect plan_with_holds([tunic, skirt(740, 700, 800)], [(700, none), (705, 0)], [(0, 1)]).works()
    == [:keep, :alter]
}

test "a holder isn't moved, either to share a piece or to save a remake" {
  expect plan_with_holds([tunic, tunic], [(700, 1), (700, 0)]).worn == [1, 0]
  expect plan_with_holds([tunic, skirt(700, 690, 710)], [(700, 0), (750, none)]).works()
    == [:keep, :spare, :remake]
}

test "a piece that's held can be shared, and one that no longer fits is ordinary stock" {
  expect plan_with_holds([tunic], [(705, none), (700, 0)]).worn == [0, 0]
  expect plan_with_holds([tunic], [(720, 0)]).works() == [:alter]
  expect plan_with_holds([tunic], [(720, 0), (700, none)]).worn == [1, 0]
}

test "of holders who are together the first keeps the piece, and the loser takes it from nobody" {
  expect plan_with_holds([tunic], [(700, 0); 3], [(0, 1), (1, 2)]).worn == [0, 1, 0]
  expect plan_with_holds([tunic], [(900, 0), (700, 0)], [(0, 1)]).worn == [1, 0]
}

// A singer may hold any piece, and is the size that it was cut for unless they're remeasured.
type Place = Int where 0 <= it < 4
data Hold { place: Place, is_remeasured: Bool }
data Recast { cast: List<SmallBody>, keeping: List<Size?> }

fn recast(stock: [SmallPiece], bodies: [SmallBody], drawn: [Hold?]) -> Recast {
  var cast = copy bodies, keeping = List<Size?>.filled(bodies.size, none)
  for who, hold in drawn {
    Hold { place, is_remeasured } = hold else continue
    if place >= stock.size { continue }
    keeping[who] = place
    if not is_remeasured { cast[who] = stock[place].cut_for }
  }

  Recast { cast, keeping }
}

fn Recast.planned(self, count: Size, stock: [SmallPiece], together: Pairs) -> Plan {
  bodies = @cast.map(body => body.measurements())
  share_out(
    small_pattern.fit(count),
    stock.map(piece => piece.fit(count)),
    bodies,
    together,
    @keeping,
  )
}

// Returns a turn for each singer whose hold stands.
fn Recast.holders(self, count: Size, stock: [SmallPiece], together: Pairs) -> List<Turn> {
  var holders = List<Turn>()
  for who, body in @cast {
    at = @keeping[who] else continue
    is_lost = holders.any(other => @keeping[other.who] == at and together.has(who, other.who))
    if is_lost or not stock[at].fits(body.sizes(count)) { continue }
    holders.push(Turn { who, body: body.sizes(count), must_keep: true })
  }

  holders
}

test "holders come first, and the others take their turns at what's left" (
  stock: SmallStock,
  bodies: [SmallBody; 5],
  drawn: [Hold?; 5],
  meetings: Meetings,
) {
  singers = recast(stock, bodies, drawn)
  together = each(together_among(bodies.size, meetings), Pairs())
  for count in 1..=3 {
    holders = singers.holders(count, stock, together)
    held = holders.map(holder => Int(singers.keeping[holder.who] else panic("it's a holder")))
    planned = singers.planned(count, stock, together)
    expect planned.work_by_singer()
      == work_by_turns(count, stock, singers.cast, together, holders, held)
    for at, holder in holders { expect planned.worn[holder.who] == held[at] }
  }
}

test "nothing is remade that another sharing would save, without moving a holder" (
  stock: SmallStock,
  bodies: [SmallBody; 5],
  drawn: [Hold?; 5],
) {
  singers = recast(stock, bodies, drawn)
  for count in 1..=3 {
    planned = singers.planned(count, stock, Pairs())
    var held = Map<Int, List<Int>>()
    for holder in singers.holders(count, stock, Pairs()) {
      at = singers.keeping[holder.who] else panic("it's a holder")
      expect planned.worn[holder.who] == at
      held[at] = stock[at].cut_for.sizes(count)
    }

    expect_no_needless_remake(count, stock, singers.cast, planned, held)
  }
}
