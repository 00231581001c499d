// Plays a drawn story of edits and revivals on the server, and on a plain model of the house. After
// each step, staff and the buyer have to be shown just what the model has.
//
// The model works out each garment's pieces from nothing, every time, until some sewing on it is
// recorded, or a rename leaves it with other pieces than that would give. It shares only
// plans.share_out with the server, which has proofs and tests of its own.
import json { Json }
import server/scenarios { Reply, TestClient }
import ./fits { Fit, Measurements, Millimetres, Sizing }
import ./helpers { SmallBody, SmallPiece }
import ./pairs { Pairs }
import ./plans { Work }

// ## Stories

type Pick = Int where 0 <= it < 4      // a position in a list, counting round if it's shorter
type Choice = Int where 0 <= it < 16   // a bit for each of a list's first four items
type Singers = Int where 1 <= it < 16  // the same, with at least one
type Cast = [Singers; 3]               // for each role in turn

// Two of these differ only in their case, which is enough to make them different scenes.
table Scene | title: Str {
  first     | "Act 1"
  second    | "Act 2"
  lookalike | "act 1"
}

type Height = Int where 1700 <= it <= 1701
type MeasureCount = Int where 1 <= it <= 3
type Stock = List<SmallPiece> where it.size <= 3
type Centimetres = Int where 0 <= it <= 900  // 0 if the garment has none of that fabric
data Design { measures: MeasureCount, pattern: SmallPiece, stock: Stock, lengths: [Centimetres; 2] }

type FabricId = Int where 1 <= it <= 2
type OrderLength = Int where 1 <= it <= 2000

type Number = Int where 1 <= it <= 3
data Sewing { garment: Pick, singer: Pick, altered_number: Number? }

// Each lists a pattern's measures in another order, and all but the first change it in one way.
type Correction = order | size | min | max | ease | measure

type Edit =
  | measure(Pick, SmallBody, Height?)  // No garment needs a height, so it can come and go.
  | cast(Cast)
  | add_role
  | delete_role(Pick)
  | add_garment(Design)
  | replace_garment(Pick, Design)
  | replace_lengths(Pick, [Centimetres; 2])  // and leave out the stock
  | correct_pattern(Pick, Correction)        // and leave out the stock
  | cut_stock(Pick, Choice)                  // to these of its pieces
  | delete_garment(Pick)
  | add_outfit(Pick, Scene, Choice)
  | replace_outfit(Pick, Pick, Scene, Choice)
  | delete_outfit(Pick)
  | rename_scene(Scene, Scene)
  | record(Sewing)
  | record_in_source(Sewing)
  | order(FabricId, OrderLength)
  | delete_order(Pick)
  | delete_revival

// Each season revives the latest production, may record some of its sewing and rename a scene, and
// then edits it.
data Season { cast: Cast, sewing: [Sewing; 2]?, renaming: (Scene, Scene)?, edits: [Edit; 4] }

pub data Story { singers: [SmallBody; 4], designs: [Design; 2], scene: Scene, seasons: [Season; 3] }

fn chosen<T: Copy>(items: [T], choice: Int) -> List<T> {
  var found = List<T>()
  for at, item in items.first_items(4) {
    if ((choice >> at) & 1) == 1 { found.push(item) }
  }

  found
}

// ## The model
// Names are unique, and a revival keeps them, so the model needs no ids but the singers'.

data Length is Json { fabric_id: Int, length_cm: Int }
data Garment is Json { name: Text, pattern: Fit, fabrics: List<Length>, stock: List<Fit> }
data Outfit { role: Text, scene: Text, garments: List<Text> }
data Piece is Json { work: Work, was_sewn: Bool, singer_ids: List<Int>, fit: Fit }
data ToSew is Json { name: Text, pieces: List<Piece> }

data Production {
  id: Int,
  cast: Map<Text, List<Int>> = Map(),     // every role, in order
  measurements: List<Measurements> = [],  // of each singer, when the cast was sent
  garments: List<Garment> = [],
  outfits: List<Outfit> = [],
  orders: List<Length> = [],
  used: List<Length> = [],
  // the pieces of each garment that can't be worked out from nothing, after sewing or a rename
  remembered: Map<Text, List<Piece>> = Map(),
  last_planned: Map<Text, Basis> = Map(),
  sewn_since: List<Text> = [],  // the garments with sewing that was recorded after their last plan
}

// What a garment is planned for. Each list of measures is in one order.
data Basis {
  pattern: Fit,
  stock: List<Fit>,
  bodies: Map<Int, List<Millimetres?>>,
  together: List<(Int, Int)>,
}

const singer_ids: List<Int> = [1, 2, 3, 4]

fn fabrics_of(lengths: [Centimetres; 2]) -> List<Length> {
  [1, 2]
    .map(id => Length { fabric_id: id, length_cm: lengths[id - 1] })
    .filter(length => length.length_cm > 0)
}

fn Design.garment(self, name: Text) -> Garment {
  Garment {
    name,
    pattern: @pattern.fit(@measures),
    fabrics: fabrics_of(@lengths),
    stock: @stock.map(piece => piece.fit(@measures)),
  }
}

fn Correction.of(self, pattern: Fit) -> Fit {
  var corrected = pattern.reversed()
  was = corrected.pop() else return [Sizing { measure: :waist, size: 703, min: 701, max: 705 }]
  match self {
    :order => corrected + [was]
    :size => corrected + [Sizing { ..was, size: was.size + 1, max: max(was.max, was.size + 1) }]
    :min => corrected + [Sizing { ..was, min: was.min - 1 }]
    :max => corrected + [Sizing { ..was, max: was.max + 1 }]
    :ease => corrected + [Sizing { ..was, ease: was.ease + 1 }]
    :measure => corrected
  }
}

// Returns the outfits in which the singer wears the garment.
fn Production.outfits_for(self, id: Int, garment: Garment) -> List<Outfit> {
  @outfits.filter(outfit => {
    outfit.garments.has(garment.name) and @cast.get(outfit.role) is some(cast) and cast.has(id)
  })
}

fn Production.are_together(self, a: Int, b: Int, garment: Garment) -> Bool {
  a != b and @outfits_for(a, garment).any(one => {
    @outfits_for(b, garment).any(other => one.role != other.role and one.scene == other.scene)
  })
}

fn Production.pieces(self, garment: Garment) -> List<Piece> {
  @remembered.get(garment.name) else @plan(garment, [])
}

fn sewn_piece_kept_by(pieces: [Piece], id: Int) -> Size? {
  try pieces.find_where(
    piece => piece.was_sewn and piece.work == :keep and piece.singer_ids.has(id)
  )
}

fn Production.plan(self, garment: Garment, before: [Piece]) -> List<Piece> {
  ids = singer_ids.filter(id => not @outfits_for(id, garment).is_empty())
  var together = Pairs()
  for first, a in ids {
    for second, b in ids {
      if @are_together(a, b, garment) { together.add(first, second) }
    }
  }

  bodies = ids.map(id => @measurements[id - 1])
  keeping = ids.map(id => sewn_piece_kept_by(before, id))
  plan = plans.share_out(garment.pattern, garment.stock, bodies, together, keeping)
  List.filled_by(plan.pieces.size, at => Piece {
    work: plan.pieces[at].work(),
    was_sewn: at < before.size and before[at].was_sewn,
    singer_ids: ids.filter(id => ids.find(id) is some(who) and plan.worn[who] == at),
    fit: plan.pieces[at].after else plan.pieces[at].before,
  })
}

fn Production.basis(self, garment: Garment) -> Basis {
  ids = singer_ids.filter(id => not @outfits_for(id, garment).is_empty())
  pattern = in_order(garment.pattern)
  Basis {
    pattern,
    stock: garment.stock.map(fit => in_order(fit)),
    bodies: Map.of(
      ids,
      id => (id, pattern.map(sizing => @measurements[id - 1].get(sizing.measure))),
    ),
    together: ids.flat_map(a => ids.filter(b => @are_together(a, b, garment)).map(b => (a, b))),
  }
}

fn count_of(pieces: [Piece], work: Work) -> Int { pieces.count(piece => piece.work == work) }

// Returns the same pieces, with their measures in the order that the garment now lists them.
fn Garment.relisted(self, pieces: [Piece]) -> List<Piece> {
  List.filled_by(pieces.size, at => Piece {
    ..pieces[at],
    fit: (@stock.get(at) else @pattern).flat_map(listed => {
      pieces[at].fit.filter(sizing => sizing.measure == listed.measure)
    }),
  })
}

fn Production.replan(edit self, names: [Text]) {
  for garment in copy @garments {
    if not names.has(garment.name) { continue }
    is_unchanged = @last_planned.get(garment.name) == @basis(garment)
    is_untouched = not @sewn_since.has(garment.name)
    @last_planned[garment.name] = @basis(garment)
    @sewn_since.retain(name => name != garment.name)
    before = @remembered.get(garment.name) else continue
    new = @plan(garment, before)
    had_work = count_of(before, :remake) + count_of(before, :alter) > 0
    is_worse = count_of(new, :remake) > count_of(before, :remake)
      or (count_of(new, :alter) > 0 and not had_work)
    stays = is_unchanged and (is_untouched or is_worse)
    @remembered[garment.name] = if stays { garment.relisted(before) } else { new }
  }
}

fn in_order(fit: Fit) -> Fit { fit.sorted_by(sizing => sizing.measure.name) }

fn Production.replace_garment(edit self, at: Size, new: Garment) {
  was = replace(edit @garments[at], new)
  for place, fit in was.stock {
    edit pieces = @remembered.get(new.name) else break
    if new.stock.get(place).map(given => in_order(given)) != in_order(fit) {
      pieces[place].was_sewn = false
    }
  }

  @replan([new.name])
}

// Returns false if the singer doesn't wear the garment, or has another piece than the one named.
fn Production.record(edit self, at: Size, id: Int, altered_number: Number?) -> Bool {
  before = @pieces(@garments[at])
  place = before.find_where(piece => piece.singer_ids.has(id)) else return false
  if altered_number is some(number) and (number != place + 1 or number > @garments[at].stock.size) {
    return false
  }

  done = Piece { ..before[place], work: :keep, was_sewn: true }
  var after = copy before
  if before[place].work == :keep { return true }
  if before[place].work == :alter {
    after[place] = done
    @garments[at].stock[place] = done.fit
  } else {
    others = before.filter(piece => piece.work == :remake and not piece.singer_ids.has(id))
    after = before.filter(piece => piece.work != :remake) + [done] + others
    @garments[at].stock.push(done.fit)
    @used.extend(@garments[at].fabrics)
  }

  @remembered[@garments[at].name] = after
  @sewn_since.push(@garments[at].name)
  if edit @last_planned.get(@garments[at].name) is some(basis) {
    basis.stock = @garments[at].stock.map(fit => in_order(fit))
  }

  true
}

// Every garment keeps its pieces, unless one of them would then be on two singers at once.
fn Production.rename_scene(edit self, from: Str, to: Str) {
  before = @garments.map(garment => @pieces(garment))
  for edit outfit in @outfits {
    if outfit.scene == from { outfit.scene = to }
  }

  for at, garment in copy @garments {
    if before[at].any(piece => @is_needed_twice(piece, garment)) {
      @replan([garment.name])
    } else if @pieces(garment) != before[at] {
      @remembered[garment.name] = before[at]
    }
  }
}

fn Production.is_needed_twice(self, piece: Piece, garment: Garment) -> Bool {
  piece.singer_ids.any(a => piece.singer_ids.any(b => @are_together(a, b, garment)))
}

fn Production.has_records(self) -> Bool {
  not @orders.is_empty() or @garments.any(garment => @pieces(garment).any(piece => piece.was_sewn))
}

fn Production.recast(edit self, cast: Cast, singers: [Measurements]) {
  for at, role in @cast.keys() { @cast[role] = chosen(singer_ids, cast[at % cast.size]) }
  @measurements = copy singers
  @replan(@garments.map(garment => garment.name))
}

fn Production.remeasured(self, singers: [Measurements]) -> List<Int> {
  singer_ids.filter(id => {
    @cast.any((_, ids) => ids.has(id))
      and @measurements[id - 1].any((measure, kept) => singers[id - 1].get(measure) != kept)
  })
}

fn Production.revived(self) -> Production {
  Production {
    ..self,
    garments: @garments.map(garment => Garment {
      ..garment,
      stock: @pieces(garment).map(piece => piece.fit),
    }),
    orders: [],
    used: [],
    remembered: Map(),
    last_planned: Map(),
  }
}

fn Production.work(self) -> List<ToSew> {
  @garments
    .map(garment => ToSew {
      name: garment.name,
      pieces: @pieces(garment).filter(piece => piece.work != :keep and piece.work != :spare),
    })
    .filter(garment => not garment.pieces.is_empty())
}

// ## What the server shows

data Named is Json { id: Int, name: Text }
data ShownOutfit is Json { id: Int, role_id: Int, scene: Text, garment_ids: List<Int> }
data ShownOrder is Json { id: Int }
data ShownPieces is Json { pieces: List<Piece> }

data Ids {
  roles: List<Named>,
  garments: List<Named>,
  outfits: List<ShownOutfit>,
  orders: List<ShownOrder>,
}

fn items<T: Json + Owned>(reply: Reply) -> List<T> { json.decode<List<T>>(reply.json_at("items")) }

fn name_of(rows: [Named], id: Int) -> Text {
  rows.first_where(row => row.id == id)?.name else panic("{id} isn't in this production")
}

// Fabric 1 is from supplier 2, and fabric 2 from supplier 1.
data Purchases is Json {
  to_sew: List<Remake>,
  fabrics: List<Line>,
  uncast_roles: Int,
  is_out_of_date: Bool,
}

data Remake { garment_id: Int, garment: Text, pieces: Int }

data Line {
  fabric_id: Int,
  fabric: Text,
  length_cm: Int,
  used_cm: Int,
  ordered_cm: Int,
  to_order_cm: Int,
  supplier: Supplier,
}

data Supplier { id: Int, name: Text, contact: Text }

fn total(lengths: [Length], fabric_id: Int) -> Int {
  lengths.filter(length => length.fabric_id == fabric_id).sum(length => length.length_cm)
}

// This has only counts, names and a flag, so it's also a test that the buyer is sent no more.
fn Production.purchases(self, garment_ids: [Named], singers: [Measurements]) -> Purchases {
  var to_sew = List<Remake>(), cloth = List<Length>()
  for at, garment in @garments {
    new = @pieces(garment).filter(piece => piece.work == :remake)
    for _ in new { cloth.extend(garment.fabrics) }
    if new.is_empty() { continue }
    to_sew.push(Remake { garment_id: garment_ids[at].id, garment: garment.name, pieces: new.size })
  }

  lines = [2, 1].map(id => Line {
    fabric_id: id,
    fabric: "fabric {id}",
    length_cm: total(cloth, id),
    used_cm: total(@used, id),
    ordered_cm: total(@orders, id),
    to_order_cm: max(total(cloth + @used, id) - total(@orders, id), 0),
    supplier: Supplier { id: 3 - id, name: "supplier {3 - id}", contact: "" },
  })

  Purchases {
    to_sew,
    fabrics: lines.filter(line => line.length_cm + line.used_cm + line.ordered_cm > 0),
    uncast_roles: @cast.count((_, ids) => ids.is_empty()),
    is_out_of_date: not @remeasured(singers).is_empty(),
  }
}

// ## Playing

type House {
  staff: TestClient,
  buyer: TestClient,
  singers: List<Measurements>,
  latest: Production,
  earlier: List<Production> = [],
  names_used: Int = 0,
}

// Checks all that's shown of a production, and returns the ids of its rows.
fn House.check(self, model: Production) -> Ids {
  path = "/productions/{model.id}"
  garments = @staff.get("{path}/garments")
  orders = @buyer.get("{path}/orders")
  ids = Ids {
    roles: items<Named>(@staff.get("{path}/roles")),
    garments: items<Named>(garments),
    outfits: items<ShownOutfit>(@staff.get("{path}/outfits")),
    orders: items<ShownOrder>(orders),
  }

  cast = @staff.get("{path}/cast")
  expect cast.json_at("cast") == json.encode(model.cast)
  expect cast.json_at("remeasured") == json.encode(model.remeasured(@singers))
  expect items<Garment>(garments) == model.garments
  expect items<ShownPieces>(garments).map(shown => shown.pieces)
    == model.garments.map(garment => model.pieces(garment))
  expect items<ToSew>(@staff.get("{path}/work")) == model.work()
  expect model.outfits == ids.outfits.map(outfit => Outfit {
    role: name_of(ids.roles, outfit.role_id),
    scene: outfit.scene,
    garments: outfit.garment_ids.map(id => name_of(ids.garments, id)),
  })

  expect items<Length>(orders) == model.orders
  expect @buyer.get("{path}/purchases").body == json.encode(model.purchases(ids.garments, @singers))
  ids
}

fn House.send(self, method: Str, path: Str, body: Str = "") -> Reply {
  reply = @staff.call(method, path, body)
  expect reply.status() == if method == "POST" { 201 } else { 204 }
  reply
}

fn House.change(self, method: Str, rest: Str, body: Str = "") {
  _ = @send(method, "/productions/{@latest.id}{rest}", body)
}

fn House.new_name(edit self) -> Text {
  @names_used += 1
  "name {@names_used}"
}

fn singer_json(measurements: Measurements) -> Text {
  json.object().put("name", "Maria").put("measurements", measurements).finish()
}

// Returns the outfit for the model, and for the server.
fn Ids.outfit(self, role: Pick, scene: Scene, choice: Choice) -> (Outfit, Text)? {
  Named { id, name } = try @roles.get(try picked(role, @roles.size))
  garments = chosen(@garments, choice)
  body = json.object()
    .put("role_id", id)
    .put("scene", scene.title)
    .put("garment_ids", garments.map(garment => garment.id))
  names = garments.map(garment => garment.name)
  (Outfit { role: name, scene: scene.title, garments: names }, body.finish())
}

fn picked(pick: Pick, count: Size) -> Size? {
  if count == 0 { none } else { pick % count }
}

// Returns the production as it then is. If a number is refused, it's sent again without one.
fn House.record(self, take model: Production, ids: Ids, sewing: Sewing) -> Production {
  at = picked(sewing.garment, ids.garments.size) else return model
  (path, id) = ("/productions/{model.id}", singer_ids[sewing.singer])
  theirs = model.pieces(model.garments[at]).first_where(piece => piece.singer_ids.has(id))
  fit = in_order(theirs?.fit else model.garments[at].pattern)
  var body = json.object().put("singer_id", id).put("fit", fit)
  if sewing.altered_number is some(number) { body = body.put("altered_number", number) }
  is_recorded = model.record(at, id, sewing.altered_number)

  before = @to_order(path)
  reply = @staff.post("{path}/garments/{ids.garments[at].id}/sewn", body.finish())
  expect reply.status() == if is_recorded { 204 } else { 409 }
  expect @to_order(path) == before
  if is_recorded or sewing.altered_number is none { return model }
  @record(model, @check(model), Sewing { ..sewing, altered_number: none })
}

fn House.to_order(self, path: Str) -> List<(Int, Int)> {
  list = json.decode<Purchases>(@buyer.get("{path}/purchases").body)
  list.fabrics.map(line => (line.fabric_id, line.to_order_cm))
}

fn Garment.without_stock(self) -> Text {
  json.object().put("name", @name).put("pattern", @pattern).put("fabrics", @fabrics).finish()
}

fn House.put_garment(edit self, ids: Ids, at: Size, garment: Garment) {
  @latest.replace_garment(at, garment)
  @change("PUT", "/garments/{ids.garments[at].id}", json.encode(garment))
}

// An edit of something that the production has none of is skipped.
fn House.edit(edit self, change: Edit) {
  ids = @check(@latest)
  match change {
    :measure(who, body, height) => {
      @singers[who] = body.measurements()
      if height is some(millimetres) { @singers[who][:height] = millimetres }
      _ = @send("PUT", "/singers/{who + 1}", singer_json(@singers[who]))
    }
    :cast(cast) => {
      @latest.recast(cast, @singers)
      @change("PUT", "/cast", json.object().put("cast", @latest.cast).finish())
    }
    :add_role => {
      name = @new_name()
      @latest.cast[name] = []
      @change("POST", "/roles", json.object().put("name", name).finish())
    }
    :delete_role(pick) => {
      role = ids.roles[picked(pick, ids.roles.size) else return]
      @latest.cast.retain((name, _) => name != role.name)
      gone = @latest.outfits.filter(outfit => outfit.role == role.name)
      @latest.outfits.retain(outfit => outfit.role != role.name)
      @latest.replan(gone.flat_map(outfit => outfit.garments))
      @change("DELETE", "/roles/{role.id}")
    }
    :add_garment(design) => {
      garment = design.garment(@new_name())
      @latest.garments.push(garment)
      @change("POST", "/garments", json.encode(garment))
    }
    :replace_garment(pick, design) => {
      at = picked(pick, ids.garments.size) else return
      @put_garment(ids, at, design.garment(ids.garments[at].name))
    }
    :cut_stock(pick, choice) => {
      at = picked(pick, ids.garments.size) else return
      garment = @latest.garments[at]
      stock = chosen(garment.stock, choice).map(fit => in_order(fit))
      @put_garment(ids, at, Garment { ..garment, stock })
    }
    :replace_lengths(pick, lengths) => {
      at = picked(pick, ids.garments.size) else return
      @latest.garments[at].fabrics = fabrics_of(lengths)
      @latest.replan([ids.garments[at].name])
      @change("PUT", "/garments/{ids.garments[at].id}", @latest.garments[at].without_stock())
    }
    :correct_pattern(pick, correction) => {
      at = picked(pick, ids.garments.size) else return
      was = copy @latest.garments[at]
      new = Garment { ..was, pattern: correction.of(was.pattern) }
      is_allowed = was.stock.is_empty() or in_order(new.pattern) == in_order(was.pattern)
      if is_allowed { @latest.replace_garment(at, new) }
      path = "/productions/{@latest.id}/garments/{ids.garments[at].id}"
      expect @staff.put(path, new.without_stock()).status() == if is_allowed { 204 } else { 400 }
    }
    :delete_garment(pick) => {
      at = picked(pick, ids.garments.size) else return
      gone = @latest.garments.remove(at)
      for edit outfit in @latest.outfits { outfit.garments.retain(name => name != gone.name) }
      @change("DELETE", "/garments/{ids.garments[at].id}")
    }
    :add_outfit(role, scene, choice) => {
      (outfit, body) = ids.outfit(role, scene, choice) else return
      @latest.outfits.push(outfit)
      @latest.replan(outfit.garments)
      @change("POST", "/outfits", body)
    }
    :replace_outfit(pick, role, scene, choice) => {
      at = picked(pick, ids.outfits.size) else return
      (outfit, body) = ids.outfit(role, scene, choice) else return
      was = replace(edit @latest.outfits[at], outfit)
      @latest.replan(was.garments + outfit.garments)
      @change("PUT", "/outfits/{ids.outfits[at].id}", body)
    }
    :delete_outfit(pick) => {
      at = picked(pick, ids.outfits.size) else return
      gone = @latest.outfits.remove(at)
      @latest.replan(gone.garments)
      @change("DELETE", "/outfits/{ids.outfits[at].id}")
    }
    :rename_scene(from, to) => {
      is_known = @latest.outfits.any(outfit => outfit.scene == from.title)
      @latest.rename_scene(from.title, to.title)
      body = json.object().put("from", from.title).put("to", to.title)
      reply = @staff.post("/productions/{@latest.id}/scenes/rename", body.finish())
      expect reply.status() == if is_known { 204 } else { 422 }
    }
    :record(sewing) => @latest = @record(@latest, ids, sewing)
    :record_in_source(sewing) => {
      source = @earlier.pop() else return
      @earlier.push(@record(source, @check(source), sewing))
    }
    :order(fabric_id, length_cm) => {
      @latest.orders.push(Length { fabric_id, length_cm })
      @change("POST", "/orders", json.encode(Length { fabric_id, length_cm }))
    }
    :delete_order(pick) => {
      at = picked(pick, ids.orders.size) else return
      _ = @latest.orders.remove(at)
      @change("DELETE", "/orders/{ids.orders[at].id}")
    }
    :delete_revival => {
      if @latest.has_records() {
        expect @staff.delete("/productions/{@latest.id}").status() == 409
        return
      }

      source = @earlier.pop() else return
      @change("DELETE", "")
      @latest = source
    }
  }
}

fn House.revive(edit self, cast: Cast) {
  _ = @check(@latest)
  var revival = @latest.revived()
  revival.recast(cast, @singers)
  body = json.object().put("name", "Revival").put("cast", revival.cast).finish()
  revival.id = @send("POST", "/productions/{@latest.id}/revival", body).int_at("id")
  @earlier.push(replace(edit @latest, revival))
}

// The database has to be empty, but for these two accounts.
pub fn play(staff: TestClient, buyer: TestClient, story: Story) {
  singers = story.singers.map(body => body.measurements())
  var house = House { staff, buyer, singers, latest: Production { id: 1 } }
  for id in [1, 2] {
    supplier = json.object().put("name", "supplier {id}").put("contact", "")
    _ = house.send("POST", "/suppliers", supplier.finish())
  }

  for id in [1, 2] {
    fabric = json.object().put("name", "fabric {id}").put("supplier_id", 3 - id)
    _ = house.send("POST", "/fabrics", fabric.finish())
  }

  for singer in singers { _ = house.send("POST", "/singers", singer_json(singer)) }
  _ = house.send("POST", "/productions", `{"name":"Tosca"}`)

  // The first role wears the first garment in two scenes, and both roles wear the second, which
  // may be in the same scene.
  for design in story.designs { house.edit(:add_garment(design)) }
  opening: List<Edit> = [
    :add_role,
    :add_role,
    :add_outfit(0, :second, 0b01),
    :add_outfit(0, :first, 0b11),
    :add_outfit(1, story.scene, 0b10),
  ]
  for change in opening { house.edit(change) }

  for season in story.seasons {
    house.revive(season.cast)
    if season.sewing is some(done) {
      for sewing in done { house.edit(:record(sewing)) }
    }

    if season.renaming is some((from, to)) { house.edit(:rename_scene(from, to)) }
    for change in season.edits { house.edit(change) }
  }

  // Nothing that came later has changed an earlier production, but for its own sewing.
  for production in house.earlier + [house.latest] { _ = house.check(production) }
}
