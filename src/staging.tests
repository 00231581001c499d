// What the tests of the routes share. They run the real server beside an empty database, on a
// simulated network and clock, and call it as staff would.
import json
import sql
import server/db { Schema }
import server/scenarios { Reply, TestClient, as_user }
import server/test_db
import ./access { Job }
import ./database
import ./fits { Fit, Measurements, Millimetres, Sizing }
import ./helpers { skirt, waist, waist_and_chest }
import ./main
import ./row_rules

// ## The server

pub fn with_server(scene: fn()) { test_db.run(main.main, database.Migrations.steps, scene) }

pub fn with_row_rules(scene: fn()) {
  test_db.run(main.main, database.Migrations.steps + row_rules.steps, scene)
}

pub fn change_rows(statement: sql.Statement) {
  with db.Pool = db.new_pool(), db.Db = test_db.of_scene() {
    db.transaction(tx => tx.execute(statement))
  }
}

// Returns the id of what a request added.
pub fn added(reply: Reply) -> Int {
  expect reply.status() == 201
  reply.int_at("id")
}

pub fn named(name: Str) -> Text { json.object().put("name", name).finish() }

// ## Accounts

pub fn with_token(name: Str, token: Str) -> TestClient {
  as_user(name).with_header("authorization", "Bearer {token}")
}

pub fn admin() -> TestClient { with_token("admin", admin_token) }

pub fn hire(job: Job, name: Str = "ann") -> TestClient {
  id = added(admin().post("/accounts", json.object().put("name", name).put("job", job).finish()))
  with_token(name, admin().post("/accounts/{id}/token", "").text_at("token"))
}

// ## Fabrics and suppliers

pub fn add_supplier(client: TestClient, name: Str) -> Int {
  added(
    client.post("/suppliers", json.object().put("name", name).put("contact", "by post").finish())
  )
}

pub fn fabric_json(name: Str, supplier_id: Int) -> Text {
  json.object().put("name", name).put("supplier_id", supplier_id).finish()
}

pub fn add_fabric(client: TestClient, name: Str, supplier: Str = "Lyon") -> Int {
  added(client.post("/fabrics", fabric_json(name, add_supplier(client, supplier))))
}

// ## Singers

pub fn singer_json(measurements: Measurements, name: Str = "Maria") -> Text {
  json.object().put("name", name).put("measurements", measurements).finish()
}

pub fn add_singer(staff: TestClient, measurements: Measurements, name: Str = "Maria") -> Int {
  added(staff.post("/singers", singer_json(measurements, name)))
}

pub fn measure(staff: TestClient, id: Int, measurements: Measurements, name: Str = "Maria") {
  expect staff.put("/singers/{id}", singer_json(measurements, name)).status() == 204
}

// ## Productions and roles

// A production, as one of the wardrobe staff works on it.
pub data Show { staff: TestClient, id: Int }

pub fn add_show(staff: TestClient, name: Str = "Tosca") -> Show {
  Show { staff, id: added(staff.post("/productions", named(name))) }
}

pub fn Show.path(self, rest: Str = "") -> Text { "/productions/{@id}{rest}" }
pub fn Show.get(self, rest: Str) -> Reply { @staff.get(@path(rest)) }
pub fn Show.post(self, rest: Str, body: Str) -> Reply { @staff.post(@path(rest), body) }
pub fn Show.put(self, rest: Str, body: Str) -> Reply { @staff.put(@path(rest), body) }
pub fn Show.delete(self, rest: Str = "") -> Reply { @staff.delete(@path(rest)) }

// The same production, as someone else works on it.
pub fn Show.seen_by(self, client: TestClient) -> Show { Show { staff: client, id: @id } }

pub fn Show.add_role(self, name: Str) -> Int { added(@post("/roles", named(name))) }

// ## Garments

// The usual pattern, cut for this waist. It can be taken in by 40, and let out by 60.
pub fn cut(size: Int, ease: Int = 10) -> Fit { skirt(size, size - 40, size + 60, ease) }

// A piece that was cut for 700, and has been altered for this waist.
pub fn altered(size: Int) -> Fit { skirt(size, 660, 760, ease: 10) }

// The usual pattern, with a chest too.
pub fn gown_for(waist: Int, chest: Int, ease: Int = 10) -> Fit {
  cut(waist, ease) + [Sizing { ..cut(chest, ease)[0], measure: :chest }]
}

// A garment, as staff send it. `fabrics` has each one's id and length.
pub data Design {
  name: Text,
  pattern: Fit = cut(700),
  fabrics: List<(Int, Int)> = [],
  stock: List<Fit>? = none,
}

pub const tunic = Design { name: "tunic", fabrics: [(1, 800)] }
pub const gown = Design { ..tunic, name: "gown", pattern: gown_for(700, 900) }

data Length is json.Json { fabric_id: Int, length_cm: Int }

pub fn Design.json(self) -> Text {
  lengths = @fabrics.map(((fabric_id, length_cm)) => Length { fabric_id, length_cm })
  var body = json.object().put("name", @name).put("pattern", @pattern).put("fabrics", lengths)
  if @stock is some(stock) { body = body.put("stock", stock) }
  body.finish()
}

pub fn Show.add_garment(self, design: Design) -> Int { added(@post("/garments", design.json())) }

pub fn Show.try_to_redesign(self, design: Design, garment: Int = 1) -> Reply {
  @put("/garments/{garment}", design.json())
}

pub fn Show.redesign(self, design: Design, garment: Int = 1) {
  expect @try_to_redesign(design, garment).status() == 204
}

// ## Outfits

pub fn outfit_json(role_id: Int, scene: Str, garment_ids: List<Int>) -> Text {
  json.object().put("role_id", role_id).put("scene", scene).put("garment_ids", garment_ids).finish()
}

pub fn Show.add_outfit(self, role_id: Int, scene: Str, garment_ids: List<Int>) -> Int {
  added(@post("/outfits", outfit_json(role_id, scene, garment_ids)))
}

pub fn Show.try_to_rename(self, from: Str, to: Str) -> Reply {
  @post("/scenes/rename", json.object().put("from", from).put("to", to).finish())
}

pub fn Show.rename(self, from: Str, to: Str) { expect @try_to_rename(from, to).status() == 204 }

// ## Whole productions

// Adds a production in which each role wears one garment in each scene, and a singer for each
// waist, but casts nobody. In an empty house, the garment and its silk have the id 1, and the
// singers, roles and outfits count from 1.
pub fn stage(
  waists: [Int] = [],
  roles: List<Text> = ["Tosca"],
  scenes: [Str] = ["Act 1"],
  design: Design = tunic,
  staff_name: Str = "ann",
) -> Show {
  show = add_show(hire(:wardrobe, staff_name))
  for size in waists { _ = add_singer(show.staff, waist(size)) }
  _ = add_fabric(show.staff, "silk")
  garment = show.add_garment(design)
  for name in roles {
    role = show.add_role(name)
    for scene in scenes { _ = show.add_outfit(role, scene, [garment]) }
  }

  show
}

pub const two_acts: [Str] = ["Act 1", "Act 2"]
pub const guards: List<Text> = ["Guard 1", "Guard 2"]

pub fn chorus(roles: Size) -> List<Text> { List.filled_by(roles, at => "Chorus {at + 1}") }

pub fn Show.move_second_guard_to(self, scene: Str) {
  expect @put("/outfits/2", outfit_json(2, scene, [1])).status() == 204
}

// ## Casts and revivals

// Each role's name, and its singers' ids.
pub type Cast = List<(Text, List<Int>)>

pub fn cast_json(cast: Cast) -> Text { json.object().put("cast", Map.of_pairs(cast)).finish() }

pub fn as_guards(first: List<Int>, second: List<Int>) -> Cast {
  [("Guard 1", first), ("Guard 2", second)]
}

// Adds these singers, role by role, and returns their cast.
pub fn Show.engage(self, singers: [List<Measurements>]) -> Cast {
  roles = @get("/roles")
  List.filled_by(singers.size, at => {
    (roles.text_at("items.{at}.name"), singers[at].map(body => add_singer(@staff, body)))
  })
}

pub fn by_waist(roles: [List<Int>]) -> List<List<Measurements>> {
  roles.map(sizes => sizes.map(size => waist(size)))
}

// The singers of one role, each with a waist and a chest.
pub fn by_waist_and_chest(sizes: [(Int, Int)]) -> List<List<Measurements>> {
  [sizes.map(((waist, chest)) => waist_and_chest(waist, chest))]
}

pub fn Show.cast(self, cast: Cast) { expect @put("/cast", cast_json(cast)).status() == 204 }

pub fn Show.try_to_revive(self, cast: Cast) -> Reply {
  @post("/revival", json.object().put("name", "Revival").put("cast", Map.of_pairs(cast)).finish())
}

pub fn Show.revive(self, cast: Cast) -> Show {
  Show { staff: @staff, id: added(@try_to_revive(cast)) }
}

// ## Orders and sewing

pub fn order_json(fabric_id: Int, length_cm: Int) -> Text {
  json.object().put("fabric_id", fabric_id).put("length_cm", length_cm).finish()
}

pub fn Show.order(self, length_cm: Int, fabric_id: Int = 1) -> Int {
  added(@post("/orders", order_json(fabric_id, length_cm)))
}

pub fn Show.try_to_record(
  self,
  singer_id: Int,
  fit: Fit,
  garment: Int = 1,
  number: Int? = none,
) -> Reply {
  var body = json.object().put("singer_id", singer_id).put("fit", fit)
  if number is some(altered_number) { body = body.put("altered_number", altered_number) }
  @post("/garments/{garment}/sewn", body.finish())
}

pub fn Show.record(self, singer_id: Int, fit: Fit, garment: Int = 1) {
  expect @try_to_record(singer_id, fit, garment).status() == 204
}

// ## What a production shows

pub fn Show.scenes(self) -> List<Text> {
  outfits = @get("/outfits")
  List.filled_by(outfits.int_at("items.size"), at => outfits.text_at("items.{at}.scene"))
}

pub data ShownPiece is json.Json { work: Text, was_sewn: Bool, singer_ids: List<Int>, fit: Fit }

pub fn Show.shown_pieces(self, position: Int) -> List<ShownPiece> {
  json.decode<List<ShownPiece>>(@get("/garments").json_at("items.{position}.pieces"))
}

// Returns a line for each piece of a garment, with its work, its final waist, its singers and
// whether it was sewn.
pub fn Show.pieces(self, position: Int = 0) -> List<Text> {
  @shown_pieces(position).map(piece => {
    waist = piece.fit.first_where(sizing => sizing.measure == :waist) else panic("it has a waist")
    line = "{piece.work} {waist.size} {piece.singer_ids}"
    if piece.was_sewn { "{line} sewn" } else { line }
  })
}

// Returns who the wardrobe is told has been remeasured, and what the buyer is told.
pub fn Show.warnings(self, buyer: TestClient) -> Text {
  is_out_of_date = buyer.get(@path("/purchases")).json_at("is_out_of_date")
  "{@get("/cast").json_at("remeasured")} {is_out_of_date}"
}

data Line is json.Json { length_cm: Int, used_cm: Int, ordered_cm: Int, to_order_cm: Int }

// Returns the figures of each fabric on the buyer's list.
pub fn Show.figures(self) -> Text {
  json.decode<List<Line>>(@get("/purchases").json_at("fabrics"))
    .map(line => "{line.length_cm} {line.used_cm} {line.ordered_cm} {line.to_order_cm}")
    .join(", ")
}

pub fn Show.contents(self) -> List<Text> {
  ["/roles", "/outfits", "/garments", "/cast"].map(part => @get(part).body)
}

pub fn Show.everything(self) -> List<Text> {
  @contents() + ["/work", "/purchases", "/orders"].map(part => @get(part).body)
}
