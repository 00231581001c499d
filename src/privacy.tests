// The buyer learns nothing about sizes. Each test plays a scene in two worlds that differ only in
// their sizes, and expects the buyer to be sent the same in both.
import server/scenarios { Reply, TestClient }
import server/two_worlds
import ./fits { Fit, Measure, Measurements, Sizing }
import ./helpers { waist }
import ./staging {
  Cast, Design, Show, altered, as_guards, cast_json, cut, guards, hire, measure, named, outfit_json,
  stage, tunic, two_acts, with_server,
}

with staging

// two_worlds can't make up these requests by itself.
fn try_to_edit(buyer: TestClient, show: Show, cast: Cast) {
  role = show.get("/roles").int_at("items.0.id")
  garment = show.get("/garments").int_at("items.0.id")
  outfit = show.get("/outfits").int_at("items.0.id")
  as_buyer = show.seen_by(buyer)
  for refused in [
    buyer.delete("/singers/1"),
    as_buyer.put("", named("Aida")),
    as_buyer.put("/cast", cast_json(cast)),
    as_buyer.put("/roles/{role}", named("Aida")),
    as_buyer.try_to_redesign(Design { ..tunic, stock: [cut(700)] }, garment),
    as_buyer.put("/outfits/{outfit}", outfit_json(role, "Act 1", [])),
    as_buyer.delete("/roles/{role}"),
    as_buyer.delete("/garments/{garment}"),
    as_buyer.delete("/outfits/{outfit}"),
    as_buyer.try_to_record(1, cut(700), garment),
    as_buyer.try_to_rename("Act 1", "Act 2"),
    as_buyer.try_to_revive(cast),
  ] {
    expect refused.status() == 403
  }
}

fn remeasure(staff: TestClient, first_waist: Int, second_waist: Int) -> Reply {
  measure(staff, 1, waist(first_waist))
  measure(staff, 2, waist(second_waist))
  staff.get("/singers")
}

// After the scene, this has the buyer call every route, including any that's added later.
test "nothing that the buyer is sent depends on a singer's size, beyond what's to be sewn" {
  set_time_limit(5m)
  two_worlds.run(with_server, worlds => {
    (show, buyer) = (stage([700, 700], scenes: two_acts), hire(:buyer, "bo"))

    // The tunic is kept for the first singer or altered, and either way it's remade for the second.
    _ = worlds.secretly_either(
      owner: show.staff,
      outsiders: [buyer],
      () => remeasure(show.staff, 700, 811),
      () => remeasure(show.staff, 755, 1234),
    )

    cast: Cast = [("Tosca", [1, 2])]
    try_to_edit(buyer, show.revive(cast), cast)
  })
}

test "the buyer can't tell who was remeasured, or by how much" {
  set_time_limit(5m)
  two_worlds.run(with_server, worlds => {
    (show, buyer) = (stage([700, 700], guards), hire(:buyer, "bo"))
    show.cast(as_guards([1, 2], [1]))
    _ = worlds.secretly_either(
      owner: show.staff,
      outsiders: [buyer],
      () => remeasure(show.staff, 900, 700),
      () => remeasure(show.staff, 700, 701),
    )

    expect buyer.get(show.path("/purchases")).json_at("is_out_of_date") == "true"
    try_to_edit(buyer, show, as_guards([1], [2]))
  })
}

// All that differs between two houses that have the same garments to sew.
data Sizes {
  measures: List<Measure>,
  base: Int,
  allowance: Int,
  spares: Int,
  alteration: Int,       // for the singer who wears the pieces from stock
  in_stock_singer: Int,  // 1 or 2, and the other is too large in the first measure
}

fn Sizes.fit(self, larger_by: Int) -> Fit {
  size = @base + larger_by
  @measures.map(measure => Sizing { measure, size, min: size - @allowance, max: size + @allowance })
}

fn Sizes.body(self, larger_by: Int) -> Measurements {
  Map.of(@fit(larger_by), sizing => (sizing.measure, sizing.size))
}

// Measures singers 1 to 4 again, and replaces garments 1 to 3.
fn Show.resize(self, sizes: Sizes) -> Reply {
  var large = sizes.body(0)
  large[sizes.measures[0]] += 400
  var bodies = [sizes.body(sizes.alteration), large, sizes.body(800), sizes.body(1200)]
  bodies.swap(0, sizes.in_stock_singer - 1)
  for at, body in bodies { measure(@staff, at + 1, body) }

  stock = List.filled(sizes.spares, sizes.fit(2000)) + [sizes.fit(0)]
  for id in 1..=3 {
    design = Design { name: "garment {id}", pattern: sizes.fit(0), fabrics: [(1, 100 * id)], stock }
    @redesign(design, id)
  }

  @get("/garments/1")
}

test "what the buyer is sent doesn't depend on patterns, stock, alterations or who is too large" {
  set_time_limit(10m)
  two_worlds.run(with_server, worlds => {
    (show, buyer) = (stage([700, 700, 700, 700], scenes: two_acts), hire(:buyer, "bo"))
    cloak = show.add_garment(Design { name: "cloak" })
    coat = show.add_garment(Design { name: "coat" })
    _ = show.add_outfit(1, "Act 3", [cloak])
    _ = show.add_outfit(show.add_role("Scarpia"), "Act 2", [cloak, coat])

    _ = worlds.secretly_either(
      owner: show.staff,
      outsiders: [buyer],
      () => show.resize(Sizes {
        measures: [:waist, :chest],
        base: 500,
        allowance: 20,
        spares: 0,
        alteration: 0,
        in_stock_singer: 1,
      }),
      () => show.resize(Sizes {
        measures: [:foot, :waist, :hips],
        base: 813,
        allowance: 75,
        spares: 2,
        alteration: 31,
        in_stock_singer: 2,
      }),
    )

    first = show.revive([("Tosca", [1, 2]), ("Scarpia", [3])])
    second = first.revive([("Tosca", [1, 2, 4]), ("Scarpia", [3])])
    for (production, to_sew) in [(first, "[1, 2, 1]"), (second, "[1, 1]")] {
      list = buyer.get(production.path("/purchases"))
      counts = List.filled_by(list.int_at("to_sew.size"), at => list.int_at("to_sew.{at}.pieces"))
      expect "{counts}" == to_sew
    }

    try_to_edit(buyer, second, [("Tosca", [1]), ("Scarpia", [2])])
  })
}

fn Show.cast_and_record(self, size: Int) -> Reply {
  measure(@staff, 1, waist(size))
  @cast([("Tosca", [1])])
  @try_to_record(1, if size > 760 { cut(size) } else { altered(size) })
}

test "the buyer can't tell what size was sewn, or whether anything was altered" {
  set_time_limit(5m)
  two_worlds.run(with_server, worlds => {
    (show, buyer) = (stage([700]), hire(:buyer, "bo"))
    show.cast([("Tosca", [1])])
    _ = show.order(500)
    _ = worlds.secretly_either(
      owner: show.staff,
      outsiders: [buyer],
      () => [show.cast_and_record(700), show.cast_and_record(820)][1],
      () => [show.cast_and_record(740), show.cast_and_record(1234)][1],
    )

    expect show.figures() == "0 800 500 300"
    try_to_edit(buyer, show, [("Tosca", [1])])
  })
}
