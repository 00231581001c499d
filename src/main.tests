// These tests run the real server beside an empty database, on a simulated network and clock.
import json
import random { Rng }
import sql
import tasks
import server/access_test { Customer }
import server/db
import server/request_search
import server/row
import server/scenarios { Reply, TestClient }
import server/test_db
import server/two_worlds
import ./fits { Fit, Measure, Measurements, Sizing }
import ./helpers { skirt, waist }
import ./staging {
  Cast, Design, Show, add_fabric, add_show, add_singer, added, altered, as_guards, by_waist,
  by_waist_and_chest, cast_json, change_rows, chorus, cut, gown, gown_for, guards, hire, measure,
  named, order_json, outfit_json, stage, tunic, two_acts, waist_and_chest, with_row_rules,
  with_server,
}
import ./stories { Story }

with staging

// ## Plans

// The same, for a first garment that has no measures.
fn Show.works(self) -> List<Text> {
  @shown_pieces(0).map(piece => "{piece.work} {piece.singer_ids}")
}

test "casting plans each garment from its stock" {
  with_server(() => {
    show = stage([700, 760, 761], scenes: two_acts)
    expect show.pieces() == ["spare 700 []"]
    show.cast([("Tosca", [3])])
    expect show.pieces() == ["spare 700 []", "remake 761 [3]"]
    show.cast([("Tosca", [2])])
    expect show.pieces() == ["alter 760 [2]"]
    expect show.get("/garments").json_at("items.0.pieces.0.alterations")
      == `[{"measure":"waist","from":700,"to":760}]`
    show.cast([("Tosca", [1])])
    expect show.pieces() == ["keep 700 [1]"]
  })
}

test "a garment that two roles wear is planned for the singers of both" {
  with_server(() => {
    show = stage([720, 730], scenes: two_acts)
    _ = show.add_outfit(show.add_role("Double"), "Act 3", [1])
    show.cast([("Tosca", [1]), ("Double", [1])])
    expect show.pieces() == ["alter 720 [1]"]
    show.cast([("Tosca", [1]), ("Double", [2])])
    expect show.pieces() == ["alter 720 [1]", "remake 730 [2]"]
  })
}

// ## Revivals

test "a garment worn in several scenes is copied and replaced once" {
  with_server(() => {
    show = stage([900], scenes: two_acts)
    _ = show.add_outfit(1, "Act 3", [1, show.add_garment(Design { name: "cloak" })])
    before = show.contents()
    revival = show.revive([("Tosca", [1])])

    garments = revival.get("/garments")
    expect garments.int_at("items.size") == 2 and garments.int_at("items.0.source_id") == 1
    expect garments.json_at("items.0.fabrics") == `[{"fabric_id":1,"length_cm":800}]`
    expect revival.pieces() == ["spare 700 []", "remake 900 [1]"]
    expect revival.get("/roles").json_at("items") == `[{"id":2,"name":"Tosca"}]`
    expect revival.get("/outfits").json_at("items")
      == `[{"id":4,"role_id":2,"scene":"Act 1","garment_ids":[3]},`
        + `{"id":5,"role_id":2,"scene":"Act 2","garment_ids":[3]},`
        + `{"id":6,"role_id":2,"scene":"Act 3","garment_ids":[3,4]}]`
    expect show.contents() == before
  })
}

test "two singers of a role share a garment only if they need the same alteration" {
  with_server(() => {
    show = stage([720, 740, 720], scenes: two_acts)
    expect show.revive([("Tosca", [1, 2, 3])]).pieces() == ["alter 720 [1, 3]", "remake 740 [2]"]
  })
}

test "each revival starts from the pieces as the last one left them" {
  with_server(() => {
    show = stage([760, 900, 761, 660], scenes: two_acts)
    first = show.revive([("Tosca", [1, 2])])
    expect first.pieces() == ["alter 760 [1]", "remake 900 [2]"]

    // The tunic has been let out as far as it goes, and that hasn't moved its limit.
    second = first.revive([("Tosca", [2, 3])])
    expect second.pieces() == ["spare 760 []", "keep 900 [2]", "remake 761 [3]"]
    expect second.revive([("Tosca", [4])]).pieces()
      == ["alter 660 [4]", "spare 900 []", "spare 761 []"]
  })
}

test "a revived production is fixed, until its revival is deleted" {
  with_server(() => {
    show = stage([720], scenes: two_acts)
    cast: Cast = [("Tosca", [1])]
    revival = show.revive(cast)
    for refused in [
      show.try_to_revive(cast),
      show.put("/cast", cast_json(cast)),
      show.post("/outfits", outfit_json(1, "Act 3", [])),
      show.delete("/garments/1"),
      show.delete(),
    ] {
      expect refused.status() == 409 and refused.text_at("code") == "revived"
    }

    expect revival.delete().status() == 204
    expect show.revive(cast).pieces() == ["alter 720 [1]"]
  })
}

test "a revival that's refused leaves nothing behind" {
  with_server(() => {
    show = stage(scenes: two_acts)
    expect show.try_to_revive([("Tosca", [99])]).status() == 422
    expect show.staff.get("/productions").int_at("items.size") == 1
    expect test_db.rows("select id from garment").size == 1
  })
}

test "of two revivals at once, only one gets the garments" {
  with_server(() => {
    show = stage([720, 740], scenes: two_acts)
    statuses = tasks.map_index(2, i => show.try_to_revive([("Tosca", [i + 1])]).status())
    expect statuses.sorted() == [201, 409]
  })
}

test "whatever fails, a revival that's sent again is made once and in full" {
  set_time_limit(5m)
  with_server(() => {
    tosca = stage([900], scenes: two_acts)
    show = tosca.seen_by(tosca.staff.with_header("idempotency-key", "k"))
    _ = simulate(() => show.try_to_revive([("Tosca", [1])]))
    expect show.revive([("Tosca", [1])]).pieces() == ["spare 700 []", "remake 900 [1]"]
    expect show.staff.get("/productions").int_at("items.size") == 2
  })
}

// ## Purchases

fn remeasure(staff: TestClient, first_waist: Int, second_waist: Int) -> Reply {
  measure(staff, 1, waist(first_waist))
  measure(staff, 2, waist(second_waist))
  staff.get("/singers")
}

// two_worlds can't make up these requests by itself.
fn try_to_edit(buyer: TestClient, show: Show, cast: Cast) {
  role = show.get("/roles").int_at("items.0.id")
  garment = show.get("/garments").int_at("items.0.id")
  outfit = show.get("/outfits").int_at("items.0.id")
  as_buyer = show.seen_by(buyer)
  for refused in [
    buyer.delete("/singers/1"),
    as_buyer.put("", named("Aida")),
    as_buyer.put("/cast", cast_json(cast)),
    as_buyer.put("/roles/{role}", named("Aida")),
    as_buyer.try_to_redesign(Design { ..tunic, stock: [cut(700)] }, garment),
    as_buyer.put("/outfits/{outfit}", outfit_json(role, "Act 1", [])),
    as_buyer.delete("/roles/{role}"),
    as_buyer.delete("/garments/{garment}"),
    as_buyer.delete("/outfits/{outfit}"),
    as_buyer.try_to_record(1, cut(700), garment),
    as_buyer.try_to_rename("Act 1", "Act 2"),
    as_buyer.try_to_revive(cast),
  ] {
    expect refused.status() == 403
  }
}

// After the scene, this has the buyer call every route, including any that's added later.
test "nothing that the buyer is sent depends on a singer's size, beyond what's to be sewn" {
  set_time_limit(5m)
  two_worlds.run(with_server, worlds => {
    (show, buyer) = (stage([700, 700], scenes: two_acts), hire(:buyer, "bo"))

    // The tunic is kept for the first singer or altered, and either way it's remade for the second.
    _ = worlds.secretly_either(
      owner: show.staff,
      outsiders: [buyer],
      () => remeasure(show.staff, 700, 811),
      () => remeasure(show.staff, 755, 1234),
    )

    cast: Cast = [("Tosca", [1, 2])]
    try_to_edit(buyer, show.revive(cast), cast)
  })
}

// All that differs between two houses that have the same garments to sew.
data Sizes {
  measures: List<Measure>,
  base: Int,
  allowance: Int,
  spares: Int,
  alteration: Int,       // for the singer who wears the pieces from stock
  in_stock_singer: Int,  // 1 or 2, and the other is too large in the first measure
}

fn Sizes.fit(self, larger_by: Int) -> Fit {
  size = @base + larger_by
  @measures.map(measure => Sizing { measure, size, min: size - @allowance, max: size + @allowance })
}

fn Sizes.body(self, larger_by: Int) -> Measurements {
  Map.of(@fit(larger_by), sizing => (sizing.measure, sizing.size))
}

// Measures singers 1 to 4 again, and replaces garments 1 to 3.
fn Show.resize(self, sizes: Sizes) -> Reply {
  var large = sizes.body(0)
  large[sizes.measures[0]] += 400
  var bodies = [sizes.body(sizes.alteration), large, sizes.body(800), sizes.body(1200)]
  bodies.swap(0, sizes.in_stock_singer - 1)
  for at, body in bodies { measure(@staff, at + 1, body) }

  stock = List.filled(sizes.spares, sizes.fit(2000)) + [sizes.fit(0)]
  for id in 1..=3 {
    design = Design { name: "garment {id}", pattern: sizes.fit(0), fabrics: [(1, 100 * id)], stock }
    @redesign(design, id)
  }

  @get("/garments/1")
}

test "what the buyer is sent doesn't depend on patterns, stock, alterations or who is too large" {
  set_time_limit(10m)
  two_worlds.run(with_server, worlds => {
    (show, buyer) = (stage([700, 700, 700, 700], scenes: two_acts), hire(:buyer, "bo"))
    cloak = show.add_garment(Design { name: "cloak" })
    coat = show.add_garment(Design { name: "coat" })
    _ = show.add_outfit(1, "Act 3", [cloak])
    _ = show.add_outfit(show.add_role("Scarpia"), "Act 2", [cloak, coat])

    _ = worlds.secretly_either(
      owner: show.staff,
      outsiders: [buyer],
      () => show.resize(Sizes {
        measures: [:waist, :chest],
        base: 500,
        allowance: 20,
        spares: 0,
        alteration: 0,
        in_stock_singer: 1,
      }),
      () => show.resize(Sizes {
        measures: [:foot, :waist, :hips],
        base: 813,
        allowance: 75,
        spares: 2,
        alteration: 31,
        in_stock_singer: 2,
      }),
    )

    first = show.revive([("Tosca", [1, 2]), ("Scarpia", [3])])
    second = first.revive([("Tosca", [1, 2, 4]), ("Scarpia", [3])])
    for (production, to_sew) in [(first, "[1, 2, 1]"), (second, "[1, 1]")] {
      list = buyer.get(production.path("/purchases"))
      counts = List.filled_by(list.int_at("to_sew.size"), at => list.int_at("to_sew.{at}.pieces"))
      expect "{counts}" == to_sew
    }

    try_to_edit(buyer, second, [("Tosca", [1]), ("Scarpia", [2])])
  })
}

// ## Changes after casting

test "the plan follows each change to a cast production" {
  with_server(() => {
    show = stage([720, 900], scenes: two_acts)
    double = show.add_role("Double")
    show.cast([("Tosca", [1]), ("Double", [2])])
    outfit = show.add_outfit(double, "Act 3", [1])
    expect show.pieces() == ["alter 720 [1]", "remake 900 [2]"]
    expect show.put("/outfits/{outfit}", outfit_json(double, "Act 3", [])).status() == 204
    expect show.pieces() == ["alter 720 [1]"]
    expect show.put("/outfits/{outfit}", outfit_json(double, "Act 3", [1])).status() == 204
    expect show.delete("/roles/1").status() == 204
    expect show.pieces() == ["spare 700 []", "remake 900 [2]"]

    show.redesign(Design { ..tunic, stock: [cut(700), skirt(880, 850, 910)] })
    expect show.pieces() == ["spare 700 []", "alter 900 [2]"]
    expect show.delete("/outfits/{outfit}").status() == 204
    expect show.pieces() == ["spare 700 []", "spare 880 []"]
  })
}

test "an outfit that's added while the cast changes is planned for the new cast" {
  with_server(() => {
    show = stage([900], scenes: two_acts)
    cloak = show.add_garment(Design { name: "cloak" })
    simulate(only: [], () => {
      _ = tasks.map_index(2, i => {
        if i == 0 { show.cast([("Tosca", [1])]) } else { _ = show.add_outfit(1, "Act 3", [cloak]) }
      })
    })

    expect show.pieces(1) == ["spare 700 []", "remake 900 [1]"]
  })
}

test "an outfit that's added during a revival is either copied or refused" {
  with_server(() => {
    show = stage([900], scenes: two_acts)
    replies = simulate(only: [], () => tasks.map_index(2, i => {
      if i == 0 {
        show.try_to_revive([("Tosca", [1])])
      } else {
        show.post("/outfits", outfit_json(1, "Act 3", [1]))
      }
    }))

    revival = Show { staff: show.staff, id: added(replies[0]) }
    outfits = revival.get("/outfits").int_at("items.size")
    expect (replies[1].status(), outfits) is (201, 3) | (409, 2)
    expect show.get("/outfits").int_at("items.size") == outfits
  })
}

// ## Singers on stage together

test "two guards in one scene get a tunic each" {
  with_server(() => {
    show = stage([700, 705], guards)
    show.cast(as_guards([1], [2]))
    expect show.pieces() == ["keep 700 [1]", "remake 705 [2]"]
    expect show.get("/garments").json_at("items.0.pieces.1.fit")
      == json.encode(skirt(705, 665, 765, ease: 10))
    expect show.figures() == "800 0 0 800"

    show.move_second_guard_to("act 1")
    expect show.pieces() == ["keep 700 [1, 2]"] and show.figures() == ""
    show.move_second_guard_to("Act 1")
    expect show.pieces() == ["keep 700 [1]", "remake 705 [2]"] and show.figures() == "800 0 0 800"
  })
}

test "a guard who loses a tunic has another altered" {
  with_server(() => {
    design = Design { ..tunic, stock: [cut(700), skirt(740, 700, 800, ease: 10)] }
    show = stage([700, 705], guards, design: design)
    show.cast(as_guards([1], [2]))
    expect show.pieces() == ["keep 700 [1]", "alter 705 [2]"] and show.figures() == ""
    expect show.get("/garments").json_at("items.0.pieces.1.alterations")
      == `[{"measure":"waist","from":740,"to":705}]`
  })
}

test "a guard who fits two tunics leaves one to a guard who fits only that" {
  with_server(() => {
    design = Design { ..tunic, stock: [cut(700), skirt(715, 675, 775, ease: 10)] }
    show = stage([708, 700], guards, design: design)
    show.cast(as_guards([1], [2]))
    expect show.pieces() == ["keep 700 [2]", "keep 715 [1]"] and show.figures() == ""
  })
}

test "each member of a chorus gets a cloak, and keeps it in a revival" {
  with_server(() => {
    cloak = Design { name: "cloak", pattern: [], fabrics: [(1, 300)] }
    show = stage(roles: chorus(24), design: cloak)
    cast = show.engage(List.filled_by(24, _ => [waist(700)]))
    show.cast(cast)
    expect show.works() == ["keep [1]"] + List.filled_by(23, at => "remake [{at + 2}]")
    expect show.figures() == "6900 0 0 6900"

    revival = show.revive(cast)
    expect revival.works() == List.filled_by(24, at => "keep [{at + 1}]")
    expect revival.figures() == ""
  })
}

test "singers of one role still share, unless they're also cast opposite each other" {
  with_server(() => {
    show = stage([700, 700, 700, 700], guards)
    show.cast(as_guards([1, 2], [3, 4]))
    expect show.pieces() == ["keep 700 [1, 2]", "remake 700 [3, 4]"]
    show.cast(as_guards([1], [1]))
    expect show.pieces() == ["keep 700 [1]"]
    show.cast(as_guards([1, 2], [1, 2]))
    expect show.pieces() == ["keep 700 [1]", "remake 700 [2]"]
  })
}

test "singers who never meet share a piece, though each meets a third" {
  with_server(() => {
    show = stage([700, 700, 700], guards)
    for role in [2, show.add_role("Guard 3")] { _ = show.add_outfit(role, "Act 2", [1]) }

    show.cast([("Guard 1", [1]), ("Guard 2", [2]), ("Guard 3", [3])])
    expect show.pieces() == ["keep 700 [1, 3]", "remake 700 [2]"]
      and show.figures() == "800 0 0 800"
  })
}

// ## Plans that are out of date

test "the buyer can't tell who was remeasured, or by how much" {
  set_time_limit(5m)
  two_worlds.run(with_server, worlds => {
    (show, buyer) = (stage([700, 700], guards), hire(:buyer, "bo"))
    show.cast(as_guards([1, 2], [1]))
    _ = worlds.secretly_either(
      owner: show.staff,
      outsiders: [buyer],
      () => remeasure(show.staff, 900, 700),
      () => remeasure(show.staff, 700, 701),
    )

    expect buyer.get(show.path("/purchases")).json_at("is_out_of_date") == "true"
    try_to_edit(buyer, show, as_guards([1], [2]))
  })
}

test "a correction that's saved while the cast is being sent is either planned for or listed" {
  with_server(() => {
    (show, buyer) = (stage([700], guards), hire(:buyer, "bo"))
    simulate(only: [], () => {
      _ = tasks.map_index(2, i => {
        if i == 0 { show.cast(as_guards([1], [1])) } else { measure(show.staff, 1, waist(740)) }
      })
    })

    expect (show.pieces().join(", "), show.warnings(buyer)) is ("keep 700 [1]", "[1] true")
      | ("alter 740 [1]", "[] false")
  })
}

// ## Sewing

test "the workroom's list has just the pieces to alter or remake, a page at a time" {
  with_server(() => {
    show = stage([700, 820, 740], scenes: two_acts)
    _ = show.add_garment(Design { name: "unworn" })
    cloak = show.add_garment(Design { name: "cloak" })
    _ = show.add_outfit(show.add_role("Scarpia"), "Act 2", [cloak])
    show.cast([("Tosca", [1, 2]), ("Scarpia", [3])])

    (first, garments) = (show.get("/work?limit=1"), show.get("/garments"))
    expect first.json_at("items")
      == `[{"id":1,"name":"tunic","pieces":[` + garments.json_at("items.0.pieces.1") + "]}]"
    expect show.get("/work?after={first.text_at("next")}").json_at("items")
      == `[{"id":3,"name":"cloak","pieces":` + garments.json_at("items.2.pieces") + "}]"
    expect hire(:buyer, "bo").get(show.path("/work")).status() == 403

    show.cast([("Tosca", [1]), ("Scarpia", [1])])
    expect show.get("/work").json_at("items") == "[]"
  })
}

test "a remake that's recorded joins the stock, and its fabric is used once" {
  with_server(() => {
    show = stage([820])
    show.cast([("Tosca", [1])])
    work = show.get("/work")
    expect work.int_at("items.size") == 1 and work.int_at("items.0.pieces.size") == 1
    expect work.int_at("items.0.pieces.0.number") == 2 and show.figures() == "800 0 0 800"
    _ = show.seen_by(hire(:buyer, "bo")).order(800)
    expect show.figures() == "800 0 800 0"

    show.record(1, cut(820))
    expect show.pieces() == ["spare 700 []", "keep 820 [1] sewn"]
    expect show.get("/garments/1").json_at("stock")
      == json.encode([cut(700), skirt(820, 780, 880, ease: 10)])
    expect show.get("/work").json_at("items") == "[]"
    expect show.get("/purchases").json_at("to_sew") == "[]" and show.figures() == "0 800 800 0"

    before = show.everything()
    show.record(1, cut(820))
    expect show.everything() == before
  })
}

test "a piece that the plan doesn't have can't be recorded, and nor can a buyer record one" {
  with_server(() => {
    show = stage([820, 830])
    show.cast([("Tosca", [1])])
    measure(show.staff, 1, waist(830))
    show.cast([("Tosca", [1])])
    before = show.everything()
    for (singer, fit) in [(1, cut(820)), (2, cut(830)), (99, cut(830)), (1, cut(700)), (1, Fit())] {
      refused = show.try_to_record(singer, fit)
      expect refused.status() == 409 and refused.text_at("code") == "plan_changed"
    }

    buying = show.seen_by(hire(:buyer, "bo"))
    expect buying.try_to_record(1, cut(830)).status() == 403 and buying.get("/work").status() == 403
    expect show.try_to_record(1, cut(830), garment: 99).status() == 404
    expect add_show(show.staff, "Aida").try_to_record(1, cut(830)).status() == 404
    expect show.everything() == before

    _ = (buying.order(600), buying.order(400))
    expect show.figures() == "800 0 1000 0"
  })
}

test "sewing can be recorded once a production is revived, and that leaves the revival alone" {
  with_server(() => {
    show = stage([820, 740])
    show.cast([("Tosca", [1])])
    revival = show.revive([("Tosca", [1])])
    expect revival.pieces() == ["spare 700 []", "keep 820 [1]"] and revival.figures() == ""

    before = revival.everything()
    _ = show.order(800)
    show.record(1, cut(820))
    revival.record(1, cut(820), garment: 2)
    expect show.figures() == "0 800 800 0" and revival.everything() == before

    revival.cast([("Tosca", [2])])
    revival.record(2, altered(740), garment: 2)
    refused = revival.delete()
    expect refused.status() == 409 and refused.text_at("code") == "has_sewing"
  })
}

test "a piece that's recorded twice at once, beside another, uses its fabric once" {
  with_server(() => {
    show = stage([820, 900, 1000])
    show.cast([("Tosca", [1, 2, 3])])
    simulate(only: [], () => {
      _ = tasks.map_index(3, i => if i == 0 {
        show.record(2, cut(900))
      } else {
        show.record(3, cut(1000))
      })
    })

    expect show.pieces()[1..3].sorted() == ["keep 1000 [3] sewn", "keep 900 [2] sewn"]
    expect show.pieces()[3] == "remake 820 [1]" and show.figures() == "800 1600 0 2400"
  })
}

test "whatever fails, recording leaves the amount to order alone, and can be sent again" {
  set_time_limit(5m)
  with_server(() => {
    show = stage([820])
    show.cast([("Tosca", [1])])
    _ = simulate(() => show.try_to_record(1, cut(820)))
    expect show.figures() is "800 0 0 800" | "0 800 0 800"
    show.record(1, cut(820))
    expect show.pieces() == ["spare 700 []", "keep 820 [1] sewn"]
    expect show.figures() == "0 800 0 800"
  })
}

fn Show.cast_and_record(self, size: Int) -> Reply {
  measure(@staff, 1, waist(size))
  @cast([("Tosca", [1])])
  @try_to_record(1, if size > 760 { cut(size) } else { altered(size) })
}

test "the buyer can't tell what size was sewn, or whether anything was altered" {
  set_time_limit(5m)
  two_worlds.run(with_server, worlds => {
    (show, buyer) = (stage([700]), hire(:buyer, "bo"))
    show.cast([("Tosca", [1])])
    _ = show.order(500)
    _ = worlds.secretly_either(
      owner: show.staff,
      outsiders: [buyer],
      () => [show.cast_and_record(700), show.cast_and_record(820)][1],
      () => [show.cast_and_record(740), show.cast_and_record(1234)][1],
    )

    expect show.figures() == "0 800 500 300"
    try_to_edit(buyer, show, [("Tosca", [1])])
  })
}

// ## Recording an alteration by its number

test "an alteration isn't recorded against a piece that its singer has been given since" {
  with_server(() => {
    show = stage([720, 700], design: Design { ..tunic, stock: [altered(700), altered(750)] })
    show.cast([("Tosca", [1])])
    expect show.pieces() == ["alter 720 [1]", "spare 750 []"]
    show.cast([("Tosca", [1, 2])])
    expect show.pieces() == ["keep 700 [2]", "alter 720 [1]"]

    before = show.everything()
    refused = show.try_to_record(1, altered(720), number: 1)
    expect refused.status() == 409 and refused.text_at("code") == "plan_changed"
    expect show.everything() == before

    show.redesign(Design { ..tunic, stock: [altered(720), altered(750)] })
    expect show.pieces() == ["keep 720 [1]", "alter 700 [2]"]
    expect show.try_to_record(2, altered(700), number: 2).status() == 204
    expect show.pieces() == ["keep 720 [1]", "keep 700 [2] sewn"]

    after = show.everything()
    expect show.try_to_record(2, altered(700), number: 2).status() == 204
    expect show.everything() == after
  })
}

test "a remake can't be recorded as an alteration, and no piece has a number below 1" {
  with_server(() => {
    show = stage([900])
    show.cast([("Tosca", [1])])
    before = show.everything()
    for number in [1, 2, 101, Int.max_value()] {
      refused = show.try_to_record(1, cut(900), number: number)
      expect refused.status() == 409 and refused.text_at("code") == "plan_changed"
    }

    for number in [0, -1] {
      expect show.try_to_record(1, cut(900), number: number).status() == 400
    }

    expect show.everything() == before

    show.record(1, cut(900))
    expect show.figures() == "0 800 0 800"
  })
}

// ## Plans that start from what's been sewn

// The first singer has a waist of 820. Her tunic has been ordered and sewn.
fn stage_sewn_tunic(others: [Int] = []) -> Show {
  show = stage([820] + others)
  show.cast([("Tosca", [1])])
  _ = show.order(800)
  show.record(1, cut(820))
  show
}

test "a sewn gown is let out for the next singer, within the limits that it was cut with" {
  with_server(() => {
    show = stage_sewn_tunic([840, 890])
    show.cast([("Tosca", [2])])
    expect show.pieces() == ["spare 700 []", "alter 840 [2] sewn"]
    expect show.get("/work").json_at("items.0.pieces.0.alterations")
      == `[{"measure":"waist","from":820,"to":840}]`
    expect show.figures() == "0 800 800 0"

    let_out = skirt(840, 780, 880, ease: 10)
    show.record(2, let_out)
    expect show.pieces() == ["spare 700 []", "keep 840 [2] sewn"]
    expect show.get("/garments/1").json_at("stock") == json.encode([cut(700), let_out])
    expect show.figures() == "0 800 800 0"

    show.cast([("Tosca", [3])])
    expect show.pieces() == ["spare 700 []", "spare 840 [] sewn", "remake 890 [3]"]
    expect show.figures() == "800 800 800 800"
  })
}

test "recording changes no other work, and the next plan shares a piece unless each holds her own" {
  are_both_recorded = each(false, true)
  with_server(() => {
    show = stage([720, 725])
    show.cast([("Tosca", [1, 2])])
    expect show.pieces() == ["alter 720 [1]", "remake 725 [2]"]
    show.record(1, altered(720))
    expect show.pieces() == ["keep 720 [1] sewn", "remake 725 [2]"]

    if are_both_recorded { show.record(2, cut(725)) }
    show.cast([("Tosca", [1, 2])])
    if are_both_recorded {
      expect show.pieces() == ["keep 720 [1] sewn", "keep 725 [2] sewn"]
      expect show.figures() == "0 800 0 800"
    } else {
      expect show.pieces() == ["keep 720 [1, 2] sewn"] and show.figures() == ""
    }
  })
}

test "a new piece goes ahead of the other remakes, and stays with its singer" {
  with_server(() => {
    design = Design { ..tunic, stock: [] }
    show = stage([705, 700], guards, design: design)
    show.cast(as_guards([1], [2]))
    show.record(2, cut(700))
    expect show.pieces() == ["keep 700 [2] sewn", "remake 705 [1]"]
    expect show.figures() == "800 800 0 1600"

    before = show.everything()
    show.cast(as_guards([1], [2]))
    expect show.everything() == before

    // Nor does her hold end with a PUT, whether it leaves out the stock or gives the same.
    for same in [tunic, Design { ..tunic, stock: [cut(700)] }] {
      show.redesign(same)
      expect show.everything() == before
    }
  })
}

test "a shared piece is sewn for both singers, and the lower id keeps it once they're together" {
  with_server(() => {
    design = Design { ..tunic, stock: [] }
    show = stage([700, 700], guards, design: design)
    show.move_second_guard_to("Act 2")
    show.cast(as_guards([1], [2]))
    expect show.pieces() == ["remake 700 [1, 2]"]
    show.record(2, cut(700))
    expect show.pieces() == ["keep 700 [1, 2] sewn"] and show.figures() == "0 800 0 800"

    show.move_second_guard_to("Act 1")
    expect show.pieces() == ["keep 700 [1] sewn", "remake 700 [2]"]
    expect show.figures() == "800 800 0 1600"
  })
}

test "a sewn piece is forgotten only with its stock, and its fabric never is" {
  with_server(() => {
    show = stage_sewn_tunic()
    show.redesign(Design { ..tunic, fabrics: [(1, 900)] })
    expect show.pieces() == ["spare 700 []", "keep 820 [1] sewn"]
    expect show.figures() == "0 800 800 0"

    show.redesign(Design { ..tunic, fabrics: [(1, 900)], stock: [cut(700)] })
    expect show.pieces() == ["spare 700 []", "remake 820 [1]"]
    expect show.figures() == "900 800 800 900"

    expect show.delete("/garments/1").status() == 204 and show.figures() == "0 800 800 0"
    expect show.delete("/orders/1").status() == 204 and show.delete().status() == 204
  })
}

test "a remake that's recorded by mistake keeps its fabric, until that's entered as an order" {
  with_server(() => {
    show = stage_sewn_tunic()
    show.redesign(Design { ..tunic, stock: [cut(700)] })
    expect show.figures() == "800 800 800 800"
    _ = show.order(800)
    expect show.figures() == "800 800 1600 0"
  })
}

test "a sewn piece that's moved in the stock is no longer sewn" {
  with_server(() => {
    show = stage_sewn_tunic()
    show.redesign(Design { ..tunic, stock: [cut(820), cut(700)] })
    expect show.pieces() == ["keep 820 [1]", "spare 700 []"]
  })
}

// ## Planning again when nothing has changed

const loose = Design { ..tunic, pattern: cut(700, ease: 20) }

fn Show.record_all(self) {
  for piece in @shown_pieces(0) { @record(piece.singer_ids.first() else continue, piece.fit) }
}

test "a cast that's fully dressed gets no work, however its garment comes to be planned again" {
  with_server(() => {
    first_stock = [730, 720, 750, 750, 750, 750, 720].map(size => cut(size, ease: 20))
    show = stage(roles: chorus(7), design: Design { ..loose, stock: first_stock })
    show.cast(show.engage(by_waist([
      [730],
      [730, 720],
      [740, 710],
      [740, 710],
      [730, 720],
      [700],
      [750],
    ])))
    show.record_all()
    (dressed, stock) = (show.pieces(), show.shown_pieces(0).map(piece => piece.fit))
    expect show.get("/work").json_at("items") == "[]" and show.figures() == "0 1600 0 1600"

    for (path, body) in [
      ("/cast", show.get("/cast").body),
      ("/garments/1", Design { ..loose, name: "coat" }.json()),
      ("/garments/1", Design { ..loose, stock }.json()),
      ("/outfits/1", outfit_json(1, "Act 1", [1])),
    ] {
      expect show.put(path, body).status() == 204
      expect show.pieces() == dressed and show.figures() == "0 1600 0 1600"
    }

    _ = show.add_outfit(1, "Act 2", [1])
    expect show.pieces() == dressed
  })
}

test "a revival with the same tangled cast sews nothing, whether or not its source's was recorded" {
  is_recorded = each(false, true)
  with_server(() => {
    show = stage(roles: chorus(7), design: loose)
    cast = show.engage(by_waist([[750, 700], [720], [720], [720], [710], [730, 720], [750]]))
    show.cast(cast)
    if is_recorded { show.record_all() }
    revival = show.revive(cast)
    expect revival.get("/work").json_at("items") == "[]" and revival.figures() == ""
  })
}

// The second singer fits the first's gown once it's let out. The last two only share a remake if
// it's cut for her, so a new plan would make two.
fn stage_shared_remake() -> Show {
  show = stage(design: gown)
  show.cast(show.engage(by_waist_and_chest([(760, 960), (750, 950), (740, 960), (760, 940)])))
  show.record(1, show.shown_pieces(0)[0].fit)
  expect show.pieces() == ["keep 760 [1] sewn", "remake 750 [2, 3, 4]"]
  show
}

test "a singer isn't moved to a sewn piece that she fits, if that would add a remake" {
  (how, is_from_earlier_version) = (each(Prod.all), each(false, true))
  with_server(() => {
    show = stage_shared_remake()
    if is_from_earlier_version { change_rows("update piece set planned_for = null") }

    measure(show.staff, 4, Map.of_pairs([(:waist, 760), (:chest, 940), (:height, 1700)]))
    show.prod(how)
    expect show.pieces() == ["keep 760 [1] sewn", "remake 750 [2, 3, 4]"]
    expect show.figures() == "800 0 0 800"
  })
}

type SmallChange = measurement | pattern | stock | together

test "after a change, keeping a piece that fits comes first again, though the old plan would do" {
  change = each(SmallChange.all)
  with_server(() => {
    show = stage_shared_remake()
    sewn = show.shown_pieces(0)[0].fit
    match change {
      :measurement => {
        measure(show.staff, 4, waist_and_chest(759, 940))
        show.prod(:cast)
      }
      :pattern => show.redesign(Design { ..gown, pattern: gown_for(710, 900), stock: [sewn] })
      :stock => show.redesign(Design { ..gown, stock: [sewn, gown_for(2000, 2000)] })
      :together => {
        for role in guards { _ = show.add_outfit(show.add_role(role), "Act 2", [1]) }
        show.cast([("Tosca", [1, 2, 3, 4])] + as_guards([1], [3]))
      }
    }

    expect show.pieces()[0] == "keep 760 [1, 2] sewn" and show.figures() == "1600 0 0 1600"
  })
}

test "a plan that an earlier version gave to singers who are together isn't kept" {
  with_server(() => {
    show = stage([700, 705], guards)
    show.move_second_guard_to("Act 2")
    show.cast(as_guards([1], [2]))
    change_rows("update piece set planned_for = null")
    change_rows("update outfit set scene = 'Act 1'")
    show.cast(as_guards([1], [2]))
    expect show.pieces() == ["keep 700 [1]", "remake 705 [2]"]
  })
}

fn draw_fit(edit rng: Rng) -> Fit { gown_for(700 + 10 * rng.below(6), 900, ease: 20) }

// A chorus has 6 to 12 roles in one scene. Its pieces and its singers are so close in size that the
// search for a sharing often gives up.
fn stage_chorus(edit rng: Rng) -> Show {
  roles = 6 + rng.below(7)
  pattern = draw_fit(edit rng)
  stock = List.filled_by(rng.below(roles), _ => draw_fit(edit rng))
  stage(roles: chorus(roles), design: Design { ..gown, pattern, stock })
}

// Each role gets one or two new singers.
fn Show.draw_cast(self, edit rng: Rng) -> Cast {
  @engage(List.filled_by(@get("/roles").int_at("items.size"), _ => {
    List.filled_by(1 + rng.below(2), _ => waist_and_chest(700 + 10 * rng.below(6), 900))
  }))
}

fn Show.record_some(self, edit rng: Rng) {
  for piece in @shown_pieces(0) {
    if piece.work is "alter" | "remake" and rng.below(3) > 0 {
      @record(piece.singer_ids[0], piece.fit)
    }
  }
}

data ShownDesign is json.Json { pattern: Fit, stock: List<Fit> }

// These plan garment 1 again, and change nothing that its plan depends on.
type Prod = cast | name | order_of_measures | outfit | solo_scene

fn Show.prod(self, how: Prod) {
  ShownDesign { pattern, stock } = json.decode<ShownDesign>(@get("/garments/1").body)
  reversed = Design {
    ..tunic,
    pattern: pattern.reversed(),
    stock: stock.map(fit => fit.reversed()),
  }

  reply = match how {
    :cast => @put("/cast", @get("/cast").body)
    :name => @try_to_redesign(Design { ..tunic, name: "coat", pattern })
    :order_of_measures => @try_to_redesign(reversed)
    :outfit => @put("/outfits/1", outfit_json(1, "Act 1", [1]))
    :solo_scene => @delete("/outfits/{@add_outfit(1, "Act 2", [1])}")
  }

  expect reply.status() == 204
}

fn Show.count(self, work: Str) -> Int { @shown_pieces(0).count(piece => piece.work == work) }

test "however tangled a chorus is, planning it again adds no remake, and reviving it sews nothing" (
  seed: u32,
  prods: [Prod; 4],
) {
  set_time_limit(5m)
  with_row_rules(() => {
    var rng = random.new(seed)
    show = stage_chorus(edit rng)
    cast = show.draw_cast(edit rng)
    show.cast(cast)
    for how in prods {
      show.record_some(edit rng)
      (remakes, alterations) = (show.count("remake"), show.count("alter"))
      show.prod(how)
      expect show.count("remake") <= remakes
      if remakes + alterations == 0 { expect show.count("alter") == 0 }
    }

    expect show.revive(cast).get("/work").json_at("items") == "[]"
  })
}

// ## Sending a cast twice

fn Show.cast_twice(self, cast: Cast) {
  @cast(cast)
  once = @everything()
  @cast(cast)
  expect @everything() == once
}

test "a cast that's sent again doesn't swap two singers' alterations" {
  with_server(() => {
    stock = [680, 700, 740].map(size => altered(size))
    show = stage(roles: chorus(3), design: Design { ..tunic, stock })
    show.cast(show.engage(by_waist([[760], [700], [740]])))
    show.record(1, altered(760))
    show.cast_twice(show.engage(by_waist([[720], [760], [760]])))
  })
}

test "a cast that's sent again doesn't change what the buyer is asked for" {
  with_server(() => {
    show = stage(design: gown)
    show.cast(show.engage(by_waist_and_chest([(770, 950)])))
    show.record(1, gown_for(770, 950))
    show.cast_twice(show.engage(by_waist_and_chest([
      (750, 950),
      (720, 900),
      (750, 945),
      (770, 950),
    ])))
    expect show.pieces()
      == ["alter 750 [2]", "keep 770 [5] sewn", "remake 720 [3]", "remake 750 [4]"]
    expect show.figures() == "1600 800 0 2400"
  })
}

test "whatever has been sewn, a chorus's plan stays as it is until something happens" (
  seed: u32,
  prods: [Prod; 3],
) {
  set_time_limit(5m)
  with_server(() => {
    var rng = random.new(seed)
    show = stage_chorus(edit rng)
    for how in prods {
      cast = show.draw_cast(edit rng)
      show.cast_twice(cast)
      show.record_some(edit rng)
      show.cast_twice(cast)
      planned = show.pieces()
      show.prod(how)
      expect show.pieces() == planned
    }
  })
}

// ## Ties

test "a piece that several singers could have altered goes to the first of them" {
  is_revival = each(false, true)
  with_server(() => {
    var show = stage(design: Design { ..gown, stock: [gown_for(700, 900), gown_for(770, 950)] })
    cast =
      show.engage(by_waist_and_chest([(750, 940), (720, 900), (725, 900), (750, 960), (770, 950)]))
    if is_revival { show = show.revive(cast) } else { show.cast(cast) }
    expect show.pieces() == ["alter 750 [1]", "keep 770 [5]", "remake 720 [2, 3]", "remake 750 [4]"]
    expect show.shown_pieces(0)[2..].map(piece => piece.fit)
      == [gown_for(720, 900), gown_for(750, 960)]
    expect show.figures() == "1600 0 0 1600"
  })
}

// ## Renaming a scene

test "guards who are cast while a rename puts them in one scene get a tunic each" {
  with_server(() => {
    show = stage([700, 705], guards)
    show.move_second_guard_to("Atc 1")
    simulate(only: [], () => {
      _ = tasks.map_index(2, i => {
        if i == 0 { show.cast(as_guards([1], [2])) } else { show.rename("Atc 1", "Act 1") }
      })
    })

    expect show.pieces() == ["keep 700 [1]", "remake 705 [2]"]
  })
}

// ## Two writes at once

// There's a case for each route that writes a production. All but `revive` succeed if they're sent
// in this order.
type Write =
  | rename
  | record_sewn
  | add_order
  | delete_order
  | cast
  | add_outfit
  | replace_outfit
  | rename_scene
  | add_garment
  | replace_garment
  | add_role
  | rename_role
  | delete_outfit
  | delete_garment
  | delete_role
  | revive
  | delete

// A cast production, in which Tosca wears a tunic and her double wears a cloak.
data Staged { show: Show, double: Int, tunic_id: Int, outfit: Int }

fn hire_with_singers() -> TestClient {
  staff = hire(:wardrobe)
  for size in [720, 900, 1000] { _ = add_singer(staff, waist(size)) }
  _ = add_fabric(staff, "silk")
  staff
}

fn stage_with_double(staff: TestClient) -> Staged {
  show = add_show(staff)
  (tosca, double) = (show.add_role("Tosca"), show.add_role("Double"))
  first = show.add_garment(tunic)
  cloak = show.add_garment(Design { name: "cloak", fabrics: [(1, 300)] })
  _ = show.add_outfit(tosca, "Act 1", [first])
  show.cast([("Tosca", [1]), ("Double", [2])])
  outfit = show.add_outfit(double, "Act 1", [cloak])
  Staged { show, double, tunic_id: first, outfit }
}

// An order would stop the production from being deleted, so it only has one if a write needs it.
fn stage_for(staff: TestClient, writes: [Write]) -> Staged {
  staged = stage_with_double(staff)
  if writes.has(:delete_order) { _ = staged.show.order(100) }
  staged
}

// Returns an id that no order has if there are none.
fn Show.oldest_order(self) -> Int {
  orders = @get("/orders")
  if orders.contains("fabric_id") { orders.int_at("items.0.id") } else { 0 }
}

// Any two of these touch the same garment or role, as far as they can.
fn Staged.send(self, write: Write) -> Reply {
  cast: Cast = [("Tosca", [3]), ("Double", [1, 2])]
  restocked = Design { ..tunic, fabrics: [(1, 500)], stock: [skirt(880, 850, 910)] }
  match write {
    :rename => @show.put("", named("Aida"))
    :record_sewn => @show.try_to_record(1, altered(720), @tunic_id)
    :add_order => @show.post("/orders", order_json(1, 500))
    :delete_order => @show.delete("/orders/{@show.oldest_order()}")
    :cast => @show.put("/cast", cast_json(cast))
    :add_outfit => @show.post("/outfits", outfit_json(@double, "Act 2", [@tunic_id]))
    :replace_outfit => @show.put("/outfits/{@outfit}", outfit_json(@double, "Act 1", [@tunic_id]))
    :rename_scene => @show.try_to_rename("Act 1", "Act 2")
    :add_garment => @show.post("/garments", Design { name: "coat" }.json())
    :replace_garment => @show.try_to_redesign(restocked, @tunic_id)
    :add_role => @show.post("/roles", named("Scarpia"))
    :rename_role => @show.put("/roles/{@double}", named("Cover"))
    :delete_outfit => @show.delete("/outfits/{@outfit}")
    :delete_garment => @show.delete("/garments/{@tunic_id}")
    :delete_role => @show.delete("/roles/{@double}")
    :revive => @show.try_to_revive(cast)
    :delete => @show.delete()
  }
}

// A transaction that's rolled back doesn't give back the ids that it took.
fn ids_taken() -> Int {
  with db.Pool = db.new_pool(), db.Db = test_db.of_scene() {
    row.required(db.one<Int>("select coalesce(sum(last_value), 0)::bigint from pg_sequences"))
  }
}

fn work_through_every_write(staff: TestClient) {
  staged = stage_with_double(staff)
  expect staged.send(:revive).status() == 201
  edited = stage_with_double(staff)
  for write in Write.all.filter(write => write != :revive) {
    expect edited.send(write).status() is 201 | 204
  }
}

// Work that's thrown away and done again may never get through, if there's a lot of it.
test "work on one production never makes work on another start over" {
  set_time_limit(5m)
  with_server(() => {
    staff = hire_with_singers()
    start = ids_taken()
    work_through_every_write(staff)
    alone = ids_taken() - start
    _ = tasks.map_index(3, _ => work_through_every_write(staff))
    expect ids_taken() - start == 4 * alone
  })
}

// What's in a production, leaving out the ids of its rows.
fn Show.summary(self) -> Text {
  cast = @get("/cast")
  if cast.status() == 404 { return "deleted" }
  (garments, outfits) = (@get("/garments"), @get("/outfits"))
  pieces =
    List.filled_by(garments.int_at("items.size"), at => garments.json_at("items.{at}.pieces"))
  worn = List.filled_by(
    outfits.int_at("items.size"),
    at => outfits.int_at("items.{at}.garment_ids.size"),
  )
  "{cast.body} {pieces} {worn} {@scenes()} {@get("/purchases").json_at("fabrics")}"
}

// How each write was answered, and what's left of the production and of any revival.
fn Staged.outcome(self, writes: [Write], replies: [Reply]) -> List<Text> {
  var lines: List<Text> = [@show.summary()]
  for at, write in writes {
    status = replies[at].status()
    lines.push("{write} {status}")
    if write == :revive and status == 201 {
      lines.push(Show { staff: @show.staff, id: added(replies[at]) }.summary())
    }
  }

  lines.sorted()
}

test "two writes to one production end as if one had come after the other" {
  set_time_limit(5m)
  first = each(Write.all)
  with_server(() => {
    staff = hire_with_singers()
    for second in Write.all[Int(first)..] {
      in_turn = [[first, second], [second, first]].map(writes => {
        staged = stage_for(staff, writes)
        staged.outcome(writes, writes.map(write => staged.send(write)))
      })

      writes = [first, second]
      staged = stage_for(staff, writes)
      replies = tasks.map_index(2, at => staged.send(writes[at]))
      expect in_turn.has(staged.outcome(writes, replies))
    }
  })
}

test "a singer who's deleted while they're being cast is either cast or gone" {
  with_server(() => {
    show = stage([900], scenes: two_acts)
    replies = simulate(only: [], () => tasks.map_index(2, i => {
      if i == 0 {
        show.put("/cast", cast_json([("Tosca", [1])]))
      } else {
        show.staff.delete("/singers/1")
      }
    }))

    expect (replies[0].status(), replies[1].status()) is (204, 409) | (422, 204)
  })
}

// ## Rules about the stored rows

fn expect_broken(rule: Str, statement: sql.Statement) {
  change_rows(statement) catch e {
    expect "{e}".contains(rule)
    return
  }

  panic("the write was allowed")
}

test "each of the row rules refuses a bad write" {
  with_row_rules(() => {
    show = stage([720], scenes: two_acts)
    _ = show.revive([("Tosca", [1])])
    expect_broken("garment_has_its_singers", "delete from casting")
    expect_broken(
      "piece_fits_its_singers",
      "update casting set measurements = jsonb_build_object('waist', 731)",
    )
    expect_broken(
      "revival_copies_each_garment_once",
      "insert into production (name, source_id) values ('Empty', 2)",
    )
    expect_broken("revived_loses_no_piece", "delete from piece where production_id = 1")
    expect_broken(
      "revived_gains_no_piece",
      "insert into piece values (1, 1, 2, 'spare', '[]', '[]')",
    )
  })
}

test "the row rules refuse a change of scene that puts one piece on two singers" {
  with_row_rules(() => {
    show = stage([700, 705], guards)
    show.move_second_guard_to("Act 2")
    show.cast(as_guards([1], [2]))
    expect_broken("piece_is_in_one_place", "update outfit set scene = 'Act 1'")
  })
}

// ## Generated requests

test "a chain of revivals and edits agrees with a plain model" (story: Story) {
  set_time_limit(5m)
  with_row_rules(() => stories.play(hire(:wardrobe), hire(:buyer, "bo"), story))
}

fn set_up_house(name: Str) -> Customer {
  show = stage(scenes: two_acts, staff_name: name)
  ids = [720, 900].map(size => add_singer(show.staff, waist(size), name))
  revival = show.revive([("Tosca", ids)])
  (role, coat) = (revival.add_role("Scarpia"), revival.add_garment(Design { name: "coat" }))
  outfit = revival.add_outfit(role, "Act 2", [coat])
  _ = revival.put("/outfits/{outfit}", outfit_json(role, "Act 1", [coat]))
  revival.redesign(Design { name: "coat", stock: [cut(700), cut(700)] }, coat)
  expect revival.delete("/outfits/{revival.add_outfit(role, "Act 3", [coat])}").status() == 204
  spoletta = revival.add_role("Spoleta")
  expect revival.put("/roles/{spoletta}", named("Spoletta")).status() == 204
  expect revival.delete("/roles/{spoletta}").status() == 204
  expect revival.delete("/orders/{revival.order(800)}").status() == 204

  revival.record(ids[1], cut(900), revival.get("/garments").int_at("items.0.id"))

  // The search replays this once the set-up is done, so the scene has to be there again.
  revival.rename("Act 2", "Act 3")
  _ = revival.add_outfit(role, "Act 2", [coat])

  // It replays this too, so it has to name every role.
  revival.cast([("Tosca", [ids[1]]), ("Scarpia", ids)])
  Customer { people: [show.staff, hire(:buyer, "{name}'s buyer")] }
}

// Each search takes minutes, so all 128 seeds would take far too long.
type FewSeeds = u8 where it < 4

test "no sequence of requests gets a 500, or breaks a row rule" (seed: FewSeeds) {
  set_time_limit(20m)
  for_admins = ["POST /accounts", "POST /accounts/:id/token", "DELETE /accounts/:id/token"]
  request_search.run(with_row_rules, seed, set_up_house, except: for_admins, requests: 100)
}
