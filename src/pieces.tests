// The plans that staff are shown. plans.tests tries the rules on far more stocks and singers.
import json
import ./helpers { skirt, waist }
import ./staging {
  Design, Show, as_guards, by_waist_and_chest, chorus, cut, gown, gown_for, guards, outfit_json,
  stage, tunic, two_acts, with_server,
}

with staging

test "casting plans each garment from its stock" {
  with_server(() => {
    show = stage([700, 760, 761], scenes: two_acts)
    expect show.pieces() == ["spare 700 []"]
    show.cast([("Tosca", [3])])
    expect show.pieces() == ["spare 700 []", "remake 761 [3]"]
    show.cast([("Tosca", [2])])
    expect show.pieces() == ["alter 760 [2]"]
    expect show.get("/garments").json_at("items.0.pieces.0.alterations")
      == `[{"measure":"waist","from":700,"to":760}]`
    show.cast([("Tosca", [1])])
    expect show.pieces() == ["keep 700 [1]"]
  })
}

test "a garment that two roles wear is planned for the singers of both" {
  with_server(() => {
    show = stage([720, 730], scenes: two_acts)
    _ = show.add_outfit(show.add_role("Double"), "Act 3", [1])
    show.cast([("Tosca", [1]), ("Double", [1])])
    expect show.pieces() == ["alter 720 [1]"]
    show.cast([("Tosca", [1]), ("Double", [2])])
    expect show.pieces() == ["alter 720 [1]", "remake 730 [2]"]
  })
}

test "the plan follows each change to a cast production" {
  with_server(() => {
    show = stage([720, 900], scenes: two_acts)
    double = show.add_role("Double")
    show.cast([("Tosca", [1]), ("Double", [2])])
    outfit = show.add_outfit(double, "Act 3", [1])
    expect show.pieces() == ["alter 720 [1]", "remake 900 [2]"]
    expect show.put("/outfits/{outfit}", outfit_json(double, "Act 3", [])).status() == 204
    expect show.pieces() == ["alter 720 [1]"]
    expect show.put("/outfits/{outfit}", outfit_json(double, "Act 3", [1])).status() == 204
    expect show.delete("/roles/1").status() == 204
    expect show.pieces() == ["spare 700 []", "remake 900 [2]"]

    show.redesign(Design { ..tunic, stock: [cut(700), skirt(880, 850, 910)] })
    expect show.pieces() == ["spare 700 []", "alter 900 [2]"]
    expect show.delete("/outfits/{outfit}").status() == 204
    expect show.pieces() == ["spare 700 []", "spare 880 []"]
  })
}

test "a piece that several singers could have altered goes to the first of them" {
  is_revival = each(false, true)
  with_server(() => {
    var show = stage(design: Design { ..gown, stock: [gown_for(700, 900), gown_for(770, 950)] })
    cast =
      show.engage(by_waist_and_chest([(750, 940), (720, 900), (725, 900), (750, 960), (770, 950)]))
    if is_revival { show = show.revive(cast) } else { show.cast(cast) }
    expect show.pieces() == ["alter 750 [1]", "keep 770 [5]", "remake 720 [2, 3]", "remake 750 [4]"]
    expect show.shown_pieces(0)[2..].map(piece => piece.fit)
      == [gown_for(720, 900), gown_for(750, 960)]
    expect show.figures() == "1600 0 0 1600"
  })
}

test "a piece in stock can cost more fabric than having none" {
  with_server(() => {
    show = stage([760, 770, 750], design: Design { ..tunic, stock: [] })
    show.cast([("Tosca", [1, 2, 3])])
    expect show.pieces() == ["remake 760 [1, 2, 3]"] and show.figures() == "800 0 0 800"
    show.redesign(Design { ..tunic, stock: [cut(700)] })
    expect show.pieces() == ["alter 760 [1]", "remake 770 [2]", "remake 750 [3]"]
    expect show.figures() == "1600 0 0 1600"
  })
}

test "the piece that's altered needn't be the closest in size" {
  with_server(() => {
    show = stage([745], design: Design { ..tunic, stock: [cut(700), cut(760)] })
    show.cast([("Tosca", [1])])
    expect show.pieces() == ["alter 745 [1]", "spare 760 []"]
  })
}

// ## Singers on stage together

test "two guards in one scene get a tunic each" {
  with_server(() => {
    show = stage([700, 705], guards)
    show.cast(as_guards([1], [2]))
    expect show.pieces() == ["keep 700 [1]", "remake 705 [2]"]
    expect show.get("/garments").json_at("items.0.pieces.1.fit")
      == json.encode(skirt(705, 665, 765, ease: 10))
    expect show.figures() == "800 0 0 800"

    show.move_second_guard_to("act 1")
    expect show.pieces() == ["keep 700 [1, 2]"] and show.figures() == ""
    show.move_second_guard_to("Act 1")
    expect show.pieces() == ["keep 700 [1]", "remake 705 [2]"] and show.figures() == "800 0 0 800"
  })
}

test "a guard who loses a tunic has another altered" {
  with_server(() => {
    design = Design { ..tunic, stock: [cut(700), skirt(740, 700, 800, ease: 10)] }
    show = stage([700, 705], guards, design: design)
    show.cast(as_guards([1], [2]))
    expect show.pieces() == ["keep 700 [1]", "alter 705 [2]"] and show.figures() == ""
    expect show.get("/garments").json_at("items.0.pieces.1.alterations")
      == `[{"measure":"waist","from":740,"to":705}]`
  })
}

test "a guard who fits two tunics leaves one to a guard who fits only that" {
  with_server(() => {
    design = Design { ..tunic, stock: [cut(700), skirt(715, 675, 775, ease: 10)] }
    show = stage([708, 700], guards, design: design)
    show.cast(as_guards([1], [2]))
    expect show.pieces() == ["keep 700 [2]", "keep 715 [1]"] and show.figures() == ""
  })
}

// Like Show.pieces, for a first garment that has no measures.
fn Show.works(self) -> List<Text> {
  @shown_pieces(0).map(piece => "{piece.work} {piece.singer_ids}")
}

test "each member of a chorus gets a cloak, and keeps it in a revival" {
  with_server(() => {
    cloak = Design { name: "cloak", pattern: [], fabrics: [(1, 300)] }
    show = stage(roles: chorus(24), design: cloak)
    cast = show.engage(List.filled_by(24, _ => [waist(700)]))
    show.cast(cast)
    expect show.works() == ["keep [1]"] + List.filled_by(23, at => "remake [{at + 2}]")
    expect show.figures() == "6900 0 0 6900"

    revival = show.revive(cast)
    expect revival.works() == List.filled_by(24, at => "keep [{at + 1}]")
    expect revival.figures() == ""
  })
}

test "singers of one role still share, unless they're also cast opposite each other" {
  with_server(() => {
    show = stage([700, 700, 700, 700], guards)
    show.cast(as_guards([1, 2], [3, 4]))
    expect show.pieces() == ["keep 700 [1, 2]", "remake 700 [3, 4]"]
    show.cast(as_guards([1], [1]))
    expect show.pieces() == ["keep 700 [1]"]
    show.cast(as_guards([1, 2], [1, 2]))
    expect show.pieces() == ["keep 700 [1]", "remake 700 [2]"]
  })
}

test "singers who never meet share a piece, though each meets a third" {
  with_server(() => {
    show = stage([700, 700, 700], guards)
    for role in [2, show.add_role("Guard 3")] { _ = show.add_outfit(role, "Act 2", [1]) }

    show.cast([("Guard 1", [1]), ("Guard 2", [2]), ("Guard 3", [3])])
    expect show.pieces() == ["keep 700 [1, 3]", "remake 700 [2]"]
      and show.figures() == "800 0 0 800"
  })
}
