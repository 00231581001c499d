// Outfits, and renaming their scenes.
import ./helpers { waist }
import ./staging {
  Design, Show, add_show, altered, as_guards, cut, guards, hire, measure, outfit_json, stage, tunic,
  with_server,
}

with staging

test "outfits link a role to garments, which several may share" {
  with_server(() => {
    show = add_show(hire(:wardrobe))
    tosca = show.add_role("Tosca")
    dress = show.add_garment(Design { name: "dress" })
    cloak = show.add_garment(Design { name: "cloak" })
    (first, second) =
      (show.add_outfit(tosca, "Act 1", [dress]), show.add_outfit(tosca, "Act 2", [dress]))
    expect show.put("/outfits/{second}", outfit_json(tosca, "Act 3", [cloak, dress])).status()
      == 204
    expect show.delete("/outfits/{first}").status() == 204
    expect show.get("/outfits").json_at("items")
      == `[{"id":2,"role_id":1,"scene":"Act 3","garment_ids":[1,2]}]`

    expect show.delete("/garments/{dress}").status() == 204
    expect show.get("/outfits").json_at("items.0.garment_ids") == "[{cloak}]"
  })
}

test "an outfit can't reach into another production" {
  with_server(() => {
    staff = hire(:wardrobe)
    (show, other) = (add_show(staff), add_show(staff, "Aida"))
    (tosca, aida) = (show.add_role("Tosca"), other.add_role("Aida"))
    robe = other.add_garment(Design { name: "robe" })
    expect show.post("/outfits", outfit_json(tosca, "Act 1", [robe])).status() == 422
    expect show.post("/outfits", outfit_json(aida, "Act 1", [])).status() == 422
    outfit = other.add_outfit(aida, "Act 1", [robe])
    expect show.put("/outfits/{outfit}", outfit_json(tosca, "Act 1", [])).status() == 404
  })
}

// ## Renaming a scene

// Returns all that's shown of the production, as it would be with only the spelling changed.
fn Show.respelled(self) -> List<Text> { @everything().map(body => body.replace("Atc 1", "Act 1")) }

test "a scene is renamed in all of its outfits, and nothing else changes" {
  with_server(() => {
    show = stage([700, 705], guards, ["Atc 1"])
    show.cast(as_guards([1], [2]))
    wanted = show.respelled()
    show.rename("Atc 1", "Act 1")
    expect show.scenes() == ["Act 1", "Act 1"] and show.everything() == wanted
    expect show.pieces() == ["keep 700 [1]", "remake 705 [2]"] and show.figures() == "800 0 0 800"

    again = show.try_to_rename("Atc 1", "Act 1")
    expect again.status() == 422 and again.text_at("code") == "unknown_scene"
  })
}

test "renaming a scene leaves other scenes and other productions alone" {
  with_server(() => {
    show = stage(scenes: ["Atc 1"])
    for scene in ["Atc 1", "atc 1", "Act 2"] { _ = show.add_outfit(1, scene, []) }
    other = add_show(show.staff, "Aida")
    _ = other.add_outfit(other.add_role("Aida"), "Atc 1", [])
    show.rename("Atc 1", "Act 1")
    expect show.scenes() == ["Act 1", "Act 1", "atc 1", "Act 2"] and other.scenes() == ["Atc 1"]
    expect show.try_to_rename("Atc 1", "Act 1").status() == 422
  })
}

test "renaming a scene keeps a remake that a new plan would save" {
  is_name_in_use = each(false, true)
  with_server(() => {
    show = stage([720, 725], scenes: ["Atc 1"])
    if is_name_in_use { _ = show.add_outfit(1, "Act 1", [1]) }
    show.cast([("Tosca", [1, 2])])
    show.record(1, altered(720))
    wanted = show.respelled()
    show.rename("Atc 1", "Act 1")
    expect show.everything() == wanted
    expect show.pieces() == ["keep 720 [1] sewn", "remake 725 [2]"]
    expect show.get("/work").int_at("items.0.pieces.0.number") == 2
    expect show.figures() == "800 0 0 800"
  })
}

test "a singer who's remeasured still is once her scene is renamed" {
  with_server(() => {
    show = stage([700], scenes: ["Atc 1"])
    show.cast([("Tosca", [1])])
    measure(show.staff, 1, waist(900))
    show.rename("Atc 1", "Act 1")
    expect show.pieces() == ["keep 700 [1]"] and show.warnings(hire(:buyer, "bo")) == "[1] true"
  })
}

test "a rename that's refused, or is to the same name, changes nothing" {
  with_server(() => {
    show = stage([820])
    show.cast([("Tosca", [1])])
    before = show.everything()
    show.rename("Act 1", "Act 1")
    for unknown in ["Act 9", "Act 1 ", "Act %"] {
      refused = show.try_to_rename(unknown, unknown)
      expect refused.status() == 422 and refused.text_at("code") == "unknown_scene"
    }

    for bad in ["", " ", "é".repeat(201)] {
      expect show.try_to_rename("Act 1", bad).status() == 400
      expect show.try_to_rename(bad, "Act 1").status() == 400
    }

    for body in [`{"from":"Act 1"}`, `{"to":"Act 1"}`, `{"from":"Act 1","to":"a\u0000"}`] {
      expect show.post("/scenes/rename", body).status() == 400
    }

    buying = show.seen_by(hire(:buyer, "bo"))
    expect buying.try_to_rename("Act 1", "Act 2").status() == 403
    expect Show { staff: show.staff, id: 99 }.try_to_rename("Act 1", "Act 2").status() == 404
    expect show.everything() == before

    show.rename("Act 1", "é".repeat(200))
    expect show.scenes() == ["é".repeat(200)]
  })
}

test "a scene can be renamed in a revival, but not in its source" {
  with_server(() => {
    show = stage([700], scenes: ["Atc 1"])
    revival = show.revive([("Tosca", [1])])
    before = show.everything()
    refused = show.try_to_rename("Atc 1", "Act 1")
    expect refused.status() == 409 and refused.text_at("code") == "revived"
    revival.rename("Atc 1", "Act 1")
    expect revival.scenes() == ["Act 1"] and show.scenes() == ["Atc 1"]
    expect show.everything() == before
  })
}

// ## Joining two scenes

test "guards who share a tunic get one each when a rename puts them in one scene" {
  with_server(() => {
    (show, buyer) = (stage([700, 705], guards), hire(:buyer, "bo"))
    show.move_second_guard_to("Atc 1")
    show.cast(as_guards([1], [2]))
    measure(show.staff, 2, waist(900))
    expect show.pieces() == ["keep 700 [1, 2]"]
    show.rename("Atc 1", "Act 1")
    expect show.scenes() == ["Act 1", "Act 1"]
    expect show.pieces() == ["keep 700 [1]", "remake 705 [2]"] and show.figures() == "800 0 0 800"
    expect show.warnings(buyer) == "[2] true"
  })
}

test "joining two scenes plans only the garments that would be on stage twice" {
  with_server(() => {
    show = stage([720, 725, 900], ["Guard 1"], ["Atc 1"])
    cloak = show.add_garment(Design { name: "cloak", pattern: [] })
    _ = show.add_outfit(1, "Atc 1", [cloak])
    _ = show.add_outfit(show.add_role("Guard 2"), "Act 1", [1, cloak])
    show.cast(as_guards([1, 2], [3]))
    show.record(1, altered(720))

    // The third singer comes to be together with the others in both, but only shares the cloak.
    show.rename("Atc 1", "Act 1")
    expect show.pieces() == ["keep 720 [1] sewn", "remake 725 [2]", "remake 900 [3]"]
    expect show.shown_pieces(1).map(piece => piece.singer_ids) == [[1, 2], [3]]
  })
}

test "a rename whose new plan would be over a quota renames no outfit" {
  with_server(() => {
    design = Design { ..tunic, stock: [cut(700)] + List.filled(99, cut(2000)) }
    show = stage([700, 705], guards, design: design)
    show.move_second_guard_to("Atc 1")
    show.cast(as_guards([1], [2]))
    before = show.everything()
    refused = show.try_to_rename("Atc 1", "Act 1")
    expect refused.status() == 409 and refused.text_at("code") == "over_quota"
    expect show.everything() == before
  })
}

test "whatever fails, a scene is renamed with its new plan, or not at all" {
  set_time_limit(5m)
  with_server(() => {
    show = stage([700, 705], guards)
    show.move_second_guard_to("Atc 1")
    _ = show.add_outfit(2, "Atc 1", [])
    show.cast(as_guards([1], [2]))
    reply = simulate(() => show.try_to_rename("Atc 1", "Act 1"))

    is_renamed = reply.end is :status(204) or show.scenes() != ["Act 1", "Atc 1", "Atc 1"]
    if is_renamed {
      expect show.scenes() == ["Act 1", "Act 1", "Act 1"]
      expect show.pieces() == ["keep 700 [1]", "remake 705 [2]"]
    } else {
      expect show.pieces() == ["keep 700 [1, 2]"]
    }
  })
}
