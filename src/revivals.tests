// Copying a production for a new cast.
import server/test_db
import ./staging { Design, cast_json, cut, outfit_json, stage, tunic, two_acts, with_server }

with staging

test "a garment worn in several scenes is copied and replaced once" {
  with_server(() => {
    show = stage([900], scenes: two_acts)
    _ = show.add_outfit(1, "Act 3", [1, show.add_garment(Design { name: "cloak" })])
    before = show.contents()
    revival = show.revive([("Tosca", [1])])

    garments = revival.get("/garments")
    expect garments.int_at("items.size") == 2 and garments.int_at("items.0.source_id") == 1
    expect garments.json_at("items.0.fabrics") == `[{"fabric_id":1,"length_cm":800}]`
    expect revival.pieces() == ["spare 700 []", "remake 900 [1]"]
    expect revival.get("/roles").json_at("items") == `[{"id":2,"name":"Tosca"}]`
    expect revival.get("/outfits").json_at("items")
      == `[{"id":4,"role_id":2,"scene":"Act 1","garment_ids":[3]},`
        + `{"id":5,"role_id":2,"scene":"Act 2","garment_ids":[3]},`
        + `{"id":6,"role_id":2,"scene":"Act 3","garment_ids":[3,4]}]`
    expect show.contents() == before
  })
}

test "two singers of a role share a garment only if they need the same alteration" {
  with_server(() => {
    show = stage([720, 740, 720], scenes: two_acts)
    expect show.revive([("Tosca", [1, 2, 3])]).pieces() == ["alter 720 [1, 3]", "remake 740 [2]"]
  })
}

test "each revival starts from the pieces as the last one left them" {
  with_server(() => {
    show = stage([760, 900, 761, 660], scenes: two_acts)
    first = show.revive([("Tosca", [1, 2])])
    expect first.pieces() == ["alter 760 [1]", "remake 900 [2]"]

    // The tunic has been let out as far as it goes, and that hasn't moved its limit.
    second = first.revive([("Tosca", [2, 3])])
    expect second.pieces() == ["spare 760 []", "keep 900 [2]", "remake 761 [3]"]
    expect second.revive([("Tosca", [4])]).pieces()
      == ["alter 660 [4]", "spare 900 []", "spare 761 []"]
  })
}

test "a revived production is fixed, until its revival is deleted" {
  with_server(() => {
    show = stage([720], scenes: two_acts)
    cast: staging.Cast = [("Tosca", [1])]
    revival = show.revive(cast)
    for refused in [
      show.try_to_revive(cast),
      show.put("/cast", cast_json(cast)),
      show.post("/outfits", outfit_json(1, "Act 3", [])),
      show.delete("/garments/1"),
      show.delete(),
    ] {
      expect refused.status() == 409 and refused.text_at("code") == "revived"
    }

    expect revival.delete().status() == 204
    expect show.revive(cast).pieces() == ["alter 720 [1]"]
  })
}

test "a remake that's recorded in a revived production can't be taken out of its stock" {
  with_server(() => {
    show = stage([900])
    show.cast([("Tosca", [1])])
    _ = show.revive([("Tosca", [1])])
    show.record(1, cut(900))
    before = show.everything()
    refused = show.try_to_redesign(Design { ..tunic, stock: [cut(700)] })
    expect refused.status() == 409 and refused.text_at("code") == "revived"
    expect show.everything() == before and show.figures() == "0 800 0 800"
  })
}

test "a revival that's refused leaves nothing behind" {
  with_server(() => {
    show = stage(scenes: two_acts)
    expect show.try_to_revive([("Tosca", [99])]).status() == 422
    expect show.staff.get("/productions").int_at("items.size") == 1
    expect test_db.rows("select id from garment").size == 1
  })
}

test "whatever fails, a revival that's sent again is made once and in full" {
  set_time_limit(5m)
  with_server(() => {
    tosca = stage([900], scenes: two_acts)
    show = tosca.seen_by(tosca.staff.with_header("idempotency-key", "k"))
    _ = simulate(() => show.try_to_revive([("Tosca", [1])]))
    expect show.revive([("Tosca", [1])]).pieces() == ["spare 700 []", "remake 900 [1]"]
    expect show.staff.get("/productions").int_at("items.size") == 2
  })
}
