// Casting a production, and the measurements that a cast keeps.
import ./fits { Measurements }
import ./helpers { waist }
import ./staging {
  add_show, add_singer, as_guards, cast_json, cut, guards, hire, measure, stage, two_acts,
  with_server,
}

with staging

test "a cast has to fill every role, with singers who exist" {
  with_server(() => {
    show = add_show(hire(:wardrobe))
    _ = (show.add_role("Tosca"), show.add_role("Scarpia"))
    (maria, tito) = (add_singer(show.staff, waist(700)), add_singer(show.staff, waist(900)))
    expect show.get("/cast").json_at("cast") == `{"Tosca":[],"Scarpia":[]}`
    whole = cast_json([("Tosca", [maria]), ("Scarpia", [tito, maria])])
    expect show.put("/cast", whole).status() == 204

    uncast = show.put("/cast", cast_json([("Tosca", [maria])]))
    expect uncast.status() == 422 and uncast.text_at("field") == "cast.Scarpia"
    expect show.put("/cast", whole.replace("Scarpia", "Aida")).text_at("code") == "unknown_role"
    expect show.put("/cast", cast_json([("Tosca", [maria]), ("Scarpia", [99])])).status() == 422
    expect show.put("/cast", cast_json([("Tosca", [maria]), ("Scarpia", [])])).status() == 400
    expect show.get("/cast").json_at("cast") == `{"Tosca":[1],"Scarpia":[1,2]}`
    expect show.staff.delete("/singers/{tito}").status() == 409
  })
}

test "a singer who hasn't been measured for a garment can't be cast" {
  with_server(() => {
    show = stage(scenes: two_acts)
    id = add_singer(show.staff, Map.of_pairs([(:chest, 900)]))
    refused = show.put("/cast", cast_json([("Tosca", [id])]))
    expect refused.status() == 422
    expect refused.text_at("error") == "singer {id} was cast with no waist measurement"
    expect show.get("/cast").json_at("cast") == `{"Tosca":[]}`
  })
}

// ## Singers who have been measured again

test "new measurements count only once the singer is cast again" {
  with_server(() => {
    show = stage([720], scenes: two_acts)
    show.cast([("Tosca", [1])])
    measure(show.staff, 1, waist(740))
    _ = show.add_outfit(1, "Act 3", [1])
    expect show.pieces() == ["alter 720 [1]"]
    show.cast([("Tosca", [1])])
    expect show.pieces() == ["alter 740 [1]"]
  })
}

test "a corrected singer is listed once, until the cast is sent back" {
  with_server(() => {
    (show, buyer) = (stage([700], guards), hire(:buyer, "bo"))
    show.cast(as_guards([1], [1]))
    measure(show.staff, 1, waist(900))
    expect show.warnings(buyer) == "[1] true"
    expect show.pieces() == ["keep 700 [1]"] and show.figures() == ""

    list = buyer.get(show.path("/purchases")).body
    measure(show.staff, 1, waist(701))
    expect buyer.get(show.path("/purchases")).body == list

    measure(show.staff, 1, waist(900))
    expect show.put("/cast", show.get("/cast").body).status() == 204
    expect show.warnings(buyer) == "[] false"
    expect show.pieces() == ["spare 700 []", "remake 900 [1]"] and show.figures() == "800 0 0 800"
  })
}

test "the workroom's list stays as it was for a remeasured singer, and can still be recorded" {
  with_server(() => {
    (show, buyer) = (stage([900]), hire(:buyer, "bo"))
    show.cast([("Tosca", [1])])
    work = show.get("/work").body
    measure(show.staff, 1, waist(700))
    expect show.get("/work").body == work
    show.record(1, cut(900))
    expect show.warnings(buyer) == "[1] true"

    show.cast([("Tosca", [1])])
    expect show.pieces() == ["keep 700 [1]", "spare 900 [] sewn"]
    expect show.figures() == "0 800 0 800"
  })
}

test "a singer is remeasured only while a measurement that was kept differs, or is gone" {
  with_server(() => {
    (show, buyer) = (stage([700, 700], guards), hire(:buyer, "bo"))
    show.cast(as_guards([1], [1]))
    corrections: List<(Int, Measurements, Text)> = [
      (1, waist(700), "[] false"),
      (1, Map.of_pairs([(:hips, 950), (:waist, 700)]), "[] false"),
      (1, waist(900), "[1] true"),
      (1, waist(700), "[] false"),
      (2, waist(900), "[] false"),
      (1, Map.of_pairs([(:hips, 700)]), "[1] true"),
      (1, Measurements(), "[1] true"),
    ]

    for (id, measurements, warnings) in corrections {
      measure(show.staff, id, measurements, name: "Renata")
      expect show.warnings(buyer) == warnings
    }
  })
}

test "a revived production still lists its remeasured singers, and its revival doesn't" {
  with_server(() => {
    (show, buyer) = (stage([700, 700, 700], guards), hire(:buyer, "bo"))
    show.cast(as_guards([3], [2, 1]))
    for id in [3, 1] { measure(show.staff, id, waist(740)) }
    revival = show.revive(as_guards([3], [1]))
    expect show.warnings(buyer) == "[1,3] true" and revival.warnings(buyer) == "[] false"
  })
}

test "a cast's remeasured field is ignored whatever it holds, and no other field is" {
  with_server(() => {
    (show, buyer) = (stage([700], guards), hire(:buyer, "bo"))
    start = `{"cast":{"Guard 1":[1],"Guard 2":[1]},`
    for value in ["[1,99]", "null", `"anyone"`] {
      expect show.put("/cast", start + `"remeasured":` + value + "}").status() == 204
      expect show.warnings(buyer) == "[] false"
    }

    expect show.put("/cast", start + `"measured":[]}`).status() == 400
  })
}
