// The workroom's list, and recording what's been sewn.
import json
import ./fits { Fit }
import ./helpers { skirt, waist }
import ./staging {
  Design, add_show, altered, cut, hire, measure, stage, tunic, two_acts, with_server,
}

with staging

test "the workroom's list has just the pieces to alter or remake, a page at a time" {
  with_server(() => {
    show = stage([700, 820, 740], scenes: two_acts)
    _ = show.add_garment(Design { name: "unworn" })
    cloak = show.add_garment(Design { name: "cloak" })
    _ = show.add_outfit(show.add_role("Scarpia"), "Act 2", [cloak])
    show.cast([("Tosca", [1, 2]), ("Scarpia", [3])])

    (first, garments) = (show.get("/work?limit=1"), show.get("/garments"))
    expect first.json_at("items")
      == `[{"id":1,"name":"tunic","pieces":[` + garments.json_at("items.0.pieces.1") + "]}]"
    expect show.get("/work?after={first.text_at("next")}").json_at("items")
      == `[{"id":3,"name":"cloak","pieces":` + garments.json_at("items.2.pieces") + "}]"
    expect hire(:buyer, "bo").get(show.path("/work")).status() == 403

    show.cast([("Tosca", [1]), ("Scarpia", [1])])
    expect show.get("/work").json_at("items") == "[]"
  })
}

// ## Recording a piece

test "a remake that's recorded joins the stock, and its fabric is used once" {
  with_server(() => {
    show = stage([820])
    show.cast([("Tosca", [1])])
    work = show.get("/work")
    expect work.int_at("items.size") == 1 and work.int_at("items.0.pieces.size") == 1
    expect work.int_at("items.0.pieces.0.number") == 2 and show.figures() == "800 0 0 800"
    _ = show.seen_by(hire(:buyer, "bo")).order(800)
    expect show.figures() == "800 0 800 0"

    show.record(1, cut(820))
    expect show.pieces() == ["spare 700 []", "keep 820 [1] sewn"]
    expect show.get("/garments/1").json_at("stock")
      == json.encode([cut(700), skirt(820, 780, 880, ease: 10)])
    expect show.get("/work").json_at("items") == "[]"
    expect show.get("/purchases").json_at("to_sew") == "[]" and show.figures() == "0 800 800 0"

    before = show.everything()
    show.record(1, cut(820))
    expect show.everything() == before
  })
}

test "a piece that the plan doesn't have can't be recorded, and nor can a buyer record one" {
  with_server(() => {
    show = stage([820, 830])
    show.cast([("Tosca", [1])])
    measure(show.staff, 1, waist(830))
    show.cast([("Tosca", [1])])
    before = show.everything()
    for (singer, fit) in [(1, cut(820)), (2, cut(830)), (99, cut(830)), (1, cut(700)), (1, Fit())] {
      refused = show.try_to_record(singer, fit)
      expect refused.status() == 409 and refused.text_at("code") == "plan_changed"
    }

    buying = show.seen_by(hire(:buyer, "bo"))
    expect buying.try_to_record(1, cut(830)).status() == 403 and buying.get("/work").status() == 403
    expect show.try_to_record(1, cut(830), garment: 99).status() == 404
    expect add_show(show.staff, "Aida").try_to_record(1, cut(830)).status() == 404
    expect show.everything() == before

    _ = (buying.order(600), buying.order(400))
    expect show.figures() == "800 0 1000 0"
  })
}

test "sewing can be recorded once a production is revived, and that leaves the revival alone" {
  with_server(() => {
    show = stage([820, 740])
    show.cast([("Tosca", [1])])
    revival = show.revive([("Tosca", [1])])
    expect revival.pieces() == ["spare 700 []", "keep 820 [1]"] and revival.figures() == ""

    before = revival.everything()
    _ = show.order(800)
    show.record(1, cut(820))
    revival.record(1, cut(820), garment: 2)
    expect show.figures() == "0 800 800 0" and revival.everything() == before

    revival.cast([("Tosca", [2])])
    revival.record(2, altered(740), garment: 2)
    refused = revival.delete()
    expect refused.status() == 409 and refused.text_at("code") == "has_sewing"
  })
}

test "whatever fails, recording leaves the amount to order alone, and can be sent again" {
  set_time_limit(5m)
  with_server(() => {
    show = stage([820])
    show.cast([("Tosca", [1])])
    _ = simulate(() => show.try_to_record(1, cut(820)))
    expect show.figures() is "800 0 0 800" | "0 800 0 800"
    show.record(1, cut(820))
    expect show.pieces() == ["spare 700 []", "keep 820 [1] sewn"]
    expect show.figures() == "0 800 0 800"
  })
}

// ## Recording an alteration by its number

test "an alteration isn't recorded against a piece that its singer has been given since" {
  with_server(() => {
    show = stage([720, 700], design: Design { ..tunic, stock: [altered(700), altered(750)] })
    show.cast([("Tosca", [1])])
    expect show.pieces() == ["alter 720 [1]", "spare 750 []"]
    show.cast([("Tosca", [1, 2])])
    expect show.pieces() == ["keep 700 [2]", "alter 720 [1]"]

    before = show.everything()
    refused = show.try_to_record(1, altered(720), number: 1)
    expect refused.status() == 409 and refused.text_at("code") == "plan_changed"
    expect show.everything() == before

    show.redesign(Design { ..tunic, stock: [altered(720), altered(750)] })
    expect show.pieces() == ["keep 720 [1]", "alter 700 [2]"]
    expect show.try_to_record(2, altered(700), number: 2).status() == 204
    expect show.pieces() == ["keep 720 [1]", "keep 700 [2] sewn"]

    after = show.everything()
    expect show.try_to_record(2, altered(700), number: 2).status() == 204
    expect show.everything() == after
  })
}

test "a null number counts as none, and a wrong one is refused even once the piece is kept" {
  with_server(() => {
    show = stage([720])
    show.cast([("Tosca", [1])])
    body = `{"singer_id":1,"altered_number":null,"fit":` + json.encode(altered(720)) + "}"
    expect show.post("/garments/1/sewn", body).status() == 204
    expect show.pieces() == ["keep 720 [1] sewn"]

    before = show.everything()
    refused = show.try_to_record(1, altered(720), number: 2)
    expect refused.status() == 409 and refused.text_at("code") == "plan_changed"
    expect show.everything() == before
    expect show.try_to_record(1, altered(720), number: 1).status() == 204
    expect show.everything() == before
  })
}

test "a remake can't be recorded as an alteration, and no piece has a number below 1" {
  with_server(() => {
    show = stage([900])
    show.cast([("Tosca", [1])])
    before = show.everything()
    for number in [1, 2, 101, Int.max_value()] {
      refused = show.try_to_record(1, cut(900), number: number)
      expect refused.status() == 409 and refused.text_at("code") == "plan_changed"
    }

    for number in [0, -1] {
      expect show.try_to_record(1, cut(900), number: number).status() == 400
    }

    expect show.everything() == before

    show.record(1, cut(900))
    expect show.figures() == "0 800 0 800"
  })
}
