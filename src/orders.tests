// Fabric that has been ordered for a production.
import server/scenarios { anonymous }
import ./access { Job }
import ./staging { add_show, hire, order_json, stage, two_acts, with_server }

with staging

test "any job keeps a production's orders, which stop it from being deleted" {
  with_server(() => {
    show = stage(scenes: two_acts)
    buying = show.seen_by(hire(each(Job.all), "bo"))
    for length_cm in [0, -1, 1_000_000_001] {
      expect buying.post("/orders", order_json(1, length_cm)).status() == 400
    }

    expect buying.post("/orders", order_json(99, 600)).status() == 422
    expect buying.staff.post("/productions/99/orders", order_json(1, 600)).status() == 404
    expect anonymous().post(show.path("/orders"), order_json(1, 600)).status() == 401

    ids = [1_000_000_000, 1].map(length_cm => buying.order(length_cm))
    expect buying.get("/orders").json_at("items")
      == `[{"id":1,"fabric_id":1,"length_cm":1000000000},{"id":2,"fabric_id":1,"length_cm":1}]`
    other = add_show(show.staff, "Aida")
    expect other.get("/orders").json_at("items") == "[]"
    expect other.delete("/orders/{ids[0]}").status() == 404

    for id in ids {
      refused = show.delete()
      expect refused.status() == 409 and refused.text_at("code") == "has_orders"
      expect buying.delete("/orders/{id}").status() == 204
    }

    expect show.delete().status() == 204
  })
}

test "a revival starts with no orders, and its source's can still be changed" {
  with_server(() => {
    show = stage([700], scenes: two_acts)
    first = show.order(600)
    revival = show.revive([("Tosca", [1])])
    _ = show.order(400)
    expect show.delete("/orders/{first}").status() == 204
    expect show.get("/orders").json_at("items") == `[{"id":2,"fabric_id":1,"length_cm":400}]`
    expect revival.get("/orders").json_at("items") == "[]"
  })
}
