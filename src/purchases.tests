// The buyer's list.
import server/scenarios { anonymous }
import ./staging {
  Design, add_fabric, add_show, admin, cut, hire, stage, tunic, two_acts, with_server,
}

with staging

test "the buyer gets the fabric for every new piece, and for nothing else" {
  with_server(() => {
    (show, buyer) = (stage([800, 800, 900, 750], scenes: two_acts), hire(:buyer, "bo"))
    (wool, lace) = (add_fabric(buyer, "wool", "Leeds"), add_fabric(buyer, "lace", "Calais"))
    cloak = show.add_garment(Design { name: "cloak", fabrics: [(1, 150), (wool, 400)] })
    coat = show.add_garment(Design { name: "coat", fabrics: [(lace, 90)] })
    _ = show.add_outfit(1, "Act 3", [cloak])
    _ = show.add_outfit(show.add_role("Scarpia"), "Act 2", [coat])
    _ = show.add_garment(Design { name: "unworn", fabrics: [(lace, 500)] })
    expect buyer.get(show.path("/purchases")).body
      == `{"to_sew":[],"fabrics":[],"uncast_roles":2,"is_out_of_date":false}`

    // The first two share a new tunic and a new cloak, the third has her own, and the coat is
    // altered.
    list = buyer.get(show.revive([("Tosca", [1, 2, 3]), ("Scarpia", [4])]).path("/purchases"))
    expect list.int_at("uncast_roles") == 0
    expect list.json_at("to_sew")
      == `[{"garment_id":5,"garment":"tunic","pieces":2},{"garment_id":6,"garment":"cloak","pieces":2}]`
    expect list.json_at("fabrics")
      == `[{"fabric_id":1,"fabric":"silk","length_cm":1900,"used_cm":0,"ordered_cm":0,"to_order_cm":1900,`
        + `"supplier":{"id":1,"name":"Lyon","contact":"by post"}},`
        + `{"fabric_id":2,"fabric":"wool","length_cm":800,"used_cm":0,"ordered_cm":0,"to_order_cm":800,`
        + `"supplier":{"id":2,"name":"Leeds","contact":"by post"}}]`
    expect buyer.get("/productions/99/purchases").status() == 404
    expect anonymous().get(show.path("/purchases")).status() == 401
  })
}

test "a remake of a garment with no fabrics gives the buyer nothing to order" {
  with_server(() => {
    show = stage([900], design: Design { ..tunic, fabrics: [] })
    buying = show.seen_by(hire(:buyer, "bo"))
    show.cast([("Tosca", [1])])
    list = buying.get("/purchases")
    expect list.json_at("to_sew") == `[{"garment_id":1,"garment":"tunic","pieces":1}]`
    expect list.json_at("fabrics") == "[]"

    show.record(1, cut(900))
    emptied = buying.get("/purchases")
    expect emptied.json_at("to_sew") == "[]" and emptied.json_at("fabrics") == "[]"
  })
}

test "the buyer is asked for what isn't yet ordered, and shown an order that nothing needs" {
  with_server(() => {
    wool = add_fabric(admin(), "wool")
    silk = 2
    show = stage([820], scenes: two_acts, design: Design { ..tunic, fabrics: [(silk, 800)] })
    show.cast([("Tosca", [1])])
    _ = add_show(show.staff, "Aida").order(50, silk)
    expect show.figures() == "800 0 0 800"
    _ = show.order(600, silk)
    expect show.figures() == "800 0 600 200"
    _ = show.order(400, silk)
    expect show.figures() == "800 0 1000 0"

    for _ in 0..3 { _ = show.order(1_000_000_000, wool) }
    expect show.figures() == "0 0 3000000000 0, 800 0 1000 0"
  })
}
