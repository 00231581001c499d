// Fabrics and their suppliers.
import ./staging { added, fabric_json, hire, with_server }

with staging

test "a fabric can move to another supplier, but not to one that doesn't exist" {
  with_server(() => {
    buyer = hire(:buyer)
    (lyon, como) = (staging.add_supplier(buyer, "Lyon"), staging.add_supplier(buyer, "Como"))
    silk = added(buyer.post("/fabrics", fabric_json("silk", lyon)))
    expect buyer.put("/fabrics/{silk}", fabric_json("silk", como)).status() == 204
    expect buyer.put("/fabrics/{silk}", fabric_json("silk", 99)).status() == 422
    expect buyer.post("/fabrics", fabric_json("wool", 99)).status() == 422
    expect buyer.get("/fabrics").json_at("items") == `[{"id":1,"name":"silk","supplier_id":2}]`
  })
}

test "a supplier's details can be changed" {
  with_server(() => {
    buyer = hire(:buyer)
    lyon = staging.add_supplier(buyer, "Lyon")
    expect buyer.put("/suppliers/{lyon}", `{"name":"Lyon","contact":"by phone"}`).status() == 204
    expect buyer.put("/suppliers/{lyon}", `{"name":" ","contact":""}`).status() == 400
    expect buyer.put("/suppliers/99", `{"name":"Como","contact":""}`).status() == 404
    expect buyer.get("/suppliers").text_at("items.0.contact") == "by phone"
  })
}
