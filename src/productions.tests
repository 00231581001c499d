// Productions and their roles.
import ./staging { add_show, hire, named, with_server }

with staging

test "the buyer can list productions, but not open or change one" {
  with_server(() => {
    (show, buyer) = (add_show(hire(:wardrobe)), hire(:buyer, "bo"))
    expect show.put("", named("Tosca 1964")).status() == 204
    expect buyer.get("/productions").text_at("items.0.name") == "Tosca 1964"
    expect buyer.get(show.path("/roles")).status() == 403
    expect buyer.delete(show.path()).status() == 403
    expect show.delete().status() == 204 and show.get("/roles").status() == 404
  })
}

test "a role belongs to one production, where its name is its own" {
  with_server(() => {
    staff = hire(:wardrobe)
    (show, other) = (add_show(staff), add_show(staff, "Aida"))
    (tosca, scarpia) = (show.add_role("Tosca"), show.add_role("Scarpai"))
    expect show.post("/roles", named("Tosca")).status() == 409
    expect show.put("/roles/{scarpia}", named("Tosca")).status() == 409
    expect show.put("/roles/{scarpia}", named("Scarpia")).status() == 204
    expect other.delete("/roles/{tosca}").status() == 404
    expect show.delete("/roles/{tosca}").status() == 204
    expect show.get("/roles").int_at("items.size") == 1
    expect show.get("/roles").text_at("items.0.name") == "Scarpia"
    expect other.get("/roles").int_at("items.size") == 0
  })
}
