// Singers and their measurements.
import ./helpers { waist }
import ./staging { hire, measure, with_server }

with staging

test "wardrobe staff measure singers, and the buyer can't look" {
  with_server(() => {
    (staff, buyer) = (hire(:wardrobe), hire(:buyer, "bo"))
    maria = staging.add_singer(staff, waist(700))
    measure(staff, maria, waist(710))
    expect staff.get("/singers/{maria}").json_at("measurements") == `{"waist":710}`
    expect staff.get("/singers").int_at("items.0.measurements.waist") == 710
    expect buyer.get("/singers").status() == 403 and buyer.get("/singers/{maria}").status() == 403
    expect staff.delete("/singers/{maria}").status() == 204
    expect staff.get("/singers/{maria}").status() == 404
  })
}

test "measurements have to be known, given once and in range" {
  with_server(() => {
    staff = hire(:wardrobe)
    for bad in [`"waist":0`, `"waist":5001`, `"waist":70.5`, `"wasit":700`, `"waist":7,"waist":8`] {
      expect staff.post("/singers", `{"name":"Maria","measurements":{` + bad + "}}").status() == 400
    }
  })
}
