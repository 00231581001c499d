// These drive the whole server with generated requests. Tests of one subject are beside its module,
// or in privacy.tests and races.tests, and the helpers that they share are in staging.tests.
import server/access_test { Customer }
import server/request_search
import ./helpers { waist }
import ./staging {
  Design, add_singer, cut, hire, named, outfit_json, stage, two_acts, with_row_rules,
}
import ./stories { Story }

with staging

test "a chain of revivals and edits agrees with a plain model" (story: Story) {
  set_time_limit(5m)
  with_row_rules(() => stories.play(hire(:wardrobe), hire(:buyer, "bo"), story))
}

fn set_up_house(name: Str) -> Customer {
  show = stage(scenes: two_acts, staff_name: name)
  ids = [720, 900].map(size => add_singer(show.staff, waist(size), name))
  revival = show.revive([("Tosca", ids)])
  (role, coat) = (revival.add_role("Scarpia"), revival.add_garment(Design { name: "coat" }))
  outfit = revival.add_outfit(role, "Act 2", [coat])
  _ = revival.put("/outfits/{outfit}", outfit_json(role, "Act 1", [coat]))
  revival.redesign(Design { name: "coat", stock: [cut(700), cut(700)] }, coat)
  expect revival.delete("/outfits/{revival.add_outfit(role, "Act 3", [coat])}").status() == 204
  spoletta = revival.add_role("Spoleta")
  expect revival.put("/roles/{spoletta}", named("Spoletta")).status() == 204
  expect revival.delete("/roles/{spoletta}").status() == 204
  expect revival.delete("/orders/{revival.order(800)}").status() == 204

  revival.record(ids[1], cut(900), revival.get("/garments").int_at("items.0.id"))

  // The search replays this once the set-up is done, so the scene has to be there again.
  revival.rename("Act 2", "Act 3")
  _ = revival.add_outfit(role, "Act 2", [coat])

  // It replays this too, so it has to name every role.
  revival.cast([("Tosca", [ids[1]]), ("Scarpia", ids)])
  Customer { people: [show.staff, hire(:buyer, "{name}'s buyer")] }
}

// Each search takes minutes, so all 128 seeds would take far too long.
type FewSeeds = u8 where it < 4

test "no sequence of requests gets a 500, or breaks a row rule" (seed: FewSeeds) {
  set_time_limit(20m)
  for_admins = ["POST /accounts", "POST /accounts/:id/token", "DELETE /accounts/:id/token"]
  request_search.run(with_row_rules, seed, set_up_house, except: for_admins, requests: 100)
}
