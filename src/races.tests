// Requests that are sent at the same time.
import tasks
import server/db
import server/row
import server/scenarios { Reply, TestClient }
import server/test_db
import ./helpers { skirt, waist }
import ./staging {
  Cast, Design, Show, add_fabric, add_show, add_singer, added, altered, as_guards, cast_json, cut,
  guards, hire, measure, named, order_json, outfit_json, stage, tunic, two_acts, with_server,
}

with staging

test "of two revivals at once, only one gets the garments" {
  with_server(() => {
    show = stage([720, 740], scenes: two_acts)
    statuses = tasks.map_index(2, i => show.try_to_revive([("Tosca", [i + 1])]).status())
    expect statuses.sorted() == [201, 409]
  })
}

test "an outfit that's added while the cast changes is planned for the new cast" {
  with_server(() => {
    show = stage([900], scenes: two_acts)
    cloak = show.add_garment(Design { name: "cloak" })
    simulate(only: [], () => {
      _ = tasks.map_index(2, i => {
        if i == 0 { show.cast([("Tosca", [1])]) } else { _ = show.add_outfit(1, "Act 3", [cloak]) }
      })
    })

    expect show.pieces(1) == ["spare 700 []", "remake 900 [1]"]
  })
}

test "an outfit that's added during a revival is either copied or refused" {
  with_server(() => {
    show = stage([900], scenes: two_acts)
    replies = simulate(only: [], () => tasks.map_index(2, i => {
      if i == 0 {
        show.try_to_revive([("Tosca", [1])])
      } else {
        show.post("/outfits", outfit_json(1, "Act 3", [1]))
      }
    }))

    revival = Show { staff: show.staff, id: added(replies[0]) }
    outfits = revival.get("/outfits").int_at("items.size")
    expect (replies[1].status(), outfits) is (201, 3) | (409, 2)
    expect show.get("/outfits").int_at("items.size") == outfits
  })
}

test "a correction that's saved while the cast is being sent is either planned for or listed" {
  with_server(() => {
    (show, buyer) = (stage([700], guards), hire(:buyer, "bo"))
    simulate(only: [], () => {
      _ = tasks.map_index(2, i => {
        if i == 0 { show.cast(as_guards([1], [1])) } else { measure(show.staff, 1, waist(740)) }
      })
    })

    expect (show.pieces().join(", "), show.warnings(buyer)) is ("keep 700 [1]", "[1] true")
      | ("alter 740 [1]", "[] false")
  })
}

test "a singer who's deleted while they're being cast is either cast or gone" {
  with_server(() => {
    show = stage([900], scenes: two_acts)
    replies = simulate(only: [], () => tasks.map_index(2, i => {
      if i == 0 {
        show.put("/cast", cast_json([("Tosca", [1])]))
      } else {
        show.staff.delete("/singers/1")
      }
    }))

    expect (replies[0].status(), replies[1].status()) is (204, 409) | (422, 204)
  })
}

test "guards who are cast while a rename puts them in one scene get a tunic each" {
  with_server(() => {
    show = stage([700, 705], guards)
    show.move_second_guard_to("Atc 1")
    simulate(only: [], () => {
      _ = tasks.map_index(2, i => {
        if i == 0 { show.cast(as_guards([1], [2])) } else { show.rename("Atc 1", "Act 1") }
      })
    })

    expect show.pieces() == ["keep 700 [1]", "remake 705 [2]"]
  })
}

test "a piece that's recorded twice at once, beside another, uses its fabric once" {
  with_server(() => {
    show = stage([820, 900, 1000])
    show.cast([("Tosca", [1, 2, 3])])
    simulate(only: [], () => {
      _ = tasks.map_index(3, i => if i == 0 {
        show.record(2, cut(900))
      } else {
        show.record(3, cut(1000))
      })
    })

    expect show.pieces()[1..3].sorted() == ["keep 1000 [3] sewn", "keep 900 [2] sewn"]
    expect show.pieces()[3] == "remake 820 [1]" and show.figures() == "800 1600 0 2400"
  })
}

// ## Every pair of writes

// There's a case for each route that writes a production. All but `revive` succeed if they're sent
// in this order.
type Write =
  | rename
  | record_sewn
  | add_order
  | delete_order
  | cast
  | add_outfit
  | replace_outfit
  | rename_scene
  | add_garment
  | replace_garment
  | add_role
  | rename_role
  | delete_outfit
  | delete_garment
  | delete_role
  | revive
  | delete

// A cast production, in which Tosca wears a tunic and her double wears a cloak.
data Staged { show: Show, double: Int, tunic_id: Int, outfit: Int }

fn hire_with_singers() -> TestClient {
  staff = hire(:wardrobe)
  for size in [720, 900, 1000] { _ = add_singer(staff, waist(size)) }
  _ = add_fabric(staff, "silk")
  staff
}

fn stage_with_double(staff: TestClient) -> Staged {
  show = add_show(staff)
  (tosca, double) = (show.add_role("Tosca"), show.add_role("Double"))
  first = show.add_garment(tunic)
  cloak = show.add_garment(Design { name: "cloak", fabrics: [(1, 300)] })
  _ = show.add_outfit(tosca, "Act 1", [first])
  show.cast([("Tosca", [1]), ("Double", [2])])
  outfit = show.add_outfit(double, "Act 1", [cloak])
  Staged { show, double, tunic_id: first, outfit }
}

// An order would stop the production from being deleted, so it only has one if a write needs it.
fn stage_for(staff: TestClient, writes: [Write]) -> Staged {
  staged = stage_with_double(staff)
  if writes.has(:delete_order) { _ = staged.show.order(100) }
  staged
}

// Returns an id that no order has if there are none.
fn Show.oldest_order(self) -> Int {
  orders = @get("/orders")
  if orders.contains("fabric_id") { orders.int_at("items.0.id") } else { 0 }
}

// Any two of these touch the same garment or role, as far as they can.
fn Staged.send(self, write: Write) -> Reply {
  cast: Cast = [("Tosca", [3]), ("Double", [1, 2])]
  restocked = Design { ..tunic, fabrics: [(1, 500)], stock: [skirt(880, 850, 910)] }
  match write {
    :rename => @show.put("", named("Aida"))
    :record_sewn => @show.try_to_record(1, altered(720), @tunic_id)
    :add_order => @show.post("/orders", order_json(1, 500))
    :delete_order => @show.delete("/orders/{@show.oldest_order()}")
    :cast => @show.put("/cast", cast_json(cast))
    :add_outfit => @show.post("/outfits", outfit_json(@double, "Act 2", [@tunic_id]))
    :replace_outfit => @show.put("/outfits/{@outfit}", outfit_json(@double, "Act 1", [@tunic_id]))
    :rename_scene => @show.try_to_rename("Act 1", "Act 2")
    :add_garment => @show.post("/garments", Design { name: "coat" }.json())
    :replace_garment => @show.try_to_redesign(restocked, @tunic_id)
    :add_role => @show.post("/roles", named("Scarpia"))
    :rename_role => @show.put("/roles/{@double}", named("Cover"))
    :delete_outfit => @show.delete("/outfits/{@outfit}")
    :delete_garment => @show.delete("/garments/{@tunic_id}")
    :delete_role => @show.delete("/roles/{@double}")
    :revive => @show.try_to_revive(cast)
    :delete => @show.delete()
  }
}

// What's in a production, leaving out the ids of its rows.
fn Show.summary(self) -> Text {
  cast = @get("/cast")
  if cast.status() == 404 { return "deleted" }
  (garments, outfits) = (@get("/garments"), @get("/outfits"))
  pieces =
    List.filled_by(garments.int_at("items.size"), at => garments.json_at("items.{at}.pieces"))
  worn = List.filled_by(
    outfits.int_at("items.size"),
    at => outfits.int_at("items.{at}.garment_ids.size"),
  )
  "{cast.body} {pieces} {worn} {@scenes()} {@get("/purchases").json_at("fabrics")}"
}

// How each write was answered, and what's left of the production and of any revival.
fn Staged.outcome(self, writes: [Write], replies: [Reply]) -> List<Text> {
  var lines: List<Text> = [@show.summary()]
  for at, write in writes {
    status = replies[at].status()
    lines.push("{write} {status}")
    if write == :revive and status == 201 {
      lines.push(Show { staff: @show.staff, id: added(replies[at]) }.summary())
    }
  }

  lines.sorted()
}

test "two writes to one production end as if one had come after the other" {
  set_time_limit(5m)
  first = each(Write.all)
  with_server(() => {
    staff = hire_with_singers()
    for second in Write.all[Int(first)..] {
      in_turn = [[first, second], [second, first]].map(writes => {
        staged = stage_for(staff, writes)
        staged.outcome(writes, writes.map(write => staged.send(write)))
      })

      writes = [first, second]
      staged = stage_for(staff, writes)
      replies = tasks.map_index(2, at => staged.send(writes[at]))
      expect in_turn.has(staged.outcome(writes, replies))
    }
  })
}

// ## Work on different productions

// A transaction that's rolled back doesn't give back the ids that it took.
fn ids_taken() -> Int {
  with db.Pool = db.new_pool(), db.Db = test_db.of_scene() {
    row.required(db.one<Int>("select coalesce(sum(last_value), 0)::bigint from pg_sequences"))
  }
}

fn work_through_every_write(staff: TestClient) {
  staged = stage_with_double(staff)
  expect staged.send(:revive).status() == 201
  edited = stage_with_double(staff)
  for write in Write.all.filter(write => write != :revive) {
    expect edited.send(write).status() is 201 | 204
  }
}

// Work that's thrown away and done again may never get through, if there's a lot of it.
test "work on one production never makes work on another start over" {
  set_time_limit(5m)
  with_server(() => {
    staff = hire_with_singers()
    start = ids_taken()
    work_through_every_write(staff)
    alone = ids_taken() - start
    _ = tasks.map_index(3, _ => work_through_every_write(staff))
    expect ids_taken() - start == 4 * alone
  })
}
