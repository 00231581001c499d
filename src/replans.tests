// Planning a garment again when nothing has changed.
import json
import random { Rng }
import server/test_db
import ./fits { Fit }
import ./helpers { waist_and_chest }
import ./staging {
  Cast, Design, Show, altered, as_guards, by_waist, by_waist_and_chest, change_rows, chorus, cut,
  gown, gown_for, guards, measure, outfit_json, stage, tunic, with_row_rules, with_server,
}

with staging

data ShownDesign is json.Json { pattern: Fit, stock: List<Fit> }

// These plan garment 1 again, and change nothing that its plan depends on.
type Prod = cast | name | order_of_measures | outfit | solo_scene

fn Show.prod(self, how: Prod) {
  ShownDesign { pattern, stock } = json.decode<ShownDesign>(@get("/garments/1").body)
  reversed = Design {
    ..tunic,
    pattern: pattern.reversed(),
    stock: stock.map(fit => fit.reversed()),
  }

  reply = match how {
    :cast => @put("/cast", @get("/cast").body)
    :name => @try_to_redesign(Design { ..tunic, name: "coat", pattern })
    :order_of_measures => @try_to_redesign(reversed)
    :outfit => @put("/outfits/1", outfit_json(1, "Act 1", [1]))
    :solo_scene => @delete("/outfits/{@add_outfit(1, "Act 2", [1])}")
  }

  expect reply.status() == 204
}

// If this changed, every plan in an existing database would count as changed, and be made again.
test "a plan's fingerprint is the one that earlier versions saved" {
  with_server(() => {
    show = stage(roles: guards, design: gown)
    singers = by_waist_and_chest([(760, 960), (700, 900)]) + by_waist_and_chest([(750, 950)])
    show.cast(show.engage(singers))
    expect test_db.rows("select distinct planned_for from piece") == [["7844320135359348358"]]
  })
}

// ## A cast that is fully dressed

const loose = Design { ..tunic, pattern: cut(700, ease: 20) }

fn Show.record_all(self) {
  for piece in @shown_pieces(0) { @record(piece.singer_ids.first() else continue, piece.fit) }
}

test "a cast that's fully dressed gets no work, however its garment comes to be planned again" {
  with_server(() => {
    first_stock = [730, 720, 750, 750, 750, 750, 720].map(size => cut(size, ease: 20))
    show = stage(roles: chorus(7), design: Design { ..loose, stock: first_stock })
    show.cast(show.engage(by_waist([
      [730],
      [730, 720],
      [740, 710],
      [740, 710],
      [730, 720],
      [700],
      [750],
    ])))
    show.record_all()
    (dressed, stock) = (show.pieces(), show.shown_pieces(0).map(piece => piece.fit))
    expect show.get("/work").json_at("items") == "[]" and show.figures() == "0 1600 0 1600"

    for (path, body) in [
      ("/cast", show.get("/cast").body),
      ("/garments/1", Design { ..loose, name: "coat" }.json()),
      ("/garments/1", Design { ..loose, stock }.json()),
      ("/outfits/1", outfit_json(1, "Act 1", [1])),
    ] {
      expect show.put(path, body).status() == 204
      expect show.pieces() == dressed and show.figures() == "0 1600 0 1600"
    }

    _ = show.add_outfit(1, "Act 2", [1])
    expect show.pieces() == dressed
  })
}

test "a revival with the same tangled cast sews nothing, whether or not its source's was recorded" {
  is_recorded = each(false, true)
  with_server(() => {
    show = stage(roles: chorus(7), design: loose)
    cast = show.engage(by_waist([[750, 700], [720], [720], [720], [710], [730, 720], [750]]))
    show.cast(cast)
    if is_recorded { show.record_all() }
    revival = show.revive(cast)
    expect revival.get("/work").json_at("items") == "[]" and revival.figures() == ""
  })
}

// ## A stored plan that is better than a new one

// The second singer fits the first's gown once it's let out. The last two only share a remake if
// it's cut for her, so a new plan would make two.
fn stage_shared_remake() -> Show {
  show = stage(design: gown)
  show.cast(show.engage(by_waist_and_chest([(760, 960), (750, 950), (740, 960), (760, 940)])))
  show.record(1, show.shown_pieces(0)[0].fit)
  expect show.pieces() == ["keep 760 [1] sewn", "remake 750 [2, 3, 4]"]
  show
}

test "a singer isn't moved to a sewn piece that she fits, if that would add a remake" {
  (how, is_from_earlier_version) = (each(Prod.all), each(false, true))
  with_server(() => {
    show = stage_shared_remake()
    if is_from_earlier_version { change_rows("update piece set planned_for = null") }

    measure(show.staff, 4, Map.of_pairs([(:waist, 760), (:chest, 940), (:height, 1700)]))
    show.prod(how)
    expect show.pieces() == ["keep 760 [1] sewn", "remake 750 [2, 3, 4]"]
    expect show.figures() == "800 0 0 800"
  })
}

type SmallChange = measurement | pattern | stock | together

test "after a change, keeping a piece that fits comes first again, though the old plan would do" {
  change = each(SmallChange.all)
  with_server(() => {
    show = stage_shared_remake()
    sewn = show.shown_pieces(0)[0].fit
    match change {
      :measurement => {
        measure(show.staff, 4, waist_and_chest(759, 940))
        show.prod(:cast)
      }
      :pattern => show.redesign(Design { ..gown, pattern: gown_for(710, 900), stock: [sewn] })
      :stock => show.redesign(Design { ..gown, stock: [sewn, gown_for(2000, 2000)] })
      :together => {
        for role in guards { _ = show.add_outfit(show.add_role(role), "Act 2", [1]) }
        show.cast([("Tosca", [1, 2, 3, 4])] + as_guards([1], [3]))
      }
    }

    expect show.pieces()[0] == "keep 760 [1, 2] sewn" and show.figures() == "1600 0 0 1600"
  })
}

test "a plan that an earlier version gave to singers who are together isn't kept" {
  with_server(() => {
    show = stage([700, 705], guards)
    show.move_second_guard_to("Act 2")
    show.cast(as_guards([1], [2]))
    change_rows("update piece set planned_for = null")
    change_rows("update outfit set scene = 'Act 1'")
    show.cast(as_guards([1], [2]))
    expect show.pieces() == ["keep 700 [1]", "remake 705 [2]"]
  })
}

// ## Sending a cast twice

fn Show.cast_twice(self, cast: Cast) {
  @cast(cast)
  once = @everything()
  @cast(cast)
  expect @everything() == once
}

test "a cast that's sent again doesn't swap two singers' alterations" {
  with_server(() => {
    stock = [680, 700, 740].map(size => altered(size))
    show = stage(roles: chorus(3), design: Design { ..tunic, stock })
    show.cast(show.engage(by_waist([[760], [700], [740]])))
    show.record(1, altered(760))
    show.cast_twice(show.engage(by_waist([[720], [760], [760]])))
  })
}

test "a cast that's sent again doesn't change what the buyer is asked for" {
  with_server(() => {
    show = stage(design: gown)
    show.cast(show.engage(by_waist_and_chest([(770, 950)])))
    show.record(1, gown_for(770, 950))
    show.cast_twice(show.engage(by_waist_and_chest([
      (750, 950),
      (720, 900),
      (750, 945),
      (770, 950),
    ])))
    expect show.pieces()
      == ["alter 750 [2]", "keep 770 [5] sewn", "remake 720 [3]", "remake 750 [4]"]
    expect show.figures() == "1600 800 0 2400"
  })
}

// ## Drawn choruses

fn draw_fit(edit rng: Rng) -> Fit { gown_for(700 + 10 * rng.below(6), 900, ease: 20) }

// A chorus has 6 to 12 roles in one scene. Its pieces and its singers are so close in size that the
// search for a sharing often gives up.
fn stage_chorus(edit rng: Rng) -> Show {
  roles = 6 + rng.below(7)
  pattern = draw_fit(edit rng)
  stock = List.filled_by(rng.below(roles), _ => draw_fit(edit rng))
  stage(roles: chorus(roles), design: Design { ..gown, pattern, stock })
}

// Each role gets one or two new singers.
fn Show.draw_cast(self, edit rng: Rng) -> Cast {
  @engage(List.filled_by(@get("/roles").int_at("items.size"), _ => {
    List.filled_by(1 + rng.below(2), _ => waist_and_chest(700 + 10 * rng.below(6), 900))
  }))
}

fn Show.record_some(self, edit rng: Rng) {
  for piece in @shown_pieces(0) {
    if piece.work is "alter" | "remake" and rng.below(3) > 0 {
      @record(piece.singer_ids[0], piece.fit)
    }
  }
}

fn Show.count(self, work: Str) -> Int { @shown_pieces(0).count(piece => piece.work == work) }

test "however tangled a chorus is, planning it again adds no remake, and reviving it sews nothing" (
  seed: u32,
  prods: [Prod; 4],
) {
  set_time_limit(5m)
  with_row_rules(() => {
    var rng = random.new(seed)
    show = stage_chorus(edit rng)
    cast = show.draw_cast(edit rng)
    show.cast(cast)
    for how in prods {
      show.record_some(edit rng)
      (remakes, alterations) = (show.count("remake"), show.count("alter"))
      show.prod(how)
      expect show.count("remake") <= remakes
      if remakes + alterations == 0 { expect show.count("alter") == 0 }
    }

    expect show.revive(cast).get("/work").json_at("items") == "[]"
  })
}

test "whatever has been sewn, a chorus's plan stays as it is until something happens" (
  seed: u32,
  prods: [Prod; 3],
) {
  set_time_limit(5m)
  with_server(() => {
    var rng = random.new(seed)
    show = stage_chorus(edit rng)
    for how in prods {
      cast = show.draw_cast(edit rng)
      show.cast_twice(cast)
      show.record_some(edit rng)
      show.cast_twice(cast)
      planned = show.pieces()
      show.prod(how)
      expect show.pieces() == planned
    }
  })
}
