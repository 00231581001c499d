// Saving a garment, with its pattern, fabrics and stock.
import json
import ./fits { Fit, Sizing }
import ./helpers { skirt }
import ./staging {
  Design, add_fabric, add_show, altered, cut, gown, gown_for, hire, stage, tunic, two_acts,
  with_server,
}

with staging

test "a garment keeps its fabrics and stock, until they're replaced" {
  with_server(() => {
    show = add_show(hire(:wardrobe))
    for name in ["silk", "wool"] { _ = add_fabric(show.staff, name) }
    path = "/garments/{show.add_garment(tunic)}"
    expect show.get(path).json_at("fabrics") == `[{"fabric_id":1,"length_cm":800}]`
    expect show.get(path).json_at("stock") == json.encode([cut(700)])

    stock: List<Fit> = [skirt(800, 780, 820), cut(700)]
    show.redesign(Design { ..tunic, fabrics: [(2, 650)], stock })
    expect show.get(path).json_at("fabrics") == `[{"fabric_id":2,"length_cm":650}]`
    expect show.get("/garments").json_at("items.0.stock") == json.encode(stock)

    expect add_show(show.staff).try_to_redesign(Design { name: "tunic", stock }).status() == 404
    expect show.delete(path).status() == 204 and show.get(path).status() == 404
  })
}

test "a PUT that leaves out the stock keeps it, so long as it suits the pattern" {
  with_server(() => {
    show = add_show(hire(:wardrobe))
    stock: List<Fit> = [skirt(800, 780, 820), cut(700)]
    path = "/garments/{show.add_garment(Design { name: "gown", stock })}"
    robe = Design { name: "robe" }
    show.redesign(robe)
    by_chest: Fit = [Sizing { ..cut(700)[0], measure: :chest }]
    expect show.try_to_redesign(Design { ..robe, pattern: by_chest }).status() == 400
    expect show.try_to_redesign(robe, garment: 99).status() == 404
    expect show.get(path).text_at("name") == "robe"
    expect show.get(path).json_at("stock") == json.encode(stock)
  })
}

test "a garment that makes no sense is refused" {
  with_server(() => {
    show = add_show(hire(:wardrobe))
    silk = add_fabric(show.staff, "silk")
    expect show.post("/garments", Design { ..tunic, fabrics: [(99, 800)] }.json()).status() == 422
    for bad in [
      Design { ..tunic, fabrics: [(silk, 0)] }.json(),
      Design { ..tunic, fabrics: [(silk, 100), (silk, 200)] }.json(),
      Design { ..tunic, stock: [Fit()] }.json(),
      Design { ..tunic, pattern: cut(700) + cut(700) }.json(),
      tunic.json().replace(`"min":660`, `"min":701`),  // No Fit can hold this.
    ] {
      expect show.post("/garments", bad).status() == 400
    }

    expect show.get("/garments").int_at("items.size") == 0
  })
}

// The scripts in test/ try the other quotas.
test "a garment has up to 100 pieces, counting those that would be made" {
  with_server(() => {
    show = stage([900], scenes: two_acts)
    show.redesign(Design { ..tunic, stock: List.filled(100, cut(700)) })
    too_many = Design { ..tunic, stock: List.filled(101, cut(700)) }
    expect show.try_to_redesign(too_many).status() == 409
    refused = show.try_to_revive([("Tosca", [1])])
    expect refused.status() == 409 and refused.text_at("code") == "over_quota"
    expect refused.text_at("error") == "the quota of pieces_per_garment is 100"
  })
}

// ## Correcting a pattern

test "a pattern isn't changed without a word about the pieces in stock" {
  with_server(() => {
    show = stage([750])
    show.cast([("Tosca", [1])])
    (before, tighter) = (show.everything(), skirt(700, 660, 720, ease: 10))
    for pattern in [tighter, altered(710), cut(700, ease: 20), gown_for(700, 900)] {
      refused = show.try_to_redesign(Design { ..tunic, pattern })
      expect refused.status() == 400 and refused.text_at("error").contains("send `stock`")
    }

    expect show.everything() == before
    show.redesign(Design { ..tunic, name: "smock" })
    expect show.pieces() == ["alter 750 [1]"]

    show.redesign(Design { ..tunic, pattern: tighter, stock: [tighter] })
    expect show.pieces() == ["spare 700 []", "remake 750 [1]"] and show.figures() == "800 0 0 800"
    expect show.shown_pieces(0)[1].fit == skirt(750, 710, 770, ease: 10)
  })
}

test "a pattern needs no stock if there's none, or if its measures are only in another order" {
  with_server(() => {
    show = stage([750], design: Design { ..tunic, stock: [] })
    show.cast([("Tosca", [1])])
    show.redesign(Design { ..tunic, pattern: skirt(700, 660, 720, ease: 10) })
    expect show.shown_pieces(0).map(piece => piece.fit) == [skirt(750, 710, 770, ease: 10)]

    id = show.add_garment(gown)
    show.redesign(Design { ..gown, pattern: gown.pattern.reversed() }, id)
    expect show.get("/garments/{id}").json_at("pattern") == json.encode(gown.pattern.reversed())
  })
}
