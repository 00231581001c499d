// Plans that start from what's been sewn.
import json
import ./helpers { skirt }
import ./staging { Design, Show, altered, as_guards, cut, guards, stage, tunic, with_server }

with staging

// The first singer has a waist of 820. Her tunic has been ordered and sewn.
fn stage_sewn_tunic(others: [Int] = []) -> Show {
  show = stage([820] + others)
  show.cast([("Tosca", [1])])
  _ = show.order(800)
  show.record(1, cut(820))
  show
}

test "a sewn gown is let out for the next singer, within the limits that it was cut with" {
  with_server(() => {
    show = stage_sewn_tunic([840, 890])
    show.cast([("Tosca", [2])])
    expect show.pieces() == ["spare 700 []", "alter 840 [2] sewn"]
    expect show.get("/work").json_at("items.0.pieces.0.alterations")
      == `[{"measure":"waist","from":820,"to":840}]`
    expect show.figures() == "0 800 800 0"

    let_out = skirt(840, 780, 880, ease: 10)
    show.record(2, let_out)
    expect show.pieces() == ["spare 700 []", "keep 840 [2] sewn"]
    expect show.get("/garments/1").json_at("stock") == json.encode([cut(700), let_out])
    expect show.figures() == "0 800 800 0"

    show.cast([("Tosca", [3])])
    expect show.pieces() == ["spare 700 []", "spare 840 [] sewn", "remake 890 [3]"]
    expect show.figures() == "800 800 800 800"
  })
}

test "recording changes no other work, and the next plan shares a piece unless each holds her own" {
  are_both_recorded = each(false, true)
  with_server(() => {
    show = stage([720, 725])
    show.cast([("Tosca", [1, 2])])
    expect show.pieces() == ["alter 720 [1]", "remake 725 [2]"]
    show.record(1, altered(720))
    expect show.pieces() == ["keep 720 [1] sewn", "remake 725 [2]"]

    if are_both_recorded { show.record(2, cut(725)) }
    show.cast([("Tosca", [1, 2])])
    if are_both_recorded {
      expect show.pieces() == ["keep 720 [1] sewn", "keep 725 [2] sewn"]
      expect show.figures() == "0 800 0 800"
    } else {
      expect show.pieces() == ["keep 720 [1, 2] sewn"] and show.figures() == ""
    }
  })
}

test "a new piece goes ahead of the other remakes, and stays with its singer" {
  with_server(() => {
    design = Design { ..tunic, stock: [] }
    show = stage([705, 700], guards, design: design)
    show.cast(as_guards([1], [2]))
    show.record(2, cut(700))
    expect show.pieces() == ["keep 700 [2] sewn", "remake 705 [1]"]
    expect show.figures() == "800 800 0 1600"

    before = show.everything()
    show.cast(as_guards([1], [2]))
    expect show.everything() == before

    // Nor does her hold end with a PUT, whether it leaves out the stock or gives the same.
    for same in [tunic, Design { ..tunic, stock: [cut(700)] }] {
      show.redesign(same)
      expect show.everything() == before
    }
  })
}

test "a shared piece is sewn for both singers, and the lower id keeps it once they're together" {
  with_server(() => {
    design = Design { ..tunic, stock: [] }
    show = stage([700, 700], guards, design: design)
    show.move_second_guard_to("Act 2")
    show.cast(as_guards([1], [2]))
    expect show.pieces() == ["remake 700 [1, 2]"]
    show.record(2, cut(700))
    expect show.pieces() == ["keep 700 [1, 2] sewn"] and show.figures() == "0 800 0 800"

    show.move_second_guard_to("Act 1")
    expect show.pieces() == ["keep 700 [1] sewn", "remake 700 [2]"]
    expect show.figures() == "800 800 0 1600"
  })
}

test "a hold that has ended doesn't come back with its singer" {
  with_server(() => {
    show = stage([705, 700, 900], guards, design: Design { ..tunic, stock: [] })
    show.cast(as_guards([1], [2]))
    show.record(2, cut(700))
    show.cast(as_guards([1], [3]))
    expect show.pieces() == ["keep 700 [1] sewn", "remake 900 [3]"]
    show.cast(as_guards([1], [2]))
    expect show.pieces() == ["keep 700 [1] sewn", "remake 700 [2]"]
    expect show.figures() == "800 800 0 1600"
  })
}

// ## Replacing the stock

test "a sewn piece is forgotten only with its stock, and its fabric never is" {
  with_server(() => {
    show = stage_sewn_tunic()
    show.redesign(Design { ..tunic, fabrics: [(1, 900)] })
    expect show.pieces() == ["spare 700 []", "keep 820 [1] sewn"]
    expect show.figures() == "0 800 800 0"

    show.redesign(Design { ..tunic, fabrics: [(1, 900)], stock: [cut(700)] })
    expect show.pieces() == ["spare 700 []", "remake 820 [1]"]
    expect show.figures() == "900 800 800 900"

    expect show.delete("/garments/1").status() == 204 and show.figures() == "0 800 800 0"
    expect show.delete("/orders/1").status() == 204 and show.delete().status() == 204
  })
}

test "a remake that's recorded by mistake keeps its fabric, until that's entered as an order" {
  with_server(() => {
    show = stage_sewn_tunic()
    show.redesign(Design { ..tunic, stock: [cut(700)] })
    expect show.figures() == "800 800 800 800"
    _ = show.order(800)
    expect show.figures() == "800 800 1600 0"
  })
}

test "a sewn piece that's moved in the stock is no longer sewn" {
  with_server(() => {
    show = stage_sewn_tunic()
    show.redesign(Design { ..tunic, stock: [cut(820), cut(700)] })
    expect show.pieces() == ["keep 820 [1]", "spare 700 []"]
  })
}
