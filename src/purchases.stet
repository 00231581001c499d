// What the buyer is told: which garments have to be sewn, what fabric that takes, and how much of
// it is still to be ordered.
import json { Json }
import sql { Row }
import server/db { Tx }
import server/http
import server/row
import server/verbs { Verbs }
import ./access { Buying, Remake }
import ./catalog { Supplier }

pub fn add_routes(edit router: http.Router<Text>) {
  router.query("GET /productions/:production_id/purchases", list_purchases)
}

data Purchases is Json {
  to_sew: List<Remake>,
  fabrics: List<FabricToBuy>,
  uncast_roles: Int,     // If there are any, the lists may yet grow.
  is_out_of_date: Bool,  // Someone has been remeasured, so they may change.
}

data FabricToBuy {
  fabric_id: Int,
  fabric: Text,
  length_cm: Int,  // for the pieces that are still to be made
  used_cm: Int,    // by those that were recorded as sewn
  ordered_cm: Int,
  to_order_cm: Int,
  supplier: Supplier,
}

// Centimetres, by the fabric's id. A fabric that has none is left out.
type Totals = Map<Int, Int>

data Total is Row { fabric_id: Int, length_cm: Int }

data Length is Row { garment_id: Int, fabric_id: Int, length_cm: Int }
data Fabric is Row { fabric_id: Int, fabric: Text, supplier: Supplier }

// ## What the claims mean

spec fn new_pieces(to_sew: [Remake], garment_id: Int) -> Int {
  to_sew.sum(remake => if remake.garment_id == garment_id { remake.pieces } else { 0 })
}

// Each new piece takes its garment's length of the fabric.
spec fn needed_cm(to_sew: [Remake], lengths: [Length], fabric_id: Int) -> Int {
  lengths.sum(length => if length.fabric_id == fabric_id {
    new_pieces(to_sew, length.garment_id) * length.length_cm
  } else {
    0
  })
}

spec fn is_needed(to_sew: [Remake], lengths: [Length], fabric_id: Int) -> Bool {
  any length in lengths {
    length.fabric_id == fabric_id
      and any remake in to_sew { remake.garment_id == length.garment_id }
  }
}

// It lists each fabric that a new piece takes or that's been used or ordered, once and with its
// totals, and no other.
spec fn is_list_for(
  lines: [FabricToBuy],
  to_sew: [Remake],
  lengths: [Length],
  used: Totals,
  ordered: Totals,
) -> Bool {
  (every id: Int {
    (is_needed(to_sew, lengths, id) or used.has(id) or ordered.has(id))
      == any line in lines { line.fabric_id == id }
  })
    and lines.all_distinct(line => line.fabric_id)
    and every line in lines {
      line.length_cm == needed_cm(to_sew, lengths, line.fabric_id)
        and line.used_cm == (used.get(line.fabric_id) else 0)
        and line.ordered_cm == (ordered.get(line.fabric_id) else 0)
    }
}

// A buyer who orders what's asked for then has enough, and has bought nothing that's left over.
spec fn asks_for_the_shortfall(line: FabricToBuy) -> Bool {
  left_over = line.ordered_cm + line.to_order_cm - line.length_cm - line.used_cm
  line.to_order_cm >= 0 and left_over >= 0 and (line.to_order_cm == 0 or left_over == 0)
}

// ## The list

fn list_purchases(production: Buying, edit tx: Tx) -> Purchases {
  claim if succeeds {
    any load_remakes returned to_sew { result.to_sew == to_sew }
  }

  claim if succeeds {
    any load_lengths returned lengths {
      any load_used returned used {
        any load_ordered returned ordered {
          is_list_for(result.fabrics, result.to_sew, lengths, used, ordered)
        }
      }
    }
  }

  claim if succeeds {
    every line in result.fabrics { asks_for_the_shortfall(line) }
  }

  to_sew = load_remakes(production, edit tx)
  lengths = load_lengths(production, edit tx)
  needed = total_lengths(to_sew, lengths)
  used = load_used(production, edit tx)
  ordered = load_ordered(production, edit tx)
  ids = fabrics_in(needed, used, ordered)
  fabrics = lines_for(ids, load_fabrics(production, edit tx, ids.keys()), needed, used, ordered)
  prove is_list_for(fabrics, to_sew, lengths, used, ordered)
  Purchases {
    to_sew,
    fabrics,
    uncast_roles: count_uncast_roles(production, edit tx),
    is_out_of_date: is_out_of_date(production, edit tx),
  }
}

fn load_remakes(production: Buying, edit tx: Tx) -> List<Remake> {
  tx.all<Remake>("select * from {production.remakes()} remake order by garment_id")
    .filter(remake => remake.pieces > 0)
}

fn count_uncast_roles(production: Buying, edit tx: Tx) -> Int {
  row.required(tx.one<Int>("select roles from {production.uncast()} uncast"))
}

fn is_out_of_date(production: Buying, edit tx: Tx) -> Bool {
  row.required(tx.one<Bool>("select is_out_of_date from {production.staleness()} staleness"))
}

fn load_lengths(production: Buying, edit tx: Tx) -> List<Length> {
  tx.all<Length>("select * from {production.lengths()}")
}

fn load_used(production: Buying, edit tx: Tx) -> Totals {
  totals = tx.all<Total>("select * from {production.used()}")
  Map.of(totals, total => (total.fabric_id, total.length_cm))
}

fn load_ordered(production: Buying, edit tx: Tx) -> Totals {
  totals = tx.all<Total>("""
    select fabric_id, sum(length_cm)::bigint as length_cm from {production.orders()}
    group by fabric_id
    """)
  Map.of(totals, total => (total.fabric_id, total.length_cm))
}

fn load_fabrics(production: Buying, edit tx: Tx, ids: [Int]) -> List<Fabric> {
  tx.all<Fabric>("""
    select fabric.id as fabric_id, fabric.name as fabric, supplier.*
    from {access.fabrics(production.by)}
    join {access.suppliers(production.by)} on supplier.id = supplier_id
    where fabric.id = any({ids})
    """)
}

fn total_lengths(to_sew: [Remake], lengths: [Length]) -> Totals {
  claim every id: Int { result.has(id) == is_needed(to_sew, lengths, id) }
  claim every id: Int { (result.get(id) else 0) == needed_cm(to_sew, lengths, id) }

  pieces = pieces_by_garment(to_sew)
  var totals = Map<Int, Int>()
  for at, length in lengths {
    invariant every id: Int { totals.has(id) == is_needed(to_sew, lengths[..at], id) }
    invariant every id: Int {
      (totals.get(id) else 0) == needed_cm(to_sew, lengths[..at], id)
    }

    count = pieces.get(length.garment_id) else continue
    totals.get_or_insert(length.fabric_id, 0) += count * length.length_cm
  }

  totals
}

fn pieces_by_garment(to_sew: [Remake]) -> Map<Int, Int> {
  claim every id: Int {
    result.has(id) == any remake in to_sew { remake.garment_id == id }
  }

  claim every id: Int { (result.get(id) else 0) == new_pieces(to_sew, id) }

  var pieces = Map<Int, Int>()
  for at, remake in to_sew {
    invariant every id: Int { (pieces.get(id) else 0) == new_pieces(to_sew[..at], id) }

    pieces.get_or_insert(remake.garment_id, 0) += remake.pieces
  }

  pieces
}

fn fabrics_in(needed: Totals, used: Totals, ordered: Totals) -> Set<Int> {
  claim every id: Int {
    result.has(id) == (needed.has(id) or used.has(id) or ordered.has(id))
  }

  Set.of(needed.keys()).union(Set.of(used.keys())).union(Set.of(ordered.keys()))
}

// Returns a line for each id, with each supplier's together.
fn lines_for(
  ids: Set<Int>,
  fabrics: [Fabric],
  needed: Totals,
  used: Totals,
  ordered: Totals,
) -> List<FabricToBuy> {
  claim every id: Int {
    ids.has(id) == any line in result { line.fabric_id == id }
  }

  claim result.all_distinct(line => line.fabric_id)
  claim every line in result {
    line.length_cm == (needed.get(line.fabric_id) else 0)
      and line.used_cm == (used.get(line.fabric_id) else 0)
      and line.ordered_cm == (ordered.get(line.fabric_id) else 0)
      and asks_for_the_shortfall(line)
  }

  // Each is named, and bought from its own supplier.
  claim every line in result {
    any found in fabrics {
      found.fabric_id == line.fabric_id
        and found.fabric == line.fabric
        and found.supplier == line.supplier
    }
  }

  by_id = Map.of(fabrics, found => (found.fabric_id, found))
  var lines = List<FabricToBuy>()
  for fabric_id in ids {
    found = by_id.get(fabric_id) else panic("a foreign key keeps a fabric that's in use")
    length_cm = needed.get(fabric_id) else 0
    used_cm = used.get(fabric_id) else 0
    ordered_cm = ordered.get(fabric_id) else 0
    lines.push(FabricToBuy {
      fabric_id,
      fabric: found.fabric,
      length_cm,
      used_cm,
      ordered_cm,
      to_order_cm: max(length_cm + used_cm - ordered_cm, 0),
      supplier: found.supplier,
    })
  }

  lines.sorted_by(line => (line.supplier.id, line.fabric_id))
}
