// What the buyer is told: which garments have to be sewn, and what fabric that takes.
import json { Json }
import sql { Row }
import server/db { Tx }
import server/http
import server/row
import server/verbs { Verbs }
import ./access { Buying, Remake }
import ./catalog { Supplier }

pub fn add_routes(edit router: http.Router<Text>) {
  router.query("GET /productions/:production_id/purchases", list_purchases)
}

data Purchases is Json {
  to_sew: List<Remake>,
  fabrics: List<FabricToBuy>,
  uncast_roles: Int,     // If there are any, the lists may yet grow.
  is_out_of_date: Bool,  // Someone has been remeasured, so they may change.
}

data FabricToBuy { fabric_id: Int, fabric: Text, length_cm: Int, supplier: Supplier }

data Length is Row { garment_id: Int, fabric_id: Int, length_cm: Int }
data Fabric is Row { fabric_id: Int, fabric: Text, supplier: Supplier }

// ## What the claims mean

spec fn new_pieces(to_sew: [Remake], garment_id: Int) -> Int {
  to_sew.sum(remake => if remake.garment_id == garment_id { remake.pieces } else { 0 })
}

// Each new piece takes its garment's length of the fabric.
spec fn needed_cm(to_sew: [Remake], lengths: [Length], fabric_id: Int) -> Int {
  lengths.sum(length => if length.fabric_id == fabric_id {
    new_pieces(to_sew, length.garment_id) * length.length_cm
  } else {
    0
  })
}

spec fn is_needed(to_sew: [Remake], lengths: [Length], fabric_id: Int) -> Bool {
  any length in lengths {
    length.fabric_id == fabric_id
      and any remake in to_sew { remake.garment_id == length.garment_id }
  }
}

// It lists each fabric that a new piece takes, once and with its total, and no other.
spec fn is_order_for(lines: [FabricToBuy], to_sew: [Remake], lengths: [Length]) -> Bool {
  (every id: Int {
    is_needed(to_sew, lengths, id) == any line in lines { line.fabric_id == id }
  })
    and lines.all_distinct(line => line.fabric_id)
    and every line in lines { line.length_cm == needed_cm(to_sew, lengths, line.fabric_id) }
}

// ## The list

fn list_purchases(production: Buying, edit tx: Tx) -> Purchases {
  claim if succeeds {
    any load_remakes returned to_sew { result.to_sew == to_sew }
  }

  claim if succeeds {
    any load_lengths returned lengths { is_order_for(result.fabrics, result.to_sew, lengths) }
  }

  to_sew = load_remakes(production, edit tx)
  totals = total_lengths(to_sew, load_lengths(production, edit tx))
  fabrics = order(totals, load_fabrics(production, edit tx, totals.keys()))
  Purchases {
    to_sew,
    fabrics,
    uncast_roles: count_uncast_roles(production, edit tx),
    is_out_of_date: is_out_of_date(production, edit tx),
  }
}

fn load_remakes(production: Buying, edit tx: Tx) -> List<Remake> {
  tx.all<Remake>("select * from {production.remakes()} remake order by garment_id")
    .filter(remake => remake.pieces > 0)
}

fn count_uncast_roles(production: Buying, edit tx: Tx) -> Int {
  row.required(tx.one<Int>("select roles from {production.uncast()} uncast"))
}

fn is_out_of_date(production: Buying, edit tx: Tx) -> Bool {
  row.required(tx.one<Bool>("select is_out_of_date from {production.staleness()} staleness"))
}

fn load_lengths(production: Buying, edit tx: Tx) -> List<Length> {
  tx.all<Length>("select * from {production.lengths()}")
}

fn load_fabrics(production: Buying, edit tx: Tx, ids: [Int]) -> List<Fabric> {
  tx.all<Fabric>("""
    select fabric.id as fabric_id, fabric.name as fabric, supplier.*
    from {access.fabrics(production.by)}
    join {access.suppliers(production.by)} on supplier.id = supplier_id
    where fabric.id = any({ids})
    """)
}

// Returns the centimetres that are needed, by the fabric's id.
fn total_lengths(to_sew: [Remake], lengths: [Length]) -> Map<Int, Int> {
  claim every id: Int { result.has(id) == is_needed(to_sew, lengths, id) }
  claim every id: Int { (result.get(id) else 0) == needed_cm(to_sew, lengths, id) }

  pieces = pieces_by_garment(to_sew)
  var totals = Map<Int, Int>()
  for at, length in lengths {
    invariant every id: Int { totals.has(id) == is_needed(to_sew, lengths[..at], id) }
    invariant every id: Int {
      (totals.get(id) else 0) == needed_cm(to_sew, lengths[..at], id)
    }

    count = pieces.get(length.garment_id) else continue
    totals.get_or_insert(length.fabric_id, 0) += count * length.length_cm
  }

  totals
}

fn pieces_by_garment(to_sew: [Remake]) -> Map<Int, Int> {
  claim every id: Int {
    result.has(id) == any remake in to_sew { remake.garment_id == id }
  }

  claim every id: Int { (result.get(id) else 0) == new_pieces(to_sew, id) }

  var pieces = Map<Int, Int>()
  for at, remake in to_sew {
    invariant every id: Int { (pieces.get(id) else 0) == new_pieces(to_sew[..at], id) }

    pieces.get_or_insert(remake.garment_id, 0) += remake.pieces
  }

  pieces
}

// Returns a line for each total, with each supplier's together.
fn order(totals: Map<Int, Int>, fabrics: [Fabric]) -> List<FabricToBuy> {
  claim every id: Int {
    totals.has(id) == any line in result { line.fabric_id == id }
  }

  claim result.all_distinct(line => line.fabric_id)
  claim every line in result { totals.get(line.fabric_id) == line.length_cm }

  // Each is named, and bought from its own supplier.
  claim every line in result {
    any found in fabrics {
      found.fabric_id == line.fabric_id
        and found.fabric == line.fabric
        and found.supplier == line.supplier
    }
  }

  by_id = Map.of(fabrics, found => (found.fabric_id, found))
  var lines = List<FabricToBuy>()
  for fabric_id, length_cm in totals {
    found = by_id.get(fabric_id) else panic("a foreign key keeps a fabric that's in use")
    lines.push(FabricToBuy { fabric_id, fabric: found.fabric, length_cm, supplier: found.supplier })
  }

  lines.sorted_by(line => (line.supplier.id, line.fabric_id))
}
