// Chooses between a garment's stored plan and a new one. A new plan starts again from the stock, so
// it can come out different, or worse, though nothing has changed.
//
// Each row has a fingerprint of the pattern and the singers that it was planned for. It has none if
// its sewing has been recorded since, or if it's a revival's copy or from an earlier version. So a
// plan is also checked before it's kept.
import json { Json }
import xxh
import ./demands { Demand }
import ./fits { Fit, Millimetres }
import ./new_plans
import ./piece_rows { StoredPiece, stock_among }
import ./plan_rules { is_plan, is_sound, remakes }
import ./stocks { Stocked }
import ./stored_plans

// All that a plan depends on, apart from the stock.
data Basis is Json { pattern: Fit, wearers: List<Wearer> }
data Wearer { id: Int, sizes: List<Millimetres?>, together_with: List<Int> }

fn fingerprint(demand: Demand) -> Int {
  pattern = demand.garment.pattern.value.sorted_by(sizing => sizing.measure.name)
  wearers = demand.singer_ids.map(id => {
    singer = demand.singer(id)
    Wearer {
      id,
      sizes: pattern.map(sizing => singer.get(sizing.measure)),
      together_with: demand.singer_ids.filter(
        other => other < id and demand.together.has(id, other)
      ),
    }
  })

  // Postgres has no unsigned integers.
  Int(xxh.xxh64(json.encode(Basis { pattern, wearers })) >> 1)
}

// ## What the claims mean

spec fn has_no_work(rows: [StoredPiece]) -> Bool {
  every row in rows { row.work is :keep | :spare }
}

// The rows were last planned for this pattern and these singers, as far as they show.
pub spec fn is_unchanged(stored: [StoredPiece], demand: Demand) -> Bool {
  is_sound(stored, stock_among(stored), demand) and every row in stored {
    row.planned_for is none or row.planned_for == fingerprint(demand)
  }
}

spec fn has_same_pieces(a: [StoredPiece], b: [StoredPiece]) -> Bool {
  a.size == b.size
    and every at, row in a { row == StoredPiece { ..b[at], planned_for: row.planned_for } }
}

// The rows are a new plan, or else the stored one, which is only kept if nothing has changed.
pub spec fn is_replan(rows: [StoredPiece], stored: [StoredPiece], demand: Demand) -> Bool {
  is_sound(rows, stock_among(stored), demand)
    and (every row in rows { row.planned_for == fingerprint(demand) })
    and if is_unchanged(stored, demand) {
      remakes(rows) <= remakes(stored)
        and (has_no_work(rows) or not has_no_work(stored))
        and (has_same_pieces(rows, stored) or is_plan(rows, stock_among(stored), demand))
    } else {
      is_plan(rows, stock_among(stored), demand)
    }
}

// ## Planning

pub fn plan(stored: [StoredPiece], demand: Demand) -> List<StoredPiece> {
  proved require demand.is_in_id_order()
  claim if succeeds { is_replan(result, stored, demand) }
  claim succeeds or demand.lacks_a_measurement()

  // Even a plan that's no worse would differ for no reason, since the stored one has made new
  // holds.
  basis = fingerprint(demand)
  if stored.all(row => row.planned_for == basis) and stored_plans.still_serves(stored, demand) {
    return stored
  }

  new = new_plans.from_stock(stock_among(stored), demand)
  stands = adds_work(new, stored)
    and stored.all(row => row.planned_for is none or row.planned_for == basis)
    and stored_plans.still_serves(stored, demand)
  chosen = if stands { stored } else { new }
  rows = marked(chosen, basis)
  proof only_the_pieces_count(rows, chosen, stock_among(stored), demand)
  rows
}

// With nothing in between, planning a garment again leaves every row as the first plan did.
pub fn twice_is_once(stored: [StoredPiece], demand: Demand) -> Bool {
  proved require demand.is_in_id_order()
  claim succeeds and result

  once = plan(stored, demand) catch _ { return true }
  plan(once, demand) == once
}

fn adds_work(new: [StoredPiece], stored: [StoredPiece]) -> Bool {
  claim result == (remakes(new) > remakes(stored) or (has_no_work(stored) and not has_no_work(new)))

  new.count(row => row.work == :remake) > stored.count(row => row.work == :remake)
    or (new.any(row => row.work is :alter | :remake)
      and not stored.any(row => row.work is :alter | :remake))
}

proof fn only_the_pieces_count(
  a: [StoredPiece],
  b: [StoredPiece],
  stock: [Stocked],
  demand: Demand,
) {
  require has_same_pieces(a, b)
  claim remakes(a) == remakes(b) and has_no_work(a) == has_no_work(b)
  claim if is_sound(b, stock, demand) { is_sound(a, stock, demand) }

  claim if is_plan(b, stock, demand) { is_plan(a, stock, demand) }
}

pub fn marked(rows: [StoredPiece], basis: Int) -> List<StoredPiece> {
  claim has_same_pieces(result, rows) and every row in result { row.planned_for == basis }

  rows.map(row => StoredPiece { ..row, planned_for: basis })
}
