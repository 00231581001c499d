// Chooses between a garment's stored plan and a new one. A new plan starts again from the stock, so
// it can come out different, or worse, though nothing has changed.
//
// Each row has a fingerprint of the demand that it was planned for. It has none if its sewing has
// been recorded since, or if it's a revival's copy or from an earlier version. Replacing the stock
// replaces the rows, so the fingerprint needn't cover that.
import json { Json }
import xxh
import ./demands { Demand }
import ./fits { Fit, Millimetres }
import ./new_plans
import ./piece_rows { StoredPiece, stock_among }
import ./plan_rules { is_plan, is_sound, remakes }
import ./stocks { Stocked }
import ./stored_plans

// The parts of a demand that a plan depends on. Existing databases have hashes of this JSON, so any
// change to it makes all of their plans count as changed.
data Fingerprinted is Json { pattern: Fit, wearers: List<Wearer> }
data Wearer { id: Int, sizes: List<Millimetres?>, together_with: List<Int> }

fn fingerprint_of(demand: Demand) -> Int {
  pattern = demand.garment.pattern.value.sorted_by(sizing => sizing.measure.name)
  wearers = demand.singer_ids.map(id => {
    singer = demand.singer(id)
    Wearer {
      id,
      sizes: pattern.map(sizing => singer.get(sizing.measure)),
      together_with: demand.singer_ids.filter(
        other => other < id and demand.together.has(id, other)
      ),
    }
  })

  // Postgres has no unsigned integers.
  Int(xxh.xxh64(json.encode(Fingerprinted { pattern, wearers })) >> 1)
}

// ## What the claims mean

spec fn has_no_work(rows: [StoredPiece]) -> Bool {
  every row in rows { row.work is :keep | :spare }
}

// The rows were last planned for this pattern and these singers, as far as they show.
pub spec fn is_unchanged(stored: [StoredPiece], demand: Demand) -> Bool {
  is_sound(stored, stock_among(stored), demand) and every row in stored {
    row.fingerprint is none or row.fingerprint == fingerprint_of(demand)
  }
}

spec fn has_same_pieces(a: [StoredPiece], b: [StoredPiece]) -> Bool {
  a.size == b.size
    and every at, row in a { row == StoredPiece { ..b[at], fingerprint: row.fingerprint } }
}

// The rows are a new plan, or else the stored one, which is only kept if nothing has changed.
pub spec fn is_replan(rows: [StoredPiece], stored: [StoredPiece], demand: Demand) -> Bool {
  is_sound(rows, stock_among(stored), demand)
    and (every row in rows { row.fingerprint == fingerprint_of(demand) })
    and if is_unchanged(stored, demand) {
      remakes(rows) <= remakes(stored)
        and (has_no_work(rows) or not has_no_work(stored))
        and (has_same_pieces(rows, stored) or is_plan(rows, stock_among(stored), demand))
    } else {
      is_plan(rows, stock_among(stored), demand)
    }
}

// ## Choosing

// Returns the plan that the garment is to have. The stored one can only stay if nothing has
// changed, and then it does in two cases.
pub fn keep_or_replace(stored: [StoredPiece], demand: Demand) -> List<StoredPiece> {
  proved require demand.is_in_id_order()
  claim if succeeds { is_replan(result, stored, demand) }
  claim succeeds or demand.lacks_a_measurement()

  // It stays if nothing has been sewn since it was made. Planning again could still move singers,
  // because those whom it gave a sewn piece to keep would now start as that piece's holders.
  fingerprint = fingerprint_of(demand)
  is_as_planned = stored.all(row => row.fingerprint is not none)
  if is_as_planned and nothing_has_changed(stored, demand, fingerprint) { return stored }

  // Sewing can let more singers share, so a new plan may save work. But the search isn't sure to
  // find the best one, and the stored plan stays if the new one would add work.
  new = new_plans.from_stock(stock_among(stored), demand)
  stays = adds_work(new, stored) and nothing_has_changed(stored, demand, fingerprint)
  chosen = if stays { stored } else { new }
  rows = with_fingerprint(chosen, fingerprint)
  proof only_the_pieces_count(rows, chosen, stock_among(stored), demand)
  rows
}

// A row with no fingerprint doesn't say what it was planned for, so the plan itself is checked too.
fn nothing_has_changed(stored: [StoredPiece], demand: Demand, fingerprint: Int) -> Bool {
  proved require fingerprint == fingerprint_of(demand)
  claim result == is_unchanged(stored, demand)

  stored.all(row => row.fingerprint is none or row.fingerprint == fingerprint)
    and stored_plans.still_serves(stored, demand)
}

fn adds_work(new: [StoredPiece], stored: [StoredPiece]) -> Bool {
  claim result == (remakes(new) > remakes(stored) or (has_no_work(stored) and not has_no_work(new)))

  new.count(row => row.work == :remake) > stored.count(row => row.work == :remake)
    or (new.any(row => row.work is :alter | :remake)
      and not stored.any(row => row.work is :alter | :remake))
}

pub fn with_fingerprint(rows: [StoredPiece], fingerprint: Int) -> List<StoredPiece> {
  claim has_same_pieces(result, rows) and every row in result { row.fingerprint == fingerprint }

  rows.map(row => StoredPiece { ..row, fingerprint })
}

// ## Proofs

// Nothing calls this. It's here for its claim: with nothing in between, planning a garment again
// leaves every row as the first plan did.
fn twice_is_once(stored: [StoredPiece], demand: Demand) -> Bool {
  proved require demand.is_in_id_order()
  claim succeeds and result

  once = keep_or_replace(stored, demand) catch _ { return true }
  keep_or_replace(once, demand) == once
}

proof fn only_the_pieces_count(
  a: [StoredPiece],
  b: [StoredPiece],
  stock: [Stocked],
  demand: Demand,
) {
  require has_same_pieces(a, b)
  claim remakes(a) == remakes(b) and has_no_work(a) == has_no_work(b)
  claim if is_sound(b, stock, demand) { is_sound(a, stock, demand) }

  claim if is_plan(b, stock, demand) { is_plan(a, stock, demand) }
}
