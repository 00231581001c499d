// Chooses between a garment's stored plan and a new one. A new plan starts again from the stock, so
// it can come out different, or worse, though nothing has changed.
//
// Each row has a fingerprint of the pattern and the singers that it was planned for. It has none if
// its sewing has been recorded since, or if it's a revival's copy or from an earlier version. So a
// plan is also checked before it's kept.
import json { Json }
import xxh
import ./fits { Fit, Millimetres }
import ./pairs { Pairs }
import ./piece_rows { Garment, Singers, StoredPiece, is_plan, is_sound, remakes, stock_among }
import ./stocks { Stocked }

// All that a plan depends on, apart from the stock.
data Basis is Json { pattern: Fit, wearers: List<Wearer> }
data Wearer { id: Int, sizes: List<Millimetres?>, together_with: List<Int> }

fn fingerprint(garment: Garment, singer_ids: [Int], singers: Singers, together: Pairs) -> Int {
  pattern = garment.pattern.value.sorted_by(sizing => sizing.measure.name)
  wearers = singer_ids.map(id => {
    singer = singers.get(id) else panic("a wearer is in the cast")
    Wearer {
      id,
      sizes: pattern.map(sizing => singer.get(sizing.measure)),
      together_with: singer_ids.filter(other => other < id and together.has(id, other)),
    }
  })

  // Postgres has no unsigned integers.
  Int(xxh.xxh64(json.encode(Basis { pattern, wearers })) >> 1)
}

// ## What the claims mean

spec fn has_no_work(rows: [StoredPiece]) -> Bool {
  every row in rows { row.work is :keep | :spare }
}

// The rows were last planned for this pattern and these singers, as far as they show.
pub spec fn is_unchanged(
  stored: [StoredPiece],
  garment: Garment,
  singer_ids: [Int],
  singers: Singers,
  together: Pairs,
) -> Bool {
  is_sound(stored, garment, stock_among(stored), singer_ids, singers, together)
    and every row in stored {
      row.planned_for is none
        or row.planned_for == fingerprint(garment, singer_ids, singers, together)
    }
}

spec fn has_same_pieces(a: [StoredPiece], b: [StoredPiece]) -> Bool {
  a.size == b.size
    and every at, row in a { row == StoredPiece { ..b[at], planned_for: row.planned_for } }
}

// The rows are a new plan, or else the stored one, which is only kept if nothing has changed.
pub spec fn is_replan(
  rows: [StoredPiece],
  stored: [StoredPiece],
  garment: Garment,
  singer_ids: [Int],
  singers: Singers,
  together: Pairs,
) -> Bool {
  is_sound(rows, garment, stock_among(stored), singer_ids, singers, together)
    and (every row in rows {
      row.planned_for == fingerprint(garment, singer_ids, singers, together)
    })
    and if is_unchanged(stored, garment, singer_ids, singers, together) {
      remakes(rows) <= remakes(stored)
        and (has_no_work(rows) or not has_no_work(stored))
        and (has_same_pieces(rows, stored)
          or is_plan(rows, garment, stock_among(stored), singer_ids, singers, together))
    } else {
      is_plan(rows, garment, stock_among(stored), singer_ids, singers, together)
    }
}

// ## Planning

pub fn plan(
  stored: [StoredPiece],
  garment: Garment,
  singer_ids: [Int],
  singers: Singers,
  together: Pairs,
) -> List<StoredPiece> {
  proved require every b in 0..singer_ids.size, a in 0..b { singer_ids[a] < singer_ids[b] }
  claim if succeeds {
    is_replan(result, stored, garment, singer_ids, singers, together)
  }

  // It only fails for a measurement that hasn't been taken.
  claim succeeds or any id in singer_ids, sizing in garment.pattern.value {
    singers.get(id) is some(singer) and not singer.has(sizing.measure)
  }

  // Even a plan that's no worse would differ for no reason, since the stored one has made new
  // holds.
  basis = fingerprint(garment, singer_ids, singers, together)
  if stored.all(row => row.planned_for == basis)
      and piece_rows.still_serves(stored, garment, singer_ids, singers, together) {
    return stored
  }

  new = piece_rows.plan(garment, stock_among(stored), singer_ids, singers, together)
  stands = adds_work(new, stored)
    and stored.all(row => row.planned_for is none or row.planned_for == basis)
    and piece_rows.still_serves(stored, garment, singer_ids, singers, together)
  chosen = if stands { stored } else { new }
  rows = marked(chosen, basis)
  proof only_the_pieces_count(
    rows,
    chosen,
    garment,
    stock_among(stored),
    singer_ids,
    singers,
    together,
  )
  rows
}

// With nothing in between, planning a garment again leaves every row as the first plan did.
pub fn twice_is_once(
  stored: [StoredPiece],
  garment: Garment,
  singer_ids: [Int],
  singers: Singers,
  together: Pairs,
) -> Bool {
  proved require every b in 0..singer_ids.size, a in 0..b { singer_ids[a] < singer_ids[b] }
  claim succeeds and result

  once = plan(stored, garment, singer_ids, singers, together) catch _ { return true }
  plan(once, garment, singer_ids, singers, together) == once
}

fn adds_work(new: [StoredPiece], stored: [StoredPiece]) -> Bool {
  claim result == (remakes(new) > remakes(stored) or (has_no_work(stored) and not has_no_work(new)))

  new.count(row => row.work == :remake) > stored.count(row => row.work == :remake)
    or (new.any(row => row.work is :alter | :remake)
      and not stored.any(row => row.work is :alter | :remake))
}

proof fn only_the_pieces_count(
  a: [StoredPiece],
  b: [StoredPiece],
  garment: Garment,
  stock: [Stocked],
  singer_ids: [Int],
  singers: Singers,
  together: Pairs,
) {
  require has_same_pieces(a, b)
  claim remakes(a) == remakes(b) and has_no_work(a) == has_no_work(b)
  claim if is_sound(b, garment, stock, singer_ids, singers, together) {
    is_sound(a, garment, stock, singer_ids, singers, together)
  }

  claim if is_plan(b, garment, stock, singer_ids, singers, together) {
    is_plan(a, garment, stock, singer_ids, singers, together)
  }
}

pub fn marked(rows: [StoredPiece], basis: Int) -> List<StoredPiece> {
  claim has_same_pieces(result, rows) and every row in result { row.planned_for == basis }

  rows.map(row => StoredPiece { ..row, planned_for: basis })
}
