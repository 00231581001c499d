// What a garment's plan has to provide for: the garment, and the singers who wear it. A plan
// depends on this and on the garment's stock, and on nothing else.
import ./fits { Measurements }
import ./pairs { Pairs }
import ./piece_rows { Garment }

// Each singer's measurements, by their id.
pub type Singers = Map<Int, Measurements>

pub data Demand {
  garment: Garment,
  singer_ids: List<Int>,  // those who wear it
  singers: read Singers,  // the whole cast, which all of a production's garments share
  together: Pairs,        // the ids of those who wear it at the same time
}

// Ties go to the lower id, so planning needs the ids in order, and each only once.
pub spec fn Demand.is_in_id_order(self) -> Bool {
  every b in 0..@singer_ids.size, a in 0..b { @singer_ids[a] < @singer_ids[b] }
}

// One of the singers lacks a measurement that the pattern needs.
pub spec fn Demand.lacks_a_measurement(self) -> Bool {
  any id in @singer_ids, sizing in @garment.pattern.value {
    @singers.get(id) is some(singer) and not singer.has(sizing.measure)
  }
}

pub fn Demand.singer(self, id: Int) -> read Measurements {
  @singers.get(id) else panic("a wearer is in the cast")
}
