// Finds who wears a garment, by way of its outfits, their roles and the cast.
import json { AsText }
import sql { Row }
import server/db { Tx }
import ./access { Viewing }
import ./fits { Measurements }

pub type Wearers {
  by_outfit: Map<Int, List<Int>>,
  pub readonly measurements: Map<Int, Measurements>,
}

data OutfitSingers is Row { id: Int, singer_ids: List<Int> }
data CastSinger is Row { singer_id: Int, measurements: AsText<Measurements> }
pub data Link is Row { garment_id: Int, outfit_id: Int }

pub fn load(production: Viewing, edit tx: Tx) -> Wearers {
  outfits = tx.all<OutfitSingers>("""
    select id,
      array(select singer_id from {production.castings()} where role_id = outfit.role_id)
        as singer_ids
    from {production.outfits()}
    """)

  // A singer with several roles has the same measurements in each, since a cast is set as a whole.
  singers = tx.all<CastSinger>("""
    select distinct on (singer_id) singer_id, measurements from {production.castings()}
    """)

  Wearers {
    by_outfit: Map.of(outfits, outfit => (outfit.id, outfit.singer_ids)),
    measurements: Map.of(singers, singer => (singer.singer_id, singer.measurements.value)),
  }
}

pub fn load_links(production: Viewing, edit tx: Tx, garment_ids: [Int]) -> List<Link> {
  tx.all<Link>("select * from {production.links()} where garment_id = any({garment_ids})")
}

// The singer is cast for an outfit that has the garment.
pub spec fn Wearers.wears(self, links: [Link], singer_id: Int, garment_id: Int) -> Bool {
  any link in links {
    link.garment_id == garment_id
      and @by_outfit.get(link.outfit_id) is some(singer_ids)
      and singer_ids.has(singer_id)
  }
}

// Returns the ids of a garment's singers.
pub fn Wearers.of_garment(self, links: [Link], garment_id: Int) -> List<Int> {
  claim every id: Int { result.has(id) == @wears(links, id, garment_id) }

  // They're in order, and each is there once, however many scenes they wear it in.
  claim every b in 0..result.size, a in 0..b { result[a] < result[b] }

  var singer_ids = Set<Int>()
  for at, link in links {
    invariant every id: Int { singer_ids.has(id) == @wears(links[..at], id, garment_id) }

    if link.garment_id != garment_id { continue }
    singer_ids.extend(
      @by_outfit.get(link.outfit_id) else panic("a link's outfit is in its production")
    )
  }

  singer_ids.keys().sorted()
}
