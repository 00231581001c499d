// Finds who wears a garment, by way of its outfits, their roles and the cast.
import json { AsText }
import sql { Row }
import server/db { Tx }
import ./access { Viewing }
import ./fits { Measurements }

pub type Wearers { by_outfit: Map<Int, List<Int>>, measurements: Map<Int, Measurements> }

data OutfitSingers is Row { id: Int, singer_ids: List<Int> }
data CastSinger is Row { singer_id: Int, measurements: AsText<Measurements> }
data Link is Row { garment_id: Int, outfit_id: Int }

pub fn load(production: Viewing, edit tx: Tx) -> Wearers {
  outfits = tx.all<OutfitSingers>("""
    select id,
      array(select singer_id from {production.castings()} where role_id = outfit.role_id)
        as singer_ids
    from {production.outfits()}
    """)

  // A singer with several roles has the same measurements in each, since a cast is set as a whole.
  singers = tx.all<CastSinger>("""
    select distinct on (singer_id) singer_id, measurements from {production.castings()}
    """)

  Wearers {
    by_outfit: Map.of(outfits, outfit => (outfit.id, outfit.singer_ids)),
    measurements: Map.of(singers, singer => (singer.singer_id, singer.measurements.value)),
  }
}

// Returns the ids of each garment's singers, in order. Each is there once, however many outfits
// they wear it in. A garment that's in no outfit is left out.
pub fn Wearers.of_garments(
  self,
  production: Viewing,
  edit tx: Tx,
  ids: [Int],
) -> Map<Int, List<Int>> {
  var singers = Map<Int, Set<Int>>()
  for link in tx.all<Link>("select * from {production.links()} where garment_id = any({ids})") {
    in_outfit = @by_outfit.get(link.outfit_id) else panic("a link's outfit is in its production")
    singers.get_or_insert(link.garment_id, Set()).extend(in_outfit)
  }

  Map.of_pairs(singers.map((garment_id, singer_ids) => (garment_id, singer_ids.keys().sorted())))
}

pub fn Wearers.measurements_of(self, singer_id: Int) -> Measurements {
  @measurements.get(singer_id) else panic("a wearer is in the cast")
}
