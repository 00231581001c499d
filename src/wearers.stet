// Finds who wears a garment, and which of them wear it together, by way of its outfits, their roles
// and the cast.
import json { AsText }
import sql { Row }
import server/db { Tx }
import ./access { Viewing }
import ./fits { Measurements }
import ./pairs { Pairs }

pub type Wearers { outfits: Map<Int, Outfit>, pub readonly measurements: Map<Int, Measurements> }

data Outfit is Row { id: Int, role_id: Int, scene: Text, singer_ids: List<Int> }
data CastSinger is Row { singer_id: Int, measurements: AsText<Measurements> }
pub data Link is Row { garment_id: Int, outfit_id: Int }

pub fn load(production: Viewing, edit tx: Tx) -> Wearers {
  outfits = tx.all<Outfit>("""
    select id, role_id, scene,
      array(select singer_id from {production.castings()} where role_id = outfit.role_id)
        as singer_ids
    from {production.outfits()}
    """)

  // A singer with several roles has the same measurements in each, since a cast is set as a whole.
  singers = tx.all<CastSinger>("""
    select distinct on (singer_id) singer_id, measurements from {production.castings()}
    """)

  Wearers {
    outfits: Map.of(outfits, outfit => (outfit.id, outfit)),
    measurements: Map.of(singers, singer => (singer.singer_id, singer.measurements.value)),
  }
}

pub fn load_links(production: Viewing, edit tx: Tx, garment_ids: [Int]) -> List<Link> {
  tx.all<Link>("select * from {production.links()} where garment_id = any({garment_ids})")
}

// The singer is cast for an outfit that has the garment.
pub spec fn Wearers.wears(self, links: [Link], singer_id: Int, garment_id: Int) -> Bool {
  any link in links {
    link.garment_id == garment_id
      and @outfits.get(link.outfit_id) is some(outfit)
      and outfit.singer_ids.has(singer_id)
  }
}

// Returns the ids of a garment's singers.
pub fn Wearers.of_garment(self, links: [Link], garment_id: Int) -> List<Int> {
  claim every id: Int { result.has(id) == @wears(links, id, garment_id) }

  // They're in order, and each is there once, however many scenes they wear it in.
  claim every b in 0..result.size, a in 0..b { result[a] < result[b] }

  var singer_ids = Set<Int>()
  for at, link in links {
    invariant every id: Int { singer_ids.has(id) == @wears(links[..at], id, garment_id) }

    if link.garment_id != garment_id { continue }
    singer_ids.extend(@outfit_of(link).singer_ids)
  }

  singer_ids.keys().sorted()
}

fn Wearers.outfit_of(self, link: Link) -> read Outfit {
  @outfits.get(link.outfit_id) else panic("a link's outfit is in its production")
}

// ## Singers who are together

// They're cast in different roles, whose outfits list the garment in the same scene.
spec fn Wearers.are_together(self, links: [Link], garment_id: Int, a: Int, b: Int) -> Bool {
  a != b and any first in links, second in links {
    first.garment_id == garment_id
      and second.garment_id == garment_id
      and @outfits.get(first.outfit_id) is some(one)
      and @outfits.get(second.outfit_id) is some(other)
      and one.scene == other.scene
      and one.role_id != other.role_id
      and one.singer_ids.has(a)
      and other.singer_ids.has(b)
  }
}

// The roles in which each singer wears a garment in one scene, by the singer's id.
type Scene = Map<Int, Set<Int>>

// Returns the ids of the singers who are together in a garment. It compares each scene's singers,
// which are few, and not its outfits, of which there may be thousands.
pub fn Wearers.together_in(self, links: [Link], garment_id: Int) -> Pairs {
  claim every a: Int, b: Int { result.has(a, b) == @are_together(links, garment_id, a, b) }

  var together = Pairs()
  for _, scene in @scenes_of(links, garment_id) {
    for a, roles in scene {
      for b, others in scene {
        if a < b and roles.any(role => others.any(other => other != role)) { together.add(a, b) }
      }
    }
  }

  together
}

fn Wearers.scenes_of(self, links: [Link], garment_id: Int) -> Map<Text, Scene> {
  var scenes = Map<Text, Scene>()
  for link in links {
    if link.garment_id != garment_id { continue }
    outfit = @outfit_of(link)
    edit scene = scenes.get_or_insert(outfit.scene, Scene())
    for id in outfit.singer_ids { scene.get_or_insert(id, Set()).add(outfit.role_id) }
  }

  scenes
}
