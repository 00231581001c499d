// Finds who wears a garment, and which of them wear it together, by way of its outfits, their roles
// and the cast.
import json { AsText }
import sql { Row }
import server/db { Tx }
import ./access { Viewing }
import ./fits { Measurements }
import ./pairs { Pairs }

pub type Wearers { outfits: Map<Int, Outfit>, pub readonly measurements: Map<Int, Measurements> }

data Outfit is Row { id: Int, role_id: Int, scene: Text, singer_ids: List<Int> }
data CastSinger is Row { singer_id: Int, measurements: AsText<Measurements> }
pub data Link is Row { garment_id: Int, outfit_id: Int }

pub fn load(production: Viewing, edit tx: Tx) -> Wearers {
  outfits = tx.all<Outfit>("""
    select id, role_id, scene,
      array(select singer_id from {production.castings()} where role_id = outfit.role_id)
        as singer_ids
    from {production.outfits()}
    """)

  // A singer with several roles has the same measurements in each, since a cast is set as a whole.
  singers = tx.all<CastSinger>("""
    select distinct on (singer_id) singer_id, measurements from {production.castings()}
    """)

  Wearers {
    outfits: Map.of(outfits, outfit => (outfit.id, outfit)),
    measurements: Map.of(singers, singer => (singer.singer_id, singer.measurements.value)),
  }
}

pub fn load_links(production: Viewing, edit tx: Tx, garment_ids: [Int]) -> List<Link> {
  tx.all<Link>("select * from {production.links()} where garment_id = any({garment_ids})")
}

// The singer is cast for an outfit that has the garment.
pub spec fn Wearers.wears(self, links: [Link], singer_id: Int, garment_id: Int) -> Bool {
  any link in links {
    link.garment_id == garment_id
      and @outfits.get(link.outfit_id) is some(outfit)
      and outfit.singer_ids.has(singer_id)
  }
}

// Returns the ids of a garment's singers.
pub fn Wearers.of_garment(self, links: [Link], garment_id: Int) -> List<Int> {
  claim every id: Int { result.has(id) == @wears(links, id, garment_id) }

  // They're in order, and each is there once, however many scenes they wear it in.
  claim every b in 0..result.size, a in 0..b { result[a] < result[b] }

  var singer_ids = Set<Int>()
  for at, link in links {
    invariant every id: Int { singer_ids.has(id) == @wears(links[..at], id, garment_id) }

    if link.garment_id != garment_id { continue }
    singer_ids.extend(@outfit_of(link).singer_ids)
  }

  singer_ids.keys().sorted()
}

fn Wearers.outfit_of(self, link: Link) -> read Outfit {
  @outfits.get(link.outfit_id) else panic("a link's outfit is in its production")
}

// ## Singers who are together

// They're cast in different roles, whose outfits list the garment in the same scene.
spec fn Wearers.are_together(self, links: [Link], garment_id: Int, a: Int, b: Int) -> Bool {
  a != b and any first in links, second in links {
    first.garment_id == garment_id
      and second.garment_id == garment_id
      and @outfits.get(first.outfit_id) is some(one)
      and @outfits.get(second.outfit_id) is some(other)
      and one.scene == other.scene
      and one.role_id != other.role_id
      and one.singer_ids.has(a)
      and other.singer_ids.has(b)
  }
}

// The singer is cast in this role, whose outfit lists the garment in this scene.
spec fn Wearers.wears_as(
  self,
  links: [Link],
  garment_id: Int,
  scene: Text,
  id: Int,
  role: Int,
) -> Bool {
  any link in links {
    link.garment_id == garment_id
      and @outfits.get(link.outfit_id) is some(outfit)
      and outfit.scene == scene
      and outfit.role_id == role
      and outfit.singer_ids.has(id)
  }
}

// The roles in which each singer wears a garment in one scene, by the singer's id.
type Scene = Map<Int, Set<Int>>

spec fn plays(scene: Scene, id: Int, role: Int) -> Bool {
  scene.get(id) is some(roles) and roles.has(role)
}

spec fn meet(scene: Scene, a: Int, b: Int) -> Bool {
  a != b
    and scene.get(a) is some(roles)
    and scene.get(b) is some(others)
    and any role in roles, other in others { role != other }
}

// Returns the ids of the singers who are together in a garment. It compares each scene's singers,
// which are few, and not its outfits, of which there may be thousands.
pub fn Wearers.together_in(self, links: [Link], garment_id: Int) -> Pairs {
  claim every a: Int, b: Int { result.has(a, b) == @are_together(links, garment_id, a, b) }

  scenes = @scenes_of(links, garment_id)
  var together = Pairs()
  for _, scene in scenes {
    invariant every a: Int, b: Int {
      together.has(a, b) == any name, done in scenes { not _rest.has(name) and meet(done, a, b) }
    }

    add_meetings(edit together, scene)
  }

  prove every a: Int, b: Int, name: Text {
    if scenes.get(name) is some(scene) and meet(scene, a, b) {
      @are_together(links, garment_id, a, b)
    }
  }

  prove every link in links, id: Int {
    if link.garment_id == garment_id
        and @outfits.get(link.outfit_id) is some(outfit)
        and outfit.singer_ids.has(id) {
      scenes.get(outfit.scene) is some(scene) and plays(scene, id, outfit.role_id)
    }
  }

  prove every a: Int, b: Int {
    if @are_together(links, garment_id, a, b) {
      any _, scene in scenes { meet(scene, a, b) }
    }
  }

  together
}

fn Wearers.scenes_of(self, links: [Link], garment_id: Int) -> Map<Text, Scene> {
  claim every name: Text, id: Int, role: Int {
    (result.get(name) is some(scene) and plays(scene, id, role))
      == @wears_as(links, garment_id, name, id, role)
  }

  var scenes = Map<Text, Scene>()
  for at, link in links {
    invariant every name: Text, id: Int, role: Int {
      (scenes.get(name) is some(scene) and plays(scene, id, role))
        == @wears_as(links[..at], garment_id, name, id, role)
    }

    if link.garment_id != garment_id { continue }
    outfit = @outfit_of(link)
    add_role(edit scenes.get_or_insert(outfit.scene, Scene()), outfit)
  }

  scenes
}

fn add_role(edit scene: Scene, outfit: Outfit) {
  claim every id: Int, role: Int {
    plays(scene, id, role)
      == (plays(old scene, id, role) or (role == outfit.role_id and outfit.singer_ids.has(id)))
  }

  for id in outfit.singer_ids { scene.get_or_insert(id, Set()).add(outfit.role_id) }
}

fn add_meetings(edit together: Pairs, scene: Scene) {
  claim every a: Int, b: Int {
    together.has(a, b) == ((old together).has(a, b) or meet(scene, a, b))
  }

  for a, roles in scene {
    invariant every x: Int, y: Int {
      together.has(x, y)
        == ((old together).has(x, y) or (meet(scene, x, y) and not _rest.has(min(x, y))))
    }

    spec before = together
    for b, others in scene {
      invariant every x: Int, y: Int {
        together.has(x, y)
          == (before.has(x, y)
            or (meet(scene, x, y) and min(x, y) == a and not _rest.has(max(x, y))))
      }

      if a < b and roles.any(role => others.any(other => other != role)) { together.add(a, b) }
    }
  }
}
