// Who sings each role. Several singers may share a role, and one may have several.
import error
import json { AsText, Json }
import sql { Row }
import server/db { Tx }
import server/http
import server/verbs { Verbs }
import ./access { Editing, Viewing }
import ./api { Name }
import ./fits { Measurements }
import ./pieces { is_all_replanned }

pub fn add_routes(edit router: http.Router<Text>) {
  router.query("GET /productions/:production_id/cast", show_cast)
  router.change("PUT /productions/:production_id/cast", replace_cast)
}

type SingerIds = Set<Int> where 1 <= it.size <= 10, "needs 1 to 10 singers"

// A cast goes by the roles' names, which a revival shares with its source.
pub type Cast = Map<Name, SingerIds>

data CurrentCast is Json {
  cast: Map<Text, List<Int>>,
  remeasured: List<Int>,  // If there are any, the plan is out of date until the cast is sent again.
}

data CastRole is Row { name: Text, singer_ids: List<Int> }

fn show_cast(production: Viewing, edit tx: Tx) -> CurrentCast {
  roles = tx.all<CastRole>("""
    select name, array(
      select singer_id from {production.castings()} where role_id = role.id order by singer_id
    ) as singer_ids
    from {production.roles()} order by id
    """)
  remeasured = tx.all<Int>("select singer_id from {production.remeasured()} remeasured order by 1")
  CurrentCast { cast: Map.of(roles, role => (role.name, role.singer_ids)), remeasured }
}

// `remeasured` is ignored. It's only here so that a CurrentCast can be sent back as it is.
data NewCast is Json { cast: Cast, remeasured: json.RawJson? = none }

fn replace_cast(production: Editing, edit tx: Tx, new: NewCast) {
  set_cast(production, edit tx, new.cast)
}

data Role is Row { id: Int, name: Name }
data Singer is Row { id: Int, measurements: AsText<Measurements> }

// A casting keeps the singer's measurements as they were. Otherwise, measuring them again for a
// later opera would change the plan for garments that have been sewn.
data Casting is Row {
  production_id: Int,
  role_id: Int,
  singer_id: Int,
  measurements: AsText<Measurements>,
}

// Every role has to be cast, since one that's left out would be missing from the buyer's list.
pub fn set_cast(production: Editing, edit tx: Tx, cast: Cast) {
  claim if succeeds {
    after Editing.castings returned _ { is_all_replanned(production.id) }
  }

  singer_ids = cast.values().flat_map(ids => ids.keys())

  // The lock keeps them from being deleted, but not from being measured again.
  found = tx.all<Singer>("""
    select * from {access.singers(production.staff)} where id = any({singer_ids}) for key share
    """)
  api.check_found("singer", singer_ids, found.map(singer => singer.id))
  singers = Map.of(found, singer => (singer.id, singer.measurements))

  roles = tx.all<Role>("select * from {production.viewing().roles()} order by id")
  role_names = Set.of(roles.map(role => role.name))
  for name, _ in cast {
    if not role_names.has(name) { fail refusal(name, "there's no such role", "unknown_role") }
  }

  var castings = List<Casting>()
  for role in roles {
    ids = cast.get(role.name) else fail refusal(role.name, "this role has no singer", "uncast_role")
    for singer_id in ids {
      measurements = singers.get(singer_id) else panic("every singer was found")
      castings.push(Casting {
        production_id: production.id,
        role_id: role.id,
        singer_id,
        measurements,
      })
    }
  }

  tx.execute("delete from {production.castings()}")
  _ = tx.insert_all(production.castings(), castings)
  pieces.replan_all(production, edit tx)
}

fn refusal(role_name: Str, reason: Literal, code: Literal) -> error.Error {
  error.with_field(error.new(422, "{reason}", code: "{code}"), "cast.{role_name}")
}
