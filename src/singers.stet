// Singers and their measurements, which only wardrobe staff may see.
import error
import json { AsText, Json }
import sql { Row }
import server/db { Page, Tx }
import server/http { Created }
import server/verbs { Verbs }
import ./access { Wardrobe }
import ./api { Added, Name, Paging }
import ./fits { Measurements }

pub fn add_routes(edit router: http.Router<Text>) {
  router.read("GET /singers", list_singers)
  router.read("GET /singers/:id", show_singer)
  router.change("POST /singers", add_singer)
  router.change("PUT /singers/:id", replace_singer)
  router.change("DELETE /singers/:id", delete_singer)
}

data Singer is Json, Row { id: Int, name: Text, measurements: AsText<Measurements> }
data NewSinger is Json { name: Name, measurements: Measurements }

fn list_singers(staff: Wardrobe, paging: Paging) -> Page<Singer> {
  db.page<Singer>(access.singers(staff), "id", paging.page())
}

fn show_singer(staff: Wardrobe, id: Int) -> Singer {
  error.found(db.find<Singer>(access.singers(staff), id))
}

fn add_singer(staff: Wardrobe, edit tx: Tx, new: NewSinger) -> Created<Added> {
  api.created(tx.execute_one<Added>("""
    insert into {access.singers(staff)} (name, measurements)
    values ({new.name}, {AsText(new.measurements)}) returning id
    """))
}

fn replace_singer(staff: Wardrobe, edit tx: Tx, id: Int, new: NewSinger) {
  tx.must_change("""
    update {access.singers(staff)} set name = {new.name}, measurements = {AsText(new.measurements)}
    where id = {id}
    """)
}

// A foreign key refuses this, with a 409, while the singer is in a cast.
fn delete_singer(staff: Wardrobe, edit tx: Tx, id: Int) {
  tx.must_change("delete from {access.singers(staff)} where id = {id}")
}
