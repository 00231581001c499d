// The workroom's list of what's still to be sewn.
import json { Json }
import sql { Row }
import server/db { Page, Tx }
import server/http
import server/verbs { Verbs }
import ./access { Viewing }
import ./garments { GarmentPaging, Piece }
import ./pieces

pub fn add_routes(edit router: http.Router<Text>) {
  router.query("GET /productions/:production_id/work", list_work)
}

data Named is Row { id: Int, name: Text }
data GarmentToSew is Json { id: Int, name: Text, pieces: List<Piece> }

fn list_work(production: Viewing, edit tx: Tx, paging: GarmentPaging) -> Page<GarmentToSew> {
  // Postgres would turn an `exists` into a join, which database.stet says to avoid.
  unfinished = production.garments().where("""
    (select count(*) from {production.pieces()}
      where piece.garment_id = garment.id and piece.work in ('alter', 'remake')) > 0
    """)
  page = tx.page<Named>(unfinished, "id", paging.page())
  stored = pieces.of_garments(production, edit tx, page.items.map(garment => garment.id))
  items = page.items.map(garment => {
    own_pieces = stored.get(garment.id) else panic("a query sees the database at one moment")
    to_sew = own_pieces.filter(piece => piece.work is :alter | :remake)
    GarmentToSew {
      id: garment.id,
      name: garment.name,
      pieces: to_sew.map(piece => garments.describe(piece)),
    }
  })

  Page { items, next: page.next }
}
