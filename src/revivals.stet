// Copies a production for a new cast.
import json { Json }
import server/db { Tx }
import server/http { Created }
import server/verbs { Verbs }
import ./access { Editing, Viewing }
import ./api { Added, Name }
import ./casts { Cast }

pub fn add_routes(edit router: http.Router<Text>) {
  router.change("POST /productions/:production_id/revival", revive)
}

data NewRevival is Json { name: Name, cast: Cast }

// The source is a Viewing, so nothing here can change it.
fn revive(source: Viewing, edit tx: Tx, new: NewRevival) -> Created<Added> {
  revival = source.add_revival(edit tx, new.name)
  copy_garments(source, revival, edit tx)
  copy_outfits(source, revival, edit tx)
  casts.set_cast(revival, edit tx, new.cast)
  Created(Added { id: revival.id })
}

// This goes by the production's own list of garments, and not through the outfits, so that each is
// copied once however many scenes it's in.
fn copy_garments(source: Viewing, revival: Editing, edit tx: Tx) {
  tx.execute("""
    insert into {revival.garments()} (production_id, source_id, name, pattern)
    select {revival.id}, id, name, pattern from {source.garments()} order by id
    """)
  tx.execute("""
    insert into {revival.lengths()} (production_id, garment_id, fabric_id, length_cm)
    select {revival.id}, garment.id, fabric_id, length_cm
    from {source.lengths()} join {revival.garments()} on garment.source_id = garment_id
    """)

  // The revival's stock is every piece of the source, as it is once the source's sewing is done.
  tx.execute("""
    insert into {revival.pieces()} (production_id, garment_id, number, work, stock_fit, fit)
    select {revival.id}, garment.id, number, 'spare', fit, fit
    from {source.pieces()} join {revival.garments()} on garment.source_id = garment_id
    """)
}

fn copy_outfits(source: Viewing, revival: Editing, edit tx: Tx) {
  tx.execute("""
    insert into {revival.roles()} (production_id, source_id, name)
    select {revival.id}, id, name from {source.roles()} order by id
    """)
  tx.execute("""
    insert into {revival.outfits()} (production_id, source_id, role_id, scene)
    select {revival.id}, outfit.id, role.id, scene
    from {source.outfits()} join {revival.roles()} on role.source_id = role_id order by outfit.id
    """)
  tx.execute("""
    insert into {revival.links()} (production_id, outfit_id, garment_id)
    select {revival.id}, outfit.id, garment.id from {source.links()}
    join {revival.outfits()} on outfit.source_id = outfit_id
    join {revival.garments()} on garment.source_id = garment_id
    """)
}
