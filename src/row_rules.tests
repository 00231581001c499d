// The rules of NOTES.md, written in SQL about the stored rows, which no proof can see. A test that
// adds these to the migrations gets a 500 from any request that would commit a row that breaks one.
//
// The real database doesn't have them, because they make the largest revivals far slower.
import sql
import server/db
import server/db_rules
import ./staging { as_guards, change_rows, guards, stage, two_acts, with_row_rules }

with staging

pub const steps: List<db.Step> = [
  // A garment's pieces name just the singers who wear it, each once.
  db_rules.always(
    "garment_has_its_singers",
    "garment",
    """
      array(select unnest(singer_ids) from piece where garment_id = garment.id order by 1) = array(
        select distinct casting.singer_id from outfit_garment link
        join outfit on outfit.id = link.outfit_id
        join casting on casting.role_id = outfit.role_id
        where link.garment_id = garment.id order by 1)
      """,
  ),
  // For each of its singers, each of the pattern's measures is within the limits that the piece
  // came with, and needs no more work once it's sewn.
  db_rules.always(
    "piece_fits_its_singers",
    "piece",
    """
      not exists (
        select from garment, casting, jsonb_array_elements(garment.pattern) wanted
        where garment.id = piece.garment_id
          and casting.production_id = piece.production_id
          and casting.singer_id = any(piece.singer_ids)
          and not exists (
            select from jsonb_array_elements(coalesce(piece.stock_fit, piece.fit)) came,
              jsonb_array_elements(piece.fit) sewn
            where came.value -> 'measure' = wanted.value -> 'measure'
              and sewn.value -> 'measure' = wanted.value -> 'measure'
              and (casting.measurements ->> (wanted.value ->> 'measure'))::int
                between (came.value ->> 'min')::int and (came.value ->> 'max')::int
              and (casting.measurements ->> (wanted.value ->> 'measure'))::int
                - (sewn.value ->> 'size')::int
                between -(sewn.value ->> 'ease')::int and (sewn.value ->> 'ease')::int))
      """,
  ),
  // In no scene is a piece needed by two singers, in two roles.
  db_rules.always(
    "piece_is_in_one_place",
    "piece",
    """
      not exists (
        select from outfit_garment link
        join outfit on outfit.id = link.outfit_id
        join casting on casting.role_id = outfit.role_id
        where link.garment_id = piece.garment_id and casting.singer_id = any(piece.singer_ids)
        group by outfit.scene
        having count(distinct casting.singer_id) > 1 and count(distinct casting.role_id) > 1)
      """,
  ),
  // A new revival has one copy of each of its source's garments. The copy is in the same scenes,
  // takes the same fabrics, and has the source's pieces as its stock.
  db_rules.on_insert(
    "revival_copies_each_garment_once",
    "production",
    """
      new.source_id is null or (
        array(select source_id from garment where production_id = new.id order by 1)
          = array(select id from garment where production_id = new.source_id order by 1)
        and not exists (
          select from garment made where made.production_id = new.id and (
            array(
              select (select source_id from outfit where id = link.outfit_id)
              from outfit_garment link where garment_id = made.id order by 1
            ) <> array(
              select outfit_id from outfit_garment where garment_id = made.source_id order by 1
            )
            or array(
              select array[fabric_id, length_cm] from garment_fabric
              where production_id = new.id and garment_id = made.id order by 1
            ) <> array(
              select array[fabric_id, length_cm] from garment_fabric
              where production_id = new.source_id and garment_id = made.source_id order by 1
            )
            or array(
              select stock_fit from piece
              where production_id = new.id and garment_id = made.id and stock_fit is not null
              order by number
            ) <> array(
              select fit from piece
              where production_id = new.source_id and garment_id = made.source_id order by number
            ))))
      """,
  ),
  // Planning deletes a garment's pieces and adds new ones, and does neither once they're handed on.
  db_rules.on_insert(
    "revived_gains_no_piece",
    "piece",
    "not exists (select from production where source_id = new.production_id)",
  ),
  db_rules.on_delete(
    "revived_loses_no_piece",
    "piece",
    "not exists (select from production where source_id = old.production_id)",
  ),
]

// ## Tests of the rules themselves

fn expect_broken(rule: Str, statement: sql.Statement) {
  change_rows(statement) catch e {
    expect "{e}".contains(rule)
    return
  }

  panic("the write was allowed")
}

test "each of the row rules refuses a bad write" {
  with_row_rules(() => {
    show = stage([720], scenes: two_acts)
    _ = show.revive([("Tosca", [1])])
    expect_broken("garment_has_its_singers", "delete from casting")
    expect_broken(
      "piece_fits_its_singers",
      "update casting set measurements = jsonb_build_object('waist', 731)",
    )
    expect_broken(
      "revival_copies_each_garment_once",
      "insert into production (name, source_id) values ('Empty', 2)",
    )
    expect_broken("revived_loses_no_piece", "delete from piece where production_id = 1")
    expect_broken(
      "revived_gains_no_piece",
      "insert into piece values (1, 1, 2, 'spare', '[]', '[]')",
    )
  })
}

test "the row rules refuse a change of scene that puts one piece on two singers" {
  with_row_rules(() => {
    show = stage([700, 705], guards)
    show.move_second_guard_to("Act 2")
    show.cast(as_guards([1], [2]))
    expect_broken("piece_is_in_one_place", "update outfit set scene = 'Act 1'")
  })
}
