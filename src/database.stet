// The tables. Each foreign key between a production's rows includes production_id, so that none
// but a source_id can lead into another production.
//
// Postgres has no statistics on a production that's just been made, and takes it to have one row in
// each table. It may then pick any index that begins with production_id, so a table has only one of
// those. It may also join by comparing every pair of rows, so the large joins are done with Maps.
import server/db
import server/idempotency_sql

pub type Migrations {}

// At startup the server runs any of these that it hasn't run before. To change a table, add a step
// at the end, and never edit one that has run.
pub Migrations is db.Schema {
  steps = [
    // Another app has another id, so neither starts on the other's database.
    db.app_id("84f1b8f30adc12e9"),
    idempotency_sql.create_table,
    db.step(
      "create_account",
      """
        create table account (
          id bigserial primary key,
          name text not null,
          job text not null check (job in ('buyer', 'wardrobe', 'admin')),
          token_hash bytea unique);
        insert into account (name, job) values ('admin', 'admin')
        """,
    ),
    db.step(
      "create_catalog",
      """
        create table supplier (
          id bigserial primary key,
          name text not null,
          contact text not null);
        create table fabric (
          id bigserial primary key,
          name text not null,
          supplier_id bigint not null references supplier)
        """,
    ),
    db.step(
      "create_singer",
      """
        create table singer (
          id bigserial primary key,
          name text not null,
          measurements jsonb not null)
        """,
    ),
    db.step(
      "create_production",
      """
        create table production (
          id bigserial primary key,
          name text not null);
        create table role (
          id bigserial primary key,
          production_id bigint not null references production on delete cascade,
          name text not null,
          unique (production_id, id),
          unique (name, production_id))
        """,
    ),
    db.step(
      "create_garment",
      """
        create table garment (
          id bigserial primary key,
          production_id bigint not null references production on delete cascade,
          name text not null,
          pattern jsonb not null,
          unique (production_id, id));
        create table garment_fabric (
          production_id bigint not null,
          garment_id bigint not null,
          fabric_id bigint not null references fabric,
          length_cm bigint not null check (length_cm > 0),
          primary key (production_id, garment_id, fabric_id),
          foreign key (production_id, garment_id) references garment (production_id, id)
            on delete cascade);
        create table piece (
          production_id bigint not null,
          garment_id bigint not null,
          number bigint not null,
          work text not null check (work in ('keep', 'alter', 'remake', 'spare')),
          stock_fit jsonb,
          fit jsonb not null,
          primary key (production_id, garment_id, number),
          foreign key (production_id, garment_id) references garment (production_id, id)
            on delete cascade,
          constraint remade_unless_in_stock check ((work = 'remake') = (stock_fit is null)),
          constraint altered_if_changed check ((work = 'alter') = (fit <> stock_fit)))
        """,
    ),
    db.step(
      "create_outfit",
      """
        create table outfit (
          id bigserial primary key,
          production_id bigint not null,
          role_id bigint not null,
          scene text not null,
          unique (production_id, id),
          foreign key (production_id, role_id) references role (production_id, id)
            on delete cascade);
        create index on outfit (role_id);
        create table outfit_garment (
          production_id bigint not null,
          outfit_id bigint not null,
          garment_id bigint not null,
          primary key (outfit_id, garment_id),
          foreign key (production_id, outfit_id) references outfit (production_id, id)
            on delete cascade,
          foreign key (production_id, garment_id) references garment (production_id, id)
            on delete cascade);
        create index on outfit_garment (garment_id)
        """,
    ),
    db.step(
      "create_casting",
      """
        create table casting (
          production_id bigint not null,
          role_id bigint not null,
          singer_id bigint not null references singer,
          measurements jsonb not null,
          primary key (production_id, role_id, singer_id),
          foreign key (production_id, role_id) references role (production_id, id)
            on delete cascade);
        create index on casting (singer_id)
        """,
    ),
    db.step(
      "add_wearers",
      """
        alter table piece
          add singer_ids bigint[] not null default '\{}',
          add constraint worn_unless_spare check ((work = 'spare') = (cardinality(singer_ids) = 0))
        """,
    ),
    // These name what a revival's row was copied from. Each is unique, so nothing is copied twice.
    db.step(
      "add_sources",
      """
        alter table production add source_id bigint unique references production;
        alter table role add source_id bigint unique references role;
        alter table outfit add source_id bigint unique references outfit;
        alter table garment add source_id bigint unique references garment
        """,
    ),
    // This account's token is a setting. No request could revoke a stored one beside it.
    db.step("clear_admin_token", "update account set token_hash = null where id = 1"),
    db.step(
      "create_order",
      """
        create table fabric_order (
          id bigserial primary key,
          production_id bigint not null references production,
          fabric_id bigint not null references fabric,
          length_cm bigint not null check (length_cm > 0),
          unique (production_id, id))
        """,
    ),
    db.step(
      "add_was_sewn",
      """
        alter table piece
          add was_sewn boolean not null default false,
          add constraint in_stock_if_sewn check (stock_fit is not null or not was_sewn)
        """,
    ),
    // This doesn't name the garments, since what they used outlasts them.
    db.step(
      "create_used_fabric",
      """
        create table used_fabric (
          production_id bigint not null references production on delete cascade,
          fabric_id bigint not null references fabric,
          length_cm bigint not null check (length_cm > 0),
          primary key (production_id, fabric_id))
        """,
    ),
    db.step("add_planned_for", "alter table piece add planned_for bigint"),
  ]
}
