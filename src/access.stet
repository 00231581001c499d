// Who is calling, and which rows they may reach. A statement can't name a table. It takes each from
// one of these functions, whose parameter says who may have it.

import error
import json { Json }
import keys
import sql { Row }
import server/auth
import server/db { Tx }
import server/http { SignedIn, Staff }
import server/row
import server/tables
import server/verbs

// ## Callers

// In order of rank, and each may do all that those before it may.
pub type Job = buyer | wardrobe | admin
pub Job is Json
pub Job is Row

const wardrobe_rank = 1
expect wardrobe_rank == Int(Job.wardrobe)

pub type Employee = SignedIn<Text>
pub type Admin = Staff<Text>

// Someone who may see measurements.
pub check Wardrobe { pub by: Employee }

pub Wardrobe is verbs.Caller<Text> {
  role = wardrobe_rank
  checks = ["wardrobe"]

  fn admit(take by: Employee, _given: (), edit _tx: verbs.NoDatabase) -> Wardrobe {
    as_wardrobe(by)
  }
}

// A route's `role` has refused a buyer already, but a proof can't see that, and a new caller type
// could leave it out.
fn as_wardrobe(take by: Employee) -> Wardrobe {
  claim succeeds == (by.role >= Int(Job.wardrobe))

  if by.role < wardrobe_rank { fail error.forbidden() }
  Wardrobe { by }
}

// The first migration adds this account.
pub const admin_id = 1

data TokenOwner is Row { id: Int, job: Job }

// The admin's token is a setting. Every other is stored, as its hash.
pub fn sign_in(request: http.SignInRequest, admin_token: keys.Key) -> auth.SignIn<Text> {
  proof = auth.verify_key("ADMIN_TOKEN", request.bearer(), admin_token) catch e {
    return auth.key_unavailable(e)
  }

  if proof is not none {
    return auth.by_proof_lookup(proof, _ => :found("{admin_id}", Int(Job.admin)))
  }

  auth.by_hash(request.bearer(), hash => {
    owner = Accounts.whole().find_by_token<TokenOwner>("token_hash", hash) else return :unknown
    :found("{owner.id}", Int(owner.job))
  })
}

// ## Accounts

pub type Accounts {}

Accounts is tables.OfMember {
  name = "account"
  member_column = "id"
}

pub fn accounts(admin: Admin) -> sql.Writable<Accounts, sql.Everyone> {
  Accounts.whole().for_staff(admin)
}

// ## What every employee may reach

pub type Table<T> = sql.Writable<T, sql.Everyone>

pub type Suppliers {}
Suppliers is tables.Shared { name = "supplier" }
pub fn suppliers(_: Employee) -> Table<Suppliers> { Suppliers.rows() }

pub type Fabrics {}
Fabrics is tables.Shared { name = "fabric" }
pub fn fabrics(_: Employee) -> Table<Fabrics> { Fabrics.rows() }

pub type Productions {}
Productions is tables.Shared { name = "production" }
fn all_productions() -> Table<Productions> { Productions.rows() }
pub fn productions(_: Employee) -> sql.Rows<Productions> { all_productions().read_only() }

// ## What only wardrobe staff may reach

pub type Singers {}
Singers is tables.Shared { name = "singer" }
pub fn singers(_: Wardrobe) -> Table<Singers> { Singers.rows() }

// ## One production
// A handler that takes a Viewing, an Editing or a Recording is for wardrobe staff, and reaches only
// the rows of the production in its path.

data InProduction { production_id: Int }

pub check Viewing { pub id: Int, staff: Wardrobe }

pub Viewing is verbs.Caller<Text> {
  role = wardrobe_rank
  checks = ["wardrobe"]

  fn admit(take by: Employee, given: InProduction, edit tx: Tx) -> Viewing {
    check_exists(edit tx, given.production_id)
    Viewing { id: given.production_id, staff: as_wardrobe(by) }
  }
}

// A production that hasn't been revived. Once it has, its garments belong to the revival. Nobody
// else can change or revive it until this transaction ends, since it's either locked or new.
pub check Editing { pub id: Int, pub staff: Wardrobe }

pub Editing is verbs.Caller<Text> {
  role = wardrobe_rank
  checks = ["wardrobe", "not revived"]

  fn admit(take by: Employee, given: InProduction, edit tx: Tx) -> Editing {
    lock_unrevived(edit tx, given.production_id)
    Editing { id: given.production_id, staff: as_wardrobe(by) }
  }
}

// A production whose sewing is being recorded, which goes on after it's been revived. Like an
// Editing, it's locked until this transaction ends.
pub check Recording { pub id: Int, staff: Wardrobe }

pub Recording is verbs.Caller<Text> {
  role = wardrobe_rank
  checks = ["wardrobe"]

  fn admit(take by: Employee, given: InProduction, edit tx: Tx) -> Recording {
    lock(edit tx, given.production_id)
    Recording { id: given.production_id, staff: as_wardrobe(by) }
  }
}

fn check_exists(edit tx: Tx, id: Int) {
  _ = error.found(tx.one<Int>("select id from {all_productions()} where id = {id}"))
}

// Waits for the production's other writers, so that each later statement sees all that they saved.
fn lock(edit tx: Tx, id: Int) {
  _ = error.found(tx.one<Int>("select id from {all_productions()} where id = {id} for update"))
}

fn lock_unrevived(edit tx: Tx, id: Int) {
  lock(edit tx, id)
  if tx.one<Int>("select id from {all_productions()} where source_id = {id}") is some(revival) {
    fail error.conflict("this production was revived as production {revival}", code: "revived")
  }
}

pub fn add_production(staff: Wardrobe, edit tx: Tx, name: Str) -> Editing {
  Editing { id: insert_production(edit tx, name, source_id: none), staff }
}

// Locks this production, and adds an empty one as its revival.
pub fn Viewing.add_revival(self, edit tx: Tx, name: Str) -> Editing {
  lock_unrevived(edit tx, @id)
  Editing { id: insert_production(edit tx, name, source_id: @id), staff: @staff }
}

fn insert_production(edit tx: Tx, name: Str, source_id: Int?) -> Int {
  row.required(tx.execute_one<Int>("""
    insert into {all_productions()} (name, source_id) values ({name}, {source_id}) returning id
    """))
}

pub fn Editing.viewing(self) -> Viewing { Viewing { id: @id, staff: @staff } }
pub fn Recording.viewing(self) -> Viewing { Viewing { id: @id, staff: @staff } }
pub fn Editing.row(self) -> Table<Productions> { all_productions().where("id = {@id}") }

pub type Roles {}
Roles is tables.Shared { name = "role" }
pub fn Viewing.roles(self) -> sql.Rows<Roles> { roles_of(@staff, @id).read_only() }
pub fn Editing.roles(self) -> Table<Roles> { roles_of(@staff, @id) }

fn roles_of(_: Wardrobe, id: Int) -> Table<Roles> {
  Roles.rows().restrict_to("production_id = {id}")
}

pub type Garments {}
Garments is tables.Shared { name = "garment" }
pub fn Viewing.garments(self) -> sql.Rows<Garments> { garments_of(@staff, @id).read_only() }
pub fn Editing.garments(self) -> Table<Garments> { garments_of(@staff, @id) }

fn garments_of(_: Wardrobe, id: Int) -> Table<Garments> {
  Garments.rows().restrict_to("production_id = {id}")
}

pub type Lengths {}
Lengths is tables.Shared { name = "garment_fabric" }
pub fn Viewing.lengths(self) -> sql.Rows<Lengths> { lengths_of(@id).read_only() }
pub fn Editing.lengths(self) -> Table<Lengths> { lengths_of(@id) }
fn lengths_of(id: Int) -> Table<Lengths> { Lengths.rows().restrict_to("production_id = {id}") }

pub type Used {}
Used is tables.Shared { name = "used_fabric" }
pub fn Recording.used(self) -> Table<Used> { used_by(@id) }
fn used_by(id: Int) -> Table<Used> { Used.rows().restrict_to("production_id = {id}") }

pub type Pieces {}
Pieces is tables.Shared { name = "piece" }
pub fn Viewing.pieces(self) -> sql.Rows<Pieces> { pieces_of(@staff, @id).read_only() }
pub fn Editing.pieces(self) -> Table<Pieces> { pieces_of(@staff, @id) }
pub fn Recording.pieces(self) -> Table<Pieces> { pieces_of(@staff, @id) }

fn pieces_of(_: Wardrobe, id: Int) -> Table<Pieces> {
  Pieces.rows().restrict_to("production_id = {id}")
}

pub type Outfits {}
Outfits is tables.Shared { name = "outfit" }
pub fn Viewing.outfits(self) -> sql.Rows<Outfits> { outfits_of(@staff, @id).read_only() }
pub fn Editing.outfits(self) -> Table<Outfits> { outfits_of(@staff, @id) }

fn outfits_of(_: Wardrobe, id: Int) -> Table<Outfits> {
  Outfits.rows().restrict_to("production_id = {id}")
}

pub type Links {}
Links is tables.Shared { name = "outfit_garment" }
pub fn Viewing.links(self) -> sql.Rows<Links> { links_of(@staff, @id).read_only() }
pub fn Editing.links(self) -> Table<Links> { links_of(@staff, @id) }

fn links_of(_: Wardrobe, id: Int) -> Table<Links> {
  Links.rows().restrict_to("production_id = {id}")
}

pub type Castings {}
Castings is tables.Shared { name = "casting" }
pub fn Viewing.castings(self) -> sql.Rows<Castings> { castings_of(@staff, @id).read_only() }
pub fn Editing.castings(self) -> Table<Castings> { castings_of(@staff, @id) }

fn castings_of(_: Wardrobe, id: Int) -> Table<Castings> {
  Castings.rows().restrict_to("production_id = {id}")
}

pub data Remeasured is Row { singer_id: Int }

pub fn Viewing.remeasured(self) -> sql.Rows<Remeasured> {
  remeasured_among(@castings(), singers(@staff).read_only())
}

// The singers who no longer have every measurement that their casting kept, at the same value.
fn remeasured_among(
  castings: sql.Rows<Castings>,
  measured: sql.Rows<Singers>,
) -> sql.Rows<Remeasured> {
  """
    select distinct singer_id from {castings}
    where not measurements <@ (select measurements from {measured} where id = casting.singer_id)
    """
}

// ## The buyer's view of a production
// Any employee may have a Buying, so nothing that it gives may have a measurement, a size or a
// singer in it.

pub check Buying { id: Int, pub by: Employee }

pub Buying is verbs.Caller<Text> {
  checks = []

  fn admit(take by: Employee, given: InProduction, edit tx: Tx) -> Buying {
    check_exists(edit tx, given.production_id)
    Buying { id: given.production_id, by }
  }
}

pub fn Buying.lengths(self) -> sql.Rows<Lengths> { lengths_of(@id).read_only() }
pub fn Buying.used(self) -> sql.Rows<Used> { used_by(@id).read_only() }

// Any employee may change a production's orders, even once it's been revived. This holds its lock.
pub check Ordering { pub id: Int, pub by: Employee }

pub Ordering is verbs.Caller<Text> {
  checks = []

  fn admit(take by: Employee, given: InProduction, edit tx: Tx) -> Ordering {
    lock(edit tx, given.production_id)
    Ordering { id: given.production_id, by }
  }
}

pub type Orders {}
Orders is tables.Shared { name = "fabric_order" }
pub fn Viewing.orders(self) -> sql.Rows<Orders> { orders_of(@id).read_only() }
pub fn Buying.orders(self) -> sql.Rows<Orders> { orders_of(@id).read_only() }
pub fn Ordering.orders(self) -> Table<Orders> { orders_of(@id) }
fn orders_of(id: Int) -> Table<Orders> { Orders.rows().restrict_to("production_id = {id}") }

// The next three look at rows that a buyer may not see. They only build a query, and have no Tx to
// run it with, so all that can come of them is the columns that it selects.

// How many new pieces of a garment have to be made.
pub data Remake is Json, Row { garment_id: Int, garment: Text, pieces: Int }

pub fn Buying.remakes(self) -> sql.Rows<Remake> {
  garments = Garments.rows().where("production_id = {@id}").read_only()
  pieces = Pieces.rows().where("production_id = {@id}").read_only()
  """
    select id as garment_id, name as garment,
      (select count(*) from {pieces} where garment_id = garment.id and work = 'remake') as pieces
    from {garments}
    """
}

pub data Uncast is Row { roles: Int }

pub fn Buying.uncast(self) -> sql.Rows<Uncast> {
  roles = Roles.rows().where("production_id = {@id}").read_only()
  castings = Castings.rows().where("production_id = {@id}").read_only()
  "select count(*) as roles from {roles} where id not in (select role_id from {castings})"
}

pub data Staleness is Row { is_out_of_date: Bool }

pub fn Buying.staleness(self) -> sql.Rows<Staleness> {
  castings = Castings.rows().where("production_id = {@id}").read_only()
  remeasured = remeasured_among(castings, Singers.rows().read_only())
  "select exists (select from {remeasured} remeasured) as is_out_of_date"
}
