// Who is calling, and which rows they may reach. A statement can't name a table. It takes each from
// one of these functions, whose parameter says who may have it.

import json { Json }
import keys
import sql { Row }
import server/auth
import server/http { SignedIn, Staff }
import server/tables
import server/verbs

// ## Callers

// In order of rank, and each may do all that those before it may.
pub type Job = buyer | wardrobe | admin
pub Job is Json
pub Job is Row

const wardrobe_rank = 1
expect wardrobe_rank == Int(Job.wardrobe)

pub type Employee = SignedIn<Text>
pub type Wardrobe = verbs.HasRole<Text, wardrobe_rank>
pub type Admin = Staff<Text>

// The first migration adds this account.
const admin_id: Str = "1"

data TokenOwner is Row { id: Int, job: Job }

// The admin's token is a setting. Every other is stored, as its hash.
pub fn sign_in(request: http.SignInRequest, admin_token: keys.Key) -> auth.SignIn<Text> {
  proof = auth.verify_key("ADMIN_TOKEN", request.bearer(), admin_token) catch e {
    return auth.key_unavailable(e)
  }

  if proof is not none {
    return auth.by_proof_lookup(proof, _ => :found(copy admin_id, Int(Job.admin)))
  }

  auth.by_hash(request.bearer(), hash => {
    owner = Accounts.whole().find_by_token<TokenOwner>("token_hash", hash) else return :unknown
    :found("{owner.id}", Int(owner.job))
  })
}

// ## Accounts

pub type Accounts {}

Accounts is tables.OfMember {
  name = "account"
  member_column = "id"
}

pub fn accounts(admin: Admin) -> sql.Writable<Accounts, sql.Everyone> {
  Accounts.whole().for_staff(admin)
}

// ## What every employee may reach

pub type Table<T> = sql.Writable<T, sql.Everyone>

pub type Suppliers {}
Suppliers is tables.Shared { name = "supplier" }
pub fn suppliers(_: Employee) -> Table<Suppliers> { Suppliers.rows() }

pub type Fabrics {}
Fabrics is tables.Shared { name = "fabric" }
pub fn fabrics(_: Employee) -> Table<Fabrics> { Fabrics.rows() }

// ## What only wardrobe staff may reach

pub type Singers {}
Singers is tables.Shared { name = "singer" }
pub fn singers(_: Wardrobe) -> Table<Singers> { Singers.rows() }
