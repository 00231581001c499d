// How large a production may be. These are far above any real opera's needs, and keep a revival,
// which is one transaction, to a matter of seconds.
import error
import sql
import server/db { Tx }
import server/row

pub table Quota           | most: Int {
  roles_per_production    | 500
  outfits_per_production  | 2000
  garments_per_production | 2000
  pieces_per_production   | 10_000
  pieces_per_garment      | 100
  singers_per_garment     | 50
}

// Fails if `count` is over the quota, which rolls back the change that made it so.
pub fn Quota.check(self, count: Int) {
  if count > @most {
    fail error.conflict("the quota of {self} is {@most}", code: "over_quota")
  }
}

pub fn Quota.check_rows<T: sql.Named>(self, edit tx: Tx, rows: sql.Rows<T>) {
  @check(row.required(tx.one<Int>("select count(*) from {rows}")))
}
