// What the routes of several modules share.
import error
import json { Json }
import sql { Row }
import server/http { Created }
import server/owned
import server/row

pub type Name = Text
  where not it.is_blank() and it.char_count() <= 200, "must have 1 to 200 characters"

// A write replies with no more than this. Replies are stored, to answer a retry, so this keeps
// measurements from being copied there.
pub data Added is Json, Row { id: Int }

pub fn created(inserted: Added?) -> Created<Added> { Created(row.required(inserted)) }

// Reads a list's `after` and `limit` from the query string.
pub type Paging = owned.Wanted<100>

// Refuses a request whose body names a row that isn't among those found.
pub fn check_found(kind: Literal, wanted: [Int], found: [Int]) {
  known = Set.of(found)
  for id in wanted {
    if not known.has(id) {
      fail error.new(422, "there's no {kind} {id}", code: "unknown_id")
    }
  }
}
