// Types that the routes of several modules share.
import json { Json }
import sql { Row }
import server/owned

pub type Name = Text
  where not it.is_blank() and it.char_count() <= 200, "must have 1 to 200 characters"

// A write replies with no more than this. Replies are stored, to answer a retry, so this keeps
// measurements from being copied there.
pub data Added is Json, Row { id: Int }

// Reads a list's `after` and `limit` from the query string.
pub type Paging = owned.Wanted<100>
