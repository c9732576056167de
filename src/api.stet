// What all of the routes have in common.
import json { Json }
import sql { Row }
import server/owned

pub type Name = Text where 1 <= it.char_count() <= 200

// The reply to a request that adds a row.
pub data Added is Json, Row { id: Int }

// Reads a page's `after` and `limit` from the query string.
pub type Paging = owned.Wanted<100>
