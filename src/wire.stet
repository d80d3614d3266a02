// The inputs and replies that several routes share.
import json { Json }
import sql { Row }
import server/owned

// A list's `after` and `limit`, from the query string.
pub type Paging = owned.Wanted<100>

pub data Added { id: Int }
pub Added is Json
pub Added is Row
