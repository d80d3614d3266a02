// The inputs, replies and limits that several routes share.
import json { Json }
import sql { Row }
import server/http
import server/owned

// A list's `after` and `limit`, from the query string.
pub type Paging = owned.Wanted<100>

pub data Added { id: Int }
pub Added is Json
pub Added is Row

// For a route that reads hundreds of packages, each of which may be as large as a request.
pub const many_packages = http.Options { cpu: 3s }
