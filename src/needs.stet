// The planner's list of needs. Packages and weddings may only name these, so that "caterer" can't
// slip past a rule about "catering".
import error
import json { Json }
import server/db { Page, Tx }
import server/http { SignedIn }
import server/verbs { Verbs }
import ./access { KnownNeed, Planner }
import ./planning/wedding { Need }
import ./wire { Paging }

pub fn add_routes(edit router: http.Router<Text>) {
  router.read("GET /needs", list_needs)
  router.change("POST /needs", add_need)
}

fn list_needs(_: SignedIn<Text>, paging: Paging) -> Page<KnownNeed> {
  db.page<KnownNeed>(access.known_needs(), "name", paging.page())
}

data NewNeed is Json { name: Need }

fn add_need(planner: Planner, edit tx: Tx, new: NewNeed) {
  tx.execute("""
    insert into {access.all_needs(planner)} (name) values ({new.name}) on conflict (name) do nothing
    """)
}

pub fn check_known(edit tx: Tx, named: [Need]) {
  known = tx.all<Need>("select name from {access.known_needs()} known where name = any({named})")
  if named.first_where(need => not known.has(need)) is some(unknown) {
    refusal =
      error.bad_request("isn't one of the needs that GET /needs lists", code: "unknown_need")
    fail error.with_field(refusal, unknown)
  }
}
