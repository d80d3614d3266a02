// A couple gives their wedding's date and guest count, and lists what it needs.
import error
import format { Flat }
import json { Json }
import sql { Row }
import server/db { Page, Tx }
import server/http { Created }
import server/row
import server/verbs { Verbs }
import ./access { Couple, CoupleOrPlanner }
import ./needs
import ./planning/wedding { Wedding }
import ./plans
import ./wire { Added, Paging }

const max_per_couple = 100

pub fn add_routes(edit router: http.Router<Text>) {
  router.change("POST /weddings", add_wedding)
  router.read("GET /weddings", list_weddings)
  router.query("GET /weddings/:id", show_wedding)
  router.with(wire.many_packages, group => group.change("PUT /weddings/:id", replace_wedding))
  router.change("DELETE /weddings/:id", delete_wedding)
}

data StoredWedding is Json, Row { id: Int, couple_id: Int, wedding: Flat<Wedding> }

fn list_weddings(user: CoupleOrPlanner, paging: Paging) -> Page<StoredWedding> {
  db.page<StoredWedding>(access.visible_weddings(user), "id", paging.page())
}

// Another couple's wedding gets 404, as if it didn't exist.
fn show_wedding(user: CoupleOrPlanner, edit tx: Tx, id: Int) -> StoredWedding {
  error.found(tx.find<StoredWedding>(access.visible_weddings(user), id))
}

fn add_wedding(couple: Couple, edit tx: Tx, new: Wedding) -> Created<Added> {
  needs.check_known(edit tx, new.needs)
  own = access.own_weddings(couple)
  if row.required(tx.one<Int>("select count(*) from {own}")) >= max_per_couple {
    fail error.conflict("A couple may have at most {max_per_couple} weddings.", code: "over_quota")
  }

  Created(row.required(tx.execute_one<Added>("""
    insert into {own} (date, guests, needs) values ({new.date}, {new.guests}, {new.needs}::text[])
    returning id
    """)))
}

fn replace_wedding(couple: Couple, edit tx: Tx, id: Int, new: Wedding) {
  needs.check_known(edit tx, new.needs)
  plans.load_own(couple, edit tx, id).check_change(new)
  tx.must_change("""
    update {access.own_weddings(couple)}
    set date = {new.date}, guests = {new.guests}, needs = {new.needs}::text[] where id = {id}
    """)
}

fn delete_wedding(couple: Couple, edit tx: Tx, id: Int) {
  plans.check_deletion(couple, edit tx, id)
  tx.must_change("delete from {access.own_weddings(couple)} where id = {id}")
}
