// A wedding and its bookings, as the routes load them, and what those bookings keep a couple from
// doing. A wedding that the caller may not see gets 404, as if it didn't exist.
import error
import sql
import server/db { Tx }
import server/row
import ./access { Bookings, Couple, CoupleOrPlanner, Planner, Weddings }
import ./packages
import ./planning/booking
import ./planning/offer { Package }
import ./planning/wedding { Guests, Wedding }

// The booked packages are on their kept terms, in order of id.
pub data Plan { wedding: Wedding, booked: List<Package> }

// ## Loading

pub fn load_visible(reader: CoupleOrPlanner, edit tx: Tx, id: Int) -> Plan {
  load(edit tx, access.visible_weddings(reader), access.visible_bookings(reader, id), id)
}

pub fn load_own(couple: Couple, edit tx: Tx, id: Int) -> Plan {
  load(edit tx, access.own_weddings(couple).read_only(), access.own_bookings(couple, id), id)
}

pub fn load_any(planner: Planner, edit tx: Tx, id: Int) -> Plan {
  load(edit tx, access.all_weddings(planner), access.bookings_to_edit(planner, id).read_only(), id)
}

fn load(edit tx: Tx, weddings: sql.Rows<Weddings>, bookings: sql.Rows<Bookings>, id: Int) -> Plan {
  Plan {
    wedding: error.found(tx.one<Wedding>("select * from {weddings} where id = {id}")),
    booked: packages.load(edit tx, "select package_id as id, vendor_id, terms from {bookings}"),
  }
}

// ## What bookings refuse

fn refusal(why: error.Sentence) -> error.Error { error.conflict(why, code: "booked") }

pub fn Plan.check_change(self, changed: Wedding) {
  claim succeeds == booking.allows_change(@wedding, @booked, changed)

  if not booking.allows_change(@wedding, @booked, changed) {
    fail refusal("What's booked doesn't allow that date or guest count.")
  }
}

// The wedding as it would be with that many guests. It's refused whenever the real change would be,
// since a search would leave out a booking that doesn't take the count, and plan without it.
pub fn Plan.trial(self, guests: Guests) -> Wedding {
  tried = Wedding { ..@wedding, guests }
  @check_change(tried)
  tried
}

// It only counts the bookings, since their terms may come to megabytes.
pub fn check_deletion(couple: Couple, edit tx: Tx, id: Int) {
  if row.required(tx.one<Int>("select count(*) from {access.own_bookings(couple, id)}")) > 0 {
    fail refusal("A planner has to cancel the bookings first.")
  }
}
