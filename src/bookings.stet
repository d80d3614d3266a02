// A planner records what a couple has booked. A booking has its own copy of the package's terms, so
// nothing that the vendor does later changes it.
import error
import json { Json }
import sql
import server/db { Tx }
import server/http { Created }
import server/verbs { Verbs }
import ./access { Bookings, CoupleOrPlanner, Planner }
import ./packages
import ./planning/bill { Bill, Charge }
import ./planning/booking { Refusal }
import ./planning/offer { Package, Terms }
import ./planning/wedding { Need, Wedding }
import ./shortlists
import ./weddings { StoredWedding }
import ./wire

pub fn add_routes(edit router: http.Router<Text>) {
  router.with(wire.many_packages, group => {
    group.change("POST /weddings/:id/bookings", book)
    group.query("GET /weddings/:id/bookings", show_bookings)
  })

  router.change("DELETE /weddings/:id/bookings/:package_id", cancel)
}

data Booking is Json { package_id: Int }

// The transaction is serializable, so the wedding and its other bookings can't change under it.
fn book(planner: Planner, edit tx: Tx, id: Int, new: Booking) -> Created<Booking> {
  stored = error.found(tx.find<StoredWedding>(access.all_weddings(planner), id))
  bookings = access.bookings_to_edit(planner, id)
  booked = packages_in(edit tx, bookings.read_only())
  listed = shortlists.find_package(planner, edit tx, id, new.package_id)
  package = booking.admit(stored.wedding.value, booked, new.package_id, listed) catch refusal {
    fail conflict_for(refusal)
  }

  tx.execute("""
    insert into {bookings} (package_id, vendor_id, terms)
    values ({package.id}, {package.vendor_id}, {json.AsText<Terms>(package.terms)})
    """)
  Created(new)
}

fn conflict_for(refusal: Refusal) -> error.Error {
  match refusal {
    :already_booked => error.conflict("That package is already booked.", code: "already_booked")
    :not_on_shortlist =>
      error.conflict("That package isn't on the shortlist.", code: "not_on_shortlist")
    :unavailable =>
      error.conflict("That package doesn't take the date or the guest count.", code: "unavailable")
    :clash => error.conflict("That package clashes with one that's booked.", code: "clash")
    :over_quota => error.conflict(
      "A wedding may have at most {booking.max_per_wedding} bookings.",
      code: "over_quota",
    )
  }
}

fn cancel(planner: Planner, edit tx: Tx, id: Int, package_id: Int) {
  tx.must_change(
    "delete from {access.bookings_to_edit(planner, id)} where package_id = {package_id}"
  )
}

// Refuses a change to the wedding, or a trial of one, that its bookings don't allow.
pub fn check_change(wedding: Wedding, booked: [Package], changed: Wedding) {
  claim succeeds == booking.allows_change(wedding, booked, changed)

  if not booking.allows_change(wedding, booked, changed) {
    fail error.conflict("What's booked doesn't allow that date or guest count.", code: "booked")
  }
}

data Standing is Json {
  packages: List<Package>,
  charges: List<Charge>,
  committed_cents: Int,
  still_needed: List<Need>,
}

fn show_bookings(reader: CoupleOrPlanner, edit tx: Tx, id: Int) -> Standing {
  claim if succeeds {
    any weddings.show_wedding(_, _, wedding_id) returned stored {
      wedding_id == id
        and bill.is_true_bill(result.charges, result.packages, stored.wedding.value.guests)
        and result.committed_cents == result.charges.sum(charge => charge.cents)
        and result.committed_cents >= 0
    }
  }

  stored = weddings.show_wedding(reader, edit tx, id)
  booked = packages_of(reader, edit tx, id)
  committed = Bill.of(booked, stored.wedding.value.guests)
  Standing {
    packages: booked,
    charges: committed.charges,
    committed_cents: committed.total_cents,
    still_needed: booking.still_needed(stored.wedding.value, booked),
  }
}

pub fn packages_of(reader: CoupleOrPlanner, edit tx: Tx, wedding_id: Int) -> List<Package> {
  packages_in(edit tx, access.visible_bookings(reader, wedding_id))
}

// The booked packages on their kept terms, in order of id.
pub fn packages_in(edit tx: Tx, bookings: sql.Rows<Bookings>) -> List<Package> {
  packages.load(edit tx, "select package_id as id, vendor_id, terms from {bookings}")
}
