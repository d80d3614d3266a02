// A planner records what a couple has booked. A booking has its own copy of the package's terms, so
// nothing that the vendor does later changes it.
import error
import json { Json }
import server/db { Tx }
import server/http { Created }
import server/verbs { Verbs }
import ./access { CoupleOrPlanner, Planner }
import ./planning/bill { Bill, Charge }
import ./planning/booking { Refusal }
import ./planning/offer { Package, Terms }
import ./planning/wedding { Need }
import ./plans
import ./shortlists
import ./wire

pub fn add_routes(edit router: http.Router<Text>) {
  router.with(wire.many_packages, group => {
    group.change("POST /weddings/:id/bookings", book)
    group.query("GET /weddings/:id/bookings", show_bookings)
  })

  router.change("DELETE /weddings/:id/bookings/:package_id", cancel)
}

data Booking is Json { package_id: Int }

// The transaction is serializable, so the wedding and its other bookings can't change under it.
fn book(planner: Planner, edit tx: Tx, id: Int, new: Booking) -> Created<Booking> {
  plan = plans.load_any(planner, edit tx, id)
  listed = shortlists.find_package(planner, edit tx, id, new.package_id)
  package = booking.admit(plan.wedding, plan.booked, new.package_id, listed) catch refusal {
    fail conflict_for(refusal)
  }

  tx.execute("""
    insert into {access.bookings_to_edit(planner, id)} (package_id, vendor_id, terms)
    values ({package.id}, {package.vendor_id}, {json.AsText<Terms>(package.terms)})
    """)
  Created(new)
}

fn conflict_for(refusal: Refusal) -> error.Error {
  match refusal {
    :already_booked => error.conflict("That package is already booked.", code: "already_booked")
    :not_on_shortlist =>
      error.conflict("That package isn't on the shortlist.", code: "not_on_shortlist")
    :unavailable =>
      error.conflict("That package doesn't take the date or the guest count.", code: "unavailable")
    :clash => error.conflict("That package clashes with one that's booked.", code: "clash")
    :over_quota => error.conflict(
      "A wedding may have at most {booking.max_per_wedding} bookings.",
      code: "over_quota",
    )
  }
}

fn cancel(planner: Planner, edit tx: Tx, id: Int, package_id: Int) {
  tx.must_change(
    "delete from {access.bookings_to_edit(planner, id)} where package_id = {package_id}"
  )
}

data Standing is Json {
  packages: List<Package>,
  charges: List<Charge>,
  committed_cents: Int,
  still_needed: List<Need>,
}

fn show_bookings(reader: CoupleOrPlanner, edit tx: Tx, id: Int) -> Standing {
  claim if succeeds {
    any plans.load_visible(_, _, wedding_id) returned plan {
      wedding_id == id
        and bill.is_true_bill(result.charges, result.packages, plan.wedding.guests)
        and result.committed_cents == result.charges.sum(charge => charge.cents)
        and result.committed_cents >= 0
    }
  }

  plan = plans.load_visible(reader, edit tx, id)
  committed = Bill.of(plan.booked, plan.wedding.guests)
  Standing {
    packages: plan.booked,
    charges: committed.charges,
    committed_cents: committed.total_cents,
    still_needed: booking.still_needed(plan.wedding, plan.booked),
  }
}
