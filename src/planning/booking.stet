// What a wedding may book, and what follows from that. Throughout, `booked` has its bookings, on
// the terms that they keep.
import ./combination { are_compatible }
import ./offer { Package }
import ./report
import ./wedding { Need, Wedding }

pub const max_per_wedding = 100

pub type Refusal = already_booked | not_on_shortlist | unavailable | clash | over_quota

// Returns the package to book, or fails with the first refusal that applies. `listed` is that
// package on its current terms, if it's on the shortlist.
pub fn admit(wedding: Wedding, booked: [Package], package_id: Int, listed: Package?) -> Package {
  require if listed is some(package) { package.id == package_id }
  claim if succeeds { listed is some(package) and identical(result, package) }

  // Bookings that are compatible stay so, and no other booking is refused.
  claim if are_compatible(wedding, booked) and listed is some(package) {
    succeeds == (booked.size < 100 and are_compatible(wedding, booked + [package]))
  }

  if booked.any(each => each.id == package_id) { fail Refusal.already_booked }
  package = listed else fail Refusal.not_on_shortlist
  if package.terms.availability.misfit(wedding) is not none { fail Refusal.unavailable }
  if booked.any(each => each.clashes_with(package)) { fail Refusal.clash }
  if booked.size >= max_per_wedding { fail Refusal.over_quota }
  package
}

// Whether the couple may replace their wedding with `changed`.
pub fn allows_change(wedding: Wedding, booked: [Package], changed: Wedding) -> Bool {
  claim if are_compatible(wedding, booked) {
    result
      == (booked.is_empty() or (changed.date == wedding.date and are_compatible(changed, booked)))
  }

  claim if result {
    every package in booked { package.terms.availability.takes(changed) }
  }

  booked.all(
    package => changed.date == wedding.date and package.terms.availability.misfit(changed) is none
  )
}

// What combinations are made from, in order of id. A booking takes the place of its package on the
// shortlist, or is added if that has left.
pub fn candidates(booked: [Package], shortlist: [Package]) -> List<Package> {
  claim every package in booked {
    any kept in result { is_booking_of(kept, package) }
  }

  claim every listed in shortlist {
    if is_unbooked(listed, booked) {
      any other in result { identical(other, listed) }
    }
  }

  claim every candidate in result {
    (any package in booked { is_booking_of(candidate, package) })
      or any listed in shortlist { identical(candidate, listed) and is_unbooked(listed, booked) }
  }

  kept = booked.map(package => Package { ..copy package, is_booked: true })
  others = shortlist.filter(listed => booked.all(package => package.id != listed.id))
  (kept + others).sorted_by(package => package.id)
}

spec fn is_booking_of(kept: Package, package: Package) -> Bool {
  identical(kept, Package { ..package, is_booked: true })
}

spec fn is_unbooked(listed: Package, booked: [Package]) -> Bool {
  every package in booked { package.id != listed.id }
}

// The needs that would be gaps if nothing more were booked, once each and in order of name.
pub fn still_needed(wedding: Wedding, booked: [Package]) -> List<Need> {
  claim every need: Need { result.has(need) == is_unmet(need, wedding, booked) }

  Set.of(report.gaps(wedding, booked).map(gap => gap.need)).keys().sorted()
}

spec fn is_unmet(need: Need, wedding: Wedding, booked: [Package]) -> Bool {
  (wedding.needs.has(need) and not report.is_supplied(need, booked))
    or any package in booked { report.is_stuck_on(need, package, booked) }
}
