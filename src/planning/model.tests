// A slow and obvious planner, which tries every subset of the shortlist. It's written from SPEC.md
// and NOTES.md, and calls none of the real code.
import ./offer { Package, Price }
import ./wedding { Need, Wedding }

pub data Answer { package_ids: List<Int>, total_cents: Int }

// Every complete combination that has no smaller one inside it, with the cheapest first. Of a
// package's availability, it only knows `max_guests`.
pub fn every_answer(wedding: Wedding, shortlist: [Package]) -> List<Answer> {
  var complete = List<Int>(), answers = List<Answer>()
  for subset in 0..(1 << shortlist.size) {
    var chosen = List<Package>()
    for at, package in shortlist {
      if ((subset >> at) & 1) == 1 { chosen.push(package) }
    }

    if not can_be_booked(wedding, chosen) { continue }
    if not complete.any(smaller => (smaller & subset) == smaller) {
      total_cents = total(chosen, wedding.guests)
      answers.push(Answer { package_ids: chosen.map(package => package.id), total_cents })
    }

    complete.push(subset)
  }

  answers.sorted_by(answer => answer.total_cents)
}

fn vendors_of(need: Need, chosen: [Package]) -> List<Int> {
  chosen.filter(package => package.terms.includes.has(need)).map(package => package.vendor_id)
}

fn can_be_booked(wedding: Wedding, chosen: [Package]) -> Bool {
  for need in wedding.needs + chosen.flat_map(package => package.terms.extra_needs) {
    if vendors_of(need, chosen).is_empty() { return false }
  }

  for package in chosen {
    if package.terms.availability.max_guests is some(most) and wedding.guests > most {
      return false
    }

    for rule in package.terms.required_suppliers {
      approved = rule.vendor_ids + [package.vendor_id]
      if not vendors_of(rule.need, chosen).any(vendor => approved.has(vendor)) { return false }
    }

    for rule in package.terms.exclusive_suppliers {
      approved = rule.vendor_ids + [package.vendor_id]
      if not vendors_of(rule.need, chosen).all(vendor => approved.has(vendor)) { return false }
    }
  }

  vendors_of("venue", chosen).size <= 1
}

fn cost(price: Price, guests: Int) -> Int { price.flat_cents + guests * price.per_guest_cents }

fn total(chosen: [Package], guests: Int) -> Int {
  var spends = Map<Int, Int>(), fees = Map<(Int, Need, Int), Int>()
  for package in chosen {
    spends.get_or_insert(package.vendor_id, 0) += cost(package.terms.price, guests)
  }

  for package in chosen {
    edit spend = spends.get_or_insert(package.vendor_id, 0)
    spend = max(spend, package.terms.minimum_spend_cents)

    for rule in package.terms.outside_fees {
      for vendor in vendors_of(rule.need, chosen) {
        if vendor == package.vendor_id or rule.vendor_ids.has(vendor) { continue }
        edit fee = fees.get_or_insert((package.vendor_id, rule.need, vendor), 0)
        fee = max(fee, cost(rule.fee, guests))
      }
    }
  }

  spends.values().sum() + fees.values().sum()
}
