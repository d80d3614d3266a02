// What a couple is told about their candidates, which are their bookings and the rest of their
// shortlist: the cheapest combinations, and what stands in the way of others.
import json { Json }
import ./availability { Misfit }
import ./clashes { Clash }
import ./combination { Combination }
import ./offer { Package, Suppliers }
import ./quote { Quote }
import ./search { Count }
import ./wedding { Guests, Need, Wedding }

pub data Report {
  // The count that the rest was worked out for.
  guests: Guests,
  combinations: List<Quote>,
  left_out: List<LeftOut>,
  gaps: List<Gap>,
  clashes: List<Clash>,
}

pub Report is Json

// A package that doesn't take the wedding's date or guest count.
pub data LeftOut { package_id: Int, reason: Misfit }

// A need that none of the other packages would do for. It's the couple's own, or else the package
// that creates it can't be used.
pub data Gap { need: Need, created_by: Int? = none }

pub fn Report.of(wedding: Wedding, candidates: [Package], count: Count) -> Report {
  claim result.answers(wedding, candidates, count)

  var left_out = List<LeftOut>(), usable = List<Package>()
  for at, package in candidates {
    invariant identical(usable[..], taking(wedding, candidates[..at]))
    invariant lists_misfits(left_out, wedding, candidates[..at])

    match package.terms.availability.misfit(wedding) {
      some(reason) => left_out.push(LeftOut { package_id: package.id, reason })
      none => usable.push(package)
    }
  }

  // The search's order isn't proved, so this goes by the totals that are shown.
  quotes = search.cheapest(wedding, usable, count).map(Quote.of)
  combinations = quotes.sorted_by(shown => shown.total_cents)
  found_gaps = gaps(wedding, usable)

  // A need of the couple's own that has no supplier is reason enough.
  needs_reason = combinations.is_empty() and found_gaps.all(gap => gap.created_by is not none)
  Report {
    guests: wedding.guests,
    combinations,
    left_out,
    gaps: found_gaps,
    clashes: if needs_reason { clashes.among(usable) } else { [] },
  }
}

// ## The rules

// That the combinations are the cheapest, and that any is found, is left to search_model.tests.
pub spec fn Report.answers(self, wedding: Wedding, candidates: [Package], count: Int) -> Bool {
  @guests == wedding.guests
    and (every shown in @combinations { is_quote_for(shown, wedding, candidates) })
    and @combinations.size <= count
    and is_cheapest_first(@combinations)
    and lists_misfits(@left_out, wedding, candidates)
    and lists_gaps(@gaps, wedding, taking(wedding, candidates))
    and @lists_clashes_when_due(wedding, taking(wedding, candidates))
}

// Each combination shows every one of these packages as booked.
pub spec fn Report.keeps(self, booked: [Package]) -> Bool {
  every shown in @combinations {
    every package in booked {
      any listed in shown.packages { listed.id == package.id and listed.booked }
    }
  }
}

spec fn Report.lists_clashes_when_due(self, wedding: Wedding, usable: [Package]) -> Bool {
  if @combinations.is_empty() and every need in wedding.needs { is_supplied(need, usable) } {
    clashes.lists_clashes(@clashes, usable)
  } else {
    @clashes.is_empty()
  }
}

// Every Combination keeps the rules in combination.stet, so the quote's packages do.
spec fn is_quote_for(shown: Quote, wedding: Wedding, candidates: [Package]) -> Bool {
  any found: Combination {
    found.is_from(wedding, candidates)
      and found.keeps_bookings(candidates)
      and shown.describes(wedding, found.packages)
  }
}

spec fn is_cheapest_first(quotes: [Quote]) -> Bool {
  every later in 0..quotes.size {
    every earlier in 0..later { quotes[earlier].total_cents <= quotes[later].total_cents }
  }
}

spec fn taking(wedding: Wedding, candidates: [Package]) -> [Package] {
  candidates.filter(package => package.terms.availability.takes(wedding))
}

// Just the packages that don't take the wedding are listed, each with a reason that's true.
spec fn lists_misfits(listed: [LeftOut], wedding: Wedding, candidates: [Package]) -> Bool {
  misfits = candidates.filter(package => not package.terms.availability.takes(wedding))
  listed.size == misfits.size and every at, entry in listed {
    entry.package_id == misfits[at].id
      and entry.reason.is_true_of(misfits[at].terms.availability, wedding)
  }
}

// Each gap that's listed is real, and each need that has no supplier is listed.
spec fn lists_gaps(listed: [Gap], wedding: Wedding, usable: [Package]) -> Bool {
  (every gap in listed { gap.is_real(wedding, usable) })
    and (every need in wedding.needs { is_supplied(need, usable) or has_gap(listed, need, none) })
    and every package in usable { lists_gaps_of(package, listed, usable) }
}

spec fn lists_gaps_of(package: Package, listed: [Gap], usable: [Package]) -> Bool {
  (every need in package.terms.extra_needs {
    is_supplied(need, usable) or has_gap(listed, need, package.id)
  })
    and every rule in package.terms.required_suppliers {
      can_be_met(rule, package, usable) or has_gap(listed, rule.need, package.id)
    }
}

spec fn Gap.is_real(self, wedding: Wedding, usable: [Package]) -> Bool {
  match @created_by {
    none => wedding.needs.has(@need) and not is_supplied(@need, usable)
    some(id) => any package in usable { package.id == id and is_stuck_on(@need, package, usable) }
  }
}

pub spec fn is_stuck_on(need: Need, package: Package, usable: [Package]) -> Bool {
  (package.terms.extra_needs.has(need) and not is_supplied(need, usable))
    or any rule in package.terms.required_suppliers {
      rule.need == need and not can_be_met(rule, package, usable)
    }
}

spec fn has_gap(listed: [Gap], need: Need, created_by: Int?) -> Bool {
  any gap in listed { gap.need == need and gap.created_by == created_by }
}

pub spec fn is_supplied(need: Need, usable: [Package]) -> Bool {
  any supplier in usable { supplier.terms.includes.has(need) }
}

spec fn can_be_met(rule: Suppliers, package: Package, usable: [Package]) -> Bool {
  any supplier in usable {
    supplier.terms.includes.has(rule.need)
      and (supplier.vendor_id == package.vendor_id or rule.vendor_ids.has(supplier.vendor_id))
  }
}

// A couple is never left without a reason. If they're told of no combination, gap or clash, then
// all of the packages that take their wedding fit together, and it's the search that's at fault.
pub proof fn there_is_no_other_reason(
  report: Report,
  wedding: Wedding,
  candidates: [Package],
  count: Int,
) {
  require report.answers(wedding, candidates, count)
  require report.combinations.is_empty() and report.gaps.is_empty() and report.clashes.is_empty()
  claim combination.fit_together(wedding, taking(wedding, candidates))
}

// A booking is never dropped, so long as it takes the wedding.
pub proof fn bookings_are_kept(
  report: Report,
  wedding: Wedding,
  candidates: [Package],
  count: Int,
  booked: [Package],
) {
  require report.answers(wedding, candidates, count)
  require every package in booked {
    any candidate in candidates {
      candidate.id == package.id
        and candidate.is_booked
        and candidate.terms.availability.takes(wedding)
    }
  }

  claim report.keeps(booked)
}

// ## The gaps

pub fn gaps(wedding: Wedding, usable: [Package]) -> List<Gap> {
  claim lists_gaps(result, wedding, usable)

  var found = List<Gap>()
  for need in wedding.needs {
    if not usable.any(package => package.includes(need)) { found.push_unique(Gap { need }) }
  }

  found + usable.flat_map(package => gaps_created_by(package, usable))
}

fn gaps_created_by(package: Package, usable: [Package]) -> List<Gap> {
  claim every gap in result {
    gap.created_by == package.id and is_stuck_on(gap.need, package, usable)
  }

  claim lists_gaps_of(package, result, usable)

  created = quote.needs_created_by(package, usable)
  prove every extra in created {
    if extra.covered_by.is_empty() { is_stuck_on(extra.need, package, usable) }
  }

  prove every extra in created {
    extra.created_by == package.id
      and (is_supplied(extra.need, usable) or extra.covered_by.is_empty())
  }

  prove every rule in package.terms.required_suppliers {
    can_be_met(rule, package, usable)
      or any extra in created { extra.need == rule.need and extra.covered_by.is_empty() }
  }

  created
    .filter(extra => extra.covered_by.is_empty())
    .map(extra => Gap { need: extra.need, created_by: extra.created_by })
}
