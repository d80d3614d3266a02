// A set of packages that a couple could really book. Only this module can make one, so whatever
// shows a Combination shows one that keeps these rules.
import ./offer { Package }
import ./wedding { Wedding, venue }

pub type Combination { pub readonly wedding: Wedding, pub readonly packages: List<Package> }
  claim leaves_no_gap(@wedding, @packages)
  claim keeps_exclusive_rules(@packages)
  claim all_take(@wedding, @packages)
  claim has_no_repeat_or_second_venue(@packages)

// ## The rules
// They read the packages' fields themselves, so that they share no helper with the code.

spec fn leaves_no_gap(wedding: Wedding, packages: [Package]) -> Bool {
  (every need in wedding.needs {
    any supplier in packages { supplier.terms.includes.has(need) }
  })
    and (every package in packages {
      every need in package.terms.extra_needs {
        any supplier in packages { supplier.terms.includes.has(need) }
      }
    })
    and every package in packages {
      every rule in package.terms.required_suppliers {
        any supplier in packages {
          supplier.terms.includes.has(rule.need)
            and (supplier.vendor_id == package.vendor_id or rule.vendor_ids.has(supplier.vendor_id))
        }
      }
    }
}

spec fn keeps_exclusive_rules(packages: [Package]) -> Bool {
  every package in packages {
    every rule in package.terms.exclusive_suppliers {
      every supplier in packages {
        if supplier.terms.includes.has(rule.need) {
          supplier.vendor_id == package.vendor_id or rule.vendor_ids.has(supplier.vendor_id)
        }
      }
    }
  }
}

spec fn all_take(wedding: Wedding, packages: [Package]) -> Bool {
  every package in packages { package.terms.availability.takes(wedding) }
}

// No package is there twice, and there's at most one venue.
spec fn has_no_repeat_or_second_venue(packages: [Package]) -> Bool {
  every later in 0..packages.size {
    every earlier in 0..later {
      packages[earlier].id != packages[later].id
        and not (packages[earlier].terms.includes.has("venue")
          and packages[later].terms.includes.has("venue"))
    }
  }
}

// They take the wedding and nothing in them conflicts, though they may leave gaps.
pub spec fn are_compatible(wedding: Wedding, packages: [Package]) -> Bool {
  all_take(wedding, packages)
    and keeps_exclusive_rules(packages)
    and has_no_repeat_or_second_venue(packages)
}

// They're complete and nothing in them conflicts, though they may be padded.
pub spec fn fit_together(wedding: Wedding, packages: [Package]) -> Bool {
  leaves_no_gap(wedding, packages)
    and keeps_exclusive_rules(packages)
    and packages.count(package => package.terms.includes.has("venue")) <= 1
}

// It's for this wedding, and has only these candidates, on the same terms.
pub spec fn Combination.is_from(self, wedding: Wedding, candidates: [Package]) -> Bool {
  @wedding == wedding and every package in @packages {
    any candidate in candidates { identical(candidate, package) }
  }
}

// It has each candidate that's booked, on the same terms.
pub spec fn Combination.keeps_bookings(self, candidates: [Package]) -> Bool {
  every candidate in candidates {
    if candidate.is_booked and candidate.terms.availability.takes(@wedding) {
      any package in @packages { identical(candidate, package) }
    }
  }
}

// ## The check

pub fn Combination.of(wedding: Wedding, take packages: List<Package>) -> Combination? {
  claim (result is not none)
    == (leaves_no_gap(wedding, old packages)
      and keeps_exclusive_rules(old packages)
      and all_take(wedding, old packages)
      and has_no_repeat_or_second_venue(old packages))
  claim if result is some(made) {
    made.wedding == wedding and identical(made.packages, old packages)
  }

  if not is_complete(wedding, packages) or has_barred_supplier(packages) { return none }
  if packages.any(package => package.terms.availability.misfit(wedding) is not none) { return none }
  if has_repeat_or_second_venue(packages) { return none }
  Combination { wedding, packages }
}

fn is_complete(wedding: Wedding, packages: [Package]) -> Bool {
  claim result == leaves_no_gap(wedding, packages)

  wedding.needs.all(need => packages.any(supplier => supplier.includes(need)))
    and packages.all(package => has_what_it_needs(package, packages))
}

fn has_what_it_needs(package: Package, packages: [Package]) -> Bool {
  package.terms.extra_needs.all(need => packages.any(supplier => supplier.includes(need)))
    and package.terms.required_suppliers.all(rule => {
      packages.any(supplier => package.accepts(rule, supplier))
    })
}

fn has_barred_supplier(packages: [Package]) -> Bool {
  claim result == not keeps_exclusive_rules(packages)

  packages.any(package => packages.any(supplier => package.bars(supplier)))
}

fn has_repeat_or_second_venue(packages: [Package]) -> Bool {
  claim result == not has_no_repeat_or_second_venue(packages)

  for later, package in packages {
    for earlier in 0..later {
      if packages[earlier].id == package.id { return true }
      if packages[earlier].includes(venue) and package.includes(venue) { return true }
    }
  }

  false
}
