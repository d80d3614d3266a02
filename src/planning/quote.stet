// A combination as the couple is shown it.
import json { Json }
import ./bill { Bill, Charge, more_never_costs_less }
import ./combination { Combination }
import ./offer { Package, Suppliers }
import ./wedding { Need, Wedding }

pub type Quote {
  pub readonly total_cents: Int,
  // The total, less the bill for the booked packages alone.
  pub readonly still_to_book_cents: Int,
  pub readonly packages: List<QuotedPackage>,
  pub readonly charges: List<Charge>,
  pub readonly paid_twice: List<Overlap>,
  pub readonly extra_needs: List<ExtraNeed>,
}
  claim @total_cents == @charges.sum(charge => charge.cents)
  claim 0 <= @still_to_book_cents <= @total_cents

pub Quote is Json

pub data QuotedPackage {
  id: Int,
  name: Text,
  vendor_id: Int,
  vendor_name: Text,
  includes: List<Need>,
  booked: Bool,
}

// A need that two or more of the packages include.
pub data Overlap { need: Need, package_ids: List<Int> }

// A need that the couple didn't list. The other fields are packages' ids.
pub data ExtraNeed { need: Need, created_by: Int, covered_by: List<Int> }

pub fn Quote.of(combination: Combination) -> Quote {
  claim result.charges == Bill.of(combination.packages, combination.wedding.guests).charges
  claim result.describes(combination.wedding, combination.packages)

  bill = Bill.of(combination.packages, combination.wedding.guests)
  booked = combination.packages.filter(package => package.is_booked)
  committed = Bill.of(booked, combination.wedding.guests)
  proof more_never_costs_less(
    committed.charges, bill.charges, combination.packages, combination.wedding.guests,
  )
  Quote {
    total_cents: bill.total_cents,
    still_to_book_cents: bill.total_cents - committed.total_cents,
    packages: combination.packages.map(QuotedPackage.of),
    charges: bill.charges,
    paid_twice: overlaps(combination.packages),
    extra_needs: extra_needs(combination),
  }
}

// ## The rules

// All that the quote says is true of these packages at this wedding, and it leaves nothing out.
pub spec fn Quote.describes(self, wedding: Wedding, packages: [Package]) -> Bool {
  @packages.size == packages.size
    and (every at, shown in @packages { shown.stands_for(packages[at]) })
    and bill.is_true_bill(@charges, packages, wedding.guests)
    and is_committed(@total_cents - @still_to_book_cents, wedding, packages)
    and lists_overlaps(@paid_twice, packages)
    and lists_extra_needs(@extra_needs, wedding, packages)
}

// It's the bill for the booked packages alone.
spec fn is_committed(cents: Int, wedding: Wedding, packages: [Package]) -> Bool {
  any committed: Bill {
    committed.total_cents == cents
      and bill.is_true_bill(
        committed.charges,
        packages.filter(package => package.is_booked),
        wedding.guests,
      )
  }
}

spec fn QuotedPackage.stands_for(self, package: Package) -> Bool {
  @id == package.id
    and @name == package.terms.name
    and @vendor_id == package.vendor_id
    and @vendor_name == package.vendor_name
    and @includes == package.terms.includes.keys()
    and @booked == package.is_booked
}

spec fn ids_including(need: Need, packages: [Package]) -> [Int] {
  packages.filter(package => package.terms.includes.has(need)).map(package => package.id)
}

// Each need that several packages include is listed once, with all of them.
spec fn lists_overlaps(listed: [Overlap], packages: [Package]) -> Bool {
  (every overlap in listed {
    overlap.package_ids == ids_including(overlap.need, packages) and overlap.package_ids.size > 1
  })
    and (every need: Need {
      if ids_including(need, packages).size > 1 {
        any overlap in listed { overlap.need == need }
      }
    })
    and every later in 0..listed.size {
      every earlier in 0..later { listed[earlier].need != listed[later].need }
    }
}

// Each need that a package creates is listed, unless the couple asked for it, and no other is.
spec fn lists_extra_needs(listed: [ExtraNeed], wedding: Wedding, packages: [Package]) -> Bool {
  (every extra in listed {
    not wedding.needs.has(extra.need)
      and any package in packages { extra.comes_from(package, packages) }
  })
    and every package in packages {
      (every rule in package.terms.required_suppliers {
        wedding.needs.has(rule.need)
          or any extra in listed { extra.is_for_rule(rule, package, packages) }
      })
        and every need in package.terms.extra_needs {
          wedding.needs.has(need)
            or any extra in listed { extra.need == need and extra.created_by == package.id }
        }
    }
}

// If a package names a need in both ways, only its approved vendors cover it.
pub spec fn ExtraNeed.comes_from(self, package: Package, suppliers: [Package]) -> Bool {
  if any rule in package.terms.required_suppliers { rule.need == @need } {
    any rule in package.terms.required_suppliers { @is_for_rule(rule, package, suppliers) }
  } else {
    @created_by == package.id
      and package.terms.extra_needs.has(@need)
      and @covered_by == ids_including(@need, suppliers)
  }
}

pub spec fn ExtraNeed.is_for_rule(
  self,
  rule: Suppliers,
  package: Package,
  suppliers: [Package],
) -> Bool {
  @need == rule.need
    and @created_by == package.id
    and @covered_by
      == suppliers
        .filter(supplier => {
          supplier.terms.includes.has(rule.need)
            and (supplier.vendor_id == package.vendor_id or rule.vendor_ids.has(supplier.vendor_id))
        })
        .map(supplier => supplier.id)
}

// ## The parts of a quote

fn QuotedPackage.of(package: Package) -> QuotedPackage {
  QuotedPackage {
    id: package.id,
    name: package.terms.name,
    vendor_id: package.vendor_id,
    vendor_name: package.vendor_name,
    includes: package.terms.includes.keys(),
    booked: package.is_booked,
  }
}

fn overlaps(packages: [Package]) -> List<Overlap> {
  claim lists_overlaps(result, packages)

  var suppliers = Map<Need, List<Int>>()
  for at, package in packages {
    invariant every need: Need {
      (suppliers.get(need) else []) == ids_including(need, packages[..at])
    }

    for need in package.terms.includes {
      invariant every other: Need {
        (suppliers.get(other) else [])
          == ids_including(other, packages[..at])
            + if package.terms.includes.has(other) and not _rest.has(other) {
              [package.id]
            } else {
              []
            }
      }

      suppliers.get_or_insert(need, []).push(package.id)
    }
  }

  suppliers
    .map((need, package_ids) => Overlap { need, package_ids })
    .filter(overlap => overlap.package_ids.size > 1)
}

fn extra_needs(combination: Combination) -> List<ExtraNeed> {
  claim lists_extra_needs(result, combination.wedding, combination.packages)

  combination.packages
    .flat_map(package => needs_created_by(package, combination.packages))
    .filter(extra => not combination.wedding.needs.has(extra.need))
}

// Each need that `package` creates, with those of `suppliers` that would do for it.
pub fn needs_created_by(package: Package, suppliers: [Package]) -> List<ExtraNeed> {
  claim every extra in result { extra.comes_from(package, suppliers) }
  claim every rule in package.terms.required_suppliers {
    any extra in result { extra.is_for_rule(rule, package, suppliers) }
  }

  claim every need in package.terms.extra_needs {
    any extra in result { extra.need == need and extra.created_by == package.id }
  }

  var created = List<ExtraNeed>()
  for at, rule in package.terms.required_suppliers {
    invariant every extra in created { extra.comes_from(package, suppliers) }
    invariant every done in package.terms.required_suppliers[..at] {
      any extra in created { extra.is_for_rule(done, package, suppliers) }
    }

    covered_by = ids_where(suppliers, supplier => package.accepts(rule, supplier))
    created.push_unique(ExtraNeed { need: rule.need, created_by: package.id, covered_by })
  }

  for need in package.terms.extra_needs {
    invariant every extra in created { extra.comes_from(package, suppliers) }
    invariant every rule in package.terms.required_suppliers {
      any extra in created { extra.is_for_rule(rule, package, suppliers) }
    }

    if created.any(earlier => earlier.need == need) { continue }
    covered_by = ids_where(suppliers, supplier => supplier.includes(need))
    created.push(ExtraNeed { need, created_by: package.id, covered_by })
  }

  created
}

fn ids_where(packages: [Package], test: fn(Package) -> Bool) -> List<Int> {
  packages.filter_map(package => if test(package) { package.id } else { none })
}
