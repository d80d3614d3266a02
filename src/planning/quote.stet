// A combination as the couple is shown it.
import json { Json }
import ./bill { Bill, Charge }
import ./combination { Combination }
import ./offer { Package }
import ./wedding { Need }

pub type Quote {
  pub readonly total_cents: Int,
  pub readonly packages: List<QuotedPackage>,
  pub readonly charges: List<Charge>,
  pub readonly paid_twice: List<Overlap>,
  pub readonly extra_needs: List<ExtraNeed>,
}
  claim @total_cents == @charges.sum(charge => charge.cents)

pub Quote is Json

pub data QuotedPackage {
  id: Int,
  name: Text,
  vendor_id: Int,
  vendor_name: Text,
  includes: List<Need>,
}

// A need that two or more of the packages include.
pub data Overlap { need: Need, package_ids: List<Int> }

// A need that the couple didn't list. The other fields are packages' ids.
pub data ExtraNeed { need: Need, created_by: Int, covered_by: List<Int> }

pub fn Quote.of(combination: Combination) -> Quote {
  claim result.charges == Bill.of(combination.packages, combination.wedding.guests).charges
  claim result.packages.map(package => package.id)
    == combination.packages.map(package => package.id)

  bill = Bill.of(combination.packages, combination.wedding.guests)
  Quote {
    total_cents: bill.total_cents,
    packages: combination.packages.map(QuotedPackage.of),
    charges: bill.charges,
    paid_twice: overlaps(combination.packages),
    extra_needs: extra_needs(combination),
  }
}

fn QuotedPackage.of(package: Package) -> QuotedPackage {
  QuotedPackage {
    id: package.id,
    name: package.terms.name,
    vendor_id: package.vendor_id,
    vendor_name: package.vendor_name,
    includes: package.terms.includes.keys(),
  }
}

fn overlaps(packages: [Package]) -> List<Overlap> {
  var suppliers = Map<Need, List<Int>>()
  for package in packages {
    for need in package.terms.includes { suppliers.get_or_insert(need, []).push(package.id) }
  }

  suppliers
    .map((need, package_ids) => Overlap { need, package_ids })
    .filter(overlap => overlap.package_ids.size > 1)
}

fn extra_needs(combination: Combination) -> List<ExtraNeed> {
  combination.packages
    .flat_map(package => needs_created_by(package, combination.packages))
    .filter(extra => not combination.wedding.needs.has(extra.need))
}

// Each need that `package` creates, with those of `suppliers` that would do for it.
pub fn needs_created_by(package: Package, suppliers: [Package]) -> List<ExtraNeed> {
  var created = List<ExtraNeed>()
  for rule in package.terms.required_suppliers {
    covered_by = ids_where(suppliers, supplier => package.accepts(rule, supplier))
    created.push_unique(ExtraNeed { need: rule.need, created_by: package.id, covered_by })
  }

  for need in package.terms.extra_needs {
    if created.any(earlier => earlier.need == need) { continue }
    covered_by = ids_where(suppliers, supplier => supplier.includes(need))
    created.push(ExtraNeed { need, created_by: package.id, covered_by })
  }

  created
}

fn ids_where(packages: [Package], test: fn(Package) -> Bool) -> List<Int> {
  packages.filter_map(package => if test(package) { package.id } else { none })
}
