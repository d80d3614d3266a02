// What keeps packages from being booked together. It's what a couple is told when each of their
// needs has a supplier, and yet there's no combination.
import json { Json }
import ./offer { Package }
import ./wedding { Need, venue }

pub type Clash = exclusive_supplier(Exclusion) | one_venue(Venues)
pub Clash is Json { tag = :member("reason") }

// The packages that `package_id` bars from supplying the need.
pub data Exclusion { package_id: Int, need: Need, barred_package_ids: List<Int> }

pub data Venues { package_ids: List<Int> }

// Every clash among the packages, whether or not it's what stands in the way.
pub fn among(packages: [Package]) -> List<Clash> {
  claim lists_clashes(result, packages)

  exclusions = packages
    .flat_map(host => exclusions_by(host, packages))
    .sorted_by(exclusion => (exclusion.package_id, exclusion.need[..]))
  prove every host in packages {
    every rule in host.terms.exclusive_suppliers {
      if any supplier in packages { is_barred(host, rule.need, supplier) } {
        any exclusion in exclusions {
          exclusion.package_id == host.id and exclusion.need == rule.need
        }
      }
    }
  }

  prove every exclusion in exclusions {
    any host in packages { exclusion.is_by(host, packages) }
  }

  var found = exclusions.map(exclusion => Clash.exclusive_supplier(exclusion))
  prove every clash in found { clash.is_real(packages) }
  package_ids = ascending_ids(packages.filter(package => package.includes(venue)))
  if package_ids.size > 1 { found.push(:one_venue(Venues { package_ids })) }
  found
}

// ## The rules
// They read the packages' fields themselves, so that they share no helper with the code.

// Each clash that's listed is real and names just the right packages, and none is left out.
pub spec fn lists_clashes(listed: [Clash], packages: [Package]) -> Bool {
  (every clash in listed { clash.is_real(packages) })
    and (every host in packages {
      every rule in host.terms.exclusive_suppliers {
        if any supplier in packages { is_barred(host, rule.need, supplier) } {
          any clash in listed {
            clash is :exclusive_supplier(exclusion)
              and exclusion.package_id == host.id
              and exclusion.need == rule.need
          }
        }
      }
    })
    and if venue_ids(packages).size > 1 {
      any clash in listed { clash is :one_venue(_) }
    }
}

spec fn Clash.is_real(self, packages: [Package]) -> Bool {
  match self {
    :exclusive_supplier(exclusion) => any host in packages { exclusion.is_by(host, packages) }
    :one_venue(venues) =>
      venues.package_ids.size > 1 and is_ascending_list_of(venues.package_ids, venue_ids(packages))
  }
}

spec fn Exclusion.is_by(self, host: Package, packages: [Package]) -> Bool {
  barred = packages.filter(supplier => is_barred(host, @need, supplier)).map(each => each.id)
  @package_id == host.id and barred.size > 0 and is_ascending_list_of(@barred_package_ids, barred)
}

spec fn is_barred(host: Package, need: Need, supplier: Package) -> Bool {
  supplier.terms.includes.has(need)
    and supplier.vendor_id != host.vendor_id
    and any rule in host.terms.exclusive_suppliers {
      rule.need == need and not rule.vendor_ids.has(supplier.vendor_id)
    }
}

spec fn venue_ids(packages: [Package]) -> [Int] {
  packages.filter(package => package.terms.includes.has("venue")).map(package => package.id)
}

spec fn is_ascending_list_of(listed: [Int], ids: [Int]) -> Bool {
  is_permutation(listed, ids) and every at in 1..listed.size { listed[at - 1] <= listed[at] }
}

// ## The entries

// Stored terms may have several rules for a need, which make one entry.
fn exclusions_by(host: Package, packages: [Package]) -> List<Exclusion> {
  claim every exclusion in result { exclusion.is_by(host, packages) }
  claim every rule in host.terms.exclusive_suppliers {
    if any supplier in packages { is_barred(host, rule.need, supplier) } {
      any exclusion in result { exclusion.need == rule.need }
    }
  }

  needs = Set.of(host.terms.exclusive_suppliers.map(rule => rule.need)).keys()
  prove every rule in host.terms.exclusive_suppliers { needs.has(rule.need) }
  needs.filter_map(need => Exclusion.of(host, need, packages))
}

fn Exclusion.of(host: Package, need: Need, packages: [Package]) -> Exclusion? {
  claim (result is not none) == any supplier in packages { is_barred(host, need, supplier) }
  claim if result is some(made) { made.need == need and made.is_by(host, packages) }

  rules = host.terms.exclusive_suppliers.filter(rule => rule.need == need)
  prove every supplier in packages {
    rules.any(rule => host.bars_under(rule, supplier)) == is_barred(host, need, supplier)
  }

  barred = packages.filter(supplier => rules.any(rule => host.bars_under(rule, supplier)))
  prove identical(barred[..], packages.filter(supplier => is_barred(host, need, supplier)))
  if barred.is_empty() { return none }
  Exclusion { package_id: host.id, need, barred_package_ids: ascending_ids(barred) }
}

fn ascending_ids(packages: [Package]) -> List<Int> {
  claim is_ascending_list_of(result, packages.map(package => package.id))

  packages.map(package => package.id).sorted()
}
