// What keeps packages from being booked together. It's what a couple is told when each of their
// needs has a supplier, and yet there's no combination.
import json { Json }
import ./offer { Package }
import ./wedding { Need, venue }

pub type Clash = exclusive_supplier(Exclusion) | one_venue(Venues)
pub Clash is Json { tag = :member("reason") }

// The packages that `package_id` bars from supplying the need.
pub data Exclusion { package_id: Int, need: Need, barred_package_ids: List<Int> }

pub data Venues { package_ids: List<Int> }

// Every clash among the packages, whether or not it's what stands in the way.
pub fn among(packages: [Package]) -> List<Clash> {
  var found = packages
    .flat_map(host => exclusions_by(host, packages))
    .sorted_by(exclusion => (exclusion.package_id, exclusion.need[..]))
    .map(exclusion => Clash.exclusive_supplier(exclusion))

  package_ids = ascending_ids(packages, package => package.includes(venue))
  if package_ids.size > 1 { found.push(:one_venue(Venues { package_ids })) }
  found
}

// Stored terms may have several rules for a need, which make one entry.
fn exclusions_by(host: Package, packages: [Package]) -> List<Exclusion> {
  needs = Set.of(host.terms.exclusive_suppliers.map(rule => rule.need)).keys()
  needs
    .map(need => Exclusion {
      package_id: host.id,
      need,
      barred_package_ids: ascending_ids(packages, supplier => host.bars_from(need, supplier)),
    })
    .filter(exclusion => not exclusion.barred_package_ids.is_empty())
}

fn ascending_ids(packages: [Package], test: fn(Package) -> Bool) -> List<Int> {
  packages.filter(test).map(package => package.id).sorted()
}
