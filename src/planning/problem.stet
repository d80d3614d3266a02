// A wedding and its candidates, in the form that the search reads. It's a covering problem:
// packages and demands are known by their positions, and each rule has become a list of those.
import ./offer { Package }
import ./wedding { Need, Wedding, venue }

// Something that has to come from one of `suppliers`, if it's wanted or one of `creators`
// is chosen.
pub data Demand {
  suppliers: List<Size>,
  is_met_by: List<Bool>,
  is_venue: Bool = false,
  is_wanted: Bool = false,
  creators: List<Size> = [],
}

pub data Problem {
  // The candidates that take the wedding's date and guests.
  packages: List<Package>,
  demands: List<Demand>,
  // The demands that the couple and their bookings make, and those that each package makes.
  wanted: List<Size>,
  created_by: List<List<Size>>,
  // For each package, the demands that it meets.
  met_by: List<List<Size>>,
  // For each package, those that it can't be combined with.
  clashes: List<List<Size>>,
}

pub fn Problem.of(wedding: Wedding, candidates: [Package]) -> Problem {
  claim every package in result.packages {
    any candidate in candidates { identical(candidate, package) }
  }

  packages = candidates.filter(package => package.terms.availability.misfit(wedding) is none)

  var suppliers_of = Map<Need, List<Size>>()
  for at, package in packages {
    for need in package.terms.includes { suppliers_of.get_or_insert(need, []).push(at) }
  }

  var numbers = DemandNumbers {}, created_by = List<List<Size>>()
  var wanted = wedding.needs.map(need => numbers.of(suppliers_of.get(need) else []))
  for package in packages {
    extra = package.terms.extra_needs.map(need => numbers.of(suppliers_of.get(need) else []))
    required = package.terms.required_suppliers.map(rule => {
      numbers.of(positions(packages, supplier => package.accepts(rule, supplier)))
    })

    if package.is_booked { wanted += extra + required }
    created_by.push(extra + required)
  }

  var demands = numbers.demands(packages.size), met_by = List.filled(packages.size, List<Size>())
  for demand in wanted { demands[demand].is_wanted = true }
  for package, created in created_by {
    for demand in created { demands[demand].creators.push(package) }
  }

  for at, edit demand in demands {
    demand.is_venue = demand.suppliers.all(supplier => packages[supplier].includes(venue))
    for supplier in demand.suppliers { met_by[supplier].push(at) }
  }

  clashes = packages.map(package => positions(packages, other => package.clashes_with(other)))
  Problem { packages, demands, wanted, created_by, met_by, clashes }
}

fn positions(packages: [Package], test: fn(Package) -> Bool) -> List<Size> {
  var found = List<Size>()
  for at, package in packages {
    if test(package) { found.push(at) }
  }

  found
}

// Needs that have the same suppliers are one demand.
type DemandNumbers { by_suppliers: Map<List<Size>, Size> = Map() }

fn DemandNumbers.of(edit self, suppliers: [Size]) -> Size {
  next = @by_suppliers.size
  @by_suppliers.get_or_insert(copy suppliers, next)
}

fn DemandNumbers.demands(self, package_count: Size) -> List<Demand> {
  @by_suppliers.keys().map(suppliers => {
    var is_met_by = List.filled(package_count, false)
    for supplier in suppliers { is_met_by[supplier] = true }
    Demand { suppliers, is_met_by }
  })
}

pub fn Problem.is_met(self, demand: Size, chosen: [Size]) -> Bool {
  chosen.any(package => @demands[demand].is_met_by[package])
}
