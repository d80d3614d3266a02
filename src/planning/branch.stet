// A part of the search.
import ./problem { Demand, Problem }

// The combinations that have all of `chosen`, and otherwise only packages that are still open.
pub data Branch { chosen: List<Size>, is_open: List<Bool>, unmet: List<Size> }

pub fn Branch.root(problem: Problem) -> Branch {
  Branch {
    chosen: [],
    is_open: List.filled(problem.packages.size, true),
    unmet: Set.of(problem.wanted).keys(),
  }
}

pub fn Branch.adding(self, problem: Problem, package: Size) -> Branch {
  chosen = @chosen + [package]
  var is_open = copy @is_open
  for other in problem.clashes[package] { is_open[other] = false }

  var unmet = @unmet.filter(demand => not problem.demands[demand].is_met_by[package])
  for demand in problem.created_by[package] {
    if not problem.is_met(demand, chosen) { unmet.push_unique(demand) }
  }

  Branch { chosen, is_open, unmet }
}

pub fn Branch.open_suppliers(self, problem: Problem, demand: Size) -> List<Size> {
  problem.demands[demand].suppliers.filter(package => @is_open[package])
}

// Whether a chosen package would be spare however the branch were completed, since other chosen
// packages meet every demand that it could be needed for.
pub fn Branch.has_spare_package(self, problem: Problem) -> Bool {
  var supplier_counts = List.filled(problem.demands.size, 0)
  for package in @chosen {
    for demand in problem.met_by[package] { supplier_counts[demand] += 1 }
  }

  not @chosen.all(package => {
    problem.met_by[package].any(
      demand => supplier_counts[demand] == 1 and @may_have(problem.demands[demand])
    )
  })
}

fn Branch.may_have(self, demand: Demand) -> Bool {
  demand.is_wanted or demand.creators.any(package => @is_open[package] or @chosen.has(package))
}
