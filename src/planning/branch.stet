// A part of the search.
import ./problem { Problem }

// The combinations that have all of `chosen`, and otherwise only packages that are still open.
pub data Branch { chosen: List<Size>, is_open: List<Bool>, unmet: List<Size> }

// The booked packages are chosen from the start.
pub fn Branch.root(problem: Problem) -> Branch {
  var root = Branch {
    chosen: [],
    is_open: List.filled(problem.packages.size, true),
    unmet: Set.of(problem.wanted).keys(),
  }

  for at, package in problem.packages {
    if package.is_booked { root = root.adding(problem, at) }
  }

  root
}

pub fn Branch.adding(self, problem: Problem, package: Size) -> Branch {
  chosen = copy @chosen + [package]
  var is_open = copy @is_open
  is_open[package] = false
  for other in problem.clashes[package] { is_open[other] = false }

  var unmet = @unmet.filter(demand => not problem.demands[demand].is_met_by[package])
  for demand in problem.created_by[package] {
    if not problem.is_met(demand, chosen) { unmet.push_unique(demand) }
  }

  Branch { chosen, is_open, unmet }
}

// Returns the combinations that have the package, and keeps the rest, so that none is found twice.
pub fn Branch.split_off(edit self, problem: Problem, package: Size) -> Branch {
  @is_open[package] = false
  @adding(problem, package)
}

pub fn Branch.open_suppliers(self, problem: Problem, demand: Size) -> List<Size> {
  problem.demands[demand].suppliers.filter(package => @is_open[package])
}

// ## Padding

// Whether some of the chosen packages would be spare however the search completed the branch. Once
// it's complete, that's whether some of them would be complete without the rest. A booked package
// is never spare.
pub fn Branch.is_padded(self, problem: Problem) -> Bool {
  var supplier_counts = List.filled(problem.demands.size, 0)
  for package in @chosen {
    for demand in problem.met_by[package] { supplier_counts[demand] += 1 }
  }

  must_stay_met = @lasting_demands(problem, supplier_counts)
  @chosen.any(package => {
    not problem.packages[package].is_booked
      and @can_do_without(problem, package, supplier_counts, must_stay_met)
  })
}

// Marks the wanted demands, the unmet ones, and those of any package that may yet be added.
fn Branch.lasting_demands(self, problem: Problem, supplier_counts: [Int]) -> List<Bool> {
  var is_lasting = problem.demands.map(demand => demand.is_wanted), to_meet = copy @unmet
  for demand in @unmet { is_lasting[demand] = true }
  while to_meet.pop() is some(demand) {
    for supplier in problem.demands[demand].suppliers {
      if not @is_open[supplier] { continue }
      for created in problem.created_by[supplier] {
        was_marked = replace(edit is_lasting[created], true)
        if not was_marked and supplier_counts[created] == 0 { to_meet.push(created) }
      }
    }
  }

  is_lasting
}

// Any package that relied on this one goes with it, since two spare ones may each need the other.
fn Branch.can_do_without(
  self,
  problem: Problem,
  package: Size,
  supplier_counts: [Int],
  must_stay_met: [Bool],
) -> Bool {
  var dropped: List<Size> = [package], done = 0
  while dropped.get(done) is some(next) {
    for demand in problem.met_by[next] {
      lost = dropped.count(each => problem.demands[demand].is_met_by[each])
      if lost < supplier_counts[demand] { continue }
      if must_stay_met[demand] { return false }
      for creator in problem.demands[demand].creators {
        if @chosen.has(creator) { dropped.push_unique(creator) }
      }
    }

    done += 1
  }

  true
}
