// Finds the cheapest combinations, by branch and bound. It takes a demand that isn't met yet, and
// tries each of its suppliers in turn. Adding a package never lowers a bill, so a branch is dropped
// once it costs as much as the dearest of the combinations that would be shown.
import ./bill { Bill }
import ./combination { Combination }
import ./offer { Package }
import ./problem { Problem }
import ./wedding { Guests, Wedding }

pub type Count = Int where 1 <= it <= 50

// Returns the `count` cheapest combinations that aren't padded, or all if there are fewer, with the
// cheapest first. The shortlist mustn't have a package twice.
pub fn cheapest(wedding: Wedding, shortlist: [Package], count: Count) -> List<Combination> {
  problem = Problem.of(wedding, shortlist)
  var search = Search { guests: wedding.guests, count }
  search.explore(problem, Branch.root(problem))
  search.best.map(found => {
    Combination.of(wedding, found.chosen.sorted().map(at => problem.packages[at]))
      else panic("the search found a combination that breaks a rule")
  })
}

// The combinations that have all of `chosen`, and otherwise only packages that are still open.
data Branch { chosen: List<Size>, is_open: List<Bool>, unmet: List<Size> }

fn Branch.root(problem: Problem) -> Branch {
  Branch {
    chosen: [],
    is_open: List.filled(problem.packages.size, true),
    unmet: Set.of(problem.wanted).keys(),
  }
}

fn Branch.adding(self, problem: Problem, package: Size) -> Branch {
  chosen = @chosen + [package]
  var is_open = copy @is_open
  for other in problem.clashes[package] { is_open[other] = false }

  var unmet = @unmet.filter(demand => not problem.demands[demand].is_met_by[package])
  for demand in problem.created_by[package] {
    if not problem.is_met(demand, chosen) { unmet.push_unique(demand) }
  }

  Branch { chosen, is_open, unmet }
}

fn Branch.open_suppliers(self, problem: Problem, demand: Size) -> List<Size> {
  problem.demands[demand].suppliers.filter(package => @is_open[package])
}

data Found { chosen: List<Size>, total_cents: Int }

type Search { guests: Guests, count: Count, best: List<Found> = [] }

fn Search.explore(edit self, problem: Problem, take branch: Branch) {
  total_cents = Bill.of(branch.chosen.map(at => problem.packages[at]), @guests).total_cents
  if not @has_room_for(total_cents) { return }

  demand = branch.unmet.min_by(demand => branch.open_suppliers(problem, demand).size) else {
    if not problem.is_padded(branch.chosen) { @keep(Found { chosen: branch.chosen, total_cents }) }
    return
  }

  for package in branch.open_suppliers(problem, demand) {
    // It stays closed for the later suppliers, so that no combination is found twice.
    branch.is_open[package] = false
    @explore(problem, branch.adding(problem, package))
  }
}

// A tie goes to the combination that was found first.
fn Search.has_room_for(self, total_cents: Int) -> Bool {
  @best.size < @count or total_cents < @best[@count - 1].total_cents
}

fn Search.keep(edit self, take found: Found) {
  @best.insert(@best.partition_point(kept => kept.total_cents <= found.total_cents), found)
  @best.truncate(@count)
}
