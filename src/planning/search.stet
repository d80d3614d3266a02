// Finds the cheapest combinations, by branch and bound. It takes a demand that isn't met yet, and
// tries each of its suppliers in turn. Adding a package never lowers a bill, so a branch is dropped
// once it's sure to cost as much as the dearest of the combinations that would be shown.
import ./bill { Bill }
import ./branch { Branch }
import ./combination { Combination }
import ./estimate { Estimate, Rates }
import ./offer { Package }
import ./problem { Problem }
import ./wedding { Guests, Wedding }

pub type Count = Int where 1 <= it <= 50

// Returns the `count` cheapest combinations that aren't padded, or all if there are fewer, with the
// cheapest first. The shortlist mustn't have a package twice.
pub fn cheapest(wedding: Wedding, shortlist: [Package], count: Count) -> List<Combination> {
  claim result.size <= count
  claim every found in result { found.is_from(wedding, shortlist) }

  problem = Problem.of(wedding, shortlist)
  var search = Search {
    guests: wedding.guests,
    count,
    rates: Rates.of(problem.packages, wedding.guests),
  }

  search.explore(problem, Branch.root(problem))
  search.best.map(found => {
    Combination.of(wedding, found.chosen.sorted().map(at => problem.packages[at]))
      else panic("the search found a combination that breaks a rule")
  })
}

data Found { chosen: List<Size>, total_cents: Int }

type Search { guests: Guests, count: Count, rates: Rates, best: List<Found> = [] }
  claim @best.size <= @count

// allow(may-not-terminate): each call closes a package, so it goes no deeper than the shortlist is long.
fn Search.explore(edit self, problem: Problem, take branch: Branch) {
  claim @count == old @count

  if branch.is_padded(problem) { return }

  total_cents = Bill.of(branch.chosen.map(at => problem.packages[at]), @guests).total_cents
  if not @has_room_for(total_cents) { return }

  if branch.unmet.is_empty() {
    @keep(Found { chosen: branch.chosen, total_cents })
    return
  }

  estimate = Estimate.of(problem, @rates, branch) else return
  for package in estimate.suppliers_to_try {
    if not @has_room_for(total_cents + estimate.least_cents) { return }

    // It stays closed for the later suppliers, so that no combination is found twice.
    branch.is_open[package] = false
    @explore(problem, branch.adding(problem, package))
  }
}

// A tie goes to the combination that was found first.
fn Search.has_room_for(self, total_cents: Int) -> Bool {
  @best.size < @count or total_cents < @best[@count - 1].total_cents
}

fn Search.keep(edit self, take found: Found) {
  @best.insert(@best.partition_point(kept => kept.total_cents <= found.total_cents), found)
  @best.truncate(@count)
}
