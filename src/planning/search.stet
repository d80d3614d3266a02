// Finds the cheapest combinations, by branch and bound. It takes a demand that isn't met yet, and
// tries each of its suppliers in turn. Adding a package never lowers a bill, so a branch is dropped
// once it's sure to cost as much as the dearest of the combinations that would be shown.
//
// An estimate doesn't see the needs, clashes and fees that come with packages that aren't chosen
// yet, so there are two strategies:
// - While it may hide a cost, the search goes depth first. It looks one package ahead at every
//   demand, and takes the one that hides the most. If that were left until last, its cost would be
//   found again under every choice for the others.
// - Once it hides nothing, any demand will do, and the search goes on from whichever branch is
//   cheapest. So it finds those combinations in order, and can stop as soon as it has enough.
import ./bill { Bill }
import ./branch { Branch }
import ./combination { Combination }
import ./estimate { Estimate }
import ./offer { Package }
import ./problem { Problem }
import ./rates { Rates }
import ./waste { Tables }
import ./wedding { Guests, Wedding }

pub type Count = Int where 1 <= it <= 50

// Returns the `count` cheapest combinations that aren't padded, or all if there are fewer, with the
// cheapest first. Each has all of the booked candidates, which have to take the wedding and mustn't
// clash. No package may be a candidate twice.
pub fn cheapest(wedding: Wedding, candidates: [Package], count: Count) -> List<Combination> {
  claim result.size <= count
  claim every found in result { found.is_from(wedding, candidates) }
  claim every found in result { found.keeps_bookings(candidates) }

  problem = Problem.of(wedding, candidates)
  var search = Search {
    guests: wedding.guests,
    count,
    rates: Rates.of(problem.packages, wedding.guests),
  }

  search.explore(problem, Branch.root(problem))
  search.best.map(found => found.checked(wedding, problem.packages))
}

data Found { chosen: List<Size>, total_cents: Int }

fn Found.checked(self, wedding: Wedding, packages: [Package]) -> Combination {
  claim result.is_from(wedding, packages) and result.keeps_bookings(packages)

  for at, package in packages {
    if package.is_booked and not @chosen.has(at) { panic("the search left out a booking") }
  }

  Combination.of(wedding, @chosen.sorted().map(at => packages[at]))
    else panic("the search found a combination that breaks a rule")
}

type Search {
  guests: Guests,
  count: Count,
  rates: Rates,
  tables: Tables = Tables(),
  // The most branches that may be left for later, so that a long search doesn't run out of memory.
  // It's enough for each of 50 combinations to pass over 200 packages.
  max_waiting: Size = 10_000,
  best: List<Found> = [],
  // The demands that have hidden a cost in some branch. They go first where looking ahead shows no
  // difference, since that cost may take several packages to show.
  urgent: Set<Size> = Set(),
}
  claim @best.size <= @count

// allow(may-not-terminate): each call closes a package, so it goes no deeper than there are candidates.
fn Search.explore(edit self, problem: Problem, take branch: Branch) {
  claim @count == old @count

  estimate = @keep_or_estimate(problem, branch) else return
  if estimate.hides_nothing {
    @go_cheapest_first(problem, branch, estimate)
  } else {
    @go_depth_first(problem, branch, estimate)
  }
}

// Keeps a branch that's complete. Returns none for that, and for a dead end.
fn Search.keep_or_estimate(edit self, problem: Problem, branch: Branch) -> Estimate? {
  if not branch.unmet.is_empty() { return Estimate.of(problem, @rates, branch, edit @tables) }
  @keep(Found { chosen: branch.chosen, total_cents: @total_of(problem, branch) })
  none
}

// ## Depth first

fn Search.go_depth_first(edit self, problem: Problem, take branch: Branch, estimate: Estimate) {
  claim @count == old @count

  for step in @next_steps(problem, edit branch, estimate, demands: branch.unmet.size) {
    if not @has_room_for(step.least_cents) { break }
    @explore(problem, branch.split_off(problem, step.package))
  }
}

// ## Cheapest first

// A branch that's left for later, and the least that its combinations could cost.
data Waiting { branch: Branch, least_cents: Int }

// Of two that tie, the one that's nearer to complete goes first.
fn Waiting.goes_before(self, other: Waiting) -> Bool {
  (@least_cents, @branch.unmet.size) < (other.least_cents, other.branch.unmet.size)
}

fn Search.go_cheapest_first(edit self, problem: Problem, take start: Branch, estimate: Estimate) {
  claim @count == old @count

  var waiting = Heap<Waiting>()
  @queue_steps(problem, start, estimate, edit waiting)
  while waiting.pop(Waiting.goes_before) is some(next) and @has_room_for(next.least_cents) {
    @advance(problem, next.branch, edit waiting)
  }
}

// allow(may-not-terminate): each call closes a package, as in `explore`.
fn Search.advance(edit self, problem: Problem, take branch: Branch, edit waiting: Heap<Waiting>) {
  claim @count == old @count

  estimate = @keep_or_estimate(problem, branch) else return
  @queue_steps(problem, branch, estimate, edit waiting)
}

// Leaves each of the next steps for later, or takes it at once if too many are waiting.
fn Search.queue_steps(
  edit self,
  problem: Problem,
  take branch: Branch,
  estimate: Estimate,
  edit waiting: Heap<Waiting>,
) {
  claim @count == old @count

  for step in @next_steps(problem, edit branch, estimate, demands: 1) {
    if not @has_room_for(step.least_cents) { break }

    added = branch.split_off(problem, step.package)
    if waiting.size < @max_waiting {
      waiting.push(Waiting { branch: added, least_cents: step.least_cents }, Waiting.goes_before)
    } else {
      @advance(problem, added, edit waiting)
    }
  }
}

// ## Looking ahead

// A package to add, and the least that a combination could then cost.
data Step { package: Size, least_cents: Int }

// Looks at that many of the unmet demands, and returns the steps for the one whose cheapest step is
// dearest, with that step first. It closes each package that turns out not to be worth trying.
fn Search.next_steps(
  edit self,
  problem: Problem,
  edit branch: Branch,
  estimate: Estimate,
  demands: Size,
) -> List<Step> {
  claim @count == old @count

  least_cents = @total_of(problem, branch) + estimate.least_cents()
  if not @has_room_for(least_cents) { return [] }

  var dearest = List<Step>()
  for choice in estimate.choices(@urgent).first_items(demands) {
    to_beat = dearest.first()?.least_cents
    dearest =
      @rank_or_close(problem, edit branch, choice.suppliers, least_cents, to_beat) else continue
    if dearest.all(step => step.least_cents > least_cents) { @make_urgent(problem, choice.demand) }
    if dearest.size <= 1 { break }  // It's a dead end, or there's no choice to make.
  }

  dearest
}

// A demand that a package creates only comes up once that's chosen, so the urgency passes back to
// the demands that such a package meets.
fn Search.make_urgent(edit self, problem: Problem, demand: Size) {
  var to_mark: List<Size> = [demand]
  while to_mark.pop() is some(next) {
    if not @urgent.add(next) or problem.demands[next].is_wanted { continue }
    for creator in problem.demands[next].creators { to_mark += problem.met_by[creator] }
  }
}

// Closes each supplier that leads to nothing worth showing, and returns the steps to the others,
// with the cheapest first. It gives up and returns none as soon as a step costs no more than
// `to_beat`, as the first usually does. Those that it has closed by then stay closed.
fn Search.rank_or_close(
  edit self,
  problem: Problem,
  edit branch: Branch,
  suppliers: [Size],
  branch_cents: Int,
  to_beat: Int?,
) -> List<Step>? {
  var steps = List<Step>()
  for package in suppliers {
    if not branch.is_open[package] { continue }
    if @least_total(problem, branch.adding(problem, package)) is some(cents)
        and @has_room_for(cents) {
      least_cents = max(cents, branch_cents)
      if to_beat is some(dearest) and least_cents <= dearest { return none }
      steps.push(Step { package, least_cents })
    } else {
      branch.is_open[package] = false
    }
  }

  steps.sorted_by(step => step.least_cents)
}

// Returns none if it's clear that the branch has nothing to show.
fn Search.least_total(edit self, problem: Problem, branch: Branch) -> Int? {
  if branch.is_padded(problem) { return none }
  if branch.unmet.is_empty() { return @total_of(problem, branch) }
  (try Estimate.of(problem, @rates, branch, edit @tables)).least_cents()
    + @total_of(problem, branch)
}

fn Search.total_of(self, problem: Problem, branch: Branch) -> Int {
  Bill.of(branch.chosen.map(at => problem.packages[at]), @guests).total_cents
}

// ## The best so far

// A tie goes to the combination that was found first.
fn Search.has_room_for(self, total_cents: Int) -> Bool {
  @best.size < @count or total_cents < @best[@count - 1].total_cents
}

fn Search.keep(edit self, take found: Found) {
  @best.insert(@best.partition_point(kept => kept.total_cents <= found.total_cents), found)
  @best.truncate(@count)
}
