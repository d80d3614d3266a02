import random
import ./markets { Market }
import ./model
import ./samples { booked, sample, wedding_for }
import ./wedding { Needs }
import ./offer { Package }

// The estimate once the first `chosen` candidates are chosen.
fn least_cents(take needs: Needs, candidates: [Package], chosen: Size = 0) -> Int? {
  problem = Problem.of(wedding_for(needs), candidates)
  var branch = Branch.root(problem)
  for package in 0..chosen { branch = branch.adding(problem, package) }

  var tables = Tables()
  Estimate.of(problem, Rates.of(problem.packages, 100), branch, edit tables)
    .map(found => found.least_cents())
}

const minimum: Str = `"minimum_spend_cents":1000`
const fee: Str = `"outside_fees":[{"need":"catering","fee":{"flat_cents":50}}]`
const higher_fee: Str = `"outside_fees":[{"need":"catering","fee":{"flat_cents":80}}]`

test "a bundle is counted once, and a need with no supplier has no estimate" {
  shortlist = [sample(10, "bar cake", 500), sample(20, "bar", 500), sample(30, "cake", 500)]
  expect least_cents(["bar", "cake"], shortlist) == 500
  expect least_cents(["bar", "music"], shortlist) is none
}

test "a minimum spend isn't added to the packages that would meet it" {
  shortlist = [sample(10, "bar", 0, minimum), sample(11, "cake", 1000)]
  expect least_cents(["bar", "cake"], shortlist) == 1000
  expect least_cents(["bar", "cake"], shortlist, chosen: 1) == 0
}

test "what's left of a minimum spend doesn't pay for several packages at once" {
  shortlist = [sample(10, "bar", 0, minimum), sample(11, "cake", 800), sample(12, "music", 700)]
  expect least_cents(["bar", "cake", "music"], shortlist, chosen: 1) == 500
}

test "what's left of a minimum spend is either paid as a top-up, or used on a dearer package" {
  (cents, least) = each((1100, 100), (1500, 500), (2500, 900))
  shortlist = [
    sample(10, "bar", 0, minimum),
    sample(11, "cake", cents),
    sample(12, "music", 9000),
    sample(20, "cake", 900),
    sample(30, "music"),
  ]
  expect least_cents(["bar", "cake", "music"], shortlist, chosen: 1) == least
}

test "a fee that a vendor's chosen or booked packages share is counted once, at its highest rate" {
  (first_fee, second_fee, least) = each(
    ("", fee, 150),
    (fee, fee, 150),
    (fee, "", 150),
    (fee, higher_fee, 180),
    (higher_fee, fee, 180),
  )
  (first_need, second_need) = each(("venue", "bar"), ("bar", "venue"))
  (first, second) = (sample(10, first_need, 0, first_fee), sample(11, second_need, 0, second_fee))
  caterer = sample(20, "catering", 100)
  expect least_cents(["venue", "bar", "catering"], [first, second, caterer], chosen: 2) == least
  expect least_cents(["catering"], [booked(first), booked(second), caterer]) == least
}

test "a fee that's on the bill already isn't counted again" {
  shortlist = [sample(10, "venue", 0, fee), sample(20, "catering"), sample(21, "catering bar", 100)]
  expect least_cents(["venue", "bar", "catering"], shortlist, chosen: 2) == 100
}

// ## Against the model
// A search only goes wrong if it drops a branch that has one of the answers, so comparing answers
// seldom shows an estimate that's a little too high. This looks at each estimate itself.

// The lowest total of the branch's packages and any open ones that meet its unmet demands.
fn cheapest_completion(problem: Problem, branch: Branch, guests: Int) -> Int? {
  open = List.filled_by(problem.packages.size, at => Size(at)).filter(at => branch.is_open[at])
  var totals = List<Int>()
  for subset in 0..(1 << open.size) {
    added = model.picked(open, subset)
    if branch.unmet.all(demand => problem.demands[demand].suppliers.any(at => added.has(at))) {
      totals.push(model.total((branch.chosen + added).map(at => problem.packages[at]), guests))
    }
  }

  totals.min()
}

// Adds or closes random packages one at a time, and checks the estimate at each step. Returns how
// many were exact, where one more cent would have been too high.
fn check_estimates(seed: u64, bookings: Int, minimums: Int) -> Int {
  var rng = random.new(seed)
  market = Market { vendors: 2 + rng.below(4), prices: 8 << rng.below(6), minimums }
  (wedding, candidates) = market.draw(edit rng, fewest: 9, most: 9, bookings: bookings)
  problem = Problem.of(wedding, candidates)
  rates = Rates.of(problem.packages, wedding.guests)

  var branch = Branch.root(problem), tables = Tables(), exact = 0
  for package in 0..problem.packages.size {
    if branch.unmet.is_empty() { break }
    cheapest = cheapest_completion(problem, branch, wedding.guests)
    estimate = Estimate.of(problem, rates, branch, edit tables)
    expect (estimate is none) == (cheapest is none)
    (some(found), some(lowest)) = (estimate, cheapest) else break

    so_far = model.total(branch.chosen.map(at => problem.packages[at]), wedding.guests)
    expect so_far + found.least_cents() <= lowest
    if found.least_cents() > 0 and so_far + found.least_cents() == lowest { exact += 1 }

    if replace(edit branch.is_open[package], false) and rng.below(3) > 0 {
      branch = branch.adding(problem, package)
    }
  }

  exact
}

test "no estimate is more than the cheapest way to complete its branch" {
  set_time_limit(120s)
  var exact = 0
  (bookings, shortlists) = each((0, 2000), (3, 6000))
  minimums = each(3, 8)
  for seed in 0..shortlists { exact += check_estimates(u64(seed), bookings, minimums) }
  expect exact > 1000
}

test "no estimate is too high for a generated seed's shortlist" (seed: u64) {
  _ = check_estimates(seed, bookings: each(0, 3), minimums: each(3, 8))
}
