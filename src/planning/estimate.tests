import ./samples { sample, wedding_for }
import ./wedding { Needs }

// The estimate once the shortlist's first `chosen` packages are booked.
fn least_cents(take needs: Needs, shortlist: [Package], chosen: Size = 0) -> Int? {
  problem = Problem.of(wedding_for(needs), shortlist)
  var branch = Branch.root(problem)
  for package in 0..chosen {
    branch.is_open[package] = false
    branch = branch.adding(problem, package)
  }

  Estimate.of(problem, Rates.of(problem.packages, 100), branch)?.least_cents
}

const minimum: Str = `"minimum_spend_cents":1000`
const fee: Str = `"outside_fees":[{"need":"catering","fee":{"flat_cents":50}}]`

test "a bundle is counted once, and a need with no supplier has no estimate" {
  shortlist = [sample(10, "bar cake", 500), sample(20, "bar", 500), sample(30, "cake", 500)]
  expect least_cents(["bar", "cake"], shortlist) == 500
  expect least_cents(["bar", "music"], shortlist) is none
}

test "a minimum spend isn't added to the packages that would meet it" {
  shortlist = [sample(10, "bar", 0, minimum), sample(11, "cake", 1000)]
  expect least_cents(["bar", "cake"], shortlist) == 1000
  expect least_cents(["bar", "cake"], shortlist, chosen: 1) == 0
}

test "a fee that two chosen packages share is counted once" {
  shortlist = [sample(10, "venue", 0, fee), sample(11, "bar", 0, fee), sample(20, "catering", 100)]
  expect least_cents(["venue", "bar", "catering"], shortlist, chosen: 2) == 150
}

test "a fee that's on the bill already isn't counted again" {
  shortlist = [sample(10, "venue", 0, fee), sample(20, "catering"), sample(21, "catering bar", 100)]
  expect least_cents(["venue", "bar", "catering"], shortlist, chosen: 2) == 100
}
