import ./offer { Package }
import ./samples { sample, wedding_for }

// Whether the shortlist's first `chosen` packages are padded, for a wedding that still needs a
// cake.
fn is_padded(shortlist: [Package], chosen: Size) -> Bool {
  problem = Problem.of(wedding_for(["music", "bar", "cake"]), shortlist)
  var branch = Branch.root(problem)
  for package in 0..chosen { branch = branch.adding(problem, package) }
  branch.is_padded(problem)
}

const needs_lighting: Str = `"extra_needs":["lighting"]`

test "a package is spare unless one that may yet be added could need it" {
  chosen = [sample(10, "music lighting"), sample(20, "music bar")][..]
  expect is_padded(chosen + [sample(30, "cake"), sample(40, "music", 0, needs_lighting)], 2)
  expect not is_padded(chosen + [sample(30, "cake", 0, needs_lighting)], 2)

  by_way_of_a_tent = [
    sample(30, "cake", 0, `"extra_needs":["tent"]`),
    sample(40, "tent", 0, needs_lighting),
  ]
  expect not is_padded(chosen + by_way_of_a_tent, 2)
}

test "two packages that only need each other are spare before the branch is complete" {
  shortlist = [
    sample(10, "music amp", 0, needs_lighting),
    sample(20, "lighting", 0, `"extra_needs":["amp"]`),
    sample(30, "music bar"),
    sample(40, "cake"),
  ]
  expect not is_padded(shortlist, 2) and is_padded(shortlist, 3)
}
