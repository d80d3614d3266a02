import ./samples { sample, wedding_for }
import ./wedding { Needs }

fn quote(take needs: Needs, packages: [Package]) -> Quote {
  Quote.of(
    Combination.of(wedding_for(needs), copy packages)
      else panic("the test's packages make a combination")
  )
}

test "whatever two packages include is paid for twice, even if nobody asked for it" {
  packages = [
    sample(10, "venue tables lighting"),
    sample(20, "catering tables cake"),
    sample(30, "music lighting tables"),
  ]
  expect quote(["venue", "catering", "music", "tables"], packages).paid_twice == [
    Overlap { need: "tables", package_ids: [10, 20, 30] },
    Overlap { need: "lighting", package_ids: [10, 30] },
  ]
}

test "an extra need says who creates it and who covers it" {
  packages = [
    sample(10, "music", conditions: `"extra_needs":["generator","venue","generator"]`),
    sample(20, "generator", conditions: `"extra_needs":["permit"]`),
    sample(30, "venue permit"),
  ]
  expect quote(["music", "venue"], packages).extra_needs == [
    ExtraNeed { need: "generator", created_by: 10, covered_by: [20] },
    ExtraNeed { need: "permit", created_by: 20, covered_by: [30] },
  ]
}

test "a required supplier is an extra need, which only an approved vendor covers" {
  rule = `"required_suppliers":[{"need":"security","vendor_ids":[2]}],"extra_needs":["security"]`
  packages = [sample(10, "venue", 0, rule), sample(20, "security"), sample(30, "bar security")]
  expect quote(["venue", "bar"], packages).extra_needs
    == [ExtraNeed { need: "security", created_by: 10, covered_by: [20] }]
}
