import ./samples { sample, wedding_for }
import ./wedding { Needs }

fn is_combination(take needs: Needs, packages: [Package]) -> Bool {
  Combination.of(wedding_for(needs), copy packages) is not none
}

test "all that the couple asks for has to be covered" {
  (hall, tables) = (sample(10, "venue"), sample(20, "tables"))
  expect is_combination(["venue", "tables"], [hall, tables])
  expect not is_combination(["venue", "tables"], [hall])
  expect not is_combination(["venue"], [])
}

test "a need that a package creates has to be covered, and so do that one's" {
  band = sample(10, "music", conditions: `"extra_needs":["generator"]`)
  generator = sample(20, "generator", conditions: `"extra_needs":["permit"]`)
  expect not is_combination(["music"], [band])
  expect not is_combination(["music"], [band, generator])
  expect is_combination(["music"], [band, generator, sample(30, "permit")])
}

test "a required supplier has to be booked, even if the couple didn't ask" {
  hall =
    sample(10, "venue", conditions: `"required_suppliers":[{"need":"security","vendor_ids":[2]}]`)
  expect not is_combination(["venue"], [hall])
  expect not is_combination(["venue"], [hall, sample(30, "security")])
  expect not is_combination(["venue"], [hall, sample(20, "flowers"), sample(30, "security")])
  expect is_combination(["venue"], [hall, sample(each(11, 20), "security")])
}

test "an exclusive rule bars any other supplier, even in a bundle or beside the approved one" {
  barn =
    sample(10, "venue", conditions: `"exclusive_suppliers":[{"need":"catering","vendor_ids":[2]}]`)
  expect is_combination(["venue"], [barn])
  expect is_combination(["venue", "catering"], [barn, sample(each(11, 20), "catering")])
  expect not is_combination(["venue", "catering"], [sample(30, "catering"), barn])
  expect not is_combination(
    ["venue", "music"],
    [barn, sample(20, "catering"), sample(30, "music catering")],
  )
}

test "there's one venue, and no package is there twice" {
  expect not is_combination(["venue", "tables"], [sample(10, "venue"), sample(20, "venue tables")])
  expect not is_combination(["music"], [sample(10, "music"), sample(10, "music")])
}

test "each package has to take the wedding" {
  small = sample(20, "tables", conditions: `"availability":{"max_guests":99}`)
  expect not is_combination(["venue", "tables"], [sample(10, "venue"), small])
}
