import ./samples { sample, wedding_for }

// Returns the id of the package that's admitted.
fn book(package: Package, booked: [Package]) -> Int {
  admit(wedding_for(["venue"]), booked, package.id, copy package).id
}

const only_vendor_2: Str = `"exclusive_suppliers":[{"need":"catering","vendor_ids":[2]}]`
const too_small: Str = `"availability":{"max_guests":99}`

test "a booking gets the first refusal that applies" {
  full = List.filled_by(99, at => sample(100 + at, "cake")) + [sample(10, "venue")]
  expect admit(wedding_for(["venue"]), full, 10, none) fails :already_booked
  expect book(sample(10, "venue", 0, too_small), full) fails :already_booked
  expect admit(wedding_for(["venue"]), full, 20, none) fails :not_on_shortlist
  expect book(sample(20, "venue", 0, too_small), full) fails :unavailable
  expect book(sample(20, "venue"), full) fails :clash
  expect book(sample(20, "cake"), full) fails :over_quota
  expect book(sample(20, "cake"), full[1..]) == 20
}

test "an exclusive rule bars a booking, whichever of the two came first" {
  (barn, truck) = (sample(10, "venue", 0, only_vendor_2), sample(30, "catering"))
  expect book(truck, [barn]) fails :clash
  expect book(barn, [truck]) fails :clash

  approved = sample(each(11, 20), "catering")
  expect book(approved, [barn]) == approved.id and book(barn, [approved]) == 10
}

test "what's still needed has the couple's needs and the bookings', once each, by name" {
  band = sample(10, "music", 0, `"extra_needs":["tent","generator","tent"]`)
  tent = sample(20, "tent", 0, `"extra_needs":["generator"],"required_suppliers":[{"need":"bar"}]`)
  wedding = wedding_for(["venue", "music", "generator", "venue"])
  expect still_needed(wedding, []) == ["generator", "music", "venue"]
  expect still_needed(wedding, [band]) == ["generator", "tent", "venue"]
  expect still_needed(wedding, [band, tent]) == ["bar", "generator", "venue"]
}

test "a required supplier is needed until an approved one is booked, and an exclusive one isn't" {
  hall = sample(
    10,
    "venue",
    0,
    `"required_suppliers":[{"need":"bar","vendor_ids":[2]}],` + only_vendor_2,
  )
  wedding = wedding_for(["venue", "bar"])
  expect still_needed(wedding, [hall, sample(30, "bar")]) == ["bar"]
  expect still_needed(wedding, [hall, sample(each(11, 20), "bar")]).is_empty()
}
