import ./samples { sample }

fn exclusion(package_id: Int, take need: Need, take barred_package_ids: List<Int>) -> Clash {
  :exclusive_supplier(Exclusion { package_id, need, barred_package_ids })
}

test "clashes are in order of package and need, with the venues last, however they're listed" {
  rules = `"exclusive_suppliers":[{"need":"music"},{"need":"bar"}]`
  expect among([
    sample(100, "venue", 0, rules),
    sample(40, "bar music"),
    sample(30, "bar"),
    sample(20, "venue", 0, rules),
  ])
    == [
      exclusion(20, "bar", [30, 40]),
      exclusion(20, "music", [40]),
      exclusion(100, "bar", [30, 40]),
      exclusion(100, "music", [40]),
      :one_venue(Venues { package_ids: [20, 100] }),
    ]
}

test "a rule doesn't bar its own package, its own vendor or one that it lists" {
  hall = sample(10, "venue bar", 0, `"exclusive_suppliers":[{"need":"bar","vendor_ids":[2]}]`)
  expect among([hall, sample(11, "bar"), sample(20, "bar"), sample(30, "cake")]).is_empty()
}

test "several rules for a need make one entry, with each package that any of them bars" {
  rules =
    `"exclusive_suppliers":[{"need":"bar","vendor_ids":[2,4]},{"need":"bar","vendor_ids":[3,4]}]`
  bars = [20, 30, 40, 50].map(id => sample(id, "bar"))
  expect among(bars + [sample(10, "venue", 0, rules)]) == [exclusion(10, "bar", [20, 30, 50])]
}
