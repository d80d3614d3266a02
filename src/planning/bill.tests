import ./offer { Price }
import ./samples { sample }

fn items(packages: [Package]) -> List<(ChargeKind, Int, Int)> {
  Bill.of(packages, 100).charges.map(charge => (charge.kind, charge.package_id, charge.cents))
}

fn total(packages: [Package]) -> Int { Bill.of(packages, 100).total_cents }

fn with_minimum(id: Int, flat_cents: Int, minimum: Int) -> Package {
  sample(id, "bar", flat_cents, `"minimum_spend_cents":` + "{minimum}")
}

// It charges for caterers other than vendor 2.
fn with_fee(id: Int, fee: Str) -> Package {
  sample(id, "venue", 0, `"outside_fees":[{"need":"catering","vendor_ids":[2],"fee":` + fee + "}]")
}

test "a price has a flat part and a part for each guest" {
  var dinner = sample(10, "catering")
  dinner.terms.edit_value(terms => terms.price = Price {
    flat_cents: 25_000,
    per_guest_cents: 8_333,
  })

  expect items([dinner]) == [(:flat_price, 10, 25_000), (:per_guest_price, 10, 833_300)]
  expect total([dinner]) == 858_300
}

test "a minimum spend is topped up to the cent, and no further" {
  expect items([with_minimum(10, 499, 500)])
    == [(:flat_price, 10, 499), (:minimum_spend_top_up, 10, 1)]
  expect items([with_minimum(10, 500, 500)]) == [(:flat_price, 10, 500)]
}

test "a vendor's other packages count toward its minimum, and other vendors' don't" {
  expect total([with_minimum(10, 100, 500), sample(11, "cake", 150)]) == 500
  expect total([with_minimum(10, 100, 500), sample(11, "cake", 450)]) == 550
  expect total([with_minimum(10, 100, 500), sample(20, "cake", 150)]) == 650
}

test "of a vendor's minimums, only the highest is topped up" {
  expect items([with_minimum(10, 0, 500), with_minimum(11, 0, 800)])
    == [(:minimum_spend_top_up, 11, 800)]
}

test "an outside vendor brings a fee, and an approved one doesn't" {
  hall = with_fee(10, `{"flat_cents":500,"per_guest_cents":3}`)
  expect total([hall, sample(each(11, 20), "catering")]) == 0
  expect total([hall, sample(30, "flowers")]) == 0
  expect Bill.of([sample(30, "catering"), hall], 100).charges == [
    Charge {
      kind: :outside_fee,
      vendor_id: 1,
      package_id: 10,
      cents: 800,
      outside_vendor_id: 3,
      need: "catering",
    },
  ]
}

test "a fee is charged once for each outside vendor, at its highest rate" {
  (low, high) = (with_fee(10, `{"flat_cents":500}`), with_fee(11, `{"flat_cents":700}`))
  expect total([low, sample(30, "catering"), sample(31, "catering")]) == 500
  expect total([low, sample(30, "catering"), sample(40, "catering")]) == 1000
  expect items([low, high, sample(30, "catering")]) == [(:outside_fee, 11, 700)]
  expect items([high, low, sample(30, "catering")]) == [(:outside_fee, 11, 700)]
}

test "a fee doesn't count toward a minimum spend" {
  expect total([
    with_fee(10, `{"flat_cents":300}`),
    with_minimum(11, 0, 500),
    sample(30, "catering"),
  ]) == 800
}
