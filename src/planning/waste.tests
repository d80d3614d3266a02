import random { Rng }
import ./markets { up_to }
import ./model

fn any_purchase(edit rng: Rng) -> Purchase {
  spend = rng.below(4 << rng.below(6))
  Purchase { spend, markup: rng.below(spend + 1) }
}

fn least_of_every_set(unspent: Int, purchases: [Purchase]) -> Int? {
  List
    .filled_by(1 << purchases.size, subset => {
      bought = model.picked(purchases, subset)
      bought.sum(each => each.markup) + max(unspent - bought.sum(each => each.spend), 0)
    })
    .min()
}

// Asks the same tables about purchases that often begin as the last ones did. None of the answers
// may be too high. Returns how many were too low.
fn count_low_answers(take tables: Tables) -> Int {
  var rng = random.new(1), purchases = List<Purchase>(), low = 0
  for turn in 0..10_000 {
    purchases.truncate(rng.below(7))
    purchases += up_to(edit rng, 3, any_purchase)
    (vendor, unspent) = (turn / 20 + rng.below(2), rng.below(200))
    least = least_of_every_set(unspent, purchases) else panic("there's always the empty set")
    found = tables.least_waste(vendor, unspent, purchases)
    expect 0 <= found <= least
    if found < least { low += 1 }
  }

  low
}

test "the least waste is what trying every set finds, whatever was asked before" {
  expect count_low_answers(Tables()) == 0
}

test "once the allowance has run out, the least waste may be too low, but never too high" {
  expect 100 < count_low_answers(Tables(short_row: each(0, 3), allowance: 500)) < 5000
}

test "part of the dearest possible purchase doesn't overflow" {
  var tables = Tables(short_row: 0, allowance: 0)
  dearest = Purchase { spend: 10_001_000_000_000, markup: 5_000_500_000_000 }
  expect tables.least_waste(0, 1_000_000_000, [dearest]) == 500_000_000
}
