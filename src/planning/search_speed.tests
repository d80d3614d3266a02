// None of these would finish if the search tried every combination. They aren't timed, as the
// scripts in test/ are.
import json
import random
import ./markets { up_to }
import ./model { Answer }
import ./offer { Package }
import ./puzzles { Puzzle, price_lists, rivals, trade }
import ./samples { booked, sample, wedding_for }
import ./search { answers }

test "ten equal choices for each of twenty needs are searched at once" {
  shortlist = List.filled_by(200, at => sample(at * 10, trade(at % 20), 1000))
  found = answers(wedding_for(List.filled_by(20, trade)), shortlist, 50)
  expect found.size == 50 and found.all(answer => answer.total_cents == 20_000)
}

// Each trade is worth 1000. Every package costs more than its trades are worth, except for five
// bundles that share the twenty trades between them.
test "the one cheapest combination is found among 200 overlapping packages" {
  set_time_limit(120s)
  var rng = random.new(u64(each(0..5)))
  var shortlist = List.filled_by(195, at => {
    trades = Set.of(up_to(edit rng, 2, same => same.below(20)) + [at % 20]).keys()
    cents = trades.size * 1000 + 1 + rng.below(400)
    minimum = rng.below(2) * (cents + rng.below(300))
    sample(at * 10, trades.map(trade).join(" "), cents, `"minimum_spend_cents":` + "{minimum}")
  })

  bundles = List.filled_by(5, at => {
    sample(2000 + at * 10, List.filled_by(4, step => trade(at + step * 5)).join(" "), 4000)
  })

  found = answers(wedding_for(List.filled_by(20, trade)), shortlist + bundles, 5)
  expect found[0] == Answer { package_ids: [2000, 2010, 2020, 2030, 2040], total_cents: 20_000 }
  expect found.size == 5 and found[1].total_cents > 20_000
}

// Five choices for each of twelve trades, each trade cheaper than the one before it.
test "a generator that the cheapest trade needs doesn't hold up the search" {
  shortlist = List.filled_by(60, at => {
    conditions = if at % 12 == 11 { `"extra_needs":["generator"]` } else { "" }
    sample(at * 10, trade(at % 12), 1000 * (12 - at % 12) + at / 12, conditions)
  })

  wedding = wedding_for(List.filled_by(12, trade))
  expect answers(wedding, shortlist, 5).is_empty()

  found = answers(wedding, shortlist + [sample(600, "generator", 900)], 5)
  expect found.map(answer => answer.total_cents) == [78_900, 78_901, 78_901, 78_901, 78_901]
}

// The hall charges for each of eighteen trades, which have ten choices each.
test "booking a venue's bar doesn't hide the venue's fees from the search" {
  fees =
    List.filled_by(18, at => `{"fee":{"flat_cents":500},"need":` + json.quote(trade(at + 1)) + "}")
  hall = sample(11, "venue", 0, `"outside_fees":[` + fees.join(",") + "]")
  hosts = [booked(sample(10, "bar")), Package { ..hall, is_booked: each(false, true) }]
  others = List.filled_by(180, at => sample(20 + at * 10, trade(1 + at % 18), 1000 + at / 18))
  found = answers(wedding_for(List.filled_by(19, trade)), hosts[..] + others, 5)
  expect found.map(answer => answer.total_cents) == [27_000, 27_001, 27_001, 27_001, 27_001]
}

test "no conditions among a few needs hold up the search for the rest" {
  set_time_limit(120s)
  var with_none = 0, with_some = 0
  for seed in 0..300 {
    puzzle = Puzzle.among_plain_trades(u64(seed))
    if puzzle.totals.is_empty() { with_none += 1 } else { with_some += 1 }
    expect answers(puzzle.wedding, puzzle.shortlist, 5).map(answer => answer.total_cents)
      == puzzle.totals.first_items(5)
  }

  expect with_none > 30 and with_some > 30
}

// Each of eight vendors is the cheapest for two trades, which just meet its minimum.
test "minimum spends that take two packages to meet don't hold up the search" {
  shortlist = price_lists([2000; 8], (vendor, number) => 1000 + 10 * (vendor - number).floor_mod(8))
  found = answers(wedding_for(List.filled_by(16, trade)), shortlist, 5)
  expect found[0].total_cents == 16_000 and found.size == 5
}

// Each minimum is at most what that vendor gets if every trade is bought where it's cheapest. So
// that's the best total, though no one package need meet a minimum.
test "no minimum spends that the cheapest packages would meet hold up the search" {
  set_time_limit(120s)
  for seed in 0..40 {
    var rng = random.new(u64(seed))
    vendors = 3 + rng.below(10)
    prices = List.filled_by(16, _ => {
      usual = 20_000 + rng.below(200_000)
      List.filled_by(vendors, _ => usual + rng.below(usual / 2))
    })

    var spends = List.filled(vendors, 0)
    for offers in prices {
      vendor = offers.find_min_by(cents => cents) else panic("there are vendors")
      spends[vendor] += offers[vendor]
    }

    minimums = spends.map(spend => spend - rng.below(spend / 2 + 1))
    shortlist = price_lists(minimums, (vendor, number) => prices[number][vendor])
    found = answers(wedding_for(List.filled_by(16, trade)), shortlist, 5)
    expect found[0].total_cents == spends.sum() and found.size == 5
  }
}

// ## One venue's conditions
// Each package includes one need, and each of the venue's rivals sells just one.

fn expect_solved(puzzle: Puzzle) {
  for count in [1, 5, 50] {
    found = answers(puzzle.wedding, puzzle.shortlist, count)
    expect found.map(answer => answer.total_cents) == puzzle.totals.first_items(count)
    expect Set.of(found.map(answer => answer.package_ids)).size == found.size
  }
}

test "no venue's minimum spend holds up the search" {
  set_time_limit(120s)
  for seed in 0..100 {
    trade_count = 5 + seed % 16
    expect_solved(Puzzle.with_minimum_spend(u64(seed), trade_count, per_trade: 199 / trade_count))
  }
}

test "no venue's minimum spend holds up the search for up to 100 needs" {
  set_time_limit(120s)
  trade_count = each(39, 49, 66, 99)
  for seed in 0..2 {
    expect_solved(
      Puzzle.with_minimum_spend(u64(trade_count + seed), trade_count, per_trade: 199 / trade_count)
    )
  }
}

// The hotel charges a fifth more for everything, so it's cheapest to meet its minimum exactly. That
// has to be found among the sums of 39 prices.
test "a minimum spend is met to the dollar, among 39 trades" {
  set_time_limit(120s)
  var rng = random.new(u64(each(0..3))), shortlist = List<Package>(), usual = 0, minimum = 0
  for number in 1..=39 {
    cents = 100 * (300 + rng.below(2700))
    shortlist.push(Package { ..sample(number, trade(number), cents / 5 * 6), vendor_id: 0 })
    shortlist += rivals(edit rng, number, 4, cents)
    usual += cents
    if rng.below(2) == 0 { minimum += cents / 5 * 6 }
  }

  shortlist.push(sample(0, "venue", 0, `"minimum_spend_cents":` + "{minimum}"))
  found = answers(wedding_for(List.filled_by(40, trade)), shortlist, 50)
  expect found.size == 50 and found[0].total_cents == usual + minimum / 6
}

test "no outside fees hold up the search, whichever of a vendor's packages have them" {
  set_time_limit(120s)
  for seed in 0..100 {
    expect_solved(Puzzle.with_outside_fees(u64(seed), 5 + seed % 16))
  }
}
