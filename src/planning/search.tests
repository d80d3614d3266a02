import json
import random { Rng }
import ./markets { Market, up_to }
import ./model { Answer, cheapest_sums }
import ./offer { OutsideFee, Price }
import ./samples { booked, sample, wedding_for }
import ./wedding { Need, Needs }

fn answers(wedding: Wedding, candidates: [Package], count: Count) -> List<Answer> {
  cheapest(wedding, candidates, count).map(found => Answer {
    package_ids: found.packages.map(package => package.id),
    total_cents: Bill.of(found.packages, wedding.guests).total_cents,
  })
}

fn ids(take needs: Needs, candidates: [Package]) -> List<List<Int>> {
  answers(wedding_for(needs), candidates, 50).map(answer => answer.package_ids)
}

test "a venue that looks cheaper loses to one that includes more" {
  shortlist = [
    sample(
      10,
      "venue tables",
      5000,
      `"exclusive_suppliers":[{"need":"catering","vendor_ids":[3]}]`,
    ),
    sample(20, "venue", 3000, `"extra_needs":["generator"]`),
    sample(30, "catering", 6000),
    sample(40, "catering", 5500),
    sample(50, "tables", 1800),
    sample(60, "generator", 900),
  ]
  expect answers(wedding_for(["venue", "tables", "catering"]), shortlist, 5) == [
    Answer { package_ids: [10, 30], total_cents: 11_000 },
    Answer { package_ids: [20, 40, 50, 60], total_cents: 11_200 },
    Answer { package_ids: [20, 30, 50, 60], total_cents: 11_700 },
  ]
}

test "there's no combination if a need has no supplier" {
  expect ids(["music"], []).is_empty()
  expect ids(["music"], [sample(10, "music", 1, `"extra_needs":["generator"]`)]).is_empty()
}

test "two packages may meet each other's needs, but aren't added to a complete combination" {
  band = sample(10, "music", 1, `"extra_needs":["stage"]`)
  stage = sample(20, "stage", 1, `"extra_needs":["sound"]`)
  sound = sample(30, "sound", 1, `"extra_needs":["stage"]`)
  expect ids(["music"], [band, stage, sound]) == [[10, 20, 30]]

  pair = [
    sample(10, "music amp", 0, `"extra_needs":["stage"]`),
    sample(20, "stage", 0, `"extra_needs":["amp"]`),
  ]
  rest = [sample(30, "music cake", 5), sample(40, "cake", 7), sample(50, "cake", 8)]
  expect ids(["music", "cake"], pair[..] + rest) == [[30], [10, 20, 40], [10, 20, 50]]
}

test "a booking that the couple could do without stays, and so does what it needs" {
  band = booked(sample(10, "music", 1, `"extra_needs":["generator"]`))
  rest = [sample(20, "generator", 1), sample(30, "music cake", 1), sample(40, "cake generator", 5)]
  expect ids(["cake"], [band][..] + rest) == [[10, 20, 30], [10, 40]]
  expect ids(["cake"], [band, rest[1]]).is_empty()
}

test "bookings that are complete are the only combination, however dear" {
  cakes = [booked(sample(10, "cake", 900)), sample(20, "cake"), booked(sample(30, "cake", 800))]
  expect ids(["cake"], cakes) == [[10, 30]]
}

// ## Against the model

// Of answers that tie, any may be found.
fn expect_cheapest_of(every_answer: [Answer], found: [Answer], count: Count) {
  expect found.map(answer => answer.total_cents)
    == every_answer.first_items(count).map(answer => answer.total_cents)
  expect found.all(
    answer => every_answer.has(answer) and found.count(other => other == answer) == 1
  )
}

test "the search finds what trying every subset finds, with or without bookings" {
  set_time_limit(120s)
  (has_bookings, seeds, fewest, most) = each((false, 3000, 6, 10), (true, 6000, 8, 11))
  var with_a_choice = 0
  for seed in 0..seeds {
    var rng = random.new(u64(seed))
    bookings = if has_bookings { 1 + seed % 4 } else { 0 }
    (wedding, candidates) = Market {}.draw(edit rng, fewest, most, bookings)
    every_answer = model.every_answer(wedding, candidates)
    if every_answer.size > 1 and candidates.any(package => package.is_booked) == has_bookings {
      with_a_choice += 1
    }

    for count in [1, 3, 50] {
      expect_cheapest_of(every_answer, answers(wedding, candidates, count), count)
    }

    // The tests of longer shortlists rely on this other model.
    grown = model.answers_up_to(wedding, candidates, Int.max_value())
    expect grown.size == every_answer.size and every_answer.all(answer => grown.has(answer))
  }

  expect with_a_choice > 1000
}

// The model's answers, as far as the dearest that was found. If too few were, it has them all.
fn rivals_of(
  found: [Answer],
  wedding: Wedding,
  candidates: [Package],
  count: Count,
) -> List<Answer> {
  most_cents = if found.size == count { found[count - 1].total_cents } else { Int.max_value() }
  model.answers_up_to(wedding, candidates, most_cents)
}

// Returns whether there were as many combinations as it asked for.
fn check_long_shortlist(seed: u64, bookings: Int) -> Bool {
  var rng = random.new(seed)
  market = Market {
    needs: List.filled_by(8 + rng.below(7), trade),
    vendors: 4 + rng.below(12),
    prices: 8 << rng.below(8),
  }

  (wedding, candidates) = market.draw(edit rng, fewest: 20, most: 40, bookings: bookings)
  count = [1, 5, 50][rng.below(3)]
  found = answers(wedding, candidates, count)
  expect_cheapest_of(rivals_of(found, wedding, candidates, count), found, count)
  found.size == count
}

test "nothing cheaper is missed among 40 packages for 14 needs, with or without bookings" {
  set_time_limit(120s)
  (bookings, shortlists) = each((0, 1000), (3, 2000))
  var with_enough = 0
  for seed in 0..shortlists {
    if check_long_shortlist(u64(seed), bookings) { with_enough += 1 }
  }

  expect with_enough > 500
}

// ## At full size
// None of these would finish if the search tried every combination.

fn trade(number: Int) -> Need {
  if number == 0 { "venue" } else { Need("trade-{number}") }
}

test "ten equal choices for each of twenty needs are searched at once" {
  shortlist = List.filled_by(200, at => sample(at * 10, trade(at % 20), 1000))
  found = answers(wedding_for(List.filled_by(20, trade)), shortlist, 50)
  expect found.size == 50 and found.all(answer => answer.total_cents == 20_000)
}

// Each trade is worth 1000. Every package costs more than its trades are worth, except for five
// bundles that share the twenty trades between them.
test "the one cheapest combination is found among 200 overlapping packages" {
  set_time_limit(120s)
  var rng = random.new(u64(each(0..5)))
  var shortlist = List.filled_by(195, at => {
    trades = Set.of(up_to(edit rng, 2, same => same.below(20)) + [at % 20]).keys()
    cents = trades.size * 1000 + 1 + rng.below(400)
    minimum = rng.below(2) * (cents + rng.below(300))
    sample(at * 10, trades.map(trade).join(" "), cents, `"minimum_spend_cents":` + "{minimum}")
  })

  bundles = List.filled_by(5, at => {
    sample(2000 + at * 10, List.filled_by(4, step => trade(at + step * 5)).join(" "), 4000)
  })

  found = answers(wedding_for(List.filled_by(20, trade)), shortlist + bundles, 5)
  expect found[0] == Answer { package_ids: [2000, 2010, 2020, 2030, 2040], total_cents: 20_000 }
  expect found.size == 5 and found[1].total_cents > 20_000
}

// The shortlist is made of markets that share no need or vendor. So each answer is one from each
// market, and the model can give the exact totals.
test "the cheapest totals are found among 200 packages with every kind of condition" {
  set_time_limit(120s)
  var rng = random.new(u64(each(0..5)))
  var wedding = Wedding { ..Market {}.wedding(edit rng), needs: List.filled_by(20, trade) }
  var shortlist = List<Package>(), totals: List<Int> = [0]
  for part in 0..5 {
    needs = List.filled_by(4, at => trade(part * 4 + at))
    market = Market { needs, vendors: 12, prices: 1000, first_id: part * 40 }
    packages = market.shortlist(edit rng, 40)
    own = model.answers_up_to(Wedding { ..wedding, needs }, packages, Int.max_value())
    totals = cheapest_sums(totals, own.first_items(50).map(answer => answer.total_cents))
    shortlist += packages
  }

  expect totals.size == 50
  expect answers(wedding, shortlist, 50).map(answer => answer.total_cents) == totals
}

// Five choices for each of twelve trades, each trade cheaper than the one before it.
test "a generator that the cheapest trade needs doesn't hold up the search" {
  shortlist = List.filled_by(60, at => {
    conditions = if at % 12 == 11 { `"extra_needs":["generator"]` } else { "" }
    sample(at * 10, trade(at % 12), 1000 * (12 - at % 12) + at / 12, conditions)
  })

  wedding = wedding_for(List.filled_by(12, trade))
  expect answers(wedding, shortlist, 5).is_empty()

  found = answers(wedding, shortlist + [sample(600, "generator", 900)], 5)
  expect found.map(answer => answer.total_cents) == [78_900, 78_901, 78_901, 78_901, 78_901]
}

// The hall charges for each of eighteen trades, which have ten choices each.
test "booking a venue's bar doesn't hide the venue's fees from the search" {
  fees =
    List.filled_by(18, at => `{"fee":{"flat_cents":500},"need":` + json.quote(trade(at + 1)) + "}")
  hall = sample(11, "venue", 0, `"outside_fees":[` + fees.join(",") + "]")
  own = [booked(sample(10, "bar")), Package { ..hall, is_booked: each(false, true) }]
  others = List.filled_by(180, at => sample(20 + at * 10, trade(1 + at % 18), 1000 + at / 18))
  found = answers(wedding_for(List.filled_by(19, trade)), own[..] + others, 5)
  expect found.map(answer => answer.total_cents) == [27_000, 27_001, 27_001, 27_001, 27_001]
}

// A small market with every kind of condition sits among fourteen plain trades. Those are dearer,
// and their prices are close, so a search that settles them first has 8^14 ways to go wrong.
test "no conditions among a few needs hold up the search for the rest" {
  set_time_limit(120s)
  var with_none = 0, with_some = 0
  for seed in 0..300 {
    var rng = random.new(u64(seed))
    market = Market { prices: 1000 }
    var (wedding, shortlist) = market.draw(edit rng, fewest: 12, most: 12)
    var totals =
      model.answers_up_to(wedding, shortlist, Int.max_value()).map(answer => answer.total_cents)
    if totals.is_empty() { with_none += 1 } else { with_some += 1 }

    for number in 1..=14 {
      prices = List.filled_by(8, _ => 100_000 + rng.below(20))
      for cents in prices {
        shortlist.push(sample(shortlist.size * 10, trade(number), cents))
      }

      wedding = Wedding { ..wedding, needs: wedding.needs + [trade(number)] }
      totals = cheapest_sums(totals, prices)
    }

    expect answers(wedding, shortlist, 5).map(answer => answer.total_cents) == totals.first_items(5)
  }

  expect with_none > 30 and with_some > 30
}

// Every vendor sells each of sixteen trades by itself, and has the same minimum on them all.
fn price_lists(minimums: [Int], cents: fn(Int, Int) -> Int) -> List<Package> {
  List.filled_by(minimums.size * 16, at => {
    (vendor_id, number) = (at / 16, at % 16)
    minimum = `"minimum_spend_cents":` + "{minimums[vendor_id]}"
    Package { ..sample(at, trade(number), cents(vendor_id, number), minimum), vendor_id }
  })
}

// Each of eight vendors is the cheapest for two trades, which just meet its minimum.
test "minimum spends that take two packages to meet don't hold up the search" {
  shortlist = price_lists([2000; 8], (vendor, number) => 1000 + 10 * (vendor - number).floor_mod(8))
  found = answers(wedding_for(List.filled_by(16, trade)), shortlist, 5)
  expect found[0].total_cents == 16_000 and found.size == 5
}

// Each minimum is at most what that vendor gets if every trade is bought where it's cheapest. So
// that's the best total, though no one package need meet a minimum.
test "no minimum spends that the cheapest packages would meet hold up the search" {
  set_time_limit(120s)
  for seed in 0..40 {
    var rng = random.new(u64(seed))
    vendors = 3 + rng.below(10)
    prices = List.filled_by(16, _ => {
      usual = 20_000 + rng.below(200_000)
      List.filled_by(vendors, _ => usual + rng.below(usual / 2))
    })

    var spends = List.filled(vendors, 0)
    for offers in prices {
      vendor = offers.find_min_by(cents => cents) else panic("there are vendors")
      spends[vendor] += offers[vendor]
    }

    minimums = spends.map(spend => spend - rng.below(spend / 2 + 1))
    shortlist = price_lists(minimums, (vendor, number) => prices[number][vendor])
    found = answers(wedding_for(List.filled_by(16, trade)), shortlist, 5)
    expect found[0].total_cents == spends.sum() and found.size == 5
  }
}

// ## One venue's conditions
// Each package includes one need, and each of the venue's rivals sells just one.

// The rivals for a trade, whose prices go up from `cents` by a small step or by none.
fn rivals(edit rng: Rng, number: Int, size: Size, cents: Int) -> List<Package> {
  step = [0, 1, 2500][rng.below(3)]
  List.filled_by(size, at => sample((number * 100 + at) * 10, trade(number), cents + at * step))
}

fn expect_totals(wedding: Wedding, shortlist: [Package], totals: [Int]) {
  for count in [1, 5, 50] {
    found = answers(wedding, shortlist, count)
    expect found.map(answer => answer.total_cents) == totals.first_items(count)
    expect Set.of(found.map(answer => answer.package_ids)).size == found.size
  }
}

// The hotel sells some of the trades, perhaps at several prices or with no rival. Its minimum may
// be met already, or out of reach, or anywhere between. Returns the model's totals too.
fn with_minimum_spend(
  edit rng: Rng,
  trade_count: Size,
  per_trade: Size,
) -> (Wedding, List<Package>, List<Int>) {
  (spread, markups) = ([1, 12][rng.below(2)], rng.below(3))
  trades = List.filled_by(trade_count, at => {
    cents = 150_000 - 10_000 * rng.below(spread)
    tiers = min([0, 1, 1, 1, 3][rng.below(5)], per_trade)
    own = List.filled_by(tiers, tier => {
      Package { ..sample(1 + at * 3 + tier, trade(at + 1), cents + tier * 20_000), vendor_id: 0 }
    })

    if tiers > 1 and rng.below(2) == 0 { return own }
    markup = [30_000, cents / 5, rng.below(50_000) - 10_000][markups]
    own + rivals(edit rng, at + 1, per_trade - tiers, cents - markup)
  })

  minimum = 250_000 + rng.below(trade_count * 150_000)
  hotel = sample(0, "venue", 300_000, `"minimum_spend_cents":` + "{minimum}")
  wedding = wedding_for(List.filled_by(trade_count + 1, trade))
  totals = model.totals_by_trade([hotel], trades, wedding.guests)
  (wedding, [hotel][..] + trades.join([]), totals)
}

fn check_minimum_spend(seed: u64, trade_count: Size) {
  var rng = random.new(seed)
  (wedding, shortlist, totals) = with_minimum_spend(edit rng, trade_count, 199 / trade_count)
  expect_totals(wedding, shortlist, totals)
}

test "no venue's minimum spend holds up the search" {
  set_time_limit(120s)
  for seed in 0..100 { check_minimum_spend(u64(seed), 5 + seed % 16) }
}

test "no venue's minimum spend holds up the search for up to 100 needs" {
  set_time_limit(120s)
  trade_count = each(39, 49, 66, 99)
  for seed in 0..2 { check_minimum_spend(u64(trade_count + seed), trade_count) }
}

test "the totals are the same however little memory the search may use" {
  for seed in 0..50 {
    var rng = random.new(u64(seed))
    (wedding, shortlist, totals) = with_minimum_spend(edit rng, trade_count: 6, per_trade: 3)
    problem = Problem.of(wedding, shortlist)
    var search = Search {
      guests: wedding.guests,
      count: 50,
      rates: Rates.of(problem.packages, wedding.guests),
      tables: Tables(short_row: 1, allowance: seed),
      max_waiting: seed % 5,
    }

    search.explore(problem, Branch.root(problem))
    expect search.best.map(found => found.total_cents) == totals
  }
}

// The hotel charges a fifth more for everything, so it's cheapest to meet its minimum exactly. That
// has to be found among the sums of 39 prices.
test "a minimum spend is met to the dollar, among 39 trades" {
  set_time_limit(120s)
  var rng = random.new(u64(each(0..3))), shortlist = List<Package>(), usual = 0, minimum = 0
  for number in 1..=39 {
    cents = 100 * (300 + rng.below(2700))
    shortlist.push(Package { ..sample(number, trade(number), cents / 5 * 6), vendor_id: 0 })
    shortlist += rivals(edit rng, number, 4, cents)
    usual += cents
    if rng.below(2) == 0 { minimum += cents / 5 * 6 }
  }

  shortlist.push(sample(0, "venue", 0, `"minimum_spend_cents":` + "{minimum}"))
  found = answers(wedding_for(List.filled_by(40, trade)), shortlist, 50)
  expect found.size == 50 and found[0].total_cents == usual + minimum / 6
}

// One vendor has a hall, a bar and a tent, and any of them may have a fee for any trade. Each may
// have a rival too, which changes the order that the search takes them in.
fn check_outside_fees(seed: u64, trade_count: Size) {
  var rng = random.new(seed), choices = List<List<Package>>()
  own_needs: Needs = ["venue", "bar", "tent"]
  for at, need in own_needs {
    fees = List.filled_by(trade_count, number => OutsideFee {
      need: trade(number + 1),
      fee: Price { per_guest_cents: 250 * rng.below(4) },
    })

    var own = sample(at, need, rng.below(500_000))
    if rng.below(2) == 0 { own.terms.edit_value(terms => terms.outside_fees = fees) }
    rival = up_to(edit rng, 1, same => sample(10 + at * 10, need, same.below(3_000_000)))
    choices.push([own][..] + rival)
  }

  trades = List.filled_by(trade_count, at => rivals(edit rng, at + 1, 194 / trade_count, 100_000))
  needs = own_needs + List.filled_by(trade_count, at => trade(at + 1))
  wedding = wedding_for(needs, guests: 1 + rng.below(400))

  var totals = List<Int>()
  for hall in choices[0] {
    for bar in choices[1] {
      for tent in choices[2] {
        totals += model.totals_by_trade([hall, bar, tent], trades, wedding.guests)
      }
    }
  }

  expect_totals(wedding, (choices + trades).join([]), totals.sorted())
}

test "no outside fees hold up the search, whichever of a vendor's packages have them" {
  set_time_limit(120s)
  for seed in 0..100 { check_outside_fees(u64(seed), 5 + seed % 16) }
}
