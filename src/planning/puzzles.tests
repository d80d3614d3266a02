// Long shortlists, which are built so that their lowest totals can be known without the search.
import random { Rng }
import ./markets { Market, up_to }
import ./model { cheapest_sums }
import ./offer { OutsideFee, Package, Price }
import ./samples { sample, wedding_for }
import ./wedding { Need, Needs, Wedding }

// `totals` begins with the model's 50 lowest, or has them all if there are fewer.
pub data Puzzle { wedding: Wedding, shortlist: List<Package>, totals: List<Int> }

pub fn trade(number: Int) -> Need {
  if number == 0 { "venue" } else { Need("trade-{number}") }
}

// Every vendor sells each of sixteen trades by itself, and has the same minimum on them all.
pub fn price_lists(minimums: [Int], cents: fn(Int, Int) -> Int) -> List<Package> {
  List.filled_by(minimums.size * 16, at => {
    (vendor_id, number) = (at / 16, at % 16)
    minimum = `"minimum_spend_cents":` + "{minimums[vendor_id]}"
    Package { ..sample(at, trade(number), cents(vendor_id, number), minimum), vendor_id }
  })
}

// The rivals for a trade, whose prices go up from `cents` by a small step or by none.
pub fn rivals(edit rng: Rng, number: Int, size: Size, cents: Int) -> List<Package> {
  step = [0, 1, 2500][rng.below(3)]
  List.filled_by(size, at => sample((number * 100 + at) * 10, trade(number), cents + at * step))
}

// Five markets of 40 packages share no need or vendor, so each answer is one from each market.
pub fn Puzzle.of_separate_markets(seed: u64) -> Puzzle {
  var rng = random.new(seed)
  wedding = Wedding { ..Market {}.wedding(edit rng), needs: List.filled_by(20, trade) }
  var shortlist = List<Package>(), totals: List<Int> = [0]
  for part in 0..5 {
    needs = List.filled_by(4, at => trade(part * 4 + at))
    market = Market { needs, vendors: 12, prices: 1000, first_id: part * 40 }
    packages = market.shortlist(edit rng, 40)
    totals =
      cheapest_sums(totals, every_total(Wedding { ..wedding, needs }, packages).first_items(50))
    shortlist += packages
  }

  Puzzle { wedding, shortlist, totals }
}

// A small market with every kind of condition sits among fourteen plain trades. Those are dearer,
// and their prices are close, so a search that settles them first has 8^14 ways to go wrong.
pub fn Puzzle.among_plain_trades(seed: u64) -> Puzzle {
  var rng = random.new(seed)
  var (wedding, shortlist) = Market { prices: 1000 }.draw(edit rng, fewest: 12, most: 12)
  var totals = every_total(wedding, shortlist)
  for number in 1..=14 {
    prices = List.filled_by(8, _ => 100_000 + rng.below(20))
    for cents in prices {
      shortlist.push(sample(shortlist.size * 10, trade(number), cents))
    }

    wedding = Wedding { ..wedding, needs: wedding.needs + [trade(number)] }
    totals = cheapest_sums(totals, prices)
  }

  Puzzle { wedding, shortlist, totals }
}

fn every_total(wedding: Wedding, shortlist: [Package]) -> List<Int> {
  model.answers_up_to(wedding, shortlist, Int.max_value()).map(answer => answer.total_cents)
}

// The hotel sells some of the trades, perhaps at several prices or with no rival. Its minimum may
// be met already, or out of reach, or anywhere between.
pub fn Puzzle.with_minimum_spend(seed: u64, trade_count: Size, per_trade: Size) -> Puzzle {
  var rng = random.new(seed)
  (spread, markups) = ([1, 12][rng.below(2)], rng.below(3))
  trades = List.filled_by(trade_count, at => {
    cents = 150_000 - 10_000 * rng.below(spread)
    tiers = min([0, 1, 1, 1, 3][rng.below(5)], per_trade)
    in_house = List.filled_by(tiers, tier => {
      Package { ..sample(1 + at * 3 + tier, trade(at + 1), cents + tier * 20_000), vendor_id: 0 }
    })

    if tiers > 1 and rng.below(2) == 0 { return in_house }
    markup = [30_000, cents / 5, rng.below(50_000) - 10_000][markups]
    in_house + rivals(edit rng, at + 1, per_trade - tiers, cents - markup)
  })

  minimum = 250_000 + rng.below(trade_count * 150_000)
  hotel = sample(0, "venue", 300_000, `"minimum_spend_cents":` + "{minimum}")
  wedding = wedding_for(List.filled_by(trade_count + 1, trade))
  totals = model.totals_by_trade([hotel], trades, wedding.guests)
  Puzzle { wedding, shortlist: [hotel][..] + trades.join([]), totals }
}

// One vendor has a hall, a bar and a tent, and any of them may have a fee for any trade. Each may
// have a rival too, which changes the order that the search takes them in.
pub fn Puzzle.with_outside_fees(seed: u64, trade_count: Size) -> Puzzle {
  var rng = random.new(seed), choices = List<List<Package>>()
  host_needs: Needs = ["venue", "bar", "tent"]
  for at, need in host_needs {
    fees = List.filled_by(trade_count, number => OutsideFee {
      need: trade(number + 1),
      fee: Price { per_guest_cents: 250 * rng.below(4) },
    })

    var host = sample(at, need, rng.below(500_000))
    if rng.below(2) == 0 { host.terms.edit_value(terms => terms.outside_fees = fees) }
    rival = up_to(edit rng, 1, same => sample(10 + at * 10, need, same.below(3_000_000)))
    choices.push([host][..] + rival)
  }

  trades = List.filled_by(trade_count, at => rivals(edit rng, at + 1, 194 / trade_count, 100_000))
  needs = host_needs + List.filled_by(trade_count, at => trade(at + 1))
  wedding = wedding_for(needs, guests: 1 + rng.below(400))

  var totals = List<Int>()
  for hall in choices[0] {
    for bar in choices[1] {
      for tent in choices[2] {
        totals += model.totals_by_trade([hall, bar, tent], trades, wedding.guests)
      }
    }
  }

  Puzzle { wedding, shortlist: (choices + trades).join([]), totals: totals.sorted() }
}
