import ./model { Answer }
import ./puzzles { Puzzle }
import ./samples { booked, sample, wedding_for }
import ./wedding { Needs }

pub fn answers(wedding: Wedding, candidates: [Package], count: Count) -> List<Answer> {
  cheapest(wedding, candidates, count).map(found => Answer {
    package_ids: found.packages.map(package => package.id),
    total_cents: Bill.of(found.packages, wedding.guests).total_cents,
  })
}

fn ids(take needs: Needs, candidates: [Package]) -> List<List<Int>> {
  answers(wedding_for(needs), candidates, 50).map(answer => answer.package_ids)
}

test "a venue that looks cheaper loses to one that includes more" {
  shortlist = [
    sample(
      10,
      "venue tables",
      5000,
      `"exclusive_suppliers":[{"need":"catering","vendor_ids":[3]}]`,
    ),
    sample(20, "venue", 3000, `"extra_needs":["generator"]`),
    sample(30, "catering", 6000),
    sample(40, "catering", 5500),
    sample(50, "tables", 1800),
    sample(60, "generator", 900),
  ]
  expect answers(wedding_for(["venue", "tables", "catering"]), shortlist, 5) == [
    Answer { package_ids: [10, 30], total_cents: 11_000 },
    Answer { package_ids: [20, 40, 50, 60], total_cents: 11_200 },
    Answer { package_ids: [20, 30, 50, 60], total_cents: 11_700 },
  ]
}

test "there's no combination if a need has no supplier" {
  expect ids(["music"], []).is_empty()
  expect ids(["music"], [sample(10, "music", 1, `"extra_needs":["generator"]`)]).is_empty()
}

test "two packages may meet each other's needs, but aren't added to a complete combination" {
  band = sample(10, "music", 1, `"extra_needs":["stage"]`)
  stage = sample(20, "stage", 1, `"extra_needs":["sound"]`)
  sound = sample(30, "sound", 1, `"extra_needs":["stage"]`)
  expect ids(["music"], [band, stage, sound]) == [[10, 20, 30]]

  pair = [
    sample(10, "music amp", 0, `"extra_needs":["stage"]`),
    sample(20, "stage", 0, `"extra_needs":["amp"]`),
  ]
  rest = [sample(30, "music cake", 5), sample(40, "cake", 7), sample(50, "cake", 8)]
  expect ids(["music", "cake"], pair[..] + rest) == [[30], [10, 20, 40], [10, 20, 50]]
}

test "a booking that the couple could do without stays, and so does what it needs" {
  band = booked(sample(10, "music", 1, `"extra_needs":["generator"]`))
  rest = [sample(20, "generator", 1), sample(30, "music cake", 1), sample(40, "cake generator", 5)]
  expect ids(["cake"], [band][..] + rest) == [[10, 20, 30], [10, 40]]
  expect ids(["cake"], [band, rest[1]]).is_empty()
}

test "bookings that are complete are the only combination, however dear" {
  cakes = [booked(sample(10, "cake", 900)), sample(20, "cake"), booked(sample(30, "cake", 800))]
  expect ids(["cake"], cakes) == [[10, 30]]
}

test "the totals are the same however little memory the search may use" {
  for seed in 0..50 {
    Puzzle { wedding, shortlist, totals } =
      Puzzle.with_minimum_spend(u64(seed), trade_count: 6, per_trade: 3)
    problem = Problem.of(wedding, shortlist)
    var search = Search {
      guests: wedding.guests,
      count: 50,
      rates: Rates.of(problem.packages, wedding.guests),
      tables: Tables(short_row: 1, allowance: seed),
      max_waiting: seed % 5,
    }

    search.explore(problem, Branch.root(problem))
    expect search.best.map(found => found.total_cents) == totals
  }
}
