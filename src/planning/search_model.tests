// The search, against what the slow models find for the same random candidates.
import random
import ./markets { Market }
import ./model { Answer }
import ./offer { Package }
import ./puzzles { Puzzle, trade }
import ./search { Count, answers }
import ./wedding { Wedding }

// Of answers that tie, any may be found.
fn expect_cheapest_of(every_answer: [Answer], found: [Answer], count: Count) {
  expect found.map(answer => answer.total_cents)
    == every_answer.first_items(count).map(answer => answer.total_cents)
  expect found.all(
    answer => every_answer.has(answer) and found.count(other => other == answer) == 1
  )
}

test "the search finds what trying every subset finds, with or without bookings" {
  set_time_limit(120s)
  (has_bookings, seeds, fewest, most) = each((false, 3000, 6, 10), (true, 6000, 8, 11))
  var with_a_choice = 0
  for seed in 0..seeds {
    var rng = random.new(u64(seed))
    bookings = if has_bookings { 1 + seed % 4 } else { 0 }
    (wedding, candidates) = Market {}.draw(edit rng, fewest, most, bookings)
    every_answer = model.every_answer(wedding, candidates)
    if every_answer.size > 1 and candidates.any(package => package.is_booked) == has_bookings {
      with_a_choice += 1
    }

    for count in [1, 3, 50] {
      expect_cheapest_of(every_answer, answers(wedding, candidates, count), count)
    }

    // The tests of longer shortlists rely on this other model.
    grown = model.answers_up_to(wedding, candidates, Int.max_value())
    expect grown.size == every_answer.size and every_answer.all(answer => grown.has(answer))
  }

  expect with_a_choice > 1000
}

// The model's answers, as far as the dearest that was found. If too few were, it has them all.
fn rivals_of(
  found: [Answer],
  wedding: Wedding,
  candidates: [Package],
  count: Count,
) -> List<Answer> {
  most_cents = if found.size == count { found[count - 1].total_cents } else { Int.max_value() }
  model.answers_up_to(wedding, candidates, most_cents)
}

// Returns whether there were as many combinations as it asked for.
fn check_long_shortlist(seed: u64, bookings: Int) -> Bool {
  var rng = random.new(seed)
  market = Market {
    needs: List.filled_by(8 + rng.below(7), trade),
    vendors: 4 + rng.below(12),
    prices: 8 << rng.below(8),
  }

  (wedding, candidates) = market.draw(edit rng, fewest: 20, most: 40, bookings: bookings)
  count = [1, 5, 50][rng.below(3)]
  found = answers(wedding, candidates, count)
  expect_cheapest_of(rivals_of(found, wedding, candidates, count), found, count)
  found.size == count
}

test "nothing cheaper is missed among 40 packages for 14 needs, with or without bookings" {
  set_time_limit(120s)
  (bookings, shortlists) = each((0, 1000), (3, 2000))
  var with_enough = 0
  for seed in 0..shortlists {
    if check_long_shortlist(u64(seed), bookings) { with_enough += 1 }
  }

  expect with_enough > 500
}

test "the cheapest totals are found among 200 packages with every kind of condition" {
  set_time_limit(120s)
  puzzle = Puzzle.of_separate_markets(u64(each(0..5)))
  expect puzzle.totals.size == 50
  expect answers(puzzle.wedding, puzzle.shortlist, 50).map(answer => answer.total_cents)
    == puzzle.totals
}
