// The whole report, against what the model makes of the same random shortlists.
import random
import ./markets { Market }
import ./model { Answer }

fn ids_with(need: Need, packages: [Package]) -> List<Int> {
  packages.filter(package => package.terms.includes.has(need)).map(package => package.id)
}

fn check_quote(shown: Quote, wedding: Wedding, chosen: [Package]) {
  committed = model.total(chosen.filter(package => package.is_booked), wedding.guests)
  expect committed + shown.still_to_book_cents == shown.total_cents
  expect shown.still_to_book_cents >= 0
  expect shown.packages.map(package => package.booked) == chosen.map(package => package.is_booked)

  for need in Market {}.needs {
    suppliers = ids_with(need, chosen)
    listed = shown.paid_twice.filter(overlap => overlap.need == need)
    expect listed.map(overlap => overlap.package_ids)
      == [copy suppliers].filter(ids => ids.size > 1)

    extras = shown.extra_needs.filter(extra => extra.need == need)
    creators = chosen.filter(package => {
      package.terms.extra_needs.has(need)
        or package.terms.required_suppliers.any(rule => rule.need == need)
    })

    if wedding.needs.has(need) {
      expect extras.is_empty()
    } else {
      expect Set.of(extras.map(extra => extra.created_by))
        == Set.of(creators.map(package => package.id))
      expect extras.all(
        extra => not extra.covered_by.is_empty() and extra.covered_by.all(id => suppliers.has(id))
      )
    }
  }
}

fn check_left_out(left_out: [LeftOut], wedding: Wedding, candidates: [Package]) {
  for package in candidates {
    reasons = left_out.filter(entry => entry.package_id == package.id).map(entry => entry.reason)
    expect reasons == model.misfits(wedding, package).first_items(1)
  }
}

// A couple is never told of a gap that some combination gets past.
fn check_gaps(listed: [Gap], every_answer: [Answer]) {
  for gap in listed {
    match gap.created_by {
      none => expect every_answer.is_empty()
      some(id) => expect not every_answer.any(answer => answer.package_ids.has(id))
    }
  }
}

test "a report shows the model's answers, and all that it says beside them is true" {
  set_time_limit(120s)
  bookings = each(0, 2)
  var reports = List<Report>()
  for seed in 0..2000 {
    var rng = random.new(u64(seed))
    (wedding, candidates) = Market {}.draw(edit rng, fewest: 0, most: 9, bookings: bookings)
    count = 1 + rng.below(5)
    report = Report.of(wedding, candidates, count)

    every_answer = model.every_answer(wedding, candidates)
    expect report.combinations.map(shown => shown.total_cents)
      == every_answer.first_items(count).map(answer => answer.total_cents)
    for shown in report.combinations {
      package_ids = shown.packages.map(package => package.id)
      expect every_answer.has(Answer { package_ids, total_cents: shown.total_cents })
      check_quote(shown, wedding, candidates.filter(package => package_ids.has(package.id)))
    }

    check_left_out(report.left_out, wedding, candidates)
    check_gaps(report.gaps, every_answer)
    reports.push(report)
  }

  // Each kind of entry came up often.
  quotes = reports.flat_map(report => report.combinations)
  expect quotes.count(shown => not shown.paid_twice.is_empty()) > 200
  expect quotes.count(shown => not shown.extra_needs.is_empty()) > 200
  expect reports.count(report => not report.gaps.is_empty()) > 200
  for reason in Misfit.all {
    expect reports.count(report => report.left_out.any(entry => entry.reason == reason)) > 20
  }
}

// The packages that a clash says can't be booked together, two at a time.
fn pairs_in(clash: Clash) -> List<(Int, Int)> {
  match clash {
    :exclusive_supplier(rule) => rule.barred_package_ids.map(id => (rule.package_id, id))
    :one_venue(venues) => venues.package_ids[1..].map(id => (venues.package_ids[0], id))
  }
}

test "a couple who gets no combination is told why, and the clashes are the model's" {
  set_time_limit(120s)
  market = Market { most_exclusive_rules: 5 }
  bookings = each(0, 2)
  var reports = List<Report>()
  for seed in 0..5000 {
    var rng = random.new(u64(seed))
    (wedding, candidates) = market.draw(edit rng, fewest: 0, most: 8, bookings: bookings)
    var shuffled = copy candidates
    rng.shuffle(edit shuffled)
    report = Report.of(wedding, shuffled, 1)

    expect report.clashes == model.clashes_shown(wedding, candidates)
    expect report.combinations.size + report.gaps.size + report.clashes.size > 0
    for (one, other) in report.clashes.flat_map(pairs_in) {
      expect model.has_conflict(wedding, [candidates[one], candidates[other]])
    }

    reports.push(report)
  }

  // Each kind of clash came up often, both beside gaps and as the only reason.
  listed = reports.flat_map(report => report.clashes)
  expect listed.count(clash => clash is :exclusive_supplier(_)) > 200
  expect listed.count(clash => clash is :one_venue(_)) > 200
  with_clashes = reports.filter(report => not report.clashes.is_empty())
  expect with_clashes.count(report => report.gaps.is_empty()) > 50
  expect with_clashes.count(report => not report.gaps.is_empty()) > 50
}
