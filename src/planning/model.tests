// A slow and obvious planner, which tries every subset of the candidates. It's written from SPEC.md
// and NOTES.md, and calls none of the real code.
import time { Date }
import ./availability { Misfit }
import ./clashes { Clash, Exclusion, Venues }
import ./offer { Package, Price, Terms }
import ./wedding { Need, Wedding }

pub data Answer { package_ids: List<Int>, total_cents: Int }

// Every complete combination that has all of the bookings and no smaller such one inside it, with
// the cheapest first.
pub fn every_answer(wedding: Wedding, candidates: [Package]) -> List<Answer> {
  var complete = List<Int>(), answers = List<Answer>()
  booked = booked_subset(candidates)
  for subset in 0..(1 << candidates.size) {
    if (subset & booked) != booked { continue }
    chosen = picked(candidates, subset)
    if not is_combination(wedding, chosen) { continue }
    if not complete.any(smaller => (smaller & subset) == smaller) {
      answers.push(Answer.of(wedding, chosen))
    }

    complete.push(subset)
  }

  answers.sorted_by(answer => answer.total_cents)
}

// Those of `every_answer` that cost at most `most_cents`, for candidates that have too many subsets
// to try. It adds each supplier of a missing need in turn, and estimates nothing.
pub fn answers_up_to(wedding: Wedding, candidates: [Package], most_cents: Int) -> List<Answer> {
  require candidates.size <= 60

  var to_try: List<Int> = [booked_subset(candidates)], tried = Set<Int>(), complete = List<Int>()
  while to_try.pop() is some(subset) {
    if not tried.add(subset) { continue }
    chosen = picked(candidates, subset)
    if total(chosen, wedding.guests) > most_cents or has_conflict(wedding, chosen) { continue }
    missing = first_missing(wedding, chosen) else {
      complete.push(subset)
      continue
    }

    for at, package in candidates {
      if not package.terms.includes.has(missing.need) { continue }
      if missing.approved is some(vendors) and not vendors.has(package.vendor_id) { continue }
      to_try.push(subset | (1 << at))
    }
  }

  complete
    .filter(subset => not complete.any(other => other != subset and (other & subset) == other))
    .map(subset => Answer.of(wedding, picked(candidates, subset)))
    .sorted_by(answer => answer.total_cents)
}

fn booked_subset(candidates: [Package]) -> Int {
  var subset = 0
  for at, package in candidates {
    if package.is_booked { subset += 1 << at }
  }

  subset
}

fn Answer.of(wedding: Wedding, chosen: [Package]) -> Answer {
  Answer {
    package_ids: chosen.map(package => package.id),
    total_cents: total(chosen, wedding.guests),
  }
}

// The items whose bits are set in `subset`.
pub fn picked<T: Copy>(items: [T], subset: Int) -> List<T> {
  var chosen = List<T>()
  for at, item in items {
    if ((subset >> at) & 1) == 1 { chosen.push(item) }
  }

  chosen
}

fn vendors_of(need: Need, chosen: [Package]) -> List<Int> {
  chosen.filter(package => package.terms.includes.has(need)).map(package => package.vendor_id)
}

fn is_combination(wedding: Wedding, chosen: [Package]) -> Bool {
  first_missing(wedding, chosen) is none and not has_conflict(wedding, chosen)
}

// If `approved` is none, any vendor will do.
data Missing { need: Need, approved: List<Int>? = none }

fn first_missing(wedding: Wedding, chosen: [Package]) -> Missing? {
  for package in chosen {
    for rule in package.terms.required_suppliers {
      approved = rule.vendor_ids + [package.vendor_id]
      if not vendors_of(rule.need, chosen).any(vendor => approved.has(vendor)) {
        return Missing { need: rule.need, approved }
      }
    }
  }

  for need in wedding.needs + chosen.flat_map(package => package.terms.extra_needs) {
    if vendors_of(need, chosen).is_empty() { return Missing { need } }
  }

  none
}

// Whether they break a rule that more packages couldn't mend.
pub fn has_conflict(wedding: Wedding, chosen: [Package]) -> Bool {
  for package in chosen {
    if not misfits(wedding, package).is_empty() { return true }

    for rule in package.terms.exclusive_suppliers {
      approved = rule.vendor_ids + [package.vendor_id]
      if not vendors_of(rule.need, chosen).all(vendor => approved.has(vendor)) { return true }
    }
  }

  vendors_of("venue", chosen).size > 1
}

// What a couple is told of clashes, for candidates that are in order of id.
pub fn clashes_shown(wedding: Wedding, candidates: [Package]) -> List<Clash> {
  usable = candidates.filter(package => misfits(wedding, package).is_empty())
  if not every_answer(wedding, candidates).is_empty() { return [] }
  if wedding.needs.any(need => vendors_of(need, usable).is_empty()) { return [] }

  var needs = usable.flat_map(package => package.terms.includes.keys()).sorted()
  needs.dedup()

  var shown = List<Clash>()
  for host in usable {
    for need in needs {
      var barred_package_ids = List<Int>()
      for other in usable {
        if other.vendor_id == host.vendor_id or not other.terms.includes.has(need) { continue }
        for rule in host.terms.exclusive_suppliers {
          if rule.need == need and not rule.vendor_ids.has(other.vendor_id) {
            barred_package_ids.push_unique(other.id)
          }
        }
      }

      if barred_package_ids.is_empty() { continue }
      shown.push(:exclusive_supplier(Exclusion { package_id: host.id, need, barred_package_ids }))
    }
  }

  venues = usable.filter(package => package.terms.includes.has("venue")).map(package => package.id)
  if venues.size > 1 { shown.push(:one_venue(Venues { package_ids: venues })) }
  shown
}

// The code that refuses a booking, for a wedding that's under its quota.
pub fn refusal(wedding: Wedding, booked: [Package], shortlist: [Package], id: Int) -> Text? {
  if booked.any(package => package.id == id) { return "already_booked" }
  listed = shortlist.filter(package => package.id == id)
  if listed.is_empty() { return "not_on_shortlist" }
  if not misfits(wedding, listed[0]).is_empty() { return "unavailable" }
  if has_conflict(wedding, booked + listed) { "clash" } else { none }
}

pub fn still_needed(wedding: Wedding, booked: [Package]) -> List<Need> {
  wanted = wedding.needs + booked.flat_map(package => package.terms.extra_needs)
  var needs = wanted.filter(need => vendors_of(need, booked).is_empty())
  for package in booked {
    for rule in package.terms.required_suppliers {
      approved = rule.vendor_ids + [package.vendor_id]
      if not vendors_of(rule.need, booked).any(vendor => approved.has(vendor)) {
        needs.push(rule.need)
      }
    }
  }

  needs.sort()
  needs.dedup()
  needs
}

pub fn repeats_a_rule(terms: Terms) -> Bool {
  [terms.required_suppliers, terms.exclusive_suppliers].any(rules => {
    Set.of(rules.map(rule => rule.need)).size < rules.size
  })
}

// Every reason why the package doesn't take the wedding.
pub fn misfits(wedding: Wedding, package: Package) -> List<Misfit> {
  limits = package.terms.availability
  var reasons = List<Misfit>()
  if wedding.guests < (limits.min_guests else 0) { reasons.push(:too_few_guests) }
  if wedding.guests > (limits.max_guests else 1_000_000) { reasons.push(:too_many_guests) }

  day = day_number(wedding.date)
  if limits.first_date is some(first) and day < day_number(first) { reasons.push(:out_of_season) }
  if limits.last_date is some(last) and day > day_number(last) { reasons.push(:out_of_season) }
  if limits.weekdays is some(open) and not open.any(each => each.name == day_names[day % 7]) {
    reasons.push(:wrong_weekday)
  }

  if limits.closed_on.map(day_number).has(day) { reasons.push(:closed_that_day) }
  reasons
}

const day_names: [Str] = [
  "saturday", "sunday", "monday", "tuesday", "wednesday", "thursday", "friday",
]

// The days since Saturday, 1 January 2028, for a date in that year.
fn day_number(date: Date) -> Int {
  require date.year == 2028

  [31, 29, 31, 30, 31, 30, 31, 31, 30, 31, 30][..date.month - 1].sum() + date.day - 1
}

fn cost(price: Price, guests: Int) -> Int { price.flat_cents + guests * price.per_guest_cents }

pub fn total(chosen: [Package], guests: Int) -> Int {
  var spends = Map<Int, Int>(), fees = Map<(Int, Need, Int), Int>()
  for package in chosen {
    spends.get_or_insert(package.vendor_id, 0) += cost(package.terms.price, guests)
  }

  for package in chosen {
    edit spend = spends.get_or_insert(package.vendor_id, 0)
    spend = max(spend, package.terms.minimum_spend_cents)

    for rule in package.terms.outside_fees {
      for vendor in vendors_of(rule.need, chosen) {
        if vendor == package.vendor_id or rule.vendor_ids.has(vendor) { continue }
        edit fee = fees.get_or_insert((package.vendor_id, rule.need, vendor), 0)
        fee = max(fee, cost(rule.fee, guests))
      }
    }
  }

  spends.values().sum() + fees.values().sum()
}

// The 50 lowest sums of one total from each list.
pub fn cheapest_sums(totals: [Int], others: [Int]) -> List<Int> {
  lowest(totals.flat_map(cents => others.map(other => cents + other)))
}

fn lowest(totals: [Int]) -> List<Int> { copy totals.sorted().first_items(50) }

// The 50 lowest totals of `hosts` with one package from each of `trades`. Those have no conditions,
// and each is from the first host's vendor, or else from a vendor of its own.
pub fn totals_by_trade(hosts: [Package], trades: [List<Package>], guests: Int) -> List<Int> {
  // For each amount that's spent on the vendor's other packages, the lowest costs of the rest.
  var by_spend = Map<Int, List<Int>>()
  by_spend[0] = [0]
  for offers in trades {
    earlier = replace(edit by_spend, Map())
    for offer in offers {
      (inside, outside) = if offer.vendor_id == hosts[0].vendor_id {
        (cost(offer.terms.price, guests), 0)
      } else {
        (0, total(hosts + [offer], guests) - total(hosts, guests))
      }

      for spend, costs in earlier {
        edit kept = by_spend.get_or_insert(spend + inside, [])
        kept = lowest(kept + costs.map(cents => cents + outside))
      }
    }
  }

  lowest(by_spend.entry_list().flat_map(entry => {
    terms = Terms {
      name: "Others",
      includes: Set.of(["others"]),
      price: Price { flat_cents: entry.key },
    }

    cheapest_sums(entry.value, [
      total(hosts + [Package { ..hosts[0], terms: Frozen.of(terms) }], guests),
    ])
  }))
}
