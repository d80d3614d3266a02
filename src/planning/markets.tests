// Random weddings and shortlists. With few needs, vendors, prices and dates, packages often
// overlap, clash and tie, and a wedding is often right at one of their limits.
import random { Rng }
import time { Date }
import ./availability { Availability, Weekday }
import ./model
import ./offer { OutsideFee, Package, Price, Suppliers, Terms }
import ./wedding { Need, Wedding }

const few_needs: List<Need> = ["venue", "tables", "catering", "bar", "music", "generator"]

// What's drawn from. The ids of packages and of vendors both start at `first_id`.
pub data Market {
  needs: List<Need> = few_needs,
  vendors: Int = 5,
  prices: Int = 8,
  // A minimum spend may be this many times `prices`.
  minimums: Int = 3,
  first_id: Int = 0,
  most_exclusive_rules: Int = 1,
}

pub fn up_to<T>(edit rng: Rng, most: Int, make: fn(edit Rng) -> T) -> List<T> {
  List.filled_by(rng.below(most + 1), _ => make(edit rng))
}

pub fn Market.wedding(self, edit rng: Rng) -> Wedding {
  needs = up_to(edit rng, @needs.size - 1, same => @need(edit same)) + [@need(edit rng)]
  Wedding { date: any_date(edit rng), guests: any_guests(edit rng), needs }
}

pub fn Market.shortlist(self, edit rng: Rng, size: Int) -> List<Package> {
  List.filled_by(size, at => Package {
    id: @first_id + at,
    vendor_id: @vendor(edit rng),
    vendor_name: "Vendor",
    terms: Frozen.of(@terms(edit rng)),
  })
}

// A wedding, and from `fewest` to `most` candidates for it. It tries to book a random one
// `bookings` times, and passes over any that can't be booked.
pub fn Market.draw(
  self,
  edit rng: Rng,
  fewest: Int,
  most: Int,
  bookings: Int = 0,
) -> (Wedding, List<Package>) {
  wedding = @wedding(edit rng)
  size = if fewest == most { fewest } else { fewest + rng.below(most - fewest + 1) }
  var candidates = @shortlist(edit rng, size)
  for _ in 0..min(bookings, size) {
    at = rng.below(size)
    together = candidates.filter(package => package.is_booked) + [candidates[at]]
    if not model.has_conflict(wedding, together) { candidates[at].is_booked = true }
  }

  (wedding, candidates)
}

pub fn Market.terms(self, edit rng: Rng) -> Terms {
  Terms {
    name: "Package",
    includes: Set.of(up_to(edit rng, 2, same => @need(edit same)) + [@need(edit rng)]),
    price: @price(edit rng),
    availability: any_availability(edit rng),
    minimum_spend_cents: rng.below(2) * rng.below(@minimums * @prices + 1),
    extra_needs: up_to(edit rng, rng.below(3), same => @need(edit same)),
    required_suppliers: up_to(
      edit rng,
      rng.below(2) * (1 + rng.below(2)),
      same => @suppliers(edit same),
    ),
    exclusive_suppliers: up_to(
      edit rng,
      rng.below(@most_exclusive_rules + 1),
      same => @suppliers(edit same),
    ),
    outside_fees: up_to(edit rng, 3, same => @fee(edit same)),
  }
}

fn Market.need(self, edit rng: Rng) -> Need { @needs[rng.below(@needs.size)] }

fn Market.vendor(self, edit rng: Rng) -> Int { @first_id + rng.below(@vendors) }

fn Market.price(self, edit rng: Rng) -> Price {
  Price { flat_cents: rng.below(@prices), per_guest_cents: rng.below(@prices / 4) }
}

fn Market.suppliers(self, edit rng: Rng) -> Suppliers {
  Suppliers { need: @need(edit rng), vendor_ids: up_to(edit rng, 3, same => @vendor(edit same)) }
}

fn Market.fee(self, edit rng: Rng) -> OutsideFee {
  OutsideFee {
    need: @need(edit rng),
    vendor_ids: up_to(edit rng, 1, same => @vendor(edit same)),
    fee: @price(edit rng),
  }
}

// ## Dates and guests

fn any_guests(edit rng: Rng) -> Int { 2 + rng.below(3) }

// A day of the week that has the leap day of 2028.
fn any_date(edit rng: Rng) -> Date {
  day = 26 + rng.below(7)
  if day <= 29 {
    Date { year: 2028, month: 2, day }
  } else {
    Date { year: 2028, month: 3, day: day - 29 }
  }
}

fn any_availability(edit rng: Rng) -> Availability {
  if rng.below(5) > 0 { return Availability {} }

  guests = [any_guests(edit rng), any_guests(edit rng)][..].sorted()
  dates = [any_date(edit rng), any_date(edit rng)][..].sorted()
  day_off = Weekday.all[rng.below(7)]
  Availability {
    min_guests: sometimes(edit rng, guests[0]),
    max_guests: sometimes(edit rng, guests[1]),
    first_date: sometimes(edit rng, dates[0]),
    last_date: sometimes(edit rng, dates[1]),
    weekdays: sometimes(edit rng, Weekday.all.filter(day => day != day_off)),
    closed_on: up_to(edit rng, 2, any_date),
  }
}

fn sometimes<T>(edit rng: Rng, take value: T) -> T? {
  if rng.below(2) == 0 { value } else { none }
}
