// What a set of packages really costs, item by item.
part proofs/more_never_costs_less

import json { Json }
import ./offer { OutsideFee, Package }
import ./wedding { Guests, Need }

pub type ChargeKind = flat_price | per_guest_price | minimum_spend_top_up | outside_fee

// An amount that's paid to `vendor_id`, under the terms of `package_id`.
pub data Charge {
  kind: ChargeKind,
  vendor_id: Int,
  package_id: Int,
  cents: Int,
  // An outside fee also says who it's charged for, and what they supply.
  outside_vendor_id: Int? = none,
  need: Need? = none,
}

pub Charge is Json

pub type Bill { pub readonly total_cents: Int, pub readonly charges: List<Charge> }
  claim @total_cents == @charges.sum(charge => charge.cents)

pub fn Bill.of(packages: [Package], guests: Guests) -> Bill {
  claim priced(result.charges) == packages.sum(package => list_price(package, guests))
  claim is_true_bill(result.charges, packages, guests)
  claim every charge in result.charges { charge.cents >= 0 }

  // A couple whose packages have no conditions pays just their prices.
  claim if packages.all(has_no_conditions) { result.total_cents == priced(result.charges) }

  var charges = packages.flat_map(package => prices(package, guests))
  prove priced(charges) == packages.sum(package => list_price(package, guests))
  prove every vendor_id: Int {
    spent_with(charges, vendor_id) == bought_from(vendor_id, packages, guests)
  }

  prove every charge in charges {
    charge.kind != :outside_fee and is_owed(charge, packages, guests)
  }

  add_top_ups(edit charges, packages)
  prove every charge in charges { charge.kind != :outside_fee }
  prove every charge in charges { is_owed(charge, packages, guests) }
  prove every package in packages { bought_from(package.vendor_id, packages, guests) >= 0 }
  charges += outside_fees(packages, guests)
  Bill { total_cents: charges.sum(charge => charge.cents), charges }
}

// ## The rules

// These leave one total that's right for the packages, and no choice.
pub spec fn is_true_bill(charges: [Charge], packages: [Package], guests: Int) -> Bool {
  pays_each_vendor_exactly(charges, packages, guests)
    and has_every_fee(charges, packages, guests)
    and has_no_fee_twice(charges)
    and every charge in charges { is_owed(charge, packages, guests) }
}

spec fn has_no_conditions(package: Package) -> Bool {
  package.terms.minimum_spend_cents == 0 and package.terms.outside_fees.is_empty()
}

spec fn list_price(package: Package, guests: Int) -> Int {
  package.terms.price.flat_cents + package.terms.price.per_guest_cents * guests
}

spec fn priced(charges: [Charge]) -> Int {
  charges.sum(charge => if charge.kind is :flat_price | :per_guest_price {
    charge.cents
  } else {
    0
  })
}

spec fn spent_with(charges: [Charge], vendor_id: Int) -> Int {
  charges.sum(charge => if charge.vendor_id == vendor_id and charge.kind != :outside_fee {
    charge.cents
  } else {
    0
  })
}

spec fn bought_from(vendor_id: Int, packages: [Package], guests: Int) -> Int {
  packages.sum(package => if package.vendor_id == vendor_id {
    list_price(package, guests)
  } else {
    0
  })
}

// The highest of the vendor's minimum spends, or 0.
spec fn minimum_of(vendor_id: Int, packages: [Package]) -> Int {
  claim every package in packages {
    if package.vendor_id == vendor_id { package.terms.minimum_spend_cents <= result }
  }

  claim result == 0 or any package in packages {
    package.vendor_id == vendor_id and package.terms.minimum_spend_cents == result
  }

  claim result >= 0

  last = packages.last() else return 0
  earlier = minimum_of(vendor_id, packages[..packages.size - 1])
  if last.vendor_id == vendor_id { max(earlier, last.terms.minimum_spend_cents) } else { earlier }
}

// Outside fees apart, a vendor gets its prices or its minimum spend, whichever is more. So one that
// has no package here gets nothing.
spec fn pays_each_vendor_exactly(charges: [Charge], packages: [Package], guests: Int) -> Bool {
  every vendor_id: Int {
    spent_with(charges, vendor_id)
      == max(bought_from(vendor_id, packages, guests), minimum_of(vendor_id, packages))
  }
}

// The charge names one of the packages and its vendor, and is the amount that its terms ask for.
spec fn is_owed(charge: Charge, packages: [Package], guests: Int) -> Bool {
  any package in packages {
    charge.package_id == package.id
      and charge.vendor_id == package.vendor_id
      and match charge.kind {
        :flat_price => charge.cents == package.terms.price.flat_cents
        :per_guest_price => charge.cents == package.terms.price.per_guest_cents * guests
        :minimum_spend_top_up => charge.cents
          == package.terms.minimum_spend_cents - bought_from(package.vendor_id, packages, guests)
        :outside_fee => is_fee_of(charge, package, packages, guests)
      }
  }
}

spec fn is_fee_of(charge: Charge, host: Package, packages: [Package], guests: Int) -> Bool {
  any rule in host.terms.outside_fees {
    any supplier in packages {
      is_outsider(host, rule, supplier)
        and charge.need == rule.need
        and charge.outside_vendor_id == supplier.vendor_id
        and charge.cents == rule.fee.flat_cents + rule.fee.per_guest_cents * guests
    }
  }
}

spec fn has_no_fee_twice(charges: [Charge]) -> Bool {
  every later in 0..charges.size {
    every earlier in 0..later { not are_same_fee(charges[earlier], charges[later]) }
  }
}

spec fn are_same_fee(one: Charge, other: Charge) -> Bool {
  one.kind == :outside_fee
    and other.kind == :outside_fee
    and one.vendor_id == other.vendor_id
    and one.need == other.need
    and one.outside_vendor_id == other.outside_vendor_id
}

spec fn has_every_fee(charges: [Charge], packages: [Package], guests: Int) -> Bool {
  every host in packages {
    every rule in host.terms.outside_fees {
      every supplier in packages {
        if is_outsider(host, rule, supplier) {
          any charge in charges { pays_fee(charge, host, rule, supplier, guests) }
        }
      }
    }
  }
}

spec fn is_outsider(host: Package, rule: OutsideFee, supplier: Package) -> Bool {
  supplier.terms.includes.has(rule.need)
    and supplier.vendor_id != host.vendor_id
    and not rule.vendor_ids.has(supplier.vendor_id)
}

spec fn pays_fee(
  charge: Charge,
  host: Package,
  rule: OutsideFee,
  supplier: Package,
  guests: Int,
) -> Bool {
  charge.kind == :outside_fee
    and charge.vendor_id == host.vendor_id
    and charge.need == rule.need
    and charge.outside_vendor_id == supplier.vendor_id
    and charge.cents >= rule.fee.flat_cents + rule.fee.per_guest_cents * guests
}

// ## The charges

fn Charge.under(package: Package, kind: ChargeKind, cents: Int) -> Charge {
  Charge { kind, vendor_id: package.vendor_id, package_id: package.id, cents }
}

fn prices(package: Package, guests: Guests) -> List<Charge> {
  claim priced(result) == list_price(package, guests)
  claim every charge in result {
    charge.kind is :flat_price | :per_guest_price and is_owed(charge, [package], guests)
  }

  claim every vendor_id: Int {
    spent_with(result, vendor_id)
      == if package.vendor_id == vendor_id { list_price(package, guests) } else { 0 }
  }

  price = package.terms.price
  flat = Charge.under(package, :flat_price, price.flat_cents)
  per_guest = Charge.under(package, :per_guest_price, price.per_guest_cents * guests)
  [flat, per_guest].filter(charge => charge.cents > 0)
}

// The highest minimums go first, so that each vendor has one top-up at most.
fn add_top_ups(edit charges: List<Charge>, packages: [Package]) {
  claim every package in packages {
    spent_with(charges, package.vendor_id) >= package.terms.minimum_spend_cents
  }

  claim priced(charges) == priced(old charges)
  claim every charge in charges { charge.cents > 0 or (old charges).has(charge) }
  claim only_reaches_minimums(old charges, charges, packages)

  claim every charge in charges {
    (old charges).has(charge) or any package in packages { tops_up(charge, package, old charges) }
  }

  highest_first = packages.sorted_by(package => -package.terms.minimum_spend_cents)
  for at, package in highest_first {
    invariant every done in highest_first[..at] {
      spent_with(charges, done.vendor_id) >= done.terms.minimum_spend_cents
    }

    invariant only_reaches_minimums(old charges, charges, highest_first[..at])

    spent =
      charges.sum(charge => if charge.counts_toward_minimum_of(package) { charge.cents } else { 0 })
    shortfall = package.terms.minimum_spend_cents - spent
    if shortfall > 0 {
      // Had the vendor been topped up already, it would have been to at least this minimum.
      prove every done in highest_first[..at] {
        done.terms.minimum_spend_cents >= package.terms.minimum_spend_cents
      }

      prove spent == spent_with(charges, package.vendor_id)
      prove spent == spent_with(old charges, package.vendor_id)
      prove packages.has(package)
      charges.push(Charge.under(package, :minimum_spend_top_up, shortfall))
    }
  }
}

// What each vendor is paid is as it was, or has been raised to one of its minimums.
spec fn only_reaches_minimums(before: [Charge], after: [Charge], packages: [Package]) -> Bool {
  every vendor_id: Int {
    spent_with(after, vendor_id) == spent_with(before, vendor_id) or any package in packages {
      package.vendor_id == vendor_id
        and spent_with(before, vendor_id) < spent_with(after, vendor_id)
        and spent_with(after, vendor_id) == package.terms.minimum_spend_cents
    }
  }
}

spec fn tops_up(charge: Charge, package: Package, before: [Charge]) -> Bool {
  charge.kind == :minimum_spend_top_up
    and charge.package_id == package.id
    and charge.vendor_id == package.vendor_id
    and charge.cents == package.terms.minimum_spend_cents - spent_with(before, package.vendor_id)
}

fn Charge.counts_toward_minimum_of(self, package: Package) -> Bool {
  @vendor_id == package.vendor_id and @kind != :outside_fee
}

// A vendor may put the same fee on several of its packages, and an outsider may supply the need in
// several of theirs. It's still charged once, at the highest of its rates.
fn without_repeats(fees: [Charge]) -> List<Charge> {
  claim every fee in result { fees.has(fee) }
  claim has_no_fee_twice(result)
  claim every fee in fees {
    any kept in result { kept.reason() == fee.reason() and kept.cents >= fee.cents }
  }

  var highest = Map<FeeReason, Charge>()
  for at, fee in fees {
    invariant every reason, kept in highest { kept.reason() == reason and fees.has(kept) }

    // Each fee so far has been kept, or has given way to one that's as high.
    invariant every done in fees[..at] {
      highest.get(done.reason()) is some(kept) and kept.cents >= done.cents
    }

    if highest.get(fee.reason()) is some(kept) and kept.cents >= fee.cents { continue }
    highest[fee.reason()] = fee
  }

  highest.values()
}

data FeeReason { vendor_id: Int, outside_vendor_id: Int?, need: Need? }

fn Charge.reason(self) -> FeeReason {
  FeeReason { vendor_id: @vendor_id, outside_vendor_id: @outside_vendor_id, need: @need }
}

pub fn outside_fees(packages: [Package], guests: Guests) -> List<Charge> {
  claim every fee in result { fee.kind == :outside_fee and fee.cents >= 0 }
  claim has_every_fee(result, packages, guests)
  claim every fee in result { is_owed(fee, packages, guests) }
  claim has_no_fee_twice(result)

  without_repeats(packages.flat_map(host => fees_of(host, packages, guests)))
}

fn fees_of(host: Package, packages: [Package], guests: Guests) -> List<Charge> {
  claim every fee in result { fee.kind == :outside_fee and fee.cents >= 0 }
  claim every fee in result {
    fee.package_id == host.id
      and fee.vendor_id == host.vendor_id
      and is_fee_of(fee, host, packages, guests)
  }

  claim every rule in host.terms.outside_fees {
    every supplier in packages {
      if is_outsider(host, rule, supplier) {
        any charge in result { pays_fee(charge, host, rule, supplier, guests) }
      }
    }
  }

  var fees = List<Charge>()
  for rule in host.terms.outside_fees {
    for supplier in packages {
      if not host.charges_for(rule, supplier) { continue }
      fee = Charge.under(host, :outside_fee, rule.fee.cents_for(guests))
      fees.push(Charge { ..fee, outside_vendor_id: supplier.vendor_id, need: rule.need })
    }
  }

  fees
}
