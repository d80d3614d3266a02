// More packages never cost less. quote.stet uses this to show that what's still to book is never
// negative.
part of bill

// `part` is the bill for the packages that are booked, and `whole` is the bill for them all.
pub proof fn more_never_costs_less(
  part: [Charge],
  whole: [Charge],
  packages: [Package],
  guests: Guests,
) {
  require is_true_bill(part, packages.filter(package => package.is_booked), guests)
  require is_true_bill(whole, packages, guests)
  require every charge in whole { charge.cents >= 0 }
  claim part.sum(charge => charge.cents) <= whole.sum(charge => charge.cents)

  booked = packages.filter(package => package.is_booked)
  prove every vendor_id: Int { spent_with(part, vendor_id) <= spent_with(whole, vendor_id) } by {
    no_vendor_is_owed_less(vendor_id, packages, guests)
  }

  spends_add_up(part, whole)
  fees_stay_due(part, whole, booked, packages, guests)
  fees_add_up(part, whole)
  prove part.sum(charge => charge.cents) == spends_in(part) + fees_in(part)
}

spec fn spends_in(charges: [Charge]) -> Int {
  charges.sum(charge => if charge.kind != :outside_fee { charge.cents } else { 0 })
}

spec fn fees_in(charges: [Charge]) -> Int {
  charges.sum(charge => if charge.kind == :outside_fee { charge.cents } else { 0 })
}

spec fn has_fees_of(part: [Charge], whole: [Charge]) -> Bool {
  every fee in part {
    if fee.kind == :outside_fee {
      any same in whole { are_same_fee(fee, same) and same.cents >= fee.cents }
    }
  }
}

proof fn no_vendor_is_owed_less(vendor_id: Int, packages: [Package], guests: Guests) {
  claim bought_from(vendor_id, packages.filter(package => package.is_booked), guests)
    <= bought_from(vendor_id, packages, guests)
  claim minimum_of(vendor_id, packages.filter(package => package.is_booked))
    <= minimum_of(vendor_id, packages)
}

proof fn fees_stay_due(
  part: [Charge],
  whole: [Charge],
  booked: [Package],
  packages: [Package],
  guests: Int,
) {
  require every package in booked {
    any same in packages { identical(same, package) }
  }

  require every charge in part { is_owed(charge, booked, guests) }
  require has_every_fee(whole, packages, guests)
  claim has_fees_of(part, whole)
}

// It takes one vendor at a time out of both bills.
proof fn spends_add_up(part: [Charge], whole: [Charge]) {
  require every vendor_id: Int { spent_with(part, vendor_id) <= spent_with(whole, vendor_id) }
  require every charge in whole { charge.cents >= 0 }
  claim spends_in(part) <= spends_in(whole)
  decreases part.size

  if part.first() is some(first) {
    spends_add_up(without_vendor(part, first.vendor_id), without_vendor(whole, first.vendor_id))
  }
}

spec fn without_vendor(charges: [Charge], vendor_id: Int) -> [Charge] {
  claim spends_in(result) == spends_in(charges) - spent_with(charges, vendor_id)
  claim every other: Int {
    spent_with(result, other) == if other == vendor_id { 0 } else { spent_with(charges, other) }
  }

  charges.filter(charge => charge.vendor_id != vendor_id)
}

// It takes one fee at a time out of both bills.
proof fn fees_add_up(part: [Charge], whole: [Charge]) {
  require has_fees_of(part, whole) and has_no_fee_twice(part)
  require every charge in whole { charge.cents >= 0 }
  claim fees_in(part) <= fees_in(whole)
  decreases part.size

  if part.last() is some(last) { fees_add_up(part[..part.size - 1], without_fee(whole, last)) }
}

spec fn without_fee(charges: [Charge], fee: Charge) -> [Charge] {
  claim fees_in(result)
    == fees_in(charges)
      - charges.sum(charge => if are_same_fee(fee, charge) { charge.cents } else { 0 })

  charges.filter(charge => not are_same_fee(fee, charge))
}
