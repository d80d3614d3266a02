// What the packages cost, and the least that each would add to the bill for those that are chosen.
import ./bill
import ./offer { Package }
import ./wedding { Guests }

// Vendors are numbered from 0, as packages are.
pub type Rates { rates: List<Rate>, pub readonly packages_by_vendor: List<List<Size>> }

data Rate {
  vendor: Size,
  price: Int,
  minimum: Int,
  // Each package that this one has outside fees with, whichever charges them, and what they come
  // to.
  pair_fees: List<(Size, Int)> = [],
}

pub fn Rates.of(packages: [Package], guests: Guests) -> Rates {
  var vendors = Map<Int, Size>(), rates = List<Rate>(), packages_by_vendor = List<List<Size>>()
  for at, package in packages {
    vendor = vendors.get_or_insert(package.vendor_id, packages_by_vendor.size)
    packages_by_vendor.grow_to(vendors.size, [])
    packages_by_vendor[vendor].push(at)

    price = package.terms.price.cents_for(guests)
    rates.push(Rate { vendor, price, minimum: package.terms.minimum_spend_cents })

    for earlier in 0..at {
      cents = bill.outside_fees([packages[earlier], copy package], guests).sum(fee => fee.cents)
      if cents == 0 { continue }
      rates[at].pair_fees.push((earlier, cents))
      rates[earlier].pair_fees.push((at, cents))
    }
  }

  Rates { rates, packages_by_vendor }
}

pub fn Rates.vendor_of(self, package: Size) -> Size { @rates[package].vendor }

// Whether it has an outside fee that another of its vendor's packages might bring on too.
pub fn Rates.may_share_a_fee(self, package: Size) -> Bool {
  rate = @rates[package]
  not rate.pair_fees.is_empty() and @packages_by_vendor[rate.vendor].size > 1
}

// ## What's on the bill already

// What the chosen packages buy from one vendor.
pub type Tab {
  spent: Int = 0,
  minimum: Int = 0,
  is_chosen: Bool = false,
  is_credited: Bool = false,
}

// Each vendor's tab.
pub fn Rates.tabs(self, chosen: [Size]) -> List<Tab> {
  var tabs = List.filled(@packages_by_vendor.size, Tab {})
  for package in chosen {
    rate = @rates[package]
    edit tab = tabs[rate.vendor]
    tab.spent += rate.price
    tab.minimum = max(tab.minimum, rate.minimum)
    tab.is_chosen = true
  }

  tabs
}

// The part of a vendor's minimum that the chosen packages leave unspent.
pub data Credit { vendor: Size, cents: Int }

// The unspent part of a minimum is on the bill already, so it usually comes off each of that
// vendor's prices. If that adds up to more than is unspent, it's tighter to credit it just once.
// This marks those tabs, and returns their credits. `is_of_use` has the open packages that meet an
// unmet demand.
pub fn Rates.give_credits(self, edit tabs: [Tab], is_of_use: [Bool]) -> List<Credit> {
  var credits = List<Credit>()
  for vendor, edit tab in tabs {
    unspent = tab.minimum - tab.spent
    if unspent <= 0 { continue }
    of_use = @packages_by_vendor[vendor].filter(package => is_of_use[package])
    if of_use.sum(package => min(@rates[package].price, unspent)) > unspent {
      credits.push(Credit { vendor, cents: unspent })
      tab.is_credited = true
    }
  }

  credits
}

// ## What a package would add

// Adding some of a vendor's packages costs at least the sum of their `own` amounts. It also costs
// at least any one of their `pooled` amounts, which count the minimum spend and the fees that they
// may have in common. A share comes out of the `own` of the packages that meet its demand, and out
// of the `pooled` of all of that vendor's packages. One of the two has to stay at 0 or more.
pub data Room { own: Int, pooled: Int }

pub fn Room.cents(self) -> Int { max(@own, @pooled) }

// Each package's room. What's credited doesn't come off the prices as well.
pub fn Rates.rooms(self, chosen: [Size], tabs: [Tab]) -> List<Room> {
  fees = @least_fees_with(chosen)
  List.filled_by(@rates.size, package => {
    rate = @rates[package]
    tab = tabs[rate.vendor]
    paid = if tab.is_credited { tab.spent } else { max(tab.spent, tab.minimum) }
    own = max(tab.spent + rate.price - paid, 0)

    // The fees for a vendor who's already chosen may be on the bill by now.
    new_fees = if tab.is_chosen { 0 } else { fees[package] }
    new_minimum = if rate.minimum > tab.minimum { rate.minimum - paid } else { 0 }
    Room { own, pooled: max(own, new_minimum) + new_fees }
  })
}

// For each package, the least that its outside fees with the chosen ones come to. A fee that two of
// a vendor's packages have is charged once, so of each vendor's, only the highest amount counts.
fn Rates.least_fees_with(self, chosen: [Size]) -> List<Int> {
  var fees = List.filled(@rates.size, 0)
  charging = chosen.filter(package => not @rates[package].pair_fees.is_empty())
  for _, same_vendor in charging.group_by(package => @rates[package].vendor) {
    others = copy fees
    for package in same_vendor {
      for (other, cents) in @rates[package].pair_fees {
        fees[other] = max(fees[other], others[other] + cents)
      }
    }
  }

  fees
}
