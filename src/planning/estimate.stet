// The least that it could cost to complete a branch, and which suppliers to try next.
//
// Each unmet demand is given a share of the cost, as large as it can be while no choice of packages
// costs less than the shares of the demands that it meets. Whatever completes the branch then costs
// at least the sum of the shares. This is known as dual ascent. A minimum spend that's on the bill
// already may pay for some of them, so as much of it as could be put to use comes off the sum.
//
// An estimate that's too low only slows the search. One that's too high hides cheap combinations.
import ./bill
import ./branch { Branch }
import ./offer { Package }
import ./problem { Problem }
import ./waste { Purchase, Tables }
import ./wedding { Guests }

// What the packages cost. Vendors are numbered from 0, as packages are.
pub type Rates { rates: List<Rate>, packages_by_vendor: List<List<Size>> }

data Rate {
  vendor: Size,
  price: Int,
  minimum: Int,
  // The packages that this one has outside fees with, whichever of the two charges them.
  fees_with: List<(Size, Int)> = [],
}

pub fn Rates.of(packages: [Package], guests: Guests) -> Rates {
  var vendors = Map<Int, Size>(), rates = List<Rate>(), packages_by_vendor = List<List<Size>>()
  for at, package in packages {
    vendor = vendors.get_or_insert(package.vendor_id, packages_by_vendor.size)
    packages_by_vendor.grow_to(vendors.size, [])
    packages_by_vendor[vendor].push(at)

    price = package.terms.price.cents_for(guests)
    rates.push(Rate { vendor, price, minimum: package.terms.minimum_spend_cents })

    for earlier in 0..at {
      cents = bill.outside_fees([packages[earlier], copy package], guests).sum(fee => fee.cents)
      if cents == 0 { continue }
      rates[at].fees_with.push((earlier, cents))
      rates[earlier].fees_with.push((at, cents))
    }
  }

  Rates { rates, packages_by_vendor }
}

// ## What a package would add

// Adding some of a vendor's packages costs at least the sum of their `own` amounts. It also costs
// at least any one of their `pooled` amounts, which count the minimum spend and the fees that they
// may have in common. A share comes out of the `own` of the packages that meet its demand, and out
// of the `pooled` of all of that vendor's packages. One of the two has to stay at 0 or more.
data Room { own: Int, pooled: Int }

fn Room.cents(self) -> Int { max(@own, @pooled) }

// What the chosen packages buy from one vendor.
data Tab { spent: Int = 0, minimum: Int = 0, is_chosen: Bool = false, is_credited: Bool = false }

// For each package, the least that its outside fees with the chosen ones come to. A fee that two of
// a vendor's packages have is charged once, so of each vendor's, only the highest amount counts.
fn Rates.fees_with(self, chosen: [Size]) -> List<Int> {
  var fees = List.filled(@rates.size, 0)
  charging = chosen.filter(package => not @rates[package].fees_with.is_empty())
  for _, own in charging.group_by(package => @rates[package].vendor) {
    others = copy fees
    for package in own {
      for (other, cents) in @rates[package].fees_with {
        fees[other] = max(fees[other], others[other] + cents)
      }
    }
  }

  fees
}

// The part of a vendor's minimum that the chosen packages leave unspent.
data Credit { vendor: Size, cents: Int }

// Returns each package's room, and the credits that have to come off the sum of the shares.
// `is_of_use` marks the open packages that meet an unmet demand.
fn Rates.rooms(self, chosen: [Size], is_of_use: [Bool]) -> (List<Room>, List<Credit>) {
  var tabs = List.filled(@packages_by_vendor.size, Tab {})
  for package in chosen {
    rate = @rates[package]
    edit tab = tabs[rate.vendor]
    tab.spent += rate.price
    tab.minimum = max(tab.minimum, rate.minimum)
    tab.is_chosen = true
  }

  // The unspent part of a minimum is on the bill already, so it comes off each of that vendor's
  // prices. If that adds up to more than is unspent, it's tighter to credit it just once.
  var credits = List<Credit>()
  for vendor, edit tab in tabs {
    unspent = tab.minimum - tab.spent
    if unspent <= 0 { continue }
    of_use = @packages_by_vendor[vendor].filter(package => is_of_use[package])
    if of_use.sum(package => min(@rates[package].price, unspent)) > unspent {
      credits.push(Credit { vendor, cents: unspent })
      tab.is_credited = true
    }
  }

  fees = @fees_with(chosen)
  rooms = List.filled_by(@rates.size, package => {
    rate = @rates[package]
    tab = tabs[rate.vendor]
    paid = if tab.is_credited { tab.spent } else { max(tab.spent, tab.minimum) }
    own = max(tab.spent + rate.price - paid, 0)

    // The fees for a vendor who's already chosen may be on the bill by now.
    new_fees = if tab.is_chosen { 0 } else { fees[package] }
    new_minimum = if rate.minimum > tab.minimum { rate.minimum - paid } else { 0 }
    Room { own, pooled: max(own, new_minimum) + new_fees }
  })

  (rooms, credits)
}

// ## Shares

// `siblings` are the other open packages of the suppliers' vendors, if their `pooled` matters.
data Share {
  demand: Size,
  suppliers: List<Size>,
  siblings: List<Size> = [],
  is_venue: Bool,
  cents: Int = 0,
}

fn Share.of(problem: Problem, branch: Branch, demand: Size) -> Share {
  suppliers = branch.open_suppliers(problem, demand)
  Share { demand, suppliers, is_venue: problem.demands[demand].is_venue }
}

// `pooled` falls at least as fast as `own`, so it only matters where it starts out higher.
fn add_siblings(
  edit shares: [Share],
  problem: Problem,
  rates: Rates,
  branch: Branch,
  rooms: [Room],
) {
  for own in rates.packages_by_vendor {
    if own.size == 1 { continue }
    pooling =
      own.filter(package => branch.is_open[package] and rooms[package].pooled > rooms[package].own)
    if pooling.is_empty() { continue }

    for edit share in shares {
      is_met_by = problem.demands[share.demand].is_met_by
      if own.any(package => branch.is_open[package] and is_met_by[package]) {
        for package in pooling {
          if not is_met_by[package] { share.siblings.push(package) }
        }
      }
    }
  }
}

// Whether each supplier is plain, and brings on no fee that another of its vendor's packages might.
fn Share.is_plain(self, problem: Problem, rates: Rates) -> Bool {
  @suppliers.all(package => {
    rate = rates.rates[package]
    problem.is_plain(package)
      and (rate.fees_with.is_empty() or rates.packages_by_vendor[rate.vendor].size == 1)
  })
}

// Takes one part in `parts` of the room that's left.
fn Share.grow(edit self, edit rooms: [Room], parts: Int) {
  require parts >= 1

  var room = Int.max_value()
  for package in @suppliers { room = min(room, rooms[package].cents()) }
  for package in @siblings {
    if rooms[package].own < 0 { room = min(room, rooms[package].pooled) }
  }

  cents = room / parts
  @cents += cents
  for package in @siblings { rooms[package].pooled -= cents }
  for package in @suppliers {
    rooms[package].own -= cents
    rooms[package].pooled -= cents
  }
}

// Meeting the demand from this vendor costs its share, and whatever room that vendor has left,
// which this takes. Returns none if the vendor can't meet it.
fn Share.purchase_from(self, vendor: Size, rates: Rates, edit rooms: [Room]) -> Purchase? {
  suppliers = @suppliers.filter(package => rates.rates[package].vendor == vendor)
  if suppliers.is_empty() { return none }

  siblings = @siblings.filter(package => rates.rates[package].vendor == vendor)
  var markup = Share { demand: @demand, suppliers, siblings, is_venue: @is_venue }
  markup.grow(edit rooms, 1)
  Purchase { spend: @cents + markup.cents, markup: markup.cents }
}

// The most of the credits that could go toward the shares. The rest is lost to top-ups and markups.
fn usable(
  credits: [Credit],
  shares: [Share],
  rates: Rates,
  rooms: [Room],
  edit tables: Tables,
) -> Int {
  if credits.is_empty() { return 0 }

  // The search tends to meet the dearest demand next, so that goes last, where the tables can do
  // without it.
  order = List.filled_by(shares.size, at => at).sorted_by(at => -shares[at].cents).reversed()
  var rooms_left = copy rooms, cents = 0
  for credit in credits {
    purchases =
      order.filter_map(at => shares[at].purchase_from(credit.vendor, rates, edit rooms_left))
    cents += credit.cents - tables.least_waste(credit.vendor, credit.cents, purchases)
  }

  cents
}

// If the first demands took all that they could, bundles would have no room left for the rest. In
// several rounds the sum comes out higher, and a large search is tens of times quicker.
const rounds = 10

pub type Estimate {
  shares: List<Share>,
  rooms: List<Room>,
  credit: Int,
  // Whether looking ahead at one demand shows as much as looking at them all. It only affects
  // speed.
  pub readonly hides_nothing: Bool,
}

// Returns none if the branch can't be completed, because a demand has no open supplier.
pub fn Estimate.of(
  problem: Problem,
  rates: Rates,
  branch: Branch,
  edit tables: Tables,
) -> Estimate? {
  require not branch.unmet.is_empty()

  var shares = branch.unmet.map(demand => Share.of(problem, branch, demand))
  shares.sort_by(share => share.suppliers.size)
  if shares[0].suppliers.is_empty() { return none }

  var is_of_use = List.filled(problem.packages.size, false)
  for share in shares {
    for package in share.suppliers { is_of_use[package] = true }
  }

  var (rooms, credits) = rates.rooms(branch.chosen, is_of_use)
  add_siblings(edit shares, problem, rates, branch, rooms)
  for parts in reverse 1..=rounds {
    for edit share in shares { share.grow(edit rooms, parts) }
  }

  credit = usable(credits, shares, rates, rooms, edit tables)
  hides_nothing = credits.size <= 1 and shares.all(share => share.is_plain(problem, rates))
  Estimate { shares, rooms, credit, hides_nothing }
}

pub fn Estimate.least_cents(self) -> Int { max(@shares.sum(share => share.cents) - @credit, 0) }

// An unmet demand and its open suppliers, with the likeliest first.
pub data Choice { demand: Size, suppliers: List<Size> }

// Forced choices go first, then the venue, whose fees and rules bear on all the rest, then the
// `urgent` demands, and then the dearest.
pub fn Estimate.choices(self, urgent: Set<Size>) -> List<Choice> {
  @shares
    .sorted_by(share => {
      (share.suppliers.size > 1, not share.is_venue, not urgent.has(share.demand), -share.cents)
    })
    .map(share => Choice {
      demand: share.demand,
      suppliers: share.suppliers.sorted_by(package => @rooms[package].cents()),
    })
}
