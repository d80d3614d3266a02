// The least that it could cost to complete a branch, and which suppliers to try next.
//
// Each unmet demand is given a share of the cost, as large as it can be while no choice of packages
// costs less than the shares of the demands that it meets. Whatever completes the branch then costs
// at least the sum of the shares. This is known as dual ascent. A minimum spend that's on the bill
// already may pay for some of them, so as much of it as could be put to use comes off the sum.
//
// An estimate that's too low only slows the search. One that's too high hides cheap combinations.
import ./branch { Branch }
import ./problem { Problem }
import ./rates { Credit, Rates, Room }
import ./waste { Purchase, Tables }

// ## Shares

// `siblings` are the other open packages of the suppliers' vendors, if their `pooled` matters.
data Share {
  demand: Size,
  suppliers: List<Size>,
  siblings: List<Size> = [],
  is_venue: Bool,
  cents: Int = 0,
}

fn Share.of(problem: Problem, branch: Branch, demand: Size) -> Share {
  suppliers = branch.open_suppliers(problem, demand)
  Share { demand, suppliers, is_venue: problem.demands[demand].is_venue }
}

// `pooled` falls at least as fast as `own`, so it only matters where it starts out higher.
fn add_siblings(
  edit shares: [Share],
  problem: Problem,
  rates: Rates,
  branch: Branch,
  rooms: [Room],
) {
  for same_vendor in rates.packages_by_vendor {
    if same_vendor.size == 1 { continue }
    pooling = same_vendor.filter(
      package => branch.is_open[package] and rooms[package].pooled > rooms[package].own
    )
    if pooling.is_empty() { continue }

    for edit share in shares {
      is_met_by = problem.demands[share.demand].is_met_by
      if same_vendor.any(package => branch.is_open[package] and is_met_by[package]) {
        for package in pooling {
          if not is_met_by[package] { share.siblings.push(package) }
        }
      }
    }
  }
}

// Whether each supplier is plain, and brings on no fee that another of its vendor's packages might.
fn Share.is_plain(self, problem: Problem, rates: Rates) -> Bool {
  @suppliers.all(package => problem.is_plain(package) and not rates.may_share_a_fee(package))
}

// Takes one part in `parts` of the room that's left.
fn Share.grow(edit self, edit rooms: [Room], parts: Int) {
  require parts >= 1

  var room = Int.max_value()
  for package in @suppliers { room = min(room, rooms[package].cents()) }
  for package in @siblings {
    if rooms[package].own < 0 { room = min(room, rooms[package].pooled) }
  }

  cents = room / parts
  @cents += cents
  for package in @siblings { rooms[package].pooled -= cents }
  for package in @suppliers {
    rooms[package].own -= cents
    rooms[package].pooled -= cents
  }
}

// Meeting the demand from this vendor costs its share, and whatever room that vendor has left,
// which this takes. Returns none if the vendor can't meet it.
fn Share.purchase_from(self, vendor: Size, rates: Rates, edit rooms: [Room]) -> Purchase? {
  suppliers = @suppliers.filter(package => rates.vendor_of(package) == vendor)
  if suppliers.is_empty() { return none }

  siblings = @siblings.filter(package => rates.vendor_of(package) == vendor)
  var markup = Share { demand: @demand, suppliers, siblings, is_venue: @is_venue }
  markup.grow(edit rooms, 1)
  Purchase { spend: @cents + markup.cents, markup: markup.cents }
}

// The most of the credits that could go toward the shares. The rest is lost to top-ups and markups.
fn usable(
  credits: [Credit],
  shares: [Share],
  rates: Rates,
  rooms: [Room],
  edit tables: Tables,
) -> Int {
  if credits.is_empty() { return 0 }

  // The search tends to meet the dearest demand next, so that goes last, where the tables can do
  // without it.
  order = List.filled_by(shares.size, at => at).sorted_by(at => -shares[at].cents).reversed()
  var rooms_left = copy rooms, cents = 0
  for credit in credits {
    purchases =
      order.filter_map(at => shares[at].purchase_from(credit.vendor, rates, edit rooms_left))
    cents += credit.cents - tables.least_waste(credit.vendor, credit.cents, purchases)
  }

  cents
}

// If the first demands took all that they could, bundles would have no room left for the rest. In
// several rounds the sum comes out higher, and a large search is tens of times quicker.
const rounds = 10

pub type Estimate {
  shares: List<Share>,
  rooms: List<Room>,
  credit: Int,
  // Whether looking ahead at one demand shows as much as looking at them all. It only affects
  // speed.
  pub readonly hides_nothing: Bool,
}

// Returns none if the branch can't be completed, because a demand has no open supplier.
pub fn Estimate.of(
  problem: Problem,
  rates: Rates,
  branch: Branch,
  edit tables: Tables,
) -> Estimate? {
  require not branch.unmet.is_empty()

  var shares = branch.unmet.map(demand => Share.of(problem, branch, demand))
  shares.sort_by(share => share.suppliers.size)
  if shares[0].suppliers.is_empty() { return none }

  var is_of_use = List.filled(problem.packages.size, false)
  for share in shares {
    for package in share.suppliers { is_of_use[package] = true }
  }

  tabs = rates.tabs(branch.chosen)
  credits = rates.credits(tabs, is_of_use)
  var rooms = rates.rooms(branch.chosen, tabs, credits)
  add_siblings(edit shares, problem, rates, branch, rooms)
  for parts in reverse 1..=rounds {
    for edit share in shares { share.grow(edit rooms, parts) }
  }

  credit = usable(credits, shares, rates, rooms, edit tables)
  hides_nothing = credits.size <= 1 and shares.all(share => share.is_plain(problem, rates))
  Estimate { shares, rooms, credit, hides_nothing }
}

pub fn Estimate.least_cents(self) -> Int { max(@shares.sum(share => share.cents) - @credit, 0) }

// An unmet demand and its open suppliers, with the likeliest first.
pub data Choice { demand: Size, suppliers: List<Size> }

// Forced choices go first, then the venue, whose fees and rules bear on all the rest, then the
// `urgent` demands, and then the dearest.
pub fn Estimate.choices(self, urgent: Set<Size>) -> List<Choice> {
  @shares
    .sorted_by(share => {
      (share.suppliers.size > 1, not share.is_venue, not urgent.has(share.demand), -share.cents)
    })
    .map(share => Choice {
      demand: share.demand,
      suppliers: share.suppliers.sorted_by(package => @rooms[package].cents()),
    })
}
