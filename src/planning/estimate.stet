// The least that it could cost to complete a branch, and which suppliers to try next.
//
// Each unmet demand is given a share of the cost, as large as it can be while no choice of packages
// costs less than the shares of the demands that it meets. Whatever completes the branch then costs
// at least the sum of the shares. This is known as dual ascent. A minimum spend that's on the bill
// already may pay for some of them, so as much of it as could be put to use comes off the sum.
//
// An estimate that's too low only slows the search. One that's too high hides cheap combinations.
import ./branch { Branch }
import ./problem { Problem }
import ./rates { Credit, Rates, Room }
import ./waste { Purchase, Tables }
import ./wedding { venue }

// ## Shares

// `siblings` are the other open packages of the suppliers' vendors, if their `pooled` matters.
data Share {
  demand: Size,
  suppliers: List<Size>,
  siblings: List<Size> = [],
  is_venue: Bool,
  cents: Int = 0,
}

fn Share.of(problem: Problem, branch: Branch, demand: Size) -> Share {
  suppliers = branch.open_suppliers(problem, demand)
  Share { demand, suppliers, is_venue: problem.demands[demand].is_venue }
}

// `pooled` falls at least as fast as `own`, so it only matters where it starts out higher.
fn add_siblings(
  edit shares: [Share],
  problem: Problem,
  rates: Rates,
  branch: Branch,
  rooms: [Room],
) {
  for same_vendor in rates.packages_by_vendor {
    if same_vendor.size == 1 { continue }
    pooling = same_vendor.filter(
      package => branch.is_open[package] and rooms[package].pooled > rooms[package].own
    )
    if pooling.is_empty() { continue }

    for edit share in shares {
      is_met_by = problem.demands[share.demand].is_met_by
      if same_vendor.any(package => branch.is_open[package] and is_met_by[package]) {
        for package in pooling {
          if not is_met_by[package] { share.siblings.push(package) }
        }
      }
    }
  }
}

// Takes one part in `parts` of the room that these packages have left, and returns that amount.
fn take_room(edit rooms: [Room], suppliers: [Size], siblings: [Size], parts: Int) -> Int {
  require parts >= 1

  var room = Int.max_value()
  for package in suppliers { room = min(room, rooms[package].cents()) }
  for package in siblings {
    if rooms[package].own < 0 { room = min(room, rooms[package].pooled) }
  }

  cents = room / parts
  for package in siblings { rooms[package].pooled -= cents }
  for package in suppliers {
    rooms[package].own -= cents
    rooms[package].pooled -= cents
  }

  cents
}

// ## Credits

// Meeting the demand from this vendor costs its share, and whatever room that vendor has left,
// which this takes. Returns none if the vendor can't meet it.
fn Share.purchase_from(self, vendor: Size, rates: Rates, edit rooms: [Room]) -> Purchase? {
  suppliers = @suppliers.filter(package => rates.vendor_of(package) == vendor)
  if suppliers.is_empty() { return none }

  siblings = @siblings.filter(package => rates.vendor_of(package) == vendor)
  markup = take_room(edit rooms, suppliers, siblings, parts: 1)
  Purchase { spend: @cents + markup, markup }
}

// The most of the credits that could go toward the shares. The rest is lost to top-ups and markups.
fn usable_credit(
  credits: [Credit],
  shares: [Share],
  rates: Rates,
  rooms: [Room],
  edit tables: Tables,
) -> Int {
  if credits.is_empty() { return 0 }

  // The tables are quickest when purchases drop off the end of the list. So this is the opposite of
  // the order that the search tends to meet demands in, which is dearest first, and then earliest.
  order = List.filled_by(shares.size, at => at).sorted_by(at => (shares[at].cents, -at))
  var rooms_left = copy rooms, cents = 0
  for credit in credits {
    purchases =
      order.filter_map(at => shares[at].purchase_from(credit.vendor, rates, edit rooms_left))
    cents += credit.cents - tables.least_waste(credit.vendor, credit.cents, purchases)
  }

  cents
}

// ## What an estimate can't see

// Whether meeting one demand has no bearing on the others, beyond what the estimate counts. Once
// that's true of a branch, it's true of every branch under it.
fn is_nothing_hidden(problem: Problem, rates: Rates, shares: [Share], credits: [Credit]) -> Bool {
  // Each credit is put to use as if it were the only one, so two may count on the same demand.
  if credits.size > 1 { return false }
  shares.all(share => share.suppliers.all(package => is_plain(problem, rates, package)))
}

// Whether the package meets just one demand, and has no conditions or fees that bear on others.
fn is_plain(problem: Problem, rates: Rates, package: Size) -> Bool {
  terms = problem.packages[package].terms
  problem.met_by[package].size == 1
    and problem.created_by[package].is_empty()
    and terms.minimum_spend_cents == 0
    and terms.exclusive_suppliers.is_empty()
    and not terms.includes.has(venue)
    and terms.outside_fees.is_empty()
    and not rates.may_share_a_fee(package)
}

// ## The estimate

// If the first demands took all that they could, bundles would have no room left for the rest. In
// several rounds the sum comes out higher, and a large search is tens of times quicker.
const rounds = 10

pub type Estimate {
  shares: List<Share>,
  rooms: List<Room>,
  credit: Int,
  // The search picks its strategy by this. Either one finds the lowest totals.
  pub readonly hides_nothing: Bool,
}

// Returns none if the branch can't be completed, because a demand has no open supplier.
pub fn Estimate.of(
  problem: Problem,
  rates: Rates,
  branch: Branch,
  edit tables: Tables,
) -> Estimate? {
  require not branch.unmet.is_empty()

  var shares = branch.unmet.map(demand => Share.of(problem, branch, demand))
  shares.sort_by(share => share.suppliers.size)
  if shares[0].suppliers.is_empty() { return none }

  var is_of_use = List.filled(problem.packages.size, false)
  for share in shares {
    for package in share.suppliers { is_of_use[package] = true }
  }

  var tabs = rates.tabs(branch.chosen)
  credits = rates.give_credits(edit tabs, is_of_use)
  var rooms = rates.rooms(branch.chosen, tabs)
  add_siblings(edit shares, problem, rates, branch, rooms)
  for parts in reverse 1..=rounds {
    for edit share in shares {
      share.cents += take_room(edit rooms, share.suppliers, share.siblings, parts)
    }
  }

  credit = usable_credit(credits, shares, rates, rooms, edit tables)
  hides_nothing = is_nothing_hidden(problem, rates, shares, credits)
  Estimate { shares, rooms, credit, hides_nothing }
}

pub fn Estimate.least_cents(self) -> Int { max(@shares.sum(share => share.cents) - @credit, 0) }

// An unmet demand and its open suppliers, with the likeliest first.
pub data Choice { demand: Size, suppliers: List<Size> }

// Forced choices go first, then the venue, whose fees and rules bear on all the rest, then the
// `urgent` demands, and then the dearest.
pub fn Estimate.choices(self, urgent: Set<Size>) -> List<Choice> {
  @shares
    .sorted_by(share => {
      (share.suppliers.size > 1, not share.is_venue, not urgent.has(share.demand), -share.cents)
    })
    .map(share => Choice {
      demand: share.demand,
      suppliers: share.suppliers.sorted_by(package => @rooms[package].cents()),
    })
}
