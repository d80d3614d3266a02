// What a vendor offers: a package, with its inclusions, its price and its conditions.
import json { Json }
import ./availability { Availability }
import ./wedding { Guests, Need, Needs, venue }

pub type Name = Text
  where not it.is_blank() and it.char_count() <= 200, "must be 1 to 200 characters"

pub type Cents = Int where 0 <= it <= 1_000_000_000

pub data Price { flat_cents: Cents = 0, per_guest_cents: Cents = 0 }

pub fn Price.cents_for(self, guests: Guests) -> Int { @flat_cents + @per_guest_cents * guests }

pub type Inclusions = Set<Need> where 1 <= it.size <= 100, "must have 1 to 100 needs"

pub type VendorIds = List<Int> where it.size <= 100, "may have at most 100 vendors"

// The vendors that a package approves of for one need. Its own vendor needn't be listed.
pub data Suppliers { need: Need, vendor_ids: VendorIds = [] }

// What a package charges for each vendor who supplies the need, and isn't approved of.
pub data OutsideFee { need: Need, vendor_ids: VendorIds = [], fee: Price }

pub type SupplierRules = List<Suppliers> where it.size <= 20, "may have at most 20 rules"
pub type OutsideFees = List<OutsideFee> where it.size <= 20, "may have at most 20 fees"

pub data Terms {
  name: Name,
  includes: Inclusions,
  price: Price,
  availability: Availability = Availability {},
  // The least that the vendor has to be paid, for all of its packages in a combination together.
  minimum_spend_cents: Cents = 0,
  // What the wedding also needs if it has this package, from any vendor.
  extra_needs: Needs = [],
  // The same, but from an approved vendor.
  required_suppliers: SupplierRules = [],
  // Nobody else may supply these needs, though the wedding may do without them.
  exclusive_suppliers: SupplierRules = [],
  outside_fees: OutsideFees = [],
}

pub Terms is Json { is_saved = true }

pub fn Terms.named_needs(self) -> List<Need> {
  rules = @required_suppliers + @exclusive_suppliers
  @includes.keys()
    + @extra_needs
    + rules.map(rule => rule.need)
    + @outside_fees.map(rule => rule.need)
}

pub fn Terms.named_vendors(self) -> List<Int> {
  rules = @required_suppliers + @exclusive_suppliers
  rules.flat_map(rule => rule.vendor_ids) + @outside_fees.flat_map(rule => rule.vendor_ids)
}

// The terms are shared, since the search copies packages at each step.
pub data Package {
  id: Int,
  vendor_id: Int,
  vendor_name: Text,
  terms: Frozen<Terms>,
  // Whether the wedding that's being planned has booked it.
  is_booked: Bool = false,
}

// A shortlist or a wedding's bookings show a package just as GET /packages does.
pub Package is Json { skip is_booked }

pub fn Package.includes(self, need: Need) -> Bool { @terms.includes.has(need) }

// Whether a rule of this package that lists `vendor_ids` approves of the vendor.
pub fn Package.approves(self, vendor_ids: [Int], vendor_id: Int) -> Bool {
  vendor_id == @vendor_id or vendor_ids.has(vendor_id)
}

// Whether `supplier` satisfies `rule`, which is one of this package's required suppliers.
pub fn Package.accepts(self, rule: Suppliers, supplier: Package) -> Bool {
  supplier.includes(rule.need) and @approves(rule.vendor_ids, supplier.vendor_id)
}

// Whether `supplier` would break `rule`, which is one of this package's exclusive suppliers.
pub fn Package.bars_under(self, rule: Suppliers, supplier: Package) -> Bool {
  supplier.includes(rule.need) and not @approves(rule.vendor_ids, supplier.vendor_id)
}

pub fn Package.bars(self, supplier: Package) -> Bool {
  @terms.exclusive_suppliers.any(rule => @bars_under(rule, supplier))
}

// Whether one wedding can't have both.
pub fn Package.clashes_with(self, other: Package) -> Bool {
  @bars(other) or other.bars(self) or (@includes(venue) and other.includes(venue))
}

// Whether `supplier` brings on `rule`, which is one of this package's outside fees.
pub fn Package.charges_for(self, rule: OutsideFee, supplier: Package) -> Bool {
  supplier.includes(rule.need) and not @approves(rule.vendor_ids, supplier.vendor_id)
}
