// Who is calling, and which rows they may reach. A statement can only get a table from one of these
// functions, so a handler can't forget the rule.

import error
import json { Json }
import keys
import sql { Row }
import server/auth
import server/http { MaybeStaff, SignedIn, Staff }
import server/tables
import server/verbs
import ./planning/offer { Terms }

// ## Callers

// The library knows a role by its position, and takes the last one for staff.
pub type Role = vendor | couple | planner
pub Role is Json
pub Role is Row

// A role that was added after `planner` would see every price.
claim every role: Role { Int(role) <= Int(Role.planner) }

pub type Planner = Staff<Text>

pub check Vendor { account: auth.Owner }

pub Vendor is verbs.Caller<Text> {
  checks = ["vendor"]
  fn admit(take by: SignedIn<Text>, _given: (), edit _tx: verbs.NoDatabase) -> Vendor {
    claim if succeeds { by.role == Int(Role.vendor) }

    if by.role != Int(Role.vendor) { fail error.forbidden("Only a vendor may do this.") }
    Vendor { account: by.owner() }
  }
}

pub check Couple { account: auth.Owner }

pub Couple is verbs.Caller<Text> {
  checks = ["couple"]
  fn admit(take by: SignedIn<Text>, _given: (), edit _tx: verbs.NoDatabase) -> Couple {
    if by.role != Int(Role.couple) { fail error.forbidden("Only a couple may do this.") }
    Couple { account: by.owner() }
  }
}

// Weddings lead to many vendors' prices, so every route that reads one takes this or a Planner.
pub check CoupleOrPlanner { pub readonly user: MaybeStaff<Text> }

pub CoupleOrPlanner is verbs.Caller<Text> {
  checks = ["not a vendor"]
  fn admit(take by: MaybeStaff<Text>, _given: (), edit _tx: verbs.NoDatabase) -> CoupleOrPlanner {
    claim succeeds == (by.staff is not none or by.caller.role == Int(Role.couple))

    if by.staff is none and by.caller.role != Int(Role.couple) {
      fail error.forbidden("Only a couple or a planner may do this.")
    }

    CoupleOrPlanner { user: by }
  }
}

// The first migration adds this account.
pub const first_planner_id = 1

data TokenOwner is Row { id: Int, role: Role }

// The first planner's token is a setting. Every other is stored, as its hash.
pub fn sign_in(request: http.SignInRequest, planner_token: keys.Key) -> auth.SignIn<Text> {
  proof = auth.verify_key("PLANNER_TOKEN", request.bearer(), planner_token) catch e {
    return auth.key_unavailable(e)
  }

  if proof is not none {
    return auth.by_proof_lookup(proof, _ => :found("{first_planner_id}", Int(Role.planner)))
  }

  auth.by_hash(request.bearer(), hash => {
    owner = Accounts.whole().find_by_token<TokenOwner>("token_hash", hash) else return :unknown
    :found("{owner.id}", Int(owner.role))
  })
}

// ## Accounts

pub type Accounts {}

Accounts is tables.OfMember {
  name = "account"
  member_column = "id"
}

pub fn all_accounts(planner: Planner) -> sql.Writable<Accounts, sql.Everyone> {
  Accounts.whole().for_staff(planner)
}

pub data ListedVendor is Json, Row { id: Int, name: Text }

// Vendors' names aren't secret, and a venue needs their ids for its rules.
pub fn vendors() -> sql.Rows<ListedVendor> {
  Accounts.whole().any_owner_read<ListedVendor>("role = 'vendor'")
}

// ## Needs

pub type NeedNames {}
pub data KnownNeed is Json, Row { name: Text }

NeedNames is tables.Unowned {
  name = "need"
  Public = KnownNeed
}

pub fn known_needs() -> sql.Rows<KnownNeed> { NeedNames.readable() }

pub fn all_needs(planner: Planner) -> sql.Writable<NeedNames, sql.Everyone> {
  NeedNames.whole().for_staff(planner)
}

// ## Packages

pub data PackageRow is Row { id: Int, vendor_id: Int, terms: json.AsText<Terms> }

PackageRow is tables.OfMember {
  name = "package"
  member_column = "vendor_id"
}

pub fn own_packages(vendor: Vendor) -> sql.Writable<PackageRow> {
  PackageRow.writable(vendor.account)
}

pub fn all_packages(planner: Planner) -> sql.Rows<PackageRow> {
  PackageRow.whole().for_staff(planner).read_only()
}

// Planners see every package, and a vendor only its own.
pub fn visible_packages(user: MaybeStaff<Text>) -> sql.Rows<PackageRow> {
  if user.staff is some(planner) { return all_packages(planner) }
  PackageRow.readable(user.caller.owner())
}

// ## Weddings

pub type Weddings {}

Weddings is tables.OfMember {
  name = "wedding"
  member_column = "couple_id"
}

pub fn own_weddings(couple: Couple) -> sql.Writable<Weddings> { Weddings.writable(couple.account) }

pub fn all_weddings(planner: Planner) -> sql.Rows<Weddings> {
  Weddings.whole().for_staff(planner).read_only()
}

// Planners see every wedding, and a couple only their own.
pub fn visible_weddings(reader: CoupleOrPlanner) -> sql.Rows<Weddings> {
  if reader.user.staff is some(planner) { return all_weddings(planner) }
  Weddings.readable(reader.user.caller.owner())
}

fn visible_as_parents(reader: CoupleOrPlanner) -> sql.Parents<Weddings> {
  match reader.user.staff {
    some(planner) => Weddings.whole().for_staff(planner).as_parents()
    none => Weddings.writable(reader.user.caller.owner()).as_parents()
  }
}

// ## Shortlists

pub type ShortlistEntries {}

ShortlistEntries is tables.OfParent {
  Parent = Weddings
  name = "shortlist_entry"
  parent_column = "wedding_id"
  may_cross = ["package_id"]
}

// An entry is a couple's and its package is a vendor's. Only a planner may join the two.
pub fn shortlist_to_edit(planner: Planner, wedding_id: Int) -> sql.Writable<ShortlistEntries> {
  tables.any_owner_references<ShortlistEntries>()
  weddings = Weddings.whole().for_staff(planner)
  ShortlistEntries.under(weddings.as_parents()).writable().under_parent(wedding_id)
}

// The only way for anyone but a planner to read a package that isn't their own.
pub fn shortlisted_packages(reader: CoupleOrPlanner, wedding_id: Int) -> sql.Rows<PackageRow> {
  entries = ShortlistEntries.under(visible_as_parents(reader)).readable()
  PackageRow.whole().any_owner_read<PackageRow>(
    "id in (select entry.package_id from {entries} entry where entry.wedding_id = {wedding_id})"
  )
}

// ## Bookings

// A booking is the couple's, along with its copy of the terms. Its vendor has no way to it.
pub type Bookings {}

Bookings is tables.OfParent {
  Parent = Weddings
  name = "booking"
  parent_column = "wedding_id"
  fixed = ["package_id", "vendor_id", "terms"]
}

pub fn bookings_to_edit(planner: Planner, wedding_id: Int) -> sql.Writable<Bookings> {
  weddings = Weddings.whole().for_staff(planner)
  Bookings.under(weddings.as_parents()).writable().under_parent(wedding_id)
}

pub fn visible_bookings(reader: CoupleOrPlanner, wedding_id: Int) -> sql.Rows<Bookings> {
  Bookings.under(visible_as_parents(reader)).readable().where("wedding_id = {wedding_id}")
}

pub fn own_bookings(couple: Couple, wedding_id: Int) -> sql.Rows<Bookings> {
  Bookings.under(own_weddings(couple).as_parents()).readable().where("wedding_id = {wedding_id}")
}
