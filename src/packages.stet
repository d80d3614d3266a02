// Vendors enter their packages, and keep them up to date.
import error
import json { Json }
import sql { Row }
import server/db { Page, Tx }
import server/http { Created, MaybeStaff }
import server/row
import server/verbs { Verbs }
import ./access { PackageRow, Vendor }
import ./needs
import ./planning/offer { Package, Suppliers, Terms }
import ./planning/wedding { Need }
import ./wire { Added, Paging }

const max_per_vendor = 1000

pub fn add_routes(edit router: http.Router<Text>) {
  router.change("POST /packages", add_package)
  router.with(wire.many_packages, group => group.read("GET /packages", list_packages))
  router.read("GET /packages/:id", show_package)
  router.change("PUT /packages/:id", replace_terms)
  router.change("DELETE /packages/:id", withdraw)
}

data StoredPackage is Json, Row {
  id: Int,
  vendor_id: Int,
  vendor_name: Text,
  terms: json.AsText<Terms>,
}

fn StoredPackage.into_package(take self) -> Package {
  claim is_loaded_from(result, old self)

  StoredPackage { id, vendor_id, vendor_name, terms } = take self
  Package { id, vendor_id, vendor_name, terms: Frozen.of(terms.value) }
}

spec fn is_loaded_from(package: Package, stored: StoredPackage) -> Bool {
  package.id == stored.id
    and package.vendor_id == stored.vendor_id
    and package.vendor_name == stored.vendor_name
    and package.terms == stored.terms.value
    and not package.is_booked
}

// The packages that these rows hold, in order of id.
pub fn load(edit tx: Tx, rows: sql.Rows<PackageRow>) -> List<Package> {
  claim if succeeds {
    any select_in_order(_, _) returned stored {
      result.size == stored.size
        and every at, package in result { is_loaded_from(package, stored[at]) }
    }
  }

  var loaded = List<Package>()
  for stored in take select_in_order(edit tx, rows) { loaded.push(stored.into_package()) }
  loaded
}

fn select_in_order(edit tx: Tx, rows: sql.Rows<PackageRow>) -> List<StoredPackage> {
  tx.all<StoredPackage>("select * from {with_vendor_names(rows)} named order by id")
}

fn with_vendor_names(rows: sql.Rows<PackageRow>) -> sql.Rows<StoredPackage> {
  """
    select package.id, package.vendor_id, vendor.name as vendor_name, package.terms
    from {rows} package join {access.vendors()} vendor on vendor.id = package.vendor_id
    """
}

fn visible_to(user: MaybeStaff<Text>) -> sql.Rows<StoredPackage> {
  with_vendor_names(access.visible_packages(user))
}

data Filter is http.Query { vendor_id: Int? = none, includes: Need? = none }

fn list_packages(user: MaybeStaff<Text>, filter: Filter, paging: Paging) -> Page<StoredPackage> {
  var rows = visible_to(user)
  if filter.vendor_id is some(vendor_id) { rows = rows.where("vendor_id = {vendor_id}") }
  if filter.includes is some(need) {
    rows = rows.where("terms -> 'includes' @> to_jsonb({need}::text)")
  }

  db.page<StoredPackage>(rows, "id", paging.page())
}

fn show_package(user: MaybeStaff<Text>, id: Int) -> StoredPackage {
  error.found(db.one<StoredPackage>("select * from {visible_to(user)} visible where id = {id}"))
}

// The same body as the terms were read from.
type Sent = http.Later<json.Doc>

fn add_package(vendor: Vendor, edit tx: Tx, sent: Sent, terms: Terms) -> Created<Added> {
  check_terms(edit tx, sent, terms)
  own = access.own_packages(vendor)
  if row.required(tx.one<Int>("select count(*) from {own}")) >= max_per_vendor {
    fail error.conflict("A vendor may have at most {max_per_vendor} packages.", code: "over_quota")
  }

  Created(
    row.required(
      tx.execute_one<Added>("insert into {own} (terms) values ({json.AsText(terms)}) returning id")
    )
  )
}

// Another vendor's package gets 404, as if it didn't exist.
fn replace_terms(vendor: Vendor, edit tx: Tx, id: Int, sent: Sent, terms: Terms) {
  check_terms(edit tx, sent, terms)
  tx.must_change(
    "update {access.own_packages(vendor)} set terms = {json.AsText(terms)} where id = {id}"
  )
}

fn withdraw(vendor: Vendor, edit tx: Tx, id: Int) {
  tx.must_change("delete from {access.own_packages(vendor)} where id = {id}")
}

// These aren't rules of the type Terms, since packages that were stored without them have to load.
fn check_terms(edit tx: Tx, sent: Sent, terms: Terms) {
  check_names(edit tx, terms)
  check_amounts(sent.read(), terms)
  check_one_rule_each(terms.required_suppliers, "required_suppliers")
  check_one_rule_each(terms.exclusive_suppliers, "exclusive_suppliers")
}

// Every rule applies, so two for a need would mean both where the vendor meant either.
fn check_one_rule_each(rules: [Suppliers], field: Str) {
  for at, rule in rules {
    if rules[..at].any(earlier => earlier.need == rule.need) {
      // A message can't hold a caller's text, but it begins with the field.
      refusal = error.bad_request("has more than one rule, so list all of its vendors in one rule")
      fail error.with_field(refusal, "{field}.{rule.need}")
    }
  }
}

// A Price reads an amount that's left out as 0, so only the body shows whether the vendor wrote
// one.
fn check_amounts(body: json.Doc, terms: Terms) {
  check_amount(body.at("price"), "price")
  for at in 0..terms.outside_fees.size {
    check_amount(body.at("outside_fees").item(at).at("fee"), "outside_fees[{at}].fee")
  }
}

fn check_amount(price: json.Node, field: Str) {
  if price.at("flat_cents").has_value() or price.at("per_guest_cents").has_value() { return }
  refusal = error.bad_request("must have flat_cents or per_guest_cents, even if it's 0")
  fail error.with_field(refusal, field)
}

// Needs and accounts are never deleted, so what passes here stays true.
fn check_names(edit tx: Tx, terms: Terms) {
  needs.check_known(edit tx, terms.named_needs())

  named = terms.named_vendors()
  known = tx.all<Int>("select id from {access.vendors()} vendor where id = any({named})")
  if named.first_where(id => not known.has(id)) is some(unknown) {
    fail error.bad_request("There's no vendor {unknown}.", code: "unknown_vendor")
  }
}
