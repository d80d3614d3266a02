// A planner picks the packages that a wedding's combinations are made from.
import error
import json { Json }
import sql { Row }
import server/db { Tx }
import server/http
import server/verbs { Verbs }
import ./access { CoupleOrPlanner, Planner }
import ./packages { StoredPackage }
import ./planning/offer { Package }
import ./weddings
import ./wire

pub fn add_routes(edit router: http.Router<Text>) {
  router.change("PUT /weddings/:id/shortlist", replace_shortlist)
  router.with(
    wire.many_packages,
    group => group.query("GET /weddings/:id/shortlist", show_shortlist),
  )
}

type PackageIds = Set<Int> where it.size <= 200, "may have at most 200 packages"

data NewShortlist is Json { package_ids: PackageIds }
data Entry is Row { package_id: Int }

fn replace_shortlist(planner: Planner, edit tx: Tx, id: Int, new: NewShortlist) {
  _ = error.found(tx.one<Int>("select id from {access.all_weddings(planner)} where id = {id}"))

  wanted = new.package_ids.keys()
  known = tx.all<Int>("select id from {access.all_packages(planner)} where id = any({wanted})")
  if wanted.first_where(package_id => not known.has(package_id)) is some(unknown) {
    fail error.bad_request("There's no package {unknown}.", code: "unknown_package")
  }

  shortlist = access.shortlist_to_edit(planner, id)
  tx.execute("delete from {shortlist}")
  _ = tx.insert_all(shortlist, wanted.map(package_id => Entry { package_id }))
}

data Shortlist is Json { packages: List<StoredPackage> }

fn show_shortlist(reader: CoupleOrPlanner, edit tx: Tx, id: Int) -> Shortlist {
  _ = weddings.show_wedding(reader, edit tx, id)
  Shortlist { packages: packages_on(reader, edit tx, id) }
}

pub fn packages_on(reader: CoupleOrPlanner, edit tx: Tx, wedding_id: Int) -> List<StoredPackage> {
  rows = packages.with_vendor_names(access.shortlisted_packages(reader, wedding_id))
  tx.all<StoredPackage>("select * from {rows} listed order by id")
}

// Returns none unless the package is on the wedding's shortlist.
pub fn find_package(planner: Planner, edit tx: Tx, wedding_id: Int, package_id: Int) -> Package? {
  rows = packages.with_vendor_names(access.all_packages(planner))
  entries = access.shortlist_to_edit(planner, wedding_id)
  listed = try tx.one<StoredPackage>("""
    select * from {rows} listed
    where id = {package_id} and id in (select entry.package_id from {entries} entry)
    """)
  listed.package()
}
