// A planner picks the packages that a wedding's combinations are made from.
import error
import json { Json }
import sql { Row }
import server/db { Tx }
import server/http
import server/verbs { Verbs }
import ./access { CoupleOrPlanner, Planner, Weddings }
import ./packages
import ./planning/offer { Package }
import ./wire

pub fn add_routes(edit router: http.Router<Text>) {
  router.change("PUT /weddings/:id/shortlist", replace_shortlist)
  router.with(
    wire.many_packages,
    group => group.query("GET /weddings/:id/shortlist", show_shortlist),
  )
}

type PackageIds = Set<Int> where it.size <= 200, "may have at most 200 packages"

data NewShortlist is Json { package_ids: PackageIds }
data Entry is Row { package_id: Int }

fn check_wedding_exists(edit tx: Tx, weddings: sql.Rows<Weddings>, id: Int) {
  _ = error.found(tx.one<Int>("select id from {weddings} where id = {id}"))
}

fn replace_shortlist(planner: Planner, edit tx: Tx, id: Int, new: NewShortlist) {
  check_wedding_exists(edit tx, access.all_weddings(planner), id)

  wanted = new.package_ids.keys()
  known = tx.all<Int>("select id from {access.all_packages(planner)} where id = any({wanted})")
  if wanted.first_where(package_id => not known.has(package_id)) is some(unknown) {
    fail error.bad_request("There's no package {unknown}.", code: "unknown_package")
  }

  shortlist = access.shortlist_to_edit(planner, id)
  tx.execute("delete from {shortlist}")
  _ = tx.insert_all(shortlist, wanted.map(package_id => Entry { package_id }))
}

data Shortlist is Json { packages: List<Package> }

fn show_shortlist(reader: CoupleOrPlanner, edit tx: Tx, id: Int) -> Shortlist {
  check_wedding_exists(edit tx, access.visible_weddings(reader), id)
  Shortlist { packages: load(reader, edit tx, id) }
}

// The shortlisted packages on their current terms, in order of id.
pub fn load(reader: CoupleOrPlanner, edit tx: Tx, wedding_id: Int) -> List<Package> {
  packages.load(edit tx, access.shortlisted_packages(reader, wedding_id))
}

// Returns none unless the package is on the wedding's shortlist.
pub fn find_package(planner: Planner, edit tx: Tx, wedding_id: Int, package_id: Int) -> Package? {
  entries = access.shortlist_to_edit(planner, wedding_id)
  rows = access.all_packages(planner)
    .where("id = {package_id} and id in (select entry.package_id from {entries} entry)")
  packages.load(edit tx, rows).first()
}
