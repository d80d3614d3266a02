// A wedding planner's service, which combines vendors' packages to cover a couple's needs. Any
// number of copies can share the database. NOTES.md lists the rules that must always hold.

import cores
import keys
import settings
import system
import server/config
import server/db { Db }
import server/http
import server/owned
import ./access { Role }
import ./accounts
import ./bookings
import ./combinations
import ./database
import ./needs
import ./packages
import ./shortlists
import ./weddings

// No vendor's request is given another's packages. The library only gives out a caller's own rows,
// or all of them to staff, and these close the ways around that. They cover any route that's added.
claim never uses owned.Whole.any_owner_read except [access.vendors, access.shortlisted_packages]

claim before access.shortlisted_packages(reader, _) inside http.run_route {
  reader.user.staff is not none or reader.user.caller.role == Int(Role.couple)
}

claim before http.serve(_, _, given) { given.staff_role == Int(Role.planner) }

fn add_routes(edit router: http.Router<Text>) {
  accounts.add_routes(edit router)
  needs.add_routes(edit router)
  packages.add_routes(edit router)
  weddings.add_routes(edit router)
  shortlists.add_routes(edit router)
  bookings.add_routes(edit router)
  combinations.add_routes(edit router)
  router.health("/healthz", () => true)
}

// HOSTS lists the names that the server answers to, and DATABASE_URL names the database.
fn main() {
  system.private_file_modes()
  host = settings.host("HOST") else "127.0.0.1"
  port = settings.port("PORT") else 8080
  planner_token =
    Keys.get("PLANNER_TOKEN") else fail config.invalid("PLANNER_TOKEN", "it isn't set")
  if not keys.has_min_size(planner_token, 16) {
    fail config.invalid("PLANNER_TOKEN", "it's under 16 bytes, so it could be guessed")
  }

  http_config = http.Config { max_body: 65_536, staff_role: Int(Role.planner) }

  // Check the settings first, since a migration can't be undone.
  http_config.validate(host)

  // Transactions behave as if they ran one at a time, across all copies of the server. So what a
  // handler has checked is still true when it commits.
  var opened = db.open_from_settings(db.all_serializable())
  opened.migrate<database.Migrations>()

  cores.each(config.core_count(port), _ => {
    with Db = opened {
      http.serve(
        host,
        port,
        http_config,
        request => access.sign_in(request, planner_token),
        http.json_errors,
        add_routes,
      )
    }
  })
}
