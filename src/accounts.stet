// Planners add the accounts of vendors, couples and other planners, and hand out their tokens.
import error
import json { Json }
import sql { Row }
import server/auth
import server/db { Page, Tx }
import server/http { Created, SignedIn }
import server/row
import server/verbs { Verbs }
import ./access { ListedVendor, Planner, Role }
import ./planning/offer { Name }
import ./wire { Added, Paging }

pub fn add_routes(edit router: http.Router<Text>) {
  router.change("POST /accounts", add_account)
  router.read("GET /accounts", list_accounts)
  router.read("GET /vendors", list_vendors)

  // A token is never stored, so a retry can't be sent the same one. It gets a new one.
  router.change("POST /accounts/:id/token", replace_token, key: :ignored)
}

data NewAccount is Json { name: Name, role: Role }

fn add_account(planner: Planner, edit tx: Tx, new: NewAccount) -> Created<Added> {
  Created(row.required(tx.execute_one<Added>("""
    insert into {access.all_accounts(planner)} (name, role) values ({new.name}, {new.role})
    returning id
    """)))
}

data Account is Json, Row { id: Int, name: Text, role: Role }

fn list_accounts(planner: Planner, paging: Paging) -> Page<Account> {
  db.page<Account>(access.all_accounts(planner), "id", paging.page())
}

fn list_vendors(_: SignedIn<Text>, paging: Paging) -> Page<ListedVendor> {
  db.page<ListedVendor>(access.vendors(), "id", paging.page())
}

// The account's last token stops working.
fn replace_token(planner: Planner, edit tx: Tx, id: Int) -> http.Response {
  if id == access.first_planner_id {
    fail error.conflict(
      "To replace the first planner's token, change PLANNER_TOKEN and restart the server.",
      code: "token_is_a_setting",
    )
  }

  token = auth.new_token()
  tx.must_change(
    "update {access.all_accounts(planner)} set token_hash = {token.hash} where id = {id}"
  )
  http.json_with_token(201, "token", token)
}
