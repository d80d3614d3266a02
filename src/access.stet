// Who is calling, and which rows they may reach. A statement can only get a table from one of these
// functions, so a handler can't forget the rule.

import json { Json }
import keys
import sql { Row }
import server/auth
import server/http { Staff }
import server/tables

// ## Callers

// The library knows a role by its position, and takes the last one for staff.
pub type Role = vendor | couple | planner
pub Role is Json
pub Role is Row

pub type Planner = Staff<Text>

// The first migration adds this account.
const first_planner_id: Str = "1"

data TokenOwner is Row { id: Int, role: Role }

// The first planner's token is a setting. Every other is stored, as its hash.
pub fn sign_in(request: http.SignInRequest, planner_token: keys.Key) -> auth.SignIn<Text> {
  proof = auth.verify_key("PLANNER_TOKEN", request.bearer(), planner_token) catch e {
    return auth.key_unavailable(e)
  }

  if proof is not none {
    return auth.by_proof_lookup(proof, _ => :found(copy first_planner_id, Int(Role.planner)))
  }

  auth.by_hash(request.bearer(), hash => {
    owner = Accounts.whole().find_by_token<TokenOwner>("token_hash", hash) else return :unknown
    :found("{owner.id}", Int(owner.role))
  })
}

// ## Accounts

pub type Accounts {}

Accounts is tables.OfMember {
  name = "account"
  member_column = "id"
}

pub fn all_accounts(planner: Planner) -> sql.Writable<Accounts, sql.Everyone> {
  Accounts.whole().for_staff(planner)
}

pub data ListedVendor is Json, Row { id: Int, name: Text }

// Vendors' names aren't secret, and a venue needs their ids for its rules.
pub fn vendors() -> sql.Rows<ListedVendor> {
  Accounts.whole().any_owner_read<ListedVendor>("role = 'vendor'")
}

// ## Needs

pub type NeedNames {}
pub data KnownNeed is Json, Row { name: Text }

NeedNames is tables.Unowned {
  name = "need"
  Public = KnownNeed
}

pub fn known_needs() -> sql.Rows<KnownNeed> { NeedNames.readable() }

pub fn all_needs(planner: Planner) -> sql.Writable<NeedNames, sql.Everyone> {
  NeedNames.whole().for_staff(planner)
}
