// Planners add the accounts of vendors, couples and other planners.
import json { Json }
import sql { Row }
import server/db { Tx }
import server/http { Created }
import server/row
import server/verbs { Verbs }
import ./access { Planner, Role }

pub fn add_routes(edit router: http.Router<Text>) { router.change("POST /accounts", add_account) }

type Name = Text where not it.is_blank() and it.char_count() <= 200, "must be 1 to 200 characters"

data NewAccount is Json { name: Name, role: Role }
data Added is Json, Row { id: Int }

fn add_account(planner: Planner, edit tx: Tx, new: NewAccount) -> Created<Added> {
  Created(row.required(tx.execute_one<Added>("""
    insert into {access.all_accounts(planner)} (name, role) values ({new.name}, {new.role})
    returning id
    """)))
}
