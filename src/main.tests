// These tests run the real server beside an empty database, on a simulated network and clock.
import json
import keys { FakeKeys }
import server/db { Schema }
import server/scenarios { TestClient, anonymous, as_user }
import server/test_db

with scenarios

const planner_token: Str = "the planner's token for tests"

// The test database accepts any client, so its password is empty.
with Keys, KeyChecks =
  FakeKeys.with_keys([("DATABASE_URL", "".bytes), ("PLANNER_TOKEN", planner_token.bytes)])

fn with_server(scene: fn()) { test_db.run(main, database.Migrations.steps, scene) }

fn with_token(name: Str, token: Str) -> TestClient {
  as_user(name).with_header("authorization", "Bearer {token}")
}

fn planner() -> TestClient { with_token("planner", planner_token) }

data Account { id: Int, client: TestClient }

fn add_account(name: Str, role: Str) -> Account {
  body = json.object().put("name", name).put("role", role).finish()
  id = planner().post("/accounts", body).int_at("id")
  Account {
    id,
    client: with_token(name, planner().post("/accounts/{id}/token", "").text_at("token")),
  }
}

// ## Accounts

test "a planner adds an account, which needs a name and a role" {
  with_server(() => {
    barn = `{"name":"The Barn","role":"vendor"}`
    expect anonymous().post("/accounts", barn).status() == 401
    expect with_token("stranger", "a guess").post("/accounts", barn).status() == 401
    expect planner().post("/accounts", barn).int_at("id") == 2
    expect planner().post("/accounts", `{"name":" ","role":"vendor"}`).status() == 400
    expect planner().post("/accounts", `{"name":"Ann","role":"guest"}`).status() == 400
  })
}

test "only a planner hands out tokens, and a new token ends the last one" {
  with_server(() => {
    ann = add_account("Ann", each("couple", "vendor"))
    expect ann.client.get("/vendors").status() == 200
    expect ann.client.post("/accounts", `{"name":"Me","role":"planner"}`).status() == 403
    expect ann.client.post("/accounts/{ann.id}/token", "").status() == 403
    expect planner().post("/accounts/99/token", "").status() == 404
    expect add_account("Pat", "planner").client.post("/accounts/{ann.id}/token", "").status() == 201
    expect ann.client.get("/vendors").status() == 401
  })
}

test "every account may list the vendors, and only a planner the rest" {
  with_server(() => {
    (barn, _) = (add_account("The Barn", "vendor"), add_account("Ann", "couple"))
    expect barn.client.get("/vendors").json_at("items") == `[{"id":2,"name":"The Barn"}]`
    expect barn.client.get("/accounts").status() == 403
    expect planner().get("/accounts").json_at("items.2") == `{"id":3,"name":"Ann","role":"couple"}`
  })
}

// ## Needs

test "a planner adds to the list of needs, which everyone may read" {
  with_server(() => {
    barn = add_account("The Barn", "vendor").client
    expect barn.post("/needs", `{"name":"arch"}`).status() == 403
    expect planner().post("/needs", `{"name":"Arch"}`).status() == 400
    for _ in 0..2 {
      expect planner().post("/needs", `{"name":"arch"}`).status() == 204
    }

    expect barn.get("/needs?limit=2").json_at("items") == `[{"name":"arch"},{"name":"bar"}]`
  })
}
