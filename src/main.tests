// These tests run the real server beside an empty database, on a simulated network and clock.
import keys { FakeKeys }
import server/db { Schema }
import server/scenarios { TestClient, anonymous, as_user }
import server/test_db

with scenarios

const planner_token: Str = "the planner's token for tests"

// The test database accepts any client, so its password is empty.
with Keys, KeyChecks =
  FakeKeys.with_keys([("DATABASE_URL", "".bytes), ("PLANNER_TOKEN", planner_token.bytes)])

fn with_server(scene: fn()) { test_db.run(main, database.Migrations.steps, scene) }

fn with_token(name: Str, token: Str) -> TestClient {
  as_user(name).with_header("authorization", "Bearer {token}")
}

fn planner() -> TestClient { with_token("planner", planner_token) }

// ## Accounts

test "a planner adds an account, which needs a name and a role" {
  with_server(() => {
    barn = `{"name":"The Barn","role":"vendor"}`
    expect anonymous().post("/accounts", barn).status() == 401
    expect with_token("stranger", "a guess").post("/accounts", barn).status() == 401
    expect planner().post("/accounts", barn).int_at("id") == 2
    expect planner().post("/accounts", `{"name":" ","role":"vendor"}`).status() == 400
    expect planner().post("/accounts", `{"name":"Ann","role":"guest"}`).status() == 400
  })
}
