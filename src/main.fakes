// The tests in scenes/ run the real server beside an empty database, on a simulated network and
// clock. Each file says `with main` to get those.
import keys { FakeKeys }
import server/db { Schema }
import server/scenarios
import server/test_db

with scenarios

pub const planner_token: Str = "the planner's token for tests"

// The test database accepts any client, so its password is empty.
with Keys, KeyChecks =
  FakeKeys.with_keys([("DATABASE_URL", "".bytes), ("PLANNER_TOKEN", planner_token.bytes)])

pub fn with_server(scene: fn()) { test_db.run(main, database.Migrations.steps, scene) }
