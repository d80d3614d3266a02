// Short ways for the tests in this folder to call the server and read its replies.
import json
import server/db
import server/scenarios { Reply, TestClient, as_user }
import server/test_db
import /src/main { planner_token }
import /src/planning/model
import /src/planning/offer { Terms }
import /src/planning/samples

// ## Accounts

pub fn with_token(name: Str, token: Str) -> TestClient {
  as_user(name).with_header("authorization", "Bearer {token}")
}

pub fn planner() -> TestClient { with_token("planner", planner_token) }

pub data Account { id: Int, client: TestClient }

pub fn add_account(name: Str, role: Str) -> Account {
  body = json.object().put("name", name).put("role", role).finish()
  sign_in(name, planner().post("/accounts", body).int_at("id"))
}

pub fn sign_in(name: Str, id: Int) -> Account {
  Account {
    id,
    client: with_token(name, planner().post("/accounts/{id}/token", "").text_at("token")),
  }
}

// ## Packages

// `conditions` has any other members of the terms, as JSON.
pub fn terms(includes: Str, flat_cents: Int, conditions: Str = "") -> Text {
  json.encode(samples.sample(0, includes, flat_cents, conditions).terms)
}

pub fn Account.offer(self, includes: Str, flat_cents: Int, conditions: Str = "") -> Int {
  @client.post("/packages", terms(includes, flat_cents, conditions)).int_at("id")
}

// `rest` is the price, and then any other members of the terms, as JSON.
pub fn priced_at(rest: Str) -> Text {
  `{"name":"Dinner","includes":["catering"],"price":` + rest + "}"
}

// Two rules for catering, as only an older build would store.
pub const feast_or_tacos: Str =
  `[{"need":"catering","vendor_ids":[2]},{"need":"bar"},{"need":"catering","vendor_ids":[3]}]`

// Stores terms without checking them, as an older build might have. Returns the package's id.
pub fn Account.store_unchecked(self, stored: Str) -> Int {
  with db.Db = test_db.of_scene() {
    db.execute_one<Int>(
      "insert into package (vendor_id, terms) values ({@id}, {stored}::text::jsonb) returning id"
    ) else panic("it inserts a row")
  }
}

// Terms with two rules for a need have to be refused, and are then stored as they used to be.
pub fn Account.enter(self, entered: Terms) -> Int {
  reply = @client.post("/packages", json.encode(entered))
  if not model.repeats_a_rule(entered) { return reply.int_at("id") }
  expect reply.status() == 400
  @store_unchecked(json.encode(entered))
}

// ## Weddings

pub fn wedding(needs: Str, guests: Int = 100, date: Str = "2027-06-12") -> Text {
  json.object().put("date", date).put("guests", guests).put("needs", needs.words().list()).finish()
}

pub fn Account.plan(self, needs: Str) -> Int {
  @client.post("/weddings", wedding(needs)).int_at("id")
}

pub fn set_shortlist(wedding_id: Int, package_ids: [Int], by: TestClient = planner()) -> Text {
  body = json.object().put("package_ids", package_ids).finish()
  outcome(by.put("/weddings/{wedding_id}/shortlist", body))
}

pub fn post_booking(wedding_id: Int, package_id: Int, by: TestClient = planner()) -> Reply {
  by.post("/weddings/{wedding_id}/bookings", json.object().put("package_id", package_id).finish())
}

// The results for a new couple, whose wedding has these needs and this shortlist.
pub fn search_for(needs: Str, package_ids: [Int]) -> Reply {
  ann = add_account("Ann", "couple")
  id = ann.plan(needs)
  expect set_shortlist(id, package_ids) == "204"
  ann.client.get("/weddings/{id}/combinations")
}

// ## Reading replies

// A 409's code, or else the status.
pub fn outcome(reply: Reply) -> Text {
  if reply.status() == 409 { reply.text_at("code") } else { "{reply.status()}" }
}

// Each item of one of the reply's lists, as JSON.
pub fn items_in(reply: Reply, list: Str) -> List<Text> {
  List.filled_by(Size(reply.int_at("{list}.size")), at => reply.json_at("{list}.{at}"))
}

pub fn ints_in(reply: Reply, list: Str, field: Str) -> List<Int> {
  items_in(reply, list).map(item => json.parse(item).at(field).int())
}

pub fn ids_in(reply: Reply, list: Str = "items") -> List<Int> { ints_in(reply, list, "id") }

pub fn totals(found: Reply) -> List<Int> { ints_in(found, "combinations", "total_cents") }

pub fn still_to_book(found: Reply) -> List<Int> {
  ints_in(found, "combinations", "still_to_book_cents")
}
