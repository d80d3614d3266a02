// Vendors' packages, and the needs that their terms may name.
import json
import /src/main { with_server }
import ./calls {
  add_account, feast_or_tacos, ids_in, planner, priced_at, search_for, terms, totals,
}

with main

// ## Needs

test "a planner adds to the list of needs, which everyone may read" {
  with_server(() => {
    barn = add_account("The Barn", "vendor").client
    expect barn.post("/needs", `{"name":"arch"}`).status() == 403
    expect planner().post("/needs", `{"name":"Arch"}`).status() == 400
    for _ in 0..2 {
      expect planner().post("/needs", `{"name":"arch"}`).status() == 204
    }

    expect barn.get("/needs?limit=2").json_at("items") == `[{"name":"arch"},{"name":"bar"}]`
  })
}

// ## Packages

test "a vendor enters a package, changes it and withdraws it" {
  with_server(() => {
    barn = add_account("The Barn", "vendor")
    id = barn.offer("venue tables", 5000, `"availability":{"closed_on":["2027-06-12"]}`)
    shown = barn.client.get("/packages/{id}")
    expect shown.text_at("vendor_name") == "The Barn"
    expect shown.text_at("terms.availability.closed_on.0") == "2027-06-12"

    expect barn.client.put("/packages/{id}", terms("venue", 4000)).status() == 204
    expect barn.client.get("/packages/{id}").json_at("terms") == terms("venue", 4000)

    expect barn.client.delete("/packages/{id}").status() == 204
    expect barn.client.get("/packages/{id}").status() == 404
  })
}

test "a vendor reaches only its own packages, and a planner reads them all" {
  with_server(() => {
    (barn, loft) = (add_account("The Barn", "vendor"), add_account("The Loft", "vendor"))
    (barn_hire, loft_hire) = (barn.offer("venue tables", 5000), loft.offer("venue", 3000))
    expect ids_in(loft.client.get("/packages")) == [loft_hire]
    expect ids_in(loft.client.get("/packages?vendor_id={barn.id}")).is_empty()
    expect loft.client.get("/packages/{barn_hire}").status() == 404
    expect loft.client.put("/packages/{barn_hire}", terms("venue", 1)).status() == 404
    expect loft.client.delete("/packages/{barn_hire}").status() == 404

    expect ids_in(planner().get("/packages")) == [barn_hire, loft_hire]
    expect ids_in(planner().get("/packages?includes=tables")) == [barn_hire]
    expect ids_in(planner().get("/packages?vendor_id={loft.id}")) == [loft_hire]
    for other in [planner(), add_account("Ann", "couple").client] {
      expect other.post("/packages", terms("venue", 1)).status() == 403
    }
  })
}

test "terms may only name needs and vendors that exist" {
  with_server(() => {
    (barn, ann) = (add_account("The Barn", "vendor"), add_account("Ann", "couple"))
    id = barn.offer("venue", 1)
    expect ann.id == 3
    for (bad, code) in [
      (terms("caterer", 1), "unknown_need"),
      (terms("venue", 1, `"extra_needs":["power"]`), "unknown_need"),
      (terms("venue", 1, `"required_suppliers":[{"need":"guards"}]`), "unknown_need"),
      (terms("venue", 1, `"exclusive_suppliers":[{"need":"caterer"}]`), "unknown_need"),
      (terms("venue", 1, `"outside_fees":[{"need":"dj","fee":{}}]`), "unknown_need"),
      (
        terms("venue", 1, `"required_suppliers":[{"need":"bar","vendor_ids":[3]}]`),
        "unknown_vendor",
      ),
      (
        terms("venue", 1, `"exclusive_suppliers":[{"need":"bar","vendor_ids":[9]}]`),
        "unknown_vendor",
      ),
      (
        terms("venue", 1, `"outside_fees":[{"need":"bar","vendor_ids":[9],"fee":{}}]`),
        "unknown_vendor",
      ),
    ] {
      expect barn.client.post("/packages", bad).text_at("code") == code
      expect barn.client.put("/packages/{id}", bad).text_at("code") == code
    }
  })
}

test "a price has to be whole cents in range, and a misspelled condition is refused" {
  with_server(() => {
    barn = add_account("The Barn", "vendor").client
    for bad in [
      `{"name":"Hire","includes":["venue"],"price":{"flat_cents":-1}}`,
      `{"name":"Hire","includes":["venue"],"price":{"flat_cents":10.5}}`,
      `{"name":"Hire","includes":["venue"],"price":{"flat_cents":1000000001}}`,
      `{"name":"Hire","includes":["venue"]}`,
      `{"name":"Hire","includes":["bar","bar"],"price":{"flat_cents":1}}`,
      `{"name":"Hire","includes":[],"price":{"flat_cents":1}}`,
      `{"name":"Hire\u0000","includes":["venue"],"price":{"flat_cents":1}}`,
      `{"name":"Hire","includes":["venue"],"price":{"flat_cents":1},"exclusive_supplier":[{"need":"bar"}]}`,
    ] {
      expect barn.post("/packages", bad).status() == 400
    }
  })
}

// Expects a POST and a PUT of the terms to be refused for `field`, and to store nothing. Returns
// the message.
fn refusal_of(bad: Str, field: Str) -> Text {
  barn = add_account("The Barn", "vendor")
  id = barn.offer("venue", 5000)
  before = barn.client.get("/packages").body
  (post, put) = (barn.client.post("/packages", bad), barn.client.put("/packages/{id}", bad))
  expect post.status() == 400 and put.status() == 400 and post.body == put.body
  expect post.text_at("field") == field
  expect barn.client.get("/packages").body == before
  post.text_at("error")
}

test "a price or a fee that names no amount is refused" {
  with_server(() => {
    for (rest, field) in [
      (`{}`, "price"),
      (`{},"minimum_spend_cents":5000`, "price"),
      (`{"flat_cents":1},"outside_fees":[{"need":"cake","fee":{}}]`, "outside_fees[0].fee"),
      (
        `{"flat_cents":1},"outside_fees":[{"need":"bar","fee":{"flat_cents":1}},{"need":"cake","fee":{}}]`,
        "outside_fees[1].fee",
      ),
    ] {
      expect refusal_of(priced_at(rest), field).contains("flat_cents or per_guest_cents")
    }
  })
}

test "null isn't an amount" {
  with_server(() => {
    for (rest, field) in [
      (`null`, "price"),
      (`{"flat_cents":null}`, "price.flat_cents"),
      (`{"flat_cents":1,"per_guest_cents":null}`, "price.per_guest_cents"),
    ] {
      _ = refusal_of(priced_at(rest), field)
    }
  })
}

test "a second price can't take the place of one that has an amount" {
  with_server(() => {
    feast = add_account("Feast", "vendor").client
    for rest in [`{"flat_cents":1},"price":{}`, `{},"price":{"flat_cents":1}`] {
      expect feast.post("/packages", priced_at(rest)).status() == 400
    }
  })
}

test "a price or a fee may be 0, and the terms that are shown for it can be sent back" {
  with_server(() => {
    feast = add_account("Feast", "vendor").client
    for zero in [`{"flat_cents":0}`, `{"per_guest_cents":0}`] {
      added = feast.post(
        "/packages",
        priced_at(zero + `,"outside_fees":[{"need":"cake","fee":` + zero + "}]"),
      )
      expect added.status() == 201
      path = "/packages/{added.int_at("id")}"
      shown = feast.get(path)
      expect shown.json_at("terms.price") == `{"flat_cents":0,"per_guest_cents":0}`
      expect feast.put(path, shown.json_at("terms")).status() == 204
      expect feast.get(path).body == shown.body
    }
  })
}

test "two supplier rules for one need are refused" {
  with_server(() => {
    for name in ["Feast", "Tacos"] { _ = add_account(name, "vendor") }
    list = each("exclusive_suppliers", "required_suppliers")
    rules = each(feast_or_tacos, `[{"need":"catering"},{"need":"catering"}]`)
    expect refusal_of(terms("venue", 1, json.quote(list) + ":" + rules), "{list}.catering")
      == "{list}.catering: has more than one rule, so list all of its vendors in one rule"
  })
}

test "a need may be in both lists of suppliers, and have several outside fees" {
  with_server(() => {
    barn = add_account("The Barn", "vendor").client
    rules = `[{"need":"catering","vendor_ids":[2]},{"need":"bar"}]`
    fee = `{"need":"catering","fee":{"flat_cents":5}}`
    good = terms(
      "venue",
      1,
      `"exclusive_suppliers":`
        + rules
        + `,"required_suppliers":`
        + rules
        + `,"outside_fees":`
        + "[{fee},{fee}]",
    )
    added = barn.post("/packages", good)
    expect added.status() == 201
    expect barn.put("/packages/{added.int_at("id")}", good).status() == 204
  })
}

test "a stored package with no amount is still free" {
  with_server(() => {
    id = add_account("Feast", "vendor").store_unchecked(priced_at(`{}`))
    expect totals(search_for("catering", [id])) == [0]
  })
}

test "a vendor's quota refuses one more package, and frees up when one is withdrawn" {
  with_server(() => {
    barn = add_account("The Barn", "vendor")
    ids = List.filled_by(1000, _ => barn.offer("venue", 1))
    expect barn.client.post("/packages", terms("venue", 1)).text_at("code") == "over_quota"
    expect barn.client.delete("/packages/{ids[0]}").status() == 204
    expect barn.client.post("/packages", terms("venue", 1)).status() == 201
  })
}

// This runs many times, and loses a different reply from the database each time.
test "a retry doesn't enter a package twice, even if a reply is lost" {
  with_server(() => {
    barn = add_account("The Barn", "vendor").client.with_header("idempotency-key", "k")
    _ = simulate(only: [:lost_reply], () => barn.post("/packages", terms("venue", 1)))
    expect barn.post("/packages", terms("venue", 1)).status() == 201
    expect ids_in(barn.get("/packages")).size == 1
  })
}
