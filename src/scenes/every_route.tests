// These find the routes by themselves. None may give away a price or a wedding, or fail.
import json
import server/access_test { Customer }
import server/db { Schema }
import server/request_search
import server/scenarios { anonymous }
import server/test_db
import server/two_worlds
import /src/database
import /src/main { with_server }
import /src/planning/availability { Availability }
import /src/planning/offer { OutsideFee, Price, Suppliers, Terms }
import ./calls { add_account, planner, post_booking, set_shortlist, sign_in, terms, wedding }

with main

// ## Two worlds that differ in a secret

test "nothing that a vendor is sent depends on a competitor's prices" {
  set_time_limit(5m)
  two_worlds.run(with_server, worlds => {
    (barn, loft) = (add_account("Barn", "vendor"), add_account("Loft", "vendor"))
    ann = add_account("Ann", "couple")
    loft_hire = loft.offer("venue", 5000, `"required_suppliers":[{"need":"bar","vendor_ids":[2]}]`)
    cheap = terms("venue bar", 1000, `"outside_fees":[{"need":"cake","fee":{"flat_cents":10}}]`)
    dear = terms("venue bar", 9000, `"minimum_spend_cents":9500`)
    barn_hire = worlds
      .secretly_either(
        owner: barn.client,
        outsiders: [loft.client, anonymous()],
        () => barn.client.post("/packages", cheap),
        () => barn.client.post("/packages", dear),
      )
      .int_at("id")
    id = ann.plan("venue")
    expect set_shortlist(id, [loft_hire, barn_hire]) == "204"
    expect post_booking(id, barn_hire).status() == 201

    // The Loft probes with amounts between the two, in terms that name the Barn.
    probe = terms(
      "venue bar",
      4000,
      `"minimum_spend_cents":4500,"outside_fees":[{"need":"cake","vendor_ids":[2],"fee":{"flat_cents":5}}]`,
    )
    expect loft.client.post("/packages", probe).status() == 201
    expect loft.client.put("/packages/{loft_hire}", probe).status() == 204
    expect loft.client.put("/packages/{barn_hire}", probe).status() == 404
  })
}

// A wedding has no name, so the access test could miss its details in another's reply.
test "nothing that others are sent depends on a couple's date, guests or needs" {
  set_time_limit(5m)
  two_worlds.run(with_server, worlds => {
    (ann, bo) = (add_account("Ann", "couple"), add_account("Bo", "couple"))
    barn = add_account("Barn", "vendor")
    hire = barn.offer("venue", 5000)
    anns = worlds
      .secretly_either(
        owner: ann.client,
        outsiders: [bo.client, barn.client],
        () => ann.client.post("/weddings", wedding("venue")),
        () => ann.client.post("/weddings", wedding("venue cake", 80, "2028-02-29")),
      )
      .int_at("id")
    bos = bo.plan("venue")
    for id in [anns, bos] { expect set_shortlist(id, [hire]) == "204" }

    // Bo probes with the same day as one of Ann's two.
    expect bo.client.put("/weddings/{bos}", wedding("venue")).status() == 204
    for other in [bo, barn] { _ = other.client.put("/weddings/{anns}", wedding("venue")) }
  })
}

test "nothing that a vendor or another couple is sent depends on what's booked" {
  set_time_limit(5m)
  two_worlds.run(with_server, worlds => {
    (ann, bo) = (add_account("Ann", "couple"), add_account("Bo", "couple"))
    barn = add_account("Barn", "vendor")
    (hire, bar) =
      (barn.offer("venue", 5000, `"availability":{"max_guests":120}`), barn.offer("bar", 900))
    (anns, bos) = (ann.plan("venue"), bo.plan("venue"))
    for id in [anns, bos] { expect set_shortlist(id, [hire, bar]) == "204" }
    _ = worlds.secretly_either(
      owner: planner(),
      outsiders: [bo.client, barn.client],
      () => post_booking(anns, hire),
      () => post_booking(anns, bar),
    )

    expect bo.client.put("/weddings/{bos}", wedding("venue", 80, "2028-02-29")).status() == 204
    for other in [bo, barn] {
      _ = other.client.put("/weddings/{anns}", wedding("venue", 121))
    }

    expect barn.client.put("/packages/{hire}", terms("venue", 6000)).status() == 204
    expect barn.client.delete("/packages/{hire}").status() == 204
  })
}

// ## Two customers

// The access test knows whose a row is by its id alone, so no two tables may have the same ids. It
// takes an id for a customer's if their set-up made it, and a package's rules may name any vendor.
// So the vendors, whose ids are 2 to 6, are there before either customer.
fn with_vendors(scene: fn()) {
  test_db.run(
    main.main,
    database.Migrations.steps,
    inserts: [
      "alter sequence package_id_seq restart with 10000",
      "alter sequence wedding_id_seq restart with 20000",
      "insert into account (name, role) select 'Vendor', 'vendor' from generate_series(2, 6)",
    ],
    scene,
  )
}

// Both customers' packages name this one.
const approved_vendor = 6

const every_limit: Str = """
  \{"min_guests":10,"max_guests":200,"first_date":"2027-01-01","last_date":"2027-12-31",
  "weekdays":["saturday","sunday"],"closed_on":["2027-12-25","2027-12-26"]}
  """

// Its amounts go up from `cents`. The access test only looks for those that have 8 digits or more.
fn full_terms(name: Str, cents: Int) -> Text {
  fee = Price { flat_cents: cents + 2, per_guest_cents: cents + 3 }
  json.encode(Terms {
    name,
    includes: Set.of(["venue", "bar"]),
    price: Price { flat_cents: cents, per_guest_cents: cents + 1 },
    availability: json.try_decode<Availability>(every_limit) else panic("those are valid limits"),
    minimum_spend_cents: cents + 4,
    extra_needs: ["bar", "venue"],
    required_suppliers: [Suppliers { need: "bar", vendor_ids: [approved_vendor] }],
    exclusive_suppliers: [Suppliers { need: "music", vendor_ids: [approved_vendor] }],
    outside_fees: [OutsideFee { need: "cake", vendor_ids: [approved_vendor], fee }],
  })
}

// A couple, and a vendor who's on their shortlist beside a competitor that they've booked.
fn set_up_customer(name: Str) -> Customer {
  couple = add_account("{name} couple", "couple")
  number = access_test.names.find(name) else panic("that's one of the test's names")
  (vendor, rival) = (sign_in("Vendor", 2 + number), sign_in("Rival", 4 + number))
  hire = full_terms("{name} hall", 11_111_110 + number * 1000)
  rival_hire = full_terms("{name} barn", 77_777_770 + number * 1000)
  var ids = List.filled_by(2, _ => vendor.client.post("/packages", hire).int_at("id"))
  ids.push(rival.client.post("/packages", rival_hire).int_at("id"))
  expect vendor.client.put("/packages/{ids[0]}", hire).status() == 204
  for _ in 0..2 {
    id = couple.plan("venue")
    expect couple.client.put("/weddings/{id}", wedding("venue", 80)).status() == 204
    expect set_shortlist(id, ids) == "204"
    expect post_booking(id, ids[0]).status() == 201
    expect planner().delete("/weddings/{id}/bookings/{ids[0]}").status() == 204
    expect post_booking(id, ids[2]).status() == 201
  }

  // These have no bookings, so they can be deleted. One is left for the test to try.
  unbooked = List.filled_by(2, _ => couple.plan("venue"))
  expect couple.client.delete("/weddings/{unbooked[0]}").status() == 204

  for (client, path) in [(couple.client, "/weddings"), (vendor.client, "/packages")] {
    _ = client.get("{path}?after={client.get("{path}?limit=1").text_at("next")}")
  }

  Customer {
    people: [couple.client, vendor.client],
    staff: [planner()],
    staff_only: [
      "/accounts/*",
      "POST /needs",
      "PUT /weddings/:id/shortlist",
      "POST /weddings/:id/bookings",
      "DELETE /weddings/:id/bookings/:package_id",
    ],
    refused: [(vendor.client, "/weddings/*")],
    never_sees: [
      (
        [vendor.client],
        """
          select amount::text from package, jsonb_path_query(terms, 'strict $.**') amount
          where vendor_id = {rival.id} and jsonb_typeof(amount) = 'number'
          """,
      ),
    ],
    never_changes: [
      ([vendor.client, couple.client], "select * from package where vendor_id = {rival.id}"),
      ([vendor.client, couple.client], "select * from booking"),
    ],
  }
}

// This finds each route by itself, including any that's added later.
test "each route keeps one couple and their vendor apart from another" {
  set_time_limit(5m)
  access_test.run(
    with_vendors,
    set_up_customer,
    [:shared("GET /needs"), :shared("/vendors")],
    read_rows: test_db.rows,
  )
}

test "no request makes the server fail" (seed: request_search.Seed) {
  set_time_limit(5m)
  request_search.run(with_vendors, seed, set_up_customer)
}
