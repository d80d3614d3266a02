// These tests run the real server beside an empty database, on a simulated network and clock.
import json
import random { Rng }
import server/access_test { Customer }
import server/db { Schema }
import server/request_search
import server/scenarios { Reply, TestClient, anonymous }
import server/test_db
import server/two_worlds
import ./planning/availability { Availability }
import ./planning/markets
import ./planning/model
import ./planning/offer { OutsideFee, Package, Price, Suppliers, Terms }
import ./planning/samples
import ./planning/wedding as planned_wedding { Wedding }
import ./scenes/calls {
  Account, add_account, outcome, planner, post_booking, set_shortlist, sign_in, still_to_book,
  terms, totals, wedding,
}

with main

// ## Against the model

const random_market = markets.Market { first_id: 2 }

// The proofs begin once the rows are loaded. This takes every kind of term through the database.
test "random terms that are entered and shortlisted give the model's totals" {
  set_time_limit(120s)
  with_server(() => {
    vendors = List.filled_by(random_market.vendors, at => add_account("Vendor {at}", "vendor"))
    ann = add_account("Ann", "couple").client
    var rng = random.new(1), with_a_choice = 0
    for _ in 0..30 {
      (wanted, shortlist) = (random_market.wedding(edit rng), random_market.shortlist(edit rng, 10))
      stored = shortlist.map(package => {
        vendor = vendors[package.vendor_id - random_market.first_id]
        Package { ..package, id: vendor.enter(package.terms) }
      })

      id = ann.post("/weddings", json.encode(wanted)).int_at("id")
      expect set_shortlist(id, stored.map(package => package.id)) == "204"
      found = ann.get("/weddings/{id}/combinations?limit=50")
      answers = model.every_answer(wanted, shortlist)
      expect totals(found) == answers.first_items(50).map(answer => answer.total_cents)
      expect found.int_at("left_out.size")
        == shortlist.count(package => not model.misfits(wanted, package).is_empty())
      expect found.json_at("clashes") == json.encode(model.clashes_shown(wanted, stored))
      if answers.size > 1 { with_a_choice += 1 }
    }

    expect with_a_choice > 10
  })
}

// ## Bookings and trials

// What the server should know of wedding 1. Each method sends a random request, and keeps this up
// to date.
data Engagement {
  couple: TestClient,
  vendors: List<Account>,
  wedding: Wedding,
  shortlist: List<Package> = [],
  booked: List<Package> = [],
}

fn Engagement.begin(edit rng: Rng) -> Engagement {
  vendors = List.filled_by(random_market.vendors, at => add_account("Vendor {at}", "vendor"))
  couple = add_account("Ann", "couple").client
  var engagement = Engagement { couple, vendors, wedding: random_market.wedding(edit rng) }
  expect couple.post("/weddings", json.encode(engagement.wedding)).int_at("id") == 1
  engagement.revise_shortlist(edit rng)
  engagement
}

fn Engagement.vendor_of(self, package: Package) -> Account {
  @vendors[package.vendor_id - random_market.first_id]
}

// Takes a package off the shortlist, perhaps by withdrawing it, and fills that up with new ones.
fn Engagement.revise_shortlist(edit self, edit rng: Rng) {
  if not @shortlist.is_empty() {
    gone = @shortlist.remove(rng.below(@shortlist.size))
    if rng.below(2) == 0 {
      expect @vendor_of(gone).client.delete("/packages/{gone.id}").status() == 204
    }
  }

  for package in random_market.shortlist(edit rng, 8 - @shortlist.size) {
    @shortlist.push(Package { ..package, id: @vendor_of(package).enter(package.terms) })
  }

  expect set_shortlist(1, @shortlist.map(package => package.id)) == "204"
}

fn Engagement.change_terms(edit self, edit rng: Rng) {
  @set_terms(rng.below(@shortlist.size), random_market.terms(edit rng))
}

// Few of the random terms limit their guests.
fn Engagement.limit_guests(edit self, edit rng: Rng) {
  availability = Availability { min_guests: 1 + rng.below(3), max_guests: 3 + rng.below(3) }
  @set_terms(rng.below(@shortlist.size), Terms { ..random_market.terms(edit rng), availability })
}

fn Engagement.set_terms(edit self, at: Int, new: Terms) {
  reply = @vendor_of(@shortlist[at]).client.put("/packages/{@shortlist[at].id}", json.encode(new))
  expect reply.status() == if model.repeats_a_rule(new) { 400 } else { 204 }
  if reply.status() == 204 { @shortlist[at].terms = Frozen.of(new) }
}

fn Engagement.change_wedding(edit self, edit rng: Rng) -> Text {
  var new = random_market.wedding(edit rng)
  if rng.below(3) > 0 { new.date = @wedding.date }
  is_refused =
    not @booked.is_empty() and (new.date != @wedding.date or model.has_conflict(new, @booked))
  answer = outcome(@couple.put("/weddings/1", json.encode(new)))
  expect answer == if is_refused { "booked" } else { "204" }
  if not is_refused { @wedding = new }
  answer
}

fn Engagement.book(edit self, edit rng: Rng) -> Text {
  known = @shortlist + @booked
  id = known[rng.below(known.size)].id - rng.below(2)
  answer = outcome(post_booking(1, id))
  expect answer == (model.refusal(@wedding, @booked, @shortlist, id) else "201")
  if answer == "201" {
    @booked += @shortlist
      .filter(package => package.id == id)
      .map(package => samples.booked(package))
    @booked.sort_by(package => package.id)
  }

  answer
}

fn Engagement.cancel(edit self, edit rng: Rng) {
  if @booked.is_empty() { return }
  gone = @booked.remove(rng.below(@booked.size))
  expect planner().delete("/weddings/1/bookings/{gone.id}").status() == 204
}

// Returns whether there was a combination.
fn Engagement.check_replies(self) -> Bool {
  standing = @couple.get("/weddings/1/bookings")
  expect standing.int_at("committed_cents") == model.total(@booked, @wedding.guests)
  expect standing.json_at("still_needed") == json.encode(model.still_needed(@wedding, @booked))
  expect standing.int_at("packages.size") == @booked.size
  for at, package in @booked {
    expect standing.json_at("packages.{at}.terms") == json.encode(package.terms)
  }

  found = @couple.get("/weddings/1/combinations")
  @check_results(found, @wedding)
  not totals(found).is_empty()
}

fn Engagement.check_results(self, found: Reply, planned: Wedding) {
  ids = @booked.map(package => package.id)
  committed = model.total(@booked, planned.guests)
  unbooked = @shortlist.filter(package => not ids.has(package.id))
  together = (@booked + unbooked).sorted_by(package => package.id)
  cheapest = model.every_answer(planned, together).first_items(5).map(answer => answer.total_cents)
  expect found.int_at("guests") == planned.guests
  expect totals(found) == cheapest
  expect still_to_book(found) == cheapest.map(total => total - committed)
  expect found.json_at("clashes") == json.encode(model.clashes_shown(planned, together))
  expect found.int_at("left_out.size")
    == unbooked.count(package => not model.misfits(planned, package).is_empty())
}

// Tries a count, and then compares that with really changing to it and back.
fn Engagement.try_guests(self, edit rng: Rng) -> Reply {
  tried = Wedding { ..@wedding, guests: 1 + rng.below(5) }
  before = @couple.get("/weddings/1").body
  trial = @couple.get("/weddings/1/combinations?guests={tried.guests}")
  expect @couple.get("/weddings/1").body == before

  change = @couple.put("/weddings/1", json.encode(tried))
  if model.has_conflict(tried, @booked) {
    expect outcome(trial) == "booked" and change.body == trial.body
  } else {
    @check_results(trial, tried)
    expect change.status() == 204 and @couple.get("/weddings/1/combinations").body == trial.body
    expect @couple.put("/weddings/1", json.encode(@wedding)).status() == 204
  }

  trial
}

test "as everyone changes their minds, the bookings and the results stay the model's" {
  set_time_limit(120s)
  with_server(() => {
    var rng = random.new(1), answers = List<Text>(), built_around = 0
    var engagement = Engagement.begin(edit rng)
    for _ in 0..600 {
      match rng.below(9) {
        0 => engagement.revise_shortlist(edit rng)
        1 => engagement.cancel(edit rng)
        2 | 3 => engagement.change_terms(edit rng)
        4 | 5 => answers.push(engagement.change_wedding(edit rng))
        else => answers.push(engagement.book(edit rng))
      }

      if engagement.check_replies() and not engagement.booked.is_empty() { built_around += 1 }
    }

    expect built_around > 100
    for answer in "201 already_booked not_on_shortlist unavailable clash 204 booked".words() {
      expect answers.count(each => each == answer) > 5
    }
  })
}

test "a random trial gets the model's results, and the same reply as the real change" {
  set_time_limit(120s)
  with_server(() => {
    var rng = random.new(1), refused = 0, built_around = 0, with_left_out = 0
    var engagement = Engagement.begin(edit rng)
    for _ in 0..200 {
      match rng.below(8) {
        0 => engagement.revise_shortlist(edit rng)
        1 => engagement.cancel(edit rng)
        2 => _ = engagement.change_wedding(edit rng)
        3 | 4 => engagement.limit_guests(edit rng)
        else => _ = engagement.book(edit rng)
      }

      trial = engagement.try_guests(edit rng)
      if trial.status() == 409 {
        refused += 1
        continue
      }

      if trial.contains(`"booked":true`) { built_around += 1 }
      if trial.contains("too_few_guests") or trial.contains("too_many_guests") {
        with_left_out += 1
      }
    }

    expect refused > 20 and built_around > 20 and with_left_out > 20
  })
}

// ## Keeping prices and weddings private

test "nothing that a vendor is sent depends on a competitor's prices" {
  set_time_limit(5m)
  two_worlds.run(with_server, worlds => {
    (barn, loft) = (add_account("Barn", "vendor"), add_account("Loft", "vendor"))
    ann = add_account("Ann", "couple")
    loft_hire = loft.offer("venue", 5000, `"required_suppliers":[{"need":"bar","vendor_ids":[2]}]`)
    cheap = terms("venue bar", 1000, `"outside_fees":[{"need":"cake","fee":{"flat_cents":10}}]`)
    dear = terms("venue bar", 9000, `"minimum_spend_cents":9500`)
    barn_hire = worlds
      .secretly_either(
        owner: barn.client,
        outsiders: [loft.client, anonymous()],
        () => barn.client.post("/packages", cheap),
        () => barn.client.post("/packages", dear),
      )
      .int_at("id")
    id = ann.plan("venue")
    expect set_shortlist(id, [loft_hire, barn_hire]) == "204"
    expect post_booking(id, barn_hire).status() == 201

    // The Loft probes with amounts between the two, in terms that name the Barn.
    probe = terms(
      "venue bar",
      4000,
      `"minimum_spend_cents":4500,"outside_fees":[{"need":"cake","vendor_ids":[2],"fee":{"flat_cents":5}}]`,
    )
    expect loft.client.post("/packages", probe).status() == 201
    expect loft.client.put("/packages/{loft_hire}", probe).status() == 204
    expect loft.client.put("/packages/{barn_hire}", probe).status() == 404
  })
}

// A wedding has no name, so the access test could miss its details in another's reply.
test "nothing that others are sent depends on a couple's date, guests or needs" {
  set_time_limit(5m)
  two_worlds.run(with_server, worlds => {
    (ann, bo) = (add_account("Ann", "couple"), add_account("Bo", "couple"))
    barn = add_account("Barn", "vendor")
    hire = barn.offer("venue", 5000)
    anns = worlds
      .secretly_either(
        owner: ann.client,
        outsiders: [bo.client, barn.client],
        () => ann.client.post("/weddings", wedding("venue")),
        () => ann.client.post("/weddings", wedding("venue cake", 80, "2028-02-29")),
      )
      .int_at("id")
    bos = bo.plan("venue")
    for id in [anns, bos] { expect set_shortlist(id, [hire]) == "204" }

    // Bo probes with the same day as one of Ann's two.
    expect bo.client.put("/weddings/{bos}", wedding("venue")).status() == 204
    for other in [bo, barn] { _ = other.client.put("/weddings/{anns}", wedding("venue")) }
  })
}

test "nothing that a vendor or another couple is sent depends on what's booked" {
  set_time_limit(5m)
  two_worlds.run(with_server, worlds => {
    (ann, bo) = (add_account("Ann", "couple"), add_account("Bo", "couple"))
    barn = add_account("Barn", "vendor")
    (hire, bar) =
      (barn.offer("venue", 5000, `"availability":{"max_guests":120}`), barn.offer("bar", 900))
    (anns, bos) = (ann.plan("venue"), bo.plan("venue"))
    for id in [anns, bos] { expect set_shortlist(id, [hire, bar]) == "204" }
    _ = worlds.secretly_either(
      owner: planner(),
      outsiders: [bo.client, barn.client],
      () => post_booking(anns, hire),
      () => post_booking(anns, bar),
    )

    expect bo.client.put("/weddings/{bos}", wedding("venue", 80, "2028-02-29")).status() == 204
    for other in [bo, barn] {
      _ = other.client.put("/weddings/{anns}", wedding("venue", 121))
    }

    expect barn.client.put("/packages/{hire}", terms("venue", 6000)).status() == 204
    expect barn.client.delete("/packages/{hire}").status() == 204
  })
}

// The access test knows whose a row is by its id alone, so no two tables may have the same ids. It
// takes an id for a customer's if their set-up made it, and a package's rules may name any vendor.
// So the vendors, whose ids are 2 to 6, are there before either customer.
fn with_vendors(scene: fn()) {
  test_db.run(
    main,
    database.Migrations.steps,
    inserts: [
      "alter sequence package_id_seq restart with 10000",
      "alter sequence wedding_id_seq restart with 20000",
      "insert into account (name, role) select 'Vendor', 'vendor' from generate_series(2, 6)",
    ],
    scene,
  )
}

// Both customers' packages name this one.
const approved_vendor = 6

const every_limit: Str = """
  \{"min_guests":10,"max_guests":200,"first_date":"2027-01-01","last_date":"2027-12-31",
  "weekdays":["saturday","sunday"],"closed_on":["2027-12-25","2027-12-26"]}
  """

// Its amounts go up from `cents`. The access test only looks for those that have 8 digits or more.
fn full_terms(name: Str, cents: Int) -> Text {
  fee = Price { flat_cents: cents + 2, per_guest_cents: cents + 3 }
  json.encode(Terms {
    name,
    includes: Set.of(["venue", "bar"]),
    price: Price { flat_cents: cents, per_guest_cents: cents + 1 },
    availability: json.try_decode<Availability>(every_limit) else panic("those are valid limits"),
    minimum_spend_cents: cents + 4,
    extra_needs: ["bar", "venue"],
    required_suppliers: [Suppliers { need: "bar", vendor_ids: [approved_vendor] }],
    exclusive_suppliers: [Suppliers { need: "music", vendor_ids: [approved_vendor] }],
    outside_fees: [OutsideFee { need: "cake", vendor_ids: [approved_vendor], fee }],
  })
}

// A couple, and a vendor who's on their shortlist beside a competitor that they've booked.
fn set_up_customer(name: Str) -> Customer {
  couple = add_account("{name} couple", "couple")
  number = access_test.names.find(name) else panic("that's one of the test's names")
  (vendor, rival) = (sign_in("Vendor", 2 + number), sign_in("Rival", 4 + number))
  hire = full_terms("{name} hall", 11_111_110 + number * 1000)
  rival_hire = full_terms("{name} barn", 77_777_770 + number * 1000)
  var ids = List.filled_by(2, _ => vendor.client.post("/packages", hire).int_at("id"))
  ids.push(rival.client.post("/packages", rival_hire).int_at("id"))
  expect vendor.client.put("/packages/{ids[0]}", hire).status() == 204
  for _ in 0..2 {
    id = couple.plan("venue")
    expect couple.client.put("/weddings/{id}", wedding("venue", 80)).status() == 204
    expect set_shortlist(id, ids) == "204"
    expect post_booking(id, ids[0]).status() == 201
    expect planner().delete("/weddings/{id}/bookings/{ids[0]}").status() == 204
    expect post_booking(id, ids[2]).status() == 201
  }

  // These have no bookings, so they can be deleted. One is left for the test to try.
  unbooked = List.filled_by(2, _ => couple.plan("venue"))
  expect couple.client.delete("/weddings/{unbooked[0]}").status() == 204

  for (client, path) in [(couple.client, "/weddings"), (vendor.client, "/packages")] {
    _ = client.get("{path}?after={client.get("{path}?limit=1").text_at("next")}")
  }

  Customer {
    people: [couple.client, vendor.client],
    staff: [planner()],
    staff_only: [
      "/accounts/*",
      "POST /needs",
      "PUT /weddings/:id/shortlist",
      "POST /weddings/:id/bookings",
      "DELETE /weddings/:id/bookings/:package_id",
    ],
    refused: [(vendor.client, "/weddings/*")],
    never_sees: [
      (
        [vendor.client],
        """
          select amount::text from package, jsonb_path_query(terms, 'strict $.**') amount
          where vendor_id = {rival.id} and jsonb_typeof(amount) = 'number'
          """,
      ),
    ],
    never_changes: [
      ([vendor.client, couple.client], "select * from package where vendor_id = {rival.id}"),
      ([vendor.client, couple.client], "select * from booking"),
    ],
  }
}

// This finds each route by itself, including any that's added later.
test "each route keeps one couple and their vendor apart from another" {
  set_time_limit(5m)
  access_test.run(
    with_vendors,
    set_up_customer,
    [:shared("GET /needs"), :shared("/vendors")],
    read_rows: test_db.rows,
  )
}

test "no request makes the server fail" (seed: request_search.Seed) {
  set_time_limit(5m)
  request_search.run(with_vendors, seed, set_up_customer)
}
