// These tests run the real server beside an empty database, on a simulated network and clock.
import error
import json
import random { Rng }
import tasks
import server/access_test { Customer }
import server/db { Schema }
import server/request_search
import server/scenarios { Reply, TestClient, anonymous, kill, start }
import server/test_db
import server/two_worlds
import ./planning/availability { Availability }
import ./planning/markets
import ./planning/model
import ./planning/offer { OutsideFee, Package, Price, Suppliers, Terms }
import ./planning/samples
import ./planning/wedding as planned_wedding { Wedding }
import ./scenes/calls {
  Account, add_account, feast_or_tacos, ids_in, ints_in, items_in, outcome, planner, post_booking,
  priced_at, search_for, set_shortlist, sign_in, still_to_book, terms, totals, wedding,
}
import ./scenes/town { Offered, Town, Vendor, anns_wedding, book, cancel, offered_in }

with main

// ## Combinations

test "the venue that looks dearer is cheaper, once everything is counted" {
  with_server(() => {
    town = Town.set_up()
    meadow = Terms { ..Offered.meadow.terms(), price: Price { flat_cents: 400_000 } }
    town.revise(:meadow, json.encode(meadow))
    town.revise(:truck, json.encode(Terms {
      ..Offered.truck.terms(),
      minimum_spend_cents: 550_000,
    }))

    found = town.search()
    expect totals(found) == [1_150_000, 1_200_000, 1_250_000]
    expect found.text_at("combinations.0.packages.0.vendor_name") == "The Barn"
    expect found.text_at("combinations.0.packages.1.name") == "Dinner"
    expect found.json_at("combinations.1.extra_needs")
      == `[{"need":"generator","created_by":2,"covered_by":[6]}]`
    expect items_in(found, "combinations.1.charges") == [
      `{"kind":"flat_price","vendor_id":5,"package_id":2,"cents":400000}`,
      `{"kind":"per_guest_price","vendor_id":3,"package_id":4,"cents":280000}`,
      `{"kind":"flat_price","vendor_id":6,"package_id":5,"cents":90000}`,
      `{"kind":"flat_price","vendor_id":6,"package_id":6,"cents":70000}`,
      `{"kind":"minimum_spend_top_up","vendor_id":3,"package_id":4,"cents":270000}`,
      `{"kind":"minimum_spend_top_up","vendor_id":6,"package_id":5,"cents":40000}`,
      `{"kind":"outside_fee","vendor_id":5,"package_id":2,"cents":50000,"outside_vendor_id":3,"need":"catering"}`,
    ]

    expect totals(town.search("?limit=1")) == [1_150_000]
    for bad in ["0", "51"] { expect town.search("?limit={bad}").status() == 400 }
  })
}

test "an add-on stays at its own venue" {
  with_server(() => {
    vendor = add_account("The Barn", "vendor")
    barn = vendor.offer("venue", 500_000)
    bar = vendor.offer("bar", 100_000, `"required_suppliers":[{"need":"venue"}]`)
    meadow = add_account("The Meadow", "vendor").offer("venue", 300_000)
    van = add_account("The Van", "vendor").offer("bar", 350_000)

    found = search_for("venue bar", [barn, bar, meadow, van])
    expect totals(found) == [600_000, 650_000, 850_000]
    for at, ids in [[barn, bar], [meadow, van], [barn, van]] {
      expect ids_in(found, "combinations.{at}.packages") == ids
    }
  })
}

test "a caterer that the venue insists on brings its fee, and doesn't count toward its minimum" {
  with_server(() => {
    feast = add_account("Feast", "vendor")
    dinner = feast.client.post("/packages", priced_at(`{"per_guest_cents":6500}`)).int_at("id")
    hall = add_account("The Hall", "vendor").enter(Terms {
      name: "Hall",
      includes: Set.of(["venue"]),
      price: Price { flat_cents: 300_000 },
      minimum_spend_cents: 500_000,
      required_suppliers: [Suppliers { need: "catering", vendor_ids: [feast.id] }],
      outside_fees: [OutsideFee { need: "catering", fee: Price { flat_cents: 50_000 } }],
    })

    found = search_for("venue catering", [hall, dinner])
    expect totals(found) == [1_200_000]
    expect items_in(found, "combinations.0.charges") == [
      `{"kind":"per_guest_price","vendor_id":2,"package_id":1,"cents":650000}`,
      `{"kind":"flat_price","vendor_id":3,"package_id":2,"cents":300000}`,
      `{"kind":"minimum_spend_top_up","vendor_id":3,"package_id":2,"cents":200000}`,
      `{"kind":"outside_fee","vendor_id":3,"package_id":2,"cents":50000,"outside_vendor_id":2,"need":"catering"}`,
    ]
  })
}

test "a package that's left out has one reason: its guests, season, weekdays or closed dates" {
  with_server(() => {
    limits = [
      (`"max_guests":99`, "too_many_guests"),
      (`"first_date":"2027-07-01"`, "out_of_season"),
      (`"weekdays":["sunday"]`, "wrong_weekday"),
      (`"closed_on":["2027-06-12"]`, "closed_that_day"),
    ]
    hall = add_account("The Hall", "vendor")
    id = hall.offer("venue", 500_000)
    for dropped, (_, reason) in limits {
      availability =
        `"availability":{` + limits[dropped..].map(((limit, _)) => limit).join(",") + "}"
      expect hall.client.put("/packages/{id}", terms("venue", 500_000, availability)).status()
        == 204
      found = search_for("venue", [id])
      expect totals(found).is_empty() and ints_in(found, "left_out", "package_id") == [id]
      expect found.text_at("left_out.0.reason") == reason
    }

    expect hall.client.put("/packages/{id}", terms("venue", 500_000)).status() == 204
    unlimited = search_for("venue", [id])
    expect totals(unlimited) == [500_000] and unlimited.json_at("left_out") == "[]"
  })
}

test "results follow a change to the wedding or to a package" {
  with_server(() => {
    town = Town.set_up()
    expect town.ann.client.put(town.path, wedding("venue tables catering", 121)).status() == 204
    expect totals(town.search()) == [799_300, 1_186_500]
    expect town.search().int_at("guests") == 121
    expect town.search().json_at("left_out") == `[{"package_id":1,"reason":"too_many_guests"}]`

    town.revise(:barn, terms("venue tables catering", 7))
    expect totals(town.search())[0] == 7
  })
}

test "when nothing is complete, the gaps say why" {
  with_server(() => {
    town = Town.set_up()
    expect town.ann.client.put(town.path, wedding("venue cake")).status() == 204
    town.shortlist([:meadow, :dinner])
    expect town.search().body
      == `{"guests":100,"combinations":[],"left_out":[],"gaps":[{"need":"cake"},{"need":"generator","created_by":2}],"clashes":[]}`
  })
}

// The proofs begin once the rows are loaded. This takes every kind of term through the database.
test "random terms that are entered and shortlisted give the model's totals" {
  set_time_limit(120s)
  with_server(() => {
    market = markets.Market { first_id: 2 }
    vendors = List.filled_by(market.vendors, at => add_account("Vendor {at}", "vendor"))
    ann = add_account("Ann", "couple").client
    var rng = random.new(1), with_a_choice = 0
    for _ in 0..30 {
      (wanted, shortlist) = (market.wedding(edit rng), market.shortlist(edit rng, 10))
      stored = shortlist.map(package => {
        vendor = vendors[package.vendor_id - market.first_id]
        Package { ..package, id: vendor.enter(package.terms) }
      })

      id = ann.post("/weddings", json.encode(wanted)).int_at("id")
      expect set_shortlist(id, stored.map(package => package.id)) == "204"
      found = ann.get("/weddings/{id}/combinations?limit=50")
      answers = model.every_answer(wanted, shortlist)
      expect totals(found) == answers.first_items(50).map(answer => answer.total_cents)
      expect found.int_at("left_out.size")
        == shortlist.count(package => not model.misfits(wanted, package).is_empty())
      expect found.json_at("clashes") == json.encode(model.clashes_shown(wanted, stored))
      if answers.size > 1 { with_a_choice += 1 }
    }

    expect with_a_choice > 10
  })
}

test "only the couple and the planners see a wedding's combinations" {
  with_server(() => {
    town = Town.set_up()
    path = "{town.path}/combinations"
    expect planner().get(path).body == town.search().body
    expect town.vendor(:meadow).get(path).status() == 403
    expect add_account("Bo", "couple").client.get(path).status() == 404
    expect anonymous().get(path).status() == 401
  })
}

test "a search sees a package's old terms or its new ones, and the results outlast a restart" {
  with_server(() => {
    town = Town.set_up()
    replies = tasks.map_index(3, at => {
      if at != 1 { return town.search("?limit=1") }
      town.vendor(:barn).put(Offered.barn.path(), terms("venue tables", 100_000))
    })

    expect replies[1].status() == 204
    for at in [0, 2] { expect totals(replies[at]) is [730_000] | [380_000] }

    kill()
    start([])
    expect totals(town.search("?limit=1")) == [380_000]
  })
}

// ## Clashes

// Ann's results, once she needs just these and has just these on her shortlist.
fn Town.search_among(self, needs: Str, listed: [Offered]) -> Reply {
  expect @ann.client.put(@path, wedding(needs)).status() == 204
  @shortlist(listed)
  @search()
}

const barn_bars_truck: Str =
  `{"reason":"exclusive_supplier","package_id":1,"need":"catering","barred_package_ids":[4]}`

test "if the only venue bars the only caterer, the couple is told" {
  with_server(() => {
    expect Town.set_up().search_among("venue catering", [:barn, :truck]).body
      == `{"guests":100,"combinations":[],"left_out":[],"gaps":[],"clashes":[`
        + barn_bars_truck
        + "]}"
  })
}

test "no clash is listed while there's a combination" {
  with_server(() => {
    town = Town.set_up()
    found = town.search_among("venue catering", [:barn, :dinner, :truck])
    expect totals(found) == [1_150_000] and found.json_at("clashes") == "[]"
    expect offered_in(found, "combinations.0.packages") == [:barn, :dinner]

    town.revise(:dinner, terms("catering", 650_000, `"availability":{"max_guests":99}`))
    later = planner().get("{town.path}/combinations")
    expect later.json_at("left_out") == `[{"package_id":3,"reason":"too_many_guests"}]`
    expect totals(later).is_empty() and later.json_at("clashes") == "[{barn_bars_truck}]"
  })
}

test "no clash is listed if one of the couple's needs has no supplier" {
  with_server(() => {
    expect Town.set_up().search_among("venue catering cake", [:barn, :truck]).body
      == `{"guests":100,"combinations":[],"left_out":[],"gaps":[{"need":"cake"}],"clashes":[]}`
  })
}

test "two venues clash, and a rule that bars nobody isn't listed" {
  with_server(() => {
    town = Town.set_up()
    town.revise(:meadow, terms("venue chairs", 300_000))
    expect town.search_among("venue tables chairs", [:barn, :meadow]).body
      == `{"guests":100,"combinations":[],"left_out":[],"gaps":[],"clashes":[{"reason":"one_venue","package_ids":[1,2]}]}`
  })
}

test "a gap that a package creates doesn't hide the clashes" {
  with_server(() => {
    found = Town.set_up().search_among("venue catering", [:barn, :meadow, :truck])
    expect totals(found).is_empty()
    expect found.json_at("gaps") == `[{"need":"generator","created_by":2}]`
    expect items_in(found, "clashes")
      == [barn_bars_truck, `{"reason":"one_venue","package_ids":[1,2]}`]
  })
}

test "a stored venue with two exclusive rules for a need still loads, and bars both vendors" {
  with_server(() => {
    _ = Town.set_up()
    loft = add_account("Loft", "vendor")
    stored = terms("venue", 1, `"exclusive_suppliers":` + feast_or_tacos)
    id = loft.store_unchecked(stored)
    expect loft.client.get("/packages/{id}").json_at("terms") == stored

    found = search_for("venue catering", [id, Offered.dinner.id, Offered.truck.id])
    expect totals(found).is_empty()
    expect found.json_at("clashes")
      == `[{"reason":"exclusive_supplier","package_id":7,"need":"catering","barred_package_ids":[3,4]}]`
  })
}

// ## Bookings

test "a planner books packages that don't clash, and cancels them" {
  with_server(() => {
    town = Town.set_up()
    expect book(:power) == "201" and book(:barn) == "201"
    expect book(:truck) == "clash" and book(:meadow) == "clash" and book(:barn) == "already_booked"
    expect outcome(post_booking(anns_wedding, 99)) == "not_on_shortlist"
    expect book(:dinner, wedding_id: 99) == "404" and cancel(:barn, wedding_id: 99) == "404"
    expect town.booked() == [:barn, :power]

    expect cancel(:barn) == "204" and town.booked() == [:power]
    expect cancel(:barn) == "404"
    expect book(:meadow) == "201"
  })
}

// The Barn has raised its price, dropped its exclusive rule and closed the date.
fn later_barn() -> Text {
  terms("venue tables", 600_000, `"availability":{"max_guests":120,"closed_on":["2027-06-12"]}`)
}

test "a booking keeps its terms, while the shortlist follows the vendor's" {
  with_server(() => {
    town = Town.set_up()
    shortlist = "{town.path}/shortlist"
    signed = planner().get(shortlist).json_at("packages.0")
    expect book(:barn) == "201"

    town.revise(:barn, later_barn())
    expect planner().get(shortlist).int_at("packages.0.terms.price.flat_cents") == 600_000
    expect town.bookings().json_at("packages") == "[{signed}]"
    expect book(:truck) == "clash"

    town.withdraw(:barn)
    expect town.bookings().json_at("packages") == "[{signed}]"
    expect book(:barn) == "already_booked"
    expect cancel(:barn) == "204" and book(:barn) == "not_on_shortlist"
  })
}

test "a booking is for one wedding, and doesn't keep another from being deleted" {
  with_server(() => {
    town = Town.set_up()
    other = town.ann.plan("venue")
    expect book(:barn) == "201" and book(:barn, other) == "not_on_shortlist"
    expect set_shortlist(other, [Offered.barn.id, Offered.meadow.id]) == "204"
    expect book(:barn, other) == "201" and cancel(:barn, other) == "204"
    expect book(:meadow, other) == "201" and town.booked() == [:barn]

    expect cancel(:barn) == "204" and town.delete() == "204"
    expect test_db.rows("select package_id from booking").size == 1
    expect offered_in(planner().get("/weddings/{other}/bookings"), "packages") == [:meadow]
  })
}

test "only a planner books or cancels, and only they and the couple see the bookings" {
  with_server(() => {
    town = Town.set_up()
    expect book(:barn) == "201"
    for other in [town.ann.client, town.vendor(:barn)] {
      expect book(:dinner, by: other) == "403" and cancel(:barn, by: other) == "403"
    }

    path = "{town.path}/bookings"
    expect town.booked() == [:barn] and planner().get(path).body == town.bookings().body
    expect add_account("Bo", "couple").client.get(path).status() == 404
    expect town.vendor(:barn).get(path).status() == 403
  })
}

test "of two bookings that arrive together and can't both stand, one is refused" {
  with_server(() => {
    town = Town.set_up()
    (rival, code) =
      each((Offered.meadow, "clash"), (Offered.truck, "clash"), (Offered.barn, "already_booked"))
    both = [Offered.barn, rival]
    outcomes = tasks.map_index(2, at => book(both[at]))
    expect outcomes.sorted() == ["201", code]
    expect town.booked() == [both[if outcomes[0] == "201" { 0 } else { 1 }]]
  })
}

test "bookings that arrive together can't take a wedding past its quota" {
  with_server(() => {
    (bakery, ann) = (add_account("Bakery", "vendor"), add_account("Ann", "couple"))
    (id, cakes) = (ann.plan("cake"), List.filled_by(102, _ => bakery.offer("cake", 1)))
    expect set_shortlist(id, cakes) == "204"
    for cake in cakes[..99] { expect post_booking(id, cake).status() == 201 }
    outcomes = tasks.map_index(3, at => outcome(post_booking(id, cakes[99 + at])))
    expect outcomes.sorted() == ["201", "over_quota", "over_quota"]
  })
}

test "a booking that's retried gets 201 again, even if a reply is lost" {
  with_server(() => {
    town = Town.set_up()
    retrying = planner().with_header("idempotency-key", "k")
    _ = simulate(only: [:lost_reply], () => post_booking(anns_wedding, Offered.barn.id, retrying))
    expect book(:barn, by: retrying) == "201" and town.booked() == [:barn]
  })
}

// ## Changing a wedding that has bookings

test "bookings fix the date, and keep the guest count within their kept terms" {
  with_server(() => {
    town = Town.set_up()
    expect book(:barn) == "201" and book(:dinner) == "201"
    limits = each(`{"max_guests":500}`, `{"max_guests":50,"closed_on":["2027-06-12"]}`)
    later = terms("venue tables", 1, `"availability":` + limits)
    town.revise(:barn, later)

    before = town.ann.client.get(town.path).body
    expect town.change(guests: 121) == "booked" and town.change(date: "2027-06-19") == "booked"
    expect town.ann.client.get(town.path).body == before
    expect add_account("Bo", "couple").client.put(town.path, wedding("cake", 121)).status() == 404

    expect town.change(guests: 120) == "204"
    expect town.ann.client.put(town.path, wedding("cake")).status() == 204

    expect cancel(:barn) == "204" and town.change(guests: 121) == "204"
    expect town.change(date: "2027-06-19") == "booked"
    expect cancel(:dinner) == "204" and town.change(date: "2027-06-19") == "204"
  })
}

test "the guest count can't fall below a booking's least, and other weddings are free" {
  with_server(() => {
    town = Town.set_up()
    large = terms("venue", 1, `"availability":{"min_guests":80}`)
    town.revise(:barn, large)
    expect book(:barn) == "201"
    expect town.change(guests: 79) == "booked" and town.change(guests: 80) == "204"

    other = "/weddings/{town.ann.plan("venue")}"
    expect town.ann.client.put(other, wedding("venue", 79, "2028-02-29")).status() == 204
  })
}

test "an unknown need is refused before a new date is" {
  with_server(() => {
    town = Town.set_up()
    expect book(:barn) == "201"
    for (needs, status, code) in [("caterer", 400, "unknown_need"), ("catering", 409, "booked")] {
      refusal = town.ann.client.put(town.path, wedding(needs, date: "2027-06-19"))
      expect refusal.status() == status and refusal.text_at("code") == code
    }
  })
}

test "of a booking and a change that it doesn't take, arriving together, one is refused" {
  with_server(() => {
    town = Town.set_up()
    limited = terms("venue", 1, `"availability":{"max_guests":120,"closed_on":["2027-06-19"]}`)
    town.revise(:barn, limited)

    (guests, date) = each((121, "2027-06-12"), (100, "2027-06-19"))
    booker = each(0, 1)
    outcomes =
      tasks.map_index(2, at => if at == booker { book(:barn) } else { town.change(guests, date) })
    expect outcomes.sorted()
      == if town.booked() == [:barn] { ["201", "booked"] } else { ["204", "unavailable"] }
  })
}

test "a wedding can't be deleted until a planner has cancelled its bookings" {
  with_server(() => {
    town = Town.set_up()
    expect book(:barn) == "201"
    town.withdraw(:barn)
    paths = ["", "/shortlist", "/bookings"].map(rest => town.path + rest)
    before = paths.map(path => town.ann.client.get(path).body)

    refusal = town.ann.client.delete(town.path)
    expect outcome(refusal) == "booked"
    expect refusal.text_at("error") == "A planner has to cancel the bookings first."
    expect add_account("Bo", "couple").client.delete(town.path).status() == 404
    for other in [planner(), town.vendor(:barn)] { expect other.delete(town.path).status() == 403 }

    expect paths.map(path => town.ann.client.get(path).body) == before
    expect town.booked() == [:barn] and town.bookings().int_at("committed_cents") == 500_000

    expect book(:dinner) == "201" and cancel(:barn) == "204" and town.delete() == "booked"
    expect cancel(:dinner) == "204" and town.delete() == "204"
    expect town.ann.client.get(town.path).status() == 404 and town.delete() == "404"
  })
}

test "the database itself won't delete a wedding that has a booking, even from an older build" {
  test_db.run(
    main,
    database.Migrations.steps[..9],
    inserts: [
      "insert into account (name, role) values ('Ann', 'couple'), ('Barn', 'vendor')",
      "insert into wedding (couple_id, date, guests, needs) values (2, '2027-06-12', 100, array['venue'])",
      `insert into booking values (1, 1, 3, '{"name":"Barn","includes":["venue"],"price":{"flat_cents":500}}')`,
    ],
    () => {
      with Db = test_db.of_scene() {
        expect db.execute("delete from wedding") fails error.Error { status: 409, .. }
      }

      expect planner().get("/weddings/1/bookings").int_at("committed_cents") == 500
    },
  )
}

test "of a booking and a deletion that arrive together, one is refused" {
  with_server(() => {
    town = Town.set_up()
    booker = each(0, 1)

    // A deletion takes fewer statements, so it would always win unless the couple did more first.
    reads = each(0..4)
    outcomes = simulate(only: [], () => tasks.map_index(2, at => {
      if at == booker { return book(:barn) }
      for _ in 0..reads { _ = town.ann.client.get("/needs") }
      town.delete()
    }))

    stored = test_db.rows("select package_id from booking").size
    expect (outcomes[booker], outcomes[1 - booker], stored) is ("201", "booked", 1)
      | ("404", "204", 0)
  })
}

// ## Planning around bookings

test "with nothing booked, everything is still to book" {
  with_server(() => {
    town = Town.set_up()
    expect town.bookings().body
      == `{"packages":[],"charges":[],"committed_cents":0,"still_needed":["catering","tables","venue"]}`
    found = town.search()
    expect totals(found) == [730_000, 1_050_000, 1_150_000]
      and still_to_book(found) == totals(found)
  })
}

test "a booked venue stays in the plan, whatever its vendor does, until it's cancelled" {
  with_server(() => {
    town = Town.set_up()
    expect book(:barn) == "201"
    town.expect_standing(500_000, "catering")
    (standing, found) = (town.bookings(), town.search())
    expect totals(found) == [1_150_000] and still_to_book(found) == [650_000]
    expect offered_in(found, "combinations.0.packages") == [:barn, :dinner]
    expect [0, 1].map(at => found.json_at("combinations.0.packages.{at}.booked"))
      == ["true", "false"]
    expect found.json_at("left_out") == "[]"

    town.revise(:barn, later_barn())
    expect town.bookings().body == standing.body and town.search().body == found.body

    other = add_account("Bo", "couple").plan("venue tables catering")
    expect set_shortlist(other, Offered.all.map(package => package.id)) == "204"
    expect planner().get("/weddings/{other}/combinations").json_at("left_out")
      == `[{"package_id":1,"reason":"closed_that_day"}]`
    expect book(:barn, other) == "unavailable"

    town.withdraw(:barn)
    kill()
    start([])
    expect town.bookings().body == standing.body and town.search().body == found.body

    expect cancel(:barn) == "204"
    expect totals(town.search()) == [730_000, 1_050_000]
    expect cancel(:barn) == "404"
  })
}

test "booking again takes the newer terms" {
  with_server(() => {
    town = Town.set_up()
    expect book(:barn) == "201"
    town.revise(:barn, terms("venue tables", 400_000))
    town.expect_standing(500_000, "catering")
    expect cancel(:barn) == "204"
    town.expect_standing(0, "catering tables venue")
    expect book(:barn) == "201"
    town.expect_standing(400_000, "catering")
  })
}

test "a booking commits the couple to its minimum spend" {
  with_server(() => {
    town = Town.set_up()
    expect book(:tables) == "201"
    town.expect_standing(200_000, "catering venue")
    expect town.bookings().json_at("charges.1")
      == `{"kind":"minimum_spend_top_up","vendor_id":6,"package_id":5,"cents":110000}`

    found = town.search()
    expect totals(found) == [730_000, 1_050_000, 1_350_000]
    expect still_to_book(found) == [530_000, 850_000, 1_150_000]
    expect offered_in(found, "combinations.2.packages") == [:barn, :dinner, :tables]
    expect found.json_at("combinations.2.paid_twice") == `[{"need":"tables","package_ids":[1,5]}]`
  })
}

test "bookings that are complete leave nothing to book, and follow the guest count" {
  with_server(() => {
    town = Town.set_up()
    expect book(:barn) == "201" and book(:dinner) == "201"
    for (guests, cents) in [(100, 1_150_000), (120, 1_280_000)] {
      expect town.change(guests) == "204"
      town.expect_standing(cents, "")
      expect totals(town.search()) == [cents] and still_to_book(town.search()) == [0]
    }
  })
}

test "bookings bring their outside fees and their extra needs" {
  with_server(() => {
    town = Town.set_up()
    expect book(:meadow) == "201" and book(:truck) == "201"
    town.expect_standing(530_000, "generator tables")
    expect town.bookings().json_at("charges.2")
      == `{"kind":"outside_fee","vendor_id":5,"package_id":2,"cents":50000,"outside_vendor_id":3,"need":"catering"}`

    found = town.search()
    expect totals(found) == [730_000] and still_to_book(found) == [200_000]
    expect offered_in(found, "combinations.0.packages") == [:meadow, :truck, :tables, :power]
  })
}

test "a booking that has left the shortlist still fills a gap, and still clashes" {
  with_server(() => {
    town = Town.set_up()
    expect book(:truck) == "201"
    town.shortlist([:barn, :tables])
    expect town.search().body
      == `{"guests":100,"combinations":[],"left_out":[],"gaps":[],"clashes":[`
        + `{"reason":"exclusive_supplier","package_id":1,"need":"catering","barred_package_ids":[4]}]}`
    expect book(:barn) == "clash" and book(:meadow) == "not_on_shortlist"
    expect book(:truck) == "already_booked"
  })
}

// ## Trying another guest count

const barn_is_too_small: Str = `[{"package_id":1,"reason":"too_many_guests"}]`

test "trying the wedding's own count gives its own results" {
  with_server(() => {
    town = Town.set_up()
    found = town.search()
    expect totals(found) == [730_000, 1_050_000, 1_150_000] and found.int_at("guests") == 100
    expect town.search("?guests=100").body == found.body
  })
}

test "a couple or a planner tries a guest count, and the wedding stays as it was" {
  with_server(() => {
    town = Town.set_up()
    before = town.search()
    tried = town.search("?guests=120")
    expect totals(tried) == [796_000, 1_180_000, 1_280_000] and tried.int_at("guests") == 120
    expect tried.json_at("combinations.0.charges.5")
      == `{"kind":"outside_fee","vendor_id":5,"package_id":2,"cents":60000,"outside_vendor_id":3,"need":"catering"}`
    expect planner().get("{town.path}/combinations?guests=120").body == tried.body

    expect town.ann.client.get(town.path).int_at("guests") == 100
    expect town.search().body == before.body
  })
}

test "a trial gets the reply that the real change would" {
  with_server(() => {
    town = Town.set_up()
    (within_barn, past_barn) = (town.search("?guests=120"), town.search("?guests=121"))
    expect totals(past_barn) == [799_300, 1_186_500]
    expect past_barn.json_at("left_out") == barn_is_too_small

    expect town.change(guests: 121) == "204" and town.search().body == past_barn.body
    expect town.search("?guests=120").body == within_barn.body
    expect within_barn.json_at("left_out") == "[]"
  })
}

test "a trial's order and top-ups follow its count, and it takes a limit" {
  with_server(() => {
    town = Town.set_up()
    tried = town.search("?guests=30")
    expect totals(tried) == [595_000, 665_000, 695_000]
    expect offered_in(tried, "combinations.0.packages") == [:meadow, :dinner, :tables, :power]
    expect offered_in(tried, "combinations.1.packages") == [:meadow, :truck, :tables, :power]
    expect tried.json_at("combinations.1.charges.4")
      == `{"kind":"minimum_spend_top_up","vendor_id":3,"package_id":4,"cents":166000}`
    expect town.search("?guests=30&limit=1").json_at("combinations")
      == "[{tried.json_at("combinations.0")}]"
  })
}

test "a trial's gaps and clashes follow its count" {
  with_server(() => {
    town = Town.set_up()
    town.shortlist([:barn, :dinner])
    expect town.search("?guests=121").body
      == `{"guests":121,"combinations":[],"left_out":`
        + barn_is_too_small
        + `,"gaps":[{"need":"venue"},{"need":"tables"}],"clashes":[]}`

    town.shortlist([:barn, :truck])
    expect town.search().int_at("clashes.size") == 1
    expect town.search("?guests=121").json_at("clashes") == "[]"
  })
}

test "a trial is built around the bookings, and prices them for its count too" {
  with_server(() => {
    town = Town.set_up()
    expect book(:meadow) == "201"
    tried = town.search("?guests=110")
    expect totals(tried) == [763_000, 1_115_000] and still_to_book(tried) == [563_000, 915_000]

    expect book(:truck) == "201"
    later = town.search("?guests=110")
    expect totals(later) == [763_000] and still_to_book(later) == [200_000]
    town.expect_standing(530_000, "generator tables")
  })
}

test "a count that a booking's kept terms don't take can't be tried" {
  with_server(() => {
    town = Town.set_up()
    signed = terms("venue tables", 500_000, `"availability":{"min_guests":80,"max_guests":120}`)
    town.revise(:barn, signed)
    expect book(:barn) == "201"
    limits = each(`{"max_guests":500}`, `{"max_guests":50}`)
    later = terms("venue tables", 1, `"availability":` + limits)
    town.revise(:barn, later)

    for guests in [79, 121] { expect outcome(town.search("?guests={guests}")) == "booked" }

    expect totals(town.search("?guests=80")) == [750_000, 1_020_000]
    expect totals(town.search("?guests=120")) == [836_000, 1_280_000]
    bo = add_account("Bo", "couple").client
    expect bo.get("{town.path}/combinations?guests=121").status() == 404

    expect cancel(:barn) == "204" and town.search("?guests=121").status() == 200
  })
}

test "trials at the same time don't show in each other's results, or in the wedding's own" {
  with_server(() => {
    town = Town.set_up()
    queries = ["?guests=30", "", "?guests=121", ""]
    alone = queries.map(query => town.search(query).body)
    expect tasks.map_index(4, at => town.search(queries[at]).body) == alone
  })
}

test "a trial that arrives with a booking is made without it, or else refused" {
  with_server(() => {
    town = Town.set_up()
    without = town.search("?guests=121")
    booker = each(0, 1)
    replies = tasks.map_index(2, at => {
      if at == booker {
        post_booking(anns_wedding, Offered.barn.id)
      } else {
        town.search("?guests=121")
      }
    })

    expect replies[booker].status() == 201
    trial = replies[1 - booker]
    expect trial.body == without.body or outcome(trial) == "booked"
  })
}

test "a trial's count is a whole number from 1 to 10,000" {
  with_server(() => {
    town = Town.set_up()
    for guests in [1, 10_000] {
      tried = town.search("?guests={guests}")
      expect tried.status() == 200 and tried.int_at("guests") == guests
    }

    for bad in ["0", "10001", "-5", "1.5", "many", "", "99999999999999999999", "90&guests=110"] {
      refusal = town.search("?guests={bad}")
      expect refusal.status() == 400 and refusal.text_at("field") == "guests"
    }
  })
}

test "a mistyped option is refused, just as a misspelled field in a body is" {
  with_server(() => {
    town = Town.set_up()
    for (query, name) in [
      ("?guest=150", "guest"),
      ("?Guests=150", "Guests"),
      ("?date=2027-07-01", "date"),
      ("?guests=150&limt=1", "limt"),
    ] {
      refusal = town.search(query)
      body = json.object().put("package_id", 1).put(name, 1).finish()
      expect refusal.body == planner().post("{town.path}/bookings", body).body
      expect refusal.status() == 400 and refusal.text_at("field") == name
    }

    for query in ["?guests=150&limit=1", "", "?"] { expect town.search(query).status() == 200 }
  })
}

test "a mistyped option doesn't show whether a wedding exists" {
  with_server(() => {
    town = Town.set_up()
    bo = add_account("Bo", "couple").client
    paths = [town.path, "/weddings/99"].map(path => "{path}/combinations?guest=150")
    expect bo.get(paths[0]).body == bo.get(paths[1]).body
    for path in paths {
      expect bo.get(path).status() == 400 and town.vendor(:barn).get(path).status() == 403
    }
  })
}

// One of the two options' names, often with a slip in it.
fn any_option_name(edit rng: Rng) -> Text {
  name: Str = ["guests", "limit"][rng.below(2)]
  if rng.below(3) > 0 { return name }

  slips: [Str] = ["", "s", "G", "L", " ", "_", "-", ".", ";", "?", "=", "&", "%", "[]", "é"]
  start = rng.below(name.size + 1)
  end = start + rng.below(name.size - start + 1)
  "{name[..start]}{slips[rng.below(slips.size)]}{name[end..]}"
}

test "every option that's given is either obeyed or refused, however it's written" {
  set_time_limit(120s)
  with_server(() => {
    town = Town.set_up()
    var rng = random.new(1), obeyed = 0
    for _ in 0..400 {
      names = Set.of(markets.up_to(edit rng, 3, any_option_name)).keys()
      written = names.map(name => {
        escaped = name.bytes.map(byte => "%{Int(byte).hex(2)}").join("")
        if rng.below(3) == 0 { "{escaped}=2" } else { "{name.percent_encode()}=2" }
      })

      reply = town.search("?" + written.join(["&", "&&"][rng.below(2)]))
      unknown = names.filter(name => name != "guests" and name != "limit")
      if unknown.is_empty() {
        expect reply.int_at("guests") == if names.has("guests") { 2 } else { 100 }
        expect totals(reply).size == if names.has("limit") { 2 } else { 3 }
        obeyed += 1
      } else {
        expect reply.status() == 400
        expect unknown.has(reply.text_at("field"))
      }
    }

    expect 100 < obeyed < 300
  })
}

test "another couple or a vendor can't try a count, and no other route takes one" {
  with_server(() => {
    town = Town.set_up()
    trial = "{town.path}/combinations?guests=120"
    expect add_account("Bo", "couple").client.get(trial).status() == 404
    expect town.vendor(:barn).get(trial).status() == 403

    expect book(:dinner) == "201"
    for path in ["", "/shortlist", "/bookings"].map(rest => town.path + rest) {
      expect planner().get("{path}?guests=120").body == planner().get(path).body
    }
  })
}

// ## Bookings against the model

const random_market = markets.Market { first_id: 2 }

// What the server should know of wedding 1. Each method sends a random request, and keeps this up
// to date.
data Engagement {
  couple: TestClient,
  vendors: List<Account>,
  wedding: Wedding,
  shortlist: List<Package> = [],
  booked: List<Package> = [],
}

fn Engagement.begin(edit rng: Rng) -> Engagement {
  vendors = List.filled_by(random_market.vendors, at => add_account("Vendor {at}", "vendor"))
  couple = add_account("Ann", "couple").client
  var engagement = Engagement { couple, vendors, wedding: random_market.wedding(edit rng) }
  expect couple.post("/weddings", json.encode(engagement.wedding)).int_at("id") == 1
  engagement.revise_shortlist(edit rng)
  engagement
}

fn Engagement.vendor_of(self, package: Package) -> Account {
  @vendors[package.vendor_id - random_market.first_id]
}

// Takes a package off the shortlist, perhaps by withdrawing it, and fills that up with new ones.
fn Engagement.revise_shortlist(edit self, edit rng: Rng) {
  if not @shortlist.is_empty() {
    gone = @shortlist.remove(rng.below(@shortlist.size))
    if rng.below(2) == 0 {
      expect @vendor_of(gone).client.delete("/packages/{gone.id}").status() == 204
    }
  }

  for package in random_market.shortlist(edit rng, 8 - @shortlist.size) {
    @shortlist.push(Package { ..package, id: @vendor_of(package).enter(package.terms) })
  }

  expect set_shortlist(1, @shortlist.map(package => package.id)) == "204"
}

fn Engagement.change_terms(edit self, edit rng: Rng) {
  @set_terms(rng.below(@shortlist.size), random_market.terms(edit rng))
}

// Few of the random terms limit their guests.
fn Engagement.limit_guests(edit self, edit rng: Rng) {
  availability = Availability { min_guests: 1 + rng.below(3), max_guests: 3 + rng.below(3) }
  @set_terms(rng.below(@shortlist.size), Terms { ..random_market.terms(edit rng), availability })
}

fn Engagement.set_terms(edit self, at: Int, new: Terms) {
  reply = @vendor_of(@shortlist[at]).client.put("/packages/{@shortlist[at].id}", json.encode(new))
  expect reply.status() == if model.repeats_a_rule(new) { 400 } else { 204 }
  if reply.status() == 204 { @shortlist[at].terms = Frozen.of(new) }
}

fn Engagement.change_wedding(edit self, edit rng: Rng) -> Text {
  var new = random_market.wedding(edit rng)
  if rng.below(3) > 0 { new.date = @wedding.date }
  is_refused =
    not @booked.is_empty() and (new.date != @wedding.date or model.has_conflict(new, @booked))
  answer = outcome(@couple.put("/weddings/1", json.encode(new)))
  expect answer == if is_refused { "booked" } else { "204" }
  if not is_refused { @wedding = new }
  answer
}

fn Engagement.book(edit self, edit rng: Rng) -> Text {
  known = @shortlist + @booked
  id = known[rng.below(known.size)].id - rng.below(2)
  answer = outcome(post_booking(1, id))
  expect answer == (model.refusal(@wedding, @booked, @shortlist, id) else "201")
  if answer == "201" {
    @booked += @shortlist
      .filter(package => package.id == id)
      .map(package => samples.booked(package))
    @booked.sort_by(package => package.id)
  }

  answer
}

fn Engagement.cancel(edit self, edit rng: Rng) {
  if @booked.is_empty() { return }
  gone = @booked.remove(rng.below(@booked.size))
  expect planner().delete("/weddings/1/bookings/{gone.id}").status() == 204
}

// Returns whether there was a combination.
fn Engagement.check_replies(self) -> Bool {
  standing = @couple.get("/weddings/1/bookings")
  expect standing.int_at("committed_cents") == model.total(@booked, @wedding.guests)
  expect standing.json_at("still_needed") == json.encode(model.still_needed(@wedding, @booked))
  expect standing.int_at("packages.size") == @booked.size
  for at, package in @booked {
    expect standing.json_at("packages.{at}.terms") == json.encode(package.terms)
  }

  found = @couple.get("/weddings/1/combinations")
  @check_results(found, @wedding)
  not totals(found).is_empty()
}

fn Engagement.check_results(self, found: Reply, planned: Wedding) {
  ids = @booked.map(package => package.id)
  committed = model.total(@booked, planned.guests)
  unbooked = @shortlist.filter(package => not ids.has(package.id))
  together = (@booked + unbooked).sorted_by(package => package.id)
  cheapest = model.every_answer(planned, together).first_items(5).map(answer => answer.total_cents)
  expect found.int_at("guests") == planned.guests
  expect totals(found) == cheapest
  expect still_to_book(found) == cheapest.map(total => total - committed)
  expect found.json_at("clashes") == json.encode(model.clashes_shown(planned, together))
  expect found.int_at("left_out.size")
    == unbooked.count(package => not model.misfits(planned, package).is_empty())
}

// Tries a count, and then compares that with really changing to it and back.
fn Engagement.try_guests(self, edit rng: Rng) -> Reply {
  tried = Wedding { ..@wedding, guests: 1 + rng.below(5) }
  before = @couple.get("/weddings/1").body
  trial = @couple.get("/weddings/1/combinations?guests={tried.guests}")
  expect @couple.get("/weddings/1").body == before

  change = @couple.put("/weddings/1", json.encode(tried))
  if model.has_conflict(tried, @booked) {
    expect outcome(trial) == "booked" and change.body == trial.body
  } else {
    @check_results(trial, tried)
    expect change.status() == 204 and @couple.get("/weddings/1/combinations").body == trial.body
    expect @couple.put("/weddings/1", json.encode(@wedding)).status() == 204
  }

  trial
}

test "as everyone changes their minds, the bookings and the results stay the model's" {
  set_time_limit(120s)
  with_server(() => {
    var rng = random.new(1), answers = List<Text>(), built_around = 0
    var engagement = Engagement.begin(edit rng)
    for _ in 0..600 {
      match rng.below(9) {
        0 => engagement.revise_shortlist(edit rng)
        1 => engagement.cancel(edit rng)
        2 | 3 => engagement.change_terms(edit rng)
        4 | 5 => answers.push(engagement.change_wedding(edit rng))
        else => answers.push(engagement.book(edit rng))
      }

      if engagement.check_replies() and not engagement.booked.is_empty() { built_around += 1 }
    }

    expect built_around > 100
    for answer in "201 already_booked not_on_shortlist unavailable clash 204 booked".words() {
      expect answers.count(each => each == answer) > 5
    }
  })
}

test "a random trial gets the model's results, and the same reply as the real change" {
  set_time_limit(120s)
  with_server(() => {
    var rng = random.new(1), refused = 0, built_around = 0, with_left_out = 0
    var engagement = Engagement.begin(edit rng)
    for _ in 0..200 {
      match rng.below(8) {
        0 => engagement.revise_shortlist(edit rng)
        1 => engagement.cancel(edit rng)
        2 => _ = engagement.change_wedding(edit rng)
        3 | 4 => engagement.limit_guests(edit rng)
        else => _ = engagement.book(edit rng)
      }

      trial = engagement.try_guests(edit rng)
      if trial.status() == 409 {
        refused += 1
        continue
      }

      if trial.contains(`"booked":true`) { built_around += 1 }
      if trial.contains("too_few_guests") or trial.contains("too_many_guests") {
        with_left_out += 1
      }
    }

    expect refused > 20 and built_around > 20 and with_left_out > 20
  })
}

// ## Keeping prices and weddings private

test "nothing that a vendor is sent depends on a competitor's prices" {
  set_time_limit(5m)
  two_worlds.run(with_server, worlds => {
    (barn, loft) = (add_account("Barn", "vendor"), add_account("Loft", "vendor"))
    ann = add_account("Ann", "couple")
    loft_hire = loft.offer("venue", 5000, `"required_suppliers":[{"need":"bar","vendor_ids":[2]}]`)
    cheap = terms("venue bar", 1000, `"outside_fees":[{"need":"cake","fee":{"flat_cents":10}}]`)
    dear = terms("venue bar", 9000, `"minimum_spend_cents":9500`)
    barn_hire = worlds
      .secretly_either(
        owner: barn.client,
        outsiders: [loft.client, anonymous()],
        () => barn.client.post("/packages", cheap),
        () => barn.client.post("/packages", dear),
      )
      .int_at("id")
    id = ann.plan("venue")
    expect set_shortlist(id, [loft_hire, barn_hire]) == "204"
    expect post_booking(id, barn_hire).status() == 201

    // The Loft probes with amounts between the two, in terms that name the Barn.
    probe = terms(
      "venue bar",
      4000,
      `"minimum_spend_cents":4500,"outside_fees":[{"need":"cake","vendor_ids":[2],"fee":{"flat_cents":5}}]`,
    )
    expect loft.client.post("/packages", probe).status() == 201
    expect loft.client.put("/packages/{loft_hire}", probe).status() == 204
    expect loft.client.put("/packages/{barn_hire}", probe).status() == 404
  })
}

// A wedding has no name, so the access test could miss its details in another's reply.
test "nothing that others are sent depends on a couple's date, guests or needs" {
  set_time_limit(5m)
  two_worlds.run(with_server, worlds => {
    (ann, bo) = (add_account("Ann", "couple"), add_account("Bo", "couple"))
    barn = add_account("Barn", "vendor")
    hire = barn.offer("venue", 5000)
    anns = worlds
      .secretly_either(
        owner: ann.client,
        outsiders: [bo.client, barn.client],
        () => ann.client.post("/weddings", wedding("venue")),
        () => ann.client.post("/weddings", wedding("venue cake", 80, "2028-02-29")),
      )
      .int_at("id")
    bos = bo.plan("venue")
    for id in [anns, bos] { expect set_shortlist(id, [hire]) == "204" }

    // Bo probes with the same day as one of Ann's two.
    expect bo.client.put("/weddings/{bos}", wedding("venue")).status() == 204
    for other in [bo, barn] { _ = other.client.put("/weddings/{anns}", wedding("venue")) }
  })
}

test "nothing that a vendor or another couple is sent depends on what's booked" {
  set_time_limit(5m)
  two_worlds.run(with_server, worlds => {
    (ann, bo) = (add_account("Ann", "couple"), add_account("Bo", "couple"))
    barn = add_account("Barn", "vendor")
    (hire, bar) =
      (barn.offer("venue", 5000, `"availability":{"max_guests":120}`), barn.offer("bar", 900))
    (anns, bos) = (ann.plan("venue"), bo.plan("venue"))
    for id in [anns, bos] { expect set_shortlist(id, [hire, bar]) == "204" }
    _ = worlds.secretly_either(
      owner: planner(),
      outsiders: [bo.client, barn.client],
      () => post_booking(anns, hire),
      () => post_booking(anns, bar),
    )

    expect bo.client.put("/weddings/{bos}", wedding("venue", 80, "2028-02-29")).status() == 204
    for other in [bo, barn] {
      _ = other.client.put("/weddings/{anns}", wedding("venue", 121))
    }

    expect barn.client.put("/packages/{hire}", terms("venue", 6000)).status() == 204
    expect barn.client.delete("/packages/{hire}").status() == 204
  })
}

// The access test knows whose a row is by its id alone, so no two tables may have the same ids. It
// takes an id for a customer's if their set-up made it, and a package's rules may name any vendor.
// So the vendors, whose ids are 2 to 6, are there before either customer.
fn with_vendors(scene: fn()) {
  test_db.run(
    main,
    database.Migrations.steps,
    inserts: [
      "alter sequence package_id_seq restart with 10000",
      "alter sequence wedding_id_seq restart with 20000",
      "insert into account (name, role) select 'Vendor', 'vendor' from generate_series(2, 6)",
    ],
    scene,
  )
}

// Both customers' packages name this one.
const approved_vendor = 6

const every_limit: Str = """
  \{"min_guests":10,"max_guests":200,"first_date":"2027-01-01","last_date":"2027-12-31",
  "weekdays":["saturday","sunday"],"closed_on":["2027-12-25","2027-12-26"]}
  """

// Its amounts go up from `cents`. The access test only looks for those that have 8 digits or more.
fn full_terms(name: Str, cents: Int) -> Text {
  fee = Price { flat_cents: cents + 2, per_guest_cents: cents + 3 }
  json.encode(Terms {
    name,
    includes: Set.of(["venue", "bar"]),
    price: Price { flat_cents: cents, per_guest_cents: cents + 1 },
    availability: json.try_decode<Availability>(every_limit) else panic("those are valid limits"),
    minimum_spend_cents: cents + 4,
    extra_needs: ["bar", "venue"],
    required_suppliers: [Suppliers { need: "bar", vendor_ids: [approved_vendor] }],
    exclusive_suppliers: [Suppliers { need: "music", vendor_ids: [approved_vendor] }],
    outside_fees: [OutsideFee { need: "cake", vendor_ids: [approved_vendor], fee }],
  })
}

// A couple, and a vendor who's on their shortlist beside a competitor that they've booked.
fn set_up_customer(name: Str) -> Customer {
  couple = add_account("{name} couple", "couple")
  number = access_test.names.find(name) else panic("that's one of the test's names")
  (vendor, rival) = (sign_in("Vendor", 2 + number), sign_in("Rival", 4 + number))
  hire = full_terms("{name} hall", 11_111_110 + number * 1000)
  rival_hire = full_terms("{name} barn", 77_777_770 + number * 1000)
  var ids = List.filled_by(2, _ => vendor.client.post("/packages", hire).int_at("id"))
  ids.push(rival.client.post("/packages", rival_hire).int_at("id"))
  expect vendor.client.put("/packages/{ids[0]}", hire).status() == 204
  for _ in 0..2 {
    id = couple.plan("venue")
    expect couple.client.put("/weddings/{id}", wedding("venue", 80)).status() == 204
    expect set_shortlist(id, ids) == "204"
    expect post_booking(id, ids[0]).status() == 201
    expect planner().delete("/weddings/{id}/bookings/{ids[0]}").status() == 204
    expect post_booking(id, ids[2]).status() == 201
  }

  // These have no bookings, so they can be deleted. One is left for the test to try.
  unbooked = List.filled_by(2, _ => couple.plan("venue"))
  expect couple.client.delete("/weddings/{unbooked[0]}").status() == 204

  for (client, path) in [(couple.client, "/weddings"), (vendor.client, "/packages")] {
    _ = client.get("{path}?after={client.get("{path}?limit=1").text_at("next")}")
  }

  Customer {
    people: [couple.client, vendor.client],
    staff: [planner()],
    staff_only: [
      "/accounts/*",
      "POST /needs",
      "PUT /weddings/:id/shortlist",
      "POST /weddings/:id/bookings",
      "DELETE /weddings/:id/bookings/:package_id",
    ],
    refused: [(vendor.client, "/weddings/*")],
    never_sees: [
      (
        [vendor.client],
        """
          select amount::text from package, jsonb_path_query(terms, 'strict $.**') amount
          where vendor_id = {rival.id} and jsonb_typeof(amount) = 'number'
          """,
      ),
    ],
    never_changes: [
      ([vendor.client, couple.client], "select * from package where vendor_id = {rival.id}"),
      ([vendor.client, couple.client], "select * from booking"),
    ],
  }
}

// This finds each route by itself, including any that's added later.
test "each route keeps one couple and their vendor apart from another" {
  set_time_limit(5m)
  access_test.run(
    with_vendors,
    set_up_customer,
    [:shared("GET /needs"), :shared("/vendors")],
    read_rows: test_db.rows,
  )
}

test "no request makes the server fail" (seed: request_search.Seed) {
  set_time_limit(5m)
  request_search.run(with_vendors, seed, set_up_customer)
}
