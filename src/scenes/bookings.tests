// Booking and cancelling, and what bookings do to a wedding and its combinations.
import error
import tasks
import server/db { Db, Schema }
import server/scenarios { kill, start }
import server/test_db
import /src/database
import /src/main { with_server }
import ./calls {
  add_account, outcome, planner, post_booking, set_shortlist, still_to_book, terms, totals, wedding,
}
import ./town { Offered, Town, anns_wedding, book, cancel, offered_in }

with main

test "a planner books packages that don't clash, and cancels them" {
  with_server(() => {
    town = Town.set_up()
    expect book(:power) == "201" and book(:barn) == "201"
    expect book(:truck) == "clash" and book(:meadow) == "clash" and book(:barn) == "already_booked"
    expect outcome(post_booking(anns_wedding, 99)) == "not_on_shortlist"
    expect book(:dinner, wedding_id: 99) == "404" and cancel(:barn, wedding_id: 99) == "404"
    expect town.booked() == [:barn, :power]

    expect cancel(:barn) == "204" and town.booked() == [:power]
    expect cancel(:barn) == "404"
    expect book(:meadow) == "201"
  })
}

// The Barn has raised its price, dropped its exclusive rule and closed the date.
fn later_barn() -> Text {
  terms("venue tables", 600_000, `"availability":{"max_guests":120,"closed_on":["2027-06-12"]}`)
}

test "a booking keeps its terms, while the shortlist follows the vendor's" {
  with_server(() => {
    town = Town.set_up()
    shortlist = "{town.path}/shortlist"
    signed = planner().get(shortlist).json_at("packages.0")
    expect book(:barn) == "201"

    town.revise(:barn, later_barn())
    expect planner().get(shortlist).int_at("packages.0.terms.price.flat_cents") == 600_000
    expect town.bookings().json_at("packages") == "[{signed}]"
    expect book(:truck) == "clash"

    town.withdraw(:barn)
    expect town.bookings().json_at("packages") == "[{signed}]"
    expect book(:barn) == "already_booked"
    expect cancel(:barn) == "204" and book(:barn) == "not_on_shortlist"
  })
}

test "a booking is for one wedding, and doesn't keep another from being deleted" {
  with_server(() => {
    town = Town.set_up()
    other = town.ann.plan("venue")
    expect book(:barn) == "201" and book(:barn, other) == "not_on_shortlist"
    expect set_shortlist(other, [Offered.barn.id, Offered.meadow.id]) == "204"
    expect book(:barn, other) == "201" and cancel(:barn, other) == "204"
    expect book(:meadow, other) == "201" and town.booked() == [:barn]

    expect cancel(:barn) == "204" and town.delete() == "204"
    expect test_db.rows("select package_id from booking").size == 1
    expect offered_in(planner().get("/weddings/{other}/bookings"), "packages") == [:meadow]
  })
}

test "only a planner books or cancels, and only they and the couple see the bookings" {
  with_server(() => {
    town = Town.set_up()
    expect book(:barn) == "201"
    for other in [town.ann.client, town.vendor(:barn)] {
      expect book(:dinner, by: other) == "403" and cancel(:barn, by: other) == "403"
    }

    path = "{town.path}/bookings"
    expect town.booked() == [:barn] and planner().get(path).body == town.bookings().body
    expect add_account("Bo", "couple").client.get(path).status() == 404
    expect town.vendor(:barn).get(path).status() == 403
  })
}

test "of two bookings that arrive together and can't both stand, one is refused" {
  with_server(() => {
    town = Town.set_up()
    (rival, code) =
      each((Offered.meadow, "clash"), (Offered.truck, "clash"), (Offered.barn, "already_booked"))
    both = [Offered.barn, rival]
    outcomes = tasks.map_index(2, at => book(both[at]))
    expect outcomes.sorted() == ["201", code]
    expect town.booked() == [both[if outcomes[0] == "201" { 0 } else { 1 }]]
  })
}

test "bookings that arrive together can't take a wedding past its quota" {
  with_server(() => {
    (bakery, ann) = (add_account("Bakery", "vendor"), add_account("Ann", "couple"))
    (id, cakes) = (ann.plan("cake"), List.filled_by(102, _ => bakery.offer("cake", 1)))
    expect set_shortlist(id, cakes) == "204"
    for cake in cakes[..99] { expect post_booking(id, cake).status() == 201 }
    outcomes = tasks.map_index(3, at => outcome(post_booking(id, cakes[99 + at])))
    expect outcomes.sorted() == ["201", "over_quota", "over_quota"]
  })
}

test "a booking that's retried gets 201 again, even if a reply is lost" {
  with_server(() => {
    town = Town.set_up()
    retrying = planner().with_header("idempotency-key", "k")
    _ = simulate(only: [:lost_reply], () => post_booking(anns_wedding, Offered.barn.id, retrying))
    expect book(:barn, by: retrying) == "201" and town.booked() == [:barn]
  })
}

// ## Changing a wedding that has bookings

test "bookings fix the date, and keep the guest count within their kept terms" {
  with_server(() => {
    town = Town.set_up()
    expect book(:barn) == "201" and book(:dinner) == "201"
    limits = each(`{"max_guests":500}`, `{"max_guests":50,"closed_on":["2027-06-12"]}`)
    later = terms("venue tables", 1, `"availability":` + limits)
    town.revise(:barn, later)

    before = town.ann.client.get(town.path).body
    expect town.change(guests: 121) == "booked" and town.change(date: "2027-06-19") == "booked"
    expect town.ann.client.get(town.path).body == before
    expect add_account("Bo", "couple").client.put(town.path, wedding("cake", 121)).status() == 404

    expect town.change(guests: 120) == "204"
    expect town.ann.client.put(town.path, wedding("cake")).status() == 204

    expect cancel(:barn) == "204" and town.change(guests: 121) == "204"
    expect town.change(date: "2027-06-19") == "booked"
    expect cancel(:dinner) == "204" and town.change(date: "2027-06-19") == "204"
  })
}

test "the guest count can't fall below a booking's least, and other weddings are free" {
  with_server(() => {
    town = Town.set_up()
    large = terms("venue", 1, `"availability":{"min_guests":80}`)
    town.revise(:barn, large)
    expect book(:barn) == "201"
    expect town.change(guests: 79) == "booked" and town.change(guests: 80) == "204"

    other = "/weddings/{town.ann.plan("venue")}"
    expect town.ann.client.put(other, wedding("venue", 79, "2028-02-29")).status() == 204
  })
}

test "an unknown need is refused before a new date is" {
  with_server(() => {
    town = Town.set_up()
    expect book(:barn) == "201"
    for (needs, status, code) in [("caterer", 400, "unknown_need"), ("catering", 409, "booked")] {
      refusal = town.ann.client.put(town.path, wedding(needs, date: "2027-06-19"))
      expect refusal.status() == status and refusal.text_at("code") == code
    }
  })
}

test "of a booking and a change that it doesn't take, arriving together, one is refused" {
  with_server(() => {
    town = Town.set_up()
    limited = terms("venue", 1, `"availability":{"max_guests":120,"closed_on":["2027-06-19"]}`)
    town.revise(:barn, limited)

    (guests, date) = each((121, "2027-06-12"), (100, "2027-06-19"))
    booker = each(0, 1)
    outcomes =
      tasks.map_index(2, at => if at == booker { book(:barn) } else { town.change(guests, date) })
    expect outcomes.sorted()
      == if town.booked() == [:barn] { ["201", "booked"] } else { ["204", "unavailable"] }
  })
}

test "a wedding can't be deleted until a planner has cancelled its bookings" {
  with_server(() => {
    town = Town.set_up()
    expect book(:barn) == "201"
    town.withdraw(:barn)
    paths = ["", "/shortlist", "/bookings"].map(rest => town.path + rest)
    before = paths.map(path => town.ann.client.get(path).body)

    refusal = town.ann.client.delete(town.path)
    expect outcome(refusal) == "booked"
    expect refusal.text_at("error") == "A planner has to cancel the bookings first."
    expect add_account("Bo", "couple").client.delete(town.path).status() == 404
    for other in [planner(), town.vendor(:barn)] { expect other.delete(town.path).status() == 403 }

    expect paths.map(path => town.ann.client.get(path).body) == before
    expect town.booked() == [:barn] and town.bookings().int_at("committed_cents") == 500_000

    expect book(:dinner) == "201" and cancel(:barn) == "204" and town.delete() == "booked"
    expect cancel(:dinner) == "204" and town.delete() == "204"
    expect town.ann.client.get(town.path).status() == 404 and town.delete() == "404"
  })
}

test "the database itself won't delete a wedding that has a booking, even from an older build" {
  test_db.run(
    main.main,
    database.Migrations.steps[..9],
    inserts: [
      "insert into account (name, role) values ('Ann', 'couple'), ('Barn', 'vendor')",
      "insert into wedding (couple_id, date, guests, needs) values (2, '2027-06-12', 100, array['venue'])",
      `insert into booking values (1, 1, 3, '{"name":"Barn","includes":["venue"],"price":{"flat_cents":500}}')`,
    ],
    () => {
      with Db = test_db.of_scene() {
        expect db.execute("delete from wedding") fails error.Error { status: 409, .. }
      }

      expect planner().get("/weddings/1/bookings").int_at("committed_cents") == 500
    },
  )
}

test "of a booking and a deletion that arrive together, one is refused" {
  with_server(() => {
    town = Town.set_up()
    booker = each(0, 1)

    // A deletion takes fewer statements, so it would always win unless the couple did more first.
    reads = each(0..4)
    outcomes = simulate(only: [], () => tasks.map_index(2, at => {
      if at == booker { return book(:barn) }
      for _ in 0..reads { _ = town.ann.client.get("/needs") }
      town.delete()
    }))

    stored = test_db.rows("select package_id from booking").size
    expect (outcomes[booker], outcomes[1 - booker], stored) is ("201", "booked", 1)
      | ("404", "204", 0)
  })
}

// ## Planning around bookings

test "with nothing booked, everything is still to book" {
  with_server(() => {
    town = Town.set_up()
    expect town.bookings().body
      == `{"packages":[],"charges":[],"committed_cents":0,"still_needed":["catering","tables","venue"]}`
    found = town.search()
    expect totals(found) == [730_000, 1_050_000, 1_150_000]
      and still_to_book(found) == totals(found)
  })
}

test "a booked venue stays in the plan, whatever its vendor does, until it's cancelled" {
  with_server(() => {
    town = Town.set_up()
    expect book(:barn) == "201"
    town.expect_standing(500_000, "catering")
    (standing, found) = (town.bookings(), town.search())
    expect totals(found) == [1_150_000] and still_to_book(found) == [650_000]
    expect offered_in(found, "combinations.0.packages") == [:barn, :dinner]
    expect [0, 1].map(at => found.json_at("combinations.0.packages.{at}.booked"))
      == ["true", "false"]
    expect found.json_at("left_out") == "[]"

    town.revise(:barn, later_barn())
    expect town.bookings().body == standing.body and town.search().body == found.body

    other = add_account("Bo", "couple").plan("venue tables catering")
    expect set_shortlist(other, Offered.all.map(package => package.id)) == "204"
    expect planner().get("/weddings/{other}/combinations").json_at("left_out")
      == `[{"package_id":1,"reason":"closed_that_day"}]`
    expect book(:barn, other) == "unavailable"

    town.withdraw(:barn)
    kill()
    start([])
    expect town.bookings().body == standing.body and town.search().body == found.body

    expect cancel(:barn) == "204"
    expect totals(town.search()) == [730_000, 1_050_000]
    expect cancel(:barn) == "404"
  })
}

test "booking again takes the newer terms" {
  with_server(() => {
    town = Town.set_up()
    expect book(:barn) == "201"
    town.revise(:barn, terms("venue tables", 400_000))
    town.expect_standing(500_000, "catering")
    expect cancel(:barn) == "204"
    town.expect_standing(0, "catering tables venue")
    expect book(:barn) == "201"
    town.expect_standing(400_000, "catering")
  })
}

test "a booking commits the couple to its minimum spend" {
  with_server(() => {
    town = Town.set_up()
    expect book(:tables) == "201"
    town.expect_standing(200_000, "catering venue")
    expect town.bookings().json_at("charges.1")
      == `{"kind":"minimum_spend_top_up","vendor_id":6,"package_id":5,"cents":110000}`

    found = town.search()
    expect totals(found) == [730_000, 1_050_000, 1_350_000]
    expect still_to_book(found) == [530_000, 850_000, 1_150_000]
    expect offered_in(found, "combinations.2.packages") == [:barn, :dinner, :tables]
    expect found.json_at("combinations.2.paid_twice") == `[{"need":"tables","package_ids":[1,5]}]`
  })
}

test "bookings that are complete leave nothing to book, and follow the guest count" {
  with_server(() => {
    town = Town.set_up()
    expect book(:barn) == "201" and book(:dinner) == "201"
    for (guests, cents) in [(100, 1_150_000), (120, 1_280_000)] {
      expect town.change(guests) == "204"
      town.expect_standing(cents, "")
      expect totals(town.search()) == [cents] and still_to_book(town.search()) == [0]
    }
  })
}

test "bookings bring their outside fees and their extra needs" {
  with_server(() => {
    town = Town.set_up()
    expect book(:meadow) == "201" and book(:truck) == "201"
    town.expect_standing(530_000, "generator tables")
    expect town.bookings().json_at("charges.2")
      == `{"kind":"outside_fee","vendor_id":5,"package_id":2,"cents":50000,"outside_vendor_id":3,"need":"catering"}`

    found = town.search()
    expect totals(found) == [730_000] and still_to_book(found) == [200_000]
    expect offered_in(found, "combinations.0.packages") == [:meadow, :truck, :tables, :power]
  })
}

test "a booking that has left the shortlist still fills a gap, and still clashes" {
  with_server(() => {
    town = Town.set_up()
    expect book(:truck) == "201"
    town.shortlist([:barn, :tables])
    expect town.search().body
      == `{"guests":100,"combinations":[],"left_out":[],"gaps":[],"clashes":[`
        + `{"reason":"exclusive_supplier","package_id":1,"need":"catering","barred_package_ids":[4]}]}`
    expect book(:barn) == "clash" and book(:meadow) == "not_on_shortlist"
    expect book(:truck) == "already_booked"
  })
}
