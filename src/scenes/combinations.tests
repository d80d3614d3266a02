// A wedding's combinations, and what it's told when there are none.
import json
import tasks
import server/scenarios { Reply, anonymous, kill, start }
import /src/main { with_server }
import /src/planning/offer { OutsideFee, Price, Suppliers, Terms }
import ./calls {
  add_account, feast_or_tacos, ids_in, ints_in, items_in, planner, priced_at, search_for, terms,
  totals, wedding,
}
import ./town { Offered, Town, offered_in }

with main

test "the venue that looks dearer is cheaper, once everything is counted" {
  with_server(() => {
    town = Town.set_up()
    meadow = Terms { ..Offered.meadow.terms(), price: Price { flat_cents: 400_000 } }
    town.revise(:meadow, json.encode(meadow))
    town.revise(:truck, json.encode(Terms {
      ..Offered.truck.terms(),
      minimum_spend_cents: 550_000,
    }))

    found = town.search()
    expect totals(found) == [1_150_000, 1_200_000, 1_250_000]
    expect found.text_at("combinations.0.packages.0.vendor_name") == "The Barn"
    expect found.text_at("combinations.0.packages.1.name") == "Dinner"
    expect found.json_at("combinations.1.extra_needs")
      == `[{"need":"generator","created_by":2,"covered_by":[6]}]`
    expect items_in(found, "combinations.1.charges") == [
      `{"kind":"flat_price","vendor_id":5,"package_id":2,"cents":400000}`,
      `{"kind":"per_guest_price","vendor_id":3,"package_id":4,"cents":280000}`,
      `{"kind":"flat_price","vendor_id":6,"package_id":5,"cents":90000}`,
      `{"kind":"flat_price","vendor_id":6,"package_id":6,"cents":70000}`,
      `{"kind":"minimum_spend_top_up","vendor_id":3,"package_id":4,"cents":270000}`,
      `{"kind":"minimum_spend_top_up","vendor_id":6,"package_id":5,"cents":40000}`,
      `{"kind":"outside_fee","vendor_id":5,"package_id":2,"cents":50000,"outside_vendor_id":3,"need":"catering"}`,
    ]

    expect totals(town.search("?limit=1")) == [1_150_000]
    for bad in ["0", "51"] { expect town.search("?limit={bad}").status() == 400 }
  })
}

test "an add-on stays at its own venue" {
  with_server(() => {
    vendor = add_account("The Barn", "vendor")
    barn = vendor.offer("venue", 500_000)
    bar = vendor.offer("bar", 100_000, `"required_suppliers":[{"need":"venue"}]`)
    meadow = add_account("The Meadow", "vendor").offer("venue", 300_000)
    van = add_account("The Van", "vendor").offer("bar", 350_000)

    found = search_for("venue bar", [barn, bar, meadow, van])
    expect totals(found) == [600_000, 650_000, 850_000]
    for at, ids in [[barn, bar], [meadow, van], [barn, van]] {
      expect ids_in(found, "combinations.{at}.packages") == ids
    }
  })
}

test "a caterer that the venue insists on brings its fee, and doesn't count toward its minimum" {
  with_server(() => {
    feast = add_account("Feast", "vendor")
    dinner = feast.client.post("/packages", priced_at(`{"per_guest_cents":6500}`)).int_at("id")
    hall = add_account("The Hall", "vendor").enter(Terms {
      name: "Hall",
      includes: Set.of(["venue"]),
      price: Price { flat_cents: 300_000 },
      minimum_spend_cents: 500_000,
      required_suppliers: [Suppliers { need: "catering", vendor_ids: [feast.id] }],
      outside_fees: [OutsideFee { need: "catering", fee: Price { flat_cents: 50_000 } }],
    })

    found = search_for("venue catering", [hall, dinner])
    expect totals(found) == [1_200_000]
    expect items_in(found, "combinations.0.charges") == [
      `{"kind":"per_guest_price","vendor_id":2,"package_id":1,"cents":650000}`,
      `{"kind":"flat_price","vendor_id":3,"package_id":2,"cents":300000}`,
      `{"kind":"minimum_spend_top_up","vendor_id":3,"package_id":2,"cents":200000}`,
      `{"kind":"outside_fee","vendor_id":3,"package_id":2,"cents":50000,"outside_vendor_id":2,"need":"catering"}`,
    ]
  })
}

test "a package that's left out has one reason: its guests, season, weekdays or closed dates" {
  with_server(() => {
    limits = [
      (`"max_guests":99`, "too_many_guests"),
      (`"first_date":"2027-07-01"`, "out_of_season"),
      (`"weekdays":["sunday"]`, "wrong_weekday"),
      (`"closed_on":["2027-06-12"]`, "closed_that_day"),
    ]
    hall = add_account("The Hall", "vendor")
    id = hall.offer("venue", 500_000)
    for dropped, (_, reason) in limits {
      availability =
        `"availability":{` + limits[dropped..].map(((limit, _)) => limit).join(",") + "}"
      expect hall.client.put("/packages/{id}", terms("venue", 500_000, availability)).status()
        == 204
      found = search_for("venue", [id])
      expect totals(found).is_empty() and ints_in(found, "left_out", "package_id") == [id]
      expect found.text_at("left_out.0.reason") == reason
    }

    expect hall.client.put("/packages/{id}", terms("venue", 500_000)).status() == 204
    unlimited = search_for("venue", [id])
    expect totals(unlimited) == [500_000] and unlimited.json_at("left_out") == "[]"
  })
}

test "results follow a change to the wedding or to a package" {
  with_server(() => {
    town = Town.set_up()
    expect town.ann.client.put(town.path, wedding("venue tables catering", 121)).status() == 204
    expect totals(town.search()) == [799_300, 1_186_500]
    expect town.search().int_at("guests") == 121
    expect town.search().json_at("left_out") == `[{"package_id":1,"reason":"too_many_guests"}]`

    town.revise(:barn, terms("venue tables catering", 7))
    expect totals(town.search())[0] == 7
  })
}

test "when nothing is complete, the gaps say why" {
  with_server(() => {
    town = Town.set_up()
    expect town.ann.client.put(town.path, wedding("venue cake")).status() == 204
    town.shortlist([:meadow, :dinner])
    expect town.search().body
      == `{"guests":100,"combinations":[],"left_out":[],"gaps":[{"need":"cake"},{"need":"generator","created_by":2}],"clashes":[]}`
  })
}

test "only the couple and the planners see a wedding's combinations" {
  with_server(() => {
    town = Town.set_up()
    path = "{town.path}/combinations"
    expect planner().get(path).body == town.search().body
    expect town.vendor(:meadow).get(path).status() == 403
    expect add_account("Bo", "couple").client.get(path).status() == 404
    expect anonymous().get(path).status() == 401
  })
}

test "a search sees a package's old terms or its new ones, and the results outlast a restart" {
  with_server(() => {
    town = Town.set_up()
    replies = tasks.map_index(3, at => {
      if at != 1 { return town.search("?limit=1") }
      town.vendor(:barn).put(Offered.barn.path(), terms("venue tables", 100_000))
    })

    expect replies[1].status() == 204
    for at in [0, 2] { expect totals(replies[at]) is [730_000] | [380_000] }

    kill()
    start([])
    expect totals(town.search("?limit=1")) == [380_000]
  })
}

// ## Clashes

// Ann's results, once she needs just these and has just these on her shortlist.
fn Town.search_among(self, needs: Str, listed: [Offered]) -> Reply {
  expect @ann.client.put(@path, wedding(needs)).status() == 204
  @shortlist(listed)
  @search()
}

const barn_bars_truck: Str =
  `{"reason":"exclusive_supplier","package_id":1,"need":"catering","barred_package_ids":[4]}`

test "if the only venue bars the only caterer, the couple is told" {
  with_server(() => {
    expect Town.set_up().search_among("venue catering", [:barn, :truck]).body
      == `{"guests":100,"combinations":[],"left_out":[],"gaps":[],"clashes":[`
        + barn_bars_truck
        + "]}"
  })
}

test "no clash is listed while there's a combination" {
  with_server(() => {
    town = Town.set_up()
    found = town.search_among("venue catering", [:barn, :dinner, :truck])
    expect totals(found) == [1_150_000] and found.json_at("clashes") == "[]"
    expect offered_in(found, "combinations.0.packages") == [:barn, :dinner]

    town.revise(:dinner, terms("catering", 650_000, `"availability":{"max_guests":99}`))
    later = planner().get("{town.path}/combinations")
    expect later.json_at("left_out") == `[{"package_id":3,"reason":"too_many_guests"}]`
    expect totals(later).is_empty() and later.json_at("clashes") == "[{barn_bars_truck}]"
  })
}

test "no clash is listed if one of the couple's needs has no supplier" {
  with_server(() => {
    expect Town.set_up().search_among("venue catering cake", [:barn, :truck]).body
      == `{"guests":100,"combinations":[],"left_out":[],"gaps":[{"need":"cake"}],"clashes":[]}`
  })
}

test "two venues clash, and a rule that bars nobody isn't listed" {
  with_server(() => {
    town = Town.set_up()
    town.revise(:meadow, terms("venue chairs", 300_000))
    expect town.search_among("venue tables chairs", [:barn, :meadow]).body
      == `{"guests":100,"combinations":[],"left_out":[],"gaps":[],"clashes":[{"reason":"one_venue","package_ids":[1,2]}]}`
  })
}

test "a gap that a package creates doesn't hide the clashes" {
  with_server(() => {
    found = Town.set_up().search_among("venue catering", [:barn, :meadow, :truck])
    expect totals(found).is_empty()
    expect found.json_at("gaps") == `[{"need":"generator","created_by":2}]`
    expect items_in(found, "clashes")
      == [barn_bars_truck, `{"reason":"one_venue","package_ids":[1,2]}`]
  })
}

test "a stored venue with two exclusive rules for a need still loads, and bars both vendors" {
  with_server(() => {
    _ = Town.set_up()
    loft = add_account("Loft", "vendor")
    stored = terms("venue", 1, `"exclusive_suppliers":` + feast_or_tacos)
    id = loft.store_unchecked(stored)
    expect loft.client.get("/packages/{id}").json_at("terms") == stored

    found = search_for("venue catering", [id, Offered.dinner.id, Offered.truck.id])
    expect totals(found).is_empty()
    expect found.json_at("clashes")
      == `[{"reason":"exclusive_supplier","package_id":7,"need":"catering","barred_package_ids":[3,4]}]`
  })
}
