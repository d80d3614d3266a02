// Trying another guest count, and the options that the combinations take.
import json
import random { Rng }
import tasks
import /src/main { with_server }
import /src/planning/markets
import ./calls { add_account, outcome, planner, post_booking, still_to_book, terms, totals }
import ./town { Offered, Town, anns_wedding, book, cancel, offered_in }

with main

const barn_is_too_small: Str = `[{"package_id":1,"reason":"too_many_guests"}]`

test "trying the wedding's own count gives its own results" {
  with_server(() => {
    town = Town.set_up()
    found = town.search()
    expect totals(found) == [730_000, 1_050_000, 1_150_000] and found.int_at("guests") == 100
    expect town.search("?guests=100").body == found.body
  })
}

test "a couple or a planner tries a guest count, and the wedding stays as it was" {
  with_server(() => {
    town = Town.set_up()
    before = town.search()
    tried = town.search("?guests=120")
    expect totals(tried) == [796_000, 1_180_000, 1_280_000] and tried.int_at("guests") == 120
    expect tried.json_at("combinations.0.charges.5")
      == `{"kind":"outside_fee","vendor_id":5,"package_id":2,"cents":60000,"outside_vendor_id":3,"need":"catering"}`
    expect planner().get("{town.path}/combinations?guests=120").body == tried.body

    expect town.ann.client.get(town.path).int_at("guests") == 100
    expect town.search().body == before.body
  })
}

test "a trial gets the reply that the real change would" {
  with_server(() => {
    town = Town.set_up()
    (within_barn, past_barn) = (town.search("?guests=120"), town.search("?guests=121"))
    expect totals(past_barn) == [799_300, 1_186_500]
    expect past_barn.json_at("left_out") == barn_is_too_small

    expect town.change(guests: 121) == "204" and town.search().body == past_barn.body
    expect town.search("?guests=120").body == within_barn.body
    expect within_barn.json_at("left_out") == "[]"
  })
}

test "a trial's order and top-ups follow its count, and it takes a limit" {
  with_server(() => {
    town = Town.set_up()
    tried = town.search("?guests=30")
    expect totals(tried) == [595_000, 665_000, 695_000]
    expect offered_in(tried, "combinations.0.packages") == [:meadow, :dinner, :tables, :power]
    expect offered_in(tried, "combinations.1.packages") == [:meadow, :truck, :tables, :power]
    expect tried.json_at("combinations.1.charges.4")
      == `{"kind":"minimum_spend_top_up","vendor_id":3,"package_id":4,"cents":166000}`
    expect town.search("?guests=30&limit=1").json_at("combinations")
      == "[{tried.json_at("combinations.0")}]"
  })
}

test "a trial's gaps and clashes follow its count" {
  with_server(() => {
    town = Town.set_up()
    town.shortlist([:barn, :dinner])
    expect town.search("?guests=121").body
      == `{"guests":121,"combinations":[],"left_out":`
        + barn_is_too_small
        + `,"gaps":[{"need":"venue"},{"need":"tables"}],"clashes":[]}`

    town.shortlist([:barn, :truck])
    expect town.search().int_at("clashes.size") == 1
    expect town.search("?guests=121").json_at("clashes") == "[]"
  })
}

test "a trial is built around the bookings, and prices them for its count too" {
  with_server(() => {
    town = Town.set_up()
    expect book(:meadow) == "201"
    tried = town.search("?guests=110")
    expect totals(tried) == [763_000, 1_115_000] and still_to_book(tried) == [563_000, 915_000]

    expect book(:truck) == "201"
    later = town.search("?guests=110")
    expect totals(later) == [763_000] and still_to_book(later) == [200_000]
    town.expect_standing(530_000, "generator tables")
  })
}

test "a count that a booking's kept terms don't take can't be tried" {
  with_server(() => {
    town = Town.set_up()
    signed = terms("venue tables", 500_000, `"availability":{"min_guests":80,"max_guests":120}`)
    town.revise(:barn, signed)
    expect book(:barn) == "201"
    limits = each(`{"max_guests":500}`, `{"max_guests":50}`)
    later = terms("venue tables", 1, `"availability":` + limits)
    town.revise(:barn, later)

    for guests in [79, 121] { expect outcome(town.search("?guests={guests}")) == "booked" }

    expect totals(town.search("?guests=80")) == [750_000, 1_020_000]
    expect totals(town.search("?guests=120")) == [836_000, 1_280_000]
    bo = add_account("Bo", "couple").client
    expect bo.get("{town.path}/combinations?guests=121").status() == 404

    expect cancel(:barn) == "204" and town.search("?guests=121").status() == 200
  })
}

test "trials at the same time don't show in each other's results, or in the wedding's own" {
  with_server(() => {
    town = Town.set_up()
    queries = ["?guests=30", "", "?guests=121", ""]
    alone = queries.map(query => town.search(query).body)
    expect tasks.map_index(4, at => town.search(queries[at]).body) == alone
  })
}

test "a trial that arrives with a booking is made without it, or else refused" {
  with_server(() => {
    town = Town.set_up()
    without = town.search("?guests=121")
    booker = each(0, 1)
    replies = tasks.map_index(2, at => {
      if at == booker {
        post_booking(anns_wedding, Offered.barn.id)
      } else {
        town.search("?guests=121")
      }
    })

    expect replies[booker].status() == 201
    trial = replies[1 - booker]
    expect trial.body == without.body or outcome(trial) == "booked"
  })
}

// ## Options

test "a trial's count is a whole number from 1 to 10,000" {
  with_server(() => {
    town = Town.set_up()
    for guests in [1, 10_000] {
      tried = town.search("?guests={guests}")
      expect tried.status() == 200 and tried.int_at("guests") == guests
    }

    for bad in ["0", "10001", "-5", "1.5", "many", "", "99999999999999999999", "90&guests=110"] {
      refusal = town.search("?guests={bad}")
      expect refusal.status() == 400 and refusal.text_at("field") == "guests"
    }
  })
}

test "a mistyped option is refused, just as a misspelled field in a body is" {
  with_server(() => {
    town = Town.set_up()
    for (query, name) in [
      ("?guest=150", "guest"),
      ("?Guests=150", "Guests"),
      ("?date=2027-07-01", "date"),
      ("?guests=150&limt=1", "limt"),
    ] {
      refusal = town.search(query)
      body = json.object().put("package_id", 1).put(name, 1).finish()
      expect refusal.body == planner().post("{town.path}/bookings", body).body
      expect refusal.status() == 400 and refusal.text_at("field") == name
    }

    for query in ["?guests=150&limit=1", "", "?"] { expect town.search(query).status() == 200 }
  })
}

test "a mistyped option doesn't show whether a wedding exists" {
  with_server(() => {
    town = Town.set_up()
    bo = add_account("Bo", "couple").client
    paths = [town.path, "/weddings/99"].map(path => "{path}/combinations?guest=150")
    expect bo.get(paths[0]).body == bo.get(paths[1]).body
    for path in paths {
      expect bo.get(path).status() == 400 and town.vendor(:barn).get(path).status() == 403
    }
  })
}

// One of the two options' names, often with a slip in it.
fn any_option_name(edit rng: Rng) -> Text {
  name: Str = ["guests", "limit"][rng.below(2)]
  if rng.below(3) > 0 { return name }

  slips: [Str] = ["", "s", "G", "L", " ", "_", "-", ".", ";", "?", "=", "&", "%", "[]", "é"]
  start = rng.below(name.size + 1)
  end = start + rng.below(name.size - start + 1)
  "{name[..start]}{slips[rng.below(slips.size)]}{name[end..]}"
}

test "every option that's given is either obeyed or refused, however it's written" {
  set_time_limit(120s)
  with_server(() => {
    town = Town.set_up()
    var rng = random.new(1), obeyed = 0
    for _ in 0..400 {
      names = Set.of(markets.up_to(edit rng, 3, any_option_name)).keys()
      written = names.map(name => {
        escaped = name.bytes.map(byte => "%{Int(byte).hex(2)}").join("")
        if rng.below(3) == 0 { "{escaped}=2" } else { "{name.percent_encode()}=2" }
      })

      reply = town.search("?" + written.join(["&", "&&"][rng.below(2)]))
      unknown = names.filter(name => name != "guests" and name != "limit")
      if unknown.is_empty() {
        expect reply.int_at("guests") == if names.has("guests") { 2 } else { 100 }
        expect totals(reply).size == if names.has("limit") { 2 } else { 3 }
        obeyed += 1
      } else {
        expect reply.status() == 400
        expect unknown.has(reply.text_at("field"))
      }
    }

    expect 100 < obeyed < 300
  })
}

test "another couple or a vendor can't try a count, and no other route takes one" {
  with_server(() => {
    town = Town.set_up()
    trial = "{town.path}/combinations?guests=120"
    expect add_account("Bo", "couple").client.get(trial).status() == 404
    expect town.vendor(:barn).get(trial).status() == 403

    expect book(:dinner) == "201"
    for path in ["", "/shortlist", "/bookings"].map(rest => town.path + rest) {
      expect planner().get("{path}?guests=120").body == planner().get(path).body
    }
  })
}
