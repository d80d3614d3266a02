// Random requests, whose replies have to be those of the slow model.
import json
import random { Rng }
import server/scenarios { Reply, TestClient }
import /src/main { with_server }
import /src/planning/availability { Availability }
import /src/planning/markets
import /src/planning/model
import /src/planning/offer { Package, Terms }
import /src/planning/samples
import /src/planning/wedding { Wedding }
import ./calls {
  Account, add_account, outcome, planner, post_booking, set_shortlist, still_to_book, totals,
}

with main

const random_market = markets.Market { first_id: 2 }

// The proofs begin once the rows are loaded. This takes every kind of term through the database.
test "random terms that are entered and shortlisted give the model's totals" {
  set_time_limit(120s)
  with_server(() => {
    vendors = List.filled_by(random_market.vendors, at => add_account("Vendor {at}", "vendor"))
    ann = add_account("Ann", "couple").client
    var rng = random.new(1), with_a_choice = 0
    for _ in 0..30 {
      (wanted, shortlist) = (random_market.wedding(edit rng), random_market.shortlist(edit rng, 10))
      stored = shortlist.map(package => {
        vendor = vendors[package.vendor_id - random_market.first_id]
        Package { ..package, id: vendor.enter(package.terms) }
      })

      id = ann.post("/weddings", json.encode(wanted)).int_at("id")
      expect set_shortlist(id, stored.map(package => package.id)) == "204"
      found = ann.get("/weddings/{id}/combinations?limit=50")
      answers = model.every_answer(wanted, shortlist)
      expect totals(found) == answers.first_items(50).map(answer => answer.total_cents)
      expect found.int_at("left_out.size")
        == shortlist.count(package => not model.misfits(wanted, package).is_empty())
      expect found.json_at("clashes") == json.encode(model.clashes_shown(wanted, stored))
      if answers.size > 1 { with_a_choice += 1 }
    }

    expect with_a_choice > 10
  })
}

// ## Bookings and trials

// What the server should know of wedding 1. Each method sends a random request, and keeps this up
// to date.
data Engagement {
  couple: TestClient,
  vendors: List<Account>,
  wedding: Wedding,
  shortlist: List<Package> = [],
  booked: List<Package> = [],
}

fn Engagement.begin(edit rng: Rng) -> Engagement {
  vendors = List.filled_by(random_market.vendors, at => add_account("Vendor {at}", "vendor"))
  couple = add_account("Ann", "couple").client
  var engagement = Engagement { couple, vendors, wedding: random_market.wedding(edit rng) }
  expect couple.post("/weddings", json.encode(engagement.wedding)).int_at("id") == 1
  engagement.revise_shortlist(edit rng)
  engagement
}

fn Engagement.vendor_of(self, package: Package) -> Account {
  @vendors[package.vendor_id - random_market.first_id]
}

// Takes a package off the shortlist, perhaps by withdrawing it, and fills that up with new ones.
fn Engagement.revise_shortlist(edit self, edit rng: Rng) {
  if not @shortlist.is_empty() {
    gone = @shortlist.remove(rng.below(@shortlist.size))
    if rng.below(2) == 0 {
      expect @vendor_of(gone).client.delete("/packages/{gone.id}").status() == 204
    }
  }

  for package in random_market.shortlist(edit rng, 8 - @shortlist.size) {
    @shortlist.push(Package { ..package, id: @vendor_of(package).enter(package.terms) })
  }

  expect set_shortlist(1, @shortlist.map(package => package.id)) == "204"
}

fn Engagement.change_terms(edit self, edit rng: Rng) {
  @set_terms(rng.below(@shortlist.size), random_market.terms(edit rng))
}

// Few of the random terms limit their guests.
fn Engagement.limit_guests(edit self, edit rng: Rng) {
  availability = Availability { min_guests: 1 + rng.below(3), max_guests: 3 + rng.below(3) }
  @set_terms(rng.below(@shortlist.size), Terms { ..random_market.terms(edit rng), availability })
}

fn Engagement.set_terms(edit self, at: Int, new: Terms) {
  reply = @vendor_of(@shortlist[at]).client.put("/packages/{@shortlist[at].id}", json.encode(new))
  expect reply.status() == if model.repeats_a_rule(new) { 400 } else { 204 }
  if reply.status() == 204 { @shortlist[at].terms = Frozen.of(new) }
}

fn Engagement.change_wedding(edit self, edit rng: Rng) -> Text {
  var new = random_market.wedding(edit rng)
  if rng.below(3) > 0 { new.date = @wedding.date }
  is_refused =
    not @booked.is_empty() and (new.date != @wedding.date or model.has_conflict(new, @booked))
  answer = outcome(@couple.put("/weddings/1", json.encode(new)))
  expect answer == if is_refused { "booked" } else { "204" }
  if not is_refused { @wedding = new }
  answer
}

fn Engagement.book(edit self, edit rng: Rng) -> Text {
  known = @shortlist + @booked
  id = known[rng.below(known.size)].id - rng.below(2)
  answer = outcome(post_booking(1, id))
  expect answer == (model.refusal(@wedding, @booked, @shortlist, id) else "201")
  if answer == "201" {
    @booked += @shortlist
      .filter(package => package.id == id)
      .map(package => samples.booked(package))
    @booked.sort_by(package => package.id)
  }

  answer
}

fn Engagement.cancel(edit self, edit rng: Rng) {
  if @booked.is_empty() { return }
  gone = @booked.remove(rng.below(@booked.size))
  expect planner().delete("/weddings/1/bookings/{gone.id}").status() == 204
}

// Returns whether there was a combination.
fn Engagement.check_replies(self) -> Bool {
  standing = @couple.get("/weddings/1/bookings")
  expect standing.int_at("committed_cents") == model.total(@booked, @wedding.guests)
  expect standing.json_at("still_needed") == json.encode(model.still_needed(@wedding, @booked))
  expect standing.int_at("packages.size") == @booked.size
  for at, package in @booked {
    expect standing.json_at("packages.{at}.terms") == json.encode(package.terms)
  }

  found = @couple.get("/weddings/1/combinations")
  @check_results(found, @wedding)
  not totals(found).is_empty()
}

fn Engagement.check_results(self, found: Reply, planned: Wedding) {
  ids = @booked.map(package => package.id)
  committed = model.total(@booked, planned.guests)
  unbooked = @shortlist.filter(package => not ids.has(package.id))
  together = (@booked + unbooked).sorted_by(package => package.id)
  cheapest = model.every_answer(planned, together).first_items(5).map(answer => answer.total_cents)
  expect found.int_at("guests") == planned.guests
  expect totals(found) == cheapest
  expect still_to_book(found) == cheapest.map(total => total - committed)
  expect found.json_at("clashes") == json.encode(model.clashes_shown(planned, together))
  expect found.int_at("left_out.size")
    == unbooked.count(package => not model.misfits(planned, package).is_empty())
}

// Tries a count, and then compares that with really changing to it and back.
fn Engagement.try_guests(self, edit rng: Rng) -> Reply {
  tried = Wedding { ..@wedding, guests: 1 + rng.below(5) }
  before = @couple.get("/weddings/1").body
  trial = @couple.get("/weddings/1/combinations?guests={tried.guests}")
  expect @couple.get("/weddings/1").body == before

  change = @couple.put("/weddings/1", json.encode(tried))
  if model.has_conflict(tried, @booked) {
    expect outcome(trial) == "booked" and change.body == trial.body
  } else {
    @check_results(trial, tried)
    expect change.status() == 204 and @couple.get("/weddings/1/combinations").body == trial.body
    expect @couple.put("/weddings/1", json.encode(@wedding)).status() == 204
  }

  trial
}

test "as everyone changes their minds, the bookings and the results stay the model's" {
  set_time_limit(120s)
  with_server(() => {
    var rng = random.new(1), answers = List<Text>(), built_around = 0
    var engagement = Engagement.begin(edit rng)
    for _ in 0..600 {
      match rng.below(9) {
        0 => engagement.revise_shortlist(edit rng)
        1 => engagement.cancel(edit rng)
        2 | 3 => engagement.change_terms(edit rng)
        4 | 5 => answers.push(engagement.change_wedding(edit rng))
        else => answers.push(engagement.book(edit rng))
      }

      if engagement.check_replies() and not engagement.booked.is_empty() { built_around += 1 }
    }

    expect built_around > 100
    for answer in "201 already_booked not_on_shortlist unavailable clash 204 booked".words() {
      expect answers.count(each => each == answer) > 5
    }
  })
}

test "a random trial gets the model's results, and the same reply as the real change" {
  set_time_limit(120s)
  with_server(() => {
    var rng = random.new(1), refused = 0, built_around = 0, with_left_out = 0
    var engagement = Engagement.begin(edit rng)
    for _ in 0..200 {
      match rng.below(8) {
        0 => engagement.revise_shortlist(edit rng)
        1 => engagement.cancel(edit rng)
        2 => _ = engagement.change_wedding(edit rng)
        3 | 4 => engagement.limit_guests(edit rng)
        else => _ = engagement.book(edit rng)
      }

      trial = engagement.try_guests(edit rng)
      if trial.status() == 409 {
        refused += 1
        continue
      }

      if trial.contains(`"booked":true`) { built_around += 1 }
      if trial.contains("too_few_guests") or trial.contains("too_many_guests") {
        with_left_out += 1
      }
    }

    expect refused > 20 and built_around > 20 and with_left_out > 20
  })
}
