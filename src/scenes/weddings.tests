// Weddings and their shortlists, before anything is booked.
import tasks
import server/scenarios { TestClient }
import /src/main { with_server }
import ./calls { add_account, ids_in, outcome, planner, set_shortlist, wedding }

with main

// ## Weddings

test "a couple enters a wedding, changes it and deletes it" {
  with_server(() => {
    ann = add_account("Ann", "couple")
    path = "/weddings/{ann.plan("venue tables")}"
    expect ann.client.get(path).body
      == `{"id":1,"couple_id":2,"date":"2027-06-12","guests":100,"needs":["venue","tables"]}`

    expect ann.client.put(path, wedding("cake", 80, "2028-02-29")).status() == 204
    expect ann.client.get(path).body
      == `{"id":1,"couple_id":2,"date":"2028-02-29","guests":80,"needs":["cake"]}`

    expect ann.client.delete(path).status() == 204
    expect ann.client.get(path).status() == 404
  })
}

test "a wedding needs a real date, some guests and needs that exist" {
  with_server(() => {
    ann = add_account("Ann", "couple")
    path = "/weddings/{ann.plan("venue")}"
    for bad in [
      wedding(""),
      wedding("caterer"),
      wedding("venue", guests: 0),
      wedding("venue", guests: 10_001),
      wedding("venue", date: "2027-02-29"),
      wedding("venue", date: "0000-01-01"),
    ] {
      expect ann.client.post("/weddings", bad).status() == 400
      expect ann.client.put(path, bad).status() == 400
    }
  })
}

test "a wedding is seen by its couple and the planners, and by nobody else" {
  with_server(() => {
    (ann, bo) = (add_account("Ann", "couple"), add_account("Bo", "couple"))
    (anns, bos) = (ann.plan("venue"), bo.plan("venue"))
    expect ids_in(bo.client.get("/weddings")) == [bos]
      and ids_in(planner().get("/weddings")) == [anns, bos]
    expect bo.client.get("/weddings/{anns}").status() == 404
    expect bo.client.put("/weddings/{anns}", wedding("cake")).status() == 404
    expect bo.client.delete("/weddings/{anns}").status() == 404

    barn = add_account("The Barn", "vendor").client
    expect barn.get("/weddings").status() == 403 and barn.get("/weddings/{anns}").status() == 403
    expect barn.post("/weddings", wedding("venue")).status() == 403
  })
}

test "a past date is taken, and deleting a wedding frees the quota" {
  with_server(() => {
    (ann, past) = (add_account("Ann", "couple").client, wedding("venue", date: "2020-02-29"))
    for _ in 0..100 { expect outcome(ann.post("/weddings", past)) == "201" }
    expect outcome(ann.post("/weddings", past)) == "over_quota"
    expect outcome(ann.delete("/weddings/1")) == "204"
    expect outcome(ann.post("/weddings", past)) == "201"
  })
}

test "requests at the same time can't take a couple past their quota" {
  with_server(() => {
    ann = add_account("Ann", "couple")
    for _ in 0..99 { _ = ann.plan("venue") }
    statuses = tasks.map_index(3, _ => ann.client.post("/weddings", wedding("venue")).status())
    expect statuses.sorted() == [201, 409, 409]
  })
}

// ## Shortlists

fn shortlisted(client: TestClient, wedding_id: Int) -> List<Int> {
  ids_in(client.get("/weddings/{wedding_id}/shortlist"), "packages")
}

test "a planner replaces one wedding's shortlist, which only its couple sees" {
  with_server(() => {
    (ann, bo) = (add_account("Ann", "couple"), add_account("Bo", "couple"))
    barn = add_account("The Barn", "vendor")
    (hire, bar) = (barn.offer("venue", 5000), barn.offer("bar", 900))
    (anns, anns_other, bos) = (ann.plan("venue"), ann.plan("bar"), bo.plan("venue"))
    expect set_shortlist(anns, [bar, hire]) == "204" and set_shortlist(bos, [bar]) == "204"
    expect shortlisted(ann.client, anns) == [hire, bar]
    expect shortlisted(ann.client, anns_other).is_empty()
    expect ann.client.get("/weddings/{anns}/shortlist").json_at("packages")
      == barn.client.get("/packages").json_at("items")

    expect set_shortlist(anns, []) == "204" and shortlisted(ann.client, anns).is_empty()
    expect shortlisted(planner(), bos) == [bar]

    expect ann.client.get("/weddings/{bos}/shortlist").status() == 404
    expect barn.client.get("/weddings/{bos}/shortlist").status() == 403
    for other in [ann, barn] {
      expect set_shortlist(anns, [hire], by: other.client) == "403"
    }
  })
}

test "a refused shortlist leaves the last one, and a withdrawn package leaves it" {
  with_server(() => {
    barn = add_account("The Barn", "vendor")
    (hire, bar) = (barn.offer("venue", 5000), barn.offer("bar", 900))
    ann = add_account("Ann", "couple")
    id = ann.plan("venue")
    expect set_shortlist(id, [hire, bar]) == "204"
    expect set_shortlist(id, [hire, 99]) == "400" and set_shortlist(id, [hire, hire]) == "400"
    expect set_shortlist(99, []) == "404"
    expect shortlisted(planner(), id) == [hire, bar]

    expect barn.client.delete("/packages/{hire}").status() == 204
    expect shortlisted(planner(), id) == [bar]
    expect ann.client.delete("/weddings/{id}").status() == 204
  })
}

test "an unknown wedding is refused before an unknown package is" {
  with_server(() => {
    id = add_account("Ann", "couple").plan("venue")
    expect set_shortlist(99, [99]) == "404"
    refusal = planner().put("/weddings/{id}/shortlist", `{"package_ids":[99]}`)
    expect refusal.status() == 400 and refusal.text_at("code") == "unknown_package"
  })
}

test "two shortlists that are saved at the same time aren't mixed" {
  with_server(() => {
    barn = add_account("The Barn", "vendor")
    lists = List.filled_by(2, _ => [barn.offer("venue", 1), barn.offer("bar", 1)][..].sorted())
    id = add_account("Ann", "couple").plan("venue")
    expect tasks.map_index(2, at => set_shortlist(id, lists[at])) == ["204", "204"]
    expect lists.has(shortlisted(planner(), id))
  })
}
