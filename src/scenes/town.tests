// The vendors and the couple that most tests of combinations and bookings start from.
//
// Ann's wedding has 100 guests, and needs a venue, tables and catering. All six of the town's
// packages are on her shortlist, and they make three combinations:
//
//     Meadow 200,000 + Truck 280,000 + its outside fee 50,000 + Rentals 200,000 =   730,000
//     Meadow 200,000 + Dinner 650,000 + Rentals 200,000                         = 1,050,000
//     Barn 500,000 + Dinner 650,000                                             = 1,150,000
//
// Rentals gets its minimum spend, for Tables and Power. A test that needs other terms revises them.
import json
import server/scenarios { Reply, TestClient }
import /src/planning/availability { Availability }
import /src/planning/offer { OutsideFee, Price, Suppliers, Terms }
import ./calls {
  Account, add_account, ids_in, outcome, planner, post_booking, set_shortlist, wedding,
}

pub table Vendor | id: Int | title: Str {
  feast          | 2       | "Feast"
  tacos          | 3       | "Tacos"
  barn           | 4       | "The Barn"
  meadow         | 5       | "The Meadow"
  rentals        | 6       | "Rentals"
}

pub table Offered | id: Int | vendor: Vendor {
  barn            | 1       | :barn
  meadow          | 2       | :meadow
  dinner          | 3       | :feast
  truck           | 4       | :tacos
  tables          | 5       | :rentals
  power           | 6       | :rentals
}

pub fn Offered.terms(self) -> Terms {
  match self {
    :barn => Terms {
      name: "Barn",
      includes: Set.of(["venue", "tables"]),
      price: Price { flat_cents: 500_000 },
      availability: Availability { max_guests: 120 },
      exclusive_suppliers: [Suppliers { need: "catering", vendor_ids: [Vendor.feast.id] }],
    }
    :meadow => Terms {
      name: "Meadow",
      includes: Set.of(["venue"]),
      price: Price { flat_cents: 200_000 },
      extra_needs: ["generator"],
      outside_fees: [
        OutsideFee {
          need: "catering",
          vendor_ids: [Vendor.feast.id],
          fee: Price { per_guest_cents: 500 },
        },
      ],
    }
    :dinner => Terms {
      name: "Dinner",
      includes: Set.of(["catering"]),
      price: Price { per_guest_cents: 6500 },
    }
    :truck => Terms {
      name: "Truck",
      includes: Set.of(["catering"]),
      price: Price { per_guest_cents: 2800 },
      minimum_spend_cents: 250_000,
    }
    :tables => Terms {
      name: "Tables",
      includes: Set.of(["tables"]),
      price: Price { flat_cents: 90_000 },
      minimum_spend_cents: 200_000,
    }
    :power => Terms {
      name: "Power",
      includes: Set.of(["generator"]),
      price: Price { flat_cents: 70_000 },
    }
  }
}

pub fn Offered.path(self) -> Text { "/packages/{@id}" }

pub fn offered_in(reply: Reply, list: Str) -> List<Offered> {
  ids_in(reply, list).map(id => Offered.all[id - 1])
}

pub const anns_wedding = 1

pub data Town { vendors: List<Account>, ann: Account, path: Text }

// The database has to be empty, so that the ids are those above.
pub fn Town.set_up() -> Town {
  vendors = Vendor.all.map(vendor => add_account(vendor.title, "vendor"))
  expect vendors.map(vendor => vendor.id) == Vendor.all.map(vendor => vendor.id)

  town = Town { vendors, ann: add_account("Ann", "couple"), path: "/weddings/{anns_wedding}" }
  for package in Offered.all {
    added = town.vendor(package.vendor).post("/packages", json.encode(package.terms()))
    expect added.int_at("id") == package.id
  }

  expect town.ann.plan("venue tables catering") == anns_wedding
  town.shortlist(Offered.all)
  town
}

// ## What the vendors do

pub fn Town.vendor(self, vendor: Vendor) -> TestClient { @vendors[Int(vendor)].client }

pub fn Town.revise(self, package: Offered, new_terms: Str) {
  expect @vendor(package.vendor).put(package.path(), new_terms).status() == 204
}

pub fn Town.withdraw(self, package: Offered) {
  expect @vendor(package.vendor).delete(package.path()).status() == 204
}

// ## What the planner does

pub fn Town.shortlist(self, listed: [Offered]) {
  expect set_shortlist(anns_wedding, listed.map(package => package.id)) == "204"
}

pub fn book(package: Offered, wedding_id: Int = anns_wedding, by: TestClient = planner()) -> Text {
  outcome(post_booking(wedding_id, package.id, by))
}

pub fn cancel(
  package: Offered,
  wedding_id: Int = anns_wedding,
  by: TestClient = planner(),
) -> Text {
  outcome(by.delete("/weddings/{wedding_id}/bookings/{package.id}"))
}

// ## What Ann does

pub fn Town.change(self, guests: Int = 100, date: Str = "2027-06-12") -> Text {
  outcome(@ann.client.put(@path, wedding("venue tables catering", guests, date)))
}

pub fn Town.delete(self) -> Text { outcome(@ann.client.delete(@path)) }

pub fn Town.search(self, query: Str = "") -> Reply {
  @ann.client.get("{@path}/combinations{query}")
}

pub fn Town.bookings(self) -> Reply { @ann.client.get("{@path}/bookings") }

pub fn Town.booked(self) -> List<Offered> { offered_in(@bookings(), "packages") }

pub fn Town.expect_standing(self, committed_cents: Int, still_needed: Str) {
  reply = @bookings()
  expect reply.int_at("committed_cents") == committed_cents
  expect reply.json_at("still_needed") == json.encode(still_needed.words().list())
}
