// Short ways for tests to write weddings and packages.
import json
import time { Date }
import ./offer { Package, Terms }
import ./wedding { Guests, Needs, Wedding }

// It's on a Saturday.
pub fn wedding_for(take needs: Needs, guests: Guests = 100) -> Wedding {
  Wedding { date: Date { year: 2027, month: 6, day: 12 }, guests, needs }
}

// A package that includes the needs named in `includes`, such as "venue tables". `conditions` has
// any other members of its terms, as JSON. Its vendor's id is its own id divided by 10.
pub fn sample(id: Int, includes: Str, flat_cents: Int = 0, conditions: Str = "") -> Package {
  members = [
    `"name":` + json.quote("Package {id}"),
    `"includes":` + json.encode(includes.words().list()),
    `"price":` + json.object().put("flat_cents", flat_cents).finish(),
    copy conditions,
  ]
  terms = json.decode_strict<Terms>("\{{members.filter(member => member != "").join(",")}}")
  Package { id, vendor_id: id / 10, vendor_name: "Vendor {id / 10}", terms: Frozen.of(terms) }
}

pub fn booked(take package: Package) -> Package { Package { ..package, is_booked: true } }
