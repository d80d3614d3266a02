# Wedding Packages Without Gaps

This is an HTTP service for a wedding planner, and it keeps its data in Postgres. It answers one
question: which vendors' packages, taken together, cover all that a wedding needs for the least money?

Vendors enter their packages, a couple lists what their wedding needs, and the planner shortlists some
packages. The service then finds the cheapest complete combinations for the date and guest count. Each
has its true total, with minimum spends and fees for outside vendors, and shows what's paid for twice
and what extra needs its packages create. As the couple books packages, the planner records them, and
the rest is planned around those.

## Running it
You need Stet, and Postgres 14 or later. These commands build the server, choose a token for the first
planner, and start the server on a development database, which Stet sets up for you.

```sh
stet build
export PLANNER_TOKEN=$(openssl rand -hex 16)
kit/bin/with-database tmp/main &
```

To use a database of your own, start it with `DATABASE_URL=postgres://localhost/weddings tmp/main`. It
listens on 127.0.0.1:8080, unless you set HOST or PORT.

## An example
Once the server says that it's ready, run these in the same shell. They need an empty database. First
the planner adds four vendors and a couple, who enter their packages and their wedding.

```sh
call() { curl -s "127.0.0.1:8080$3" -X "$2" -H "Authorization: Bearer $1" --json "${4:-}"; echo; }
account() {
  id=$(call $PLANNER_TOKEN POST /accounts "{\"name\":\"$1\",\"role\":\"$2\"}" | tr -dc 0-9)
  call $PLANNER_TOKEN POST /accounts/$id/token | cut -d'"' -f4
}
feast=$(account Feast vendor)  # This is vendor 2.
barn=$(account "The Barn" vendor)
meadow=$(account "The Meadow" vendor)
rentals=$(account Rentals vendor)
ann=$(account "Ann and Bo" couple)

call $feast POST /packages '{"name":"Dinner","includes":["catering"],"price":{"per_guest_cents":6500}}'
call $barn POST /packages '{"name":"Barn hire","includes":["venue","tables"],"price":{"flat_cents":500000},
  "availability":{"max_guests":120},"exclusive_suppliers":[{"need":"catering","vendor_ids":[2]}]}'
call $meadow POST /packages '{"name":"Meadow hire","includes":["venue"],"price":{"flat_cents":300000},
  "extra_needs":["generator"],"outside_fees":[{"need":"catering","fee":{"flat_cents":50000}}]}'
call $rentals POST /packages '{"name":"Tables and power","includes":["tables","generator"],
  "price":{"flat_cents":270000},"minimum_spend_cents":300000}'
call $ann POST /weddings '{"date":"2027-06-12","guests":100,"needs":["venue","tables","catering"]}'
```

The packages get the ids 1 to 4, and the wedding gets 1. The planner shortlists all four, and the couple
asks for the cheapest combination.

```sh
call $PLANNER_TOKEN PUT /weddings/1/shortlist '{"package_ids":[1,2,3,4]}'
call $ann GET '/weddings/1/combinations?limit=1'
```

It's the Barn, at $11,500. The replies are shown here with line breaks added.

```json
{"guests":100,"combinations":[{"total_cents":1150000,"still_to_book_cents":1150000,
  "packages":[
    {"id":1,"name":"Dinner","vendor_id":2,"vendor_name":"Feast","includes":["catering"],"booked":false},
    {"id":2,"name":"Barn hire","vendor_id":3,"vendor_name":"The Barn","includes":["venue","tables"],"booked":false}],
  "charges":[
    {"kind":"per_guest_price","vendor_id":2,"package_id":1,"cents":650000},
    {"kind":"flat_price","vendor_id":3,"package_id":2,"cents":500000}],
  "paid_twice":[],"extra_needs":[]}],
 "left_out":[],"gaps":[],"clashes":[]}
```

The Meadow looks cheaper, but comes to $13,000. With 150 guests, which is too many for the Barn, it's
the only choice, at $16,250. The couple stays at 100 and the planner books the Barn, which leaves
$6,500 of catering still to book.

```sh
totals() { call $ann GET "/weddings/1/combinations$1" | grep -o '"total_cents[^,]*,[^,]*'; }
totals ''
totals '?guests=150'
call $PLANNER_TOKEN POST /weddings/1/bookings '{"package_id":2}'
totals ''
```

```text
"total_cents":1150000,"still_to_book_cents":1150000
"total_cents":1300000,"still_to_book_cents":1300000
"total_cents":1625000,"still_to_book_cents":1625000
{"package_id":2}
"total_cents":1150000,"still_to_book_cents":650000
```

## Routes
Each route takes a bearer token. Lists take `limit` and `after`, and return `items` and `next`. A write may
be retried safely under an `Idempotency-Key` header, except the one that makes a token.

| Route | Who | What it does |
|-|-|-|
| `POST /accounts`, `GET /accounts` | Planner | Adds a `name` with a `role` (`vendor`, `couple` or `planner`), or lists them |
| `POST /accounts/:id/token` | Planner | Makes a token, which replaces the last. To replace the first planner's, change PLANNER_TOKEN |
| `GET /vendors`, `GET /needs` | All | Lists the vendors and the needs that terms and weddings may name |
| `POST /needs` | Planner | Adds a need's `name`. Common ones are there already |
| `POST /packages`, `PUT` or `DELETE /packages/:id` | Vendor | Enters, replaces or withdraws a package's terms |
| `GET /packages`, `GET /packages/:id` | Vendor, planner | A vendor's own, or all for a planner. Filter by `vendor_id` or `includes` |
| `POST /weddings`, `PUT` or `DELETE /weddings/:id` | Couple | Enters, replaces or deletes a `date`, `guests` and `needs` |
| `GET /weddings`, `GET /weddings/:id` | Couple, planner | A couple's own, or all for a planner |
| `PUT /weddings/:id/shortlist` | Planner | Replaces its `package_ids` |
| `GET /weddings/:id/shortlist` | Couple, planner | Shows those packages' terms |
| `GET /weddings/:id/combinations` | Couple, planner | Finds the cheapest `limit`, which is 5 unless you ask for 1 to 50. With `guests`, it tries that count |
| `POST /weddings/:id/bookings` | Planner | Books a `package_id` from the shortlist, and sends that back |
| `DELETE /weddings/:id/bookings/:package_id` | Planner | Cancels a booking |
| `GET /weddings/:id/bookings` | Couple, planner | Shows what's booked, what it costs and what's still needed |

**A package's terms.** The first three are required. A rule's `vendor_ids` are the vendors that it
approves of, besides the package's own. A need may have one rule in `required_suppliers` and one in
`exclusive_suppliers`. A second gets 400, with a `field` such as `exclusive_suppliers.catering`.

| Field | Meaning |
|-|-|
| `name` | What it's called |
| `includes` | The needs that it covers |
| `price` | `flat_cents`, `per_guest_cents` or both. It has to name one, which may be 0, or it gets 400 |
| `availability` | Any of `min_guests`, `max_guests`, `first_date`, `last_date`, `weekdays` (such as `["saturday"]`) and `closed_on` (dates) |
| `minimum_spend_cents` | The least that this vendor is paid, for all of its packages in the combination |
| `extra_needs` | What the wedding then also needs, from any vendor |
| `required_suppliers` | `[{need, vendor_ids}]`. The need has to be booked from an approved vendor |
| `exclusive_suppliers` | `[{need, vendor_ids}]`. Nobody else may supply the need |
| `outside_fees` | `[{need, vendor_ids, fee}]`. The `fee`, which is like a `price`, is charged for each other vendor who supplies the need |

**The results.** Each of the `combinations` has `total_cents`, `still_to_book_cents`, `packages` and
`charges`, and each of its packages says whether it's `booked`. Its `paid_twice` has the needs that
several of the packages include, and its `extra_needs` has those that they create and the couple didn't
list. Beside the combinations, `guests` is the count that they were worked out for, and `left_out` has
the packages that don't take the date or that count. `gaps` has the needs that no remaining package can
cover, which may be the couple's, or a remaining package's extra needs and required suppliers.

**Trying another guest count.** `GET /weddings/:id/combinations?guests=150` gets the reply that the
wedding would get if it were changed to 150 guests, and stores nothing. The count is one whole number
from 1 to 10,000, and anything else gets 400 with the `field` `guests`. Bookings are priced for that
count too, so a trial's `still_to_book_cents` may not match the `committed_cents` that's shown for the
real wedding. If a booking's kept terms don't take the count, the trial gets 409 with the code
`booked`, as the change would.

That route takes no option but `guests` and `limit`, spelled just so. Any other, such as `guest` or
`date`, gets 400 with the code `unknown_name`, and its name as the `field`.

**Why nothing fits.** If there's no combination, there's always a gap or a clash. `clashes` is empty if
there's a combination, or if one of the couple's own needs is a gap. Otherwise it lists every clash
among the packages that take the date and guest count, and not only those that decide the matter. So
settling one may not be enough, or may not be needed. Lists of ids are ascending.

| `reason` | Other fields | Listed |
|-|-|-|
| `exclusive_supplier` | `package_id`, `need`, `barred_package_ids` | Once for each package and need where its exclusive rule bars another package, in order of `package_id` and then `need` |
| `one_venue` | `package_ids` | Last, if two or more packages include `venue`. It names them all |

## Bookings
**Record a booking before the vendor closes the date.** A package that no longer takes the date can't
be booked. Once it's booked, this wedding keeps all of its terms as they were, even if the vendor
changes or withdraws it, or it leaves the shortlist. The shortlist still shows current terms. A booking
doesn't hold the date against other weddings, and vendors don't see it.

A booking that's refused gets 409, with the first `code` that applies:

| `code` | Why |
|-|-|
| `already_booked` | This wedding has booked it |
| `not_on_shortlist` | It isn't on this wedding's shortlist |
| `unavailable` | It doesn't take the date or the guest count |
| `clash` | It and a booked package both include `venue`, or either one's exclusive rule bars the other |
| `over_quota` | The wedding has 100 bookings |

Every combination has every booked package, even one that the couple could do without, and its
`still_to_book_cents` is its total less `committed_cents`. `gaps` and `clashes` count booked packages
as being on the shortlist, and they're never in `left_out`. `GET /weddings/:id/bookings` gives:

| Field | Meaning |
|-|-|
| `packages` | The booked packages on their kept terms, in order of id |
| `charges`, `committed_cents` | The bill for those alone, with minimum spends and the outside fees among them |
| `still_needed` | The couple's needs, and the bookings' extra needs and required suppliers, that the bookings don't yet meet, in order of name. Only an approved vendor's booking meets a required supplier |

While anything is booked, a new date gets 409 with the code `booked`, as does a guest count that any
of the kept terms don't take. A build from before bookings would allow those, so it won't start on a
database that this one has used.

Deleting a wedding gets 409 `booked` too, and changes nothing, until a planner has cancelled all of its
bookings.

## Limits
| What | At most |
|-|-|
| A vendor's packages | 1,000 |
| A couple's weddings | 100 |
| A wedding | 10,000 guests, 200 packages on its shortlist, and 100 bookings |
| An amount | 1,000,000,000 cents |
| A list | 100 needs, 100 vendors, 20 rules or 2,000 dates |
| A request | 64 KiB |
| An account's searches at the same time, on one copy of the server | 4, and a fifth gets 429 |

Results that are too large for a request's memory get 507. If 100 booked vendors each charge 20 fees
for all of the others, a combination has 198,200 charges, so one fits and five don't.

## How long a search takes
Shortlists of 200 packages for 20 needs usually take under a second, and a few seconds if most of the
packages are bundles or have several conditions. Two kinds take under a second at any `limit`, if each
package includes one need and there are no other conditions:
- A venue has a minimum spend. The last case below is the exception.
- Any of a venue's packages have outside fees, and each outside vendor sells one package. There may be
  other venues.

A search that runs out of its 8 seconds gets 422 `search_too_long`, and never the best so far. That
depends more on a shortlist's conditions than on its length. These can be slow:

| Shortlist | Packages |
|-|-|
| A venue has outside fees on eight needs, and eight vendors each sell all eight separately, at close prices. This gets 422 even with `limit=1` | 65 |
| Six vendors each sell all of 18 needs separately, at close prices and under high minimum spends. Most of these are quick, but some aren't | 108 |
| Bundles at one price each include ten of 100 needs | 200 |
| A venue with a minimum spend sells more than 30 needs, each at the same percentage over a rival's price that has odd cents. Many of these are quick too | About 200 |

Shorter ones of those kinds can be slow as well. A lower `limit` or fewer packages usually helps.

## What's proved, and what's only tested
`stet prove` checks the proofs, and `stet test --scripts` runs the tests.

**These rules are checked on every search.** The check is proved right, and if a combination fails it,
so does the request.
- A combination covers the couple's needs, and its own packages' extra needs and required suppliers.
- It breaks no exclusive supplier rule, and has at most one venue and no package twice.
- Each of its packages takes the date and the guest count, and it has every booked package.

**These things are proved.**
- Combinations are made only from the bookings and the shortlist that were loaded for the wedding, for
  the guest count that was asked for. There are at most `limit`, in order of total. Asking for them
  saves nothing, so a trial can't change the wedding.
- The charges for a combination, or for the bookings that are shown, are just what their terms ask for,
  with each minimum spend and outside fee that's due. They add up to the total, to the cent.
- What's still to book is the total less the bill for the booked packages, and neither is negative.
- `paid_twice`, `extra_needs`, `left_out`, `gaps` and `clashes` say nothing false, and miss nothing. If
  there's no combination, gap or clash, then the remaining packages together are complete and don't clash.
- Bookings are compatible if none clashes with another or is there twice, and each takes the date and
  the guest count. The rule for booking allows a shortlisted package just when there are under 100
  bookings and they'd stay compatible. The rule for changing a booked wedding allows it just when the
  date is the same and they'd stay compatible.
- Only a couple or a planner can read a shortlist, and only a planner counts as staff. Anyone else's
  only other way to read others' rows is the list of vendors' names.

The proofs about a reply cover only one that succeeds, from the rows that the database returned until
it's written as JSON. They don't look inside the SQL. They trust the library's calendar, and that the
library gives callers just their own rows unless they're staff.

**These things are only tested,** many of them against slow, simple models on random inputs.
- The search finds the cheapest combinations, misses none, and shows none that's padded or repeated.
  An empty result always has a gap or a clash. A search that found nothing would pass the proofs.
- The routes load the right rows and obey the rules for booking and changing, even when requests
  arrive together or are retried. A booking keeps its terms and lasts until a planner cancels it, and
  the bookings route shows the right packages and `still_needed`.
- A trial gets the very reply or refusal that the real change would.
- Bad input gets the right refusal, every option is obeyed or refused, and lists are in the right order.
- Signing in finds the right account, and a replaced token stops working.
- No reply gives a vendor a competitor's prices, or gives a wedding's details to a vendor or another
  couple. The tests don't look at how long a reply takes, and ids show how many rows there are.
- The search finishes on long shortlists. Only those in test/easy_shortlists.py are held to a second.
