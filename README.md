# Wedding Packages Without Gaps

A wedding planner's HTTP service, on Postgres. Vendors enter packages, a couple lists what their
wedding needs, and the planner shortlists some packages. The service then finds the cheapest complete
combinations for the date and guest count. Each has its true total, with minimum spends and fees for
outside vendors, and shows what's paid for twice and what extra needs its packages create. As the
couple books packages, the planner records them, and the rest is planned around those.

## Running it
Build it with `stet build`, which writes tmp/main. Then give it a Postgres database, version 14 or
later, and a token for the first planner. It listens on 127.0.0.1:8080, unless you set HOST or PORT.

    export PLANNER_TOKEN=$(openssl rand -hex 16)
    DATABASE_URL=postgres://localhost/weddings tmp/main &

## An example
On an empty database, this finds that the Barn comes to $11,500, and the cheaper-looking Meadow to
$13,000. Then it tries 150 guests, which is too many for the Barn, and the Meadow comes to $16,250.

```sh
call() { curl -s "127.0.0.1:8080$3" -X "$2" -H "Authorization: Bearer $1" --json "${4:-}"; echo; }
account() {
  id=$(call $PLANNER_TOKEN POST /accounts "{\"name\":\"$1\",\"role\":\"$2\"}" | tr -dc 0-9)
  call $PLANNER_TOKEN POST /accounts/$id/token | cut -d'"' -f4
}
feast=$(account Feast vendor)  # This is vendor 2.
barn=$(account "The Barn" vendor)
meadow=$(account "The Meadow" vendor)
rentals=$(account Rentals vendor)
ann=$(account "Ann and Bo" couple)

call $feast POST /packages '{"name":"Dinner","includes":["catering"],"price":{"per_guest_cents":6500}}'
call $barn POST /packages '{"name":"Barn hire","includes":["venue","tables"],"price":{"flat_cents":500000},
  "availability":{"max_guests":120},"exclusive_suppliers":[{"need":"catering","vendor_ids":[2]}]}'
call $meadow POST /packages '{"name":"Meadow hire","includes":["venue"],"price":{"flat_cents":300000},
  "extra_needs":["generator"],"outside_fees":[{"need":"catering","fee":{"flat_cents":50000}}]}'
call $rentals POST /packages '{"name":"Tables and power","includes":["tables","generator"],
  "price":{"flat_cents":270000},"minimum_spend_cents":300000}'

call $ann POST /weddings '{"date":"2027-06-12","guests":100,"needs":["venue","tables","catering"]}'
call $PLANNER_TOKEN PUT /weddings/1/shortlist '{"package_ids":[1,2,3,4]}'
call $ann GET /weddings/1/combinations
call $ann GET '/weddings/1/combinations?guests=150'
```

## Routes
Each takes a bearer token. Lists take `limit` and `after`, and return `items` and `next`. A write may
be retried safely under an `Idempotency-Key` header, except the one that makes a token.

| Route | Who | What it does |
|-|-|-|
| `POST /accounts`, `GET /accounts` | Planner | Adds a `name` with a `role` (`vendor`, `couple` or `planner`), or lists them |
| `POST /accounts/:id/token` | Planner | Makes a token, which replaces the last. To replace the first planner's, change PLANNER_TOKEN |
| `GET /vendors`, `GET /needs` | All | Lists the vendors and the needs that terms and weddings may name |
| `POST /needs` | Planner | Adds a need's `name`. Common ones are there already |
| `POST /packages`, `PUT` or `DELETE /packages/:id` | Vendor | Enters, replaces or withdraws a package's terms |
| `GET /packages`, `GET /packages/:id` | Vendor, planner | A vendor's own, or all for a planner. Filter by `vendor_id` or `includes` |
| `POST /weddings`, `PUT` or `DELETE /weddings/:id` | Couple | Enters, replaces or deletes a `date`, `guests` and `needs` |
| `GET /weddings`, `GET /weddings/:id` | Couple, planner | A couple's own, or all for a planner |
| `PUT /weddings/:id/shortlist` | Planner | Replaces its `package_ids` |
| `GET /weddings/:id/shortlist` | Couple, planner | Shows those packages' terms |
| `GET /weddings/:id/combinations` | Couple, planner | Finds the cheapest `limit`, which is 5 unless you ask for 1 to 50. With `guests`, it tries that count |
| `POST /weddings/:id/bookings` | Planner | Books a `package_id` from the shortlist, and sends that back |
| `DELETE /weddings/:id/bookings/:package_id` | Planner | Cancels a booking |
| `GET /weddings/:id/bookings` | Couple, planner | Shows what's booked, what it costs and what's still needed |

**A package's terms.** The first three are required. A rule's `vendor_ids` are the vendors that it
approves of, besides the package's own. A need may have one rule in `required_suppliers` and one in
`exclusive_suppliers`. A second gets 400, with a `field` such as `exclusive_suppliers.catering`.

| Field | Meaning |
|-|-|
| `name` | What it's called |
| `includes` | The needs that it covers |
| `price` | `flat_cents`, `per_guest_cents` or both. It has to name one, which may be 0, or it gets 400 |
| `availability` | Any of `min_guests`, `max_guests`, `first_date`, `last_date`, `weekdays` (such as `["saturday"]`) and `closed_on` (dates) |
| `minimum_spend_cents` | The least that this vendor is paid, for all of its packages in the combination |
| `extra_needs` | What the wedding then also needs, from any vendor |
| `required_suppliers` | `[{need, vendor_ids}]`. The need has to be booked from an approved vendor |
| `exclusive_suppliers` | `[{need, vendor_ids}]`. Nobody else may supply the need |
| `outside_fees` | `[{need, vendor_ids, fee}]`. The `fee`, which is like a `price`, is charged for each other vendor who supplies the need |

**The results.** Each of the `combinations` has `total_cents`, `still_to_book_cents`, `packages`,
`charges`, `paid_twice` and `extra_needs`, and each of its packages says whether it's `booked`. Beside
them, `guests` is the count that they were worked out for, `left_out` has the packages that don't take
the date or that count, and `gaps` has the needs that nothing on the shortlist can cover.

**Trying another guest count.** `GET /weddings/:id/combinations?guests=150` gets the reply that the
wedding would get if it were changed to 150 guests, and stores nothing. The count is one whole number
from 1 to 10,000, and anything else gets 400 with the `field` `guests`. Bookings are priced for that
count too, so a trial's `still_to_book_cents` may not match the `committed_cents` that's shown for the
real wedding. If a booking's kept terms don't take the count, the trial gets 409 with the code
`booked`, as the change would.

That route takes no option but `guests` and `limit`, spelled just so. Any other, such as `guest` or
`date`, gets 400 with the code `unknown_name`, and its name as the `field`.

**Why nothing fits.** If there's no combination, there's always a gap or a clash. `clashes` is empty if
there's a combination, or if one of the couple's own needs is a gap. Otherwise it lists every clash
among the packages that take the date and guest count, and not only those that decide the matter. So
settling one may not be enough, or may not be needed. Lists of ids are ascending.

| `reason` | Other fields | Listed |
|-|-|-|
| `exclusive_supplier` | `package_id`, `need`, `barred_package_ids` | Once for each package and need where its exclusive rule bars another package, in order of `package_id` and then `need` |
| `one_venue` | `package_ids` | Last, if two or more packages include `venue`. It names them all |

## Bookings
**Record a booking before the vendor closes the date.** A package that no longer takes the date can't
be booked. Once it's booked, this wedding keeps all of its terms as they were, even if the vendor
changes or withdraws it, or it leaves the shortlist. The shortlist still shows current terms. A booking
doesn't hold the date against other weddings, and vendors don't see it.

A booking that's refused gets 409, with the first `code` that applies:

| `code` | Why |
|-|-|
| `already_booked` | This wedding has booked it |
| `not_on_shortlist` | It isn't on this wedding's shortlist |
| `unavailable` | It doesn't take the date or the guest count |
| `clash` | It and a booked package both include `venue`, or either one's exclusive rule bars the other |
| `over_quota` | The wedding has 100 bookings |

Every combination has every booked package, even one that the couple could do without, and its
`still_to_book_cents` is its total less `committed_cents`. `gaps` and `clashes` count booked packages
as being on the shortlist, and they're never in `left_out`. `GET /weddings/:id/bookings` gives:

| Field | Meaning |
|-|-|
| `packages` | The booked packages on their kept terms, in order of id |
| `charges`, `committed_cents` | The bill for those alone, with minimum spends and the outside fees among them |
| `still_needed` | The couple's needs, and the bookings' extra needs and required suppliers, that the bookings don't yet meet, in order of name |

While anything is booked, a new date gets 409 with the code `booked`, as does a guest count that any
of the kept terms don't take. A build from before bookings would allow those, so it won't start on a
database that this one has used.

Deleting a wedding gets 409 `booked` too, and changes nothing, until a planner has cancelled all of its
bookings.

## What's proved, and what's tested
**Checked on every search.** Each combination that the search finds is checked before it's shown. The
check is proved to pass just those that keep all of these rules:
- It covers every need of the couple's, and every extra need and required supplier of its packages.
- It breaks no exclusive supplier rule.
- Each of its packages takes the date and the guest count.
- It has at most one venue, and no package twice.

A second check sees that it has every booked package. If either check fails, so does the request.

**Proved** of each successful reply from `GET /weddings/:id/combinations`:
- `guests` is the count that was asked for, or else the wedding's own. All that follows holds for that
  count, with the wedding's own date and needs.
- Each combination has every one of the wedding's bookings, whatever count is tried.
- Each combination passed those checks for the wedding in the path, and has only that wedding's
  bookings, on their kept terms, and other packages from its shortlist. Just the bookings are marked
  `booked`. There are at most `limit` combinations, and none costs less than the one before it.
- What's still to book is the total less the bill for the combination's booked packages alone, and
  neither is negative.
- The charges add up to the total, to the cent, and none is negative.
- Each charge is the amount that one of the packages' terms asks for.
- Outside fees apart, each vendor gets exactly its packages' prices or its highest minimum spend,
  whichever is more.
- Each outside fee that's due is charged once, at its highest rate, and no other is charged.
- `paid_twice` has just the needs that several of the packages include, and `extra_needs` has just
  those that they create and the couple didn't list. Each names the right packages.
- `left_out` has just the packages that don't take the date or the guest count, each with a reason
  that's true. The others are the remaining packages.
- `gaps` has just the needs that no remaining package can cover. Those may be the couple's, or a
  remaining package's extra needs and required suppliers.
- `clashes` is empty if there's a combination, or if one of the couple's needs has no supplier.
  Otherwise it has every clash among the remaining packages and no other, and each entry has just the
  right ids, in ascending order.
- If there's no combination, gap or clash, then the remaining packages, taken all together, cover
  every need and break no rule. That the search then finds a combination is only tested.

That route is also proved to be one that only reads, and the compiler checks that such a route saves
nothing. So a trial can't change the wedding.

**Proved** of each successful reply from `GET /weddings/:id/bookings`: the charges are the true bill for
the packages shown, by the same rules, and add up to `committed_cents`. Working out which needs some
packages leave unmet is proved too. That the reply shows this wedding's bookings, with their unmet needs
as `still_needed`, is only tested.

These proofs begin with the rows that the database returned, and end before the reply is written as
JSON. They trust the library's calendar. A search that found nothing, or gave up, would pass them.

**Proved** of the decisions to book a package and to change a wedding. Bookings are sound if none
clashes with another, none is there twice, and each takes the date and the guest count.
- A shortlisted package may be booked just when there are under 100 bookings and they'd stay sound.
- A wedding that has bookings may change just when its date is the same and they'd stay sound.

That the routes give those decisions the right rows and obey them, even when requests arrive together,
is only tested. It's also only tested that a trial is refused just when the real change would be, and
that a booking is never in `left_out`.

**Proved** of every route, about who reads prices:
- Only a couple's or a planner's request reads a shortlist. That a couple reads only their own is
  only tested.
- No role but the planner's counts as staff.
- The compiler also checks that the only other way to read others' rows without being staff is the
  function that lists the vendors' names.

These trust the server library to give a caller just their own rows, and all rows only to staff. They
don't look inside the SQL, or show that signing in finds the right account and role.

**Only tested:**
- That the combinations shown are the cheapest, that none is missing, and that none is padded or
  shown twice. Slow, simple models that share no code with the search have to agree with it:
  - on 3,000 random shortlists of up to 10 packages, and 6,000 of up to 11 with bookings, by trying
    every subset
  - on 1,000 of up to 40 packages for up to 14 needs, and 2,000 with bookings
  - on the totals for five of 200 packages for 20 needs, each made of five separate markets
  - on the 50 lowest totals for 108 of up to 200 packages and 100 needs, where a venue has a minimum
    spend, and for 100 where any of a venue's packages may have outside fees
- That an empty result always has a gap or a clash, and that the clashes are in order with none
  listed twice. On 5,000 random shortlists, they have to be those of a slow model.
- That a booking's terms stay as they were, which refusal a booking gets, and the order of a wedding's
  bookings and of `still_needed`. Through 600 random bookings, cancellations and changes to the terms,
  the shortlist and the wedding, the server's replies have to be those of a slow model.
- That a booking lasts until a planner cancels it. No route lets a couple or a vendor change one, a
  booking and a deletion that arrive together never both succeed, and the database itself refuses to
  delete a wedding that has bookings.
- That a trial gets the very reply that the real change would, and that a bad count gets 400. Each of
  200 random trials is compared with a slow model, and with changing the wedding to that count.
- That every option on the combinations is either obeyed or refused, in 400 random queries.
- That a price or a fee with no amount is refused, as are two supplier rules for one need, and that
  such terms still load if they're already stored.
- That the estimate by which the search drops a branch is never too high. On 2,000 shortlists of 9
  packages, it's compared with every way to complete the branch. The part of a minimum spend that it
  counts as wasted is compared with every set of purchases, 10,000 times.
- That no reply to a vendor gives away a competitor's prices, and none to a vendor or another couple
  gives away a wedding's date, guests, needs or bookings. Three tests run the server with two
  different secrets, and outsiders have to get the same replies from every route. Another tries each
  route with other people's ids. None looks at how long a reply takes, and ids show how many rows
  there are.
- Storing and loading the terms, retries, requests at the same time, and that a replaced token stops
  working.
- Speed. The search has to finish, with the right totals, on 300 shortlists where a few cheap needs
  have every kind of condition, and on 40 where a vendor's minimum spend covers many packages. It
  has to finish on those above too. Only the four shortlists in test/easy_shortlists.py are timed, at
  under a second each.

## Limits
| What | At most |
|-|-|
| A vendor's packages | 1,000 |
| A couple's weddings | 100 |
| A wedding | 10,000 guests, 200 packages on its shortlist, and 100 bookings |
| An amount | 1,000,000,000 cents |
| A list | 100 needs, 100 vendors, 20 rules or 2,000 dates |
| A request | 64 KiB |
| An account's searches at the same time, on one copy of the server | 4, and a fifth gets 429 |

Results that are too large for a request's memory get 507. If 100 booked vendors each charge 20 fees
for all of the others, a combination has 198,200 charges, so one fits and five don't.

## How long a search takes
Shortlists of 200 packages for 20 needs usually take under a second, and a few seconds if most of the
packages are bundles or have several conditions. Two kinds take under a second at any `limit`, if each
package includes one need and there are no other conditions:
- A venue has a minimum spend. The last case below is the exception.
- Any of a venue's packages have outside fees, and each outside vendor sells one package. There may be
  other venues.

A search that runs out of its 8 seconds gets 422 `search_too_long`, and never the best so far. That
depends more on a shortlist's conditions than on its length. These can be slow:

| Shortlist | Packages |
|-|-|
| A venue has outside fees on eight needs, and eight vendors each sell all eight separately, at close prices. This gets 422 even with `limit=1` | 65 |
| Six vendors each sell all of 18 needs separately, at close prices and under high minimum spends. Most of these are quick, but some aren't | 108 |
| Bundles at one price each include ten of 100 needs | 200 |
| A venue with a minimum spend sells more than 30 needs, each at the same percentage over a rival's price that has odd cents. Many of these are quick too | About 200 |

Shorter ones of those kinds can be slow as well. A lower `limit` or fewer packages usually helps.
