# Reviews

## 2027-01-07, of 5b70a7d
One bug: a search gives up on an easy shortlist. I saw no wrong total, broken rule, leak or panic.

### Bug: adding a dearer venue to a shortlist turns an instant answer into 422
**Input.** A wedding of 100 guests needs `venue`, `bar` and seven trades: `catering`, `cake`, `flowers`,
`music`, `photography`, `lighting` and `transport`. Nothing is booked. Its shortlist has 87 packages,
entered in this order. Hall and Bar share a vendor, and each of the others has its own.
- Hall, $5,000, includes `venue`. For each of the seven trades it has an outside fee of $5 a guest,
  which excuses nobody.
- Bar, $2,000, includes `bar`.
- Lawn, $12,000, includes `venue`.
- For each trade, twelve packages that include only it, at $1,000, $1,025 and so on to $1,275.

**The right answer** from `GET /weddings/:id/combinations` is 1,750,000 cents, for Hall, Bar, the cheapest
of each trade and seven fees of $500, and then 1,752,500 four times. SPEC.md and rule 5 ask for the
cheapest combinations. This isn't a shortlist that NOTES.md lets stay slow: it has no minimum spend,
only one package with a condition, and only one vendor with more than one package.

**What it did.** It sent 422 `search_too_long` after 8 seconds, three times out of three, once with
`limit=1`. Any one of these gets the right totals in under 0.01 s: taking Lawn off the shortlist,
giving Bar to another vendor, or booking Bar or Hall. With ten packages to a trade it takes 5 s, so
on a faster machine, add a few more.

### For the owner to decide
I saw each of these. None breaks a written rule, but each could hurt a user.
- **A couple can erase their bookings.** Only a planner may cancel one, yet the couple's
  `DELETE /weddings/:id` gets 204, and takes the bookings and their kept terms with it.
- **Cancelling a booking to try a count may not be undoable.** NOTES.md's open question suggests it.
  With a barn booked for at most 120, `?guests=121` gets 409. If its vendor has since closed the date,
  booking it again gets 409 `unavailable`, and the kept terms are gone.
- **A booking may be at a price that the planner never saw.** A vendor raised $5,000 to $9,000 just
  before the booking was recorded. It was kept at $9,000, and its 201 shows no price.
- **Two weddings can book one venue for one date,** with no warning.
- **A booking can force a couple to pay twice,** with no warning. A booked venue required `catering` from
  one vendor, and another vendor's catering could still be booked. The only combination then had both.
- **The slow case with a venue's fees doesn't take 200 packages.** It got 422 with 65: a venue with a
  $200 fee on each of eight needs, and eight vendors who each sell all eight separately, at $500 to $570.

### What I tried
All of it was through the built program, on Postgres.
- 3,000 random shortlists of 8 to 12 packages, with fees, minimum spends, supplier rules, extra needs,
  guest limits and many ties. Some had bookings whose packages were then changed or withdrawn. The
  results agreed with a script of my own that tries every subset, and the trials with the real change.
- Speed on 470 lifelike shortlists of 40 to 200 packages. None took over 0.05 s.
- 100 bookings that each charge 20 fees for all of the others. One combination fits and five get 507,
  as README.md says.
- Odd names, needs, dates, amounts and page markers, and some 25 ways to write `guests`.
- No token, a wrong one, another vendor's and another couple's, on 16 requests for what wasn't theirs.
- Repeats under one `Idempotency-Key`: together, by another caller, to another path and after a kill.
  The results were the same after the restart, too.
- 500 races among bookings, changes of count, deletions and withdrawals. Postgres logged 15
  deadlocks, but every caller got a right reply.
- Hanging up on long searches, which frees their slots, and a short search beside twelve long ones.

### What's called proved
I read each sentence against its claims, and found none false. README.md now also says that the proofs
are only of successful replies, that the rules for a combination rest on a check that fails the request,
and that the bookings route isn't proved to show the right packages or `still_needed`.

## 2027-01-07, a second review, of a9dd985
Two more bugs, in each of which a search gives up on an easy shortlist. The code hasn't changed since the
review above, so its bug stands too. I saw no wrong total, lost data, leak or panic.

In each input, the wedding has 100 guests, nothing is booked, and the packages are entered in the order given.

### Bug 1: one venue with one minimum spend gets 422, even if it's only $500 short
**Input.** A wedding needs `venue` and twelve trades: `catering`, `cake`, `flowers`, `music`, `photography`,
`lighting`, `transport`, `officiant`, `linens`, `chairs`, `security` and `restrooms`. It has 61 packages:
- Hotel, $3,000, includes `venue`, and has a minimum spend of $3,500.
- For each trade, one package from Hotel's vendor, at $1,500.
- For each trade, four at $1,000, $1,025, $1,050 and $1,075, each from a vendor of its own.

**The right answer** from `GET /weddings/:id/combinations` is 1,550,000 cents five times, by SPEC.md and
rule 5. That's Hotel, a $500 top-up and the cheapest of each trade, and taking any one trade from the hotel
comes to the same. NOTES.md only lets the minimum spends that README.md describes stay slow, which are high
ones, of six vendors, on 18 needs. Here a low one is the only condition on the shortlist.

**What it did.** It sent 422 `search_too_long` after 8 seconds, also with `limit=1` or with Hotel booked.
Without the hotel's twelve other packages, it finds 1,550,000 in under 0.01 s. Each trade makes it about four
times slower: the first ten take 0.7 s, and eleven take 3 s.

**A second input,** where the minimum can't be reached and the venue competes with nobody, has 58 packages.
The wedding needs all that they include.
- Hall, $3,000, includes `venue`, and has a minimum spend of $20,000.
- From Hall's vendor, three packages each of `catering` ($60, $75 and $90 a guest), `bar` ($20, $30 and $40
  a guest), `cake` and `linens` (both $400, $600 and $800).
- For each of `flowers`, `music`, `photography`, `lighting`, `transport`, `officiant`, `chairs`, `security`
  and `restrooms`, five at $1,000, $1,025 and so on to $1,100, each from a vendor of its own.

The hall gets $20,000 whatever is chosen, so the right answer is 2,900,000 five times. It sent 422, also
with `limit=1`. Yet `?guests=110` gets those very totals in under 0.01 s, and a minimum of $19,000 or $24,000
is about as quick.

### Bug 2: outside fees on a venue's bar package get 422, with no second venue
**Input.** A wedding needs `venue`, `bar` and seven trades: `catering`, `cake`, `flowers`, `music`,
`photography`, `lighting` and `transport`. It has 86 packages:
- Hall, $5,000, includes `venue`, and has no conditions.
- Bar, $2,000, from Hall's vendor, includes `bar`. For each trade it has an outside fee of $5 a guest, which
  excuses nobody.
- For each trade, twelve at $1,000, $1,025 and so on to $1,275, each from a vendor of its own.

**The right answer** is 1,750,000 and then 1,752,500 four times. Every combination has Hall, Bar and all
seven fees, so only the trades' prices differ.

**What it did.** It sent 422 after 8 seconds, also with `limit=1`. It gets the right totals in under 0.01 s
if the fees are on Hall instead, if Bar has another vendor, or if either is booked. This is close to the first
review's bug, but that one goes away without Lawn, so try a fix on both.

### For the owner to decide
I saw each of these. None breaks a written rule.
- **Two bookings can make a wedding impossible to complete,** with no warning. A venue required `catering`
  from one vendor, and a bar made `catering` exclusive to another. Both got 201. There was then no
  combination, and booking the required caterer got 409. Only cancelling a booking can mend that.
- **A mistyped trial is silently ignored.** `?guest=150` and `?Guests=150` get 200 with the totals for the
  wedding's own count, and only the reply's `guests` shows it. `?date=2027-07-01` gets 200 too, though no
  date can be tried, and the reply has no date. A misspelled field in a body gets 400.
- **Any planner but the first can be shut out by another,** who replaces their token and is given the new one.

### What I tried
All of it was through the built program, on Postgres. I didn't repeat the check against brute force.
- Speed on some 70 shortlists that were built by hand, which found the bugs. Also on 400 random ones, with
  a venue's minimum spend, fees between trades, bundles, or chains of supplier rules that often left no
  combination. None of those took over 0.2 s.
- Two copies of the server, started together on an empty database, with up to 32 callers across them. The
  quotas held at 1,000 packages and 100 bookings, shortlists weren't mixed, and of 40 tokens made for one
  account, one worked.
- Cutting the database's connections several times a second while 800 packages were entered, with retries to
  either copy under an `Idempotency-Key`. There were 42 replies of 503, and each package was stored once.
- An upgrade from a build of 256c999, with stored terms that had empty prices and two rules for a need. They
  kept their total, and could be booked and tried. The old build then refused to start, as README.md says.
- Paging to the end of long lists, needs named `null`, `007` and `-`, the filters on `GET /packages` with a
  rival's id, the years 0, 1, 1582 and 9999, and nulls and misspellings inside terms.
