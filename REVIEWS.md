# Reviews

## 2027-01-07, of 5b70a7d
One bug: a search gives up on an easy shortlist. I saw no wrong total, broken rule, leak or panic.

### Bug: adding a dearer venue to a shortlist turns an instant answer into 422
**Input.** A wedding of 100 guests needs `venue`, `bar` and seven trades: `catering`, `cake`, `flowers`,
`music`, `photography`, `lighting` and `transport`. Nothing is booked. Its shortlist has 87 packages,
entered in this order. Hall and Bar share a vendor, and each of the others has its own.
- Hall, $5,000, includes `venue`. For each of the seven trades it has an outside fee of $5 a guest,
  which excuses nobody.
- Bar, $2,000, includes `bar`.
- Lawn, $12,000, includes `venue`.
- For each trade, twelve packages that include only it, at $1,000, $1,025 and so on to $1,275.

**The right answer** from `GET /weddings/:id/combinations` is 1,750,000 cents, for Hall, Bar, the cheapest
of each trade and seven fees of $500, and then 1,752,500 four times. SPEC.md and rule 5 ask for the
cheapest combinations. This isn't a shortlist that NOTES.md lets stay slow: it has no minimum spend,
only one package with a condition, and only one vendor with more than one package.

**What it did.** It sent 422 `search_too_long` after 8 seconds, three times out of three, once with
`limit=1`. Any one of these gets the right totals in under 0.01 s: taking Lawn off the shortlist,
giving Bar to another vendor, or booking Bar or Hall. With ten packages to a trade it takes 5 s, so
on a faster machine, add a few more.

### For the owner to decide
I saw each of these. None breaks a written rule, but each could hurt a user.
- **A couple can erase their bookings.** Only a planner may cancel one, yet the couple's
  `DELETE /weddings/:id` gets 204, and takes the bookings and their kept terms with it.
- **Cancelling a booking to try a count may not be undoable.** NOTES.md's open question suggests it.
  With a barn booked for at most 120, `?guests=121` gets 409. If its vendor has since closed the date,
  booking it again gets 409 `unavailable`, and the kept terms are gone.
- **A booking may be at a price that the planner never saw.** A vendor raised $5,000 to $9,000 just
  before the booking was recorded. It was kept at $9,000, and its 201 shows no price.
- **Two weddings can book one venue for one date,** with no warning.
- **A booking can force a couple to pay twice,** with no warning. A booked venue required `catering` from
  one vendor, and another vendor's catering could still be booked. The only combination then had both.
- **The slow case with a venue's fees doesn't take 200 packages.** It got 422 with 65: a venue with a
  $200 fee on each of eight needs, and eight vendors who each sell all eight separately, at $500 to $570.

### What I tried
All of it was through the built program, on Postgres.
- 3,000 random shortlists of 8 to 12 packages, with fees, minimum spends, supplier rules, extra needs,
  guest limits and many ties. Some had bookings whose packages were then changed or withdrawn. The
  results agreed with a script of my own that tries every subset, and the trials with the real change.
- Speed on 470 lifelike shortlists of 40 to 200 packages. None took over 0.05 s.
- 100 bookings that each charge 20 fees for all of the others. One combination fits and five get 507,
  as README.md says.
- Odd names, needs, dates, amounts and page markers, and some 25 ways to write `guests`.
- No token, a wrong one, another vendor's and another couple's, on 16 requests for what wasn't theirs.
- Repeats under one `Idempotency-Key`: together, by another caller, to another path and after a kill.
  The results were the same after the restart, too.
- 500 races among bookings, changes of count, deletions and withdrawals. Postgres logged 15
  deadlocks, but every caller got a right reply.
- Hanging up on long searches, which frees their slots, and a short search beside twelve long ones.

### What's called proved
I read each sentence against its claims, and found none false. README.md now also says that the proofs
are only of successful replies, that the rules for a combination rest on a check that fails the request,
and that the bookings route isn't proved to show the right packages or `still_needed`.
