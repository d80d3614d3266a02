# Notes

## Open questions
- May one kind of shortlist with a single minimum spend stay slow? All of them should be answered in a
  second. But if a venue sells more than 30 needs, each at the same percentage over a rival's price that
  has odd cents, the answer turns on which of billions of sums comes nearest to its minimum. No quick
  way is known that always finds that. Rule 5 comes first, so such a search may take seconds, or get 422.

## Rules that must always hold
1. A combination leaves no gap. It covers all that we asked for, and all that its own packages need.
2. A venue's exclusive supplier rule is never broken.
3. The itemized charges add up to the total, to the cent. No minimum spend or fee is left out, and
   nothing is charged that isn't owed.
4. Every package that we're offered takes our date and our number of guests, or in a trial, the number
   that we're trying.
5. We're shown the cheapest combinations of our bookings and our shortlist, and none that's padded
   with an unbooked package that we could do without.
6. A vendor never sees a competitor's prices.
7. No other couple sees or changes our wedding.
8. An account has one token that works, so replacing it shuts out whoever had the last.
9. If we get no combination, we're told at least one gap or clash, and each is true.
10. A package's price is 0 only if its vendor wrote 0. Terms that were stored before an amount was
    required are the one exception.
11. What we've booked is in every combination, on the terms that we booked, whatever its vendor does
    later.
12. Our bookings never clash with each other, and always take our date and guest count, even when
    requests arrive together.
13. What's committed and what's still to book add up to the total, to the cent, and neither is
    negative. In a trial, all three are for the count that we're trying.
14. Trying a guest count never changes our wedding.
15. A trial's totals are just what we'd be shown if we did change to that count, to the cent. If our
    bookings wouldn't allow the change, the trial is refused too.
16. A booking lasts until a planner cancels it, even when requests arrive together.
17. We never get combinations that ignore an option we gave.

## Other rules
- A combination is padded if some of its packages, with all that are booked, would be complete without
  the rest. Leaving those out never costs more.
- Of combinations with equal totals, the same ones are shown each time, in no meaningful order.
- Prices include tax and service, all in one currency.
- A `price`, or an outside fee's `fee`, has to name an amount, which may be 0. Otherwise it gets 400.
- A minimum spend counts only what the combination buys from that vendor. Outside fees don't count,
  and nor does what's paid to another vendor, even one that the venue insists on.
- If a vendor's packages have several minimum spends, the highest applies.
- An outside fee is charged unless its own `vendor_ids` excuse the supplier, even one that the venue
  insists on.
- A vendor charges an outside fee once for each need and outside vendor, at its highest rate.
- Any package may have supplier rules and fees, not only a venue's. An exclusive rule doesn't make a
  couple book that need, so a venue that insists on that also lists it in `required_suppliers`.
- Terms that name a need twice in `exclusive_suppliers`, or twice in `required_suppliers`, get 400.
  A need may be in both lists, and may have several outside fees.
- Terms that were stored before those refusals still load. An empty price is free, and all of the
  rules for a need apply. To replace such terms, the vendor has to merge the rules.
- A bundle with a forbidden part can't be used. If a DJ's package includes catering, it's never
  combined with a venue whose caterer is exclusive.
- A combination has at most one venue. A separate place for the ceremony is another need,
  `ceremony-site`.
- An add-on that's only sold at its vendor's own venue says so by requiring `venue`, with no vendors.
- A package covers a need for all of the guests. Two smaller ones can't share it.
- What's paid for twice has no amount, since a bundle has one price.
- `extra_needs` leaves out a need that the couple listed themselves.
- A gap is a need that has no supplier, and not one whose suppliers only clash with other packages.
- If there's no combination, `clashes` lists every clash among the packages that take the date and
  guest count, whether or not it decides the matter. It's empty if one of the couple's own needs is a
  gap, as when all of its suppliers are left out.
- A package that's left out has one reason: its guests, season, weekdays or closed dates, in that order.
- Limits on guests and dates include their ends. A wedding's date may be in the past.
- Results follow the vendors' current terms for any package that isn't booked. A package that's
  withdrawn leaves every shortlist.
- A booking keeps the terms that its package has when it's recorded. To take newer ones, a planner
  cancels it and books it again.
- Booking a package that doesn't exist gets `not_on_shortlist`. For a wedding that doesn't exist, it
  gets 404.
- A vendor's booked and unbooked packages share one minimum spend and one set of outside fees. So a
  package that only uses up a committed top-up adds nothing to `still_to_book_cents`.
- A combination's packages are in order of id, booked or not.
- A need stays in `still_needed` while a booked package requires it from an approved vendor, even if
  another vendor's booked package includes it.
- A new date is refused while anything is booked, even one that all of the kept terms would take.
- A trial's `guests` gets 400 if it's empty or given twice. Other routes ignore `guests` in a query, and
  any other option that they don't know.
- A trial of a count that a booking doesn't take gets 409 `booked`. Nothing suggests cancelling the
  booking to try it, since that can't always be undone.
- A couple sees a package only on one of their own shortlists, or among their own bookings.
- A shortlist whose only conditions are one venue's minimum spend, or one vendor's outside fees for
  vendors who each sell one package, is answered in under a second at any `limit`, if each package
  includes one need. The open question has the one exception.
- A search that takes over 8 seconds gets 422, and never the best so far. The shortlists that
  README.md describes, with six vendors' high minimum spends, or a venue's fees on eight needs for vendors
  who sell several, may stay slow.
- An account's fifth search at the same time, on one copy of the server, gets 429.
- Ids may count up, though that shows how many packages and weddings there are.
- Asking for a new token for the first planner gets 409.
- A vendor may have 1,000 packages, a couple 100 weddings, and a shortlist 200 packages. A wedding may
  have 10,000 guests, and an amount may be 1,000,000,000 cents. A list may have 100 needs, 100
  vendors, 20 rules or 2,000 dates, and a request 64 KiB.
