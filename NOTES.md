# Notes

## Rules that must always hold
"We" are a couple.

1. A combination leaves no gap. It covers all that we asked for, and all that its own packages need.
2. A venue's exclusive supplier rule is never broken.
3. The itemized charges add up to the total, to the cent. No minimum spend or fee is left out, and
   nothing is charged that isn't owed.
4. What's committed and what's still to book add up to the total, to the cent, and neither is negative.
5. Every package that we're offered takes our date and our number of guests.
6. We're shown the cheapest combinations of our bookings and our shortlist, and none that's padded
   with an unbooked package that we could do without.
7. If we get no combination, we're told at least one gap or clash, and each is true.
8. We never get combinations that ignore an option we gave.
9. Until a planner cancels it, a booking lasts and is in every combination, on the terms that we
   booked. That holds whatever its vendor does later, and even when requests arrive together.
10. Our bookings never clash with each other, and always take our date and guest count, even when
    requests arrive together.
11. Trying a guest count never changes our wedding. It shows just what we'd be shown if we did change
    to that count, to the cent, so these rules hold for the count that we're trying. If our bookings
    wouldn't allow the change, the trial is refused too.
12. A package's price is 0 only if its vendor wrote 0. Terms that were stored before an amount was
    required are the one exception.
13. A vendor never sees a competitor's prices.
14. No other couple sees or changes our wedding.
15. An account has one token that works, so replacing it shuts out whoever had the last.

## Other rules
These are the ones that neither SPEC.md nor README.md gives.

**Charges**
- Prices include tax and service, all in one currency.
- A minimum spend counts only what the combination buys from that vendor. Outside fees don't count,
  and nor does what's paid to another vendor, even one that the venue insists on. If a vendor's
  packages have several minimum spends, the highest applies.
- An outside fee is charged unless its own `vendor_ids` excuse the supplier, even one that the venue
  insists on. A need may have several, but a vendor charges once for each need and outside vendor, at
  its highest rate.
- A vendor's booked and unbooked packages share one minimum spend and one set of outside fees. So a
  package that only uses up a committed top-up adds nothing to `still_to_book_cents`.

**Terms**
- Any package may have supplier rules and fees, not only a venue's. An exclusive rule doesn't make a
  couple book that need, so a venue that insists on that also lists it in `required_suppliers`.
- An add-on that's only sold at its vendor's own venue says so by requiring `venue`, with no vendors.
- A package covers a need for all of the guests. Two smaller ones can't share it.
- Limits on guests and dates include their ends. A wedding's date may be in the past.
- Stored terms load even if they name no amount, or have two supplier rules for a need. An empty price
  is free, and all of the rules apply. To replace such terms, the vendor has to merge the rules.
- Results follow the vendors' current terms for any package that isn't booked. A package that's
  withdrawn leaves every shortlist.

**Results**
- A combination is padded if some of its packages, with all that are booked, would be complete without
  the rest. Leaving those out never costs more.
- A bundle with a forbidden part can't be used. If a DJ's package includes catering, it's never
  combined with a venue whose caterer is exclusive.
- A separate place for the ceremony isn't a second venue. It's another need, `ceremony-site`.
- Of combinations with equal totals, the same ones are shown each time, in no meaningful order. A
  combination's packages are in order of id, booked or not.
- What's paid for twice has no amount, since a bundle has one price.
- A gap is a need that has no supplier, and not one whose suppliers only clash with other packages.
- A package that's left out has one reason: its guests, season, weekdays or closed dates, in that order.

**Bookings**
- To take a booked package's newer terms, a planner cancels it and books it again.
- Booking a package that doesn't exist gets `not_on_shortlist`. For a wedding that doesn't exist, it
  gets 404.
- A trial that's refused never suggests cancelling a booking, since that can't always be undone.

**Callers**
- A couple sees a package only on one of their own shortlists, or among their own bookings.
- Every route but the combinations ignores an option in the query that it doesn't know, even `guests`.
- Ids may count up, though that shows how many packages and weddings there are.
- Asking for a new token for the first planner gets 409.
