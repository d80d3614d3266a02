# Notes

## Open questions
- **What counts toward a minimum spend?** The spec doesn't say. It's everything that the combination
  buys from that vendor. Outside fees don't count, and nor does what's paid to another vendor, even
  one that the venue insists on.
- **Are tax and service charges extra?** The spec names neither, so vendors enter prices that
  include them, all in one currency.
- **May a couple book a bundle and decline the part that a venue forbids?** No. If a DJ's package
  includes catering, it's never combined with a venue whose caterer is exclusive.
- **May a combination have two venues?** No, or the cheapest tables could be those of a hall where
  the wedding isn't held. A separate place for the ceremony is another need, `ceremony-site`.
- **Should a couple be told which packages clash?** They aren't. If the only venue bars the only
  caterer, they get no combination, no gap and no reason. The reply could list such pairs.
- **Does a venue charge its outside fee for a supplier that it insists on?** Yes, unless the fee's own
  `vendor_ids` list that supplier too. The other choice is to excuse any required or exclusive supplier.
- **What do two exclusive rules for one need mean?** Both apply, so "only Feast" and "only Taco Truck"
  bar them both. A vendor who meant either lists both in one rule. Such terms could be refused.
- **Is a package whose `price` is `{}` free?** Yes, which suits one that has only a minimum spend. But a
  vendor who forgot the amount comes out cheapest. An amount could be required, even if it's 0.
- **What should a couple get if the search runs out of time?** 422, and never the best so far, which
  they could take for the cheapest. README.md says which shortlists still can. The other choice is
  to show the best so far, with a warning.
- **May accounts learn how busy the service is?** Ids count up, so a vendor can tell how many packages
  the others have entered, and a couple how many weddings there are. Random ids would hide that.

## Rules that must always hold
1. A combination leaves no gap. It covers all that we asked for, and all that its own packages need.
2. A venue's exclusive supplier rule is never broken.
3. The itemized charges add up to the total, to the cent. No minimum spend or fee is left out, and
   nothing is charged that isn't owed.
4. Every package that we're offered takes our date and our number of guests.
5. We're shown the cheapest combinations on our shortlist, and none that's padded with a package
   that we could do without.
6. A vendor never sees a competitor's prices.
7. No other couple sees or changes our wedding.
8. An account has one token that works, so replacing it shuts out whoever had the last.

## Other rules
- A combination is padded if some of its packages would be complete without the rest. Leaving those
  out never costs more.
- Of combinations with equal totals, the same ones are shown each time, in no meaningful order.
- If a vendor's packages have several minimum spends, the highest applies.
- A vendor charges an outside fee once for each need and outside vendor, at its highest rate.
- Any package may have supplier rules and fees, not only a venue's. An exclusive rule doesn't make a
  couple book that need, so a venue that insists on that also lists it in `required_suppliers`.
- An add-on that's only sold at its vendor's own venue says so by requiring `venue`, with no vendors.
- A package covers a need for all of the guests. Two smaller ones can't share it.
- What's paid for twice has no amount, since a bundle has one price.
- `extra_needs` leaves out a need that the couple listed themselves.
- A gap is a need that has no supplier, and not one whose suppliers only clash with other packages.
- A package that's left out has one reason: its guests, season, weekdays or closed dates, in that order.
- Limits on guests and dates include their ends. A wedding's date may be in the past.
- Nothing is booked or held, and results follow the vendors' current terms. A package that's withdrawn
  leaves every shortlist.
- A couple sees a package only on one of their own shortlists.
- A search that takes over 8 seconds gets 422. An account's fifth search at the same time, on one copy
  of the server, gets 429.
- Asking for a new token for the first planner gets 409.
- A vendor may have 1,000 packages, a couple 100 weddings, and a shortlist 200 packages. A wedding may
  have 10,000 guests, and an amount may be 1,000,000,000 cents. A list may have 100 needs, 100
  vendors, 20 rules or 2,000 dates, and a request 64 KiB.
