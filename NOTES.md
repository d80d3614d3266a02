# Notes

## Open questions
- **What counts toward a minimum spend?** The spec doesn't say. It's everything that the combination
  buys from that vendor. Outside fees don't count, and nor does what's paid to another vendor, even
  one that the venue insists on.
- **Are tax and service charges extra?** The spec names neither, so vendors enter prices that
  include them, all in one currency.
- **May a couple book a bundle and decline the part that a venue forbids?** No. If a DJ's package
  includes catering, it's never combined with a venue whose caterer is exclusive.
- **May a combination have two venues?** No, or the cheapest tables could be those of a hall where
  the wedding isn't held. A separate place for the ceremony is another need, `ceremony-site`.

## Rules that must always hold
1. A combination leaves no gap. It covers all that we asked for, and all that its own packages need.
2. A venue's exclusive supplier rule is never broken.
3. The itemized charges add up to the total, to the cent, and no minimum spend or fee is left out.
4. Every package that we're offered takes our date and our number of guests.
5. We're shown the cheapest combinations on our shortlist, and none that's padded with a package
   that we could do without.
6. A vendor never sees a competitor's prices.
7. No other couple sees or changes our wedding.
