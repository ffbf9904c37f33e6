# Notes

## Open questions
SPEC.md is silent on these, so each has a working answer for the owner to confirm.

- **Can a hotel or a rate plan relax a rule of the chain?** No. Every layer applies, so the
  strictest wins. That's how "passes all the restrictions" is read.
- **What does a plan's restriction measure when plans are joined?** Each unbroken run of nights on
  that plan, as if it were a stay of its own. So one night can't be had on a three-night plan by
  joining it to another. But a guest who leaves a plan and returns to it starts a new run, even for
  that plan's maximum stay. The restrictions of the chain and the hotel measure the whole stay, and
  don't take a change of plan for an arrival or a departure.
- **Which night is "open"?** One that isn't closed by the chain, by the hotel, or on every one of
  the hotel's plans. A night that's closed in those ways was closed on purpose, and isn't reported.
- **Which dates are "closest"?** Those with the fewest days of change, adding the arrival's to the
  departure's.

## Rules that must always hold
1. A stay is accepted only if it passes every restriction of the chain, the hotel and the plans that
   it's booked on, and plans are joined only where that's permitted.
2. No guest is turned away if some permitted choice of plans would allow the stay.
3. The departure date is never counted as a night, and each night belongs to exactly one rate plan.
4. Every suggested alternative passes all the restrictions, and no closer one is passed over.
5. A night is called unsellable only if no allowed stay within the maximum length includes it, and
   every open night like that is reported.
