# Notes

## Rules that must always hold
1. A stay is accepted only if it passes every restriction of the chain, the hotel and the plans that
   it's booked on, except those that are waived for it, and plans are joined only where that's
   permitted.
2. No guest is turned away if some permitted choice of plans would allow the stay.
3. The departure date is never counted as a night, and each night belongs to exactly one rate plan.
4. Every suggested alternative passes all the restrictions that aren't waived for it, and none that
   ranks ahead of it within the limits is passed over.
5. A night is called unsellable only if no allowed stay within the maximum length includes it, and
   every open night like that is reported.
6. No booking, accepted or offered, has more nights on a plan than a maximum that applies to it
   allows. One that's waived for the stay doesn't apply.
7. A waiver changes whether a stay is allowed only for its own dates and hotel, and never sells a
   closed night.
8. With all of a rescue's waivers added, the rules are accepted and the same audit finds nothing.
   With any one left out, it finds something. That holds whichever labels are avoided.
9. Avoiding labels never changes which nights are counted as lost.
10. The command never proposes an avoided label without a warning, and never warns of one that it
    doesn't propose.

## Other rules
SPEC.md and README.md give the rest.

### Stays
- A change of plan is an arrival and a departure for the plans' restrictions, but not for the chain's or
  the hotel's. So a plan's `no_arrival` also forbids moving onto it, and its `no_departure` moving off.
- A guest may leave on the first day of a closure.
- The order of `--plan`, prices and room counts play no part in picking plans.
- Today's date only limits alternatives. A stay in the past is judged like any other.
- Dates run from 0000-01-01 to 9999-12-31. That last day can't be a night, having no morning after.
- Alternatives are ranked by the days that the arrival moves, plus the days that the departure moves,
  plus two for each night by which the stay is shorter than the one wanted. The lowest comes first.
  In a tie, it's the one whose length changes least, then the earlier arrival, and then the earlier
  departure.
- An audit asks whether any plan can sell a night, so it doesn't report one that's lost on just one.

### Waivers
- Several waivers for one stay add up, and hold however it's split among plans. Plans are picked, and
  reasons given, as if the waived restrictions were absent.
- An accepted stay or an alternative shows all the labels of its waivers, once each and in the order
  written, even one that it didn't need or that's only on a plan that `--plan` left out.
- A waiver that's wrong, as when it doesn't leave after it arrives, is named by its position in the
  list. It's no mistake for one to repeat a label, to cover a closed night, or to name a restriction
  that its stay doesn't break.

### Rescues
- A rescue takes each hotel's earliest lost night that no proposal includes yet, and ranks the stays
  that include it, of those that README.md calls eligible. It proposes the one that needs the fewest
  different avoided labels, then the fewest different labels in all, then has the most lost nights that
  no proposal includes yet, then the fewest nights, the earliest arrival, and the plan that's listed
  first. Once every lost night is included, it goes through its proposals in the order made, and drops
  each whose lost nights are all in others that remain.
- A stay needs the labels of the restrictions in its way that aren't already waived. Those are listed
  under its proposal: the chain's and the hotel's as the rules list them, and then the plan's. Its
  labels are in that order too.
- A proposal may leave after the last date asked about, but a later night doesn't count as a lost one.
- Avoided labels match exactly. A stay may need one on one plan and not on another. A stay that has to
  need one for some night may include other lost nights that could have done without it, and proposals
  for those are then dropped as usual.
- Warnings are written before the answer, so they're there even if the answer can't be written in full.
  If standard error can't be written, that changes neither the answer nor its exit code.
