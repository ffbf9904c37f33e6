# Notes

## Open questions
None.

## Rules that must always hold
1. A stay is accepted only if it passes every restriction of the chain, the hotel and the plans that
   it's booked on, except those that are waived for it, and plans are joined only where that's
   permitted.
2. No guest is turned away if some permitted choice of plans would allow the stay.
3. The departure date is never counted as a night, and each night belongs to exactly one rate plan.
4. Every suggested alternative passes all the restrictions that aren't waived for it, and none that
   ranks ahead of it within the limits is passed over.
5. A night is called unsellable only if no allowed stay within the maximum length includes it, and
   every open night like that is reported.
6. No booking, accepted or offered, has more nights on a plan than a maximum that applies to it
   allows. One that's waived for the stay doesn't apply.
7. A waiver changes whether a stay is allowed only for its own dates and hotel, and never sells a
   closed night.
8. With all of a rescue's waivers added, the rules are accepted and the same audit finds nothing.
   With any one left out, it finds something. That holds whichever labels are avoided.
9. Avoiding labels never changes which nights are counted as lost. With none avoided, a rescue goes by
   its other criteria alone.
10. The command never proposes an avoided label without a warning, and never warns of one that it
    doesn't propose.

## Other rules
- No hotel or plan relaxes a rule of the chain. Every layer applies, so the strictest wins. Only a
  waiver, which the chain grants, lifts a restriction.
- The restrictions of the chain and the hotel measure the whole stay, and don't take a change of plan
  for an arrival or a departure.
- A plan's `max_nights` counts all of the stay's nights on that plan, in however many runs. It applies
  if it would apply to any one of those runs. A guest may return to a plan within its maximum.
- A plan's maximum counts only that plan's nights, even if it's tested on arrival. A limit on the whole
  stay belongs on the hotel.
- A plan's other restrictions judge each unbroken run of nights on it as a stay of its own. So one
  night can't be had on a three-night plan by joining it to another.
- A stay or an alternative is booked with as few changes of plan as possible. Among bookings with
  equally few, the first night on which they differ decides: the plan that the hotel lists first wins.
  The order of `--plan`, prices and room counts play no part.
- A join works in one direction, and a plan can't be joined to itself.
- A plan's `no_arrival` also forbids moving onto that plan that day, and its `no_departure` moving
  off it.
- A guest may leave on the first day of a closure.
- Alternatives are ranked by the days that the arrival moves, plus the days that the departure moves,
  plus two for each night by which the stay is shorter than the one wanted. The lowest comes first.
  In a tie, it's the one whose length changes least, then the earlier arrival, and then the earlier
  departure.
- `--within` limits only the days that the two dates move. It's 120 by default, in the library too.
- If the chain or the hotel refuses a stay, only their reasons are given. Otherwise the reasons are
  those that keep each plan from taking the whole stay.
- Today's date only limits alternatives. A stay in the past is judged like any other, and an audit
  counts stays that begin before its first night, even in the past.
- A night is open unless it's closed by the chain, by the hotel, or on every one of the hotel's plans.
  One that's closed in those ways was closed on purpose, and an audit doesn't report it.
- An audit asks whether any plan can sell a night, so it doesn't report one that's lost on just one
  plan. Under each night it shows why a stay of that one night is refused.
- The whole file is refused for an unknown field, hotel or plan, a repeated name, a hotel with no
  plans, dates in the wrong order, an empty list of weekdays, or a restriction none of whose dates is
  on one of its weekdays. So are rules that don't come from a file.
- A waiver lifts every restriction with one of its labels, closures aside, in every layer and however
  the stay is split among plans. Several for one stay add up. Plans are picked, and reasons given, as
  if the waived restrictions were absent.
- An accepted stay or an alternative shows all the labels of its waivers, once each and in the order
  written, even one that it didn't need or that's only on a plan that `--plan` left out.
- The rules are refused, with the waiver's position, if one has an unknown hotel, a departure that
  isn't after its arrival, more than `max_nights`, no labels, or a label that's on no restriction for
  that hotel or its plans, closures aside. It's no mistake for one to repeat a label, to cover a
  closed night, or to name a restriction that its stay doesn't break.
- A rescue takes each hotel's earliest lost night that no proposal includes yet. It considers every
  stay on a single plan that includes it, is within `max_nights`, has no night that's closed for the
  hotel or that plan, and doesn't arrive before FIRST. It proposes the one that needs the fewest
  different avoided labels, so none if it can, then the fewest different labels in all, then has the
  most lost nights that no proposal includes yet, then the fewest nights, the earliest arrival, and
  the plan that's listed first.
- A stay needs the labels of the chain's, the hotel's and its plan's restrictions that refuse it,
  except those already waived for it. So it may need an avoided label on one plan and not on another.
- A rescue sells every lost night, so an avoided label is a last resort. Its proposals never join
  plans, even to avoid one.
- Warnings are written before the answer, so they're there even if the answer can't be written in full.
  If standard error can't be written, the answer and its exit code are the same as ever.
- A stay that has to need an avoided label for one night may include other lost nights that could
  have done without it. Proposals for those are then dropped as usual.
- Avoided labels match exactly. Their order plays no part, and one may be repeated. The command refuses
  each that's on no restriction in the rules, closures aside, whichever hotel `--hotel` names. In the
  library, one that's on none of the hotel's restrictions does nothing.
- Once every lost night is included, a rescue goes through its proposals in the order made, and drops
  each whose lost nights are all in others that remain.
- A proposal may leave after LAST, but a night after LAST doesn't count as a lost one.
- Under a proposal come the restrictions in its way that aren't already waived: the chain's and the
  hotel's as they're listed, and then the plan's. Its labels are theirs, once each, in that order.
- The chain sells stays of 90 nights at most. A larger `max_nights` is accepted and gets right
  answers, with no promise of speed.
- Dates run from 0000-01-01 to 9999-12-31. That last day can't be a night, having no morning after.
