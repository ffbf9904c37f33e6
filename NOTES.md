# Notes

## Open questions
SPEC.md is silent on these, so each has a working answer for the owner to confirm.

- **Can a hotel or a rate plan relax a rule of the chain?** No. Every layer applies, so the
  strictest wins. That's how "passes all the restrictions" is read.
- **What does a plan's restriction measure when plans are joined?** Each unbroken run of nights on
  that plan, as if it were a stay of its own. So one night can't be had on a three-night plan by
  joining it to another. But a guest who leaves a plan and returns to it starts a new run, even for
  that plan's maximum stay. The restrictions of the chain and the hotel measure the whole stay, and
  don't take a change of plan for an arrival or a departure.
- **Which night is "open"?** One that isn't closed by the chain, by the hotel, or on every one of
  the hotel's plans. A night that's closed in those ways was closed on purpose, and isn't reported.
- **Which dates are "closest"?** Those with the fewest days of change, adding the arrival's to the
  departure's. None is offered beyond 60 unless the caller asks, so moving a whole stay past a
  month's closure is out of reach by default. The search could go on until it finds something.
- **Where does a joined stay change plan, if several days would do?** On any of them. In practice it's
  the earliest, so a guest who could have six nights on a promotion may get one. It could keep the
  guest on the first listed plan for as long as possible.
- **Is a restriction a mistake if none of its dates is on one of its weekdays?** No. It's accepted,
  and restricts nothing, as suits rules that are written out for each day. Refusing it would catch a
  festival that was copied from last year with the wrong weekday.
- **What's the longest stay that the chain sells?** It's taken to be about 90 nights at most. Longer
  ones get right answers, but an audit can be slow (see README.md), and would need a new search.

## Rules that must always hold
1. A stay is accepted only if it passes every restriction of the chain, the hotel and the plans that
   it's booked on, and plans are joined only where that's permitted.
2. No guest is turned away if some permitted choice of plans would allow the stay.
3. The departure date is never counted as a night, and each night belongs to exactly one rate plan.
4. Every suggested alternative passes all the restrictions, and no closer one is passed over.
5. A night is called unsellable only if no allowed stay within the maximum length includes it, and
   every open night like that is reported.

## Other rules
- A stay is booked with as few changes of plan as possible. If several plans could take all of it,
  the one that the hotel lists first does, whatever the order of `--plan`. Prices and room counts
  play no part.
- A join works in one direction, and a plan can't be joined to itself.
- A plan's `no_arrival` also forbids moving onto that plan that day, and its `no_departure` moving
  off it.
- A guest may leave on the first day of a closure.
- Among alternatives at the same distance, the one whose length changes least comes first, then the
  earlier arrival, and then the earlier departure.
- If the chain or the hotel refuses a stay, only their reasons are given. Otherwise the reasons are
  those that keep each plan from taking the whole stay.
- Today's date only limits alternatives. A stay in the past is judged like any other, and an audit
  counts stays that begin before its first night, even in the past.
- An audit asks whether any plan can sell a night, so it doesn't report one that's lost on just one
  plan. Under each night it shows why a stay of that one night is refused.
- The whole file is refused for an unknown field, hotel or plan, a repeated name, a hotel with no
  plans, dates in the wrong order, or an empty list of weekdays.
- Dates run from 0000-01-01 to 9999-12-31. That last day can't be a night, having no morning after.
