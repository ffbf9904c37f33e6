# Reviews

## 2027-01-08, at acafd06

Three bugs, all in time or memory. No wrong answer was found.

### Tried
- 12,000 small random chains against a separate brute-force model: checks, alternatives, audits and
  rescues, with joins, waivers, `--plan`, `--avoid`, odd labels and a leap day. Each rescue's JSON was
  added back to its rules. All agreed.
- Rules that were cut short, doubled, piped in or reached through a link, or had repeated, unknown or
  null fields, bad dates and numbers, or control characters. Bad options, the calendar's ends, Mexican
  time zones after midnight in UTC, and a full disk. A library caller that rescues one chosen plan.
- The promises on speed. Times below are the processor's, with `stet build`, one run at a time.

### Bugs
Each chain has one hotel, h, whose plans are p0, p1 and so on.

1. **A check takes about 40 seconds, where 10 at most are promised.**
   - Input: `max_nights` is 30, with four plans, all joined both ways. There are 28 restrictions: a
     `max_nights` for each plan and weekday, tested on `any_night`, from 2026-01-01 through 2028-12-30.

     | | mon | tue | wed | thu | fri | sat | sun |
     |-|-|-|-|-|-|-|-|
     | p0 | 6 | 7 | 8 | 9 | 10 | 11 | 12 |
     | p1 | 7 | 8 | 9 | 10 | 11 | 12 | 6 |
     | p2 | 8 | 9 | 10 | 11 | 12 | 6 | 7 |
     | p3 | 9 | 10 | 11 | 12 | 6 | 7 | 8 |

     Run `check RULES h 2027-06-01 2027-07-02 --earliest 2027-01-01`.
   - Right: the refusal and three alternatives within 10 seconds, which README.md promises for four
     such plans and stays of up to 30 nights.
   - Seen: 36, 37 and 43 seconds, and 640 MB. Leaving on 07-01, which is accepted, takes 11 to 12.
2. **An audit of one night runs for minutes and runs out of memory, though any night can be booked.**
   - Input: `max_nights` is 90, with six plans, all joined both ways. Each has one restriction:
     `max_nights` 14, tested on `any_night`, from 2026-01-01 through 2028-12-30.
     Run `audit RULES 2027-06-01 2027-06-01`.
   - Right: `0 unsellable nights in 1 hotel`, in seconds at most. The chain sells 90 nights, and `check`
     accepts that one night in under 0.01 seconds. README.md warns that more plans and longer stays
     are slow, but here a stay of one night settles the answer.
   - Seen: no answer. Limited to about 16 GB, it stopped after 3 minutes with `The program ran out of
     memory` and exit code 102. So did an audit of all 2027. With five plans, that takes 31 seconds
     and 1 GB.
3. **A rescue takes more than 5 seconds longer than its audit.** This needs an extreme input.
   - Input: `max_nights` is 30, with four plans and no joins. For each day of 2027 the chain has 236
     restrictions of that one day, each with its own label: `min_nights` 31, tested on `any_night`.
     That's the 86,000 that README.md cites, with none of them on a plan. Audit and rescue all of 2027.
   - Right: the rescue takes at most 5 seconds more, as README.md promises.
   - Seen: audits of 6.5 to 8.1 seconds, and rescues that took 7.5, 8.7 and 10.6 more.

### For the owner to decide
README.md or NOTES.md allows each of these, but each could hurt. All were seen, with dates in 2027.

- **`--avoid parade` can still propose parade, with no warning.** Close 05-09, and make "parade"
  `no_arrival` on 05-10. The proposal and the exit code are like any other, so an office that pastes in
  the JSON waives the label that it asked to avoid. The ticket says that such a stay is passed over.
  This is the open question in NOTES.md.
- **It does so even when another waiver would sell the night on joined plans.** Take two joined plans.
  On 05-10, "parade" is `no_arrival`, "short stays" allows 1 night for `any_night`, and p0 is closed.
  On 05-09, p1 is closed. A rescue of May that avoids parade proposes parade, yet waiving short stays
  for 05-09 to 05-11 clears the audit. `--help` says "only where a lost night leaves no choice".
- **An audit counts arrivals that are already past.** With no arrivals from 01-06 through 01-10, an
  audit from today, 01-08, finds nothing, though no new guest can book 01-08, 01-09 or 01-10.
- **An audit says nothing of a plan that can't be sold.** With `max_nights` 7 and a minimum of 8 on one
  of two plans all year, it finds nothing.

## 2027-01-08, second review, at 15b96c1

Two bugs, both in time or memory, and again no wrong answer. They're akin to bugs 2 and 1 above, each
in the other command. The code hasn't changed, so the three above are still open.

### Tried
- 1,000 larger random chains, with `max_nights` of 21 to 90, each built around a booking that's known to
  be allowed. Each such stay was accepted on plans that allow it, and none of its nights was reported.
  Audits didn't change with the restrictions shuffled and doubled, the other hotel removed, or the span
  cut in two. Rescues were the same 400 years on, and two in turn, with `--avoid`, left nothing lost.
- Files with a byte order mark, CRLF, Latin-1 or UTF-16. Other spellings of numbers, dates and weekdays.
  Labels that are empty, look like options, or have emoji or invisible characters, through `--avoid`
  and `--json`. Other forms of `TZ`, a file name that isn't UTF-8, and a closed standard output.
- A library caller with a hotel built by hand: joins to no plan or to itself, periods with no days, a
  waiver that's too long, limits of 0, and a wanted stay as long as the calendar.
- Speed with 2,000 hotels, 11,000 waivers, `--offers 100000`, an audit of the whole calendar, lost
  seasons at 90 nights, and about 300 hotels with maximums on joined plans. Times below are the
  processor's, with `stet build`, one run at a time.

### Bugs
Each chain has one hotel, h, whose plans are all joined both ways. Limits on length are tested on
`any_night`, from 2026-01-01 through 2028-12-31.

1. **A check of two nights in a closed season runs for minutes and takes over 16 GB.**
   - Input: `max_nights` is 90. There are six plans, with a `max_nights` of 7, 7, 14, 14, 28 and 28.
     The hotel is closed from 2027-09-01 through 2027-10-31.
     Run `check RULES h 2027-10-10 2027-10-12 --earliest 2027-01-08`.
   - Right: the refusal, and three alternatives that arrive on 11-01, for 2, 1 and 3 nights on the first
     plan, in seconds at most. `--within 50` prints just that in under 0.01 seconds. README.md warns
     that long stays on many plans are slow, but neither this stay nor any offer is over three nights.
   - Seen: nothing, not even the refusal. I stopped it after 160 seconds, at 16 GB. With maximums of 3,
     5, 7, 14, 21 and 28, it answers after 22 seconds and 3.3 GB.
2. **A year's audit takes a minute, where 10 seconds at most are promised.**
   - Input: `max_nights` is 30, and the chain has a `min_nights` of 30. There are four plans. Each has a
     `max_nights` for each weekday: 5 on Monday, 6 on Tuesday, and so on up to 11 on Sunday.
     Run `audit RULES 2027-01-01 2027-12-31`.
   - Right: `365 unsellable nights in 1 hotel` within 10 seconds, which README.md promises for four
     such plans and stays of up to 30 nights.
   - Seen: that answer, after 62 seconds, twice. A check of 06-01 to 07-01 there takes 32.

### For the owner to decide
NOTES.md allows each of these, but each could hurt. All were seen.

- **A change of plan gets around a maximum on arrival, even if every plan has it.** Give each of two
  joined plans at most 3 nights if arriving on 2027-05-10. A stay of 10 nights from that day is
  accepted, with a change of plan on 05-13. The same rule on the hotel would refuse it.
- **A rescue can propose a stay that has already begun, which then hides nights that are still lost.**
  With `max_nights` 14, ask at least 5 nights and at most 3 for any night from 2027-01-01 through 01-12.
  Today, 01-08, a rescue of 2027 proposes 01-01 to 01-13. With that added, an audit from today finds
  nothing, though nobody can book 01-08 through 01-12.
- **A stay in the past is accepted with no warning.** In the example chain, oaxaca refuses 2027-03-25 to
  03-27 for Semana Santa. With the year mistyped as 2026, it's accepted, and the exit code is 0.
