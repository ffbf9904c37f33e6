# Hotel stay restrictions

A library that decides which stays a hotel will accept under the restrictions of its chain, the
hotel and its rate plans. It joins plans where that's permitted, offers the closest allowed dates,
finds open nights that nobody can book, and proposes waivers that would sell them. A small command
drives it.

## The command

`stet build src/stays/main.stet -o tmp/stays` builds the command.

    $ tmp/stays check examples/chain.json oaxaca 2027-07-14 2027-07-20
    accepted: 2027-07-14 to 2027-07-20, 6 nights on promo, then flexible from 2027-07-16

    $ tmp/stays check examples/chain.json oaxaca 2027-03-25 2027-03-27 --earliest 2027-03-01
    refused: 2027-03-25 to 2027-03-27, 2 nights
      Semana Santa: at least 3 nights if staying any night from 2027-03-25 through 2027-03-27
    alternative: 2027-03-24 to 2027-03-27, 3 nights on promo
    alternative: 2027-03-25 to 2027-03-28, 3 nights on promo
    alternative: 2027-03-23 to 2027-03-27, 4 nights on promo

    $ tmp/stays audit examples/chain.json 2027-01-01 2027-12-31
    unsellable: 2027-03-25 at tulum
      Semana Santa: at least 3 nights if staying any night from 2027-03-25 through 2027-03-27
    unsellable: 2027-03-26 at tulum
      Semana Santa: at least 3 nights if staying any night from 2027-03-25 through 2027-03-27
    2 unsellable nights in 2 hotels

    $ tmp/stays rescue examples/chain.json 2027-01-01 2027-12-31
    rescue at tulum: 2027-03-25 to 2027-03-27, 2 nights on promo
      Semana Santa: at least 3 nights if staying any night from 2027-03-25 through 2027-03-27
    1 waiver for 2 unsellable nights in 2 hotels

    $ tmp/stays rescue examples/chain.json 2027-01-01 2027-12-31 --json
    [{"hotel":"tulum","arrival":"2027-03-25","departure":"2027-03-27","labels":["Semana Santa"]}]

| Option | Meaning |
|-|-|
| `check --plan NAME` | Use only this plan. It can be repeated. |
| `check --offers N` | How many alternatives to offer, 3 by default. |
| `check --within DAYS` | How far one may move the dates, adding the arrival's change to the departure's, 120 by default. |
| `check --earliest DATE` | Offer no earlier arrival. The default is today, in the local time zone. |
| `audit --hotel NAME`, `rescue --hotel NAME` | Look at one hotel only. |
| `rescue --avoid LABEL` | Waive this label only as a last resort, and with a warning. It can be repeated. |
| `rescue --json` | Print only the proposed waivers, as one list in the form that the rules take. |

It exits with 0 if the stay is accepted or no night is unsellable, 1 if not, and 2 for bad input or
an answer that can't be written. A pipe that closes early, as with `| head`, ends it with 141.

A rescue proposes waivers for the nights that the same audit reports, and changes no rules. Add its
list to any waivers that the rules already have. For each night it prefers the stay that needs the
fewest labels waived, and none arrives before the first date. No proposal can be left out. But a
proposal never joins plans, and a different set might be smaller.

Start a rescue from today. With an earlier first date it can propose a stay that has already begun,
and that waiver would hide nights that nobody can still book.

With `--avoid`, it passes over a stay that needs one of those labels on its plan, in any layer, however
few it needs in all. A label that's already waived for the stay isn't needed. Each label has to match
one on a restriction other than a closure, or the command exits with 2. That may be for any hotel, even
with `--hotel`.

**A proposal can still have an avoided label.** A rescue always sells every lost night. So if all of a
night's stays need an avoided label, it proposes one that needs the fewest. That also happens when the
only way around is to join plans, or to arrive before the first date. Each such proposal gets a line on
standard error that names its avoided labels, with or without `--json`:

    stays: warning: the rescue at tulum, 2027-03-25 to 2027-03-27, doesn't avoid Semana Santa

## The rules file

[examples/chain.json](examples/chain.json) is a whole one. It has `max_nights`, the longest stay
that the chain sells, and two lists. Each of the `hotels` has a `name`, its `plans`, and any `joins`,
which let a guest move `from` one plan `to` another. Each of the `restrictions` has these fields:

| Field | Meaning |
|-|-|
| `label` | Its name, which a refusal shows. |
| `from`, `through` | Its first and last dates. A night has the date on which it begins. |
| `weekdays` | Optional. It holds only on these days, from `mon` to `sun`. At least one of its dates has to be on one. |
| `hotel`, `plan` | Optional. With neither, it holds for the whole chain. With just a `plan`, it holds for that plan in every hotel. |
| `rule` | `closed`, `no_arrival`, `no_departure`, `min_nights` or `max_nights`. |
| `nights`, `tested_on` | For the last two: the limit, and whether it applies if the `arrival` is on one of the dates, or if `any_night` is. |

All the layers apply at once. The chain's and the hotel's restrictions judge the whole stay. A plan's
`max_nights` counts all of the stay's nights on that plan, and applies if it would apply to any one
run of them. Its other restrictions judge each run as a stay of its own.

The file may also have a list of `waivers`. Each has a `hotel`, an `arrival`, a `departure` and a list
of `labels`. Restrictions with those labels, in any layer, don't apply to a stay at that hotel with
exactly those dates. Closures always apply. When such a stay is accepted or offered, its line ends
with its labels, as in `, waiving Semana Santa`. Each label has to be on a restriction for that hotel
or its plans, other than a closure, so take a waiver's label out along with its last restriction.

[NOTES.md](NOTES.md) has the finer points.

## The library

Add it to a Stet project with `stet add DIR hotel/stays`, where DIR is this folder.
[stays.stet](stays.stet) lists all that it offers. It works on plain values, with no files or clock.

```stet
import hotel/stays { Booking, Day, Grant, Limits, Stay }

pub fn quote(rules: [u8], wanted: Stay, today: Day) -> List<Booking> {
  hotel = stays.parse(rules).hotel("oaxaca")
  match stays.check(hotel, wanted) {
    :accepted(booking) => [booking]
    :refused(_) => stays.closest(hotel, wanted, Limits { earliest: today })
  }
}

pub fn lost_nights(rules: [u8], season: Stay) -> List<Day> {
  stays.unsellable_nights(stays.parse(rules).hotel("tulum"), season)
}

pub fn waivers_to_add(rules: [u8], season: Stay) -> Text {
  proposals = stays.rescue(stays.parse(rules).hotel("tulum"), season).proposals
  stays.waivers_json(proposals.map(proposal => Grant { hotel: "tulum", waiver: proposal.waiver }))
}
```

`Stay.between` makes a stay from two dates, and `Chain.new` makes a chain with no file. A `Day` is
a `time.Date`'s `day_number()`. `stays.waived_labels` gives the labels that are waived for a stay.
`stays.rescue(hotel, season, ["parade"])` avoids a label. There, one that's on none of the hotel's
restrictions does nothing, and there's no warning, so look at each proposal's `waiver.labels`.

## Speed

The chain sells stays of 90 nights at most. A larger `max_nights` is accepted and gets right answers,
with no promise of speed.

Auditing two years of 50 hotels, with a restriction for most days on each of 10 plans and stays of up
to 30 nights, takes about 4 seconds. A short gap between closures costs little, whatever
`max_nights` is. The time for any other unsellable night grows steeply with it, so set it to the real
maximum. In such a hotel, one night has taken 0.2 seconds at 90, 3 at 180 and 45 at 365. With a
maximum of many thousands, even an audit that finds nothing can be very slow.

Where every open night can be sold by a stay on a single plan, a year's audit or rescue of a hotel takes
2 seconds at most, with up to ten joined plans, a few hundred restrictions and stays of 90 nights. So
does a check of up to a week in a closed season there. Most take a few hundredths of a second.

It costs more where a stay has to be shared among plans that have maximums. With four such plans and
stays of up to 30 nights, a check or a year's audit takes 10 seconds at most, even if the maximums differ
by weekday. Most take under one. **Three kinds of hotel of that size are known to reach or pass that
limit** in a year's audit. Each was found with a chain minimum of 30 nights:

- The plans all have the same maximum, but it's drawn afresh for each date, from 3 to 14 or from 1 to
  20. That took 8 to 12 seconds, and a check up to 8.
- The maximums run from 5 on Monday to 11 on Sunday, and all 10,950 stays of the year have a waiver that
  doesn't help. That took 12, since each waived stay gets a search of its own. It took 5 with a waiver
  for each day, and 2 with none.
- The plans join only through the first, both ways, and have these maximums. Those with a star are tested
  on arrival. That took 6, or 11 on a busy machine, and was the slowest of thousands of weekday tables.

  | | mon | tue | wed | thu | fri | sat | sun |
  |-|-|-|-|-|-|-|-|
  | first | 7 | 7 | 11* | 3* | 7 | 6 | 10 |
  | second | 11 | 13 | 4 | 9* | 5 | 7 | 12 |
  | third | 13 | 8 | 7 | 11* | 9 | 5 | 7 |
  | fourth | 9 | 15 | 10 | 12* | 14 | 4 | 12 |

Beyond that size, time and memory can grow steeply with the number of such plans and the length of a
stay. It's worst when their maximums vary, and add up to about the stay's length. These all had their
plans joined both ways, and no waivers:

| Plans | Maximum on each | `max_nights` | Job | Took |
|-|-|-|-|-|
| 5 | 5 | 30 | A year's audit, with a chain minimum of 29 | 1 s |
| 6 | 4 | 30 | The same | 1 s |
| 5 | 3 to 9, by weekday | 30 | A year's audit, with a chain minimum of 30 | 30 s |
| 4 | 14 | 60 | A year's audit, with a chain minimum of 59 | 1 s |
| 4 | 22 | 90 | A year's audit, with a chain minimum of 89 | 3 s |
| 4 | 22 | 90 | A check of 90 nights, with its alternatives | 0.1 s |
| 4 | 15 to 33, by weekday | 90 | The same | 10 s and 80 MB |
| 6 | 14 | 90 | The same | 3 s |
| 10 | 14 | 90 | A check of 90 nights | 2 s and 180 MB |
| 10 | 3 | 30 | A check of 30 nights | 0.1 s |

With four plans and stays of up to 30 nights, a year's rescue of a hotel takes at most 5 seconds more
than its audit, with or without `--avoid`, unless the hotel has tens of thousands of restrictions. The
extra time grows with the number of them around the lost nights. With every night lost, it was 0.1
seconds for 2,000 restrictions of a day each. For 86,000 it was 2 to 4 with some on the plans, and about
10 with all on the chain. Avoiding half of 86,000 labels added about one more.

## What's proved

These hold for every chain, hotel and stay. A booking is "allowed" if it's within the maximum length,
changes plan only by listed joins, and passes every restriction that isn't waived for it. The "span"
is the nights that an audit or a rescue is asked about.

Rules:
- `Chain.new` keeps what it's given. It refuses these mistakes, and no others:
  - a hotel or plan that's unknown or listed twice, a hotel with no plans, or a plan joined to itself;
  - a restriction that ends before it begins, has no weekdays, or has no date on one of them;
  - a waiver that's too long, has no labels, or has a label that's on no restriction for its hotel or
    that hotel's plans, closures aside.
- A hotel gets just the plans, joins, restrictions and waivers that the chain gives it, with its plans
  in order. If the guest chose some plans, it gets only those. Either way, it allows the stays that the
  chain permits, and no others. Asking for a hotel fails only for an unknown hotel or plan.
- A waiver changes whether a stay is allowed only for its own dates and hotel. It never turns a stay
  away, and never sells a night that's closed for the hotel or for that night's plan.
- A restriction covers just the days from its first through its last that fall on its weekdays.

Checks:
- A stay is accepted if and only if some choice of plans allows it. The booking that's returned is
  allowed, and has the fewest changes of plan. Against any other with as few, it has the plan that's
  listed first on the first night where they differ.
- A refusal gives at least one reason. If the chain or the hotel refuses the stay, it gives all of
  their reasons and no others. Otherwise it gives every restriction that keeps a plan from taking
  the whole stay, and no others. A restriction that's waived for the stay is never a reason.
- In an allowed booking, each night is on exactly one plan and the departure date is on none. No night
  is closed for the hotel or for its plan. A guest can't get around a plan's maximum by leaving the
  plan and returning to it.
- Every alternative is allowed, has its plans picked as an accepted stay does, and is within the
  limits, so none arrives before the earliest date. They're ranked as NOTES.md says, and no allowed
  stay within the limits is left out unless the list is full of ones that rank ahead of it. A stay of
  the wanted length ranks ahead of a shorter one that arrives or leaves on the same day.

Audits:
- A night is reported if and only if it's in the span, it isn't closed for the hotel or on every
  plan, and no allowed stay includes it. The nights come in order, once each. Any allowed stay counts,
  even one that arrived in the past, so it may be too late to book a night that isn't reported.

Rescues, whichever labels they avoid:
- A rescue's lost nights are the audit's.
- With all of its waivers added, the chain is accepted and the same audit finds nothing. With any one
  left out, it finds something. That's proved for a hotel with all of its plans, as the command uses
  it, and not for one that a library caller has limited to some plans or built by hand.
- Each proposal is an *eligible* stay: one that's on a single plan, is within the maximum length, has
  no closed night and doesn't arrive before the span. The proposals come in order of arrival.
- A proposal lists just the restrictions that are in its way and not yet waived, and their labels
  once each.
- A proposal is the best eligible stay for one of its lost nights. They're ranked as NOTES.md says,
  counting the lost nights from that one on.
- A proposal has an avoided label only if every eligible stay for one of its lost nights needs one.
  A stay that joins plans, or arrives before the span, might still do without.

Finishing:
- Reading the rules, making a chain, asking for a hotel, checking a stay, finding alternatives,
  auditing, rescuing and writing waivers as JSON all come to an end, and none of them panics. Nor does
  the command, from when its arguments have been read until its lines are ready to print. But no limit
  on time or memory is proved, and a hotel with many joined plans can run out of memory.
- Once the command has an answer, it exits with 0 or 1 if it could write it, and never otherwise.

The proofs of what's answered begin at the values that `Chain.new` is given, and stop at the values
that the library returns. They rely on the standard library's claims and its calendar. The exact
meaning of "allowed" is `is_allowed` in src/hotels.stet, and again, in the booking office's terms,
`is_permitted` in src/promises.stet.

## What's only tested

- That the rules file is read as it was written, and that its other mistakes are refused, such as an
  unknown field or dates in the wrong order.
- The command: that it passes its options on, takes today from the local time zone, and has the
  right wording, and the right exit code for each answer and for bad input.
- The order of a refusal's reasons, and that each is given once for each time that it's listed.
- Which lost nights a rescue picks a stay for, and which of its proposals it drops.
- That the command warns of each avoided label that it proposes, and of no other.
- That the command refuses a label that it can't avoid. Finding those labels is proved.
- That a rescue's answer doesn't change if avoided labels are repeated or reordered, or with one that's
  on none of the hotel's restrictions.
- The order of a proposal's restrictions and labels, and of the labels that a waived stay shows.
- That a rescue's JSON reads back as the waivers that it proposed.
- That another project can add the library and call it.
- That the default for `--within` is 120, and that a refusal of the rules names the restriction or the
  waiver.
- Speed. test/large.sh runs a chain with 336,000 restrictions, test/long_stays.sh a hotel with stays
  of a year, and test/rescue.sh a year of lost nights. Joined plans with maximums are timed by
  test/maximums.sh, test/weekday_maximums.sh, test/easy_audits.sh and test/short_offers.sh, the last
  three on drawn hotels too. But nothing bounds a call's time.

Bookings, reasons, alternatives, audits and rescues are also compared with a slow model, which tries
every plan for every night. That's done on small random hotels, and from random rules files through to
all that the command prints, with and without `--plan`, `--avoid` and waivers. Other tests make sure
that many of the random bookings need joins, return to a plan, or turn on a plan's total or on a waiver.

## What's checked at run time

The limits on the library's types, such as that a stay leaves after it arrives and that a hotel has a
plan. A caller that builds a value outside them panics. `Stay.between` returns none instead.
