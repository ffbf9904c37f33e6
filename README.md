# Hotel stay restrictions

A hotel chain sets rules such as three nights minimum over Easter, or no arrivals on a festival day.
This library decides which stays those rules allow, and offers the closest allowed dates for one that
they refuse. It also finds open nights that the rules have accidentally made impossible to sell, and
proposes exceptions that would sell them. A small command, `stays`, drives it.

## Terms

- A **rate plan**, or plan, is one of the ways that a hotel sells its nights, such as a promotion or a
  flexible rate. Each night of a stay is on exactly one plan. The departure date isn't a night.
- A **restriction** is a dated rule with a label, such as "Semana Santa". It belongs to one of three
  layers: the chain, a hotel or a plan.
- A **join** lets a guest move from one plan to another during a stay, in that direction only. Each
  unbroken stretch of nights on one plan is a **run**.
- A **waiver** lifts the restrictions with certain labels for one stay, at one hotel and with exact
  dates. It never lifts a closure.
- A **lost night**, which the command calls unsellable, is an open night that no allowed stay
  includes. A night is open unless it's closed by the chain, by the hotel, or on every one of its plans.

## An example

Run these from this folder. The first builds the command, and the rest read the rules of a chain with
two hotels, in [examples/chain.json](examples/chain.json).

    $ stet build src/stays/main.stet -o tmp/stays

A **check** accepts or refuses a stay. This one is accepted by joining two plans:

    $ tmp/stays check examples/chain.json oaxaca 2027-07-14 2027-07-20
    accepted: 2027-07-14 to 2027-07-20, 6 nights on promo, then flexible from 2027-07-16

This one is too short for Easter, so it gets the reason and the closest alternatives:

    $ tmp/stays check examples/chain.json oaxaca 2027-03-25 2027-03-27 --earliest 2027-03-01
    refused: 2027-03-25 to 2027-03-27, 2 nights
      Semana Santa: at least 3 nights if staying any night from 2027-03-25 through 2027-03-27
    alternative: 2027-03-24 to 2027-03-27, 3 nights on promo
    alternative: 2027-03-25 to 2027-03-28, 3 nights on promo
    alternative: 2027-03-23 to 2027-03-27, 4 nights on promo

An **audit** lists the lost nights from a first date through a last. Under each, it says why a stay of
just that night is refused. Here two closures leave a gap of two nights, where the minimum is three:

    $ tmp/stays audit examples/chain.json 2027-01-01 2027-12-31
    unsellable: 2027-03-25 at tulum
      Semana Santa: at least 3 nights if staying any night from 2027-03-25 through 2027-03-27
    unsellable: 2027-03-26 at tulum
      Semana Santa: at least 3 nights if staying any night from 2027-03-25 through 2027-03-27
    2 unsellable nights in 2 hotels

A **rescue** proposes waivers that would sell those nights. It changes no rules, but `--json` prints
its proposals in the form that the rules file takes. Add them to any waivers that are already there.

    $ tmp/stays rescue examples/chain.json 2027-01-01 2027-12-31
    rescue at tulum: 2027-03-25 to 2027-03-27, 2 nights on promo
      Semana Santa: at least 3 nights if staying any night from 2027-03-25 through 2027-03-27
    1 waiver for 2 unsellable nights in 2 hotels

    $ tmp/stays rescue examples/chain.json 2027-01-01 2027-12-31 --json
    [{"hotel":"tulum","arrival":"2027-03-25","departure":"2027-03-27","labels":["Semana Santa"]}]

## The command's options

| Option | Meaning |
|-|-|
| `check --plan NAME` | Use only this plan. It can be repeated. |
| `check --offers N` | How many alternatives to offer, 3 by default. |
| `check --within DAYS` | How far one may move the dates, adding the arrival's change to the departure's, 120 by default. |
| `check --earliest DATE` | Offer no earlier arrival. The default is today, in the local time zone. |
| `audit --hotel NAME`, `rescue --hotel NAME` | Look at one hotel only. |
| `rescue --avoid LABEL` | Waive this label only as a last resort, and with a warning. It can be repeated. |
| `rescue --json` | Print only the proposed waivers, as one list in the form that the rules take. |

The command exits with 0 if the stay is accepted or no night is unsellable, 1 if not, and 2 for bad
input or an answer that can't be written. A pipe that closes early, as with `| head`, ends it with
141.

For each lost night, a rescue prefers the stay that needs the fewest labels waived, and none arrives
before the first date. No proposal can be left out. But a proposal never joins plans, and a different
set might be smaller.

Start a rescue from today. With an earlier first date it can propose a stay that has already begun,
and that waiver would hide nights that nobody can still book.

With `--avoid`, it passes over a stay that needs one of those labels on its plan, in any layer, however
few it needs in all. A label that's already waived for the stay isn't needed. Each label has to match
one on a restriction other than a closure, or the command exits with 2. That may be for any hotel, even
with `--hotel`.

**A proposal can still have an avoided label.** A rescue always sells every lost night. So if all of a
night's stays need an avoided label, it proposes one that needs the fewest. That also happens when the
only way around is to join plans, or to arrive before the first date. Each such proposal gets a line on
standard error that names its avoided labels, with or without `--json`:

    $ tmp/stays rescue examples/chain.json 2027-01-01 2027-12-31 --avoid "Semana Santa" --json
    stays: warning: the rescue at tulum, 2027-03-25 to 2027-03-27, doesn't avoid Semana Santa
    [{"hotel":"tulum","arrival":"2027-03-25","departure":"2027-03-27","labels":["Semana Santa"]}]

## The rules file

[examples/chain.json](examples/chain.json) is a whole one. It has `max_nights`, the longest stay
that the chain sells, and two lists. Each of the `hotels` has a `name`, its `plans`, and any `joins`,
which let a guest move `from` one plan `to` another. Each of the `restrictions` has these fields:

| Field | Meaning |
|-|-|
| `label` | Its name, which a refusal shows. |
| `from`, `through` | Its first and last dates. A night has the date on which it begins. |
| `weekdays` | Optional. It holds only on these days, from `mon` to `sun`. At least one of its dates has to be on one. |
| `hotel`, `plan` | Optional. With neither, it holds for the whole chain. With just a `plan`, it holds for that plan in every hotel. |
| `rule` | `closed`, `no_arrival`, `no_departure`, `min_nights` or `max_nights`. |
| `nights`, `tested_on` | For the last two: the limit, and whether it applies if the `arrival` is on one of the dates, or if `any_night` is. |

All the layers apply at once, so the strictest wins, and no hotel or plan relaxes a rule of the chain.
The chain's and the hotel's restrictions judge the whole stay. A plan's `max_nights` counts all of the
stay's nights on that plan, and applies if it would apply to any one run of them. A guest may return
to a plan within that maximum. It counts no other plan's nights, even if it's tested on arrival, so a
limit on the whole stay belongs on the hotel. A plan's other restrictions judge each run as a stay of
its own, so one night can't be had on a three-night plan by joining it to another.

The file may also have a list of `waivers`. Each has a `hotel`, an `arrival`, a `departure` and a list
of `labels`. Restrictions with those labels, in any layer, don't apply to a stay at that hotel with
exactly those dates. Closures always apply. When such a stay is accepted or offered, its line ends
with its labels, as in `, waiving Semana Santa`. Each label has to be on a restriction for that hotel
or its plans, other than a closure, so take a waiver's label out along with its last restriction.

One mistake refuses the whole file, whichever hotel it's about. [NOTES.md](NOTES.md) has the finer
points of the rules, including how alternatives and proposals are ranked.

## The library

Add it to a Stet project with `stet add DIR hotel/stays`, where DIR is this folder.
[stays.stet](stays.stet) lists all that it offers. It works on plain values, with no files or clock.

```stet
import hotel/stays { Booking, Day, Grant, Limits, Stay }

pub fn quote(rules: [u8], wanted: Stay, today: Day) -> List<Booking> {
  hotel = stays.parse(rules).hotel("oaxaca")
  match stays.check(hotel, wanted) {
    :accepted(booking) => [booking]
    :refused(_) => stays.closest(hotel, wanted, Limits { earliest: today })
  }
}

pub fn lost_nights(rules: [u8], season: Stay) -> List<Day> {
  stays.unsellable_nights(stays.parse(rules).hotel("tulum"), season)
}

pub fn waivers_to_add(rules: [u8], season: Stay) -> Text {
  proposals = stays.rescue(stays.parse(rules).hotel("tulum"), season).proposals
  stays.waivers_json(proposals.map(proposal => Grant { hotel: "tulum", waiver: proposal.waiver }))
}
```

`Stay.between` makes a stay from two dates, and `Chain.new` makes a chain with no file. A `Day` is
a `time.Date`'s `day_number()`. `Limits` has the same defaults as `--offers` and `--within`.
`stays.waived_labels` gives the labels that are waived for a stay.
`stays.rescue(hotel, season, ["parade"])` avoids a label. There, one that's on none of the hotel's
restrictions does nothing, and there's no warning, so look at each proposal's `waiver.labels`.

## Speed

The chain sells stays of 90 nights at most. A larger `max_nights` is accepted and gets right answers,
with no promise of speed. These promises are for one hotel, and they're tested but not proved:

- **Where every open night can be sold on a single plan,** a year's audit or rescue takes 2 seconds at
  most, with up to ten joined plans, a few hundred restrictions and stays of 90 nights. So does a check
  of up to a week in a closed season there.
- **Where stays have to be shared among plans that have maximums,** a check or a year's audit takes 10
  seconds at most, with four such plans and stays of up to 30 nights. The maximums may differ by weekday.
- **A year's rescue takes at most 5 seconds more than its audit,** with four plans and stays of up to 30
  nights, and with or without `--avoid`.

Most take under a second. Auditing two years of 50 hotels, with 336,000 restrictions, takes about 4.

These are the known limits:

- Three kinds of hotel reach or pass the 10 seconds in a year's audit, each with a chain minimum of 30
  nights. Maximums that are the same on every plan but drawn afresh for each date took 8 to 12 seconds.
  Weekday maximums with an unhelpful waiver for every stay of the year took 12. The slowest of thousands
  of weekday tables, on plans that join only through the first, took 6, or 11 on a busy machine.
- With more plans that have maximums, or longer stays, time and memory can grow steeply. It's worst when
  the maximums vary, and add up to about the stay's length. With weekday maximums, a year's audit of five
  plans took 30 seconds, and a check of 90 nights on four took 10. One on ten plans took 150 MB.
- Tens of thousands of restrictions around the lost nights can take a rescue past its 5 seconds. With
  86,000 on the chain, it took about 10 more than the audit.
- A lost night that isn't in a short gap between closures costs steeply more as `max_nights` grows, so
  set that to the real maximum. On ten busy plans, one took 0.2 seconds at 90, 3 at 180 and 45 at 365.
  With a maximum of many thousands, even an audit that finds nothing can be very slow.

## What's proved

`stet prove` shows that these hold for every chain, hotel and stay. A booking is a stay with a plan for
each night. It's "allowed" if it's within the maximum length, changes plan only by listed joins, and
passes every restriction that isn't waived for it. The "span" is the nights that an audit or a rescue
is asked about.

### Rules

- `Chain.new` keeps what it's given. It refuses these mistakes, and no others:
  - a hotel or plan that's unknown or listed twice, a hotel with no plans, or a plan joined to itself;
  - a restriction that ends before it begins, has no weekdays, or has no date on one of them;
  - a waiver that's too long, has no labels, or has a label that's on no restriction for its hotel or
    that hotel's plans, closures aside.
- A hotel gets just the plans, joins, restrictions and waivers that the chain gives it, with its plans
  in order. If the guest chose some plans, it gets only those. Either way, it allows the stays that the
  chain permits, and no others. Asking for a hotel fails only for an unknown hotel or plan.
- A waiver changes whether a stay is allowed only for its own dates and hotel. It never turns a stay
  away, and never sells a night that's closed for the hotel or for that night's plan.
- A restriction covers just the days from its first through its last that fall on its weekdays.

### Checks

- A stay is accepted if and only if some choice of plans allows it. The booking that's returned is
  allowed, and has the fewest changes of plan. Against any other with as few, it has the plan that's
  listed first on the first night where they differ.
- A refusal gives at least one reason. If the chain or the hotel refuses the stay, it gives all of
  their reasons and no others. Otherwise it gives every restriction that keeps a plan from taking
  the whole stay, and no others. A restriction that's waived for the stay is never a reason.
- In an allowed booking, each night is on exactly one plan and the departure date is on none. No night
  is closed for the hotel or for its plan. A guest can't get around a plan's maximum by leaving the
  plan and returning to it.
- Every alternative is allowed, has its plans picked as an accepted stay does, and is within the
  limits, so none arrives before the earliest date. They're ranked as NOTES.md says, and no allowed
  stay within the limits is left out unless the list is full of ones that rank ahead of it. A stay of
  the wanted length ranks ahead of a shorter one that arrives or leaves on the same day.

### Audits

- A night is reported if and only if it's in the span, it isn't closed for the hotel or on every
  plan, and no allowed stay includes it. The nights come in order, once each. Any allowed stay counts,
  even one that arrived in the past, so it may be too late to book a night that isn't reported.

### Rescues, whichever labels they avoid

- A rescue's lost nights are the audit's.
- With all of its waivers added, the chain is accepted and the same audit finds nothing. With any one
  left out, it finds something. That's proved for a hotel with all of its plans, as the command uses
  it, and not for one that a library caller has limited to some plans or built by hand.
- Each proposal is an *eligible* stay: one that's on a single plan, is within the maximum length, has
  no closed night and doesn't arrive before the span. The proposals come in order of arrival.
- A proposal lists just the restrictions that are in its way and not yet waived, and their labels
  once each.
- A proposal is the best eligible stay for one of its lost nights. They're ranked as NOTES.md says,
  counting the lost nights from that one on.
- A proposal has an avoided label only if every eligible stay for one of its lost nights needs one.
  A stay that joins plans, or arrives before the span, might still do without.

### Finishing

- Reading the rules, making a chain, asking for a hotel, checking a stay, finding alternatives,
  auditing, rescuing and writing waivers as JSON all come to an end, and none of them panics. Nor does
  the command, from when its arguments have been read until its lines are ready to print. But no limit
  on time or memory is proved, and a hotel with many joined plans can run out of memory.
- Once the command has an answer, it exits with 0 or 1 if it could write it, and never otherwise.

### Where the proofs stop

The proofs of what's answered begin at the values that `Chain.new` is given, and stop at the values
that the library returns. They rely on the standard library's claims and its calendar. The exact
meaning of "allowed" is `is_allowed` in src/hotels.stet, and again, in the booking office's terms,
`is_permitted` in src/promises.stet.

## What's only tested

`stet test --scripts` tries these on chosen and random examples, and nothing proves them.

- The rules file is read as it was written, and its other mistakes are refused, such as an unknown
  field or dates in the wrong order. A refusal of the rules names the restriction or the waiver.
- The command passes its options on, takes today from the local time zone, and has 120 as the default
  for `--within`. It has the right wording, and the right exit code for each answer and for bad input.
- A refusal's reasons come in the right order, and each is given once for each time that it's listed.
  A proposal's restrictions and labels, and the labels that a waived stay shows, are in order too.
- A rescue follows NOTES.md in which lost nights it picks a stay for, and which proposals it drops.
- The command warns of each avoided label that it proposes, and of no other.
- The command refuses a label to avoid that's on no restriction that can be waived. Finding those
  labels is proved.
- A rescue's answer doesn't change if avoided labels are repeated or reordered, or with one that's on
  none of the hotel's restrictions.
- A rescue's JSON reads back as the waivers that it proposed.
- Another project can add the library and call it.
- The command is as fast as promised. The scripts in test/ time it on large chains, long stays, a year
  of lost nights, and joined plans with maximums. But nothing bounds a call's time.

Bookings, reasons, alternatives, audits and rescues are also compared with a slow model, which tries
every plan for every night. That's done on small random hotels, and from random rules files through to
all that the command prints, with and without `--plan`, `--avoid` and waivers. Other tests make sure
that many of the random bookings need joins, return to a plan, or turn on a plan's total or on a waiver.

## What's checked at run time

The library's types have limits, such as that a stay leaves after it arrives and that a hotel has a
plan. A caller that builds a value outside them panics. `Stay.between` returns none instead.
