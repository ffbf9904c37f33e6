# Hotel stay restrictions

A library that decides which stays a hotel will accept under the restrictions of its chain, the
hotel and its rate plans. It joins plans where that's permitted, offers the closest allowed dates,
and finds open nights that nobody can book. A small command drives it.

## The command

`stet build` writes the command to tmp/main.

    $ tmp/main check examples/chain.json oaxaca 2027-07-14 2027-07-20
    accepted: 2027-07-14 to 2027-07-20, 6 nights on promo, then flexible from 2027-07-16

    $ tmp/main check examples/chain.json oaxaca 2027-03-25 2027-03-27 --earliest 2027-03-01
    refused: 2027-03-25 to 2027-03-27, 2 nights
      Semana Santa: at least 3 nights if staying any night from 2027-03-25 through 2027-03-27
    alternative: 2027-03-24 to 2027-03-27, 3 nights on promo
    alternative: 2027-03-25 to 2027-03-28, 3 nights on promo
    alternative: 2027-03-23 to 2027-03-27, 4 nights on promo

    $ tmp/main audit examples/chain.json 2027-01-01 2027-12-31
    unsellable: 2027-03-25 at tulum
      Semana Santa: at least 3 nights if staying any night from 2027-03-25 through 2027-03-27
    unsellable: 2027-03-26 at tulum
      Semana Santa: at least 3 nights if staying any night from 2027-03-25 through 2027-03-27
    2 unsellable nights in 2 hotels

| Option | Meaning |
|-|-|
| `check --plan NAME` | Use only this plan. It can be repeated. |
| `check --offers N` | How many alternatives to offer, 3 by default. |
| `check --within DAYS` | How far one may be, adding the arrival's change to the departure's, 60 by default. |
| `check --earliest DATE` | Offer no earlier arrival. The default is today, in the local time zone. |
| `audit --hotel NAME` | Look at one hotel only. |

It exits with 0 if the stay is accepted or the audit finds nothing, 1 if not, and 2 for bad input.

## The rules file

[examples/chain.json](examples/chain.json) is a whole one. It has `max_nights`, the longest stay
that the chain sells, and two lists. Each of the `hotels` has a `name`, its `plans`, and any `joins`,
which let a guest move `from` one plan `to` another. Each of the `restrictions` has these fields:

| Field | Meaning |
|-|-|
| `label` | Its name, which a refusal shows. |
| `from`, `through` | Its first and last dates. A night has the date on which it begins. |
| `weekdays` | Optional. It holds only on these days, from `mon` to `sun`. |
| `hotel`, `plan` | Optional. With neither, it holds for the whole chain. With just a `plan`, it holds for that plan in every hotel. |
| `rule` | `closed`, `no_arrival`, `no_departure`, `min_nights` or `max_nights`. |
| `nights`, `tested_on` | For the last two: the limit, and whether it applies if the `arrival` is on one of the dates, or if `any_night` is. |

All the layers apply at once. A plan's restrictions judge each run of nights on that plan as a stay
of its own, and the others judge the whole stay. [NOTES.md](NOTES.md) has the finer points.

## The library

Everything in src/ but main.stet works on plain values, with no files or clock.

```stet
import ./alternatives { Limits }
import ./audit
import ./calendar { Day, Stay }
import ./hotels { Booking }
import ./rules_file
import ./verdicts

pub fn quote(rules: [u8], wanted: Stay, today: Day) -> List<Booking> {
  hotel = rules_file.parse(rules).hotel("oaxaca")
  match verdicts.check(hotel, wanted) {
    :accepted(booking) => [booking]
    :refused(_) => alternatives.closest(hotel, wanted, Limits { earliest: today })
  }
}

pub fn lost_nights(rules: [u8], season: Stay) -> List<Day> {
  audit.unsellable_nights(rules_file.parse(rules).hotel("tulum"), season)
}
```

`Stay.between` makes a stay from two dates, and `chains.Chain.new` makes a chain with no file.

Auditing two years of 100 hotels, with a restriction for each day of each of 10 plans and stays of up
to 30 nights, takes about 3 seconds. The time for an unsellable night grows steeply with
`max_nights`, so set that to the real maximum. One such hotel with 37 of them takes about 4 seconds
at 365.

## What's proved

These hold for every hotel and stay. "Allowed" is defined by `is_allowed` in src/hotels.stet and
`obeys` in src/restrictions.stet.

- A stay is accepted if and only if some choice of plans allows it. The booking that's returned is
  allowed, and a refusal gives at least one reason, all of them true.
- In an allowed booking, each night is on exactly one plan and the departure date is on none. No night
  is one that's closed for the hotel or for its plan.
- Every alternative is allowed, and none arrives before the earliest date. They come closest first,
  and no allowed stay within the limits is left out unless the list is full of closer ones.
- A night is reported if and only if it's in the span, it's open, and no allowed stay within the
  maximum length includes it.
- A hotel, and each of its plans, gets just the chain's restrictions that name it or hold for all.

## What's only tested

- Which dates a restriction covers, including their weekdays, and which nights count as open. The
  claims share those definitions with the code.
- Reading the rules file, gathering a hotel's plans and joins from it, and the command with its
  wording.
- How ties are broken, and that no call panics or runs too long.

Bookings, alternatives and audits are also compared with a slow model, which tries every plan for
every night on small random hotels.
