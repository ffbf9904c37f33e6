#!/bin/sh
# Adds the library to a new project, as a user would, and makes each of its main calls from there.
set -eu

library=$PWD
. test/scratch

stet new . tool empty
stet add "$library" hotel/stays
cp "$library/examples/chain.json" src/

cat > src/main.stet <<'END'
import time
import hotel/stays { Chain, ChainError, Grant, Limits, Listing, Period, Restriction, Scoped, Stay }

const rules: [u8] = embed "chain.json"

fn main() {}

fn march(day: Int) -> time.Date { time.Date.of(2027, 3, day) else panic("that's a date") }

fn stay(arrival: Int, departure: Int) -> Stay {
  Stay.between(march(arrival), march(departure)) else panic("that's a stay")
}

test "checks, offers and audits from a rules file" {
  chain = stays.parse(rules)
  hotel = chain.hotel("oaxaca")
  wanted = stay(25, 27)
  expect stays.check(hotel, stay(25, 28)) is :accepted(_)
  expect stays.check(hotel, wanted) is :refused(_)
  expect stays.closest(hotel, wanted, Limits { earliest: wanted.arrival })[0].stay == stay(25, 28)
  expect stays.unsellable_nights(chain.hotel("tulum"), stay(1, 31))
    == [march(25).day_number(), march(26).day_number()]
}

test "rescues the lost nights with a waiver" {
  chain = stays.parse(rules)
  proposals = stays.rescue(chain.hotel("tulum"), stay(1, 31)).proposals
  grants = proposals.map(proposal => Grant { hotel: "tulum", waiver: proposal.waiver })
  expect stays.waivers_json(grants).contains(`"departure":"2027-03-27"`)

  hotel = Chain(chain.max_nights, chain.listings, chain.restrictions, grants).hotel("tulum")
  expect stays.unsellable_nights(hotel, stay(1, 31)) == []
  expect stays.waived_labels(hotel, stay(25, 27)) == ["Semana Santa"]
}

test "a rescue takes labels to avoid, and one that's on no restriction does nothing" {
  hotel = stays.parse(rules).hotel("tulum")
  first = time.Date.of(2027, 1, 1) else panic("that's a date")
  year = Stay { arrival: first.day_number(), departure: first.day_number() + 365 }
  expect stays.rescue(hotel, year, ["no such label"]) == stays.rescue(hotel, year)
}

test "makes a chain with no file" {
  period = Period { first: march(10).day_number(), last: march(12).day_number() }
  restriction = Restriction { label: "repairs", period, rule: :closed }
  scoped = Scoped { hotel: "merida", plan: none, restriction }
  chain = Chain(7, [Listing { name: "merida", plans: ["flexible"] }], [scoped])
  expect stays.check(chain.hotel("merida"), stay(9, 11)) == :refused([:by_hotel(restriction)])
  expect Chain(7, [], [scoped]) fails ChainError { .. }
}
END

stet test src/main.stet
