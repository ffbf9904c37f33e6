import random
import ./calendar { Weekday }
import ./model
import ./model_chains
import ./samples { during, labeled, stay, waiver }
import ./search

fn listings() -> List<Listing> {
  joins = [Join { from: "promo", to: "flex" }, Join { from: "member", to: "promo" }]
  [
    Listing { name: "oaxaca", plans: ["member", "promo", "flex"], joins },
    Listing { name: "merida", plans: ["promo", "villa"] },
  ]
}

fn closure(day: Int, hotel: Text?, plan: Text?) -> Scoped {
  Scoped { hotel, plan, restriction: during(day, day, :closed) }
}

fn closures(days: [Int]) -> List<Restriction> { days.map(day => during(day, day, :closed)) }

test "a hotel gets the chain's restrictions and its own, and so does each plan" {
  chain = Chain(30, listings(), [
    closure(1, none, none),
    closure(2, "oaxaca", none),
    closure(3, "merida", none),
    closure(4, none, "promo"),
    closure(5, "oaxaca", "promo"),
    closure(6, "merida", "promo"),
    closure(7, none, "villa"),
  ])
  hotel = chain.hotel("oaxaca")
  expect hotel.restrictions == closures([1, 2])
  expect hotel.plans == [
    Plan { name: "member", restrictions: [], continues_on: [1] },
    Plan { name: "promo", restrictions: closures([4, 5]), continues_on: [2] },
    Plan { name: "flex", restrictions: [] },
  ]
}

test "leaving a plan out keeps the joins among the rest, and adds none" {
  chain = Chain(30, listings(), [])
  expect chain.hotel("oaxaca", ["flex", "promo"]).plans == [
    Plan { name: "promo", restrictions: [], continues_on: [1] },
    Plan { name: "flex", restrictions: [] },
  ]
  expect chain.hotel("oaxaca", ["member", "flex"]).plans.all(plan => plan.continues_on.is_empty())
  expect chain.hotel("oaxaca", ["villa"]) fails ChainError {
    message: "hotel oaxaca has no plan villa",
  }

  expect chain.hotel("tulum") fails ChainError { message: "there's no hotel tulum" }
}

fn problem(hotels: [Listing], restrictions: [Scoped] = [], grants: [Grant] = []) -> Text {
  _ = Chain(30, hotels, restrictions, grants) catch e { return e.message }
  ""
}

test "a restriction that would match nothing is refused" {
  expect problem(listings(), [closure(1, "tulum", none)])
    == "restrictions[0]: there's no hotel tulum"
  expect problem(listings(), [closure(1, none, "suite")])
    == "restrictions[0]: no hotel has a plan suite"
  expect problem(listings(), [closure(1, none, none), closure(1, "merida", "flex")])
    == "restrictions[1]: hotel merida has no plan flex"
}

test "a restriction with its dates in the wrong order, or no weekdays, is refused" {
  var backward = closure(10, none, none), dayless = closure(10, "oaxaca", "promo")
  backward.restriction.period.last -= 1
  dayless.restriction.period.weekdays = []
  expect problem(listings(), [backward]) == "restrictions[0]: it ends before it begins"
  expect problem(listings(), [closure(1, none, none), dayless])
    == "restrictions[1]: it has no weekdays"
}

test "a restriction is refused just if none of its dates is on one of its weekdays" {
  first = each(1..=7)  // 1 March is a Monday.
  last = first + each(0..=7)
  weekday = each(Weekday.all)
  var festival = Scoped { hotel: none, plan: none, restriction: during(first, last, :no_arrival) }
  festival.restriction.period.weekdays = [weekday]
  days_until = (Int(weekday) + 1 - first).floor_mod(7)
  expect problem(listings(), [closure(1, none, none), festival])
    == if first + days_until <= last {
      ""
    } else {
      "restrictions[1]: none of its dates is on one of its weekdays"
    }
}

test "a restriction on just the first or the last day of the calendar is accepted" {
  var edge = closure(1, none, none)
  day = each(calendar.first_day, calendar.last_day)
  edge.restriction.period = Period { first: day, last: day }
  expect problem(listings(), [edge]) == ""
}

test "hotels, plans and joins have to be unambiguous" {
  expect problem(listings() + listings()) == "two hotels are named oaxaca"
  expect problem([Listing { name: "h", plans: [] }]) == "hotel h has no plans"
  expect problem([Listing { name: "h", plans: ["a", "a"] }]) == "hotel h has two plans named a"

  stray = each(Join { from: "a", to: "b" }, Join { from: "b", to: "a" })
  expect problem([Listing { name: "h", plans: ["a"], joins: [stray] }]) == "hotel h has no plan b"
  expect problem([Listing { name: "h", plans: ["a"], joins: [Join { from: "a", to: "a" }] }])
    == "hotel h joins plan a to itself"
}

fn festival(hotel: Text?, plan: Text?) -> Scoped {
  Scoped { hotel, plan, restriction: labeled("festival", during(10, 10, :no_arrival)) }
}

fn grant(hotel: Str, nights: Int, labels: [Text]) -> Grant {
  Grant { hotel, waiver: waiver(1, 1 + nights, labels) }
}

test "a hotel gets its own waivers, whichever plans are chosen" {
  grants = [grant("oaxaca", 2, ["festival"]), grant("merida", 3, ["festival"])]
  chain = Chain(30, listings(), [festival(none, "promo")], grants)
  expect chain.hotel("oaxaca", ["flex"]).waivers == [grants[0].waiver]
  expect chain.hotel("merida").waivers == [grants[1].waiver]
}

test "a waiver needs a hotel, a label, and a stay that the chain could sell" {
  rules = [festival(none, none)]
  good = grant("oaxaca", 30, ["festival"])
  expect problem(listings(), rules, [good]) == ""
  expect problem(listings(), rules, [good, grant("tulum", 2, ["festival"])])
    == "waivers[1]: there's no hotel tulum"
  expect problem(listings(), rules, [good, grant("oaxaca", 31, ["festival"])])
    == "waivers[1]: no stay may be longer than 30 nights"
  expect problem(listings(), rules, [grant("oaxaca", 2, []), good])
    == "waivers[0]: it has no labels"
}

test "each of a waiver's labels has to be on a restriction for its hotel or its plans" {
  grants = [grant("merida", 2, ["festival"]), grant("oaxaca", 2, ["festival"])]
  expect problem(listings(), [each(festival(none, none), festival(none, "promo"))], grants) == ""

  elsewhere = each(festival("merida", none), festival("merida", "promo"), festival(none, "villa"))
  expect problem(listings(), [elsewhere], grants)
    == "waivers[1]: hotel oaxaca has no restriction festival that can be waived"

  rules = [festival("oaxaca", "flex"), closure(1, none, none)]
  expect problem(listings(), rules, [grant("oaxaca", 2, ["festival", "sample"])])
    == "waivers[0]: hotel oaxaca has no restriction sample that can be waived"
}

// Books many stays at each hotel of a random chain. For each booking, it returns how many legs that
// has, and whether the guest's choice left a plan out.
fn compare_bookings(seed: u64) -> List<(Int, Bool)> {
  var rng = random.new(seed), booked = List<(Int, Bool)>()
  supplied = model_chains.random_chain(edit rng)
  chain = Chain(supplied.max_nights, supplied.listings, supplied.restrictions)
  for listing in supplied.listings {
    only_plans = model_chains.random_plans(edit rng, listing)
    hotel = chain.hotel(listing.name, only_plans)
    expected = model_chains.hotel_of(supplied, listing, only_plans)
    expect hotel.plans.map(plan => plan.name) == expected.plans.map(plan => plan.name)
    for arrival in 0..=12 {
      for nights in 1..=6 {
        wanted = stay(arrival, arrival + nights)
        found = search.book(hotel, wanted)
        expect found.map(booking => model.choice_of(booking)) == model.best_choice(expected, wanted)
        if found is some(booking) {
          booked.push((booking.legs.size, hotel.plans.size < listing.plans.size))
        }
      }
    }
  }

  booked
}

test "a chain's hotels book just what the model allows, on any choice of plans" (seed: u64) {
  _ = compare_bookings(seed)
}

test "many of the random chains' bookings join plans, even with a plan left out" {
  var booked = List<(Int, Bool)>()
  for seed in 0..100 { booked += compare_bookings(u64(seed)) }
  joined = booked.filter(((legs, _)) => legs > 1)
  expect joined.size >= 700 and joined.size * 8 >= booked.size
  expect joined.count(((legs, _)) => legs > 2) >= 100
  expect joined.count(((_, is_limited)) => is_limited) >= 100
}
