import ./samples { during }

fn listings() -> List<Listing> {
  joins = [Join { from: "promo", to: "flex" }, Join { from: "member", to: "promo" }]
  [
    Listing { name: "oaxaca", plans: ["member", "promo", "flex"], joins },
    Listing { name: "merida", plans: ["promo", "villa"] },
  ]
}

fn closure(day: Int, hotel: Text?, plan: Text?) -> Scoped {
  Scoped { hotel, plan, restriction: during(day, day, :closed) }
}

fn closures(days: [Int]) -> List<Restriction> { days.map(day => during(day, day, :closed)) }

test "a hotel gets the chain's restrictions and its own, and so does each plan" {
  chain = Chain(30, listings(), [
    closure(1, none, none),
    closure(2, "oaxaca", none),
    closure(3, "merida", none),
    closure(4, none, "promo"),
    closure(5, "oaxaca", "promo"),
    closure(6, "merida", "promo"),
    closure(7, none, "villa"),
  ])
  hotel = chain.hotel("oaxaca")
  expect hotel.restrictions == closures([1, 2])
  expect hotel.plans == [
    Plan { name: "member", restrictions: [], continues_on: [1] },
    Plan { name: "promo", restrictions: closures([4, 5]), continues_on: [2] },
    Plan { name: "flex", restrictions: [] },
  ]
}

test "leaving a plan out keeps the joins among the rest, and adds none" {
  chain = Chain(30, listings(), [])
  expect chain.hotel("oaxaca", ["flex", "promo"]).plans == [
    Plan { name: "promo", restrictions: [], continues_on: [1] },
    Plan { name: "flex", restrictions: [] },
  ]
  expect chain.hotel("oaxaca", ["member", "flex"]).plans.all(plan => plan.continues_on.is_empty())
  expect chain.hotel("oaxaca", ["villa"]) fails ChainError {
    message: "hotel oaxaca has no plan villa",
  }

  expect chain.hotel("tulum") fails ChainError { message: "there's no hotel tulum" }
}

fn problem(hotels: [Listing], restrictions: [Scoped] = []) -> Text {
  _ = Chain(30, hotels, restrictions) catch e { return e.message }
  ""
}

test "a restriction that would match nothing is refused" {
  expect problem(listings(), [closure(1, "tulum", none)])
    == "restrictions[0]: there's no hotel tulum"
  expect problem(listings(), [closure(1, none, "suite")])
    == "restrictions[0]: no hotel has a plan suite"
  expect problem(listings(), [closure(1, none, none), closure(1, "merida", "flex")])
    == "restrictions[1]: hotel merida has no plan flex"
}

test "hotels, plans and joins have to be unambiguous" {
  expect problem(listings() + listings()) == "two hotels are named oaxaca"
  expect problem([Listing { name: "h", plans: [] }]) == "hotel h has no plans"
  expect problem([Listing { name: "h", plans: ["a", "a"] }]) == "hotel h has two plans named a"

  stray = each(Join { from: "a", to: "b" }, Join { from: "b", to: "a" })
  expect problem([Listing { name: "h", plans: ["a"], joins: [stray] }]) == "hotel h has no plan b"
  expect problem([Listing { name: "h", plans: ["a"], joins: [Join { from: "a", to: "a" }] }])
    == "hotel h joins plan a to itself"
}
