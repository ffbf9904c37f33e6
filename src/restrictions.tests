import ./samples { during, stay }

test "a closure refuses its nights, but not a departure on its first day" {
  closure = during(10, 12, :closed)
  expect closure.refuses(each(stay(9, 11), stay(12, 13), stay(5, 20)))
  expect not closure.refuses(each(stay(8, 10), stay(13, 14)))
}

test "a guest may stay through a day with no arrivals or no departures" {
  expect during(10, 10, :no_arrival).refuses(stay(10, 12))
  expect not during(10, 10, :no_arrival).refuses(each(stay(9, 12), stay(9, 10)))
  expect during(10, 10, :no_departure).refuses(stay(9, 10))
  expect not during(10, 10, :no_departure).refuses(each(stay(9, 11), stay(10, 11)))
}

test "a limit that's tested on arrival ignores a guest who came earlier" {
  minimum = during(10, 12, :min_nights(3, :arrival))
  expect minimum.refuses(stay(12, 14))
  expect not minimum.refuses(each(stay(9, 11), stay(12, 15)))

  maximum = during(10, 12, :max_nights(2, :arrival))
  expect maximum.refuses(stay(12, 15))
  expect not maximum.refuses(each(stay(9, 15), stay(12, 14)))
}

test "a limit that's tested on every night applies to a stay that touches one" {
  minimum = during(10, 12, :min_nights(3, :any_night))
  expect minimum.refuses(each(stay(9, 11), stay(12, 14)))
  expect not minimum.refuses(each(stay(8, 11), stay(9, 10)))

  maximum = during(10, 12, :max_nights(2, :any_night))
  expect maximum.refuses(stay(8, 11))
  expect not maximum.refuses(each(stay(9, 11), stay(5, 10)))
}

test "the strictest of several minimums wins" {
  layers = [during(1, 31, :min_nights(2, :arrival)), during(10, 12, :min_nights(4, :any_night))]
  expect passes(each(stay(5, 7), stay(9, 13)), layers)
  expect not passes(each(stay(5, 6), stay(9, 12)), layers)
}
