import ./samples { during, plan, stay }
import ./shares { Runs, Share }

fn four_nights() -> Search {
  plans = List.filled(2, plan([during(1, 31, :max_nights(3, :any_night))], [0, 1]))
  Search { plans, window: stay(1, 5), pick: :best, counters: [] }
}

test "a search gives up if it has too many routes to keep" {
  var search = four_nights()
  search.count([0, 1])
  expect search.try_bookings(1) is none
  expect search.try_bookings(2) == search.bookings()
}

test "a guided search finds the best booking in the guide's share" {
  var search = four_nights()
  share = Share { least: [0, 0], limit: [1, 3], is_counted: [true, true] }
  search.guide = Guide(Runs(search.plans, search.window), share, [], [-1, -1, -1, -1, 4])
  expect search.bookings().last()?.legs
    == [Leg { plan: 0, stay: stay(1, 2) }, Leg { plan: 1, stay: stay(2, 5) }]
}
