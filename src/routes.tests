import ./counters { Counters }
import ./guides { Guide }
import ./samples { during, plan, stay }
import ./shares { Runs, Share }

fn two_plans() -> List<Plan> {
  List.filled(2, plan([during(1, 31, :max_nights(3, :any_night))], [0, 1]))
}

test "a search gives up if it has too many routes to keep" {
  plans = two_plans()
  search = Search { plans, window: stay(1, 5), pick: :best, meter: Counters.for_all(plans) }
  expect search.try_bookings(1) is none
  expect search.try_bookings(2) == search.bookings()
}

test "a guided search finds the best booking in the guide's share" {
  runs = Runs(two_plans(), stay(1, 5))
  share = Share { least: [0, 0], limit: [1, 3], is_counted: [true, true] }
  guide = Guide(runs, share, [], [-1, -1, -1, -1, 4]) else panic("that share has a booking")
  search = Search { plans: runs.plans, window: runs.window, pick: :best, meter: guide }
  expect search.bookings().last()?.legs
    == [Leg { plan: 0, stay: stay(1, 2) }, Leg { plan: 1, stay: stay(2, 5) }]
}
