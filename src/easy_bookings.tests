import ./samples { during, plan, stay }

// A search that kept every route on these ten plans would run out of time.
test "where the maximums leave plenty of room, there's an easy booking for every departure" {
  all = List.filled_by(10, index => PlanIndex(index))
  plans = List.filled(10, plan([during(1, 99, :max_nights(14, :any_night))], all))
  expect find(plans, stay(1, 91)).size == 90
}
