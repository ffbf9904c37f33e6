import ./samples { during, plan, stay }

// The first plan has the first three of four nights, and the second has the last three.
fn allowance_for(measure: Measure, budget: Budget, joins: [PlanIndex] = [1]) -> Allowance? {
  runs = Runs([plan([during(4, 4, :closed)], joins), plan([during(1, 1, :closed)])], stay(1, 5))
  share = Share.whole(runs, [runs.different_limits(0), runs.different_limits(1)])
  Allowance(runs, share, measure, [-1, -1, -1, -1, budget])
}

test "an allowance leaves enough for the way to finish that uses least" {
  expect allowance_for(:legs, 2)?.by_plan[0] == [-1, 1, 1, 1, 2]
  expect allowance_for(:nights_on([false, true]), 2)?.by_plan[0] == [-1, -1, 0, 1, 2]
}

test "there's no allowance if the budget is too small, or a join is missing" {
  expect allowance_for(:legs, 1) is none
  expect allowance_for(:nights_on([true, true]), 3) is none
  expect allowance_for(:legs, 4, [7]) is none
}
