import ./samples { during, plan, stay }

// The first plan has the first three of four nights, and the second has the last three.
fn allowance_for(price: Price, budget: Budget, joins: [PlanIndex] = [1]) -> Allowance? {
  runs = Runs([plan([during(4, 4, :closed)], joins), plan([during(1, 1, :closed)])], stay(1, 5))
  share = Share.whole(runs, [runs.levels(0), runs.levels(1)])
  Allowance(runs, share, price, [-1, -1, -1, -1, budget])
}

test "an allowance leaves enough for the cheapest way to finish" {
  expect allowance_for(:per_leg, 2)?.most[0] == [-1, 1, 1, 1, 2]
  expect allowance_for(:per_night_on([false, true]), 2)?.most[0] == [-1, -1, 0, 1, 2]
}

test "there's no allowance if the budget is too small, or a join is missing" {
  expect allowance_for(:per_leg, 1) is none
  expect allowance_for(:per_night_on([true, true]), 3) is none
  expect allowance_for(:per_leg, 4, [7]) is none
}
