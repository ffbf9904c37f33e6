import ./samples { during, plan, stay }

fn sample_runs() -> Runs {
  promo = plan([
    during(1, 1, :max_nights(2, :any_night)),
    during(2, 2, :max_nights(3, :arrival)),
    during(4, 4, :closed),
  ])
  Runs([promo, plan([during(1, 31, :closed)])], stay(1, 5))
}

test "a run's limit is its tightest maximum or else the window's length, and 0 if it's refused" {
  expect sample_runs().limits[0] == [[2, 2, 0, 0], [3, 3, 0], [4, 0], [0]]
}

test "a share is split at each of a plan's limits" {
  runs = sample_runs()
  limits = [runs.different_limits(0), runs.different_limits(1)]
  whole = Share.whole(runs, limits)
  expect whole == Share { least: [0, 0], limit: [4, 0], is_counted: [false, false] }
  expect whole.split(runs, 0, limits[0]).map(part => "{part.least[0]} to {part.limit[0]}")
    == ["0 to 2", "3 to 3", "4 to 4"]
}
