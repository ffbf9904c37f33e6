import ./samples { during, plan, stay }

// Each of three plans allows three of five nights, or just one if it's among the first two.
fn guide_for(limit: [Length], most_legs: [Budget]) -> Guide? {
  capped = plan(
    [during(1, 2, :max_nights(1, :any_night)), during(1, 5, :max_nights(3, :any_night))],
    [0, 1, 2],
  )
  share = Share { least: [0, 0, 0], limit, is_counted: [true, true, true] }
  Guide(Runs(List.filled(3, capped), stay(1, 6)), share, groups_of(3, [0, 1, 2]), most_legs)
}

const any_legs: List<Budget> = [-1, -1, -1, -1, -1, 5]

test "a share is ruled out if some nights don't fit on the only plans that can take them" {
  expect guide_for([1, 1, 3], any_legs) is not none
  expect guide_for([1, 3, 3], any_legs) is none
}

test "a share is ruled out if it has too few nights in all, or needs too many legs" {
  expect guide_for([1, 1, 1], any_legs) is none
  expect guide_for([1, 1, 3], [-1, -1, -1, -1, -1, 2]) is none
}

test "a guide rules out a route that has used up nights that it will need" {
  guide = guide_for([1, 1, 3], any_legs) else panic("that share has a booking")
  first = Leg { plan: 0, stay: stay(1, 2) }
  expect guide.with_leg([0, 0, 0], first, 1) == [1, 0, 0]
  expect guide.with_leg([1, 0, 0], first, 1) is none
  expect guide.admits([1, 0, 0], first, 1)
  expect not guide.admits([1, 0, 1], first, 1)
}
