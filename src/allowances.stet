// Works out how many legs a booking can have had by each day, or how many nights on some of the
// plans, and still end within a budget.
import ./hotels { Booking, Leg, PlanIndex }
import ./shares { Runs, Share }
import ./tallies { no_limit }

// It's -1 where no booking will do.
pub type Budget = Int where -1 <= it <= no_limit

// Says which of the plans are in it.
pub type Group = List<Bool>

// What a budget counts: a booking's legs, or its nights on a group of plans.
pub type Measure = legs | nights_on(Group)

pub fn Measure.of(self, plan: PlanIndex, nights: Size) -> Size {
  match self {
    :legs => 1
    :nights_on(group) => if group.get(plan) == true { nights } else { 0 }
  }
}

pub spec fn Measure.total(self, legs: [Leg]) -> Int {
  legs.sum(leg => @of(leg.plan, leg.stay.nights()))
}

// `by_plan[plan][nights]` is the most that those first nights can use up, if they end on the plan.
pub data Allowance { measure: Measure, by_plan: List<List<Budget>> }

// No booking goes on past the last of the budgets.
pub fn Allowance.after(self, plan: PlanIndex, nights: Int) -> Budget {
  @by_plan.get(plan)?.get(nights) else -1
}

// However many of the booking's legs are taken, they're within the allowance.
pub spec fn Allowance.covers(self, booking: Booking) -> Bool {
  every at, leg in booking.legs {
    @measure.total(booking.legs[..at + 1])
      <= @after(leg.plan, leg.stay.departure - booking.stay.arrival)
  }
}

pub spec fn is_within(budgets: [Budget], measure: Measure, booking: Booking) -> Bool {
  booking.stay.nights() < budgets.size
    and measure.total(booking.legs) <= budgets[booking.stay.nights()]
}

// Takes a budget for each length of stay. It returns none if it finds that no booking in the share
// is within its budget.
pub fn Allowance.new(
  runs: Runs,
  share: Share,
  take measure: Measure,
  budgets: [Budget],
) -> Allowance? {
  proved require share.has_size(runs.plans.size) and 2 <= budgets.size <= runs.window.nights() + 1
  claim if result is some(allowance) { allowance.measure == measure }
  claim every booking: Booking {
    if share.holds(runs, booking) and is_within(budgets, measure, booking) {
      result is some(allowance) and allowance.covers(booking)
    }
  }

  var by_plan: List<List<Budget>> = List.filled(runs.plans.size, copy budgets)
  var before = List.filled(runs.plans.size, Budget(-1))
  for start in reverse 0..budgets.size - 1 {
    // From this day on, each budget leaves enough for any leg that could come next.
    invariant is_done_from(by_plan, runs, share, measure, start)
    invariant are_before(before, by_plan, runs, share, measure, start)

    for plan in 0..runs.plans.size {
      invariant every done in 0..plan {
        is_before(before[done], by_plan[done], runs, share, measure, done, start)
      }

      before[plan] = budget_before(by_plan[plan], runs, share, measure, plan, start)
    }

    add_joins(edit by_plan, runs, before, start)
  }

  prove every booking: Booking {
    if share.holds(runs, booking) and is_within(budgets, measure, booking) {
      Allowance { measure, by_plan }.covers(booking) and before[booking.legs[0].plan] >= 0
    }
  } by {
    prove every at, leg in booking.legs {
      leg.stay.departure - booking.stay.arrival < budgets.size
        and measure.total(booking.legs[..at + 1])
          <= by_plan[leg.plan][leg.stay.departure - booking.stay.arrival]
    } by {
      first_legs_are_covered(by_plan, runs, share, measure, budgets, booking, at)
    }

    prove can_take(runs, share, booking.legs[0])
    prove measure.total(booking.legs[..1])
      == measure.of(booking.legs[0].plan, booking.legs[0].stay.nights())
  }

  if before.all(budget => budget < 0) { none } else { Allowance { measure, by_plan } }
}

// Returns the most that the nights before `start` can use up, if a leg on the plan comes next.
fn budget_before(
  after: [Budget],
  runs: Runs,
  share: Share,
  measure: Measure,
  plan: PlanIndex,
  start: Size,
) -> Budget {
  proved require share.has_size(runs.plans.size) and plan < runs.plans.size
  proved require start + 1 < after.size <= runs.window.nights() + 1
  claim is_before(result, after, runs, share, measure, plan, start)

  longest = min(share.limit[plan], after.size - start - 1)
  limits = runs.limits[plan][start][..longest]
  ends = after[start + 1..start + 1 + longest]
  needed = if share.is_counted[plan] { share.limit[plan] } else { 1 }

  // Ruling out shares spends most of its time here, so the loop keeps a running total.
  nightly = measure.of(plan, 1) - measure.of(plan, 0)
  var budget: Budget = -1, used = measure.of(plan, 0)
  for at, limit in limits {
    invariant used == measure.of(plan, at)

    used += nightly
    budget = max(budget, if limit >= needed { ends[at] - used } else { -1 })
  }

  budget
}

// A leg that ends on that day may use up as much as any plan that it joins allows.
fn add_joins(edit by_plan: List<List<Budget>>, runs: Runs, before: [Budget], start: Size) {
  proved require by_plan.size == runs.plans.size and every row in by_plan { start < row.size }
  claim by_plan.size == runs.plans.size and every plan, row in by_plan {
    row.size == (old by_plan)[plan].size
      and row == (old by_plan)[plan].with_item_at(start, row[start])
      and row[start] >= (old by_plan)[plan][start]
      and every next in runs.plans[plan].continues_on {
        if next < before.size { row[start] >= before[next] }
      }
  }

  for at, plan in runs.plans {
    var budget = by_plan[at][start]
    for next in plan.continues_on {
      if next < before.size { budget = max(budget, before[next]) }
    }

    by_plan[at][start] = budget
  }
}

spec fn can_take(runs: Runs, share: Share, leg: Leg) -> Bool {
  share.has_size(runs.plans.size)
    and runs.limit_of(leg) > 0
    and leg.stay.nights() <= share.limit[leg.plan]
    and if share.is_counted[leg.plan] { share.limit[leg.plan] <= runs.limit_of(leg) }
}

// The budget leaves enough for each leg on the plan from `start`.
spec fn is_before(
  budget: Int,
  after: [Budget],
  runs: Runs,
  share: Share,
  measure: Measure,
  plan: Int,
  start: Int,
) -> Bool {
  every leg: Leg {
    if leg.plan == plan
        and leg.stay.arrival == runs.window.arrival + start
        and can_take(runs, share, leg)
        and start + leg.stay.nights() < after.size {
      budget >= after[start + leg.stay.nights()] - measure.of(leg.plan, leg.stay.nights())
    }
  }
}

spec fn are_before(
  before: [Budget],
  by_plan: [List<Budget>],
  runs: Runs,
  share: Share,
  measure: Measure,
  start: Int,
) -> Bool {
  before.size == by_plan.size and every plan, after in by_plan {
    is_before(before[plan], after, runs, share, measure, plan, start)
  }
}

spec fn is_at_least(by_plan: [List<Budget>], runs: Runs, budgets: [Budget]) -> Bool {
  by_plan.size == runs.plans.size and every row in by_plan {
    row.size == budgets.size and every nights, budget in budgets { row[nights] >= budget }
  }
}

spec fn is_done_from(
  by_plan: [List<Budget>],
  runs: Runs,
  share: Share,
  measure: Measure,
  first: Int,
) -> Bool {
  by_plan.size == runs.plans.size and every plan, row in by_plan {
    every start, budget in row {
      every next in runs.plans[plan].continues_on {
        if start >= first and next < by_plan.size {
          is_before(budget, by_plan[next], runs, share, measure, next, start)
        }
      }
    }
  }
}

proof fn first_legs_are_covered(
  by_plan: [List<Budget>],
  runs: Runs,
  share: Share,
  measure: Measure,
  budgets: [Budget],
  booking: Booking,
  at: Int,
) {
  require is_at_least(by_plan, runs, budgets), is_done_from(by_plan, runs, share, measure, 0)
  require share.holds(runs, booking),
    is_within(budgets, measure, booking),
    0 <= at < booking.legs.size
  decreases booking.legs.size - at
  claim booking.stay.arrival < booking.legs[at].stay.departure <= booking.stay.departure
    and measure.total(booking.legs[..at + 1])
      <= by_plan[booking.legs[at].plan][booking.legs[at].stay.departure - booking.stay.arrival]

  if booking.legs.get(at + 1) is some(next) {
    first_legs_are_covered(by_plan, runs, share, measure, budgets, booking, at + 1)
    prove can_take(runs, share, next)
    prove hotels.joins(runs.plans, booking.legs[at], next)
  }
}
