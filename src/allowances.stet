// Works out how many legs a booking can have had by each day, or how many nights on some of the
// plans, and still end within a budget.
import ./hotels { Booking, Leg, PlanIndex }
import ./shares { Runs, Share }
import ./tallies { no_limit }

// It's -1 where no booking will do.
pub type Budget = Int where -1 <= it <= no_limit

// Says which of the plans are in it.
pub type Group = List<Bool>

// What a budget is spent on.
pub type Price = per_leg | per_night_on(Group)

pub fn Price.of(self, plan: PlanIndex, nights: Size) -> Size {
  match self {
    :per_leg => 1
    :per_night_on(group) => if group.get(plan) == true { nights } else { 0 }
  }
}

pub spec fn Price.total(self, legs: [Leg]) -> Int {
  legs.sum(leg => @of(leg.plan, leg.stay.nights()))
}

// `most[plan][nights]` is the most that those first nights can cost, if they end on the plan.
pub data Allowance { price: Price, most: List<List<Budget>> }

// No booking goes on past the last of the budgets.
pub fn Allowance.after(self, plan: PlanIndex, nights: Int) -> Budget {
  @most.get(plan)?.get(nights) else -1
}

// However many of the booking's legs are taken, they're within the allowance.
pub spec fn Allowance.covers(self, booking: Booking) -> Bool {
  every at, leg in booking.legs {
    @price.total(booking.legs[..at + 1])
      <= @after(leg.plan, leg.stay.departure - booking.stay.arrival)
  }
}

pub spec fn is_within(budgets: [Budget], price: Price, booking: Booking) -> Bool {
  booking.stay.nights() < budgets.size
    and price.total(booking.legs) <= budgets[booking.stay.nights()]
}

// Takes a budget for each length of stay. It returns none if it finds that no booking in the share
// is within its budget.
pub fn Allowance.new(runs: Runs, share: Share, take price: Price, budgets: [Budget]) -> Allowance? {
  proved require share.has_size(runs.plans.size) and 2 <= budgets.size <= runs.window.nights() + 1
  claim if result is some(allowance) { allowance.price == price }
  claim every booking: Booking {
    if share.holds(runs, booking) and is_within(budgets, price, booking) {
      result is some(allowance) and allowance.covers(booking)
    }
  }

  var most: List<List<Budget>> = List.filled(runs.plans.size, copy budgets)
  var before = List.filled(runs.plans.size, Budget(-1))
  for start in reverse 0..budgets.size - 1 {
    // From this day on, each budget leaves enough for any leg that could come next.
    invariant is_done_from(most, runs, share, price, start)
    invariant are_before(before, most, runs, share, price, start)

    for plan in 0..runs.plans.size {
      invariant every done in 0..plan {
        is_before(before[done], most[done], runs, share, price, done, start)
      }

      before[plan] = most_before(most[plan], runs, share, price, plan, start)
    }

    add_joins(edit most, runs, before, start)
  }

  prove every booking: Booking {
    if share.holds(runs, booking) and is_within(budgets, price, booking) {
      Allowance { price, most }.covers(booking) and before[booking.legs[0].plan] >= 0
    }
  } by {
    prove every at, leg in booking.legs {
      leg.stay.departure - booking.stay.arrival < budgets.size
        and price.total(booking.legs[..at + 1])
          <= most[leg.plan][leg.stay.departure - booking.stay.arrival]
    } by {
      first_legs_are_covered(most, runs, share, price, budgets, booking, at)
    }

    prove can_take(runs, share, booking.legs[0])
    prove price.total(booking.legs[..1])
      == price.of(booking.legs[0].plan, booking.legs[0].stay.nights())
  }

  if before.all(budget => budget < 0) { none } else { Allowance { price, most } }
}

// Returns the most that the nights before `start` can cost, if a leg on the plan comes next.
fn most_before(
  after: [Budget],
  runs: Runs,
  share: Share,
  price: Price,
  plan: PlanIndex,
  start: Size,
) -> Budget {
  proved require share.has_size(runs.plans.size) and plan < runs.plans.size
  proved require start + 1 < after.size <= runs.window.nights() + 1
  claim is_before(result, after, runs, share, price, plan, start)

  longest = min(share.most[plan], after.size - start - 1)
  caps = runs.caps[plan][start][..longest]
  ends = after[start + 1..start + 1 + longest]
  needed = if share.is_counted[plan] { share.most[plan] } else { 1 }

  // Ruling out shares spends most of its time here, so the loop keeps a running cost.
  nightly = price.of(plan, 1) - price.of(plan, 0)
  var most: Budget = -1, cost = price.of(plan, 0)
  for at, cap in caps {
    invariant cost == price.of(plan, at)

    cost += nightly
    most = max(most, if cap >= needed { ends[at] - cost } else { -1 })
  }

  most
}

// A leg that ends on that day may cost as much as any plan that it joins allows.
fn add_joins(edit most: List<List<Budget>>, runs: Runs, before: [Budget], start: Size) {
  proved require most.size == runs.plans.size and every row in most { start < row.size }
  claim most.size == runs.plans.size and every plan, row in most {
    row.size == (old most)[plan].size
      and row == (old most)[plan].with_item_at(start, row[start])
      and row[start] >= (old most)[plan][start]
      and every next in runs.plans[plan].continues_on {
        if next < before.size { row[start] >= before[next] }
      }
  }

  for at, plan in runs.plans {
    var budget = most[at][start]
    for next in plan.continues_on {
      if next < before.size { budget = max(budget, before[next]) }
    }

    most[at][start] = budget
  }
}

spec fn can_take(runs: Runs, share: Share, leg: Leg) -> Bool {
  share.has_size(runs.plans.size)
    and runs.cap_of(leg) > 0
    and leg.stay.nights() <= share.most[leg.plan]
    and if share.is_counted[leg.plan] { share.most[leg.plan] <= runs.cap_of(leg) }
}

// The budget leaves enough for each leg on the plan from `start`.
spec fn is_before(
  budget: Int,
  after: [Budget],
  runs: Runs,
  share: Share,
  price: Price,
  plan: Int,
  start: Int,
) -> Bool {
  every leg: Leg {
    if leg.plan == plan
        and leg.stay.arrival == runs.window.arrival + start
        and can_take(runs, share, leg)
        and start + leg.stay.nights() < after.size {
      budget >= after[start + leg.stay.nights()] - price.of(leg.plan, leg.stay.nights())
    }
  }
}

spec fn are_before(
  before: [Budget],
  most: [List<Budget>],
  runs: Runs,
  share: Share,
  price: Price,
  start: Int,
) -> Bool {
  before.size == most.size and every plan, after in most {
    is_before(before[plan], after, runs, share, price, plan, start)
  }
}

spec fn is_at_least(most: [List<Budget>], runs: Runs, budgets: [Budget]) -> Bool {
  most.size == runs.plans.size and every row in most {
    row.size == budgets.size and every nights, budget in budgets { row[nights] >= budget }
  }
}

spec fn is_done_from(
  most: [List<Budget>],
  runs: Runs,
  share: Share,
  price: Price,
  first: Int,
) -> Bool {
  most.size == runs.plans.size and every plan, row in most {
    every start, budget in row {
      every next in runs.plans[plan].continues_on {
        if start >= first and next < most.size {
          is_before(budget, most[next], runs, share, price, next, start)
        }
      }
    }
  }
}

proof fn first_legs_are_covered(
  most: [List<Budget>],
  runs: Runs,
  share: Share,
  price: Price,
  budgets: [Budget],
  booking: Booking,
  at: Int,
) {
  require is_at_least(most, runs, budgets), is_done_from(most, runs, share, price, 0)
  require share.holds(runs, booking),
    is_within(budgets, price, booking),
    0 <= at < booking.legs.size
  decreases booking.legs.size - at
  claim booking.stay.arrival < booking.legs[at].stay.departure <= booking.stay.departure
    and price.total(booking.legs[..at + 1])
      <= most[booking.legs[at].plan][booking.legs[at].stay.departure - booking.stay.arrival]

  if booking.legs.get(at + 1) is some(next) {
    first_legs_are_covered(most, runs, share, price, budgets, booking, at + 1)
    prove can_take(runs, share, next)
    prove hotels.joins(runs.plans, booking.legs[at], next)
  }
}
