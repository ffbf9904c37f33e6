// Defines a share, which is the bookings that have a given range of nights on each plan, and splits
// one into smaller ones. search_by_shares.stet does the searching.
//
// Which of a plan's maximums apply depends on which nights it gets. But once it's settled between
// which two of them its total lies, there's one limit to keep to, and each run is allowed or not.
import ./calendar { Stay }
import ./hotels { Booking, Leg, Plan, PlanIndex, nights_on, suits_plans }
import ./leg_facts
import ./restrictions { passes }
import ./tallies { Length, limit_on, tally_of }

// Has `limit_in` for each plan and each run in the window, by its first night and then its length.
// Nights are counted from the window's first.
pub type Runs {
  pub readonly plans: List<Plan>,
  pub readonly window: Stay,
  pub readonly limits: List<List<List<Length>>>,
}
  claim @limits.size == @plans.size
    and every plan, rows in @limits { are_limits_of(rows, @plans[plan], @window) }

pub spec fn are_limits_of(rows: [List<Length>], plan: Plan, window: Stay) -> Bool {
  rows.size == window.nights() and every start, row in rows {
    row.size == window.nights() - start and every more, limit in row {
      limit == limit_in(window, plan, Stay {
        arrival: window.arrival + start,
        departure: window.arrival + start + more + 1,
      })
    }
  }
}

// The most nights of the window that a guest can have on the plan, if they include the run. It's 0
// if the plan refuses the run.
pub fn limit_in(window: Stay, plan: Plan, run: Stay) -> Length {
  claim never panics
  claim terminates

  if not passes(run, plan.restrictions) { return 0 }
  min(limit_on(run, plan.restrictions), window.nights())
}

pub fn Runs.new(plans: [Plan], window: Stay) -> Runs {
  claim result.plans == plans and result.window == window

  Runs { plans, window, limits: plans.map(plan => limits_of_runs(plan, window)) }
}

fn limits_of_runs(plan: Plan, window: Stay) -> List<List<Length>> {
  claim are_limits_of(result, plan, window)

  List.filled_by(window.nights(), start => {
    arrival = window.arrival + start
    List.filled_by(window.nights() - start, more => limit_in(window, plan, Stay {
      arrival,
      departure: arrival + more + 1,
    }))
  })
}

pub spec fn Runs.has(self, leg: Leg) -> Bool {
  leg.plan < @plans.size
    and @window.arrival <= leg.stay.arrival
    and leg.stay.departure <= @window.departure
}

pub spec fn Runs.limit_of(self, leg: Leg) -> Int {
  if not @has(leg) { return 0 }
  @limits[leg.plan][leg.stay.arrival - @window.arrival][leg.stay.nights() - 1]
}

// The booking arrives on the window's first day, and the plans allow it, run by run and in total.
pub spec fn Runs.allow(self, booking: Booking) -> Bool {
  booking.stay.arrival == @window.arrival
    and suits_plans(@plans, booking)
    and every leg in booking.legs {
      leg.stay.nights() <= nights_on(booking.legs, leg.plan) <= @limit_of(leg)
    }
}

// Returns the different limits that the plan's runs have, in order, or just 0 if it allows none.
pub fn Runs.different_limits(self, plan: PlanIndex) -> List<Length> {
  proved require plan < @plans.size
  claim @are_different_limits(result, plan)

  var is_limit = List.filled(@window.nights() + 1, false)
  for row in @limits[plan] {
    for limit in row { is_limit[limit] = true }
  }

  prove every row in @limits[plan] {
    every limit in row { is_limit[limit] }
  }

  var limits = List<Length>()
  for limit in 1..is_limit.size {
    invariant limits.is_sorted() and every each in limits { each < limit }
    invariant every done in 1..limit {
      if is_limit[done] {
        any each in limits { each == done }
      }
    }

    if is_limit[limit] { limits.push(limit) }
  }

  if limits.is_empty() { [0] } else { limits }
}

pub spec fn Runs.are_different_limits(self, limits: [Length], plan: Int) -> Bool {
  limits.size > 0 and limits.is_sorted() and every leg: Leg {
    if leg.plan == plan and @limit_of(leg) > 0 {
      any limit in limits { limit == @limit_of(leg) }
    }
  }
}

// The bookings that have from `least` to `limit` nights on each plan. On a plan that's counted,
// each of their runs allows that limit.
pub data Share { least: List<Length>, limit: List<Length>, is_counted: List<Bool> }

pub spec fn Share.has_size(self, size: Int) -> Bool {
  @least.size == size and @limit.size == size and @is_counted.size == size
}

pub spec fn Share.holds(self, runs: Runs, booking: Booking) -> Bool {
  @has_size(runs.plans.size)
    and runs.allow(booking)
    and every plan in 0..runs.plans.size {
      @least[plan] <= nights_on(booking.legs, plan) <= @limit[plan]
    }
    and every leg in booking.legs {
      if @is_counted[leg.plan] { @limit[leg.plan] <= runs.limit_of(leg) }
    }
}

// Returns the share that holds every booking, and counts no plan.
pub fn Share.whole(runs: Runs, limits: [List<Length>]) -> Share {
  proved require limits.size == runs.plans.size
    and every plan, each in limits { runs.are_different_limits(each, plan) }
  claim result.has_size(runs.plans.size)
  claim every booking: Booking {
    if runs.allow(booking) { result.holds(runs, booking) }
  }

  Share {
    least: List.filled(runs.plans.size, Length(0)),
    limit: limits.map(each => each[each.size - 1]),
    is_counted: List.filled(runs.plans.size, false),
  }
}

// Returns a part for each of the plan's different limits. The plan is counted in each. Only its
// claims need the runs.
pub fn Share.split(self, runs: Runs, plan: PlanIndex, limits: [Length]) -> List<Share> {
  proved require @has_size(runs.plans.size)
    and plan < runs.plans.size
    and runs.are_different_limits(limits, plan)
  claim result.size == limits.size and every part in result {
    part.has_size(runs.plans.size) and part.is_counted == @is_counted.with_item_at(plan, true)
  }

  claim every booking: Booking {
    if @holds(runs, booking) {
      any part in result { part.holds(runs, booking) }
    }
  }

  parts = List.filled_by(
    limits.size,
    at => @part(plan, if at == 0 { 0 } else { min(limits[at - 1] + 1, limits[at]) }, limits[at]),
  )

  // A booking is in the part for the lowest limit that its nights on the plan fit.
  prove every booking: Booking {
    if @holds(runs, booking) {
      any part in parts { part.holds(runs, booking) }
    }
  } by {
    some_limit_fits(runs, limits, plan, booking)
    if limits.find_where(limit => nights_on(booking.legs, plan) <= limit) is some(at) {
      total = nights_on(booking.legs, plan)
      prove every limit in limits {
        if total <= limit { limits[at] <= limit }
      }

      prove parts[at].holds(runs, booking)
    }
  }

  parts
}

fn Share.part(self, plan: PlanIndex, least: Length, limit: Length) -> Share {
  var part = copy self
  part.least[plan] = least
  part.limit[plan] = limit
  part.is_counted[plan] = true
  part
}

proof fn some_limit_fits(runs: Runs, limits: [Length], plan: Int, booking: Booking) {
  about runs.are_different_limits(limits, plan), runs.allow(booking)
  claim if runs.are_different_limits(limits, plan) and runs.allow(booking) {
    0 <= nights_on(booking.legs, plan) <= limits[limits.size - 1]
  }
}

// The runs allow whatever the plans do.
pub proof fn runs_allow(runs: Runs, booking: Booking) {
  require booking.stay.arrival == runs.window.arrival,
    booking.stay.departure <= runs.window.departure
  require suits_plans(runs.plans, booking)
  require every plan in 0..runs.plans.size { tally_of(runs.plans, booking.legs, plan) is not none }
  claim runs.allow(booking)

  legs = booking.legs
  prove every at, leg in legs {
    leg.stay.nights() <= nights_on(legs, leg.plan) <= runs.limit_of(leg)
  } by {
    if at > 0 { leg_facts.legs_are_in_order(legs, 0, at) }
    leg_facts.nights_fit_the_stay(legs, leg.plan)
    tallies.tally_is_exact(runs.plans, legs, leg.plan)
    prove runs.limit_of(leg) == limit_in(runs.window, runs.plans[leg.plan], leg.stay)
  }
}
