// Sorts bookings by how they share their nights among the plans.
//
// Which of a plan's maximums apply depends on which nights it gets. But once it's settled between
// which two of them its total lies, there's one limit to keep to, and each run is allowed or not.
import ./calendar { Stay }
import ./hotels { Booking, Leg, Plan, PlanIndex, nights_on, suits_plans }
import ./leg_facts
import ./restrictions { passes }
import ./tallies { Length, limit_on, tally_of }

// Has `cap_in` for each plan and each run in the window, by its first night and then its length.
// Nights are counted from the window's first.
pub type Runs {
  pub readonly plans: List<Plan>,
  pub readonly window: Stay,
  pub readonly caps: List<List<List<Length>>>,
}
  claim @caps.size == @plans.size
    and every plan, rows in @caps { are_caps(rows, @plans[plan], @window) }

pub spec fn are_caps(rows: [List<Length>], plan: Plan, window: Stay) -> Bool {
  rows.size == window.nights() and every start, row in rows {
    row.size == window.nights() - start and every more, cap in row {
      cap == cap_in(window, plan, Stay {
        arrival: window.arrival + start,
        departure: window.arrival + start + more + 1,
      })
    }
  }
}

// The most nights of the window that a guest can have on the plan, if they include the run. It's 0
// if the plan refuses the run.
pub fn cap_in(window: Stay, plan: Plan, run: Stay) -> Length {
  claim never panics
  claim terminates

  if not passes(run, plan.restrictions) { return 0 }
  min(limit_on(run, plan.restrictions), window.nights())
}

pub fn Runs.new(plans: [Plan], window: Stay) -> Runs {
  claim result.plans == plans and result.window == window

  Runs { plans, window, caps: plans.map(plan => caps_of(plan, window)) }
}

fn caps_of(plan: Plan, window: Stay) -> List<List<Length>> {
  claim are_caps(result, plan, window)

  List.filled_by(window.nights(), start => {
    arrival = window.arrival + start
    List.filled_by(window.nights() - start, more => cap_in(window, plan, Stay {
      arrival,
      departure: arrival + more + 1,
    }))
  })
}

pub spec fn Runs.has(self, leg: Leg) -> Bool {
  leg.plan < @plans.size
    and @window.arrival <= leg.stay.arrival
    and leg.stay.departure <= @window.departure
}

pub spec fn Runs.cap_of(self, leg: Leg) -> Int {
  if not @has(leg) { return 0 }
  @caps[leg.plan][leg.stay.arrival - @window.arrival][leg.stay.nights() - 1]
}

// The booking arrives on the window's first day, and the plans allow it, run by run and in total.
pub spec fn Runs.allow(self, booking: Booking) -> Bool {
  booking.stay.arrival == @window.arrival
    and suits_plans(@plans, booking)
    and every leg in booking.legs {
      leg.stay.nights() <= nights_on(booking.legs, leg.plan) <= @cap_of(leg)
    }
}

// Returns the different caps that the plan's runs have, in order, or just 0 if it allows none.
pub fn Runs.levels(self, plan: PlanIndex) -> List<Length> {
  proved require plan < @plans.size
  claim @are_levels(result, plan)

  var is_level = List.filled(@window.nights() + 1, false)
  for row in @caps[plan] {
    for cap in row { is_level[cap] = true }
  }

  prove every row in @caps[plan] {
    every cap in row { is_level[cap] }
  }

  var levels = List<Length>()
  for cap in 1..is_level.size {
    invariant levels.is_sorted() and every level in levels { level < cap }
    invariant every done in 1..cap {
      if is_level[done] {
        any level in levels { level == done }
      }
    }

    if is_level[cap] { levels.push(cap) }
  }

  if levels.is_empty() { [0] } else { levels }
}

pub spec fn Runs.are_levels(self, levels: [Length], plan: Int) -> Bool {
  levels.size > 0 and levels.is_sorted() and every leg: Leg {
    if leg.plan == plan and @cap_of(leg) > 0 {
      any level in levels { level == @cap_of(leg) }
    }
  }
}

// The bookings that have from `least` to `most` nights on each plan. On a plan that's counted, each
// of their runs allows the most.
pub data Share { least: List<Length>, most: List<Length>, is_counted: List<Bool> }

pub spec fn Share.has_size(self, size: Int) -> Bool {
  @least.size == size and @most.size == size and @is_counted.size == size
}

pub spec fn Share.holds(self, runs: Runs, booking: Booking) -> Bool {
  @has_size(runs.plans.size)
    and runs.allow(booking)
    and every plan in 0..runs.plans.size {
      @least[plan] <= nights_on(booking.legs, plan) <= @most[plan]
    }
    and every leg in booking.legs {
      if @is_counted[leg.plan] { @most[leg.plan] <= runs.cap_of(leg) }
    }
}

// Returns the share that holds every booking, and counts no plan.
pub fn Share.whole(runs: Runs, levels: [List<Length>]) -> Share {
  proved require levels.size == runs.plans.size
    and every plan, each in levels { runs.are_levels(each, plan) }
  claim result.has_size(runs.plans.size)
  claim every booking: Booking {
    if runs.allow(booking) { result.holds(runs, booking) }
  }

  Share {
    least: List.filled(runs.plans.size, Length(0)),
    most: levels.map(each => each[each.size - 1]),
    is_counted: List.filled(runs.plans.size, false),
  }
}

// Returns a part for each of the plan's levels. The plan is counted in each. Only its claims need
// the runs.
pub fn Share.split(self, runs: Runs, plan: PlanIndex, levels: [Length]) -> List<Share> {
  proved require @has_size(runs.plans.size)
    and plan < runs.plans.size
    and runs.are_levels(levels, plan)
  claim result.size == levels.size and every part in result {
    part.has_size(runs.plans.size) and part.is_counted == @is_counted.with_item_at(plan, true)
  }

  claim every booking: Booking {
    if @holds(runs, booking) {
      any part in result { part.holds(runs, booking) }
    }
  }

  parts = List.filled_by(
    levels.size,
    at => @part(plan, if at == 0 { 0 } else { min(levels[at - 1] + 1, levels[at]) }, levels[at]),
  )

  // A booking is in the part for the lowest level that its nights on the plan fit.
  prove every booking: Booking {
    if @holds(runs, booking) {
      any part in parts { part.holds(runs, booking) }
    }
  } by {
    some_level_fits(runs, levels, plan, booking)
    if levels.find_where(level => nights_on(booking.legs, plan) <= level) is some(at) {
      total = nights_on(booking.legs, plan)
      prove every level in levels {
        if total <= level { levels[at] <= level }
      }

      prove parts[at].holds(runs, booking)
    }
  }

  parts
}

fn Share.part(self, plan: PlanIndex, least: Length, most: Length) -> Share {
  var part = copy self
  part.least[plan] = least
  part.most[plan] = most
  part.is_counted[plan] = true
  part
}

proof fn some_level_fits(runs: Runs, levels: [Length], plan: Int, booking: Booking) {
  about runs.are_levels(levels, plan), runs.allow(booking)
  claim if runs.are_levels(levels, plan) and runs.allow(booking) {
    0 <= nights_on(booking.legs, plan) <= levels[levels.size - 1]
  }
}

// The runs allow whatever the plans do.
pub proof fn runs_allow(runs: Runs, booking: Booking) {
  require booking.stay.arrival == runs.window.arrival,
    booking.stay.departure <= runs.window.departure
  require suits_plans(runs.plans, booking)
  require every plan in 0..runs.plans.size { tally_of(runs.plans, booking.legs, plan) is not none }
  claim runs.allow(booking)

  legs = booking.legs
  prove every at, leg in legs {
    leg.stay.nights() <= nights_on(legs, leg.plan) <= runs.cap_of(leg)
  } by {
    if at > 0 { leg_facts.legs_are_in_order(legs, 0, at) }
    leg_facts.nights_fit_the_stay(legs, leg.plan)
    tallies.tally_is_exact(runs.plans, legs, leg.plan)
    prove runs.cap_of(leg) == cap_in(runs.window, runs.plans[leg.plan], leg.stay)
  }
}
