// Counts a guest's nights on a plan against that plan's maximums.
//
// A *maximum* is the number in one `max_nights` restriction. A *limit* is how many nights a guest
// may have on a plan, given which of its maximums apply. The search uses only these two words.
import ./calendar { Stay, first_day, last_day }
import ./hotels { Booking, Leg, Plan, PlanIndex, keeps_maximums, nights_on, suits_plans }
import ./leg_facts { is_unbroken }
import ./restrictions { Restriction, all_allow_total, allows_total }

// No stay is longer than the calendar, so this is as good as no maximum.
pub const no_limit = last_day - first_day

pub type Length = Int where 0 <= it <= no_limit

// The nights on a plan so far, and the tightest maximum that applies to any of their runs.
pub data Tally { nights: Length = 0, limit: Length = no_limit }

// Returns the tightest of the maximums that apply to a run of nights.
pub fn limit_on(run: Stay, restrictions: [Restriction]) -> Length {
  claim never panics
  claim terminates
  claim is_limit(result, run, restrictions)

  var limit: Length = no_limit
  for restriction in restrictions {
    if restriction.rule is :max_nights(maximum, trigger)
        and maximum < limit
        and restriction.is_triggered(trigger, run) {
      limit = maximum
    }
  }

  limit
}

spec fn is_limit(limit: Int, run: Stay, restrictions: [Restriction]) -> Bool {
  all_allow_total(restrictions, run, limit)
    and (limit == no_limit or any restriction in restrictions {
      restriction.rule is :max_nights(maximum, _)
        and maximum == limit
        and not allows_total(restriction, run, limit + 1)
    })
}

// Adds a run that has this limit. It returns none if that makes too many nights.
pub fn Tally.with_run(self, run: Stay, limit: Length) -> Tally? {
  nights = @nights + run.nights()
  if nights > min(@limit, limit) { return none }
  Tally { nights, limit: min(@limit, limit) }
}

// The tally of the legs that are on the plan. It's none if they're too many nights.
pub spec fn tally_of(plans: [Plan], legs: [Leg], plan: Int) -> Tally? {
  last = legs.last() else return Tally {}
  before = try tally_of(plans, legs[..legs.size - 1], plan)
  if last.plan != plan or plan >= plans.size { return before }
  before.with_run(last.stay, limit_on(last.stay, plans[plan].restrictions))
}

// The plans allow the booking, run by run and in total.
pub spec fn keeps_all(plans: [Plan], booking: Booking) -> Bool {
  suits_plans(plans, booking)
    and every plan in 0..plans.size { tally_of(plans, booking.legs, plan) is not none }
}

// The legs have more nights on the plan than one of its maximums allows.
pub fn overruns(plans: [Plan], legs: [Leg], plan: PlanIndex) -> Bool {
  proved require plan < plans.size
  claim result == (tally_of(plans, legs, plan) is none)

  var tally = Tally {}
  for at, leg in legs {
    invariant tally_of(plans, legs[..at], plan) == tally

    if leg.plan != plan { continue }
    tally = tally.with_run(leg.stay, limit_on(leg.stay, plans[plan].restrictions)) else return true
  }

  false
}

// Every maximum that applies to one of the legs on the plan allows this many nights.
spec fn all_allow(plans: [Plan], legs: [Leg], plan: Int, total: Int) -> Bool {
  every leg in legs {
    if leg.plan == plan and plan < plans.size {
      all_allow_total(plans[plan].restrictions, leg.stay, total)
    }
  }
}

// A tally has all of the plan's nights, and a limit that's as tight as any of their runs'.
pub proof fn tally_is_exact(plans: [Plan], legs: [Leg], plan: Int) {
  require 0 <= plan < plans.size
  decreases legs.size
  claim nights_on(legs, plan) >= 0
  claim if tally_of(plans, legs, plan) is some(tally) {
    tally.nights == nights_on(legs, plan) and tally.nights <= tally.limit and every leg in legs {
      if leg.plan == plan {
        leg.stay.nights() <= tally.nights
          and tally.limit <= limit_on(leg.stay, plans[plan].restrictions)
      }
    }
  }

  if legs.size > 0 { tally_is_exact(plans, legs[..legs.size - 1], plan) }
}

proof fn tally_allows(plans: [Plan], legs: [Leg], plan: Int, total: Int) {
  require 0 <= plan < plans.size, nights_on(legs, plan) <= total <= no_limit
  decreases legs.size
  claim all_allow(plans, legs, plan, total)
    == (tally_of(plans, legs, plan) is some(tally) and total <= tally.limit)

  if legs.last() is some(last) {
    before = legs[..legs.size - 1]
    tally_is_exact(plans, before, plan)
    tally_allows(plans, before, plan, total)
  }
}

// A tally runs out just if the legs break one of the plan's maximums, as the hotel defines that.
pub proof fn tally_decides(plans: [Plan], legs: [Leg], plan: Int) {
  require 0 <= plan < plans.size, is_unbroken(legs)
  claim (tally_of(plans, legs, plan) is not none) == every leg in legs {
    if leg.plan == plan { keeps_maximums(plans, legs, leg) }
  }

  leg_facts.nights_fit_the_stay(legs, plan)
  tally_is_exact(plans, legs, plan)
  tally_allows(plans, legs, plan, nights_on(legs, plan))
}
