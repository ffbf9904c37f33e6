// Counts a guest's nights on a plan against that plan's maximums.
import ./calendar { Stay, first_day, last_day }
import ./hotels { Leg, Plan, PlanIndex }
import ./restrictions { Restriction }

// No stay is longer than the calendar, so this is as good as no maximum.
const no_limit = last_day - first_day

type Length = Int where 0 <= it <= no_limit

// The nights on a plan so far, and the tightest maximum that applies to any of their runs.
pub data Tally { nights: Length = 0, limit: Length = no_limit }

// Returns the tightest of the maximums that apply to a run of nights.
pub fn limit_on(run: Stay, restrictions: [Restriction]) -> Length {
  var limit: Length = no_limit
  for restriction in restrictions {
    if restriction.rule is :max_nights(most, trigger)
        and most < limit
        and restriction.is_triggered(trigger, run) {
      limit = most
    }
  }

  limit
}

// Adds a run that has this limit. It returns none if that makes too many nights.
pub fn Tally.with_run(self, run: Stay, limit: Length) -> Tally? {
  nights = @nights + run.nights()
  if nights > min(@limit, limit) { return none }
  Tally { nights, limit: min(@limit, limit) }
}

// The legs have more nights on the plan than one of its maximums allows.
pub fn overruns(plans: [Plan], legs: [Leg], plan: PlanIndex) -> Bool {
  var tally = Tally {}
  for leg in legs {
    if leg.plan != plan { continue }
    tally = tally.with_run(leg.stay, limit_on(leg.stay, plans[plan].restrictions)) else return true
  }

  false
}

// A plan whose nights are counted, and the range that its maximums are in.
pub data Counter { plan: PlanIndex, tightest: Length, loosest: Length }

pub fn Counter.new(plans: [Plan], plan: PlanIndex) -> Counter {
  var tightest: Length = no_limit, loosest: Length = 0
  for restriction in plans[plan].restrictions {
    if restriction.rule is :max_nights(most, _) and most < no_limit {
      tightest = min(tightest, most)
      loosest = max(loosest, most)
    }
  }

  Counter { plan, tightest, loosest }
}

// The nights so far, as they matter to a maximum that may yet apply in the `left` nights to come.
// Counts that can't reach the tightest are all alike, and so are those that fill the loosest.
pub fn Counter.weight(self, tally: Tally, left: Size) -> Int {
  min(max(tally.nights, @tightest - left), @loosest)
}

// Whatever runs can be added to `other` in the nights that are left can be added to `tally` too.
pub fn Counter.is_as_free(self, tally: Tally, other: Tally, left: Size) -> Bool {
  @weight(tally, left) <= @weight(other, left)
    and tally.limit - tally.nights >= min(other.limit - other.nights, left)
}
