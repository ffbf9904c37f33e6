// Chooses between two ways to book the same stay.
import ./calendar { Day }
import ./hotels { Leg, agree_before, is_as_good, plan_on }
import ./leg_facts { have_same_stay, is_unbroken, no_plan_after, plan_up_to }

// Fewer legs come first. With equally few, it's the plan that's listed first on the first night
// where they differ. A booking is ahead of itself.
pub fn is_ahead(legs: [Leg], other: [Leg]) -> Bool {
  proved require have_same_stay(legs, other)
  claim if result { is_as_good(legs, other) } else { is_as_good(other, legs) }

  if legs.size != other.size { return legs.size < other.size }

  for at, leg in legs {
    rival = other[at]
    proof first_difference(legs, other, at)
    proof first_difference(other, legs, at)
    if leg.plan != rival.plan { return leg.plan < rival.plan }

    // The one that ends sooner moves to its next plan, while the other stays on this one.
    if leg.stay.departure < rival.stay.departure { return legs[at + 1].plan < rival.plan }
    if leg.stay.departure > rival.stay.departure { return leg.plan < other[at + 1].plan }
  }

  true
}

proof fn first_difference(legs: [Leg], other: [Leg], at: Int) {
  require have_same_stay(legs, other), legs.size == other.size
  require 0 <= at < legs.size, legs[..at] == other[..at]
  claim legs[at].stay.arrival == other[at].stay.arrival
  claim if legs[at].plan < other[at].plan { is_as_good(legs, other) }
  claim if legs[at].plan == other[at].plan and legs[at].stay.departure < other[at].stay.departure {
    at + 1 < legs.size
      and (if legs[at + 1].plan < other[at].plan { is_as_good(legs, other) })
      and (if legs[at + 1].plan > other[at].plan { is_as_good(other, legs) })
  }

  start = legs[at].stay.arrival
  end = min(legs[at].stay.departure, other[at].stay.departure)
  prove every night: Day {
    if night < end {
      plan_on(legs, night)
          == (if night < start { plan_on(legs[..at], night) } else { legs[at].plan })
        and plan_on(other, night)
          == (if night < start { plan_on(legs[..at], night) } else { other[at].plan })
    }
  } by {
    plan_up_to(other, at, night)
  }

  if legs[at].plan < other[at].plan {
    decided_on(legs, other, start)
  } else if legs[at].plan == other[at].plan and end < other[at].stay.departure {
    plan_up_to(legs, at + 1, end)
    plan_up_to(other, at, end)
  }
}

proof fn decided_on(legs: [Leg], other: [Leg], night: Day) {
  require legs.size == other.size, agree_before(legs, other, night)
  require plan_on(legs, night) < plan_on(other, night)
  claim is_as_good(legs, other)
}

// Two bookings keep their order if both go on in the same way.
pub proof fn same_leg_keeps_order(legs: [Leg], other: [Leg], leg: Leg) {
  require is_as_good(legs, other), is_unbroken(legs), is_unbroken(other)
  require legs.size == 0 or legs[legs.size - 1].stay.departure == leg.stay.arrival
  require other.size == 0 or other[other.size - 1].stay.departure == leg.stay.arrival
  claim is_as_good(legs + [leg], other + [leg])

  prove every night: Day {
    if night < leg.stay.arrival {
      plan_on(legs + [leg], night) == plan_on(legs, night)
        and plan_on(other + [leg], night) == plan_on(other, night)
    } else {
      plan_on(legs + [leg], night) == plan_on(other + [leg], night)
        and plan_on(legs, night) == plan_on(other, night)
    }
  } by {
    if night >= leg.stay.arrival { no_plan_after(legs, night) }
  }
}
