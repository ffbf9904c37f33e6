// Facts about any booking's legs, for the proofs of other modules. None of this is run.
import ./hotels { Leg, nights_on, plan_on }

// Each leg begins where the one before it ends, on another plan.
pub spec fn is_unbroken(legs: [Leg]) -> Bool {
  every i in 1..legs.size {
    legs[i - 1].stay.departure == legs[i].stay.arrival and legs[i - 1].plan != legs[i].plan
  }
}

pub spec fn have_same_stay(legs: [Leg], other: [Leg]) -> Bool {
  legs.size > 0
    and other.size > 0
    and is_unbroken(legs)
    and is_unbroken(other)
    and legs[0].stay.arrival == other[0].stay.arrival
    and legs[legs.size - 1].stay.departure == other[other.size - 1].stay.departure
}

pub proof fn legs_are_in_order(legs: [Leg], i: Int, j: Int) {
  require is_unbroken(legs), 0 <= i < j < legs.size
  decreases j
  claim legs[i].stay.departure <= legs[j].stay.arrival

  if i < j - 1 { legs_are_in_order(legs, i, j - 1) }
}

// Later legs don't affect a night that comes before the end of this one.
pub proof fn plan_up_to(legs: [Leg], at: Int, night: Int) {
  require is_unbroken(legs), 0 <= at < legs.size, night < legs[at].stay.departure
  decreases legs.size
  claim plan_on(legs, night)
    == if night < legs[at].stay.arrival { plan_on(legs[..at], night) } else { legs[at].plan }

  if at < legs.size - 1 { plan_up_to(legs[..legs.size - 1], at, night) }
}

pub proof fn no_plan_after(legs: [Leg], night: Int) {
  require is_unbroken(legs), legs.size == 0 or legs[legs.size - 1].stay.departure <= night
  decreases legs.size
  claim plan_on(legs, night) == -1

  if legs.size > 0 { no_plan_after(legs[..legs.size - 1], night) }
}

pub proof fn nights_fit_the_stay(legs: [Leg], plan: Int) {
  require is_unbroken(legs)
  decreases legs.size
  claim 0
    <= nights_on(legs, plan)
    <= if legs.size == 0 { 0 } else { legs[legs.size - 1].stay.departure - legs[0].stay.arrival }

  if legs.size > 0 { nights_fit_the_stay(legs[..legs.size - 1], plan) }
}

pub proof fn legs_fill_the_stay(legs: [Leg]) {
  require legs.size > 0, is_unbroken(legs)
  decreases legs.size
  claim legs.size <= legs.sum(leg => leg.stay.nights())
  claim legs.sum(leg => leg.stay.nights())
    == legs[legs.size - 1].stay.departure - legs[0].stay.arrival

  if legs.size > 1 { legs_fill_the_stay(legs[..legs.size - 1]) }
}
