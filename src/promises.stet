// Proves that gathering a hotel from its chain neither lets a stay in nor keeps one out.
//
// The other modules' claims are about a Hotel. These carry them back to what the booking office
// wrote, with plans by name and without layers.
import ./calendar { Day, Stay }
import ./chains { Chain, Grant, Join, Listing }
import ./hotels { Booking, Hotel, Leg, as_waived, is_allowed, is_bookable }
import ./restrictions { Restriction, allows_total, obeys }

// A run of nights on the plan with this name.
pub data Run { plan: Text, stay: Stay }

// A guest who may use `only_plans`, or any plan if that's empty, is permitted to stay like this.
pub spec fn is_permitted(
  chain: Chain,
  listing: Listing,
  only_plans: [Text],
  stay: Stay,
  runs: [Run],
) -> Bool {
  stay.departure - stay.arrival <= chain.max_nights
    and fill(runs, stay)
    and are_on_offer(runs, listing, only_plans)
    and pass_restrictions(runs, stay, chain, listing.name)
}

spec fn fill(runs: [Run], stay: Stay) -> Bool {
  runs.size > 0
    and runs[0].stay.arrival == stay.arrival
    and runs[runs.size - 1].stay.departure == stay.departure
    and every i in 1..runs.size { runs[i - 1].stay.departure == runs[i].stay.arrival }
}

spec fn are_on_offer(runs: [Run], listing: Listing, only_plans: [Text]) -> Bool {
  every run in runs {
    listing.plans.has(run.plan) and (only_plans.size == 0 or only_plans.has(run.plan))
  }
    and every i in 1..runs.size {
      listing.joins.has(Join { from: runs[i - 1].plan, to: runs[i].plan })
    }
}

spec fn pass_restrictions(runs: [Run], stay: Stay, chain: Chain, hotel: Text) -> Bool {
  every scoped in chain.restrictions {
    if (scoped.hotel is none or scoped.hotel == hotel)
        and not is_excused(chain, hotel, stay, scoped.restriction) {
      match scoped.plan {
        none => obeys(stay, scoped.restriction)
        some(plan) => every run in runs {
          if run.plan == plan {
            obeys(run.stay, scoped.restriction)
              and allows_total(scoped.restriction, run.stay, nights_on(runs, plan))
          }
        }
      }
    }
  }
}

spec fn is_excused(chain: Chain, hotel: Text, stay: Stay, restriction: Restriction) -> Bool {
  restriction.rule != :closed and any grant in chain.waivers {
    grant.hotel == hotel
      and grant.waiver.stay == stay
      and grant.waiver.labels.has(restriction.label)
  }
}

spec fn nights_on(runs: [Run], plan: Text) -> Int {
  runs.sum(run => if run.plan == plan { run.stay.departure - run.stay.arrival } else { 0 })
}

// No booking breaks a restriction, uses a plan that the guest can't have, or makes a join that the
// office didn't list.
pub proof fn only_permitted_stays_are_allowed(
  chain: Chain,
  listing: Listing,
  only_plans: [Text],
  hotel: Hotel,
  booking: Booking,
) {
  require chain.listings.has(listing)
  require chain.hotel(listing.name, only_plans) returns gathered and gathered == hotel
  require is_allowed(hotel, booking)

  spec runs = booking.legs.map(leg => Run { plan: hotel.plans[leg.plan].name, stay: leg.stay })
  claim is_permitted(chain, listing, only_plans, booking.stay, runs)

  waived = as_waived(hotel, booking.stay)
  excused_are_left_out(chain, listing.name, hotel, booking.stay, waived)
  names = hotel.plans.map(plan => plan.name)
  prove every leg in booking.legs {
    nights_on(runs, hotel.plans[leg.plan].name) == hotels.nights_on(booking.legs, leg.plan)
  } by {
    same_nights(names, runs, booking.legs, leg.plan)
  }

  // A restriction on a leg's plan is in that plan's layer, which the leg passes.
  prove every leg in booking.legs {
    every scoped in chain.restrictions {
      if scoped.plan == hotel.plans[leg.plan].name
          and (scoped.hotel is none or scoped.hotel == listing.name)
          and not is_excused(chain, listing.name, booking.stay, scoped.restriction) {
        waived.plans[leg.plan].restrictions.has(scoped.restriction)
          and obeys(leg.stay, scoped.restriction)
          and allows_total(scoped.restriction, leg.stay, hotels.nights_on(booking.legs, leg.plan))
      }
    }
  }
}

// A stay that's permitted on some choice of plans can be booked.
pub proof fn no_guest_is_turned_away(
  chain: Chain,
  listing: Listing,
  only_plans: [Text],
  hotel: Hotel,
  stay: Stay,
  runs: [Run],
) {
  require chain.listings.has(listing)
  require chain.hotel(listing.name, only_plans) returns gathered and gathered == hotel
  require is_permitted(chain, listing, only_plans, stay, runs)
  claim is_bookable(hotel, stay)

  names = hotel.plans.map(plan => plan.name)
  legs = runs.map(run => Leg { plan: names.find(run.plan) else 0, stay: run.stay })
  prove are_named(names, runs, legs)
  prove every leg in legs {
    nights_on(runs, names[leg.plan]) == hotels.nights_on(legs, leg.plan)
  } by {
    // No two plans share a name, so counting by name and by position agree.
    same_nights(names, runs, legs, leg.plan)
  }

  waived = as_waived(hotel, stay)
  excused_are_left_out(chain, listing.name, hotel, stay, waived)

  // What's left of a leg's plan's restrictions is among those that its run passes.
  prove every at, leg in legs {
    every restriction in waived.plans[leg.plan].restrictions {
      obeys(leg.stay, restriction)
        and allows_total(restriction, leg.stay, nights_on(runs, runs[at].plan))
    }
  }

  prove every leg in legs { hotels.keeps_maximums(waived.plans, legs, leg) }
  runs_fit_the_stay(runs, stay, runs.size - 1)
  prove every i in 1..legs.size { hotels.joins(waived.plans, legs[i - 1], legs[i]) }
  prove is_allowed(hotel, Booking { stay, legs })
}

proof fn excused_are_left_out(chain: Chain, name: Text, hotel: Hotel, stay: Stay, waived: Hotel) {
  require chains.has_waivers_of(hotel, chain, name), waived == as_waived(hotel, stay)
  claim waived.max_nights == hotel.max_nights and waived.plans.size == hotel.plans.size
  claim are_unexcused(waived.restrictions, hotel.restrictions, chain, name, stay)
  claim every at, plan in waived.plans {
    plan.continues_on == hotel.plans[at].continues_on
      and are_unexcused(plan.restrictions, hotel.plans[at].restrictions, chain, name, stay)
  }
}

spec fn are_unexcused(
  left: [Restriction],
  all: [Restriction],
  chain: Chain,
  hotel: Text,
  stay: Stay,
) -> Bool {
  every restriction: Restriction {
    left.has(restriction)
      == (all.has(restriction) and not is_excused(chain, hotel, stay, restriction))
  }
}

// If two chains differ only in their waivers for other hotels or other dates, they permit the stay
// alike.
pub proof fn a_waiver_is_for_one_stay(
  chain: Chain,
  other: Chain,
  listing: Listing,
  only_plans: [Text],
  stay: Stay,
  runs: [Run],
) {
  require other.max_nights == chain.max_nights, other.restrictions == chain.restrictions
  require every grant: Grant {
    if grant.hotel == listing.name and grant.waiver.stay == stay {
      other.waivers.has(grant) == chain.waivers.has(grant)
    }
  }

  claim is_permitted(other, listing, only_plans, stay, runs)
    == is_permitted(chain, listing, only_plans, stay, runs)
}

// Whatever the chain waives, no booking has a night that it has closed for the hotel or for that
// night's plan.
pub proof fn no_waiver_sells_a_closed_night(
  chain: Chain,
  name: Text,
  only_plans: [Text],
  hotel: Hotel,
  booking: Booking,
  leg: Leg,
  night: Day,
) {
  require chain.hotel(name, only_plans) returns gathered and gathered == hotel
  require is_allowed(hotel, booking), booking.legs.has(leg), leg.stay.has_night(night)
  claim every scoped in chain.restrictions {
    if scoped.restriction.rule is :closed and scoped.restriction.period.has(night) {
      (scoped.hotel is some(elsewhere) and elsewhere != name)
        or (scoped.plan is some(plan) and plan != hotel.plans[leg.plan].name)
    }
  }

  hotels.nobody_sleeps_in_a_closure(hotel, booking, leg, night)
}

// The runs are the legs, with each plan's name in place of its position.
spec fn are_named(names: [Text], runs: [Run], legs: [Leg]) -> Bool {
  runs.size == legs.size and every at, leg in legs {
    leg.plan < names.size and runs[at].plan == names[leg.plan] and runs[at].stay == leg.stay
  }
}

proof fn same_nights(names: [Text], runs: [Run], legs: [Leg], plan: Int) {
  require are_named(names, runs, legs), 0 <= plan < names.size
  require every other in 0..names.size { other == plan or names[other] != names[plan] }
  decreases legs.size
  claim nights_on(runs, names[plan]) == hotels.nights_on(legs, plan)

  if legs.size > 0 {
    same_nights(names, runs[..runs.size - 1], legs[..legs.size - 1], plan)
  }
}

proof fn runs_fit_the_stay(runs: [Run], stay: Stay, at: Int) {
  require fill(runs, stay), 0 <= at < runs.size
  decreases at
  claim runs[at].stay.departure > stay.arrival + at

  if at > 0 { runs_fit_the_stay(runs, stay, at - 1) }
}
