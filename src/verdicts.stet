// Accepts a stay, or says why it's refused.
import ./calendar { Stay }
import ./hotels { Booking, Hotel, Leg, PlanIndex, is_allowed, is_bookable, is_preferred }
import ./restrictions { Restriction, obeys, obeys_all }
import ./search
import ./waivers { Waiver, is_waived, lifts, waived_labels }

pub type Verdict = accepted(Booking) | refused(List<Reason>)

pub type Reason =
  | too_long
  | by_hotel(Restriction)  // This is one of the chain's or the hotel's.
  | by_plan(PlanIndex, Restriction)

pub spec fn is_true_of(reason: Reason, hotel: Hotel, stay: Stay) -> Bool {
  match reason {
    :too_long => stay.departure - stay.arrival > hotel.max_nights
    :by_hotel(restriction) =>
      hotel.restrictions.has(restriction) and is_in_the_way(restriction, hotel.waivers, stay)
    :by_plan(plan, restriction) => plan < hotel.plans.size
      and hotel.plans[plan].restrictions.has(restriction)
      and is_in_the_way(restriction, hotel.waivers, stay)
  }
}

pub spec fn is_in_the_way(restriction: Restriction, waivers: [Waiver], stay: Stay) -> Bool {
  not obeys(stay, restriction) and not is_waived(waivers, stay, restriction)
}

spec fn is_refused_by_hotel(hotel: Hotel, stay: Stay) -> Bool {
  stay.departure - stay.arrival > hotel.max_nights
    or any restriction in hotel.restrictions { is_in_the_way(restriction, hotel.waivers, stay) }
}

// A plan's reasons only count if the hotel has none.
pub spec fn is_due(reason: Reason, hotel: Hotel, stay: Stay) -> Bool {
  is_true_of(reason, hotel, stay)
    and if reason is :by_plan(_, _) { not is_refused_by_hotel(hotel, stay) }
}

// If the hotel itself refuses the stay, the reasons are all of its own. Otherwise they're what
// keeps each plan from taking the whole stay.
pub fn check(hotel: Hotel, stay: Stay) -> Verdict {
  claim never panics
  claim terminates
  claim if result is :accepted(booking) { booking.stay == stay and is_allowed(hotel, booking) }
  claim if result is :accepted(booking) { is_preferred(hotel, booking) }
  claim if result is :refused(_) {
    every booking: Booking { not (booking.stay == stay and is_allowed(hotel, booking)) }
  }

  claim if result is :refused(reasons) {
    reasons.size > 0 and every reason in reasons { is_true_of(reason, hotel, stay) }
  }

  claim if result is :refused(reasons) {
    every reason: Reason { reasons.has(reason) == is_due(reason, hotel, stay) }
  }

  if search.book(hotel, stay) is some(booking) { return :accepted(booking) }

  var reasons =
    broken(hotel.restrictions, hotel.waivers, stay).map(restriction => Reason.by_hotel(restriction))
  if stay.nights() > hotel.max_nights { reasons.insert(0, :too_long) }
  if not reasons.is_empty() { return :refused(reasons) }

  // The first plan must have a reason, or the stay would have been booked on it.
  prove any restriction in hotel.plans[0].restrictions {
    is_in_the_way(restriction, hotel.waivers, stay)
  } by {
    one_plan_is_enough(hotel, stay, 0)
  }

  for index, plan in hotel.plans {
    invariant index == 0 or reasons.size > 0
    invariant every reason: Reason {
      reasons.has(reason)
        == (reason is :by_plan(at, _) and at < index and is_true_of(reason, hotel, stay))
    }

    reasons += broken(plan.restrictions, hotel.waivers, stay)
      .map(each => Reason.by_plan(index, each))
  }

  :refused(reasons)
}

pub fn broken(restrictions: [Restriction], waivers: [Waiver], stay: Stay) -> List<Restriction> {
  claim every restriction: Restriction {
    result.has(restriction)
      == (restrictions.has(restriction) and is_in_the_way(restriction, waivers, stay))
  }

  labels = waived_labels(waivers, stay)
  restrictions.filter(restriction => restriction.refuses(stay) and not lifts(labels, restriction))
}

// A stay can be booked if nothing of the hotel's, or of one of its plans, is in its way.
pub proof fn one_plan_is_enough(hotel: Hotel, stay: Stay, plan: PlanIndex) {
  require plan < hotel.plans.size, stay.departure - stay.arrival <= hotel.max_nights
  claim is_bookable(hotel, stay)
    or any restriction in hotel.restrictions + hotel.plans[plan].restrictions {
      is_in_the_way(restriction, hotel.waivers, stay)
    }

  waived = hotels.as_waived(hotel, stay)
  booking = Booking { stay, legs: [Leg { plan, stay }] }
  if obeys_all(stay, waived.restrictions) and obeys_all(stay, waived.plans[plan].restrictions) {
    prove is_allowed(hotel, booking)
  }
}
