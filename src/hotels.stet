// A hotel with its rate plans, and the definition of a booking that it allows.
import ./calendar { Day, Stay, last_day }
import ./leg_facts
import ./restrictions { Nights, Restriction, all_allow_total, obeys_all }
import ./waivers { Waiver, in_force, is_waived, unwaived }

// A position in the hotel's list of plans.
pub type PlanIndex = Size

// `continues_on` lists the plans that a guest may move to from this one.
pub data Plan { name: Text, restrictions: List<Restriction>, continues_on: List<PlanIndex> = [] }

// `restrictions` are those of the chain and of the hotel, which hold on every plan.
pub data Hotel {
  name: Text,
  max_nights: Nights,
  restrictions: List<Restriction>,
  plans: Plans,
  waivers: List<Waiver> = [],
}

pub type Plans = List<Plan> where it.size > 0

// An unbroken run of nights on one plan.
pub data Leg { plan: PlanIndex, stay: Stay }

pub data Booking { stay: Stay, legs: List<Leg> }

// A booking is judged as if the restrictions that are waived for its stay were absent.
pub spec fn is_allowed(hotel: Hotel, booking: Booking) -> Bool {
  complies(as_waived(hotel, booking.stay), booking)
}

pub spec fn as_waived(hotel: Hotel, stay: Stay) -> Hotel {
  Hotel {
    ..hotel,
    restrictions: unwaived(hotel.restrictions, hotel.waivers, stay),
    plans: hotel.plans.map(plan => Plan {
      ..plan,
      restrictions: unwaived(plan.restrictions, hotel.waivers, stay),
    }),
  }
}

// Returns the hotel without the restrictions that are waived for the stay.
pub fn Hotel.for_stay(self, stay: Stay) -> Hotel {
  claim result == as_waived(self, stay)

  plans = @plans.map(plan => Plan {
    name: plan.name,
    restrictions: in_force(plan.restrictions, @waivers, stay),
    continues_on: plan.continues_on,
  })

  Hotel {
    name: @name,
    max_nights: @max_nights,
    restrictions: in_force(@restrictions, @waivers, stay),
    plans,
    waivers: @waivers,
  }
}

// Waivers aside, the hotel's own restrictions allow the whole stay, and the plans allow their parts
// of it, both run by run and in total.
pub spec fn complies(hotel: Hotel, booking: Booking) -> Bool {
  booking.stay.departure - booking.stay.arrival <= hotel.max_nights
    and obeys_all(booking.stay, hotel.restrictions)
    and suits_plans(hotel.plans, booking)
    and every leg in booking.legs { keeps_maximums(hotel.plans, booking.legs, leg) }
}

pub spec fn is_bookable(hotel: Hotel, stay: Stay) -> Bool {
  any booking: Booking { booking.stay == stay and is_allowed(hotel, booking) }
}

// The booking is at least as good as every other that's allowed for the same stay.
pub spec fn is_preferred(hotel: Hotel, booking: Booking) -> Bool {
  every rival: Booking {
    if rival.stay == booking.stay and is_allowed(hotel, rival) {
      is_as_good(booking.legs, rival.legs)
    }
  }
}

// The fewest changes of plan come first. With equally few, the first night on which two bookings
// differ decides, for the plan that's listed first.
pub spec fn is_as_good(legs: [Leg], rival: [Leg]) -> Bool {
  opaque

  if legs.size != rival.size { return legs.size < rival.size }
  agree_before(legs, rival, last_day + 1) or any night: Day {
    agree_before(legs, rival, night) and plan_on(legs, night) < plan_on(rival, night)
  }
}

pub spec fn agree_before(legs: [Leg], rival: [Leg], end: Int) -> Bool {
  every night: Day {
    if night < end { plan_on(legs, night) == plan_on(rival, night) }
  }
}

// The plan of the leg that has the night, or -1 if none does.
pub spec fn plan_on(legs: [Leg], night: Int) -> Int {
  last = legs.last() else return -1
  if last.stay.arrival <= night < last.stay.departure { return last.plan }
  plan_on(legs[..legs.size - 1], night)
}

// The legs run from the arrival to the departure, each passes its own plan's restrictions, and each
// joins the next.
pub spec fn suits_plans(plans: [Plan], booking: Booking) -> Bool {
  legs = booking.legs
  legs.size > 0
    and legs[0].stay.arrival == booking.stay.arrival
    and legs[legs.size - 1].stay.departure == booking.stay.departure
    and every leg in legs { suits_plan(plans, leg) }
    and every i in 1..legs.size { joins(plans, legs[i - 1], legs[i]) }
}

pub spec fn suits_plan(plans: [Plan], leg: Leg) -> Bool {
  leg.plan < plans.size and obeys_all(leg.stay, plans[leg.plan].restrictions)
}

// Each maximum that applies to the leg allows all of the nights that are on its plan.
pub spec fn keeps_maximums(plans: [Plan], legs: [Leg], leg: Leg) -> Bool {
  leg.plan < plans.size
    and all_allow_total(plans[leg.plan].restrictions, leg.stay, nights_on(legs, leg.plan))
}

pub spec fn nights_on(legs: [Leg], plan: Int) -> Int {
  legs.sum(leg => if leg.plan == plan { leg.stay.departure - leg.stay.arrival } else { 0 })
}

// A plan never joins itself, so each leg is a whole run.
pub spec fn joins(plans: [Plan], leg: Leg, next: Leg) -> Bool {
  next.stay.arrival == leg.stay.departure
    and next.plan != leg.plan
    and leg.plan < plans.size
    and plans[leg.plan].continues_on.has(next.plan)
}

pub proof fn as_good_is_transitive(a: [Leg], b: [Leg], c: [Leg]) {
  about is_as_good(a, b), is_as_good(b, c)
  claim if is_as_good(a, b) and is_as_good(b, c) { is_as_good(a, c) }
}

// Waiving more for a stay never turns it away, whatever is waived for other stays.
pub proof fn waiving_more_allows_more(hotel: Hotel, other: Hotel, booking: Booking) {
  require differ_only_in_waivers(hotel, other), is_allowed(hotel, booking)
  require every waiver in hotel.waivers {
    if waiver.stay == booking.stay { other.waivers.has(waiver) }
  }

  claim is_allowed(other, booking)

  fewer_restrictions_allow_more(
    as_waived(hotel, booking.stay),
    as_waived(other, booking.stay),
    booking,
  )
}

pub spec fn differ_only_in_waivers(hotel: Hotel, other: Hotel) -> Bool {
  other.max_nights == hotel.max_nights
    and other.restrictions == hotel.restrictions
    and other.plans == hotel.plans
}

// A booking that needs no waiver is allowed, and it's the only kind for a stay that has none.
pub proof fn waivers_only_add(hotel: Hotel, booking: Booking) {
  claim if complies(hotel, booking) { is_allowed(hotel, booking) }
  claim if is_allowed(hotel, booking) and not complies(hotel, booking) {
    any waiver in hotel.waivers { waiver.stay == booking.stay }
  }

  waived = as_waived(hotel, booking.stay)
  if complies(waived, booking) and not hotel.waivers.any(each => each.stay == booking.stay) {
    fewer_restrictions_allow_more(waived, hotel, booking)
  }
}

proof fn fewer_restrictions_allow_more(hotel: Hotel, other: Hotel, booking: Booking) {
  require complies(hotel, booking), other.max_nights == hotel.max_nights
  require every restriction in other.restrictions { hotel.restrictions.has(restriction) }
  require other.plans.size == hotel.plans.size,
    every at, plan in other.plans {
      plan.continues_on == hotel.plans[at].continues_on
        and every restriction in plan.restrictions { hotel.plans[at].restrictions.has(restriction) }
    }

  claim complies(other, booking)
}

proof fn legs_follow_arrival(plans: [Plan], booking: Booking, at: Int) {
  require suits_plans(plans, booking), 0 <= at < booking.legs.size
  decreases at
  claim booking.legs[at].stay.arrival >= booking.stay.arrival

  if at > 0 { legs_follow_arrival(plans, booking, at - 1) }
}

// Each night of an allowed booking is on exactly one plan, and no other day is on any. That
// includes the day of departure.
pub proof fn each_night_has_one_plan(hotel: Hotel, booking: Booking, day: Int) {
  require is_allowed(hotel, booking)
  claim booking.legs.count(leg => leg.stay.arrival <= day < leg.stay.departure)
    == if booking.stay.arrival <= day < booking.stay.departure { 1 } else { 0 }

  first_legs_cover_once(as_waived(hotel, booking.stay).plans, booking, day, booking.legs.size)
}

proof fn first_legs_cover_once(plans: [Plan], booking: Booking, day: Int, count: Int) {
  require suits_plans(plans, booking), 1 <= count <= booking.legs.size
  decreases count
  claim booking.legs[..count].count(leg => leg.stay.arrival <= day < leg.stay.departure)
    == if booking.stay.arrival <= day < booking.legs[count - 1].stay.departure { 1 } else { 0 }

  legs_follow_arrival(plans, booking, count - 1)
  if count > 1 { first_legs_cover_once(plans, booking, day, count - 1) }
}

// No allowed booking puts a guest in the hotel, or on a plan, on a night when that's closed.
pub proof fn nobody_sleeps_in_a_closure(hotel: Hotel, booking: Booking, leg: Leg, night: Day) {
  require is_allowed(hotel, booking), booking.legs.has(leg), leg.stay.has_night(night)
  claim every restriction in hotel.restrictions + hotel.plans[leg.plan].restrictions {
    not (restriction.rule is :closed and restriction.period.has(night))
  }

  each_night_has_one_plan(hotel, booking, night)
}

// However a booking splits them up, a guest never sleeps more nights on a plan than a maximum
// allows, if they begin a run on one of its dates, or sleep on one when it's tested on every night.
// The one way around it is a waiver of its label for just that stay.
pub proof fn nobody_overstays_a_plan(
  hotel: Hotel,
  booking: Booking,
  plan: PlanIndex,
  maximum: Restriction,
  night: Day,
) {
  require is_allowed(hotel, booking), plan < hotel.plans.size
  require hotel.plans[plan].restrictions.has(maximum), maximum.period.has(night)
  require plan_on(booking.legs, night) == plan, not is_waived(hotel.waivers, booking.stay, maximum)
  claim if maximum.rule is :max_nights(most, trigger)
      and (trigger == :any_night or plan_on(booking.legs, night - 1) != plan) {
    nights_slept(booking.legs, plan, booking.stay.arrival, booking.stay.departure) <= most
  }

  prove any leg in booking.legs { leg.plan == plan and leg.stay.has_night(night) }

  if booking.legs.find_where(leg => leg.plan == plan and leg.stay.has_night(night)) is some(at) {
    leg_facts.plan_up_to(booking.legs, at, night - 1)
    prove keeps_maximums(as_waived(hotel, booking.stay).plans, booking.legs, booking.legs[at])
  }

  legs_add_up(booking.legs, plan)
}

spec fn nights_slept(legs: [Leg], plan: Int, first: Int, end: Int) -> Int {
  range_list(first, end).count(night => plan_on(legs, night) == plan)
}

proof fn legs_add_up(legs: [Leg], plan: Int) {
  require legs.size > 0, leg_facts.is_unbroken(legs)
  decreases legs.size
  claim nights_slept(legs, plan, legs[0].stay.arrival, legs[legs.size - 1].stay.departure)
    == nights_on(legs, plan)

  first = legs[0].stay.arrival
  last = legs[legs.size - 1]
  before = legs[..legs.size - 1]
  if legs.size > 1 {
    legs_add_up(before, plan)
    leg_facts.legs_are_in_order(legs, 0, legs.size - 1)
  }

  prove nights_slept(legs, plan, first, last.stay.arrival)
    == nights_slept(before, plan, first, last.stay.arrival)
  prove nights_slept(legs, plan, last.stay.arrival, last.stay.departure)
    == if last.plan == plan { last.stay.nights() } else { 0 }
}
