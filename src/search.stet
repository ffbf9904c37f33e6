// Finds the rate plans on which a stay can be booked.
//
// There are exponentially many ways to split a stay among plans. But how a booking can go on
// depends only on its last plan and its departure, so it's enough to keep one for each of those.
import ./calendar { Day, Stay, last_day }
import ./hotels {
  Booking, Hotel, Leg, Plan, PlanIndex, is_allowed, is_bookable, joins, legs_follow_arrival,
  suits_plans,
}
import ./restrictions { passes }

// Returns an allowed booking for the stay, with as few changes of plan as there can be.
pub fn book(hotel: Hotel, stay: Stay) -> Booking? {
  claim if result is some(booking) { booking.stay == stay and is_allowed(hotel, booking) }
  claim every rival: Booking {
    if rival.stay == stay and is_allowed(hotel, rival) {
      result is some(booking) and booking.legs.size <= rival.legs.size
    }
  }

  if stay.nights() > hotel.max_nights or not passes(stay, hotel.restrictions) { return none }

  routes = routes_within(hotel.plans, stay)
  routes.filter(route => route.stay == stay).min_by(route => route.legs.size)
}

// Returns all the stays that can be booked with this arrival. It's quicker than booking each.
pub fn stays_from(hotel: Hotel, arrival: Day) -> List<Stay> {
  claim every stay in result { stay.arrival == arrival and is_bookable(hotel, stay) }
  claim every stay: Stay {
    if stay.arrival == arrival and is_bookable(hotel, stay) { result.has(stay) }
  }

  longest = min(hotel.max_nights, last_day - arrival)
  stays = List.filled_by(longest, i => Stay { arrival, departure: arrival + i + 1 })
  candidates = stays.filter(stay => passes(stay, hotel.restrictions))
  prove every stay: Stay {
    if stay.arrival == arrival and is_bookable(hotel, stay) {
      stays[stay.departure - arrival - 1] == stay and candidates.has(stay)
    }
  }

  window = candidates.max_by(stay => stay.departure) else return []
  routes = routes_within(hotel.plans, window)
  candidates.filter(stay => routes.any(route => route.stay == stay))
}

// A route is a booking that suits the plans, whatever the hotel's own restrictions say of it.
spec fn is_route(plans: [Plan], arrival: Int, booking: Booking) -> Bool {
  booking.stay.arrival == arrival and suits_plans(plans, booking)
}

spec fn ends_on(route: Booking, plan: Int) -> Bool {
  route.legs.size > 0 and route.legs[route.legs.size - 1].plan == plan
}

// One of the routes has the rival's dates and last plan, and no more legs.
spec fn is_matched(routes: [Booking], rival: Booking) -> Bool {
  any route in routes {
    route.stay == rival.stay
      and rival.legs.size > 0
      and ends_on(route, rival.legs[rival.legs.size - 1].plan)
      and route.legs.size <= rival.legs.size
  }
}

spec fn is_complete_before(plans: [Plan], routes: [Booking], arrival: Int, end: Int) -> Bool {
  every rival: Booking {
    if is_route(plans, arrival, rival) and rival.stay.departure < end { is_matched(routes, rival) }
  }
}

// Returns the best route for each plan and departure in the window, all with the window's arrival.
fn routes_within(plans: [Plan], window: Stay) -> List<Booking> {
  claim every route in result { is_route(plans, window.arrival, route) }
  claim is_complete_before(plans, result, window.arrival, window.departure + 1)

  var routes = List<Booking>()
  for departure in window.arrival + 1..window.departure + 1 {
    invariant every route in routes { is_route(plans, window.arrival, route) }
    invariant is_complete_before(plans, routes, window.arrival, departure)

    stay = Stay { arrival: window.arrival, departure }
    for plan in 0..plans.size {
      invariant every route in routes { is_route(plans, window.arrival, route) }
      invariant is_complete_before(plans, routes, window.arrival, departure)
      invariant every rival: Booking {
        if rival.stay == stay and suits_plans(plans, rival) {
          if rival.legs[rival.legs.size - 1].plan < plan { is_matched(routes, rival) }
        }
      }

      if best_route(plans, routes, stay, plan) is some(route) { routes.push(route) }
    }
  }

  routes
}

// Returns the route for the stay that has the fewest legs, of those that end on the plan.
fn best_route(plans: [Plan], routes: [Booking], stay: Stay, plan: PlanIndex) -> Booking? {
  proved require plan < plans.size
  proved require every route in routes { is_route(plans, stay.arrival, route) }
  proved require is_complete_before(plans, routes, stay.arrival, stay.departure)

  claim if result is some(route) {
    route.stay == stay and suits_plans(plans, route) and ends_on(route, plan)
  }

  claim every rival: Booking {
    if rival.stay == stay and suits_plans(plans, rival) and ends_on(rival, plan) {
      result is some(route) and route.legs.size <= rival.legs.size
    }
  }

  if passes(stay, plans[plan].restrictions) { return Booking { stay, legs: [Leg { plan, stay }] } }

  // Any rival changes plan, so what comes before its last leg is matched by a route that's here.
  prove every rival: Booking {
    if rival.stay == stay and suits_plans(plans, rival) and ends_on(rival, plan) {
      any route in routes {
        can_continue(plans, route, plan, stay.departure) and route.legs.size < rival.legs.size
      }
    }
  } by {
    prove rival.legs.size > 1
    last = rival.legs[rival.legs.size - 1]
    prove joins(plans, rival.legs[rival.legs.size - 2], last)
    proof legs_follow_arrival(plans, rival, rival.legs.size - 2)
    shorter = Booking {
      stay: Stay { arrival: stay.arrival, departure: last.stay.arrival },
      legs: rival.legs[..rival.legs.size - 1],
    }

    prove is_route(plans, stay.arrival, shorter)
    prove is_matched(routes, shorter)
  }

  start = try routes
    .filter(route => can_continue(plans, route, plan, stay.departure))
    .min_by(route => route.legs.size)
  rest = Stay { arrival: start.stay.departure, departure: stay.departure }
  Booking { stay, legs: start.legs + [Leg { plan, stay: rest }] }
}

fn can_continue(plans: [Plan], route: Booking, plan: PlanIndex, departure: Day) -> Bool {
  last = route.legs[route.legs.size - 1]
  last.stay.departure < departure
    and last.plan != plan
    and plans[last.plan].continues_on.has(plan)
    and passes(Stay { arrival: last.stay.departure, departure }, plans[plan].restrictions)
}
