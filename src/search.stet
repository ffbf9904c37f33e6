// Finds the rate plans on which a stay can be booked.
//
// There are exponentially many ways to split a stay among plans. But how a booking can go on
// depends only on its last plan and its departure, so it's enough to keep one for each of those.
import ./calendar { Day, Stay, last_day }
import ./hotels {
  Booking, Hotel, Leg, Plan, PlanIndex, is_allowed, is_bookable, is_preferred, suits_plans,
}
import ./restrictions { Restriction, agree_within, near, passes }

// Returns an allowed booking for the stay, with as few changes of plan as there can be.
pub fn book(hotel: Hotel, stay: Stay) -> Booking? {
  claim if result is some(booking) { booking.stay == stay and is_allowed(hotel, booking) }
  claim every rival: Booking {
    if rival.stay == stay and is_allowed(hotel, rival) {
      result is some(booking) and booking.legs.size <= rival.legs.size
    }
  }

  claim if result is some(booking) { is_preferred(hotel, booking) }

  if stay.nights() > hotel.max_nights or not passes(stay, hotel.restrictions) { return none }

  routes = routes_within(hotel.plans, stay)
  routes.filter(route => route.stay == stay).min_by(route => (route.legs.size, last_plan(route)))
}

// Returns all the stays that can be booked with this arrival, and a departure from `soonest` to
// `latest`. It's quicker than booking each.
pub fn stays_from(hotel: Hotel, arrival: Day, soonest: Int, latest: Int) -> List<Stay> {
  claim every stay in result { stay.arrival == arrival and is_bookable(hotel, stay) }
  claim every stay: Stay {
    if stay.arrival == arrival
        and soonest <= stay.departure <= latest
        and is_bookable(hotel, stay) {
      result.has(stay)
    }
  }

  departure = latest_permitted(hotel, arrival, soonest, latest) else return []
  routes = routes_within(hotel.plans, Stay { arrival, departure })
  var stays = routes.map(route => route.stay)
  stays.dedup()
  stays.filter(stay => passes(stay, hotel.restrictions))
}

// Returns the last departure in the range that the hotel permits, whatever its plans say.
fn latest_permitted(hotel: Hotel, arrival: Day, soonest: Int, latest: Int) -> Day? {
  claim if result is some(departure) { arrival < departure <= arrival + hotel.max_nights }
  claim every stay: Stay {
    if stay.arrival == arrival
        and soonest <= stay.departure <= latest
        and is_bookable(hotel, stay) {
      result is some(departure) and stay.departure <= departure
    }
  }

  last = min(latest, arrival + min(hotel.max_nights, last_day - arrival))
  for departure in reverse max(soonest, arrival + 1)..last + 1 {
    if passes(Stay { arrival, departure }, hotel.restrictions) { return departure }
  }

  none
}

// A route is a booking that suits the plans, whatever the hotel's own restrictions say of it.
spec fn is_route(plans: [Plan], arrival: Int, booking: Booking) -> Bool {
  booking.stay.arrival == arrival and suits_plans(plans, booking)
}

spec fn ends_on(route: Booking, plan: Int) -> Bool {
  route.legs.size > 0 and route.legs[route.legs.size - 1].plan == plan
}

// One of the routes has the rival's dates and last plan, and no more legs.
spec fn is_matched(routes: [Booking], rival: Booking) -> Bool {
  any route in routes {
    route.stay == rival.stay
      and rival.legs.size > 0
      and ends_on(route, rival.legs[rival.legs.size - 1].plan)
      and route.legs.size <= rival.legs.size
  }
}

spec fn is_complete_before(plans: [Plan], routes: [Booking], arrival: Int, end: Int) -> Bool {
  every rival: Booking {
    if is_route(plans, arrival, rival) and rival.stay.departure < end { is_matched(routes, rival) }
  }
}

// Returns the best route for each plan and departure in the window, all with the window's arrival.
fn routes_within(plans: [Plan], window: Stay) -> List<Booking> {
  claim every route in result {
    is_route(plans, window.arrival, route) and route.stay.departure <= window.departure
  }

  claim is_complete_before(plans, result, window.arrival, window.departure + 1)

  // A plan may have a restriction for each day of the year, and they're tested many times over.
  layers = plans.map(plan => near(window, plan.restrictions))
  var routes = List<Booking>()
  for departure in window.arrival + 1..window.departure + 1 {
    // All that could come before a last leg to this departure has been found.
    invariant is_complete_before(plans, routes, window.arrival, departure)

    stay = Stay { arrival: window.arrival, departure }
    for plan in 0..plans.size {
      invariant every route in routes {
        is_route(plans, window.arrival, route) and route.stay.departure <= window.departure
      }

      invariant every rival: Booking {
        if rival.stay == stay and suits_plans(plans, rival) {
          if rival.legs[rival.legs.size - 1].plan < plan { is_matched(routes, rival) }
        }
      }

      if best_route(plans, routes, stay, plan, layers[plan]) is some(route) { routes.push(route) }
    }
  }

  routes
}

// Returns the route for the stay that has the fewest legs, of those that end on the plan.
// `layer` stands in for that plan's restrictions.
fn best_route(
  plans: [Plan],
  routes: [Booking],
  stay: Stay,
  plan: PlanIndex,
  layer: [Restriction],
) -> Booking? {
  proved require plan < plans.size and agree_within(stay, layer, plans[plan].restrictions)
  proved require every route in routes { is_route(plans, stay.arrival, route) }
  proved require is_complete_before(plans, routes, stay.arrival, stay.departure)

  claim if result is some(route) {
    route.stay == stay and suits_plans(plans, route) and ends_on(route, plan)
  }

  claim every rival: Booking {
    if rival.stay == stay and suits_plans(plans, rival) and ends_on(rival, plan) {
      result is some(route) and route.legs.size <= rival.legs.size
    }
  }

  if passes(stay, layer) { return Booking { stay, legs: [Leg { plan, stay }] } }

  // Any rival changes plan, so what comes before its last leg is matched by a route that's here.
  prove every rival: Booking {
    if rival.stay == stay and suits_plans(plans, rival) and ends_on(rival, plan) {
      any route in routes {
        can_extend(plans, route, plan, layer, stay.departure) and route.legs.size < rival.legs.size
      }
    }
  } by {
    last = rival.legs[rival.legs.size - 1]
    shorter = Booking {
      stay: Stay { arrival: stay.arrival, departure: last.stay.arrival },
      legs: rival.legs[..rival.legs.size - 1],
    }

    prove is_route(plans, stay.arrival, shorter)
  }

  start = routes[try shortest_start(plans, routes, plan, layer, stay.departure)]
  rest = Stay { arrival: start.stay.departure, departure: stay.departure }
  Booking { stay, legs: start.legs + [Leg { plan, stay: rest }] }
}

spec fn can_extend(
  plans: [Plan],
  route: Booking,
  plan: PlanIndex,
  layer: [Restriction],
  departure: Day,
) -> Bool {
  suits_plans(plans, route)
    and can_move(plans, route, plan)
    and can_finish(layer, route.stay.departure, departure)
}

// Returns the position of the route with the fewest legs, of those that the plan can finish.
fn shortest_start(
  plans: [Plan],
  routes: [Booking],
  plan: PlanIndex,
  layer: [Restriction],
  departure: Day,
) -> Size? {
  proved require every route in routes { suits_plans(plans, route) }

  claim if result is some(at) {
    at < routes.size and can_extend(plans, routes[at], plan, layer, departure)
  }

  claim every route in routes {
    if can_extend(plans, route, plan, layer, departure) {
      result is some(at) and routes[at].legs.size <= route.legs.size
    }
  }

  // Routes that end on the same day are side by side, so one refusal does for them all.
  var best: Size? = none, refused: Day = departure
  for index, route in routes {
    invariant not can_finish(layer, refused, departure)

    day = route.stay.departure
    if best is some(at) and routes[at].legs.size <= route.legs.size { continue }
    if day == refused or not can_move(plans, route, plan) { continue }
    if can_finish(layer, day, departure) { best = index } else { refused = day }
  }

  best
}

fn last_plan(route: Booking) -> PlanIndex { route.legs[route.legs.size - 1].plan }

fn can_move(plans: [Plan], route: Booking, plan: PlanIndex) -> Bool {
  current = last_plan(route)
  current != plan and plans[current].continues_on.has(plan)
}

fn can_finish(layer: [Restriction], start: Day, departure: Day) -> Bool {
  start < departure and passes(Stay { arrival: start, departure }, layer)
}
