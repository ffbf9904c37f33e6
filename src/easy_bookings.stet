// Finds bookings that keep every plan's maximums in one quick pass, which may miss some stays.
//
// It goes a day at a time, as routes.stet does. But for each plan and day it keeps just one route,
// the one that has used the least of the plans' maximums.
import ./calendar { Day, Stay }
import ./counters { Counters }
import ./hotels { Booking, Leg, Plan, PlanIndex }
import ./meters { Route }
import ./restrictions { passes }
import ./routes { Search, Start, can_move }
import ./tallies { keeps_all, limit_on }

// Returns bookings for some of the stays that arrive on the window's first day, and leave within
// it. They needn't be the best for their stays.
pub fn find(plans: [Plan], window: Stay) -> List<Booking> {
  claim every booking in result {
    booking.stay.arrival == window.arrival
      and booking.stay.departure <= window.departure
      and keeps_all(plans, booking)
  }

  lightest_bookings(Search { plans, window, pick: :first_found, meter: Counters.for_all(plans) })
}

fn lightest_bookings(search: Search<Counters>) -> List<Booking> {
  proved require search.is_valid()
  claim every booking in result { search.is_found(booking) }

  arrival = search.window.arrival
  var starts = search.first_starts(), bookings = List<Booking>()
  for day in arrival + 1..search.window.departure + 1 {
    invariant starts.size == search.plans.size
      and every plan, each in starts { can_start(search, each, plan, day) }

    ended = List
      .filled_by(search.plans.size, plan => lightest_on(search, plan, day, starts[plan]))
      .filter_map(route => route)
    prove every route in ended { search.is_route(route, day) }
    first = ended.first() else continue
    bookings.push(Booking { stay: Stay { arrival, departure: day }, legs: first.legs })

    for next in 0..search.plans.size {
      invariant starts.size == search.plans.size
        and every plan, each in starts { can_start(search, each, plan, day + 1) }

      movers = ended.filter(route => may_move(search.plans, route.legs, next))
      if movers.min_by(route => load(route)) is some(route) {
        starts[next].push(Start { day, routes: [route] })
      }
    }
  }

  bookings
}

spec fn can_start(
  search: Search<Counters>,
  starts: [Start<Counters>],
  plan: PlanIndex,
  before: Int,
) -> Bool {
  every start in starts {
    start.day < before and every route in start.routes {
      search.is_route(route, start.day) and can_move(search.plans, route.legs, plan)
    }
  }
}

fn may_move(plans: [Plan], legs: [Leg], next: PlanIndex) -> Bool {
  claim result == can_move(plans, legs, next)

  last = legs.last() else return true
  last.plan != next and plans.get(last.plan) is some(plan) and plan.continues_on.has(next)
}

fn lightest_on(
  search: Search<Counters>,
  plan: PlanIndex,
  day: Day,
  starts: [Start<Counters>],
) -> Route<Counters>? {
  proved require search.is_valid()
  proved require plan < search.plans.size and can_start(search, starts, plan, day)
  claim if result is some(route) { search.is_route(route, day) }

  restrictions = search.plans[plan].restrictions
  var ended = List<Route<Counters>>()
  for start in starts {
    invariant every route in ended { search.is_route(route, day) }

    leg = Leg { plan, stay: Stay { arrival: start.day, departure: day } }
    if not passes(leg.stay, restrictions) { continue }
    ended += start.routes.filter_map(
      route => search.extended(route, leg, limit_on(leg.stay, restrictions))
    )
  }

  ended.min_by(route => load(route))
}

// It's lowest if the nights are spread over plans that allow many more.
fn load(route: Route<Counters>) -> F64 {
  var total = 0.0
  for tally in route.reading { total += (F64(tally.nights) / F64(tally.limit + 1)).powi(2) }
  total
}
