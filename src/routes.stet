// Splits stays among rate plans, whatever the hotel's own restrictions say of them.
//
// There are exponentially many ways to do that. But how a booking can go on depends only on its
// last plan, its departure and its tallies, so it's enough to keep the best for each of those.
import ./calendar { Day, Stay }
import ./hotels { Booking, Leg, Plan, PlanIndex }
import ./preference { is_ahead }
import ./restrictions { passes }
import ./tallies { Counter, Tally, limit_on }

// Which booking of a stay is wanted. Far fewer routes are kept if any will do.
pub type Pick = best | first_found

// It's a search for stays that arrive on the window's first day, and leave within it.
pub data Search { plans: List<Plan>, window: Stay, pick: Pick, counters: List<Counter> }

// The legs of a booking so far, with a tally for each of the search's counters.
data Route { legs: List<Leg>, tallies: List<Tally> }

// Returns a booking for each departure that has one.
pub fn Search.bookings(self) -> List<Booking> {
  // For each day so far and each plan, these are the routes that can go on to that plan that day.
  empty = Route { legs: [], tallies: List.filled(@counters.size, Tally {}) }
  var starts: List<List<List<Route>>> = [List.filled(@plans.size, [empty])]
  var bookings = List<Booking>()
  for departure in @window.arrival + 1..@window.departure + 1 {
    ended = List.filled_by(@plans.size, plan => @ending_on(plan, departure, starts))
    if best_of(ended) is some(legs) {
      bookings.push(Booking { stay: Stay { arrival: @window.arrival, departure }, legs })
    }

    starts.push(List.filled_by(@plans.size, plan => @moving_to(plan, departure, ended)))
  }

  bookings
}

// Returns the routes whose last leg is on the plan, and ends on the day.
fn Search.ending_on(self, plan: PlanIndex, day: Day, starts: [List<List<Route>>]) -> List<Route> {
  restrictions = @plans[plan].restrictions
  var front = Front {}
  for offset, by_plan in starts {
    if @is_settled(front) { break }

    leg = Leg { plan, stay: Stay { arrival: @window.arrival + offset, departure: day } }
    if by_plan[plan].is_empty() or not passes(leg.stay, restrictions) { continue }

    limit = limit_on(leg.stay, restrictions)
    for start in by_plan[plan] {
      if @extended(start, leg, limit) is some(route) { @offer(edit front, route, day) }
    }
  }

  take front.routes
}

// Returns none if the leg would make too many nights on its plan.
fn Search.extended(self, start: Route, leg: Leg, limit: Int) -> Route? {
  var tallies = copy start.tallies
  for at, counter in @counters {
    if counter.plan == leg.plan {
      tallies[at] = try start.tallies[at].with_run(leg.stay, limit)
    }
  }

  Route { legs: start.legs + [leg], tallies }
}

// Returns the routes that can go on to the plan, of those that end on the day.
fn Search.moving_to(self, next: PlanIndex, day: Day, ended: [List<Route>]) -> List<Route> {
  var front = Front {}
  for plan, routes in ended {
    if @is_settled(front) { break }
    if plan == next or not @plans[plan].continues_on.has(next) { continue }
    for route in routes { @offer(edit front, route, day) }
  }

  take front.routes
}

fn best_of(ended: [List<Route>]) -> List<Leg>? {
  var best: List<Leg>? = none
  for routes in ended {
    for route in routes {
      if best is not some(legs) or not is_ahead(legs, route.legs) { best = route.legs }
    }
  }

  best
}

// The routes to one day that are worth keeping. One can seldom outdo another unless their tallies
// have the same weights, so `groups` has their positions by a hash of those.
data Front { routes: List<Route> = [], groups: Map<Int, List<Size>> = Map() }

// No other route could be worth keeping.
fn Search.is_settled(self, front: Front) -> Bool {
  @pick is :first_found and @counters.is_empty() and not front.routes.is_empty()
}

// Keeps the route, unless one that's there outdoes it.
fn Search.offer(self, edit front: Front, route: Route, day: Day) {
  left = @window.departure - day
  var hash = 0
  for at, counter in @counters {
    hash = hash *% 1_000_003 +% counter.weight(route.tallies[at], left)
  }

  edit group = front.groups.get_or_insert(hash, [])
  if group.any(at => @outdoes(front.routes[at], route, left)) { return }
  if group.first_where(at => @outdoes(route, front.routes[at], left)) is some(at) {
    front.routes[at] = route
  } else {
    group.push(front.routes.size)
    front.routes.push(route)
  }
}

// However `other` goes on, `route` can go on in the same way, to a booking that's as good.
fn Search.outdoes(self, route: Route, other: Route, left: Size) -> Bool {
  for at, counter in @counters {
    if not counter.is_as_free(route.tallies[at], other.tallies[at], left) { return false }
  }

  @pick is :first_found or is_ahead(route.legs, other.legs)
}
