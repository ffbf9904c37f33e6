// Splits stays among rate plans, whatever the hotel's own restrictions say of them.
//
// There are exponentially many ways to do that. But how a booking can go on depends only on its
// last plan, its departure and what its meter reads, so it's enough to keep the best for each of
// those. The meter is all that knows of a guest's total on a plan, and meters.stet describes it.
import ./calendar { Day, Stay }
import ./hotels { Booking, Leg, Plan, PlanIndex, is_as_good, joins, suits_plan }
import ./meters { Meter, Route }
import ./preference { is_ahead }
import ./restrictions { passes }
import ./tallies { limit_on }

// Which booking of a stay is wanted. Far fewer routes are kept if any will do.
pub type Pick = best | first_found

// It's a search for stays that arrive on the window's first day, and leave within it.
pub data Search<M: Meter> { plans: List<Plan>, window: Stay, pick: Pick, meter: M }

// The routes that can go on to some plan on one day.
pub data Start<M: Meter> { day: Day, routes: List<Route<M>> }

pub spec fn Search.is_valid(self) -> Bool { @meter.suits(@plans) }

// The legs run from the arrival to the day, and both their plans and the meter allow them.
pub spec fn Search.reaches(self, legs: [Leg], day: Int) -> Bool {
  runs_between(@plans, legs, @window.arrival, day) and @meter.allows(@plans, legs)
}

pub spec fn runs_between(plans: [Plan], legs: [Leg], arrival: Int, day: Int) -> Bool {
  if legs.size == 0 { return day == arrival }
  legs[0].stay.arrival == arrival
    and legs[legs.size - 1].stay.departure == day
    and every leg in legs { suits_plan(plans, leg) }
    and every i in 1..legs.size { joins(plans, legs[i - 1], legs[i]) }
}

pub spec fn Search.prefers(self, legs: [Leg], rival: [Leg]) -> Bool {
  @pick is :first_found or is_as_good(legs, rival)
}

// Returns a booking for each departure that has one.
pub fn Search.bookings(self) -> List<Booking> {
  proved require @is_valid()
  claim every booking in result { @is_found(booking) }
  claim @has_bookings_before(result, @window.departure + 1)

  @try_bookings(none) else panic("a search with no limit on its routes doesn't give up")
}

// Does the same, but gives up and returns none if it would have to keep more than `most_routes` for
// some plan and day.
pub fn Search.try_bookings(self, most_routes: Size?) -> List<Booking>? {
  proved require @is_valid()
  claim if most_routes is none { result is not none }
  claim if result is some(found) {
    every booking in found { @is_found(booking) }
  }

  claim if result is some(found) { @has_bookings_before(found, @window.departure + 1) }

  var starts = @first_starts(), bookings = List<Booking>()
  for departure in @window.arrival + 1..@window.departure + 1 {
    // All that could come before a last leg to this departure has been found.
    invariant @are_all_starts(starts, departure)
    invariant every booking in bookings {
      @is_found(booking) and booking.stay.departure < departure
    }

    ended = @all_ending(departure, starts)
    if most_routes is some(most) and ended.any(routes => routes.size > most) { return none }
    if @best_of(ended, departure) is some(legs) {
      bookings.push(Booking { stay: Stay { arrival: @window.arrival, departure }, legs })
    }

    @add_starts(edit starts, departure, ended)
  }

  bookings
}

pub spec fn Search.is_found(self, booking: Booking) -> Bool {
  booking.stay.arrival == @window.arrival
    and booking.stay.departure <= @window.departure
    and @reaches(booking.legs, booking.stay.departure)
}

pub spec fn Search.has_bookings_before(self, bookings: [Booking], end: Int) -> Bool {
  every rival: Booking {
    if @is_found(rival) and rival.stay.departure < end {
      any booking in bookings { booking.stay == rival.stay } and every booking in bookings {
        if booking.stay == rival.stay { @prefers(booking.legs, rival.legs) }
      }
    }
  }
}

pub spec fn Search.is_route(self, route: Route<M>, day: Int) -> Bool {
  @reaches(route.legs, day) and @meter.reads(@plans, route.legs, route.reading)
}

// However the rival goes on from the day, the legs can go on in the same way, to as good a booking.
spec fn Search.covers(self, legs: [Leg], rival: [Leg], day: Int) -> Bool {
  opaque

  @window.arrival <= day <= @window.departure
    and @prefers(legs, rival)
    and @meter.leaves_as_much(@plans, legs, rival, @window.departure - day)
}

spec fn Search.is_matched(self, routes: [Route<M>], rival: [Leg], day: Int) -> Bool {
  any route in routes { @covers(route.legs, rival, day) }
}

spec fn ends_on(legs: [Leg], plan: Int) -> Bool {
  legs.size > 0 and legs[legs.size - 1].plan == plan
}

pub spec fn can_move(plans: [Plan], legs: [Leg], next: PlanIndex) -> Bool {
  last = legs.last() else return true
  last.plan != next and last.plan < plans.size and plans[last.plan].continues_on.has(next)
}

// These routes end on the plan on the day, and stand for all that do.
spec fn Search.are_ends(self, routes: [Route<M>], plan: Int, day: Int) -> Bool {
  every route in routes { @is_route(route, day) and ends_on(route.legs, plan) }
    and every rival: List<Leg> {
      if @reaches(rival, day) and ends_on(rival, plan) { @is_matched(routes, rival, day) }
    }
}

// These routes can go on to the plan on the day, and stand for all that can.
spec fn Search.are_starts(self, routes: [Route<M>], plan: PlanIndex, day: Int) -> Bool {
  every route in routes { @is_route(route, day) and can_move(@plans, route.legs, plan) }
    and every rival: List<Leg> {
      if @reaches(rival, day) and can_move(@plans, rival, plan) { @is_matched(routes, rival, day) }
    }
}

spec fn Search.are_all_ends(self, by_plan: [List<Route<M>>], day: Int) -> Bool {
  opaque

  by_plan.size == @plans.size and every plan, routes in by_plan { @are_ends(routes, plan, day) }
}

// These are the plan's starts for each day before `end` that has any.
spec fn Search.are_starts_before(self, starts: [Start<M>], plan: PlanIndex, end: Int) -> Bool {
  every start in starts {
    @window.arrival <= start.day < end and @are_starts(start.routes, plan, start.day)
  }
    and every day: Day {
      every rival: List<Leg> {
        if day < end and @reaches(rival, day) and can_move(@plans, rival, plan) {
          any start in starts { start.day == day }
        }
      }
    }
}

spec fn Search.are_all_starts(self, by_plan: [List<Start<M>>], end: Int) -> Bool {
  opaque

  by_plan.size == @plans.size
    and every plan, starts in by_plan { @are_starts_before(starts, plan, end) }
}

// Returns the starts for each plan. On the day of arrival, a guest can take any.
pub fn Search.first_starts(self) -> List<List<Start<M>>> {
  proved require @is_valid()
  claim @are_all_starts(result, @window.arrival + 1)

  route = Route<M> { legs: [], reading: @meter.first_reading() }
  List.filled(@plans.size, [Start { day: @window.arrival, routes: [route] }])
}

fn Search.add_starts(self, edit by_plan: List<List<Start<M>>>, day: Day, ended: [List<Route<M>>]) {
  proved require @window.arrival < day <= @window.departure
  proved require @are_all_starts(by_plan, day) and @are_all_ends(ended, day)
  claim @are_all_starts(by_plan, day + 1)

  for plan in 0..@plans.size {
    @add_start(edit by_plan[plan], plan, day, @moving_to(plan, day, ended))
  }
}

fn Search.add_start(
  self,
  edit starts: List<Start<M>>,
  plan: PlanIndex,
  day: Day,
  take routes: List<Route<M>>,
) {
  proved require @window.arrival < day and @are_starts_before(starts, plan, day)
  proved require @are_starts(routes, plan, day)
  claim @are_starts_before(starts, plan, day + 1)

  if not routes.is_empty() { starts.push(Start { day, routes }) }
}

fn Search.all_ending(self, day: Day, starts: [List<Start<M>>]) -> List<List<Route<M>>> {
  proved require @is_valid() and @window.arrival < day <= @window.departure
  proved require @are_all_starts(starts, day)
  claim @are_all_ends(result, day)

  List.filled_by(@plans.size, plan => @ending_on(plan, day, starts[plan]))
}

// Returns the routes whose last leg is on the plan, and ends on the day.
fn Search.ending_on(self, plan: PlanIndex, day: Day, starts: [Start<M>]) -> List<Route<M>> {
  proved require @is_valid() and plan < @plans.size and @window.arrival < day <= @window.departure
  proved require @are_starts_before(starts, plan, day)
  claim @are_ends(result, plan, day)

  prove every rival: List<Leg> {
    if @reaches(rival, day) and ends_on(rival, plan) {
      any start in starts { start.day == rival[rival.size - 1].stay.arrival }
    }
  } by {
    before: List<Leg> = rival[..rival.size - 1]
    prove @reaches(before, rival[rival.size - 1].stay.arrival) and can_move(@plans, before, plan)
  }

  var front = Front<M> {}
  for at, start in starts {
    invariant every rival: List<Leg> {
      if @reaches(rival, day)
          and ends_on(rival, plan)
          and any done in starts[..at] { done.day == rival[rival.size - 1].stay.arrival } {
        @is_matched(front.routes, rival, day)
      }
    }

    if @is_settled(front, day) { break }

    leg = Leg { plan, stay: Stay { arrival: start.day, departure: day } }
    @offer_leg(edit front, start.routes, leg)
  }

  take front.routes
}

// Offers each of the starts with the leg added, where the leg's plan allows that.
fn Search.offer_leg(self, edit front: Front<M>, starts: [Route<M>], leg: Leg) {
  spec day = leg.stay.departure

  proved require @is_valid() and leg.plan < @plans.size
  proved require @window.arrival <= leg.stay.arrival and day <= @window.departure
  proved require @are_starts(starts, leg.plan, leg.stay.arrival)
  proved require every route in front.routes {
    @is_route(route, day) and ends_on(route.legs, leg.plan)
  }

  claim every route in front.routes { @is_route(route, day) and ends_on(route.legs, leg.plan) }
  claim every rival: List<Leg> {
    if @is_matched(old front.routes, rival, day) or (@reaches(rival, day) and rival.last() == leg) {
      @is_matched(front.routes, rival, day)
    }
  }

  // What comes before a rival's last leg is matched by a start, which can take that leg too.
  prove every rival: List<Leg> {
    if @reaches(rival, day) and rival.last() == leg {
      suits_plan(@plans, leg) and any start in starts { @goes_on(start, leg, rival) }
    }
  } by {
    last_leg_is_matched(self, starts, rival, leg)
  }

  restrictions = @plans[leg.plan].restrictions
  if not passes(leg.stay, restrictions) { return }

  limit = limit_on(leg.stay, restrictions)
  for at, start in starts {
    invariant every rival: List<Leg> {
      if @is_matched(old front.routes, rival, day)
          or any done in starts[..at] { @goes_on(done, leg, rival) } {
        @is_matched(front.routes, rival, day)
      }
    }

    if @extended(start, leg, limit) is some(route) { @offer(edit front, route, leg.stay.departure) }
  }
}

spec fn Search.goes_on(self, start: Route<M>, leg: Leg, rival: [Leg]) -> Bool {
  @covers(start.legs + [leg], rival, leg.stay.departure) and @meter.allows(@plans, rival)
}

// Returns none if the meter rules the leg out.
pub fn Search.extended(self, start: Route<M>, leg: Leg, limit: Int) -> Route<M>? {
  proved require @is_valid()
  proved require @is_route(start, leg.stay.arrival) and can_move(@plans, start.legs, leg.plan)
  proved require suits_plan(@plans, leg)
    and limit == limit_on(leg.stay, @plans[leg.plan].restrictions)
  claim if result is some(route) {
    route.legs == start.legs + [leg] and @is_route(route, leg.stay.departure)
  }

  claim if result is none { not @meter.allows(@plans, start.legs + [leg]) }

  reading = try @meter.next_reading(@plans, start, leg, limit)
  Route { legs: start.legs + [leg], reading }
}

// Returns the routes that can go on to the plan, of those that end on the day.
fn Search.moving_to(self, next: PlanIndex, day: Day, ended: [List<Route<M>>]) -> List<Route<M>> {
  proved require @window.arrival < day <= @window.departure and @are_all_ends(ended, day)
  claim @are_starts(result, next, day)

  var front = Front<M> {}
  for plan, routes in ended {
    invariant every route in front.routes {
      @is_route(route, day) and can_move(@plans, route.legs, next)
    }

    if @is_settled(front, day) { break }
    if plan == next or not @plans[plan].continues_on.has(next) { continue }
    @offer_all(edit front, routes, day)
  }

  take front.routes
}

fn Search.offer_all(self, edit front: Front<M>, routes: [Route<M>], day: Day) {
  proved require @window.arrival < day <= @window.departure
  proved require every kept in front.routes { @is_route(kept, day) }
  proved require every route in routes { @is_route(route, day) }
  claim every kept in front.routes { routes.has(kept) or (old front.routes).has(kept) }
  claim every rival: List<Leg> {
    if @is_matched(old front.routes, rival, day) or @is_matched(routes, rival, day) {
      @is_matched(front.routes, rival, day)
    }
  }

  for route in routes { @offer(edit front, route, day) }
}

fn Search.best_of(self, ended: [List<Route<M>>], day: Day) -> List<Leg>? {
  proved require @window.arrival < day and @are_all_ends(ended, day)
  claim if result is some(legs) { @reaches(legs, day) }
  claim every rival: List<Leg> {
    if @reaches(rival, day) { result is some(legs) and @prefers(legs, rival) }
  }

  var best: List<Leg>? = none
  for plan, routes in ended {
    invariant if best is some(legs) { @reaches(legs, day) }

    prove @are_ends(routes, plan, day)
    for at, route in routes {
      invariant every i in 0..plan {
        every other in ended[i] { best is some(legs) and is_as_good(legs, other.legs) }
      }

      invariant every other in routes[..at] { best is some(legs) and is_as_good(legs, other.legs) }

      if best is not some(legs) or not is_ahead(legs, route.legs) { best = route.legs }
    }
  }

  prove every rival: List<Leg> {
    if @reaches(rival, day) { best is some(legs) and @prefers(legs, rival) }
  } by {
    plan = rival[rival.size - 1].plan
    prove @are_ends(ended[plan], plan, day) and ends_on(rival, plan)
  }

  best
}

// The routes to one day that are worth keeping. One can seldom outdo another unless their
// readings are alike, so `groups` has their positions by the meter's hash.
type Front<M: Meter> { routes: List<Route<M>> = [], groups: Map<Int, List<Size>> = Map() }
  claim every _, group in @groups {
    every at in group { at < @routes.size }
  }

// No other route could be worth keeping.
fn Search.is_settled(self, front: Front<M>, day: Day) -> Bool {
  proved require @window.arrival <= day <= @window.departure
  claim if result {
    every rival: List<Leg> { @is_matched(front.routes, rival, day) }
  }

  @pick is :first_found and @meter.is_idle() and not front.routes.is_empty()
}

// Keeps the route, unless one that's there outdoes it.
fn Search.offer(self, edit front: Front<M>, route: Route<M>, day: Day) {
  proved require @window.arrival < day <= @window.departure and @is_route(route, day)
  proved require every kept in front.routes { @is_route(kept, day) }
  claim every kept in front.routes { kept == route or (old front.routes).has(kept) }
  claim every rival: List<Leg> {
    if @is_matched(old front.routes, rival, day) or @covers(route.legs, rival, day) {
      @is_matched(front.routes, rival, day)
    }
  }

  hash = @meter.hash(@plans, route, @window.departure - day)
  edit group = front.groups.get_or_insert(hash, [])
  if group.any(at => @outdoes(front.routes[at], route, day)) { return }
  if group.first_where(at => @outdoes(route, front.routes[at], day)) is some(at) {
    front.routes[at] = route
  } else {
    group.push(front.routes.size)
    front.routes.push(route)
  }
}

fn Search.outdoes(self, route: Route<M>, other: Route<M>, day: Day) -> Bool {
  proved require @window.arrival < day <= @window.departure
  proved require @is_route(route, day) and @is_route(other, day)
  claim if result { @covers(route.legs, other.legs, day) }

  @meter.outlasts(@plans, route, other, @window.departure - day)
    and (@pick is :first_found or is_ahead(route.legs, other.legs))
}

proof fn covering_is_transitive<M: Meter>(
  search: Search<M>,
  a: [Leg],
  b: [Leg],
  c: [Leg],
  day: Int,
) {
  about search.covers(a, b, day), search.covers(b, c, day)
  claim if search.covers(a, b, day) and search.covers(b, c, day) { search.covers(a, c, day) }
}

proof fn last_leg_is_matched<M: Meter>(
  search: Search<M>,
  starts: [Route<M>],
  rival: List<Leg>,
  leg: Leg,
) {
  require search.is_valid(), leg.stay.departure <= search.window.departure
  require search.are_starts(starts, leg.plan, leg.stay.arrival)
  require search.reaches(rival, leg.stay.departure), rival.last() == leg
  claim any start in starts { search.goes_on(start, leg, rival) }

  before: List<Leg> = rival[..rival.size - 1]
  prove rival == before + [leg]
  prove search.reaches(before, leg.stay.arrival) and can_move(search.plans, before, leg.plan)
  prove search.is_matched(starts, before, leg.stay.arrival)
  if starts.first_where(start => search.covers(start.legs, before, leg.stay.arrival))
      is some(start) {
    same_leg_keeps_cover(search, start.legs, before, leg)
  }
}

proof fn same_leg_keeps_cover<M: Meter>(search: Search<M>, legs: [Leg], rival: [Leg], leg: Leg) {
  require search.is_valid(), leg.stay.departure <= search.window.departure
  require search.reaches(legs, leg.stay.arrival), search.reaches(rival, leg.stay.arrival)
  require search.reaches(rival + [leg], leg.stay.departure)
  require search.covers(legs, rival, leg.stay.arrival)
  claim search.covers(legs + [leg], rival + [leg], leg.stay.departure)

  if search.pick is :best { preference.same_leg_keeps_order(legs, rival, leg) }
}
