// What a search needs from whatever holds its routes to the plans' maximums.
//
// There are two meters. counters.stet tallies the nights on some of the plans, and guides.stet
// keeps a route within one share. A search has one or the other, and doesn't know which. The
// lemmas in routes.stet are proved for each, and show that a route can safely be dropped for one
// that leaves as much. Only the claims need the plans that the functions here take.
import ./hotels { Leg, Plan }
import ./tallies { Length, limit_on }

// The legs of a booking so far, and what the meter reads for them.
pub data Route<M: Meter> { legs: List<Leg>, reading: M.Reading }

pub trait Meter {
  // All that the meter has to remember of a route.
  type Reading: Owned + Copy

  spec suits(self, plans: [Plan]) -> Bool

  // The meter hasn't ruled the legs out.
  spec allows(self, plans: [Plan], legs: [Leg]) -> Bool

  // It allows the legs, and this is their reading.
  spec reads(self, plans: [Plan], legs: [Leg], reading: Self.Reading) -> Bool

  // Whatever can follow the rival in the nights that are left can follow the legs too.
  spec leaves_as_much(self, plans: [Plan], legs: [Leg], rival: [Leg], left: Size) -> Bool

  // Returns the reading before any leg.
  first_reading(self) -> Self.Reading

  // Returns the route's reading with one more leg, whose run has this limit, or none if the meter
  // rules that out.
  next_reading(self, plans: [Plan], route: Route<Self>, leg: Leg, limit: Length) -> Self.Reading?
    proved require @suits(plans) and @reads(plans, route.legs, route.reading)
    proved require leg.plan < plans.size
      and limit == limit_on(leg.stay, plans[leg.plan].restrictions)
    claim if result is some(reading) {
      @reads(plans, route.legs + [leg], reading)
    } else {
      not @allows(plans, route.legs + [leg])
    }

  // It's true only if the route leaves as much as the other.
  outlasts(self, plans: [Plan], route: Route<Self>, other: Route<Self>, left: Size) -> Bool
    proved require @reads(plans, route.legs, route.reading)
      and @reads(plans, other.legs, other.reading)
    claim if result { @leaves_as_much(plans, route.legs, other.legs, left) }

  // Only routes with the same hash are compared, so it affects just how many are kept.
  hash(self, plans: [Plan], route: Route<Self>, left: Size) -> Int
    proved require @reads(plans, route.legs, route.reading)

  // It measures nothing, so any route leaves as much as any other.
  is_idle(self) -> Bool
}
