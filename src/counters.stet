// The meter that keeps a tally of a route's nights on each of some plans.
import ./hotels { Leg, Plan, PlanIndex, nights_on }
import ./meters { Meter, Route }
import ./restrictions { Restriction }
import ./tallies { Length, Tally, no_limit, tally_of }

// A route's reading has a tally for each of these. With none, only each run's own length is held to
// its plan's maximums.
pub data Counters { list: List<Counter> = [] }

pub spec fn Counters.counts(self, plan: Int) -> Bool {
  any counter in @list { counter.plan == plan }
}

// Counts the nights on these plans too.
pub fn Counters.add(edit self, plans: [Plan], added: [PlanIndex]) {
  proved require @suits(plans) and every plan in added { plan < plans.size }
  claim @suits(plans)
  claim every plan: PlanIndex {
    if (old self).counts(plan) or added.has(plan) { @counts(plan) }
  }

  for plan in added { @list.push(Counter(plans, plan)) }
}

pub fn Counters.for_all(plans: [Plan]) -> Counters {
  claim result.suits(plans) and every plan in 0..plans.size { result.counts(plan) }

  Counters { list: List.filled_by(plans.size, plan => Counter(plans, plan)) }
}

pub Counters is Meter {
  Reading = List<Tally>

  spec fn suits(self, plans: [Plan]) -> Bool {
    every counter in @list { counter.suits(plans) }
  }

  spec fn allows(self, plans: [Plan], legs: [Leg]) -> Bool {
    every counter in @list { tally_of(plans, legs, counter.plan) is not none }
  }

  spec fn reads(self, plans: [Plan], legs: [Leg], reading: List<Tally>) -> Bool {
    reading.size == @list.size
      and every at, counter in @list { tally_of(plans, legs, counter.plan) == reading[at] }
  }

  spec fn leaves_as_much(self, plans: [Plan], legs: [Leg], rival: [Leg], left: Size) -> Bool {
    every counter in @list { counter.leaves_as_much(plans, legs, rival, left) }
  }

  fn first_reading(self) -> List<Tally> { List.filled(@list.size, Tally {}) }

  fn next_reading(
    self,
    plans: [Plan],
    route: Route<Counters>,
    leg: Leg,
    limit: Length,
  ) -> List<Tally>? {
    var reading = copy route.reading
    for at, counter in @list {
      if counter.plan == leg.plan {
        reading[at] = try route.reading[at].with_run(leg.stay, limit)
      }
    }

    reading
  }

  fn outlasts(
    self,
    plans: [Plan],
    route: Route<Counters>,
    other: Route<Counters>,
    left: Size,
  ) -> Bool {
    for at, counter in @list {
      if not counter.is_as_free(route.reading[at], other.reading[at], left) { return false }
    }

    true
  }

  fn hash(self, plans: [Plan], route: Route<Counters>, left: Size) -> Int {
    var hash = 0
    for at, counter in @list {
      hash = hash *% 1_000_003 +% counter.weight(route.reading[at], left)
    }

    hash
  }

  fn is_idle(self) -> Bool { @list.is_empty() }
}

// A plan whose nights are counted, and the range that its maximums are in.
pub data Counter { plan: PlanIndex, tightest: Length, loosest: Length }

pub spec fn Counter.suits(self, plans: [Plan]) -> Bool {
  @plan < plans.size and are_between(plans[@plan].restrictions, @tightest, @loosest)
}

spec fn are_between(restrictions: [Restriction], tightest: Int, loosest: Int) -> Bool {
  every restriction in restrictions {
    if restriction.rule is :max_nights(maximum, _) and maximum < no_limit {
      tightest <= maximum <= loosest
    }
  }
}

fn Counter.new(plans: [Plan], plan: PlanIndex) -> Counter {
  proved require plan < plans.size
  claim result.plan == plan and result.suits(plans)

  var tightest: Length = no_limit, loosest: Length = 0
  for restriction in plans[plan].restrictions {
    if restriction.rule is :max_nights(maximum, _) and maximum < no_limit {
      tightest = min(tightest, maximum)
      loosest = max(loosest, maximum)
    }
  }

  Counter { plan, tightest, loosest }
}

// The nights so far, as they matter to a maximum that may yet apply in the `left` nights to come.
// Counts that can't reach the tightest are all alike, and so are those that fill the loosest.
fn Counter.weight(self, tally: Tally, left: Size) -> Int {
  min(max(tally.nights, @tightest - left), @loosest)
}

// Whatever runs can be added to `other` in the nights that are left can be added to `tally` too.
fn Counter.is_as_free(self, tally: Tally, other: Tally, left: Size) -> Bool {
  @weight(tally, left) <= @weight(other, left)
    and tally.limit - tally.nights >= min(other.limit - other.nights, left)
}

// Neither of the legs has too many nights on the counter's plan, and the first has as much room
// left.
spec fn Counter.leaves_as_much(self, plans: [Plan], legs: [Leg], other: [Leg], left: Size) -> Bool {
  tally_of(plans, legs, @plan) is some(tally)
    and tally_of(plans, other, @plan) is some(rival)
    and @is_as_free(tally, rival, left)
}

// Where one guest has as much room as another, they still do after the same leg.
pub proof fn same_leg_keeps_room(
  counter: Counter,
  plans: [Plan],
  legs: [Leg],
  other: [Leg],
  leg: Leg,
  left: Size,
) {
  require counter.suits(plans), left + leg.stay.nights() <= no_limit
  require counter.leaves_as_much(plans, legs, other, left + leg.stay.nights())
  require nights_on(legs, counter.plan) + leg.stay.nights() + left <= no_limit
  require tally_of(plans, other + [leg], counter.plan) is not none
  claim counter.leaves_as_much(plans, legs + [leg], other + [leg], left)
}
