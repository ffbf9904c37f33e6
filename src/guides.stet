// The meter that keeps a search within one share. It rules out routes that can't lead to a wanted
// booking, and making it often rules out the whole share.
//
// The nights that only some of the plans can take have to fit on those plans. So a guide has an
// allowance for the nights on each of several groups of plans, and one for legs.
import ./allowances { Allowance, Budget, Group, Measure, is_within }
import ./calendar { Stay }
import ./hotels { Booking, Leg, Plan, PlanIndex, nights_on }
import ./leg_facts
import ./meters { Meter, Route }
import ./shares { Runs, Share }
import ./tallies { Length, limit_on, no_limit, tally_of }

pub data Guide { window: Stay, share: Share, allowances: List<Allowance> }

// Returns every group of the first five plans, and each of the others alone. Any groups would give
// right answers, and each plan doubles their number.
pub fn groups_of(plan_count: Size, counted: [PlanIndex]) -> List<Group> {
  var members = List<List<PlanIndex>>()
  for at, plan in counted {
    if at < 5 { members += members.map(each => each + [plan]) }
    members.push([plan])
  }

  members.map(each => List.filled_by(plan_count, plan => each.has(plan)))
}

// The booking is in the share, and has no more legs than are wanted for its length.
pub spec fn is_wanted(runs: Runs, share: Share, most_legs: [Budget], booking: Booking) -> Bool {
  share.holds(runs, booking)
    and booking.stay.nights() < most_legs.size
    and booking.legs.size <= most_legs[booking.stay.nights()]
}

// Returns none if it finds that the share has no booking that's wanted.
pub fn Guide.new(runs: Runs, share: Share, groups: [Group], most_legs: [Budget]) -> Guide? {
  proved require share.has_size(runs.plans.size) and most_legs.size == runs.window.nights() + 1
  claim if result is some(guide) { guide.window == runs.window and guide.share == share }
  claim every booking: Booking {
    if is_wanted(runs, share, most_legs, booking) {
      result is some(guide) and guide.allows(runs.plans, booking.legs)
    }
  }

  leg_budgets = possible_lengths(runs, share, most_legs)
  if leg_budgets.size < 2 { return none }
  var found: List<Allowance> = [try Allowance(runs, share, :legs, leg_budgets)]
  for group in groups {
    invariant every booking: Booking {
      if is_wanted(runs, share, most_legs, booking) {
        every allowance in found { allowance.covers(booking) }
      }
    }

    budgets = night_budgets(runs, share, group, leg_budgets)
    found.push(try Allowance(runs, share, :nights_on(copy group), budgets))
  }

  guide = Guide { window: runs.window, share, allowances: found }
  prove every booking: Booking {
    if is_wanted(runs, share, most_legs, booking) { guide.allows(runs.plans, booking.legs) }
  } by {
    allows_covered(guide, runs, booking, booking.legs.size)
  }

  guide
}

// Leaves out the lengths that the share's nights can't add up to.
fn possible_lengths(runs: Runs, share: Share, most_legs: [Budget]) -> List<Budget> {
  proved require share.has_size(runs.plans.size)
  claim result.size <= most_legs.size and every booking: Booking {
    if is_wanted(runs, share, most_legs, booking) {
      is_within(result, :legs, booking) and result[booking.stay.nights()] >= 0
    }
  }

  all = List.filled(runs.plans.size, true)
  least = nights_in(all, share.least)
  limit = nights_in(all, share.limit)
  prove every booking: Booking {
    if share.holds(runs, booking) { least <= booking.stay.nights() <= limit }
  } by {
    share_bounds_group(runs, share, all, all, booking)
  }

  var budgets = List.filled_by(min(limit + 1, most_legs.size), nights => if nights < least {
    Budget(-1)
  } else {
    most_legs[nights]
  })

  last = budgets.find_last_where(budget => budget >= 0) else return []
  budgets.truncate(last + 1)
  budgets
}

// The group can have no more nights than the share gives it, or than the other plans leave it.
fn night_budgets(runs: Runs, share: Share, group: Group, leg_budgets: [Budget]) -> List<Budget> {
  proved require share.has_size(runs.plans.size)
  claim result.size == leg_budgets.size and every booking: Booking {
    if share.holds(runs, booking)
        and booking.stay.nights() < leg_budgets.size
        and leg_budgets[booking.stay.nights()] >= 0 {
      is_within(result, :nights_on(group), booking)
    }
  }

  all = List.filled(runs.plans.size, true)
  limit = nights_in(group, share.limit)
  elsewhere = nights_in(all, share.least) - nights_in(group, share.least)
  prove every booking: Booking {
    if share.holds(runs, booking) {
      Measure.nights_on(group).total(booking.legs) <= min(limit, booking.stay.nights() - elsewhere)
    }
  } by {
    share_bounds_group(runs, share, all, group, booking)
  }

  List.filled_by(
    leg_budgets.size,
    nights => Budget(
      if leg_budgets[nights] < 0 or nights < elsewhere {
        -1
      } else {
        min(limit, nights - elsewhere)
      }
    ),
  )
}

// Adds up the group's nights, as far as the longest stay that there can be.
fn nights_in(group: Group, nights: [Length]) -> Length {
  claim never panics
  claim terminates
  claim result == min(sum_in(group, nights, nights.size), no_limit)

  var total: Length = 0
  for plan, each in nights {
    if group.get(plan) == true { total = min(total + each, no_limit) }
  }

  total
}

// These two add up the group's nights on the first `count` plans.
spec fn sum_in(group: Group, nights: [Length], count: Int) -> Int {
  claim result >= 0

  if not (0 < count <= nights.size) { return 0 }
  sum_in(group, nights, count - 1)
    + if group.get(count - 1) == true { nights[count - 1] } else { 0 }
}

spec fn booked_in(group: Group, legs: [Leg], count: Int) -> Int {
  legs.sum(leg => if leg.plan < count and group.get(leg.plan) == true {
    leg.stay.nights()
  } else {
    0
  })
}

// A plan that may have every night can't be overrun, so its nights needn't tell routes apart.
pub fn Guide.tracks(self, plan: PlanIndex) -> Bool {
  @share.is_counted[plan] and @share.limit[plan] < @window.nights()
}

// These are the legs' nights on each tracked plan, and 0 for the others.
pub spec fn Guide.are_nights(self, nights: [Length], legs: [Leg]) -> Bool {
  @share.has_size(nights.size) and every plan, each in nights {
    each == if @tracks(plan) { nights_on(legs, plan) } else { 0 }
  }
}

// Returns a route's nights with the leg added, or none if the share doesn't allow that.
pub fn Guide.with_leg(self, before: [Length], leg: Leg, limit: Length) -> List<Length>? {
  proved require @share.has_size(before.size) and leg.plan < before.size
  claim never panics
  claim terminates

  if not @share.is_counted[leg.plan] { return copy before }
  total = before[leg.plan] + leg.stay.nights()
  if not (total <= @share.limit[leg.plan] <= limit) { return none }
  var nights = copy before
  if @tracks(leg.plan) { nights[leg.plan] = total }
  nights
}

// A route with these nights and this last leg is within every allowance.
pub fn Guide.admits(self, nights: [Length], last: Leg, leg_count: Int) -> Bool {
  claim never panics
  claim terminates

  @allowances.all(allowance => {
    used = match allowance.measure {
      :legs => leg_count
      :nights_on(group) => nights_in(group, nights)
    }

    used <= allowance.after(last.plan, last.stay.departure - @window.arrival)
  })
}

// The legs' nights on each tracked plan. It's none if the guide rules them out along the way.
pub spec fn Guide.follow(self, plans: [Plan], legs: [Leg]) -> List<Length>? {
  claim if result is some(nights) { nights.size == plans.size and @share.has_size(plans.size) }

  if not @share.has_size(plans.size) { return none }
  last = legs.last() else return List.filled(@share.limit.size, Length(0))
  before = try @follow(plans, legs[..legs.size - 1])
  if last.plan >= plans.size { return none }
  nights = try @with_leg(before, last, limit_on(last.stay, plans[last.plan].restrictions))
  if @admits(nights, last, min(legs.size, no_limit)) { nights } else { none }
}

// A route's reading is its nights on each tracked plan. Its legs count against an allowance too.
pub Guide is Meter {
  Reading = List<Length>

  spec fn suits(self, plans: [Plan]) -> Bool { @share.has_size(plans.size) }

  spec fn allows(self, plans: [Plan], legs: [Leg]) -> Bool { @follow(plans, legs) is not none }

  spec fn reads(self, plans: [Plan], legs: [Leg], reading: List<Length>) -> Bool {
    @follow(plans, legs) == reading
  }

  spec fn leaves_as_much(self, plans: [Plan], legs: [Leg], rival: [Leg], left: Size) -> Bool {
    @follow(plans, legs) == @follow(plans, rival) and legs.size <= rival.size
  }

  fn first_reading(self) -> List<Length> { List.filled(@share.limit.size, Length(0)) }

  fn next_reading(
    self,
    plans: [Plan],
    route: Route<Guide>,
    leg: Leg,
    limit: Length,
  ) -> List<Length>? {
    nights = try @with_leg(route.reading, leg, limit)
    if @admits(nights, leg, min(route.legs.size + 1, no_limit)) { nights } else { none }
  }

  fn outlasts(self, plans: [Plan], route: Route<Guide>, other: Route<Guide>, left: Size) -> Bool {
    route.reading == other.reading and route.legs.size <= other.legs.size
  }

  fn hash(self, plans: [Plan], route: Route<Guide>, left: Size) -> Int {
    var hash = 0
    for nights in route.reading { hash = hash *% 1_000_003 +% nights }
    hash
  }

  fn is_idle(self) -> Bool { false }
}

// A route that follows the guide keeps to the maximums of each counted plan.
pub proof fn followers_keep_maximums(guide: Guide, plans: [Plan], legs: [Leg], plan: Int) {
  require guide.share.has_size(plans.size), 0 <= plan < plans.size, guide.share.is_counted[plan]
  require nights_on(legs, plan) <= guide.window.nights()
  decreases legs.size
  claim if guide.follow(plans, legs) is some(nights) {
    tally_of(plans, legs, plan) is some(tally)
      and tally.nights == nights_on(legs, plan)
      and (if guide.tracks(plan) { tally.nights == nights[plan] })
      and guide.share.limit[plan] <= tally.limit
  }

  if legs.size > 0 {
    followers_keep_maximums(guide, plans, legs[..legs.size - 1], plan)
  }
}

proof fn allows_covered(guide: Guide, runs: Runs, booking: Booking, count: Int) {
  require guide.share.holds(runs, booking), guide.window == runs.window
  require every allowance in guide.allowances { allowance.covers(booking) }
  require 0 <= count <= booking.legs.size
  decreases count
  claim guide.follow(runs.plans, booking.legs[..count]) is some(nights)
    and guide.are_nights(nights, booking.legs[..count])

  if count > 0 {
    allows_covered(guide, runs, booking, count - 1)
    last = booking.legs[count - 1]
    prove runs.limit_of(last) == shares.limit_in(runs.window, runs.plans[last.plan], last.stay)
    if guide.follow(runs.plans, booking.legs[..count - 1]) is some(before) {
      added = guide.with_leg(before, last, limit_on(last.stay, runs.plans[last.plan].restrictions))
      if added is some(nights) { admits_covered(guide, nights, booking, count) }
    }
  }
}

proof fn admits_covered(guide: Guide, nights: List<Length>, booking: Booking, count: Int) {
  require guide.window.arrival == booking.stay.arrival, 0 < count <= booking.legs.size
  require every allowance in guide.allowances { allowance.covers(booking) }
  require guide.are_nights(nights, booking.legs[..count])
  claim guide.admits(nights, booking.legs[count - 1], count)

  legs = booking.legs[..count]
  prove every allowance in guide.allowances {
    match allowance.measure {
      :legs => count == allowance.measure.total(legs)
      :nights_on(group) => nights_in(group, nights) <= allowance.measure.total(legs)
    }
  } by {
    if allowance.measure is :nights_on(group) { sums_compare(group, nights, legs, nights.size) }
  }
}

proof fn one_more_plan(group: Group, legs: [Leg], plan: Size) {
  claim booked_in(group, legs, plan + 1)
    == booked_in(group, legs, plan)
      + if group.get(plan) == true { nights_on(legs, plan) } else { 0 }
}

proof fn sums_compare(group: Group, nights: List<Length>, legs: [Leg], count: Int) {
  require 0 <= count <= nights.size
  decreases count
  claim if every plan, each in nights { each <= nights_on(legs, plan) } {
    sum_in(group, nights, count) <= booked_in(group, legs, count)
  }

  claim if every plan, each in nights { each >= nights_on(legs, plan) } {
    sum_in(group, nights, count) >= booked_in(group, legs, count)
  }

  if count > 0 { sums_compare(group, nights, legs, count - 1) }
}

// A group is over its least by no more than all of the plans are.
proof fn excess_is_shared(all: Group, group: Group, least: List<Length>, legs: [Leg], count: Int) {
  require 0 <= count <= least.size, all.size == least.size, every is_in in all { is_in }
  require every plan, each in least { each <= nights_on(legs, plan) }
  decreases count
  claim booked_in(group, legs, count) - sum_in(group, least, count)
    <= booked_in(all, legs, count) - sum_in(all, least, count)
  claim sum_in(group, least, count) <= sum_in(all, least, count)

  if count > 0 {
    excess_is_shared(all, group, least, legs, count - 1)
    one_more_plan(group, legs, count - 1)
  }
}

proof fn share_bounds_group(runs: Runs, share: Share, all: Group, group: Group, booking: Booking) {
  spec total = Measure.nights_on(group).total(booking.legs)

  require share.holds(runs, booking), all.size == runs.plans.size, every is_in in all { is_in }

  claim nights_in(all, share.least) <= booking.stay.nights() <= nights_in(all, share.limit)
  claim total <= nights_in(group, share.limit)
  claim total - nights_in(group, share.least) <= booking.stay.nights() - nights_in(all, share.least)

  legs = booking.legs
  leg_facts.legs_fill_the_stay(legs)
  prove booked_in(all, legs, all.size) == booking.stay.nights()
  prove booked_in(group, legs, all.size) == total
  sums_compare(all, share.least, legs, all.size)
  sums_compare(all, share.limit, legs, all.size)
  sums_compare(group, share.limit, legs, all.size)
  excess_is_shared(all, group, share.least, legs, all.size)
}
