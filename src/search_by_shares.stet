// Books stays one share at a time, where a single search would have too many routes to keep.
//
// shares.stet says what a share is, and splits one into smaller ones. For each, guides.stet either
// rules it out or makes a guide, which keeps a search of routes.stet within it.
import ./allowances { Budget, Group }
import ./counters { Counters }
import ./guides { Guide }
import ./hotels { Booking, Plan, PlanIndex, suits_plans }
import ./leg_facts
import ./preference { is_ahead }
import ./routes { Search }
import ./shares { Runs, Share }
import ./tallies { Length, keeps_all, no_limit, overruns, tally_of }

// Returns how many routes to one plan and day are worth keeping before it's likely to be quicker to
// go by shares. Each plan that's counted multiplies the shares by its different maximums, and the
// work on each by about four. Longer stays and more plans make even one share cost more. The
// numbers come from timing random hotels, and change no answer.
pub fn routes_worth_keeping(search: Search<Counters>) -> Size {
  proved require search.is_valid()

  var work = 1
  for counter in search.meter.list {
    maximums = Set.of(
      search.plans[counter.plan].restrictions.filter_map(
        each => if each.rule is :max_nights(maximum, _) { maximum } else { none }
      )
    )
    work = min(work * 4 * maximums.size.clamp(1, search.window.nights()), 25_000_000)
  }

  plans = search.plans.size.clamp(4, 16)
  nights = search.window.nights()
  work / 8192 + plans * plans * (1024 + nights * nights) / 512
}

// The booking's plans allow it, as far as the search counts them.
pub spec fn keeps_counted(search: Search<Counters>, booking: Booking) -> Bool {
  suits_plans(search.plans, booking) and search.meter.allows(search.plans, booking.legs)
}

// Does the search's job for the drafts' stays. As in search.stet, a draft is a booking that may
// overrun a plan.
pub fn rebook(search: Search<Counters>, drafts: [Booking]) -> List<Booking> {
  proved require search.is_valid() and every draft in drafts {
    draft.stay.arrival == search.window.arrival and suits_plans(search.plans, draft)
  }

  claim never panics
  claim terminates
  claim every booking in result {
    keeps_counted(search, booking) and any draft in drafts { draft.stay == booking.stay }
  }

  claim every rival: Booking {
    if keeps_all(search.plans, rival) and any draft in drafts { draft.stay == rival.stay } {
      any booking in result { booking.stay == rival.stay } and every booking in result {
        if booking.stay == rival.stay { search.prefers(booking.legs, rival.legs) }
      }
    }
  }

  longest = drafts.max_by(draft => draft.stay.departure) else return []
  runs = Runs(search.plans, longest.stay)
  var goals = List.filled_by(longest.stay.nights() + 1, nights => goal_for(search, drafts, nights))
  try_every_share(edit goals, search, runs)
  bookings = goals.filter_map(goal => if goal is :booked(booking) { booking } else { none })

  prove every rival: Booking {
    if keeps_all(search.plans, rival) and any draft in drafts { draft.stay == rival.stay } {
      is_met(goals, search, rival)
    }
  } by {
    shares.runs_allow(runs, rival)
  }

  prove every booking in bookings {
    any nights, goal in goals {
      goal is :booked(found) and found == booking and booking.stay.nights() == nights
    }
  }

  bookings
}

// There's one for each length of stay. An open one has its draft's number of legs.
type Goal = unwanted | open(Size) | booked(Booking)

fn goal_for(search: Search<Counters>, drafts: [Booking], nights: Int) -> Goal {
  proved require search.is_valid() and every draft in drafts { suits_plans(search.plans, draft) }
  claim if result is :booked(booking) {
    drafts.has(booking) and booking.stay.nights() == nights and keeps_counted(search, booking)
  }

  claim (result is not :unwanted) == any draft in drafts { draft.stay.nights() == nights }

  draft = drafts.first_where(each => each.stay.nights() == nights) else return :unwanted
  is_over = search.meter.list.any(counter => overruns(search.plans, draft.legs, counter.plan))
  if is_over { :open(draft.legs.size) } else { :booked(draft) }
}

spec fn are_goals(goals: [Goal], search: Search<Counters>, runs: Runs) -> Bool {
  runs.plans == search.plans
    and goals.size == runs.window.nights() + 1
    and every nights, goal in goals {
      if goal is :booked(booking) {
        booking.stay.arrival == runs.window.arrival
          and booking.stay.nights() == nights
          and keeps_counted(search, booking)
      }
    }
}

// The rival's stay isn't wanted, or has a booking that's as good.
spec fn is_met(goals: [Goal], search: Search<Counters>, rival: Booking) -> Bool {
  if rival.stay.nights() >= goals.size { return true }
  match goals[rival.stay.nights()] {
    :unwanted => true
    :open(_) => false
    :booked(booking) => search.prefers(booking.legs, rival.legs)
  }
}

// The same stays are wanted, and none has a worse booking.
spec fn improves_on(goals: [Goal], before: [Goal], search: Search<Counters>) -> Bool {
  goals.size == before.size
    and every nights, goal in goals { (goal is :unwanted) == (before[nights] is :unwanted) }
    and every rival: Booking {
      if is_met(before, search, rival) { is_met(goals, search, rival) }
    }
}

// A share, in which the plans of this many of the search's counters are counted.
data Branch { share: Share, depth: Size }

spec fn Branch.suits(self, search: Search<Counters>) -> Bool {
  @share.has_size(search.plans.size)
    and @depth <= search.meter.list.size
    and every at in 0..@depth {
      search.meter.list[at].plan < search.plans.size
        and @share.is_counted[search.meter.list[at].plan]
    }
}

// Splits the shares by one plan after another, and drops each as soon as it has nothing to add.
// Those with the highest limits come first.
fn try_every_share(edit goals: List<Goal>, search: Search<Counters>, runs: Runs) {
  proved require search.is_valid() and are_goals(goals, search, runs)
  claim never panics
  claim terminates
  claim are_goals(goals, search, runs) and improves_on(goals, old goals, search)
  claim every rival: Booking {
    if runs.allow(rival) { is_met(goals, search, rival) }
  }

  limits = List.filled_by(runs.plans.size, plan => runs.different_limits(plan))
  groups = guides.groups_of(runs.plans.size, search.meter.list.map(counter => counter.plan))
  var untried: List<Branch> = [Branch { share: Share.whole(runs, limits), depth: 0 }]
  while not untried.is_empty() {
    decreases untried.sum(branch => branch_count(search, limits, branch.depth))
    invariant are_goals(goals, search, runs) and improves_on(goals, old goals, search)
    invariant every branch in untried { branch.suits(search) }
    invariant every rival: Booking {
      if runs.allow(rival) {
        is_met(goals, search, rival) or any branch in untried { branch.share.holds(runs, rival) }
      }
    }

    Branch { share, depth } = untried.remove(untried.size - 1)
    if Guide(runs, share, groups, most_legs(goals, search)) is none { continue }
    if search.meter.list.get(depth) is some(counter) {
      parts = share.split(runs, counter.plan, limits[counter.plan])
        .map(part => Branch { share: part, depth: depth + 1 })
      proof counts_alike(search, limits, parts, depth + 1)
      untried += parts
    } else {
      try_share(edit goals, search, runs, share, groups)
    }
  }
}

// A branch at this depth, and all that it can be split into.
spec fn branch_count(search: Search<Counters>, limits: [List<Length>], depth: Int) -> Int {
  decreases search.meter.list.size - depth
  claim result >= 1

  counter = search.meter.list.get(depth) else return 1
  each = limits.get(counter.plan) else return 1
  1 + each.size * branch_count(search, limits, depth + 1)
}

proof fn counts_alike(
  search: Search<Counters>,
  limits: [List<Length>],
  parts: [Branch],
  depth: Int,
) {
  require every part in parts { part.depth == depth }
  claim parts.sum(branch => branch_count(search, limits, branch.depth))
    == parts.size * branch_count(search, limits, depth)
}

// Returns the most legs that are of any use for each length, up to `extra` more than its draft has.
fn most_legs(goals: [Goal], search: Search<Counters>, extra: Length = no_limit) -> List<Budget> {
  proved require goals.size <= no_limit + 1
  claim result.size == goals.size
  claim every rival: Booking {
    if extra == no_limit and suits_plans(search.plans, rival) and not is_met(goals, search, rival) {
      rival.legs.size <= result[rival.stay.nights()]
    }
  } by {
    leg_facts.legs_fill_the_stay(rival.legs)
  }

  List.filled_by(goals.size, nights => Budget(match goals[nights] {
    :open(legs) => min(legs + extra, nights)
    :booked(booking) if search.pick is :best => min(booking.legs.size, nights)
    :booked(_) | :unwanted => -1
  }))
}

// How many more legs than its draft a booking may have, in each pass before the one with no bound.
// Leaving a plan and returning to it takes two. They're rough steps that only affect speed, since
// that last pass finds whatever these miss.
const extra_legs: List<Length> = [0, 2, 6]

// Where there are many ways to book a stay, some have few legs, and far fewer routes lead to those.
fn try_share(
  edit goals: List<Goal>,
  search: Search<Counters>,
  runs: Runs,
  share: Share,
  groups: [Group],
) {
  proved require are_goals(goals, search, runs)
    and Branch { share, depth: search.meter.list.size }.suits(search)
  claim are_goals(goals, search, runs) and improves_on(goals, old goals, search)
  claim every rival: Booking {
    if share.holds(runs, rival) { is_met(goals, search, rival) }
  }

  for extra in extra_legs {
    few = most_legs(goals, search, extra)
    if few == most_legs(goals, search) { break }
    try_legs(edit goals, search, runs, share, groups, few)
  }

  try_legs(edit goals, search, runs, share, groups, most_legs(goals, search))
}

fn try_legs(
  edit goals: List<Goal>,
  search: Search<Counters>,
  runs: Runs,
  share: Share,
  groups: [Group],
  legs: [Budget],
) {
  proved require are_goals(goals, search, runs)
    and Branch { share, depth: search.meter.list.size }.suits(search)
  proved require legs.size == goals.size
  claim are_goals(goals, search, runs) and improves_on(goals, old goals, search)
  claim every rival: Booking {
    if guides.is_wanted(runs, share, legs, rival) { is_met(goals, search, rival) }
  }

  guide = Guide(runs, share, groups, legs) else return
  guided = Search { plans: runs.plans, window: runs.window, pick: search.pick, meter: guide }
  found = guided.bookings()
  prove every booking in found { keeps_counted(search, booking) } by {
    prove every counter in search.meter.list {
      tally_of(search.plans, booking.legs, counter.plan) is not none
    } by {
      leg_facts.nights_fit_the_stay(booking.legs, counter.plan)
      guides.followers_keep_maximums(guided.meter, search.plans, booking.legs, counter.plan)
    }
  }

  for at, booking in found {
    invariant every rival: Booking {
      if any done in found[..at] {
        done.stay == rival.stay and search.prefers(done.legs, rival.legs)
      } {
        is_met(goals, search, rival)
      }
    }

    offer(edit goals, search, runs, booking)
  }
}

// Only its claims need the search and the runs.
fn offer(edit goals: List<Goal>, search: Search<Counters>, runs: Runs, booking: Booking) {
  proved require are_goals(goals, search, runs) and keeps_counted(search, booking)
  proved require booking.stay.arrival == runs.window.arrival and booking.stay.nights() < goals.size
  claim are_goals(goals, search, runs) and improves_on(goals, old goals, search)
  claim every rival: Booking {
    if rival.stay == booking.stay and search.prefers(booking.legs, rival.legs) {
      is_met(goals, search, rival)
    }
  }

  edit goal = goals[booking.stay.nights()]
  if goal is :open(_) or (goal is :booked(kept) and not is_ahead(kept.legs, booking.legs)) {
    goal = :booked(booking)
  }
}
