// Finds the rate plans on which a stay can be booked.
//
// The hard part is a plan's maximum, which counts nights from all over the stay. So the search
// works on *drafts*: bookings that pass every restriction run by run, but may overrun a plan in
// total. `bookings_within` takes these steps, cheapest first, until no draft overruns.
//
// 1. Search with no plan counted (routes.stet). That keeps very few routes, and is usually enough.
// 2. If any booking will do, look for easy ones (easy_bookings.stet). That's quick but may miss
//    some. Each that it finds stands in for its stay's draft, which can save counting a plan.
// 3. Count the plans that are still overrun (counters.stet), and search again. Each plan that's
//    counted multiplies the routes, so the others are left until a draft overruns them too.
// 4. If that search has too many routes, go one share at a time instead (search_by_shares.stet).
//    That costs more to set up, but rules out most routes unseen.
//
// A search that counts less has more to choose from, so once its choices are allowed, they're the
// best.
import ./calendar { Day, Stay, last_day }
import ./counters { Counters }
import ./easy_bookings
import ./hotels {
  Booking, Hotel, Leg, Plan, PlanIndex, complies, is_allowed, is_as_good, is_bookable, is_preferred,
  keeps_maximums, nights_on, suits_plans,
}
import ./leg_facts
import ./restrictions { agree_within, near, obeys_all, passes }
import ./routes { Pick, Search }
import ./search_by_shares { keeps_counted, routes_worth_keeping }
import ./tallies { keeps_all, overruns, tally_of }

// Returns the best of the allowed bookings for the stay, as `is_preferred` defines that.
pub fn book(hotel: Hotel, stay: Stay) -> Booking? {
  claim if result is some(booking) { booking.stay == stay and is_allowed(hotel, booking) }
  claim every rival: Booking {
    if rival.stay == stay and is_allowed(hotel, rival) {
      result is some(booking) and booking.legs.size <= rival.legs.size
    }
  }

  claim if result is some(booking) { is_preferred(hotel, booking) }

  // Most stays have no waiver, and so need no copy of the hotel.
  if hotel.waivers.any(waiver => waiver.stay == stay) {
    best_compliant(hotel.for_stay(stay), stay)
  } else {
    best_compliant(hotel, stay)
  }
}

fn best_compliant(hotel: Hotel, stay: Stay) -> Booking? {
  claim if result is some(booking) { booking.stay == stay and complies(hotel, booking) }
  claim every rival: Booking {
    if rival.stay == stay and complies(hotel, rival) {
      result is some(booking) and is_as_good(booking.legs, rival.legs)
    }
  }

  if stay.nights() > hotel.max_nights or not passes(stay, hotel.restrictions) { return none }

  // Most stays need no join, and so no search.
  if hotel.plans.find_where(plan => passes(stay, plan.restrictions)) is some(plan) {
    return Booking { stay, legs: [Leg { plan, stay }] }
  }

  bookings_within(hotel, stay, stay.departure, :best).first()
}

// Returns all the stays that can be booked with this arrival, and a departure from `soonest` to
// `latest`. It's quicker than booking each.
pub fn stays_from(hotel: Hotel, arrival: Day, soonest: Int, latest: Int) -> List<Stay> {
  claim every stay in result { stay.arrival == arrival and is_bookable(hotel, stay) }
  claim every stay: Stay {
    if stay.arrival == arrival
        and soonest <= stay.departure <= latest
        and is_bookable(hotel, stay) {
      result.has(stay)
    }
  }

  // A stay with a waiver has restrictions of its own, so it can't share the others' search.
  var stays = compliant_stays(hotel, arrival, soonest, latest)
  prove every booking: Booking {
    if complies(hotel, booking) {
      is_allowed(hotel, booking)
    } else if is_allowed(hotel, booking) {
      any waiver in hotel.waivers { waiver.stay == booking.stay }
    }
  } by {
    hotels.waivers_only_add(hotel, booking)
  }

  for at, waiver in hotel.waivers {
    invariant every each: Stay {
      if each.arrival == arrival
          and soonest <= each.departure <= latest
          and is_bookable(hotel, each) {
        stays.has(each) or any later in hotel.waivers[at..] { later.stay == each }
      }
    }

    stay = waiver.stay
    if stay.arrival != arrival or not (soonest <= stay.departure <= latest) { continue }
    if stays.has(stay) { continue }
    found = compliant_stays(hotel.for_stay(stay), arrival, stay.departure, stay.departure)
    if found.has(stay) { stays.push(stay) }
  }

  stays
}

spec fn can_comply(hotel: Hotel, stay: Stay) -> Bool {
  any booking: Booking { booking.stay == stay and complies(hotel, booking) }
}

// Returns those that can be booked with no waiver.
fn compliant_stays(hotel: Hotel, arrival: Day, soonest: Int, latest: Int) -> List<Stay> {
  claim every stay in result { stay.arrival == arrival and can_comply(hotel, stay) }
  claim every stay: Stay {
    if stay.arrival == arrival and soonest <= stay.departure <= latest and can_comply(hotel, stay) {
      result.has(stay)
    }
  }

  departure = latest_permitted(hotel, arrival, soonest, latest) else return []
  bookings_within(hotel, Stay { arrival, departure }, soonest, :first_found)
    .map(booking => booking.stay)
}

// Returns the last departure in the range that the hotel permits, whatever its plans say.
fn latest_permitted(hotel: Hotel, arrival: Day, soonest: Int, latest: Int) -> Day? {
  claim if result is some(departure) { arrival < departure <= arrival + hotel.max_nights }
  claim every stay: Stay {
    if stay.arrival == arrival and soonest <= stay.departure <= latest and can_comply(hotel, stay) {
      result is some(departure) and stay.departure <= departure
    }
  }

  last = min(latest, arrival + min(hotel.max_nights, last_day - arrival))
  for departure in reverse max(soonest, arrival + 1)..last + 1 {
    if passes(Stay { arrival, departure }, hotel.restrictions) { return departure }
  }

  none
}

// Returns a booking for each stay that complies, of those that arrive on the window's first
// day, and leave within it but not before `soonest`. This file's header gives its steps.
fn bookings_within(hotel: Hotel, window: Stay, soonest: Int, pick: Pick) -> List<Booking> {
  proved require window.nights() <= hotel.max_nights
  claim every booking in result {
    is_sought(booking.stay, window, soonest) and complies(hotel, booking)
  }

  claim every rival: Booking {
    if is_sought(rival.stay, window, soonest) and complies(hotel, rival) {
      any booking in result { booking.stay == rival.stay } and every booking in result {
        if pick is :best and booking.stay == rival.stay { is_as_good(booking.legs, rival.legs) }
      }
    }
  }

  var search = Search { plans: plans_near(window, hotel.plans), window, pick, meter: Counters {} }
  var uncounted = List.filled_by(hotel.plans.size, plan => PlanIndex(plan))
  var drafts = drafts_among(search.bookings(), hotel, search, soonest)
  stand_ins = stand_ins_for(drafts, search, uncounted)
  loop {
    decreases uncounted.size
    invariant every plan in 0..hotel.plans.size { uncounted.has(plan) or search.meter.counts(plan) }

    // No stay that complies has been lost, or left with a worse booking than it could have.
    invariant are_drafts(drafts, hotel, search, soonest) and all_keep_counted(drafts, search)

    swap_in(edit drafts, stand_ins, hotel, search, soonest)
    overrun = overrun_plans(search.plans, drafts, uncounted)
    if overrun.is_empty() {
      prove every draft in drafts { complies(hotel, draft) } by {
        found_complies(hotel, search, draft)
      }

      return drafts
    }

    start_counting(edit search.meter, edit uncounted, search.plans, overrun)
    drafts = if search.try_bookings(routes_worth_keeping(search)) is some(found) {
      drafts_among(found, hotel, search, soonest)
    } else {
      redraft_by_shares(drafts, hotel, search, soonest)
    }
  }
}

spec fn is_for(search: Search<Counters>, hotel: Hotel) -> Bool {
  search.is_valid() and are_alike_within(search.window, search.plans, hotel.plans)
}

// They're drafts of sought stays, and stand for every such booking that complies.
spec fn are_drafts(
  drafts: [Booking],
  hotel: Hotel,
  search: Search<Counters>,
  soonest: Int,
) -> Bool {
  every draft in drafts {
    is_sought(draft.stay, search.window, soonest)
      and obeys_all(draft.stay, hotel.restrictions)
      and suits_plans(search.plans, draft)
  }
    and every rival: Booking {
      if is_sought(rival.stay, search.window, soonest) and complies(hotel, rival) {
        any draft in drafts { draft.stay == rival.stay } and every draft in drafts {
          if draft.stay == rival.stay { search.prefers(draft.legs, rival.legs) }
        }
      }
    }
}

spec fn all_keep_counted(drafts: [Booking], search: Search<Counters>) -> Bool {
  every draft in drafts { keeps_counted(search, draft) }
}

// Takes what the search found, and keeps the stays that are sought and that the hotel permits.
fn drafts_among(
  take found: List<Booking>,
  hotel: Hotel,
  search: Search<Counters>,
  soonest: Int,
) -> List<Booking> {
  proved require is_for(search, hotel) and every booking in found { search.is_found(booking) }
  proved require search.has_bookings_before(found, search.window.departure + 1)
  claim are_drafts(result, hotel, search, soonest) and all_keep_counted(result, search)

  prove every rival: Booking {
    if is_sought(rival.stay, search.window, soonest) and complies(hotel, rival) {
      search.is_found(rival)
    }
  } by {
    compliant_is_found(hotel, search, rival)
  }

  var drafts = take found
  drafts.retain(each => each.stay.departure >= soonest and passes(each.stay, hotel.restrictions))
  drafts
}

// Returns easy bookings, unless only the best will do or no draft needs one.
fn stand_ins_for(
  drafts: [Booking],
  search: Search<Counters>,
  uncounted: [PlanIndex],
) -> List<Booking> {
  proved require every plan in uncounted { plan < search.plans.size }
  claim every stand_in in result {
    search.pick is :first_found and keeps_all(search.plans, stand_in)
  }

  if search.pick is :best or overrun_plans(search.plans, drafts, uncounted).is_empty() { return [] }
  easy_bookings.find(search.plans, search.window)
}

// Only its claims need more than the two lists.
fn swap_in(
  edit drafts: List<Booking>,
  stand_ins: [Booking],
  hotel: Hotel,
  search: Search<Counters>,
  soonest: Int,
) {
  proved require search.is_valid()
  proved require are_drafts(drafts, hotel, search, soonest) and all_keep_counted(drafts, search)
  proved require every stand_in in stand_ins {
    search.pick is :first_found and keeps_all(search.plans, stand_in)
  }

  claim are_drafts(drafts, hotel, search, soonest) and all_keep_counted(drafts, search)

  for edit draft in drafts {
    if stand_ins.first_where(each => each.stay == draft.stay) is some(stand_in) { draft = stand_in }
  }
}

// Moves the overrun plans from `uncounted` to the counters.
fn start_counting(
  edit counters: Counters,
  edit uncounted: List<PlanIndex>,
  plans: [Plan],
  overrun: [PlanIndex],
) {
  proved require counters.suits(plans) and every plan in uncounted { plan < plans.size }
  proved require overrun.size > 0 and every plan in overrun { uncounted.has(plan) }
  claim counters.suits(plans) and uncounted.size < (old uncounted).size
  claim every plan in uncounted { plan < plans.size }
  claim every plan: PlanIndex {
    if (old counters).counts(plan) or (old uncounted).has(plan) {
      counters.counts(plan) or uncounted.has(plan)
    }
  }

  // The last plan has whatever nights the others don't, so counting it too only cuts routes out.
  added = if overrun.size + 1 == uncounted.size { copy uncounted } else { copy overrun }
  counters.add(plans, added)
  prove uncounted.has(added[0]) and added.has(added[0])
  uncounted.retain(plan => not added.has(plan))
}

// Takes the drafts from when fewer plans were counted. Only its claims need the hotel and
// `soonest`.
fn redraft_by_shares(
  drafts: [Booking],
  hotel: Hotel,
  search: Search<Counters>,
  soonest: Int,
) -> List<Booking> {
  proved require is_for(search, hotel) and are_drafts(drafts, hotel, search, soonest)
  claim are_drafts(result, hotel, search, soonest) and all_keep_counted(result, search)

  prove every rival: Booking {
    if is_sought(rival.stay, search.window, soonest) and complies(hotel, rival) {
      keeps_all(search.plans, rival)
    }
  } by {
    compliant_is_found(hotel, search, rival)
  }

  search_by_shares.rebook(search, drafts)
}

// Returns those of the plans among `uncounted` on which one of the bookings has too many nights.
fn overrun_plans(plans: [Plan], bookings: [Booking], uncounted: [PlanIndex]) -> List<PlanIndex> {
  proved require every plan in uncounted { plan < plans.size }
  claim every plan in result { uncounted.has(plan) }
  claim if result.is_empty() {
    every booking in bookings {
      every plan in uncounted { tally_of(plans, booking.legs, plan) is not none }
    }
  }

  uncounted.filter(plan => bookings.any(booking => overruns(plans, booking.legs, plan)))
}

spec fn is_sought(stay: Stay, window: Stay, soonest: Int) -> Bool {
  stay.arrival == window.arrival and soonest <= stay.departure <= window.departure
}

// A plan may have a restriction for each day of the year, and they're tested many times over.
fn plans_near(window: Stay, plans: [Plan]) -> List<Plan> {
  claim are_alike_within(window, result, plans)

  plans.map(plan => Plan {
    name: plan.name,
    restrictions: near(window, plan.restrictions),
    continues_on: plan.continues_on,
  })
}

spec fn are_alike_within(window: Stay, these: [Plan], those: [Plan]) -> Bool {
  these.size == those.size and every at, plan in these {
    plan.continues_on == those[at].continues_on
      and agree_within(window, plan.restrictions, those[at].restrictions)
  }
}

proof fn judge_alike(window: Stay, these: [Plan], those: [Plan], booking: Booking) {
  require are_alike_within(window, these, those), suits_plans(these, booking)
  require window.arrival <= booking.stay.arrival, booking.stay.departure <= window.departure
  claim suits_plans(those, booking)
  claim every leg in booking.legs {
    keeps_maximums(these, booking.legs, leg) == keeps_maximums(those, booking.legs, leg)
  }

  legs = booking.legs
  prove every at, leg in legs {
    window.arrival <= leg.stay.arrival
      and leg.stay.departure <= window.departure
      and 0 <= nights_on(legs, leg.plan) <= window.nights()
  } by {
    if at > 0 { leg_facts.legs_are_in_order(legs, 0, at) }
    leg_facts.nights_fit_the_stay(legs, leg.plan)
  }
}

proof fn found_complies(hotel: Hotel, search: Search<Counters>, booking: Booking) {
  require are_alike_within(search.window, search.plans, hotel.plans),
    is_sought(booking.stay, search.window, booking.stay.departure)
  require search.window.nights() <= hotel.max_nights, obeys_all(booking.stay, hotel.restrictions)
  require keeps_all(search.plans, booking)
  claim complies(hotel, booking)

  judge_alike(search.window, search.plans, hotel.plans, booking)
  prove every leg in booking.legs { keeps_maximums(search.plans, booking.legs, leg) } by {
    tallies.tally_decides(search.plans, booking.legs, leg.plan)
  }
}

proof fn compliant_is_found(hotel: Hotel, search: Search<Counters>, booking: Booking) {
  require is_for(search, hotel)
  require complies(hotel, booking), is_sought(booking.stay, search.window, booking.stay.departure)
  claim search.is_found(booking) and keeps_all(search.plans, booking)

  judge_alike(search.window, hotel.plans, search.plans, booking)
  prove every plan in 0..search.plans.size {
    tally_of(search.plans, booking.legs, plan) is not none
  } by {
    tallies.tally_decides(search.plans, booking.legs, plan)
  }
}
