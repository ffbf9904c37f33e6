// Finds the rate plans on which a stay can be booked.
import ./calendar { Day, Stay, last_day }
import ./counters { Counters }
import ./easy_bookings
import ./hotels {
  Booking, Hotel, Leg, Plan, PlanIndex, complies, is_allowed, is_as_good, is_bookable, is_preferred,
  keeps_maximums, nights_on, suits_plans,
}
import ./leg_facts
import ./restrictions { agree_within, near, obeys_all, passes }
import ./routes { Pick, Search }
import ./search_by_shares { keeps_counted }
import ./tallies { keeps_all, overruns, tally_of }

// Returns the best of the allowed bookings for the stay, as `is_preferred` defines that.
pub fn book(hotel: Hotel, stay: Stay) -> Booking? {
  claim if result is some(booking) { booking.stay == stay and is_allowed(hotel, booking) }
  claim every rival: Booking {
    if rival.stay == stay and is_allowed(hotel, rival) {
      result is some(booking) and booking.legs.size <= rival.legs.size
    }
  }

  claim if result is some(booking) { is_preferred(hotel, booking) }

  // Most stays have no waiver, and so need no copy of the hotel.
  if hotel.waivers.any(waiver => waiver.stay == stay) {
    best_compliant(hotel.for_stay(stay), stay)
  } else {
    best_compliant(hotel, stay)
  }
}

fn best_compliant(hotel: Hotel, stay: Stay) -> Booking? {
  claim if result is some(booking) { booking.stay == stay and complies(hotel, booking) }
  claim every rival: Booking {
    if rival.stay == stay and complies(hotel, rival) {
      result is some(booking) and is_as_good(booking.legs, rival.legs)
    }
  }

  if stay.nights() > hotel.max_nights or not passes(stay, hotel.restrictions) { return none }

  // Most stays need no join, and so no search.
  if hotel.plans.find_where(plan => passes(stay, plan.restrictions)) is some(plan) {
    return Booking { stay, legs: [Leg { plan, stay }] }
  }

  bookings_within(hotel, stay, stay.departure, :best).first()
}

// Returns all the stays that can be booked with this arrival, and a departure from `soonest` to
// `latest`. It's quicker than booking each.
pub fn stays_from(hotel: Hotel, arrival: Day, soonest: Int, latest: Int) -> List<Stay> {
  claim every stay in result { stay.arrival == arrival and is_bookable(hotel, stay) }
  claim every stay: Stay {
    if stay.arrival == arrival
        and soonest <= stay.departure <= latest
        and is_bookable(hotel, stay) {
      result.has(stay)
    }
  }

  // A stay with a waiver has restrictions of its own, so it can't share the others' search.
  var stays = compliant_stays(hotel, arrival, soonest, latest)
  prove every booking: Booking {
    if complies(hotel, booking) {
      is_allowed(hotel, booking)
    } else if is_allowed(hotel, booking) {
      any waiver in hotel.waivers { waiver.stay == booking.stay }
    }
  } by {
    hotels.waivers_only_add(hotel, booking)
  }

  for at, waiver in hotel.waivers {
    invariant every each: Stay {
      if each.arrival == arrival
          and soonest <= each.departure <= latest
          and is_bookable(hotel, each) {
        stays.has(each) or any later in hotel.waivers[at..] { later.stay == each }
      }
    }

    stay = waiver.stay
    if stay.arrival != arrival or not (soonest <= stay.departure <= latest) { continue }
    if stays.has(stay) { continue }
    found = compliant_stays(hotel.for_stay(stay), arrival, stay.departure, stay.departure)
    if found.has(stay) { stays.push(stay) }
  }

  stays
}

spec fn can_comply(hotel: Hotel, stay: Stay) -> Bool {
  any booking: Booking { booking.stay == stay and complies(hotel, booking) }
}

// Returns those that can be booked with no waiver.
fn compliant_stays(hotel: Hotel, arrival: Day, soonest: Int, latest: Int) -> List<Stay> {
  claim every stay in result { stay.arrival == arrival and can_comply(hotel, stay) }
  claim every stay: Stay {
    if stay.arrival == arrival and soonest <= stay.departure <= latest and can_comply(hotel, stay) {
      result.has(stay)
    }
  }

  departure = latest_permitted(hotel, arrival, soonest, latest) else return []
  bookings_within(hotel, Stay { arrival, departure }, soonest, :first_found)
    .map(booking => booking.stay)
}

// Returns the last departure in the range that the hotel permits, whatever its plans say.
fn latest_permitted(hotel: Hotel, arrival: Day, soonest: Int, latest: Int) -> Day? {
  claim if result is some(departure) { arrival < departure <= arrival + hotel.max_nights }
  claim every stay: Stay {
    if stay.arrival == arrival and soonest <= stay.departure <= latest and can_comply(hotel, stay) {
      result is some(departure) and stay.departure <= departure
    }
  }

  last = min(latest, arrival + min(hotel.max_nights, last_day - arrival))
  for departure in reverse max(soonest, arrival + 1)..last + 1 {
    if passes(Stay { arrival, departure }, hotel.restrictions) { return departure }
  }

  none
}

// Returns a booking for each stay that complies, of those that arrive on the window's first
// day, and leave within it but not before `soonest`.
fn bookings_within(hotel: Hotel, window: Stay, soonest: Int, pick: Pick) -> List<Booking> {
  proved require window.nights() <= hotel.max_nights
  claim every booking in result {
    is_sought(booking.stay, window, soonest) and complies(hotel, booking)
  }

  claim every rival: Booking {
    if is_sought(rival.stay, window, soonest) and complies(hotel, rival) {
      any booking in result { booking.stay == rival.stay } and every booking in result {
        if pick is :best and booking.stay == rival.stay { is_as_good(booking.legs, rival.legs) }
      }
    }
  }

  // Each plan that's counted multiplies the routes, and few need to be. So a plan is only counted
  // once a booking has gone over its maximum. A search that counts less has more to choose from, so
  // if its choices are allowed, they're the best.
  var search = Search { plans: plans_near(window, hotel.plans), window, pick, meter: Counters {} }
  var uncounted = List.filled_by(hotel.plans.size, plan => PlanIndex(plan))
  var bookings = search.bookings()
  keep_sought(edit bookings, hotel, search, soonest)

  // If any booking will do, an easy one can stand in for one that overruns, and save counting a
  // plan.
  var spares = List<Booking>()
  if pick is :first_found and not overrun_plans(search.plans, bookings, uncounted).is_empty() {
    spares = easy_bookings.find(search.plans, window)
  }

  loop {
    decreases uncounted.size
    invariant every plan in 0..hotel.plans.size { uncounted.has(plan) or search.meter.counts(plan) }

    // No stay that complies has been lost, or left with a worse booking than it could have.
    invariant are_drafts(bookings, hotel, search, soonest)

    swap_in(edit bookings, spares, hotel, search, soonest)
    overrun = overrun_plans(search.plans, bookings, uncounted)
    if overrun.is_empty() {
      prove every booking in bookings { complies(hotel, booking) } by {
        found_complies(hotel, search, booking)
      }

      return bookings
    }

    // The last plan has whatever nights the others don't, so counting it too only cuts routes out.
    added = if overrun.size + 1 == uncounted.size { uncounted } else { overrun }
    search.meter.add(search.plans, added)
    prove uncounted.has(added[0]) and added.has(added[0])
    uncounted.retain(plan => not added.has(plan))
    bookings = search_again(hotel, search, soonest, bookings)
  }
}

spec fn is_for(search: Search<Counters>, hotel: Hotel) -> Bool {
  search.is_valid() and are_alike_within(search.window, search.plans, hotel.plans)
}

// The bookings comply, except perhaps with the maximums of plans that aren't counted.
spec fn are_drafts(
  bookings: [Booking],
  hotel: Hotel,
  search: Search<Counters>,
  soonest: Int,
) -> Bool {
  every booking in bookings { keeps_counted(search, booking) }
    and are_unbeaten(bookings, hotel, search.window, soonest, search.pick)
}

// They're for sought stays that the hotel permits, and stand for every such booking that complies.
spec fn are_unbeaten(
  bookings: [Booking],
  hotel: Hotel,
  window: Stay,
  soonest: Int,
  pick: Pick,
) -> Bool {
  every booking in bookings {
    is_sought(booking.stay, window, soonest) and obeys_all(booking.stay, hotel.restrictions)
  }
    and every rival: Booking {
      if is_sought(rival.stay, window, soonest) and complies(hotel, rival) {
        any booking in bookings { booking.stay == rival.stay } and every booking in bookings {
          if pick is :best and booking.stay == rival.stay { is_as_good(booking.legs, rival.legs) }
        }
      }
    }
}

fn keep_sought(edit bookings: List<Booking>, hotel: Hotel, search: Search<Counters>, soonest: Int) {
  proved require is_for(search, hotel) and every booking in bookings { search.is_found(booking) }
  proved require search.has_bookings_before(bookings, search.window.departure + 1)
  claim are_drafts(bookings, hotel, search, soonest)

  prove every rival: Booking {
    if is_sought(rival.stay, search.window, soonest) and complies(hotel, rival) {
      search.is_found(rival)
    }
  } by {
    compliant_is_found(hotel, search, rival)
  }

  bookings.retain(each => each.stay.departure >= soonest and passes(each.stay, hotel.restrictions))
}

// Only its claims need more than the two lists.
fn swap_in(
  edit bookings: List<Booking>,
  spares: [Booking],
  hotel: Hotel,
  search: Search<Counters>,
  soonest: Int,
) {
  proved require search.is_valid() and are_drafts(bookings, hotel, search, soonest)
  proved require every spare in spares {
    search.pick is :first_found and keeps_all(search.plans, spare)
  }

  claim are_drafts(bookings, hotel, search, soonest)

  for edit booking in bookings {
    if spares.first_where(each => each.stay == booking.stay) is some(spare) { booking = spare }
  }
}

// Takes the bookings that the search found when it counted fewer plans.
fn search_again(
  hotel: Hotel,
  search: Search<Counters>,
  soonest: Int,
  drafts: [Booking],
) -> List<Booking> {
  proved require is_for(search, hotel)
    and are_unbeaten(drafts, hotel, search.window, soonest, search.pick)
  proved require every draft in drafts { suits_plans(search.plans, draft) }
  claim are_drafts(result, hotel, search, soonest)

  prove every rival: Booking {
    if is_sought(rival.stay, search.window, soonest) and complies(hotel, rival) {
      keeps_all(search.plans, rival)
    }
  } by {
    compliant_is_found(hotel, search, rival)
  }

  var bookings = search.try_bookings(search_by_shares.routes_worth_keeping(search))
    else return search_by_shares.rebook(search, drafts)
  keep_sought(edit bookings, hotel, search, soonest)
  bookings
}

// Returns those of the plans among `uncounted` on which one of the bookings has too many nights.
fn overrun_plans(plans: [Plan], bookings: [Booking], uncounted: [PlanIndex]) -> List<PlanIndex> {
  proved require every plan in uncounted { plan < plans.size }
  claim every plan in result { uncounted.has(plan) }
  claim if result.is_empty() {
    every booking in bookings {
      every plan in uncounted { tally_of(plans, booking.legs, plan) is not none }
    }
  }

  uncounted.filter(plan => bookings.any(booking => overruns(plans, booking.legs, plan)))
}

spec fn is_sought(stay: Stay, window: Stay, soonest: Int) -> Bool {
  stay.arrival == window.arrival and soonest <= stay.departure <= window.departure
}

// A plan may have a restriction for each day of the year, and they're tested many times over.
fn plans_near(window: Stay, plans: [Plan]) -> List<Plan> {
  claim are_alike_within(window, result, plans)

  plans.map(plan => Plan {
    name: plan.name,
    restrictions: near(window, plan.restrictions),
    continues_on: plan.continues_on,
  })
}

spec fn are_alike_within(window: Stay, these: [Plan], those: [Plan]) -> Bool {
  these.size == those.size and every at, plan in these {
    plan.continues_on == those[at].continues_on
      and agree_within(window, plan.restrictions, those[at].restrictions)
  }
}

proof fn judge_alike(window: Stay, these: [Plan], those: [Plan], booking: Booking) {
  require are_alike_within(window, these, those), suits_plans(these, booking)
  require window.arrival <= booking.stay.arrival, booking.stay.departure <= window.departure
  claim suits_plans(those, booking)
  claim every leg in booking.legs {
    keeps_maximums(these, booking.legs, leg) == keeps_maximums(those, booking.legs, leg)
  }

  legs = booking.legs
  prove every at, leg in legs {
    window.arrival <= leg.stay.arrival
      and leg.stay.departure <= window.departure
      and 0 <= nights_on(legs, leg.plan) <= window.nights()
  } by {
    if at > 0 { leg_facts.legs_are_in_order(legs, 0, at) }
    leg_facts.nights_fit_the_stay(legs, leg.plan)
  }
}

proof fn found_complies(hotel: Hotel, search: Search<Counters>, booking: Booking) {
  require are_alike_within(search.window, search.plans, hotel.plans),
    is_sought(booking.stay, search.window, booking.stay.departure)
  require search.window.nights() <= hotel.max_nights, obeys_all(booking.stay, hotel.restrictions)
  require keeps_all(search.plans, booking)
  claim complies(hotel, booking)

  judge_alike(search.window, search.plans, hotel.plans, booking)
  prove every leg in booking.legs { keeps_maximums(search.plans, booking.legs, leg) } by {
    tallies.tally_decides(search.plans, booking.legs, leg.plan)
  }
}

proof fn compliant_is_found(hotel: Hotel, search: Search<Counters>, booking: Booking) {
  require is_for(search, hotel)
  require complies(hotel, booking), is_sought(booking.stay, search.window, booking.stay.departure)
  claim search.is_found(booking) and keeps_all(search.plans, booking)

  judge_alike(search.window, hotel.plans, search.plans, booking)
  prove every plan in 0..search.plans.size {
    tally_of(search.plans, booking.legs, plan) is not none
  } by {
    tallies.tally_decides(search.plans, booking.legs, plan)
  }
}
