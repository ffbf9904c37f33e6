// Finds the rate plans on which a stay can be booked.
import ./calendar { Day, Stay, last_day }
import ./hotels { Booking, Hotel, Leg, Plan, PlanIndex, is_allowed, is_bookable, is_preferred }
import ./restrictions { near, passes }
import ./routes { Pick, Search }
import ./tallies { Counter, overruns }

// Returns an allowed booking for the stay, with as few changes of plan as there can be.
pub fn book(hotel: Hotel, stay: Stay) -> Booking? {
  claim if result is some(booking) { booking.stay == stay and is_allowed(hotel, booking) }
  claim every rival: Booking {
    if rival.stay == stay and is_allowed(hotel, rival) {
      result is some(booking) and booking.legs.size <= rival.legs.size
    }
  }

  claim if result is some(booking) { is_preferred(hotel, booking) }

  if stay.nights() > hotel.max_nights or not passes(stay, hotel.restrictions) { return none }

  // Most stays need no join, and so no search.
  if hotel.plans.find_where(plan => passes(stay, plan.restrictions)) is some(plan) {
    return Booking { stay, legs: [Leg { plan, stay }] }
  }

  bookings_within(hotel, stay, stay.departure, :best).first()
}

// Returns all the stays that can be booked with this arrival, and a departure from `soonest` to
// `latest`. It's quicker than booking each.
pub fn stays_from(hotel: Hotel, arrival: Day, soonest: Int, latest: Int) -> List<Stay> {
  claim every stay in result { stay.arrival == arrival and is_bookable(hotel, stay) }
  claim every stay: Stay {
    if stay.arrival == arrival
        and soonest <= stay.departure <= latest
        and is_bookable(hotel, stay) {
      result.has(stay)
    }
  }

  departure = latest_permitted(hotel, arrival, soonest, latest) else return []
  bookings_within(hotel, Stay { arrival, departure }, soonest, :first_found)
    .map(booking => booking.stay)
}

// Returns the last departure in the range that the hotel permits, whatever its plans say.
fn latest_permitted(hotel: Hotel, arrival: Day, soonest: Int, latest: Int) -> Day? {
  claim if result is some(departure) { arrival < departure <= arrival + hotel.max_nights }
  claim every stay: Stay {
    if stay.arrival == arrival
        and soonest <= stay.departure <= latest
        and is_bookable(hotel, stay) {
      result is some(departure) and stay.departure <= departure
    }
  }

  last = min(latest, arrival + min(hotel.max_nights, last_day - arrival))
  for departure in reverse max(soonest, arrival + 1)..last + 1 {
    if passes(Stay { arrival, departure }, hotel.restrictions) { return departure }
  }

  none
}

// Returns a booking for each stay that the hotel allows, of those that arrive on the
// window's first day, and leave within it but not before `soonest`.
fn bookings_within(hotel: Hotel, window: Stay, soonest: Int, pick: Pick) -> List<Booking> {
  // A plan may have a restriction for each day of the year, and they're tested many times over.
  plans = hotel.plans.map(plan => Plan {
    name: plan.name,
    restrictions: near(window, plan.restrictions),
    continues_on: plan.continues_on,
  })

  // Each plan that's counted multiplies the routes, and few need to be. So a plan is only counted
  // once a booking has gone over its maximum. A search that counts less has more to choose from, so
  // if its choices are allowed, they're the best.
  var search = Search { plans, window, pick, counters: [] }
  var uncounted = List.filled_by(plans.size, plan => PlanIndex(plan))
  loop {
    var bookings = search.bookings()
    bookings.retain(
      each => each.stay.departure >= soonest and passes(each.stay, hotel.restrictions)
    )
    overrun =
      uncounted.filter(plan => bookings.any(each => overruns(search.plans, each.legs, plan)))
    if overrun.is_empty() { return bookings }

    // The last plan has whatever nights the others don't, so counting it too only cuts routes out.
    added = if overrun.size + 1 == uncounted.size { uncounted } else { overrun }
    search.counters += added.map(plan => Counter(search.plans, plan))
    uncounted.retain(plan => not added.has(plan))
  }
}
