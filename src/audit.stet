// Finds open nights that the restrictions have made impossible to sell.
import ./calendar { Day, Stay, first_day, last_day }
import ./hotels { Booking, Hotel, Plan, each_night_has_one_plan, is_allowed, is_bookable }
import ./restrictions { Nights, Restriction }
import ./search

// A night that's closed for the whole hotel, or on every plan, was closed on purpose.
pub spec fn is_closed_on_purpose(hotel: Hotel, night: Day) -> Bool {
  has_closure(hotel.restrictions, night)
    or every plan in hotel.plans { has_closure(plan.restrictions, night) }
}

spec fn has_closure(restrictions: [Restriction], night: Day) -> Bool {
  any restriction in restrictions {
    restriction.rule == :closed and restriction.period.has(night)
  }
}

pub fn is_open(hotel: Hotel, night: Day) -> Bool {
  claim result == not is_closed_on_purpose(hotel, night)

  not is_closed(hotel.restrictions, night)
    and hotel.plans.any(plan => not is_closed(plan.restrictions, night))
}

// A night that's treated as closed is never one that a guest could book.
pub proof fn only_open_nights_are_sold(hotel: Hotel, booking: Booking, night: Day) {
  require is_allowed(hotel, booking), booking.stay.has_night(night)
  claim is_open(hotel, night)

  // The night is on one of the legs, whose plan is open then, as is the hotel.
  each_night_has_one_plan(hotel, booking, night)
  if booking.legs.first_where(leg => leg.stay.arrival <= night < leg.stay.departure) is some(leg) {
    hotels.nobody_sleeps_in_a_closure(hotel, booking, leg, night)
  }
}

fn is_closed(restrictions: [Restriction], night: Day) -> Bool {
  restrictions.any(restriction => restriction.rule is :closed and restriction.period.has(night))
}

pub spec fn is_sellable(hotel: Hotel, night: Int) -> Bool {
  any stay: Stay {
    stay.arrival <= night < stay.departure and is_bookable(hotel, stay)
  }
}

// The maximum lengths to try before the hotel's own, which are about a week and a month. They're
// rough steps that only affect speed, since a night that they don't sell gets the full search.
const short_maximums: List<Nights> = [8, 32]

// Returns, in order, the open nights of `span` that no allowed stay includes. A stay counts even if
// it begins before the span or ends after it.
pub fn unsellable_nights(hotel: Hotel, span: Stay) -> List<Day> {
  claim never panics
  claim terminates
  claim every night in result {
    span.arrival <= night < span.departure
      and not is_closed_on_purpose(hotel, night)
      and not is_sellable(hotel, night)
  }

  claim every night in span.arrival..span.departure {
    is_closed_on_purpose(hotel, night) or is_sellable(hotel, night) or result.has(night)
  }

  claim every i in 1..result.size { result[i - 1] < result[i] }

  // Long stays on joined plans can be very slow to search where the plans have maximums, and few
  // nights need one. So first cross off those that one plan can sell, and then shorter stays.
  var unsold = List.filled_by(span.nights(), at => Day(span.arrival + at))
  prove every night in span.arrival..span.departure {
    unsold[night - span.arrival] == night and unsold.has(night)
  }

  if has_joins(hotel) and has_plan_maximums(hotel) {
    cross_off(edit unsold, hotel, without_joins(hotel))
    for max_nights in short_maximums {
      if max_nights >= hotel.max_nights { break }
      cross_off(edit unsold, hotel, Hotel { ..copy hotel, max_nights })
    }
  }

  unsellable_among(hotel, unsold)
}

fn has_joins(hotel: Hotel) -> Bool { hotel.plans.any(plan => not plan.continues_on.is_empty()) }

fn has_plan_maximums(hotel: Hotel) -> Bool {
  hotel.plans.any(plan => plan.restrictions.any(each => each.rule is :max_nights(_, _)))
}

fn without_joins(hotel: Hotel) -> Hotel {
  claim is_narrower(result, hotel)

  Hotel { ..hotel, plans: hotel.plans.map(plan => Plan { ..plan, continues_on: [] }) }
}

// It's the same hotel, but it may have fewer joins and a shorter maximum length.
spec fn is_narrower(narrow: Hotel, hotel: Hotel) -> Bool {
  narrow.max_nights <= hotel.max_nights
    and narrow.restrictions == hotel.restrictions
    and narrow.waivers == hotel.waivers
    and narrow.plans.size == hotel.plans.size
    and every at, plan in narrow.plans {
      plan.restrictions == hotel.plans[at].restrictions
        and every next in plan.continues_on { hotel.plans[at].continues_on.has(next) }
    }
}

proof fn narrower_allows_less(narrow: Hotel, hotel: Hotel, booking: Booking) {
  require is_narrower(narrow, hotel), is_allowed(narrow, booking)
  claim is_allowed(hotel, booking)
}

spec fn are_nights_in_order(nights: [Day]) -> Bool {
  every j, night in nights {
    night < last_day and every i in 0..j { nights[i] < night }
  }
}

// Removes the nights that are closed, or that the narrower hotel can sell.
fn cross_off(edit nights: List<Day>, hotel: Hotel, narrow: Hotel) {
  proved require are_nights_in_order(nights) and is_narrower(narrow, hotel)
  claim are_nights_in_order(nights) and every night in nights { (old nights).has(night) }
  claim every night in old nights {
    is_closed_on_purpose(hotel, night) or is_sellable(hotel, night) or nights.has(night)
  }

  prove every booking: Booking {
    if is_allowed(narrow, booking) { is_allowed(hotel, booking) }
  } by {
    narrower_allows_less(narrow, hotel, booking)
  }

  nights = unsellable_among(narrow, nights)
}

fn unsellable_among(hotel: Hotel, nights: [Day]) -> List<Day> {
  proved require are_nights_in_order(nights)
  claim are_nights_in_order(result)
  claim every night in result {
    nights.has(night) and not is_closed_on_purpose(hotel, night) and not is_sellable(hotel, night)
  }

  claim every night in nights {
    is_closed_on_purpose(hotel, night) or is_sellable(hotel, night) or result.has(night)
  }

  var unsellable = List<Day>(), sold_until: Int = first_day, untried: Int = first_day
  for at, night in nights {
    // Any nights from this one up to `sold_until` can be sold. A stay that arrives before `untried`
    // has no later night than those, so it needn't be tried again.
    invariant if nights.get(at) is some(next) {
      all_leave_by(hotel, untried, max(next, sold_until))
        and every later in next..sold_until { is_sellable(hotel, later) }
    }

    if night < sold_until or not is_open(hotel, night) { continue }

    window = open_window(hotel, night)
    untried = max(untried, window.arrival)

    // Arriving on the night itself usually works, and settles many nights at once.
    sold_until = last_departure(hotel, night, night, window)
    while sold_until <= night and untried < night {
      invariant every later in night..sold_until { is_sellable(hotel, later) }
      invariant all_leave_by(hotel, untried, max(night, sold_until))
      invariant sold_until > night or last_departure(hotel, night, night, window) <= night

      sold_until = last_departure(hotel, untried, night, window)
      untried += 1
    }

    if sold_until <= night {
      unsellable.push(night)
      untried = night + 1
    }
  }

  unsellable
}

spec fn all_leave_by(hotel: Hotel, arriving_before: Int, day: Int) -> Bool {
  every stay: Stay {
    if stay.arrival < arriving_before and is_bookable(hotel, stay) { stay.departure <= day }
  }
}

// Every allowed stay that includes the night is inside the window.
spec fn holds_stays_with(hotel: Hotel, night: Int, window: Stay) -> Bool {
  every stay: Stay {
    if stay.arrival <= night < stay.departure and is_bookable(hotel, stay) {
      window.arrival <= stay.arrival and stay.departure <= window.departure
    }
  }
}

// Returns the night and those around it, as far as a closure or the maximum length on each side.
pub fn open_window(hotel: Hotel, night: Day) -> Stay {
  proved require night < last_day
  claim holds_stays_with(hotel, night, result)
  claim result.has_night(night) and night - result.arrival < hotel.max_nights
  claim every stay: Stay {
    if stay.has_night(night)
        and stay.nights() <= hotel.max_nights
        and every day in stay.arrival..stay.departure { not is_closed_on_purpose(hotel, day) } {
      result.arrival <= stay.arrival and stay.departure <= result.departure
    }
  }

  var first = night, end: Day = night + 1
  while first > first_day and night + 1 - first < hotel.max_nights and is_open(hotel, first - 1) {
    first -= 1
  }

  while end < last_day and end - night < hotel.max_nights and is_open(hotel, end) { end += 1 }

  prove every booking: Booking {
    every day: Day {
      if is_allowed(hotel, booking) and booking.stay.has_night(day) { is_open(hotel, day) }
    }
  } by {
    only_open_nights_are_sold(hotel, booking, day)
  }

  Stay { arrival: first, departure: end }
}

// Returns the end of the longest allowed stay from the arrival, if that includes the night.
// Otherwise it returns a day that's no later than the night.
fn last_departure(hotel: Hotel, arrival: Day, night: Day, window: Stay) -> Day {
  proved require arrival <= night and holds_stays_with(hotel, night, window)
  claim every sold in arrival..result { is_sellable(hotel, sold) }
  claim every stay: Stay {
    if stay.arrival == arrival and is_bookable(hotel, stay) { stay.departure <= max(result, night) }
  }

  stays = search.stays_from(hotel, arrival, night + 1, window.departure)
  longest = stays.max_by(stay => stay.departure) else return arrival
  longest.departure
}
