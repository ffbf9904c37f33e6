// Finds the allowed stays that are closest to the one that a guest wants.
import ./calendar { Day, Stay, first_day, last_day }
import ./hotels { Booking, Hotel, is_allowed, is_bookable, is_preferred }
import ./search

pub const default_count = 3
pub const default_max_distance = 120

pub data Limits {
  earliest: Day,  // No stay is offered that arrives before this, which is usually today.
  count: Size = default_count,
  max_distance: Size = default_max_distance,
}

// The days by which the arrival moves, plus those by which the departure does.
pub fn distance(wanted: Stay, stay: Stay) -> Int {
  (stay.arrival - wanted.arrival).abs() + (stay.departure - wanted.departure).abs()
}

// A night that's dropped brings one date closer, but the guest came for it, so it costs two.
fn score(wanted: Stay, stay: Stay) -> Int {
  distance(wanted, stay) + 2 * max(wanted.nights() - stay.nights(), 0)
}

// Other claims call `is_closer` and `admit`, so theirs use these three, and none of the code's
// helpers.
spec fn days_moved(wanted: Stay, stay: Stay) -> Int {
  max(stay.arrival, wanted.arrival)
    - min(stay.arrival, wanted.arrival)
    + max(stay.departure, wanted.departure)
    - min(stay.departure, wanted.departure)
}

spec fn length_change(wanted: Stay, stay: Stay) -> Int {
  ((stay.departure - wanted.departure) - (stay.arrival - wanted.arrival)).abs()
}

spec fn cost(wanted: Stay, stay: Stay) -> Int {
  is_shorter = stay.departure - stay.arrival < wanted.departure - wanted.arrival
  days_moved(wanted, stay) + if is_shorter { 2 * length_change(wanted, stay) } else { 0 }
}

// At the same score, the stay whose length changes less comes first, and then the earlier one.
pub fn is_closer(wanted: Stay, stay: Stay, other: Stay) -> Bool {
  claim result
    == if cost(wanted, stay) != cost(wanted, other) {
      cost(wanted, stay) < cost(wanted, other)
    } else if length_change(wanted, stay) != length_change(wanted, other) {
      length_change(wanted, stay) < length_change(wanted, other)
    } else if stay.arrival != other.arrival {
      stay.arrival < other.arrival
    } else {
      stay.departure < other.departure
    }

  rank(wanted, stay) < rank(wanted, other)
}

fn rank(wanted: Stay, stay: Stay) -> (Int, Int, Int, Int) {
  (score(wanted, stay), (stay.nights() - wanted.nights()).abs(), stay.arrival, stay.departure)
}

pub fn Limits.admit(self, wanted: Stay, stay: Stay) -> Bool {
  claim result == not (stay.arrival < @earliest or days_moved(wanted, stay) > @max_distance)

  stay.arrival >= @earliest and distance(wanted, stay) <= @max_distance
}

// Returns a booking for each of the closest stays, closest first. If the wanted stay is itself
// allowed, it's one of them.
pub fn closest(hotel: Hotel, wanted: Stay, limits: Limits) -> List<Booking> {
  claim never panics
  claim terminates
  claim every offer in result {
    is_allowed(hotel, offer) and is_preferred(hotel, offer) and limits.admit(wanted, offer.stay)
  }

  claim result.size <= limits.count and is_ranked(wanted, result.map(offer => offer.stay))
  claim every stay: Stay {
    if is_bookable(hotel, stay) and limits.admit(wanted, stay) {
      is_accounted_for(wanted, result.map(offer => offer.stay), limits.count, stay)
    }
  }

  // However stays are ranked, no guest is offered a past date, or told that there's nothing when
  // there's something.
  claim every offer in result { offer.stay.arrival >= limits.earliest }
  claim if result.is_empty() and limits.count > 0 {
    every stay: Stay {
      if is_bookable(hotel, stay) and stay.arrival >= limits.earliest {
        (stay.arrival - wanted.arrival).abs() + (stay.departure - wanted.departure).abs()
          > limits.max_distance
      }
    }
  }

  stays = closest_stays(hotel, wanted, limits)
  stays.map(stay => search.book(hotel, stay) else panic("these stays can be booked"))
}

pub spec fn is_ranked(wanted: Stay, stays: [Stay]) -> Bool {
  every j in 0..stays.size {
    every i in 0..j { is_closer(wanted, stays[i], stays[j]) }
  }
}

// The stay is on the list, or else the list is full of closer ones.
pub spec fn is_accounted_for(wanted: Stay, stays: [Stay], count: Int, stay: Stay) -> Bool {
  stays.has(stay)
    or (stays.size == count and every other in stays { is_closer(wanted, other, stay) })
}

spec fn is_shortlist(hotel: Hotel, wanted: Stay, limits: Limits, stays: [Stay]) -> Bool {
  stays.size <= limits.count
    and is_ranked(wanted, stays)
    and every stay in stays { is_bookable(hotel, stay) and limits.admit(wanted, stay) }
}

// The distances, in days, within which to look before going as far as the guest allows. The first
// two are about a week and a month, where most alternatives are. The last keeps a huge
// `max_distance` from scanning the whole calendar for a short stay that's never sold, before it
// tries a longer one. They're rough steps that only affect speed, since a pass's list is kept only
// if nothing further off could get on it.
const nearby_distances: List<Size> = [8, 32, 512]

// Looks nearby first. That usually fills the list, and saves searching stays that are far longer
// than the one wanted, which can be slow where plans have maximums.
fn closest_stays(hotel: Hotel, wanted: Stay, limits: Limits) -> List<Stay> {
  claim is_shortlist(hotel, wanted, limits, result)
  claim every stay: Stay {
    if is_bookable(hotel, stay) and limits.admit(wanted, stay) {
      is_accounted_for(wanted, result, limits.count, stay)
    }
  }

  for reach in nearby_distances {
    if reach >= limits.max_distance { break }
    best = search_by_length(hotel, wanted, Limits { ..limits, max_distance: reach })
    if best.size == limits.count and best.all(stay => score(wanted, stay) <= reach) { return best }
  }

  search_by_length(hotel, wanted, limits)
}

// The longest stay in each band of lengths: a few nights, and then three times as many each time.
// They're rough steps that only affect speed, since the last search takes every length that's left.
const band_ends: List<Size> = [4, 12, 36]

// Tries the shorter stays from every arrival before any longer ones. Those usually fill the list,
// however far off they are, and leave few of the longer ones a chance to get on it.
fn search_by_length(hotel: Hotel, wanted: Stay, limits: Limits) -> List<Stay> {
  claim is_shortlist(hotel, wanted, limits, result)
  claim every stay: Stay {
    if is_bookable(hotel, stay) and limits.admit(wanted, stay) {
      is_accounted_for(wanted, result, limits.count, stay)
    }
  }

  var best = List<Stay>(), least: Size = 1
  for most in band_ends {
    invariant every stay: Stay {
      if is_bookable(hotel, stay) and limits.admit(wanted, stay) and stay.nights() < least {
        is_accounted_for(wanted, best, limits.count, stay)
      }
    }

    // A band is only worth a search of its own if it's well short of the longest stay in reach.
    if 2 * most > min(hotel.max_nights, wanted.nights() + limits.max_distance) { break }
    if most <= wanted.nights() { continue }
    search_outward(edit best, hotel, wanted, limits, Lengths { least, most })
    least = most + 1
  }

  search_outward(edit best, hotel, wanted, limits, Lengths { least, most: last_day - first_day })
  best
}

data Lengths { least: Size, most: Size }

spec fn Lengths.has(self, stay: Stay) -> Bool { @least <= stay.departure - stay.arrival <= @most }

// Tries arrivals outward from the wanted one, until the shift alone is too far to make the list.
fn search_outward(
  edit best: List<Stay>,
  hotel: Hotel,
  wanted: Stay,
  limits: Limits,
  lengths: Lengths,
) {
  proved require is_shortlist(hotel, wanted, limits, best)
  claim is_shortlist(hotel, wanted, limits, best)
  claim every stay: Stay {
    if is_accounted_for(wanted, old best, limits.count, stay)
        or (lengths.has(stay) and is_bookable(hotel, stay) and limits.admit(wanted, stay)) {
      is_accounted_for(wanted, best, limits.count, stay)
    }
  }

  for shift in 0..min(limits.max_distance, last_day - first_day) + 1 {
    invariant every stay: Stay {
      if lengths.has(stay) and is_bookable(hotel, stay) and limits.admit(wanted, stay) {
        if (stay.arrival - wanted.arrival).abs() < shift {
          is_accounted_for(wanted, best, limits.count, stay)
        }
      }
    }

    if best.size == limits.count and best.all(stay => score(wanted, stay) < shift) { break }

    add_arrival(edit best, hotel, wanted, limits, lengths, wanted.arrival - shift)
    if shift > 0 {
      add_arrival(edit best, hotel, wanted, limits, lengths, wanted.arrival + shift)
    }
  }
}

fn add_arrival(
  edit best: List<Stay>,
  hotel: Hotel,
  wanted: Stay,
  limits: Limits,
  lengths: Lengths,
  arrival: Int,
) {
  proved require is_shortlist(hotel, wanted, limits, best)
  claim is_shortlist(hotel, wanted, limits, best)
  claim every stay: Stay {
    if is_accounted_for(wanted, old best, limits.count, stay)
        or (stay.arrival == arrival
          and lengths.has(stay)
          and is_bookable(hotel, stay)
          and limits.admit(wanted, stay)) {
      is_accounted_for(wanted, best, limits.count, stay)
    }
  }

  if not (limits.earliest <= arrival <= last_day) { return }

  // Once the list is full, a stay that moves further than the last one's score can't get on it.
  var most: Int = limits.max_distance
  if best.size == limits.count and best.last() is some(last) {
    most = min(most, score(wanted, last))
  }

  reach = most - (arrival - wanted.arrival).abs()
  soonest = max(wanted.departure - reach, arrival + lengths.least)
  latest = min(wanted.departure + reach, arrival + lengths.most)
  found = search.stays_from(hotel, arrival, soonest, latest)
  for at, candidate in found {
    invariant every stay: Stay {
      if is_accounted_for(wanted, old best, limits.count, stay)
          or (found[..at].has(stay) and limits.admit(wanted, stay)) {
        is_accounted_for(wanted, best, limits.count, stay)
      }
    }

    if limits.admit(wanted, candidate) { add_stay(edit best, wanted, limits.count, candidate) }
  }
}

fn add_stay(edit best: List<Stay>, wanted: Stay, count: Size, candidate: Stay) {
  proved require best.size <= count and is_ranked(wanted, best)
  claim best.size <= count and is_ranked(wanted, best)
  claim every stay in best { stay == candidate or (old best).has(stay) }
  claim every stay: Stay {
    if stay == candidate or is_accounted_for(wanted, old best, count, stay) {
      is_accounted_for(wanted, best, count, stay)
    }
  }

  at = best.find_where(stay => not is_closer(wanted, stay, candidate)) else best.size
  if best.get(at) == candidate { return }
  best.insert(at, candidate)
  best.truncate(count)
}

// A stay only goes ahead of one that moves the guest's dates less if that one loses them nights,
// and it loses fewer.
pub proof fn closer_means_fewer_days_or_more_nights(wanted: Stay, stay: Stay, other: Stay) {
  require is_closer(wanted, stay, other)
  claim (stay.arrival - wanted.arrival).abs() + (stay.departure - wanted.departure).abs()
      <= (other.arrival - wanted.arrival).abs() + (other.departure - wanted.departure).abs()
    or (other.nights() < wanted.nights() and other.nights() < stay.nights())
}

// However far a stay of the wanted length has to move, it goes ahead of a shorter one that arrives
// or leaves on the same day.
pub proof fn dropping_nights_is_never_closer(wanted: Stay, whole: Stay, part: Stay) {
  require whole.nights() == wanted.nights() and part.nights() < wanted.nights()
  require part.arrival == whole.arrival or part.departure == whole.departure
  claim is_closer(wanted, whole, part)
}
