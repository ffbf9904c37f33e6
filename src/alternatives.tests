import random
import ./model
import ./samples { during, hotel_with, march, plan, stay }

fn offered(
  hotel: Hotel,
  wanted: Stay,
  limits: Limits = Limits { earliest: first_day },
) -> List<Stay> {
  closest(hotel, wanted, limits).map(offer => offer.stay)
}

test "a stay that's too short for Easter is offered longer, and then moved" {
  hotel = hotel_with([during(25, 27, :min_nights(3, :any_night))])
  expect offered(hotel, stay(25, 27)) == [stay(24, 27), stay(25, 28), stay(23, 27)]
}

test "nothing is offered before the earliest day or beyond the greatest distance" {
  hotel = hotel_with([during(10, 19, :closed)])
  expect offered(hotel, stay(10, 11), Limits { earliest: march(10), count: 1 }) == [stay(20, 21)]
  expect offered(hotel, stay(10, 11), Limits { earliest: march(10), max_distance: 19 }) == []
}

test "by default, the two dates may move by 120 days in all" {
  limits = Limits { earliest: march(1) }
  expect offered(hotel_with([during(1, 60, :closed)]), stay(1, 3), limits)
    == [stay(61, 63), stay(61, 62)]
  expect offered(hotel_with([during(1, 61, :closed)]), stay(1, 3), limits) == []
}

test "an alternative may join plans" {
  plans = [plan([during(12, 31, :closed)], [1]), plan([during(1, 11, :closed)])]
  hotel = hotel_with([during(11, 11, :no_arrival)], plans)
  offers = closest(hotel, stay(11, 14), Limits { earliest: march(1), count: 1 })
  expect offers.map(offer => model.choice_of(offer)) == [[0, 0, 1, 1]]
}

// Sharing 90 nights among these plans would run out of time.
test "a short stay gets its alternatives quickly, where long ones are slow to search" {
  all = List.filled_by(6, index => Size(index))
  plans = List.filled(6, plan([during(1, 200, :max_nights(14, :any_night))], all))
  hotel = Hotel { ..hotel_with([during(10, 10, :no_arrival)], plans), max_nights: 90 }
  expect offered(hotel, stay(10, 13)) == [stay(9, 13), stay(9, 12), stay(11, 14)]
}

test "a far longer stay that's near goes ahead of a short one that's further off" {
  least = each(4, 5, 10, 11, 12, 13, 34, 35, 36, 37)
  hotel = Hotel { ..hotel_with([during(1, 40, :min_nights(least, :arrival))]), max_nights: 90 }
  expect offered(hotel, stay(1, 3), Limits { earliest: march(1) })
    == [stay(1, 1 + least), stay(1, 2 + least), stay(2, 2 + least)]
}

// Looking through the whole calendar for a short stay would run out of time.
test "with no limit on distance, longer stays are found quickly where no short one is ever sold" {
  for_good = during(1, last_day - march(0), :min_nights(14, :arrival))
  hotel = Hotel {
    ..hotel_with([during(1, 60, :closed)], List.filled(10, plan([for_good]))),
    max_nights: 90,
  }

  expect offered(hotel, stay(1, 3), Limits { earliest: march(1), count: 1, max_distance: 1 << 56 })
    == [stay(61, 75)]
}

// The short stay moves the dates by 7 days and scores 13, and the whole one by 10 and scores 10.
test "a whole stay that's further off goes ahead of a short one that's near" {
  hotel = hotel_with([during(1, 14, :closed)])
  expect offered(hotel, stay(10, 14), Limits { earliest: march(1), count: 1 }) == [stay(15, 19)]
}

test "the search stops at each end of the calendar" {
  hotel = Hotel { ..hotel_with([]), max_nights: 1 }
  limits = Limits { earliest: first_day, count: 2, max_distance: 1 << 56 }
  first = Stay { arrival: first_day, departure: first_day + 1 }
  last = Stay { arrival: last_day - 1, departure: last_day }
  expect offered(hotel, first, limits).map(each => each.arrival) == [first_day, first_day + 1]
  expect offered(hotel, last, limits).map(each => each.arrival) == [last_day - 1, last_day - 2]
}

test "offers the closest stays that the model allows" (seed: u64, request_seed: u64) {
  hotel = model.each_hotel(seed)
  var rng = random.new(request_seed)
  start = rng.below(12)
  end = start + 1 + rng.below(7)
  earliest = rng.below(12) - 5
  limits = Limits { earliest: march(earliest), count: rng.below(6), max_distance: rng.below(10) }

  offers = closest(hotel, stay(start, end), limits)
  expect offers.map(offer => offer.stay) == model.closest_stays(hotel, stay(start, end), limits)
  expect offers.all(offer => model.best_choice(hotel, offer.stay) == model.choice_of(offer))
}
