import ./model
import ./samples { during, hotel_with, march, plan, stay }

fn plans_by_night(hotel: Hotel, wanted: Stay) -> List<Size>? {
  model.choice_of(try book(hotel, wanted))
}

test "a stay stays on one plan if it can, and on the first that's listed" {
  hotel = hotel_with([], [plan([during(12, 12, :closed)], [1]), plan([])])
  expect plans_by_night(hotel, stay(10, 12)) == [0, 0]
  expect plans_by_night(hotel, stay(10, 13)) == [1, 1, 1]
  expect book(hotel, stay(1, 8)) is not none
  expect book(hotel, stay(1, 9)) is none
}

test "a joined stay has as many of its first nights as it can on the plan that's listed first" {
  early = [during(14, 31, :closed)]
  late = [during(1, 10, :closed)]
  expect plans_by_night(hotel_with([], [plan(early, [1]), plan(late)]), stay(10, 15))
    == [0, 0, 0, 0, 1]
  expect plans_by_night(hotel_with([], [plan(late), plan(early, [0])]), stay(10, 15))
    == [1, 0, 0, 0, 0]
}

test "plans are joined only in the direction that's permitted" {
  early = [during(12, 31, :closed)]
  late = [during(1, 11, :closed)]
  expect plans_by_night(hotel_with([], [plan(early, [1]), plan(late)]), stay(10, 14))
    == [0, 0, 1, 1]
  expect book(hotel_with([], [plan(early), plan(late, [0])]), stay(10, 14)) is none
}

test "a plan's minimum counts only the nights on that plan" {
  late = [during(1, 11, :closed), during(1, 31, :min_nights(3, :any_night))]
  hotel = hotel_with([], [plan([during(12, 31, :closed)], [1]), plan(late)])
  expect book(hotel, stay(10, 14)) is none
  expect plans_by_night(hotel, stay(11, 15)) == [0, 1, 1, 1]
}

test "the hotel's restrictions see one stay, with no arrival or departure where the plan changes" {
  hotel = hotel_with(
    [during(12, 12, each(:no_arrival, :no_departure, :min_nights(3, :any_night)))],
    [plan([during(12, 31, :closed)], [1]), plan([during(1, 11, :closed)])],
  )
  expect plans_by_night(hotel, stay(10, 13)) == [0, 0, 1]
}

test "a plan sees an arrival or a departure where the plan changes" {
  ends = during(12, 31, :closed)
  begins = during(1, 11, :closed)
  no_arrival = during(12, 12, :no_arrival)
  no_departure = during(12, 12, :no_departure)
  wanted = stay(10, 14)
  expect book(hotel_with([], [plan([ends], [1]), plan([begins, no_arrival])]), wanted) is none
  expect book(hotel_with([], [plan([ends, no_departure], [1]), plan([begins])]), wanted) is none

  hotel = hotel_with([], [plan([ends, no_arrival], [1]), plan([begins, no_departure])])
  expect plans_by_night(hotel, wanted) == [0, 0, 1, 1]
}

test "a plan can't be joined to itself to get around its maximum" {
  hotel = hotel_with([], [plan([during(1, 31, :max_nights(2, :arrival))], [0])])
  expect book(hotel, stay(10, 13)) is none
}

test "a guest can return to a plan after a weekend on another" {
  weekend = plan([during(1, 5, :closed), during(8, 12, :closed)], [0])
  hotel = hotel_with([], [plan([during(6, 7, :closed)], [1]), weekend])
  expect plans_by_night(hotel, stay(5, 9)) == [0, 1, 1, 0]
}

test "a guest can return to a plan up to its maximum, whichever run that applies to" {
  maximum = each(
    during(1, 31, :max_nights(3, :any_night)),
    during(10, 10, :max_nights(3, :arrival)),
    during(13, 13, :max_nights(3, :arrival)),
    during(11, 11, :max_nights(3, :any_night)),
    during(13, 13, :max_nights(3, :any_night)),
  )
  one_night = plan([during(1, 11, :closed), during(13, 31, :closed)], [0])
  hotel = hotel_with([], [plan([during(12, 12, :closed), maximum], [1]), one_night])
  expect plans_by_night(hotel, stay(10, 14)) == [0, 0, 1, 0]
  expect book(hotel, stay(10, 15)) is none
}

test "a maximum doesn't count the nights on a plan if it applies to none of their runs" {
  maximum =
    each(during(12, 12, :max_nights(1, :any_night)), during(14, 14, :max_nights(1, :arrival)))
  one_night = plan([during(1, 11, :closed), during(13, 31, :closed)], [0])
  hotel = hotel_with([], [plan([during(12, 12, :closed), maximum], [1]), one_night])
  expect plans_by_night(hotel, stay(10, 15)) == [0, 0, 1, 0, 0]
}

test "a plan's nights are saved for where no other plan is open" {
  promo = plan([during(1, 31, :max_nights(2, :any_night)), during(12, 12, :closed)], [1])
  flex = plan([during(10, 10, :closed), during(13, 13, :closed)], [0])
  expect plans_by_night(hotel_with([], [promo, flex]), stay(10, 14)) == [0, 1, 1, 0]
}

// Counting the nights on all ten plans would run out of time.
test "a long stay is booked quickly on ten plans that all join and each have a maximum" {
  all = List.filled_by(10, index => Size(index))
  plans = List.filled(10, plan([during(1, 31, :max_nights(14, :any_night))], all))
  hotel = Hotel { ..hotel_with([], plans), max_nights: 30 }
  expect plans_by_night(hotel, stay(1, 31))
    == List.filled(14, Size(0)) + List.filled(14, Size(1)) + List.filled(2, Size(2))
}

test "books just what the model allows, on the plans that it picks" (seed: u64) {
  hotel = model.each_hotel(seed)
  for arrival in 0..=12 {
    for nights in 1..=6 {
      wanted = stay(arrival, arrival + nights)
      choices = model.allowed_choices(hotel, wanted)
      booking = book(hotel, wanted)
      expect booking.map(found => found.legs.size)
        == choices.map(choice => choice.chunks_by(each => each).size).min()
      expect booking.map(found => model.choice_of(found)) == model.best_choice(hotel, wanted)
    }
  }
}

// The comparisons with the model say little about joins unless its hotels need them.
test "the patchwork hotels often need a join, or several, or one that they lack" {
  var booked = 0, joined = 0, joined_twice = 0, lacking = 0
  for seed in 0..100 {
    hotel = model.patchwork_hotel(u64(seed))
    all = List.filled_by(hotel.plans.size, index => Size(index))
    all_joined = Hotel { ..hotel, plans: hotel.plans.map(each => plan(each.restrictions, all)) }
    for arrival in 0..=12 {
      for nights in 1..=6 {
        wanted = stay(arrival, arrival + nights)
        if book(hotel, wanted) is some(booking) {
          booked += 1
          if booking.legs.size > 1 { joined += 1 }
          if booking.legs.size > 2 { joined_twice += 1 }
        } else if book(all_joined, wanted) is not none {
          lacking += 1
        }
      }
    }
  }

  expect joined >= 700 and joined * 5 >= booked
  expect joined_twice >= 100
  expect lacking >= 250
}

// The other hotels' stays are too short for most ways of sharing nights among plans.
test "books what the model does on longer stays, and on four plans" (seed: u64, start: u8) {
  hotel = each(model.capped_hotel(seed, 2, 11), model.capped_hotel(seed, 4, 6))
  arrival = Int(start) % 10
  bookable = stays_from(hotel, march(arrival), march(arrival), march(31))
  for nights in 1..=hotel.max_nights {
    wanted = stay(arrival, arrival + nights)
    best = model.best_choice(hotel, wanted)
    expect plans_by_night(hotel, wanted) == best
    expect bookable.has(wanted) == (best is not none)
  }
}

// The comparisons with the model say little about totals unless its hotels turn on them.
test "in the capped hotels, the total on a plan often decides, and guests often return to one" {
  var refused = 0, moved = 0, returned = 0
  for seed in 0..200 {
    hotel = model.capped_hotel(u64(seed))
    for arrival in 0..=12 {
      wanted = stay(arrival, arrival + 5)
      if not passes(wanted, hotel.restrictions) { continue }
      by_runs = Search {
        plans: hotel.plans,
        window: wanted,
        pick: :best,
        meter: Counters {},
      }.bookings().first_where(each => each.stay == wanted)

      booking = book(hotel, wanted)
      if by_runs is not none and booking is none { refused += 1 }
      if booking is some(found) {
        if by_runs != found { moved += 1 }
        if Set.of(found.legs.map(leg => leg.plan)).size < found.legs.size { returned += 1 }
      }
    }
  }

  expect refused >= 100 and moved >= 50 and returned >= 100
}
