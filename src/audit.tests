import ./model
import ./samples { during, hotel_with, march, plan, stay }

fn unsellable_in_march(hotel: Hotel) -> List<Int> {
  unsellable_nights(hotel, stay(1, 32)).map(night => night - march(0))
}

test "a gap between closures that's shorter than the minimum can't be sold" {
  rules = [during(1, 31, :min_nights(3, :any_night)), during(5, 9, :closed)]
  expect unsellable_in_march(hotel_with(rules + [during(12, 14, :closed)])) == [10, 11]
  expect unsellable_in_march(hotel_with(rules + [during(13, 14, :closed)])) == []
}

test "a night with no arrivals is sold by a stay that began before the span" {
  hotel = hotel_with([during(10, 20, :no_arrival)])
  expect unsellable_nights(hotel, stay(15, 16)) == []
  expect unsellable_in_march(hotel) == [16, 17, 18, 19, 20]
}

test "a minimum above the maximum length leaves its nights unsellable" {
  expect unsellable_in_march(hotel_with([during(10, 11, :min_nights(8, :any_night))])) == [10, 11]
  expect unsellable_in_march(hotel_with([during(10, 11, :min_nights(7, :any_night))])) == []
}

test "a night that only joined plans can sell is unsellable without the join" {
  minimum = [during(1, 31, :min_nights(2, :any_night))]
  early = [during(11, 31, :closed)]
  late = [during(1, 10, :closed), during(12, 31, :closed)]
  expect unsellable_in_march(hotel_with(minimum, [plan(early), plan(late)])) == [11]
  expect unsellable_in_march(hotel_with(minimum, [plan(early, [1]), plan(late)])) == []
}

test "a night that needs a stay on joined plans is sold, however long that has to be" {
  nights = each(2, 8, 9, 32, 33, 40)
  minimum = [during(-99, 99, :min_nights(nights, :any_night))]
  one_night = plan([during(-99, 99, :max_nights(1, :any_night))], [1])
  rest = plan([during(-99, 99, :max_nights(nights - 1, :any_night))])
  hotel = Hotel { ..hotel_with(minimum, [one_night, rest]), max_nights: 40 }
  expect unsellable_in_march(hotel) == []
  expect unsellable_in_march(Hotel { ..hotel, max_nights: nights - 1 }).size == 31
}

test "the audit reaches each end of the calendar" {
  hotel = hotel_with([])
  expect unsellable_nights(hotel, Stay { arrival: first_day, departure: first_day + 9 }) == []
  expect unsellable_nights(hotel, Stay { arrival: last_day - 9, departure: last_day }) == []
}

test "reports just the open nights that the model can't sell" (seed: u64, start: u8) {
  hotel = model.each_hotel(seed)
  span = stay(start % 8, 8 + start / 32)
  expect unsellable_nights(hotel, span) == model.unsellable_nights(hotel, span)
}

test "a maximum length of years doesn't hide a gap between closures" {
  rules = [
    during(1, 31, :min_nights(3, :any_night)),
    during(5, 9, :closed),
    during(12, 14, :closed),
  ]
  expect unsellable_in_march(Hotel { ..hotel_with(rules), max_nights: 999 }) == [10, 11]
}

// No stay in the gap can be longer than the gap, so the model needs no more than that. An audit
// that looked beyond the closures would search the whole calendar, and run out of time.
test "a gap between closures is audited quickly, with no maximum length" (seed: u64, shape: u8) {
  var hotel = each(model.random_hotel(seed), model.patchwork_hotel(seed), model.capped_hotel(seed))
  first = 1 + Int(shape) % 8
  end = first + 1 + Int(shape) / 8 % 5
  closures = [during(first - 1, first - 1, :closed), during(end, end, :closed)]
  if each(true, false) {
    hotel.restrictions += closures
  } else {
    for at in 0..hotel.plans.size { hotel.plans[at].restrictions += closures }
  }

  gap = stay(first, end)
  expect unsellable_nights(Hotel { ..hotel, max_nights: Int.max_value() }, gap)
    == model.unsellable_nights(Hotel { ..hotel, max_nights: gap.nights() }, gap)
}
