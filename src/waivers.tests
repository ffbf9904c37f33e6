import ./hotels { Hotel }
import ./model
import ./samples { during, hotel_with, labeled, march, plan, stay, waiver }
import ./verdicts
import ./audit
import ./search

fn is_accepted(hotel: Hotel, wanted: Stay) -> Bool { verdicts.check(hotel, wanted) is :accepted(_) }

test "a waiver lifts a restriction of the hotel or of a plan, for just its own dates" {
  rule = labeled(
    "x",
    during(
      1,
      31,
      each(:no_arrival, :no_departure, :min_nights(5, :any_night), :max_nights(1, :arrival)),
    ),
  )
  var hotel = each(hotel_with([rule]), hotel_with([], [plan([rule])]))
  hotel.waivers = [waiver(10, 13, ["x"])]
  expect is_accepted(hotel, stay(10, 13))
  expect not is_accepted(hotel, each(stay(10, 12), stay(10, 14), stay(9, 13), stay(11, 14)))
}

test "a closure applies even under a waived label" {
  closure = labeled("x", during(11, 11, :closed))
  rules = [labeled("x", during(10, 10, :no_arrival)), closure]
  waivers = [waiver(10, 13, ["x"])]
  expect verdicts.check(Hotel { ..hotel_with(rules), waivers }, stay(10, 13))
    == :refused([:by_hotel(closure)])
  expect verdicts.check(Hotel { ..hotel_with([], [plan(rules)]), waivers }, stay(10, 13))
    == :refused([:by_plan(0, closure)])
}

test "several waivers for one stay add up" {
  var hotel = hotel_with([
    labeled("a", during(10, 10, :no_arrival)),
    labeled("b", during(12, 12, :no_departure)),
  ])
  hotel.waivers = [waiver(10, 12, ["b", "b"]), waiver(10, 13, ["c", "a"])]
  expect not is_accepted(hotel, stay(10, 12))

  hotel.waivers.push(waiver(10, 12, ["a", "b"]))
  expect is_accepted(hotel, stay(10, 12))
  expect waived_labels(hotel.waivers, stay(10, 12)).keys() == ["b", "a"]
}

test "an audit counts a waived stay, even one that begins before its span" {
  var hotel = hotel_with([labeled("x", during(10, 13, :min_nights(8, :any_night)))])
  hotel.waivers = [waiver(9, 13, ["x"])]
  expect audit.unsellable_nights(hotel, stay(11, 20)) == [march(13)]
}

// The comparisons with the model say little about waivers unless its hotels turn on them.
test "in the waived hotels, a waiver often lets a stay in, changes its plans, or isn't enough" {
  var let_in = 0, joined = 0, moved = 0, refused = 0
  for seed in 0..100 {
    hotel = model.waived_hotel(u64(seed))
    for granted in hotel.waivers {
      before = search.book(Hotel { ..hotel, waivers: [] }, granted.stay)
      after = search.book(hotel, granted.stay)
      if after is none { refused += 1 }
      if before is not none and before != after { moved += 1 }
      if before is none and after is some(booking) {
        let_in += 1
        if booking.legs.size > 1 { joined += 1 }
      }
    }
  }

  expect let_in >= 300 and joined >= 50 and moved >= 100 and refused >= 300
}
