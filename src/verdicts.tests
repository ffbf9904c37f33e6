import ./model
import ./samples { during, hotel_with, plan, stay }

test "a refusal lists every restriction of the hotel that the stay breaks" {
  festival = during(10, 10, :no_arrival)
  closure = during(17, 17, :closed)
  hotel = hotel_with([festival, during(18, 18, :closed), closure], [plan([festival])])
  expect check(hotel, stay(10, 18))
    == :refused([:too_long, :by_hotel(festival), :by_hotel(closure)])
}

test "if only the plans are in the way, a refusal has the reasons of each" {
  minimum = during(10, 12, :min_nights(3, :arrival))
  closure = during(11, 11, :closed)
  hotel = hotel_with([], [plan([minimum]), plan([closure])])
  expect check(hotel, stay(10, 12)) == :refused([:by_plan(0, minimum), :by_plan(1, closure)])
  expect check(hotel, stay(10, 13))
    == :accepted(Booking { stay: stay(10, 13), legs: [Leg { plan: 0, stay: stay(10, 13) }] })
}

test "refuses just what the model does, with the same reasons in the same order" (seed: u64) {
  hotel = model.each_hotel(seed)
  for arrival in 0..=12 {
    for nights in 1..=6 {
      wanted = stay(arrival, arrival + nights)
      if model.allowed_choices(hotel, wanted).is_empty() {
        expect check(hotel, wanted) == :refused(model.reasons_against(hotel, wanted))
      } else {
        expect check(hotel, wanted) is :accepted(_)
      }
    }
  }
}
