// Small hotels seldom have enough routes for a search to go by shares, so these ask directly.
import random
import ./calendar { Period, Stay, Weekday }
import ./hotels { Hotel }
import ./model
import ./restrictions { Restriction, Trigger }
import ./samples { during, march, plan, stay }

fn counting_all(plans: [Plan], window: Stay, pick: routes.Pick) -> Search<Counters> {
  Search { plans, window, pick, meter: Counters.for_all(plans) }
}

fn drafts_for(plans: [Plan], window: Stay) -> List<Booking> {
  Search { plans, window, pick: :first_found, meter: Counters {} }.bookings()
}

test "books just what the model allows, on the plans that it picks" (seed: u64, start: u8) {
  drawn = each(
    model.capped_hotel(seed, 2, 10),
    model.capped_hotel(seed, 4, 5),
    model.patchwork_hotel(seed),
  )
  hotel = Hotel { ..drawn, restrictions: [] }
  window = stay(start % 10, start % 10 + hotel.max_nights)
  drafts = drafts_for(hotel.plans, window)
  stays = List.filled_by(hotel.max_nights, more => stay(start % 10, start % 10 + more + 1))
  best = rebook(counting_all(hotel.plans, window, :best), drafts)
  expect best.map(booking => model.choice_of(booking))
    == stays.filter_map(wanted => model.best_choice(hotel, wanted))

  first = rebook(counting_all(hotel.plans, window, :first_found), drafts)
  expect first.map(booking => booking.stay) == best.map(booking => booking.stay)
}

test "books what a single search does, with maximums by weekday" (seed: u64) {
  var rng = random.new(seed), plans = List<Plan>()
  for _ in 0..4 {
    restrictions = Weekday.all.map(weekday => {
      trigger: Trigger = if rng.below(3) == 0 { :arrival } else { :any_night }
      period = Period { first: march(1), last: march(31), weekdays: [weekday] }
      Restriction { label: "cap", period, rule: :max_nights(1 + rng.below(5), trigger) }
    })

    plans.push(plan(restrictions, List.filled_by(6, _ => PlanIndex(rng.below(4)))))
  }

  search = counting_all(plans, stay(1, 14), :best)
  expect rebook(search, drafts_for(plans, search.window)) == search.bookings()
}
