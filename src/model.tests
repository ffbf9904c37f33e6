// A slow model that tries every choice of plan for every night, and small hotels to try it on. It
// shares the library's types, but calls none of its functions.
import random
import time
import ./alternatives { Limits }
import ./calendar { Day, Period, Stay, Weekday }
import ./hotels { Booking, Hotel, Plan }
import ./restrictions { Restriction, Rule, Trigger }
import ./samples { during, march }
import ./verdicts { Reason }
import ./waivers { Waiver }

// Runs the calling test once for each kind of hotel.
pub fn each_hotel(seed: u64) -> Hotel {
  each(random_hotel(seed), patchwork_hotel(seed), capped_hotel(seed), waived_hotel(seed))
}

// The restrictions all begin from 1 to 10 March, so that they often overlap.
pub fn random_hotel(seed: u64) -> Hotel {
  var rng = random.new(seed), plans = List<Plan>()
  plan_count = 1 + rng.below(3)
  for index in 0..plan_count {
    var continues_on = List<Size>()
    for other in 0..plan_count {
      if rng.below(3) > 0 { continues_on.push(other) }
    }

    plans.push(Plan { name: "p{index}", restrictions: random_layer(edit rng, 8), continues_on })
  }

  Hotel { name: "h", max_nights: 1 + rng.below(5), restrictions: random_layer(edit rng, 3), plans }
}

// Few of `random_hotel`'s stays need a join. Here the plans take turns to be open, so many do.
pub fn patchwork_hotel(seed: u64) -> Hotel {
  var rng = random.new(seed), plans = List<Plan>()
  closures = patchwork(edit rng, 2 + rng.below(2))
  for index, layer in closures {
    var continues_on = List<Size>()
    for other in 0..closures.size {
      if rng.below(4) > 0 { continues_on.push(other) }
    }

    restrictions = layer + random_layer(edit rng, 2)
    plans.push(Plan { name: "p{index}", restrictions, continues_on })
  }

  Hotel { name: "h", max_nights: 3 + rng.below(3), restrictions: random_layer(edit rng, 2), plans }
}

// Here most plans have several maximums and odd nights closed, so a guest often has to leave one
// and return. It has from two plans to `most_plans`.
pub fn capped_hotel(seed: u64, most_plans: Size = 3, max_nights: Int = 5) -> Hotel {
  var rng = random.new(seed), plans = List<Plan>()
  plan_count = 2 + rng.below(most_plans - 1)
  for index in 0..plan_count {
    var continues_on = List<Size>(), restrictions = random_layer(edit rng, 2)
    for other in 0..plan_count {
      if rng.below(8) > 0 { continues_on.push(other) }
    }

    for day in 0..=20 {
      if rng.below(4) == 0 { restrictions.push(during(day, day, :closed)) }
    }

    for _ in 0..rng.below(5) {
      first = rng.below(12)
      trigger: Trigger = if rng.below(2) == 0 { :arrival } else { :any_night }
      most = 1 + rng.below(2 + max_nights / plan_count)
      restrictions.push(during(first, first + rng.below(14), :max_nights(most, trigger)))
    }

    plans.push(Plan { name: "p{index}", restrictions, continues_on })
  }

  Hotel { name: "h", max_nights, restrictions: random_layer(edit rng, 2), plans }
}

// One of the other hotels, with waivers for about half of its stays. Its closures share their
// labels with other restrictions, as its layers do with each other.
pub fn waived_hotel(seed: u64) -> Hotel {
  var rng = random.new(~seed)
  var hotel = match rng.below(3) {
    0 => random_hotel(seed)
    1 => patchwork_hotel(seed)
    else => capped_hotel(seed)
  }

  hotel.waivers = random_waivers(edit rng, 40, ["sample", "r0", "r1", "r2", "r3"], hotel.max_nights)
  hotel
}

// They may repeat a stay, or a label.
pub fn random_waivers(
  edit rng: random.Rng,
  count: Size,
  labels: [Text],
  longest: Int,
) -> List<Waiver> {
  var waivers = List<Waiver>()
  for _ in 0..count {
    arrival = march(rng.below(13))
    waivers.push(Waiver {
      stay: Stay { arrival, departure: arrival + 1 + rng.below(longest) },
      labels: List.filled_by(1 + rng.below(3), _ => labels[rng.below(labels.size)]),
    })
  }

  waivers
}

// Returns closures for each plan. They leave one open on each night from 1 to 14 March, and
// sometimes more than one.
pub fn patchwork(edit rng: random.Rng, plan_count: Size) -> List<List<Restriction>> {
  var layers = List.filled(plan_count, List<Restriction>()), first = 1
  while first <= 14 {
    last = first + rng.below(2)
    open = rng.below(plan_count)
    for plan in 0..plan_count {
      if plan != open and rng.below(5) > 0 { layers[plan].push(during(first, last, :closed)) }
    }

    first = last + 1
  }

  layers
}

pub fn random_layer(edit rng: random.Rng, most: Size) -> List<Restriction> {
  var layer = List<Restriction>()
  for index in 0..rng.below(most + 1) {
    first = march(1 + rng.below(10))
    skipped = rng.below(14)
    weekdays = Weekday.all.filter(weekday => Int(weekday) != skipped)
    trigger: Trigger = if rng.below(2) == 0 { :arrival } else { :any_night }
    rule: Rule = match rng.below(5) {
      0 => :closed
      1 => :no_arrival
      2 => :no_departure
      3 => :min_nights(2 + rng.below(3), trigger)
      else => :max_nights(1 + rng.below(3), trigger)
    }

    period = Period { first, last: first + rng.below(4), weekdays }
    layer.push(Restriction { label: "r{index}", period, rule })
  }

  layer
}

fn is_in_force(restriction: Restriction, day: Int) -> Bool {
  period = restriction.period
  weekday = time.Date.from_day_number(day).weekday()
  period.first <= day <= period.last and period.weekdays.any(each => Int(each) + 1 == weekday)
}

pub fn is_ever_in_force(restriction: Restriction) -> Bool {
  for day in restriction.period.first..=restriction.period.last {
    if is_in_force(restriction, day) { return true }
  }

  false
}

pub fn layer_allows(layer: [Restriction], arrival: Int, departure: Int) -> Bool {
  for restriction in layer {
    for day in arrival..=departure {
      if not is_in_force(restriction, day) { continue }
      is_tested = match restriction.rule {
        :no_arrival | :min_nights(_, :arrival) | :max_nights(_, :arrival) => day == arrival
        :no_departure => day == departure
        else => day != departure
      }

      is_met = match restriction.rule {
        :min_nights(least, _) => departure - arrival >= least
        :max_nights(most, _) => departure - arrival <= most
        else => false
      }

      if is_tested and not is_met { return false }
    }
  }

  true
}

pub fn labels_waived_for(hotel: Hotel, stay: Stay) -> List<Text> {
  var labels = List<Text>()
  for waiver in hotel.waivers {
    if waiver.stay.arrival == stay.arrival and waiver.stay.departure == stay.departure {
      for label in waiver.labels { labels.push_unique(label) }
    }
  }

  labels
}

fn with_waived_absent(hotel: Hotel, stay: Stay) -> Hotel {
  var rest = copy hotel
  for label in labels_waived_for(hotel, stay) {
    rest.restrictions.retain(each => each.label != label or each.rule == :closed)
    for at in 0..rest.plans.size {
      rest.plans[at].restrictions.retain(each => each.label != label or each.rule == :closed)
    }
  }

  rest
}

// `choice` has a plan for each night. This knows nothing of waivers.
fn allows(hotel: Hotel, arrival: Int, choice: [Size]) -> Bool {
  if choice.size > hotel.max_nights { return false }
  var start = 0
  for at, plan in choice {
    next = choice.get(at + 1)
    if next == plan { continue }
    if next is some(other) and not hotel.plans[plan].continues_on.has(other) { return false }
    if not layer_allows(hotel.plans[plan].restrictions, arrival + start, arrival + at + 1) {
      return false
    }

    start = at + 1
  }

  layer_allows(hotel.restrictions, arrival, arrival + choice.size)
    and not exceeds_a_maximum(hotel, arrival, choice)
}

fn exceeds_a_maximum(hotel: Hotel, arrival: Int, choice: [Size]) -> Bool {
  for at, plan in choice {
    begins_run = at == 0 or choice[at - 1] != plan
    for restriction in hotel.plans[plan].restrictions {
      if restriction.rule is :max_nights(most, trigger)
          and choice.count(each => each == plan) > most
          and (trigger == :any_night or begins_run)
          and is_in_force(restriction, arrival + at) {
        return true
      }
    }
  }

  false
}

pub fn allowed_choices(hotel: Hotel, stay: Stay) -> List<List<Size>> {
  if stay.departure - stay.arrival > hotel.max_nights { return [] }
  var choices: List<List<Size>> = [[]]
  for _ in stay.arrival..stay.departure {
    choices = choices.flat_map(choice => List.filled_by(hotel.plans.size, plan => choice + [plan]))
  }

  rest = with_waived_absent(hotel, stay)
  choices.filter(choice => allows(rest, stay.arrival, choice))
}

// Of the allowed choices with the fewest changes of plan, the one with the first plans, night by
// night.
pub fn best_choice(hotel: Hotel, stay: Stay) -> List<Size>? {
  choices = allowed_choices(hotel, stay)
  fewest = choices.map(choice => run_count(choice)).min()
  choices.filter(choice => run_count(choice) == fewest).min()
}

fn run_count(choice: [Size]) -> Int { choice.chunks_by(plan => plan).size }

// Lists, for each night, every plan that the booking puts it on.
pub fn choice_of(booking: Booking) -> List<Size> {
  booking.legs.flat_map(leg => List.filled(leg.stay.departure - leg.stay.arrival, leg.plan))
}

// Why the stay is refused, if it is.
pub fn reasons_against(whole: Hotel, stay: Stay) -> List<Reason> {
  hotel = with_waived_absent(whole, stay)
  var reasons = List<Reason>()
  if stay.departure - stay.arrival > hotel.max_nights { reasons.push(:too_long) }
  for restriction in hotel.restrictions {
    if not layer_allows([restriction], stay.arrival, stay.departure) {
      reasons.push(:by_hotel(restriction))
    }
  }

  if reasons.size > 0 { return reasons }
  for index, plan in hotel.plans {
    for restriction in plan.restrictions {
      if not layer_allows([restriction], stay.arrival, stay.departure) {
        reasons.push(:by_plan(index, restriction))
      }
    }
  }

  reasons
}

pub fn closest_stays(hotel: Hotel, wanted: Stay, limits: Limits) -> List<Stay> {
  reach = limits.max_distance
  var allowed = List<(Int, Int, Day, Day)>()
  for arrival in max(limits.earliest, wanted.arrival - reach)..=wanted.arrival + reach {
    for departure in arrival + 1..=wanted.departure + reach {
      change = (arrival - wanted.arrival).abs() + (departure - wanted.departure).abs()
      if change > reach or allowed_choices(hotel, Stay { arrival, departure }).is_empty() {
        continue
      }

      stretch = (departure - arrival) - (wanted.departure - wanted.arrival)
      penalty = if stretch < 0 { -2 * stretch } else { 0 }
      allowed.push((change + penalty, stretch.abs(), arrival, departure))
    }
  }

  allowed.sort()
  allowed.first_items(limits.count).map(each => Stay { arrival: each.2, departure: each.3 })
}

pub fn unsellable_nights(hotel: Hotel, span: Stay) -> List<Day> {
  var sold = Set<Int>()
  for arrival in span.arrival - hotel.max_nights..span.departure {
    for departure in arrival + 1..=arrival + hotel.max_nights {
      if allowed_choices(hotel, Stay { arrival, departure }).is_empty() { continue }
      for night in arrival..departure { sold.add(night) }
    }
  }

  var unsellable = List<Day>()
  for night in span.arrival..span.departure {
    is_shut =
      closes(hotel.restrictions, night) or hotel.plans.all(each => closes(each.restrictions, night))
    if not is_shut and not sold.has(night) { unsellable.push(night) }
  }

  unsellable
}

fn closes(layer: [Restriction], day: Int) -> Bool {
  layer.any(restriction => restriction.rule == :closed and is_in_force(restriction, day))
}
