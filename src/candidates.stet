// Lists the stays on a single plan that a waiver could sell, and what each would need waived.
import ./calendar { Day, Stay }
import ./hotels { Hotel, PlanIndex }
import ./restrictions { Restriction, near }
import ./verdicts { Reason, broken }
import ./waivers { Waiver, waived_labels }

// `label_count` is how many different labels it needs, beyond those already waived for it.
pub data Candidate { stay: Stay, plan: PlanIndex, label_count: Size }

// A waiver that would sell its stay on the plan, and the restrictions that it would lift.
pub data Proposal { waiver: Waiver, plan: PlanIndex, obstacles: List<Reason> }

// Returns the candidates that arrive on the window's first day, and leave within it after the
// night.
pub fn arriving(hotel: Hotel, window: Stay, night: Day) -> List<Candidate> {
  // A plan may have a restriction for each day of the year, and they're tested for each departure.
  shared = near(window, hotel.restrictions)
  by_plan = hotel.plans.map(plan => shared + near(window, plan.restrictions))

  var found = List<Candidate>()
  for departure in night + 1..window.departure + 1 {
    stay = Stay { arrival: window.arrival, departure }
    waived = waived_labels(hotel.waivers, stay)
    for plan, restrictions in by_plan {
      if count_labels(restrictions, stay, waived) is some(label_count) {
        found.push(Candidate { stay, plan, label_count })
      }
    }
  }

  found
}

// Returns none if one of the restrictions closes a night of the stay.
fn count_labels(restrictions: [Restriction], stay: Stay, waived: Set<Text>) -> Size? {
  var labels = Set<Str>()
  for restriction in restrictions {
    if not restriction.refuses(stay) { continue }
    if restriction.rule is :closed { return none }
    if not waived.has(restriction.label) { labels.add(restriction.label) }
  }

  labels.size
}

pub fn propose(hotel: Hotel, stay: Stay, plan: PlanIndex) -> Proposal {
  of_hotel = broken(hotel.restrictions, hotel.waivers, stay)
  of_plan = broken(hotel.plans[plan].restrictions, hotel.waivers, stay)
  labels = Set.of((of_hotel + of_plan).map(restriction => restriction.label)).keys()
  obstacles = of_hotel.map(restriction => Reason.by_hotel(restriction))
    + of_plan.map(restriction => Reason.by_plan(plan, restriction))
  Proposal { waiver: Waiver { stay, labels }, plan, obstacles }
}
