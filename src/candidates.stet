// Lists the stays on a single plan that a waiver could sell, and what each would need waived.
import ./calendar { Day, Stay }
import ./hotels { Hotel, PlanIndex }
import ./restrictions { Restriction, near, obeys, refuse_alike }
import ./verdicts { Reason, broken, is_in_the_way }
import ./waivers { Waiver, waived_labels }

// `label_count` is how many different labels it needs, beyond those already waived for it, and
// `avoided_count` is how many of those are to be avoided.
pub data Candidate { stay: Stay, plan: PlanIndex, label_count: Size, avoided_count: Size }

// A waiver that would sell its stay on the plan, and the restrictions that it would lift.
pub data Proposal { waiver: Waiver, plan: PlanIndex, obstacles: List<Reason> }

// The stay is within the maximum length, and has no night that's closed for the hotel or the plan.
pub spec fn is_considered(hotel: Hotel, stay: Stay, plan: PlanIndex) -> Bool {
  plan < hotel.plans.size
    and stay.departure - stay.arrival <= hotel.max_nights
    and is_open_for(stay, layers(hotel, plan))
}

spec fn is_open_for(stay: Stay, restrictions: [Restriction]) -> Bool {
  every restriction in restrictions {
    if restriction.rule is :closed { obeys(stay, restriction) }
  }
}

pub spec fn layers(hotel: Hotel, plan: PlanIndex) -> [Restriction] {
  if plan >= hotel.plans.size { return [] }
  hotel.restrictions + hotel.plans[plan].restrictions
}

pub spec fn needs(label: Text, restrictions: [Restriction], waivers: [Waiver], stay: Stay) -> Bool {
  any restriction in restrictions {
    restriction.label == label and is_in_the_way(restriction, waivers, stay)
  }
}

// These are the labels of the restrictions that are in the stay's way, once each.
pub spec fn are_needed(
  labels: [Text],
  restrictions: [Restriction],
  waivers: [Waiver],
  stay: Stay,
) -> Bool {
  labels.all_distinct(label => label) and every label: Text {
    labels.has(label) == needs(label, restrictions, waivers, stay)
  }
}

spec fn needed_labels(restrictions: [Restriction], waivers: [Waiver], stay: Stay) -> [Text] {
  claim are_needed(result, restrictions, waivers, stay)

  last = restrictions.last() else return []
  before = needed_labels(restrictions[..restrictions.size - 1], waivers, stay)
  if before.has(last.label) or not is_in_the_way(last, waivers, stay) { return before }
  before + [last.label]
}

// How many different labels the stay needs on the plan.
pub spec fn labels_needed(hotel: Hotel, stay: Stay, plan: PlanIndex) -> Int {
  needed_labels(layers(hotel, plan), hotel.waivers, stay).size
}

// How many of those are to be avoided.
pub spec fn avoided_needed(hotel: Hotel, avoided: Set<Text>, stay: Stay, plan: PlanIndex) -> Int {
  claim result >= 0
  claim (result > 0) == any restriction in layers(hotel, plan) {
    avoided.has(restriction.label) and is_in_the_way(restriction, hotel.waivers, stay)
  }

  needed_labels(layers(hotel, plan), hotel.waivers, stay).count(label => avoided.has(label))
}

pub spec fn is_candidate(hotel: Hotel, avoided: Set<Text>, candidate: Candidate) -> Bool {
  is_considered(hotel, candidate.stay, candidate.plan)
    and candidate.label_count == labels_needed(hotel, candidate.stay, candidate.plan)
    and candidate.avoided_count == avoided_needed(hotel, avoided, candidate.stay, candidate.plan)
}

pub spec fn lists(found: [Candidate], stay: Stay, plan: PlanIndex) -> Bool {
  any candidate in found { candidate.stay == stay and candidate.plan == plan }
}

// Returns the candidates that arrive on the window's first day, and leave within it after the
// night.
pub fn arriving(hotel: Hotel, avoided: Set<Text>, window: Stay, night: Day) -> List<Candidate> {
  proved require window.has_night(night) and window.nights() <= hotel.max_nights
  claim every candidate in result {
    is_candidate(hotel, avoided, candidate)
      and candidate.stay.arrival == window.arrival
      and candidate.stay.departure > night
  }

  claim every stay: Stay {
    every plan: PlanIndex {
      if stay.arrival == window.arrival
          and night < stay.departure <= window.departure
          and is_considered(hotel, stay, plan) {
        lists(result, stay, plan)
      }
    }
  }

  // A plan may have a restriction for each day of the year, and they're tested for each departure.
  shared = near(window, hotel.restrictions)
  by_plan = hotel.plans.map(plan => shared + near(window, plan.restrictions))

  var found = List<Candidate>()
  for departure in night + 1..window.departure + 1 {
    invariant every candidate in found {
      is_candidate(hotel, avoided, candidate)
        and candidate.stay.arrival == window.arrival
        and candidate.stay.departure > night
    }

    invariant every stay: Stay {
      every plan: PlanIndex {
        if stay.arrival == window.arrival
            and night < stay.departure < departure
            and is_considered(hotel, stay, plan) {
          lists(found, stay, plan)
        }
      }
    }

    found += on_each_plan(hotel, avoided, by_plan, Stay { arrival: window.arrival, departure })
  }

  found
}

fn on_each_plan(
  hotel: Hotel,
  avoided: Set<Text>,
  by_plan: [List<Restriction>],
  stay: Stay,
) -> List<Candidate> {
  proved require stay.nights() <= hotel.max_nights and by_plan.size == hotel.plans.size
  proved require every plan, nearby in by_plan { refuse_alike(stay, nearby, layers(hotel, plan)) }
  claim every candidate in result {
    is_candidate(hotel, avoided, candidate) and candidate.stay == stay
  }

  claim every plan: PlanIndex {
    if is_considered(hotel, stay, plan) { lists(result, stay, plan) }
  }

  waived = waived_labels(hotel.waivers, stay)
  var found = List<Candidate>()
  for plan, restrictions in by_plan {
    invariant every candidate in found {
      is_candidate(hotel, avoided, candidate) and candidate.stay == stay
    }

    invariant every done in 0..plan {
      if is_considered(hotel, stay, done) { lists(found, stay, done) }
    }

    labels = labels_against(stay, restrictions, waived) else continue
    prove are_needed(labels.keys(), layers(hotel, plan), hotel.waivers, stay)
    proof counts_needed(labels.keys(), hotel, stay, plan)
    proof counts_avoided(labels.keys(), hotel, avoided, stay, plan)
    avoided_count = labels.count(label => avoided.has(label))
    found.push(Candidate { stay, plan, label_count: labels.size, avoided_count })
  }

  found
}

// Returns none if one of the restrictions closes a night of the stay.
fn labels_against(stay: Stay, restrictions: [Restriction], waived: Set<Text>) -> Set<Str>? {
  claim (result is not none) == is_open_for(stay, restrictions)
  claim if result is some(labels) {
    every label: Text {
      labels.has(label)
        == (not waived.has(label) and any restriction in restrictions {
          restriction.label == label and not obeys(stay, restriction)
        })
    }
  }

  var labels = Set<Str>()
  for restriction in restrictions {
    if not restriction.refuses(stay) { continue }
    if restriction.rule is :closed { return none }
    if not waived.has(restriction.label) { labels.add(restriction.label) }
  }

  labels
}

// It has just the restrictions that are in the way of its stay on its plan, and their labels.
pub spec fn is_proposal(hotel: Hotel, proposal: Proposal) -> Bool {
  stay = proposal.waiver.stay
  is_considered(hotel, stay, proposal.plan)
    and are_needed(proposal.waiver.labels, layers(hotel, proposal.plan), hotel.waivers, stay)
    and proposal.waiver.labels.size == labels_needed(hotel, stay, proposal.plan)
    and every reason: Reason {
      proposal.obstacles.has(reason)
        == (verdicts.is_true_of(reason, hotel, stay)
          and if reason is :by_plan(plan, _) { plan == proposal.plan })
    }
}

pub fn propose(hotel: Hotel, stay: Stay, plan: PlanIndex) -> Proposal {
  proved require is_considered(hotel, stay, plan)
  claim result.waiver.stay == stay and result.plan == plan and is_proposal(hotel, result)

  of_hotel = broken(hotel.restrictions, hotel.waivers, stay)
  of_plan = broken(hotel.plans[plan].restrictions, hotel.waivers, stay)
  labels = Set.of((of_hotel + of_plan).map(restriction => restriction.label)).keys()
  proof counts_needed(labels, hotel, stay, plan)
  obstacles = of_hotel.map(restriction => Reason.by_hotel(restriction))
    + of_plan.map(restriction => Reason.by_plan(plan, restriction))
  Proposal { waiver: Waiver { stay, labels }, plan, obstacles }
}

proof fn counts_needed(labels: [Text], hotel: Hotel, stay: Stay, plan: PlanIndex) {
  require are_needed(labels, layers(hotel, plan), hotel.waivers, stay)
  claim labels.size == labels_needed(hotel, stay, plan)

  needed = needed_labels(layers(hotel, plan), hotel.waivers, stay)
  pigeonhole(labels, label => label, needed)
  pigeonhole(needed, label => label, labels)
}

proof fn counts_avoided(
  labels: [Text],
  hotel: Hotel,
  avoided: Set<Text>,
  stay: Stay,
  plan: PlanIndex,
) {
  require are_needed(labels, layers(hotel, plan), hotel.waivers, stay)
  claim labels.count(label => avoided.has(label)) == avoided_needed(hotel, avoided, stay, plan)

  found = labels.filter(label => avoided.has(label))
  needed =
    needed_labels(layers(hotel, plan), hotel.waivers, stay).filter(label => avoided.has(label))
  pigeonhole(found, label => label, needed)
  pigeonhole(needed, label => label, found)
}
