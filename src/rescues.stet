// Proposes waivers that would sell the nights that an audit finds.
import ./audit { is_closed_on_purpose }
import ./calendar { Day, Stay, last_day }
import ./candidates {
  Candidate, Proposal, avoided_needed, is_candidate, is_considered, is_proposal, labels_needed,
  lists,
}
import ./hotels { Hotel, PlanIndex }

// The proposals are in order of arrival.
pub data Rescue { lost_nights: List<Day>, proposals: List<Proposal> }

// A stay that's to be proposed, with a lost night that none of the others has.
data Choice { candidate: Candidate, own_night: Day }

// Audits the span, and proposes waivers for the nights that are lost. None arrives before the span.
// One needs a label from `avoid` only if it has a lost night for which every stay does.
pub fn rescue(hotel: Hotel, span: Stay, avoid: [Text] = []) -> Rescue {
  spec lost = audit.unsellable_nights(hotel, span)

  claim never panics
  claim terminates
  claim result.lost_nights == lost
  claim every proposal in result.proposals {
    is_proposal(hotel, proposal) and any night in lost {
      is_best(hotel, Set.of(avoid), span.arrival, lost, night, proposal.waiver.stay, proposal.plan)
    }
  }

  claim every i in 1..result.proposals.size {
    result.proposals[i - 1].waiver.stay.arrival < result.proposals[i].waiver.stay.arrival
  }

  // Each lost night is in a proposal, and each proposal has one that's in no other.
  claim every night in lost {
    any proposal in result.proposals { proposal.waiver.stay.has_night(night) }
  }

  claim every at in 0..result.proposals.size {
    any night in lost { is_only_in(result.proposals, at, night) }
  }

  lost_nights = audit.unsellable_nights(hotel, span)
  chosen = choose(hotel, Set.of(avoid), span.arrival, lost_nights)
  proposals =
    chosen.map(choice => candidates.propose(hotel, choice.candidate.stay, choice.candidate.plan))
  prove every at, choice in chosen { is_only_in(proposals, at, choice.own_night) }
  Rescue { lost_nights, proposals }
}

pub spec fn is_only_in(proposals: [Proposal], at: Int, night: Day) -> Bool {
  every other, proposal in proposals { proposal.waiver.stay.has_night(night) == (other == at) }
}

// No stay that's considered for the night goes ahead of this one, when the lost nights before that
// night are all that earlier proposals include.
pub spec fn is_best(
  hotel: Hotel,
  avoided: Set<Text>,
  earliest: Day,
  lost: [Day],
  night: Day,
  stay: Stay,
  plan: PlanIndex,
) -> Bool {
  opaque

  earliest <= stay.arrival <= night < stay.departure and every rival: Stay {
    every other: PlanIndex {
      if earliest <= rival.arrival <= night < rival.departure
          and is_considered(hotel, rival, other) {
        not goes_ahead(hotel, avoided, lost, night, rival, other, stay, plan)
      }
    }
  }
}

spec fn goes_ahead(
  hotel: Hotel,
  avoided: Set<Text>,
  lost: [Day],
  night: Day,
  stay: Stay,
  plan: PlanIndex,
  rival: Stay,
  other: PlanIndex,
) -> Bool {
  if avoided_needed(hotel, avoided, stay, plan) != avoided_needed(hotel, avoided, rival, other) {
    avoided_needed(hotel, avoided, stay, plan) < avoided_needed(hotel, avoided, rival, other)
  } else if labels_needed(hotel, stay, plan) != labels_needed(hotel, rival, other) {
    labels_needed(hotel, stay, plan) < labels_needed(hotel, rival, other)
  } else if nights_gained(lost, night, stay) != nights_gained(lost, night, rival) {
    nights_gained(lost, night, stay) > nights_gained(lost, night, rival)
  } else if stay.departure - stay.arrival != rival.departure - rival.arrival {
    stay.departure - stay.arrival < rival.departure - rival.arrival
  } else if stay.arrival != rival.arrival {
    stay.arrival < rival.arrival
  } else {
    plan < other
  }
}

spec fn nights_gained(lost: [Day], night: Day, stay: Stay) -> Int {
  lost.count(each => night <= each < stay.departure)
}

spec fn is_rising(nights: [Day]) -> Bool {
  every j in 0..nights.size {
    every i in 0..j { nights[i] < nights[j] }
  }
}

// Each choice has its own night, which comes after the stays before it and before those after it.
spec fn are_apart(chosen: [Choice]) -> Bool {
  every choice in chosen { choice.candidate.stay.has_night(choice.own_night) }
    and every j in 0..chosen.size {
      every i in 0..j {
        chosen[i].candidate.stay.departure <= chosen[j].own_night
          and chosen[i].own_night < chosen[j].candidate.stay.arrival
      }
    }
}

// One of the choices has the night, and no earlier than its own.
spec fn is_owned(chosen: [Choice], night: Day) -> Bool {
  any choice in chosen { choice.own_night <= night < choice.candidate.stay.departure }
}

spec fn is_chosen(
  hotel: Hotel,
  avoided: Set<Text>,
  earliest: Day,
  lost: [Day],
  candidate: Candidate,
) -> Bool {
  opaque

  is_candidate(hotel, avoided, candidate) and any night in lost {
    is_best(hotel, avoided, earliest, lost, night, candidate.stay, candidate.plan)
  }
}

// Takes the best stay for each lost night that no stay includes yet.
fn choose(hotel: Hotel, avoided: Set<Text>, earliest: Day, lost: [Day]) -> List<Choice> {
  proved require is_rising(lost) and every night in lost {
    earliest <= night < last_day and not is_closed_on_purpose(hotel, night)
  }

  claim never panics
  claim are_apart(result) and every night in lost { is_owned(result, night) }
  claim every choice in result {
    lost.has(choice.own_night) and is_chosen(hotel, avoided, earliest, lost, choice.candidate)
  }

  var chosen = List<Choice>(), open = List<Candidate>(), untried: Day = earliest
  for at, night in lost {
    // Nearby nights share most of their candidates, so `open` keeps those of the last night tried.
    invariant are_open(hotel, avoided, open, earliest, untried)

    // No choice is spare.
    invariant are_apart(chosen)

    // No night so far is left lost.
    invariant every done in lost[..at] { is_owned(chosen, done) }
    invariant earliest <= untried and every later in lost[at..] { untried <= later }
    invariant every choice in chosen { choice.own_night < untried }

    if chosen.last() is some(last) and night < last.candidate.stay.departure { continue }

    move_on(edit open, hotel, avoided, earliest, untried, night)
    untried = night + 1
    add_choice(edit chosen, best_of(open, hotel, avoided, earliest, lost, at), night)
  }

  chosen
}

// These are the candidates that arrive from `earliest` on, and have the night before `untried`.
spec fn are_open(
  hotel: Hotel,
  avoided: Set<Text>,
  open: [Candidate],
  earliest: Day,
  untried: Day,
) -> Bool {
  every candidate in open {
    is_candidate(hotel, avoided, candidate)
      and earliest <= candidate.stay.arrival < untried <= candidate.stay.departure
  }
    and every stay: Stay {
      every plan: PlanIndex {
        if earliest <= stay.arrival < untried <= stay.departure
            and is_considered(hotel, stay, plan) {
          lists(open, stay, plan)
        }
      }
    }
}

// Changes `open` to the candidates that include the night.
fn move_on(
  edit open: List<Candidate>,
  hotel: Hotel,
  avoided: Set<Text>,
  earliest: Day,
  untried: Day,
  night: Day,
) {
  proved require earliest <= untried <= night < last_day
    and are_open(hotel, avoided, open, earliest, untried)
  claim are_open(hotel, avoided, open, earliest, night + 1)

  open.retain(candidate => candidate.stay.departure > night)
  window = audit.open_window(hotel, night)
  prove every stay: Stay {
    every plan: PlanIndex {
      if stay.has_night(night) and is_considered(hotel, stay, plan) {
        window.arrival <= stay.arrival and stay.departure <= window.departure
      }
    }
  }

  for arrival in max(untried, window.arrival)..night + 1 {
    invariant every stay: Stay {
      every plan: PlanIndex {
        if earliest <= stay.arrival < arrival
            and stay.departure > night
            and is_considered(hotel, stay, plan) {
          lists(open, stay, plan)
        }
      }
    }

    departure = arrival + min(hotel.max_nights, window.departure - arrival)
    open += candidates.arriving(hotel, avoided, Stay { arrival, departure }, night)
  }
}

// Returns the best of the candidates for the lost night at this position. Only its claims need the
// hotel and the earliest day.
fn best_of(
  open: [Candidate],
  hotel: Hotel,
  avoided: Set<Text>,
  earliest: Day,
  lost: [Day],
  at: Size,
) -> Candidate {
  proved require is_rising(lost) and at < lost.size and earliest <= lost[at] < last_day
  proved require not is_closed_on_purpose(hotel, lost[at])
    and are_open(hotel, avoided, open, earliest, lost[at] + 1)
  claim never panics
  claim result.stay.has_night(lost[at]) and is_chosen(hotel, avoided, earliest, lost, result)

  proof open_is_considered(hotel, lost[at])
  best = open.min_by(candidate => rank(candidate, lost, at))
    else panic("a lost night is open on some plan")
  prove is_best(hotel, avoided, earliest, lost, lost[at], best.stay, best.plan)
  best
}

// The lowest is the best. The lost nights from `at` on are those that no stay includes yet.
fn rank(candidate: Candidate, lost: [Day], at: Size) -> (Int, Int, Int, Int, Int, Int) {
  proved require is_rising(lost) and at < lost.size
  claim never panics
  claim result.2 == -nights_gained(lost, lost[at], candidate.stay)

  stay = candidate.stay
  gained = lost[at..].partition_point(night => night < stay.departure)
  (
    candidate.avoided_count,
    candidate.label_count,
    -gained,
    stay.nights(),
    stay.arrival,
    candidate.plan,
  )
}

// Adds the stay, and drops those that it makes spare. It leaves later than they all do, so it has
// every night of theirs from its arrival on. And a choice's earlier lost nights are all in the
// choices before it. So this drops just what going through them in order at the end would.
fn add_choice(edit chosen: List<Choice>, candidate: Candidate, night: Day) {
  proved require are_apart(chosen) and candidate.stay.has_night(night)
  proved require every choice in chosen { choice.candidate.stay.departure <= night }
  claim are_apart(chosen)
  claim every choice in chosen {
    (old chosen).has(choice)
      or (choice.candidate == candidate
        and (choice.own_night == night
          or any earlier in old chosen { earlier.own_night == choice.own_night }))
  }

  claim every day: Day {
    if day == night or is_owned(old chosen, day) { is_owned(chosen, day) }
  }

  var own_night = night
  while chosen.last() is some(last) and last.own_night >= candidate.stay.arrival {
    decreases chosen.size
    invariant own_night
      == if chosen.size < (old chosen).size { (old chosen)[chosen.size].own_night } else { night }

    own_night = last.own_night
    _ = chosen.pop()
  }

  chosen.push(Choice { candidate, own_night })
}

proof fn open_is_considered(hotel: Hotel, night: Day) {
  require night < last_day, not is_closed_on_purpose(hotel, night)
  claim any plan in 0..hotel.plans.size {
    is_considered(hotel, Stay { arrival: night, departure: night + 1 }, plan)
  }
}
