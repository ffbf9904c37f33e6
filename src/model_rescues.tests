// A slow model of a rescue, and hotels that lose many nights. The model ranks every stay for each
// lost night afresh, as NOTES.md describes, and drops the spare proposals only at the end.
import random
import ./calendar { Day, Stay }
import ./candidates { Proposal }
import ./hotels { Hotel }
import ./model
import ./restrictions { Restriction, Rule }
import ./samples { during, labeled }
import ./verdicts { Reason }
import ./waivers { Waiver }

// Most of the other hotels lose few nights. This adds restrictions that lose many.
pub fn troubled_hotel(seed: u64) -> Hotel {
  var rng = random.new(seed +% 1), hotel = model.waived_hotel(seed)
  hotel.waivers.truncate(rng.below(2) * rng.below(40))
  for _ in 0..2 + rng.below(12) {
    first = rng.below(16)
    rule: Rule = match rng.below(5) {
      0 => :no_arrival
      1 => :no_departure
      2 => :min_nights(2 + rng.below(5), :arrival)
      3 => :min_nights(2 + rng.below(5), :any_night)
      else => :max_nights(1 + rng.below(2), :any_night)
    }

    hotel.restrictions.push(labeled("r{rng.below(8)}", during(first, first + rng.below(6), rule)))
  }

  hotel
}

// Returns the proposals in the order made, before any is dropped.
pub fn all_made(hotel: Hotel, span: Stay, avoid: [Text] = []) -> List<Proposal> {
  lost = model.unsellable_nights(hotel, span)
  var made = List<Proposal>()
  loop {
    left = lost.filter(night => not is_in_any(made, night))
    night = left.min() else return made
    var ranked = List<((Int, Int, Int, Int, Int), Proposal)>()
    for arrival in max(span.arrival, night - hotel.max_nights)..=night {
      for departure in night + 1..=arrival + hotel.max_nights {
        for plan in 0..hotel.plans.size {
          proposal = proposal_for(hotel, Stay { arrival, departure }, plan) else continue
          gained = left.count(each => arrival <= each < departure)
          key = (proposal.waiver.labels.size, -gained, departure - arrival, arrival, plan)
          ranked.push((key, proposal))
        }
      }
    }

    // It passes over those that need an avoided label. If that leaves none, it puts up with one,
    // and so on.
    if ranked.is_empty() { panic("the model has a stay for each open night") }
    for tolerated in 0..=avoid.size {
      kept =
        ranked.filter(each => each.1.waiver.labels.count(label => avoid.has(label)) <= tolerated)
      best = kept.min_by(each => each.0) else continue
      made.push(best.1)
      break
    }
  }
}

pub fn proposals(hotel: Hotel, span: Stay, avoid: [Text] = []) -> List<Proposal> {
  without_spares(all_made(hotel, span, avoid), model.unsellable_nights(hotel, span))
}

pub fn without_spares(made: [Proposal], lost: [Day]) -> List<Proposal> {
  var remaining = copy made, at = 0
  while at < remaining.size {
    others = remaining[..at] + remaining[at + 1..]
    if lost.all(night => not is_in_any([remaining[at]], night) or is_in_any(others, night)) {
      _ = remaining.remove(at)
    } else {
      at += 1
    }
  }

  remaining.sorted_by(proposal => proposal.waiver.stay.arrival)
}

fn is_in_any(made: [Proposal], night: Day) -> Bool {
  made.any(each => each.waiver.stay.arrival <= night < each.waiver.stay.departure)
}

fn proposal_for(hotel: Hotel, stay: Stay, plan: Size) -> Proposal? {
  waived = model.labels_waived_for(hotel, stay)
  var labels = List<Text>(), obstacles = List<Reason>()
  for at, restriction in hotel.restrictions + hotel.plans[plan].restrictions {
    if model.layer_allows([restriction], stay.arrival, stay.departure) { continue }
    if restriction.rule == :closed { return none }
    if waived.has(restriction.label) { continue }
    labels.push_unique(restriction.label)
    obstacles.push(
      if at < hotel.restrictions.size {
        :by_hotel(restriction)
      } else {
        :by_plan(plan, restriction)
      }
    )
  }

  Proposal { waiver: Waiver { stay, labels }, plan, obstacles }
}
