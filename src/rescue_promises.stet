// Proves what happens when the booking office adds a rescue's waivers to its rules.
import ./audit { is_sellable, unsellable_nights }
import ./calendar { Day, Stay }
import ./candidates { Proposal, is_considered, is_proposal }
import ./chains { Chain, Grant, are_acceptable, is_grantable }
import ./hotels { Booking, Hotel, PlanIndex, differ_only_in_waivers, is_allowed, is_bookable }
import ./rescues { Rescue, is_only_in, rescue }
import ./verdicts

// Rules that are accepted still are, with any of a hotel's proposals added. They may already have
// those for other hotels.
pub proof fn proposals_are_accepted(
  chain: Chain,
  name: Text,
  hotel: Hotel,
  span: Stay,
  avoid: List<Text>,
  found: Rescue,
  before: List<Grant>,
  after: List<Grant>,
) {
  require chain.hotel(name) returns gathered and gathered == hotel
  require rescue(hotel, span, avoid) returns _, rescue(hotel, span, avoid) == found
  require are_acceptable(chain.max_nights, chain.listings, chain.restrictions, before)
  require every grant in after {
    before.has(grant)
      or (grant.hotel == name
        and any proposal in found.proposals { proposal.waiver == grant.waiver })
  }

  claim are_acceptable(chain.max_nights, chain.listings, chain.restrictions, after)

  prove every proposal in found.proposals {
    is_grantable(
      Grant { hotel: name, waiver: proposal.waiver },
      chain.max_nights,
      chain.listings,
      chain.restrictions,
    )
  } by {
    // It has a lost night, so it can't be booked as things are.
    prove not is_bookable(hotel, proposal.waiver.stay)
    proposal_is_grantable(chain, name, hotel, proposal)
  }
}

// With all of a hotel's proposals added, the same audit finds nothing.
pub proof fn proposals_are_enough(
  chain: Chain,
  name: Text,
  hotel: Hotel,
  span: Stay,
  avoid: List<Text>,
  found: Rescue,
  amended: Chain,
  rescued: Hotel,
) {
  require chain.hotel(name) returns gathered and gathered == hotel
  require rescue(hotel, span, avoid) returns _, rescue(hotel, span, avoid) == found
  require have_same_rules(chain, amended)
  require amended.hotel(name) returns gathered and gathered == rescued
  require every grant in chain.waivers { amended.waivers.has(grant) }
  require every proposal in found.proposals {
    any grant in amended.waivers { grant.hotel == name and grant.waiver == proposal.waiver }
  }

  claim unsellable_nights(rescued, span).is_empty()

  gathered_alike(chain, amended, name, hotel, rescued)
  prove every proposal in found.proposals { is_bookable(rescued, proposal.waiver.stay) } by {
    proposal_sells_its_stay(hotel, rescued, proposal)
  }

  prove every stay: Stay {
    if is_bookable(hotel, stay) { is_bookable(rescued, stay) }
  } by {
    still_bookable(hotel, rescued, stay)
  }

  prove every night in span.arrival..span.departure {
    audit.is_closed_on_purpose(rescued, night) or is_sellable(rescued, night)
  }
}

// With one of them left out, it finds something.
pub proof fn no_proposal_is_spare(
  chain: Chain,
  name: Text,
  hotel: Hotel,
  span: Stay,
  avoid: List<Text>,
  found: Rescue,
  left_out: Size,
  amended: Chain,
  rescued: Hotel,
) {
  require chain.hotel(name) returns gathered and gathered == hotel
  require rescue(hotel, span, avoid) returns _, rescue(hotel, span, avoid) == found
  require have_same_rules(chain, amended), left_out < found.proposals.size
  require amended.hotel(name) returns gathered and gathered == rescued
  require every grant in amended.waivers {
    chain.waivers.has(grant)
      or grant.hotel != name
      or any at, proposal in found.proposals { at != left_out and proposal.waiver == grant.waiver }
  }

  claim not unsellable_nights(rescued, span).is_empty()

  gathered_alike(chain, amended, name, hotel, rescued)
  prove any night in found.lost_nights { is_only_in(found.proposals, left_out, night) }
  prove every night in found.lost_nights {
    if is_only_in(found.proposals, left_out, night) { unsellable_nights(rescued, span).has(night) }
  } by {
    still_lost(hotel, rescued, night)
  }
}

// The office is asked to waive an avoided label only for a lost night that leaves no choice.
pub proof fn avoided_labels_are_a_last_resort(
  hotel: Hotel,
  span: Stay,
  avoid: List<Text>,
  found: Rescue,
  proposal: Proposal,
) {
  require rescue(hotel, span, avoid) returns _, rescue(hotel, span, avoid) == found
  require found.proposals.has(proposal), any label in proposal.waiver.labels { avoid.has(label) }
  claim any night in found.lost_nights {
    proposal.waiver.stay.has_night(night) and leaves_no_choice(hotel, span.arrival, avoid, night)
  }

  prove candidates.avoided_needed(hotel, Set.of(avoid), proposal.waiver.stay, proposal.plan) > 0
  prove every night in found.lost_nights {
    if rescues.is_best(
      hotel,
      Set.of(avoid),
      span.arrival,
      found.lost_nights,
      night,
      proposal.waiver.stay,
      proposal.plan,
    ) {
      proposal.waiver.stay.has_night(night) and leaves_no_choice(hotel, span.arrival, avoid, night)
    }
  }
}

// Each stay that could be proposed for the night has an avoided restriction in its way.
spec fn leaves_no_choice(hotel: Hotel, earliest: Day, avoid: [Text], night: Day) -> Bool {
  every stay: Stay {
    every plan: PlanIndex {
      if earliest <= stay.arrival <= night < stay.departure and is_considered(hotel, stay, plan) {
        any restriction in candidates.layers(hotel, plan) {
          avoid.has(restriction.label) and verdicts.is_in_the_way(restriction, hotel.waivers, stay)
        }
      }
    }
  }
}

spec fn have_same_rules(chain: Chain, other: Chain) -> Bool {
  other.max_nights == chain.max_nights
    and other.listings == chain.listings
    and other.restrictions == chain.restrictions
}

proof fn gathered_alike(chain: Chain, other: Chain, name: Text, hotel: Hotel, twin: Hotel) {
  require have_same_rules(chain, other)
  require chain.hotel(name) returns gathered and gathered == hotel
  require other.hotel(name) returns gathered and gathered == twin
  claim differ_only_in_waivers(hotel, twin)
}

// It has a label, or its stay could have been booked already.
proof fn proposal_is_grantable(chain: Chain, name: Text, hotel: Hotel, proposal: Proposal) {
  require chain.hotel(name) returns gathered and gathered == hotel
  require is_proposal(hotel, proposal), not is_bookable(hotel, proposal.waiver.stay)
  claim is_grantable(
    Grant { hotel: name, waiver: proposal.waiver },
    chain.max_nights,
    chain.listings,
    chain.restrictions,
  )

  verdicts.one_plan_is_enough(hotel, proposal.waiver.stay, proposal.plan)
  prove every restriction in candidates.layers(hotel, proposal.plan) {
    if verdicts.is_in_the_way(restriction, hotel.waivers, proposal.waiver.stay) {
      proposal.waiver.labels.has(restriction.label)
    }
  }

  prove proposal.waiver.labels.size > 0
  prove every listing in chain.listings {
    if listing.name == name {
      every label in proposal.waiver.labels {
        chains.is_waivable(label, listing, chain.restrictions)
      }
    }
  } by {
    prove hotel.plans.map(plan => plan.name).has(hotel.plans[proposal.plan].name)
    prove every restriction in candidates.layers(hotel, proposal.plan) {
      restriction.rule is :closed
        or chains.is_waivable(restriction.label, listing, chain.restrictions)
    }
  }
}

proof fn proposal_sells_its_stay(hotel: Hotel, rescued: Hotel, proposal: Proposal) {
  require differ_only_in_waivers(hotel, rescued), is_proposal(hotel, proposal)
  require rescued.waivers.has(proposal.waiver),
    every waiver in hotel.waivers { rescued.waivers.has(waiver) }
  claim is_bookable(rescued, proposal.waiver.stay)

  verdicts.one_plan_is_enough(rescued, proposal.waiver.stay, proposal.plan)
}

proof fn still_bookable(hotel: Hotel, other: Hotel, stay: Stay) {
  require differ_only_in_waivers(hotel, other)
  require every waiver in hotel.waivers {
    if waiver.stay == stay { other.waivers.has(waiver) }
  }

  claim if is_bookable(hotel, stay) { is_bookable(other, stay) }

  prove every booking: Booking {
    if booking.stay == stay and is_allowed(hotel, booking) { is_allowed(other, booking) }
  } by {
    hotels.waiving_more_allows_more(hotel, other, booking)
  }
}

proof fn still_lost(hotel: Hotel, rescued: Hotel, night: Day) {
  require differ_only_in_waivers(hotel, rescued), not is_sellable(hotel, night)
  require every waiver in rescued.waivers {
    hotel.waivers.has(waiver) or not waiver.stay.has_night(night)
  }

  claim not is_sellable(rescued, night)

  prove every stay: Stay {
    if stay.has_night(night) { not is_bookable(rescued, stay) }
  } by {
    still_bookable(rescued, hotel, stay)
  }
}
