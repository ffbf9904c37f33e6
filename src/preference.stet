// Chooses between two ways to book the same stay.
import ./hotels { Leg }

// Fewer legs come first. With equally few, it's the plan that's listed first on the first night
// where they differ. A booking is ahead of itself.
pub fn is_ahead(legs: [Leg], other: [Leg]) -> Bool {
  if legs.size != other.size { return legs.size < other.size }

  for at, leg in legs {
    rival = other[at]
    if leg.plan != rival.plan { return leg.plan < rival.plan }

    // The one that ends sooner moves to its next plan, while the other stays on this one.
    if leg.stay.departure < rival.stay.departure { return legs[at + 1].plan < rival.plan }
    if leg.stay.departure > rival.stay.departure { return leg.plan < other[at + 1].plan }
  }

  true
}
