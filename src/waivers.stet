// Exceptions to the restrictions, each for one stay.
import ./calendar { Stay }
import ./restrictions { Restriction }

// Restrictions with these labels don't apply to a stay with exactly these dates. Closures still do.
pub data Waiver { stay: Stay, labels: List<Text> }

pub spec fn is_waived(waivers: [Waiver], stay: Stay, restriction: Restriction) -> Bool {
  restriction.rule is not :closed
    and any waiver in waivers { waiver.stay == stay and waiver.labels.has(restriction.label) }
}

// Returns the labels of the stay's waivers, once each and in the order written.
pub fn waived_labels(waivers: [Waiver], stay: Stay) -> Set<Text> {
  claim every label: Text {
    result.has(label) == any waiver in waivers { waiver.stay == stay and waiver.labels.has(label) }
  }

  Set.of(waivers.filter(waiver => waiver.stay == stay).flat_map(waiver => waiver.labels))
}

pub fn lifts(labels: Set<Text>, restriction: Restriction) -> Bool {
  restriction.rule is not :closed and labels.has(restriction.label)
}

// Leaves out the restrictions that are waived for the stay.
pub fn in_force(restrictions: [Restriction], waivers: [Waiver], stay: Stay) -> List<Restriction> {
  claim result == unwaived(restrictions, waivers, stay)

  labels = waived_labels(waivers, stay)
  restrictions.filter(restriction => not lifts(labels, restriction))
}

pub spec fn unwaived(restrictions: [Restriction], waivers: [Waiver], stay: Stay) -> [Restriction] {
  restrictions.filter(restriction => not is_waived(waivers, stay, restriction))
}
