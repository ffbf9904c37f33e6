// One dated restriction, and whether a stay breaks it.
import ./calendar { Day, Period, Stay }

pub type Nights = Int where it >= 1

// When a limit on length is tested: if the stay begins in the period, or if any of its nights is.
pub type Trigger = arrival | any_night

pub type Rule =
  | closed
  | no_arrival
  | no_departure
  | min_nights(Nights, Trigger)
  | max_nights(Nights, Trigger)

// The label is the booking office's name for the restriction, such as "Semana Santa".
pub data Restriction { label: Text, period: Period, rule: Rule }

// What a restriction demands, put one night at a time. Every claim about bookings rests on this.
pub spec fn obeys(stay: Stay, restriction: Restriction) -> Bool {
  opaque

  period = restriction.period
  length = stay.departure - stay.arrival
  is_untouched = every night in stay.arrival..stay.departure { not period.has(night) }

  match restriction.rule {
    :closed => is_untouched
    :no_arrival => not period.has(stay.arrival)
    :no_departure => not period.has(stay.departure)
    :min_nights(least, :arrival) => length >= least or not period.has(stay.arrival)
    :min_nights(least, :any_night) => length >= least or is_untouched
    :max_nights(most, :arrival) => length <= most or not period.has(stay.arrival)
    :max_nights(most, :any_night) => length <= most or is_untouched
  }
}

pub spec fn obeys_all(stay: Stay, restrictions: [Restriction]) -> Bool {
  every restriction in restrictions { obeys(stay, restriction) }
}

// A guest may have `total` nights on a plan that has this restriction, if `run` is some of them.
// Only a maximum looks beyond the run.
pub spec fn allows_total(restriction: Restriction, run: Stay, total: Int) -> Bool {
  opaque

  period = restriction.period
  match restriction.rule {
    :max_nights(most, :arrival) => total <= most or not period.has(run.arrival)
    :max_nights(most, :any_night) => total <= most
      or every night in run.arrival..run.departure { not period.has(night) }
    :closed | :no_arrival | :no_departure | :min_nights(_, _) => true
  }
}

pub spec fn all_allow_total(restrictions: [Restriction], run: Stay, total: Int) -> Bool {
  every restriction in restrictions { allows_total(restriction, run, total) }
}

pub fn Restriction.refuses(self, stay: Stay) -> Bool {
  claim result == not obeys(stay, self)

  // A restriction that begins on the day that a guest leaves can only forbid leaving.
  claim if result and @period.first >= stay.departure { @rule is :no_departure }

  match @rule {
    :closed => @period.has_night_of(stay)
    :no_arrival => @period.has(stay.arrival)
    :no_departure => @period.has(stay.departure)
    :min_nights(least, trigger) => stay.nights() < least and @is_triggered(trigger, stay)
    :max_nights(most, trigger) => stay.nights() > most and @is_triggered(trigger, stay)
  }
}

pub fn Restriction.is_triggered(self, trigger: Trigger, stay: Stay) -> Bool {
  match trigger {
    :arrival => @period.has(stay.arrival)
    :any_night => @period.has_night_of(stay)
  }
}

pub fn passes(stay: Stay, restrictions: [Restriction]) -> Bool {
  claim result == obeys_all(stay, restrictions)

  not restrictions.any(restriction => restriction.refuses(stay))
}

// Leaves out the restrictions that can't affect any stay inside the window.
pub fn near(window: Stay, restrictions: [Restriction]) -> List<Restriction> {
  claim agree_within(window, result, restrictions)
  claim every stay: Stay {
    if window.arrival <= stay.arrival and stay.departure <= window.departure {
      refuse_alike(stay, result, restrictions)
    }
  }

  restrictions.filter(
    restriction => restriction.period.first <= window.departure
      and restriction.period.last >= window.arrival
  )
}

pub spec fn agree_within(window: Stay, these: [Restriction], those: [Restriction]) -> Bool {
  every stay: Stay {
    if window.arrival <= stay.arrival and stay.departure <= window.departure {
      obeys_all(stay, these) == obeys_all(stay, those) and every total: Int {
        all_allow_total(these, stay, total) == all_allow_total(those, stay, total)
      }
    }
  }
}

// The stay breaks the same restrictions in both lists.
pub spec fn refuse_alike(stay: Stay, these: [Restriction], those: [Restriction]) -> Bool {
  every restriction: Restriction {
    obeys(stay, restriction) or these.has(restriction) == those.has(restriction)
  }
}
