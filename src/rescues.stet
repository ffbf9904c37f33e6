// Proposes waivers that would sell the nights that an audit finds.
import ./audit
import ./calendar { Day, Stay, last_day }
import ./candidates { Candidate, Proposal }
import ./hotels { Hotel }

// The proposals are in order of arrival.
pub data Rescue { lost_nights: List<Day>, proposals: List<Proposal> }

// A stay that's to be proposed, with a lost night that none of the others has.
data Choice { candidate: Candidate, own_night: Day }

// Audits the span, and proposes waivers for the nights that are lost. None arrives before the span.
pub fn rescue(hotel: Hotel, span: Stay) -> Rescue {
  claim never panics
  claim terminates

  lost_nights = audit.unsellable_nights(hotel, span)
  proposals = choose(hotel, span.arrival, lost_nights)
    .map(choice => candidates.propose(hotel, choice.candidate.stay, choice.candidate.plan))
  Rescue { lost_nights, proposals }
}

// Takes the best stay for each lost night that no stay includes yet.
fn choose(hotel: Hotel, earliest: Day, lost: [Day]) -> List<Choice> {
  proved require every night in lost { night < last_day }

  // Nearby nights share most of their candidates, so `open` keeps those that arrive before
  // `untried` and haven't yet left.
  var chosen = List<Choice>(), open = List<Candidate>(), untried: Day = earliest
  for at, night in lost {
    if chosen.last() is some(last) and night < last.candidate.stay.departure { continue }

    move_on(edit open, hotel, untried, night)
    untried = night + 1
    best = open.min_by(candidate => rank(candidate, lost[at..]))
      else panic("a lost night is open on some plan")
    add_choice(edit chosen, best, night)
  }

  chosen
}

// Changes `open` to the candidates that include the night.
fn move_on(edit open: List<Candidate>, hotel: Hotel, untried: Day, night: Day) {
  proved require night < last_day

  open.retain(candidate => candidate.stay.departure > night)
  window = audit.open_window(hotel, night)
  for arrival in max(untried, window.arrival)..night + 1 {
    departure = arrival + min(hotel.max_nights, window.departure - arrival)
    open += candidates.arriving(hotel, Stay { arrival, departure }, night)
  }
}

// The lowest is the best. `left` is the lost nights that no stay includes yet, and the candidate
// has the first of them.
fn rank(candidate: Candidate, left: [Day]) -> (Int, Int, Int, Int, Int) {
  stay = candidate.stay
  rescued = left.partition_point(night => night < stay.departure)
  (candidate.label_count, -rescued, stay.nights(), stay.arrival, candidate.plan)
}

// Adds the stay, and drops those that it makes spare. It leaves later than they all do, so it has
// every night of theirs from its arrival on. And a choice's earlier lost nights are all in the
// choices before it. So this drops just what going through them in order at the end would.
fn add_choice(edit chosen: List<Choice>, candidate: Candidate, night: Day) {
  var own_night = night
  while chosen.last() is some(last) and last.own_night >= candidate.stay.arrival {
    own_night = last.own_night
    _ = chosen.pop()
  }

  chosen.push(Choice { candidate, own_night })
}
