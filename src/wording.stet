// Puts the library's answers into lines of text.
import ./alternatives { Limits }
import ./calendar { Day, Period, Stay, Weekday, date_of }
import ./candidates { Proposal }
import ./chains { Grant }
import ./hotels { Booking, Hotel }
import ./restrictions { Restriction, Rule, Trigger }
import ./verdicts { Reason, Verdict }
import ./waivers { waived_labels }

pub spec fn is_on_plans_of(hotel: Hotel, booking: Booking) -> Bool {
  every leg in booking.legs { leg.plan < hotel.plans.size }
}

pub spec fn name_plans_of(hotel: Hotel, reasons: [Reason]) -> Bool {
  every reason in reasons {
    if reason is :by_plan(plan, _) { plan < hotel.plans.size }
  }
}

pub fn verdict_lines(hotel: Hotel, stay: Stay, verdict: Verdict) -> List<Text> {
  proved require match verdict {
    :accepted(booking) => is_on_plans_of(hotel, booking)
    :refused(reasons) => name_plans_of(hotel, reasons)
  }

  match verdict {
    :accepted(booking) => ["accepted: {booking_text(hotel, booking)}"]
    :refused(reasons) => with_reasons("refused: {stay_text(stay)}", hotel, reasons)
  }
}

// The reasons are those against a stay of just that night, which is where to start looking.
pub fn unsellable_lines(hotel: Hotel, night: Day, reasons: [Reason]) -> List<Text> {
  proved require name_plans_of(hotel, reasons)
  claim result.size > 0

  with_reasons("unsellable: {date_of(night)} at {hotel.name}", hotel, reasons)
}

pub fn proposal_lines(hotel: Hotel, proposal: Proposal) -> List<Text> {
  proved require proposal.plan < hotel.plans.size and name_plans_of(hotel, proposal.obstacles)

  plan = hotel.plans[proposal.plan].name
  heading = "rescue at {hotel.name}: {stay_text(proposal.waiver.stay)} on {plan}"
  with_reasons(heading, hotel, proposal.obstacles)
}

// Returns a line for each of the proposed waivers that has an avoided label.
pub fn unavoided_lines(proposed: [Grant], avoided: Set<Text>) -> List<Text> {
  var lines = List<Text>()
  for grant in proposed {
    labels = grant.waiver.labels.filter(label => avoided.has(label))
    if labels.is_empty() { continue }
    dates = dates_text(grant.waiver.stay)
    lines.push("the rescue at {grant.hotel}, {dates}, doesn't avoid {labels.join(", ")}")
  }

  lines
}

pub fn audit_summary(lost_nights: Int, hotel_count: Int) -> Text {
  "{lost_nights.with_noun("unsellable night")} in {hotel_count.with_noun("hotel")}"
}

fn with_reasons(heading: Str, hotel: Hotel, reasons: [Reason]) -> List<Text> {
  proved require name_plans_of(hotel, reasons)

  var lines: List<Text> = [heading]
  for reason in reasons { lines.push("  {reason_text(hotel, reason)}") }
  lines
}

pub fn offer_lines(hotel: Hotel, limits: Limits, offers: [Booking]) -> List<Text> {
  proved require every offer in offers { is_on_plans_of(hotel, offer) }

  if offers.is_empty() {
    reach = limits.max_distance.with_noun("day")
    return [
      "no alternative that arrives on or after {date_of(limits.earliest)}"
        + " and moves the two dates by at most {reach} in all",
    ]
  }

  offers.map(offer => "alternative: {booking_text(hotel, offer)}")
}

fn dates_text(stay: Stay) -> Text { "{date_of(stay.arrival)} to {date_of(stay.departure)}" }

fn stay_text(stay: Stay) -> Text { "{dates_text(stay)}, {stay.nights().with_noun("night")}" }

fn booking_text(hotel: Hotel, booking: Booking) -> Text {
  proved require is_on_plans_of(hotel, booking)

  var text = stay_text(booking.stay)
  for index, leg in booking.legs {
    name = hotel.plans[leg.plan].name
    text += if index == 0 { " on {name}" } else { ", then {name} from {date_of(leg.stay.arrival)}" }
  }

  labels = waived_labels(hotel.waivers, booking.stay).keys()
  if not labels.is_empty() { text += ", waiving {labels.join(", ")}" }
  text
}

fn reason_text(hotel: Hotel, reason: Reason) -> Text {
  proved require if reason is :by_plan(plan, _) { plan < hotel.plans.size }

  match reason {
    :too_long => "no stay may be longer than {hotel.max_nights.with_noun("night")}"
    :by_hotel(restriction) => restriction_text(restriction)
    :by_plan(plan, restriction) => "on {hotel.plans[plan].name}, {restriction_text(restriction)}"
  }
}

fn restriction_text(restriction: Restriction) -> Text {
  "{restriction.label}: {rule_text(restriction.rule)} {period_text(restriction.period)}"
}

fn rule_text(rule: Rule) -> Text {
  match rule {
    :closed => "closed"
    :no_arrival => "no arrivals"
    :no_departure => "no departures"
    :min_nights(least, trigger) => "at least {least.with_noun("night")} {trigger_text(trigger)}"
    :max_nights(most, trigger) => "at most {most.with_noun("night")} {trigger_text(trigger)}"
  }
}

table trigger_text(trigger: Trigger) -> Str {
  :arrival   => "if arriving"
  :any_night => "if staying any night"
}

fn period_text(period: Period) -> Text {
  dates = if period.first == period.last {
    "on {date_of(period.first)}"
  } else {
    "from {date_of(period.first)} through {date_of(period.last)}"
  }

  if period.weekdays == Weekday.all { return dates }
  "{dates} ({period.weekdays.map(weekday => weekday.name).join(", ")})"
}
