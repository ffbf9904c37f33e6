// What the command should print, by the model. It doesn't use wording.stet.
import ./alternatives { Limits }
import ./calendar { Stay }
import ./hotels { Hotel }
import ./model
import ./model_chains { date, weekday_name }
import ./model_rescues
import ./restrictions { Restriction }
import ./verdicts { Reason }

pub data Expected { exit_code: u8, lines: List<Text>, warnings: List<Text> = [] }

pub fn of_check(hotel: Hotel, stay: Stay, limits: Limits) -> Expected {
  if booking(hotel, stay) is some(text) {
    return Expected { exit_code: 0, lines: ["accepted: {text}"] }
  }

  var lines: List<Text> = ["refused: {dates(stay)}"]
  lines += reasons(hotel, stay)
  offers = model.closest_stays(hotel, stay, limits)
  for offer in offers {
    text = booking(hotel, offer) else panic("the model only offers stays that it allows")
    lines.push("alternative: {text}")
  }

  if offers.size == 0 and limits.count > 0 {
    reach = counted(limits.max_distance, "day")
    start = "no alternative that arrives on or after {date(limits.earliest)}"
    lines.push("{start} and moves the two dates by at most {reach} in all")
  }

  Expected { exit_code: 1, lines }
}

pub fn of_audit(audited: [Hotel], span: Stay) -> Expected {
  var lines = List<Text>(), total = 0
  for hotel in audited {
    for night in model.unsellable_nights(hotel, span) {
      lines.push("unsellable: {date(night)} at {hotel.name}")
      lines += reasons(hotel, Stay { arrival: night, departure: night + 1 })
      total += 1
    }
  }

  lines.push("{counted(total, "unsellable night")} in {counted(audited.size, "hotel")}")
  Expected { exit_code: if total == 0 { 0 } else { 1 }, lines }
}

pub fn of_rescue(audited: [Hotel], span: Stay, avoid: [Text] = []) -> Expected {
  var lines = List<Text>(), warnings = List<Text>(), waivers = 0, lost = 0
  for hotel in audited {
    lost += model.unsellable_nights(hotel, span).size
    for each in model_rescues.proposals(hotel, span, avoid) {
      lines.push(
        "rescue at {hotel.name}: {dates(each.waiver.stay)} on {hotel.plans[each.plan].name}"
      )
      lines += reason_lines(hotel, each.obstacles)
      waivers += 1

      var unavoided = List<Text>()
      for reason in each.obstacles {
        if reason is :by_hotel(restriction) | :by_plan(_, restriction)
            and avoid.has(restriction.label) {
          unavoided.push_unique(restriction.label)
        }
      }

      if unavoided.size > 0 {
        stay = "{date(each.waiver.stay.arrival)} to {date(each.waiver.stay.departure)}"
        warnings.push("the rescue at {hotel.name}, {stay}, doesn't avoid {unavoided.join(", ")}")
      }
    }
  }

  nights = counted(lost, "unsellable night")
  lines.push("{counted(waivers, "waiver")} for {nights} in {counted(audited.size, "hotel")}")
  Expected { exit_code: if lost == 0 { 0 } else { 1 }, lines, warnings }
}

fn booking(hotel: Hotel, stay: Stay) -> Text? {
  choice = try model.best_choice(hotel, stay)
  var text = "{dates(stay)} on {hotel.plans[choice[0]].name}"
  for night in 1..choice.size {
    if choice[night] != choice[night - 1] {
      text += ", then {hotel.plans[choice[night]].name} from {date(stay.arrival + night)}"
    }
  }

  for at, label in model.labels_waived_for(hotel, stay) {
    text += if at == 0 { ", waiving {label}" } else { ", {label}" }
  }

  text
}

fn reasons(hotel: Hotel, stay: Stay) -> List<Text> {
  reason_lines(hotel, model.reasons_against(hotel, stay))
}

fn reason_lines(hotel: Hotel, given: [Reason]) -> List<Text> {
  var lines = List<Text>()
  for reason in given {
    line: Text = match reason {
      :too_long => "  no stay may be longer than {counted(hotel.max_nights, "night")}"
      :by_hotel(restriction) => "  {described(restriction)}"
      :by_plan(plan, restriction) => "  on {hotel.plans[plan].name}, {described(restriction)}"
    }

    lines.push(line)
  }

  lines
}

fn described(restriction: Restriction) -> Text {
  rule: Text = match restriction.rule {
    :closed => "closed"
    :no_arrival => "no arrivals"
    :no_departure => "no departures"
    :min_nights(n, :arrival) => "at least {counted(n, "night")} if arriving"
    :min_nights(n, :any_night) => "at least {counted(n, "night")} if staying any night"
    :max_nights(n, :arrival) => "at most {counted(n, "night")} if arriving"
    :max_nights(n, :any_night) => "at most {counted(n, "night")} if staying any night"
  }

  period = restriction.period
  var text = "{restriction.label}: {rule} "
  text += if period.last > period.first { "from {date(period.first)} through " } else { "on " }
  text += date(period.last)
  if period.weekdays.size < 7 {
    text += " ({period.weekdays.map(day => weekday_name(day)).join(", ")})"
  }

  text
}

fn dates(stay: Stay) -> Text {
  nights = counted(stay.departure - stay.arrival, "night")
  "{date(stay.arrival)} to {date(stay.departure)}, {nights}"
}

fn counted(count: Int, noun: Str) -> Text {
  if count == 1 { "1 {noun}" } else { "{count} {noun}s" }
}
