// Writes rules files for the command's tests. A date is a month and a day in 2027, such as "05-10".
import server/scenarios { write_file }

pub const example: [u8] = embed "../../examples/chain.json"

// Writes waived.json, which is the example chain with these waivers.
pub fn write_example(waivers: [Text]) {
  added = "\"waivers\": [{waivers.join(", ")}], \"hotels\""
  write_file("waived.json", example.replace(`"hotels"`, added))
}

// Writes h.json. `hotels` is the items of that list.
pub fn write_chain(hotels: Str, restrictions: [Text], max_nights: Int, waivers: [Text] = []) {
  write_file(
    "h.json",
    "\{\"max_nights\": {max_nights}, \"waivers\": [{waivers.join(", ")}], "
      + "\"hotels\": [{hotels}], \"restrictions\": [{restrictions.join(", ")}]}",
  )
}

// Writes h.json, in which one hotel has promo and then flex, joined both ways.
pub fn write_two_plans(restrictions: [Text], max_nights: Int = 12, waivers: [Text] = []) {
  hotel = `{"name": "h", "plans": ["promo", "flex"], `
    + `"joins": [{"from": "promo", "to": "flex"}, {"from": "flex", "to": "promo"}]}`
  write_chain(hotel, restrictions, max_nights, waivers)
}

// `rule` is the restriction's other fields.
pub fn restriction(label: Str, from: Str, through: Str, rule: Str) -> Text {
  "\{\"label\": \"{label}\", \"from\": \"2027-{from}\", \"through\": \"2027-{through}\", {rule}}"
}

pub fn minimum(nights: Int, tested_on: Str) -> Text {
  "\"rule\": \"min_nights\", \"nights\": {nights}, \"tested_on\": \"{tested_on}\""
}

pub fn maximum(nights: Int, tested_on: Str) -> Text {
  "\"rule\": \"max_nights\", \"nights\": {nights}, \"tested_on\": \"{tested_on}\""
}

pub fn on_plan(plan: Str, rule: Str) -> Text { "\"plan\": \"{plan}\", {rule}" }

// It's written just as `rescue --json` prints it.
pub fn waiver(hotel: Str, arrival: Str, departure: Str, labels: [Str]) -> Text {
  "\{\"hotel\":\"{hotel}\",\"arrival\":\"2027-{arrival}\",\"departure\":\"2027-{departure}\","
    + "\"labels\":[{labels.map(label => "\"{label}\"").join(",")}]}"
}

// The rest are rules that several tests use. Each `_line` is how the command shows one as a reason.

pub fn easter_waiver() -> Text { waiver("tulum", "03-25", "03-27", ["Semana Santa"]) }

pub const easter_line =
  "  Semana Santa: at least 3 nights if staying any night from 2027-03-25 through 2027-03-27"

// A maximum on the plan throughout May.
pub fn cap(plan: Str, nights: Int) -> Text {
  restriction("{plan} cap", "05-01", "05-31", on_plan(plan, maximum(nights, "any_night")))
}

pub fn cap_line(plan: Str, nights: Str) -> Text {
  "  on {plan}, {plan} cap: at most {nights} if staying any night from 2027-05-01 through 2027-05-31"
}

// These leave a gap of two nights, 5 and 6 May.
pub fn fair_week() -> List<Text> {
  [
    restriction("wedding", "05-03", "05-04", `"rule": "closed"`),
    restriction("group", "05-07", "05-08", `"rule": "closed"`),
    restriction("flex minimum", "05-01", "05-31", on_plan("flex", minimum(2, "any_night"))),
    restriction("fair", "05-05", "05-06", minimum(3, "any_night")),
    restriction("fair", "05-06", "05-06", on_plan("promo", `"rule": "closed"`)),
    restriction("quiet day", "05-07", "05-07", `"rule": "no_departure"`),
  ]
}

// These lose the first ten nights of June.
pub fn june_clash() -> List<Text> {
  [
    restriction("congress", "06-01", "06-10", minimum(5, "any_night")),
    restriction("short stays", "06-01", "06-10", maximum(3, "any_night")),
  ]
}

// These lose the night of 11 May.
pub fn parade_days() -> List<Text> {
  [
    restriction("parade", "05-10", "05-11", `"rule": "no_arrival"`),
    restriction("short stays", "05-10", "05-11", maximum(2, "any_night")),
  ]
}

pub const short_stays_line =
  "  short stays: at most 2 nights if staying any night from 2027-05-10 through 2027-05-11"

pub fn capped_parade_days() -> List<Text> { parade_days() + [cap("promo", 2), cap("flex", 2)] }

// These lose the night of 10 May, which can't be rescued without waiving the parade.
pub fn parade_after_works() -> List<Text> {
  [
    restriction("works", "05-09", "05-09", `"rule": "closed"`),
    restriction("parade", "05-10", "05-10", `"rule": "no_arrival"`),
  ]
}
