import random
import ./chains { ChainError }
import ./model_chains
import ./samples { during, march }

// A file with one restriction, which has these fields beside its label.
fn file_with(fields: Str) -> Text {
  `{"max_nights": 30, "hotels": [{"name": "oaxaca", "plans": ["flex"]}], "restrictions": [`
    + `{"label": "sample", `
    + fields
    + "}]}"
}

const dates = `"from": "2027-03-10", "through": "2027-03-12", `

table Sample   | fields: Str              | rule: Rule {
  closed       | `"rule": "closed"`       | :closed
  no_arrival   | `"rule": "no_arrival"`   | :no_arrival
  no_departure | `"rule": "no_departure"` | :no_departure
  minimum      | `"rule": "min_nights", "nights": 3, "tested_on": "any_night"` | :min_nights(3, :any_night)
  maximum      | `"rule": "max_nights", "nights": 5, "tested_on": "arrival"` | :max_nights(5, :arrival)
}

test "reads each kind of rule" {
  sample = each(Sample.all)
  expect parse(file_with(dates + sample.fields)).restrictions
    == [Scoped { hotel: none, plan: none, restriction: during(10, 12, sample.rule) }]
}

test "reads a restriction's hotel, plan and weekdays" {
  fields = `"rule": "closed", "hotel": "oaxaca", "plan": "flex", "weekdays": ["fri", "sat"]`
  scoped = parse(file_with(dates + fields)).restrictions[0]
  expect scoped.hotel == "oaxaca" and scoped.plan == "flex"
  expect scoped.restriction.period
    == Period { first: march(10), last: march(12), weekdays: [:fri, :sat] }
}

test "a random chain is read just as it was written" (seed: u64) {
  var rng = random.new(seed)
  supplied = model_chains.either_chain(edit rng, has_waivers: each(false, true))
  chain = parse(model_chains.file_of(supplied))
  expect chain.max_nights == supplied.max_nights
  expect chain.listings == supplied.listings
  expect chain.restrictions == supplied.restrictions
  expect chain.waivers == supplied.waivers
}

fn problem(fields: Str) -> Text { problem_in(file_with(fields)) }

fn problem_in(file: Str) -> Text {
  _ = parse(file) catch e {
    return match e {
      json.Error(reason) => "{reason}"
      ChainError(reason) => reason.message
    }
  }

  ""
}

test "a mistake is refused, with its place" {
  expect problem(dates + `"rule": "closed", "hotle": "oaxaca"`)
    == `"restrictions[0]": line 1: hotle isn't allowed here. Did you mean hotel?`
  expect problem(dates + `"rule": "closed", "hotel": "tulum"`)
    == "restrictions[0]: there's no hotel tulum"
  expect problem(dates + `"rule": "closed", "nights": 2`)
    == `"restrictions[0]": this rule takes neither nights nor tested_on`
  expect problem(dates + `"rule": "min_nights", ` + each(`"nights": 2`, `"tested_on": "arrival"`))
    == `"restrictions[0]": this rule needs both nights and tested_on`
  expect problem(dates + `"rule": "min_nights", "nights": 0, "tested_on": "arrival"`)
    == `"restrictions[0].nights": must be at least 1`
  expect problem(dates + `"rule": "closed", "weekdays": []`)
    == `"restrictions[0].weekdays": can't be empty`
  expect problem(`"from": "2027-03-10", "through": "2027-03-09", "rule": "closed"`)
    == `"restrictions[0]": it ends before it begins`
}

test "a mistake in a waiver is refused, with its place" {
  waivers = `"waivers": [{"hotel": "oaxaca", "arrival": "2027-03-10", "departure": "2027-03-11", `
    + `"labels": ["sample"]}], "hotels"`
  file = file_with(dates + `"rule": "no_arrival"`).replace(`"hotels"`, waivers)
  expect problem_in(file) == ""
  expect problem_in(file.replace("2027-03-11", each("2027-03-10", "2027-03-09")))
    == `"waivers[0]": the departure has to be after the arrival`
  expect problem_in(file.replace(`, "labels": ["sample"]`, "")) == `"waivers[0].labels": is needed`
  expect problem_in(file.replace(`"labels"`, `"label": "other", "labels"`))
    == `"waivers[0]": line 1: label isn't allowed here. Did you mean labels?`
}

// Skipping any of these would quietly lose a restriction or a join.
test "a field that's misspelled or repeated is refused, wherever it is" {
  file = file_with(dates + `"rule": "closed"`)
  expect problem_in(file) == ""
  expect problem_in(file.replace(`"hotels"`, `"restriction": [], "hotels"`))
    == `line 1: restriction isn't allowed here. Did you mean restrictions?`
  expect problem_in(file.replace(`"plans"`, `"join": [], "plans"`))
    == `"hotels[0]": line 1: join isn't allowed here. Did you mean joins?`
  expect problem_in(file.replace(`["flex"]`, `["a", "b"], "joins": [{"from": "a", "too": "b"}]`))
    == `"hotels[0].joins[0]": line 1: too isn't allowed here. Did you mean to?`
  expect problem_in(file.replace(`"hotels"`, `"restrictions": [], "hotels"`))
    == `"restrictions": appears twice`
  expect problem(dates + `"rule": "closed", "through": "2027-03-10"`)
    == `"restrictions[0].through": appears twice`
}

test "a damaged file is read or refused, without a panic" (position: u16, new_byte: u8?) {
  var text = file_with(dates + Sample.minimum.fields).into_bytes()
  index = Int(position) % text.size
  if new_byte is some(byte) { text[index] = byte } else { text.truncate(index) }
  chain = parse(text) catch _ { return }
  expect chain.hotel(chain.listings[0].name).plans.size == 1
}
