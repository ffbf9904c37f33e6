// These tests run the real main on a simulated machine.
import random
import server/scenarios { CommandResult, move_clock, run_command, write_file }
import /src/hotels { Hotel }
import /src/model_chains { Supplied, date }
import /src/model_output { Expected }
import /src/samples { march, stay }
import ./sample_rules {
  cap, cap_line, capped_parade_days, easter_line, easter_waiver, example, fair_week, june_clash,
  maximum, minimum, on_plan, parade_after_works, parade_days, restriction, short_stays_line, waiver,
  write_example, write_two_plans,
}

const rescue_may = "rescue h.json 2027-05-01 2027-05-31"
const rescue_year = "rescue chain.json 2027-01-01 2027-12-31"
const one_for_one = "1 waiver for 1 unsellable night in 1 hotel"
const parade_warning = "the rescue at h, 2027-05-10 to 2027-05-11, doesn't avoid parade"

fn with_tool(scene: fn()) {
  scenarios.run(main, autostart: false, files: [("chain.json", example)], scene)
}

fn printed(exit_code: u8, lines: [Text]) -> CommandResult {
  CommandResult { exit_code, stdout: lines.join("\n") + "\n" }
}

fn warned(result: CommandResult, warnings: [Text]) -> CommandResult {
  CommandResult { ..result, stderr: warnings.map(each => "stays: warning: {each}\n").join("") }
}

fn rejected(message: Str) -> CommandResult {
  CommandResult { exit_code: 2, stderr: "stays: {message}\n" }
}

fn avoiding(command: Str, labels: [Text]) -> Text {
  command + labels.map(label => " --avoid \"{label}\"").join("")
}

fn expect_output(command: Str, expected: Expected) {
  expect run_command(command)
    == warned(printed(expected.exit_code, expected.lines), expected.warnings)
}

fn write_random_chain(edit rng: random.Rng, has_waivers: Bool) -> Supplied {
  chain = model_chains.either_chain(edit rng, has_waivers)
  write_file("random.json", model_chains.file_of(chain))
  chain
}

// What an audit or a rescue is asked about, as the command takes it and as the model does.
data Question { arguments: Text, hotels: List<Hotel>, span: Stay }

// Draws a span, and asks about it for the whole chain and for one of its hotels.
fn random_questions(edit rng: random.Rng, chain: Supplied) -> List<Question> {
  first = rng.below(8)
  last = first + rng.below(10)
  arguments = "random.json {date(march(first))} {date(march(last))}"
  span = stay(first, last + 1)
  all = chain.listings.map(listing => model_chains.hotel_of(chain, listing, []))
  one = all[rng.below(all.size)]
  [
    Question { arguments, hotels: all, span },
    Question { arguments: "{arguments} --hotel {one.name}", hotels: [one], span },
  ]
}

test "an accepted stay shows its plans" with scenarios {
  with_tool(() => {
    expect run_command("check chain.json oaxaca 2027-03-24 2027-03-25")
      == printed(0, ["accepted: 2027-03-24 to 2027-03-25, 1 night on promo"])
    expect run_command("check chain.json oaxaca 2027-03-24 2027-03-27 --plan flexible")
      == printed(0, ["accepted: 2027-03-24 to 2027-03-27, 3 nights on flexible"])
    expect run_command("check chain.json oaxaca 2027-07-14 2027-07-20") == printed(0, [
      "accepted: 2027-07-14 to 2027-07-20, 6 nights on promo, then flexible from 2027-07-16",
    ])
  })
}

test "a refused stay shows its reasons" with scenarios {
  with_tool(() => {
    expect run_command("check chain.json oaxaca 2027-07-19 2027-08-19 --offers 0") == printed(1, [
      "refused: 2027-07-19 to 2027-08-19, 31 nights",
      "  no stay may be longer than 21 nights",
      "  Guelaguetza: no arrivals from 2027-07-19 through 2027-07-26 (mon)",
    ])
    expect run_command("check chain.json tulum 2027-07-20 2027-07-22 --offers 0") == printed(1, [
      "refused: 2027-07-20 to 2027-07-22, 2 nights",
      "  on promo, summer blackout: closed from 2027-07-16 through 2027-08-15",
      "  on villa, villa weeks: at least 7 nights if arriving from 2027-01-01 through 2027-12-31",
    ])
  })
}

test "a refusal comes with the closest alternatives" with scenarios {
  with_tool(() => {
    request = "check chain.json oaxaca 2027-07-19 2027-07-21"
    refusal: List<Text> = [
      "refused: 2027-07-19 to 2027-07-21, 2 nights",
      "  Guelaguetza: no arrivals from 2027-07-19 through 2027-07-26 (mon)",
    ]
    expect run_command("{request} --earliest 2027-01-01") == printed(
      1,
      refusal + [
        "alternative: 2027-07-18 to 2027-07-21, 3 nights on flexible",
        "alternative: 2027-07-18 to 2027-07-20, 2 nights on flexible",
        "alternative: 2027-07-20 to 2027-07-22, 2 nights on flexible",
      ],
    )
    expect run_command("{request} --earliest 2027-07-19 --plan promo --offers 1")
      == printed(1, refusal + ["alternative: 2027-08-16 to 2027-08-18, 2 nights on promo"])
    expect run_command("{request} --earliest 2027-07-19 --plan promo --within 54") == printed(
      1,
      refusal + [
        "no alternative that arrives on or after 2027-07-19"
          + " and moves the two dates by at most 54 days in all",
      ],
    )
  })
}

// The same two nights can be had 31 days later, which moves the two dates by 62.
test "when nothing is offered, the limit is given as it's measured" with scenarios {
  with_tool(() => {
    request = "check chain.json oaxaca 2027-07-16 2027-07-18 --plan promo --earliest 2027-07-16"
    expect run_command("{request} --within 60").stdout.lines().last()
      == "no alternative that arrives on or after 2027-07-16"
        + " and moves the two dates by at most 60 days in all"
    expect run_command("{request} --within 62 --offers 1").stdout.lines().last()
      == "alternative: 2027-08-16 to 2027-08-18, 2 nights on promo"
  })
}

test "alternatives begin today, by the local date" with scenarios {
  with_tool(() => {
    evening = time.parse("2027-07-18T21:00:00-06:00") else panic("that's a time")
    move_clock(evening - Clock.now())
    request = "check chain.json oaxaca 2027-07-19 2027-07-21 --offers 1"
    expect run_command("TZ=CST6 {request}").stdout.contains("alternative: 2027-07-18 to 2027-07-21")
    expect run_command("TZ=UTC {request}").stdout.contains("alternative: 2027-07-20 to 2027-07-22")
  })
}

test "a stay in the past is judged like any other, and counts in an audit" with scenarios {
  with_tool(() => {
    expect run_command("check chain.json oaxaca 2001-01-01 2001-01-02")
      == printed(0, ["accepted: 2001-01-01 to 2001-01-02, 1 night on promo"])

    // Only a guest who came in 2000 can have the first two nights.
    write_file(
      "past.json",
      `{"max_nights": 3, "hotels": [{"name": "h", "plans": ["p"]}], `
        + `"restrictions": [{"label": "x", "rule": "no_arrival", `
        + `"from": "2001-01-01", "through": "2001-01-03"}]}`,
    )
    expect run_command("audit past.json 2001-01-01 2001-01-04") == printed(1, [
      "unsellable: 2001-01-03 at h",
      "  x: no arrivals from 2001-01-01 through 2001-01-03",
      "1 unsellable night in 1 hotel",
    ])
  })
}

test "a mistake in one hotel refuses the whole file" with scenarios {
  with_tool(() => {
    write_file(
      "bad.json",
      `{"max_nights": 9, "restrictions": [], `
        + `"hotels": [{"name": "good", "plans": ["p"]}, {"name": "bad", "plans": []}]}`,
    )
    expect run_command(
      each("check bad.json good 2027-03-01 2027-03-02", "audit bad.json 2027-03-01 2027-03-02")
    ) == rejected("the rules are invalid: hotel bad has no plans")
  })
}

test "an audit lists each night that can't be sold, through the last one" with scenarios {
  with_tool(() => {
    expect run_command(
      each("audit chain.json 2027-01-01 2027-12-31", "audit chain.json 2027-03-25 2027-03-26")
    )
      == printed(1, [
        "unsellable: 2027-03-25 at tulum",
        easter_line,
        "unsellable: 2027-03-26 at tulum",
        easter_line,
        "2 unsellable nights in 2 hotels",
      ])
    expect run_command("audit chain.json 2027-01-01 2027-12-31 --hotel oaxaca")
      == printed(0, ["0 unsellable nights in 1 hotel"])
  })
}

test "a label can't forge a line of output" with scenarios {
  with_tool(() => {
    write_file(
      "odd.json",
      `{"max_nights": 9, "hotels": [{"name": "h", "plans": ["p"]}], `
        + `"restrictions": [{"label": "x\naccepted", "rule": "no_departure", `
        + `"from": "2027-01-02", "through": "2027-01-02"}]}`,
    )
    expect run_command("check odd.json h 2027-01-01 2027-01-02 --offers 0") == printed(1, [
      "refused: 2027-01-01 to 2027-01-02, 1 night",
      "  x\u{fffd}accepted: no departures on 2027-01-02",
    ])
  })
}

test "a question that makes no sense exits with 2" with scenarios {
  with_tool(() => {
    expect run_command("check chain.json oaxaca 2027-03-24 2027-03-24")
      == rejected("the departure has to be after the arrival")
    expect run_command("check chain.json cancun 2027-03-24 2027-03-25")
      == rejected("there's no hotel cancun")
    expect run_command("check chain.json oaxaca 2027-03-24 2027-03-25 --plan villa")
      == rejected("hotel oaxaca has no plan villa")
    expect run_command("check x oaxaca 2027-03-24 2027-03-25")
      == rejected(`"x": no such file or folder`)
    expect run_command("check chain.json oaxaca 2027-02-28 2027-02-29").exit_code == 2
    expect run_command("audit chain.json 2027-03-02 2027-03-01")
      == rejected("the last night can't be before the first")
    expect run_command("audit chain.json 9999-12-01 9999-12-31")
      == rejected("the calendar has no day after 9999-12-31")
    expect run_command("audit chain.json 2027-03-01 2027-03-01 --hotel cancun")
      == rejected("there's no hotel cancun")

    write_file("empty.json", `{"max_nights": 0, "hotels": [], "restrictions": []}`)
    expect run_command("check empty.json oaxaca 2027-03-24 2027-03-25")
      == rejected(`the rules are invalid: "max_nights": must be at least 1`)
  })
}

test "an option that takes one value is refused if it's given twice" with scenarios {
  with_tool(() => {
    expect run_command("audit chain.json 2027-01-01 2027-12-31 --hotel tulum --hotel oaxaca")
      == rejected("--hotel was given twice (see --help)")

    request = "check chain.json oaxaca 2027-03-25 2027-03-27"
    expect run_command("{request} --earliest 2027-03-25 --earliest 2027-01-01")
      == rejected("--earliest was given twice (see --help)")
  })
}

test "a restriction whose dates miss its weekdays refuses the rules" with scenarios {
  with_tool(() => {
    command = each("check h.json h 2027-07-20 2027-07-21", "audit h.json 2027-07-01 2027-07-31")
    mondays = `"rule": "no_arrival", "weekdays": ["mon"]`
    write_two_plans([restriction("festival", "07-20", "07-20", mondays)])
    expect run_command(command) == rejected(
      "the rules are invalid: restrictions[0]: none of its dates is on one of its weekdays"
    )

    write_two_plans([restriction("festival", "07-20", "07-26", mondays)])
    expect run_command(command).exit_code == 0
  })
}

test "a guest who wants a week in a closure is offered a week" with scenarios {
  with_tool(() => {
    write_two_plans([restriction("works", "09-01", "09-30", `"rule": "closed"`)])
    request = "check h.json h 2027-09-10 2027-09-17 --earliest 2027-01-07"
    refusal: List<Text> = [
      "refused: 2027-09-10 to 2027-09-17, 7 nights",
      "  works: closed from 2027-09-01 through 2027-09-30",
    ]
    expect run_command(request) == printed(
      1,
      refusal + [
        "alternative: 2027-08-25 to 2027-09-01, 7 nights on promo",
        "alternative: 2027-08-24 to 2027-09-01, 8 nights on promo",
        "alternative: 2027-08-26 to 2027-09-01, 6 nights on promo",
      ],
    )

    // The limit is on the days that the dates move, with nothing added for the lost nights.
    expect run_command("{request} --within 27") == printed(
      1,
      refusal + [
        "alternative: 2027-08-30 to 2027-09-01, 2 nights on promo",
        "alternative: 2027-08-31 to 2027-09-01, 1 night on promo",
      ],
    )
  })
}

test "by default, a whole stay can move past a long closure" with scenarios {
  with_tool(() => {
    write_two_plans([restriction("works", "09-01", "10-15", `"rule": "closed"`)])
    expect run_command("check h.json h 2027-09-10 2027-09-17 --earliest 2027-09-01") == printed(1, [
      "refused: 2027-09-10 to 2027-09-17, 7 nights",
      "  works: closed from 2027-09-01 through 2027-10-15",
      "alternative: 2027-10-16 to 2027-10-23, 7 nights on promo",
      "alternative: 2027-10-16 to 2027-10-22, 6 nights on promo",
      "alternative: 2027-10-16 to 2027-10-24, 8 nights on promo",
    ])
  })
}

test "a night on another plan doesn't get a guest around a plan's maximum" with scenarios {
  with_tool(() => {
    write_two_plans([cap("promo", 3), cap("flex", 1)])
    expect run_command("check h.json h 2027-05-10 2027-05-17 --earliest 2027-01-07") == printed(1, [
      "refused: 2027-05-10 to 2027-05-17, 7 nights",
      cap_line("promo", "3 nights"),
      cap_line("flex", "1 night"),
      "alternative: 2027-05-10 to 2027-05-14, 4 nights on promo, then flex from 2027-05-13",
      "alternative: 2027-05-11 to 2027-05-15, 4 nights on promo, then flex from 2027-05-14",
      "alternative: 2027-05-12 to 2027-05-16, 4 nights on promo, then flex from 2027-05-15",
    ])
  })
}

test "a night that can only be sold by breaking a plan's maximum is unsellable" with scenarios {
  with_tool(() => {
    congress = restriction("congress", "05-15", "05-15", minimum(5, "any_night"))
    write_two_plans([cap("promo", 3), cap("flex", 1), congress])
    expect run_command("audit h.json 2027-05-01 2027-05-31") == printed(1, [
      "unsellable: 2027-05-15 at h",
      "  congress: at least 5 nights if staying any night on 2027-05-15",
      "1 unsellable night in 1 hotel",
    ])
  })
}

test "a maximum that applies to a later run counts the earlier nights too" with scenarios {
  with_tool(() => {
    write_two_plans([
      cap("flex", 1),
      restriction("blackout", "05-05", "05-05", on_plan("promo", `"rule": "closed"`)),
      restriction("late cap", "05-06", "05-06", on_plan("promo", maximum(3, "arrival"))),
    ])
    returning = "4 nights on promo, then flex from 2027-05-05, then promo from 2027-05-06"
    expect run_command("check h.json h 2027-05-03 2027-05-07")
      == printed(0, ["accepted: 2027-05-03 to 2027-05-07, {returning}"])
    expect run_command("check h.json h 2027-05-03 2027-05-08 --earliest 2027-01-07") == printed(1, [
      "refused: 2027-05-03 to 2027-05-08, 5 nights",
      "  on promo, blackout: closed on 2027-05-05",
      cap_line("flex", "1 night"),
      "alternative: 2027-05-03 to 2027-05-07, {returning}",
      "alternative: 2027-05-04 to 2027-05-08, {returning}",
      "alternative: 2027-05-01 to 2027-05-06, 5 nights on promo, then flex from 2027-05-05",
    ])
  })
}

test "a joined stay keeps the promotion for as long as it can" with scenarios {
  with_tool(() => {
    write_two_plans([
      restriction("blackout", "07-16", "07-31", on_plan("promo", `"rule": "closed"`)),
      restriction("sold out", "07-10", "07-10", on_plan("flex", `"rule": "closed"`)),
    ])
    expect run_command(
      "check h.json h 2027-07-10 2027-07-18" + each("", " --plan flex --plan promo")
    )
      == printed(0, [
        "accepted: 2027-07-10 to 2027-07-18, 8 nights on promo, then flex from 2027-07-16",
      ])
  })
}

test "a waiver sells Tulum's two lost nights, and no other stay" with scenarios {
  with_tool(() => {
    write_example([easter_waiver()])
    waived = "2027-03-25 to 2027-03-27, 2 nights on promo, waiving Semana Santa"
    expect run_command("check waived.json tulum 2027-03-25 2027-03-27")
      == printed(0, ["accepted: {waived}"])
    expect run_command("check waived.json tulum 2027-03-25 2027-03-27 --plan villa --offers 0")
      == printed(1, [
        "refused: 2027-03-25 to 2027-03-27, 2 nights",
        "  on villa, villa weeks: at least 7 nights if arriving from 2027-01-01 through 2027-12-31",
      ])
    expect run_command("check waived.json tulum 2027-03-25 2027-03-26 --earliest 2027-01-07").stdout
        .lines()
        .first_items(3)
      == ["refused: 2027-03-25 to 2027-03-26, 1 night", easter_line, "alternative: {waived}"]

    at_oaxaca = "oaxaca 2027-03-25 2027-03-27 --earliest 2027-01-07"
    expect run_command("check waived.json {at_oaxaca}").exit_code == 1
    expect run_command("check waived.json {at_oaxaca}")
      == run_command("check chain.json {at_oaxaca}")
    expect run_command("audit waived.json 2027-01-01 2027-12-31")
      == printed(0, ["0 unsellable nights in 2 hotels"])
  })
}

test "waivers add up, and leave a closure that has one of their labels" with scenarios {
  with_tool(() => {
    write_two_plans(fair_week(), 7, [
      waiver("h", "05-05", "05-07", ["quiet day"]),
      waiver("h", "05-05", "05-07", ["fair", "quiet day"]),
    ])
    expect run_command("check h.json h 2027-05-05 2027-05-07") == printed(0, [
      "accepted: 2027-05-05 to 2027-05-07, 2 nights on flex, waiving quiet day, fair",
    ])
    expect run_command("check h.json h 2027-05-05 2027-05-07 --plan promo --offers 0")
      == printed(1, [
        "refused: 2027-05-05 to 2027-05-07, 2 nights",
        "  on promo, fair: closed on 2027-05-06",
      ])
  })
}

test "a waiver lifts a plan's maximum from all of the stay's runs on it" with scenarios {
  with_tool(() => {
    blackout = restriction("blackout", "05-13", "05-13", on_plan("promo", `"rule": "closed"`))
    waivers = [waiver("h", "05-10", "05-17", ["promo cap"])]
    write_two_plans([cap("promo", 3), cap("flex", 1), blackout], 7, waivers)
    waived = "2027-05-10 to 2027-05-17, 7 nights on promo, then flex from 2027-05-13,"
      + " then promo from 2027-05-14, waiving promo cap"
    expect run_command("check h.json h 2027-05-10 2027-05-17") == printed(0, ["accepted: {waived}"])
    expect run_command("check h.json h 2027-05-10 2027-05-16 --earliest 2027-01-07 --offers 1")
      == printed(1, [
        "refused: 2027-05-10 to 2027-05-16, 6 nights",
        cap_line("promo", "3 nights"),
        "  on promo, blackout: closed on 2027-05-13",
        cap_line("flex", "1 night"),
        "alternative: {waived}",
      ])
  })
}

test "a waiver that's wrong refuses the rules, by its position" with scenarios {
  with_tool(() => {
    (wrong, problem) = each(
      (waiver("merida", "03-25", "03-27", ["Semana Santa"]), "waivers[1]: there's no hotel merida"),
      (
        waiver("tulum", "03-25", "03-25", ["Semana Santa"]),
        `"waivers[1]": the departure has to be after the arrival`,
      ),
      (
        waiver("tulum", "03-25", "04-16", ["Semana Santa"]),
        "waivers[1]: no stay may be longer than 21 nights",
      ),
      (waiver("tulum", "03-25", "03-27", []), "waivers[1]: it has no labels"),
      (
        waiver("tulum", "03-25", "03-27", ["pool repairs"]),
        "waivers[1]: hotel tulum has no restriction pool repairs that can be waived",
      ),
      (
        waiver("tulum", "03-25", "03-27", ["Guelaguetza"]),
        "waivers[1]: hotel tulum has no restriction Guelaguetza that can be waived",
      ),
    )
    write_example([easter_waiver(), wrong])
    command = each(
      "check waived.json oaxaca 2027-03-01 2027-03-02",
      "audit waived.json 2027-01-01 2027-12-31",
      "rescue waived.json 2027-01-01 2027-12-31",
    )
    expect run_command(command) == rejected("the rules are invalid: {problem}")
  })
}

test "a waiver over a closed night is no mistake, and doesn't sell it" with scenarios {
  with_tool(() => {
    write_example([easter_waiver(), waiver("tulum", "03-25", "03-29", ["Semana Santa"])])
    expect run_command("check waived.json tulum 2027-03-25 2027-03-29 --offers 0") == printed(1, [
      "refused: 2027-03-25 to 2027-03-29, 4 nights",
      "  private wedding: closed from 2027-03-27 through 2027-03-28",
    ])
  })
}

test "a rescue proposes the one waiver that Tulum needs, and then no more" with scenarios {
  with_tool(() => {
    expect run_command("rescue chain.json 2027-01-01 2027-12-31") == printed(1, [
      "rescue at tulum: 2027-03-25 to 2027-03-27, 2 nights on promo",
      easter_line,
      "1 waiver for 2 unsellable nights in 2 hotels",
    ])
    expect run_command("rescue chain.json 2027-01-01 2027-12-31 --json")
      == printed(1, ["[{easter_waiver()}]"])
    expect run_command("rescue chain.json 2027-01-01 2027-12-31 --hotel oaxaca")
      == printed(0, ["0 waivers for 0 unsellable nights in 1 hotel"])

    write_example([easter_waiver()])
    expect run_command("rescue waived.json 2027-01-01 2027-12-31")
      == printed(0, ["0 waivers for 0 unsellable nights in 2 hotels"])
    expect run_command("rescue waived.json 2027-01-01 2027-12-31 --json") == printed(0, ["[]"])
  })
}

test "a rescue refuses what an audit does, in the same words" with scenarios {
  with_tool(() => {
    arguments = each(
      "chain.json 2027-03-02 2027-03-01",
      "chain.json 9999-12-01 9999-12-31",
      "chain.json 2027-03-01 2027-03-01 --hotel cancun",
      "chain.json 2027-03-01 2027-03-01 --hotel tulum --hotel oaxaca",
      "x 2027-03-01 2027-03-01",
    )
    refusal = run_command("audit {arguments}")
    expect refusal.exit_code == 2
    expect run_command("rescue {arguments}" + each("", " --json")) == refusal
  })
}

test "a rescue takes a longer stay, on a later plan, if that needs fewer labels" with scenarios {
  with_tool(() => {
    write_two_plans(
      [
        restriction("works", "05-01", "05-09", `"rule": "closed"`),
        restriction("festival", "05-10", "05-10", `"rule": "no_arrival"`),
        restriction("May minimum", "05-01", "05-31", minimum(4, "arrival")),
        restriction("promo minimum", "05-01", "05-31", on_plan("promo", minimum(5, "arrival"))),
      ],
      7,
    )
    expect run_command("rescue h.json 2027-05-01 2027-05-31") == printed(1, [
      "rescue at h: 2027-05-10 to 2027-05-14, 4 nights on flex",
      "  festival: no arrivals on 2027-05-10",
      "1 waiver for 1 unsellable night in 1 hotel",
    ])
  })
}

test "a rescue takes the most lost nights that it can, and then the shortest stay" with scenarios {
  with_tool(() => {
    write_two_plans(june_clash(), 7)
    expect run_command("rescue h.json 2027-06-01 2027-06-30") == printed(1, [
      "rescue at h: 2027-06-01 to 2027-06-08, 7 nights on promo",
      "  short stays: at most 3 nights if staying any night from 2027-06-01 through 2027-06-10",
      "rescue at h: 2027-06-08 to 2027-06-11, 3 nights on promo",
      "  congress: at least 5 nights if staying any night from 2027-06-01 through 2027-06-10",
      "2 waivers for 10 unsellable nights in 1 hotel",
    ])
  })
}

test "a rescue drops a spare proposal, and lists what's still in the way" with scenarios {
  with_tool(() => {
    fair = "  fair: at least 3 nights if staying any night from 2027-05-05 through 2027-05-06"
    quiet_day = "  quiet day: no departures on 2027-05-07"
    both_nights = "rescue at h: 2027-05-05 to 2027-05-07, 2 nights on flex"
    summary = "1 waiver for 2 unsellable nights in 1 hotel"
    write_two_plans(fair_week(), 7)
    expect run_command("rescue h.json 2027-05-01 2027-05-31")
      == printed(1, [both_nights, fair, quiet_day, summary])
    expect run_command("rescue h.json 2027-05-06 2027-05-31") == printed(1, [
      "rescue at h: 2027-05-06 to 2027-05-07, 1 night on flex",
      fair,
      quiet_day,
      "  on flex, flex minimum: at least 2 nights if staying any night from 2027-05-01 through 2027-05-31",
      "1 waiver for 1 unsellable night in 1 hotel",
    ])
    expect run_command("rescue h.json 2027-05-06 2027-05-31 --json")
      == printed(1, ["[{waiver("h", "05-06", "05-07", ["fair", "quiet day", "flex minimum"])}]"])

    write_two_plans(fair_week(), 7, [waiver("h", "05-05", "05-07", ["quiet day"])])
    expect run_command("rescue h.json 2027-05-01 2027-05-31")
      == printed(1, [both_nights, fair, summary])
  })
}

test "a label that isn't safe to print still reads back from a rescue's JSON" with scenarios {
  with_tool(() => {
    label = `año \"x\"\n\u007f\u0085\u200f\u2028\udbff\ude80`
    rules = [restriction(label, "05-10", "05-10", minimum(8, "any_night"))]
    proposed = waiver("h", "05-10", "05-11", [label])
    write_two_plans(rules, 7)
    expect run_command("rescue h.json 2027-05-01 2027-05-31 --json") == printed(1, ["[{proposed}]"])

    write_two_plans(rules, 7, [proposed])
    expect run_command("audit h.json 2027-05-01 2027-05-31").exit_code == 0
  })
}

test "a rescue that avoids the parade waives a limit on length instead" with scenarios {
  with_tool(() => {
    write_two_plans(parade_days(), 7)
    expect run_command(rescue_may + each("", ` --avoid "short stays"`)) == printed(1, [
      "rescue at h: 2027-05-11 to 2027-05-12, 1 night on promo",
      "  parade: no arrivals from 2027-05-10 through 2027-05-11",
      one_for_one,
    ])

    command = rescue_may + " --avoid parade".repeat(each(1, 2))
    expect run_command(command) == printed(1, [
      "rescue at h: 2027-05-09 to 2027-05-12, 3 nights on promo",
      short_stays_line,
      one_for_one,
    ])
    expect run_command("{command} --json")
      == printed(1, ["[{waiver("h", "05-09", "05-12", ["short stays"])}]"])
  })
}

test "a stay that's passed over on one plan is proposed on another" with scenarios {
  with_tool(() => {
    write_two_plans(capped_parade_days(), 7)
    dates = "rescue at h: 2027-05-09 to 2027-05-12, 3 nights"
    expect run_command(avoiding(rescue_may, ["parade"])) == printed(1, [
      "{dates} on promo",
      short_stays_line,
      cap_line("promo", "2 nights"),
      one_for_one,
    ])

    on_flex =
      printed(1, ["{dates} on flex", short_stays_line, cap_line("flex", "2 nights"), one_for_one])
    expect run_command(avoiding(rescue_may, ["parade", "promo cap"])) == on_flex
    expect run_command(avoiding(rescue_may, ["promo cap", "parade"])) == on_flex
  })
}

test "an avoided label that's already waived for a stay doesn't count against it" with scenarios {
  with_tool(() => {
    write_two_plans(capped_parade_days(), 7, [waiver("h", "05-09", "05-14", ["short stays"])])
    expect run_command(avoiding(rescue_may, ["parade", "short stays"])) == printed(1, [
      "rescue at h: 2027-05-09 to 2027-05-14, 5 nights on promo",
      cap_line("promo", "2 nights"),
      one_for_one,
    ])
  })
}

test "either of two restrictions that clash can be avoided throughout" with scenarios {
  with_tool(() => {
    write_two_plans(june_clash(), 7)
    june = "rescue h.json 2027-06-01 2027-06-30"
    period = "if staying any night from 2027-06-01 through 2027-06-10"
    short_stays = "  short stays: at most 3 nights {period}"
    congress = "  congress: at least 5 nights {period}"
    expect run_command(avoiding(june, ["congress"])) == printed(1, [
      "rescue at h: 2027-06-01 to 2027-06-08, 7 nights on promo",
      short_stays,
      "rescue at h: 2027-06-06 to 2027-06-11, 5 nights on promo",
      short_stays,
      "2 waivers for 10 unsellable nights in 1 hotel",
    ])
    expect run_command(avoiding(june, ["short stays"])) == printed(1, [
      "rescue at h: 2027-06-01 to 2027-06-04, 3 nights on promo",
      congress,
      "rescue at h: 2027-06-04 to 2027-06-07, 3 nights on promo",
      congress,
      "rescue at h: 2027-06-07 to 2027-06-10, 3 nights on promo",
      congress,
      "rescue at h: 2027-06-10 to 2027-06-11, 1 night on promo",
      congress,
      "4 waivers for 10 unsellable nights in 1 hotel",
    ])
  })
}

test "a night that can't do without an avoided label is still rescued" with scenarios {
  with_tool(() => {
    write_two_plans(parade_days(), 7)

    // In the second, a guest who came before the parade would arrive before the first date.
    command = each(
      avoiding(rescue_may, ["parade", "short stays"]),
      avoiding("rescue h.json 2027-05-10 2027-05-31", ["parade"]),
    )
    expect run_command("{command} --json")
      == warned(printed(1, ["[{waiver("h", "05-11", "05-12", ["parade"])}]"]), [
        "the rescue at h, 2027-05-11 to 2027-05-12, doesn't avoid parade",
      ])
  })
}

test "a rescue warns of a proposal that has an avoided label" with scenarios {
  with_tool(() => {
    write_two_plans(parade_after_works(), 7)
    expect run_command(rescue_may) == printed(1, [
      "rescue at h: 2027-05-10 to 2027-05-11, 1 night on promo",
      "  parade: no arrivals on 2027-05-10",
      one_for_one,
    ])

    command = rescue_may + each("", " --json")
    expect run_command(avoiding(command, ["parade"]))
      == warned(run_command(command), [parade_warning])
  })
}

test "each warning has just its proposal's avoided labels, once each and in its order"
    with scenarios {
  with_tool(() => {
    var rules = parade_after_works() + [restriction("works", "05-19", "05-19", `"rule": "closed"`)]
    for label in ["race", "fair", "parade"] {
      rules.push(restriction(label, "05-20", "05-20", `"rule": "no_arrival"`))
    }

    write_two_plans(rules, 7)
    second = "the rescue at h, 2027-05-20 to 2027-05-21, doesn't avoid"
    expect run_command(avoiding(rescue_may, ["parade", "race", "parade"]))
      == warned(run_command(rescue_may), [parade_warning, "{second} race, parade"])
    expect run_command(avoiding(rescue_may, ["fair"]))
      == warned(run_command(rescue_may), ["{second} fair"])
  })
}

test "no name or label can make a line of its own in a warning" with scenarios {
  with_tool(() => {
    write_file(
      "odd.json",
      example.replace("tulum", `tu\nlum`).replace("Semana Santa", `a\r\n\u001b[1mb`),
    )
    expect run_command(avoiding("rescue odd.json 2027-03-01 2027-03-31", [
      "a\r\n\u{1b}[1mb",
    ])).stderr
      == "stays: warning: the rescue at tu\u{fffd}lum, 2027-03-25 to 2027-03-27,"
        + " doesn't avoid a\u{fffd}\u{fffd}\u{fffd}[1mb\n"
  })
}

test "the help says that an avoided label is a last resort, and brings a warning" with scenarios {
  with_tool(() => {
    expect run_command("rescue --help").stdout
      .words()
      .list()
      .join(" ")
      .contains("a last resort among stays on one plan, and with a warning")
  })
}

test "avoiding a label that isn't needed, even another hotel's, changes nothing" with scenarios {
  with_tool(() => {
    expect run_command(avoiding(rescue_year, ["villa weeks"])) == run_command(rescue_year)

    at_tulum = "{rescue_year} --hotel tulum"
    expect run_command(avoiding(at_tulum, ["Guelaguetza"])) == run_command(at_tulum)
  })
}

test "a label to avoid has to be on a restriction other than a closure" with scenarios {
  with_tool(() => {
    command = rescue_year + each("", " --json", " --hotel oaxaca")
    problem = "--avoid: no restriction that can be waived has the label "
    for label in ["Semana santa", "pool repairs", "Semana Santa,villa weeks", ""] {
      expect run_command(avoiding(command, [label])) == rejected("{problem}\"{label}\"")
    }

    expect run_command(avoiding(command, ["y", "villa weeks", "x", "y"]))
      == rejected(problem + `"x" or "y"`)

    // This one is on both a closure and a minimum.
    write_two_plans(fair_week(), 7)
    expect run_command(avoiding(rescue_may, ["fair"])) == warned(run_command(rescue_may), [
      "the rescue at h, 2027-05-05 to 2027-05-07, doesn't avoid fair",
    ])
  })
}

test "check prints what the model does, from a random rules file" (seed: u64) with scenarios {
  with_tool(() => {
    var rng = random.new(seed)
    chain = write_random_chain(edit rng, has_waivers: each(false, true))
    for _ in 0..12 {
      listing = chain.listings[rng.below(chain.listings.size)]
      plans = model_chains.random_plans(edit rng, listing)
      arrival = rng.below(12)
      wanted = stay(arrival, arrival + 1 + rng.below(6))
      limits = Limits {
        earliest: march(rng.below(12) - 5),
        count: rng.below(5),
        max_distance: rng.below(8),
      }

      var command =
        "check random.json {listing.name} {date(wanted.arrival)} {date(wanted.departure)}"
      command += " --earliest {date(limits.earliest)}"
      command += " --offers {limits.count} --within {limits.max_distance}"
      for plan in plans { command += " --plan {plan}" }
      hotel = model_chains.hotel_of(chain, listing, plans)
      expect_output(command, model_output.of_check(hotel, wanted, limits))
    }
  })
}

test "audit prints what the model does, from a random rules file" (seed: u64) with scenarios {
  with_tool(() => {
    var rng = random.new(seed)
    chain = write_random_chain(edit rng, has_waivers: each(false, true))
    for asked in random_questions(edit rng, chain) {
      expect_output("audit {asked.arguments}", model_output.of_audit(asked.hotels, asked.span))
    }
  })
}

test "rescue prints what the model does, from a random rules file" (seed: u64) with scenarios {
  with_tool(() => {
    var rng = random.new(seed)
    chain = write_random_chain(edit rng, has_waivers: each(false, true))
    questions = random_questions(edit rng, chain)
    for avoid in [List<Text>(), model_chains.random_avoid(edit rng, chain)] {
      for asked in questions {
        expected = model_output.of_rescue(asked.hotels, asked.span, avoid)
        expect_output(avoiding("rescue {asked.arguments}", avoid), expected)
      }
    }
  })
}

test "with a rescue's JSON added to the rules, the audit finds nothing" (seed: u64) with scenarios {
  with_tool(() => {
    var rng = random.new(seed)
    chain = write_random_chain(edit rng, has_waivers: true)
    arguments = "random.json {date(march(2))} {date(march(14))}"
    avoid = each(List<Text>(), model_chains.random_avoid(edit rng, chain))
    listed = run_command(avoiding("rescue {arguments} --json", avoid)).stdout
    unwaived = model_chains.file_of(Supplied { ..chain, waivers: [] })
    added =
      rules_file.parse(unwaived.replace(`"hotels"`, "\"waivers\": {listed}, \"hotels\"")).waivers

    // The last turn leaves none out.
    for left_out in 0..=added.size {
      var kept = copy added
      if left_out < added.size { _ = kept.remove(left_out) }
      write_file("random.json", model_chains.file_of(Supplied {
        ..chain,
        waivers: chain.waivers + kept,
      }))

      expect run_command("audit {arguments}").exit_code == if left_out < added.size { 1 } else { 0 }
    }
  })
}
