// Runs the real main on a simulated machine. The other test files in this folder use these helpers,
// and the tests here are of bad input.
import server/scenarios { CommandResult, run_command, write_file }
import ./sample_rules {
  easter_waiver, example, restriction, waiver, write_example, write_two_plans,
}

pub fn with_tool(scene: fn()) {
  scenarios.run(main, autostart: false, files: [("chain.json", example)], scene)
}

pub fn printed(exit_code: u8, lines: [Text]) -> CommandResult {
  CommandResult { exit_code, stdout: lines.join("\n") + "\n" }
}

pub fn warned(result: CommandResult, warnings: [Text]) -> CommandResult {
  CommandResult { ..result, stderr: warnings.map(each => "stays: warning: {each}\n").join("") }
}

pub fn rejected(message: Str) -> CommandResult {
  CommandResult { exit_code: 2, stderr: "stays: {message}\n" }
}

pub fn avoiding(command: Str, labels: [Text]) -> Text {
  command + labels.map(label => " --avoid \"{label}\"").join("")
}

test "a mistake in one hotel refuses the whole file" with scenarios {
  with_tool(() => {
    write_file(
      "bad.json",
      `{"max_nights": 9, "restrictions": [], `
        + `"hotels": [{"name": "good", "plans": ["p"]}, {"name": "bad", "plans": []}]}`,
    )
    expect run_command(
      each("check bad.json good 2027-03-01 2027-03-02", "audit bad.json 2027-03-01 2027-03-02")
    ) == rejected("the rules are invalid: hotel bad has no plans")
  })
}

test "a label can't forge a line of output" with scenarios {
  with_tool(() => {
    write_file(
      "odd.json",
      `{"max_nights": 9, "hotels": [{"name": "h", "plans": ["p"]}], `
        + `"restrictions": [{"label": "x\naccepted", "rule": "no_departure", `
        + `"from": "2027-01-02", "through": "2027-01-02"}]}`,
    )
    expect run_command("check odd.json h 2027-01-01 2027-01-02 --offers 0") == printed(1, [
      "refused: 2027-01-01 to 2027-01-02, 1 night",
      "  x\u{fffd}accepted: no departures on 2027-01-02",
    ])
  })
}

test "a question that makes no sense exits with 2" with scenarios {
  with_tool(() => {
    expect run_command("check chain.json oaxaca 2027-03-24 2027-03-24")
      == rejected("the departure has to be after the arrival")
    expect run_command("check chain.json cancun 2027-03-24 2027-03-25")
      == rejected("there's no hotel cancun")
    expect run_command("check chain.json oaxaca 2027-03-24 2027-03-25 --plan villa")
      == rejected("hotel oaxaca has no plan villa")
    expect run_command("check x oaxaca 2027-03-24 2027-03-25")
      == rejected(`"x": no such file or folder`)
    expect run_command("check chain.json oaxaca 2027-02-28 2027-02-29").exit_code == 2
    expect run_command("audit chain.json 2027-03-02 2027-03-01")
      == rejected("the last night can't be before the first")
    expect run_command("audit chain.json 9999-12-01 9999-12-31")
      == rejected("the calendar has no day after 9999-12-31")
    expect run_command("audit chain.json 2027-03-01 2027-03-01 --hotel cancun")
      == rejected("there's no hotel cancun")

    write_file("empty.json", `{"max_nights": 0, "hotels": [], "restrictions": []}`)
    expect run_command("check empty.json oaxaca 2027-03-24 2027-03-25")
      == rejected(`the rules are invalid: "max_nights": must be at least 1`)
  })
}

test "an option that takes one value is refused if it's given twice" with scenarios {
  with_tool(() => {
    expect run_command("audit chain.json 2027-01-01 2027-12-31 --hotel tulum --hotel oaxaca")
      == rejected("--hotel was given twice (see --help)")

    request = "check chain.json oaxaca 2027-03-25 2027-03-27"
    expect run_command("{request} --earliest 2027-03-25 --earliest 2027-01-01")
      == rejected("--earliest was given twice (see --help)")
  })
}

test "a restriction whose dates miss its weekdays refuses the rules" with scenarios {
  with_tool(() => {
    command = each("check h.json h 2027-07-20 2027-07-21", "audit h.json 2027-07-01 2027-07-31")
    mondays = `"rule": "no_arrival", "weekdays": ["mon"]`
    write_two_plans([restriction("festival", "07-20", "07-20", mondays)])
    expect run_command(command) == rejected(
      "the rules are invalid: restrictions[0]: none of its dates is on one of its weekdays"
    )

    write_two_plans([restriction("festival", "07-20", "07-26", mondays)])
    expect run_command(command).exit_code == 0
  })
}

test "a waiver that's wrong refuses the rules, by its position" with scenarios {
  with_tool(() => {
    (wrong, problem) = each(
      (waiver("merida", "03-25", "03-27", ["Semana Santa"]), "waivers[1]: there's no hotel merida"),
      (
        waiver("tulum", "03-25", "03-25", ["Semana Santa"]),
        `"waivers[1]": the departure has to be after the arrival`,
      ),
      (
        waiver("tulum", "03-25", "04-16", ["Semana Santa"]),
        "waivers[1]: no stay may be longer than 21 nights",
      ),
      (waiver("tulum", "03-25", "03-27", []), "waivers[1]: it has no labels"),
      (
        waiver("tulum", "03-25", "03-27", ["pool repairs"]),
        "waivers[1]: hotel tulum has no restriction pool repairs that can be waived",
      ),
      (
        waiver("tulum", "03-25", "03-27", ["Guelaguetza"]),
        "waivers[1]: hotel tulum has no restriction Guelaguetza that can be waived",
      ),
    )
    write_example([easter_waiver(), wrong])
    command = each(
      "check waived.json oaxaca 2027-03-01 2027-03-02",
      "audit waived.json 2027-01-01 2027-12-31",
      "rescue waived.json 2027-01-01 2027-12-31",
    )
    expect run_command(command) == rejected("the rules are invalid: {problem}")
  })
}
