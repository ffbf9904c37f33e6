// Tests what `stays rescue` prints, and what it warns of.
import server/scenarios { run_command, write_file }
import ./main { avoiding, printed, rejected, warned, with_tool }
import ./sample_rules {
  cap_line, capped_parade_days, easter_line, easter_waiver, example, fair_week, june_clash, minimum,
  on_plan, parade_after_works, parade_days, restriction, short_stays_line, waiver, write_chain,
  write_example, write_two_plans,
}

const rescue_may = "rescue h.json 2027-05-01 2027-05-31"
const rescue_year = "rescue chain.json 2027-01-01 2027-12-31"
const one_for_one = "1 waiver for 1 unsellable night in 1 hotel"
const parade_warning = "the rescue at h, 2027-05-10 to 2027-05-11, doesn't avoid parade"

test "a rescue proposes the one waiver that Tulum needs, and then no more" with scenarios {
  with_tool(() => {
    expect run_command("rescue chain.json 2027-01-01 2027-12-31") == printed(1, [
      "rescue at tulum: 2027-03-25 to 2027-03-27, 2 nights on promo",
      easter_line,
      "1 waiver for 2 unsellable nights in 2 hotels",
    ])
    expect run_command("rescue chain.json 2027-01-01 2027-12-31 --json")
      == printed(1, ["[{easter_waiver()}]"])
    expect run_command("rescue chain.json 2027-01-01 2027-12-31 --hotel oaxaca")
      == printed(0, ["0 waivers for 0 unsellable nights in 1 hotel"])

    write_example([easter_waiver()])
    expect run_command("rescue waived.json 2027-01-01 2027-12-31")
      == printed(0, ["0 waivers for 0 unsellable nights in 2 hotels"])
    expect run_command("rescue waived.json 2027-01-01 2027-12-31 --json") == printed(0, ["[]"])
  })
}

test "a rescue refuses what an audit does, in the same words" with scenarios {
  with_tool(() => {
    arguments = each(
      "chain.json 2027-03-02 2027-03-01",
      "chain.json 9999-12-01 9999-12-31",
      "chain.json 2027-03-01 2027-03-01 --hotel cancun",
      "chain.json 2027-03-01 2027-03-01 --hotel tulum --hotel oaxaca",
      "x 2027-03-01 2027-03-01",
    )
    refusal = run_command("audit {arguments}")
    expect refusal.exit_code == 2
    expect run_command("rescue {arguments}" + each("", " --json")) == refusal
  })
}

test "a rescue takes a longer stay, on a later plan, if that needs fewer labels" with scenarios {
  with_tool(() => {
    write_two_plans(
      [
        restriction("works", "05-01", "05-09", `"rule": "closed"`),
        restriction("festival", "05-10", "05-10", `"rule": "no_arrival"`),
        restriction("May minimum", "05-01", "05-31", minimum(4, "arrival")),
        restriction("promo minimum", "05-01", "05-31", on_plan("promo", minimum(5, "arrival"))),
      ],
      7,
    )
    expect run_command("rescue h.json 2027-05-01 2027-05-31") == printed(1, [
      "rescue at h: 2027-05-10 to 2027-05-14, 4 nights on flex",
      "  festival: no arrivals on 2027-05-10",
      "1 waiver for 1 unsellable night in 1 hotel",
    ])
  })
}

test "a rescue takes the most lost nights that it can, and then the shortest stay" with scenarios {
  with_tool(() => {
    write_two_plans(june_clash(), 7)
    expect run_command("rescue h.json 2027-06-01 2027-06-30") == printed(1, [
      "rescue at h: 2027-06-01 to 2027-06-08, 7 nights on promo",
      "  short stays: at most 3 nights if staying any night from 2027-06-01 through 2027-06-10",
      "rescue at h: 2027-06-08 to 2027-06-11, 3 nights on promo",
      "  congress: at least 5 nights if staying any night from 2027-06-01 through 2027-06-10",
      "2 waivers for 10 unsellable nights in 1 hotel",
    ])
  })
}

test "a rescue drops a spare proposal, and lists what's still in the way" with scenarios {
  with_tool(() => {
    fair = "  fair: at least 3 nights if staying any night from 2027-05-05 through 2027-05-06"
    quiet_day = "  quiet day: no departures on 2027-05-07"
    both_nights = "rescue at h: 2027-05-05 to 2027-05-07, 2 nights on flex"
    summary = "1 waiver for 2 unsellable nights in 1 hotel"
    write_two_plans(fair_week(), 7)
    expect run_command("rescue h.json 2027-05-01 2027-05-31")
      == printed(1, [both_nights, fair, quiet_day, summary])
    expect run_command("rescue h.json 2027-05-06 2027-05-31") == printed(1, [
      "rescue at h: 2027-05-06 to 2027-05-07, 1 night on flex",
      fair,
      quiet_day,
      "  on flex, flex minimum: at least 2 nights if staying any night from 2027-05-01 through 2027-05-31",
      "1 waiver for 1 unsellable night in 1 hotel",
    ])
    expect run_command("rescue h.json 2027-05-06 2027-05-31 --json")
      == printed(1, ["[{waiver("h", "05-06", "05-07", ["fair", "quiet day", "flex minimum"])}]"])

    write_two_plans(fair_week(), 7, [waiver("h", "05-05", "05-07", ["quiet day"])])
    expect run_command("rescue h.json 2027-05-01 2027-05-31")
      == printed(1, [both_nights, fair, summary])
  })
}

test "a label that isn't safe to print still reads back from a rescue's JSON" with scenarios {
  with_tool(() => {
    label = `año \"x\"\n\u007f\u0085\u200f\u2028\udbff\ude80`
    rules = [restriction(label, "05-10", "05-10", minimum(8, "any_night"))]
    proposed = waiver("h", "05-10", "05-11", [label])
    write_two_plans(rules, 7)
    expect run_command("rescue h.json 2027-05-01 2027-05-31 --json") == printed(1, ["[{proposed}]"])

    write_two_plans(rules, 7, [proposed])
    expect run_command("audit h.json 2027-05-01 2027-05-31").exit_code == 0
  })
}

test "a rescue that avoids the parade waives a limit on length instead" with scenarios {
  with_tool(() => {
    write_two_plans(parade_days(), 7)
    expect run_command(rescue_may + each("", ` --avoid "short stays"`)) == printed(1, [
      "rescue at h: 2027-05-11 to 2027-05-12, 1 night on promo",
      "  parade: no arrivals from 2027-05-10 through 2027-05-11",
      one_for_one,
    ])

    command = rescue_may + " --avoid parade".repeat(each(1, 2))
    expect run_command(command) == printed(1, [
      "rescue at h: 2027-05-09 to 2027-05-12, 3 nights on promo",
      short_stays_line,
      one_for_one,
    ])
    expect run_command("{command} --json")
      == printed(1, ["[{waiver("h", "05-09", "05-12", ["short stays"])}]"])
  })
}

test "a stay that's passed over on one plan is proposed on another" with scenarios {
  with_tool(() => {
    write_two_plans(capped_parade_days(), 7)
    dates = "rescue at h: 2027-05-09 to 2027-05-12, 3 nights"
    expect run_command(avoiding(rescue_may, ["parade"])) == printed(1, [
      "{dates} on promo",
      short_stays_line,
      cap_line("promo", "2 nights"),
      one_for_one,
    ])

    on_flex =
      printed(1, ["{dates} on flex", short_stays_line, cap_line("flex", "2 nights"), one_for_one])
    expect run_command(avoiding(rescue_may, ["parade", "promo cap"])) == on_flex
    expect run_command(avoiding(rescue_may, ["promo cap", "parade"])) == on_flex
  })
}

test "an avoided label that's already waived for a stay doesn't count against it" with scenarios {
  with_tool(() => {
    write_two_plans(capped_parade_days(), 7, [waiver("h", "05-09", "05-14", ["short stays"])])
    expect run_command(avoiding(rescue_may, ["parade", "short stays"])) == printed(1, [
      "rescue at h: 2027-05-09 to 2027-05-14, 5 nights on promo",
      cap_line("promo", "2 nights"),
      one_for_one,
    ])
  })
}

test "either of two restrictions that clash can be avoided throughout" with scenarios {
  with_tool(() => {
    write_two_plans(june_clash(), 7)
    june = "rescue h.json 2027-06-01 2027-06-30"
    period = "if staying any night from 2027-06-01 through 2027-06-10"
    short_stays = "  short stays: at most 3 nights {period}"
    congress = "  congress: at least 5 nights {period}"
    expect run_command(avoiding(june, ["congress"])) == printed(1, [
      "rescue at h: 2027-06-01 to 2027-06-08, 7 nights on promo",
      short_stays,
      "rescue at h: 2027-06-06 to 2027-06-11, 5 nights on promo",
      short_stays,
      "2 waivers for 10 unsellable nights in 1 hotel",
    ])
    expect run_command(avoiding(june, ["short stays"])) == printed(1, [
      "rescue at h: 2027-06-01 to 2027-06-04, 3 nights on promo",
      congress,
      "rescue at h: 2027-06-04 to 2027-06-07, 3 nights on promo",
      congress,
      "rescue at h: 2027-06-07 to 2027-06-10, 3 nights on promo",
      congress,
      "rescue at h: 2027-06-10 to 2027-06-11, 1 night on promo",
      congress,
      "4 waivers for 10 unsellable nights in 1 hotel",
    ])
  })
}

test "a night that can't do without an avoided label is still rescued" with scenarios {
  with_tool(() => {
    write_two_plans(parade_days(), 7)

    // In the second, a guest who came before the parade would arrive before the first date.
    command = each(
      avoiding(rescue_may, ["parade", "short stays"]),
      avoiding("rescue h.json 2027-05-10 2027-05-31", ["parade"]),
    )
    expect run_command("{command} --json")
      == warned(printed(1, ["[{waiver("h", "05-11", "05-12", ["parade"])}]"]), [
        "the rescue at h, 2027-05-11 to 2027-05-12, doesn't avoid parade",
      ])
  })
}

test "a rescue warns of a proposal that has an avoided label" with scenarios {
  with_tool(() => {
    write_two_plans(parade_after_works(), 7)
    expect run_command(rescue_may) == printed(1, [
      "rescue at h: 2027-05-10 to 2027-05-11, 1 night on promo",
      "  parade: no arrivals on 2027-05-10",
      one_for_one,
    ])

    command = rescue_may + each("", " --json")
    expect run_command(avoiding(command, ["parade"]))
      == warned(run_command(command), [parade_warning])
  })
}

test "each warning has just its proposal's avoided labels, once each and in its order"
    with scenarios {
  with_tool(() => {
    var rules = parade_after_works() + [restriction("works", "05-19", "05-19", `"rule": "closed"`)]
    for label in ["race", "fair", "parade"] {
      rules.push(restriction(label, "05-20", "05-20", `"rule": "no_arrival"`))
    }

    write_two_plans(rules, 7)
    second = "the rescue at h, 2027-05-20 to 2027-05-21, doesn't avoid"
    expect run_command(avoiding(rescue_may, ["parade", "race", "parade"]))
      == warned(run_command(rescue_may), [parade_warning, "{second} race, parade"])
    expect run_command(avoiding(rescue_may, ["fair"]))
      == warned(run_command(rescue_may), ["{second} fair"])
  })
}

test "a rescue doesn't join plans to avoid a label, though that would work" with scenarios {
  with_tool(() => {
    rules = [
      restriction("parade", "05-10", "05-10", `"rule": "no_arrival"`),
      restriction("congress", "05-10", "05-10", minimum(8, "any_night")),
      restriction("full", "05-10", "05-10", on_plan("flex", `"rule": "closed"`)),
      restriction("works", "05-09", "05-09", on_plan("promo", `"rule": "closed"`)),
    ]
    write_two_plans(rules, 7)
    proposed = printed(1, [
      "rescue at h: 2027-05-10 to 2027-05-11, 1 night on promo",
      "  parade: no arrivals on 2027-05-10",
      "  congress: at least 8 nights if staying any night on 2027-05-10",
      one_for_one,
    ])
    expect run_command(avoiding(rescue_may, ["parade"])) == warned(proposed, [parade_warning])

    write_two_plans(rules, 7, [waiver("h", "05-09", "05-11", ["congress"])])
    expect run_command("audit h.json 2027-05-01 2027-05-31")
      == printed(0, ["0 unsellable nights in 1 hotel"])
    expect run_command("check h.json h 2027-05-09 2027-05-11") == printed(0, [
      "accepted: 2027-05-09 to 2027-05-11, 2 nights on flex, then promo from 2027-05-10, waiving congress",
    ])
  })
}

test "warnings come in the order that the hotels are listed" with scenarios {
  with_tool(() => {
    hotels = `{"name": "tulum", "plans": ["promo"]}, {"name": "oaxaca", "plans": ["promo"]}`
    write_chain(hotels, parade_after_works(), 7)
    proposed = printed(1, [
      "rescue at tulum: 2027-05-10 to 2027-05-11, 1 night on promo",
      "  parade: no arrivals on 2027-05-10",
      "rescue at oaxaca: 2027-05-10 to 2027-05-11, 1 night on promo",
      "  parade: no arrivals on 2027-05-10",
      "2 waivers for 2 unsellable nights in 2 hotels",
    ])
    expect run_command(avoiding(rescue_may, ["parade"])) == warned(proposed, [
      "the rescue at tulum, 2027-05-10 to 2027-05-11, doesn't avoid parade",
      "the rescue at oaxaca, 2027-05-10 to 2027-05-11, doesn't avoid parade",
    ])
  })
}

test "no name or label can make a line of its own in a warning" with scenarios {
  with_tool(() => {
    write_file(
      "odd.json",
      example.replace("tulum", `tu\nlum`).replace("Semana Santa", `a\r\n\u001b[1mb`),
    )
    expect run_command(avoiding("rescue odd.json 2027-03-01 2027-03-31", [
      "a\r\n\u{1b}[1mb",
    ])).stderr
      == "stays: warning: the rescue at tu\u{fffd}lum, 2027-03-25 to 2027-03-27,"
        + " doesn't avoid a\u{fffd}\u{fffd}\u{fffd}[1mb\n"
  })
}

test "the help says that an avoided label is a last resort, and brings a warning" with scenarios {
  with_tool(() => {
    expect run_command("rescue --help").stdout
      .words()
      .list()
      .join(" ")
      .contains("a last resort among stays on one plan, and with a warning")
  })
}

test "avoiding a label that isn't needed, even another hotel's, changes nothing" with scenarios {
  with_tool(() => {
    expect run_command(avoiding(rescue_year, ["villa weeks"])) == run_command(rescue_year)

    at_tulum = "{rescue_year} --hotel tulum"
    expect run_command(avoiding(at_tulum, ["Guelaguetza"])) == run_command(at_tulum)
  })
}

test "a label to avoid has to be on a restriction other than a closure" with scenarios {
  with_tool(() => {
    command = rescue_year + each("", " --json", " --hotel oaxaca")
    problem = "--avoid: no restriction that can be waived has the label "
    for label in ["Semana santa", "pool repairs", "Semana Santa,villa weeks", ""] {
      expect run_command(avoiding(command, [label])) == rejected("{problem}\"{label}\"")
    }

    expect run_command(avoiding(command, ["y", "villa weeks", "x", "y"]))
      == rejected(problem + `"x" or "y"`)

    // This one is on both a closure and a minimum.
    write_two_plans(fair_week(), 7)
    expect run_command(avoiding(rescue_may, ["fair"])) == warned(run_command(rescue_may), [
      "the rescue at h, 2027-05-05 to 2027-05-07, doesn't avoid fair",
    ])
  })
}
