// Tests what `stays check` prints.
import time
import server/scenarios { move_clock, run_command }
import ./main { printed, with_tool }
import ./sample_rules {
  cap, cap_line, easter_line, easter_waiver, fair_week, maximum, minimum, on_plan, restriction,
  waiver, write_example, write_two_plans,
}

test "an accepted stay shows its plans" with scenarios {
  with_tool(() => {
    expect run_command("check chain.json oaxaca 2027-03-24 2027-03-25")
      == printed(0, ["accepted: 2027-03-24 to 2027-03-25, 1 night on promo"])
    expect run_command("check chain.json oaxaca 2027-03-24 2027-03-27 --plan flexible")
      == printed(0, ["accepted: 2027-03-24 to 2027-03-27, 3 nights on flexible"])
    expect run_command("check chain.json oaxaca 2027-07-14 2027-07-20") == printed(0, [
      "accepted: 2027-07-14 to 2027-07-20, 6 nights on promo, then flexible from 2027-07-16",
    ])
  })
}

test "a refused stay shows its reasons" with scenarios {
  with_tool(() => {
    expect run_command("check chain.json oaxaca 2027-07-19 2027-08-19 --offers 0") == printed(1, [
      "refused: 2027-07-19 to 2027-08-19, 31 nights",
      "  no stay may be longer than 21 nights",
      "  Guelaguetza: no arrivals from 2027-07-19 through 2027-07-26 (mon)",
    ])
    expect run_command("check chain.json tulum 2027-07-20 2027-07-22 --offers 0") == printed(1, [
      "refused: 2027-07-20 to 2027-07-22, 2 nights",
      "  on promo, summer blackout: closed from 2027-07-16 through 2027-08-15",
      "  on villa, villa weeks: at least 7 nights if arriving from 2027-01-01 through 2027-12-31",
    ])
  })
}

test "a refusal comes with the closest alternatives" with scenarios {
  with_tool(() => {
    request = "check chain.json oaxaca 2027-07-19 2027-07-21"
    refusal: List<Text> = [
      "refused: 2027-07-19 to 2027-07-21, 2 nights",
      "  Guelaguetza: no arrivals from 2027-07-19 through 2027-07-26 (mon)",
    ]
    expect run_command("{request} --earliest 2027-01-01") == printed(
      1,
      refusal + [
        "alternative: 2027-07-18 to 2027-07-21, 3 nights on flexible",
        "alternative: 2027-07-18 to 2027-07-20, 2 nights on flexible",
        "alternative: 2027-07-20 to 2027-07-22, 2 nights on flexible",
      ],
    )
    expect run_command("{request} --earliest 2027-07-19 --plan promo --offers 1")
      == printed(1, refusal + ["alternative: 2027-08-16 to 2027-08-18, 2 nights on promo"])
    expect run_command("{request} --earliest 2027-07-19 --plan promo --within 54") == printed(
      1,
      refusal + [
        "no alternative that arrives on or after 2027-07-19"
          + " and moves the two dates by at most 54 days in all",
      ],
    )
  })
}

// The same two nights can be had 31 days later, which moves the two dates by 62.
test "when nothing is offered, the limit is given as it's measured" with scenarios {
  with_tool(() => {
    request = "check chain.json oaxaca 2027-07-16 2027-07-18 --plan promo --earliest 2027-07-16"
    expect run_command("{request} --within 60").stdout.lines().last()
      == "no alternative that arrives on or after 2027-07-16"
        + " and moves the two dates by at most 60 days in all"
    expect run_command("{request} --within 62 --offers 1").stdout.lines().last()
      == "alternative: 2027-08-16 to 2027-08-18, 2 nights on promo"
  })
}

test "alternatives begin today, by the local date" with scenarios {
  with_tool(() => {
    evening = time.parse("2027-07-18T21:00:00-06:00") else panic("that's a time")
    move_clock(evening - Clock.now())
    request = "check chain.json oaxaca 2027-07-19 2027-07-21 --offers 1"
    expect run_command("TZ=CST6 {request}").stdout.contains("alternative: 2027-07-18 to 2027-07-21")
    expect run_command("TZ=UTC {request}").stdout.contains("alternative: 2027-07-20 to 2027-07-22")
  })
}

test "a leap day is a night like any other" with scenarios {
  with_tool(() => {
    leap = restriction("leap", "02-29", "02-29", minimum(3, "any_night")).replace("2027", "2028")
    write_two_plans([leap], 7)
    expect run_command("check h.json h 2028-02-28 2028-03-01 --earliest 2027-01-08") == printed(1, [
      "refused: 2028-02-28 to 2028-03-01, 2 nights",
      "  leap: at least 3 nights if staying any night on 2028-02-29",
      "alternative: 2028-02-27 to 2028-03-01, 3 nights on promo",
      "alternative: 2028-02-28 to 2028-03-02, 3 nights on promo",
      "alternative: 2028-02-27 to 2028-02-29, 2 nights on promo",
    ])
  })
}

test "a guest who wants a week in a closure is offered a week" with scenarios {
  with_tool(() => {
    write_two_plans([restriction("works", "09-01", "09-30", `"rule": "closed"`)])
    request = "check h.json h 2027-09-10 2027-09-17 --earliest 2027-01-07"
    refusal: List<Text> = [
      "refused: 2027-09-10 to 2027-09-17, 7 nights",
      "  works: closed from 2027-09-01 through 2027-09-30",
    ]
    expect run_command(request) == printed(
      1,
      refusal + [
        "alternative: 2027-08-25 to 2027-09-01, 7 nights on promo",
        "alternative: 2027-08-24 to 2027-09-01, 8 nights on promo",
        "alternative: 2027-08-26 to 2027-09-01, 6 nights on promo",
      ],
    )

    // The limit is on the days that the dates move, with nothing added for the lost nights.
    expect run_command("{request} --within 27") == printed(
      1,
      refusal + [
        "alternative: 2027-08-30 to 2027-09-01, 2 nights on promo",
        "alternative: 2027-08-31 to 2027-09-01, 1 night on promo",
      ],
    )
  })
}

test "by default, a whole stay can move past a long closure" with scenarios {
  with_tool(() => {
    write_two_plans([restriction("works", "09-01", "10-15", `"rule": "closed"`)])
    expect run_command("check h.json h 2027-09-10 2027-09-17 --earliest 2027-09-01") == printed(1, [
      "refused: 2027-09-10 to 2027-09-17, 7 nights",
      "  works: closed from 2027-09-01 through 2027-10-15",
      "alternative: 2027-10-16 to 2027-10-23, 7 nights on promo",
      "alternative: 2027-10-16 to 2027-10-22, 6 nights on promo",
      "alternative: 2027-10-16 to 2027-10-24, 8 nights on promo",
    ])
  })
}

test "a night on another plan doesn't get a guest around a plan's maximum" with scenarios {
  with_tool(() => {
    write_two_plans([cap("promo", 3), cap("flex", 1)])
    expect run_command("check h.json h 2027-05-10 2027-05-17 --earliest 2027-01-07") == printed(1, [
      "refused: 2027-05-10 to 2027-05-17, 7 nights",
      cap_line("promo", "3 nights"),
      cap_line("flex", "1 night"),
      "alternative: 2027-05-10 to 2027-05-14, 4 nights on promo, then flex from 2027-05-13",
      "alternative: 2027-05-11 to 2027-05-15, 4 nights on promo, then flex from 2027-05-14",
      "alternative: 2027-05-12 to 2027-05-16, 4 nights on promo, then flex from 2027-05-15",
    ])
  })
}

test "a maximum that applies to a later run counts the earlier nights too" with scenarios {
  with_tool(() => {
    write_two_plans([
      cap("flex", 1),
      restriction("blackout", "05-05", "05-05", on_plan("promo", `"rule": "closed"`)),
      restriction("late cap", "05-06", "05-06", on_plan("promo", maximum(3, "arrival"))),
    ])
    returning = "4 nights on promo, then flex from 2027-05-05, then promo from 2027-05-06"
    expect run_command("check h.json h 2027-05-03 2027-05-07")
      == printed(0, ["accepted: 2027-05-03 to 2027-05-07, {returning}"])
    expect run_command("check h.json h 2027-05-03 2027-05-08 --earliest 2027-01-07") == printed(1, [
      "refused: 2027-05-03 to 2027-05-08, 5 nights",
      "  on promo, blackout: closed on 2027-05-05",
      cap_line("flex", "1 night"),
      "alternative: 2027-05-03 to 2027-05-07, {returning}",
      "alternative: 2027-05-04 to 2027-05-08, {returning}",
      "alternative: 2027-05-01 to 2027-05-06, 5 nights on promo, then flex from 2027-05-05",
    ])
  })
}

test "a maximum on arrival limits the whole stay if it's the chain's, but not if it's a plan's"
    with scenarios {
  with_tool(() => {
    request = "check h.json h 2027-05-10 2027-05-15 --earliest 2027-01-08"
    full = restriction("full", "05-10", "05-10", on_plan("flex", `"rule": "closed"`))
    short = maximum(3, "arrival")
    write_two_plans([full, restriction("short", "05-10", "05-10", on_plan("promo", short))], 7)
    expect run_command(request) == printed(0, [
      "accepted: 2027-05-10 to 2027-05-15, 5 nights on promo, then flex from 2027-05-13",
    ])

    write_two_plans([full, restriction("short", "05-10", "05-10", short)], 7)
    expect run_command(request) == printed(1, [
      "refused: 2027-05-10 to 2027-05-15, 5 nights",
      "  short: at most 3 nights if arriving on 2027-05-10",
      "alternative: 2027-05-09 to 2027-05-15, 6 nights on promo",
      "alternative: 2027-05-09 to 2027-05-14, 5 nights on promo",
      "alternative: 2027-05-11 to 2027-05-16, 5 nights on promo",
    ])
  })
}

test "a joined stay keeps the promotion for as long as it can" with scenarios {
  with_tool(() => {
    write_two_plans([
      restriction("blackout", "07-16", "07-31", on_plan("promo", `"rule": "closed"`)),
      restriction("sold out", "07-10", "07-10", on_plan("flex", `"rule": "closed"`)),
    ])
    expect run_command(
      "check h.json h 2027-07-10 2027-07-18" + each("", " --plan flex --plan promo")
    )
      == printed(0, [
        "accepted: 2027-07-10 to 2027-07-18, 8 nights on promo, then flex from 2027-07-16",
      ])
  })
}

test "a waiver sells Tulum's two lost nights, and no other stay" with scenarios {
  with_tool(() => {
    write_example([easter_waiver()])
    waived = "2027-03-25 to 2027-03-27, 2 nights on promo, waiving Semana Santa"
    expect run_command("check waived.json tulum 2027-03-25 2027-03-27")
      == printed(0, ["accepted: {waived}"])
    expect run_command("check waived.json tulum 2027-03-25 2027-03-27 --plan villa --offers 0")
      == printed(1, [
        "refused: 2027-03-25 to 2027-03-27, 2 nights",
        "  on villa, villa weeks: at least 7 nights if arriving from 2027-01-01 through 2027-12-31",
      ])
    expect run_command("check waived.json tulum 2027-03-25 2027-03-26 --earliest 2027-01-07").stdout
        .lines()
        .first_items(3)
      == ["refused: 2027-03-25 to 2027-03-26, 1 night", easter_line, "alternative: {waived}"]

    at_oaxaca = "oaxaca 2027-03-25 2027-03-27 --earliest 2027-01-07"
    expect run_command("check waived.json {at_oaxaca}").exit_code == 1
    expect run_command("check waived.json {at_oaxaca}")
      == run_command("check chain.json {at_oaxaca}")
    expect run_command("audit waived.json 2027-01-01 2027-12-31")
      == printed(0, ["0 unsellable nights in 2 hotels"])
  })
}

test "waivers add up, and leave a closure that has one of their labels" with scenarios {
  with_tool(() => {
    write_two_plans(fair_week(), 7, [
      waiver("h", "05-05", "05-07", ["quiet day"]),
      waiver("h", "05-05", "05-07", ["fair", "quiet day"]),
    ])
    expect run_command("check h.json h 2027-05-05 2027-05-07") == printed(0, [
      "accepted: 2027-05-05 to 2027-05-07, 2 nights on flex, waiving quiet day, fair",
    ])
    expect run_command("check h.json h 2027-05-05 2027-05-07 --plan promo --offers 0")
      == printed(1, [
        "refused: 2027-05-05 to 2027-05-07, 2 nights",
        "  on promo, fair: closed on 2027-05-06",
      ])
  })
}

test "a waiver lifts a plan's maximum from all of the stay's runs on it" with scenarios {
  with_tool(() => {
    blackout = restriction("blackout", "05-13", "05-13", on_plan("promo", `"rule": "closed"`))
    waivers = [waiver("h", "05-10", "05-17", ["promo cap"])]
    write_two_plans([cap("promo", 3), cap("flex", 1), blackout], 7, waivers)
    waived = "2027-05-10 to 2027-05-17, 7 nights on promo, then flex from 2027-05-13,"
      + " then promo from 2027-05-14, waiving promo cap"
    expect run_command("check h.json h 2027-05-10 2027-05-17") == printed(0, ["accepted: {waived}"])
    expect run_command("check h.json h 2027-05-10 2027-05-16 --earliest 2027-01-07 --offers 1")
      == printed(1, [
        "refused: 2027-05-10 to 2027-05-16, 6 nights",
        cap_line("promo", "3 nights"),
        "  on promo, blackout: closed on 2027-05-13",
        cap_line("flex", "1 night"),
        "alternative: {waived}",
      ])
  })
}

test "a waiver over a closed night is no mistake, and doesn't sell it" with scenarios {
  with_tool(() => {
    write_example([easter_waiver(), waiver("tulum", "03-25", "03-29", ["Semana Santa"])])
    expect run_command("check waived.json tulum 2027-03-25 2027-03-29 --offers 0") == printed(1, [
      "refused: 2027-03-25 to 2027-03-29, 4 nights",
      "  private wedding: closed from 2027-03-27 through 2027-03-28",
    ])
  })
}

test "a stay shows a waived label that it didn't need, even of a plan that's left out"
    with scenarios {
  with_tool(() => {
    weeks = restriction("weeks", "05-01", "05-31", on_plan("flex", minimum(7, "any_night")))
    write_two_plans([weeks], 7, [waiver("h", "05-10", "05-12", ["weeks"])])
    expect run_command("check h.json h 2027-05-10 2027-05-12" + each("", " --plan promo"))
      == printed(0, ["accepted: 2027-05-10 to 2027-05-12, 2 nights on promo, waiving weeks"])
  })
}
