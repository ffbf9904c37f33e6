// Tests what `stays audit` prints.
import server/scenarios { run_command, write_file }
import ./main { printed, with_tool }
import ./sample_rules { cap, easter_line, minimum, on_plan, restriction, write_two_plans }

test "a stay in the past is judged like any other, and counts in an audit" with scenarios {
  with_tool(() => {
    expect run_command("check chain.json oaxaca 2001-01-01 2001-01-02")
      == printed(0, ["accepted: 2001-01-01 to 2001-01-02, 1 night on promo"])

    // Only a guest who came in 2000 can have the first two nights.
    write_file(
      "past.json",
      `{"max_nights": 3, "hotels": [{"name": "h", "plans": ["p"]}], `
        + `"restrictions": [{"label": "x", "rule": "no_arrival", `
        + `"from": "2001-01-01", "through": "2001-01-03"}]}`,
    )
    expect run_command("audit past.json 2001-01-01 2001-01-04") == printed(1, [
      "unsellable: 2001-01-03 at h",
      "  x: no arrivals from 2001-01-01 through 2001-01-03",
      "1 unsellable night in 1 hotel",
    ])
  })
}

test "an audit lists each night that can't be sold, through the last one" with scenarios {
  with_tool(() => {
    expect run_command(
      each("audit chain.json 2027-01-01 2027-12-31", "audit chain.json 2027-03-25 2027-03-26")
    )
      == printed(1, [
        "unsellable: 2027-03-25 at tulum",
        easter_line,
        "unsellable: 2027-03-26 at tulum",
        easter_line,
        "2 unsellable nights in 2 hotels",
      ])
    expect run_command("audit chain.json 2027-01-01 2027-12-31 --hotel oaxaca")
      == printed(0, ["0 unsellable nights in 1 hotel"])
  })
}

test "a night that can only be sold by breaking a plan's maximum is unsellable" with scenarios {
  with_tool(() => {
    congress = restriction("congress", "05-15", "05-15", minimum(5, "any_night"))
    write_two_plans([cap("promo", 3), cap("flex", 1), congress])
    expect run_command("audit h.json 2027-05-01 2027-05-31") == printed(1, [
      "unsellable: 2027-05-15 at h",
      "  congress: at least 5 nights if staying any night on 2027-05-15",
      "1 unsellable night in 1 hotel",
    ])
  })
}

test "a night is reported only once it's lost on every plan" with scenarios {
  with_tool(() => {
    congress = restriction("congress", "05-10", "05-10", on_plan("promo", minimum(8, "any_night")))
    write_two_plans([congress], 7)
    expect run_command("audit h.json 2027-05-01 2027-05-31")
      == printed(0, ["0 unsellable nights in 1 hotel"])

    full = restriction("full", "05-10", "05-10", on_plan("flex", `"rule": "closed"`))
    write_two_plans([congress, full], 7)
    expect run_command("audit h.json 2027-05-01 2027-05-31") == printed(1, [
      "unsellable: 2027-05-10 at h",
      "  on promo, congress: at least 8 nights if staying any night on 2027-05-10",
      "  on flex, full: closed on 2027-05-10",
      "1 unsellable night in 1 hotel",
    ])
  })
}
