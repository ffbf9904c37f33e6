#!/bin/sh
# Tests the output and exit codes of the built program, $PROGRAM.
set -eu
example=$PWD/examples/chain.json
. test/expect
. test/scratch

cat > chain.json <<'END'
{
  "max_nights": 21,
  "hotels": [{"name": "oaxaca", "plans": ["flexible"]}],
  "restrictions": [{
    "label": "Semana Santa", "from": "2027-03-25", "through": "2027-03-27",
    "rule": "min_nights", "nights": 3, "tested_on": "any_night"
  }]
}
END

expect_exit 0 "$PROGRAM" check chain.json oaxaca 2027-03-25 2027-03-28
expect_text out 'accepted: 2027-03-25 to 2027-03-28, 3 nights on flexible'

expect_exit 1 "$PROGRAM" check chain.json oaxaca 2027-03-25 2027-03-27 --earliest 2027-03-25
expect_text out 'Semana Santa: at least 3 nights'
expect_text out 'alternative: 2027-03-25 to 2027-03-28, 3 nights on flexible'

expect_exit 2 "$PROGRAM" check missing oaxaca 2027-03-25 2027-03-27
expect_text err 'no such file or folder'

expect_exit 0 "$PROGRAM" --help
expect_text out usage

# With no --earliest, the command reads the real clock and time zone, and offers nothing in the past.
expect_exit 1 "$PROGRAM" check chain.json oaxaca 2001-01-01 2001-02-01
expect_text out 'no alternative that arrives on or after'
expect_text out 'moves the two dates by at most 120 days in all'

answer_to_full_disk() { "$PROGRAM" "$@" > /dev/full; }
warnings_to_full_disk() { "$PROGRAM" "$@" 2> /dev/full; }
if [ -c /dev/full ]; then
  # An answer that can't be written is an error, whatever the answer was.
  for departure in 2027-03-27 2027-03-28; do
    expect_exit 2 answer_to_full_disk check chain.json oaxaca 2027-03-25 "$departure"
    expect_text err "the answer couldn't be written"
  done

  # A warning comes first, so it's there even then.
  cp "$example" example.json
  year='example.json 2027-01-01 2027-12-31'
  expect_exit 2 answer_to_full_disk rescue $year --avoid 'Semana Santa' --json
  sed "s/\(couldn't be written\): .*/\1/" err > messages
  diff - messages <<'END'
stays: warning: the rescue at tulum, 2027-03-25 to 2027-03-27, doesn't avoid Semana Santa
stays: the answer couldn't be written
END

  # A warning that can't be written doesn't change the answer.
  expect_exit 1 warnings_to_full_disk rescue $year --avoid 'Semana Santa' --json
  diff - out <<'END'
[{"hotel":"tulum","arrival":"2027-03-25","departure":"2027-03-27","labels":["Semana Santa"]}]
END
fi
