#!/bin/sh
# Tests the output and exit codes of the built program, $PROGRAM.
set -eu
. test/scratch

# Runs a command, saves what it prints in the files out and err, and checks its exit code.
expect_exit() {
  expected_code=$1
  shift
  code=0
  "$@" > out 2> err || code=$?
  if [ "$code" != "$expected_code" ]; then
    echo "$*: expected exit code $expected_code, but got $code: $(cat err)"
    exit 1
  fi
}

expect_text() {
  grep -qF -- "$2" "$1" || { echo "expected '$2' in $1, but got: $(cat "$1")"; exit 1; }
}

cat > chain.json <<'END'
{
  "max_nights": 21,
  "hotels": [{"name": "oaxaca", "plans": ["flexible"]}],
  "restrictions": [{
    "label": "Semana Santa", "from": "2027-03-25", "through": "2027-03-27",
    "rule": "min_nights", "nights": 3, "tested_on": "any_night"
  }]
}
END

expect_exit 0 "$PROGRAM" check chain.json oaxaca 2027-03-25 2027-03-28
expect_text out 'accepted: 2027-03-25 to 2027-03-28, 3 nights on flexible'

expect_exit 1 "$PROGRAM" check chain.json oaxaca 2027-03-25 2027-03-27 --earliest 2027-03-25
expect_text out 'Semana Santa: at least 3 nights'
expect_text out 'alternative: 2027-03-25 to 2027-03-28, 3 nights on flexible'

expect_exit 2 "$PROGRAM" check missing oaxaca 2027-03-25 2027-03-27
expect_text err 'no such file or folder'

expect_exit 0 "$PROGRAM" --help
expect_text out usage

# With no --earliest, the command reads the real clock and time zone, and offers nothing in the past.
expect_exit 1 "$PROGRAM" check chain.json oaxaca 2001-01-01 2001-02-01
expect_text out 'no alternative that arrives on or after'
expect_text out 'moves the two dates by at most 120 days in all'

# An answer that can't be written is an error, whatever the answer was.
to_full_disk() { "$PROGRAM" "$@" > /dev/full; }
if [ -c /dev/full ]; then
  for departure in 2027-03-27 2027-03-28; do
    expect_exit 2 to_full_disk check chain.json oaxaca 2027-03-25 "$departure"
    expect_text err "the answer couldn't be written"
  done
fi
