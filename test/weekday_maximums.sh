#!/bin/sh
# Times hotels with four joined plans, maximums that differ by weekday, and stays of up to 30 nights.
set -eu
. test/expect
. test/write_chain
. test/draw
. test/scratch

# caps PLAN MON TUE WED THU FRI SAT SUN
caps() {
  plan=$1
  for weekday in mon tue wed thu fri sat sun; do
    shift
    cap "$plan" "$1" any_night "$weekday"
  done
}

check() { expect_exit "$1" within 10 check chain.json h 2027-06-01 "$2" --earliest 2027-01-08; }
year='chain.json 2027-01-01 2027-12-31'

caps 0 6 7 8 9 10 11 12
caps 1 7 8 9 10 11 12 6
caps 2 8 9 10 11 12 6 7
caps 3 9 10 11 12 6 7 8
write_joined 30 4

june='2027-06-01 to 2027-07-01, 30 nights on p0, then p2 from 2027-06-07, then p1 from 2027-06-08, then p2 from 2027-06-13, then p0 from 2027-06-19, then p3 from 2027-06-20, then p1 from 2027-06-24, then p3 from 2027-06-27'
check 0 2027-07-01
echo "accepted: $june" | diff - out

check 1 2027-07-02
diff - out <<END
refused: 2027-06-01 to 2027-07-02, 31 nights
  no stay may be longer than 30 nights
alternative: $june
alternative: 2027-06-02 to 2027-07-02, 30 nights on p0, then p2 from 2027-06-08, then p1 from 2027-06-09, then p2 from 2027-06-13, then p1 from 2027-06-19, then p3 from 2027-06-20, then p1 from 2027-06-23, then p3 from 2027-06-27
alternative: 2027-05-31 to 2027-06-30, 30 nights on p0, then p2 from 2027-06-06, then p1 from 2027-06-09, then p2 from 2027-06-13, then p1 from 2027-06-17, then p3 from 2027-06-20, then p1 from 2027-06-25, then p3 from 2027-06-27
END

minimum monthly 2026-01-01 2028-12-31 30
for plan in 0 1 2 3; do caps "$plan" 5 6 7 8 9 10 11; done
write_joined 30 4

expect_exit 1 within 10 audit $year
expect_last_line '365 unsellable nights in 1 hotel'
check 1 2027-07-01
test "$(grep -c '^  on p., cap: ' out)" = 28
tail -n 1 out | grep -q '^no alternative'

# Draws hotels whose longest stay is near 30 nights, which is the slow case. In every other one, the
# plans are all alike, and so compete for the same nights. Each week is like the next, so a check
# finds some stay if and only if the audit finds no lost night.
for hotel in $(seq 16); do
  if [ $((hotel % 2)) = 0 ]; then
    draw_caps 4 3 11
  else
    week=
    for _ in $(seq 7); do draw 4 14; week="$week $drawn"; done
    for plan in 0 1 2 3; do caps "$plan" $week; done
  fi

  draw 27 30
  minimum monthly 2026-01-01 2028-12-31 "$drawn"
  write_joined 30 4
  check 1 2027-07-02
  if grep -q '^alternative' out; then
    expect_exit 0 within 10 audit $year
    expect_last_line '0 unsellable nights in 1 hotel'
  else
    expect_exit 1 within 10 audit $year
    expect_last_line '365 unsellable nights in 1 hotel'
  fi
done
