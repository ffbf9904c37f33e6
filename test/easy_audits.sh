#!/bin/sh
# Times audits and rescues of hotels whose nights are easy to sell, though their longest stays would
# be very slow to search.
set -eu
. test/expect
. test/write_chain
. test/draw
. test/scratch

year='chain.json 2027-01-01 2027-12-31'
all_sold='0 unsellable nights in 1 hotel'

for count in 6 10; do
  for plan in $(seq 0 $((count - 1))); do cap "$plan" 14; done
  write_joined 90 "$count"
  expect_exit 0 within 2 audit chain.json 2027-06-01 2027-06-01
  expect_last_line "$all_sold"
  expect_exit 0 within 2 audit $year
  expect_last_line "$all_sold"
done

cap 0 7; cap 1 7; cap 2 14; cap 3 14; cap 4 28; cap 5 28
restrict 'low season' 2027-09-01 2027-10-31 closed
minimum Easter 2027-03-25 2027-03-27 3
restrict parade 2027-11-01 2027-11-01 no_arrival
write_joined 90 6

expect_exit 1 within 2 audit $year
diff - out <<'END'
unsellable: 2027-11-01 at h
  parade: no arrivals on 2027-11-01
1 unsellable night in 1 hotel
END

expect_exit 1 within 2 rescue $year
diff - out <<'END'
rescue at h: 2027-11-01 to 2027-11-02, 1 night on p0
  parade: no arrivals on 2027-11-01
1 waiver for 1 unsellable night in 1 hotel
END

# Draws hotels with up to ten plans and about 250 restrictions. Each month has nights that only an
# earlier arrival can have, nights with a minimum, and a closure on each plan. In every other hotel,
# the plans' closures also leave two nights that only a short stay on joined plans can have.
for hotel in $(seq 12); do
  draw 5 10
  count=$drawn
  draw_caps "$count" 7 20
  for month in 01 02 03 04 05 06 07 08 09 10 11 12; do
    draw 2 6
    restrict festival "2027-$month-02" "2027-$month-0$drawn" no_arrival
    draw 2 7
    minimum holiday "2027-$month-10" "2027-$month-12" "$drawn"
    minimum weekend "2027-$month-24" "2027-$month-25" 2
    restrict parade "2027-$month-25" "2027-$month-25" no_departure
    for plan in $(seq 0 $((count - 1))); do
      day=$((20 + 4 * (hotel % 2) + plan % 2))
      restrict works "2027-$month-$day" "2027-$month-$day" closed "\"plan\":\"p$plan\""
    done
  done

  write_joined 90 "$count"
  expect_exit 0 within 2 audit $year
  expect_last_line "$all_sold"
  expect_exit 0 within 2 rescue $year
  expect_last_line "0 waivers for $all_sold"
done
