#!/bin/sh
# Times audits and rescues of hotels whose nights are easy to sell, though their longest stays would
# be very slow to search.
set -eu
. test/timed

year='chain.json 2027-01-01 2027-12-31'
all_sold='0 unsellable nights in 1 hotel'

for count in 6 10; do
  for plan in $(seq 0 $((count - 1))); do cap "$plan" 14; done
  write_joined 90 "$count"
  expect 2 0 "$all_sold" audit chain.json 2027-06-01 2027-06-01
  expect 2 0 "$all_sold" audit $year
done

cap 0 7; cap 1 7; cap 2 14; cap 3 14; cap 4 28; cap 5 28
restrict 'low season' 2027-09-01 2027-10-31 closed
minimum Easter 2027-03-25 2027-03-27 3
restrict parade 2027-11-01 2027-11-01 no_arrival
write_joined 90 6

run 2 1 audit $year
diff - out <<'END'
unsellable: 2027-11-01 at h
  parade: no arrivals on 2027-11-01
1 unsellable night in 1 hotel
END

run 2 1 rescue $year
diff - out <<'END'
rescue at h: 2027-11-01 to 2027-11-02, 1 night on p0
  parade: no arrivals on 2027-11-01
1 waiver for 1 unsellable night in 1 hotel
END
