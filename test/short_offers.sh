#!/bin/sh
# Times checks whose alternatives are short but far off, in hotels whose longest stays would be very
# slow to search.
set -eu
. test/timed

refuse() { run 2 1 check chain.json h "$@" --earliest 2027-01-08; }

cap 0 7; cap 1 7; cap 2 14; cap 3 14; cap 4 28; cap 5 28
restrict 'low season' 2027-09-01 2027-10-31 closed
write_joined 90 6

refuse 2027-10-10 2027-10-12
diff - out <<'END'
refused: 2027-10-10 to 2027-10-12, 2 nights
  low season: closed from 2027-09-01 through 2027-10-31
alternative: 2027-11-01 to 2027-11-03, 2 nights on p0
alternative: 2027-11-01 to 2027-11-02, 1 night on p0
alternative: 2027-11-01 to 2027-11-04, 3 nights on p0
END

refuse 2027-10-10 2027-10-17
diff - out <<'END'
refused: 2027-10-10 to 2027-10-17, 7 nights
  low season: closed from 2027-09-01 through 2027-10-31
alternative: 2027-11-01 to 2027-11-08, 7 nights on p0
alternative: 2027-11-01 to 2027-11-07, 6 nights on p0
alternative: 2027-11-01 to 2027-11-09, 8 nights on p2
END
