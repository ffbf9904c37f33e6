#!/bin/sh
# Times hotels whose plans each have a maximum, and where a minimum for the whole chain is just out
# of their reach. That's the slow case, since every way to share out the nights has to be ruled out.
set -eu
. test/timed

# Writes chain.json for a number of plans, their maximum, the chain's minimum and its longest stay.
# The last argument is 1 if a guest can move to an earlier plan as well as to a later one.
write_chain() {
  awk -v count="$1" -v most="$2" -v least="$3" -v longest="$4" -v both_ways="$5" 'BEGIN {
    for (a = 0; a < count; a++) {
      plans = plans (a ? "," : "") "\"p" a "\""
      for (b = 0; b < count; b++) if (a < b || (a > b && both_ways))
        joins = joins (joins ? "," : "") "{\"from\":\"p" a "\",\"to\":\"p" b "\"}"
    }

    always = "\"from\":\"2026-01-01\",\"through\":\"2028-12-31\",\"tested_on\":\"any_night\""
    printf "{\"max_nights\":%d,\"hotels\":[{\"name\":\"h\",\"plans\":[%s],\"joins\":[%s]}],", longest, plans, joins
    printf "\"restrictions\":[{\"label\":\"long\",\"rule\":\"min_nights\",\"nights\":%d,%s}", least, always
    for (a = 0; a < count; a++)
      printf ",{\"label\":\"cap\",\"plan\":\"p%d\",\"rule\":\"max_nights\",\"nights\":%d,%s}", a, most, always
    print "]}"
  }' > chain.json
}

write_chain 4 7 29 30 1
expect 10 1 '365 unsellable nights in 1 hotel' audit chain.json 2027-01-01 2027-12-31
expect 10 1 'no alternative that arrives on or after 2027-01-01 and moves the two dates by at most 120 days in all' \
  check chain.json h 2027-06-01 2027-07-01 --earliest 2027-01-01

write_chain 4 8 29 30 1
expect 10 0 '0 unsellable nights in 1 hotel' audit chain.json 2027-01-01 2027-12-31
expect 10 0 'accepted: 2027-06-01 to 2027-07-01, 30 nights on p0, then p1 from 2027-06-09, then p2 from 2027-06-17, then p3 from 2027-06-25' \
  check chain.json h 2027-06-01 2027-07-01

# If no guest can return to a plan, nothing has to be counted, however many plans there are.
write_chain 10 8 81 90 0
expect 3 1 '365 unsellable nights in 1 hotel' audit chain.json 2027-01-01 2027-12-31
