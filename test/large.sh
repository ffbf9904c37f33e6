#!/bin/sh
# Runs each command on a large chain: 50 hotels with 10 plans that all join, and a restriction for
# each plan on the first 28 days of each month, for two years. That's 336,000 restrictions.
set -eu
. test/expect
. test/scratch

# A plan is closed on every tenth day, so a long stay has to join plans. The 15th of each month has
# a minimum that's above the maximum length, which makes it unsellable.
awk 'BEGIN {
  printf "{\"max_nights\": 30, \"hotels\": ["
  for (hotel = 0; hotel < 50; hotel++) {
    plans = ""; joins = ""
    for (a = 0; a < 10; a++) {
      plans = plans (a ? "," : "") "\"p" a "\""
      for (b = 0; b < 10; b++)
        if (a != b) joins = joins (joins ? "," : "") "{\"from\":\"p" a "\",\"to\":\"p" b "\"}"
    }
    printf "%s{\"name\":\"h%d\",\"plans\":[%s],\"joins\":[%s]}\n", hotel ? "," : "", hotel, plans, joins
  }

  printf "], \"restrictions\": ["
  for (hotel = 0; hotel < 50; hotel++) for (plan = 0; plan < 10; plan++)
    for (month = 0; month < 24; month++) for (day = 1; day <= 28; day++) {
      date = sprintf("%d-%02d-%02d", 2027 + int(month / 12), month % 12 + 1, day)
      rule = "\"min_nights\",\"tested_on\":\"any_night\",\"nights\":" (day == 15 ? 31 : 2)
      if (day % 10 == plan) rule = "\"closed\""
      printf "%s{\"label\":\"daily\",\"hotel\":\"h%d\",\"plan\":\"p%d\",", count++ ? "," : "", hotel, plan
      printf "\"from\":\"%s\",\"through\":\"%s\",\"rule\":%s}\n", date, date, rule
    }
  print "]}"
}' > chain.json

expect_exit 1 "$PROGRAM" audit chain.json 2027-01-01 2028-12-31
expect_last_line '1,200 unsellable nights in 50 hotels'
test "$(grep -c '^unsellable: ....-..-15 ' out)" = 1200

expect_exit 0 "$PROGRAM" check chain.json h49 2027-01-16 2027-02-15
grep -q '^accepted: 2027-01-16 to 2027-02-15, 30 nights on p., then ' out

expect_exit 1 "$PROGRAM" check chain.json h49 2027-01-15 2027-02-14 --earliest 2027-01-01
grep -m 1 '^alternative' out | grep -q '^alternative: 2027-01-16 to 2027-02-15, 30 nights'

expect_exit 1 "$PROGRAM" rescue chain.json 2027-01-01 2028-12-31 --json
mv out waivers
test "$(grep -o '"hotel"' waivers | wc -l)" -eq 1200

{ printf '{"waivers": %s, ' "$(cat waivers)"; tail -c +2 chain.json; } > waived.json
expect_exit 0 "$PROGRAM" audit waived.json 2027-01-01 2028-12-31
test "$(cat out)" = '0 unsellable nights in 50 hotels'
