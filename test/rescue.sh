#!/bin/sh
# Times a year's rescue of a hotel with four plans and stays of up to 30 nights. The hotel and each
# plan have ten minimums for every day, each with its own label and too long for any stay. So every
# night is lost and gets a waiver of its own, after all the stays around it have been weighed.
set -eu
. test/expect
. test/scratch

awk 'BEGIN {
  split("31 28 31 30 31 30 31 31 30 31 30 31", days)
  for (month = 1; month <= 12; month++) for (day = 1; day <= days[month]; day++)
    for (plan = 0; plan <= 4; plan++) for (copy = 0; copy < 10; copy++) {
      date = sprintf("2027-%02d-%02d", month, day)
      printf "%s{\"label\":\"minimum %d\",", count ? "," : "", count
      if (plan) printf "\"plan\":\"p%d\",", plan
      printf "\"from\":\"%s\",\"through\":\"%s\",", date, date
      print "\"rule\":\"min_nights\",\"nights\":31,\"tested_on\":\"any_night\"}"
      count++
    }
}' > restrictions

write_with_waivers() {
  echo '{"max_nights": 30, "hotels": [{"name": "h", "plans": ["p1", "p2", "p3", "p4"]}],'
  echo '"restrictions": ['; cat restrictions
  echo '], "waivers":'; cat waivers
  echo '}'
} > chain.json

# A rescue may take 5 seconds more than its audit. This gives it 5 in all.
echo '[]' > waivers
write_with_waivers
expect_exit 1 within 5 rescue chain.json 2027-01-01 2027-12-31
expect_last_line '365 waivers for 365 unsellable nights in 1 hotel'

expect_exit 1 within 5 rescue chain.json 2027-01-01 2027-12-31 --json
mv out waivers
write_with_waivers
expect_exit 0 within 5 audit chain.json 2027-01-01 2027-12-31
test "$(cat out)" = '0 unsellable nights in 1 hotel'

# The same limit holds when all of the first three plans' labels are avoided, which is 10,950.
echo '[]' > waivers
write_with_waivers
avoid=$(awk -F '"' '/"plan":"p[123]"/ { print "--avoid=" $4 }' restrictions)
IFS='
'
expect_exit 1 within 5 rescue chain.json 2027-01-01 2027-12-31 $avoid
expect_last_line '365 waivers for 365 unsellable nights in 1 hotel'
test "$(grep -c '^rescue at h: .* on p4$' out)" = 365
