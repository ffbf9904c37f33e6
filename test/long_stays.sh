#!/bin/sh
# Audits a hotel that sells stays of up to a year, on 10 plans that all join and each have a minimum
# for the first 28 days of each month. Two closures on every plan leave a gap of one night.
set -eu
. test/expect
. test/scratch

awk 'BEGIN {
  for (a = 0; a < 10; a++) {
    plans = plans (a ? "," : "") "\"p" a "\""
    for (b = 0; b < 10; b++)
      if (a != b) joins = joins (joins ? "," : "") "{\"from\":\"p" a "\",\"to\":\"p" b "\"}"
  }

  printf "{\"max_nights\": 365, \"hotels\": [{\"name\":\"h\",\"plans\":[%s],\"joins\":[%s]}],", plans, joins
  printf "\"restrictions\": ["
  for (plan = 0; plan < 10; plan++) {
    for (month = 0; month < 36; month++) for (day = 1; day <= 28; day++) {
      date = sprintf("%d-%02d-%02d", 2027 + int(month / 12), month % 12 + 1, day)
      restrict(plan, date, date, "\"min_nights\",\"tested_on\":\"arrival\",\"nights\":2")
    }

    restrict(plan, "2028-03-05", "2028-03-09", "\"closed\"")
    restrict(plan, "2028-03-11", "2028-03-14", "\"closed\"")
  }
  print "]}"
}

function restrict(plan, from, through, rule) {
  printf "%s{\"label\":\"daily\",\"plan\":\"p%d\",", count++ ? "," : "", plan
  printf "\"from\":\"%s\",\"through\":\"%s\",\"rule\":%s}\n", from, through, rule
}' > chain.json

# It needs a small fraction of a second.
expect_exit 1 within 3 audit chain.json 2027-01-01 2028-12-31
test "$(head -n 1 out)" = 'unsellable: 2028-03-10 at h'
expect_last_line '1 unsellable night in 1 hotel'
