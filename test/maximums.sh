#!/bin/sh
# Times hotels whose plans each have a maximum, and where a minimum for the whole chain is just out
# of their reach. That's the slow case, since every way to share out the nights has to be ruled out.
set -eu
. test/expect
. test/write_chain
. test/scratch

# write_capped PLAN_COUNT MAXIMUM MINIMUM MAX_NIGHTS [forward] writes a chain with that minimum, and
# that maximum on each plan.
write_capped() {
  minimum long 2026-01-01 2028-12-31 "$3"
  for plan in $(seq 0 $(($1 - 1))); do cap "$plan" "$2"; done
  write_joined "$4" "$1" "${5:-}"
}

write_capped 4 7 29 30
expect_exit 1 within 10 audit chain.json 2027-01-01 2027-12-31
expect_last_line '365 unsellable nights in 1 hotel'
expect_exit 1 within 10 check chain.json h 2027-06-01 2027-07-01 --earliest 2027-01-01
expect_last_line 'no alternative that arrives on or after 2027-01-01 and moves the two dates by at most 120 days in all'

write_capped 4 8 29 30
expect_exit 0 within 10 audit chain.json 2027-01-01 2027-12-31
expect_last_line '0 unsellable nights in 1 hotel'
expect_exit 0 within 10 check chain.json h 2027-06-01 2027-07-01
expect_last_line 'accepted: 2027-06-01 to 2027-07-01, 30 nights on p0, then p1 from 2027-06-09, then p2 from 2027-06-17, then p3 from 2027-06-25'

# If no guest can return to a plan, nothing has to be counted, however many plans there are.
write_capped 10 8 81 90 forward
expect_exit 1 within 3 audit chain.json 2027-01-01 2027-12-31
expect_last_line '365 unsellable nights in 1 hotel'
