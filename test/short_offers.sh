#!/bin/sh
# Times checks whose alternatives are short but far off, in hotels whose longest stays would be very
# slow to search.
set -eu
. test/expect
. test/write_chain
. test/draw
. test/scratch

refuse() { expect_exit 1 within 2 check chain.json h "$@" --earliest 2027-01-08; }

cap 0 7; cap 1 7; cap 2 14; cap 3 14; cap 4 28; cap 5 28
restrict 'low season' 2027-09-01 2027-10-31 closed
write_joined 90 6

refuse 2027-10-10 2027-10-12
diff - out <<'END'
refused: 2027-10-10 to 2027-10-12, 2 nights
  low season: closed from 2027-09-01 through 2027-10-31
alternative: 2027-11-01 to 2027-11-03, 2 nights on p0
alternative: 2027-11-01 to 2027-11-02, 1 night on p0
alternative: 2027-11-01 to 2027-11-04, 3 nights on p0
END

refuse 2027-10-10 2027-10-17
diff - out <<'END'
refused: 2027-10-10 to 2027-10-17, 7 nights
  low season: closed from 2027-09-01 through 2027-10-31
alternative: 2027-11-01 to 2027-11-08, 7 nights on p0
alternative: 2027-11-01 to 2027-11-07, 6 nights on p0
alternative: 2027-11-01 to 2027-11-09, 8 nights on p2
END

# Prints the date that's this many days after 31 August, up to the end of November.
autumn() {
  if [ "$1" -le 30 ]; then printf '2027-09-%02d' "$1"
  elif [ "$1" -le 61 ]; then printf '2027-10-%02d' $(($1 - 30))
  else printf '2027-11-%02d' $(($1 - 61))
  fi
}

# expect_offers ARRIVAL NIGHTS COUNT
expect_offers() {
  refuse "$(autumn "$1")" "$(autumn $(($1 + $2)))" --offers "$3"
  test "$(grep -c '^alternative: ' out)" = "$3"
}

for arrival in $(seq 61); do
  for nights in $(seq 7); do expect_offers "$arrival" "$nights" 3; done
done

# Draws hotels that lose the season in other ways, and checks that ask for more offers.
for hotel in $(seq 9); do
  draw 5 10
  count=$drawn
  draw_caps "$count" 7 20
  case $((hotel % 3)) in
    0) restrict season 2027-09-01 2027-10-31 closed
       minimum reopening 2027-11-01 2027-11-30 10 ;;
    1) minimum season 2027-09-01 2027-10-31 91 ;;
    2) for plan in $(seq 0 $((count - 1))); do
         restrict season 2027-09-01 2027-10-31 closed "\"plan\":\"p$plan\""
       done ;;
  esac

  write_joined 90 "$count"
  for arrival in $(seq 1 4 61); do
    draw 1 7
    nights=$drawn
    draw 1 30
    expect_offers "$arrival" "$nights" "$drawn"
  done
done
