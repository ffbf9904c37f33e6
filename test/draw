# Draws numbers, and maximums for test/write_chain. They're the same on every run.

# draw LOW HIGH sets `drawn` to a number in that range.
seed=1
draw() {
  seed=$((seed * 48271 % 2147483647))
  drawn=$(($1 + seed % ($2 - $1 + 1)))
}

# draw_caps PLAN_COUNT LOW HIGH gives each plan a maximum for each weekday.
draw_caps() {
  for plan in $(seq 0 $(($1 - 1))); do
    draw 0 2
    if [ "$drawn" = 0 ]; then tested_on=arrival; else tested_on=any_night; fi
    for weekday in mon tue wed thu fri sat sun; do
      draw "$2" "$3"
      cap "$plan" "$drawn" "$tested_on" "$weekday"
    done
  done
}
