# For the scripts that time one hotel, h, whose plans are p0, p1 and so on.
. test/scratch

# Runs the program and checks its exit code. The limit is on seconds of the processor's time, so load
# doesn't matter.
run() {
  seconds=$1 expected_code=$2
  shift 2
  code=0
  (ulimit -t "$seconds"; "$PROGRAM" "$@") > out || code=$?
  if [ "$code" != "$expected_code" ]; then
    echo "$*: exited with $code, after: $(tail -n 1 out)"
    exit 1
  fi
}

# The same, and checks its last line.
expect() {
  seconds=$1 expected_code=$2 last_line=$3
  shift 3
  run "$seconds" "$expected_code" "$@"
  if [ "$(tail -n 1 out)" != "$last_line" ]; then
    echo "$*: ended with: $(tail -n 1 out)"
    exit 1
  fi
}

# restrict LABEL FROM THROUGH RULE [FIELDS] adds a restriction to the next chain.
restrictions=
restrict() {
  restrictions="$restrictions${restrictions:+,}
    {\"label\":\"$1\",\"from\":\"$2\",\"through\":\"$3\",\"rule\":\"$4\"${5:+,$5}}"
}

# minimum LABEL FROM THROUGH NIGHTS
minimum() { restrict "$1" "$2" "$3" min_nights "\"nights\":$4,\"tested_on\":\"any_night\""; }

# cap PLAN NIGHTS [TESTED_ON [WEEKDAY]]
cap() {
  restrict cap 2026-01-01 2028-12-31 max_nights \
    "\"plan\":\"p$1\",\"nights\":$2,\"tested_on\":\"${3:-any_night}\"${4:+,\"weekdays\":[\"$4\"]}"
}

# write_joined MAX_NIGHTS PLAN_COUNT writes chain.json, with all of the plans joined both ways.
write_joined() {
  plans= joins=
  for from in $(seq 0 $(($2 - 1))); do
    plans="$plans${plans:+,}\"p$from\""
    for to in $(seq 0 $(($2 - 1))); do
      [ "$from" = "$to" ] || joins="$joins${joins:+,}{\"from\":\"p$from\",\"to\":\"p$to\"}"
    done
  done

  echo "{\"max_nights\":$1,\"hotels\":[{\"name\":\"h\",\"plans\":[$plans],\"joins\":[$joins]}],
    \"restrictions\":[$restrictions]}" > chain.json
  restrictions=
}

# draw LOW HIGH sets `drawn` to a number in that range. They're the same numbers on every run.
seed=1
draw() {
  seed=$((seed * 48271 % 2147483647))
  drawn=$(($1 + seed % ($2 - $1 + 1)))
}

# draw_caps PLAN_COUNT LOW HIGH gives each plan a maximum for each weekday.
draw_caps() {
  for plan in $(seq 0 $(($1 - 1))); do
    draw 0 2
    if [ "$drawn" = 0 ]; then tested_on=arrival; else tested_on=any_night; fi
    for weekday in mon tue wed thu fri sat sun; do
      draw "$2" "$3"
      cap "$plan" "$drawn" "$tested_on" "$weekday"
    done
  done
}
