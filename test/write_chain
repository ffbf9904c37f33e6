# Writes a chain that has one hotel, h, whose plans are p0, p1 and so on.

# restrict LABEL FROM THROUGH RULE [FIELDS] adds a restriction to the next chain.
restrictions=
restrict() {
  restrictions="$restrictions${restrictions:+,}
    {\"label\":\"$1\",\"from\":\"$2\",\"through\":\"$3\",\"rule\":\"$4\"${5:+,$5}}"
}

# minimum LABEL FROM THROUGH NIGHTS
minimum() { restrict "$1" "$2" "$3" min_nights "\"nights\":$4,\"tested_on\":\"any_night\""; }

# cap PLAN NIGHTS [TESTED_ON [WEEKDAY]]
cap() {
  restrict cap 2026-01-01 2028-12-31 max_nights \
    "\"plan\":\"p$1\",\"nights\":$2,\"tested_on\":\"${3:-any_night}\"${4:+,\"weekdays\":[\"$4\"]}"
}

# write_joined MAX_NIGHTS PLAN_COUNT [forward] writes chain.json, with all of the plans joined both
# ways, or with `forward` only from each to the later ones.
write_joined() {
  plans= joins=
  for from in $(seq 0 $(($2 - 1))); do
    plans="$plans${plans:+,}\"p$from\""
    if [ "${3:-}" = forward ]; then first=$from; else first=0; fi
    for to in $(seq "$first" $(($2 - 1))); do
      [ "$from" = "$to" ] || joins="$joins${joins:+,}{\"from\":\"p$from\",\"to\":\"p$to\"}"
    done
  done

  echo "{\"max_nights\":$1,\"hotels\":[{\"name\":\"h\",\"plans\":[$plans],\"joins\":[$joins]}],
    \"restrictions\":[$restrictions]}" > chain.json
  restrictions=
}
