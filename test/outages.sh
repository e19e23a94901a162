#!/bin/sh
# Checks that scripted outages don't slow the built program, $PROGRAM, down.
set -eu

season="--paddies 20 --for 20d"
started=$(date +%s)
"$PROGRAM" $season > calm

# This leaves room for a busy machine, and for a clock that counts whole seconds.
limit=$((3 * ($(date +%s) - started + 1)))

# Takes a name for the outages, and then their options.
keeps_pace() {
  name=$1
  shift
  timeout "$limit" "$PROGRAM" $season "$@" > report \
    || { echo "$name: failed, or took over $limit seconds"; exit 1; }
}

# Prints 5,000 options of one kind. It takes the kind, how many paddies they fall on, the earliest
# start, how far the starts are spread and the longest length. Times are in seconds.
drawn() {
  awk -v fault="$1" -v paddies="$2" -v from="$3" -v spread="$4" -v longest="$5" 'BEGIN {
    srand(1)
    for (i = 0; i < 5000; i++)
      printf "%s %d@%ds+%ds\n", fault, 1 + rand() * paddies, from + rand() * spread, 1 + rand() * longest
  }'
}

day=86400
for fault in --cut --crash; do
  keeps_pace "$fault anywhere" $(drawn $fault 20 0 $((20 * day)) 300)
  keeps_pace "$fault of one paddy" $(drawn $fault 1 0 $((20 * day)) 60)
  keeps_pace "$fault overlapping" $(drawn $fault 3 0 $day $day)
  keeps_pace "$fault after the end" $(drawn $fault 20 $((20 * day)) $day 300)
  cmp calm report
  keeps_pace "$fault in rotation" \
    $(for i in $(seq 0 239); do echo $fault $((i % 20 + 1))@$((i * 2))h+5m; done)
done
