#!/bin/sh
# Checks that scripted outages don't slow the built program, $PROGRAM, down.
set -eu

season="--paddies 20 --for 20d"
started=$(date +%s)
"$PROGRAM" $season > calm

# This leaves room for a busy machine, and for a clock that counts whole seconds.
limit=$((3 * ($(date +%s) - started + 1)))

# Takes a name for the outages, and then their options.
keeps_pace() {
  name=$1
  shift
  timeout "$limit" "$PROGRAM" $season "$@" > report \
    || { echo "$name: failed, or took over $limit seconds"; exit 1; }
}

for fault in --cut --crash; do
  keeps_pace "$fault in rotation" \
    $(for i in $(seq 0 239); do echo $fault $((i % 20 + 1))@$((i * 2))h+5m; done)
done
