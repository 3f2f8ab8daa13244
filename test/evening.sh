#!/bin/sh
# Holds the work that evening adds to a call to the size of the board, however many groups it has.
# The units are those of work.sh.
set -eu

# It's 50 to 220 units today.
most=275

# Sets size and work for a split and a plan.
measure() {
  report=$(stet eval tests/helpers/workloads.tests --cost "place_groups($1)")
  size=$(echo "$report" | sed -n 's/.* => \([0-9][0-9]*\)$/\1/p')
  work=$(echo "$report" | sed -n 's/.*: \([0-9][0-9]*\) units of work.*/\1/p')
  [ -n "$size" ] && [ -n "$work" ] || { echo "$1: couldn't be measured"; exit 1; }
}

status=0
for grouping in lone one_path mixed; do
  for count in 1000 200000; do
    measure ":$grouping, $count, false"
    plain=$work
    measure ":$grouping, $count, true"
    added=$(((work - plain) / 2))
    echo "$grouping of $count: $((added / size)) units each"
    if [ "$added" -gt $((most * size)) ]; then
      echo "$grouping of $count: expected $most units each at most"
      status=1
    fi
  done
done

exit $status
