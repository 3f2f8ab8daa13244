#!/bin/sh
# Holds calls with pins and pairs to the limits of first_plan.sh, work.sh and memory.sh.
set -eu

# Sets size, steps, work and bytes for a call.
measure() {
  report=$(stet eval tests/helpers/workloads.tests --cost "$1")
  size=$(echo "$report" | sed -n 's/.* => (\([0-9]*\), [0-9]*)$/\1/p')
  steps=$(echo "$report" | sed -n 's/.* => ([0-9]*, \([0-9]*\))$/\1/p')
  work=$(echo "$report" | sed -n 's/.*: \([0-9][0-9]*\) units of work.*/\1/p')
  bytes=$(echo "$report" | sed -n 's/.* \([0-9][0-9]*\) bytes of heap.*/\1/p')
  [ -n "$size" ] && [ -n "$work" ] && [ -n "$bytes" ] || { echo "$1: couldn't be measured"; exit 1; }
}

# Takes a name, an amount, what to divide that by, and the most that the result may be.
hold() {
  echo "$1: $(($2 / $3)) each"
  if [ "$2" -gt $(($3 * $4)) ]; then
    echo "$1: expected $4 each at most"
    status=1
  fi
}

status=0
for pinning in separate_cliques paired_cliques pinned_path; do
  for count in 20000 200; do
    measure "split_pinned(:$pinning, $count)"
    hold "$pinning of $count, work to split" "$work" "$size" 350
    measure "search_pinned(:$pinning, $count, 0)"
    hold "$pinning of $count, work for the first plan" "$work" "$size" 350
  done

  first_plan=$work
  measure "search_pinned(:$pinning, 200, 1000000)"
  hold "$pinning, work for the steps" $((work - first_plan)) "$steps" 50
  hold "$pinning, bytes" "$bytes" "$size" 300
done

exit $status
