#!/bin/sh
# Holds the steps that a search counts to the work that it really does. `stet eval --cost` measures
# that in units of about a nanosecond, by counting and not by the clock.
set -eu

# A step takes 10 to 43 units today. Too few means that the budget is wasted, and too many that some
# work isn't counted, so that the budget doesn't limit the time.
fewest=5
most=50

# Prints a call's steps and then its work.
measure() {
  stet eval tests/helpers/workloads.tests --cost "$call(:$1, $2)" |
    sed -n -e 's/.* => \([0-9][0-9]*\)$/\1/p' -e 's/.*: \([0-9][0-9]*\) units of work.*/\1/p'
}

status=0
for call in steps_taken steps_without_guess; do
  echo "$call:"
  for shape in ring clique clique_of_triangles corridor protected_corridor sparse dense hubs \
    long_loops; do
    # A budget of 0 measures the first plan, which the budget doesn't cover.
    set -- $(measure "$shape" 0) $(measure "$shape" 1000000)
    [ $# -eq 4 ] || { echo "$shape: couldn't be measured"; exit 1; }

    steps=$3
    work=$(($4 - $2))
    echo "$shape: $steps steps, $((work / steps)) units each"
    if [ "$work" -lt $((fewest * steps)) ] || [ "$work" -gt $((most * steps)) ]; then
      echo "$shape: expected $fewest to $most units for each step"
      status=1
    fi
  done
done

exit $status
