#!/bin/sh
# Holds the work that the budget leaves out to the size of the graph, which is one for each node and
# two for each edge, however many clusters it has. The units are those of work.sh.
set -eu

# It's 200 to 320 units today, including the work of building the edges.
most=350

status=0
for linkage in chain star path closed_chain; do
  for count in 100 100000; do
    set -- $(stet eval tests/helpers/workloads.tests --cost "make_first_plan(:$linkage, $count)" |
      sed -n -e 's/.* => \([0-9][0-9]*\)$/\1/p' -e 's/.*: \([0-9][0-9]*\) units of work.*/\1/p')
    [ $# -eq 2 ] || { echo "$linkage of $count: couldn't be measured"; exit 1; }

    size=$1
    work=$2
    echo "$linkage of $count: size $size, $((work / size)) units each"
    if [ "$work" -gt $((most * size)) ]; then
      echo "$linkage of $count: expected $most units each at most"
      status=1
    fi
  done
done

exit $status
