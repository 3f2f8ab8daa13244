#!/bin/sh
# Holds the work that the budget leaves out to the size of the graph, however many clusters it has.
set -eu
. test/helpers/measure.sh

for linkage in chain star path closed_chain; do
  for count in 100 100000; do
    measure "make_first_plan(:$linkage, $count)"
    hold "$linkage of $count, units per size" "$work" "$size" $most_units_per_size
  done
done

exit $status
