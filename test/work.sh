#!/bin/sh
# Holds the steps that a search counts to the work that it really does.
set -eu
. test/helpers/measure.sh

for search in $searches; do
  for shape in $shapes; do
    # A budget of 0 measures the first plan, which the budget doesn't cover.
    measure "$search(:$shape, 0)"
    first_plan=$work
    measure "$search(:$shape, 1_000_000)"
    hold "$search of $shape, units per step" $((work - first_plan)) "$steps" \
      $most_units_per_step $fewest_units_per_step
  done
done

exit $status
