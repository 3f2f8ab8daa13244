#!/bin/sh
# Holds the work that evening adds to a call to the size of the board, however many groups it has.
set -eu
. test/helpers/measure.sh

# It's 50 to 240 units today.
most=275

for grouping in lone one_path mixed; do
  for count in 1000 200000; do
    measure "place_groups(:$grouping, $count, false)"
    plain=$work
    measure "place_groups(:$grouping, $count, true)"

    # The workload makes two calls.
    hold "$grouping of $count, added units per size" $(((work - plain) / 2)) "$size" $most
  done
done

exit $status
