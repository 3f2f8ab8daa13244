#!/bin/sh
# Holds a search's memory to the size of its graph.
set -eu
. test/helpers/measure.sh

for search in $searches; do
  for shape in $shapes; do
    # A flow has a hop for each path through a protected node, and this corridor has eight paths.
    most=$most_bytes_per_size
    [ "$shape" != protected_corridor ] || most=400

    measure "$search(:$shape, 5_000_000)"
    hold "$search of $shape, bytes per size" "$bytes" "$size" $most
  done
done

exit $status
