#!/bin/sh
# Holds a search's memory to the size of its graph, which is one for each node and two for each
# edge. `stet eval --cost` counts the most heap that a call held.
set -eu

status=0
for call in steps_taken steps_without_guess; do
  echo "$call:"
  for shape in ring clique clique_of_triangles corridor protected_corridor sparse dense hubs \
    long_loops; do
    # The graph and its first plan take about 70 bytes for each. A flow has a hop for each path
    # through a protected node, and the protected corridor has eight paths.
    most=300
    [ "$shape" != protected_corridor ] || most=400

    size=$(stet eval tests/helpers/workloads.tests "one_pass(:$shape)" | sed -n 's/.* => \([0-9][0-9]*\)$/\1/p')
    bytes=$(stet eval tests/helpers/workloads.tests --cost "$call(:$shape, 5_000_000)" |
      sed -n 's/.* \([0-9][0-9]*\) bytes of heap.*/\1/p')
    [ -n "$size" ] && [ -n "$bytes" ] || { echo "$shape: couldn't be measured"; exit 1; }

    echo "$shape: size $size, $((bytes / size)) bytes each"
    if [ "$bytes" -gt $((most * size)) ]; then
      echo "$shape: expected $most bytes each at most"
      status=1
    fi
  done
done

exit $status
