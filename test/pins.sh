#!/bin/sh
# Holds calls with pins and pairs to the limits of first_plan.sh, work.sh and memory.sh.
set -eu
. test/helpers/measure.sh

for pinning in separate_cliques paired_cliques pinned_path; do
  for count in 20000 200; do
    measure "split_pinned(:$pinning, $count)"
    hold "split of $pinning of $count, units per size" "$work" "$size" $most_units_per_size
    measure "search_pinned(:$pinning, $count, 0)"
    hold "first plan of $pinning of $count, units per size" "$work" "$size" $most_units_per_size
  done

  # The last first plan was for the board that's searched here.
  first_plan=$work
  measure "search_pinned(:$pinning, 200, 1_000_000)"
  hold "search of $pinning, units per step" $((work - first_plan)) "$steps" \
    $most_units_per_step $fewest_units_per_step
  hold "search of $pinning, bytes per size" "$bytes" "$size" $most_bytes_per_size
done

exit $status
