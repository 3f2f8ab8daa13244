# What the scripts that measure work and memory share. A script ends with `exit $status`.
#
# `stet eval --cost` gives the most heap that a call held, and its work in units of about a
# nanosecond, by counting and not by the clock. A board's size is the steps in one pass over it.

# A step takes 10 to 43 units today. Too few means that the budget is wasted, and too many that some
# work isn't counted, so that the budget doesn't limit the time.
fewest_units_per_step=5
most_units_per_step=50

# A first plan takes 200 to 320 units for each of a board's size, including building the edges.
most_units_per_size=350

# A graph and its first plan take about 70 bytes for each of its size.
most_bytes_per_size=300

# The cases of Shape in workloads.tests, and the two workloads that search one.
shapes="ring clique clique_of_triangles corridor protected_corridor sparse dense hubs long_loops"
searches="search_with_guess search_without_guess"

status=0

# Takes a call of a workload, and sets size, steps, work and bytes.
measure() {
  report=$(stet eval tests/helpers/workloads.tests --cost "$1")
  size=$(number_after "size:")
  steps=$(number_after "steps:")
  work=$(number_after "cost:")
  bytes=$(number_after "units of work, and")
  for number in "$size" "$steps" "$work" "$bytes"; do
    [ -n "$number" ] || { echo "$1: couldn't be measured"; exit 1; }
  done
}

number_after() {
  echo "$report" | sed -n "s/.*$1 \([0-9][0-9]*\).*/\1/p"
}

# Takes a name, an amount, what to divide that by, the most that the result may be, and perhaps the
# least.
hold() {
  echo "$1: $(($2 / $3))"
  if [ "$2" -gt $(($3 * $4)) ]; then
    echo "$1: expected $4 at most"
    status=1
  fi

  if [ $# -eq 5 ] && [ "$2" -lt $(($3 * $5)) ]; then
    echo "$1: expected $5 at least"
    status=1
  fi
}
