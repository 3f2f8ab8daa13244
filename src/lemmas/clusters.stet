// What holds at each step of the walk, and so why a cluster has one edge at most to later ones.
part of clusters

spec fn Walk.is_sound(self, graph: Graph) -> Bool {
  @has_positions(graph)
    and @has_runs()
    and @is_depth_first(graph)
    and @are_runs_sealed(graph)
    and @are_clusters_sealed(graph)
}

// The positions and the visits point to each other.
spec fn Walk.has_positions(self, graph: Graph) -> Bool {
  @positions.size == graph.size()
    and @found.fits(graph)
    and @current < max(@open.size, 1)
    and (every at, visit in @open {
      visit.node < @positions.size and @positions[visit.node] == at and visit.parent < max(at, 1)
    })
    and every node, at in @positions {
      at == unreached or at == closed or (0 <= at < @open.size and @open[at].node == node)
    }
}

// The current node is in the last run, and only a run's first node has a parent before it.
spec fn Walk.has_runs(self) -> Bool {
  is_rising(@run_starts)
    and (@open.size == 0 or (@run_starts.size > 0 and @run_starts[0] == 0))
    and every start in @run_starts {
      start <= @current and start < @open.size and every at, visit in @open {
        if at > start { visit.parent >= start }
      }
    }
}

// Only the current node and its ancestors have edges left.
spec fn Walk.is_depth_first(self, graph: Graph) -> Bool {
  every at, visit in @open {
    if not visit.is_done(graph) {
      at <= @current and every later in at + 1..@open.size { @open[later].parent >= at }
    }
  }
}

// Of the edges that are done, only the one to its first node's parent leads back out of a run.
spec fn Walk.are_runs_sealed(self, graph: Graph) -> Bool {
  every start in @run_starts {
    every at, visit in @open {
      if at >= start and visit.node < graph.size() {
        every i, neighbor in graph.neighbors[visit.node] {
          if i < visit.edges_done and neighbor < @positions.size {
            @positions[neighbor] >= start or (at == start and @positions[neighbor] == visit.parent)
          }
        }
      }
    }
  }
}

// Only its link leads from a cluster to a node that's in a later one, or in none yet.
spec fn Walk.are_clusters_sealed(self, graph: Graph) -> Bool {
  @found.numbers.size == @positions.size and every a, number in @found.numbers {
    if @positions[a] == closed {
      number < @found.links.size and every b in 0..@positions.size {
        if graph.joins(a, b) {
          (@positions[b] == closed and @found.numbers[b] <= number) or @found.has_link(a, b)
        }
      }
    }
  }
}

spec fn Walk.has_reached_all_of(self, earlier: Walk) -> Bool {
  @positions.size == earlier.positions.size and every node, position in @positions {
    if position == unreached { earlier.positions[node] == unreached }
  }
}

spec fn Visit.is_done(self, graph: Graph) -> Bool {
  @node < graph.size() and @edges_done >= graph.neighbors[@node].size
}

// The nodes from the current one onward have gone into a new cluster.
spec fn Walk.has_closed_last_run_of(self, earlier: Walk) -> Bool {
  @positions.size == earlier.positions.size == @found.numbers.size == earlier.found.numbers.size
    and every node, position in earlier.positions {
      if earlier.current <= position < earlier.open.size {
        @positions[node] == closed and @found.numbers[node] == earlier.found.links.size
      } else {
        @positions[node] == position and @found.numbers[node] == earlier.found.numbers[node]
      }
    }
}

spec fn is_rising(starts: [Size]) -> Bool {
  every j, start in starts {
    every i in 0..j { starts[i] < start }
  }
}
