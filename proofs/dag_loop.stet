// Why the search in `loop_closed_by` finds a loop, with groups or without.

part of dag

proof fn held_edge_closes_no_loop(dag: Dag, edge: Edge) {
  require dag.has(edge)
  claim every edges: List<Edge> { not dag.is_loop_with(edge, edges) } by {
    if dag.is_loop_with(edge, edges) { loop_is_simple(dag, edge, edges) }
  }
}

// Whether the search has an edge for each of the graph's, or at least for each in this edge's
// group.
spec fn Dag.is_followed_by(self, search: Leveled, first: Edge) -> Bool {
  @fits(first) and every edge: Edge {
    if @has(edge)
        and @groups[edge.from] == @groups[first.from]
        and @groups[edge.to] == @groups[first.from] {
      has_edge_between(search, (edge.from, edge.to))
    }
  }
}

// A loop stays in one group, so the search's levels rise along all the rest of it.
proof fn search_finds_loop(dag: Dag, search: Leveled, first: Edge) {
  require dag.expects(first), dag.would_close_loop(first), dag.is_followed_by(search, first)
  claim not search.rises(first)

  prove every edges: List<Edge> {
    if dag.is_loop_with(first, edges) { not search.rises(first) }
  } by {
    prove every edge in edges { dag.expects(edge) }
    prove every j in 0..edges.size {
      every i in 0..j + 1 { dag.groups[edges[i].from] >= dag.groups[edges[j].to] }
    }

    prove every edge in edges {
      dag.groups[edge.from] == dag.groups[first.from]
        and dag.groups[edge.to] == dag.groups[first.from]
    }

    prove every i in 1..edges.size { search.rises(edges[i]) }
    prove every i in 0..edges.size { search.level(first.to) <= search.level(edges[i].to) }
  }
}
