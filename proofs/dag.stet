// Why an edge that dag.stet refuses would close a loop, and why that loop has no node twice.

part of dag

spec fn has_edge_between(searched: Leveled, ends: Ends) -> Bool {
  any edge: Edge {
    searched.has(edge) and edge.from == ends.0 and edge.to == ends.1
  }
}

spec fn has_way_back(searched: Leveled, ends: Ends) -> Bool {
  any edges: List<Edge> {
    edges.size > 0
      and edges[0].from == ends.0
      and edges[0].to == ends.1
      and searched.is_loop_with(edges[0], edges)
  }
}

// An edge can take the place of another with the same ends, in that one's loop.
proof fn refused_ends_close_loop(dag: Dag, edge: Edge) {
  require has_way_back(dag.searched, (edge.from, edge.to))
  claim dag.would_close_loop(edge)

  prove every edges: List<Edge> {
    if edges.size > 0
        and edges[0].from == edge.from
        and edges[0].to == edge.to
        and dag.searched.is_loop_with(edges[0], edges) {
      dag.would_close_loop(edge)
    }
  } by {
    prove dag.is_loop_with(edge, edges.with_item_at(0, edge))
  }
}

// The levels rise all the way around a loop, so its first edge can't, and no node comes twice.
pub proof fn loop_is_simple(dag: Dag, first: Edge, edges: [Edge]) {
  require dag.is_loop_with(first, edges)
  claim not dag.rises(first)
  claim edges.all_distinct(edge => edge.from)

  prove every j in 1..edges.size {
    every i in 1..j + 1 { dag.level(edges[i].from) < dag.level(edges[j].to) }
  }
}
