// Why a loop in dag.stet has no node twice, and why `ends_first` lists every node in its turn.

part of dag

spec fn has_edge_between(searched: Leveled, ends: Ends) -> Bool {
  any edge: Edge {
    searched.has(edge) and edge.from == ends.0 and edge.to == ends.1
  }
}

spec fn has_way_back(searched: Leveled, ends: Ends) -> Bool {
  any edges: List<Edge> {
    edges.size > 0
      and edges[0].from == ends.0
      and edges[0].to == ends.1
      and searched.is_loop_with(edges[0], edges)
  }
}

// An edge can take the place of another with the same ends, in that one's loop.
proof fn refused_ends_block(dag: Dag, edge: Edge) {
  require has_way_back(dag.searched, (edge.from, edge.to))
  claim dag.blocks(edge)

  prove every edges: List<Edge> {
    if edges.size > 0
        and edges[0].from == edge.from
        and edges[0].to == edge.to
        and dag.searched.is_loop_with(edges[0], edges) {
      dag.blocks(edge)
    }
  } by {
    prove dag.is_loop_with(edge, edges.with_item_at(0, edge))
  }
}

proof fn held_edge_is_not_blocked(dag: Dag, edge: Edge) {
  require dag.has(edge)
  claim every edges: List<Edge> { not dag.is_loop_with(edge, edges) } by {
    if dag.is_loop_with(edge, edges) { loop_is_simple(dag, edge, edges) }
  }
}

// Whether the search has an edge for each of the graph's, or at least for each in this edge's
// group.
spec fn Dag.is_followed_by(self, search: Leveled, first: Edge) -> Bool {
  @fits(first) and every edge: Edge {
    if @has(edge)
        and @groups[edge.from] == @groups[first.from]
        and @groups[edge.to] == @groups[first.from] {
      has_edge_between(search, (edge.from, edge.to))
    }
  }
}

// A loop stays in one group, so the search's levels rise along all the rest of it.
proof fn search_finds_loop(dag: Dag, search: Leveled, first: Edge) {
  require dag.expects(first), dag.blocks(first), dag.is_followed_by(search, first)
  claim not search.rises(first)

  prove every edges: List<Edge> {
    if dag.is_loop_with(first, edges) { not search.rises(first) }
  } by {
    prove every edge in edges { dag.expects(edge) }
    prove every j in 0..edges.size {
      every i in 0..j + 1 { dag.groups[edges[i].from] >= dag.groups[edges[j].to] }
    }

    prove every edge in edges {
      dag.groups[edge.from] == dag.groups[first.from]
        and dag.groups[edge.to] == dag.groups[first.from]
    }

    prove every i in 1..edges.size { search.rises(edges[i]) }
    prove every i in 0..edges.size { search.level(first.to) <= search.level(edges[i].to) }
  }
}

// The levels rise all the way around a loop, so its first edge can't, and no node comes twice.
pub proof fn loop_is_simple(dag: Dag, first: Edge, edges: [Edge]) {
  require dag.is_loop_with(first, edges)
  claim not dag.rises(first)
  claim edges.all_distinct(edge => edge.from)

  prove every j in 1..edges.size {
    every i in 1..j + 1 { dag.level(edges[i].from) < dag.level(edges[j].to) }
  }
}

spec fn Pending.is_sound(self, dag: Dag, listed: Set<Size>) -> Bool {
  @node < dag.size()
    and @checked <= dag.outgoing[@node].size
    and every i in 0..@checked { listed.has(dag.outgoing[@node][i].to) }
}

spec fn Pending.needs(self, dag: Dag, node: Int) -> Bool {
  @node < dag.size() and dag.outgoing[@node].get(@checked) is some(edge) and edge.to == node
}

spec fn has_pending(items: [Pending], node: Int) -> Bool {
  any item in items { item.node == node }
}

spec fn is_pending(ready: [Pending], waiting: [List<Pending>], node: Int) -> Bool {
  has_pending(ready, node) or any items in waiting { has_pending(items, node) }
}

// Each is filed under a node that it needs, and that isn't listed.
spec fn Dag.are_waiting(self, waiting: [List<Pending>], listed: Set<Size>) -> Bool {
  waiting.size == @size() and every node, items in waiting {
    every item in items {
      item.is_sound(self, listed) and item.needs(self, node) and not listed.has(node)
    }
  }
}

// Each node is listed, ready or waiting.
spec fn Dag.are_covered(
  self,
  ready: [Pending],
  waiting: [List<Pending>],
  listed: Set<Size>,
) -> Bool {
  every node in 0..@size() { listed.has(node) or is_pending(ready, waiting, node) }
}

// A node that could come next isn't waiting, so it's ready, and no lower than the lowest of those.
proof fn lowest_is_next(
  dag: Dag,
  ready: [Pending],
  waiting: [List<Pending>],
  listed: Set<Size>,
  lowest: Pending,
) {
  require dag.are_waiting(waiting, listed), dag.are_covered(ready, waiting, listed)
  require lowest.is_sound(dag, listed), lowest.checked == dag.outgoing[lowest.node].size
  require not listed.has(lowest.node), every other in ready { lowest.node <= other.node }
  claim dag.comes_next(listed.keys(), lowest.node)
}

proof fn listing_grows(dag: Dag, nodes: [Size], next: Size) {
  require dag.is_listed_in_turn(nodes), dag.comes_next(nodes, next)
  claim dag.is_listed_in_turn(nodes + [next])
}

// With none ready, a node that isn't listed waits for another at a higher level, and so on forever.
proof fn is_listed(dag: Dag, waiting: [List<Pending>], listed: Set<Size>, node: Size) {
  require dag.are_waiting(waiting, listed), dag.are_covered([], waiting, listed), node < dag.size()
  claim listed.has(node)
  decreases horizon - dag.level(node)

  prove every edge in dag.outgoing[node] { listed.has(edge.to) } by {
    is_listed(dag, waiting, listed, edge.to)
  }
}

proof fn all_are_listed(dag: Dag, waiting: [List<Pending>], listed: Set<Size>) {
  require dag.are_waiting(waiting, listed), dag.are_covered([], waiting, listed)
  claim every node in 0..dag.size() { listed.has(node) } by {
    is_listed(dag, waiting, listed, node)
  }
}
