// Why the searches in dag.stet find a path whenever there is one, and otherwise keep edges rising,
// and why `ends_first` lists every node in its turn.

part of dag

// Each edge was followed from the far end of the next, which is how a search retraces its steps.
spec fn Dag.is_trail(self, way: Way, edges: [Edge], end: Int, start: Int) -> Bool {
  if edges.size == 0 { return end == start }
  edges[0].far_end(way) == end
    and edges[edges.size - 1].near_end(way) == start
    and (every edge in edges { @has(edge) })
    and every i in 1..edges.size { edges[i - 1].near_end(way) == edges[i].far_end(way) }
}

// Each node but the start was reached by an edge from another that was reached.
spec fn Search.has_sound_trails(self, dag: Dag) -> Bool {
  @reached_by.has(@start) and every node, way_in in @reached_by {
    node < dag.size()
      and if way_in is some(edge) {
        dag.has(edge) and edge.far_end(@way) == node and @reached_by.has(edge.near_end(@way))
      } else {
        node == @start
      }
  }
}

spec fn Search.knows(self, dag: Dag, visit: Visit) -> Bool {
  visit.node < dag.size()
    and @reached_by.has(visit.node)
    and visit.depth == dag.depth(@way, visit.node)
}

spec fn has_visit(visits: [Visit], node: Int) -> Bool {
  any visit in visits { visit.node == node }
}

// Each node that was reached has a visit, and they're passed in order of depth.
spec fn Search.has_sound_visits(self, dag: Dag) -> Bool {
  is_heap(@frontier.items(), is_nearer)
    and @reached_by.size == @frontier.size + @passed.size
    and (every node, _ in @reached_by {
      has_visit(@frontier.items(), node) or has_visit(@passed, node)
    })
    and (every visit in @frontier.items() { @knows(dag, visit) })
    and (every visit in @passed { @knows(dag, visit) })
    and (every visit in @passed {
      every later in @frontier.items() { visit.depth <= later.depth }
    })
    and every j in 0..@passed.size {
      every i in 0..j { @passed[i].depth <= @passed[j].depth }
    }
}

spec fn Search.is_sound(self, dag: Dag) -> Bool {
  @has_sound_trails(dag) and @has_sound_visits(dag) and every visit in @passed {
    every edge in dag.edges(@way, visit.node) { @reached_by.has(edge.far_end(@way)) }
  }
}

spec fn Search.avoids(self, other: Search) -> Bool {
  every node, _ in @reached_by { not other.reached_by.has(node) }
}

proof fn passes_each_once(dag: Dag, search: Search) {
  require search.is_sound(dag)
  claim search.passed.size + search.frontier.size <= dag.size()

  pigeonhole_in_range(search.reached_by.keys(), node => node, 0, dag.size())
}

// The levels rise all the way around a loop, so its first edge can't, and no node comes twice.
pub proof fn loop_is_simple(dag: Dag, first: Edge, edges: [Edge]) {
  require dag.is_loop_with(first, edges)
  claim not dag.rises(first)
  claim edges.all_distinct(edge => edge.from)

  prove every j in 1..edges.size {
    every i in 1..j + 1 { dag.level(edges[i].from) < dag.level(edges[j].to) }
  }
}

spec fn Pending.is_sound(self, dag: Dag, listed: Set<Size>) -> Bool {
  @node < dag.size()
    and @checked <= dag.outgoing[@node].size
    and every i in 0..@checked { listed.has(dag.outgoing[@node][i].to) }
}

spec fn Pending.needs(self, dag: Dag, node: Int) -> Bool {
  @node < dag.size() and dag.outgoing[@node].get(@checked) is some(edge) and edge.to == node
}

spec fn has_pending(items: [Pending], node: Int) -> Bool {
  any item in items { item.node == node }
}

spec fn is_pending(ready: [Pending], waiting: [List<Pending>], node: Int) -> Bool {
  has_pending(ready, node) or any items in waiting { has_pending(items, node) }
}

// Each is filed under a node that it needs, and that isn't listed.
spec fn Dag.are_waiting(self, waiting: [List<Pending>], listed: Set<Size>) -> Bool {
  waiting.size == @size() and every node, items in waiting {
    every item in items {
      item.is_sound(self, listed) and item.needs(self, node) and not listed.has(node)
    }
  }
}

// Each node is listed, ready or waiting.
spec fn Dag.are_covered(
  self,
  ready: [Pending],
  waiting: [List<Pending>],
  listed: Set<Size>,
) -> Bool {
  every node in 0..@size() { listed.has(node) or is_pending(ready, waiting, node) }
}

// A node that could come next isn't waiting, so it's ready, and no lower than the lowest of those.
proof fn lowest_is_next(
  dag: Dag,
  ready: [Pending],
  waiting: [List<Pending>],
  listed: Set<Size>,
  lowest: Pending,
) {
  require dag.are_waiting(waiting, listed), dag.are_covered(ready, waiting, listed)
  require lowest.is_sound(dag, listed), lowest.checked == dag.outgoing[lowest.node].size
  require not listed.has(lowest.node), every other in ready { lowest.node <= other.node }
  claim dag.comes_next(listed.keys(), lowest.node)
}

proof fn listing_grows(dag: Dag, nodes: [Size], next: Size) {
  require dag.is_listed_in_turn(nodes), dag.comes_next(nodes, next)
  claim dag.is_listed_in_turn(nodes + [next])
}

// With none ready, a node that isn't listed waits for another at a higher level, and so on forever.
proof fn is_listed(dag: Dag, waiting: [List<Pending>], listed: Set<Size>, node: Size) {
  require dag.are_waiting(waiting, listed), dag.are_covered([], waiting, listed), node < dag.size()
  claim listed.has(node)
  decreases horizon - dag.level(node)

  prove every edge in dag.outgoing[node] { listed.has(edge.to) } by {
    is_listed(dag, waiting, listed, edge.to)
  }
}

proof fn all_are_listed(dag: Dag, waiting: [List<Pending>], listed: Set<Size>) {
  require dag.are_waiting(waiting, listed), dag.are_covered([], waiting, listed)
  claim every node in 0..dag.size() { listed.has(node) } by {
    is_listed(dag, waiting, listed, node)
  }
}
