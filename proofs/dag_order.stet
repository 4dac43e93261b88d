// Why `ends_first` lists every node in its turn.

part of dag

spec fn Pending.is_sound(self, dag: Dag, listed: Set<Size>) -> Bool {
  @node < dag.size()
    and @checked <= dag.outgoing[@node].size
    and every i in 0..@checked { listed.has(dag.outgoing[@node][i].to) }
}

spec fn Pending.needs(self, dag: Dag, node: Int) -> Bool {
  @node < dag.size() and dag.outgoing[@node].get(@checked) is some(edge) and edge.to == node
}

spec fn has_pending(items: [Pending], node: Int) -> Bool {
  any item in items { item.node == node }
}

spec fn is_pending(ready: [Pending], waiting: [List<Pending>], node: Int) -> Bool {
  has_pending(ready, node) or any items in waiting { has_pending(items, node) }
}

// Each is filed under a node that it needs, and that isn't listed.
spec fn Dag.are_waiting(self, waiting: [List<Pending>], listed: Set<Size>) -> Bool {
  waiting.size == @size() and every node, items in waiting {
    every item in items {
      item.is_sound(self, listed) and item.needs(self, node) and not listed.has(node)
    }
  }
}

// Each node is listed, ready or waiting.
spec fn Dag.are_covered(
  self,
  ready: [Pending],
  waiting: [List<Pending>],
  listed: Set<Size>,
) -> Bool {
  every node in 0..@size() { listed.has(node) or is_pending(ready, waiting, node) }
}

// A node that could come next isn't waiting, so it's ready, and no lower than the lowest of those.
proof fn lowest_is_next(
  dag: Dag,
  ready: [Pending],
  waiting: [List<Pending>],
  listed: Set<Size>,
  lowest: Pending,
) {
  require dag.are_waiting(waiting, listed), dag.are_covered(ready, waiting, listed)
  require lowest.is_sound(dag, listed), lowest.checked == dag.outgoing[lowest.node].size
  require not listed.has(lowest.node), every other in ready { lowest.node <= other.node }
  claim dag.comes_next(listed.keys(), lowest.node)
}

proof fn listing_grows(dag: Dag, nodes: [Size], next: Size) {
  require dag.is_listed_in_turn(nodes), dag.comes_next(nodes, next)
  claim dag.is_listed_in_turn(nodes + [next])
}

// With none ready, a node that isn't listed waits for another at a higher level, and so on forever.
proof fn is_listed(dag: Dag, waiting: [List<Pending>], listed: Set<Size>, node: Size) {
  require dag.are_waiting(waiting, listed), dag.are_covered([], waiting, listed), node < dag.size()
  claim listed.has(node)
  decreases horizon - dag.level(node)

  prove every edge in dag.outgoing[node] { listed.has(edge.to) } by {
    is_listed(dag, waiting, listed, edge.to)
  }
}

proof fn all_are_listed(dag: Dag, waiting: [List<Pending>], listed: Set<Size>) {
  require dag.are_waiting(waiting, listed), dag.are_covered([], waiting, listed)
  claim every node in 0..dag.size() { listed.has(node) } by {
    is_listed(dag, waiting, listed, node)
  }
}
