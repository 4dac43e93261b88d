// Why `ends_first` lists every node in its turn.

part of dag

spec fn Pending.is_sound(self, dag: Dag, is_listed: [Bool]) -> Bool {
  is_listed.size == dag.size()
    and @node < dag.size()
    and @checked <= dag.outgoing[@node].size
    and every i in 0..@checked { is_listed[dag.outgoing[@node][i].to] }
}

spec fn Pending.needs(self, dag: Dag, node: Int) -> Bool {
  @node < dag.size() and dag.outgoing[@node].get(@checked) is some(edge) and edge.to == node
}

// The list has each node that's marked, once, and no others.
spec fn Dag.are_marked(self, is_listed: [Bool], listed: [Size]) -> Bool {
  is_listed.size == @size()
    and listed.all_distinct(node => node)
    and every node: Size { listed.has(node) == (node < @size() and is_listed[node]) }
}

spec fn has_pending(items: [Pending], node: Int) -> Bool {
  any item in items { item.node == node }
}

spec fn is_pending(ready: [Pending], waiting: [List<Pending>], node: Int) -> Bool {
  has_pending(ready, node) or any items in waiting { has_pending(items, node) }
}

// Each is filed under a node that it needs, and that isn't listed.
spec fn Dag.are_waiting(self, waiting: [List<Pending>], is_listed: [Bool]) -> Bool {
  waiting.size == @size() and is_listed.size == @size() and every node, items in waiting {
    every item in items {
      item.is_sound(self, is_listed) and item.needs(self, node) and not is_listed[node]
    }
  }
}

// Each node is listed, ready or waiting.
spec fn Dag.are_covered(
  self,
  ready: [Pending],
  waiting: [List<Pending>],
  is_listed: [Bool],
) -> Bool {
  is_listed.size == @size()
    and every node in 0..@size() { is_listed[node] or is_pending(ready, waiting, node) }
}

// A node that could come next isn't waiting, so it's ready, and no lower than the lowest of those.
proof fn lowest_is_next(
  dag: Dag,
  ready: [Pending],
  waiting: [List<Pending>],
  is_listed: [Bool],
  listed: [Size],
  lowest: Pending,
) {
  require dag.are_marked(is_listed, listed)
  require dag.are_waiting(waiting, is_listed), dag.are_covered(ready, waiting, is_listed)
  require lowest.is_sound(dag, is_listed), lowest.checked == dag.outgoing[lowest.node].size
  require not is_listed[lowest.node], every other in ready { lowest.node <= other.node }
  claim dag.comes_next(listed, lowest.node)
}

proof fn listing_grows(dag: Dag, nodes: [Size], next: Size) {
  require dag.is_listed_in_turn(nodes), dag.comes_next(nodes, next)
  claim dag.is_listed_in_turn(nodes + [next])
}

// With none ready, a node that isn't listed waits for another at a higher level, and so on forever.
proof fn node_is_listed(dag: Dag, waiting: [List<Pending>], is_listed: [Bool], node: Size) {
  require dag.are_waiting(waiting, is_listed),
    dag.are_covered([], waiting, is_listed),
    node < dag.size()
  claim is_listed[node]
  decreases horizon - dag.level(node)

  prove every edge in dag.outgoing[node] { is_listed[edge.to] } by {
    node_is_listed(dag, waiting, is_listed, edge.to)
  }
}

proof fn all_are_listed(dag: Dag, waiting: [List<Pending>], is_listed: [Bool]) {
  require dag.are_waiting(waiting, is_listed), dag.are_covered([], waiting, is_listed)
  claim every node in 0..dag.size() { is_listed[node] } by {
    node_is_listed(dag, waiting, is_listed, node)
  }
}
