// A graph of numbered nodes that's built an edge at a time, and refuses any edge that would close a
// loop.

part proofs/dag

import ./leveled { Edge, Leveled, horizon }

pub type Dag { outgoing: List<List<Edge>>, searched: Leveled }
  claim @searched.size() == @outgoing.size
  claim every node, edges in @outgoing {
    every edge in edges { edge.from == node and @searched.has(edge) }
  }

  claim every edge: Edge {
    if @searched.has(edge) { @outgoing[edge.from].has(edge) }
  }

// A node that isn't listed yet, though the ends of its first `checked` edges are.
type Pending { node: Size, checked: Size = 0 }

pub fn Dag.new(node_count: Size) -> Dag {
  claim result.size() == node_count and every edge: Edge { not result.has(edge) }

  Dag { outgoing: List.filled(node_count, List<Edge>()), searched: Leveled.new(node_count) }
}

// Adds the edge, unless it would close a loop. Then it returns that loop, beginning with the edge.
pub fn Dag.add(edit self, edge: Edge) -> List<Edge>? {
  proved require @fits(edge)
  claim @size() == (old self).size()
  claim every other: Edge {
    @has(other) == ((old self).has(other) or (other == edge and result is none))
  }

  claim if result is some(edges) { @is_loop_with(edge, edges) }

  if @searched.add(edge) is some(edges) { return edges }
  @outgoing[edge.from].push(edge)
  none
}

// Answers as `add` would, but only moves the levels to suit the edge.
pub fn Dag.make_way(edit self, edge: Edge) -> List<Edge>? {
  proved require @fits(edge)
  claim @has_same_edges(old self)
  claim if result is some(edges) { @is_loop_with(edge, edges) } else { @rises(edge) }

  @searched.make_way(edge)
}

// Lists every node after all that its edges lead to. Of those that could come next, the lowest
// number does.
pub fn Dag.ends_first(self) -> Set<Size> {
  claim every node: Size { result.has(node) == (node < @size()) }
  claim @is_listed_in_turn(result.keys())

  var listed = Set<Size>(), ready = Heap<Pending>()
  var waiting = List.filled(@outgoing.size, List<Pending>())  // By the node that each waits for.
  for node in 0..@outgoing.size {
    invariant is_heap(ready.items(), is_lower)
    invariant every pending in ready.items() { pending.is_sound(self, listed) }
    invariant every done in 0..node { has_pending(ready.items(), done) }

    ready.push(Pending { node }, is_lower)
  }

  loop {
    invariant is_heap(ready.items(), is_lower)
    invariant every pending in ready.items() { pending.is_sound(self, listed) }
    invariant @are_waiting(waiting, listed)
    invariant @are_covered(ready.items(), waiting, listed)
    invariant @is_listed_in_turn(listed.keys())
    decreases (@size() - listed.size, ready.size)

    spec before = ready.items()
    spec earlier = listed
    var pending = ready.pop(is_lower) else {
      proof all_are_listed(self, waiting, listed)
      return listed
    }

    if pending.check(self, listed) is some(needed) {
      waiting[needed].push(pending)
    } else if listed.add(pending.node) {
      proof lowest_is_next(self, before, waiting, earlier, pending)
      proof pigeonhole_in_range(listed.keys(), node => node, 0, @size())
      proof listing_grows(self, earlier.keys(), pending.node)
      wake(edit ready, edit waiting, pending.node)
    }
  }
}

// Makes all that were waiting for a node ready.
fn wake(edit ready: Heap<Pending>, edit waiting: List<List<Pending>>, node: Size) {
  proved require is_heap(ready.items(), is_lower), node < waiting.size
  claim is_heap(ready.items(), is_lower)
  claim waiting == (old waiting).with_item_at(node, [])
  claim every item in ready.items() {
    (old ready).items().has(item) or (old waiting)[node].has(item)
  }

  claim every other: Size {
    if is_pending((old ready).items(), old waiting, other) {
      is_pending(ready.items(), waiting, other)
    }
  }

  woken = replace(edit waiting[node], [])
  for at, item in woken {
    invariant every each in (old ready).items() { ready.items().has(each) }
    invariant every each in woken[..at] { ready.items().has(each) }

    ready.push(item, is_lower)
  }
}

// Gets past as many edges as it can. If any are left, it returns the node that the next leads to.
fn Pending.check(edit self, dag: Dag, listed: Set<Size>) -> Size? {
  proved require @is_sound(dag, listed)
  claim @is_sound(dag, listed) and @node == old @node
  claim if result is some(node) {
    @needs(dag, node) and node < dag.size() and not listed.has(node)
  } else {
    @checked == dag.outgoing[@node].size
  }

  while dag.outgoing[@node].get(@checked) is some(edge) {
    if not listed.has(edge.to) { return edge.to }
    @checked += 1
  }

  none
}

fn is_lower(a: Pending, b: Pending) -> Bool { a.node < b.node }

// The rest of this file is only for claims.

pub spec fn Dag.size(self) -> Int { @outgoing.size }

pub spec fn Dag.has(self, edge: Edge) -> Bool {
  edge.from < @outgoing.size and @outgoing[edge.from].has(edge)
}

pub spec fn Dag.has_same_edges(self, other: Dag) -> Bool { identical(@outgoing, other.outgoing) }

pub spec fn Dag.fits(self, edge: Edge) -> Bool { edge.from < @size() and edge.to < @size() }

pub spec fn Dag.level(self, node: Int) -> Int { @searched.level(node) }

// Every edge of the graph does, and edges that do can't form a loop.
pub spec fn Dag.rises(self, edge: Edge) -> Bool { @level(edge.from) < @level(edge.to) }

// Whether the edges form a loop that begins with `first`, and the graph has all the others.
pub spec fn Dag.is_loop_with(self, first: Edge, edges: [Edge]) -> Bool {
  edges.size > 0
    and edges[0] == first
    and edges[edges.size - 1].to == first.from
    and every i in 1..edges.size { @has(edges[i]) and edges[i - 1].to == edges[i].from }
}

pub spec fn Dag.could_come_next(self, listed: [Size], node: Int) -> Bool {
  0 <= node < @size()
    and not listed.has(node)
    and every edge in @outgoing[node] { listed.has(edge.to) }
}

pub spec fn Dag.comes_next(self, listed: [Size], node: Int) -> Bool {
  @could_come_next(listed, node) and every lower in 0..node { not @could_come_next(listed, lower) }
}

pub spec fn Dag.is_listed_in_turn(self, nodes: [Size]) -> Bool {
  every at, node in nodes { @comes_next(nodes[..at], node) }
}
