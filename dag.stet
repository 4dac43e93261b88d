// A graph of numbered nodes that's built an edge at a time, and refuses any edge that would close a
// loop.
//
// It's told at the start which edges may come, and groups the nodes that those would let reach each
// other. A loop stays inside one group, so only the edges inside groups are searched. If the groups
// are small, then so is every search, however the groups are joined. Edges with the same two ends
// get the same answer, so the search only holds one of them, and never finds their loop twice.

part proofs/dag

import graph

import ./leveled { Edge, Leveled, horizon }

// An edge from one group to another leads to a lower group.
pub type Dag {
  groups: List<u32>,
  outgoing: List<List<Edge>>,
  searched: Leveled,
  joined: Set<Ends> = Set(),  // The ends of the edges in `searched`.
  refused: Set<Ends> = Set(),
}
  claim @groups.size == @outgoing.size and @searched.size() == @outgoing.size
  claim every node, edges in @outgoing {
    every edge in edges {
      edge.from == node
        and edge.to < @groups.size
        and (@groups[node] > @groups[edge.to]
          or (@groups[node] == @groups[edge.to] and @joined.has((node, edge.to))))
    }
  }

  claim every edge: Edge {
    if @searched.has(edge) { @outgoing[edge.from].has(edge) }
  }

  claim every ends in @joined { has_edge_between(@searched, ends) }
  claim every ends in @refused { has_way_back(@searched, ends) }

type Ends = (Size, Size)

// How many steps `loop_closed_by` may spend on searching without groups: up to about a second.
const max_steps = 4_000_000

// A node that isn't listed yet, though the ends of its first `checked` edges are.
type Pending { node: Size, checked: Size = 0 }

// Makes a graph with no edges, which can later be offered any of those that are expected.
pub fn Dag.new(node_count: Size, expected: [Edge]) -> Dag {
  proved require every edge in expected { edge.from < node_count and edge.to < node_count }
  claim result.size() == node_count and every edge: Edge { not result.has(edge) }
  claim every edge in expected { result.expects(edge) }

  Dag {
    groups: groups_of(node_count, expected),
    outgoing: List.filled(node_count, List<Edge>()),
    searched: Leveled.new(node_count),
  }
}

fn groups_of(node_count: Size, edges: [Edge]) -> List<u32> {
  proved require every edge in edges { edge.from < node_count and edge.to < node_count }
  claim result.size == node_count and every edge in edges { result[edge.from] >= result[edge.to] }

  // The library's components aren't proved, and it has none for over 2^30 nodes or edges. One group
  // is always right, and only slower.
  pairs: List<(Int, Int)> = edges.map(edge => (edge.from, edge.to))
  if graph.Graph.from_edges(node_count, pairs) is some(whole) {
    groups = whole.strongly_connected_components().labels
    if edges.all(edge => groups[edge.from] >= groups[edge.to]) { return groups }
  }

  List.filled(node_count, u32(0))
}

// Adds the edge, unless it would close a loop. Returns whether it did add it.
pub fn Dag.add(edit self, edge: Edge) -> Bool {
  proved require @expects(edge)
  claim @has_same_groups(old self)
  claim every other: Edge {
    @has(other) == ((old self).has(other) or (other == edge and result))
  }

  claim result or @blocks(edge)

  if not @make_way(edge) { return false }
  if @is_inside_group(edge) and @joined.add((edge.from, edge.to)) { @searched.hold(edge) }
  @outgoing[edge.from].push(edge)
  true
}

// Answers as `add` would, but only moves the levels to suit the edge.
pub fn Dag.make_way(edit self, edge: Edge) -> Bool {
  proved require @expects(edge)
  claim @has_same_groups(old self) and @has_same_edges(old self)
  claim if result { @rises(edge) } else { @blocks(edge) }

  if not @is_inside_group(edge) { return true }
  if @refused.has((edge.from, edge.to)) {
    proof refused_ends_block(self, edge)
    return false
  }

  if @searched.make_way(edge) is none { return true }
  @refused.add((edge.from, edge.to))
  false
}

fn Dag.is_inside_group(self, edge: Edge) -> Bool {
  proved require @fits(edge)

  @groups[edge.from] == @groups[edge.to]
}

// Returns a loop that a refused edge would close, beginning with the edge.
//
// Which of several loops a search finds depends on every edge that it was given before. Users see
// this one, and it mustn't change between releases. So it's the one that's found with no groups,
// unless that takes too long.
pub fn Dag.loop_closed_by(self, edge: Edge) -> List<Edge> {
  proved require @expects(edge), @blocks(edge)
  claim @is_loop_with(edge, result)

  var search = @without_groups() else @searched
  prove @is_followed_by(search, edge)
  search.make_way(edge) else {
    proof search_finds_loop(self, search, edge)
    never
  }
}

// Gives all the edges to a new search, or returns none if that takes more than `max_steps`.
fn Dag.without_groups(self) -> Leveled? {
  claim if result is some(whole) {
    whole.size() == @size() and every edge: Edge { whole.has(edge) == @has(edge) }
  }

  var whole = Leveled.new(@outgoing.size)
  for node, edges in @outgoing {
    for at, edge in edges {
      invariant every other: Edge {
        whole.has(other) == (@has(other) and (other.from < node or edges[..at].has(other)))
      }

      proof held_edge_is_not_blocked(self, edge)
      _ = whole.add(edge)
      if whole.steps > max_steps { return none }
    }
  }

  whole
}

// Lists every node after all that its edges lead to. Of those that could come next, the lowest
// number does.
pub fn Dag.ends_first(self) -> Set<Size> {
  claim every node: Size { result.has(node) == (node < @size()) }
  claim @is_listed_in_turn(result.keys())

  var listed = Set<Size>(), ready = Heap<Pending>()
  var waiting = List.filled(@outgoing.size, List<Pending>())  // By the node that each waits for.
  for node in 0..@outgoing.size {
    invariant is_heap(ready.items(), is_lower)
    invariant every pending in ready.items() { pending.is_sound(self, listed) }
    invariant every done in 0..node { has_pending(ready.items(), done) }

    ready.push(Pending { node }, is_lower)
  }

  loop {
    invariant is_heap(ready.items(), is_lower)
    invariant every pending in ready.items() { pending.is_sound(self, listed) }
    invariant @are_waiting(waiting, listed)
    invariant @are_covered(ready.items(), waiting, listed)
    invariant @is_listed_in_turn(listed.keys())
    decreases (@size() - listed.size, ready.size)

    spec before = ready.items()
    spec earlier = listed
    var pending = ready.pop(is_lower) else {
      proof all_are_listed(self, waiting, listed)
      return listed
    }

    if pending.check(self, listed) is some(needed) {
      waiting[needed].push(pending)
    } else if listed.add(pending.node) {
      proof lowest_is_next(self, before, waiting, earlier, pending)
      proof pigeonhole_in_range(listed.keys(), node => node, 0, @size())
      proof listing_grows(self, earlier.keys(), pending.node)
      wake(edit ready, edit waiting, pending.node)
    }
  }
}

// Makes all that were waiting for a node ready.
fn wake(edit ready: Heap<Pending>, edit waiting: List<List<Pending>>, node: Size) {
  proved require is_heap(ready.items(), is_lower), node < waiting.size
  claim is_heap(ready.items(), is_lower)
  claim waiting == (old waiting).with_item_at(node, [])
  claim every item in ready.items() {
    (old ready).items().has(item) or (old waiting)[node].has(item)
  }

  claim every other: Size {
    if is_pending((old ready).items(), old waiting, other) {
      is_pending(ready.items(), waiting, other)
    }
  }

  woken = replace(edit waiting[node], [])
  for at, item in woken {
    invariant every each in (old ready).items() { ready.items().has(each) }
    invariant every each in woken[..at] { ready.items().has(each) }

    ready.push(item, is_lower)
  }
}

// Gets past as many edges as it can. If any are left, it returns the node that the next leads to.
fn Pending.check(edit self, dag: Dag, listed: Set<Size>) -> Size? {
  proved require @is_sound(dag, listed)
  claim @is_sound(dag, listed) and @node == old @node
  claim if result is some(node) {
    @needs(dag, node) and node < dag.size() and not listed.has(node)
  } else {
    @checked == dag.outgoing[@node].size
  }

  while dag.outgoing[@node].get(@checked) is some(edge) {
    if not listed.has(edge.to) { return edge.to }
    @checked += 1
  }

  none
}

fn is_lower(a: Pending, b: Pending) -> Bool { a.node < b.node }

// The rest of this file is only for claims.

pub spec fn Dag.size(self) -> Int { @outgoing.size }

pub spec fn Dag.has(self, edge: Edge) -> Bool {
  claim if result { @fits(edge) and @rises(edge) }

  edge.from < @outgoing.size and @outgoing[edge.from].has(edge)
}

pub spec fn Dag.has_same_edges(self, other: Dag) -> Bool { identical(@outgoing, other.outgoing) }

pub spec fn Dag.fits(self, edge: Edge) -> Bool { edge.from < @size() and edge.to < @size() }

pub spec fn Dag.has_same_groups(self, other: Dag) -> Bool { identical(@groups, other.groups) }

pub spec fn Dag.expects(self, edge: Edge) -> Bool {
  @fits(edge) and @groups[edge.from] >= @groups[edge.to]
}

// The groups are so far apart that a node's level in its group can't make up for it.
pub spec fn Dag.level(self, node: Int) -> Int {
  @searched.level(node) - 4 * horizon * (@groups.get(node) else 0)
}

// Every edge of the graph does, and edges that do can't form a loop.
pub spec fn Dag.rises(self, edge: Edge) -> Bool { @level(edge.from) < @level(edge.to) }

// Whether the edges form a loop that begins with `first`, and the graph has all the others.
pub spec fn Dag.is_loop_with(self, first: Edge, edges: [Edge]) -> Bool {
  edges.size > 0
    and edges[0] == first
    and edges[edges.size - 1].to == first.from
    and every i in 1..edges.size { @has(edges[i]) and edges[i - 1].to == edges[i].from }
}

pub spec fn Dag.blocks(self, edge: Edge) -> Bool {
  any edges: List<Edge> { @is_loop_with(edge, edges) }
}

pub spec fn Dag.could_come_next(self, listed: [Size], node: Int) -> Bool {
  0 <= node < @size()
    and not listed.has(node)
    and every edge in @outgoing[node] { listed.has(edge.to) }
}

pub spec fn Dag.comes_next(self, listed: [Size], node: Int) -> Bool {
  @could_come_next(listed, node) and every lower in 0..node { not @could_come_next(listed, lower) }
}

pub spec fn Dag.is_listed_in_turn(self, nodes: [Size]) -> Bool {
  every at, node in nodes { @comes_next(nodes[..at], node) }
}
