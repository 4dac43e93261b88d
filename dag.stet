// A graph of numbered nodes that's built an edge at a time, and refuses any edge that would close a
// loop.
//
// It's told at the start which edges may come, and groups the nodes that those would let reach each
// other. A loop stays inside one group, so only the edges inside groups are searched. If the groups
// are small, then so is every search, however the groups are joined. Edges with the same two ends
// get the same answer, so the search only holds one of them, and never finds their loop twice.
//
// dag_loop.stet finds the loop to report for a refused edge, and dag_order.stet orders the nodes.

part dag_loop, dag_order
part proofs/dag
part proofs/dag_loop
part proofs/dag_order

import graph

import ./leveled { Edge, Leveled, horizon }

// An edge from one group to another leads to a lower group.
pub type Dag {
  groups: List<u32>,
  outgoing: List<List<Edge>>,
  searched: Leveled,
  joined: Set<Ends> = Set(),  // The ends of the edges in `searched`.
  refused: Set<Ends> = Set(),
}
  claim @groups.size == @outgoing.size and @searched.size() == @outgoing.size
  claim every node, edges in @outgoing {
    every edge in edges {
      edge.from == node
        and edge.to < @groups.size
        and (@groups[node] > @groups[edge.to]
          or (@groups[node] == @groups[edge.to] and @joined.has((node, edge.to))))
    }
  }

  claim every edge: Edge {
    if @searched.has(edge) { @outgoing[edge.from].has(edge) }
  }

  claim every ends in @joined { has_edge_between(@searched, ends) }
  claim every ends in @refused { has_way_back(@searched, ends) }

type Ends = (Size, Size)

// An edge is refused if it would close a loop, which `loop_closed_by` can then find.
pub type Verdict = accepted | refused

// Makes a graph with no edges, which can later be offered any of those that are expected.
pub fn Dag.new(node_count: Size, expected: [Edge]) -> Dag {
  proved require every edge in expected { edge.from < node_count and edge.to < node_count }
  claim result.size() == node_count and every edge: Edge { not result.has(edge) }
  claim every edge in expected { result.expects(edge) }

  Dag {
    groups: groups_of(node_count, expected),
    outgoing: List.filled(node_count, List<Edge>()),
    searched: Leveled.new(node_count),
  }
}

fn groups_of(node_count: Size, edges: [Edge]) -> List<u32> {
  proved require every edge in edges { edge.from < node_count and edge.to < node_count }
  claim result.size == node_count and every edge in edges { result[edge.from] >= result[edge.to] }

  // The library's components aren't proved, and it has none for over 2^30 nodes or edges. One group
  // is always right, and only slower.
  pairs: List<(Int, Int)> = edges.map(edge => (edge.from, edge.to))
  if graph.Graph.from_edges(node_count, pairs) is some(whole) {
    groups = whole.strongly_connected_components().labels
    if edges.all(edge => groups[edge.from] >= groups[edge.to]) { return groups }
  }

  List.filled(node_count, u32(0))
}

// Adds the edge, unless it would close a loop.
pub fn Dag.add(edit self, edge: Edge) -> Verdict {
  proved require @expects(edge)
  claim @has_same_groups(old self)
  claim every other: Edge {
    @has(other) == ((old self).has(other) or (other == edge and result is :accepted))
  }

  claim if result is :refused { @would_close_loop(edge) }

  if @make_way(edge) is :refused { return :refused }
  if @is_inside_group(edge) and @joined.add((edge.from, edge.to)) { @searched.hold(edge) }
  @outgoing[edge.from].push(edge)
  :accepted
}

// Answers as `add` would, but doesn't add the edge. It moves the levels to suit an edge that's
// accepted, and remembers the ends of one that's refused, so that they aren't searched again.
pub fn Dag.make_way(edit self, edge: Edge) -> Verdict {
  proved require @expects(edge)
  claim @has_same_groups(old self) and @has_same_edges(old self)
  claim if result is :accepted { @rises(edge) } else { @would_close_loop(edge) }

  if not @is_inside_group(edge) { return :accepted }
  if @refused.has((edge.from, edge.to)) {
    proof refused_ends_close_loop(self, edge)
    return :refused
  }

  if @searched.make_way(edge) is :accepted { return :accepted }
  @refused.add((edge.from, edge.to))
  :refused
}

fn Dag.is_inside_group(self, edge: Edge) -> Bool {
  proved require @fits(edge)

  @groups[edge.from] == @groups[edge.to]
}

// The rest of this file is only for claims.

pub spec fn Dag.size(self) -> Int { @outgoing.size }

pub spec fn Dag.has(self, edge: Edge) -> Bool {
  claim if result { @fits(edge) and @rises(edge) }

  edge.from < @outgoing.size and @outgoing[edge.from].has(edge)
}

pub spec fn Dag.has_same_edges(self, other: Dag) -> Bool { identical(@outgoing, other.outgoing) }

pub spec fn Dag.fits(self, edge: Edge) -> Bool { edge.from < @size() and edge.to < @size() }

pub spec fn Dag.has_same_groups(self, other: Dag) -> Bool { identical(@groups, other.groups) }

pub spec fn Dag.expects(self, edge: Edge) -> Bool {
  @fits(edge) and @groups[edge.from] >= @groups[edge.to]
}

// The groups are so far apart that a node's level in its group can't make up for it.
pub spec fn Dag.level(self, node: Int) -> Int {
  @searched.level(node) - 4 * horizon * (@groups.get(node) else 0)
}

// Every edge of the graph does, and edges that do can't form a loop.
pub spec fn Dag.rises(self, edge: Edge) -> Bool { @level(edge.from) < @level(edge.to) }

// Whether the edges form a loop that begins with `first`, and the graph has all the others.
pub spec fn Dag.is_loop_with(self, first: Edge, edges: [Edge]) -> Bool {
  edges.size > 0
    and edges[0] == first
    and edges[edges.size - 1].to == first.from
    and every i in 1..edges.size { @has(edges[i]) and edges[i - 1].to == edges[i].from }
}

pub spec fn Dag.would_close_loop(self, edge: Edge) -> Bool {
  any edges: List<Edge> { @is_loop_with(edge, edges) }
}
