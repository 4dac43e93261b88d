// A graph that's built an edge at a time, and searches for the loop that each would close.
//
// Each node has a level, and every edge leads to a higher one. So a new edge that does the same is
// safe. For any other, one search goes forward from its end while another goes backward from its
// start, each taking the nearest level first. If they meet, that's a loop. Otherwise they stop once
// they're clear of each other, and the nodes that they passed move into the space between them.
//
// Searching one way only, or to the end, would take quadratic time on a long chain. This is the
// two-way search of Haeupler, Kavitha, Mathew, Sen and Tarjan, with levels that are spread out as
// in Dietz and Sleator's ordered lists.

part proofs/leveled

// The id is the caller's, to tell apart edges that join the same nodes.
pub data Edge { id: Size, from: Size, to: Size }

// An edge is refused if it would close a loop, which is listed beginning with that edge.
pub type Verdict = accepted | refused(List<Edge>)

pub type Leveled {
  levels: List<Level>,
  outgoing: List<List<Edge>>,
  incoming: List<List<Edge>>,
  // The edges followed to make way for others, to compare with a limit.
  pub readonly steps: Int = 0,
}
  claim @outgoing.size == @levels.size and @incoming.size == @levels.size
  claim every node, edges in @outgoing {
    every edge in edges {
      edge.from == node
        and edge.to < @levels.size
        and @levels[node] < @levels[edge.to]
        and @incoming[edge.to].has(edge)
    }
  }

  claim every node, edges in @incoming {
    every edge in edges {
      edge.to == node and edge.from < @levels.size and @outgoing[edge.from].has(edge)
    }
  }

pub const horizon = 1 << 61

type Level = Int where -horizon <= it <= horizon
type Way = forward | backward

type Search {
  way: Way,
  start: Size,
  reached_by: Map<Size, Edge?>,  // The start has no edge.
  frontier: Heap<Visit>,
  passed: List<Visit> = [],
  edges_followed: Size = 0,
}

type Visit { node: Size, depth: Level }

pub fn Leveled.new(node_count: Size) -> Leveled {
  claim result.size() == node_count and every edge: Edge { not result.has(edge) }

  no_edges = List.filled(node_count, List<Edge>())
  Leveled { levels: List.filled(node_count, 0), outgoing: no_edges, incoming: no_edges }
}

// Adds the edge, unless it would close a loop.
pub fn Leveled.add(edit self, edge: Edge) -> Verdict {
  proved require @fits(edge)
  claim @size() == (old self).size()
  claim every other: Edge {
    @has(other) == ((old self).has(other) or (other == edge and result is :accepted))
  }

  claim if result is :refused(edges) { @is_loop_with(edge, edges) }

  verdict = @make_way(edge)
  if verdict is :accepted { @hold(edge) }
  verdict
}

// Adds an edge that the levels already suit.
pub fn Leveled.hold(edit self, edge: Edge) {
  proved require @fits(edge), @rises(edge)
  claim @size() == (old self).size()
  claim every other: Edge { @has(other) == ((old self).has(other) or other == edge) }

  @outgoing[edge.from].push(edge)
  @incoming[edge.to].push(edge)
}

// Answers as `add` would, and moves the levels to suit an edge that's accepted, but doesn't add it.
pub fn Leveled.make_way(edit self, edge: Edge) -> Verdict {
  proved require @fits(edge)
  claim @has_same_edges(old self)
  claim if result is :refused(edges) { @is_loop_with(edge, edges) } else { @rises(edge) }

  if edge.from == edge.to { return :refused([edge]) }
  if @levels[edge.from] < @levels[edge.to] { return :accepted }

  var ahead = Search.new(self, :forward, edge.to), behind = Search.new(self, :backward, edge.from)
  loop {
    // The search from the edge's end stays sound.
    invariant ahead.way is :forward and ahead.start == edge.to and ahead.is_sound(self)

    // So does the one from its start, and no node is reached by both until they meet.
    invariant behind.way is :backward and behind.start == edge.from and behind.is_sound(self)
    invariant ahead.avoids(behind)
    decreases 2 * @size() - ahead.passed.size - behind.passed.size

    // Neither passes a node twice, so the loop ends.
    proof passes_each_once(self, ahead)
    proof passes_each_once(self, behind)

    // Asking for wider spacing of a longer search keeps the same nodes from being moved often.
    moved = ahead.passed.size + behind.passed.size
    spacing = (ahead.limit() + behind.limit()) / (moved + 1)
    if spacing > moved or (ahead.frontier.is_empty() and behind.frontier.is_empty()) {
      @push_on(ahead, spacing)
      @push_on(behind, spacing)
      @steps = @steps.saturating_add(ahead.edges_followed + behind.edges_followed)
      return :accepted
    }

    met = if ahead.goes_before(behind, self) {
      ahead.advance(self, behind)
    } else {
      behind.advance(self, ahead)
    }

    if met is some(node) {
      return :refused([edge] + ahead.trail(self, node).reversed() + behind.trail(self, node))
    }
  }
}

// Moves the nodes that the search passed on toward its limit, keeping their order. None moves back,
// so the edges that lead to them from other nodes still rise.
fn Leveled.push_on(edit self, search: Search, spacing: Int) {
  proved require search.is_sound(self)
  proved require spacing > 0, search.limit() - spacing * search.passed.size >= -horizon
  claim @has_same_edges(old self)
  claim every node in 0..@size() {
    if search.reached_by.has(node) {
      @depth(search.way, node) >= search.limit() - spacing * search.passed.size
    } else {
      @levels[node] == (old @levels)[node]
    }
  }

  var depth = search.limit()
  for at, visit in reverse search.passed {
    invariant depth == search.limit() - spacing * (search.passed.size - at)
    invariant every i in at..search.passed.size {
      @depth(search.way, search.passed[i].node) >= depth
    }

    invariant every node in 0..@size() {
      @depth(search.way, node) >= (old self).depth(search.way, node)
        and (search.reached_by.has(node) or @levels[node] == (old @levels)[node])
    }

    depth -= spacing
    if depth > @depth(search.way, visit.node) { @move(search.way, visit.node, depth) }
  }
}

fn Leveled.move(edit self, way: Way, node: Size, depth: Level) {
  proved require node < @size(), depth > @depth(way, node)
  proved require every edge in @edges(way, node) { depth < @depth(way, edge.far_end(way)) }
  claim @has_same_edges(old self) and @depth(way, node) == depth
  claim every other in 0..@size() { other == node or @levels[other] == (old @levels)[other] }

  @levels[node] = if way is :forward { depth } else { -depth }
}

// A node's level as a search sees it, so that it rises along the search's way.
fn Leveled.depth(self, way: Way, node: Size) -> Level {
  proved require node < @size()

  if way is :forward { @levels[node] } else { -@levels[node] }
}

fn Leveled.edges(self, way: Way, node: Size) -> [Edge] {
  proved require node < @size()

  if way is :forward { @outgoing[node] } else { @incoming[node] }
}

fn Edge.near_end(self, way: Way) -> Size {
  if way is :forward { @from } else { @to }
}

fn Edge.far_end(self, way: Way) -> Size {
  if way is :forward { @to } else { @from }
}

fn Search.new(graph: Leveled, way: Way, start: Size) -> Search {
  proved require start < graph.size()
  claim result.way == way and result.start == start and result.is_sound(graph)
  claim every node, _ in result.reached_by { node == start }

  var search = Search { way, start, reached_by: Map(), frontier: Heap() }
  search.reached_by[start] = none
  search.frontier.push(Visit { node: start, depth: graph.depth(way, start) }, is_nearer)
  search
}

// The depth of the nearest node that's still to be passed.
fn Search.limit(self) -> Level { @frontier.peek()?.depth else horizon }

// The searches take turns by how many edges they'll have followed, so that neither goes through a
// node with many edges when the other could finish first.
fn Search.goes_before(self, other: Search, graph: Leveled) -> Bool {
  proved require @is_sound(graph), other.is_sound(graph)

  mine = @frontier.peek() else return false
  theirs = other.frontier.peek() else return true
  @edges_followed + graph.edges(@way, mine.node).size
    <= other.edges_followed + graph.edges(other.way, theirs.node).size
}

// Passes the nearest node. If that leads to one that the other search has reached, it returns it.
fn Search.advance(edit self, graph: Leveled, other: Search) -> Size? {
  proved require @is_sound(graph), @avoids(other), @frontier.size > 0
  claim @way == old @way and @start == old @start and @is_sound(graph)
  claim @passed.size == old @passed.size + 1
  claim if result is some(node) {
    @reached_by.has(node) and other.reached_by.has(node)
  } else {
    @avoids(other)
  }

  visit = @frontier.pop(is_nearer) else never
  @passed.push(visit)

  var met: Size? = none
  for at, edge in graph.edges(@way, visit.node) {
    invariant @has_sound_trails(graph) and @has_sound_visits(graph)
    invariant every node, _ in old @reached_by { @reached_by.has(node) }
    invariant every done in graph.edges(@way, visit.node)[..at] {
      @reached_by.has(done.far_end(@way))
    }

    invariant if met is some(node) {
      @reached_by.has(node) and other.reached_by.has(node)
    } else {
      @avoids(other)
    }

    @edges_followed += 1
    node = edge.far_end(@way)
    if @reached_by.has(node) { continue }
    @reached_by[node] = edge
    @frontier.push(Visit { node, depth: graph.depth(@way, node) }, is_nearer)
    if other.reached_by.has(node) { met = node }
  }

  met
}

// The edges that the search took to reach a node, from the last to the first.
fn Search.trail(self, graph: Leveled, end: Size) -> List<Edge> {
  proved require @has_sound_trails(graph), @reached_by.has(end)
  claim graph.is_trail(@way, result, end, @start)

  var edges = List<Edge>(), node = end
  while @reached_by[node] is some(edge) {
    invariant @reached_by.has(node) and graph.is_trail(@way, edges, end, node)
    decreases horizon + graph.depth(@way, node)

    edges.push(edge)
    node = edge.near_end(@way)
  }

  edges
}

fn is_nearer(a: Visit, b: Visit) -> Bool { a.depth < b.depth }

// The rest of this file is only for claims.

pub spec fn Leveled.size(self) -> Int { @levels.size }

pub spec fn Leveled.has(self, edge: Edge) -> Bool {
  edge.from < @outgoing.size and @outgoing[edge.from].has(edge)
}

pub spec fn Leveled.has_same_edges(self, other: Leveled) -> Bool {
  @size() == other.size()
    and identical(@outgoing, other.outgoing)
    and identical(@incoming, other.incoming)
}

pub spec fn Leveled.fits(self, edge: Edge) -> Bool { edge.from < @size() and edge.to < @size() }

pub spec fn Leveled.level(self, node: Int) -> Int { @levels.get(node) else 0 }

// Every edge of the graph does, and edges that do can't form a loop.
pub spec fn Leveled.rises(self, edge: Edge) -> Bool { @level(edge.from) < @level(edge.to) }

// Whether the edges form a loop that begins with `first`, and the graph has all the others.
pub spec fn Leveled.is_loop_with(self, first: Edge, edges: [Edge]) -> Bool {
  edges.size > 0
    and edges[0] == first
    and edges[edges.size - 1].to == first.from
    and every i in 1..edges.size { @has(edges[i]) and edges[i - 1].to == edges[i].from }
}
