// A graph of numbered nodes that's built an edge at a time, and refuses any edge that would close a
// loop.
//
// Each node has a level, and every edge leads to a higher one. So a new edge that does the same is
// safe. For any other, one search goes forward from its end while another goes backward from its
// start, each taking the nearest level first. If they meet, that's a loop. Otherwise they stop once
// they're clear of each other, and the nodes that they passed move into the space between them.
//
// Searching one way only, or to the end, would take quadratic time on a long chain. This is the
// two-way search of Haeupler, Kavitha, Mathew, Sen and Tarjan, with levels that are spread out as
// in Dietz and Sleator's ordered lists.

part proofs/dag

// The id is the caller's, to tell apart edges that join the same nodes.
pub data Edge { id: Size, from: Size, to: Size }

pub type Dag { levels: List<Level>, outgoing: List<List<Edge>>, incoming: List<List<Edge>> }
  claim @outgoing.size == @levels.size and @incoming.size == @levels.size
  claim every node, edges in @outgoing {
    every edge in edges {
      edge.from == node
        and edge.to < @levels.size
        and @levels[node] < @levels[edge.to]
        and @incoming[edge.to].has(edge)
    }
  }

  claim every node, edges in @incoming {
    every edge in edges {
      edge.to == node and edge.from < @levels.size and @outgoing[edge.from].has(edge)
    }
  }

const horizon = 1 << 61

type Level = Int where -horizon <= it <= horizon
type Way = forward | backward

type Search {
  way: Way,
  start: Size,
  reached_by: Map<Size, Edge?>,  // The start has no edge.
  frontier: Heap<Visit>,
  passed: List<Visit> = [],
  edges_followed: Size = 0,
}

type Visit { node: Size, depth: Level }

// A node that isn't listed yet, though the ends of its first `checked` edges are.
type Pending { node: Size, checked: Size = 0 }

pub fn Dag.new(node_count: Size) -> Dag {
  claim result.size() == node_count and every edge: Edge { not result.has(edge) }

  no_edges = List.filled(node_count, List<Edge>())
  Dag { levels: List.filled(node_count, 0), outgoing: no_edges, incoming: no_edges }
}

// Adds the edge, unless it would close a loop. Then it returns that loop, beginning with the edge.
pub fn Dag.add(edit self, edge: Edge) -> List<Edge>? {
  proved require @fits(edge)
  claim @size() == (old self).size()
  claim every other: Edge {
    @has(other) == ((old self).has(other) or (other == edge and result is none))
  }

  claim if result is some(edges) { @is_loop_with(edge, edges) }

  if @make_way(edge) is some(edges) { return edges }
  @outgoing[edge.from].push(edge)
  @incoming[edge.to].push(edge)
  none
}

// Answers as `add` would, but only moves the levels to suit the edge.
pub fn Dag.make_way(edit self, edge: Edge) -> List<Edge>? {
  proved require @fits(edge)
  claim @has_same_edges(old self)
  claim if result is some(edges) { @is_loop_with(edge, edges) } else { @rises(edge) }

  if edge.from == edge.to { return [edge] }
  if @levels[edge.from] < @levels[edge.to] { return none }

  var ahead = Search.new(self, :forward, edge.to), behind = Search.new(self, :backward, edge.from)
  loop {
    // Both searches stay sound, and no node is reached by both until they meet.
    invariant ahead.way is :forward and ahead.start == edge.to and ahead.is_sound(self)
    invariant behind.way is :backward and behind.start == edge.from and behind.is_sound(self)
    invariant ahead.avoids(behind)
    decreases 2 * @size() - ahead.passed.size - behind.passed.size

    // Neither passes a node twice, so the loop ends.
    proof passes_each_once(self, ahead)
    proof passes_each_once(self, behind)

    // Asking for wider spacing of a longer search keeps the same nodes from being moved often.
    moved = ahead.passed.size + behind.passed.size
    spacing = (ahead.limit() + behind.limit()) / (moved + 1)
    if spacing > moved or (ahead.frontier.is_empty() and behind.frontier.is_empty()) {
      @push_on(ahead, spacing)
      @push_on(behind, spacing)
      return none
    }

    met = if ahead.goes_before(behind, self) {
      ahead.advance(self, behind)
    } else {
      behind.advance(self, ahead)
    }

    if met is some(node) {
      return [edge] + ahead.trail(self, node).reversed() + behind.trail(self, node)
    }
  }
}

// Lists every node after all that its edges lead to. Of those that could come next, the lowest
// number does.
pub fn Dag.ends_first(self) -> Set<Size> {
  claim every node: Size { result.has(node) == (node < @size()) }
  claim @is_listed_in_turn(result.keys())

  var listed = Set<Size>(), ready = Heap<Pending>()
  var waiting = List.filled(@levels.size, List<Pending>())  // By the node that each waits for.
  for node in 0..@levels.size {
    invariant is_heap(ready.items(), is_lower)
    invariant every pending in ready.items() { pending.is_sound(self, listed) }
    invariant every done in 0..node { has_pending(ready.items(), done) }

    ready.push(Pending { node }, is_lower)
  }

  loop {
    invariant is_heap(ready.items(), is_lower)
    invariant every pending in ready.items() { pending.is_sound(self, listed) }
    invariant @are_waiting(waiting, listed)
    invariant @are_covered(ready.items(), waiting, listed)
    invariant @is_listed_in_turn(listed.keys())
    decreases (@size() - listed.size, ready.size)

    spec before = ready.items()
    spec earlier = listed
    var pending = ready.pop(is_lower) else {
      proof all_are_listed(self, waiting, listed)
      return listed
    }

    if pending.check(self, listed) is some(needed) {
      waiting[needed].push(pending)
    } else if listed.add(pending.node) {
      proof lowest_is_next(self, before, waiting, earlier, pending)
      proof pigeonhole_in_range(listed.keys(), node => node, 0, @size())
      proof listing_grows(self, earlier.keys(), pending.node)
      wake(edit ready, edit waiting, pending.node)
    }
  }
}

// Makes all that were waiting for a node ready.
fn wake(edit ready: Heap<Pending>, edit waiting: List<List<Pending>>, node: Size) {
  proved require is_heap(ready.items(), is_lower), node < waiting.size
  claim is_heap(ready.items(), is_lower)
  claim waiting == (old waiting).with_item_at(node, [])
  claim every item in ready.items() {
    (old ready).items().has(item) or (old waiting)[node].has(item)
  }

  claim every other: Size {
    if is_pending((old ready).items(), old waiting, other) {
      is_pending(ready.items(), waiting, other)
    }
  }

  woken = replace(edit waiting[node], [])
  for at, item in woken {
    invariant every each in (old ready).items() { ready.items().has(each) }
    invariant every each in woken[..at] { ready.items().has(each) }

    ready.push(item, is_lower)
  }
}

// Gets past as many edges as it can. If any are left, it returns the node that the next leads to.
fn Pending.check(edit self, dag: Dag, listed: Set<Size>) -> Size? {
  proved require @is_sound(dag, listed)
  claim @is_sound(dag, listed) and @node == old @node
  claim if result is some(node) {
    @needs(dag, node) and node < dag.size() and not listed.has(node)
  } else {
    @checked == dag.outgoing[@node].size
  }

  while dag.outgoing[@node].get(@checked) is some(edge) {
    if not listed.has(edge.to) { return edge.to }
    @checked += 1
  }

  none
}

// Moves the nodes that the search passed on toward its limit, keeping their order. None moves back,
// so the edges that lead to them from other nodes still rise.
fn Dag.push_on(edit self, search: Search, spacing: Int) {
  proved require search.is_sound(self)
  proved require spacing > 0, search.limit() - spacing * search.passed.size >= -horizon
  claim @has_same_edges(old self)
  claim every node in 0..@size() {
    if search.reached_by.has(node) {
      @depth(search.way, node) >= search.limit() - spacing * search.passed.size
    } else {
      @levels[node] == (old @levels)[node]
    }
  }

  var depth = search.limit()
  for at, visit in reverse search.passed {
    invariant depth == search.limit() - spacing * (search.passed.size - at)
    invariant every i in at..search.passed.size {
      @depth(search.way, search.passed[i].node) >= depth
    }

    invariant every node in 0..@size() {
      @depth(search.way, node) >= (old self).depth(search.way, node)
        and (search.reached_by.has(node) or @levels[node] == (old @levels)[node])
    }

    depth -= spacing
    if depth > @depth(search.way, visit.node) { @move(search.way, visit.node, depth) }
  }
}

fn Dag.move(edit self, way: Way, node: Size, depth: Level) {
  proved require node < @size(), depth > @depth(way, node)
  proved require every edge in @edges(way, node) { depth < @depth(way, edge.far_end(way)) }
  claim @has_same_edges(old self) and @depth(way, node) == depth
  claim every other in 0..@size() { other == node or @levels[other] == (old @levels)[other] }

  @levels[node] = if way is :forward { depth } else { -depth }
}

// A node's level as a search sees it, so that it rises along the search's way.
fn Dag.depth(self, way: Way, node: Size) -> Level {
  proved require node < @size()

  if way is :forward { @levels[node] } else { -@levels[node] }
}

fn Dag.edges(self, way: Way, node: Size) -> [Edge] {
  proved require node < @size()

  if way is :forward { @outgoing[node] } else { @incoming[node] }
}

fn Edge.near_end(self, way: Way) -> Size {
  if way is :forward { @from } else { @to }
}

fn Edge.far_end(self, way: Way) -> Size {
  if way is :forward { @to } else { @from }
}

fn Search.new(dag: Dag, way: Way, start: Size) -> Search {
  proved require start < dag.size()
  claim result.way == way and result.start == start and result.is_sound(dag)
  claim every node, _ in result.reached_by { node == start }

  var search = Search { way, start, reached_by: Map(), frontier: Heap() }
  search.reached_by[start] = none
  search.frontier.push(Visit { node: start, depth: dag.depth(way, start) }, is_nearer)
  search
}

// The depth of the nearest node that's still to be passed.
fn Search.limit(self) -> Level { @frontier.peek()?.depth else horizon }

// The searches take turns by how many edges they'll have followed, so that neither goes through a
// node with many edges when the other could finish first.
fn Search.goes_before(self, other: Search, dag: Dag) -> Bool {
  proved require @is_sound(dag), other.is_sound(dag)

  mine = @frontier.peek() else return false
  theirs = other.frontier.peek() else return true
  @edges_followed + dag.edges(@way, mine.node).size
    <= other.edges_followed + dag.edges(other.way, theirs.node).size
}

// Passes the nearest node. If that leads to one that the other search has reached, it returns it.
fn Search.advance(edit self, dag: Dag, other: Search) -> Size? {
  proved require @is_sound(dag), @avoids(other), @frontier.size > 0
  claim @way == old @way and @start == old @start and @is_sound(dag)
  claim @passed.size == old @passed.size + 1
  claim if result is some(node) {
    @reached_by.has(node) and other.reached_by.has(node)
  } else {
    @avoids(other)
  }

  visit = @frontier.pop(is_nearer) else never
  @passed.push(visit)

  var met: Size? = none
  for at, edge in dag.edges(@way, visit.node) {
    invariant @has_sound_trails(dag) and @has_sound_visits(dag)
    invariant every node, _ in old @reached_by { @reached_by.has(node) }
    invariant every done in dag.edges(@way, visit.node)[..at] {
      @reached_by.has(done.far_end(@way))
    }

    invariant if met is some(node) {
      @reached_by.has(node) and other.reached_by.has(node)
    } else {
      @avoids(other)
    }

    @edges_followed += 1
    node = edge.far_end(@way)
    if @reached_by.has(node) { continue }
    @reached_by[node] = edge
    @frontier.push(Visit { node, depth: dag.depth(@way, node) }, is_nearer)
    if other.reached_by.has(node) { met = node }
  }

  met
}

// The edges that the search took to reach a node, from the last to the first.
fn Search.trail(self, dag: Dag, end: Size) -> List<Edge> {
  proved require @has_sound_trails(dag), @reached_by.has(end)
  claim dag.is_trail(@way, result, end, @start)

  var edges = List<Edge>(), node = end
  while @reached_by[node] is some(edge) {
    invariant @reached_by.has(node) and dag.is_trail(@way, edges, end, node)
    decreases horizon + dag.depth(@way, node)

    edges.push(edge)
    node = edge.near_end(@way)
  }

  edges
}

fn is_nearer(a: Visit, b: Visit) -> Bool { a.depth < b.depth }
fn is_lower(a: Pending, b: Pending) -> Bool { a.node < b.node }

// The rest of this file is only for claims.

pub spec fn Dag.size(self) -> Int { @levels.size }

pub spec fn Dag.has(self, edge: Edge) -> Bool {
  edge.from < @outgoing.size and @outgoing[edge.from].has(edge)
}

pub spec fn Dag.has_same_edges(self, other: Dag) -> Bool {
  @size() == other.size()
    and identical(@outgoing, other.outgoing)
    and identical(@incoming, other.incoming)
}

pub spec fn Dag.fits(self, edge: Edge) -> Bool { edge.from < @size() and edge.to < @size() }

pub spec fn Dag.level(self, node: Int) -> Int { @levels.get(node) else 0 }

// Every edge of the graph does, and edges that do can't form a loop.
pub spec fn Dag.rises(self, edge: Edge) -> Bool { @level(edge.from) < @level(edge.to) }

// Whether the edges form a loop that begins with `first`, and the graph has all the others.
pub spec fn Dag.is_loop_with(self, first: Edge, edges: [Edge]) -> Bool {
  edges.size > 0
    and edges[0] == first
    and edges[edges.size - 1].to == first.from
    and every i in 1..edges.size { @has(edges[i]) and edges[i - 1].to == edges[i].from }
}

pub spec fn Dag.could_come_next(self, listed: [Size], node: Int) -> Bool {
  0 <= node < @size()
    and not listed.has(node)
    and every edge in @outgoing[node] { listed.has(edge.to) }
}

pub spec fn Dag.comes_next(self, listed: [Size], node: Int) -> Bool {
  @could_come_next(listed, node) and every lower in 0..node { not @could_come_next(listed, lower) }
}

pub spec fn Dag.is_listed_in_turn(self, nodes: [Size]) -> Bool {
  every at, node in nodes { @comes_next(nodes[..at], node) }
}
