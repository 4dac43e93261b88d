// A graph of numbered nodes that's built an edge at a time, and refuses any edge that would close a
// loop.
//
// Each node has a level, and every edge leads to a higher one. So a new edge that does the same is
// safe. For any other, one search goes forward from its end while another goes backward from its
// start, each taking the nearest level first. If they meet, that's a loop. Otherwise they stop once
// they're clear of each other, and the nodes that they passed move into the space between them.
//
// Searching one way only, or to the end, would take quadratic time on a long chain. This is the
// two-way search of Haeupler, Kavitha, Mathew, Sen and Tarjan, with levels that are spread out as
// in Dietz and Sleator's ordered lists.

// The id is the caller's, to tell apart edges that join the same nodes.
pub data Edge { id: Size, from: Size, to: Size }

pub type Dag { levels: List<Level>, outgoing: List<List<Edge>>, incoming: List<List<Edge>> }

const horizon = 1 << 61

type Level = Int where -horizon <= it <= horizon
type Way = forward | backward

type Search {
  way: Way,
  reached_by: Map<Size, Edge?>,  // No edge leads to the node that the search began at.
  frontier: Heap<Visit>,
  passed: List<Visit> = [],
  edges_followed: Size = 0,
}

type Visit { node: Size, depth: Level }

// A node that isn't listed yet, though the ends of its first `checked` edges are.
type Pending { node: Size, checked: Size = 0 }

pub fn Dag.new(node_count: Size) -> Dag {
  no_edges = List.filled(node_count, List<Edge>())
  Dag { levels: List.filled(node_count, 0), outgoing: no_edges, incoming: no_edges }
}

// Adds the edge, unless there's a path from its end back to its start. Then it returns that path.
pub fn Dag.add(edit self, edge: Edge) -> List<Edge>? {
  if @make_way(edge) is some(path) { return path }
  @outgoing[edge.from].push(edge)
  @incoming[edge.to].push(edge)
  none
}

// Answers as `add` would, but only moves the levels to suit the edge.
pub fn Dag.make_way(edit self, edge: Edge) -> List<Edge>? {
  if edge.from == edge.to { return [] }
  if @levels[edge.from] < @levels[edge.to] { return none }

  var ahead = Search.new(self, :forward, edge.to), behind = Search.new(self, :backward, edge.from)
  loop {
    // Asking for wider spacing of a longer search keeps the same nodes from being moved often.
    moved = ahead.passed.size + behind.passed.size
    spacing = (ahead.limit() + behind.limit()) / (moved + 1)
    if spacing > moved or (ahead.frontier.is_empty() and behind.frontier.is_empty()) {
      @push_on(ahead, spacing)
      @push_on(behind, spacing)
      return none
    }

    met = if ahead.goes_before(behind, self) {
      ahead.advance(self, behind)
    } else {
      behind.advance(self, ahead)
    }

    if met is some(node) { return ahead.trail(node).reversed() + behind.trail(node) }
  }
}

// Lists every node after all that its edges lead to. Of those that could come next, the lowest
// number does.
pub fn Dag.ends_first(self) -> Set<Size> {
  var listed = Set<Size>(), ready = Heap<Pending>()
  var waiting = List.filled(@levels.size, List<Pending>())  // By the node that each waits for.
  for node in 0..@levels.size { ready.push(Pending { node }, is_lower) }
  loop {
    var pending = ready.pop(is_lower) else return listed
    if pending.check(self, listed) is some(needed) {
      waiting[needed].push(pending)
    } else if listed.add(pending.node) {
      for woken in replace(edit waiting[pending.node], []) { ready.push(woken, is_lower) }
    }
  }
}

// Gets past as many edges as it can. If any are left, it returns the node that the next leads to.
fn Pending.check(edit self, dag: Dag, listed: Set<Size>) -> Size? {
  while dag.outgoing[@node].get(@checked) is some(edge) {
    if not listed.has(edge.to) { return edge.to }
    @checked += 1
  }

  none
}

// Moves the nodes that the search passed on toward its limit, keeping their order. None moves back,
// so the edges that lead to them from other nodes still rise.
fn Dag.push_on(edit self, search: Search, spacing: Int) {
  var depth = search.limit()
  for visit in reverse search.passed {
    depth -= spacing
    if depth > @depth(search.way, visit.node) {
      @levels[visit.node] = if search.way is :forward { depth } else { -depth }
    }
  }
}

// A node's level as a search sees it, so that it rises along the search's way.
fn Dag.depth(self, way: Way, node: Size) -> Level {
  if way is :forward { @levels[node] } else { -@levels[node] }
}

fn Dag.edges(self, way: Way, node: Size) -> [Edge] {
  if way is :forward { @outgoing[node] } else { @incoming[node] }
}

fn Edge.near_end(self, way: Way) -> Size {
  if way is :forward { @from } else { @to }
}

fn Edge.far_end(self, way: Way) -> Size {
  if way is :forward { @to } else { @from }
}

fn Search.new(dag: Dag, way: Way, start: Size) -> Search {
  var search = Search { way, reached_by: Map(), frontier: Heap() }
  search.reached_by[start] = none
  search.frontier.push(Visit { node: start, depth: dag.depth(way, start) }, is_nearer)
  search
}

// The depth of the nearest node that's still to be passed.
fn Search.limit(self) -> Level { @frontier.peek()?.depth else horizon }

// The searches take turns by how many edges they'll have followed, so that neither goes through a
// node with many edges when the other could finish first.
fn Search.goes_before(self, other: Search, dag: Dag) -> Bool {
  mine = @frontier.peek() else return false
  theirs = other.frontier.peek() else return true
  @edges_followed + dag.edges(@way, mine.node).size
    <= other.edges_followed + dag.edges(other.way, theirs.node).size
}

// Passes the nearest node. If that leads to one that the other search has reached, it returns it.
fn Search.advance(edit self, dag: Dag, other: Search) -> Size? {
  visit = @frontier.pop(is_nearer) else panic("a search that has ended gets no turn")
  @passed.push(visit)

  var met: Size? = none
  for edge in dag.edges(@way, visit.node) {
    @edges_followed += 1
    node = edge.far_end(@way)
    if @reached_by.has(node) { continue }
    @reached_by[node] = edge
    @frontier.push(Visit { node, depth: dag.depth(@way, node) }, is_nearer)
    if other.reached_by.has(node) { met = node }
  }

  met
}

// The edges that the search took to reach a node, from the last to the first.
fn Search.trail(self, end: Size) -> List<Edge> {
  var edges = List<Edge>(), node = end
  while @reached_by[node] is some(edge) {
    edges.push(edge)
    node = edge.near_end(@way)
  }

  edges
}

fn is_nearer(a: Visit, b: Visit) -> Bool { a.depth < b.depth }
fn is_lower(a: Pending, b: Pending) -> Bool { a.node < b.node }
