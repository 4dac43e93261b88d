// A depth-first walk over a graph of names.

part proofs/walk

// Each name, with the names that its edges lead to.
pub type Graph = Map<Text, List<Text>>

type Walk { path: List<Visit> = [], entered: Set<Text> = Set(), finished: Map<Text, Size> = Map() }

// A name that the walk is inside, and how many of its edges have been followed.
type Visit { name: Text, followed: Size = 0 }

// Numbers the names in the order that a depth-first walk finishes them, which is also the order of
// the result's entries. An edge leads to a lower number unless it closes a loop, and then the rest
// of that loop is made of edges that do.
pub fn finishing_order(graph: Graph) -> Map<Text, Size> {
  proved require is_closed(graph)
  claim every name, _ in graph { result.has(name) }
  claim is_numbered_in_order(result)
  claim every name, targets in graph {
    every target in targets {
      is_lower(result, target, name)
        or any route: Route { route.joins(target, name) and route.descends(graph, result) }
    }
  }

  var walk = Walk {}
  for root, _ in graph {
    invariant walk.is_sound(graph) and walk.path.is_empty()
    invariant is_numbered_in_order(walk.finished)
    invariant every name, _ in graph { _rest.has(name) or walk.entered.has(name) }

    walk.begin(graph, root)
    spec begun = walk.entered
    while not walk.path.is_empty() {
      invariant walk.is_sound(graph) and is_numbered_in_order(walk.finished)
      invariant every name in begun { walk.entered.has(name) }
      decreases (walk.names_left(graph), walk.path.size, walk.edges_left(graph))

      visit = walk.path[walk.path.size - 1]
      if visit.followed < graph[visit.name].size { walk.follow(graph) } else { walk.finish(graph) }
    }
  }

  proof ends_sound(graph, walk)
  walk.finished
}

fn Walk.begin(edit self, graph: Graph, root: Text) {
  proved require @is_sound(graph), @path.is_empty(), graph.has(root)
  claim @is_sound(graph)
  claim identical(@finished, old @finished)
  claim @entered.has(root) and every name in old @entered { @entered.has(name) }

  if @entered.add(root) { @path.push(Visit { name: root }) }
  proof stays_settled(graph, old self, self)
}

// Follows the next edge from the end of the path.
fn Walk.follow(edit self, graph: Graph) {
  proved require @is_sound(graph), @path.size > 0, is_closed(graph)
  proved require @path[@path.size - 1].followed < targets_of(graph, @path[@path.size - 1].name).size
  claim @is_sound(graph)
  claim identical(@finished, old @finished)
  claim every name in old @entered { @entered.has(name) }
  claim @names_left(graph) < (old self).names_left(graph)
    or (@names_left(graph) == (old self).names_left(graph)
      and @path.size == old @path.size
      and @edges_left(graph) < (old self).edges_left(graph))

  edit visit = @path[@path.size - 1]
  next = graph[visit.name][visit.followed]
  spec name = visit.name
  visit.followed += 1
  if @entered.add(next) { @path.push(Visit { name: next }) }
  prove @has_sound_path(graph)
  proof pigeonhole(@entered.keys(), each => each, graph.keys())
  proof stays_settled(graph, old self, self)
  prove @is_settled(graph, name, next) by {
    if (old @path).find_where(each => each.name == next) is some(at) {
      path_leads_down(graph, self, at, old @path.size - 1)
    } else {
      prove @finishes_before(next, name)
    }
  }
}

// Leaves the name at the end of the path, once all of its edges have been followed.
fn Walk.finish(edit self, graph: Graph) {
  proved require @is_sound(graph), @path.size > 0
  proved require @path[@path.size - 1].followed
    >= targets_of(graph, @path[@path.size - 1].name).size
  claim @is_sound(graph)
  claim if is_numbered_in_order(old @finished) { is_numbered_in_order(@finished) }
  claim identical(@entered, old @entered) and @path.size < old @path.size

  visit = @path.remove(@path.size - 1)
  @finished[visit.name] = @finished.size
  proof stays_settled(graph, old self, self)
}

// The rest of this file is only for claims.

// Every edge leads to a name that's in the graph.
pub spec fn is_closed(graph: Graph) -> Bool {
  every _, targets in graph {
    every target in targets { graph.has(target) }
  }
}

pub spec fn is_numbered_in_order(order: Map<Text, Size>) -> Bool {
  every at, entry in order.entry_list() { entry.value == at }
}

pub data Route { names: List<Text> }

pub spec fn Route.joins(self, first: Text, last: Text) -> Bool {
  @names.size > 0 and @names[0] == first and @names[@names.size - 1] == last
}

// Each step is along an edge, and to a lower number.
pub spec fn Route.descends(self, graph: Graph, order: Map<Text, Size>) -> Bool {
  every i in 1..@names.size {
    targets_of(graph, @names[i - 1]).has(@names[i]) and is_lower(order, @names[i], @names[i - 1])
  }
}

pub spec fn targets_of(graph: Graph, name: Text) -> [Text] {
  if graph.get(name) is some(targets) { targets } else { [] }
}

pub spec fn is_lower(order: Map<Text, Size>, a: Text, b: Text) -> Bool {
  order.get(a) is some(low) and order.get(b) is some(high) and low < high
}
