// Why every edge that doesn't lead to a lower number closes a loop of edges that do.

part of walk

// Whether it's already certain that `a` gets a lower number than `b`.
spec fn Walk.finishes_before(self, a: Text, b: Text) -> Bool {
  if @finished.has(a) {
    if @finished.has(b) { is_lower(@finished, a, b) } else { @entered.has(b) }
  } else {
    any i in 1..@path.size { @path[i - 1].name == b and @path[i].name == a }
  }
}

spec fn Walk.will_descend(self, graph: Graph, route: Route) -> Bool {
  every i in 1..route.names.size {
    targets_of(graph, route.names[i - 1]).has(route.names[i])
      and @finishes_before(route.names[i], route.names[i - 1])
  }
}

// Whether it's already certain that the edge will be as `finishing_order` claims.
spec fn Walk.is_settled(self, graph: Graph, name: Text, target: Text) -> Bool {
  @finishes_before(target, name)
    or any route: Route { route.joins(target, name) and @will_descend(graph, route) }
}

// The path runs along edges, and has each name that was entered and isn't finished, once.
spec fn Walk.has_sound_path(self, graph: Graph) -> Bool {
  (every name, number in @finished { number < @finished.size and @entered.has(name) })
    and (every name in @entered {
      @finished.has(name) or any visit in @path { visit.name == name }
    })
    and (every name in @entered { graph.has(name) })
    and (every visit in @path { @entered.has(visit.name) and not @finished.has(visit.name) })
    and (every j in 0..@path.size {
      every i in 0..j { @path[i].name != @path[j].name }
    })
    and every i in 1..@path.size { targets_of(graph, @path[i - 1].name).has(@path[i].name) }
}

// Every edge that has been followed is settled.
spec fn Walk.is_sound(self, graph: Graph) -> Bool {
  @has_sound_path(graph)
    and (every name, _ in @finished {
      every target in targets_of(graph, name) { @is_settled(graph, name, target) }
    })
    and every visit in @path {
      every at, target in targets_of(graph, visit.name) {
        at >= visit.followed or @is_settled(graph, visit.name, target)
      }
    }
}

spec fn Walk.names_left(self, graph: Graph) -> Int { max(graph.size - @entered.size, 0) }

// How many edges from the end of the path haven't been followed.
spec fn Walk.edges_left(self, graph: Graph) -> Int {
  visit = @path.last() else return 0
  max(targets_of(graph, visit.name).size - visit.followed, 0)
}

proof fn stays_settled(graph: Graph, before: Walk, after: Walk) {
  require every a: Text {
    every b: Text {
      if before.finishes_before(a, b) { after.finishes_before(a, b) }
    }
  }

  claim every name: Text {
    every target: Text {
      if before.is_settled(graph, name, target) { after.is_settled(graph, name, target) }
    }
  }
}

// An edge back up the path is settled by the part of the path that it skips.
proof fn path_leads_down(graph: Graph, walk: Walk, top: Int, bottom: Int) {
  require walk.has_sound_path(graph), 0 <= top <= bottom < walk.path.size
  claim walk.is_settled(graph, walk.path[bottom].name, walk.path[top].name)

  route = Route { names: walk.path[top..bottom + 1].map(visit => visit.name) }
  prove route.joins(walk.path[top].name, walk.path[bottom].name)
  prove walk.will_descend(graph, route)
}

proof fn ends_sound(graph: Graph, walk: Walk) {
  require walk.is_sound(graph), walk.path.is_empty()
  claim every name, _ in walk.finished {
    every target in targets_of(graph, name) {
      is_lower(walk.finished, target, name) or any route: Route {
        route.joins(target, name) and route.descends(graph, walk.finished)
      }
    }
  }

  prove every route: Route {
    if walk.will_descend(graph, route) { route.descends(graph, walk.finished) }
  }
}
