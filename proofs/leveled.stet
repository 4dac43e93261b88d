// Why the searches in leveled.stet find a path whenever there is one, and otherwise keep edges
// rising.

part of leveled

// Each edge was followed from the far end of the next, which is how a search retraces its steps.
spec fn Leveled.is_trail(self, way: Way, edges: [Edge], end: Int, start: Int) -> Bool {
  if edges.size == 0 { return end == start }
  edges[0].far_end(way) == end
    and edges[edges.size - 1].near_end(way) == start
    and (every edge in edges { @has(edge) })
    and every i in 1..edges.size { edges[i - 1].near_end(way) == edges[i].far_end(way) }
}

// Each node but the start was reached by an edge from another that was reached.
spec fn Search.has_sound_trails(self, graph: Leveled) -> Bool {
  @reached_by.has(@start) and every node, way_in in @reached_by {
    node < graph.size()
      and if way_in is some(edge) {
        graph.has(edge) and edge.far_end(@way) == node and @reached_by.has(edge.near_end(@way))
      } else {
        node == @start
      }
  }
}

spec fn Search.knows(self, graph: Leveled, visit: Visit) -> Bool {
  visit.node < graph.size()
    and @reached_by.has(visit.node)
    and visit.depth == graph.depth(@way, visit.node)
}

spec fn has_visit(visits: [Visit], node: Int) -> Bool {
  any visit in visits { visit.node == node }
}

// Each node that was reached has a visit, and they're passed in order of depth.
spec fn Search.has_sound_visits(self, graph: Leveled) -> Bool {
  is_heap(@frontier.items(), is_nearer)
    and @reached_by.size == @frontier.size + @passed.size
    and (every node, _ in @reached_by {
      has_visit(@frontier.items(), node) or has_visit(@passed, node)
    })
    and (every visit in @frontier.items() { @knows(graph, visit) })
    and (every visit in @passed { @knows(graph, visit) })
    and (every visit in @passed {
      every later in @frontier.items() { visit.depth <= later.depth }
    })
    and every j in 0..@passed.size {
      every i in 0..j { @passed[i].depth <= @passed[j].depth }
    }
}

spec fn Search.is_sound(self, graph: Leveled) -> Bool {
  @has_sound_trails(graph) and @has_sound_visits(graph) and every visit in @passed {
    every edge in graph.edges(@way, visit.node) { @reached_by.has(edge.far_end(@way)) }
  }
}

spec fn Search.avoids(self, other: Search) -> Bool {
  every node, _ in @reached_by { not other.reached_by.has(node) }
}

proof fn passes_each_once(graph: Leveled, search: Search) {
  require search.is_sound(graph)
  claim search.passed.size + search.frontier.size <= graph.size()

  pigeonhole_in_range(search.reached_by.keys(), node => node, 0, graph.size())
}
