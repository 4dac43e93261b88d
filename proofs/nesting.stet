// Why the loops in nesting.stet's graph are just the loops among the schema's inline fields.

part of inhabit

spec fn node_at(shapes: Map<Text, Shape>, name: Text) -> Int { shapes.position(name) else -1 }

// Each link is a field that could hold a type directly, and has an edge. The graph expects those
// edges, and has no others.
spec fn Nesting.is_of(self, shapes: Map<Text, Shape>) -> Bool {
  (every link in @links { stores_inline(shapes, link.place, link.target) })
    and @edges.size == @links.size
    and @dag.size() == shapes.size
    and (every id, edge in @edges {
      edge.id == id
        and @dag.expects(edge)
        and edge.from == node_at(shapes, @links[id].place.owner)
        and edge.to == node_at(shapes, @links[id].target)
    })
    and (every a in @links {
      every b in @links { a.place != b.place or a.target == b.target }
    })
    and every edge: Edge {
      if @dag.has(edge) { @knows(edge) }
    }
}

spec fn Nesting.knows(self, edge: Edge) -> Bool {
  edge.id < @edges.size and @edges[edge.id] == edge
}

// Every field that could hold a type directly has a link or a pointer.
spec fn Nesting.covers(self, shapes: Map<Text, Shape>, pointers: SpecSet<Place>) -> Bool {
  every link: Link {
    if stores_inline(shapes, link.place, link.target) and not pointers.has(link.place) {
      @links.has(link)
    }
  }
}

// The graph has the edges of just the fields that have no pointer.
spec fn Nesting.follows(self, shapes: Map<Text, Shape>, pointers: SpecSet<Place>) -> Bool {
  @covers(shapes, pointers)
    and @edges.size == @links.size
    and every id, link in @links { @dag.has(@edges[id]) == not pointers.has(link.place) }
}

spec fn is_within(ranks: [Rank?], id: Int, limit: Int) -> Bool {
  0 <= id < ranks.size and ranks[id] is some(rank) and Int(rank) <= limit
}

// The link has its turn before the one at `next` would, in this rank.
spec fn is_before(ranks: [Rank?], id: Int, rank: Int, next: Int) -> Bool {
  is_within(ranks, id, if id < next { rank } else { rank - 1 })
}

// The edge would close a loop with edges of the graph that had their turns before it.
spec fn yields_to_earlier(graph: Dag, ranks: [Rank?], edge: Edge, rank: Int) -> Bool {
  any edges: List<Edge> {
    graph.is_loop_with(edge, edges) and follow_earlier(ranks, edges, rank)
  }
}

spec fn follow_earlier(ranks: [Rank?], edges: [Edge], rank: Int) -> Bool {
  every i in 1..edges.size { is_before(ranks, edges[i].id, rank, edges[0].id) }
}

// Each of the places has a link that was refused, and wasn't demanded.
spec fn Nesting.are_closers(self, ranks: [Rank?], places: Set<Place>) -> Bool {
  @edges.size == @links.size and ranks.size == @links.size and every place in places {
    any id, link in @links {
      link.place == place
        and ranks[id] is some(rank)
        and rank is not :demanded
        and yields_to_earlier(@dag, ranks, @edges[id], Int(rank))
    }
  }
}

spec fn places_along(links: [Link], edges: [Edge], fields: [Place]) -> Bool {
  fields.size == edges.size
    and every i, edge in edges { edge.id < links.size and fields[i] == links[edge.id].place }
}

proof fn edges_give_fields(
  shapes: Map<Text, Shape>,
  nesting: Nesting,
  first: Edge,
  edges: [Edge],
  fields: [Place],
) {
  require nesting.is_of(shapes), nesting.knows(first), nesting.dag.is_loop_with(first, edges)
  require places_along(nesting.links, edges, fields)
  claim is_field_loop(shapes, fields) and fields.all_distinct(place => place)

  dag.loop_is_simple(nesting.dag, first, edges)
  prove every edge in edges { nesting.knows(edge) }

  prove nesting.links[edges[edges.size - 1].id].target == fields[0].owner
}

// If the edge of each field without a pointer rises, no chain of them can come back to its start.
proof fn rising_has_no_loop(shapes: Map<Text, Shape>, nesting: Nesting, pointers: SpecSet<Place>) {
  require nesting.is_of(shapes), nesting.covers(shapes, pointers)
  require every id, link in nesting.links {
    pointers.has(link.place) or nesting.dag.rises(nesting.edges[id])
  }

  claim not has_loop(shapes, pointers)

  falling_has_no_loop(shapes, pointers, name => -nesting.dag.level(node_at(shapes, name)))
}

// An edge of the graph rises, and one that would close a loop can't.
proof fn closers_are_out(
  shapes: Map<Text, Shape>,
  nesting: Nesting,
  ranks: [Rank?],
  closers: Set<Place>,
) {
  require nesting.is_of(shapes), nesting.are_closers(ranks, closers)
  claim every id, link in nesting.links {
    if closers.has(link.place) { not nesting.dag.has(nesting.edges[id]) }
  }

  prove every edge: Edge {
    every edges: List<Edge> {
      if nesting.dag.is_loop_with(edge, edges) { not nesting.dag.rises(edge) }
    }
  } by {
    if nesting.dag.is_loop_with(edge, edges) { dag.loop_is_simple(nesting.dag, edge, edges) }
  }
}

spec fn Nesting.holds_the_rest(self, ranks: [Rank?], closers: Set<Place>) -> Bool {
  @edges.size == @links.size and ranks.size == @links.size and every id, link in @links {
    if @dag.has(@edges[id]) {
      ranks[id] is not none
    } else {
      ranks[id] is none or closers.has(link.place)
    }
  }
}

// If neither a refused edge nor any that the graph has is given a pointer, they make a loop.
proof fn refused_edge_gives_loop(
  shapes: Map<Text, Shape>,
  nesting: Nesting,
  pointers: SpecSet<Place>,
  first: Edge,
) {
  require nesting.is_of(shapes), nesting.knows(first), nesting.dag.would_close_loop(first)
  require every id, link in nesting.links {
    if id == first.id or nesting.dag.has(nesting.edges[id]) { not pointers.has(link.place) }
  }

  claim has_loop(shapes, pointers)

  prove every edges: List<Edge> {
    if nesting.dag.is_loop_with(first, edges) { has_loop(shapes, pointers) }
  } by {
    fields = edges.map(edge => nesting.links[edge.id].place)
    edges_give_fields(shapes, nesting, first, edges, fields)  // So the fields are a loop too.
    fields_give_loop(shapes, pointers, fields)
  }
}
