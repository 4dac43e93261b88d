// Puts the fields that are inline into a graph, which finds their loops and an order for the types.

part of inhabit

import ./dag { Dag }
import ./leveled { Edge }

// The fields that may be held inline, and a graph of those that are. A type's node is its position
// in the schema, and an edge's id is its position in `links` and `edges`.
type Nesting { links: List<Link>, edges: List<Edge>, dag: Dag }

fn Nesting.new(shapes: Map<Text, Shape>, take links: List<Link>) -> Nesting {
  proved require every _, shape in shapes { has_distinct_names(shape) and uses_only(shape, shapes) }
  proved require every link in links { stores_inline(shapes, link.place, link.target) }
  claim result.is_of(shapes) and result.links == old links
  claim every edge: Edge { not result.dag.has(edge) }

  proof links_are_defined(shapes)
  proof targets_are_unique(shapes)  // An importer's search may not find this for itself.
  edges = List.filled_by(links.size, id => {
    Edge { id, from: node_of(shapes, links[id].place.owner), to: node_of(shapes, links[id].target) }
  })

  Nesting { dag: Dag.new(shapes.size, edges), links, edges }
}

fn node_of(shapes: Map<Text, Shape>, name: Text) -> Size {
  proved require shapes.has(name)
  claim result == node_at(shapes, name) and result < shapes.size

  shapes.position(name) else never
}

// Adds every link to the graph. The pointers on the schema's other fields have to break every loop.
fn Nesting.hold_all(edit self, shapes: Map<Text, Shape>, pointers: Set<Place>) {
  spec chosen = SpecSet.of(pointers.keys())
  proved require @is_of(shapes), not has_loop(shapes, chosen)
  proved require every link in @links { not pointers.has(link.place) }
  claim @is_of(shapes) and @links == old @links and every edge in @edges { @dag.has(edge) }

  for at, edge in @edges {
    invariant @is_of(shapes) and every done in @edges[..at] { @dag.has(done) }

    if @dag.add(edge) is :refused {
      proof refused_edge_gives_loop(shapes, self, chosen, edge)
    }
  }
}

// Adds each link that has a rank to the graph, and returns those that would have closed a loop.
fn Nesting.hold_by_rank(edit self, shapes: Map<Text, Shape>, ranks: [Rank?]) -> Set<Place>
    fails LayoutProblem {
  proved require @is_of(shapes), ranks.size == @links.size
  proved require every edge: Edge { not @dag.has(edge) }
  claim @is_of(shapes) and @links == old @links
  claim if succeeds { @are_closers(ranks, result) }
  claim if succeeds { @holds_the_rest(ranks, result) }

  claim if fails problem {
    problem is :inline_loop(fields)
      and is_field_loop(shapes, fields)
      and fields.all_distinct(place => place)
      and every place in fields {
        any id, link in @links { link.place == place and ranks[id] is some(:demanded) }
      }
  }

  var closers = Set<Place>()
  for turn, rank in Rank.all {
    for next, edge in @edges {
      invariant @is_of(shapes) and @are_closers(ranks, closers)
      invariant every held: Edge {
        if @dag.has(held) { is_before(ranks, held.id, turn, next) }
      }

      invariant every id, link in @links {
        if is_before(ranks, id, turn, next) { @dag.has(@edges[id]) or closers.has(link.place) }
      }

      if ranks[next] != rank or @dag.add(edge) is :accepted { continue }
      prove yields_to_earlier(@dag, ranks, edge, turn)
      if rank is :demanded {
        fail :inline_loop(@loop_fields(shapes, @dag.loop_closed_by(edge)))
      }

      closers.add(@links[next].place)
    }
  }

  closers
}

// Returns the pointers that can't be taken away, given some that are already known to be.
fn Nesting.needed_among(
  edit self,
  shapes: Map<Text, Shape>,
  pointers: Set<Place>,
  take known: Set<Place>,
) -> Set<Place> {
  spec chosen = SpecSet.of(pointers.keys())
  proved require @is_of(shapes), are_all_links(shapes, @links), @follows(shapes, chosen)
  proved require every place in known { has_loop(shapes, chosen.without(place)) }
  claim @is_of(shapes) and @follows(shapes, chosen)
  claim every place in old known { result.has(place) }
  claim every place in pointers { result.has(place) == has_loop(shapes, chosen.without(place)) }

  for id, link in @links {
    invariant @is_of(shapes) and @follows(shapes, chosen)
    invariant every place in old known { known.has(place) }
    invariant every place in known { has_loop(shapes, chosen.without(place)) }
    invariant every done in @links[..id] {
      if pointers.has(done.place) and not known.has(done.place) {
        not has_loop(shapes, chosen.without(done.place))
      }
    }

    if not pointers.has(link.place) or known.has(link.place) { continue }
    if @dag.make_way(@edges[id]) is :accepted {
      proof rising_has_no_loop(shapes, self, chosen.without(link.place))
    } else {
      proof refused_edge_gives_loop(shapes, self, chosen.without(link.place), @edges[id])
      known.add(link.place)
    }
  }

  // The other pointers are on lists, so they break no loop.
  prove every place in pointers {
    if every link in @links { link.place != place } { not has_loop(shapes, chosen.without(place)) }
  } by {
    rising_has_no_loop(shapes, self, chosen.without(place))
  }

  known
}

// Names the fields of a loop, beginning with the one that was defined first.
fn Nesting.loop_fields(self, shapes: Map<Text, Shape>, edges: [Edge]) -> List<Place> {
  proved require @is_of(shapes),
    edges.size > 0,
    @knows(edges[0]),
    @dag.is_loop_with(edges[0], edges)
  claim is_field_loop(shapes, result) and result.all_distinct(place => place)
  claim every place in result {
    any edge in edges { @knows(edge) and @links[edge.id].place == place }
  }

  prove every edge in edges { @knows(edge) }
  fields = edges.map(edge => @links[edge.id].place)
  proof edges_give_fields(shapes, self, edges[0], edges, fields)
  first = edges.find_min_by(edge => edge.id) else never
  proof loop_can_turn(shapes, fields, first)
  fields[first..] + fields[..first]
}

fn Nesting.order(self, shapes: Map<Text, Shape>, pointers: Set<Place>) -> List<Text> {
  spec chosen = SpecSet.of(pointers.keys())
  proved require @is_of(shapes), @follows(shapes, chosen)
  claim is_writing_order(shapes, chosen, result)

  nodes = @dag.ends_first()
  names: List<Text> = nodes.map(node => shapes.key_at(node))
  proof orders_agree(shapes, self, chosen, nodes, names)
  names
}
