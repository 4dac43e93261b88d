// Why the pointers from pointers.stet break every loop, and each is needed.

part of inhabit

spec fn are_all_links(shapes: Map<Text, Shape>, links: [Link]) -> Bool {
  every link: Link {
    links.has(link) == stores_inline(shapes, link.place, link.target)
  }
}

spec fn are_in_order(shapes: Map<Text, Shape>, links: [Link]) -> Bool {
  every j in 0..links.size {
    every i in 0..j { is_defined_before(shapes, links[i].place, links[j].place) }
  }
}

spec fn are_in_order_within(shape: Shape, links: [Link]) -> Bool {
  every j in 0..links.size {
    every i in 0..j { is_earlier_in(shape, links[i].place, links[j].place) }
  }
}

// A field has a pointer unless it leads to a lower number in the walk's order.
spec fn are_chosen_by(
  shapes: Map<Text, Shape>,
  order: Map<Text, Size>,
  pointers: SpecSet<Place>,
) -> Bool {
  every place: Place {
    every target: Text {
      if stores_inline(shapes, place, target) {
        pointers.has(place) == not walk.is_lower(order, target, place.owner)
      }
    }
  }
}

proof fn inline_name_is_unique(type: Type, a: Text, b: Text) {
  about is_inline(type, a), is_inline(type, b)
  claim if is_inline(type, a) and is_inline(type, b) { a == b }
}

proof fn links_are_defined(shapes: Map<Text, Shape>) {
  require every _, shape in shapes { uses_only(shape, shapes) }
  claim every link: Link {
    if stores_inline(shapes, link.place, link.target) { shapes.has(link.target) }
  }
}

// Since names aren't repeated, a Place stands for just one field.
proof fn targets_are_unique(shapes: Map<Text, Shape>) {
  require every _, shape in shapes { has_distinct_names(shape) }
  claim every a: Link {
    every b: Link {
      if a.place == b.place
          and stores_inline(shapes, a.place, a.target)
          and stores_inline(shapes, b.place, b.target) {
        a.target == b.target
      }
    }
  }
}

spec fn edges_are_fields(shapes: Map<Text, Shape>, graph: walk.Graph) -> Bool {
  every owner, targets in graph {
    every target in targets {
      any place: Place {
        place.owner == owner and stores_inline(shapes, place, target)
      }
    }
  }
}

// A field of `outer` that stores an `inner`, if there's any.
spec fn field_between(links: [Link], outer: Text, inner: Text, otherwise: Place) -> Place {
  link = links.first_where(link => link.place.owner == outer and link.target == inner)
    else return otherwise
  link.place
}

// An edge to a lower number has no pointer.
proof fn edge_is_direct(
  shapes: Map<Text, Shape>,
  graph: walk.Graph,
  order: Map<Text, Size>,
  pointers: SpecSet<Place>,
  links: [Link],
  outer: Text,
  inner: Text,
  otherwise: Place,
) {
  require are_chosen_by(shapes, order, pointers), edges_are_fields(shapes, graph)
  require are_all_links(shapes, links)
  require walk.targets_of(graph, outer).has(inner), walk.is_lower(order, inner, outer)

  spec place = field_between(links, outer, inner, otherwise)
  claim place.owner == outer and stores_inline(shapes, place, inner) and not pointers.has(place)
}

// The walk found a route from the link's target down to its owner, and no step of that has a
// pointer.
proof fn pointer_closes_loop(
  shapes: Map<Text, Shape>,
  graph: walk.Graph,
  order: Map<Text, Size>,
  pointers: SpecSet<Place>,
  links: [Link],
  link: Link,
) {
  require are_chosen_by(shapes, order, pointers), stores_inline(shapes, link.place, link.target)
  require edges_are_fields(shapes, graph), are_all_links(shapes, links)
  require any route: walk.Route {
    route.joins(link.target, link.place.owner) and route.descends(graph, order)
  }

  claim closes_inline_loop(shapes, pointers, link.place)

  prove every route: walk.Route {
    if route.joins(link.target, link.place.owner) and route.descends(graph, order) {
      closes_inline_loop(shapes, pointers, link.place)
    }
  } by {
    names = route.names
    fields = range_list(0, names.size).map(i => {
      if i == 0 { link.place } else { field_between(links, names[i - 1], names[i], link.place) }
    })

    prove every i in 1..names.size {
      fields[i].owner == names[i - 1]
        and stores_inline(shapes, fields[i], names[i])
        and not pointers.has(fields[i])
    } by {
      edge_is_direct(shapes, graph, order, pointers, links, names[i - 1], names[i], link.place)
    }

    prove is_field_loop(shapes, fields)  // So the link and the route's fields are the loop.
  }
}
