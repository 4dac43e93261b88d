// Chooses the fields to store behind a pointer, so that every type has a fixed size.

part of inhabit

// A field that stores a value of the type `target` inline.
type Link { place: Place, target: Text }

// Returns fields whose pointers break every loop of direct containment, in the order that they were
// defined. None of them can be left out, though another choice may have fewer.
//
// The types are walked depth first, in the order that they were defined, and a field is chosen if
// it leads back to a type that the walk is still inside. The fields that the walk came by are never
// chosen, so with them, each chosen field makes a loop that no other pointer breaks.
pub fn Schema.pointers(self) -> Set<Place> {
  claim not has_loop(@shapes, SpecSet.of(result.keys()))
  claim every place in result { has_loop(@shapes, SpecSet.of(result.keys()).without(place)) }
  claim every place in result {
    closes_inline_loop(@shapes, SpecSet.of(result.keys()), place)
  }

  links = all_links(@shapes)
  proof links_are_defined(@shapes)
  graph = containment_graph(@shapes, links)
  prove edges_are_fields(@shapes, graph)  // An importer's search for the proof is surer with this.
  order = walk.finishing_order(graph)
  pointers = links_going_back(links, order)
  spec chosen = SpecSet.of(pointers.keys())
  prove are_chosen_by(@shapes, order, chosen) by { targets_are_unique(@shapes) }
  proof no_loop_is_left(@shapes, order, chosen)
  prove every place in pointers { closes_inline_loop(@shapes, chosen, place) } by {
    if links.first_where(link => link.place == place) is some(link) {
      pointer_closes_loop(@shapes, graph, order, chosen, links, link)
    }
  }

  prove every place in pointers { has_loop(@shapes, chosen.without(place)) } by {
    loop_needs_pointer(@shapes, chosen, place)
  }

  pointers
}

fn all_links(shapes: Map<Text, Shape>) -> List<Link> {
  proved require every _, shape in shapes { has_distinct_names(shape) }
  claim are_all_links(shapes, result)
  claim are_in_order(shapes, result)

  var links = List<Link>()
  for owner, shape in shapes {
    invariant every link in links { stores_inline(shapes, link.place, link.target) }
    invariant are_in_order(shapes, links)
      and every link in links { not _rest.has(link.place.owner) }
    invariant every link: Link {
      if stores_inline(shapes, link.place, link.target) and not _rest.has(link.place.owner) {
        links.has(link)
      }
    }

    links.append(shape_links(owner, shape))
  }

  links
}

fn shape_links(owner: Text, shape: Shape) -> List<Link> {
  proved require has_distinct_names(shape)
  claim are_in_order_within(shape, result)
  claim every link: Link {
    result.has(link)
      == (link.place.owner == owner and has_inline_field(shape, link.place, link.target))
  }

  match shape {
    :primitive(_, _) => []
    :record(fields) => field_links(owner, none, fields)
    :variant(cases) => {
      var links = List<Link>()
      for at, case in cases {
        invariant are_in_order_within(shape, links)
        invariant every link in links { case_position(shape, link.place) < at }
        invariant every link: Link {
          links.has(link)
            == (link.place.owner == owner
              and has_inline_field(shape, link.place, link.target)
              and case_position(shape, link.place) < at)
        }

        links.append(field_links(owner, case.name, case.fields))
      }

      links
    }
  }
}

fn field_links(owner: Text, case: Text?, fields: [Field]) -> List<Link> {
  proved require are_distinct(fields.map(field => field.name))
  claim every j in 0..result.size {
    every i in 0..j {
      field_position(fields, result[i].place) < field_position(fields, result[j].place)
    }
  }

  claim every link: Link {
    result.has(link)
      == (link.place.owner == owner and link.place.case == case and any field in fields {
        field.name == link.place.field and is_inline(field.type, link.target)
      })
  }

  fields.filter_map(field => {
    Link { target: try field.type.inline_name(), place: Place { owner, case, field: field.name } }
  })
}

fn containment_graph(shapes: Map<Text, Shape>, links: [Link]) -> walk.Graph {
  proved require every link in links { shapes.has(link.place.owner) }
  claim every name, _ in shapes { result.has(name) }
  claim every link in links { walk.targets_of(result, link.place.owner).has(link.target) }
  claim every owner, targets in result {
    every target in targets {
      any link in links { link.place.owner == owner and link.target == target }
    }
  }

  var graph = walk.Graph()
  for name, _ in shapes {
    invariant every _, targets in graph { targets.is_empty() }
    invariant every done, _ in shapes { _rest.has(done) or graph.has(done) }

    graph[name] = []
  }

  for at, next in links {
    invariant every name, _ in shapes { graph.has(name) }
    invariant every link in links[..at] {
      walk.targets_of(graph, link.place.owner).has(link.target)
    }

    invariant every owner, targets in graph {
      every target in targets {
        any link in links { link.place.owner == owner and link.target == target }
      }
    }

    graph[next.place.owner].push(next.target)
  }

  graph
}

fn links_going_back(links: [Link], order: Map<Text, Size>) -> Set<Place> {
  proved require every link in links { order.has(link.target) and order.has(link.place.owner) }
  claim every place: Place {
    result.has(place) == any link in links {
      link.place == place and not walk.is_lower(order, link.target, place.owner)
    }
  }

  var places = Set<Place>()
  for link in links {
    if order[link.target] >= order[link.place.owner] { places.add(link.place) }
  }

  places
}

// An option stores its value inline, while a list already keeps its items behind a pointer.
fn Type.inline_name(self) -> Str? {
  claim every name: Text {
    is_inline(self, name) == (result is some(found) and found == name)
  }

  match self {
    :named(name) => name
    :option(inner) => inner.inline_name()
    :list(_) => none
  }
}
