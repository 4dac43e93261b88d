// Chooses the fields to store behind a pointer, so that every type has a fixed size.

part of inhabit

// Returns fields whose pointers break every loop of direct containment, in the order that they were
// defined. None of them can be left out, though another choice may have fewer.
//
// The types are walked depth first, in the order that they were defined, and a field is chosen if
// it leads back to a type that the walk is still inside. The fields that the walk came by are never
// chosen, so with them, each chosen field makes a loop that no other pointer breaks.
pub fn Schema.pointers(self) -> Set<Place> {
  claim not has_loop(@shapes, SpecSet.of(result.keys()))
  claim every place in result { has_loop(@shapes, SpecSet.of(result.keys()).without(place)) }
  claim every place in result {
    closes_inline_loop(@shapes, SpecSet.of(result.keys()), place)
  }

  links = all_links(@shapes)
  proof links_are_defined(@shapes)
  graph = containment_graph(@shapes, links)
  prove edges_are_fields(@shapes, graph)  // An importer's search for the proof is surer with this.
  order = walk.finishing_order(graph)
  pointers = links_going_back(links, order)
  spec chosen = SpecSet.of(pointers.keys())
  prove are_chosen_by(@shapes, order, chosen) by { targets_are_unique(@shapes) }
  proof falling_has_no_loop(@shapes, chosen, name => order.get(name) else 0)
  prove every place in pointers { closes_inline_loop(@shapes, chosen, place) } by {
    if links.first_where(link => link.place == place) is some(link) {
      pointer_closes_loop(@shapes, graph, order, chosen, links, link)
    }
  }

  prove every place in pointers { has_loop(@shapes, chosen.without(place)) } by {
    loop_needs_pointer(@shapes, chosen, place)
  }

  pointers
}

fn containment_graph(shapes: Map<Text, Shape>, links: [Link]) -> walk.Graph {
  proved require every link in links { shapes.has(link.place.owner) }
  claim every name, _ in shapes { result.has(name) }
  claim every link in links { walk.targets_of(result, link.place.owner).has(link.target) }
  claim every owner, targets in result {
    every target in targets {
      any link in links { link.place.owner == owner and link.target == target }
    }
  }

  var graph = walk.Graph()
  for name, _ in shapes {
    invariant every _, targets in graph { targets.is_empty() }
    invariant every done, _ in shapes { _rest.has(done) or graph.has(done) }

    graph[name] = []
  }

  for at, next in links {
    invariant every name, _ in shapes { graph.has(name) }
    invariant every link in links[..at] {
      walk.targets_of(graph, link.place.owner).has(link.target)
    }

    invariant every owner, targets in graph {
      every target in targets {
        any link in links { link.place.owner == owner and link.target == target }
      }
    }

    graph[next.place.owner].push(next.target)
  }

  graph
}

fn links_going_back(links: [Link], order: Map<Text, Size>) -> Set<Place> {
  proved require every link in links { order.has(link.target) and order.has(link.place.owner) }
  claim every place: Place {
    result.has(place) == any link in links {
      link.place == place and not walk.is_lower(order, link.target, place.owner)
    }
  }

  var places = Set<Place>()
  for link in links {
    if order[link.target] >= order[link.place.owner] { places.add(link.place) }
  }

  places
}
