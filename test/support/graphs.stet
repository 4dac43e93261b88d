// Builds schemas from graphs of numbered types, for the scripts that time layouts.

import inhabit { Layout, Place, Schema, field, record }
import random

import ./checks { check }

// Each type's fields, as the numbers of the types that they hold.
pub type Graph = List<List<Int>>
pub type Order = forward | backward | shuffled

// Leaves out the fields that would lead past either end.
pub fn graph_of(size: Size, targets: fn(Int) -> List<Int>) -> Graph {
  List.filled_by(size, at => targets(at).filter(target => 0 <= target < size))
}

pub fn schema_of(graph: Graph, order: Order, edit rng: random.Rng) -> Schema {
  var definitions = List.filled_by(graph.size, at => {
    record("T{at}", List.filled_by(graph[at].size, n => field("f{n}", :named("T{graph[at][n]}"))))
  })

  match order {
    :forward => {}
    :backward => definitions.reverse()
    :shuffled => rng.shuffle(edit definitions)
  }

  Schema.new(definitions)
}

pub fn place(owner: Int, number: Int) -> Place {
  Place { owner: "T{owner}", case: none, field: "f{number}" }
}

pub fn check_order(graph: Graph, layout: Layout, what: Str) {
  order = Set.of(layout.order)
  pointers = Set.of(layout.pointers)
  check(order.size == graph.size, "number of types in {what}")
  for owner, targets in graph {
    for number, target in targets {
      is_earlier = order.position("T{target}") is some(inner)
        and order.position("T{owner}") is some(outer)
        and inner < outer
      check(is_earlier or pointers.has(place(owner, number)), "order of {what}")
    }
  }
}
