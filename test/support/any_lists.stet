// Times one schema with several kinds of lists, for the promises that hold with any.

import inhabit { Place }
import random

import ./checks { check }
import ./graphs { Graph, Order, check_order, place, schema_of }
import ./timing { Lists, timed_layout }

// Tries empty lists, and then lists that have nothing to do with the order of the definitions.
pub fn try_lists(name: Str, graph: Graph, order: Order, edit rng: random.Rng) {
  what = "{name}, defined {order.name}"
  schema = schema_of(graph, order, edit rng)
  plain = timed_layout(what, schema)
  check(plain.pointers == schema.pointers().keys() and plain.spare.is_empty(), "pointers of {what}")

  // Every type's first field is left as it is, so that the chain stays long.
  var pointers = List<Place>(), inline = List<Place>()
  for owner, targets in graph {
    for number in 0..targets.size {
      if number > 0 and rng.below(3) == 0 {
        pointers.push(place(owner, number))
      } else if rng.below(2) == 0 {
        inline.push(place(owner, number))
      }
    }
  }

  demands = Lists { demanded_pointers: pointers, published_inline: inline }
  steered = timed_layout("{what}, with demands", schema, demands)
  check_order(graph, steered, what)

  // All but those inline fields were published as pointers, so many loops have several that are
  // spare.
  rest = Set.of(plain.pointers + plain.inline).difference(Set.of(inline)).keys()
  published = Lists { published_pointers: rest, published_inline: inline }
  dropped = timed_layout("{what}, with drop_spare", schema, published, drop_spare: true)
  check(dropped.spare.is_empty(), "spare pointers of {what}")
  check_order(graph, dropped, what)
}
