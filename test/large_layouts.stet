// Lays out the largest schemas that NOTES.md promises, each within its five seconds.

import inhabit { Place }
import random

import ./support/checks { check, most_types }
import ./support/graphs { Graph, Order, check_order, graph_of, place, schema_of }
import ./support/timing { Lists, timed_layout }

// Tries empty lists, and then lists that have nothing to do with the order of the definitions.
fn try_lists(name: Str, graph: Graph, order: Order, edit rng: random.Rng) {
  what = "{name}, defined {order.name}"
  schema = schema_of(graph, order, edit rng)
  plain = timed_layout(what, schema)
  check(plain.pointers == schema.pointers().keys() and plain.spare.is_empty(), "pointers of {what}")

  // Every type's first field is left as it is, so that the chain stays long.
  var pointers = List<Place>(), inline = List<Place>()
  for owner, targets in graph {
    for number in 0..targets.size {
      if number > 0 and rng.below(3) == 0 {
        pointers.push(place(owner, number))
      } else if rng.below(2) == 0 {
        inline.push(place(owner, number))
      }
    }
  }

  demands = Lists { demanded_pointers: pointers, published_inline: inline }
  steered = timed_layout("{what}, with demands", schema, demands)
  check_order(graph, steered, what)

  // All but those inline fields were published as pointers, so many loops have several that are
  // spare.
  rest = Set.of(plain.pointers + plain.inline).difference(Set.of(inline)).keys()
  published = Lists { published_pointers: rest, published_inline: inline }
  dropped = timed_layout("{what}, with drop_spare", schema, published, drop_spare: true)
  check(dropped.spare.is_empty(), "spare pointers of {what}")
  check_order(graph, dropped, what)
}

fn chains(edit rng: random.Rng) {
  chain = graph_of(most_types, at => [at + 1])
  pairs = graph_of(most_types, at => if at % 2 == 0 { [at + 1] } else { [at + 1, at - 1] })
  two_way = graph_of(most_types, at => [at + 1, at - 1])
  for order in Order.all {
    try_lists("a chain", chain, order, edit rng)
    try_lists("a chain of separate loops", pairs, order, edit rng)
    try_lists("a chain of loops that share types", two_way, order, edit rng)
  }

  overlapping = graph_of(most_types, at => [at + 1, at - 2])
  try_lists("a chain of loops that share fields", overlapping, :shuffled, edit rng)
}

// Each pointer runs beside an inline field, with a long way to search both before and after it.
fn spare_pointers(edit rng: random.Rng) {
  schema = schema_of(graph_of(most_types, at => [at + 1, at + 1]), :shuffled, edit rng)
  lists = Lists { published_pointers: List.filled_by(most_types - 1, at => place(at, 1)) }
  layout = timed_layout("a doubled chain", schema, lists)
  check(layout.spare.size == most_types - 1, "spare pointers of a chain")

  dropped = timed_layout("a doubled chain with drop_spare", schema, lists, drop_spare: true)
  check(dropped.pointers.is_empty() and dropped.changed == layout.spare, "dropped pointers")
}

fn long_refusal(edit rng: random.Rng) {
  schema = schema_of(graph_of(most_types, at => [(at + 1) % most_types]), :backward, edit rng)
  fields = List.filled_by(most_types, at => place((at + most_types - 1) % most_types, 0))
  _ = timed_layout("a closed chain", schema, Lists { demanded_inline: fields }) catch problem {
    check(problem == :inline_loop(fields), "refusal of a closed chain")
    return
  }

  panic("a closed chain wasn't refused")
}

fn tangles(edit rng: random.Rng) {
  size = 2_000
  any_way = graph_of(size, at => [(at + 1) % size] + List.filled_by(4, _ => rng.below(size)))

  // The worst that's known, where most fields close a loop through every type.
  long_loops = graph_of(size, at => if at < size - 1 { [at + 1] } else { List.filled(8_001, 0) })
  for order in Order.all {
    try_lists("a random tangle", any_way, order, edit rng)
    try_lists("a tangle of long loops", long_loops, order, edit rng)
  }
}

fn main() {
  var rng = random.new(1)
  chains(edit rng)
  spare_pointers(edit rng)
  long_refusal(edit rng)
  tangles(edit rng)
}
