// Lays out the largest schemas that NOTES.md promises, each within its five seconds.

import inhabit { Place }
import random
import tasks

import ./support/graphs {
  Graph, Order, check, check_order, five_seconds, graph_of, long, place, schema_of,
}

// Tries empty lists, and then lists that have nothing to do with the order of the definitions.
fn try_lists(name: Str, graph: Graph, order: Order, edit rng: random.Rng) {
  what = "{name}, defined {order.name}"
  schema = schema_of(graph, order, edit rng)
  plain = tasks.isolated(limits: five_seconds, () => schema.layout())
  check(plain.pointers == schema.pointers().keys() and plain.spare.is_empty(), "pointers of {what}")

  // Every type's first field is left as it is, so that the chain stays long.
  var pointers = List<Place>(), inline = List<Place>()
  for owner, targets in graph {
    for number in 0..targets.size {
      if number > 0 and rng.below(3) == 0 {
        pointers.push(place(owner, number))
      } else if rng.below(2) == 0 {
        inline.push(place(owner, number))
      }
    }
  }

  steered = tasks.isolated(limits: five_seconds, () => schema.layout(pointers, [], [], inline))
  check_order(graph, steered, what)

  // All but those inline fields were published as pointers, so many loops have several that are
  // spare.
  rest = Set.of(plain.pointers + plain.inline).difference(Set.of(inline)).keys()
  dropped = tasks.isolated(limits: five_seconds, () => {
    schema.layout([], [], rest, inline, drop_spare: true)
  })

  check(dropped.spare.is_empty(), "spare pointers of {what}")
  check_order(graph, dropped, what)
}

fn chains(edit rng: random.Rng) {
  chain = graph_of(long, at => [at + 1])
  pairs = graph_of(long, at => if at % 2 == 0 { [at + 1] } else { [at + 1, at - 1] })
  two_way = graph_of(long, at => [at + 1, at - 1])
  for order in Order.all {
    try_lists("a chain", chain, order, edit rng)
    try_lists("a chain of separate loops", pairs, order, edit rng)
    try_lists("a chain of loops that share types", two_way, order, edit rng)
  }

  overlapping = graph_of(long, at => [at + 1, at - 2])
  try_lists("a chain of loops that share fields", overlapping, :shuffled, edit rng)
}

// Each pointer runs beside an inline field, with a long way to search both before and after it.
fn spare_pointers(edit rng: random.Rng) {
  schema = schema_of(graph_of(long, at => [at + 1, at + 1]), :shuffled, edit rng)
  pointers = List.filled_by(long - 1, at => place(at, 1))
  layout = tasks.isolated(limits: five_seconds, () => schema.layout(published_pointers: pointers))
  check(layout.spare.size == long - 1, "spare pointers of a chain")

  dropped = tasks.isolated(limits: five_seconds, () => {
    schema.layout(published_pointers: pointers, drop_spare: true)
  })

  check(dropped.pointers.is_empty() and dropped.changed == layout.spare, "dropped pointers")
}

fn long_refusal(edit rng: random.Rng) {
  schema = schema_of(graph_of(long, at => [(at + 1) % long]), :backward, edit rng)
  fields = List.filled_by(long, at => place((at + long - 1) % long, 0))
  is_refused = tasks.isolated(limits: five_seconds, () => {
    _ = schema.layout(demanded_inline: fields) catch problem {
      return problem == :inline_loop(fields)
    }

    false
  })

  check(is_refused, "refusal of a long loop")
}

fn tangles(edit rng: random.Rng) {
  size = 2_000
  any_way = graph_of(size, at => [(at + 1) % size] + List.filled_by(4, _ => rng.below(size)))

  // The worst that's known, where most fields close a loop through every type.
  long_loops = graph_of(size, at => if at < size - 1 { [at + 1] } else { List.filled(8_001, 0) })
  for order in Order.all {
    try_lists("a random tangle", any_way, order, edit rng)
    try_lists("a tangle of long loops", long_loops, order, edit rng)
  }
}

fn main() {
  var rng = random.new(1)
  chains(edit rng)
  spare_pointers(edit rng)
  long_refusal(edit rng)
  tangles(edit rng)
}
