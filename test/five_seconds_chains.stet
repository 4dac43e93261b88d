// NOTES.md promises five seconds with any lists, to give or refuse a layout of 200,000 types in a
// chain.

import random

import ./support/any_lists { try_lists }
import ./support/checks { check, most_types }
import ./support/graphs { Order, graph_of, place, schema_of }
import ./support/timing { Lists, timed_layout }

fn closed_chain(edit rng: random.Rng) {
  schema = schema_of(graph_of(most_types, at => [(at + 1) % most_types]), :backward, edit rng)
  fields = List.filled_by(most_types, at => place((at + most_types - 1) % most_types, 0))
  _ = timed_layout("a closed chain", schema, Lists { demanded_inline: fields }) catch problem {
    check(problem == :inline_loop(fields), "refusal of a closed chain")
    return
  }

  panic("a closed chain wasn't refused")
}

fn main() {
  var rng = random.new(1)
  chain = graph_of(most_types, at => [at + 1])
  for order in Order.all { try_lists("a chain", chain, order, edit rng) }
  closed_chain(edit rng)
}
