// NOTES.md promises five seconds with any lists, for 200,000 types in a chain of small loops. In
// these chains, each loop overlaps the next, so every type can reach every other.

import random

import ./support/any_lists { try_lists }
import ./support/checks { most_types }
import ./support/graphs { Order, graph_of }

fn main() {
  var rng = random.new(1)
  two_way = graph_of(most_types, at => [at + 1, at - 1])
  for order in Order.all {
    try_lists("a chain of loops that share types", two_way, order, edit rng)
  }

  overlapping = graph_of(most_types, at => [at + 1, at - 2])
  try_lists("a chain of loops that share fields", overlapping, :shuffled, edit rng)
}
