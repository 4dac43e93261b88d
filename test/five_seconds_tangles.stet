// NOTES.md promises five seconds with any lists, for 2,000 types with 10,000 fields that all refer
// to each other.

import random

import ./support/any_lists { try_lists }
import ./support/graphs { Order, graph_of }

fn main() {
  var rng = random.new(1)
  size = 2_000
  any_way = graph_of(size, at => [(at + 1) % size] + List.filled_by(4, _ => rng.below(size)))

  // The worst that's known, where most fields close a loop through every type.
  long_loops = graph_of(size, at => if at < size - 1 { [at + 1] } else { List.filled(8_001, 0) })
  for order in Order.all {
    try_lists("a random tangle", any_way, order, edit rng)
    try_lists("a tangle of long loops", long_loops, order, edit rng)
  }
}
