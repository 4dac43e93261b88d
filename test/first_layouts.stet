// Draws schemas of the largest size, with any loops at all, and lays each out with four empty
// lists. NOTES.md promises five seconds for all such schemas.

import random

import ./support/checks { check, most_types }
import ./support/graphs { Order, check_order, graph_of, schema_of }
import ./support/timing { timed_layout }

// Where one of each type's two fields leads.
type Reach = step(Int) | within(Size) | mirrored(Int) | one_type(Int)

fn random_reach(edit rng: random.Rng) -> Reach {
  // Short distances are as likely as long ones.
  distance = 1 + rng.below(1 << rng.below(18))
  match rng.below(4) {
    0 => :step(if rng.below(2) == 0 { distance } else { -distance })
    1 => :within(distance)
    2 => :mirrored(distance)
    else => :one_type(rng.below(most_types))
  }
}

fn target(reach: Reach, owner: Int, edit rng: random.Rng) -> Int {
  match reach {
    :step(distance) => owner + distance
    :within(distance) => owner - distance + rng.below(2 * distance + 1)
    :mirrored(distance) => most_types - distance - owner
    :one_type(type) => type
  }
}

fn first_layout(seed: u64) {
  var rng = random.new(seed)
  first = if rng.below(2) == 0 { Reach.step(1) } else { random_reach(edit rng) }
  var reaches = [first, random_reach(edit rng)]
  rng.shuffle(edit reaches)
  graph = graph_of(most_types, at => reaches.map(reach => target(reach, at, edit rng)))
  schema = schema_of(graph, Order.all[rng.below(Order.all.size)], edit rng)
  drop_spare = rng.below(2) == 0

  what = "the first layout from seed {seed}"
  layout = timed_layout(what, schema, drop_spare: drop_spare)
  check(layout.pointers == schema.pointers().keys(), "pointers of {what}")
  check(layout.spare.is_empty() and layout.changed.is_empty(), "spare or changed fields of {what}")
  check_order(graph, layout, what)
}

fn main() {
  for seed in u64(0)..12 { first_layout(seed) }
}
