// Draws schemas of the largest size, with any loops at all, and lays each out with four empty
// lists. NOTES.md promises five seconds for all such schemas.

import random
import tasks

import ./support/graphs { Order, check, check_order, five_seconds, graph_of, long, schema_of }

// Where one of each type's two fields leads.
type Reach = step(Int) | within(Size) | mirrored(Int) | one_type(Int)

fn random_reach(edit rng: random.Rng) -> Reach {
  // Short distances are as likely as long ones.
  distance = 1 + rng.below(1 << rng.below(18))
  match rng.below(4) {
    0 => :step(if rng.below(2) == 0 { distance } else { -distance })
    1 => :within(distance)
    2 => :mirrored(distance)
    else => :one_type(rng.below(long))
  }
}

fn target(reach: Reach, owner: Int, edit rng: random.Rng) -> Int {
  match reach {
    :step(distance) => owner + distance
    :within(distance) => owner - distance + rng.below(2 * distance + 1)
    :mirrored(distance) => long - distance - owner
    :one_type(type) => type
  }
}

fn first_layout(seed: u64) {
  var rng = random.new(seed)
  first = if rng.below(2) == 0 { Reach.step(1) } else { random_reach(edit rng) }
  var reaches = [first, random_reach(edit rng)]
  rng.shuffle(edit reaches)
  graph = graph_of(long, at => reaches.map(reach => target(reach, at, edit rng)))
  schema = schema_of(graph, Order.all[rng.below(Order.all.size)], edit rng)
  drop_spare = rng.below(2) == 0

  what = "the first layout from seed {seed}"
  layout = tasks.isolated(
    limits: five_seconds,
    () => schema.layout(drop_spare: drop_spare),
  ) catch tasks.StopReport(report) {
    panic("{what}: {report}")
  }

  check(layout.pointers == schema.pointers().keys(), "pointers of {what}")
  check(layout.spare.is_empty() and layout.changed.is_empty(), "spare or changed fields of {what}")
  check_order(graph, layout, what)
}

fn main() {
  for seed in u64(0)..12 { first_layout(seed) }
}
