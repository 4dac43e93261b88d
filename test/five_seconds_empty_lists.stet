// NOTES.md promises five seconds with four empty lists, for any schema of the largest size. This
// tries drawn schemas with any loops at all, and three particular ones that are hard to do quickly.

import inhabit { Definition, Schema, record }
import random

import ./support/checks { check, most_types }
import ./support/graphs { Order, check_order, graph_of, schema_of }
import ./support/records { field_of, link, option }
import ./support/timing { timed_layout }

// Where one of each type's two fields leads.
type Reach = step(Int) | within(Size) | mirrored(Int) | one_type(Int)

fn random_reach(edit rng: random.Rng) -> Reach {
  // Short distances are as likely as long ones.
  distance = 1 + rng.below(1 << rng.below(18))
  match rng.below(4) {
    0 => :step(if rng.below(2) == 0 { distance } else { -distance })
    1 => :within(distance)
    2 => :mirrored(distance)
    else => :one_type(rng.below(most_types))
  }
}

fn target(reach: Reach, owner: Int, edit rng: random.Rng) -> Int {
  match reach {
    :step(distance) => owner + distance
    :within(distance) => owner - distance + rng.below(2 * distance + 1)
    :mirrored(distance) => most_types - distance - owner
    :one_type(type) => type
  }
}

fn drawn_schema(seed: u64) {
  var rng = random.new(seed)
  first = if rng.below(2) == 0 { Reach.step(1) } else { random_reach(edit rng) }
  var reaches = [first, random_reach(edit rng)]
  rng.shuffle(edit reaches)
  graph = graph_of(most_types, at => reaches.map(reach => target(reach, at, edit rng)))
  schema = schema_of(graph, Order.all[rng.below(Order.all.size)], edit rng)
  drop_spare = rng.below(2) == 0

  what = "the schema from seed {seed}"
  layout = timed_layout(what, schema, drop_spare: drop_spare)
  check(layout.pointers == schema.pointers().keys(), "pointers of {what}")
  check(layout.spare.is_empty() and layout.changed.is_empty(), "spare or changed fields of {what}")
  check_order(graph, layout, what)
}

fn loops_of_five() {
  size = 40_000
  var definitions = List<Definition>()
  for at in 0..size {
    back = size - 1 - at
    definitions.append([
      record("A{at}", [option("b", "B{at}")]),
      link("B", back, size, [option("c", "C{back}")]),
      record("D{at}", [option("e", "E{at}")]),
      record("C{at}", [option("d", "D{at}")]),
      link("E", at, size, [option("a", "A{at}")]),
    ])
  }

  schema = Schema.new(definitions)
  layout = timed_layout("loops of five", schema)
  pointers =
    List.filled_by(size, at => if at == 0 { field_of("E0", "a") } else { field_of("A{at}", "b") })
  check(layout.pointers == pointers, "pointers of fives")
  check(layout.spare.is_empty() and layout.changed.is_empty(), "spare or changed fields of fives")
}

fn long_loops() {
  schema =
    Schema.new(List.filled_by(most_types, at => link("T", at, most_types, [option("first", "T0")])))
  layout = timed_layout("long loops", schema)
  check(
    layout.pointers == List.filled_by(most_types, at => field_of("T{at}", "first")),
    "pointers of loops",
  )
  check(layout.spare.is_empty() and layout.changed.is_empty(), "spare or changed fields of loops")
  check(
    layout.order == List.filled_by(most_types, at => "T{most_types - 1 - at}"),
    "order of loops",
  )
}

fn random_pairs() {
  var rng = random.new(1)
  schema = Schema.new(List.filled_by(most_types, at => {
    record("T{at}", [
      option("a", "T{rng.below(most_types)}"),
      option("b", "T{rng.below(most_types)}"),
    ])
  }))

  layout = timed_layout("random pairs", schema)
  check(layout.pointers == schema.pointers().keys(), "pointers of random pairs")
  check(layout.spare.is_empty() and layout.changed.is_empty(), "spare or changed fields of pairs")
}

fn main() {
  for seed in u64(0)..12 { drawn_schema(seed) }
  loops_of_five()
  long_loops()
  random_pairs()
}
