// NOTES.md promises five seconds with any lists, for 200,000 types in a chain of small loops. In
// these chains, no type is on two loops.

import inhabit { Schema, record }
import random

import ./support/any_lists { try_lists }
import ./support/checks { check, most_types }
import ./support/graphs { Order, graph_of }
import ./support/records { field_of, link, option }
import ./support/timing { Lists, timed_layout }

fn loops_of_four() {
  size = 50_000
  schema = Schema.new(
    List.filled_by(size, at => link("A", at, size, [option("b", "B{at}")]))
      + List.filled_by(size, at => record("B{at}", [option("c", "C{at}")]))
      + List.filled_by(size, at => record("C{at}", [option("d", "D{at}")]))
      + List.filled_by(size, at => link("D", at, size, [option("a", "A{at}")]))
  )

  layout = timed_layout("loops of four", schema)
  check(layout.pointers == List.filled_by(size, at => field_of("D{at}", "a")), "pointers of fours")
  check(layout.spare.is_empty() and layout.changed.is_empty(), "spare or changed fields of fours")

  var order = List<Text>()
  for at in reverse 0..size { order.append(["D{at}", "C{at}", "B{at}", "A{at}"]) }
  check(layout.order == order, "order of fours")

  published = Lists { published_pointers: layout.pointers, published_inline: layout.inline }
  for drop_spare in [false, true] {
    next = timed_layout("published loops of four", schema, published, drop_spare)
    check(next == layout, "next layout of fours")
  }
}

fn main() {
  var rng = random.new(1)
  pairs = graph_of(most_types, at => if at % 2 == 0 { [at + 1] } else { [at + 1, at - 1] })
  for order in Order.all {
    try_lists("a chain of separate loops", pairs, order, edit rng)
  }

  loops_of_four()
}
