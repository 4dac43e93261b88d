// Lays out particular schemas that are hard to do quickly, and checks the whole answer.

import inhabit { Definition, Field, Place, Schema, field, record }
import random

import ./support/checks { check, most_types }
import ./support/timing { Lists, timed_layout }

fn option(name: Str, type: Str) -> Field { field(name, :option(:named(type))) }
fn place(owner: Str, name: Str) -> Place { Place { owner, case: none, field: name } }

// One record of a chain of `size`. All but the last have a `next` before their other fields.
fn link(letter: Str, at: Int, size: Size, fields: [Field]) -> Definition {
  next: List<Field> = if at + 1 < size { [option("next", "{letter}{at + 1}")] } else { [] }
  record("{letter}{at}", next + fields)
}

fn loops_of_four() {
  size = 50_000
  schema = Schema.new(
    List.filled_by(size, at => link("A", at, size, [option("b", "B{at}")]))
      + List.filled_by(size, at => record("B{at}", [option("c", "C{at}")]))
      + List.filled_by(size, at => record("C{at}", [option("d", "D{at}")]))
      + List.filled_by(size, at => link("D", at, size, [option("a", "A{at}")]))
  )

  layout = timed_layout("loops of four", schema)
  check(layout.pointers == List.filled_by(size, at => place("D{at}", "a")), "pointers of fours")
  check(layout.spare.is_empty() and layout.changed.is_empty(), "spare or changed fields of fours")

  var order = List<Text>()
  for at in reverse 0..size { order.append(["D{at}", "C{at}", "B{at}", "A{at}"]) }
  check(layout.order == order, "order of fours")

  published = Lists { published_pointers: layout.pointers, published_inline: layout.inline }
  for drop_spare in [false, true] {
    next = timed_layout("published loops of four", schema, published, drop_spare)
    check(next == layout, "next layout of fours")
  }
}

fn loops_of_five() {
  size = 40_000
  var definitions = List<Definition>()
  for at in 0..size {
    back = size - 1 - at
    definitions.append([
      record("A{at}", [option("b", "B{at}")]),
      link("B", back, size, [option("c", "C{back}")]),
      record("D{at}", [option("e", "E{at}")]),
      record("C{at}", [option("d", "D{at}")]),
      link("E", at, size, [option("a", "A{at}")]),
    ])
  }

  schema = Schema.new(definitions)
  layout = timed_layout("loops of five", schema)
  pointers =
    List.filled_by(size, at => if at == 0 { place("E0", "a") } else { place("A{at}", "b") })
  check(layout.pointers == pointers, "pointers of fives")
  check(layout.spare.is_empty() and layout.changed.is_empty(), "spare or changed fields of fives")
}

fn crossed_chains() {
  size = 50_000
  var definitions = List<Definition>(), across = List<Place>()
  for at in 0..size {
    for (letter, next) in [("A", "B"), ("B", "C"), ("C", "D")] {
      definitions.push(link(letter, at, size, [option("across", "{next}{size - 1 - at}")]))
      across.push(place("{letter}{at}", "across"))
    }

    definitions.push(link("D", at, size, []))
  }

  schema = Schema.new(definitions)
  lists = Lists { published_pointers: across }
  kept = timed_layout("crossed chains", schema, lists)
  check(kept.pointers == across and kept.spare == across, "pointers of crossed chains")
  check(kept.changed.is_empty(), "changed fields of crossed chains")

  dropped = timed_layout("crossed chains with drop_spare", schema, lists, drop_spare: true)
  check(dropped.pointers.is_empty() and dropped.spare.is_empty(), "pointers left on crossed chains")
  check(dropped.changed == across, "dropped pointers of crossed chains")
}

fn long_loops() {
  schema =
    Schema.new(List.filled_by(most_types, at => link("T", at, most_types, [option("first", "T0")])))
  layout = timed_layout("long loops", schema)
  check(
    layout.pointers == List.filled_by(most_types, at => place("T{at}", "first")),
    "pointers of loops",
  )
  check(layout.spare.is_empty() and layout.changed.is_empty(), "spare or changed fields of loops")
  check(
    layout.order == List.filled_by(most_types, at => "T{most_types - 1 - at}"),
    "order of loops",
  )
}

fn random_pairs() {
  var rng = random.new(1)
  schema = Schema.new(List.filled_by(most_types, at => {
    record("T{at}", [
      option("a", "T{rng.below(most_types)}"),
      option("b", "T{rng.below(most_types)}"),
    ])
  }))

  layout = timed_layout("random pairs", schema)
  check(layout.pointers == schema.pointers().keys(), "pointers of random pairs")
  check(layout.spare.is_empty() and layout.changed.is_empty(), "spare or changed fields of pairs")
}

fn main() {
  loops_of_four()
  loops_of_five()
  crossed_chains()
  long_loops()
  random_pairs()
}
