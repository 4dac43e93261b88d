// NOTES.md promises five seconds with any lists, for a schema in which no type shares loops with
// more than nine others. That includes one with no loop, where every published pointer is spare.

import inhabit { Definition, Place, Schema }
import random

import ./support/checks { check, most_types }
import ./support/graphs { graph_of, place, schema_of }
import ./support/records { field_of, link, option }
import ./support/timing { Lists, timed_layout }

fn crossed_chains() {
  size = 50_000
  var definitions = List<Definition>(), across = List<Place>()
  for at in 0..size {
    for (letter, next) in [("A", "B"), ("B", "C"), ("C", "D")] {
      definitions.push(link(letter, at, size, [option("across", "{next}{size - 1 - at}")]))
      across.push(field_of("{letter}{at}", "across"))
    }

    definitions.push(link("D", at, size, []))
  }

  schema = Schema.new(definitions)
  lists = Lists { published_pointers: across }
  kept = timed_layout("crossed chains", schema, lists)
  check(kept.pointers == across and kept.spare == across, "pointers of crossed chains")
  check(kept.changed.is_empty(), "changed fields of crossed chains")

  dropped = timed_layout("crossed chains with drop_spare", schema, lists, drop_spare: true)
  check(dropped.pointers.is_empty() and dropped.spare.is_empty(), "pointers left on crossed chains")
  check(dropped.changed == across, "dropped pointers of crossed chains")
}

// Each pointer runs beside an inline field, with a long way to search both before and after it.
fn doubled_chain(edit rng: random.Rng) {
  schema = schema_of(graph_of(most_types, at => [at + 1, at + 1]), :shuffled, edit rng)
  lists = Lists { published_pointers: List.filled_by(most_types - 1, at => place(at, 1)) }
  layout = timed_layout("a doubled chain", schema, lists)
  check(layout.spare.size == most_types - 1, "spare pointers of a chain")

  dropped = timed_layout("a doubled chain with drop_spare", schema, lists, drop_spare: true)
  check(dropped.pointers.is_empty() and dropped.changed == layout.spare, "dropped pointers")
}

fn main() {
  var rng = random.new(1)
  crossed_chains()
  doubled_chain(edit rng)
}
