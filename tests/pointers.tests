import inhabit { Definition, Place, Schema, Type, case, field, record, variant }
import random

import ./containment { can_lay_out, fields_of, held_directly, places_of }
import ./schemas { boolean, doubling, holding, random_definitions }

fn pointers(definitions: [Definition]) -> Text {
  Schema.new(definitions).pointers().map(place => "{place}").join(" ")
}

fn node(take type: Type) -> Definition { record("Node", [field("next", type)]) }

test "types with no loop need no pointers, however much they share" {
  expect pointers(doubling(100)) == ""
}

test "an option holds its value directly, and a list doesn't" {
  expect pointers([node(:option(:option(:named("Node"))))]) == "Node.next"
  expect pointers([node(:list(:named("Node")))]) == ""
  expect pointers([node(:option(:list(:named("Node"))))]) == ""
  expect pointers([node(:list(:option(:named("Node"))))]) == ""
}

test "an empty type still gets a fixed size" {
  expect pointers([node(:named("Node"))]) == "Node.next"
}

test "each field that closes a loop gets its own pointer" {
  both = [
    field("left", :named("Tree")),
    field("flag", :named("Bool")),
    field("right", :named("Tree")),
  ]
  expect pointers([variant("Tree", [case("leaf"), case("node", both)]), boolean()])
    == "Tree.node.left Tree.node.right"
}

test "a loop is broken where it returns to the type that was reached first" {
  a = holding("A", ["B"])
  b = holding("B", ["C"])
  c = holding("C", ["A"])
  expect pointers([a, b, c]) == "C.f0"
  expect pointers([b, c, a]) == "A.f0"
}

test "pointers are listed in the order of the definitions, and not of the walk" {
  // The walk enters A, C and B, and leaves them in the opposite order.
  definitions = [holding("A", ["C", "A"]), holding("B", ["B", "A"]), holding("C", ["B", "C"])]
  expect pointers(definitions) == "A.f1 B.f0 B.f1 C.f1"
}

test "the pointers and their order are those of a plain recursive walk" (seed: u64) {
  var rng = random.new(seed)
  for size in 0..12 {
    definitions = random_definitions(edit rng, size, max_fields: 5)
    var seen = Set<Text>(), going_back = Set<Place>()
    for root in definitions { visit(definitions, [root.name], edit seen, edit going_back) }

    expected = places_of(definitions).filter(place => going_back.has(place))
    expect Schema.new(definitions).pointers().keys() == expected
  }
}

test "every type has a size with the pointers, and some type has none without any one" (seed: u64) {
  var rng = random.new(seed)
  for size in 0..12 {
    definitions = random_definitions(edit rng, size, max_fields: 3)
    chosen = Schema.new(definitions).pointers()
    expect can_lay_out(definitions, chosen)
    for removed in chosen {
      expect not can_lay_out(definitions, chosen.filter(place => place != removed))
    }
  }
}

// The model of the choice. It visits the last type on the path, and collects the fields that lead
// back to the path.
fn visit(
  definitions: [Definition],
  path: List<Text>,
  edit seen: Set<Text>,
  edit going_back: Set<Place>,
) {
  name = path[path.size - 1]
  if not seen.add(name) { return }
  definition = definitions.first_where(each => each.name == name) else panic("it's defined")
  for (place, type) in fields_of(definition) {
    target = held_directly(type) else continue
    if path.has(target) { going_back.add(place) }
    visit(definitions, path + [target], edit seen, edit going_back)
  }
}
