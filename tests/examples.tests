import big
import inhabit { Definition, Field, Member, Schema, Type, Value, case, field, record, variant }
import random

import ./schemas { boolean, doubling, holder_of_nothing, holding, random_definitions }

fn example(definitions: [Definition], name: Str) -> Text? {
  examples = Schema.new(definitions).examples()
  "{(try examples.get(name)).value}"
}

test "a type that must contain itself has no example, and nor has one that needs it" {
  definitions = [
    holding("Loop", ["Loop"]),
    holding("Hen", ["Bool", "Egg"]),
    holding("Egg", ["Hen"]),
    holding("Farm", ["Hen"]),
    variant("Never", []),
    boolean(),
  ]

  expect Schema.new(definitions).examples().keys() == ["Bool"]
}

test "an option or a list ends a recursion, even of an empty type" {
  fields = [field("next", :option(:named("Node"))), field("rest", :list(:named("Never")))]
  expect example([record("Node", fields), variant("Never", [])], "Node")
    == `Node { next: none, rest: [] }`
}

test "none and an empty list are one node each, and can be abridged away" {
  holder = Schema.new(holder_of_nothing()).examples()["Holder"]
  expect "{holder.value}" == `Holder { maybe: none, many: [] }`
  expect holder.nodes == big.Nat.from_u64(3)
  expect holder.value.abridged(1) == `Holder { maybe: ...`
  expect holder.value.abridged(-1) == "..."
}

test "the case with the fewest nodes wins, and not the shallowest or the first" {
  wide = case("wide", ["a", "b", "c"].map(name => field(name, :named("Bool"))))
  deep = case("deep", [field("inner", :named("Wrapper"))])
  expect example([variant("V", [wide, deep]), holding("Wrapper", ["Bool"]), boolean()], "V")
    == `V.deep { inner: Wrapper { f0: false } }`
}

test "of equally small cases, the first wins" {
  slow = case("slow", [field("flag", :named("Bool"))])
  quick = case("quick", [field("flags", :list(:named("Bool")))])
  expect example([variant("V", [slow, quick]), boolean()], "V") == `V.slow { flag: false }`
  expect example([variant("V", [quick, slow]), boolean()], "V") == `V.quick { flags: [] }`
}

test "the first of the smallest cases wins, wherever they stand and whichever is ready first" {
  // A case is larger than the others, or waits for Bool's example, or needs no other type.
  kinds: List<List<Field>> = [
    [field("a", :list(:named("Bool"))), field("b", :list(:named("Bool")))],
    [field("a", :named("Bool"))],
    [field("a", :list(:named("Bool")))],
  ]

  chosen = List.filled_by(5, _ => each(0..3))
  cases = List.filled_by(5, at => case("c{at}", kinds[chosen[at]]))
  first = chosen.find_where(kind => kind > 0) else 0
  found = Schema.new([variant("V", cases), boolean()]).examples()["V"].value
  expect found is :variant(_, name, _) and name == "c{first}"
}

test "examples with more nodes than an Int can count are built and compared exactly" {
  larger = case("larger", [field("a", :named("T200")), field("b", :named("T0"))])
  smaller = case("smaller", [field("a", :named("T200"))])
  examples = Schema.new(doubling(200) + [variant("V", [larger, smaller])]).examples()
  expect examples["V"].nodes == big.Nat.from_u64(2).pow(201)
  expect examples["V"].value.abridged(2) == `V.smaller { a: T200 { f0: ...`
}

test "examples conform, and are as small as a plain search finds" (seed: u64) {
  var rng = random.new(seed)
  for size in 0..12 {
    definitions = random_definitions(edit rng, size, max_fields: 3)
    examples = Schema.new(definitions).examples()
    fewest = fewest_nodes(definitions)
    expect Set.of(examples.keys()) == Set.of(fewest.keys())
    for name, found in examples {
      expect checked_nodes(definitions, found.value, :named(name)) == fewest[name]
      expect "{found.nodes}" == "{fewest[name]}"
    }
  }
}

// The model. It keeps trying every case until none gives a smaller value.
fn fewest_nodes(definitions: [Definition]) -> Map<Text, Int> {
  var fewest = Map<Text, Int>()
  loop {
    before = copy fewest
    for definition in definitions {
      sizes: List<Int> = match definition.shape {
        :primitive(_, _) => [1]
        :record(fields) => [fields].filter_map(each => fewest_in_fields(before, each))
        :variant(cases) => cases.filter_map(each => fewest_in_fields(before, each.fields))
      }

      if sizes.min() is some(size) { fewest[definition.name] = size }
    }

    if fewest == before { return fewest }
  }
}

fn fewest_in_fields(fewest: Map<Text, Int>, fields: [Field]) -> Int? {
  var total = 1
  for each in fields {
    total += if each.type is :named(name) { try fewest.get(name) } else { 1 }
  }

  total
}

// Counts the nodes of an example, or returns none if it doesn't conform or holds something that a
// smallest value wouldn't.
fn checked_nodes(definitions: [Definition], value: Value, type: Type) -> Int? {
  name = match type {
    :option(_) => return if value == :absent { 1 } else { none }
    :list(_) => return if value == :list([]) { 1 } else { none }
    :named(name) => name
  }

  definition = try definitions.first_where(each => each.name == name)
  match (definition.shape, value) {
    (:primitive(_, literal), _) if value == :primitive(name, literal) => 1
    (:record(fields), :record(owner, members)) if owner == name => {
      checked_members(definitions, members, fields)
    }
    (:variant(cases), :variant(owner, chosen, members)) if owner == name => {
      checked_members(definitions, members, (try cases.first_where(it => it.name == chosen)).fields)
    }
    else => none
  }
}

fn checked_members(definitions: [Definition], members: [Member], fields: [Field]) -> Int? {
  if members.map(each => each.name) != fields.map(each => each.name) { return none }
  var total = 1
  for at, member in members {
    total += try checked_nodes(definitions, member.value, fields[at].type)
  }

  total
}
