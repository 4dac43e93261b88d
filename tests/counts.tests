import big
import inhabit { Case, Count, Definition, Field, Schema, Type }
import inhabit { bits, case, field, primitive, record, values, variant }
import random

import ./schemas { boolean, doubling, holder_of_nothing, holding, random_definitions }

fn finite(number: u64) -> Count { :finite(big.Nat.from_u64(number)) }

// The count of the first definition, which may use a few others.
fn count(take definition: Definition) -> Count {
  others: List<Definition> = [
    boolean(),
    variant("Never", []),
    primitive("Text", :unbounded, `""`),
    primitive("U64", bits(64), "0"),
  ]

  Schema.new([definition] + others).counts().value_at(0)
}

fn count_of(take type: Type) -> Count { count(record("A", [field("only", type)])) }

test "a count prints" {
  counts: List<Count> = [:empty, finite(6), :finite_but_huge, :unbounded]
  expect counts.map(each => "{each}") == ["empty", "6", "finite but huge", "unbounded"]
}

test "fields multiply, and cases add" {
  flag = field("flag", :named("Bool"))
  expect count(record("A", [])) == finite(1)
  expect count(variant("A", [])) == :empty
  expect count(holding("A", ["Bool", "Bool", "Bool"])) == finite(8)
  expect count(variant("A", [case("x"), case("y", [flag]), case("z", [flag])])) == finite(5)
  expect count(holding("A", ["U64", "U64"])) == :finite(big.Nat.from_u64(2).pow(128))
}

test "every field and case is counted, however many there are" {
  var fields = List<Field>(), cases = List<Case>(), primitives = List<Definition>()
  var product = big.Nat.from_u64(1), sum = u64(0)
  for size in u64(2)..=40 {
    primitives.push(primitive("P{size}", values(size), "0"))
    fields.push(field("f{size}", :named("P{size}")))
    cases.push(case("c{size}", [field("only", :named("P{size}"))]))
    product = product.mul(big.Nat.from_u64(size))
    sum += size

    mixed = variant("Mixed", cases + [case("all", fields)])
    counts = Schema.new(primitives + [record("All", fields), variant("Any", cases), mixed]).counts()
    expect counts["All"] == :finite(product)
    expect counts["Any"] == finite(sum)
    expect counts["Mixed"] == :finite(product.add(big.Nat.from_u64(sum)))
  }
}

test "an empty, unbounded or recursive part counts wherever it stands" {
  at = each(0..8)
  (odd, as_field, as_case) = each(
    (Type.named("Never"), Count.empty, finite(14)),
    (Type.named("Text"), Count.unbounded, Count.unbounded),
    (Type.named("A"), Count.empty, Count.unbounded),
    (Type.option(:named("A")), Count.unbounded, Count.unbounded),
  )

  fields = List.filled_by(8, i => field("f{i}", if i == at { odd } else { :named("Bool") }))
  expect count(record("A", fields)) == as_field
  expect count(variant("A", fields.map(only => case(only.name, [only])))) == as_case
}

test "an option adds one value" {
  expect count_of(:option(:option(:named("Bool")))) == finite(4)
  expect count_of(:option(:named("Never"))) == finite(1)
  expect count_of(:option(:named("Text"))) == :unbounded
}

test "a list is unbounded unless its items' type is empty" {
  expect count_of(:list(:named("Bool"))) == :unbounded
  expect count_of(:list(:named("Never"))) == finite(1)
  expect count_of(:list(:list(:named("Never")))) == :unbounded
}

test "an empty field outweighs an unbounded one" {
  expect count(holding("A", ["Text", "Never"])) == :empty
}

test "recursion is empty with no way out, and unbounded with one" {
  expect count_of(:named("A")) == :empty
  expect count_of(:option(:named("A"))) == :unbounded
  expect count_of(:list(:named("A"))) == :unbounded
}

test "recursion through a case that can't be written leaves a type finite" {
  impossible = case("more", [field("next", :named("B")), field("proof", :named("Never"))])
  definitions = [variant("A", [impossible, case("end")]), holding("B", ["A", "Bool"])]
  others = [boolean(), variant("Never", [])]
  for each in [definitions, [definitions[1], definitions[0]]] {
    counts = Schema.new(each[..] + others).counts()
    expect counts["A"] == finite(1) and counts["B"] == finite(2)
  }
}

test "a count is huge only if it takes more than max_bits" {
  schema = Schema.new(doubling(3))
  expect schema.counts(max_bits: 9)["T3"] == finite(256)
  expect schema.counts(max_bits: 8)["T3"] == :finite_but_huge
}

test "a count of 1 takes one bit, and an empty type's takes none" {
  schema = Schema.new(holder_of_nothing())
  expect schema.counts().values() == [finite(1), finite(1), :empty]
  expect schema.counts(max_bits: 1).values() == [finite(1), finite(1), :empty]
  expect schema.counts(max_bits: 0).values() == [:finite_but_huge, :finite_but_huge, :empty]
}

test "the default limit is 100,000 bits" {
  too_many = big.Nat.from_u64(1).shl(100_000)
  most = too_many.checked_sub(big.Nat.from_u64(1)) else panic("it's positive")
  schema = Schema.new([
    primitive("Most", :exactly(most), "0"),
    record("OneMore", [field("only", :option(:named("Most")))]),
  ])

  expect schema.counts().values() == [:finite(most), :finite_but_huge]
  expect schema.counts(max_bits: 100_001)["OneMore"] == :finite(too_many)
}

test "a huge count changes nothing else" {
  dead = case("dead", [field("a", :named("T99")), field("b", :named("Never"))])
  others = [variant("Never", []), variant("Small", [dead, case("alive")])]
  open = record("Open", [field("a", :named("T99")), field("b", :list(:named("T0")))])
  counts = Schema.new(doubling(99) + others + [open]).counts()
  expect counts["T16"] == :finite(big.Nat.from_u64(1).shl(65_536))
  expect counts["T17"] == :finite_but_huge and counts["T99"] == :finite_but_huge
  expect counts["Small"] == finite(1) and counts["Open"] == :unbounded
}

test "counts agree with counting values up to a depth" (seed: u64) {
  var rng = random.new(seed)
  for _ in 0..100 {
    // With no more types or fields than this, every finite count fits in an Int.
    definitions = random_definitions(edit rng, 1 + rng.below(4), max_fields: 2)
    counts = Schema.new(definitions).counts()
    expect counts.keys() == definitions.map(each => each.name)

    // A finite type has no value that's deeper than the number of types, and an unbounded one keeps
    // gaining values.
    shallow = counts_to_depth(definitions, definitions.size)
    deep = counts_to_depth(definitions, 3 * definitions.size)
    for name, found in counts {
      expect found
        == if deep[name] == 0 {
          :empty
        } else if deep[name] == shallow[name] and deep[name] < Int.max_value() {
          finite(u64(deep[name]))
        } else {
          :unbounded
        }
    }
  }
}

test "max_bits hides just the counts that take more bits" (seed: u64) {
  var rng = random.new(seed)
  schema = Schema.new(random_definitions(edit rng, 8, max_fields: 2))
  for max_bits in 0..6 {
    limited = schema.counts(max_bits)
    for name, found in schema.counts() {
      is_over = found is :finite(number) and number.bit_length() > max_bits
      expect limited[name] == if is_over { :finite_but_huge } else { found }
    }
  }
}

// The model. It counts the values that nest at most `depth` named types, with lists and unbounded
// primitives allowed to grow along with the depth. A count sticks at the largest Int.
fn counts_to_depth(definitions: [Definition], depth: Size) -> Map<Text, Int> {
  if depth == 0 { return Map.of(definitions, each => (each.name, 0)) }
  below = counts_to_depth(definitions, depth - 1)
  Map.of(definitions, definition => {
    var total = 0
    match definition.shape {
      :primitive(:exactly(number), _) => total = Int(number.to_u64() else panic("it's small"))
      :primitive(:unbounded, _) => total = depth
      :record(fields) => total = combinations(fields, below, depth)
      :variant(cases) => {
        for each in cases {
          total = total.saturating_add(combinations(each.fields, below, depth))
        }
      }
    }

    (definition.name, total)
  })
}

fn combinations(fields: [Field], below: Map<Text, Int>, max_length: Size) -> Int {
  var total = 1
  for each in fields {
    total = total.saturating_mul(choices(each.type, below, max_length))
  }

  total
}

fn choices(type: Type, below: Map<Text, Int>, max_length: Size) -> Int {
  match type {
    :named(name) => below[name]
    :option(inner) => choices(inner, below, max_length).saturating_add(1)
    :list(inner) => {
      items = choices(inner, below, max_length)
      var lists = 1
      for _ in 0..max_length { lists = lists.saturating_mul(items).saturating_add(1) }
      lists
    }
  }
}
