// Runs every analysis on schemas that are very long or very wide, where recursion would overflow
// the stack and a quadratic step would take hours.

import big
import inhabit { Definition, Field, Schema, Type, case, field, primitive, record, values, variant }
import random
import tasks

import ./support/checks { check, most_types }

// This is a fixed amount for each definition.
const linear_memory = tasks.Limits { memory: 2_000 * most_types }

fn nat(number: Int) -> big.Nat { big.Nat.from_u64(u64(number)) }

// Each type holds the next one, and the last is `end`, which has to be named T`most_types`.
fn chain(take end: Definition) -> Schema {
  links = List.filled_by(most_types, at => record("T{at}", [field("next", :named("T{at + 1}"))]))
  Schema.new(links + [end])
}

fn long_chain() {
  schema = chain(primitive("T{most_types}", values(7), "0"))
  examples = schema.examples()
  check(examples["T0"].nodes == nat(most_types + 1), "size of a chain")
  check("{examples["T0"].value}".ends_with("0" + " }".repeat(most_types)), "text of a chain")
  check(schema.counts()["T0"] == :finite(nat(7)), "count of a chain")
  check(schema.pointers().is_empty(), "pointers of a chain")
}

// `==` takes stack for each level, and a chain is as deep as that many nodes can be.
fn deepest_comparison(link: fn(Str, Field) -> Definition) {
  links = List.filled_by(most_types - 1, at => link("T{at}", field("next", :named("T{at + 1}"))))
  [first, same, other] = ["0", "0", "1"].map(spelling => {
    Schema.new(copy links + [primitive("T{most_types - 1}", values(2), spelling)]).examples()["T0"]
  }) else never

  check(first.nodes == nat(most_types), "size of a compared chain")
  check(first == same and first.value == same.value, "comparison of equal chains")
  check(first != other and first.value != other.value, "comparison of unequal chains")
}

fn long_loop() {
  closed = chain(record("T{most_types}", [field("first", :named("T0"))]))
  check(closed.counts().all((_, count) => count is :empty), "counts of a closed loop")
  check(closed.pointers().size == 1, "pointers of a closed loop")

  open = chain(record("T{most_types}", [field("first", :option(:named("T0")))]))
  check(open.counts().all((_, count) => count is :unbounded), "counts of an open loop")
}

// The record's fields get their examples one at a time, so its draft has to wait for each.
fn wide_types() {
  links = List.filled_by(most_types, at => record("T{at + 1}", [field("last", :named("T{at}"))]))
  fields = List.filled_by(most_types, at => field("f{at}", :named("T{at}")))
  cases =
    List.filled_by(most_types, at => case("c{at}", [field("inner", :option(:named("Variant")))]))
  schema =
    Schema.new(links + [record("T0", []), record("Record", fields), variant("Variant", cases)])

  check(
    schema.examples()["Record"].nodes == nat(1 + most_types * (most_types + 1) / 2),
    "size of a record",
  )
  check(schema.counts()["Record"] == :finite(nat(1)), "count of a record")
  check(schema.pointers().size == most_types, "pointers of a variant")
}

fn deep_options() {
  var type = Type.named("Unit")
  for _ in 0..5 * most_types { type = :option(type) }
  schema = Schema.new([record("Unit", []), record("Deep", [field("inner", type)])])
  check(schema.counts()["Deep"] == :finite(nat(5 * most_types + 1)), "count of nested options")
  check(schema.pointers().is_empty(), "pointers of nested options")
}

// Each type holds the last one twice, so the smallest values are enormous. The counts don't say how
// enormous, and shouldn't pay to find out.
fn long_doubling() {
  pairs = List.filled_by(most_types, at => {
    record("T{at + 1}", [field("left", :named("T{at}")), field("right", :named("T{at}"))])
  })

  schema = Schema.new(pairs + [primitive("T0", values(2), "false")])
  last = tasks.isolated(limits: linear_memory, () => schema.counts()["T{most_types}"])
  check(last is :finite_but_huge, "count of a doubling chain")
}

// Whatever a schema's values are like, an answer that's no larger than the schema takes memory in
// proportion to it. Here, each type is made of the few before it, so values grow exponentially.
fn random_growth(seed: u64) {
  var rng = random.new(seed)
  var definitions: List<Definition> = [primitive("T0", values(2), "false")]
  for at in 1..most_types / 2 {
    definitions.push(
      if rng.below(4) == 0 {
        variant("T{at}", ["a", "b"].map(name => case(name, recent_fields(edit rng, at))))
      } else {
        record("T{at}", recent_fields(edit rng, at))
      }
    )
  }

  schema = tasks.isolated(limits: linear_memory, () => Schema.new(definitions))
  counted = tasks.isolated(limits: linear_memory, () => schema.counts(max_bits: 64).size)
  check(counted == definitions.size, "counts of a random schema")
  has_none = tasks.isolated(limits: linear_memory, () => schema.pointers().is_empty())
  check(has_none, "pointers of a random schema")
}

// Only the fields after the third may be options or lists, which would let a value stay small.
fn recent_fields(edit rng: random.Rng, owner: Int) -> List<Field> {
  List.filled_by(3 + rng.below(3), at => {
    type = Type.named("T{max(0, owner - 1 - rng.below(2))}")
    field(
      "f{at}",
      if at < 3 { type } else if rng.below(2) == 0 { :option(type) } else { :list(type) },
    )
  })
}

fn main() {
  long_chain()
  deepest_comparison((name, next) => record(name, [next]))
  deepest_comparison((name, next) => variant(name, [case("only", [next])]))
  long_loop()
  wide_types()
  deep_options()
  long_doubling()
  for seed in u64(0)..3 { random_growth(seed) }
}
