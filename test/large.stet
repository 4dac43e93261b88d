// Runs every analysis on schemas that are very long or very wide, where recursion would overflow
// the stack and a quadratic step would take hours.

import big
import inhabit { Definition, Schema, Type, case, field, primitive, record, values, variant }

const size = 200_000

fn nat(number: Int) -> big.Nat { big.Nat.from_u64(u64(number)) }

fn check(holds: Bool, what: Str) {
  if not holds { panic("wrong {what}") }
}

// Each type holds the next one, and the last is `end`, which has to be named T`size`.
fn chain(take end: Definition) -> Schema {
  links = List.filled_by(size, at => record("T{at}", [field("next", :named("T{at + 1}"))]))
  Schema.new(links + [end])
}

fn long_chain() {
  schema = chain(primitive("T{size}", values(7), "0"))
  examples = schema.examples()
  check(examples["T0"].nodes == nat(size + 1), "size of a chain")
  check("{examples["T0"].value}".ends_with("0" + " }".repeat(size)), "text of a chain")
  check(schema.counts()["T0"] == :finite(nat(7)), "count of a chain")
  check(schema.pointers().is_empty(), "pointers of a chain")
}

fn long_loop() {
  closed = chain(record("T{size}", [field("first", :named("T0"))]))
  check(closed.counts().all((_, count) => count is :empty), "counts of a closed loop")
  check(closed.pointers().size == 1, "pointers of a closed loop")

  open = chain(record("T{size}", [field("first", :option(:named("T0")))]))
  check(open.counts().all((_, count) => count is :unbounded), "counts of an open loop")
}

// The record's fields get their examples one at a time, so its draft has to wait for each.
fn wide_types() {
  links = List.filled_by(size, at => record("T{at + 1}", [field("last", :named("T{at}"))]))
  fields = List.filled_by(size, at => field("f{at}", :named("T{at}")))
  cases = List.filled_by(size, at => case("c{at}", [field("inner", :option(:named("Variant")))]))
  schema =
    Schema.new(links + [record("T0", []), record("Record", fields), variant("Variant", cases)])

  check(schema.examples()["Record"].nodes == nat(1 + size * (size + 1) / 2), "size of a record")
  check(schema.counts()["Record"] == :finite(nat(1)), "count of a record")
  check(schema.pointers().size == size, "pointers of a variant")
}

fn deep_options() {
  var type = Type.named("Unit")
  for _ in 0..5 * size { type = :option(type) }
  schema = Schema.new([record("Unit", []), record("Deep", [field("inner", type)])])
  check(schema.counts()["Deep"] == :finite(nat(5 * size + 1)), "count of nested options")
  check(schema.pointers().is_empty(), "pointers of nested options")
}

fn main() {
  long_chain()
  long_loop()
  wide_types()
  deep_options()
}
