// Checks the syntax tree of a small language, which has one mistake in it.

import inhabit { Schema, bits, case, field, primitive, record, values, variant }

fn main() {
  schema = Schema.new([
    primitive("Bool", values(2), "false"),
    primitive("I64", bits(64), "0"),
    primitive("Name", :unbounded, `"x"`),
    variant("Operator", [case("add"), case("subtract"), case("multiply")]),
    record("Constant", [field("value", :option(:named("I64"))), field("public", :named("Bool"))]),
    variant("Expression", [
      case("binary", [
        field("operator", :named("Operator")),
        field("left", :named("Expression")),
        field("right", :named("Expression")),
      ]),
      case("block", [field("body", :named("Block"))]),
      case("variable", [field("name", :named("Name"))]),
    ]),
    record("Block", [
      field("steps", :list(:named("Expression"))),
      field("result", :option(:named("Expression"))),
    ]),

    // The mistake: `parent` should be an option.
    record("Scope", [field("names", :list(:named("Name"))), field("parent", :named("Scope"))]),
  ])

  examples = schema.examples()
  for name, count in schema.counts() {
    Console.print(match count {
      :empty => "{name} is empty: no value of it can be written"
      :finite(number) => "{name} has {number} values"
      :finite_but_huge => "{name} has finitely many values, but too many to count"
      :unbounded => "{name} has infinitely many values"
    })

    if examples.get(name) is some(example) {
      Console.print("  smallest: {example.value.abridged(100)}")
    }
  }

  for place in schema.pointers() { Console.print("Store {place} behind a pointer") }
}
