import inhabit { Definition, Schema, case, field, primitive, record, values, variant }

fn refusal(definitions: [Definition]) -> Text? {
  _ = Schema.new(definitions) catch problem { return "{problem}" }
  none
}

test "definitions may refer to each other in any order" {
  schema = Schema.new([
    record("Tree", [field("children", :named("Forest"))]),
    record("Forest", [field("trees", :list(:named("Tree")))]),
  ])

  expect schema.shapes.keys() == ["Tree", "Forest"]
}

test "a schema may have no definitions" { expect Schema.new([]).shapes.is_empty() }

test "a repeated name is refused" {
  twice = [field("next", :named("A")), field("other", :named("A")), field("next", :named("A"))]
  expect refusal([record("A", []), variant("A", [])]) == "the type A is defined twice"
  expect refusal([variant("A", [case("x"), case("x")])]) == "the case A.x is defined twice"
  expect refusal([record("A", twice)]) == "the field A.next is defined twice"
  expect refusal([variant("A", [case("x"), case("y", twice)])])
    == "the field A.y.next is defined twice"
}

test "different owners may use the same names" {
  fields = [field("A", :named("A"))]
  cases = [case("A", fields), case("B", fields)]
  expect refusal([variant("A", cases), variant("B", cases), record("C", fields)]) is none
}

test "a name can be any text, and is compared exactly" {
  names = ["a", "A", "a ", "", "a.a", "é", "e\u{301}"]
  fields = List.filled_by(names.size, at => field(names[at], :option(:named(names[at]))))
  cases = List.filled_by(names.size, at => case(names[at], fields))
  expect refusal(List.filled_by(names.size, at => variant(names[at], cases))) is none
  expect refusal([record("a", [field("b", :named("A"))])])
    == "the field a.b uses the type A, which isn't defined"
}

test "an unknown type is refused, however it's wrapped" {
  expect refusal([record("A", [field("bs", :list(:option(:named("B"))))])])
    == "the field A.bs uses the type B, which isn't defined"
}

test "a problem names the definition, case and field that have it" {
  fields = ["p", "q", "r", "s"].map(name => field(name, :named("A")))
  cases = ["w", "x", "y", "z"].map(name => case(name, fields))
  first = record("A", [])
  expect refusal([first, record("B", []), record("C", []), record("B", [])])
    == "the type B is defined twice"
  expect refusal([first, variant("B", cases + [case("x"), case("last")])])
    == "the case B.x is defined twice"

  twice = case("bad", fields + [field("q", :named("A")), field("last", :named("A"))])
  expect refusal([first, variant("B", cases + [twice, case("last")])])
    == "the field B.bad.q is defined twice"

  unknown = case("bad", fields + [field("t", :named("C")), field("last", :named("A"))])
  expect refusal([first, variant("B", cases + [unknown, case("last")])])
    == "the field B.bad.t uses the type C, which isn't defined"
}

test "a primitive can't have an example and no values" {
  expect refusal([primitive("Never", values(0), "?")])
    == "the primitive Never has an example, but a count of 0"
}

test "a repeated type is reported first, and otherwise the first definition with a problem" {
  a = record("A", [field("x", :named("Missing"))])
  no_values = primitive("B", values(0), "?")
  unknown = "the field A.x uses the type Missing, which isn't defined"
  expect refusal([a]) == unknown
  expect refusal([a, record("B", []), record("B", [])]) == "the type B is defined twice"
  expect refusal([a, no_values]) == unknown
  expect refusal([no_values, a]) == "the primitive B has an example, but a count of 0"
}
