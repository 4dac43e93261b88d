// Checks mutually recursive data definitions: which have a value, how many values they have, what
// a smallest one looks like, which fields need a pointer, and how to lay the types out.

pub module

must only panic explicitly
must terminate

part definitions, values, meaning
part examples, inhabited, counts
part fields, pointers, layout, wishes, choice, nesting
part proofs/examples
part proofs/instances
part proofs/inhabited
part proofs/counts
part proofs/finite
part proofs/unbounded
part proofs/loops
part proofs/pointers
part proofs/choice
part proofs/nesting
part proofs/ranks
part proofs/order

// Definitions that have been checked: no name is repeated, and every name that's used is defined.
pub type Schema { pub readonly shapes: Map<Text, Shape> }
  claim every _, shape in @shapes { has_distinct_names(shape) and uses_only(shape, @shapes) }
  claim every _, shape in @shapes { allows_its_example(shape) }

// Why `Schema.new` refused some definitions.
pub type Problem =
  | repeated_type(Text)
  | repeated_case(Text, Text)
  | repeated_field(Place)
  | unknown_type(Place, Text)
  | primitive_without_values(Text)

Problem is Shown {
  fn text(self) -> Text {
    match self {
      :repeated_type(name) => "the type {name} is defined twice"
      :repeated_case(name, case) => "the case {name}.{case} is defined twice"
      :repeated_field(place) => "the field {place} is defined twice"
      :unknown_type(place, name) => "the field {place} uses the type {name}, which isn't defined"
      :primitive_without_values(name) => "the primitive {name} has an example, but a count of 0"
    }
  }
}

// Checks the definitions, which may refer to each other in any order.
pub fn Schema.new(definitions: [Definition]) -> Schema fails Problem {
  claim succeeds == make_a_schema(definitions)
  claim if succeeds { result.shapes.size == definitions.size }
  claim if succeeds {
    result.shapes.keys() == definitions.map(definition => definition.name)
  }

  claim if succeeds {
    every definition in definitions { result.shapes.get(definition.name) == definition.shape }
  }

  var shapes = Map<Text, Shape>()
  for at, definition in definitions {
    invariant shapes.keys() == definitions[..at].map(each => each.name)
    invariant are_distinct(shapes.keys())
    invariant every earlier in definitions[..at] { shapes.get(earlier.name) == earlier.shape }

    if shapes.has(definition.name) { fail :repeated_type(definition.name) }
    shapes[definition.name] = definition.shape
  }

  for name, shape in shapes { check_shape(shapes, name, shape) }

  Schema { shapes }
}

fn check_shape(shapes: Map<Text, Shape>, name: Text, shape: Shape) fails Problem {
  claim succeeds
    == (has_distinct_names(shape) and uses_only(shape, shapes) and allows_its_example(shape))

  if shape is :primitive(:exactly(count), _) and count.is_zero() {
    fail :primitive_without_values(name)
  }

  if shape is :variant(cases) and first_repeat(cases.map(case => case.name)) is some(case) {
    fail :repeated_case(name, cases[case].name)
  }

  for case in 0..shape.case_count() {
    fields = shape.fields(case)
    if first_repeat(fields.map(field => field.name)) is some(field) {
      fail :repeated_field(shape.place(name, case, field))
    }

    for at, field in fields {
      used = field.type.name()
      if not shapes.has(used) { fail :unknown_type(shape.place(name, case, at), used) }
    }
  }
}

// Returns the position of the first name that's the same as an earlier one.
fn first_repeat(names: [Text]) -> Size? {
  claim (result is none) == are_distinct(names)

  var seen = Set<Text>()
  for at, name in names {
    if not seen.add(name) { return at }
  }

  none
}
