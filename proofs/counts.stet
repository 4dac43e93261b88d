// Why counts.stet calls a type empty just when it has no value.

part of inhabit

spec fn marks_empty_types(shapes: Map<Text, Shape>, counts: Map<Text, Count>) -> Bool {
  every name, _ in shapes {
    counts.get(name) is some(count) and (count is :empty) == not has_value(shapes, name)
  }
}

spec fn is_marked_empty(type: Type, counts: Map<Text, Count>) -> Bool {
  type is :named(name) and counts.get(name) is some(:empty)
}

spec fn is_possible(fields: [Field], counts: Map<Text, Count>) -> Bool {
  every field in fields { not is_marked_empty(field.type, counts) }
}

// Whether the counts so far make a type, a case or a shape unbounded.
spec fn is_unbounded_type(type: Type, counts: Map<Text, Count>) -> Bool {
  match type {
    :named(name) => counts.get(name) is some(:unbounded)
    :option(inner) => is_unbounded_type(inner, counts)
    :list(item) => not is_marked_empty(item, counts)
  }
}

spec fn is_unbounded_case(fields: [Field], counts: Map<Text, Count>) -> Bool {
  is_possible(fields, counts) and any field in fields { is_unbounded_type(field.type, counts) }
}

spec fn is_unbounded_shape(shape: Shape, counts: Map<Text, Count>) -> Bool {
  shape is :primitive(:unbounded, _)
    or any case in 0..case_count(shape) { is_unbounded_case(fields_of(shape, case), counts) }
}

// A value's members show that none of its case's fields has an empty type.
proof fn has_a_possible_case(shapes: Map<Text, Shape>, counts: Map<Text, Count>, name: Text) {
  require marks_empty_types(shapes, counts), shapes.has(name), has_value(shapes, name)
  claim any case in 0..case_count(shapes[name]) {
    is_possible(fields_of(shapes[name], case), counts)
  }

  prove every value: Value {
    if conforms(shapes, value, :named(name)) {
      is_possible(fields_of(shapes[name], case_of(shapes, name, value)), counts)
    }
  } by {
    fields = fields_of(shapes[name], case_of(shapes, name, value))
    prove every i in 0..fields.size { not is_marked_empty(fields[i].type, counts) } by {
      prove conforms(shapes, members_of(value)[i].value, fields[i].type)
    }
  }
}
