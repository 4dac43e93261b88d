// Chooses the fields to store behind a pointer, so that every type has a fixed size.

part of inhabit

// Returns fields whose pointers break every loop of direct containment, in the order that they were
// defined. None of them can be left out, though another choice may have fewer.
//
// The types are walked depth first, in the order that they were defined, and a field is chosen if
// it leads back to a type that the walk is still inside. The fields that the walk came by are never
// chosen, so with them, each chosen field makes a loop that no other pointer breaks.
pub fn Schema.pointers(self) -> Set<Place> {
  var contents = walk.Graph()
  for owner, shape in @shapes { contents[owner] = inline_names(shape) }
  order = walk.finishing_order(contents)

  var pointers = Set<Place>()
  for owner, shape in @shapes {
    for case in 0..shape.case_count() {
      for at, field in shape.fields(case) {
        if field.type.inline_name() is some(name) and order[name] >= order[owner] {
          pointers.put(shape.place(owner, case, at))
        }
      }
    }
  }

  pointers
}

// The types that a shape's fields store inline.
fn inline_names(shape: Shape) -> List<Text> {
  var names = List<Text>()
  for case in 0..shape.case_count() {
    for field in shape.fields(case) {
      if field.type.inline_name() is some(name) { names.push(name) }
    }
  }

  names
}

// An option stores its value inline, while a list already keeps its items behind a pointer.
fn Type.inline_name(self) -> Str? {
  match self {
    :named(name) => name
    :option(inner) => inner.inline_name()
    :list(_) => none
  }
}
