// Short ways to write records whose fields are all options.

import inhabit { Definition, Field, Place, field, record }

pub fn option(name: Str, type: Str) -> Field { field(name, :option(:named(type))) }
pub fn field_of(owner: Str, name: Str) -> Place { Place { owner, case: none, field: name } }

// One record of a chain of `size`. All but the last have a `next` before their other fields.
pub fn link(letter: Str, at: Int, size: Size, fields: [Field]) -> Definition {
  next: List<Field> = if at + 1 < size { [option("next", "{letter}{at + 1}")] } else { [] }
  record("{letter}{at}", next + fields)
}
