// Schemas that several test files use.

import inhabit { Definition, Field, Type, bits, case, field, primitive, record, values, variant }
import random

pub fn boolean() -> Definition { primitive("Bool", values(2), "false") }

// A record whose fields have the given types, and are named f0, f1 and so on.
pub fn holding(name: Str, types: [Str]) -> Definition {
  record(name, List.filled_by(types.size, at => field("f{at}", :named(types[at]))))
}

// Holder can only hold none and an empty list, so it has one value, as Unit does.
pub fn holder_of_nothing() -> List<Definition> {
  never_type = Type.named("Never")
  [
    record("Holder", [field("maybe", :option(never_type)), field("many", :list(never_type))]),
    primitive("Unit", bits(0), "()"),
    variant("Never", []),
  ]
}

// T0 is a Bool, and each type up to T`levels` holds the one before it twice.
pub fn doubling(levels: Size) -> List<Definition> {
  var definitions: List<Definition> = [primitive("T0", values(2), "false")]
  for level in 0..levels {
    definitions.push(holding("T{level + 1}", ["T{level}", "T{level}"]))
  }

  definitions
}

// Three primitives, an empty type, and `size` records and variants that refer to them and to each
// other at random. A variant has up to three cases, and a type is inside up to two options or
// lists.
pub fn random_definitions(edit rng: random.Rng, size: Size, max_fields: Size) -> List<Definition> {
  var definitions: List<Definition> = [
    primitive("T0", values(1), "unit"),
    primitive("T1", values(3), "red"),
    primitive("T2", :unbounded, "0"),
    variant("T3", []),
  ]

  total = definitions.size + size
  for at in definitions.size..total {
    // Some definitions only refer to earlier ones, or few types would be both large and finite.
    choices = if rng.below(3) == 0 { at } else { total }
    if rng.below(2) == 0 {
      definitions.push(record("T{at}", random_fields(edit rng, choices, max_fields)))
    } else {
      definitions.push(variant("T{at}", List.filled_by(rng.below(4), number => {
        case("c{number}", random_fields(edit rng, choices, max_fields))
      })))
    }
  }

  rng.shuffle(edit definitions)
  definitions
}

fn random_fields(edit rng: random.Rng, choices: Size, max_fields: Size) -> List<Field> {
  List.filled_by(rng.below(max_fields + 1), at => {
    var type = Type.named("T{rng.below(choices)}")
    for _ in 0..2 {
      match rng.below(12) {
        0 | 1 => type = :option(type)
        2 => type = :list(type)
        else => {}
      }
    }

    field("f{at}", type)
  })
}
