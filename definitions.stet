// The definitions that a user writes, and short ways to write them.

part of inhabit

import big

pub data Definition { name: Text, shape: Shape }

pub type Shape =
  | primitive(Range, Text)  // How many values it has, and one of them as the user spells it.
  | record(List<Field>)
  | variant(List<Case>)

// How many values a primitive has.
pub type Range = exactly(big.Nat) | unbounded

pub data Case { name: Text, fields: List<Field> }
pub data Field { name: Text, type: Type }
pub type Type = named(Text) | option(Type) | list(Type)

// Identifies a field. It has a case if its owner is a variant.
pub data Place { owner: Text, case: Text?, field: Text }

Place is Shown {
  fn text(self) -> Text {
    if @case is some(case) { "{@owner}.{case}.{@field}" } else { "{@owner}.{@field}" }
  }
}

pub fn primitive(name: Str, take range: Range, example: Str) -> Definition {
  Definition { name, shape: :primitive(range, example) }
}

pub fn record(name: Str, take fields: List<Field>) -> Definition {
  Definition { name, shape: :record(fields) }
}

pub fn variant(name: Str, take cases: List<Case>) -> Definition {
  Definition { name, shape: :variant(cases) }
}

pub fn case(name: Str, take fields: List<Field> = []) -> Case { Case { name, fields } }
pub fn field(name: Str, take type: Type) -> Field { Field { name, type } }

// The range of a primitive that has `count` values.
pub fn values(count: u64) -> Range {
  claim result is :exactly(number) and number.value() == count

  :exactly(big.Nat.from_u64(count))
}

// The range of a primitive that has a value for each pattern of `width` bits.
pub fn bits(width: Size) -> Range {
  claim result is :exactly(number) and number.value() == big.power(2, width)

  :exactly(big.Nat.from_u64(1).shl(width))
}

// The analyses treat every shape as a choice among cases. A record has one case, and a primitive
// has one with no fields.
fn Shape.case_count(self) -> Size {
  match self {
    :primitive(_, _) | :record(_) => 1
    :variant(cases) => cases.size
  }
}

fn Shape.fields(self, case: Size) -> [Field] {
  require case < @case_count()

  match self {
    :primitive(_, _) => []
    :record(fields) => fields
    :variant(cases) => cases[case].fields
  }
}

fn Shape.place(self, owner: Str, case: Size, field: Size) -> Place {
  require case < @case_count(), field < @fields(case).size

  case_name: Text? = if self is :variant(cases) { cases[case].name } else { none }
  Place { owner, case: case_name, field: @fields(case)[field].name }
}

// The name that's inside all of the type's options and lists.
fn Type.name(self) -> Str {
  claim result == innermost_name(self)

  match self {
    :named(name) => name
    :option(inner) | :list(inner) => inner.name()
  }
}
