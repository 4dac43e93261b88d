// The terms that the package's claims use. None of this is built.

part of inhabit

// Whether a value is one of the type's. Every value of a primitive is one node, so its example
// stands for them all. Counts have to tell them apart, and use `is_instance` instead.
pub spec fn conforms(shapes: Map<Text, Shape>, value: Value, type: Type) -> Bool {
  match value {
    :absent => type is :option(_)
    :present(inner) => type is :option(inner_type) and conforms(shapes, inner, inner_type)
    :list(items) => {
      type is :list(item_type) and every item in items { conforms(shapes, item, item_type) }
    }
    :primitive(name, literal) => {
      type == :named(name)
        and shapes.get(name) is some(:primitive(_, example))
        and literal == example
    }
    :record(name, members) => {
      type == :named(name)
        and shapes.get(name) is some(:record(fields))
        and members_conform(shapes, members, fields)
    }
    :variant(name, case_name, members) => {
      type == :named(name) and shapes.get(name) is some(:variant(cases)) and any case in cases {
        case.name == case_name and members_conform(shapes, members, case.fields)
      }
    }
  }
}

pub spec fn members_conform(shapes: Map<Text, Shape>, members: [Member], fields: [Field]) -> Bool {
  members.size == fields.size and every i in 0..members.size {
    members[i].name == fields[i].name and conforms(shapes, members[i].value, fields[i].type)
  }
}

pub spec fn node_count(value: Value) -> Int {
  claim result >= 1

  match value {
    :primitive(_, _) | :absent => 1
    :present(inner) => 1 + node_count(inner)
    :list(items) => 1 + items.sum(item => node_count(item))
    :record(_, members) | :variant(_, _, members) =>
      1 + members.sum(member => node_count(member.value))
  }
}

// Every Value is finite, so this is false just for the types that are empty.
pub spec fn has_value(shapes: Map<Text, Shape>, name: Text) -> Bool {
  any value: Value { conforms(shapes, value, :named(name)) }
}

pub spec fn is_smallest(shapes: Map<Text, Shape>, value: Value, type: Type) -> Bool {
  conforms(shapes, value, type) and every other: Value {
    if conforms(shapes, other, type) { node_count(value) <= node_count(other) }
  }
}

pub spec fn members_of(value: Value) -> [Member] {
  match value {
    :record(_, members) | :variant(_, _, members) => members
    else => []
  }
}

// A proof's text has no size limit, but a Type's has. So `:named(name)` needs this, or else a name
// that's in the schema.
pub spec fn fits_in_a_type(name: Text) -> Bool { name.size <= Size.max_items() }

// Which case of its type a value belongs to.
pub spec fn case_of(shapes: Map<Text, Shape>, name: Text, value: Value) -> Int {
  claim if fits_in_a_type(name) and conforms(shapes, value, :named(name)) {
    shapes.get(name) is some(shape)
      and 0 <= result < case_count(shape)
      and members_conform(shapes, members_of(value), fields_of(shape, result))
      and node_count(value) == 1 + members_of(value).sum(member => node_count(member.value))
  }

  some(:variant(cases)) = shapes.get(name) else return 0
  :variant(_, chosen, members) = value else return 0
  cases.find_where(case => case.name == chosen and members_conform(shapes, members, case.fields))
    else 0
}

// Whether no value that's just as small has an earlier case.
pub spec fn wins_ties(shapes: Map<Text, Shape>, value: Value, name: Text) -> Bool {
  every other: Value {
    if conforms(shapes, other, :named(name)) and node_count(other) == node_count(value) {
      case_of(shapes, name, value) <= case_of(shapes, name, other)
    }
  }
}

// A value, for counting. A Value can't serve, since only one of a primitive's values has a known
// spelling, and its lists have to fit in memory. Here, numbers and lists have no limit.
pub spec type Instance =
  | primitive(Int)             // A primitive's values are numbered from 0.
  | case(Int, List<Instance>)  // The position of a case, and a value for each of its fields.
  | absent
  | present(Instance)
  | list(List<Instance>)

pub spec fn is_instance(shapes: Map<Text, Shape>, instance: Instance, type: Type) -> Bool {
  match instance {
    :absent => type is :option(_)
    :present(inner) => type is :option(inner_type) and is_instance(shapes, inner, inner_type)
    :list(items) => {
      type is :list(item_type) and every item in items { is_instance(shapes, item, item_type) }
    }
    :primitive(number) => {
      type is :named(name)
        and shapes.get(name) is some(:primitive(range, _))
        and number >= 0
        and if range is :exactly(count) { number < count.value() }
    }
    :case(case, members) => {
      type is :named(name)
        and shapes.get(name) is some(shape)
        and shape is not :primitive(_, _)
        and 0 <= case < case_count(shape)
        and are_instances(shapes, members, fields_of(shape, case))
    }
  }
}

pub spec fn are_instances(shapes: Map<Text, Shape>, members: [Instance], fields: [Field]) -> Bool {
  members.size == fields.size
    and every i in 0..members.size { is_instance(shapes, members[i], fields[i].type) }
}

pub spec fn has_instance(shapes: Map<Text, Shape>, type: Type) -> Bool {
  any instance: Instance { is_instance(shapes, instance, type) }
}

pub spec data Listing { instances: List<Instance> }

// Whether the listing has each of the type's values once, and nothing else.
pub spec fn Listing.is_of(self, shapes: Map<Text, Shape>, name: Text) -> Bool {
  @instances.all_distinct(instance => instance) and every instance: Instance {
    @instances.has(instance) == is_instance(shapes, instance, :named(name))
  }
}

// Whether any list of values, however long, leaves out one of the type's.
pub spec fn is_infinite(shapes: Map<Text, Shape>, name: Text) -> Bool {
  every listing: Listing {
    any instance: Instance {
      is_instance(shapes, instance, :named(name)) and not listing.instances.has(instance)
    }
  }
}

// Whether the count is the one to give for a type that has `total` values.
pub spec fn Count.stands_for(self, total: Int, max_bits: Size) -> Bool {
  match self {
    :empty => total == 0
    :finite(number) => total == number.value() and 0 < total < big.power(2, max_bits)
    :finite_but_huge => total >= big.power(2, max_bits)
    :unbounded => false
  }
}

// A primitive comes with an example, so it can't have a count of 0.
pub spec fn allows_its_example(shape: Shape) -> Bool {
  if shape is :primitive(:exactly(count), _) { count.value() > 0 }
}

// A record has one case, and a primitive has one with no fields.
pub spec fn case_count(shape: Shape) -> Int {
  if shape is :variant(cases) { cases.size } else { 1 }
}

pub spec fn fields_of(shape: Shape, case: Int) -> [Field] {
  match shape {
    :primitive(_, _) => []
    :record(fields) => fields
    :variant(cases) => if 0 <= case < cases.size { cases[case].fields } else { [] }
  }
}

// No name is repeated or missing, and no primitive has a count of 0.
pub spec fn make_a_schema(definitions: [Definition]) -> Bool {
  names = definitions.map(definition => definition.name)
  are_distinct(names) and every definition in definitions {
    shape = definition.shape
    has_distinct_names(shape) and allows_its_example(shape) and every case in 0..case_count(shape) {
      every field in fields_of(shape, case) { names.has(innermost_name(field.type)) }
    }
  }
}

// No two cases have the same name, and nor have two fields of one case.
pub spec fn has_distinct_names(shape: Shape) -> Bool {
  (if shape is :variant(cases) { are_distinct(cases.map(case => case.name)) })
    and every case in 0..case_count(shape) {
      are_distinct(fields_of(shape, case).map(field => field.name))
    }
}

pub spec fn are_distinct(names: [Text]) -> Bool { names.all_distinct(name => name) }

// Every name that the shape uses is defined.
pub spec fn uses_only(shape: Shape, shapes: Map<Text, Shape>) -> Bool {
  every case in 0..case_count(shape) {
    every field in fields_of(shape, case) { shapes.has(innermost_name(field.type)) }
  }
}

pub spec fn innermost_name(type: Type) -> Text {
  match type {
    :named(name) => name
    :option(inner) | :list(inner) => innermost_name(inner)
  }
}

// Whether the type is `name` inside any number of options, and no list.
pub spec fn is_inline(type: Type, name: Text) -> Bool {
  claim if result { innermost_name(type) == name }

  match type {
    :named(found) => found == name
    :option(inner) => is_inline(inner, name)
    :list(_) => false
  }
}

// Whether the schema has a field at `place` that stores a `name` inline.
pub spec fn stores_inline(shapes: Map<Text, Shape>, place: Place, name: Text) -> Bool {
  shapes.get(place.owner) is some(shape) and has_inline_field(shape, place, name)
}

pub spec fn has_inline_field(shape: Shape, place: Place, name: Text) -> Bool {
  match shape {
    :primitive(_, _) => false
    :record(fields) => {
      place.case is none
        and any field in fields { field.name == place.field and is_inline(field.type, name) }
    }
    :variant(cases) => any case in cases {
      place.case == case.name
        and any field in case.fields { field.name == place.field and is_inline(field.type, name) }
    }
  }
}

// Whether `outer` stores an `inner` in a field that has no pointer.
pub spec fn contains_directly(
  shapes: Map<Text, Shape>,
  pointers: SpecSet<Place>,
  outer: Text,
  inner: Text,
) -> Bool {
  any place: Place {
    place.owner == outer and stores_inline(shapes, place, inner) and not pointers.has(place)
  }
}

// Whether each of the types directly contains the next, and the last contains the first.
pub spec fn is_loop(shapes: Map<Text, Shape>, pointers: SpecSet<Place>, names: [Text]) -> Bool {
  names.size > 0
    and contains_directly(shapes, pointers, names[names.size - 1], names[0])
    and every i in 1..names.size { contains_directly(shapes, pointers, names[i - 1], names[i]) }
}

pub spec fn has_loop(shapes: Map<Text, Shape>, pointers: SpecSet<Place>) -> Bool {
  any names: List<Text> { is_loop(shapes, pointers, names) }
}

// Whether the schema has a field at `place`, of any type.
pub spec fn is_field(shapes: Map<Text, Shape>, place: Place) -> Bool {
  shapes.get(place.owner) is some(shape) and has_field(shape, place)
}

pub spec fn has_field(shape: Shape, place: Place) -> Bool {
  match shape {
    :primitive(_, _) => false
    :record(fields) => place.case is none and any field in fields { field.name == place.field }
    :variant(cases) => any case in cases {
      place.case == case.name and any field in case.fields { field.name == place.field }
    }
  }
}

// Fields are in the order of their types, then of their cases, and then as they're written there.
pub spec fn is_defined_before(shapes: Map<Text, Shape>, a: Place, b: Place) -> Bool {
  if a.owner != b.owner { return type_position(shapes, a) < type_position(shapes, b) }
  shapes.get(a.owner) is some(shape) and is_earlier_in(shape, a, b)
}

pub spec fn is_earlier_in(shape: Shape, a: Place, b: Place) -> Bool {
  case = case_position(shape, a)
  if case != case_position(shape, b) { return case < case_position(shape, b) }
  field_position(fields_of(shape, case), a) < field_position(fields_of(shape, case), b)
}

pub spec fn type_position(shapes: Map<Text, Shape>, place: Place) -> Int {
  shapes.position(place.owner) else 0
}

pub spec fn case_position(shape: Shape, place: Place) -> Int {
  :variant(cases) = shape else return 0
  cases.find_where(case => place.case == case.name) else 0
}

pub spec fn field_position(fields: [Field], place: Place) -> Int {
  fields.find_where(field => field.name == place.field) else 0
}

// Whether each field stores the owner of the next inline, and the last stores the first's.
pub spec fn is_field_loop(shapes: Map<Text, Shape>, fields: [Place]) -> Bool {
  fields.size > 0
    and stores_inline(shapes, fields[fields.size - 1], fields[0].owner)
    and every i in 1..fields.size { stores_inline(shapes, fields[i - 1], fields[i].owner) }
}

// Whether the field is on a loop whose other fields have no pointer.
pub spec fn closes_inline_loop(
  shapes: Map<Text, Shape>,
  pointers: SpecSet<Place>,
  place: Place,
) -> Bool {
  any fields: List<Place> {
    is_field_loop(shapes, fields)
      and fields[0] == place
      and every i in 1..fields.size { not pointers.has(fields[i]) }
  }
}

// The fields that are demanded inline, those published inline, what `pointers()` returns, and the
// published pointers if `drop_spare` is on.
pub spec data Ranking {
  demanded: Set<Place>,
  published: Set<Place>,
  usual_pointers: Set<Place>,
  droppable: Set<Place> = Set(),
}

// The ranking for a call of `layout`.
internal spec fn ranking_for(
  demanded_inline: Set<Place>,
  published_pointers: Set<Place>,
  published_inline: Set<Place>,
  usual_pointers: Set<Place>,
  drop_spare: Bool,
) -> Ranking {
  Ranking {
    demanded: demanded_inline,
    published: published_inline,
    usual_pointers,
    droppable: if drop_spare { published_pointers } else { Set() },
  }
}

// The order of the ranks, for claims and proofs. The code has its own, which is checked against it.
internal const demanded_rank = 0
internal const published_rank = 1
internal const usually_inline_rank = 2
internal const usual_pointer_rank = 3
internal const droppable_rank = 4

pub spec fn Ranking.of(self, place: Place) -> Int {
  if @demanded.has(place) { return demanded_rank }
  if @published.has(place) { return published_rank }
  if @droppable.has(place) { return droppable_rank }
  if not @usual_pointers.has(place) { usually_inline_rank } else { usual_pointer_rank }
}

// Within a rank, the field that's defined first comes first.
pub spec fn Ranking.puts_before(self, shapes: Map<Text, Shape>, a: Place, b: Place) -> Bool {
  @of(a) < @of(b) or (@of(a) == @of(b) and is_defined_before(shapes, a, b))
}

// Whether the field would close a loop with inline fields that rank before it.
pub spec fn closes_loop(
  shapes: Map<Text, Shape>,
  pointers: SpecSet<Place>,
  ranking: Ranking,
  place: Place,
) -> Bool {
  any fields: List<Place> {
    is_field_loop(shapes, fields) and fields[0] == place and every i in 1..fields.size {
      not pointers.has(fields[i]) and ranking.puts_before(shapes, fields[i], place)
    }
  }
}

// Whether the type hasn't been written yet, but all that it directly contains has.
pub spec fn could_come_next(
  shapes: Map<Text, Shape>,
  pointers: SpecSet<Place>,
  written: [Text],
  name: Text,
) -> Bool {
  not written.has(name) and every inner: Text {
    if contains_directly(shapes, pointers, name, inner) { written.has(inner) }
  }
}

// Whether the type could come next, and none that's defined before it could.
pub spec fn comes_next(
  shapes: Map<Text, Shape>,
  pointers: SpecSet<Place>,
  written: [Text],
  name: Text,
) -> Bool {
  shapes.position(name) is some(at)
    and could_come_next(shapes, pointers, written, name)
    and every earlier in 0..at {
      not could_come_next(shapes, pointers, written, shapes.key_at(earlier))
    }
}

pub spec fn is_writing_order(
  shapes: Map<Text, Shape>,
  pointers: SpecSet<Place>,
  order: [Text],
) -> Bool {
  (every name, _ in shapes { order.has(name) })
    and every at, name in order { comes_next(shapes, pointers, order[..at], name) }
}
