// Why a count that isn't :unbounded is exact.
//
// Wherever the code works out a number, the proof writes out that many values. It never repeats one
// or lists a wrong one, and it misses none unless the count is :unbounded.

part of inhabit

type Listings = SpecMap<Text, Listing>

spec fn type_listing(type: Type, listings: Listings) -> [Instance] {
  match type {
    :named(name) => if listings.get(name) is some(listing) { listing.instances } else { [] }
    :option(inner) =>
      [Instance.absent] + type_listing(inner, listings).map(each => Instance.present(each))
    :list(_) => [Instance.list([])]
  }
}

// Each of the rows, with each of the items added to its end.
spec fn extended(rows: [List<Instance>], items: [Instance]) -> [List<Instance>] {
  claim result.size == rows.size * items.size

  last = items.last() else return []
  extended(rows, items[..items.size - 1]) + rows.map(row => row + [last])
}

// Each way to give values to the fields.
spec fn rows_listing(fields: [Field], listings: Listings) -> [List<Instance>] {
  last = fields.last() else return [[]]
  extended(rows_listing(fields[..fields.size - 1], listings), type_listing(last.type, listings))
}

// The values of the cases before `end`.
spec fn cases_listing(shape: Shape, end: Int, listings: Listings) -> [Instance] {
  if end <= 0 { return [] }
  rows = rows_listing(fields_of(shape, end - 1), listings)
  cases_listing(shape, end - 1, listings) + rows.map(row => Instance.case(end - 1, row))
}

spec fn shape_listing(shape: Shape, listings: Listings) -> [Instance] {
  match shape {
    :primitive(:exactly(count), _) => range_list(0, count.value()).map(at => Instance.primitive(at))
    :primitive(:unbounded, _) => []
    else => cases_listing(shape, case_count(shape), listings)
  }
}

// The sizes of the listings.

spec fn Count.allows(self, total: Int, max_bits: Size) -> Bool {
  self is :unbounded or @stands_for(total, max_bits)
}

spec fn match_in_size(counts: Map<Text, Count>, listings: Listings, max_bits: Size) -> Bool {
  every name, count in counts {
    count.allows(type_listing(:named(name), listings).size, max_bits)
  }
}

proof fn bits_bound_size(number: big.Nat, max_bits: Size) {
  claim (number.bit_length() > max_bits) == (number.value() >= big.power(2, max_bits))
}

// What's in the listings.

spec fn is_listed(
  shapes: Map<Text, Shape>,
  type: Type,
  items: [Instance],
  is_partial: Bool,
) -> Bool {
  items.all_distinct(item => item)
    and (every item in items { is_instance(shapes, item, type) })
    and (is_partial or every instance: Instance {
      if is_instance(shapes, instance, type) { items.has(instance) }
    })
}

spec fn are_listed(shapes: Map<Text, Shape>, counts: Map<Text, Count>, listings: Listings) -> Bool {
  every name: Text {
    is_listed(
      shapes,
      :named(name),
      type_listing(:named(name), listings),
      counts.get(name) is some(:unbounded),
    )
  }
}

proof fn nothing_is_listed(shapes: Map<Text, Shape>, counts: Map<Text, Count>, max_bits: Size) {
  require every _, shape in shapes { allows_its_example(shape) }
  require marks_empty_types(shapes, counts)
  require every _, count in counts { count is :empty or count is :unbounded }
  claim are_listed(shapes, counts, Listings()) and match_in_size(counts, Listings(), max_bits)

  empty_marks_are_true(shapes, counts)
}

spec fn marks_types_without_instances(shapes: Map<Text, Shape>, counts: Map<Text, Count>) -> Bool {
  every name, _ in shapes {
    counts.get(name) is some(count) and (count is :empty) == not has_instance(shapes, :named(name))
  }
}

proof fn empty_marks_are_true(shapes: Map<Text, Shape>, counts: Map<Text, Count>) {
  require every _, shape in shapes { allows_its_example(shape) }
  require marks_empty_types(shapes, counts)
  claim marks_types_without_instances(shapes, counts)

  prove every name, _ in shapes {
    has_instance(shapes, :named(name)) == has_value(shapes, name)
  } by {
    instances_match_values(shapes, name)
  }
}

proof fn empty_has_no_instance(
  shapes: Map<Text, Shape>,
  counts: Map<Text, Count>,
  instance: Instance,
  type: Type,
) {
  require marks_types_without_instances(shapes, counts), is_instance(shapes, instance, type)
  claim not is_marked_empty(type, counts)
}

proof fn type_is_listed(
  shapes: Map<Text, Shape>,
  counts: Map<Text, Count>,
  listings: Listings,
  type: Type,
) {
  require are_listed(shapes, counts, listings), marks_types_without_instances(shapes, counts)
  claim is_listed(shapes, type, type_listing(type, listings), is_unbounded_type(type, counts))

  if type is :option(inner) { type_is_listed(shapes, counts, listings, inner) }
  if type is :list(item) and is_marked_empty(item, counts) {
    prove every instance: Instance {
      if is_instance(shapes, instance, type) { instance == :list([]) }
    } by {
      if instance is :list(items) and items.size > 0 {
        empty_has_no_instance(shapes, counts, items[0], item)
      }
    }
  }
}

proof fn extended_has(rows: [List<Instance>], items: [Instance], row: [Instance]) {
  claim extended(rows, items).has(row)
    == (row.size > 0 and rows.has(row[..row.size - 1]) and items.has(row[row.size - 1]))

  if items.size > 0 { extended_has(rows, items[..items.size - 1], row) }
}

proof fn joined_are_distinct<T: Exact>(a: [T], b: [T]) {
  require a.all_distinct(item => item),
    b.all_distinct(item => item),
    every item in b { not a.has(item) }
  claim (a + b).all_distinct(item => item)
}

proof fn extended_are_distinct(rows: [List<Instance>], items: [Instance]) {
  require rows.all_distinct(row => row), items.all_distinct(item => item)
  claim extended(rows, items).all_distinct(row => row)

  if items.last() is some(last) {
    others = items[..items.size - 1]
    added = rows.map(row => row + [last])
    extended_are_distinct(rows, others)
    prove every row in added { not extended(rows, others).has(row) } by {
      extended_has(rows, others, row)
    }
  }
}

proof fn rows_are_sound(
  shapes: Map<Text, Shape>,
  counts: Map<Text, Count>,
  listings: Listings,
  fields: [Field],
) {
  require are_listed(shapes, counts, listings), marks_types_without_instances(shapes, counts)
  claim rows_listing(fields, listings).all_distinct(row => row)
  claim every row in rows_listing(fields, listings) { are_instances(shapes, row, fields) }

  if fields.last() is some(last) {
    rows = rows_listing(fields[..fields.size - 1], listings)
    items = type_listing(last.type, listings)
    rows_are_sound(shapes, counts, listings, fields[..fields.size - 1])
    type_is_listed(shapes, counts, listings, last.type)
    extended_are_distinct(rows, items)
    prove every row in extended(rows, items) { are_instances(shapes, row, fields) } by {
      extended_has(rows, items, row)
    }
  }
}

proof fn row_is_listed(
  shapes: Map<Text, Shape>,
  counts: Map<Text, Count>,
  listings: Listings,
  fields: [Field],
  row: [Instance],
) {
  require are_listed(shapes, counts, listings), marks_types_without_instances(shapes, counts)
  require are_instances(shapes, row, fields)
  require every field in fields { not is_unbounded_type(field.type, counts) }
  claim rows_listing(fields, listings).has(row)

  if fields.last() is some(last) {
    others = fields[..fields.size - 1]
    row_is_listed(shapes, counts, listings, others, row[..row.size - 1])
    type_is_listed(shapes, counts, listings, last.type)
    extended_has(rows_listing(others, listings), type_listing(last.type, listings), row)
  }
}

proof fn cases_have(shape: Shape, end: Int, listings: Listings, instance: Instance) {
  claim cases_listing(shape, end, listings).has(instance)
    == (instance is :case(case, row)
      and 0 <= case < end
      and rows_listing(fields_of(shape, case), listings).has(row))

  if end > 0 { cases_have(shape, end - 1, listings, instance) }
}

proof fn cases_are_distinct(
  shapes: Map<Text, Shape>,
  counts: Map<Text, Count>,
  listings: Listings,
  shape: Shape,
  end: Int,
) {
  require are_listed(shapes, counts, listings), marks_types_without_instances(shapes, counts)
  claim cases_listing(shape, end, listings).all_distinct(item => item)

  if end > 0 {
    earlier = cases_listing(shape, end - 1, listings)
    added =
      rows_listing(fields_of(shape, end - 1), listings).map(row => Instance.case(end - 1, row))
    cases_are_distinct(shapes, counts, listings, shape, end - 1)
    rows_are_sound(shapes, counts, listings, fields_of(shape, end - 1))

    joined_are_distinct(earlier, added)
  }
}

proof fn shape_is_listed(
  shapes: Map<Text, Shape>,
  counts: Map<Text, Count>,
  listings: Listings,
  name: Text,
) {
  require every _, shape in shapes { allows_its_example(shape) }
  require shapes.has(name), are_listed(shapes, counts, listings), marks_empty_types(shapes, counts)
  claim is_listed(
    shapes,
    :named(name),
    shape_listing(shapes[name], listings),
    is_unbounded_shape(shapes[name], counts),
  )

  empty_marks_are_true(shapes, counts)
  shape = shapes[name]
  items = shape_listing(shape, listings)
  if shape is :primitive(_, _) {
    prove every instance: Instance {
      if is_instance(shapes, instance, :named(name)) and not is_unbounded_shape(shape, counts) {
        items.has(instance)
      }
    } by {
      if instance is :primitive(number) { prove items[number] == instance }
    }

    return
  }

  cases_are_distinct(shapes, counts, listings, shape, case_count(shape))
  prove every instance in items { is_instance(shapes, instance, :named(name)) } by {
    cases_have(shape, case_count(shape), listings, instance)
    if instance is :case(case, _) {
      rows_are_sound(shapes, counts, listings, fields_of(shape, case))
    }
  }

  prove every instance: Instance {
    if is_instance(shapes, instance, :named(name)) and not is_unbounded_shape(shape, counts) {
      items.has(instance)
    }
  } by {
    cases_have(shape, case_count(shape), listings, instance)
    if instance is :case(case, row) {
      fields = fields_of(shape, case)
      prove every i in 0..fields.size { not is_marked_empty(fields[i].type, counts) } by {
        empty_has_no_instance(shapes, counts, row[i], fields[i].type)
      }

      row_is_listed(shapes, counts, listings, fields, row)
    }
  }
}

proof fn listings_are_found(
  shapes: Map<Text, Shape>,
  counts: Map<Text, Count>,
  listings: Listings,
  max_bits: Size,
) {
  require are_listed(shapes, counts, listings), match_in_size(counts, listings, max_bits)
  claim every name, count in counts {
    count is :unbounded or any listing: Listing {
      listing.is_of(shapes, name) and count.stands_for(listing.instances.size, max_bits)
    }
  }
}
