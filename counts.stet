// Says which types are empty, finite or unbounded, and counts the values of the finite ones.

part of inhabit

import ./walk

// How many values a type has.
pub type Count =
  | empty
  | finite(big.Nat)
  | finite_but_huge  // The number takes more bits than the `max_bits` that `counts` was given.
  | unbounded

Count is Shown {
  fn text(self) -> Text {
    match self {
      :empty => "empty"
      :finite(number) => "{number}"
      :finite_but_huge => "finite but huge"
      :unbounded => "unbounded"
    }
  }
}

// This allows about 30,000 decimal digits.
pub const default_max_bits: Size = 100_000

// Returns the count of each type, in the order that the types were defined.
//
// Each definition can square the last one's count, so 40 of them can have one that no memory could
// hold. `max_bits` limits the size of a count, and has no effect on which types are finite.
pub fn Schema.counts(self, max_bits: Size = default_max_bits) -> Map<Text, Count> {
  claim result.keys() == @shapes.keys()
  claim every name, _ in @shapes {
    result.get(name) is some(count) and (count is :empty) == not has_value(@shapes, name)
  }

  claim every name, _ in @shapes {
    result[name] is :unbounded or any listing: Listing {
      listing.is_of(@shapes, name) and result[name].stands_for(listing.instances.size, max_bits)
    }
  }

  claim every name, _ in @shapes {
    if result[name] is :unbounded { is_infinite(@shapes, name) }
  }

  inhabited = @inhabited()
  var counts = Map<Text, Count>(), uses = walk.Graph()
  for name, shape in @shapes {
    invariant every done, _ in @shapes {
      _rest.has(done)
        or (uses.has(done)
          and counts.get(done) is some(count)
          and (count is :empty) == not inhabited.has(done))
    }

    invariant counts.keys() + _rest.keys() == @shapes.keys()
    invariant every _, count in counts { count is :empty or count is :unbounded }
    invariant every _, names in uses {
      every used in names { @shapes.has(used) }
    }

    invariant every owner, names in uses {
      @shapes.has(owner) and are_used_by(@shapes[owner], inhabited, names)
    }

    counts[name] = if inhabited.has(name) { :unbounded } else { :empty }
    uses[name] = names_in_possible_cases(shape, inhabited)
  }

  // The values that each count stands for. Only the proof in proofs/finite.stet has them.
  spec var listings = Listings()
  proof nothing_is_listed(@shapes, counts, max_bits)

  // A type is counted after the types that it uses, unless it's on a loop with one of them. That
  // one is then still marked as unbounded, which is right, since a value can go around the loop any
  // number of times.
  order = walk.finishing_order(uses)
  proof uses_are_holdings(@shapes, inhabited, uses)
  proof loops_grow(@shapes, uses, order)
  for at in 0..order.size {
    invariant counts.keys() == @shapes.keys()
    invariant marks_empty_types(@shapes, counts)
    invariant are_listed(@shapes, counts, listings) and match_in_size(counts, listings, max_bits)

    invariant every done, number in order {
      if number < at and @shapes.has(done) and counts.get(done) is some(:unbounded) {
        grows(@shapes, :named(done))
      }
    }

    name = order.key_at(at)
    prove order[name] == at and every other, number in order {
      if number == at { other == name }
    }

    if not inhabited.has(name) { continue }
    proof unbounded_shape_grows(@shapes, counts, order, name)
    proof has_a_possible_case(@shapes, counts, name)
    proof shape_is_listed(@shapes, counts, listings, name)
    counts[name] = count_shape(@shapes[name], counts, max_bits, proof_only(listings))
    spec listings =
      listings.with_entry(name, Listing { instances: shape_listing(@shapes[name], listings) })
  }

  proof listings_are_found(@shapes, counts, listings, max_bits)
  proof growing_types_are_infinite(@shapes)
  counts
}

// A case that needs a value of an empty type can't be written, so a loop through it adds no values.
fn names_in_possible_cases(shape: Shape, inhabited: Set<Text>) -> List<Text> {
  claim are_used_by(shape, inhabited, result)

  var names = List<Text>()
  for case in 0..shape.case_count() {
    invariant every name: Text {
      names.has(name)
        == any earlier in 0..case { can_use(fields_of(shape, earlier), inhabited, name) }
    }

    fields = shape.fields(case)
    if fields.any(field => field.type is :named(name) and not inhabited.has(name)) { continue }
    for field in fields { names.push(field.type.name()) }
  }

  names
}

fn count_shape(
  shape: Shape,
  counts: Map<Text, Count>,
  max_bits: Size,
  listings: ProofOnly<Listings>,
) -> Count {
  proved require allows_its_example(shape), match_in_size(counts, listings, max_bits)
  proved require every case in 0..case_count(shape) {
    every field in fields_of(shape, case) { counts.has(innermost_name(field.type)) }
  }

  claim if any case in 0..case_count(shape) { is_possible(fields_of(shape, case), counts) } {
    result is not :empty
  }

  claim (result is :unbounded) == is_unbounded_shape(shape, counts)
  claim result.allows(shape_listing(shape, listings).size, max_bits)

  if shape is :primitive(range, _) {
    return match range {
      :exactly(number) => counted(number, max_bits)
      :unbounded => :unbounded
    }
  }

  var sum = Count.empty
  for case in 0..shape.case_count() {
    invariant (sum is :unbounded)
      == any earlier in 0..case { is_unbounded_case(fields_of(shape, earlier), counts) }
    invariant sum.allows(cases_listing(shape, case, listings).size, max_bits)

    sum = sum.plus(count_fields(shape.fields(case), counts, max_bits, listings), max_bits)
  }

  sum
}

fn count_fields(
  fields: [Field],
  counts: Map<Text, Count>,
  max_bits: Size,
  listings: ProofOnly<Listings>,
) -> Count {
  proved require match_in_size(counts, listings, max_bits)
  proved require every field in fields { counts.has(innermost_name(field.type)) }
  claim (result is :empty) == not is_possible(fields, counts)
  claim (result is :unbounded) == is_unbounded_case(fields, counts)
  claim result.allows(rows_listing(fields, listings).size, max_bits)

  var product = counted(one(), max_bits)
  for at, field in fields {
    invariant (product is :empty) == not is_possible(fields[..at], counts)
    invariant product.allows(rows_listing(fields[..at], listings).size, max_bits)

    product = product.times(count_type(field.type, counts, max_bits, listings), max_bits)
  }

  product
}

fn count_type(
  type: Type,
  counts: Map<Text, Count>,
  max_bits: Size,
  listings: ProofOnly<Listings>,
) -> Count {
  proved require counts.has(innermost_name(type)), match_in_size(counts, listings, max_bits)
  claim (result is :empty) == is_marked_empty(type, counts)
  claim (result is :unbounded) == is_unbounded_type(type, counts)
  claim result.allows(type_listing(type, listings).size, max_bits)

  // Each option adds one value, which is `none`.
  var inner: read Type = type, options = Count.empty
  loop {
    invariant innermost_name(inner) == innermost_name(type)
    invariant is_unbounded_type(inner, counts) == is_unbounded_type(type, counts)
    invariant options.stands_for(
      type_listing(type, listings).size - type_listing(inner, listings).size,
      max_bits,
    )

    prove if inner is :list(item) { counts.has(innermost_name(item)) }
    match inner {
      :named(name) => return options.plus(counts[name], max_bits)
      :list(:named(name)) if counts[name] is :empty => {
        return options.plus(counted(one(), max_bits), max_bits)
      }
      :list(_) => return :unbounded
      :option(next) => inner = next
    }

    options = options.plus(counted(one(), max_bits), max_bits)
  }
}

fn Count.plus(self, other: Count, max_bits: Size) -> Count {
  match (self, other) {
    (:empty, _) => other
    (_, :empty) => self
    (:unbounded, _) | (_, :unbounded) => :unbounded
    (:finite_but_huge, _) | (_, :finite_but_huge) => :finite_but_huge
    (:finite(a), :finite(b)) => counted(a.add(b), max_bits)
  }
}

fn Count.times(self, other: Count, max_bits: Size) -> Count {
  match (self, other) {
    (:empty, _) | (_, :empty) => :empty
    (:unbounded, _) | (_, :unbounded) => :unbounded
    (:finite_but_huge, _) | (_, :finite_but_huge) => :finite_but_huge
    (:finite(a), :finite(b)) => counted(a.mul(b), max_bits)
  }
}

fn counted(take number: big.Nat, max_bits: Size) -> Count {
  claim if (old number).value() > 0 { result.stands_for((old number).value(), max_bits) }

  proof bits_bound_size(number, max_bits)
  if number.bit_length() > max_bits { :finite_but_huge } else { :finite(number) }
}
