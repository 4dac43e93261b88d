// Why the search in inhabited.stet finds just the types that have a value.

part of inhabit

spec fn Candidate.fields(self, shapes: Map<Text, Shape>) -> [Field] {
  if shapes.get(@owner) is some(shape) { fields_of(shape, @case) } else { [] }
}

spec fn can_be_filled(shapes: Map<Text, Shape>, field: Field) -> Bool {
  if field.type is :named(name) { has_value(shapes, name) }
}

// The candidate is for a real case, and each field that it has got past can be given a value.
spec fn Candidate.is_sound(self, shapes: Map<Text, Shape>) -> Bool {
  fields = @fields(shapes)
  shapes.get(@owner) is some(shape)
    and @case < case_count(shape)
    and @checked <= fields.size
    and every i in 0..@checked { can_be_filled(shapes, fields[i]) }
}

spec fn Candidate.needs(self, shapes: Map<Text, Shape>, name: Text) -> Bool {
  @fields(shapes).get(@checked) is some(next) and next.type is :named(needed) and needed == name
}

// Each candidate is sound, and is filed in the right place.
spec fn Candidates.are_sound(self, shapes: Map<Text, Shape>, found: Set<Text>) -> Bool {
  (every candidate in @ready { candidate.is_sound(shapes) }) and every name, waiting in @waiting {
    not found.has(name) and every candidate in waiting {
      candidate.is_sound(shapes) and candidate.needs(shapes, name)
    }
  }
}

spec fn has_candidate(candidates: [Candidate], owner: Text, case: Int) -> Bool {
  any candidate in candidates { candidate.owner == owner and candidate.case == case }
}

spec fn Candidates.cover(self, owner: Text, case: Int) -> Bool {
  has_candidate(@ready, owner, case)
    or any _, waiting in @waiting { has_candidate(waiting, owner, case) }
}

// There's a candidate for every case of each type that hasn't been found.
spec fn Candidates.cover_rest(self, shapes: Map<Text, Shape>, found: Set<Text>) -> Bool {
  every name, shape in shapes {
    found.has(name) or every case in 0..case_count(shape) { @cover(name, case) }
  }
}

proof fn case_gives_value(shapes: Map<Text, Shape>, owner: Text, case: Int) {
  require every _, shape in shapes { allows_its_example(shape) }
  require shapes.has(owner), 0 <= case < case_count(shapes[owner])
  require every field in fields_of(shapes[owner], case) { can_be_filled(shapes, field) }
  claim has_value(shapes, owner)

  fields = fields_of(shapes[owner], case)
  prove every field in fields {
    if field.type is :named(_) { has_instance(shapes, field.type) }
  } by {
    instances_match_values(shapes, innermost_name(field.type))
  }

  if shapes[owner] is :primitive(_, _) {
    prove is_instance(shapes, :primitive(0), :named(owner))
  } else {
    fields_have_instances(shapes, fields)
    prove every row: Listing {
      if are_instances(shapes, row.instances, fields) { has_instance(shapes, :named(owner)) }
    } by {
      prove is_instance(shapes, :case(case, row.instances), :named(owner))
    }
  }

  // That made an Instance, and a type that has one also has a Value.
  instances_match_values(shapes, owner)
}

// If a value's type wasn't found, its case's candidate is waiting for the type of one of its
// members. That wasn't found either, and so on forever, which no finite value allows.
proof fn value_is_found(
  shapes: Map<Text, Shape>,
  found: Set<Text>,
  candidates: Candidates,
  name: Text,
  value: Value,
) {
  require candidates.are_sound(shapes, found), candidates.cover_rest(shapes, found)
  require candidates.ready.size == 0, shapes.has(name), conforms(shapes, value, :named(name))
  claim found.has(name)
  decreases node_count(value)

  case = case_of(shapes, name, value)
  prove found.has(name) or candidates.cover(name, case)
  prove every needed, waiting in candidates.waiting {
    every candidate in waiting { candidate.owner != name or candidate.case != case }
  } by {
    if candidate.owner == name and candidate.case == case {
      value_is_found(shapes, found, candidates, needed, members_of(value)[candidate.checked].value)
    }
  }
}

proof fn nothing_is_missed(shapes: Map<Text, Shape>, found: Set<Text>, candidates: Candidates) {
  require candidates.are_sound(shapes, found), candidates.cover_rest(shapes, found)
  require candidates.ready.size == 0
  claim every name: Text {
    every value: Value {
      if conforms(shapes, value, :named(name)) { found.has(name) }
    }
  } by {
    value_is_found(shapes, found, candidates, name, value)
  }
}
