// Why Values and Instances agree on which types are empty.

part of inhabit

pub proof fn instances_match_values(shapes: Map<Text, Shape>, name: Text) {
  require fits_in_a_type(name), every _, shape in shapes { allows_its_example(shape) }
  claim has_instance(shapes, :named(name)) == has_value(shapes, name)

  prove every value: Value {
    if conforms(shapes, value, :named(name)) { has_instance(shapes, :named(name)) }
  } by {
    value_gives_instance(shapes, value, :named(name))
  }

  prove every instance: Instance {
    if is_instance(shapes, instance, :named(name)) { has_value(shapes, name) }
  } by {
    instance_gives_value(shapes, instance, :named(name))
  }
}

// An instance with the same cases as the value, and nothing in its options and lists.
spec fn instance_like(shapes: Map<Text, Shape>, value: Value) -> Instance {
  match value {
    :primitive(_, _) => :primitive(0)
    :absent | :present(_) => :absent
    :list(_) => :list([])
    :record(name, members) | :variant(name, _, members) => {
      :case(
        case_of(shapes, name, value),
        members.map(member => instance_like(shapes, member.value)),
      )
    }
  }
}

proof fn value_gives_instance(shapes: Map<Text, Shape>, value: Value, type: Type) {
  require every _, shape in shapes { allows_its_example(shape) }
  require conforms(shapes, value, type)
  claim is_instance(shapes, instance_like(shapes, value), type)
  decreases node_count(value)

  if type is :named(name) {
    members = members_of(value)
    fields = fields_of(shapes[name], case_of(shapes, name, value))
    prove every i in 0..members.size {
      is_instance(shapes, instance_like(shapes, members[i].value), fields[i].type)
    } by {
      value_gives_instance(shapes, members[i].value, fields[i].type)
    }
  }
}

// The same, the other way around.
spec fn value_like(shapes: Map<Text, Shape>, instance: Instance, type: Type) -> Value {
  :named(name) = type else return if type is :list(_) { :list([]) } else { :absent }
  match (shapes.get(name), instance) {
    (some(:primitive(_, literal)), _) => :primitive(name, literal)
    (some(:record(fields)), :case(_, members)) =>
      :record(name, members_like(shapes, members, fields, fields.size))
    (some(:variant(cases)), :case(at, members)) if 0 <= at < cases.size => {
      :variant(
        name,
        cases[at].name,
        members_like(shapes, members, cases[at].fields, cases[at].fields.size),
      )
    }
    else => :absent
  }
}

spec fn members_like(
  shapes: Map<Text, Shape>,
  members: [Instance],
  fields: [Field],
  end: Int,
) -> [Member] {
  claim result.size <= max(end, 0)

  if end <= 0 or end > members.size or end > fields.size { return [] }
  value = value_like(shapes, members[end - 1], fields[end - 1].type)
  members_like(shapes, members, fields, end - 1)
    + [Member { name: fields[end - 1].name, value: Frozen.of(value) }]
}

proof fn instance_gives_value(shapes: Map<Text, Shape>, instance: Instance, type: Type) {
  require is_instance(shapes, instance, type)
  claim conforms(shapes, value_like(shapes, instance, type), type)

  if type is :named(name) and instance is :case(case, members) {
    fields = fields_of(shapes[name], case)
    instances_give_members(shapes, members, fields, fields.size)
  }
}

proof fn instances_give_members(
  shapes: Map<Text, Shape>,
  members: [Instance],
  fields: [Field],
  end: Int,
) {
  require are_instances(shapes, members, fields), 0 <= end <= fields.size
  claim members_conform(shapes, members_like(shapes, members, fields, end), fields[..end])

  if end > 0 {
    instances_give_members(shapes, members, fields, end - 1)
    instance_gives_value(shapes, members[end - 1], fields[end - 1].type)
  }
}
