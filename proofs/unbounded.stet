// Why a type that's counted as :unbounded has infinitely many values.
//
// Such a type *grows*, which means that it has values of any weight. So does one that can hold a
// type that grows, or that can hold itself.

part of inhabit

spec fn weight(instance: Instance) -> Int {
  claim result >= 1

  match instance {
    :primitive(number) => 1 + max(number, 0)
    :absent => 1
    :present(inner) => 1 + weight(inner)
    :case(_, parts) | :list(parts) => 1 + parts.sum(each => weight(each))
  }
}

spec fn reaches(shapes: Map<Text, Shape>, type: Type, least: Int) -> Bool {
  any instance: Instance {
    is_instance(shapes, instance, type) and weight(instance) >= least
  }
}

// Unlike `every least: Int`, an `every` over this goes past 64 bits.
spec data Bound { least: Int }

spec fn grows(shapes: Map<Text, Shape>, type: Type) -> Bool {
  every bound: Bound { reaches(shapes, type, bound.least) }
}

proof fn growth_reaches(shapes: Map<Text, Shape>, type: Type, least: Int) {
  require grows(shapes, type)
  claim reaches(shapes, type, least)
}

proof fn reached_by(shapes: Map<Text, Shape>, instance: Instance, type: Type, least: Int) {
  require is_instance(shapes, instance, type), weight(instance) >= least
  claim reaches(shapes, type, least)
}

// A value that's heavier than all of a listing's together can't be one of them.
proof fn growing_types_are_infinite(shapes: Map<Text, Shape>) {
  claim every name: Text {
    if grows(shapes, :named(name)) { is_infinite(shapes, name) }
  } by {
    prove every listing: Listing {
      any instance: Instance {
        is_instance(shapes, instance, :named(name)) and not listing.instances.has(instance)
      }
    } by {
      growth_reaches(shapes, :named(name), listing.instances.sum(each => weight(each)) + 1)
    }
  }
}

// Options and lists.

proof fn wrapper_reaches(shapes: Map<Text, Shape>, type: Type, least: Int) {
  require reaches(shapes, :named(innermost_name(type)), least)
  claim reaches(shapes, type, least)

  if type is :option(inner) | :list(inner) {
    wrapper_reaches(shapes, inner, least)
    prove every instance: Instance {
      if is_instance(shapes, instance, inner) and weight(instance) >= least {
        reaches(shapes, type, least)
      }
    } by {
      reached_by(
        shapes,
        if type is :list(_) { :list([instance]) } else { :present(instance) },
        type,
        least,
      )
    }
  }
}

proof fn list_reaches(shapes: Map<Text, Shape>, item: Type, least: Int) {
  require has_instance(shapes, item)
  claim reaches(shapes, :list(item), least)

  prove every instance: Instance {
    if is_instance(shapes, instance, item) { reaches(shapes, :list(item), least) }
  } by {
    reached_by(shapes, :list(range_list(0, least).map(_ => instance)), :list(item), least)
  }
}

proof fn wrapper_has_instance(shapes: Map<Text, Shape>, type: Type) {
  require type is not :named(_)
  claim has_instance(shapes, type)

  prove is_instance(shapes, if type is :list(_) { :list([]) } else { :absent }, type)
}

proof fn unbounded_type_reaches(
  shapes: Map<Text, Shape>,
  counts: Map<Text, Count>,
  type: Type,
  least: Int,
) {
  require marks_types_without_instances(shapes, counts), is_unbounded_type(type, counts)
  require shapes.has(innermost_name(type))
  require if counts.get(innermost_name(type)) is some(:unbounded) {
    reaches(shapes, :named(innermost_name(type)), least)
  }

  claim reaches(shapes, type, least)

  if type is :option(inner) {
    unbounded_type_reaches(shapes, counts, inner, least)
    prove every instance: Instance {
      if is_instance(shapes, instance, inner) and weight(instance) >= least {
        reaches(shapes, type, least)
      }
    } by {
      reached_by(shapes, :present(instance), type, least)
    }
  }

  if type is :list(item) {
    if item is not :named(_) { wrapper_has_instance(shapes, item) }
    list_reaches(shapes, item, least)
  }
}

// Records and variants.

spec fn can_be_written(shapes: Map<Text, Shape>, fields: [Field]) -> Bool {
  every field in fields {
    if field.type is :named(_) { has_instance(shapes, field.type) }
  }
}

proof fn fields_have_instances(shapes: Map<Text, Shape>, fields: [Field]) {
  require can_be_written(shapes, fields)
  claim any row: Listing { are_instances(shapes, row.instances, fields) }

  if fields.last() is some(last) {
    others = fields[..fields.size - 1]
    fields_have_instances(shapes, others)
    if last.type is not :named(_) { wrapper_has_instance(shapes, last.type) }
    prove every start: Listing {
      every instance: Instance {
        if are_instances(shapes, start.instances, others)
            and is_instance(shapes, instance, last.type) {
          any row: Listing { are_instances(shapes, row.instances, fields) }
        }
      }
    } by {
      row_exists(shapes, Listing { instances: start.instances + [instance] }, fields)
    }
  } else {
    row_exists(shapes, Listing { instances: [] }, fields)
  }
}

proof fn row_exists(shapes: Map<Text, Shape>, found: Listing, fields: [Field]) {
  require are_instances(shapes, found.instances, fields)
  claim any row: Listing { are_instances(shapes, row.instances, fields) }
}

// A value is heavier than any of its members.
proof fn owner_reaches(shapes: Map<Text, Shape>, owner: Text, case: Int, at: Int, least: Int) {
  require shapes.has(owner), 0 <= case < case_count(shapes[owner])
  require can_be_written(shapes, fields_of(shapes[owner], case))
  require 0 <= at < fields_of(shapes[owner], case).size
  require reaches(shapes, fields_of(shapes[owner], case)[at].type, least)
  claim reaches(shapes, :named(owner), least + 1)

  fields = fields_of(shapes[owner], case)
  fields_have_instances(shapes, fields)
  prove every row: Listing {
    every member: Instance {
      if are_instances(shapes, row.instances, fields)
          and is_instance(shapes, member, fields[at].type)
          and weight(member) >= least {
        reaches(shapes, :named(owner), least + 1)
      }
    }
  } by {
    members = row.instances.with_item_at(at, member)
    prove weight(members[at]) <= members.sum(each => weight(each))
    reached_by(shapes, :case(case, members), :named(owner), least + 1)
  }
}

// The graph that `counts` walks.

// Whether the fields are of a case that can be written, and one of them uses `name`.
spec fn can_use(fields: [Field], inhabited: Set<Text>, name: Text) -> Bool {
  (every field in fields {
    if field.type is :named(needed) { inhabited.has(needed) }
  }) and any field in fields { innermost_name(field.type) == name }
}

spec fn are_used_by(shape: Shape, inhabited: Set<Text>, names: [Text]) -> Bool {
  every name: Text {
    names.has(name)
      == any case in 0..case_count(shape) { can_use(fields_of(shape, case), inhabited, name) }
  }
}

// The same, in terms of the schema alone.
spec fn can_hold(shapes: Map<Text, Shape>, owner: Text, name: Text) -> Bool {
  shapes.get(owner) is some(shape)
    and any case in 0..case_count(shape) { is_holding_case(shapes, fields_of(shape, case), name) }
}

spec fn is_holding_case(shapes: Map<Text, Shape>, fields: [Field], name: Text) -> Bool {
  can_be_written(shapes, fields) and any field in fields { innermost_name(field.type) == name }
}

spec fn are_holdings(shapes: Map<Text, Shape>, uses: walk.Graph) -> Bool {
  every owner: Text {
    every name: Text {
      walk.targets_of(uses, owner).has(name) == can_hold(shapes, owner, name)
    }
  }
}

proof fn names_are_defined(shapes: Map<Text, Shape>, shape: Shape, case: Int) {
  require uses_only(shape, shapes), 0 <= case < case_count(shape)
  claim every field in fields_of(shape, case) {
    if field.type is :named(needed) { shapes.has(needed) }
  }
}

proof fn uses_are_holdings(shapes: Map<Text, Shape>, inhabited: Set<Text>, uses: walk.Graph) {
  require every _, shape in shapes { allows_its_example(shape) and uses_only(shape, shapes) }
  require every name, _ in shapes {
    uses.has(name) and inhabited.has(name) == has_value(shapes, name)
  }

  require every owner, names in uses {
    shapes.has(owner) and are_used_by(shapes[owner], inhabited, names)
  }

  claim are_holdings(shapes, uses)

  prove every name, _ in shapes { inhabited.has(name) == has_instance(shapes, :named(name)) } by {
    instances_match_values(shapes, name)
  }

  prove every owner: Text {
    every name: Text {
      walk.targets_of(uses, owner).has(name) == can_hold(shapes, owner, name)
    }
  } by {
    if shapes.get(owner) is some(shape) {
      prove every case in 0..case_count(shape) {
        can_use(fields_of(shape, case), inhabited, name)
          == is_holding_case(shapes, fields_of(shape, case), name)
      } by {
        prove every field in fields_of(shape, case) {
          if field.type is :named(needed) { shapes.has(needed) }
        } by {
          names_are_defined(shapes, shape, case)
        }
      }
    }
  }
}

proof fn holder_reaches(shapes: Map<Text, Shape>, owner: Text, name: Text, least: Int) {
  require fits_in_a_type(owner), fits_in_a_type(name)
  require can_hold(shapes, owner, name), reaches(shapes, :named(name), least)
  claim reaches(shapes, :named(owner), least + 1)

  prove every case in 0..case_count(shapes[owner]) {
    every at, field in fields_of(shapes[owner], case) {
      if can_be_written(shapes, fields_of(shapes[owner], case))
          and innermost_name(field.type) == name {
        reaches(shapes, :named(owner), least + 1)
      }
    }
  } by {
    wrapper_reaches(shapes, field.type, least)
    owner_reaches(shapes, owner, case, at, least)
  }
}

spec fn each_holds_next(shapes: Map<Text, Shape>, names: [Text]) -> Bool {
  every i in 1..names.size { can_hold(shapes, names[i - 1], names[i]) }
}

proof fn route_reaches(shapes: Map<Text, Shape>, names: [Text], end: Int, least: Int) {
  require each_holds_next(shapes, names), 0 <= end < names.size, fits_in_a_type(names[end])
  require reaches(shapes, :named(names[end]), least)
  claim reaches(shapes, :named(names[0]), least + end)
  decreases end

  if end > 0 {
    holder_reaches(shapes, names[end - 1], names[end], least)
    route_reaches(shapes, names, end - 1, least + 1)
  }
}

// Each time around the loop makes a heavier value.
proof fn loop_reaches(shapes: Map<Text, Shape>, names: [Text], owner: Text, least: Int) {
  require names.size > 0, each_holds_next(shapes, names), names[names.size - 1] == owner
  require fits_in_a_type(owner), fits_in_a_type(names[0])
  require can_hold(shapes, owner, names[0]), has_instance(shapes, :named(owner))
  claim reaches(shapes, :named(owner), least)
  decreases max(least, 0)

  if least > 0 {
    loop_reaches(shapes, names, owner, least - 1)
    route_reaches(shapes, names, names.size - 1, least - 1)
    holder_reaches(shapes, owner, names[0], least - 1)
  }
}

// A type that isn't empty grows, or else comes after all the types that it can hold.
spec fn only_growing_types_loop(shapes: Map<Text, Shape>, order: Map<Text, Size>) -> Bool {
  every owner: Text {
    every name: Text {
      if can_hold(shapes, owner, name) and has_instance(shapes, :named(owner)) {
        walk.is_lower(order, name, owner) or grows(shapes, :named(owner))
      }
    }
  }
}

proof fn loops_grow(shapes: Map<Text, Shape>, uses: walk.Graph, order: Map<Text, Size>) {
  require are_holdings(shapes, uses)
  require every name, targets in uses {
    every target in targets {
      walk.is_lower(order, target, name)
        or any route: walk.Route { route.joins(target, name) and route.descends(uses, order) }
    }
  }

  claim only_growing_types_loop(shapes, order)

  prove every owner: Text {
    every name: Text {
      every route: walk.Route {
        if can_hold(shapes, owner, name)
            and has_instance(shapes, :named(owner))
            and route.joins(name, owner)
            and route.descends(uses, order) {
          grows(shapes, :named(owner))
        }
      }
    }
  } by {
    prove every bound: Bound { reaches(shapes, :named(owner), bound.least) } by {
      loop_reaches(shapes, route.names, owner, bound.least)
    }
  }
}

proof fn unbounded_shape_grows(
  shapes: Map<Text, Shape>,
  counts: Map<Text, Count>,
  order: Map<Text, Size>,
  owner: Text,
) {
  require every _, shape in shapes { allows_its_example(shape) and uses_only(shape, shapes) }
  require marks_empty_types(shapes, counts), only_growing_types_loop(shapes, order)
  require shapes.has(owner), has_value(shapes, owner)
  require every name: Text {
    if shapes.has(name)
        and walk.is_lower(order, name, owner)
        and counts.get(name) is some(:unbounded) {
      grows(shapes, :named(name))
    }
  }

  claim if is_unbounded_shape(shapes[owner], counts) { grows(shapes, :named(owner)) }

  empty_marks_are_true(shapes, counts)
  shape = shapes[owner]
  if grows(shapes, :named(owner)) or not is_unbounded_shape(shape, counts) { return }
  prove every bound: Bound { reaches(shapes, :named(owner), bound.least) } by {
    if shape is :primitive(:unbounded, _) {
      reached_by(shapes, :primitive(max(bound.least, 0)), :named(owner), bound.least)
    }

    prove every case in 0..case_count(shape) {
      every at, field in fields_of(shape, case) {
        if is_possible(fields_of(shape, case), counts) and is_unbounded_type(field.type, counts) {
          reaches(shapes, :named(owner), bound.least)
        }
      }
    } by {
      names_are_defined(shapes, shape, case)
      prove can_be_written(shapes, fields_of(shape, case))

      // The owner isn't on a loop, so the field's type was counted first, and its count is final.
      prove walk.is_lower(order, innermost_name(field.type), owner)
      unbounded_type_reaches(shapes, counts, field.type, bound.least - 1)
      owner_reaches(shapes, owner, case, at, bound.least - 1)
    }
  }
}
