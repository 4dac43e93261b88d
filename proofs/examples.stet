// Why the search in examples.stet finds a smallest value of every type that has one.

part of inhabit

spec fn are_smallest(shapes: Map<Text, Shape>, examples: Map<Text, Example>) -> Bool {
  every name, example in examples {
    is_smallest(shapes, example.value, :named(name))
      and example.nodes.value() == node_count(example.value)
  }
}

spec fn Draft.fields(self, shapes: Map<Text, Shape>) -> [Field] {
  if shapes.get(@owner) is some(shape) { fields_of(shape, @case) } else { [] }
}

// The draft is for a real case, each member is as small as it can be, and the total is right.
spec fn Draft.is_sound(self, shapes: Map<Text, Shape>) -> Bool {
  fields = @fields(shapes)
  shapes.get(@owner) is some(shape)
    and @case < case_count(shape)
    and @members.size <= fields.size
    and @nodes.value() == 1 + @members.sum(member => node_count(member.value))
    and every i in 0..@members.size {
      @members[i].name == fields[i].name and is_smallest(shapes, @members[i].value, fields[i].type)
    }
}

spec fn Draft.is_complete(self, shapes: Map<Text, Shape>) -> Bool {
  @members.size == @fields(shapes).size
}

spec fn Draft.needs(self, shapes: Map<Text, Shape>, name: Text) -> Bool {
  @members.size < @fields(shapes).size and @fields(shapes)[@members.size].type == :named(name)
}

// Each draft is sound, and is filed in the right place.
spec fn Drafts.are_sound(self, shapes: Map<Text, Shape>, examples: Map<Text, Example>) -> Bool {
  is_heap(@complete.items(), comes_first)
    and (every draft in @complete.items() { draft.is_sound(shapes) and draft.is_complete(shapes) })
    and every name, drafts in @waiting {
      not examples.has(name)
        and every draft in drafts { draft.is_sound(shapes) and draft.needs(shapes, name) }
    }
}

spec fn has_draft(drafts: [Draft], owner: Text, case: Int) -> Bool {
  any draft in drafts { draft.owner == owner and draft.case == case }
}

// There's a draft for this case.
spec fn Drafts.cover(self, owner: Text, case: Int) -> Bool {
  has_draft(@complete.items(), owner, case)
    or any _, drafts in @waiting { has_draft(drafts, owner, case) }
}

// No case has lost its draft.
spec fn Drafts.keep(self, before: Drafts) -> Bool {
  every owner: Text {
    every case: Int {
      if before.cover(owner, case) { @cover(owner, case) }
    }
  }
}

// There's a draft for every case of each type that has no example.
spec fn Drafts.cover_rest(self, shapes: Map<Text, Shape>, examples: Map<Text, Example>) -> Bool {
  every name, shape in shapes {
    examples.has(name) or every case in 0..case_count(shape) { @cover(name, case) }
  }
}

spec fn Draft.is_no_worse(self, nodes: Int, case: Int) -> Bool {
  @nodes.value() < nodes or (@nodes.value() == nodes and @case <= case)
}

// The heart of the proof. Any value of a type with no example is no better than some complete
// draft. Either its own case's draft is complete, or that's waiting for the type of one of the
// value's members, and the same goes for that member.
proof fn some_draft_is_no_larger(
  shapes: Map<Text, Shape>,
  examples: Map<Text, Example>,
  drafts: Drafts,
  name: Text,
  value: Value,
) {
  require drafts.are_sound(shapes, examples), drafts.cover_rest(shapes, examples)
  require shapes.has(name), not examples.has(name), conforms(shapes, value, :named(name))
  claim any draft in drafts.complete.items() {
    draft.is_no_worse(node_count(value), case_of(shapes, name, value))
  }

  decreases node_count(value)

  members = members_of(value)
  case = case_of(shapes, name, value)
  prove drafts.cover(name, case)
  if drafts.complete.items().first_where(draft => draft.owner == name and draft.case == case)
      is some(draft) {
    draft_is_no_larger(shapes, draft, members)
  } else {
    prove every needed, waiting in drafts.waiting {
      every draft in waiting {
        if draft.owner == name and draft.case == case {
          any other in drafts.complete.items() { other.nodes.value() < node_count(value) }
        }
      }
    } by {
      member = members[draft.members.size]
      some_draft_is_no_larger(shapes, examples, drafts, needed, member.value)
    }
  }
}

proof fn draft_is_no_larger(shapes: Map<Text, Shape>, draft: Draft, members: [Member]) {
  require draft.is_sound(shapes), draft.is_complete(shapes)
  require members_conform(shapes, members, draft.fields(shapes))
  claim draft.nodes.value() <= 1 + members.sum(member => node_count(member.value))

  prove every i in 0..members.size {
    node_count(draft.members[i].value) <= node_count(members[i].value)
  }
}

proof fn first_is_smallest(
  shapes: Map<Text, Shape>,
  examples: Map<Text, Example>,
  drafts: Drafts,
  first: Draft,
) {
  require drafts.are_sound(shapes, examples), drafts.cover_rest(shapes, examples)
  require not examples.has(first.owner), is_minimum(first, drafts.complete.items(), comes_first)
  claim every value: Value {
    if conforms(shapes, value, :named(first.owner)) {
      first.is_no_worse(node_count(value), case_of(shapes, first.owner, value))
    }
  } by {
    some_draft_is_no_larger(shapes, examples, drafts, first.owner, value)
  }
}

proof fn nothing_is_left(shapes: Map<Text, Shape>, examples: Map<Text, Example>, drafts: Drafts) {
  require drafts.are_sound(shapes, examples), drafts.cover_rest(shapes, examples)
  require drafts.complete.items().size == 0
  claim every name: Text {
    every value: Value {
      if conforms(shapes, value, :named(name)) { examples.has(name) }
    }
  } by {
    if not examples.has(name) {
      some_draft_is_no_larger(shapes, examples, drafts, name, value)
    }
  }
}
