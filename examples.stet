// Finds a smallest value of each type, by Knuth's generalization of Dijkstra's algorithm.
//
// Every case of every type starts as a draft, which is filled in field by field. A draft waits
// whenever a field's type has no example yet. A value has more nodes than any of its parts, so
// nothing that's still waiting can beat the smallest complete draft, and that one becomes its
// type's example. Drafts that are left waiting at the end can never be completed.

part of inhabit

// A smallest value of a type, and the number of nodes in it. A few dozen definitions that each hold
// the last one twice are enough for that number to outgrow an Int.
pub data Example { value: Frozen<Value>, nodes: big.Nat }

// A case of the type `owner`, with smallest values for its first few fields.
type Draft { owner: Text, case: Size, members: List<Member>, nodes: big.Nat }

type Drafts {
  complete: Heap<Draft> = Heap(),
  waiting: Map<Text, List<Draft>> = Map(),  // The key is the type that the next field needs.
}

// Returns a smallest value of each type that has one, so a type is missing only if it's empty. If
// several cases of a variant are equally small, the one that was defined first is used.
pub fn Schema.examples(self) -> Map<Text, Example> {
  claim every name, example in result {
    is_smallest(@shapes, example.value, :named(name))
      and example.nodes.value() == node_count(example.value)
  }

  claim every name, example in result { wins_ties(@shapes, example.value, name) }
  claim every name, _ in @shapes { result.has(name) == has_value(@shapes, name) }

  var examples = Map<Text, Example>(), drafts = Drafts {}
  for owner, shape in @shapes {
    invariant drafts.are_sound(@shapes, examples)
    invariant every name, other in @shapes {
      if not _rest.has(name) {
        every case in 0..case_count(other) { drafts.cover(name, case) }
      }
    }

    spec before = drafts
    for case in 0..shape.case_count() {
      invariant drafts.are_sound(@shapes, examples)
      invariant drafts.keep(before)
      invariant every earlier in 0..case { drafts.cover(owner, earlier) }

      drafts.advance(@shapes, examples, Draft { owner, case, members: [], nodes: one() })
    }
  }

  loop {
    invariant are_smallest(@shapes, examples)
    invariant every name, example in examples { wins_ties(@shapes, example.value, name) }
    invariant drafts.are_sound(@shapes, examples)
    invariant drafts.cover_rest(@shapes, examples)
    invariant examples.size <= @shapes.size
    decreases (@shapes.size - examples.size, drafts.complete.size)

    spec before = drafts
    draft = drafts.complete.pop(comes_first) else {
      proof nothing_is_left(@shapes, examples, before)
      return examples
    }

    if examples.has(draft.owner) { continue }
    proof first_is_smallest(@shapes, examples, before, draft)
    owner = draft.owner
    examples[owner] = draft.into_example(@shapes)
    proof pigeonhole(examples.keys(), name => name, @shapes.keys())
    woken = drafts.waiting.swap_remove(owner) else continue
    drafts.advance_all(@shapes, examples, woken)
  }
}

fn Drafts.advance_all(
  edit self,
  shapes: Map<Text, Shape>,
  examples: Map<Text, Example>,
  take woken: List<Draft>,
) {
  proved require are_smallest(shapes, examples), @are_sound(shapes, examples)
  proved require every draft in woken { draft.is_sound(shapes) }
  claim @are_sound(shapes, examples) and @keep(old self)
  claim every draft in old woken { @cover(draft.owner, draft.case) }

  for draft in take woken { @advance(shapes, examples, draft) }
}

// Fills in as many of the draft's fields as the examples allow, and files it as complete or
// waiting.
fn Drafts.advance(
  edit self,
  shapes: Map<Text, Shape>,
  examples: Map<Text, Example>,
  take draft: Draft,
) {
  proved require are_smallest(shapes, examples), @are_sound(shapes, examples)
  proved require draft.is_sound(shapes)
  claim @are_sound(shapes, examples) and @keep(old self)
  claim @cover(old draft.owner, old draft.case)

  if draft.fill(shapes, examples) is some(needed) {
    @waiting.get_or_insert(needed, []).push(draft)
  } else {
    @complete.push(draft, comes_first)
  }
}

// Fills in as many fields as the examples allow. If any are left, it returns the type that the next
// one needs.
fn Draft.fill(edit self, shapes: Map<Text, Shape>, examples: Map<Text, Example>) -> Text? {
  proved require are_smallest(shapes, examples), @is_sound(shapes)
  claim @is_sound(shapes) and @owner == old @owner and @case == old @case
  claim if result is some(name) {
    @needs(shapes, name) and not examples.has(name)
  } else {
    @is_complete(shapes)
  }

  fields = shapes[@owner].fields(@case)
  while fields.get(@members.size) is some(next) {
    example = match next.type {
      :option(_) => Example { value: Frozen.of(Value.absent), nodes: one() }
      :list(_) => Example { value: Frozen.of(Value.list([])), nodes: one() }
      :named(name) => examples.get(name) else return name
    }

    prove is_smallest(shapes, example.value, next.type)
    @members.push(Member { name: next.name, value: example.value })
    @nodes = @nodes.add(example.nodes)
  }

  none
}

fn Draft.into_example(take self, shapes: Map<Text, Shape>) -> Example {
  proved require @is_sound(shapes), @is_complete(shapes)
  claim conforms(shapes, result.value, :named(old @owner))
  claim case_of(shapes, old @owner, result.value) <= old @case
  claim result.nodes.value() == node_count(result.value)
  claim result.nodes.value() == (old @nodes).value()

  value: Value = match shapes[@owner] {
    :primitive(_, literal) => :primitive(@owner, literal)
    :record(_) => :record(@owner, @members)
    :variant(cases) => :variant(@owner, cases[@case].name, @members)
  }

  Example { value: Frozen.of(value), nodes: @nodes }
}

fn comes_first(a: Draft, b: Draft) -> Bool {
  order = a.nodes.compare(b.nodes)
  order < 0 or (order == 0 and a.case < b.case)
}

fn one() -> big.Nat { big.Nat.from_u64(1) }
