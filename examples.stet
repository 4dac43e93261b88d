// Finds a smallest value of each type, by Knuth's generalization of Dijkstra's algorithm.
//
// Every case of every type starts as a draft, which is filled in field by field. A draft waits
// whenever a field's type has no example yet. A value has more nodes than any of its parts, so
// nothing that's still waiting can beat the smallest complete draft, and that one becomes its
// type's example. Drafts that are left waiting at the end can never be completed.

part of inhabit

// A smallest value of a type, and the number of nodes in it. A few dozen definitions that each hold
// the last one twice are enough for that number to outgrow an Int.
pub data Example { value: Frozen<Value>, nodes: big.Nat }

// A case of the type `owner`, with smallest values for its first few fields.
type Draft { owner: Text, case: Size, members: List<Member>, nodes: big.Nat }

type Drafts {
  complete: Heap<Draft> = Heap(),
  waiting: Map<Text, List<Draft>> = Map(),  // The key is the type that the next field needs.
}

// Returns a smallest value of each type that has one, so a type is missing only if it's empty. If
// several cases of a variant are equally small, the one that was defined first is used.
pub fn Schema.examples(self) -> Map<Text, Example> {
  var examples = Map<Text, Example>(), drafts = Drafts {}
  for owner, shape in @shapes {
    for case in 0..shape.case_count() {
      drafts.advance(@shapes, examples, Draft { owner, case, members: [], nodes: one() })
    }
  }

  while drafts.complete.pop(comes_first) is some(draft) {
    if examples.has(draft.owner) { continue }
    owner = draft.owner
    examples[owner] = draft.into_example(@shapes[owner])
    woken = drafts.waiting.swap_remove(owner) else continue
    for other in take woken { drafts.advance(@shapes, examples, other) }
  }

  examples
}

// Fills in as many of the draft's fields as the examples allow, and files it as complete or
// waiting.
fn Drafts.advance(
  edit self,
  shapes: Map<Text, Shape>,
  examples: Map<Text, Example>,
  take draft: Draft,
) {
  fields = shapes[draft.owner].fields(draft.case)
  while fields.get(draft.members.size) is some(next) {
    match next.type {
      :option(_) => draft.fill(next.name, Frozen.of(Value.absent), one())
      :list(_) => draft.fill(next.name, Frozen.of(Value.list([])), one())
      :named(name) => {
        example = examples.get(name) else return @waiting.get_or_insert(name, []).push(draft)
        draft.fill(next.name, example.value, example.nodes)
      }
    }
  }

  @complete.push(draft, comes_first)
}

fn Draft.fill(edit self, name: Str, take value: Frozen<Value>, nodes: big.Nat) {
  @members.push(Member { name, value })
  @nodes = @nodes.add(nodes)
}

fn Draft.into_example(take self, shape: Shape) -> Example {
  value: Value = match shape {
    :primitive(_, literal) => :primitive(@owner, literal)
    :record(_) => :record(@owner, @members)
    :variant(cases) => :variant(@owner, cases[@case].name, @members)
  }

  Example { value: Frozen.of(value), nodes: @nodes }
}

fn comes_first(a: Draft, b: Draft) -> Bool {
  order = a.nodes.compare(b.nodes)
  order < 0 or (order == 0 and a.case < b.case)
}

fn one() -> big.Nat { big.Nat.from_u64(1) }
