// Finds which types have a value, without building any.
//
// Every case of every type starts as a candidate, which is checked field by field. A candidate
// waits whenever a field's type isn't yet known to have a value. One that gets past its last field
// shows that its own type has one. The search in examples.stet finds the same types, but it has to
// count their values' nodes, and those numbers can take far more memory than the schema does.

part of inhabit

// A case of the type `owner`, whose first `checked` fields are known to have values.
type Candidate { owner: Text, case: Size, checked: Size = 0 }

type Candidates {
  ready: List<Candidate>,
  waiting: Map<Text, List<Candidate>> = Map(),  // The key is the type that the next field needs.
}

fn Schema.inhabited(self) -> Set<Text> {
  claim every name in result { @shapes.has(name) }
  claim every name, _ in @shapes { result.has(name) == has_value(@shapes, name) }

  var found = Set<Text>(), candidates = Candidates { ready: all_candidates(@shapes) }
  loop {
    invariant every name in found { @shapes.has(name) and has_value(@shapes, name) }
    invariant candidates.are_sound(@shapes, found)
    invariant candidates.cover_rest(@shapes, found)
    invariant found.size <= @shapes.size
    decreases (@shapes.size - found.size, candidates.ready.size)

    spec before = candidates
    var candidate = candidates.ready.pop() else {
      proof nothing_is_missed(@shapes, found, before)
      return found
    }

    if candidate.check(@shapes, found) is some(needed) {
      candidates.waiting.get_or_insert(needed, []).push(candidate)
    } else if found.add(candidate.owner) {
      proof case_gives_value(@shapes, candidate.owner, candidate.case)
      proof pigeonhole(found.keys(), name => name, @shapes.keys())
      woken = candidates.waiting.swap_remove(candidate.owner) else continue
      candidates.ready.append(woken)
    }
  }
}

fn all_candidates(shapes: Map<Text, Shape>) -> List<Candidate> {
  claim every candidate in result { candidate.is_sound(shapes) }
  claim every name, shape in shapes {
    every case in 0..case_count(shape) { has_candidate(result, name, case) }
  }

  var candidates = List<Candidate>()
  for owner, shape in shapes {
    invariant every candidate in candidates { candidate.is_sound(shapes) }
    invariant every name, other in shapes {
      _rest.has(name)
        or every case in 0..case_count(other) { has_candidate(candidates, name, case) }
    }

    candidates.append(List.filled_by(shape.case_count(), case => Candidate { owner, case }))
  }

  candidates
}

// Gets past as many fields as it can. If any are left, it returns the type that the next one needs.
fn Candidate.check(edit self, shapes: Map<Text, Shape>, found: Set<Text>) -> Text? {
  proved require @is_sound(shapes), every name in found { has_value(shapes, name) }
  claim @is_sound(shapes) and @owner == old @owner and @case == old @case
  claim if result is some(name) {
    @needs(shapes, name) and not found.has(name)
  } else {
    @checked == @fields(shapes).size
  }

  fields = shapes[@owner].fields(@case)
  while fields.get(@checked) is some(next) {
    if next.type is :named(name) and not found.has(name) { return name }
    @checked += 1
  }

  none
}
