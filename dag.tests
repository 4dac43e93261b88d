import random

fn edges_of(pairs: [(Size, Size)]) -> List<Edge> {
  List.filled_by(pairs.size, id => Edge { id, from: pairs[id].0, to: pairs[id].1 })
}

// Most lead a little way on, so that there are groups of several sizes.
fn random_edges(edit rng: random.Rng, size: Size) -> List<Edge> {
  List.filled_by(3 * size, id => {
    from = rng.below(size)
    step = if rng.below(4) == 0 { -rng.below(3) } else { rng.below(4) }
    Edge { id, from, to: (from + step).clamp(0, size - 1) }
  })
}

test "nodes are in one group just when they can reach each other" {
  groups = groups_of(6, edges_of([(0, 1), (1, 2), (2, 1), (2, 3), (3, 4), (4, 5), (5, 3), (0, 0)]))
  expect groups == [2, 1, 1, 0, 0, 0]
}

test "edges are refused just as they would be with no groups" (seed: u64) {
  var rng = random.new(seed)
  for size in [1, 2, 5, 10, 30] {
    edges = random_edges(edit rng, size)
    var dag = Dag.new(size, edges), whole = Leveled.new(size)
    for edge in edges {
      if rng.below(4) > 0 {
        expect (dag.add(edge) is :accepted) == (whole.add(edge) is :accepted)
      } else {
        expect (dag.make_way(edge) is :accepted) == (whole.make_way(edge) is :accepted)
      }
    }
  }
}

test "a refused edge's loop begins with the edge" {
  edges = edges_of([(3, 2), (2, 1), (1, 0), (0, 2)])
  var dag = Dag.new(4, edges)
  for edge in edges[..3] { expect dag.add(edge) is :accepted }
  expect dag.add(edges[3]) is :refused
  expect dag.loop_closed_by(edges[3]) == [edges[3], edges[1], edges[2]]
}

test "a node is listed after all that it leads to, and otherwise as early as its number allows" {
  edges = edges_of([(0, 3), (0, 2), (2, 4), (0, 2)])
  var dag = Dag.new(5, edges)
  for edge in edges { expect dag.add(edge) is :accepted }

  expect dag.ends_first() == [1, 3, 4, 2, 0]
  expect Dag.new(0, []).ends_first().is_empty()
}
