import random

// The model, which follows every edge until it finds nothing new.
fn leads_to(edges: [Edge], start: Size, goal: Size) -> Bool {
  var reached = Set.of([start])
  loop {
    size = reached.size
    for edge in edges {
      if reached.has(edge.from) { reached.add(edge.to) }
    }

    if reached.size == size { return reached.has(goal) }
  }
}

fn Leveled.rises_along(self, edges: [Edge]) -> Bool {
  edges.all(edge => @levels[edge.from] < @levels[edge.to])
}

// Offers random edges to a graph that has none, and checks each answer against the model.
fn check_random_edges(edit graph: Leveled, edit rng: random.Rng) {
  size = graph.levels.size
  var kept = List<Edge>()
  for id in 0..3 * size {
    edge = Edge { id, from: rng.below(size), to: rng.below(size) }
    closes_loop = leads_to(kept, edge.to, edge.from)
    should_add = rng.below(4) > 0
    answer = if should_add { graph.add(edge) } else { graph.make_way(edge) }
    expect (answer is :refused(_)) == closes_loop
    if answer is :refused(edges) {
      expect edges[0] == edge and kept.count(each => edges.has(each)) == edges.size - 1
      expect edges.map(step => step.to) == edges[1..].map(step => step.from) + [edge.from]
    } else if should_add {
      kept.push(edge)
    }

    expect graph.rises_along(kept)
  }
}

test "an edge that would close a loop is refused, and the loop is returned" {
  var graph = Leveled.new(3)
  first = Edge { id: 0, from: 2, to: 1 }
  second = Edge { id: 1, from: 1, to: 0 }
  expect graph.add(second) is :accepted
  expect graph.add(first) is :accepted
  back = Edge { id: 2, from: 0, to: 2 }
  expect graph.add(back) == :refused([back, first, second])
  own = Edge { id: 3, from: 1, to: 1 }
  expect graph.add(own) == :refused([own])
  expect graph.add(Edge { id: 4, from: 2, to: 0 }) is :accepted
}

test "edges are refused just when a plain search finds a way back" (seed: u64) {
  var rng = random.new(seed)
  for size in [1, 2, 5, 10, 30] {
    var graph = Leveled.new(size)
    check_random_edges(edit graph, edit rng)
  }
}

test "that's so even if the levels are crowded at either end of their range" (seed: u64) {
  var rng = random.new(seed), graph = Leveled.new(20)
  for edit level in graph.levels {
    level = if rng.below(2) == 0 { horizon - rng.below(4) } else { rng.below(4) - horizon }
  }

  check_random_edges(edit graph, edit rng)
}

test "room is found for any number of nodes between the same two" {
  // Each node goes after the one before it, and before node 0.
  edges = List
    .filled_by(500, at => {
      [Edge { id: 0, from: at + 2, to: 0 }, Edge { id: 0, from: at + 1, to: at + 2 }]
    })
    .flat_map(pair => pair)

  var graph = Leveled.new(502)
  for edge in edges { expect graph.add(edge) is :accepted }
  expect graph.rises_along(edges)
}
