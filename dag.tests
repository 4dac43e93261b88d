test "a node is listed after all that it leads to, and otherwise as early as its number allows" {
  var dag = Dag.new(5)
  for (from, to) in [(0, 3), (0, 2), (2, 4), (0, 2)] {
    expect dag.add(Edge { id: 0, from, to }) is none
  }

  expect dag.ends_first().keys() == [1, 3, 4, 2, 0]
  expect Dag.new(0).ends_first().is_empty()
}
