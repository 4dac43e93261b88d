// Why the graph's order of nodes is a layout's order of types.

part of inhabit

spec fn are_names_of(shapes: Map<Text, Shape>, nodes: [Size], names: [Text]) -> Bool {
  names.size == nodes.size
    and every i, node in nodes { node < shapes.size and names[i] == shapes.key_at(node) }
}

proof fn names_match_nodes(shapes: Map<Text, Shape>, nodes: [Size], names: [Text]) {
  require are_names_of(shapes, nodes, names)
  claim every node: Size {
    if node < shapes.size { nodes.has(node) == names.has(shapes.key_at(node)) }
  }
}

proof fn turns_agree(
  shapes: Map<Text, Shape>,
  nesting: Nesting,
  pointers: SpecSet<Place>,
  nodes: [Size],
  names: [Text],
  node: Size,
) {
  require nesting.is_of(shapes),
    nesting.follows(shapes, pointers),
    are_names_of(shapes, nodes, names),
    node < shapes.size

  spec name = shapes.key_at(node)
  claim could_come_next(shapes, pointers, names, name) == nesting.dag.could_come_next(nodes, node)

  names_match_nodes(shapes, nodes, names)
}

proof fn next_node_is_next_type(
  shapes: Map<Text, Shape>,
  nesting: Nesting,
  pointers: SpecSet<Place>,
  nodes: [Size],
  names: [Text],
  next: Size,
) {
  require nesting.is_of(shapes),
    nesting.follows(shapes, pointers),
    are_names_of(shapes, nodes, names)
  require next < shapes.size, nesting.dag.comes_next(nodes, next)
  claim comes_next(shapes, pointers, names, shapes.key_at(next))

  prove every node in 0..next + 1 {
    could_come_next(shapes, pointers, names, shapes.key_at(node))
      == nesting.dag.could_come_next(nodes, node)
  } by {
    turns_agree(shapes, nesting, pointers, nodes, names, node)
  }
}

proof fn orders_agree(
  shapes: Map<Text, Shape>,
  nesting: Nesting,
  pointers: SpecSet<Place>,
  nodes: [Size],
  names: [Text],
) {
  require nesting.is_of(shapes),
    nesting.follows(shapes, pointers),
    are_names_of(shapes, nodes, names)
  require nesting.dag.is_listed_in_turn(nodes),
    every node: Size { nodes.has(node) == (node < shapes.size) }
  claim is_writing_order(shapes, pointers, names)

  prove every at, name in names { comes_next(shapes, pointers, names[..at], name) } by {
    next_node_is_next_type(shapes, nesting, pointers, nodes[..at], names[..at], nodes[at])
  }
}
