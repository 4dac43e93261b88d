// Finds the loop to report for an edge that the graph refused.

part of dag

// How many steps `loop_closed_by` may spend on searching without groups: up to about a second.
const max_steps = 4_000_000

// Returns a loop that a refused edge would close, beginning with the edge.
//
// Which of several loops a search finds depends on every edge that it was given before. Users see
// this one, and it mustn't change between releases. So it's the one that's found with no groups,
// unless that takes too long.
pub fn Dag.loop_closed_by(self, edge: Edge) -> List<Edge> {
  proved require @expects(edge), @would_close_loop(edge)
  claim @is_loop_with(edge, result)

  var search = @without_groups() else @searched
  prove @is_followed_by(search, edge)
  :refused(edges) = search.make_way(edge) else {
    proof search_finds_loop(self, search, edge)
    never
  }

  edges
}

// Gives all the edges to a new search, or returns none if that takes more than `max_steps`.
fn Dag.without_groups(self) -> Leveled? {
  claim if result is some(whole) {
    whole.size() == @size() and every edge: Edge { whole.has(edge) == @has(edge) }
  }

  var whole = Leveled.new(@outgoing.size)
  for node, edges in @outgoing {
    for at, edge in edges {
      invariant every other: Edge {
        whole.has(other) == (@has(other) and (other.from < node or edges[..at].has(other)))
      }

      proof held_edge_closes_no_loop(self, edge)
      _ = whole.add(edge)
      if whole.steps > max_steps { return none }
    }
  }

  whole
}
