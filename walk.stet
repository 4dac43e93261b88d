// A depth-first walk over a graph of names.

// Each name, with the names that its edges lead to.
pub type Graph = Map<Text, List<Text>>

// A name that the walk is inside, and how many of its edges have been followed.
type Visit { name: Text, followed: Size = 0 }

// Numbers the names in the order that a depth-first walk finishes them, which is also the order of
// the result's entries. An edge leads to a lower number unless it closes a loop.
pub fn finishing_order(graph: Graph) -> Map<Text, Size> {
  var finished = Map<Text, Size>(), entered = Set<Text>()
  for root, _ in graph {
    if not entered.add(root) { continue }
    var path: List<Visit> = [Visit { name: root }]
    while path.pop() is some(visit) {
      if graph[visit.name].get(visit.followed) is some(next) {
        path.push(Visit { name: visit.name, followed: visit.followed + 1 })
        if entered.add(next) { path.push(Visit { name: next }) }
      } else {
        finished[visit.name] = finished.size
      }
    }
  }

  finished
}
