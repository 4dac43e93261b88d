// Orders the graph's nodes, so that each comes after all that its edges lead to.

part of dag

// A node that isn't listed yet, though the ends of its first `checked` edges are.
type Pending { node: Size, checked: Size = 0 }

// Lists every node after all that its edges lead to. Of those that could come next, the lowest
// number does.
pub fn Dag.ends_first(self) -> List<Size> {
  claim every node: Size { result.has(node) == (node < @size()) }
  claim @is_listed_in_turn(result)

  var listed = List<Size>(), is_listed = List.filled(@outgoing.size, false)
  var ready = Heap<Pending>()
  var waiting = List.filled(@outgoing.size, List<Pending>())  // By the node that each waits for.
  for node in 0..@outgoing.size {
    invariant is_heap(ready.items(), is_lower)
    invariant every pending in ready.items() { pending.is_sound(self, is_listed) }
    invariant every done in 0..node { has_pending(ready.items(), done) }

    ready.push(Pending { node }, is_lower)
  }

  loop {
    invariant is_heap(ready.items(), is_lower)
    invariant every pending in ready.items() { pending.is_sound(self, is_listed) }
    invariant @are_marked(is_listed, listed)
    invariant @are_waiting(waiting, is_listed)
    invariant @are_covered(ready.items(), waiting, is_listed)
    invariant @is_listed_in_turn(listed)
    decreases (@size() - listed.size, ready.size)

    spec before = ready.items()
    var pending = ready.pop(is_lower) else {
      proof all_are_listed(self, waiting, is_listed)
      return listed
    }

    if pending.check(self, is_listed) is some(needed) {
      waiting[needed].push(pending)
    } else if not is_listed[pending.node] {
      proof lowest_is_next(self, before, waiting, is_listed, listed, pending)
      proof listing_grows(self, listed, pending.node)
      is_listed[pending.node] = true
      listed.push(pending.node)
      proof pigeonhole_in_range(listed, node => node, 0, @size())
      wake(edit ready, edit waiting, pending.node)
    }
  }
}

// Makes all that were waiting for a node ready.
fn wake(edit ready: Heap<Pending>, edit waiting: List<List<Pending>>, node: Size) {
  proved require is_heap(ready.items(), is_lower), node < waiting.size
  claim is_heap(ready.items(), is_lower)
  claim waiting == (old waiting).with_item_at(node, [])
  claim every item in ready.items() {
    (old ready).items().has(item) or (old waiting)[node].has(item)
  }

  claim every other: Size {
    if is_pending((old ready).items(), old waiting, other) {
      is_pending(ready.items(), waiting, other)
    }
  }

  woken = replace(edit waiting[node], [])
  for at, item in woken {
    invariant every each in (old ready).items() { ready.items().has(each) }
    invariant every each in woken[..at] { ready.items().has(each) }

    ready.push(item, is_lower)
  }
}

// Gets past as many edges as it can. If any are left, it returns the node that the next leads to.
fn Pending.check(edit self, dag: Dag, is_listed: [Bool]) -> Size? {
  proved require @is_sound(dag, is_listed)
  claim @is_sound(dag, is_listed) and @node == old @node
  claim if result is some(node) {
    @needs(dag, node) and node < dag.size() and not is_listed[node]
  } else {
    @checked == dag.outgoing[@node].size
  }

  while dag.outgoing[@node].get(@checked) is some(edge) {
    if not is_listed[edge.to] { return edge.to }
    @checked += 1
  }

  none
}

fn is_lower(a: Pending, b: Pending) -> Bool { a.node < b.node }

// The rest of this file is only for claims.

pub spec fn Dag.could_come_next(self, listed: [Size], node: Int) -> Bool {
  0 <= node < @size()
    and not listed.has(node)
    and every edge in @outgoing[node] { listed.has(edge.to) }
}

pub spec fn Dag.comes_next(self, listed: [Size], node: Int) -> Bool {
  @could_come_next(listed, node) and every lower in 0..node { not @could_come_next(listed, lower) }
}

pub spec fn Dag.is_listed_in_turn(self, nodes: [Size]) -> Bool {
  every at, node in nodes { @comes_next(nodes[..at], node) }
}
