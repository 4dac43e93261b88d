// Draws schemas in which no type shares loops with more than nine others, and lays each out with
// lists that are drawn too. NOTES.md promises five seconds for all such schemas.

import inhabit { LayoutProblem, Place }
import random
import tasks

import ./support/graphs { Graph, check, check_order, graph_of, long, place, schema_of }

const largest_loop = 10

// Which list a field is in.
type Wish = nothing | demanded_pointer | demanded_inline | published_pointer | published_inline

// Returns whether the demands were refused. The types are defined in the graph's order, and a
// smaller schema gets its share of the five seconds.
fn is_refused(what: Str, graph: Graph, edit rng: random.Rng, wish: fn(Int, Int) -> Wish) -> Bool {
  var lists = List.filled(Wish.all.size, List<Place>()), fields = 0
  for owner, targets in graph {
    fields += targets.size
    for number in 0..targets.size { lists[Int(wish(owner, number))].push(place(owner, number)) }
  }

  check(graph.size <= long and fields <= 2 * long, "size of {what}")
  limits = tasks.Limits { cpu: :total(5s * max(graph.size, fields / 2) / long) }
  schema = schema_of(graph, :forward, edit rng)
  drop_spare = rng.below(2) == 0
  layout = tasks.isolated(limits: limits, () => {
    schema.layout(lists[1], lists[2], lists[3], lists[4], drop_spare)
  }) catch problem {
    match problem {
      LayoutProblem(_) => return true
      tasks.StopReport(report) => panic("{what}: {report}")
    }
  }

  check_order(graph, layout, what)
  false
}

// They're usually all the same, since a mix tends to break a schema into short pieces.
fn random_wishes(edit rng: random.Rng, count: Size) -> List<Wish> {
  usual = Wish.all[rng.below(Wish.all.size)]
  is_mixed = rng.below(4) == 0
  List.filled_by(count, _ => if is_mixed { Wish.all[rng.below(Wish.all.size)] } else { usual })
}

// Up to ten lanes of types, side by side. A row has one type from each. In some lanes, each type
// holds the one in the next row. Each also holds a type in the next lane: either in its own row,
// which makes the row a loop, or in the row that mirrors it, which makes no loop at all.
fn lanes(seed: u64, size: Size) {
  var rng = random.new(seed)
  width = 2 + rng.below(largest_loop - 1)
  rows = size / width
  has_loops = rng.below(2) == 0
  is_chain = List.filled_by(width, _ => not has_loops or rng.below(3) == 0)

  // The types are defined a lane or a row at a time, and each lane from either end.
  var turns = List.filled_by(width, lane => lane)
  rng.shuffle(edit turns)
  is_by_lane = rng.below(2) == 0
  is_backward = List.filled_by(width, _ => rng.below(2) == 0)
  types = List.filled_by(width, lane => List.filled_by(rows, row => {
    step = if is_backward[lane] { rows - 1 - row } else { row }
    if is_by_lane { turns[lane] * rows + step } else { step * width + turns[lane] }
  }))

  var graph = List.filled(rows * width, List<Int>())
  var wishes = List.filled(rows * width, List<Wish>())
  along = random_wishes(edit rng, width)
  across = random_wishes(edit rng, width)
  for lane in 0..width {
    for row, owner in types[lane] {
      if is_chain[lane] and row + 1 < rows {
        graph[owner].push(types[lane][row + 1])
        wishes[owner].push(along[lane])
      }

      if has_loops or lane + 1 < width {
        graph[owner].push(types[(lane + 1) % width][if has_loops { row } else { rows - 1 - row }])
        wishes[owner].push(across[lane])
      }
    }
  }

  what = "the lanes from seed {seed}"
  was_refused = is_refused(what, graph, edit rng, (owner, number) => wishes[owner][number])
  check(was_refused == (has_loops and across.all(wish => wish is :demanded_inline)), what)
}

// One small loop has all the fields. They lead around it, or else to the types outside it.
fn wide_loop(wish: Wish, outside: Size, edit rng: random.Rng) {
  width = 4 + rng.below(largest_loop - 3)
  graph = graph_of(width + outside, at => {
    List.filled_by(if at < width { 2 * long / width } else { 0 }, number => {
      if number % 2 == 0 or outside == 0 { (at + 1) % width } else { width + rng.below(outside) }
    })
  })

  what = "a wide loop with {outside} types outside it, and the wish {wish.name}"
  check(is_refused(what, graph, edit rng, (_, _) => wish) == (wish is :demanded_inline), what)
}

// A loop of six, in the middle of a chain of loops of two. Half of all the fields close it.
fn busy_link(seed: u64, size: Size) {
  var rng = random.new(seed)
  half = (size - 6) / 2

  // The loop's types and the two sides of the chain are defined in any order.
  var parts = List.filled(6, 1) + [half, half], turns = List.filled_by(8, part => part)
  rng.shuffle(edit turns)
  starts = List.filled_by(8, part => turns[..turns.find(part) else 0].sum(each => parts[each]))
  var graph = List.filled(parts.sum(), List<Int>()), wishes = List.filled(parts.sum(), List<Wish>())
  for at in 0..6 {
    count = if at == 5 { 2 * size } else { 1 }
    graph[starts[at]] = List.filled(count, starts[(at + 1) % 6])
    wishes[starts[at]] = List.filled(count, if at == 5 { Wish.nothing } else { :published_inline })
  }

  // The fields that are demanded inline lead away from its first type, and toward its last.
  var sides = [6, 7].map(part => List.filled_by(half, at => starts[part] + at))
  for edit side in sides {
    if rng.below(2) == 0 { side.reverse() }
  }

  left = [starts[0]] + sides[0]
  right = sides[1] + [starts[5]]
  for at in 0..half {
    for (from, to) in [(left[at], left[at + 1]), (right[at], right[at + 1])] {
      graph[from].push(to)
      wishes[from].push(:demanded_inline)
      graph[to].push(from)
      wishes[to].push(:nothing)
    }
  }

  what = "the busy link from seed {seed}"
  check(not is_refused(what, graph, edit rng, (owner, number) => wishes[owner][number]), what)
}

// Hundreds of chains, where the end of each holds the starts of all those before it. A search would
// move a whole chain for each of those fields. The last type may hold itself.
fn stacked_chains(has_loop: Bool, edit rng: random.Rng) {
  count = 630
  length = 315
  first_end = count * length

  // The ends are defined last and in turn, and the other types in any order.
  var types = List.filled_by(first_end, at => at)
  rng.shuffle(edit types)
  var graph = List.filled(first_end, List<Int>())
  for at, owner in types {
    graph[owner] = [if (at + 1) % length > 0 { types[at + 1] } else { first_end + at / length }]
  }

  for chain in 0..count {
    graph.push(List.filled_by(chain, earlier => types[earlier * length]))
  }

  if has_loop { graph.push([graph.size]) }

  what = "the stacked chains"
  check(is_refused(what, graph, edit rng, (_, _) => :demanded_inline) == has_loop, what)
}

fn main() {
  for seed in u64(0)..40 { lanes(seed, long / 5) }
  for seed in u64(40)..43 { lanes(seed, long) }
  for seed in u64(0)..8 { busy_link(seed, long / 10) }

  var rng = random.new(1)
  for wish in Wish.all {
    for outside in [0, long - largest_loop] { wide_loop(wish, outside, edit rng) }
  }

  for has_loop in [false, true] { stacked_chains(has_loop, edit rng) }
}
