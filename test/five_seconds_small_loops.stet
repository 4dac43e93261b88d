// NOTES.md promises five seconds with any lists, for a schema in which no type shares loops with
// more than nine others. This draws such schemas, and their lists too.

import inhabit { Place }
import random

import ./support/checks { check, most_types }
import ./support/graphs { Graph, check_order, graph_of, place, schema_of }
import ./support/timing { Lists, timed_layout }

const largest_loop = 10

// Which list a field is in.
type Wish = nothing | demanded_pointer | demanded_inline | published_pointer | published_inline

fn add_wish(edit lists: Lists, wish: Wish, take field: Place) {
  match wish {
    :nothing => {}
    :demanded_pointer => lists.demanded_pointers.push(field)
    :demanded_inline => lists.demanded_inline.push(field)
    :published_pointer => lists.published_pointers.push(field)
    :published_inline => lists.published_inline.push(field)
  }
}

// Returns whether the demands were refused. The types are defined in the graph's order, and a
// smaller schema gets its share of the five seconds.
fn is_refused(what: Str, graph: Graph, edit rng: random.Rng, wish: fn(Int, Int) -> Wish) -> Bool {
  var lists = Lists {}, fields = 0
  for owner, targets in graph {
    fields += targets.size
    for number in 0..targets.size {
      add_wish(edit lists, wish(owner, number), place(owner, number))
    }
  }

  check(graph.size <= most_types and fields <= 2 * most_types, "size of {what}")
  schema = schema_of(graph, :forward, edit rng)
  drop_spare = rng.below(2) == 0
  size = max(graph.size, fields / 2)
  layout = timed_layout(what, schema, lists, drop_spare, size) catch _ { return true }
  check_order(graph, layout, what)
  false
}

// They're usually all the same, since a mix tends to break a schema into short pieces.
fn random_wishes(edit rng: random.Rng, count: Size) -> List<Wish> {
  usual = Wish.all[rng.below(Wish.all.size)]
  is_mixed = rng.below(4) == 0
  List.filled_by(count, _ => if is_mixed { Wish.all[rng.below(Wish.all.size)] } else { usual })
}

// Up to ten lanes of types, side by side. A row has one type from each. In some lanes, each type
// holds the one in the next row. Each also holds a type in the next lane: either in its own row,
// which makes the row a loop, or in the row that mirrors it, which makes no loop at all.
fn lanes(seed: u64, size: Size) {
  var rng = random.new(seed)
  width = 2 + rng.below(largest_loop - 1)
  rows = size / width
  has_loops = rng.below(2) == 0
  is_chain = List.filled_by(width, _ => not has_loops or rng.below(3) == 0)

  // The types are defined a lane or a row at a time, and each lane from either end.
  var turns = List.filled_by(width, lane => lane)
  rng.shuffle(edit turns)
  is_by_lane = rng.below(2) == 0
  is_backward = List.filled_by(width, _ => rng.below(2) == 0)
  types = List.filled_by(width, lane => List.filled_by(rows, row => {
    step = if is_backward[lane] { rows - 1 - row } else { row }
    if is_by_lane { turns[lane] * rows + step } else { step * width + turns[lane] }
  }))

  var graph = List.filled(rows * width, List<Int>())
  var wishes = List.filled(rows * width, List<Wish>())
  along = random_wishes(edit rng, width)
  across = random_wishes(edit rng, width)
  for lane in 0..width {
    for row, owner in types[lane] {
      if is_chain[lane] and row + 1 < rows {
        graph[owner].push(types[lane][row + 1])
        wishes[owner].push(along[lane])
      }

      if has_loops or lane + 1 < width {
        graph[owner].push(types[(lane + 1) % width][if has_loops { row } else { rows - 1 - row }])
        wishes[owner].push(across[lane])
      }
    }
  }

  what = "the lanes from seed {seed}"
  was_refused = is_refused(what, graph, edit rng, (owner, number) => wishes[owner][number])
  check(was_refused == (has_loops and across.all(wish => wish is :demanded_inline)), what)
}

// One small loop has all the fields. They lead around it, or else to the types outside it.
fn wide_loop(wish: Wish, outside: Size, edit rng: random.Rng) {
  width = 4 + rng.below(largest_loop - 3)
  graph = graph_of(width + outside, at => {
    List.filled_by(if at < width { 2 * most_types / width } else { 0 }, number => {
      if number % 2 == 0 or outside == 0 { (at + 1) % width } else { width + rng.below(outside) }
    })
  })

  what = "a wide loop with {outside} types outside it, and the wish {wish.name}"
  check(is_refused(what, graph, edit rng, (_, _) => wish) == (wish is :demanded_inline), what)
}

// The `count` types from `first` on, either forward or backward.
fn run_either_way(first: Int, count: Size, edit rng: random.Rng) -> List<Int> {
  var types = List.filled_by(count, at => first + at)
  if rng.below(2) == 0 { types.reverse() }
  types
}

// A loop of six, in the middle of a chain of loops of two. Half of all the fields close it.
fn busy_link(seed: u64, size: Size) {
  var rng = random.new(seed)
  loop_size = 6
  last = loop_size - 1
  half = (size - loop_size) / 2

  // The parts are each of the loop's types, and then the two sides of the chain. They're defined in
  // any order.
  left_side = loop_size
  right_side = loop_size + 1
  parts = List.filled(loop_size, 1) + [half, half]
  var turns = List.filled_by(parts.size, part => part)
  rng.shuffle(edit turns)
  starts = List.filled_by(parts.size, part => {
    turns[..turns.find(part) else 0].sum(each => parts[each])
  })

  var graph = List.filled(parts.sum(), List<Int>()), wishes = List.filled(parts.sum(), List<Wish>())
  for at in 0..loop_size {
    (count, wish) = if at == last { (2 * size, Wish.nothing) } else { (1, Wish.published_inline) }
    graph[starts[at]] = List.filled(count, starts[(at + 1) % loop_size])
    wishes[starts[at]] = List.filled(count, wish)
  }

  // The fields that are demanded inline lead away from its first type, and toward its last.
  left = [starts[0]] + run_either_way(starts[left_side], half, edit rng)
  right = run_either_way(starts[right_side], half, edit rng) + [starts[last]]
  for at in 0..half {
    for (from, to) in [(left[at], left[at + 1]), (right[at], right[at + 1])] {
      graph[from].push(to)
      wishes[from].push(:demanded_inline)
      graph[to].push(from)
      wishes[to].push(:nothing)
    }
  }

  what = "the busy link from seed {seed}"
  check(not is_refused(what, graph, edit rng, (owner, number) => wishes[owner][number]), what)
}

// Hundreds of chains, where the end of each holds the starts of all those before it. A search would
// move a whole chain for each of those fields. The last type may hold itself.
fn stacked_chains(has_loop: Bool, edit rng: random.Rng) {
  count = 630
  length = 315
  first_end = count * length

  // The ends are defined last and in turn, and the other types in any order.
  var types = List.filled_by(first_end, at => at)
  rng.shuffle(edit types)
  var graph = List.filled(first_end, List<Int>())
  for at, owner in types {
    graph[owner] = [if (at + 1) % length > 0 { types[at + 1] } else { first_end + at / length }]
  }

  for chain in 0..count {
    graph.push(List.filled_by(chain, earlier => types[earlier * length]))
  }

  if has_loop { graph.push([graph.size]) }

  what = "the stacked chains"
  check(is_refused(what, graph, edit rng, (_, _) => :demanded_inline) == has_loop, what)
}

fn main() {
  for seed in u64(0)..40 { lanes(seed, most_types / 5) }
  for seed in u64(40)..43 { lanes(seed, most_types) }
  for seed in u64(0)..8 { busy_link(seed, most_types / 10) }

  var rng = random.new(1)
  for wish in Wish.all {
    for outside in [0, most_types - largest_loop] { wide_loop(wish, outside, edit rng) }
  }

  for has_loop in [false, true] { stacked_chains(has_loop, edit rng) }
}
