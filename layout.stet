// Chooses pointers that meet a code generator's demands and keep to what it published before, and
// an order to write the types in.

part of inhabit

import ./dag { Dag, Edge }

// The lists of fields are in the order of the definitions.
pub data Layout {
  pointers: List<Place>,
  inline: List<Place>,  // Every other field.
  spare: List<Place>,  // The pointers that could each be taken away, alone, without making a loop.
  changed: List<Place>,  // The fields that were published one way, and are now the other.
  order: List<Text>,  // Every type, after all that it directly contains.
}

// Why `Schema.layout` refused what it was asked for.
pub type LayoutProblem =
  | unknown_field(Place)
  | demanded_both_ways(Place)
  | published_both_ways(Place)
  | inline_loop(List<Place>)  // Each field holds the owner of the next, and the last, of the first.

LayoutProblem is Shown {
  fn text(self) -> Text {
    match self {
      :unknown_field(place) => "a demand names the field {place}, which doesn't exist"
      :demanded_both_ways(place) => "the field {place} is demanded both as a pointer and inline"
      :published_both_ways(place) => "the field {place} was published both as a pointer and inline"
      :inline_loop(places) =>
        "the fields demanded inline form a loop: {places.map(place => "{place}").join(", ")}"
    }
  }
}

// What a generator asks of a layout.
type Wishes {
  demanded_pointers: Set<Place>,
  demanded_inline: Set<Place>,
  published_pointers: Set<Place>,
  published_inline: Set<Place>,
}

// Where fields would form a loop, those with a lower rank stay inline.
type Rank = Int where 0 <= it <= last_rank

const demanded_rank = 0
const last_rank = 3

// Returns a layout that meets the demands. To keep it stable as the schema grows, pass the
// `pointers` and `inline` of the last layout as what was published. With four empty lists, its
// pointers are those of `pointers()`.
//
// A demand outranks what was published, and otherwise a demanded or published pointer stays. Each
// other field is inline, unless it would close a loop with the inline fields that rank before it.
// First come the fields that are demanded inline, then those published inline, then those that
// `pointers()` leaves inline, and then the rest. Each rank is in the order of the definitions.
pub fn Schema.layout(
  self,
  demanded_pointers: [Place] = [],
  demanded_inline: [Place] = [],
  published_pointers: [Place] = [],
  published_inline: [Place] = [],
) -> Layout fails LayoutProblem {
  places = all_places(@shapes)
  wishes = Wishes {
    demanded_pointers: Set.of(demanded_pointers),
    demanded_inline: Set.of(demanded_inline),
    published_pointers: Set.of(published_pointers),
    published_inline: Set.of(published_inline),
  }

  wishes.check(Set.of(places))

  var nesting = Nesting.new(@shapes)
  usual = @pointers()
  closers = nesting.hold_by_rank(nesting.links.map(link => wishes.rank(link.place, usual)))
  kept = Set.of(places.filter(place => wishes.keeps_pointer(place)))
  pointers = Set.of(places.filter(place => kept.has(place) or closers.has(place)))
  needed = nesting.needed_among(kept)  // The others are already known to close loops.
  Layout {
    pointers: pointers.keys(),
    inline: places.filter(place => not pointers.has(place)),
    spare: places.filter(place => kept.has(place) and not needed.has(place)),
    changed: places.filter(place => wishes.is_change(place, pointers.has(place))),
    order: nesting.dag.ends_first().map(node => @shapes.key_at(node)),
  }
}

fn all_places(shapes: Map<Text, Shape>) -> List<Place> {
  var places = List<Place>()
  for owner, shape in shapes {
    for case in 0..shape.case_count() {
      for field in 0..shape.fields(case).size { places.push(shape.place(owner, case, field)) }
    }
  }

  places
}

fn Wishes.check(self, known: Set<Place>) fails LayoutProblem {
  for place in @demanded_pointers {
    if not known.has(place) { fail :unknown_field(place) }
  }

  for place in @demanded_inline {
    if not known.has(place) { fail :unknown_field(place) }
    if @demanded_pointers.has(place) { fail :demanded_both_ways(place) }
  }

  for place in @published_inline {
    if @published_pointers.has(place) { fail :published_both_ways(place) }
  }
}

// Whether the field has a pointer even if no loop needs it.
fn Wishes.keeps_pointer(self, place: Place) -> Bool {
  @demanded_pointers.has(place)
    or (@published_pointers.has(place) and not @demanded_inline.has(place))
}

// A field that keeps its pointer has no rank.
fn Wishes.rank(self, place: Place, usual_pointers: Set<Place>) -> Rank? {
  if @keeps_pointer(place) { return none }
  if @demanded_inline.has(place) { return demanded_rank }
  if @published_inline.has(place) { return 1 }
  if usual_pointers.has(place) { last_rank } else { 2 }
}

fn Wishes.is_change(self, place: Place, has_pointer: Bool) -> Bool {
  if has_pointer { @published_inline.has(place) } else { @published_pointers.has(place) }
}

// The fields that could hold a type directly, and a graph of those that do. A type's node is its
// position in the schema, and an edge's id is its position in `links` and `edges`.
type Nesting { links: List<Link>, edges: List<Edge>, dag: Dag }

fn Nesting.new(shapes: Map<Text, Shape>) -> Nesting {
  links = all_links(shapes)
  edges = List.filled_by(links.size, id => {
    Edge { id, from: node_of(shapes, links[id].place.owner), to: node_of(shapes, links[id].target) }
  })

  Nesting { links, edges, dag: Dag.new(shapes.size) }
}

fn node_of(shapes: Map<Text, Shape>, name: Text) -> Size {
  shapes.position(name) else panic("a schema defines every name that it uses")
}

// Adds each link that has a rank to the graph, and returns those that would have closed a loop.
fn Nesting.hold_by_rank(edit self, ranks: [Rank?]) -> Set<Place> fails LayoutProblem {
  var closers = Set<Place>()
  for rank in 0..last_rank + 1 {
    for id, edge in @edges {
      if ranks[id] != rank { continue }
      edges = @dag.add(edge) else continue
      if rank == demanded_rank { fail :inline_loop(loop_fields(@links, edges)) }
      closers.add(@links[id].place)
    }
  }

  closers
}

// Returns the pointers whose links would each close a loop, if they were added to the graph.
fn Nesting.needed_among(edit self, pointers: Set<Place>) -> Set<Place> {
  var needed = Set<Place>()
  for id, link in @links {
    if pointers.has(link.place) and @dag.make_way(@edges[id]) is not none { needed.add(link.place) }
  }

  needed
}

// Names the fields of a loop, beginning with the one that was defined first.
fn loop_fields(links: [Link], edges: [Edge]) -> List<Place> {
  first = edges.find_min_by(edge => edge.id) else panic("a loop has an edge")
  (edges[first..] + edges[..first]).map(edge => links[edge.id].place)
}
