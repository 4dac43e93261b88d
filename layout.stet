// Chooses pointers that meet a code generator's demands and keep to what it published before, and
// an order to write the types in.

part of inhabit

import ./dag { Dag }
import ./leveled { Edge }

// The lists of fields are in the order of the definitions.
pub data Layout {
  pointers: List<Place>,
  inline: List<Place>,  // Every other field.
  spare: List<Place>,  // The pointers that could each be taken away, alone, without making a loop.
  changed: List<Place>,  // The fields that were published one way, and are now the other.
  order: List<Text>,  // Every type, after all that it directly contains.
}

// Why `Schema.layout` refused what it was asked for.
pub type LayoutProblem =
  | unknown_field(Place)
  | demanded_both_ways(Place)
  | published_both_ways(Place)
  | inline_loop(List<Place>)  // Each field holds the owner of the next, and the last, of the first.

LayoutProblem is Shown {
  fn text(self) -> Text {
    match self {
      :unknown_field(place) => "a demand names the field {place}, which doesn't exist"
      :demanded_both_ways(place) => "the field {place} is demanded both as a pointer and inline"
      :published_both_ways(place) => "the field {place} was published both as a pointer and inline"
      :inline_loop(places) =>
        "the fields demanded inline form a loop: {places.map(place => "{place}").join(", ")}"
    }
  }
}

// What a generator asks of a layout.
type Wishes {
  demanded_pointers: Set<Place>,
  demanded_inline: Set<Place>,
  published_pointers: Set<Place>,
  published_inline: Set<Place>,
  drop_spare: Bool,
}

// Where fields would form a loop, those with a lower rank stay inline.
type Rank = Int where 0 <= it <= last_rank

const demanded_rank = 0
const last_rank = 4

// Returns a layout that meets the demands. To keep it stable as the schema grows, pass the
// `pointers` and `inline` of the last layout as what was published. With four empty lists, its
// pointers are those of `pointers()`.
//
// A demand outranks what was published, and otherwise a demanded or published pointer stays. Each
// other field is inline, unless it would close a loop with the inline fields that rank before it.
// First come the fields that are demanded inline, then those published inline, then those that
// `pointers()` leaves inline, and then the rest. Each rank is in the order of the definitions.
//
// `drop_spare` is for a breaking release. It takes away the published pointers that would be spare
// and aren't demanded, and leaves every other field as it would be. If they can't all go without
// making a loop, they go in the order of the definitions, and one stays if it's needed by its turn.
pub fn Schema.layout(
  self,
  demanded_pointers: [Place] = [],
  demanded_inline: [Place] = [],
  published_pointers: [Place] = [],
  published_inline: [Place] = [],
  drop_spare: Bool = false,
) -> Layout fails LayoutProblem {
  // Every field is one or the other, as any demand says, and no type directly contains itself.
  claim if succeeds {
    every place: Place {
      is_field(@shapes, place) == (result.pointers.has(place) or result.inline.has(place))
        and not (result.pointers.has(place) and result.inline.has(place))
    }
  }

  claim if succeeds {
    every place in demanded_pointers { result.pointers.has(place) }
  }

  claim if succeeds {
    every place in demanded_inline { result.inline.has(place) }
  }

  claim if succeeds { not has_loop(@shapes, SpecSet.of(result.pointers)) }

  // A published pointer stays unless spare ones are dropped, and any other that wasn't demanded has
  // a reason.
  claim if succeeds and not drop_spare {
    every place in published_pointers { demanded_inline.has(place) or not result.inline.has(place) }
  }

  spec ranking = Ranking {
    demanded: Set.of(demanded_inline),
    published: Set.of(published_inline),
    usual_pointers: @pointers(),
    droppable: if drop_spare { Set.of(published_pointers) } else { Set() },
  }

  claim if succeeds {
    every place in result.pointers {
      demanded_pointers.has(place)
        or (published_pointers.has(place) and not drop_spare)
        or closes_loop(@shapes, SpecSet.of(result.pointers), ranking, place)
    }
  }

  claim if succeeds {
    every place: Place {
      result.spare.has(place)
        == (result.pointers.has(place)
          and not has_loop(@shapes, SpecSet.of(result.pointers).without(place)))
    }
  }

  claim if succeeds {
    every place in result.spare {
      demanded_pointers.has(place) or (published_pointers.has(place) and not drop_spare)
    }
  }

  claim if succeeds {
    every place: Place {
      result.changed.has(place)
        == ((published_inline.has(place) and result.pointers.has(place))
          or (published_pointers.has(place) and result.inline.has(place)))
    }
  }

  claim if succeeds {
    is_writing_order(@shapes, SpecSet.of(result.pointers), result.order)
  }

  // It fails just when there's a problem, and the problem is real.
  claim if succeeds {
    every place in published_inline { not published_pointers.has(place) }
  }

  claim if fails problem {
    match problem {
      :unknown_field(place) => (demanded_pointers.has(place) or demanded_inline.has(place))
        and not is_field(@shapes, place)
      :demanded_both_ways(place) => demanded_pointers.has(place) and demanded_inline.has(place)
      :published_both_ways(place) => published_pointers.has(place) and published_inline.has(place)
      :inline_loop(fields) => is_field_loop(@shapes, fields)
        and fields.all_distinct(place => place)
        and every place in fields { demanded_inline.has(place) }
    }
  }

  places = all_places(@shapes)
  wishes = Wishes {
    demanded_pointers: Set.of(demanded_pointers),
    demanded_inline: Set.of(demanded_inline),
    published_pointers: Set.of(published_pointers),
    published_inline: Set.of(published_inline),
    drop_spare,
  }

  wishes.check(places)

  // With no wishes, the usual pointers are the answer, so their loops needn't be searched for.
  usual = @pointers()
  var nesting = Nesting.new(@shapes, left_out: if wishes.is_empty() { usual } else { Set() })
  choice = if wishes.is_empty() {
    nesting.hold_all_but(@shapes, usual)
    Choice { pointers: usual, closers: usual }
  } else {
    nesting.choose(@shapes, places, wishes, usual)
  }

  prove choice.is_sound(@shapes, wishes, ranking) by {
    if wishes.is_empty() { usual_choice_is_sound(@shapes, wishes, ranking, choice) }
  }

  needed = nesting.needed_among(@shapes, choice.pointers, choice.closers)
  Layout.of(places, wishes, choice.pointers, needed, nesting.order(@shapes, choice.pointers))
}

fn Layout.of(
  places: [Place],
  wishes: Wishes,
  pointers: Set<Place>,
  needed: Set<Place>,
  take order: List<Text>,
) -> Layout {
  claim result.pointers == pointers.keys() and result.order == old order
  claim every place: Place {
    result.inline.has(place) == (places.has(place) and not pointers.has(place))
      and result.spare.has(place)
        == (places.has(place) and pointers.has(place) and not needed.has(place))
      and result.changed.has(place)
        == (places.has(place) and wishes.is_change(place, pointers.has(place)))
  }

  Layout {
    pointers: pointers.keys(),
    inline: places.filter(place => not pointers.has(place)),
    spare: places.filter(place => pointers.has(place) and not needed.has(place)),
    changed: places.filter(place => wishes.is_change(place, pointers.has(place))),
    order,
  }
}

fn all_places(shapes: Map<Text, Shape>) -> List<Place> {
  claim every place: Place { result.has(place) == is_field(shapes, place) }

  var places = List<Place>()
  for owner, shape in shapes {
    invariant every place: Place {
      places.has(place) == (is_field(shapes, place) and not _rest.has(place.owner))
    }

    places.append(shape_places(owner, shape))
  }

  places
}

fn shape_places(owner: Text, shape: Shape) -> List<Place> {
  claim every place: Place {
    result.has(place) == (place.owner == owner and has_field(shape, place))
  }

  match shape {
    :primitive(_, _) => []
    :record(fields) => field_places(owner, none, fields)
    :variant(cases) => cases.flat_map(case => field_places(owner, case.name, case.fields))
  }
}

fn field_places(owner: Text, case: Text?, fields: [Field]) -> List<Place> {
  claim every place: Place {
    result.has(place)
      == (place.owner == owner
        and place.case == case
        and any field in fields { field.name == place.field })
  }

  fields.map(field => Place { owner, case, field: field.name })
}

fn Wishes.check(self, places: [Place]) fails LayoutProblem {
  claim if succeeds {
    (every place in @demanded_pointers { places.has(place) and not @demanded_inline.has(place) })
      and (every place in @demanded_inline { places.has(place) })
      and every place in @published_inline { not @published_pointers.has(place) }
  }

  claim if fails problem {
    match problem {
      :unknown_field(place) =>
        (@demanded_pointers.has(place) or @demanded_inline.has(place)) and not places.has(place)
      :demanded_both_ways(place) => @demanded_pointers.has(place) and @demanded_inline.has(place)
      :published_both_ways(place) => @published_pointers.has(place) and @published_inline.has(place)
      :inline_loop(_) => false
    }
  }

  known = Set.of(places)
  for place in @demanded_pointers {
    if not known.has(place) { fail :unknown_field(place) }
  }

  for place in @demanded_inline {
    if not known.has(place) { fail :unknown_field(place) }
    if @demanded_pointers.has(place) { fail :demanded_both_ways(place) }
  }

  for place in @published_inline {
    if @published_pointers.has(place) { fail :published_both_ways(place) }
  }
}

fn Wishes.is_empty(self) -> Bool {
  @demanded_pointers.is_empty()
    and @demanded_inline.is_empty()
    and @published_pointers.is_empty()
    and @published_inline.is_empty()
}

// Whether the field has a pointer even if no loop needs it.
fn Wishes.keeps_pointer(self, place: Place) -> Bool {
  @demanded_pointers.has(place)
    or (not @drop_spare and @published_pointers.has(place) and not @demanded_inline.has(place))
}

// A field that keeps its pointer has no rank. A published pointer that may be dropped ranks last,
// so that dropping it can't cost another field a pointer.
fn Wishes.rank(self, place: Place, usual_pointers: Set<Place>) -> Rank? {
  if @keeps_pointer(place) { return none }
  if @demanded_inline.has(place) { return demanded_rank }
  if @published_inline.has(place) { return 1 }
  if @drop_spare and @published_pointers.has(place) { return last_rank }
  if usual_pointers.has(place) { 3 } else { 2 }
}

fn Wishes.is_change(self, place: Place, has_pointer: Bool) -> Bool {
  if has_pointer { @published_inline.has(place) } else { @published_pointers.has(place) }
}

// The fields that could hold a type directly, and a graph of those that do. A type's node is its
// position in the schema, and an edge's id is its position in `links` and `edges`.
type Nesting { links: List<Link>, edges: List<Edge>, dag: Dag }

// The fields that are left out can never be offered to the graph.
fn Nesting.new(shapes: Map<Text, Shape>, left_out: Set<Place>) -> Nesting {
  proved require every _, shape in shapes { has_distinct_names(shape) and uses_only(shape, shapes) }
  claim result.is_of(shapes) and every edge: Edge { not result.dag.has(edge) }
  claim result.expects_all_but(left_out)

  links = all_links(shapes)
  proof links_are_defined(shapes)
  edges = List.filled_by(links.size, id => {
    Edge { id, from: node_of(shapes, links[id].place.owner), to: node_of(shapes, links[id].target) }
  })

  expected = edges.filter(edge => not left_out.has(links[edge.id].place))
  Nesting { links, edges, dag: Dag.new(shapes.size, expected) }
}

fn node_of(shapes: Map<Text, Shape>, name: Text) -> Size {
  proved require shapes.has(name)
  claim result == node_at(shapes, name) and result < shapes.size

  shapes.position(name) else never
}

// The closers are the pointers that nobody asked for, whose fields would have closed loops.
type Choice { pointers: Set<Place>, closers: Set<Place> }

fn Nesting.choose(
  edit self,
  shapes: Map<Text, Shape>,
  places: [Place],
  wishes: Wishes,
  usual_pointers: Set<Place>,
) -> Choice fails LayoutProblem {
  spec ranking = Ranking {
    demanded: wishes.demanded_inline,
    published: wishes.published_inline,
    usual_pointers,
    droppable: if wishes.drop_spare { wishes.published_pointers } else { Set() },
  }

  proved require @is_of(shapes), @expects_all(), every edge: Edge { not @dag.has(edge) }
  proved require every place: Place { places.has(place) == is_field(shapes, place) }
  claim @is_of(shapes) and @expects_all()
  claim if succeeds {
    result.is_sound(shapes, wishes, ranking) and @follows(SpecSet.of(result.pointers.keys()))
  }

  claim if fails problem {
    problem is :inline_loop(fields)
      and is_field_loop(shapes, fields)
      and fields.all_distinct(place => place)
      and every place in fields { wishes.demanded_inline.has(place) }
  }

  ranks = @links.map(link => wishes.rank(link.place, usual_pointers))
  prove are_ranked(@links, ranks, wishes, ranking)
  closers = @hold_by_rank(shapes, ranks)
  pointers = Set.of(places.filter(place => wishes.keeps_pointer(place) or closers.has(place)))
  choice = Choice { pointers, closers }
  proof choice_is_sound(shapes, self, wishes, ranking, ranks, choice)
  choice
}

// Adds each link that has a rank to the graph, and returns those that would have closed a loop.
fn Nesting.hold_by_rank(edit self, shapes: Map<Text, Shape>, ranks: [Rank?]) -> Set<Place>
    fails LayoutProblem {
  proved require @is_of(shapes), @expects_all(), ranks.size == @links.size
  proved require every edge: Edge { not @dag.has(edge) }
  claim @is_of(shapes) and @expects_all() and @links == old @links
  claim if succeeds { @blocks(ranks, result) }
  claim if succeeds { @holds_the_rest(ranks, result) }

  claim if fails problem {
    problem is :inline_loop(fields)
      and is_field_loop(shapes, fields)
      and fields.all_distinct(place => place)
      and every place in fields {
        any id, link in @links { link.place == place and is_within(ranks, id, demanded_rank) }
      }
  }

  var closers = Set<Place>()
  for rank in 0..last_rank + 1 {
    for next, edge in @edges {
      invariant @is_of(shapes) and @expects_all() and @blocks(ranks, closers)
      invariant every held: Edge {
        if @dag.has(held) { is_before(ranks, held.id, rank, next) }
      }

      invariant every id, link in @links {
        if is_before(ranks, id, rank, next) { @dag.has(@edges[id]) or closers.has(link.place) }
      }

      if ranks[next] != rank or @dag.add(edge) { continue }
      prove is_blocked(@dag, ranks, edge, rank)
      if rank == demanded_rank {
        fail :inline_loop(@loop_fields(shapes, @dag.loop_closed_by(edge)))
      }

      closers.add(@links[next].place)
    }
  }

  closers
}

// Adds each link that has no pointer to the graph.
fn Nesting.hold_all_but(edit self, shapes: Map<Text, Shape>, pointers: Set<Place>) {
  spec chosen = SpecSet.of(pointers.keys())
  proved require @is_of(shapes), @expects_all_but(pointers), not has_loop(shapes, chosen)
  proved require every edge: Edge { not @dag.has(edge) }
  claim @is_of(shapes) and @follows(chosen) and @expects_all_but(pointers)

  for id, link in @links {
    invariant @is_of(shapes) and @expects_all_but(pointers)
    invariant every at, each in @links {
      @dag.has(@edges[at]) == (at < id and not pointers.has(each.place))
    }

    if pointers.has(link.place) { continue }
    if not @dag.add(@edges[id]) {
      proof blocked_edge_gives_loop(shapes, self, chosen, @edges[id])
    }
  }
}

// Returns the pointers that can't be taken away, given some that are already known to be.
fn Nesting.needed_among(
  edit self,
  shapes: Map<Text, Shape>,
  pointers: Set<Place>,
  take known: Set<Place>,
) -> Set<Place> {
  spec chosen = SpecSet.of(pointers.keys())
  proved require @is_of(shapes), @follows(chosen), @expects_all_but(known)
  proved require every place in known { has_loop(shapes, chosen.without(place)) }
  claim @is_of(shapes) and @follows(chosen)
  claim every place in old known { result.has(place) }
  claim every place in pointers { result.has(place) == has_loop(shapes, chosen.without(place)) }

  for id, link in @links {
    invariant @is_of(shapes) and @follows(chosen) and @expects_all_but(known)
    invariant every place in old known { known.has(place) }
    invariant every place in known { has_loop(shapes, chosen.without(place)) }
    invariant every done in @links[..id] {
      if pointers.has(done.place) and not known.has(done.place) {
        not has_loop(shapes, chosen.without(done.place))
      }
    }

    if not pointers.has(link.place) or known.has(link.place) { continue }
    if @dag.make_way(@edges[id]) {
      proof rising_has_no_loop(shapes, self, chosen.without(link.place))
    } else {
      proof blocked_edge_gives_loop(shapes, self, chosen.without(link.place), @edges[id])
      known.add(link.place)
    }
  }

  // The other pointers are on lists, so they break no loop.
  prove every place in pointers {
    if every link in @links { link.place != place } { not has_loop(shapes, chosen.without(place)) }
  } by {
    rising_has_no_loop(shapes, self, chosen.without(place))
  }

  known
}

// Names the fields of a loop, beginning with the one that was defined first.
fn Nesting.loop_fields(self, shapes: Map<Text, Shape>, edges: [Edge]) -> List<Place> {
  proved require @is_of(shapes),
    edges.size > 0,
    @knows(edges[0]),
    @dag.is_loop_with(edges[0], edges)
  claim is_field_loop(shapes, result) and result.all_distinct(place => place)
  claim every place in result {
    any edge in edges { @knows(edge) and @links[edge.id].place == place }
  }

  prove every edge in edges { @knows(edge) }
  fields = edges.map(edge => @links[edge.id].place)
  proof edges_give_fields(shapes, self, edges[0], edges, fields)
  first = edges.find_min_by(edge => edge.id) else never
  proof loop_can_turn(shapes, fields, first)
  fields[first..] + fields[..first]
}

fn Nesting.order(self, shapes: Map<Text, Shape>, pointers: Set<Place>) -> List<Text> {
  spec chosen = SpecSet.of(pointers.keys())
  proved require @is_of(shapes), @follows(chosen)
  claim is_writing_order(shapes, chosen, result)

  nodes = @dag.ends_first().keys()
  names: List<Text> = nodes.map(node => shapes.key_at(node))
  proof orders_agree(shapes, self, chosen, nodes, names)
  names
}
