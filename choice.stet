// The two ways to choose a layout's pointers. With no wishes they give the same answer, but only
// the first is quick on every schema, since it searches for no loops.

part of inhabit

type Choice {
  pointers: Set<Place>,
  needed: Set<Place>,  // The pointers that aren't spare.
  order: List<Text>,
}

// With no wishes, the usual pointers are the answer, and all of them are needed.
fn usual_choice(shapes: Map<Text, Shape>, take usual_pointers: Set<Place>) -> Choice {
  spec usual = SpecSet.of((old usual_pointers).keys())
  proved require every _, shape in shapes { has_distinct_names(shape) and uses_only(shape, shapes) }
  proved require not has_loop(shapes, usual)
  claim identical(result.pointers, old usual_pointers) and identical(result.needed, result.pointers)
  claim is_writing_order(shapes, usual, result.order)

  var links = all_links(shapes)
  links.retain(link => not usual_pointers.has(link.place))
  var nesting = Nesting.new(shapes, links)
  nesting.hold_all(shapes, usual_pointers)
  order = nesting.order(shapes, usual_pointers)
  Choice { pointers: usual_pointers, needed: usual_pointers, order }
}

// Otherwise the fields are made inline one rank at a time, and each that would close a loop gets a
// pointer.
fn ranked_choice(
  shapes: Map<Text, Shape>,
  places: [Place],
  wishes: Wishes,
  usual_pointers: Set<Place>,
) -> Choice fails LayoutProblem {
  spec ranking = wishes.ranking(usual_pointers)
  proved require every _, shape in shapes { has_distinct_names(shape) and uses_only(shape, shapes) }
  proved require every place: Place { places.has(place) == is_field(shapes, place) }
  claim if succeeds { result.is_sound(shapes, wishes, ranking) }
  claim if fails problem {
    problem is :inline_loop(fields)
      and is_field_loop(shapes, fields)
      and fields.all_distinct(place => place)
      and every place in fields { wishes.demanded_inline.has(place) }
  }

  var nesting = Nesting.new(shapes, all_links(shapes))
  ranks = nesting.links.map(link => wishes.rank(link.place, usual_pointers))
  prove are_ranked(nesting.links, ranks, wishes, ranking)
  closers = nesting.hold_by_rank(shapes, ranks)
  pointers = Set.of(places.filter(place => wishes.keeps_pointer(place) or closers.has(place)))
  proof closers_are_sound(shapes, nesting, wishes, ranking, ranks, closers, pointers)
  needed = nesting.needed_among(shapes, pointers, closers)
  order = nesting.order(shapes, pointers)
  Choice { pointers, needed, order }
}
