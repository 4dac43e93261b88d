// What a generator asks of a layout, whether that makes sense, and what it means for each field.

part of inhabit

type Wishes {
  demanded_pointers: Set<Place>,
  demanded_inline: Set<Place>,
  published_pointers: Set<Place>,
  published_inline: Set<Place>,
  drop_spare: Bool,
}

// Where fields would form a loop, those whose rank comes earlier here stay inline.
type Rank =
  | demanded        // It's demanded inline.
  | published       // It was published inline.
  | usually_inline  // `pointers()` leaves it inline.
  | usual_pointer   // `pointers()` gives it a pointer.
  | droppable       // It was published as a pointer, and `drop_spare` is on.

fn Wishes.check(self, places: [Place]) fails LayoutProblem {
  claim if succeeds {
    (every place in @demanded_pointers { places.has(place) and not @demanded_inline.has(place) })
      and (every place in @demanded_inline { places.has(place) })
      and every place in @published_inline { not @published_pointers.has(place) }
  }

  claim if fails problem {
    match problem {
      :unknown_field(place) =>
        (@demanded_pointers.has(place) or @demanded_inline.has(place)) and not places.has(place)
      :demanded_both_ways(place) => @demanded_pointers.has(place) and @demanded_inline.has(place)
      :published_both_ways(place) => @published_pointers.has(place) and @published_inline.has(place)
      :inline_loop(_) => false
    }
  }

  // Copying every field into a Set takes a while, and most calls demand few of them, or none.
  known = if 4 * (@demanded_pointers.size + @demanded_inline.size) < places.size {
    Set.of(places.filter(place => @demanded_pointers.has(place) or @demanded_inline.has(place)))
  } else {
    Set.of(places)
  }

  for place in @demanded_pointers {
    if not known.has(place) { fail :unknown_field(place) }
  }

  for place in @demanded_inline {
    if not known.has(place) { fail :unknown_field(place) }
    if @demanded_pointers.has(place) { fail :demanded_both_ways(place) }
  }

  for place in @published_inline {
    if @published_pointers.has(place) { fail :published_both_ways(place) }
  }
}

fn Wishes.is_empty(self) -> Bool {
  @demanded_pointers.is_empty()
    and @demanded_inline.is_empty()
    and @published_pointers.is_empty()
    and @published_inline.is_empty()
}

// Whether the field has a pointer even if no loop needs it.
fn Wishes.keeps_pointer(self, place: Place) -> Bool {
  @demanded_pointers.has(place)
    or (not @drop_spare and @published_pointers.has(place) and not @demanded_inline.has(place))
}

// A field that keeps its pointer has no rank. A published pointer that may be dropped ranks last,
// so that dropping it can't cost another field a pointer.
fn Wishes.rank(self, place: Place, usual_pointers: Set<Place>) -> Rank? {
  if @keeps_pointer(place) { return none }
  if @demanded_inline.has(place) { return :demanded }
  if @published_inline.has(place) { return :published }
  if @drop_spare and @published_pointers.has(place) { return :droppable }
  if usual_pointers.has(place) { :usual_pointer } else { :usually_inline }
}

fn Wishes.is_change(self, place: Place, has_pointer: Bool) -> Bool {
  if has_pointer { @published_inline.has(place) } else { @published_pointers.has(place) }
}
