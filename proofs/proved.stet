// Why the claims in proved.stet hold from one call of `layout` to another.

part of proved

// The layout's fields all exist, and its inline ones form no loop.
spec fn fits(shapes: Map<Text, Shape>, layout: Layout) -> Bool {
  (every place in layout.pointers { is_field(shapes, place) })
    and (every place in layout.inline {
      is_field(shapes, place) and not layout.pointers.has(place)
    })
    and has_no_loop_among(shapes, layout.inline)
}

// The layout has all of the schema's fields, and needs each pointer that wasn't demanded.
spec fn is_lean(shapes: Map<Text, Shape>, demanded_pointers: [Place], layout: Layout) -> Bool {
  (every place: Place {
    if is_field(shapes, place) { layout.pointers.has(place) or layout.inline.has(place) }
  })
    and every place in layout.pointers {
      demanded_pointers.has(place) or has_loop(shapes, SpecSet.of(layout.pointers).without(place))
    }
}

spec fn has_no_loop_among(shapes: Map<Text, Shape>, places: [Place]) -> Bool {
  every fields: List<Place> {
    if is_field_loop(shapes, fields) {
      any place in fields { not places.has(place) }
    }
  }
}

proof fn needed_pointers_stay(
  shapes: Map<Text, Shape>,
  demanded_pointers: [Place],
  first: Layout,
  pointers: SpecSet<Place>,
) {
  require is_lean(shapes, demanded_pointers, first), not has_loop(shapes, pointers)
  require every place in demanded_pointers { pointers.has(place) }
  require every place: Place {
    if pointers.has(place) { first.pointers.has(place) }
  }

  claim every place in first.pointers { pointers.has(place) } by {
    if not pointers.has(place) {
      fewer_pointers_keep_loop(shapes, SpecSet.of(first.pointers).without(place), pointers)
    }
  }
}

proof fn early_ranks_close_no_loop(
  shapes: Map<Text, Shape>,
  pointers: SpecSet<Place>,
  ranking: Ranking,
  inline: [Place],
) {
  require has_no_loop_among(shapes, inline),
    every place: Place { inline.has(place) == (ranking.of(place) <= published_rank) }
  claim every place in inline { not closes_loop(shapes, pointers, ranking, place) }
}

// A loop of fields that were published inline would have been a loop in the old schema.
proof fn old_fields_have_no_loop(before: Map<Text, Shape>, after: Map<Text, Shape>, first: Layout) {
  require keeps_fields(before, after), not has_loop(before, SpecSet.of(first.pointers))
  require every place in first.inline { is_field(before, place) and not first.pointers.has(place) }
  claim has_no_loop_among(after, first.inline)

  prove every fields: List<Place> {
    if is_field_loop(after, fields) {
      any place in fields { not first.inline.has(place) }
    }
  } by {
    if every place in fields { first.inline.has(place) } {
      fields_give_loop(before, SpecSet.of(first.pointers), fields)
    }
  }
}

proof fn usual_pointers_suffice(
  shapes: Map<Text, Shape>,
  ranking: Ranking,
  pointers: SpecSet<Place>,
) {
  spec usual = SpecSet.of(ranking.usual_pointers.keys())

  require every place: Place {
    not ranking.demanded.has(place)
      and not ranking.published.has(place)
      and not ranking.droppable.has(place)
  }

  require not has_loop(shapes, usual),
    every place in ranking.usual_pointers { has_loop(shapes, usual.without(place)) }
  require not has_loop(shapes, pointers),
    every place: Place {
      if pointers.has(place) { closes_loop(shapes, pointers, ranking, place) }
    }

  claim every place: Place { pointers.has(place) == usual.has(place) }

  // The usual inline fields rank first, and have no loop among them, so they're all inline.
  prove every fields: List<Place> {
    if is_field_loop(shapes, fields) {
      any place in fields { usual.has(place) }
    }
  } by {
    if every place in fields { not usual.has(place) } { fields_give_loop(shapes, usual, fields) }
  }

  prove every place: Place {
    if pointers.has(place) { usual.has(place) }
  }

  prove every place: Place {
    if usual.has(place) { pointers.has(place) }
  } by {
    if not pointers.has(place) {
      fewer_pointers_keep_loop(shapes, usual.without(place), pointers)
    }
  }
}
