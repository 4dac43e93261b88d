// Chooses pointers that meet a code generator's demands and keep to what it published before, and
// an order to write the types in.

part of inhabit

// The lists of fields are in the order of the definitions.
pub data Layout {
  pointers: List<Place>,
  inline: List<Place>,  // Every other field.
  spare: List<Place>,  // The pointers that could each be taken away, alone, without making a loop.
  changed: List<Place>,  // The fields that were published one way, and are now the other.
  order: List<Text>,  // Every type, after all that it directly contains.
}

// Why `Schema.layout` refused what it was asked for.
pub type LayoutProblem =
  | unknown_field(Place)
  | demanded_both_ways(Place)
  | published_both_ways(Place)
  | inline_loop(List<Place>)  // Each field holds the owner of the next, and the last, of the first.

LayoutProblem is Shown {
  fn text(self) -> Text {
    match self {
      :unknown_field(place) => "a demand names the field {place}, which doesn't exist"
      :demanded_both_ways(place) => "the field {place} is demanded both as a pointer and inline"
      :published_both_ways(place) => "the field {place} was published both as a pointer and inline"
      :inline_loop(places) =>
        "the fields demanded inline form a loop: {places.map(place => "{place}").join(", ")}"
    }
  }
}

// Returns a layout that meets the demands. To keep it stable as the schema grows, pass the
// `pointers` and `inline` of the last layout as what was published. With four empty lists, its
// pointers are those of `pointers()`.
//
// A demand outranks what was published, and otherwise a demanded or published pointer stays. Each
// other field is inline, unless it would close a loop with the inline fields that rank before it.
// First come the fields that are demanded inline, then those published inline, then those that
// `pointers()` leaves inline, and then the rest. Each rank is in the order of the definitions.
//
// `drop_spare` is for a breaking release. It takes away the published pointers that would be spare
// and aren't demanded, and leaves every other field as it would be. If they can't all go without
// making a loop, they go in the order of the definitions, and one stays if it's needed by its turn.
pub fn Schema.layout(
  self,
  demanded_pointers: [Place] = [],
  demanded_inline: [Place] = [],
  published_pointers: [Place] = [],
  published_inline: [Place] = [],
  drop_spare: Bool = false,
) -> Layout fails LayoutProblem {
  // Every field is one or the other, as any demand says, and no type directly contains itself.
  claim if succeeds {
    every place: Place {
      is_field(@shapes, place) == (result.pointers.has(place) or result.inline.has(place))
        and not (result.pointers.has(place) and result.inline.has(place))
    }
  }

  claim if succeeds {
    every place in demanded_pointers { result.pointers.has(place) }
  }

  claim if succeeds {
    every place in demanded_inline { result.inline.has(place) }
  }

  claim if succeeds { not has_loop(@shapes, SpecSet.of(result.pointers)) }

  // A published pointer stays unless spare ones are dropped, and any other that wasn't demanded has
  // a reason.
  claim if succeeds and not drop_spare {
    every place in published_pointers { demanded_inline.has(place) or not result.inline.has(place) }
  }

  spec ranking = ranking_for(
    Set.of(demanded_inline),
    Set.of(published_pointers),
    Set.of(published_inline),
    @pointers(),
    drop_spare,
  )

  claim if succeeds {
    every place in result.pointers {
      demanded_pointers.has(place)
        or (published_pointers.has(place) and not drop_spare)
        or closes_loop(@shapes, SpecSet.of(result.pointers), ranking, place)
    }
  }

  claim if succeeds {
    every place: Place {
      result.spare.has(place)
        == (result.pointers.has(place)
          and not has_loop(@shapes, SpecSet.of(result.pointers).without(place)))
    }
  }

  claim if succeeds {
    every place in result.spare {
      demanded_pointers.has(place) or (published_pointers.has(place) and not drop_spare)
    }
  }

  claim if succeeds {
    every place: Place {
      result.changed.has(place)
        == ((published_inline.has(place) and result.pointers.has(place))
          or (published_pointers.has(place) and result.inline.has(place)))
    }
  }

  claim if succeeds {
    is_writing_order(@shapes, SpecSet.of(result.pointers), result.order)
  }

  // It fails just when there's a problem, and the problem is real.
  claim if succeeds {
    every place in published_inline { not published_pointers.has(place) }
  }

  claim if fails problem {
    match problem {
      :unknown_field(place) => (demanded_pointers.has(place) or demanded_inline.has(place))
        and not is_field(@shapes, place)
      :demanded_both_ways(place) => demanded_pointers.has(place) and demanded_inline.has(place)
      :published_both_ways(place) => published_pointers.has(place) and published_inline.has(place)
      :inline_loop(fields) => is_field_loop(@shapes, fields)
        and fields.all_distinct(place => place)
        and every place in fields { demanded_inline.has(place) }
    }
  }

  places = all_places(@shapes)
  wishes = Wishes {
    demanded_pointers: Set.of(demanded_pointers),
    demanded_inline: Set.of(demanded_inline),
    published_pointers: Set.of(published_pointers),
    published_inline: Set.of(published_inline),
    drop_spare,
  }

  wishes.check(places)
  usual = @pointers()
  if wishes.is_empty() {
    choice = usual_choice(@shapes, usual)
    proof usual_choice_is_sound(@shapes, wishes, ranking, choice)
    Layout.of(places, wishes, choice)
  } else {
    Layout.of(places, wishes, ranked_choice(@shapes, places, wishes, usual))
  }
}

fn Layout.of(places: [Place], wishes: Wishes, take choice: Choice) -> Layout {
  spec pointers = (old choice).pointers
  claim result.pointers == pointers.keys() and result.order == old choice.order
  claim every place: Place {
    result.inline.has(place) == (places.has(place) and not pointers.has(place))
      and result.spare.has(place)
        == (places.has(place) and pointers.has(place) and not (old choice.needed).has(place))
      and result.changed.has(place)
        == (places.has(place) and wishes.is_change(place, pointers.has(place)))
  }

  var inline = List<Place>(), spare = List<Place>(), changed = List<Place>()
  for place in places {
    has_pointer = choice.pointers.has(place)
    if not has_pointer { inline.push(place) }
    if has_pointer and not choice.needed.has(place) { spare.push(place) }
    if wishes.is_change(place, has_pointer) { changed.push(place) }
  }

  Layout { pointers: choice.pointers.keys(), inline, spare, changed, order: choice.order }
}
