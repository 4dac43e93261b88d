// What a generator can rely on across several calls. These functions are only here to be proved.

part proofs/proved

import ./inhabit {
  Layout, LayoutProblem, Place, Ranking, Schema, Shape, choices_agree, closes_loop, droppable_rank,
  published_rank, ranking_for, fields_give_loop, has_loop, is_field, is_field_loop,
  fewer_pointers_keep_loop, reason_carries_over, stores_inline,
}

// If a layout is published, the demands are kept and the schema only grows, the next layout isn't
// refused, and no published field changes unless it drops spare pointers. The first may have.
pub fn published_fields_stay(
  before: Schema,
  after: Schema,
  demanded_pointers: [Place],
  demanded_inline: [Place],
  older_pointers: [Place],
  older_inline: [Place],
  first_drops_spare: Bool,
) -> Bool fails LayoutProblem {
  claim if keeps_fields(before.shapes, after.shapes) { succeeds and result }

  first = before.layout(
    demanded_pointers, demanded_inline, older_pointers, older_inline, first_drops_spare,
  ) catch _ {
    return true  // Nothing was published.
  }

  prove if keeps_fields(before.shapes, after.shapes) { fits(after.shapes, first) } by {
    old_fields_have_no_loop(before.shapes, after.shapes, first)
  }

  is_kept(after, demanded_pointers, demanded_inline, first, drop_spare: false)
}

// If a layout that dropped its spare pointers is published, and the schema and the demands are
// kept, the next layout isn't refused, and no field changes, whether it drops spare ones or not.
pub fn dropping_twice_changes_nothing(
  schema: Schema,
  demanded_pointers: [Place],
  demanded_inline: [Place],
  older_pointers: [Place],
  older_inline: [Place],
  drop_spare: Bool,
) -> Bool fails LayoutProblem {
  claim succeeds and result

  first = schema.layout(
    demanded_pointers,
    demanded_inline,
    older_pointers,
    older_inline,
    drop_spare: true,
  ) catch _ {
    return true  // Nothing was published.
  }

  proof old_fields_have_no_loop(schema.shapes, schema.shapes, first)
  is_kept(schema, demanded_pointers, demanded_inline, first, drop_spare)
}

// Lays a schema out with `first` as what was published, and says whether its fields all stayed.
fn is_kept(
  schema: Schema,
  demanded_pointers: [Place],
  demanded_inline: [Place],
  first: Layout,
  drop_spare: Bool,
) -> Bool fails LayoutProblem {
  proved require every place in demanded_pointers { first.pointers.has(place) }
  proved require every place in demanded_inline { first.inline.has(place) }
  proved require if drop_spare { is_lean(schema.shapes, demanded_pointers, first) }
  claim if fits(schema.shapes, first) { succeeds and result }

  next = schema.layout(demanded_pointers, demanded_inline, first.pointers, first.inline, drop_spare)
  spec ranking = ranking_for(
    Set.of(demanded_inline),
    Set.of(first.pointers),
    Set.of(first.inline),
    schema.pointers(),
    drop_spare,
  )

  prove if fits(schema.shapes, first) {
    every place in first.inline { not next.pointers.has(place) }
  } by {
    early_ranks_close_no_loop(schema.shapes, SpecSet.of(next.pointers), ranking, first.inline)
  }

  prove if fits(schema.shapes, first) and drop_spare {
    every place in first.pointers { next.pointers.has(place) }
  } by {
    needed_pointers_stay(schema.shapes, demanded_pointers, first, SpecSet.of(next.pointers))
  }

  prove if fits(schema.shapes, first) {
    every place in first.pointers { next.pointers.has(place) and not next.inline.has(place) }
  }

  // So nothing is listed as changed. Without this step, the search for a proof takes a minute.
  prove if fits(schema.shapes, first) and next.changed.size > 0 {
    not next.changed.has(next.changed[0])
  }

  next.changed.first() is none
    and first.pointers.all(place => next.pointers.has(place))
    and first.inline.all(place => next.inline.has(place))
}

// `drop_spare` gives no field a pointer, and only takes away published ones that would be spare and
// aren't demanded. It takes all of those, unless that would make a loop.
pub fn dropping_takes_just_the_spare(
  schema: Schema,
  demanded_pointers: [Place],
  demanded_inline: [Place],
  published_pointers: [Place],
  published_inline: [Place],
) -> ProofOnly<Bool> fails LayoutProblem {
  claim if succeeds { result }

  off = schema.layout(demanded_pointers, demanded_inline, published_pointers, published_inline)
  on = schema.layout(
    demanded_pointers,
    demanded_inline,
    published_pointers,
    published_inline,
    drop_spare: true,
  )

  rest = off.pointers.filter(place => {
    not off.spare.has(place) or not published_pointers.has(place) or demanded_pointers.has(place)
  })

  spec shapes = schema.shapes
  spec kept = SpecSet.of(off.pointers)
  spec left = SpecSet.of(on.pointers)
  spec ranking = ranking_for(
    Set.of(demanded_inline),
    Set.of(published_pointers),
    Set.of(published_inline),
    schema.pointers(),
    drop_spare: true,
  )

  spec plain = Ranking { ..ranking, droppable: Set() }
  prove every place: Place {
    if is_field(shapes, place) and not kept.has(place) { ranking.of(place) == plain.of(place) }
  }

  prove every place in off.pointers {
    if ranking.of(place) < droppable_rank and not demanded_pointers.has(place) {
      closes_loop(shapes, kept, ranking, place)
    }
  } by {
    reason_carries_over(shapes, kept, plain, ranking, place)
  }

  prove ranking.explains(shapes, demanded_pointers, kept)

  // The same ranking explains the layout with the switch on, so the two agree before the last rank.
  prove ranking.explains(shapes, demanded_pointers, left)
  prove every place: Place {
    if left.has(place) { kept.has(place) }
  } by {
    if ranking.of(place) < droppable_rank {
      choices_agree(shapes, ranking, demanded_pointers, left, kept, place)
    }
  }

  prove every place in rest { left.has(place) } by {
    if ranking.of(place) < droppable_rank {
      choices_agree(shapes, ranking, demanded_pointers, kept, left, place)
    } else if not left.has(place) and not off.spare.has(place) {
      fewer_pointers_keep_loop(shapes, kept.without(place), left)
    }
  }

  prove every place in on.pointers { rest.has(place) or has_loop(shapes, SpecSet.of(rest)) } by {
    if not rest.has(place) {
      fewer_pointers_keep_loop(shapes, left.without(place), SpecSet.of(rest))
    }
  }

  proof_only(
    (every place in off.inline { on.inline.has(place) })
      and (every place in rest { on.pointers.has(place) })
      and (has_loop(shapes, SpecSet.of(rest)) or every place in on.pointers { rest.has(place) })
  )
}

// With four empty lists, a layout has the pointers of `pointers()`.
pub fn plain_layout_has_usual_pointers(schema: Schema, place: Place) -> Bool fails LayoutProblem {
  claim succeeds and result

  layout = schema.layout()
  usual = schema.pointers()
  spec nothing = Set.of<Place>([])
  spec ranking = ranking_for(nothing, nothing, nothing, usual, drop_spare: false)
  proof usual_pointers_suffice(schema.shapes, ranking, SpecSet.of(layout.pointers))
  layout.pointers.has(place) == usual.has(place)
}

// If demands are refused for a loop, any pointers that would meet them leave a loop.
pub fn refused_loop_is_unavoidable(
  schema: Schema,
  demanded_pointers: [Place],
  demanded_inline: [Place],
  published_pointers: [Place],
  published_inline: [Place],
  pointers: [Place],
) fails LayoutProblem {
  claim if fails :inline_loop(_) and every place in demanded_inline { not pointers.has(place) } {
    has_loop(schema.shapes, SpecSet.of(pointers))
  }

  _ = schema.layout(
    demanded_pointers, demanded_inline, published_pointers, published_inline,
  ) catch problem {
    if problem is :inline_loop(fields) {
      prove if every place in fields { not pointers.has(place) } {
        has_loop(schema.shapes, SpecSet.of(pointers))
      } by {
        fields_give_loop(schema.shapes, SpecSet.of(pointers), fields)
      }
    }

    fail problem
  }
}

// Whether each field is still there, and stores the same type inline, if any. That's so if types,
// cases and fields were only added or reordered.
spec fn keeps_fields(before: Map<Text, Shape>, after: Map<Text, Shape>) -> Bool {
  every place: Place {
    if is_field(before, place) {
      is_field(after, place) and every name: Text {
        stores_inline(after, place, name) == stores_inline(before, place, name)
      }
    }
  }
}
