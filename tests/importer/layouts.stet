// Calls `layout`, and relies on all that its claims say, as a user's own proofs may.
// slow/importer_layouts.sh releases this in another project.

import inhabit { Layout, LayoutProblem, Place, Schema }

fn layout(
  schema: Schema,
  demanded_pointers: [Place],
  demanded_inline: [Place],
  published_pointers: [Place],
  published_inline: [Place],
) -> Layout fails LayoutProblem {
  claim if succeeds {
    every place: Place {
      inhabit.is_field(schema.shapes, place)
          == (result.pointers.has(place) or result.inline.has(place))
        and not (result.pointers.has(place) and result.inline.has(place))
    }
  }

  claim if succeeds {
    every place in demanded_pointers { result.pointers.has(place) }
  }

  claim if succeeds {
    every place in demanded_inline { result.inline.has(place) }
  }

  claim if succeeds {
    not inhabit.has_loop(schema.shapes, SpecSet.of(result.pointers))
  }

  claim if succeeds {
    every place in published_pointers { demanded_inline.has(place) or not result.inline.has(place) }
  }

  spec ranking = inhabit.Ranking {
    demanded: Set.of(demanded_inline),
    published: Set.of(published_inline),
    usual_pointers: schema.pointers(),
  }

  claim if succeeds {
    every place in result.pointers {
      demanded_pointers.has(place)
        or published_pointers.has(place)
        or inhabit.closes_loop(schema.shapes, SpecSet.of(result.pointers), ranking, place)
    }
  }

  claim if succeeds {
    every place: Place {
      result.spare.has(place)
        == (result.pointers.has(place)
          and not inhabit.has_loop(schema.shapes, SpecSet.of(result.pointers).without(place)))
    }
  }

  claim if succeeds {
    every place in result.spare {
      demanded_pointers.has(place) or published_pointers.has(place)
    }
  }

  claim if succeeds {
    every place: Place {
      result.changed.has(place)
        == ((published_inline.has(place) and result.pointers.has(place))
          or (published_pointers.has(place) and result.inline.has(place)))
    }
  }

  claim if succeeds {
    inhabit.is_writing_order(schema.shapes, SpecSet.of(result.pointers), result.order)
  }

  claim if succeeds {
    every place in published_inline { not published_pointers.has(place) }
  }

  claim if fails problem {
    match problem {
      :unknown_field(place) => (demanded_pointers.has(place) or demanded_inline.has(place))
        and not inhabit.is_field(schema.shapes, place)
      :demanded_both_ways(place) => demanded_pointers.has(place) and demanded_inline.has(place)
      :published_both_ways(place) => published_pointers.has(place) and published_inline.has(place)
      :inline_loop(fields) => inhabit.is_field_loop(schema.shapes, fields)
        and fields.all_distinct(place => place)
        and every place in fields { demanded_inline.has(place) }
    }
  }

  schema.layout(demanded_pointers, demanded_inline, published_pointers, published_inline)
}

fn layout_for_breaking_release(
  schema: Schema,
  demanded_pointers: [Place],
  published_pointers: [Place],
) -> Layout fails LayoutProblem {
  claim if succeeds {
    not inhabit.has_loop(schema.shapes, SpecSet.of(result.pointers))
  }

  claim if succeeds {
    every place in result.spare { demanded_pointers.has(place) }
  }

  spec ranking = inhabit.Ranking {
    demanded: Set.of<Place>([]),
    published: Set.of<Place>([]),
    usual_pointers: schema.pointers(),
    droppable: Set.of(published_pointers),
  }

  claim if succeeds {
    every place in result.pointers {
      demanded_pointers.has(place)
        or inhabit.closes_loop(schema.shapes, SpecSet.of(result.pointers), ranking, place)
    }
  }

  schema.layout(demanded_pointers, [], published_pointers, [], drop_spare: true)
}

fn main() {
  schema = Schema.new([inhabit.record("Node", [inhabit.field("next", :option(:named("Node")))])])
  Console.print("{layout(schema, [], [], [], []).pointers}")
  Console.print("{layout_for_breaking_release(schema, [], []).pointers}")
}
