// Why both ways in choice.stet leave no loop, and give no pointer without a reason.

part of inhabit

spec fn Wishes.ranking(self, usual_pointers: Set<Place>) -> Ranking {
  ranking_for(@demanded_inline, @published_pointers, @published_inline, usual_pointers, @drop_spare)
}

// Whether the pointers break every loop, and are the ones that the wishes keep, and others that
// have a reason.
spec fn are_justified(
  shapes: Map<Text, Shape>,
  wishes: Wishes,
  ranking: Ranking,
  pointers: Set<Place>,
) -> Bool {
  chosen = SpecSet.of(pointers.keys())
  not has_loop(shapes, chosen)
    and (every place: Place {
      if is_field(shapes, place) and wishes.keeps_pointer(place) { pointers.has(place) }
    })
    and every place in pointers {
      is_field(shapes, place)
        and if not wishes.keeps_pointer(place) {
          not ranking.demanded.has(place)
            and closes_loop(shapes, chosen, ranking, place)
            and has_loop(shapes, chosen.without(place))
        }
    }
}

spec fn Choice.is_sound(self, shapes: Map<Text, Shape>, wishes: Wishes, ranking: Ranking) -> Bool {
  chosen = SpecSet.of(@pointers.keys())
  are_justified(shapes, wishes, ranking, @pointers)
    and is_writing_order(shapes, chosen, @order)
    and every place in @pointers {
      @needed.has(place) == has_loop(shapes, chosen.without(place))
    }
}

// With no wishes, every inline field ranks before every usual pointer.
proof fn usual_choice_is_sound(
  shapes: Map<Text, Shape>,
  wishes: Wishes,
  ranking: Ranking,
  choice: Choice,
) {
  spec chosen = SpecSet.of(choice.pointers.keys())

  require wishes.is_empty(), identical(choice.needed, choice.pointers)
  require every place: Place {
    ranking.of(place)
      == if choice.pointers.has(place) { usual_pointer_rank } else { usually_inline_rank }
  }

  require not has_loop(shapes, chosen), is_writing_order(shapes, chosen, choice.order)
  require every place in choice.pointers { closes_inline_loop(shapes, chosen, place) }

  claim choice.is_sound(shapes, wishes, ranking)

  prove every place in choice.pointers {
    is_field(shapes, place)
      and closes_loop(shapes, chosen, ranking, place)
      and has_loop(shapes, chosen.without(place))
  } by {
    last_rank_closes_loop(shapes, chosen, ranking, place)
    loop_needs_pointer(shapes, chosen, place)
  }
}

proof fn last_rank_closes_loop(
  shapes: Map<Text, Shape>,
  pointers: SpecSet<Place>,
  ranking: Ranking,
  place: Place,
) {
  require closes_inline_loop(shapes, pointers, place)
  require every other: Place {
    if not pointers.has(other) { ranking.puts_before(shapes, other, place) }
  }

  claim closes_loop(shapes, pointers, ranking, place)
}

// The code's ranks are in the order that `Ranking.of` gives.
spec fn are_ranked(links: [Link], ranks: [Rank?], wishes: Wishes, ranking: Ranking) -> Bool {
  ranks.size == links.size and every id, link in links {
    if ranks[id] is some(rank) {
      Int(rank) == ranking.of(link.place) and not wishes.keeps_pointer(link.place)
    } else {
      wishes.keeps_pointer(link.place)
    }
  }
}

// The closers are the pointers that nobody asked for, whose fields would have closed loops.
proof fn closers_are_sound(
  shapes: Map<Text, Shape>,
  nesting: Nesting,
  wishes: Wishes,
  ranking: Ranking,
  ranks: [Rank?],
  closers: Set<Place>,
  pointers: Set<Place>,
) {
  spec chosen = SpecSet.of(pointers.keys())

  require are_all_links(shapes, nesting.links), are_in_order(shapes, nesting.links)
  require nesting.is_of(shapes), are_ranked(nesting.links, ranks, wishes, ranking)
  require nesting.are_closers(ranks, closers), nesting.holds_the_rest(ranks, closers)
  require every place: Place {
    pointers.has(place)
      == (is_field(shapes, place) and (wishes.keeps_pointer(place) or closers.has(place)))
  }

  claim are_justified(shapes, wishes, ranking, pointers) and nesting.follows(shapes, chosen)
  claim every place in closers { has_loop(shapes, chosen.without(place)) }

  closers_are_out(shapes, nesting, ranks, closers)
  prove nesting.follows(shapes, chosen)
  rising_has_no_loop(shapes, nesting, chosen)
  prove every place in closers {
    closes_loop(shapes, chosen, ranking, place) and has_loop(shapes, chosen.without(place))
  } by {
    closer_has_loop(shapes, nesting, wishes, ranks, closers, ranking, chosen, place)
    loop_needs_pointer(shapes, chosen, place)
  }
}

proof fn closer_has_loop(
  shapes: Map<Text, Shape>,
  nesting: Nesting,
  wishes: Wishes,
  ranks: [Rank?],
  closers: Set<Place>,
  ranking: Ranking,
  pointers: SpecSet<Place>,
  place: Place,
) {
  require nesting.is_of(shapes), nesting.follows(shapes, pointers)
  require are_in_order(shapes, nesting.links), are_ranked(nesting.links, ranks, wishes, ranking)
  require nesting.are_closers(ranks, closers), closers.has(place)
  claim closes_loop(shapes, pointers, ranking, place)

  prove every id, link in nesting.links {
    every edges: List<Edge> {
      if link.place == place
          and nesting.dag.is_loop_with(nesting.edges[id], edges)
          and follow_earlier(ranks, edges, ranking.of(place)) {
        closes_loop(shapes, pointers, ranking, place)
      }
    }
  } by {
    if link.place == place
        and nesting.dag.is_loop_with(nesting.edges[id], edges)
        and follow_earlier(ranks, edges, ranking.of(place)) {
      fields = edges.map(edge => nesting.links[edge.id].place)
      edges_give_fields(shapes, nesting, nesting.edges[id], edges, fields)
      prove every i in 1..fields.size {
        not pointers.has(fields[i]) and ranking.puts_before(shapes, fields[i], place)
      }
    }
  }
}
