// Why `drop_spare` can't move a field that ranks before the published pointers.

part of inhabit

// Apart from the droppable ones, the pointers are the demanded ones and some that close loops.
internal spec fn Ranking.explains(
  self,
  shapes: Map<Text, Shape>,
  demanded_pointers: [Place],
  pointers: SpecSet<Place>,
) -> Bool {
  not has_loop(shapes, pointers)
    and (every place in demanded_pointers { pointers.has(place) })
    and every place: Place {
      if pointers.has(place) and @of(place) < droppable_rank and not demanded_pointers.has(place) {
        closes_loop(shapes, pointers, self, place)
      }
    }
}

// Where two such choices first differed, one would have a pointer for a loop that the other left
// inline.
internal proof fn choices_agree(
  shapes: Map<Text, Shape>,
  ranking: Ranking,
  demanded_pointers: [Place],
  one: SpecSet<Place>,
  other: SpecSet<Place>,
  place: Place,
) {
  require ranking.explains(shapes, demanded_pointers, one)
  require ranking.explains(shapes, demanded_pointers, other)
  require ranking.of(place) < droppable_rank, one.has(place)
  claim other.has(place)

  spec shape = shapes.get(place.owner) else :record([])
  spec case = case_position(shape, place)
  spec field = field_position(fields_of(shape, case), place)

  decreases (ranking.of(place), type_position(shapes, place), case, field)

  prove every fields: List<Place> {
    if is_field_loop(shapes, fields) and fields[0] == place and every i in 1..fields.size {
      not one.has(fields[i]) and ranking.puts_before(shapes, fields[i], place)
    } {
      other.has(place)
    }
  } by {
    prove every i in 1..fields.size { not other.has(fields[i]) } by {
      if other.has(fields[i]) {
        choices_agree(shapes, ranking, demanded_pointers, other, one, fields[i])
      }
    }

    if not other.has(place) { fields_give_loop(shapes, other, fields) }
  }
}

// A field whose rank the switch changes has a pointer with it off, so it's in no reason for
// another.
internal proof fn reason_carries_over(
  shapes: Map<Text, Shape>,
  pointers: SpecSet<Place>,
  off: Ranking,
  on: Ranking,
  place: Place,
) {
  require closes_loop(shapes, pointers, off, place), on.of(place) == off.of(place)
  require every other: Place {
    if is_field(shapes, other) and not pointers.has(other) { on.of(other) == off.of(other) }
  }

  claim closes_loop(shapes, pointers, on, place)
}
