// General facts about loops of direct containment, which hold however the pointers were chosen.

part of inhabit

internal proof fn fields_give_loop(
  shapes: Map<Text, Shape>,
  pointers: SpecSet<Place>,
  fields: List<Place>,
) {
  require fields.size <= Size.max_items(),
    is_field_loop(shapes, fields),
    every place in fields { not pointers.has(place) }
  claim has_loop(shapes, pointers)

  prove is_loop(shapes, pointers, fields.map(place => place.owner))
}

proof fn loop_needs_pointer(shapes: Map<Text, Shape>, pointers: SpecSet<Place>, place: Place) {
  require closes_inline_loop(shapes, pointers, place)
  claim has_loop(shapes, pointers.without(place))

  prove every fields: List<Place> {
    if is_field_loop(shapes, fields)
        and fields[0] == place
        and every i in 1..fields.size { not pointers.has(fields[i]) } {
      has_loop(shapes, pointers.without(place))
    }
  } by {
    fields_give_loop(shapes, pointers.without(place), fields)
  }
}

internal proof fn fewer_pointers_keep_loop(
  shapes: Map<Text, Shape>,
  more: SpecSet<Place>,
  fewer: SpecSet<Place>,
) {
  require has_loop(shapes, more),
    every place: Place {
      if fewer.has(place) { more.has(place) }
    }

  claim has_loop(shapes, fewer)

  prove every names: List<Text> {
    if is_loop(shapes, more, names) { is_loop(shapes, fewer, names) }
  }
}

proof fn loop_can_turn(shapes: Map<Text, Shape>, fields: [Place], first: Int) {
  require is_field_loop(shapes, fields),
    fields.all_distinct(place => place),
    0 <= first < fields.size

  spec turned = fields[first..] + fields[..first]
  claim is_field_loop(shapes, turned) and turned.all_distinct(place => place)
}

// If every type is higher than all that it directly contains, no chain can come back to its start.
proof fn falling_has_no_loop(
  shapes: Map<Text, Shape>,
  pointers: SpecSet<Place>,
  height: fn(Text) -> Int,
) {
  require every outer: Text {
    every inner: Text {
      if contains_directly(shapes, pointers, outer, inner) { height(inner) < height(outer) }
    }
  }

  claim not has_loop(shapes, pointers)

  prove every names: List<Text> { not is_loop(shapes, pointers, names) } by {
    if is_loop(shapes, pointers, names) {
      heights_fall(names.map(name => height(name)), names.size - 1)
    }
  }
}

proof fn heights_fall(heights: [Int], end: Int) {
  require 0 <= end < heights.size, every i in 1..heights.size { heights[i] < heights[i - 1] }
  claim heights[end] <= heights[0]

  if end > 0 { heights_fall(heights, end - 1) }
}
