// Compares layouts with a slow model of the rules, on random schemas and lists.

import inhabit { Case, Definition, Field, Layout, Place, Schema, case, field, record, variant }
import random

import ./containment { can_lay_out, fields_of, held_directly, places_of }
import ./schemas { random_definitions }

data Lists { pointers: List<Place>, inline: List<Place> }

fn has_loop(definitions: [Definition], inline: [Place]) -> Bool {
  not can_lay_out(definitions, Set.of(places_of(definitions)).difference(Set.of(inline)))
}

// The model. It returns none if the fields demanded inline form a loop.
fn model(
  definitions: [Definition],
  demanded: Lists,
  published: Lists,
  drop_spare: Bool,
) -> Layout? {
  if has_loop(definitions, demanded.inline) { return none }

  places = places_of(definitions)
  usual = Schema.new(definitions).pointers()
  ranked = places.filter(place => demanded.inline.has(place))
    + places.filter(place => published.inline.has(place))
    + places.filter(place => not usual.has(place))
    + places

  var inline = List<Place>()
  for place in Set.of(ranked) {
    if demanded.pointers.has(place) { continue }
    if published.pointers.has(place) and not demanded.inline.has(place) { continue }
    if not has_loop(definitions, inline + [place]) { inline.push(place) }
  }

  if drop_spare {
    spare = places.filter(place => {
      published.pointers.has(place)
        and not demanded.pointers.has(place)
        and not inline.has(place)
        and not has_loop(definitions, inline + [place])
    })

    inline = with_spare(definitions, inline, spare)
  }

  pointers = places.filter(place => not inline.has(place))
  Layout {
    pointers,
    inline: places.filter(place => inline.has(place)),
    spare: pointers.filter(place => not has_loop(definitions, inline + [place])),
    changed: places.filter(place => {
      (published.pointers.has(place) and inline.has(place))
        or (published.inline.has(place) and pointers.has(place))
    }),
    order: model_order(definitions, pointers),
  }
}

// The spare fields all become inline, or if that would make a loop, each that can by its turn.
fn with_spare(definitions: [Definition], inline: [Place], spare: [Place]) -> List<Place> {
  if not has_loop(definitions, inline + spare) { return inline + spare }

  var more = copy inline
  for place in spare {
    if not has_loop(definitions, more + [place]) { more.push(place) }
  }

  more
}

fn model_order(definitions: [Definition], pointers: [Place]) -> List<Text> {
  var order = List<Text>()
  for _ in definitions {
    next = definitions.first_where(definition => {
      not order.has(definition.name) and fields_of(definition).all(((place, type)) => {
        some(held) = held_directly(type) else return true
        pointers.has(place) or order.has(held)
      })
    }) else panic("there's no loop")

    order.push(next.name)
  }

  order
}

// Puts some of the places in one list and some in the other, in any order and with repeats.
fn random_lists(edit rng: random.Rng, places: [Place], one_in: Size) -> Lists {
  var lists = Lists { pointers: [], inline: [] }
  for place in places {
    if rng.below(one_in) > 0 { continue }
    edit list = if rng.below(3) == 0 { lists.pointers } else { lists.inline }
    for _ in 0..1 + rng.below(2) { list.insert(rng.below(list.size + 1), place) }
  }

  lists
}

fn check_loop(definitions: [Definition], demanded_inline: [Place], fields: [Place]) {
  types = Map.of_pairs(definitions.flat_map(each => fields_of(each)))
  expect Set.of(fields).size == fields.size
  expect places_of(definitions).first_where(place => fields.has(place)) == fields[0]
  for at, place in fields {
    expect demanded_inline.has(place)
    expect held_directly(types[place]) == fields[(at + 1) % fields.size].owner
  }
}

test "a layout is the model's, and so is a refusal for a loop" (seed: u64) {
  var rng = random.new(seed)
  definitions = random_definitions(edit rng, rng.below(10), max_fields: 4)
  places = places_of(definitions)
  gone = [
    Place { owner: "T4", case: none, field: "gone" },
    Place { owner: "Gone", case: "c0", field: "f0" },
  ]
  demanded = random_lists(edit rng, places, one_in: 1 + rng.below(8))
  published = random_lists(edit rng, places + gone, one_in: 1 + rng.below(3))
  drop_spare = each(false, true)
  expected = model(definitions, demanded, published, drop_spare)
  schema = Schema.new(definitions)
  layout = schema.layout(
    demanded.pointers, demanded.inline, published.pointers, published.inline, drop_spare,
  ) catch problem {
    expect expected is none
    :inline_loop(fields) = problem else panic("{problem}")
    check_loop(definitions, demanded.inline, fields)
    return
  }

  expect layout == expected
  expect layout.spare.all(place => demanded.pointers.has(place) or published.pointers.has(place))
}

// Most fields are published as pointers here, so that spare ones often share a loop.
test "drop_spare adds no pointer, leaves none to drop, and settles at once" (seed: u64) {
  var rng = random.new(seed)
  definitions = random_definitions(edit rng, 8, max_fields: 4)
  var demanded = random_lists(edit rng, places_of(definitions), one_in: 6)
  while has_loop(definitions, demanded.inline) { _ = demanded.inline.pop() }

  lists = random_lists(edit rng, places_of(definitions), one_in: 1 + rng.below(2))
  published = Lists { pointers: lists.inline, inline: lists.pointers }
  schema = Schema.new(definitions)
  kept = schema.layout(demanded.pointers, demanded.inline, published.pointers, published.inline)
  dropped = schema.layout(
    demanded.pointers,
    demanded.inline,
    published.pointers,
    published.inline,
    drop_spare: true,
  )

  expect dropped == model(definitions, demanded, published, drop_spare: true)
  expect can_lay_out(definitions, Set.of(dropped.pointers))
  expect dropped.pointers.all(place => kept.pointers.has(place))
  expect dropped.spare.all(place => demanded.pointers.has(place))
  for drop_spare in [false, true] {
    next = schema.layout(
      demanded.pointers, demanded.inline, dropped.pointers, dropped.inline, drop_spare,
    )

    expect next == Layout { ..dropped, changed: [] }
  }
}

// Adds a type, gives old types new cases and fields, and reorders everything.
fn grown(edit rng: random.Rng, definitions: [Definition], tag: Str) -> List<Definition> {
  all = definitions + [record(tag, [])]
  names = all.map(definition => definition.name)
  var result = all.map(definition => match definition.shape {
    :primitive(_, _) => definition
    :record(fields) => record(definition.name, grown_fields(edit rng, fields, names, tag))
    :variant(cases) => {
      var more = (cases + [case(tag)]).map(each => {
        case(each.name, grown_fields(edit rng, each.fields, names, tag))
      })

      rng.shuffle(edit more)
      variant(definition.name, more)
    }
  })

  rng.shuffle(edit result)
  result
}

fn grown_fields(edit rng: random.Rng, fields: [Field], names: [Text], tag: Str) -> List<Field> {
  var more = copy fields
  if rng.below(2) == 0 {
    more.push(field(tag, :option(:named(names[rng.below(names.size)]))))
  }

  rng.shuffle(edit more)
  more
}

test "no published field changes while a schema only grows" (seed: u64) {
  var rng = random.new(seed)
  var definitions = random_definitions(edit rng, 8, max_fields: 3)
  var demanded = random_lists(edit rng, places_of(definitions), one_in: 4)
  while has_loop(definitions, demanded.inline) { _ = demanded.inline.pop() }

  var last = Schema.new(definitions).layout(demanded.pointers, demanded.inline)
  for version in 0..4 {
    definitions = grown(edit rng, definitions, "new{version}")
    next =
      Schema.new(definitions).layout(demanded.pointers, demanded.inline, last.pointers, last.inline)
    expect next.changed.is_empty()
    expect Set.of(next.pointers).has_all(Set.of(last.pointers))
    expect Set.of(next.inline).has_all(Set.of(last.inline))
    expect can_lay_out(definitions, Set.of(next.pointers))
    last = next
  }
}
