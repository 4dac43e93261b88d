// Lists a schema's fields in the order of the definitions: all of them, or just those that store a
// type inline.

part of inhabit

// A field that stores a value of the type `target` inline.
type Link { place: Place, target: Text }

fn all_places(shapes: Map<Text, Shape>) -> List<Place> {
  claim every place: Place { result.has(place) == is_field(shapes, place) }

  var places = List<Place>()
  for owner, shape in shapes {
    invariant every place: Place {
      places.has(place) == (is_field(shapes, place) and not _rest.has(place.owner))
    }

    places.append(shape_places(owner, shape))
  }

  places
}

fn shape_places(owner: Text, shape: Shape) -> List<Place> {
  claim every place: Place {
    result.has(place) == (place.owner == owner and has_field(shape, place))
  }

  match shape {
    :primitive(_, _) => []
    :record(fields) => field_places(owner, none, fields)
    :variant(cases) => cases.flat_map(case => field_places(owner, case.name, case.fields))
  }
}

fn field_places(owner: Text, case: Text?, fields: [Field]) -> List<Place> {
  claim every place: Place {
    result.has(place)
      == (place.owner == owner
        and place.case == case
        and any field in fields { field.name == place.field })
  }

  fields.map(field => Place { owner, case, field: field.name })
}

fn all_links(shapes: Map<Text, Shape>) -> List<Link> {
  proved require every _, shape in shapes { has_distinct_names(shape) }
  claim are_all_links(shapes, result)
  claim are_in_order(shapes, result)

  var links = List<Link>()
  for owner, shape in shapes {
    invariant every link in links { stores_inline(shapes, link.place, link.target) }
    invariant are_in_order(shapes, links)
      and every link in links { not _rest.has(link.place.owner) }
    invariant every link: Link {
      if stores_inline(shapes, link.place, link.target) and not _rest.has(link.place.owner) {
        links.has(link)
      }
    }

    links.append(shape_links(owner, shape))
  }

  links
}

fn shape_links(owner: Text, shape: Shape) -> List<Link> {
  proved require has_distinct_names(shape)
  claim are_in_order_within(shape, result)
  claim every link: Link {
    result.has(link)
      == (link.place.owner == owner and has_inline_field(shape, link.place, link.target))
  }

  match shape {
    :primitive(_, _) => []
    :record(fields) => field_links(owner, none, fields)
    :variant(cases) => {
      var links = List<Link>()
      for at, case in cases {
        invariant are_in_order_within(shape, links)
        invariant every link in links { case_position(shape, link.place) < at }

        // The links so far are just those of the earlier cases.
        invariant every link: Link {
          links.has(link)
            == (link.place.owner == owner
              and has_inline_field(shape, link.place, link.target)
              and case_position(shape, link.place) < at)
        }

        links.append(field_links(owner, case.name, case.fields))
      }

      links
    }
  }
}

fn field_links(owner: Text, case: Text?, fields: [Field]) -> List<Link> {
  proved require are_distinct(fields.map(field => field.name))
  claim every j in 0..result.size {
    every i in 0..j {
      field_position(fields, result[i].place) < field_position(fields, result[j].place)
    }
  }

  claim every link: Link {
    result.has(link)
      == (link.place.owner == owner and link.place.case == case and any field in fields {
        field.name == link.place.field and is_inline(field.type, link.target)
      })
  }

  fields.filter_map(field => {
    Link { target: try field.type.inline_name(), place: Place { owner, case, field: field.name } }
  })
}

// An option stores its value inline, while a list already keeps its items behind a pointer.
fn Type.inline_name(self) -> Str? {
  claim every name: Text {
    is_inline(self, name) == (result is some(found) and found == name)
  }

  match self {
    :named(name) => name
    :option(inner) => inner.inline_name()
    :list(_) => none
  }
}
