// A slow model of which types hold which, for the tests of pointers and of layouts. It reads the
// definitions for itself, and shares no code with the package.

import inhabit { Definition, Field, Place, Type }

pub fn fields_of(definition: Definition) -> List<(Place, Type)> {
  match definition.shape {
    :primitive(_, _) => []
    :record(fields) => placed(definition.name, none, fields)
    :variant(cases) => cases.flat_map(each => placed(definition.name, each.name, each.fields))
  }
}

fn placed(owner: Str, case_name: Text?, fields: [Field]) -> List<(Place, Type)> {
  fields.map(each => (Place { owner, case: case_name, field: each.name }, each.type))
}

pub fn places_of(definitions: [Definition]) -> List<Place> {
  definitions.flat_map(each => fields_of(each)).map(((place, _)) => place)
}

pub fn held_directly(type: Type) -> Text? {
  match type {
    :named(name) => name
    :option(inner) => held_directly(inner)
    :list(_) => none
  }
}

// Like a compiler, this gives a type a size once all that the type holds has one.
pub fn can_lay_out(definitions: [Definition], chosen: Set<Place>) -> Bool {
  var sized = Set<Text>()
  for _ in definitions {
    for definition in definitions {
      if fields_of(definition).all(((place, type)) => chosen.has(place) or has_size(type, sized)) {
        sized.add(definition.name)
      }
    }
  }

  sized.size == definitions.size
}

fn has_size(type: Type, sized: Set<Text>) -> Bool {
  match type {
    :named(name) => sized.has(name)
    :option(inner) => has_size(inner, sized)
    :list(_) => true
  }
}
