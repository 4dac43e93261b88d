// Calls each of the package's functions that has claims, and relies on all that they say, as a
// user's own proofs may. slow/importer_claims.sh releases this in another project, and
// layouts.stet does the same for `layout`.

import big
import inhabit { Count, Definition, Example, Listing, Place, Problem, Range, Schema }

fn values(count: u64) -> Range {
  claim result is :exactly(number) and number.value() == count

  inhabit.values(count)
}

fn bits(width: Size) -> Range {
  claim result is :exactly(number) and number.value() == big.power(2, width)

  inhabit.bits(width)
}

fn checked(definitions: [Definition]) -> Schema fails Problem {
  claim succeeds == inhabit.make_a_schema(definitions)
  claim if succeeds {
    result.shapes.keys() == definitions.map(definition => definition.name)
  }

  claim if succeeds {
    every definition in definitions { result.shapes.get(definition.name) == definition.shape }
  }

  Schema.new(definitions)
}

fn examples(schema: Schema) -> Map<Text, Example> {
  claim every name, _ in schema.shapes {
    result.has(name) == inhabit.has_value(schema.shapes, name)
  }

  claim every name, example in result {
    inhabit.is_smallest(schema.shapes, example.value, :named(name))
      and inhabit.wins_ties(schema.shapes, example.value, name)
      and example.nodes.value() == inhabit.node_count(example.value)
  }

  schema.examples()
}

fn counts(schema: Schema, max_bits: Size) -> Map<Text, Count> {
  claim result.keys() == schema.shapes.keys()
  claim every name, _ in schema.shapes {
    (result[name] is :empty) == not inhabit.has_value(schema.shapes, name)
  }

  claim every name, _ in schema.shapes {
    if result[name] is :unbounded {
      inhabit.is_infinite(schema.shapes, name)
    } else {
      any listing: Listing {
        listing.is_of(schema.shapes, name)
          and result[name].stands_for(listing.instances.size, max_bits)
      }
    }
  }

  schema.counts(max_bits)
}

fn pointers(schema: Schema) -> Set<Place> {
  claim not inhabit.has_loop(schema.shapes, SpecSet.of(result.keys()))
  claim every place in result {
    inhabit.has_loop(schema.shapes, SpecSet.of(result.keys()).without(place))
  }

  claim every place in result {
    inhabit.closes_inline_loop(schema.shapes, SpecSet.of(result.keys()), place)
  }

  schema.pointers()
}

fn has_instance(schema: Schema, name: Text) -> Bool {
  claim result == inhabit.has_instance(schema.shapes, :named(name))

  proof inhabit.instances_match_values(schema.shapes, name)
  schema.examples().has(name)
}

fn main() {
  schema = checked([
    inhabit.primitive("Bool", values(2), "false"),
    inhabit.primitive("Byte", bits(8), "0"),
  ])

  Console.print("{examples(schema).size} {counts(schema, 64)} {pointers(schema).size}")
  Console.print("{has_instance(schema, "Bool")}")
}
