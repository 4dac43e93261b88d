import crc
import inhabit {
  Definition, Layout, LayoutProblem, Place, Schema, bits, case, field, primitive, record, variant,
}
import random

import ./schemas { holder_of_nothing, holding, random_definitions }

// Most tests here use the syntax tree of a small language, which is made of these four types. Expr
// is on one loop with Sum, and on another with Block.
fn int() -> Definition { primitive("Int", bits(64), "0") }

fn expr() -> Definition {
  variant("Expr", [
    case("num", [field("value", :named("Int"))]),
    case("add", [field("sum", :named("Sum"))]),
    case("block", [field("body", :named("Block"))]),
  ])
}

fn sum() -> Definition {
  record("Sum", [field("left", :named("Expr")), field("right", :named("Expr"))])
}

fn block() -> Definition {
  record("Block", [field("items", :list(:named("Expr"))), field("last", :option(:named("Expr")))])
}

fn syntax() -> Schema { Schema.new([int(), expr(), sum(), block()]) }

// The syntax tree after both of Sum's fields have changed to Int, so that Sum is on no loop.
fn edited_syntax() -> Schema {
  flat_sum = record("Sum", [field("left", :named("Int")), field("right", :named("Int"))])
  Schema.new([int(), expr(), flat_sum, block()])
}

// A record whose fields are named after the types that they hold, so "b c" holds a B and a C.
fn linked(name: Str, fields: Str) -> Definition {
  record(name, fields.words().map(word => field(word, :named(word.upper_ascii()))))
}

fn place(text: Str) -> Place {
  match text.split('.').list() {
    [owner, name] => Place { owner, case: none, field: name }
    [owner, case_name, name] => Place { owner, case: case_name, field: name }
    else => panic("{text} isn't a place")
  }
}

// Reads a list such as "Sum.left Expr.add.sum".
fn places(text: Str) -> List<Place> { text.words().map(word => place(word)) }

// Lays the schema out with the syntax tree's first layout as what was published.
fn after_syntax(
  schema: Schema,
  demanded_pointers: Str = "",
  demanded_inline: Str = "",
  drop_spare: Bool = false,
) -> Layout {
  first = syntax().layout()
  schema.layout(
    places(demanded_pointers),
    places(demanded_inline),
    first.pointers,
    first.inline,
    drop_spare,
  )
}

fn refusal(
  schema: Schema,
  pointers: Str = "",
  inline: Str = "",
  published_pointers: Str = "",
  published_inline: Str = "",
) -> LayoutProblem {
  _ = schema.layout(
    places(pointers),
    places(inline),
    places(published_pointers),
    places(published_inline),
    drop_spare: each(false, true),  // It fails for the same reasons either way.
  ) catch problem {
    return problem
  }

  panic("it wasn't refused")
}

test "with nothing asked for, each type comes after all that it holds" {
  expect syntax().layout() == Layout {
    pointers: places("Sum.left Sum.right Block.last"),
    inline: places("Expr.num.value Expr.add.sum Expr.block.body Block.items"),
    spare: [],
    changed: [],
    order: ["Int", "Sum", "Block", "Expr"],
  }
}

test "with nothing asked for, the pointers are those of pointers()" (seed: u64) {
  var rng = random.new(seed)
  for size in 0..12 {
    schema = Schema.new(random_definitions(edit rng, size, max_fields: 5))
    expect schema.layout().pointers == schema.pointers().keys()
  }
}

test "a field that's demanded inline moves the pointer to another part of its loop" {
  expect syntax().layout(demanded_inline: places("Sum.left")) == Layout {
    pointers: places("Expr.add.sum Block.last"),
    inline: places("Expr.num.value Expr.block.body Sum.left Sum.right Block.items"),
    spare: [],
    changed: [],
    order: ["Int", "Block", "Expr", "Sum"],
  }
}

// Four loops of two types each. Root makes the walk of `pointers()` enter the third at F.
fn four_loops() -> Schema {
  Schema.new([
    linked("A", "b"),
    linked("B", "a"),
    linked("C", "d"),
    linked("D", "c"),
    linked("Root", "f"),
    linked("E", "f"),
    linked("F", "e"),
    linked("G", "h"),
    linked("H", "g"),
  ])
}

test "each rank outranks the next, even against a field that's defined earlier" {
  layout = four_loops().layout(
    demanded_inline: places("B.a"),
    published_pointers: places("G.h"),
    published_inline: places("A.b D.c"),
    drop_spare: each(false, true),
  )

  expect layout == Layout {
    pointers: places("A.b C.d E.f G.h"),
    inline: places("B.a D.c Root.f F.e H.g"),
    spare: [],
    changed: places("A.b"),
    order: ["A", "B", "C", "D", "E", "F", "Root", "G", "H"],
  }
}

test "publishing only a field that's gone gives the same layout as asking for nothing" {
  expected = Layout {
    pointers: places("B.a D.c E.f H.g"),
    inline: places("A.b C.d Root.f F.e G.h"),
    spare: [],
    changed: [],
    order: ["B", "A", "D", "C", "E", "F", "Root", "H", "G"],
  }

  schema = four_loops()
  gone = places("Gone.x")
  drop_spare = each(false, true)
  expect schema.layout(drop_spare: drop_spare) == expected
  expect schema.layout(published_pointers: gone, drop_spare: drop_spare) == expected
  expect schema.layout(published_inline: gone, drop_spare: drop_spare) == expected
}

test "a demanded pointer stays, even if no loop needs it" {
  expect syntax().layout(demanded_pointers: places("Block.items Sum.left Expr.add.sum")) == Layout {
    pointers: places("Expr.add.sum Sum.left Block.items Block.last"),
    inline: places("Expr.num.value Expr.block.body Sum.right"),
    spare: places("Sum.left Block.items"),
    changed: [],
    order: ["Int", "Block", "Expr", "Sum"],
  }
}

test "published fields stay as they were when the schema grows and is reordered" {
  :variant(cases) = expr().shape else panic("Expr is a variant")
  grown = variant("Expr", cases + [case("neg", [field("of", :named("Expr"))])])
  schema = Schema.new([sum(), block(), grown, int()])
  expect after_syntax(schema) == Layout {
    pointers: places("Sum.left Sum.right Block.last Expr.neg.of"),
    inline: places("Block.items Expr.num.value Expr.add.sum Expr.block.body"),
    spare: [],
    changed: [],
    order: ["Sum", "Block", "Int", "Expr"],
  }

  expect schema.layout() == Layout {
    pointers: places("Block.last Expr.add.sum Expr.neg.of"),
    inline: places("Sum.left Sum.right Block.items Expr.num.value Expr.block.body"),
    spare: [],
    changed: [],
    order: ["Block", "Int", "Expr", "Sum"],
  }
}

test "a published field changes if its new type closes a loop, and one that's gone is ignored" {
  schema = Schema.new([
    int(),
    expr(),
    record("Sum", [field("left", :named("Int"))]),
    record("Block", [field("items", :named("Expr")), field("last", :option(:named("Expr")))]),
  ])

  expect after_syntax(schema) == Layout {
    pointers: places("Sum.left Block.items Block.last"),
    inline: places("Expr.num.value Expr.add.sum Expr.block.body"),
    spare: places("Sum.left"),
    changed: places("Block.items"),
    order: ["Int", "Sum", "Block", "Expr"],
  }
}

test "a demand outranks what was published" {
  expect after_syntax(syntax(), demanded_inline: "Sum.left") == Layout {
    pointers: places("Expr.add.sum Sum.right Block.last"),
    inline: places("Expr.num.value Expr.block.body Sum.left Block.items"),
    spare: places("Sum.right"),
    changed: places("Expr.add.sum Sum.left"),
    order: ["Int", "Block", "Expr", "Sum"],
  }

  items = places("Block.items")
  expect syntax().layout(demanded_pointers: items, published_inline: items).changed == items
}

test "empty types are laid out too" {
  schema = Schema.new([
    record("A", [field("b", :named("B"))]),
    record("B", [field("a", :named("A"))]),
    record("C", []),
  ])

  expect schema.layout() == Layout {
    pointers: places("B.a"),
    inline: places("A.b"),
    spare: [],
    changed: [],
    order: ["B", "A", "C"],
  }

  expect schema.layout(demanded_pointers: places("A.b B.a")) == Layout {
    pointers: places("A.b B.a"),
    inline: [],
    spare: places("A.b B.a"),
    changed: [],
    order: ["A", "B", "C"],
  }
}

test "a schema with no definitions has an empty layout" {
  expect Schema.new([]).layout()
    == Layout { pointers: [], inline: [], spare: [], changed: [], order: [] }
}

test "demands that form a loop are refused" {
  problem = refusal(syntax(), inline: "Sum.right Block.items Expr.add.sum")
  expect problem == :inline_loop(places("Expr.add.sum Sum.right"))
  expect "{problem}" == "the fields demanded inline form a loop: Expr.add.sum, Sum.right"
}

test "a demand has to name a field" {
  problem = refusal(syntax(), pointers: "Expr.sum")
  expect problem == :unknown_field(place("Expr.sum"))
  expect "{problem}" == "a demand names the field Expr.sum, which doesn't exist"
  expect refusal(syntax(), inline: "Sum.add.left") == :unknown_field(place("Sum.add.left"))
}

test "a field can't be in both demands" {
  problem = refusal(syntax(), pointers: "Sum.left", inline: "Sum.left")
  expect problem == :demanded_both_ways(place("Sum.left"))
  expect "{problem}" == "the field Sum.left is demanded both as a pointer and inline"
}

test "a field can't be in both published lists, even if it's gone" {
  for name in ["Sum.left", "Gone.field"] {
    problem = refusal(syntax(), published_pointers: name, published_inline: name)
    expect problem == :published_both_ways(place(name))
    expect "{problem}" == "the field {name} was published both as a pointer and inline"
  }
}

test "a loop is listed from its first field, in the order that they hold each other" {
  schema = Schema.new([
    holding("Outside", ["C"]),
    holding("A", ["D"]),
    holding("B", ["A"]),
    holding("C", ["B", "C"]),
    holding("D", ["C"]),
  ])

  expect refusal(schema, inline: "D.f0 C.f0 B.f0 A.f0 Outside.f0")
    == :inline_loop(places("A.f0 D.f0 C.f0 B.f0"))
  expect refusal(schema, inline: "C.f1 C.f1") == :inline_loop(places("C.f1"))
}

test "which of a field's two loops is reported depends on the order of the definitions" {
  a = linked("A", "b c")
  b = linked("B", "d")
  c = linked("C", "d")
  d = linked("D", "a")
  all = "A.b A.c B.d C.d D.a"
  expect refusal(Schema.new([a, b, c, d]), inline: all) == :inline_loop(places("A.c C.d D.a"))
  expect refusal(Schema.new([c, b, a, d]), inline: all) == :inline_loop(places("B.d D.a A.b"))
}

// The checksum is of what was first released. No rule picks these loops, but users have seen them.
test "if a field closes several loops, the one that's reported stays the same" {
  var rng = random.new(1), checksum = u32(0)
  for _ in 0..200 {
    // Most fields lead a little way on, so that the few which lead back close many loops.
    var demanded = List<Place>()
    var definitions = List.filled_by(40, at => record("T{at}", List.filled_by(3, number => {
      demanded.push(place("T{at}.f{number}"))
      target = if rng.below(50) == 0 { rng.below(at + 1) } else { at + 1 + rng.below(4) }
      field("f{number}", :named(if target < 40 { "T{target}" } else { "Int" }))
    })))

    rng.shuffle(edit definitions)
    _ = Schema.new(definitions + [int()]).layout(demanded_inline: demanded) catch problem {
      checksum = crc.crc32(checksum, "{problem}")
      continue
    }
  }

  expect checksum == 1_275_822_646
}

test "places that print alike are told apart" {
  fields = [field("c", :named("a"))]
  schema = Schema.new([record("a.b", fields), variant("a", [case("b", fields)])])
  in_record = Place { owner: "a.b", case: none, field: "c" }
  in_case = Place { owner: "a", case: "b", field: "c" }
  expect schema.layout(demanded_inline: [in_record]).pointers == [in_case]
}

test "a case whose name is empty isn't the same as no case" {
  schema = Schema.new([variant("V", [case("", [field("f", :named("V"))])])])
  in_case = Place { owner: "V", case: "", field: "f" }
  expect schema.pointers().keys() == [in_case] and schema.layout().pointers == [in_case]
  expect "{in_case}" == "V..f"
  expect refusal(schema, inline: "V..f") == :inline_loop([in_case])

  problem = refusal(schema, inline: "V.f")
  expect problem == :unknown_field(Place { ..in_case, case: none })
  expect "{problem}" == "a demand names the field V.f, which doesn't exist"
}

test "an option of an empty type still comes after that type" {
  expect Schema.new(holder_of_nothing()).layout() == Layout {
    pointers: [],
    inline: places("Holder.maybe Holder.many"),
    spare: [],
    changed: [],
    order: ["Unit", "Never", "Holder"],
  }
}

test "drop_spare leaves a layout with no spare pointers as it is" {
  expect after_syntax(syntax(), drop_spare: true) == syntax().layout()
  expect syntax().layout(drop_spare: true) == syntax().layout()
}

test "drop_spare takes away the published pointers whose loops are gone" {
  expect after_syntax(edited_syntax(), drop_spare: true) == Layout {
    pointers: places("Block.last"),
    inline: places("Expr.num.value Expr.add.sum Expr.block.body Sum.left Sum.right Block.items"),
    spare: [],
    changed: places("Sum.left Sum.right"),
    order: ["Int", "Sum", "Block", "Expr"],
  }

  expect after_syntax(edited_syntax())
    == Layout { ..syntax().layout(), spare: places("Sum.left Sum.right") }
}

test "drop_spare keeps a demanded pointer, even if it was published too" {
  expect after_syntax(edited_syntax(), demanded_pointers: "Sum.left", drop_spare: true) == Layout {
    pointers: places("Sum.left Block.last"),
    inline: places("Expr.num.value Expr.add.sum Expr.block.body Sum.right Block.items"),
    spare: places("Sum.left"),
    changed: places("Sum.right"),
    order: ["Int", "Sum", "Block", "Expr"],
  }
}

test "drop_spare takes away a pointer that a demand made spare, and then nothing changes" {
  layout = after_syntax(syntax(), demanded_inline: "Sum.left", drop_spare: true)
  expect layout == Layout {
    pointers: places("Expr.add.sum Block.last"),
    inline: places("Expr.num.value Expr.block.body Sum.left Sum.right Block.items"),
    spare: [],
    changed: places("Expr.add.sum Sum.left Sum.right"),
    order: ["Int", "Block", "Expr", "Sum"],
  }

  expect syntax().layout([], places("Sum.left"), layout.pointers, layout.inline, each(false, true))
    == Layout { ..layout, changed: [] }
}

test "drop_spare takes a list's pointer too, and the order follows" {
  schema = Schema.new([
    record("A", [field("b", :named("B")), field("all", :list(:named("A")))]),
    record("B", []),
  ])

  published = places("A.b A.all A.gone")
  expect schema.layout(published_pointers: published, drop_spare: true) == Layout {
    pointers: [],
    inline: places("A.b A.all"),
    spare: [],
    changed: places("A.b A.all"),
    order: ["B", "A"],
  }

  expect schema.layout(published_pointers: published).order == ["A", "B"]
}

test "a demanded pointer isn't spare once the other on its loop is dropped" {
  schema = Schema.new([
    record("A", [field("b", :named("B"))]),
    record("B", [field("a", :option(:named("A")))]),
  ])

  expect schema.layout(places("A.b"), [], places("B.a"), [], drop_spare: true) == Layout {
    pointers: places("A.b"),
    inline: places("B.a"),
    spare: [],
    changed: places("B.a"),
    order: ["A", "B"],
  }
}

test "if every pointer on a loop is spare, drop_spare keeps the one that's defined last" {
  schema = Schema.new([holding("A", ["C"]), holding("B", ["A"]), holding("C", ["B"])])
  published = places("C.f0 B.f0 A.f0")
  expect schema.layout(published_pointers: published).spare == places("A.f0 B.f0 C.f0")
  expect schema.layout(published_pointers: published, drop_spare: true) == Layout {
    pointers: places("C.f0"),
    inline: places("A.f0 B.f0"),
    spare: [],
    changed: places("A.f0 B.f0"),
    order: ["C", "A", "B"],
  }
}

test "spare pointers go in the order of the definitions, even if that keeps more of them" {
  a = record("A", [field("b1", :option(:named("B"))), field("b2", :option(:named("B")))])
  b = record("B", [field("a", :named("A"))])
  published = places("A.b1 A.b2 B.a")

  expect Schema.new([b, a]).layout(published_pointers: published, drop_spare: true) == Layout {
    pointers: places("A.b1 A.b2"),
    inline: places("B.a"),
    spare: [],
    changed: places("B.a"),
    order: ["A", "B"],
  }

  expect Schema.new([a, b]).layout(published_pointers: published, drop_spare: true) == Layout {
    pointers: places("B.a"),
    inline: places("A.b1 A.b2"),
    spare: [],
    changed: places("A.b1 A.b2"),
    order: ["B", "A"],
  }
}

test "drop_spare doesn't move a pointer that's needed onto a new field" {
  schema = Schema.new([holding("A", ["B"]), holding("B", ["A"])])
  expect schema.layout().pointers == places("B.f0")
  expect schema.layout(published_pointers: places("A.f0"), drop_spare: true).pointers
    == places("A.f0")
}
