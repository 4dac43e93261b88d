# inhabit
inhabit is a Stet package that checks data definitions which refer to each other, as those in a schema language often do. A schema can describe a record that must contain itself, so that no value of it can ever be written. Give this package your records, variants, options and lists, and it tells you three things:
- It says whether each type is empty, finite or unbounded, and counts the values of the finite ones.
- It builds a smallest value of each type that has one.
- It picks the fields that a code generator should store behind a pointer, so that every type has a fixed size.

## Getting started
Add the package to your project with `stet add PATH/TO/inhabit local/inhabit`, which can take two minutes the first time. Then put this in src/main.stet, and run it with `stet run`:

```stet
import local/inhabit { Schema, case, field, primitive, record, values, variant }

fn main() {
  schema = Schema.new([
    primitive("Bool", values(2), "false"),
    record("Flags", [field("on", :named("Bool")), field("locked", :option(:named("Bool")))]),
    variant("Tree", [
      case("branch", [field("first", :named("Tree")), field("rest", :list(:named("Tree")))]),
      case("leaf", [field("flags", :named("Flags"))]),
    ]),
    record("Loop", [field("next", :named("Loop"))]),
  ])

  examples = schema.examples()
  for name, count in schema.counts() {
    Console.print("{name}: {count}")
    if examples.get(name) is some(example) { Console.print("  {example.value.abridged(100)}") }
  }

  for place in schema.pointers() { Console.print("pointer: {place}") }
}
```
It prints:
```text
Bool: 2
  false
Flags: 6
  Flags { on: false, locked: none }
Tree: unbounded
  Tree.leaf { flags: Flags { on: false, locked: none } }
Loop: empty
pointer: Tree.branch.first
pointer: Loop.next
```
Loop is empty because every Loop would need another inside it. Tree can end in a leaf, so it has values, but it needs a pointer to have a fixed size. demo/main.stet is a longer example.

## Definitions
| Write | For |
|-|-|
| `primitive(name, range, example)` | One of your own types. The range is `values(n)`, `bits(width)`, `:exactly(a big.Nat)` or `:unbounded`. The example is one of its values, spelled however you like. |
| `record(name, fields)` | A type that has all of its fields. |
| `variant(name, cases)` | A type that's one of its cases. With no cases, it's empty. |
| `case(name)`, `case(name, fields)` | A case of a variant. |
| `field(name, type)` | A field, whose type is `:named(name)`, `:option(type)` or `:list(type)`. |

`Schema.new` takes them in any order. It fails with a `Problem` if a name is repeated or isn't defined, or if a primitive has a count of 0.

## Answers
| Call | Returns |
|-|-|
| `schema.counts()` | A Map from each name to `:empty`, `:finite(big.Nat)`, `:finite_but_huge` or `:unbounded`. |
| `schema.examples()` | A Map from each type that isn't empty to a smallest `value`, and the number of `nodes` in it. Each primitive, record, case, option and list is one node. |
| `schema.pointers()` | The Set of fields that need a pointer, in the order of the definitions, each as `Place { owner, case, field }`. An option holds its value directly, and a list doesn't. None of the pointers can be left out, though another choice may have fewer. |
| `schema.layout(…)` | Pointers that you can steer and keep stable, and an order to write the types in. See [Layouts](#layouts). |

A short schema can have enormous answers, so read [Limits](#limits) before you check schemas that you didn't write.

## What's proved
Stet's prover shows that these hold for every schema. meaning.stet defines their terms, and proved.stet has the claims that compare several calls.

**Definitions**
- `Schema.new` accepts definitions exactly when every type that's used is defined, nothing is defined twice, and no primitive has a count of 0. The schema then holds just those definitions, in order.
- `values(n)` gives a primitive n values, and `bits(width)` gives it 2 to the power `width`.

**Counts and examples**
- There's one count for each definition, in the order of the definitions.
- A type is counted as `:empty`, and has no example, exactly when it has no finite value.
- A type that's counted as `:finite(n)` has exactly n values, and n fits in `max_bits`. One that's `:finite_but_huge` has finitely many, and their number doesn't fit. One that's `:unbounded` has infinitely many.
- Every example is a value of its type, no value of that type has fewer nodes, and `nodes` is right.
- If several cases of a variant are equally small, the variant's example uses the first.

**Pointers**
- With the pointers from `pointers()`, no type directly contains itself. Without any one of them, some type does, since each is on a loop whose other fields are all inline.

**Layouts**, which are explained [below](#layouts)
- A layout has every field as a pointer or inline, and never both. It meets every demand, and no type in it directly contains itself.
- With four empty lists, its pointers are those of `pointers()`.
- With `drop_spare` off, a published pointer stays, unless its field is gone or is demanded inline.
- A pointer that was neither demanded nor published is there only because its field would close a loop with the inline fields that rank before it.
- `spare` has just the pointers that could each be taken away, alone, without making a loop. Only a demanded or published pointer is spare.
- `changed` has just the fields that were published one way and are now the other.
- `order` has every type once, after all that it directly contains. Of the types that could come next, the one that's defined first does.
- `layout` fails exactly when one of its four problems applies, and the one that it reports is real.
- If it reports a loop, no choice of pointers could meet the demands. The loop's fields are all demanded inline, and each is listed once and holds the owner of the next.

**`drop_spare`**
- It never gives a pointer to a field that would be inline without it.
- It takes away only published pointers that would be spare and aren't demanded.
- If those can all go without making a loop, they all do. Otherwise they go in the order of the definitions, and one stays only if it's needed by its turn.
- With it on, only a demanded pointer can be spare.

**From one release to the next**, if you keep your demands, and pass back all of the last layout's `pointers` and `inline`:
- If every old field is still there with the same type, and `drop_spare` is off, the next layout isn't refused, and no published field changes.
- If the last layout was made with `drop_spare` on, and the schema is the same, the next layout isn't refused, and no field changes, with the switch on or off.

Every call into the package ends, and no index or lookup in it fails.

The proofs are about the code that you call, so its answers don't have to be checked as it runs. One step on the way is checked on every call instead. To search faster, `layout` asks Stet's `graph` library which types share loops. That grouping isn't proved, so `layout` tests it first. If the test fails, it treats all the types as one group, which is slower but just as right.

### Where the proofs stop
- They take your word for a primitive's range, and that its example is one of its values.
- A count treats two values as different if any case, option, list or primitive in them differs, so `none` and `some(none)` are two. A list can be any length, whatever memory could hold.
- They take your word for what was published. Saving and loading those lists is up to you, and a field that's missing from them counts as new. So does a field that you rename, or whose owner or case you rename. It can then change without being listed in `changed`.
- They rely on the claims of Stet's own libraries, such as `big` for the arithmetic. `layout` also calls `graph`, whose own calls of `panic` aren't proved to be out of reach.
- They say nothing about time, or about running out of memory or stack.

## What's only tested
Tests check these, but no proof covers them.
- When several sets of pointers would do, `pointers()` chooses the one that a plain recursive walk does, and lists it in the order of the definitions.
- The order and repeats of a layout's four lists don't matter.
- A layout lists each field once and in the order of the definitions, and a refused loop begins with the field that's defined first.
- When a field closes several loops, the refusal reports the same one as earlier releases did. NOTES.md gives the one exception.
- `max_bits` is 100,000 by default, and `drop_spare` is off.
- `primitive`, `record`, `variant`, `case` and `field` build the definitions that they say.
- When `Schema.new` refuses definitions, its problem names the right definition, case and field.
- Values, counts, places and problems print as they should.
- Very long, wide or deeply nested schemas are handled quickly and don't overflow the stack. `counts` and `pointers` take little memory, however large the examples are.
- Layouts and `abridged` keep to the times under [Limits](#limits), and examples of 200,000 nodes can be compared.
- Another project can add the package, rely on its claims and be released.

The tests also compare counts, examples, pointers and layouts with slow models on random schemas, as a check on the terms in meaning.stet.

## Layouts
`pointers()` may move old pointers when a schema grows, which breaks the code that uses those fields. So if you generate code that others rely on, call `layout`. Save its `pointers` and `inline` with each release, and pass both back for the next:

```stet
import json { Json }
import local/inhabit { Layout, Place, Schema, bits, case, field, primitive, record, variant }

// What to save with a release. Keep a Place's parts, and not its text, since two can print alike.
data Published { pointers: List<Parts>, inline: List<Parts> }
type Parts = (Text, Text?, Text)

Published is Json

fn parts(fields: [Place]) -> List<Parts> { fields.map(each => (each.owner, each.case, each.field)) }

fn places(saved: [Parts]) -> List<Place> {
  saved.map(each => Place { owner: each.0, case: each.1, field: each.2 })
}

fn show(title: Str, layout: Layout) {
  Console.print("{title}: pointers {layout.pointers}, order {layout.order.join(" ")}")
}

fn main() {
  int = primitive("Int", bits(64), "0")
  sum = record("Sum", [field("left", :named("Expr")), field("right", :named("Expr"))])
  num = case("num", [field("value", :named("Int"))])
  add = case("add", [field("sum", :named("Sum"))])

  // The first version has nothing to keep to.
  first = Schema.new([int, variant("Expr", [num, add]), sum]).layout()
  show("version 1", first)
  saved = json.encode(Published { pointers: parts(first.pointers), inline: parts(first.inline) })

  // The second has a new case, and defines Sum first.
  neg = case("neg", [field("of", :named("Expr"))])
  schema = Schema.new([sum, int, variant("Expr", [num, add, neg])])
  published = json.decode<Published>(saved)
  second = schema.layout(
    published_pointers: places(published.pointers),
    published_inline: places(published.inline),
  )

  show("version 2", second)
  for place in second.changed { Console.print("breaking change: {place}") }

  show("from scratch", schema.layout())

  // The third is a breaking release. Sum now holds two Ints, so it no longer needs its pointers.
  flat_sum = record("Sum", [field("left", :named("Int")), field("right", :named("Int"))])
  third = Schema.new([flat_sum, int, variant("Expr", [num, add, neg])]).layout(
    published_pointers: second.pointers,
    published_inline: second.inline,
    drop_spare: true,
  )

  show("version 3", third)
  for place in third.changed { Console.print("breaking change: {place}") }
}
```
It prints:
```text
version 1: pointers [Sum.left, Sum.right], order Int Sum Expr
version 2: pointers [Sum.left, Sum.right, Expr.neg.of], order Sum Int Expr
from scratch: pointers [Expr.add.sum, Expr.neg.of], order Int Expr Sum
version 3: pointers [Expr.neg.of], order Int Sum Expr
breaking change: Sum.left
breaking change: Sum.right
```
If you leave `drop_spare` off, keep your demands, and only add or reorder types, cases and fields, no published field changes. After any other edit, look at `changed` before you release. To get rid of pointers that are no longer needed, see [Breaking releases](#breaking-releases).

Save a `Place` by its parts, since two can print alike. The field `c` of the record `a.b` and the field `c` of the case `b` of `a` both print as `a.b.c`.

`layout` takes four lists of `Place`s. Each is empty by default, and its order and repeats don't matter.

| List | Its fields |
|-|-|
| `demanded_pointers` | Must have a pointer. A demand may name any field, even a list or a primitive, as in `Place { owner: "Expr", case: "num", field: "value" }`. A record's field has `case: none`. |
| `demanded_inline` | Must have no pointer. |
| `published_pointers` | Had a pointer in an earlier layout. Those that no longer exist are ignored. |
| `published_inline` | Were inline in that layout. Those that no longer exist are ignored. |

1. A demand outranks what was published.
2. A demanded pointer stays, even if no loop needs it. So does a published one, unless `drop_spare` is on.
3. Each other field is inline, unless it would close a loop with the inline fields that rank before it. Fields demanded inline rank first, then those published inline, then those that `pointers()` leaves inline, and then the rest. Within a rank, the field that's defined first comes first.

So with four empty lists, the pointers are those of `pointers()`. A `Layout` has five lists, and the first four are in the order of the definitions:

| List | Holds |
|-|-|
| `pointers` | The fields to store behind a pointer. |
| `inline` | Every other field. |
| `spare` | Each pointer that could be taken away, alone, without making a loop. Two spare pointers may be on the same loop, so that only one of them can go. |
| `changed` | Each field that was published one way and is now the other. |
| `order` | Every type, after all that it directly contains, as C needs. Of the types that could come next, the one that's defined first does. |

It fails with a `LayoutProblem`, which prints as a sentence. If there are several, it gives one of them.

| Problem | Means that |
|-|-|
| `:unknown_field(place)` | A demand names a field that doesn't exist. |
| `:demanded_both_ways(place)` | A field is in both demands. |
| `:published_both_ways(place)` | A field is in both published lists, whether it exists or not. |
| `:inline_loop(places)` | These fields are demanded inline, and form a loop. The one that's defined first comes first, and each holds the owner of the next. |

### Breaking releases
A published pointer stays after the loop that needed it is gone, and costs an allocation in every value. It's listed in `spare`. When you can afford to break your users' code, drop those as version 3 does above:

1. Call `layout` with your usual demands, both published lists and `drop_spare: true`. Don't leave out what was published, since that can move fields that were fine.
2. Tell your users about the fields in `changed`.
3. Save the new `pointers` and `inline` as usual, and leave the switch off until the next breaking release.

The layout is the one that you'd get with the switch off, except that the spare published pointers become inline. A demanded pointer stays, so demand any that you want to keep. `spare` and `order` describe the new layout, and the call fails for the same reasons.

If several spare pointers are on one loop, they can't all go. They're taken away in the order of the definitions, and one stays if it's needed by its turn, even where another choice would keep fewer. To choose which stays, demand it as a pointer.

## Limits
`counts`, `examples` and `pointers` take about linear time, apart from arithmetic on large numbers, and a fraction of a second for 200,000 simple definitions. But a short schema can have enormous answers:
- A count that takes more than 100,000 bits is `:finite_but_huge`. To change that, call `counts(max_bits: n)`.
- A primitive's range is kept in full, whatever `max_bits` is, so `bits(width)` takes `width` bits of memory.
- A smallest value can double in size with each definition. Examples share their parts, so they're still cheap to build, but look at `nodes` before you print, compare or walk all of one. `value.abridged(max_nodes)` prints just the start, in a time that depends only on what it prints.
- You can compare examples of up to 200,000 nodes with `==`. It takes stack for each level, so a deeper example can stop your program with "The recursion is too deep". Building and printing have no such limit.
- `nodes` is exact and has no limit, so `examples()` takes 2.5 GB for 200,000 definitions that each double the last. `counts()` and `pointers()` don't pay for that.

### How long a layout takes
A layout usually takes a second or two on the largest of these schemas, and five seconds is enough, with `drop_spare` on or off and in any order of definition:
- With four empty lists, any schema of up to 200,000 types and 400,000 fields.
- With any lists, a schema of that size in which no type shares loops with more than nine others. That includes one with no loop.
- With any lists, 200,000 types in a chain of small loops, or 2,000 types with 10,000 fields that all refer to each other.

Otherwise, a schema with very many long loops can take minutes, since each field that closes one costs a search of that loop. That's so if every type in a long chain also holds the first, or if small loops also join up into very many long ones. Turning on `drop_spare` can be enough to bring it on, since the published pointers' loops then have to be searched too.
