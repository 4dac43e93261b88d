# inhabit
A Stet package that checks mutually recursive data definitions. It says which types are empty, finite or unbounded, counts the finite ones and builds a smallest value of each. For code generators, it picks the fields to store behind a pointer so that every type has a fixed size.

Add it to your project with `stet add PATH/TO/inhabit local/inhabit`.

```stet
import local/inhabit { Schema, case, field, primitive, record, values, variant }

fn main() {
  schema = Schema.new([
    primitive("Bool", values(2), "false"),
    record("Flags", [field("on", :named("Bool")), field("locked", :option(:named("Bool")))]),
    variant("Tree", [
      case("branch", [field("first", :named("Tree")), field("rest", :list(:named("Tree")))]),
      case("leaf", [field("flags", :named("Flags"))]),
    ]),
    record("Loop", [field("next", :named("Loop"))]),
  ])

  examples = schema.examples()
  for name, count in schema.counts() {
    Console.print("{name}: {count}")
    if examples.get(name) is some(example) { Console.print("  {example.value.abridged(100)}") }
  }

  for place in schema.pointers() { Console.print("pointer: {place}") }
}
```
```text
Bool: 2
  false
Flags: 6
  Flags { on: false, locked: none }
Tree: unbounded
  Tree.leaf { flags: Flags { on: false, locked: none } }
Loop: empty
pointer: Tree.branch.first
pointer: Loop.next
```
demo/main.stet is a longer example.

## Definitions
| Write | For |
|-|-|
| `primitive(name, range, example)` | One of your own types. The range is `values(n)`, `bits(width)`, `:exactly(a big.Nat)` or `:unbounded`. The example is one of its values, spelled however you like. |
| `record(name, fields)` | A type that has all of its fields. |
| `variant(name, cases)` | A type that's one of its cases. With no cases, it's empty. |
| `case(name)`, `case(name, fields)` | A case of a variant. |
| `field(name, type)` | A field, whose type is `:named(name)`, `:option(type)` or `:list(type)`. |

`Schema.new` takes them in any order. It fails with a `Problem` if a name is repeated or isn't defined, or if a primitive has a count of 0.

## Answers
| Call | Returns |
|-|-|
| `schema.counts()` | A Map from each name to `:empty`, `:finite(big.Nat)`, `:finite_but_huge` or `:unbounded`. |
| `schema.examples()` | A Map from each type that isn't empty to a smallest `value`, and the number of `nodes` in it. Each primitive, record, case, option and list is one node. |
| `schema.pointers()` | The Set of fields that need a pointer, each as `Place { owner, case, field }`. An option holds its value directly, and a list doesn't. None of the pointers can be left out, though another choice may have fewer. |

Each takes about linear time, apart from arithmetic on large numbers, and a fraction of a second for 200,000 simple definitions. But a short schema can have enormous answers:
- A count that takes more than 100,000 bits is `:finite_but_huge`. To change that, call `counts(max_bits: n)`.
- A primitive's range is kept in full, whatever `max_bits` is, so `bits(width)` takes `width` bits of memory.
- A smallest value can double in size with each definition. Examples share their parts, so they're still cheap to build, but look at `nodes` before you print, compare or walk all of one. `value.abridged(max_nodes)` prints just the start.
- `nodes` is exact and has no limit, so `examples()` takes 2.5 GB for 200,000 definitions that each double the last. `counts()` and `pointers()` don't pay for that.

## What's proved
For every schema:
- Every example is a value of its type, no value of that type has fewer nodes, and `nodes` is right.
- If several cases of a variant are equally small, the variant's example uses the first.
- A type is counted as `:empty`, and has no example, exactly when it has no finite value.
- A type that's counted as `:finite(n)` has exactly n values, and n fits in `max_bits`. One that's `:finite_but_huge` has finitely many, and their number doesn't fit. One that's `:unbounded` has infinitely many.
- There's one count for each definition, in the order of the definitions.
- `values(n)` gives a primitive n values, and `bits(width)` gives it 2 to the power `width`.
- With the chosen pointers, no type directly contains itself. Without any one of them, some type does.
- `Schema.new` accepts definitions exactly when no name is repeated or undefined and no primitive has a count of 0. The schema then holds just those definitions, in order.
- Every loop and recursion ends, and no index or lookup fails.

meaning.stet defines these terms. The proofs are of the algorithms themselves, and no answer is checked at run time.

### Where the proofs stop
- They take your word for a primitive's range, and that its example is one of its values.
- A count treats two values as different if any case, option, list or primitive in them differs, so `none` and `some(none)` are two. A list can be any length, whatever memory could hold.
- They rely on the claims of Stet's own libraries, such as `big` for the arithmetic.
- They say nothing about time, or about running out of memory or stack.

## What's only tested
- Which pointers are chosen when several sets would do, and the order that they're listed in. Both are compared with a plain recursive walk on random schemas.
- That `max_bits` is 100,000 by default.
- That `primitive`, `record`, `variant`, `case` and `field` build the definitions that they say.
- Which problem `Schema.new` reports when it refuses definitions.
- How values, counts, places and problems print.
- That very long, wide or deeply nested schemas are handled quickly and don't overflow the stack, and that `counts` and `pointers` take little memory however large the examples are.
- That another project can add the package, rely on its claims and be released.

Counts, examples and pointers are also compared with slow models on random schemas, as a check on the terms in meaning.stet.
