# Reviews

## 2027-01-09, after `drop_spare` was added
**No bug found.**

### What was tried
All of it was through callers in another project, which aren't committed.
- **Answers.** 30,000 random schemas of up to 25 types were compared with a separate model in Python: counts, examples and their text, pointers and their order, and all five lists of a layout with the switch off and on. The demands and published lists were shuffled, with repeats and fields that are gone. Everything agreed, and the 2,341 refused loops were all real and began with the right field.
- **Odd input.** Empty names, names with dots, braces, newlines and accents, a case named "" beside no case, `bits(0)`, `max_bits: 0`, counts on either side of 100,000 bits, and five million nested options. All were right.
- **The five seconds.** Chains and four kinds of chains of small loops, at 200,000 types in eight orders of definition and with several published lists, took at most 2.7 s. Schemas of 2,000 types and 10,000 fields that were built to be slow took at most 0.6 s. 600 random chains of small loops, at 40,000 types, took at most 0.4 s. Stars, grids and random schemas with no loop took at most 2.4 s at 200,000 types.
- **Releasing.** The package passes `stet release`, and README.md's two examples release in another project and print what it shows.

### Gaps for the owner to decide
README.md or NOTES.md names each of these, so none is counted as a bug.
1. **`layout` can take minutes on a large schema with many long loops, and `drop_spare` alone can bring that on.** Take the records T0, T1 and so on, each with an option of the next and an option of T0.
   - With 80,000 of them, and every field published as a pointer, a layout took 0.3 s with the switch off and 158 s with it on.
   - With 40,000 and four empty lists, it took 27 s. For 200,000 records with options of three random types each, it took 33 s. `pointers()` gives the same pointers as those calls, and took under a second for 200,000 types of either shape.

   These are outside the five-second rule. Should it cover them?
2. **When the spare pointers can't all go, `drop_spare` may keep more than it has to.** This is the open question in NOTES.md. Take the records B (a: A) and A (b1 and b2, each an option of B), with all three fields published as pointers. With B defined first, A.b1 and A.b2 keep their pointers. With A first, only B.a does. Both layouts are sound, and demanding a pointer on B.a picks the smaller. Is the order of the definitions the right way to choose?
3. **Comparing two very deep examples with `==` overflows the caller's stack.** It worked for a chain of 200,000 records, and stopped the program for 1,000,000, where building and printing the example still worked. README.md says to look at `nodes` before comparing, but gives size as the reason, and not depth.

The gaps that the owner has already settled are as described: the ladder is quadratic (10 s for 40,000 shuffled types, with its rungs published as pointers), `pointers()` gives 1,000 pointers where one would do, and `examples()` takes 2.5 GB for 200,000 doubling types.

## 2027-01-09, a second look
**Two bugs, both in the time that `layout` takes.** No wrong answer was found.

In both, every type is a record, every field is an option of the type that it holds, and the last record of a chain has no `next`.

### Bug 1: a chain of small loops breaks the five-second rule
**Input.** For each i below 50,000, there are four records, with their fields in this order:

| Record | Fields |
|-|-|
| A(i) | next: A(i + 1), b: B(i) |
| B(i) | c: C(i) |
| C(i) | d: D(i) |
| D(i) | next: D(i + 1), a: A(i) |

Define all the As, then the Bs, the Cs and the Ds, each from 0 up. Call `schema.layout()`, with four empty lists.

**The right answer** is a layout within five seconds. NOTES.md promises that for 200,000 types in "a chain of small loops, in any order of definition", and README.md says "a second or two". The exception for small loops that join up into long ones doesn't apply. No field leads to a lower i, so the only loops are the 50,000 separate ones of four types each.

**What it did.** In a released program it took 18 s, and the time is quadratic: 0.9 s for 50,000 types, and 3.9 s for 100,000. The pointers were right, and `pointers()` found the same ones in 0.2 s. With the same records defined a loop at a time, the layout took 0.5 s.

A worse case **took 118 s** for 200,000 types, and 17 s for 100,000. For each i below 40,000, A(i) holds B(i); B(i) holds B(i + 1) and then C(i); C(i) holds D(i); D(i) holds E(i); and E(i) holds E(i + 1) and then A(i). For each i in turn, define A(i), B(39,999 - i), D(i), C(i) and E(i). The four lists are empty.

### Bug 2: listing the spare pointers can take minutes in a schema with no loop
**Input.** For each i below 50,000 in turn, define A(i), B(i), C(i) and D(i). Each has a field `next`, which holds number i + 1 of its own letter. Each A, B and C then has a field `across`, which holds number 49,999 - i of the next letter. Call `schema.layout(published_pointers: …)` with every `across` field.

**The right answer** is a layout with those 150,000 pointers all spare, in seconds. The five-second rule doesn't name this shape. But README.md warns of quadratic time only where many fields close long loops, and this schema has no loop at all.

**What it did.** It listed 150,000 spare pointers after 129 s. It took 2.8 s for 40,000 types, and 8.3 s for 80,000. The same call with `drop_spare: true` took 0.6 s, and the call with four empty lists took 0.7 s.

### What was tried
All of it was through callers in another project, which aren't committed. The last review compared answers with a model, so this one mostly compared times.
- **Schemas that repeat a pattern,** with lists that repeat one too, at 30,000 or 40,000 types. Of 3,200 random ones, two had bug 1. So did five of about 13,700 chains of loops of two to four types, in different orders of types and fields. None was slow of 2,000 more in which just one field joins each loop to the next.
- **2,000 types with 10,000 fields,** shaped as in bug 2 but closed into loops, took under 0.1 s.
- **Odd input.** A schema with no definitions, a million options and lists nested in a mix, `bits(1 << 30)`, counts on either side of 64 bits, and `abridged` with a limit of 0 or less were all right.
- **Two smaller costs,** which aren't counted as bugs. `abridged(100)` takes time for every field of a wide record, even those that it doesn't print: 1 s for 20,000 examples that each hold a record of 20,000 fields. And `counts()` took 0.6 s for 20,000 records with two 32,768-bit fields before an unbounded one, but 0.01 s with the unbounded one first.

The last review's three gaps are still for the owner to decide, and weren't tried again.
