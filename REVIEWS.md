# Reviews

## 2027-01-09, after `drop_spare` was added
**No bug found.**

### What was tried
All of it was through callers in another project, which aren't committed.
- **Answers.** 30,000 random schemas of up to 25 types were compared with a separate model in Python: counts, examples and their text, pointers and their order, and all five lists of a layout with the switch off and on. The demands and published lists were shuffled, with repeats and fields that are gone. Everything agreed, and the 2,341 refused loops were all real and began with the right field.
- **Odd input.** Empty names, names with dots, braces, newlines and accents, a case named "" beside no case, `bits(0)`, `max_bits: 0`, counts on either side of 100,000 bits, and five million nested options. All were right.
- **The five seconds.** Chains and four kinds of chains of small loops, at 200,000 types in eight orders of definition and with several published lists, took at most 2.7 s. Schemas of 2,000 types and 10,000 fields that were built to be slow took at most 0.6 s. 600 random chains of small loops, at 40,000 types, took at most 0.4 s. Stars, grids and random schemas with no loop took at most 2.4 s at 200,000 types.
- **Releasing.** The package passes `stet release`, and README.md's two examples release in another project and print what it shows.

### Gaps for the owner to decide
README.md or NOTES.md names each of these, so none is counted as a bug.
1. **`layout` can take minutes on a large schema with many long loops, and `drop_spare` alone can bring that on.** Take the records T0, T1 and so on, each with an option of the next and an option of T0.
   - With 80,000 of them, and every field published as a pointer, a layout took 0.3 s with the switch off and 158 s with it on.
   - With 40,000 and four empty lists, it took 27 s. For 200,000 records with options of three random types each, it took 33 s. `pointers()` gives the same pointers as those calls, and took under a second for 200,000 types of either shape.

   These are outside the five-second rule. Should it cover them?
2. **When the spare pointers can't all go, `drop_spare` may keep more than it has to.** This is the open question in NOTES.md. Take the records B (a: A) and A (b1 and b2, each an option of B), with all three fields published as pointers. With B defined first, A.b1 and A.b2 keep their pointers. With A first, only B.a does. Both layouts are sound, and demanding a pointer on B.a picks the smaller. Is the order of the definitions the right way to choose?
3. **Comparing two very deep examples with `==` overflows the caller's stack.** It worked for a chain of 200,000 records, and stopped the program for 1,000,000, where building and printing the example still worked. README.md says to look at `nodes` before comparing, but gives size as the reason, and not depth.

The gaps that the owner has already settled are as described: the ladder is quadratic (10 s for 40,000 shuffled types, with its rungs published as pointers), `pointers()` gives 1,000 pointers where one would do, and `examples()` takes 2.5 GB for 200,000 doubling types.
