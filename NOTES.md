# Notes

## Open questions
- **May a refusal name a different loop, where naming the old one would take too long?** The ticket on large schemas keeps every refusal as it was, and also promises five seconds whatever the lists hold. If a field that's demanded inline closes several loops, the one that's reported depends on a search of all the demands, and that took 11 seconds for one schema with a single small loop. Rule 15 wins there: after about a second of that search, another real loop through the same field may be reported. Every other refusal is as it was.

## Rules that must always hold
1. Every example is a value of the type that it's given for.
2. No value of that type has fewer nodes than its example.
3. A type is called empty only if it has no finite value, and every other type gets an example.
4. A count is exact, and a type is called unbounded only if it has infinitely many values.
5. With the pointers from `pointers()`, no type directly contains itself.
6. Taking away any one of those pointers makes some type directly contain itself again.
7. A layout meets every demand, and no type in it directly contains itself.
8. Only a demanded or published pointer can be spare.
9. A layout orders each type after all that it directly contains.
10. Demands are refused for a loop only if no choice of pointers could meet them.
11. If a layout is published, the demands are kept, and types, cases and fields are only added or reordered, then no published field changes in a layout that's made with `drop_spare` off.
12. `drop_spare` never gives a pointer to a field that would be inline without it.
13. With `drop_spare` on, only a demanded pointer can be spare.
14. If a layout made with `drop_spare` on is published, and the schema and demands are kept, then no field changes in the next, with the switch on or off.
15. With `drop_spare` on or off, and in any order of definition, five seconds is enough to give or refuse a layout:
    - with four empty lists, for any schema of up to 200,000 types and 400,000 fields;
    - with any lists, for a schema of that size in which no type shares loops with more than nine others;
    - with any lists, for 2,000 types with 10,000 fields that all refer to each other, and for 200,000 types in a chain or a chain of small loops. That doesn't cover small loops that also join up into very many long ones, such as a ladder whose rails run in opposite directions and whose rungs run both ways.

## Other rules
### Definitions
- A name can be any text, and is compared exactly. A case's name only has to be unique in its variant, and a field's in its record or case.
- No record or variant is anonymous, and no definition is an alias. A field's type is a name inside any number of options and lists, so every loop has a field to put a pointer in. Write an alias as a record with one field.
- Two places may print alike. The field `c` of the record `a.b` and the field `c` of the case `b` of `a` both print as `a.b.c`. Their `Place`s differ, so a code generator should use those.

### Counts and examples
- Each primitive, record, variant case, option and list in a value is one node. Fields and pointers are none.
- If several cases of a variant are equally small, its example uses the one that was defined first.
- A count that takes more than `max_bits` bits, which is 100,000 by default, is only called finite but huge.
- An example's `nodes` and a primitive's range are exact, and have no limit.
- Counts are listed in the order of the definitions. Examples have no promised order.

### Pointers
- `pointers()` walks depth first, in the order of the definitions. A field gets a pointer if it leads back to a type that the walk is still inside, so reordering the definitions can change them. They're listed in the order of the definitions.
- The pointers needn't be as few as possible, which is NP-hard to find, and the gap can be large. If Statement has one field of type Expression, and each of Expression's 1,000 cases holds an optional Statement, defining Statement first gives 1,000 pointers, and defining it second gives one.
- Empty types get pointers and layouts too, since a code generator still has to give them a size. A pointer never changes a count or an example.

### Layouts
- A layout takes the fields that are demanded as pointers or inline, and those that were published as pointers or inline. The order and repeats of those lists don't matter. A demand may name any field, and published fields that no longer exist are ignored.
- A demand outranks what was published. Apart from that, a demanded pointer stays, even if no loop needs it, and so does a published one unless `drop_spare` is on.
- Each other field is inline, unless it would close a loop with the inline fields that rank before it. The ranks are: demanded inline, published inline, left inline by `pointers()`, and the rest. Within a rank, the field that's defined first comes first.
- `drop_spare` is off by default. With it on, each published pointer that would be spare and isn't demanded becomes inline, and is listed as changed, unless that would close a loop with those defined before it that did. That's so even where another choice would keep fewer. Every other field is as it would be with the switch off. Spare and order describe the layout that's returned.
- A pointer is spare if it could be taken away, alone, without making a loop. A field is changed if it was published one way and is now the other.
- Pointers, inline, spare and changed fields are listed in the order of the definitions. The layout's order has every type once, and of those that could come next, the one that's defined first does.
- A layout is refused if a demand names a field that doesn't exist, if a field is in both demands or both published lists (whether it exists or not), or if the fields demanded inline form a loop. A loop's fields are listed once each, from the one that's defined first, so that each holds the owner of the next. Of several problems, any one may be reported.
- If a field that's demanded inline closes several loops, the one that's reported doesn't change between releases of this package, except as the open question says.
