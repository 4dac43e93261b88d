# Notes

## Open questions
SPEC.md leaves these open. Each has the answer that the package gives today.
- **What is a node?** Each primitive, record, variant case, option and list in a value is one node. Fields and pointers are none.
- **Can a record or a variant be anonymous, or a definition be an alias?** No. A field's type is a name inside any number of options and lists, so every loop has a field to put a pointer in. Write an alias as a record with one field.
- **Must the pointers be as few as possible?** No. The spec asks that none can be removed, and the fewest is NP-hard to find. The gap can be large. If Statement has one field of type Expression, and each of Expression's 1,000 cases holds an optional Statement, defining Statement first gives 1,000 pointers, and defining it second gives one.
- **Must two places always print differently?** No. A name may contain a dot, so the field `c` of the record `a.b` and the field `c` of the case `b` of `a` both print as `a.b.c`. Their `Place`s differ, so a code generator should use those. The alternative is to quote such names.
- **Should an example's `nodes` and a primitive's range have a limit, as a count does?** No. Both are exact, and README.md says what that can cost. A limit would make schemas from strangers safer to check, but would need a way to say "too large" in `examples()` and `bits`.

## Rules that must always hold
1. Every example is a value of the type that it's given for.
2. No value of that type has fewer nodes than its example.
3. A type is called empty only if it has no finite value, and every other type gets an example.
4. A count is exact, and a type is called unbounded only if it has infinitely many values.
5. With the chosen pointers, no type directly contains itself.
6. Taking away any one of the pointers makes some type directly contain itself again.

## Other rules
- If several cases of a variant are equally small, its example uses the one that was defined first.
- Pointers come from a depth-first walk in the order of the definitions. A field gets one if it leads back to a type that the walk is still inside, so reordering the definitions can change them.
- Empty types get pointers too, since a code generator still has to give them a size. A pointer never changes a count or an example.
- Counts and pointers are listed in the order of the definitions. Examples have no promised order.
- A name can be any text, and is compared exactly. A case's name only has to be unique in its variant, and a field's in its record or case.
