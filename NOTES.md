# Notes

## Rules that must always hold
1. Every example is a value of the type that it's given for, and no value of that type has fewer nodes.
2. A type is called empty only if it has no finite value, and every other type gets an example.
3. A count is exact, and a type is called unbounded only if it has infinitely many values.
4. No type directly contains itself, with the pointers from `pointers()` or with those of a layout.
5. Taking away any one pointer makes some type directly contain itself again. The only exceptions are a layout's demanded pointers and, with `drop_spare` off, its published ones.
6. A layout meets every demand, and demands are refused for a loop only if no choice of pointers could meet them.
7. A layout orders each type after all that it directly contains.
8. `drop_spare` never gives a pointer to a field that would be inline without it.
9. If a layout is published and the demands are kept, no published field changes in the next layout:
   - with `drop_spare` off, if types, cases and fields were only added or reordered;
   - with it on or off, if the schema is the same and the published layout was made with it on.
10. With `drop_spare` on or off, and in any order of definition, five seconds is enough to give or refuse a layout:
    - with four empty lists, for any schema of up to 200,000 types and 400,000 fields;
    - with any lists, for a schema of that size in which no type shares loops with more than nine others;
    - with any lists, for 200,000 types in a chain or a chain of small loops. That doesn't cover small loops that also join up into very many long ones, such as a ladder whose rails run in opposite directions and whose rungs run both ways;
    - with any lists, for 2,000 types with 10,000 fields that all refer to each other.

## Other rules
- A name can be any text, and is compared exactly. A case's name only has to be unique in its variant, and a field's in its record or case.
- No record or variant is anonymous, and no definition is an alias, so every loop has a field to put a pointer in. Write an alias as a record with one field.
- Examples have no promised order.
- `pointers()` walks depth first, in the order of the definitions. A field gets a pointer if it leads back to a type that the walk is still inside, so reordering the definitions can change the pointers.
- That can give far more pointers than the fewest possible, which are NP-hard to find. If Statement has one field of type Expression, and each of Expression's 1,000 cases holds an optional Statement, defining Statement first gives 1,000 pointers, and defining it second gives one.
- Empty types get pointers and layouts too, since a code generator still has to give them a size. A pointer never changes a count or an example.
- If a field that's demanded inline closes several loops, the one that's reported stays the same between releases of this package. The five seconds come first, though: where finding the usual loop would take too long, another real loop through that field may be reported.
