# Notes

## Rules that must always hold
1. A key is defined at most once. A second attempt reports both locations and changes nothing. That includes adding a table that defines it too, which refuses the whole addition.
2. Each entry is announced exactly once, by the definition or the addition of a table that completes it, and never while it or anything that it leads to is undefined. One that either table had already announced isn't announced again when they're put together.
3. Entries that refer to each other are announced together, and after everything else that they lead to.
4. The ordinary finish gives every definition if nothing is missing. Otherwise it gives exactly the missing keys, each with every place that asked for it.
5. A partial finish gives back every definition exactly once: in the map if it was announced, and otherwise as held back. Nothing in that map mentions a key outside it.
6. An entry is waiting exactly when it has a chain. That chain is made of real mentions, ends at a key that's missing now, and is a shortest one.
7. If each key has one definition, the missing keys, the three questions and both finishes don't depend on the order of the definitions, or on whether the uses and definitions were recorded in one table or in several that were then added together. Among a key's uses, the first table's stay first.
8. Every call ends without a panic, and a question changes nothing.
9. Costs follow what a call is given, and not what else the table holds.
   - Recording n keys and uses, and either finish, take O(n log n) time in any order.
   - Adding a table costs about what it would to record its uses and definitions straight into the first, however large the first is.
   - A question's time depends only on the waiting entries that it passes through and their mentions. Asking what a key holds back costs nothing for mentions that don't lead to it.
   - Memory is in proportion to the bytes that are passed in, however large the type of a value is.
10. An importer can release a program with any types that the table accepts, unless it says `must not panic`. It only proves the package again if its own proofs rely on the table's claims.
11. The README's way of patching reaches every place of every complete key exactly once, with or without added tables.

## Other rules
- A second definition is refused even if it has the same value and location as the first. Its mentions aren't recorded, and it stops neither finish.
- Places that the sort can't tell apart, such as two tuples that each hold a NaN, or that differ only in the sign of a zero, stay in the order that they were recorded. A chain's step gives the first of them.
- A place that asks for a key twice is listed twice.
- An entry that nobody uses is still announced, and is in the final map.
- An entry may mention itself, and doesn't wait for that mention.
- Neither a table nor a partial finish can be a `const`, though the map from either finish can.
