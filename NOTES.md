# Notes

## Open questions about the spec
- **Does "don't depend on the order of definitions" cover the order of the answer too?** We assume so. The map, the missing keys and each missing key's places are sorted, so keys and locations need an order. Places that the sort can't tell apart, such as two tuples that each hold a NaN, or that differ only in the sign of a zero, stay in the order that they were recorded.
- **What does a refused second definition leave behind?** Nothing. The first definition stands, the second one's mentions aren't recorded, and the table can still finish. So the order of definitions only stops mattering when each key has one.
- **Does the package have to serve programs that say `must not panic`?** We assume not, and their releases are refused. Putting that line in the package doesn't help, and stops other importers' releases too.

## Rules that must always hold
1. A key is defined at most once. A second attempt reports both locations and changes nothing.
2. No entry is announced while it, or anything that it leads to, is undefined.
3. Each entry is announced exactly once, by the definition that completes it.
4. Entries that refer to each other are announced together, and after everything else that they lead to.
5. Finishing gives every definition if nothing is missing. Otherwise it gives exactly the missing keys, each with every place that asked for it.
6. The final map and the missing keys don't depend on the order of definitions.
7. Every call ends without a panic, and n keys and uses take O(n log n) time in any order. Memory is in proportion to the bytes that are passed in.
8. An importer can release a program with any types that the table accepts, unless it says `must not panic`. It only proves the package again if its own proofs rely on the table's claims.

## Other rules
- A second definition is refused even if it has the same value and location as the first.
- A place that asks for a key twice is listed twice.
- An entry that nobody uses is still announced, and is in the final map.
- An entry may mention itself, and doesn't wait for that mention.
- A table can't be a `const`, though the map that it finishes with can.
