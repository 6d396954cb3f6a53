# Reviews

## 2027-01-07, at 41c33be
No bug found.

### What I tried
All of it ran in programs that import the package.
- 600 random histories of four tables and up to 300 Text keys, with `(file, line)` places, many ties, repeated mentions, refused definitions, refused additions and emptied tables that were used again. All 113,874 answers matched a separate model, including the groups, the places in chains and the failures' messages.
- Fifteen mixes of types, such as optional, recursive, Frozen and `()` values, open files, tables inside a table, empty and non-ASCII keys, and the largest integers. No value was lost or cleaned up twice by `add_table` or a partial finish. The README's three examples print what they say.
- Releasing an importer with `claim never panics`, for six mixes of types that the package's own proofs don't use. Each passed, in 35 to 76 s.
- Large tables: a million keys recorded directly (3.9 s) and as 10,000 added tables (4.4 s), a million keys whose chains all tie, 2,000 keys that all mention each other, a cycle that grows by 500,000 additions, integer keys that share their low bits, and tables made in separate tasks.

### For the owner to decide
The program does as its documents say in the first four, but each could hurt a user. The worst is first.
1. **After `add_table`, nothing says that some uses are now resolved.** In one table, use nest at 1 and define straw. In another, use straw at 11 and define nest. Both uses return `:undefined`, and each key is announced while its own table has no uses of it. Adding the second returns `[]`, and `finish` succeeds. So a caller who patches places when a key is announced, as the README suggests under `uses`, never patches 1 or 11, and gets no warning. The ticket's case 1 rules out announcing a key again. Should the call report those keys some other way, or the README say to patch only after the tables are added?
2. **One key that both tables define keeps a whole file out** (the open question in NOTES.md). The first table defines intro, and farm with a mention of nest. The second defines intro and nest. Adding it is refused, so a partial finish of the first holds back farm and lists nest as missing. No call drops a definition or lists a table's entries, so the caller has to read that file again without the duplicate. With one table, only the second intro would have been refused.
3. **Asking a question of every key takes minutes if one waiting entry has very many mentions,** though each answer is tiny. For an index that mentions 100,000 undefined pages, `holds_back` of each took 272 s in all, and each answer was just the index. For 60,000 pages that mention an index, which mentions them all and one undefined key, `why_waiting` of each took 189 s, and each chain had two steps. That's within the stated cost, but the README's only example of quadratic time is a long chain. A partial finish can stand in for the second, but not for `holds_back`.
4. **A refused definition drops its value.** If that can't be copied, such as an open file, the caller can't get it back, though a refused `add_table` loses nothing. A failed `finish` drops every value too, as the README says. Checking `status` or `missing` first avoids both.
5. **The README says that a value can be of any type that owns its data,** but the compiler refuses a table whose values are `must finish`.

NOTES.md also says that places which tie stay in the order recorded. They do: `(2, NaN)` and `(1, NaN)` are listed in whichever order they came. I don't think that would hurt anyone.

## 2027-01-07, at ec860ae
One small bug, which stops a release for a type of key that few would choose. I saw no wrong answer, lost data or panic.

### What I tried
I looked where the review above didn't. All of it ran in programs that import the package.
- Nineteen mixes of key and location types, including i8, i128, integers past 2^53, Decimals, Moments, arrays, Frozen and Box, tiny and infinite floats, and text with NULs, emoji or a long common prefix. Random histories of up to 1,600 keys gave the same 371,723 answers as a table of those keys' ranks.
- That program as a release, as JavaScript and as Wasm. Each printed just what the plain build did.
- Eight shapes of 20,000 and 160,000 keys, in plain, development and JavaScript builds. Time grew about in line with size. Eleven kinds of key that could hash badly, such as grid cells, paths and integers that differ only in their high bits, took at most 2 s for 200,000 natively, and 14 s in JavaScript.
- Passing a table's own answers back to it, editing a table after copying it, adding a copy to its original, adding the same table twice, and carrying on after a failed `finish`. Eight tasks that raced to define the same 50,000 keys through a shared port had each accepted and announced once.
- Releasing an importer that says `must only panic explicitly`, which passed. So did thirteen of sixteen mixes of types in an importer with claims of its own, including tuple, record, array and Frozen keys. The other three are the bug.

### Bugs
1. **An importer with a claim can't be released if its key type is `()`, or a tuple that holds one.**

   ```stet
   import scope/forwardrefs { Table }

   fn count(at: Int) -> Int {
     claim never panics

     var table = Table<(), Int, Int>.new()
     table.use((), at)
     table.finish_partial().missing.size
   }

   fn main() { Console.print("{count(1)}") }
   ```

   `stet release` should pass, since NOTES.md's rule 11 allows any types that the table accepts, and the README suggests this claim. It fails with "its proof doesn't get past `sorted_map`", at forwardrefs.stet:865, and adds that this may be a gap in Stet.

   With `Table<(Text, ()), Int, Int>`, a function with that claim which also calls `define`, `add_table`, the three questions and both finishes was refused after five minutes. Nine claims weren't proved, among them forwardrefs.stet:512 and 513. The same function is released with `(Text, Int)` keys, or with `()` for its values or locations. A program with `()` keys and no claim is released too, and gets the right answers.

### For the owner to decide
1. **A key that's only used takes as much memory as a value would.** With `[u8; 16384]` values, 100,000 uses of different integer keys and no definitions took 1,612 MB. With `Box<[u8; 16384]>` they took 36 MB. That's still linear in the number of keys, but the README says that memory is in proportion to the bytes passed in, which here were 1.6 MB. It only matters for a value type that's large in itself, and not for a Text or a List. Should the README say to box those?
2. **A partial finish can't be a `const`,** though its `complete` map and the result of `missing()` can. NOTES.md only says that of a table.
