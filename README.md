# forwardrefs
A write-once map whose keys can be used before they're defined, for importers and document builders that meet a reference before the thing that it names.

You record uses with their locations, and define keys with values that may mention other keys. An entry is *complete* once it and everything that it leads to are defined. Each definition announces the entries that it completes, and entries that refer to each other come out together. Finishing gives the whole map, or else the missing keys with every place that asked for them. You can also ask why an entry is waiting, finish with just what's complete, or add one table to another.

## Using it
Add the package to your program with `stet add DIR scope/forwardrefs`, where DIR is this folder.

```stet
import scope/forwardrefs { Mention, Table }

fn main() {
  // The three types are the key's, the value's and the location's, which here is a line number.
  var table = Table<Text, Text, Int>.new()
  table.use("hen", 1)

  // This announces nothing, since "egg" isn't defined yet.
  _ = table.define("hen", "lays an egg", 2, [Mention { key: "egg", at: 2 }])

  for group in table.define("egg", "hatches into a hen", 3, [Mention { key: "hen", at: 3 }]) {
    Console.print("complete: {group.join(", ")}")  // complete: egg, hen
  }

  table.use("fox", 4)
  meanings = table.finish() catch unresolved {
    Console.print("{unresolved}")  // fox isn't defined, but is used at 4
    return
  }

  Console.print("{meanings.size} entries")
}
```

If a few broken references shouldn't cost you the rest, end with a partial finish instead.

```stet
import scope/forwardrefs { Mention, Table }

fn main() {
  var table = Table<Text, Text, Int>.new()
  _ = table.define("straw", "dry stalks", 1)
  _ = table.define("barn", "where a cow lives", 2, [Mention { key: "cow", at: 2 }])
  _ = table.define("cow", "eats hay", 3, [Mention { key: "hay", at: 3 }])

  // Ask any questions first, since finishing takes the table.
  Console.print("hay holds back {table.holds_back("hay").join(", ")}")  // hay holds back barn, cow

  partial = table.finish_partial()
  Console.print("kept {partial.complete.keys().join(", ")}")  // kept straw
  for held in partial.held_back {
    // barn needs hay: see line 2
    // cow needs hay: see line 3
    Console.print("{held.key} needs {held.ends_at.value}: see line {held.first_step.at}")
  }
}
```

If your document is in several files, read each into a table of its own, and then add them together.

```stet
import scope/forwardrefs { Mention, Table }

// A location is a file and a line.
type Glossary = Table<Text, Text, (Text, Int)>

fn main() {
  var farm = Glossary.new()
  _ = farm.define("straw", "dry stalks", ("farm.txt", 1))
  _ = farm.define("barn", "has a nest", ("farm.txt", 2), [
    Mention { key: "nest", at: ("farm.txt", 2) },
  ])

  var birds = Glossary.new()
  _ = birds.define("nest", "made of straw", ("birds.txt", 1), [
    Mention { key: "straw", at: ("birds.txt", 1) },
  ])

  // This moves everything out of `birds`. It fails if both files define a key.
  for group in farm.add_table(edit birds) {
    // complete: nest
    // complete: barn
    Console.print("complete: {group.join(", ")}")
  }

  Console.print("{farm.finish().size} entries")  // 3 entries
}
```

To patch the places that refer to each key, keep one Set of the keys that you define, in whichever table. After the last use, definition and added table, and before you finish, go through the `uses` of each of those keys that's complete. That patches every place of every complete key exactly once. Don't patch when a key is announced, since a later definition or another table can still bring it more places, and it won't be announced again.

```stet
import scope/forwardrefs { Table }

fn main() {
  var farm = Table<Text, Text, Int>.new(), birds = Table<Text, Text, Int>.new()
  var defined = Set<Text>()

  farm.use("nest", 1)
  _ = farm.define("straw", "dry stalks", 2)
  defined.add("straw")

  birds.use("straw", 11)
  _ = birds.define("nest", "a bird's bed", 12)
  defined.add("nest")

  _ = farm.add_table(edit birds)

  // There's nothing more to record or add, so each key has all its places.
  for key in defined {
    if farm.status(key) == :complete and farm.get(key) is some(value) {
      // patch 11 for straw: dry stalks
      // patch 1 for nest: a bird's bed
      for use in farm.uses(key) { Console.print("patch {use.at} for {key}: {value}") }
    }
  }
}
```

demo/main.stet is a longer example, which imports a glossary.

| Call | What it does |
|-|-|
| `use(key, at)` | Records a use from outside any definition. It returns the key's status, since a key that's already complete won't be announced again. |
| `define(key, value, at, mentions)` | Defines a key, and records each mention as a use. It returns the keys that have just become complete, in sorted groups, with each group after the ones that it leads to. If the key is already defined, it fails with `Duplicate { key, first, second }`. |
| `add_table(edit other)` | Moves another table's definitions and uses into this one, and leaves that table empty. Among a key's uses, this table's stay first. It returns the keys that have just become complete, as `define` does, so not those that either table had already announced. If both tables define any key, it changes neither, and fails with `Conflict { duplicates }`, which has a `Duplicate` for each such key, sorted. Its `first` is in this table, and its `second` is in the other. |
| `status(key)` | Returns `:undefined`, `:waiting` or `:complete`. |
| `get(key)`, `defined_at(key)` | Return a defined key's value and location, even if it's still waiting. |
| `uses(key)` | Says who has asked for a key: each place, and the key whose definition it's in, if any. That key is a `Frozen`, so read it as `use.by?.value`. |
| `missing()` | Returns the keys that have been asked for but aren't defined yet, with their places. |
| `waits_for(key)` | Returns every undefined key that an entry leads to, sorted. It's empty unless the key is waiting. |
| `holds_back(key)` | Returns every defined entry that leads to a key, sorted. It's empty unless the key is undefined. A use outside any definition holds nothing back. |
| `why_waiting(key)` | Returns a shortest *chain* of mentions from an entry to an undefined key. It's empty unless the key is waiting. Of the shortest chains, it's the one whose first key sorts first, then its second, and so on. If a definition mentions the next key more than once, the step has the place that sorts first. |
| `finish()` | Takes the table, and returns a Map of every value. If any key is missing, it fails with `Unresolved { missing }`, and the values go with the table. To keep them, use `finish_partial()`. |
| `finish_partial()` | Takes the table, and never fails. It returns `Partial { complete, held_back, missing }`: a Map of the complete entries' values, a list of the other entries, and what `missing()` returns, each sorted by key. An entry that's held back has its `key`, its `value`, the place that it's defined `at`, its chain's `first_step` and the missing key that the chain `ends_at`. Those last two keys are shared as `Frozen`s, so read them as `first_step.key.value` and `ends_at.value`. |

The table doesn't look inside a value, so pass every key that it refers to as a mention.

The map, the missing keys and their places are all sorted, so keys and locations need `<`. Text, numbers and tuples such as `(file, line)` have it, and so does a record that says `is Ordered`. A value can be of any type that owns its data and can be dropped, even one that can't be copied. A table of `must finish` values doesn't compile, since a refused definition drops its value, and a failed `finish` drops them all.

Recording n keys and uses takes O(n log n) time in all, whatever their order, and nothing is recursive. Memory is in proportion to the bytes that you pass in, however large the type of a value is. A million integer keys took under a second as a chain or a ring, and about four seconds with three random mentions each, in about 460 MB. With URLs for keys and `(file, line)` for locations, the last took under six seconds and 800 MB. `missing()` looks at every key, so don't call it after each definition.

Adding a table costs about what it would to record its uses and definitions directly, however large the table that it's added to. So add the smaller to the larger. Making 200,000 tables of one entry each, and adding them all, took under a second.

`waits_for`, `holds_back` and `why_waiting` change nothing, and you can ask them at any time. Their time doesn't depend on the size of the table. For `holds_back`, it depends on the entries that it lists and the mentions that lead from them to the key, and not on what else they mention. For the other two, it depends on the waiting entries that they pass through and all those entries' mentions, though `why_waiting` looks no deeper than its chain is long. So asking for every entry's chain can take quadratic time, as in one long chain, or when each page leads through one large index. A partial finish covers them all in O(n log n).

## What's proved
Defining and announcing:
- A key's first definition is always accepted, and never changes, though `add_table` may move it to another table. A second is refused, reports both locations and changes nothing.
- Every use is recorded, with its place and the definition that it's in.
- An entry is complete exactly when it and everything that it leads to are defined.
- An entry is announced once, by the `define` or `add_table` that makes it complete. It then stays complete.
- Two entries are announced in the same group exactly when they lead to each other. Everything else that they lead to is announced before them, in an earlier group or by an earlier call.

The three questions:
- `waits_for` lists just the missing keys that a waiting entry leads to. `holds_back` lists just the defined entries that lead to an undefined key. Both lists are sorted, with no repeats.
- `why_waiting` gives a chain exactly when the entry is waiting. Each step is a real mention, at a place where the definition before it mentions that key. The chain ends at a key that's missing now. No chain is shorter, and of those as short, it has the keys that sort first.

Finishing:
- `finish` fails exactly when a key is missing. It then lists just the missing keys, each with every place that asked for it, as `missing()` does. Otherwise its map has every definition and nothing else, and all of them have been announced.
- `finish_partial` gives back every definition once, with its value. The complete ones are in the map, and mention no key outside it. Each of the others is held back, with where it was defined, its chain's first step and the key that its chain ends at. Both are sorted by key, and the missing keys are those of `missing()`.

Adding a table:
- `add_table` fails exactly when both tables define a key. It then lists just those keys, sorted and with both locations, and changes neither table.
- Otherwise the first table has just the definitions, uses and mentions of both, with its own uses first, and the second is empty.

Order, if no key is defined twice (proved.stet):
- The order of uses and definitions makes no difference to the missing keys, the three questions or either finish.
- Nor does recording them in several tables and then adding those together, in any arrangement.

Every call of the table's functions ends, and none panics, as long as memory lasts.

The proofs stop here:
- They're for tables with Text keys, Int values and Int locations. All but the two rules on order are also proved for `List<Text>` and `(List<Text>, ())` keys with float values and locations, and for `()` and `(Text, ())` keys. test/proved_types.sh checks that no function is left out. Other types, including those in the examples above, run the same code but are only tested.
- A definition may mention the same key at several places. A chain's step is proved to give one of those, but that it's the one which sorts first is only tested. So the rules on order are proved for each step's key, and only tested for its place.
- An entry "leads to" what you pass as its mentions. Nothing checks those against its value.
- They assume the claims of Stet's standard library, such as its Map's and its sorts'.

`stet add` counts some guards and calls of `panic`. Those are checks on the package's own indexes and state, which stay in at run time. For the types that the proofs cover, it's proved that none of them fails.

Even so, a program that says `must not panic` can't call the table, since that line counts those checks. Write `must only panic explicitly`, or put `claim never panics` on your own functions. If your claims rely on the table's, your first release proves the table's again for your types, which takes a minute or two.

## What's only tested
- The O(n log n) time. test/large.stet defines eight awkward shapes, and a table with half its keys missing, in four orders: a million keys in ascending order, and 250,000 in each of the others. It fails if a key costs 40 times what it does in a table of 500, which catches quadratic time but not an extra factor of log n.
- The time of the questions and the partial finish, in the same way. test/large_waiting.stet has a chain of a million entries, 500,000 small faults, and tables where a question's short answer is next to a lot that it needn't look at. Those include an index of 100,000 broken links, and random graphs whose entries each have 100,000 other mentions. It also checks that a missing key's long name adds little to a partial finish's memory.
- The time of `add_table`, in the same way. test/large_adding.stet adds up to 500,000 small tables to one, a table whose key is very long, and two halves of a large graph. How that compares with recording directly was only measured by hand, at between a quarter and three times as long.
- That memory is in proportion to what's passed in. tests/memory.tests mixes long and short keys, values and locations, and tries values of 16,384 bytes that most keys never get, under a memory limit.
- That a program with other types can be released, and gets the right answers. test/importer.sh tries list and record keys, float and uncopyable values, and float and tuple locations, in a program that says `must terminate`, and checks that `must finish` values are refused. slow/importer_claims.sh tries one that has claims of its own, and slow/importer_empty_tuple.sh tries that with keys that are or hold `()`.
- That the way to patch above reaches each place of a complete key once, and no other. tests/patching.tests follows it on generated histories of three tables, with refused definitions and additions.
- That the examples above print what their comments say (test/readme.sh).
- The wording of the three failures' messages.

The tests also compare the table with plain models, on every graph of four keys and on generated histories. They compare the three questions and the partial finish on those histories, and on random graphs of up to 30 keys. Both are also run with three tables that are added to each other.
