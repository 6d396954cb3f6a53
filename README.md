# forwardrefs
This package is a write-once map whose keys can be used before they're defined. It's for importers and document builders that meet a reference before the thing that it names.

## Resolving references
Add the package to your program with `stet add DIR scope/forwardrefs`, where DIR is this folder. Then record each use and definition as you read it, and finish the table at the end.

An entry is *complete* once it and everything that it leads to are defined. The table doesn't look inside a value, so pass every key that the value refers to as a *mention*.

```stet
import scope/forwardrefs { Mention, Table }

fn main() {
  // The three types are the key's, the value's and the location's, which here is a line number.
  var table = Table<Text, Text, Int>.new()
  table.use("hen", 1)

  // This announces nothing, since "egg" isn't defined yet.
  _ = table.define("hen", "lays an egg", 2, [Mention { key: "egg", at: 2 }])

  for group in table.define("egg", "hatches into a hen", 3, [Mention { key: "hen", at: 3 }]) {
    Console.print("complete: {group.join(", ")}")  // complete: egg, hen
  }

  table.use("fox", 4)
  meanings = table.finish() catch unresolved {
    Console.print("{unresolved}")  // fox isn't defined, but is used at 4
    return
  }

  Console.print("{meanings.size} entries")
}
```

- `use` returns the key's status, since a key that's already complete won't be announced again.
- `define` records each mention as a use, and *announces* the keys that have just become complete by returning them in sorted groups. Entries that lead to each other share a group, which comes after the other groups that they lead to. A second definition of a key fails with `Duplicate { key, first, second }`.
- `finish` takes the table, and returns a Map of every value, sorted by key. If any key is missing, it fails with `Unresolved { missing }`, and the values are dropped.

demo/main.stet is a longer example, which imports a glossary.

## Asking questions
These calls change nothing, and you can make them at any time. Missing keys and their places come back sorted, as do the answers of `waits_for` and `holds_back`.

| Call | What it returns |
|-|-|
| `status(key)` | `:undefined`, `:waiting` or `:complete` |
| `get(key)`, `defined_at(key)` | A defined key's value and location, even if it's waiting |
| `uses(key)` | Each place that asked for the key, in the order recorded |
| `missing()` | The keys that were asked for but aren't defined, with their places |
| `waits_for(key)` | The undefined keys that a waiting entry leads to |
| `holds_back(key)` | The defined entries that lead to an undefined key |
| `why_waiting(key)` | A shortest *chain* of mentions from a waiting entry to an undefined key |

The last three are *the three questions*, and their answers are empty for a key with any other status. A use outside any definition holds nothing back. For a use inside one, `use.by?.value` is the key that was being defined.

If chains tie, you get the one whose first key sorts first, then its second, and so on. If a definition mentions the next key more than once, the step has the place that sorts first.

## Keeping what's complete
If a few broken references shouldn't cost you the rest, end with `finish_partial`, which never fails.

```stet
import scope/forwardrefs { Mention, Table }

fn main() {
  var table = Table<Text, Text, Int>.new()
  _ = table.define("straw", "dry stalks", 1)
  _ = table.define("barn", "where a cow lives", 2, [Mention { key: "cow", at: 2 }])
  _ = table.define("cow", "eats hay", 3, [Mention { key: "hay", at: 3 }])

  // Ask any questions first, since finishing takes the table.
  Console.print("hay holds back {table.holds_back("hay").join(", ")}")  // hay holds back barn, cow

  partial = table.finish_partial()
  Console.print("kept {partial.complete.keys().join(", ")}")  // kept straw
  for held in partial.held_back {
    // barn needs hay: see line 2
    // cow needs hay: see line 3
    Console.print("{held.key} needs {held.ends_at.value}: see line {held.first_step.at}")
  }
}
```

The result has a Map of the `complete` entries, a list of those `held_back`, and the `missing` keys, each sorted by key. An entry that's held back has its `key`, its `value`, the place that it's defined `at`, its chain's `first_step`, and the missing key that the chain `ends_at`. Those last two keys are shared, so read them as `first_step.key.value` and `ends_at.value`.

## Reading several files, and patching places
You can read each file into a table of its own. `add_table` then moves another table's definitions and uses into this one, and leaves the other empty. Among a key's uses, this table's stay first. It announces what has just become complete, but nothing that either table had already announced.

If both tables define any key, `add_table` changes neither, and fails with `Conflict { duplicates }`. That has a `Duplicate` for each such key, sorted, whose `first` is in this table and whose `second` is in the other.

To patch the places that refer to each key, with one table or several, keep one Set of the keys that you define. After the last use, definition and added table, and before you finish, go through the `uses` of each of those keys that's complete. That patches every place of every complete key exactly once. Don't patch when a key is announced, since a later definition or another table can still bring it more places.

```stet
import scope/forwardrefs { Mention, Table }

// A location is a file and a line.
type Glossary = Table<Text, Text, (Text, Int)>

fn main() {
  var farm = Glossary.new(), birds = Glossary.new(), defined = Set<Text>()

  farm.use("nest", ("farm", 1))
  _ = farm.define("straw", "dry stalks", ("farm", 2))
  defined.add("straw")

  _ = birds.define("nest", "a bed", ("birds", 1), [Mention { key: "straw", at: ("birds", 1) }])
  defined.add("nest")

  for group in farm.add_table(edit birds) {
    Console.print("complete: {group.join(", ")}")  // complete: nest
  }

  // There's nothing more to record or add, so each key has all its places.
  for key in defined {
    if farm.status(key) == :complete and farm.get(key) is some(value) {
      // patch ("birds", 1) with dry stalks
      // patch ("farm", 1) with a bed
      for use in farm.uses(key) { Console.print("patch {use.at} with {value}") }
    }
  }

  Console.print("{farm.finish().size} entries")  // 2 entries
}
```

## Limits and costs
- Keys and locations need `<`. Text, numbers and tuples have it, and so does a record that says `is Ordered`.
- A value can be of any type that owns its data and can be dropped, even one that can't be copied. A table of `must finish` values doesn't compile, since a refused definition drops its value.
- Recording n keys and uses takes O(n log n) time in any order, as does either finish, and nothing is recursive. Memory is in proportion to the bytes that you pass in. A million integer keys with three random mentions each took about four seconds and 460 MB.
- Adding a table costs about what it would to record its contents directly, so add the smaller table to the larger.
- `missing()` looks at every key, so don't call it after each definition.
- The three questions' time doesn't depend on the size of the table. `holds_back` reads only the entries that it lists and the mentions that lead to the key. The other two read every mention of each waiting entry that they pass through, though `why_waiting` looks no deeper than its chain is long. So asking for every entry's chain can take quadratic time, where a partial finish covers them all in O(n log n).
- A program that says `must not panic` can't call the table, since that line counts the package's checks on its own state, as `stet add` does. Write `must only panic explicitly`, or put `claim never panics` on your own functions.
- If your claims rely on the table's, your first release proves the table's again for your types, which takes a minute or two.

## What's proved
- A key's first definition is accepted and never changes, though `add_table` may move it. A second is refused, reports both locations and changes nothing.
- Every use is recorded, with its place and the definition that it's in.
- An entry is complete exactly when it and everything that it leads to are defined. It's announced once, by the call that completes it, and stays complete.
- Two entries are announced in the same group exactly when they lead to each other. Everything else that they lead to was announced before them.
- `waits_for` and `holds_back` list just the keys described above, sorted and with no repeats.
- `why_waiting` gives a chain exactly when the entry is waiting. The chain is made of real mentions and ends at a missing key. No chain is shorter, and of those as short, it has the keys that sort first.
- `finish` fails exactly when a key is missing, and then lists just the missing keys, each with every place that asked for it. Otherwise its map has every definition and nothing else.
- `finish_partial` gives back every definition once. The complete ones are in the map, and mention no key outside it. The others are held back, with the fields described above.
- `add_table` fails exactly when both tables define a key. It then lists just those keys and changes neither table. Otherwise the first table has just the contents of both, and the second is empty.
- If no key is defined twice, the order of uses and definitions makes no difference to the missing keys, the three questions or either finish, apart from the places in chains. Nor does recording them in several tables that are then added together.
- Every call ends, and none panics, as long as memory lasts.

These proofs are for Text keys with Int values and locations. All but the rule on order are also for `List<Text>` and `(List<Text>, ())` keys with float values and locations, and for `()` and `(Text, ())` keys with Int ones. They assume the claims of Stet's standard library.

## What's only tested
- Other types, including those in the examples above, run the same code but are only tested. So is releasing a program that uses them.
- A chain's step is proved to give a real place, but that it's the place which sorts first is only tested.
- Time and memory are tested on tables of up to a million keys. Those tests would catch quadratic time, but not an extra factor of log n. How adding a table compares with recording directly was only measured by hand.
- The way to patch, the failures' messages and what the examples above print are only tested.

The tests also compare the table with plain models, on every graph of four keys, on random graphs and on generated histories.
