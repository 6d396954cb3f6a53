#!/bin/sh
# Adds the package to a new program that has types of its own, and releases and runs that program.
#
# A `must not panic` line in the package, or a `proved require` on a `pub` function, would make that
# release prove the package again for those types, and it would fail for floats and lists. The
# program says `must terminate`, so its release also refuses a loop that isn't seen to end.
set -eu

. test/new_importer.sh
if grep 'may not terminate' "$scratch/added"; then exit 1; fi

cat > src/main.stet <<'END'
must terminate

import scope/forwardrefs { Mention, Table }

data Id { kind: Text, number: Int }

Id is Ordered

unique type Mesh { scale: F64 }

// Calls every function of the table, since a release only looks at those that a program reaches.
fn try_table<K: Key + Ordered + Copy + Owned + Shown, V: Owned, L: Ordered + Copy + Owned + Shown>(
  keys: (K, K),
  places: (L, L),
  make_value: fn() -> V,
) {
  (hen, egg) = keys
  (early, late) = places
  var table = Table<K, V, L>.new()
  table.use(egg, late)
  _ = table.define(hen, make_value(), early, [Mention { key: egg, at: early }])
  Console.print("{table.status(hen)}, with {table.uses(egg).size} uses of {table.missing()[0].key}")
  Console.print("{table.waits_for(hen)} {table.holds_back(egg)} {table.why_waiting(hen)[0].at}")
  _ = table.define(hen, make_value(), late) catch duplicate { Console.print("{duplicate}") }
  Console.print("{table.define(egg, make_value(), late, [Mention { key: hen, at: late }])}")
  if table.get(egg) is none or table.defined_at(egg) != late { panic("the definition was lost") }
  Console.print("{table.finish().keys()}")

  var unfinished = Table<K, V, L>.new()
  for place in [late, early] { unfinished.use(egg, place) }
  _ = unfinished.finish() catch unresolved { Console.print("{unresolved}") }

  var draft = Table<K, V, L>.new()
  _ = draft.define(hen, make_value(), early, [Mention { key: egg, at: late }])
  for held in draft.finish_partial().held_back {
    Console.print("{held.key} at {held.at} needs {held.ends_at.value} at {held.first_step.at}")
  }

  var coop = Table<K, V, L>.new(), yard = Table<K, V, L>.new(), again = Table<K, V, L>.new()
  _ = coop.define(hen, make_value(), early, [Mention { key: egg, at: early }])
  _ = yard.define(egg, make_value(), late)
  _ = again.define(hen, make_value(), late)
  _ = coop.add_table(edit again) catch conflict { Console.print("{conflict}") }
  Console.print("{coop.add_table(edit yard)}")
}

fn main() {
  paths: (List<Text>, List<Text>) = (["farm", "hen"], ["farm", "egg"])
  try_table(paths, (0.5, 1.5), () => 2.5) catch _ { panic("a call with lists and floats failed") }

  ids = (Id { kind: "hen", number: 1 }, Id { kind: "egg", number: 2 })
  try_table(ids, ((Text("coop"), 9), (Text("yard"), 1)), () => Mesh { scale: 2.0 })
}
END

stet release
out/main > printed
diff -u - printed <<'END'
waiting, with 2 uses of ["farm", "egg"]
[["farm", "egg"]] [["farm", "hen"]] 0.5
["farm", "hen"] is defined at 0.5, and again at 1.5
[[["farm", "egg"], ["farm", "hen"]]]
[["farm", "egg"], ["farm", "hen"]]
["farm", "egg"] isn't defined, but is used at 0.5, 1.5
["farm", "hen"] at 0.5 needs ["farm", "egg"] at 1.5
["farm", "hen"] is defined at 0.5, and again at 1.5
[[["farm", "hen"]]]
waiting, with 2 uses of Id { kind: "egg", number: 2 }
[Id { kind: "egg", number: 2 }] [Id { kind: "hen", number: 1 }] ("coop", 9)
Id { kind: "hen", number: 1 } is defined at ("coop", 9), and again at ("yard", 1)
[[Id { kind: "egg", number: 2 }, Id { kind: "hen", number: 1 }]]
[Id { kind: "egg", number: 2 }, Id { kind: "hen", number: 1 }]
Id { kind: "egg", number: 2 } isn't defined, but is used at ("coop", 9), ("yard", 1)
Id { kind: "hen", number: 1 } at ("coop", 9) needs Id { kind: "egg", number: 2 } at ("yard", 1)
Id { kind: "hen", number: 1 } is defined at ("coop", 9), and again at ("yard", 1)
[[Id { kind: "hen", number: 1 }]]
END

# A table may drop a value, so one that has to be finished is refused. The same program compiles
# without that rule.
cat > src/main.stet <<'END'
import scope/forwardrefs { Table }

unique type Hold { id: Int } must finish

fn main() { Console.print("{Table<Int, Hold, Int>.new().missing().size}") }
END

if stet check > checked 2>&1; then echo "a value that must be finished was accepted"; exit 1; fi
grep -q 'unmet-trait' checked
sed 's/ must finish//' src/main.stet > droppable && mv droppable src/main.stet
stet check
