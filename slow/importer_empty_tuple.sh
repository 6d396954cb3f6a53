#!/bin/sh
# Releases three programs that make claims, and whose keys are or hold the empty tuple. Each release
# has to prove the table's claims for those keys.
#
# That takes over a minute, so run this by hand, from the top of the package.
set -eu

. test/new_importer.sh

cat > src/main.stet <<'END'
import scope/forwardrefs { Table }

fn count_missing(at: Int) -> Int {
  claim never panics

  var table = Table<(), Int, Int>.new()
  table.use((), at)
  table.finish_partial().missing.size
}

fn main() { Console.print("{count_missing(1)}") }
END

stet release
[ "$(out/main)" = 1 ]

cat > src/main.stet <<'END'
import scope/forwardrefs { Mention, Table }

type Name = (Text, ())

fn report(a: Name, b: Name) -> List<Text> {
  claim never panics

  var table = Table<Name, Int, Int>.new(), other = Table<Name, Int, Int>.new()
  _ = table.define(a, 0, 1, [Mention { key: b, at: 1 }]) catch _ { return ["refused"] }
  other.use(b, 2)
  _ = table.add_table(edit other) catch _ { return ["refused"] }

  var lines = List<Text>()
  for key in table.waits_for(a) { lines.push("a waits for {key.0}") }
  for key in table.holds_back(b) { lines.push("b holds back {key.0}") }
  for step in table.why_waiting(a) { lines.push("a's chain has {step.key.0}@{step.at}") }
  for held in (copy table).finish_partial().held_back { lines.push("{held.key.0} is held back") }
  _ = table.finish() catch unresolved {
    for missing in unresolved.missing { lines.push("{missing.key.0} is missing at {missing.places}") }
    return lines
  }

  ["finished"]
}

fn main() { Console.print(report(("a", ()), ("b", ())).join("\n")) }
END

stet release
out/main > printed
diff -u - printed <<'END'
a waits for b
b holds back a
a's chain has b@1
a is held back
b is missing at [1, 2]
END

# This release fails if the importer's proof looks inside the table's calls, or if the proof of the
# announced groups takes too long for these types.
cat > src/main.stet <<'END'
import scope/forwardrefs { Mention, Table }

data Unit { name: Text, nothing: () }
Unit is Ordered

fn is_held_back<K: Key + Ordered + Copy + Owned, V: Copy + Owned>(a: K, b: K, value: V) -> Bool {
  claim never panics

  var table = Table<K, V, F64>.new(), other = Table<K, V, F64>.new()
  _ = table.define(a, copy value, 0.5, [Mention { key: b, at: 0.5 }]) catch _ { return false }
  other.use(b, 1.5)
  _ = table.add_table(edit other) catch _ { return false }
  if table.waits_for(a).is_empty() or table.holds_back(b).is_empty() { return false }
  if table.why_waiting(a).is_empty() { return false }
  if (copy table).finish_partial().held_back.is_empty() { return false }
  if not table.missing().any(missing => missing.key == b) { return false }
  _ = table.finish() catch _ { return true }
  false
}

fn main() {
  records = is_held_back(Unit { name: "a", nothing: () }, Unit { name: "b", nothing: () }, Int(1))
  tuples = is_held_back(((), Int(1)), ((), Int(2)), F64(0.5))
  Console.print("{records} {tuples}")
}
END

stet release
[ "$(out/main)" = "true true" ]
