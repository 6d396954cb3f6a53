#!/bin/sh
# Releases two programs that make claims, and whose keys are or hold the empty tuple. Each release
# has to prove the table's claims for those keys.
#
# That takes over a minute, so run this by hand, from the top of the package.
set -eu

. test/new_importer.sh

cat > src/main.stet <<'END'
import scope/forwardrefs { Table }

fn count_missing(at: Int) -> Int {
  claim never panics

  var table = Table<(), Int, Int>.new()
  table.use((), at)
  table.finish_partial().missing.size
}

fn main() { Console.print("{count_missing(1)}") }
END

stet release
[ "$(out/main)" = 1 ]

cat > src/main.stet <<'END'
import scope/forwardrefs { Mention, Table }

type Name = (Text, ())

fn report(a: Name, b: Name) -> List<Text> {
  claim never panics

  var table = Table<Name, Int, Int>.new(), other = Table<Name, Int, Int>.new()
  _ = table.define(a, 0, 1, [Mention { key: b, at: 1 }]) catch _ { return ["refused"] }
  other.use(b, 2)
  _ = table.add_table(edit other) catch _ { return ["refused"] }

  var lines = List<Text>()
  for key in table.waits_for(a) { lines.push("a waits for {key.0}") }
  for key in table.holds_back(b) { lines.push("b holds back {key.0}") }
  for step in table.why_waiting(a) { lines.push("a's chain has {step.key.0}@{step.at}") }
  for held in (copy table).finish_partial().held_back { lines.push("{held.key.0} is held back") }
  _ = table.finish() catch unresolved {
    for missing in unresolved.missing { lines.push("{missing.key.0} is missing at {missing.places}") }
    return lines
  }

  ["finished"]
}

fn main() { Console.print(report(("a", ()), ("b", ())).join("\n")) }
END

stet release
out/main > printed
diff -u - printed <<'END'
a waits for b
b holds back a
a's chain has b@1
a is held back
b is missing at [1, 2]
END
