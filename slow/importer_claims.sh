#!/bin/sh
# Releases a program that makes a claim about its own use of the table, with list keys and float
# locations. Its release has to prove the table's claims for those types.
#
# That takes about a minute, so run this by hand, from the top of the package.
set -eu

. test/new_importer.sh

cat > src/main.stet <<'END'
import scope/forwardrefs { Mention, Table }

fn imports_one(path: List<Text>, seconds: F64) -> Bool {
  claim never panics
  claim succeeds and result

  var table = Table<List<Text>, Text, F64>.new()
  _ = table.define(path, "a bird", seconds)
  table.use(path, seconds)
  table.finish().has(path)
}

fn keeps_one(path: List<Text>, seconds: F64, mentions: [Mention<List<Text>, F64>]) -> Bool {
  claim never panics
  claim succeeds and result

  var table = Table<List<Text>, Text, F64>.new()
  _ = table.define(path, "a bird", seconds, mentions)
  is_whole = table.why_waiting(path).is_empty()
  if table.waits_for(path).is_empty() != is_whole { return false }
  if not table.holds_back(path).is_empty() { return false }
  table.finish_partial().complete.has(path) == is_whole
}

// The proof of `define` once ran out of steps for these types.
fn imports_a_map() -> Bool {
  claim never panics
  claim succeeds and result

  var table = Table<u8, Map<Text, F64>, List<F64>>.new()
  _ = table.define(1, Map(), [0.5]) catch _ { return false }
  table.get(1) is not none
}

fn adds_one<K: Key + Ordered + Copy + Owned, V: Owned, L: Ordered + Copy + Owned>(
  key: K,
  take value: V,
  at: L,
) -> Bool {
  claim never panics
  claim result

  var table = Table<K, V, L>.new(), other = Table<K, V, L>.new()
  _ = other.define(key, value, at) catch _ { return false }
  _ = table.add_table(edit other) catch _ { return false }
  table.get(key) is not none
}

fn main() {
  hen: List<Text> = ["farm", "hen"]
  egg = Mention<List<Text>, F64> { key: ["farm", "egg"], at: 1.5 }
  is_right = imports_one(hen, 0.5)
    and keeps_one(hen, 0.5, [egg])
    and imports_a_map()
    and adds_one(hen, Text("a bird"), 0.5)
    and adds_one(u8(1), Map<Text, F64>(), List.filled(1, 0.5))
  Console.print("{is_right}")
}
END

stet release
[ "$(out/main)" = true ]
