#!/bin/sh
# Releases a program that makes a claim about its own use of the table, with list keys and float
# locations. Its release has to prove the table's claims for those types.
#
# That takes about a minute, so run this by hand, from the top of the package.
set -eu

package=$PWD
scratch=$(mktemp -d)
trap 'rm -rf "$scratch"' EXIT

stet new "$scratch/importer" tool empty
cd "$scratch/importer"
stet add "$package" scope/forwardrefs

cat > src/main.stet <<'END'
import scope/forwardrefs { Table }

fn imports_one(path: List<Text>, seconds: F64) -> Bool {
  claim never panics
  claim succeeds and result

  var table = Table<List<Text>, Text, F64>.new()
  _ = table.define(path, "a bird", seconds)
  table.use(path, seconds)
  table.finish().has(path)
}

fn main() { Console.print("{imports_one(["farm", "hen"], 0.5)}") }
END

stet release
[ "$(out/main)" = true ]
