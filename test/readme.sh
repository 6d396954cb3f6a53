#!/bin/sh
# Runs each example in README.md, in a new program that adds the package.
#
# An example has to print its own comments, apart from those that end with a full stop.
set -eu

package=$PWD
scratch=$(mktemp -d)
trap 'rm -rf "$scratch"' EXIT

stet new "$scratch/importer" tool empty
cd "$scratch/importer"
stet add "$package" scope/forwardrefs

awk -v folder="$scratch" '
  /^```$/ { file = "" }
  file { print > file }
  /^```stet$/ { file = folder "/example" ++count }
' "$package/README.md"

for example in "$scratch"/example*; do
  cp "$example" src/main.stet
  stet run src/main.stet > "$scratch/printed"
  sed -n 's|.*// \(.*[^.]\)$|\1|p' "$example" | diff -u - "$scratch/printed"
done
