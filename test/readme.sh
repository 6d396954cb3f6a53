#!/bin/sh
# Runs each example in README.md, in a new program that adds the package.
#
# An example has to print its own comments, apart from those that end with a full stop.
set -eu

. test/new_importer.sh

awk -v folder="$scratch" '
  /^```$/ { file = "" }
  file { print > file }
  /^```stet$/ { file = folder "/example" ++count }
' "$package/README.md"

for example in "$scratch"/example*; do
  cp "$example" src/main.stet
  stet run src/main.stet > "$scratch/printed"
  sed -n 's|.*// \(.*[^.]\)$|\1|p' "$example" | diff -u - "$scratch/printed"
done
