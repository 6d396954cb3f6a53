#!/bin/sh
# Checks that each of the table's functions is proved for the types that README.md names.
#
# If nothing in proved.stet led to one, `stet prove` would still pass, since it would prove that
# function for Int keys instead.
set -eu

scratch=$(mktemp -d)
trap 'rm -rf "$scratch"' EXIT

# This works on a copy, since proving can change proofs/found/.
cp -R ./*.stet proofs table "$scratch"
cd "$scratch"
stet prove proved.stet --thorough -v > verdicts 2>&1 || { cat verdicts; exit 1; }

# The compiler lists the functions, so that none is missed whichever part it's in.
names=$(stet doc forwardrefs.stet --quiet | sed -n 's/^pub fn \(Table\.[a-z_]*\).*/\1/p')
[ -n "$names" ] || { echo "no functions were found in forwardrefs.stet"; exit 1; }

for name in $names; do
  for types in '<Text, Int, Int>' '<List<Text>, F64, F64>' '<(List<Text>, ()), F64, F64>' \
      '<(Text, ()), Int, Int>' '<(), Int, Int>'; do
    if ! grep ': proved (for these instances: ' verdicts | grep -qF "$name$types"; then
      echo "$name isn't proved for $types. Give it a claim, and call it in proved.stet and proofs/other_types.stet."
      exit 1
    fi
  done
done
