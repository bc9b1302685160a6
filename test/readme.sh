#!/bin/sh
# Does what README.md tells a new user to do, and expects the output that it shows.
set -eu

package=$PWD
work=$(mktemp -d)
trap 'rm -rf "$work"' EXIT

# Prints the code block of README.md that has this number, counting from 1.
block() {
  awk -v wanted="$1" '/^```/ { fences++; next } fences == 2 * wanted - 1' "$package/README.md"
}

cd "$work"
eval "$(block 1 | sed 's/RECONCILER/"$package"/')"
for program in 2 4 6; do
  block "$program" > src/main.stet
  block $((program + 1)) > ../expected
  test -s ../expected
  stet run > ../printed
  diff ../expected ../printed
done
