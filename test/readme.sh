#!/bin/sh
# Follows README.md as a user would: adds this package to a new project, and runs and proves
# the examples.
set -eu

package=$PWD
folder=$(mktemp -d)
trap 'rm -rf "$folder"' EXIT

# Prints one of the README's fenced blocks, counting from 1.
block() {
  awk -v number="$1" '/^```/ { fences += 1; next } fences == 2 * number - 1' "$package/README.md"
}

stet new "$folder/example" tool empty
cd "$folder/example"
stet add "$package" local/spoilers

# Each example is followed by what it prints.
for example in 1 3; do
  block "$example" > src/main.stet
  block $((example + 1)) > "$folder/expected"
  stet run src/main.stet > "$folder/printed"
  diff "$folder/expected" "$folder/printed"

  # An importer proves each `proved require` again, which can fail though it passes in this package.
  stet prove
done
