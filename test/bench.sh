#!/bin/sh
# Runs the built benchmark of a full search, and checks its figures. README.md gives the first two.
set -eu

folder=$(mktemp -d)
trap 'rm -rf "$folder"' EXIT
stet build bench/main.stet -o "$folder/bench"

# Takes the number of tests and the pairing, and then the dependencies, runs and suites to expect.
check() {
  printf 'dependencies: %s\nsafe order: true\nruns: %s, as long as %s whole suites\n' \
    "$3" "$4" "$5" > "$folder/expected"
  "$folder/bench" "$1" 20 "$2" > "$folder/printed"
  diff "$folder/expected" "$folder/printed"
}

check 1000 back_to_back 40 2068 1268
check 1000 any_distance 32 2032 233
check 5000 back_to_back 40 6189 5260
