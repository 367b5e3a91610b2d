#!/bin/sh
# Runs searches that take very many runs. Each needs a few seconds at most, but takes minutes if the
# work for one run grows with the number of runs before it.
set -eu

folder=$(mktemp -d)
trap 'rm -rf "$folder"' EXIT
stet build bench/main.stet -o "$folder/bench"
stet build bench/crowded.stet -o "$folder/crowded"
stet build bench/chain.stet -o "$folder/chain"
stet build bench/broken.stet -o "$folder/broken"
stet build bench/red_run.stet -o "$folder/red_run"

# Takes the last line to expect, and then a command. The limit is on processor time, so that a busy
# machine doesn't reach it.
check() {
  expected=$1
  shift
  (ulimit -t 60; "$@") > "$folder/printed"
  echo "$expected" > "$folder/expected"
  tail -n 1 "$folder/printed" | diff "$folder/expected" -
}

# Runs come from many culprits for each test, from many affected tests, or from the opening orders.
check 'dependencies: 10050, runs: 156924' "$folder/crowded" 50 200
check 'dependencies: 2000, runs: 73905' "$folder/crowded" 2000 0
check 'runs: 1000002, as long as 3 whole suites' "$folder/bench" 1000000 0 any_distance

# A long chain of setup is put in order. Each test's setup is a group of all the ones before it.
check 'in order: true, runs: 61495' "$folder/chain" 200 stops any_distance
check 'in order: true, runs: 89166' "$folder/chain" 200 goes_on back_to_back

# Only ten tests of a broken suite are tried after each other one.
check 'not tried: 9990, runs: 109992' "$folder/broken" 10000

# A red run is explained, with many tests, victims, polluters or broken tests.
check 'dependencies: 1, runs: 31, results: 11629' "$folder/red_run" 1 1 0 1998
check 'dependencies: 1, runs: 44, results: 5577817' "$folder/red_run" 1 1 0 999998
check 'dependencies: 20, runs: 507, results: 18949' "$folder/red_run" 20 1 0 179
check 'dependencies: 400, runs: 9418, results: 2753926' "$folder/red_run" 20 20 0 1960
check 'dependencies: 20, runs: 469, results: 139270' "$folder/red_run" 1 20 0 1979
check 'dependencies: 0, runs: 2003, results: 9999' "$folder/red_run" 0 0 1 1999
check 'dependencies: 2000, runs: 65904, results: 10085991' "$folder/red_run" 2000 1 0 0
check 'dependencies: 2000, runs: 31969, results: 6034099' "$folder/red_run" 1 2000 0 0
check 'dependencies: 0, runs: 20192, results: 244080' "$folder/red_run" 0 0 100 1900

# One victim is asked about, and its polluters are named for the others.
check 'dependencies: 20, runs: 237, results: 1812' "$folder/red_run" 20 1 0 179 one
check 'dependencies: 20, runs: 257, results: 7578062' "$folder/red_run" 20 1 0 999979 one
check 'dependencies: 400, runs: 2844, results: 148098' "$folder/red_run" 20 20 0 1960 one
check 'dependencies: 2000, runs: 22002, results: 38002' "$folder/red_run" 2000 1 0 0 one
check 'dependencies: 20000, runs: 220002, results: 380002' "$folder/red_run" 20000 1 0 0 one
