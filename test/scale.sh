#!/bin/sh
# Runs searches that take very many runs. Each needs a few seconds at most, but takes minutes if the
# work for one run grows with the number of runs before it.
set -eu

folder=$(mktemp -d)
trap 'rm -rf "$folder"' EXIT
stet build bench/main.stet -o "$folder/bench"
stet build bench/crowded.stet -o "$folder/crowded"
stet build bench/chain.stet -o "$folder/chain"
stet build bench/broken.stet -o "$folder/broken"
stet build bench/red_run.stet -o "$folder/red_run"

# Takes the last line to expect, and then a command. The limit is on processor time, so that a busy
# machine doesn't reach it.
check() {
  expected=$1
  shift
  (ulimit -t 60; "$@") > "$folder/printed"
  echo "$expected" > "$folder/expected"
  tail -n 1 "$folder/printed" | diff "$folder/expected" -
}

# Runs come from many culprits for each test, from many affected tests, or from the opening orders.
check 'dependencies: 10050, runs: 146875' "$folder/crowded" 50 200
check 'dependencies: 2000, runs: 71906' "$folder/crowded" 2000 0
check 'runs: 1000002, as long as 3 whole suites' "$folder/bench" 1000000 0 any_distance

# A long chain of setup is put in order. Each test's setup is a group of all the ones before it.
check 'in order: true, runs: 57416' "$folder/chain" 200 stops any_distance
check 'in order: true, runs: 83845' "$folder/chain" 200 goes_on back_to_back

# Only ten tests of a broken suite are tried after each other one.
check 'not tried: 9990, runs: 109992' "$folder/broken" 10000

# A red run is explained, with many tests, victims, polluters or broken tests.
check 'dependencies: 1, runs: 30, results: 11627' "$folder/red_run" 1 1 0 1998
check 'dependencies: 1, runs: 43, results: 5577815' "$folder/red_run" 1 1 0 999998
check 'dependencies: 20, runs: 487, results: 18909' "$folder/red_run" 20 1 0 179
check 'dependencies: 400, runs: 9018, results: 2753506' "$folder/red_run" 20 20 0 1960
check 'dependencies: 20, runs: 449, results: 139249' "$folder/red_run" 1 20 0 1979
check 'dependencies: 0, runs: 2003, results: 9999' "$folder/red_run" 0 0 1 1999
check 'dependencies: 2000, runs: 63904, results: 10081991' "$folder/red_run" 2000 1 0 0
check 'dependencies: 2000, runs: 29969, results: 6032098' "$folder/red_run" 1 2000 0 0
check 'dependencies: 0, runs: 20192, results: 244080' "$folder/red_run" 0 0 100 1900

# One victim is asked about, and its polluters are named for the others.
check 'dependencies: 20, runs: 217, results: 1772' "$folder/red_run" 20 1 0 179 one
check 'dependencies: 20, runs: 237, results: 7578022' "$folder/red_run" 20 1 0 999979 one
check 'dependencies: 400, runs: 2444, results: 147678' "$folder/red_run" 20 20 0 1960 one
check 'dependencies: 2000, runs: 20002, results: 34002' "$folder/red_run" 2000 1 0 0 one
check 'dependencies: 20000, runs: 200002, results: 340002' "$folder/red_run" 20000 1 0 0 one
