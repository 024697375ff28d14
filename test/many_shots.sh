#!/bin/sh
# Runs the sports camera at 29.97 fps, with a grain of 1 MB and shots that are given to the byte.
# Each run should report within 30 seconds on four cores. The gate's scripts share their cores, so
# it allows more there. To check the real limit, run this alone:
#
#     PROGRAM=out/stutter LIMIT=30 test/many_shots.sh
set -eu

measured=$(dirname "$0")/../examples/measured.camera

# Prints so many different shots, which are spread evenly between two numbers of megabytes.
shots() {
  awk -v count="$1" -v low="$2" -v high="$3" 'BEGIN {
    for (i = 1; i <= count; i++) {
      printf "shot %d B\n", low * 1000000 + (i * 8652427) % ((high - low) * 1000000)
    }
  }'
}

describe() {
  grep -v -e '^scene' -e '^  shot' "$measured"
  echo 'scene plain'
  shots "$1" 18 23
  echo 'scene detailed'
  shots "$1" 26 40
}

# Takes the two ranges that the report should end with.
expect_ranges() {
  report=$(timeout "${LIMIT:-120}" "$PROGRAM" -)
  ending=$(echo "$report" | tail -n 2)
  expected=$(printf 'Without the grain, the %s would be %s\n' count "$1" 'extra memory' "$2")
  [ "$ending" = "$expected" ] || { echo "expected '$expected', but got '$ending'"; exit 1; }
}

# A separate calculation in floating point gave the same ranges.
expect_ranges 'from 31 to 33' 'from 1833 to 1986 MB' < "$measured"
describe 300 | expect_ranges 'from 30 to 31' 'from 1972 to 2126 MB'
describe 10000 | expect_ranges 'from 30 to 31' 'from 1972 to 2126 MB'

# With no grain, this run would take all the memory there is. So the warning has to come while it's
# still going, and the run is stopped as soon as it does.
mkfifo errors
grep -v '^grain' "$measured" | "$PROGRAM" - > out 2> errors &
warning=$(timeout 5 head -n 1 errors) || true
kill $!
wait
echo "$warning" | grep -qF 'stutter: scene "plain" has fine sizes and no grain' \
  || { echo "expected a warning before the odds, but got '$warning'"; exit 1; }
