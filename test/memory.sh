#!/bin/sh
# Holds README.md's rule for estimating memory to within a tenth of what a built program uses. A
# plain test can't, since a development build's slots are larger.
set -eu

scratch=$(mktemp -d)
trap 'rm -rf "$scratch"' EXIT

stet build bench/memory/main.stet -o "$scratch/peak_memory"

# Takes a kind of map, the size of a value and the size of a key.
check() {
  estimate=$(((1 << 24) * ($2 + $3 + 1)))
  used=$("$scratch/peak_memory" "$1")
  echo "$1: estimated $estimate bytes, and used $used"
  error=$((estimate > used ? estimate - used : used - estimate))
  [ "$error" -le $((used / 10)) ]
}

check 'VebMap<Int>' 8 0
check 'VebMap<Text>' 24 0
check 'KeyedMap<Int, Int>' 8 8
check 'KeyedMap<Text, Text>' 24 24
