#!/bin/sh
# A program that does nothing with a move's outcome could lose a value, so it mustn't compile.
set -eu

package=$PWD
scratch=$(mktemp -d)
trap 'rm -rf "$scratch"' EXIT

cd "$scratch"
stet new . tool empty
stet add "$package" local/veb

fail() {
  echo "$1" >&2
  cat src/main.stet >&2
  exit 1
}

# Takes a new map, its values at 1 and 2, and a statement. The program then prints what's left.
write_program() {
  cat > src/main.stet <<END
import local/veb { VebMap }
import local/veb/keyed { KeyedMap }

fn same(key: Int) -> Int { key }

fn main() {
  var map = $1
  map.insert(1, $2)
  map.insert(2, $3)
  $4
  for entry in map.upward() { Console.print("{entry.key}: {entry.value}") }
}
END
}

expect_refusal() {
  if report=$(stet check 2>&1); then fail "This compiled, though it ignores an outcome:"; fi
  echo "$report" | grep -q 'error: unused-value: `map.move' || fail "$report"
}

expect_output() {
  output=$(stet run) || fail "This didn't run:"
  [ "$output" = "$(printf "$1")" ] || fail "This printed $output:"
}

for map in 'VebMap<Int>.new(8)' 'KeyedMap<Int, Int>.new(8, same)'; do
  write_program "$map" 10 20 'map.move(1, 2)'
  expect_refusal
done

for map in 'VebMap<Text>.new(8)' 'KeyedMap<Int, Text>.new(8, same)'; do
  write_program "$map" '"one"' '"two"' 'map.move(1, 2)'
  expect_refusal

  write_program "$map" '"one"' '"two"' '_ = map.move(1, 2)'
  expect_output '2: one'

  write_program "$map" '"one"' '"two"' 'if map.move(1, 2) is :replaced(text) { Console.print(text) }'
  expect_output 'two\n2: one'

  write_program "$map" '"one"' '"two"' 'map.insert(2, "deux"); map.remove(1)'
  expect_output '2: deux'
done
