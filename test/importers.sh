#!/bin/sh
# Adds the package to new projects, as its users would, and releases each one.
#
# Stet checks generic code again for an importer's types, and by other rules in a library than in a
# program. So each kind of importer makes every call, with a type of its own.
set -eu

package=$PWD
scratch=$(mktemp -d)
trap 'rm -rf "$scratch"' EXIT

calls='
import local/veb { OutOfRange, VebMap }
import local/veb/keyed { KeyedMap }

type Order { shares: u32, owner: Text }

fn name_length(name: Text) -> Int { name.size }

pub fn make_every_call(number: Int, name: Text) fails OutOfRange {
  var map = VebMap<Order>.new(8)
  map.insert(number, Order { shares: 1, owner: name })
  if edit map.get(number) is some(order) { order.shares = 2 }
  _ = (map.has(number), map.size, map.is_empty(), map.width, map.max_key())
  _ = (map.minimum(), map.maximum(), map.successor(number), map.predecessor(number))
  if map.move(number, 7) is :replaced(order) { _ = order.shares }
  map.remove(number)
  _ = (map.first_in(number, none), map.last_in(none, number))
  _ = (map.at_or_above(number), map.at_or_below(number))
  for entry in map.upward() { _ = entry.value.shares }
  for entry in map.downward() { _ = entry.value.shares }
  for entry in map.upward_in(number, none) { _ = entry.value.shares }
  for entry in map.downward_in(none, number) { _ = entry.value.shares }
  _ = (map.take_first_in(number, none), map.take_last_in(none, number))
  _ = (map.take_minimum(), map.take_maximum())
  map.remove_all_in(number, number)
  map.clear()

  var keyed = KeyedMap<Text, Order>.new(8, name_length)
  keyed.insert(name, Order { shares: 1, owner: name })
  if edit keyed.get(name) is some(order) { order.shares = 2 }
  _ = (keyed.has(name), keyed.size(), keyed.is_empty(), keyed.width(), keyed.max_int())
  _ = (keyed.minimum(), keyed.maximum(), keyed.successor(name), keyed.predecessor(name))
  if keyed.move(name, "Bob") is :replaced(order) { _ = order.shares }
  if keyed.maximum() is some(entry) { _ = keyed.move_from(keyed.position_of(entry.key), "Eve") }
  keyed.remove(name)
  _ = (keyed.first_in(name, none), keyed.last_in(none, name))
  _ = (keyed.at_or_above(name), keyed.at_or_below(name))
  for entry in keyed.upward() { _ = entry.value.shares }
  for entry in keyed.downward() { _ = entry.value.shares }
  for entry in keyed.upward_in(name, none) { _ = entry.value.shares }
  for entry in keyed.downward_in(none, name) { _ = entry.value.shares }
  _ = (keyed.take_first_in(name, none), keyed.take_last_in(none, name))
  _ = (keyed.take_minimum(), keyed.take_maximum())
  keyed.remove_all_in(name, name)
  keyed.clear()
}'

# Takes a starter, the file to write in it, and the lines that go before and after the calls.
release() {
  echo "A $1 that begins with: $3"
  project=$(mktemp -d "$scratch/XXXXXX")
  cd "$project"
  if [ "$1" = package ]; then stet new . package empty --name user; else stet new . "$1" empty; fi
  stet add "$package" local/veb
  printf '%b\n%s\n%b' "$3" "$calls" "$4" > "$2"
  stet release
}

main='\nfn main() { make_every_call(Env.args().size, "Ann") }\n'

release package user.stet 'pub module' ''
release package user.stet 'pub module\n\nmust only panic explicitly' ''
release tool src/main.stet '// This one asks for no proofs.' "$main"
release tool src/main.stet 'must not panic' "$main"
