#!/bin/sh
# Only insertions and removals, whose callers asked for the old value to go, may be ignored. Stet
# makes a caller use the result of any other call, whatever its type and wherever it's made.
set -eu

expected='KeyedMap.clear
KeyedMap.insert
KeyedMap.remove
KeyedMap.remove_all_in
VebMap.clear
VebMap.insert
VebMap.remove
VebMap.remove_all_in'

ignorable=$(
  for module in $(grep -l '^pub module' *.stet); do stet doc "$module" --quiet; done |
    sed -n 's/^pub fn \([A-Za-z_.]*\).* -> ignorable .*/\1/p' | LC_ALL=C sort
)

if [ "$ignorable" != "$expected" ]; then
  printf 'These calls may be ignored:\n%s\n\nIt should be just:\n%s\n' "$ignorable" "$expected" >&2
  exit 1
fi
