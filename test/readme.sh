#!/bin/sh
# Runs each of README.md's examples in a new program. One has to print just what's quoted in the
# comments after its `Console.print` calls.
set -eu

package=$PWD
scratch=$(mktemp -d)
trap 'rm -rf "$scratch"' EXIT

awk -v folder="$scratch" '
  /^```stet/ { file = folder "/example_" ++count; next }
  /^```/ { file = "" }
  file { print > file }
' README.md

mkdir "$scratch/program"
cd "$scratch/program"
stet new . tool empty
stet add "$package" local/veb

for example in ../example_*; do
  cp "$example" src/main.stet
  expected=$(sed -n 's|.*Console\.print.*  // "\(.*\)"$|\1|p' src/main.stet)
  printed=$(stet run)
  if [ "$printed" != "$expected" ]; then
    printf '%s printed:\n%s\n\nIt should be:\n%s\n' "$example" "$printed" "$expected" >&2
    exit 1
  fi
done
