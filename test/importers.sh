#!/bin/sh
# Adds the package to a new project, as a user would, and releases that.
set -eu

package=$PWD
scratch=$(mktemp -d)
trap 'rm -rf "$scratch"' EXIT

cd "$scratch"
stet new library package empty
cd library
stet add "$package" local/veb
cat > library.stet <<'STET'
pub module

import local/veb { VebMap }

pub fn first_key(map: VebMap<Text>) -> Int? { map.minimum()?.key }
STET
stet release
