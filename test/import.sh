#!/bin/sh
# Follows README.md as a new user would: its commands, its first program and then its test.
set -eu

package=$(pwd)
scratch=$(mktemp -d)
trap 'rm -rf "$scratch"' EXIT

# `block sh 2` prints the second block of README.md that's marked sh.
block() {
  awk -v fence='```'"$1" -v wanted="$2" '
    $0 == "```" { inside = 0 }
    inside { print }
    $0 == fence && ++seen == wanted { inside = 1 }
  ' "$package/README.md"
}

cd "$scratch"
ln -s "$package" shapesearch

# This takes seconds. But if a guard under indexed.stet's `must` line needs a claim, each user has to
# prove the engine's claims in `stet add`, which takes over ten minutes.
timeout 180 sh -ec "$(block sh 1)"
cd prices

block stet 1 > src/main.stet
sh -ec "$(block sh 2)" > "$scratch/printed"
test -s "$scratch/printed"
block text 1 | diff - "$scratch/printed"

block stet 2 > src/tour.tests
stet test src/tour.tests
