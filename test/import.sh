#!/bin/sh
# Adds the package to a new program, and runs the README's example there.
set -eu

package=$(pwd)
scratch=$(mktemp -d)
trap 'rm -rf "$scratch"' EXIT

stet new "$scratch/program" tool empty
cd "$scratch/program"

# This takes seconds. But if a guard under indexed.stet's `must` line needs a claim, each user has to
# prove the engine's claims here, which takes over ten minutes.
timeout 180 stet add "$package" scope/shapesearch

sed -n '/^```stet$/,/^```$/p' "$package/README.md" | grep -v '^```' > src/main.tests
stet test
