#!/bin/sh
# A program that imports the package proves again whichever of its claims it relies on. This checks
# that it can. Run it from the package's folder.
set -eu

package=$(pwd)
scratch=$(mktemp -d)
trap 'rm -rf "$scratch"' EXIT

stet new "$scratch/program" tool empty
cd "$scratch/program"
stet add "$package" scope/shapesearch

cat > src/main.stet <<'END'
import scope/shapesearch { Contradiction, ascending }

fn top(items: [Int]) -> Int? {
  claim if fails Contradiction(problem) {
    every position in problem.positions { 0 <= position < items.size }
  }

  shapesearch.peak(items, ascending)
}

fn main() { _ = top(Env.args().map(arg => Int(arg.size))) }
END

stet prove
