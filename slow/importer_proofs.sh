#!/bin/sh
# A program that imports the package proves again whichever of its claims it relies on. This checks
# that it can. Run it from the package's folder.
set -eu

package=$(pwd)
scratch=$(mktemp -d)
trap 'rm -rf "$scratch"' EXIT

stet new "$scratch/program" tool empty
cd "$scratch/program"
stet add "$package" scope/shapesearch

# Each search gets a function that claims that its reports lie inside the list. A third
# argument names that function.
calls=''
claim_of() {
  calls="$calls
  try_${3:-$1}(items)"
  cat <<END

fn try_${3:-$1}(items: [Int]) {
  claim if fails Contradiction(problem) {
    every position in problem.positions { 0 <= position < items.size }
  }

  _ = shapesearch.$1(items, $2)
}
END
}

{
  echo 'import scope/shapesearch { Contradiction, Shape, Window, ascending }'
  echo 'fn apart(a: Int, b: Int) -> i128 { max(i128(a) - b, i128(b) - a) }'
  echo 'fn shape_of(items: [Int]) -> Shape { Shape.all[items.size % 3] }'
  claim_of seam ascending
  claim_of peak ascending
  for search in lower_bound upper_bound find equal_ranges; do
    claim_of $search 'shape_of(items), 3, ascending'
    claim_of ${search}_each 'shape_of(items), [3, 5], ascending'
  done

  for search in window_ranges window_count; do
    claim_of $search 'shape_of(items), Window { low: :included(3) }, ascending'
    claim_of ${search}_each 'shape_of(items), [Window { high: :excluded(5) }], ascending'
  done

  claim_of find 'shape_of(items), 3, ascending, hint: 1' hinted_find
  claim_of nearest 'shape_of(items), 3, ascending, apart'
  claim_of nearest_each 'shape_of(items), [3, 5], ascending, apart'
  cat <<END

fn main() {
  items = Env.args().map(arg => Int(arg.size))$calls
}
END
} > src/main.stet

stet prove
