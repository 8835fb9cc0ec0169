#!/bin/sh
# Each batch of 200,000 rolling windows in a million items has to take under 5 seconds. A test's own
# time limit can't be that short.
set -eu

package=$(pwd)
scratch=$(mktemp -d)
trap 'rm -rf "$scratch"' EXIT

stet new "$scratch/program" tool empty
cd "$scratch/program"
stet add "$package" scope/shapesearch

cat > src/main.stet <<'END'
import scope/shapesearch { Window, ascending }

fn main() {
  items = List.filled_by(1_000_000, i => i)
  windows = List.filled_by(200_000, j => Window { low: :included(j), high: :excluded(j + 500_000) })
  if Env.args() is ["ranges"] {
    last = shapesearch.window_ranges_each(items, :sorted, windows, ascending)[199_999][0]
    Console.print("{last.start}..{last.end}")
  } else {
    Console.print("{shapesearch.window_count_each(items, :sorted, windows, ascending).sum()}")
  }
}
END

stet build src/main.stet --dev -o rolling
test "$(timeout 5 ./rolling ranges)" = 199999..699999
test "$(timeout 5 ./rolling counts)" = 100000000000
