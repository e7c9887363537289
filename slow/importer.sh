#!/bin/sh
# A program whose own claims depend on this package proves the package's claims again, and can assume
# less than the package itself can. This checks that they still hold there.
set -e
package=$(cd "$(dirname "$0")/.." && pwd)
project=$(mktemp -d)
trap 'rm -rf "$project"' EXIT
cd "$project"
stet new . tool empty
stet add "$package" heaps/audition
rm -f src/main.tests
cat > src/main.stet <<'END'
import heaps/audition { Heap }

fn borrow_a_block(edit heap: Heap) -> Size {
  claim if succeeds { result % 16 == 0 }

  offset = heap.allocate(50)
  heap.shrink(offset, 5)
  heap.free(offset)
  offset
}

fn main() {
  var heap = Heap.new(64 << 20, ghost_budget: 8 << 20)
  Console.print("{borrow_a_block(edit heap)}")
}
END
stet prove --thorough
