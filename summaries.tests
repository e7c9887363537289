import random
import ./units

test class_of {
  1       => 0
  31      => 30
  32      => 31
  39      => 31
  40      => 32
  63      => 34
  64      => 35
  8191    => 62
  8192    => 63
  1 << 31 => 63
}

test "the largest zone's tree isn't too deep" {
  expect Tree.new(units.max_pages * units.chunks_per_page).depth == max_depth
}

test "the tree finds the chunk that a scan finds" (seed: u32) {
  // These are on each side of the sizes at which a level is added.
  for chunks in [1, 16, 17, 256, 257] {
    var rng = random.new(seed), tree = Tree.new(chunks), steps: Size = 0
    var memory = List.filled(tree.size, u8(0)), holes = List.filled(chunks, List<Int>())
    for _ in 0..40 {
      chunk = rng.below(chunks)
      size = 1 + rng.below(50)
      match rng.below(3) {
        0 => {
          holes[chunk].push(size)
          tree.add(edit memory, chunk, Summary.of_hole(size))
        }
        1 => {
          holes[chunk] = [size]
          tree.set(edit memory, chunk, Summary.of_hole(size))
        }
        else => {
          holes[chunk].clear()
          tree.set(edit memory, chunk, Summary {})
        }
      }

      expect Int(tree.root.largest) == (holes.flatten().max() else 0)

      from = rng.below(chunks)
      for want in [Want.at_least(size), :in_class(class_of(size))] {
        suits = holes.map(sizes => sizes.any(hole => want.accepts(hole)))
        if suits.find(true) is some(first) { expect tree.first(memory, want, edit steps) == first }
        next = suits[from + 1..].find(true).map(at => from + 1 + at)
        expect tree.next(memory, want, from, edit steps) == next
      }
    }
  }
}
