import random
import ./plain { PlainZone }

// A map with its memory, and the steps that its searches have taken.
type Rig { map: HoleMap, memory: List<u8>, steps: Int = 0 }

fn Rig.new(pages: Pages) -> Rig {
  map = HoleMap.new(pages)
  Rig { map, memory: List.filled(map.memory_size(), 0) }
}

fn Rig.place(edit self, size: Granules, policy: Policy = :first_fit) -> Granules? {
  placed = try @map.place(edit @memory, policy, size)
  @steps += placed.steps
  placed.start
}

fn Rig.release(edit self, start: Granules, size: Granules) {
  @map.release(edit @memory, start, size)
}

// Returns a zone with holes of these sizes, each of which has a block of one granule above it.
fn with_holes(sizes: [Int]) -> Rig {
  var rig = Rig.new(512), start = 0
  for size in sizes { _ = rig.place(size + 1) }
  for size in sizes {
    rig.release(start, size)
    start += size + 1
  }

  rig
}

test "each policy takes its own hole" {
  for (policy, start) in [
    (Policy.first_fit, 3),
    (:next_fit, 74),
    (:best_fit, 39),
    (:worst_fit, 9),
  ] {
    var rig = with_holes([2, 5, 29, 4, 36])
    expect rig.place(30) == 44  // This leaves a hole of 6, where next fit carries on.
    expect rig.place(4, policy) == start
  }
}

test "best fit passes over seven holes that are just too small, but not eight" {
  var seven = with_holes([100] + [32].repeat(7) + [33])
  expect seven.place(33, :best_fit) == 101 + 7 * 33
  var eight = with_holes([100] + [32].repeat(8) + [33])
  expect eight.place(33, :best_fit) == 0

  // It still takes such a hole when there's no other.
  var only = with_holes([32].repeat(20) + [33])
  expect only.place(33, :best_fit) == 20 * 33
}

test "every policy finds the only hole that fits a huge block" {
  var rig = with_holes([9000, 20_000, 10_000])
  expect rig.place(15_000, each(Policy.all)) == 9001
}

test "a search counts the nodes and holes that it looks at" {
  var rig = with_holes([1, 1, 5])
  expect rig.steps == 0
  _ = rig.place(5)
  expect rig.steps == 3 + 3  // The tree of 2,048 chunks has three levels.
}

test "next fit counts the holes beside its rover, and the nodes on its way up and down" {
  var rig = with_holes([9, 1, 1, 2000, 3000])
  expect rig.place(8) == 0  // This leaves the rover at a hole of 1.

  // It sees four holes, goes up two levels and down one, and finds one more.
  var before = rig.steps
  expect rig.place(2500, :next_fit) == 2015 and rig.steps - before == 4 + 2 + 1 + 1

  // It sees one hole, finds nothing on three levels, and starts again from the root.
  before = rig.steps
  expect rig.place(1000, :next_fit) == 14 and rig.steps - before == 1 + 3 + 3 + 4
}

test "a freed block merges with the holes on both sides" {
  var rig = Rig.new(1)
  for size in [10, 100, 10, 1] { _ = rig.place(size) }
  rig.release(0, 10)
  rig.release(110, 10)
  rig.release(10, 100)
  expect rig.place(120) == 0
}

test "a zone can be filled to its last granule, and no further" {
  var rig = Rig.new(1)
  expect rig.place(257) is none
  expect rig.place(255) == 0 and rig.place(1) == 255 and rig.place(1) is none
  rig.release(0, 255)
  expect rig.place(256) is none and rig.place(255) == 0
}

test "a page only counts while a block is on it" {
  var rig = Rig.new(4)
  for size in [1, 767, 1] { _ = rig.place(size) }
  expect rig.map.footprint() == 4
  rig.release(1, 767)
  expect rig.map.footprint() == 2
}

test "the map places blocks as a plain list does, while the policy changes" (seed: u32) {
  for pages in [2, 5, 70] {
    var rng = random.new(seed), rig = Rig.new(pages), model = PlainZone { capacity: pages * 4096 }

    // The zone mostly fills at first, then holds steady, and then empties.
    var step = 0, policy = Policy.first_fit
    while step < 300 or not model.blocks.is_empty() {
      step += 1
      if step < 300 and rng.chance(if step < 150 { 0.8 } else { 0.5 }) {
        size = max(plain.mixed_size(edit rng), 1)
        if rng.chance(0.1) { policy = Policy.all[rng.below(4)] }
        start = rig.place(size.ceil_div(16), policy)
        expect start.map(granules => granules * 16) == model.place(policy, size)
      } else if rng.choice(model.blocks) is some(block) {
        rig.release(block.start / 16, block.size / 16)
        model.release(block.start)
      }

      expect rig.map.footprint() * 4096 == model.footprint() and rig.steps == model.steps
    }

    expect rig.memory.all(byte => byte == 0)
  }
}

test "every policy finds a hole at the far end of the largest zone" {
  var rig = Rig.new(units.max_pages - 1)
  floor = rig.map.capacity - 200
  for size in [floor, 1, 198, 1] { _ = rig.place(size) }
  rig.release(floor + 1, 198)
  expect rig.place(198, each(Policy.all)) == floor + 1 and rig.place(1) is none

  rig.release(0, floor)
  expect rig.map.footprint() == 1 and rig.place(floor) == 0
}

// Returns a zone with this many holes, if they fit. Each hole and each block between them is as
// likely to be tiny as to be a good part of the zone.
fn scattered(pages: Pages, holes: Int, edit rng: random.Rng) -> Rig {
  var rig = Rig.new(pages), doomed = List<Hole>()
  for k in 0..2 * holes + 1 {
    size = 1 + rng.below(1 << rng.below(rig.map.capacity.bit_width() - 1))
    start = rig.place(size) else break
    if k % 2 == 1 { doomed.push(Hole { start, size }) }
  }

  if rng.chance(0.5) and rig.map.top < rig.map.capacity {
    _ = rig.place(rig.map.capacity - rig.map.top)
  }

  for hole in doomed { rig.release(hole.start, hole.size) }
  rig
}

test "a copy is exact, whatever it replaces" (seed: u32) {
  var rng = random.new(seed)
  for pages in [1, 4, 5, 64, 65, 1025, 3000] {
    var ghost = Rig.new(pages)
    for holes in [3, 40, 0, 1, 10, 10] {
      real = scattered(pages, holes, edit rng)
      ghost.map.copy_from(edit ghost.memory, real.map, real.memory)
      expect ghost.map == real.map and ghost.memory == real.memory
    }
  }
}

// This plants a marker in every 192 bytes, where no search looks, and counts those that are lost.
test "a copy only writes a few KiB for each hole, however far apart they are" (seed: u32) {
  var rng = random.new(seed)
  (stale_holes, holes) = (rng.below(12), rng.below(12))
  var ghost = scattered(1 << 16, stale_holes, edit rng)
  real = scattered(1 << 16, holes, edit rng)

  for at in 191..ghost.memory.size by 192 { ghost.memory[at] = 0xaa }
  ghost.map.copy_from(edit ghost.memory, real.map, real.memory)
  written = 192 * ghost.memory.chunks(192).list().count(piece => piece[191] != 0xaa)
  expect written <= 8192 * (stale_holes + holes + 1)
}
