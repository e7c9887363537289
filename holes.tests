import random
import ./plain { PlainZone }

// A map with its memory.
type Rig { map: HoleMap, memory: List<u8> }

fn Rig.new(pages: Pages) -> Rig {
  map = HoleMap.new(pages)
  Rig { map, memory: List.filled(map.memory_size(), 0) }
}

fn Rig.place(edit self, size: Granules) -> Granules? { @map.place(edit @memory, size) }

fn Rig.release(edit self, start: Granules, size: Granules) {
  @map.release(edit @memory, start, size)
}

test "a freed block merges with the holes on both sides" {
  var rig = Rig.new(1)
  for size in [10, 100, 10, 1] { _ = rig.place(size) }
  rig.release(0, 10)
  rig.release(110, 10)
  rig.release(10, 100)
  expect rig.place(120) == 0
}

test "a zone can be filled to its last granule, and no further" {
  var rig = Rig.new(1)
  expect rig.place(257) is none
  expect rig.place(255) == 0 and rig.place(1) == 255 and rig.place(1) is none
  rig.release(0, 255)
  expect rig.place(256) is none and rig.place(255) == 0
}

test "a page only counts while a block is on it" {
  var rig = Rig.new(4)
  for size in [1, 767, 1] { _ = rig.place(size) }
  expect rig.map.footprint() == 4
  rig.release(1, 767)
  expect rig.map.footprint() == 2
}

test "the map places blocks as a plain list does" (seed: u32) {
  for pages in [2, 5, 70] {
    var rng = random.new(seed), rig = Rig.new(pages), model = PlainZone { capacity: pages * 4096 }

    // The zone mostly fills at first, then holds steady, and then empties.
    var step = 0
    while step < 300 or not model.blocks.is_empty() {
      step += 1
      if step < 300 and rng.chance(if step < 150 { 0.8 } else { 0.5 }) {
        size = max(plain.mixed_size(edit rng), 1)
        expect rig.place(size.ceil_div(16)).map(start => start * 16) == model.place(size)
      } else if rng.choice(model.blocks) is some(block) {
        rig.release(block.start / 16, block.size / 16)
        model.release(block.start)
      }

      expect rig.map.footprint() * 4096 == model.footprint()
    }

    expect rig.memory.all(byte => byte == 0)
  }
}
