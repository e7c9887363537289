import random
import ./plain { PlainZone }

test "a block keeps what's written in it" {
  var heap = Heap.new(1 << 16)
  note = heap.allocate(5)
  heap.bytes(note)[..5].copy_from("hello")
  heap.free(heap.allocate(100))
  expect heap.bytes(note).size == 16 and heap.bytes(note).starts_with("hello")
}

test "an empty block has an offset of its own" {
  var heap = Heap.new(1 << 16)
  expect heap.allocate(0) == 0 and heap.allocate(0) == 16
}

test "a zone that's full or missing refuses a request" {
  var heap = Heap.new(1 << 16, Options { zones: 2 })
  expect heap.allocate(1 << 56) fails :zone_full
  expect heap.allocate(heap.zone_size()) == 0
  expect heap.allocate(1) fails :zone_full
  expect heap.allocate(1, zone: 1) == heap.zone_size()

  missing = each(-1, 2)
  expect heap.allocate(1, missing) fails :no_such_zone
  expect heap.policy(missing) fails :no_such_zone
  expect heap.footprint(missing) fails :no_such_zone
}

test "only the start of a live block can be freed or read" {
  var heap = Heap.new(1 << 16)
  live = heap.allocate(3000)
  freed = heap.allocate(64)
  _ = heap.allocate(64)
  heap.free(freed)
  heap.bytes(live).fill(0xff)

  before = copy heap
  wrong =
    each(freed, live + 1, live + 16, 1024, -16, heap.zone_size(), Int.max_value(), Int.min_value())
  expect heap.free(wrong) fails :not_a_block
  expect heap.bytes(wrong) fails :not_a_block
  expect heap == before
}

test "each zone behaves as a plain one, and no block loses its contents" (
  seed: u32,
  policy: Policy,
) {
  var rng = random.new(seed), heap = Heap.new(1 << 17, Options { zones: 3, policy })
  var models = List.filled(3, PlainZone { capacity: heap.zone_size() }), marks = Map<Int, u8>()
  for step in 0..300 {
    zone = rng.below(3)
    base = zone * heap.zone_size()
    edit model = models[zone]
    if rng.chance(0.6) {
      size = plain.mixed_size(edit rng)
      if model.place(policy, size) is some(start) {
        expect heap.allocate(size, zone) == base + start
        marks[base + start] = u8(1 + step % 255)
        heap.bytes(base + start).fill(u8(1 + step % 255))
      } else {
        expect heap.allocate(size, zone) fails :zone_full
      }
    } else if rng.choice(model.blocks) is some(block) {
      mark = marks.get(base + block.start) else panic("every block was marked")
      expect heap.bytes(base + block.start) == List.filled(block.size, mark)
      heap.free(base + block.start)
      model.release(block.start)
    }

    expect heap.footprint(zone) == model.footprint()
  }
}
