import random

test "the table agrees with a Map when it's as full as a trial can make it" (
  starts: List<u8>,
  salt: Salt,
) {
  var memory = List.filled(memory_size(u32(starts.size)), u8(0)), model = Map<u8, Starts>()
  for n, start in starts {
    model[start] = [u32(n), 1, 2, 3]
    put(edit memory, salt, Int(start), [u32(n), 1, 2, 3])
  }

  for start in 0..256 {
    expect get(memory, salt, start) == (model.get(u8(start)) else [u32(start); 4])
  }
}

// With only one slot to spare, runs of entries are long and often go round the table's end.
test "the table agrees with a Map as blocks come and go" (seed: u32, salt: Salt) {
  var rng = random.new(seed), model = Map<Int, Starts>()
  room = 1 + rng.below(12)
  var memory = List.filled((room + 1) * slot_size, u8(0))
  for step in 0..300 {
    start = rng.below(32)
    if model.size < room and not model.has(start) {
      model[start] = [u32(step), u32(step + 1), u32(step + 2), u32(step + 3)]
      put(edit memory, salt, start, [u32(step), u32(step + 1), u32(step + 2), u32(step + 3)])
    } else {
      expect remove(edit memory, salt, start) == (model.swap_remove(start) is not none)
    }

    for other in 0..32 {
      expect get(memory, salt, other) == (model.get(other) else [u32(other); 4])
    }

    expect memory.chunks(slot_size).list().count(slot => slot.load_le32(0) != 0) == model.size
  }
}

// Fills a table with a run of blocks of one size, and returns how many other blocks' slots a search
// passes, on average. With a good hash that's about 1.
fn mean_detour(blocks: u32, size: Granules, secret: u64 = 0) -> Int {
  salt = Salt.new(secret)
  var memory = List.filled(memory_size(blocks), u8(0)), passed = 0
  slots = memory.size / slot_size
  for n in 0..Int(blocks) {
    start = n * size
    put(edit memory, salt, start, [0; 4])
    passed += (
      slot_for(memory, salt, start) / slot_size - first_slot(salt, start, slots)
    ).floor_mod(slots)
  }

  passed / Int(blocks)
}

test "a default trial of blocks of 283,376 bytes has short searches" {
  expect mean_detour(20_000, 283_376 / 16) <= 2
}

// The sizes that defeat a hash are too few to be drawn at random, so this tries them all.
test "no block size up to 128 KiB makes searches long" {
  sizes = List.filled_by(8192, k => k + 1)
  secret = each(u64(0), 1, u64.max_value())
  expect sizes.filter(size => mean_detour(300, size, secret) > 5) == []
}
