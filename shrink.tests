// Shrinking, as a caller sees it.
import ./audition { Options }
import ./helpers { latest, new_heap, small_heap }

fn pattern(size: Size) -> List<u8> { List.filled_by(size, at => u8(1 + at % 251)) }

test "a shrunk block keeps its contents, and the rest of its room is free at once" {
  var heap = new_heap()
  (first, second) = (heap.allocate(65_536), heap.allocate(100))
  heap.bytes(first).copy_from(pattern(65_536))
  heap.bytes(second).copy_from(pattern(112))
  expect heap.footprint() == 69_632

  heap.shrink(first, 1500)
  expect heap.bytes(first) == pattern(1504) and heap.bytes(second) == pattern(112)
  expect heap.footprint() == 8192
  expect heap.allocate(64_032) == 1504
}

test "a block can be shrunk again, and is freed at its new size" {
  var heap = new_heap()
  block = heap.allocate(10_000)
  expect heap.footprint() == 12_288
  heap.shrink(block, 4097)
  expect heap.footprint() == 8192
  heap.shrink(block, 4096)
  expect heap.footprint() == 4096
  expect heap.allocate(20_000) == 4096
  heap.free(block)
  expect heap.footprint() == 20_480
}

test "what's given back joins the hole that follows it" {
  var heap = new_heap()
  blocks = List.filled_by(3, _ => heap.allocate(1024))
  heap.free(blocks[1])
  heap.shrink(blocks[0], 0)
  expect heap.bytes(blocks[0]).size == 16
  expect heap.allocate(2032) == 16
}

test "a buffer for the largest message can't reuse the hole that a shrunk one leaves" {
  var heap = new_heap()
  for offset in [0, 1008, 2016] {
    expect heap.allocate(65_536) == offset
    heap.shrink(offset, 1000)
  }

  heap.free(0)
  expect heap.allocate(65_536) == 3024
  heap.shrink(3024, 1000)
  expect heap.allocate(1000) == 0
}

test "a block never grows, and only a live one can be shrunk" {
  var heap = new_heap()
  block = heap.allocate(100)
  for size in [112, 97] {
    heap.shrink(block, size)
    expect heap.bytes(block).size == 112
  }

  for size in [113, 1 << 50, 1 << 56] { expect heap.shrink(block, size) fails :larger_than_block }
  for offset in [16, -16] { expect heap.shrink(offset, 1000) fails :not_a_block }

  heap.shrink(block, 96)
  expect heap.shrink(block, 100) fails :larger_than_block
  expect heap.free(96) fails :not_a_block
  heap.free(block)
  expect heap.shrink(block, 16) fails :not_a_block
}

test "next fit's place doesn't move" {
  var heap = new_heap(Options { policy: :next_fit })
  blocks = [4096, 16, 1024, 16].map(size => heap.allocate(size))
  heap.free(blocks[0])
  heap.free(blocks[2])
  expect heap.allocate(2048) == 0
  heap.shrink(0, 1024)
  expect heap.allocate(512) == 4112
}

test "a block can be shrunk in a full zone" {
  var heap = new_heap(Options { zones: 2 })
  block = heap.allocate(heap.zone_size(), zone: 1)
  expect heap.allocate(16, zone: 1) fails :zone_full
  heap.shrink(block, heap.zone_size() - 16)
  expect heap.allocate(16, zone: 1) == 2 * heap.zone_size() - 16
  expect heap.footprint(0) == 0
}

test "a shrink isn't a request" {
  var heap = new_heap(Options { rest_length: 3, trial_length: 2 })
  block = heap.allocate(4096)
  for size in [3000, 2000, 1000] { heap.shrink(block, size) }
  expect heap.requests == 1

  for offset in [1008, 1024, 1040, 1056] {
    expect heap.finished_trials == 0
    expect heap.allocate(16) == offset
  }

  expect heap.finished_trials == 1 and heap.requests == 5 and heap.last_trial()?.allocations == 2
}

test "a trial's scores show a shrink from the next request on" {
  var heap = new_heap(Options { rest_length: 1, trial_length: 2 })
  block = heap.allocate(3 * 4096)
  expect heap.allocate(16) == 3 * 4096  // Four pages are in use.
  heap.shrink(block, 4096)
  heap.shrink(block, 16)
  expect heap.finished_trials == 0
  expect heap.allocate(16) == 16  // Now two are.

  trial = latest(heap)
  expect trial.allocations == 2 and trial.scores.all(score => score?.footprint == 3 * 4096)
}

test "a shrink that's refused, or keeps the size, changes nothing even during a trial" {
  var heap = small_heap(Options { rest_length: 1, trial_length: 8 })
  blocks = [100, 100].map(size => heap.allocate(size))
  before = copy heap
  for block in blocks {
    heap.shrink(block, 97)
    expect heap.shrink(block, 113) fails :larger_than_block
    expect heap.shrink(block + 16, 0) fails :not_a_block
  }

  expect heap == before
}
