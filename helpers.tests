// The heaps and the loads that several test files share.
import ./audition { Heap, Options, Trial }

pub const quick = Options { trial_length: 8, rest_length: 4 }

pub fn new_heap(options: Options = Options {}) -> Heap { Heap.new(64 << 20, 16 << 20, options) }

// This one is small enough to copy and compare.
pub fn small_heap(options: Options = quick) -> Heap { Heap.new(1 << 17, 1 << 14, options) }

// Leaves a large hole, and above it one of 32 bytes. First fit puts a small block on an empty page,
// and best fit doesn't. This takes six requests.
pub fn dig_holes(edit heap: Heap, zone: Int = 0, large: Size = 4 * 4096) {
  blocks = [large, 16, 32, 16].map(size => heap.allocate(size, zone))
  heap.free(blocks[0])
  heap.free(blocks[2])
}

// Makes an even number of requests, and leaves the zone as it was.
pub fn churn(edit heap: Heap, requests: Int, zone: Int = 0) {
  for _ in 0..requests / 2 { heap.free(heap.allocate(32, zone)) }
}

// Allocates blocks, and never frees them.
pub fn fill(edit heap: Heap, requests: Int, zone: Int = 0, size: Size = 2048) {
  for _ in 0..requests { _ = heap.allocate(size, zone) }
}

pub fn latest(heap: Heap, zone: Int = 0) -> Trial {
  heap.last_trial(zone) else panic("a trial has finished")
}
