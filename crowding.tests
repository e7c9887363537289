// Sizes that are chosen to crowd the ghosts' hash table, and the secret that defeats them.
import random
import ./audition { Heap, Options, Switch, hash_table, zone_on_trial }
import ./forwarding
import ./helpers { churn, dig_holes, latest, new_heap }

// Returns a heap whose first trial has just begun.
fn heap_in_a_trial(options: Options) -> Heap {
  var heap = new_heap(Options { ..options, rest_length: 2 })
  churn(edit heap, 2)
  heap
}

// Allocates these blocks in one trial. A search of the hash table can go to the end of a run of
// full slots, so this returns the length of the run that a block is in, on average.
fn crowding(sizes: [Size], options: Options) -> F64 {
  var heap = heap_in_a_trial(options), run = 0, total = 0
  for size in sizes { _ = heap.allocate(size) }
  for slot in hash_table(heap).chunks(forwarding.slot_size) {
    run = if slot.load_le32(0) == 0 { 0 } else { run + 1 }
    if run > 0 { total += 2 * run - 1 }
  }

  F64(total) / F64(sizes.size)
}

fn costs_no_more_than_shuffled(sizes: [Size], options: Options) -> Bool {
  var shuffled = copy sizes, rng = random.new(1)
  rng.shuffle(edit shuffled)
  crowding(sizes, options) <= 3.0 * crowding(shuffled, options)
}

// Returns the sizes of blocks that each end at a granule that `is_wanted`, in an empty zone.
fn choose_sizes(blocks: Int, is_wanted: fn(Size) -> Bool) -> List<Size> {
  var sizes = List<Size>(), start = 0, end = 0
  while sizes.size < blocks {
    end += 1
    if not is_wanted(end) { continue }
    sizes.push((end - start) * 16)
    start = end
  }

  sizes
}

test "sizes that crowd the hash table by default don't under a secret" {
  set_time_limit(120s)

  // This is the default hash, as anyone could copy it from the source.
  sizes = choose_sizes(10_000, start => {
    spread = u64(start) *% 0x9e37_79b9_7f4a_7c15
    (spread ^ (spread >> 32)) *% 0x9e37_79b9_7f4a_7c15 < u64.max_value() / 100
  })

  expect not costs_no_more_than_shuffled(sizes[..1000], Options {})
  for hash_secret in [u64(1), 1 << 32, 1 << 63, u64.max_value()] {
    expect costs_no_more_than_shuffled(sizes, Options { hash_secret })
  }
}

// Finds out by trying whether a block at this granule hashes to the first twentieth of the table.
fn hashes_low(edit heap: Heap, start: Size) -> Bool {
  below = heap.allocate(start * 16)
  block = heap.allocate(16)
  table = hash_table(heap)
  is_low = table[..table.size / 20 / forwarding.slot_size * forwarding.slot_size].chunks(
    forwarding.slot_size
  ).any(slot => Int(slot.load_le32(0)) == start + 1)

  heap.free(block)
  heap.free(below)
  if zone_on_trial(heap) is none { churn(edit heap, 2) }
  is_low
}

test "sizes that crowd the hash table under any secret don't under another" (
  secret: u64,
  unrelated: u64,
) {
  set_time_limit(120s)
  options = Options { trial_length: 400, hash_secret: secret }
  var heap = heap_in_a_trial(options)
  sizes = choose_sizes(150, start => hashes_low(edit heap, start))
  expect not costs_no_more_than_shuffled(sizes, options)

  neighbors = List.filled_by(64, bit => secret ^ (u64(1) << bit)) + [secret +% 1, secret -% 1]
  for hash_secret in (neighbors + [~secret, unrelated]).filter(other => other != secret) {
    expect costs_no_more_than_shuffled(sizes, Options { ..options, hash_secret })
  }
}

test "a secret changes no budget, score or switch" {
  set_time_limit(120s)
  var heap = new_heap(Options { hash_secret: each(u64(0), 1, u64.max_value()) })
  expect heap.ghost_size() == 6_249_236
  dig_holes(edit heap)
  churn(edit heap, 600_000 - 6)
  expect heap.log is [Switch { request: 600_000, from: :first_fit, to: :best_fit, .. }]

  scores = latest(heap).scores
  expect scores.map(score => score?.footprint) == [6144, 5120, 4096, 6144]
  expect scores.map(score => score?.steps) == [50_000, 65_000, 50_000, 50_000]
}
