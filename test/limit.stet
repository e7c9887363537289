// Checks what the README says of how many live blocks a zone can have and still switch.
import audition { Heap, Options }
import random

fn main() {
  plain = Options { policy: :worst_fit }
  if not switches(5000, plain) { panic("5,000 blocks didn't switch") }
  if switches(7000, plain) { panic("7,000 blocks switched") }
  if not switches(7000, Options { ..plain, callbacks: 15 }) { panic("callbacks didn't cure it") }
  if not switches(7000, Options { ..plain, trial_length: 35_000 }) {
    panic("longer trials didn't cure it")
  }
}

// Keeps this many blocks, and replaces a random one up to 4 million times.
fn switches(blocks: Size, options: Options) -> Bool {
  var heap = Heap.new(64 << 20, ghost_budget: 16 << 20, options: options), rng = random.new(1)
  var live = List.filled_by(blocks, _ => heap.allocate(rng.between(1, 600)))
  for _ in 0..4_000_000 {
    edit block = live[rng.below(blocks)]
    heap.free(block)
    block = heap.allocate(rng.between(1, 600))
    if not heap.log.is_empty() { return true }
  }

  false
}
