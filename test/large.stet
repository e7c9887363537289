// Runs auditions in a zone whose offsets don't fit in 32 bits, and which has half a million holes.
// The region's contents are hardly touched, so this needs far less memory than its size.
import audition { Heap, Options }
import random

fn main() {
  options = Options { policy: :worst_fit, rest_length: 100_000 }
  run(options)
  run(Options { ..options, callbacks: 65_535, carried_blocks: 1_000_000 })
}

fn run(options: Options) {
  var heap = Heap.new(6 << 30, ghost_budget: 600 << 20, options: options), rng = random.new(1)

  // This puts everything else above 4 GiB.
  floor = heap.allocate(4 << 30)
  marked = heap.allocate(16)
  heap.bytes(marked).copy_from("sixteen bytes...")

  var live = List<Size>()
  for _ in 0..1_000_000 { live.push(heap.allocate(rng.between(1, 1000))) }
  rng.shuffle(edit live)
  for block in live.split_off(500_000) { heap.free(block) }
  for _ in 0..500_000 {
    edit block = live[rng.below(live.size)]
    heap.free(block)
    block = heap.allocate(rng.between(1, 1000))
  }

  // A block that overlapped the next would show here, as would one that had been forgotten.
  live.sort()
  for at in 1..live.size {
    if live[at - 1] + heap.bytes(live[at - 1]).size > live[at] { panic("two blocks overlap") }
  }

  if heap.finished_trials < 20 { panic("too few trials were run") }
  if options.callbacks > 0 and (heap.last_trial()?.callback else 0) < 20 {
    panic("no audition was long")
  }

  // Every block gives back its second half, through rests and trials. Then so does the largest.
  for block in live {
    heap.shrink(block, heap.bytes(block).size / 2)
    heap.free(heap.allocate(rng.between(1, 1000)))
  }

  footprint = heap.footprint()
  heap.shrink(floor, 2 << 30)
  if heap.footprint() != footprint - (2 << 30) { panic("a shrink didn't free its pages") }

  if heap.bytes(marked) != "sixteen bytes...".bytes { panic("a block's contents changed") }

  for block in live + [floor, marked] { heap.free(block) }
  if heap.footprint() != 0 { panic("an empty zone has a footprint") }
  if heap.allocate(heap.zone_size()) != 0 { panic("an empty zone is still in pieces") }
}
