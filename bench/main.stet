// Times the heap. Each round frees a random live block and allocates another in its place. Then
// shrinks are timed beside frees.
import audition { Heap, Options, Policy }
import random

const rounds = 2_000_000
const never_rested = 1 << 56

// Returns the mean time of a request, in nanoseconds.
fn time_requests(blocks: Size, options: Options) -> Text {
  region_size = blocks * 1024 + (8 << 20)
  var heap = Heap.new(region_size, ghost_budget: region_size / 2, options: options)
  var rng = random.new(1)
  var live = List<Size>()
  for _ in 0..blocks { live.push(heap.allocate(rng.between(1, 600))) }

  start = Clock.monotonic()
  for _ in 0..rounds {
    edit offset = live[rng.below(blocks)]
    heap.free(offset)
    offset = heap.allocate(rng.between(1, 600))
  }

  "{(Clock.monotonic() - start).micros() * 1000 / (2 * rounds)}".pad_start(12)
}

// Returns the mean time to shrink a block to 16 bytes, or else to free it, in nanoseconds. That's
// done to every other block, in a random order.
fn time_giving_back(is_shrink: Bool, options: Options) -> Text {
  var heap = Heap.new(1 << 30, ghost_budget: 1 << 29, options: options), rng = random.new(1)
  var chosen = List<Size>()
  for _ in 0..500_000 {
    chosen.push(heap.allocate(rng.between(17, 600)))
    _ = heap.allocate(rng.between(17, 600))
  }

  rng.shuffle(edit chosen)
  start = Clock.monotonic()
  for offset in chosen {
    if is_shrink { heap.shrink(offset, 16) } else { heap.free(offset) }
  }

  "{(Clock.monotonic() - start).micros() * 1000 / chosen.size}".pad_start(12)
}

fn main() {
  Console.print("ns for a request, with no trials, with the default options and with 15 callbacks")
  Console.print(
    "live blocks{Policy.all.map(policy => policy.name.pad_start(12)).join("")}     default   callbacks"
  )
  for blocks in [1000, 100_000, 1_000_000] {
    var line = blocks.with_commas().pad_start(11)
    for policy in Policy.all {
      line.add(time_requests(blocks, Options { policy, rest_length: never_rested }))
    }

    line.add(time_requests(blocks, Options {}))
    Console.print(line + time_requests(blocks, Options { callbacks: 15 }))
  }

  Console.print("\nns with a million blocks\n                 shrink        free")
  for (name, rest_length) in [("in a rest", never_rested), ("in a trial", 1)] {
    options = Options { rest_length, trial_length: 2_000_000 }
    Console.print(
      name.pad_start(11) + time_giving_back(true, options) + time_giving_back(false, options)
    )
  }
}
