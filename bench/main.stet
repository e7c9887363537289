// Times the heap. Each round frees a random live block and allocates another in its place.
import audition { Heap, Options, Policy }
import random

const rounds = 2_000_000
const never_rested = 1 << 56

// Returns the mean time of a request, in nanoseconds.
fn time_requests(blocks: Size, options: Options) -> Text {
  region_size = blocks * 1024 + (8 << 20)
  var heap = Heap.new(region_size, ghost_budget: region_size / 2, options: options)
  var rng = random.new(1)
  var live = List<Size>()
  for _ in 0..blocks { live.push(heap.allocate(rng.between(1, 600))) }

  start = Clock.monotonic()
  for _ in 0..rounds {
    edit offset = live[rng.below(blocks)]
    heap.free(offset)
    offset = heap.allocate(rng.between(1, 600))
  }

  "{(Clock.monotonic() - start).micros() * 1000 / (2 * rounds)}".pad_start(12)
}

fn main() {
  Console.print("ns for a request, with no trials, with the default options and with 15 callbacks")
  Console.print(
    "live blocks{Policy.all.map(policy => policy.name.pad_start(12)).join("")}     default   callbacks"
  )
  for blocks in [1000, 100_000, 1_000_000] {
    var line = blocks.with_commas().pad_start(11)
    for policy in Policy.all {
      line.add(time_requests(blocks, Options { policy, rest_length: never_rested }))
    }

    line.add(time_requests(blocks, Options {}))
    Console.print(line + time_requests(blocks, Options { callbacks: 15 }))
  }
}
